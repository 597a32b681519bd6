// A slice is a box of a dataset's grid, along with the files that have cells in it. Nothing is
// stored for one: it's worked out from the query at each request.
import error
import ./arcs { Stride, Window }
import ./axes { Axis, Coordinate, PerAxis, per_axis }
import ./grids { Grid }
import ./layouts { Order }
import ./offsets
import ./queries { Query }
import ./selection { Choice }
import ./selection_spec
import ./state { Content, File, State }

// An uploaded file. It shares the stored row, since each download may hold many thousands of these.
pub data Source { name: Text, file: Frozen<File> } where file.content is not none

pub fn Source.content(self) -> read Content {
  @file.content else panic("a source has been uploaded")
}

pub type Slice {
  pub readonly grid: Frozen<Grid>,
  choices: PerAxis<Choice>,
  pub readonly box: PerAxis<Window>,
  pub readonly order: Order,
  pub readonly sources: List<Source>,
} where every source in sources { source.file.layout.is_shaped_for(grid) }
  claim every axis: Axis {
    selection_spec.is_selected(axis, @grid, @choices.along(axis), @box.along(axis).arc)
  }

pub fn latest(state: State, dataset: Str, query: Query) -> Slice {
  claim if succeeds and state.is_valid() { has_sources(state, dataset, result, Int.max_value()) }
  claim if succeeds { result.choices == query.choices(result.grid) }

  as_of(state, dataset, query, state.last_version, none)
}

// Works out a slice from the uploads up to `version`, and from the first `time_count` times, or
// all.
pub fn as_of(state: State, dataset: Str, query: Query, version: Int, time_count: Int?) -> Slice {
  claim if succeeds { state.datasets.row(dataset) == result.grid }
  claim if succeeds { has_sources(state, dataset, result, version) }
  claim if succeeds and time_count is none { result.choices == query.choices(result.grid) }
  claim if succeeds {
    every axis: Axis { result.box.along(axis).stride == query.strides().along(axis) }
  }

  grid = state.grid(dataset)
  choices = without_later_times(query.choices(grid), grid, time_count)
  order = query.storage_order()
  box = box_of(grid, choices, query.strides())
  Slice { grid, choices, box, order, sources: sources_in(state, dataset, box, version) }
}

// Stops the choice of times at the last of the grid's first `time_count`, if it has more.
fn without_later_times(choices: PerAxis<Choice>, grid: Grid, time_count: Int?) -> PerAxis<Choice> {
  if time_count is some(count) and 1 <= count < grid.axes.time.size {
    return PerAxis { ..choices, time: choices.time.up_to(grid.axes.time[count - 1]) }
  }

  choices
}

// The points that are chosen along each axis, thinned by its stride.
fn box_of(grid: Grid, choices: PerAxis<Choice>, strides: PerAxis<Stride>) -> PerAxis<Window> {
  claim if succeeds {
    every axis: Axis {
      selection_spec.is_selected(axis, grid, choices.along(axis), result.along(axis).arc)
        and result.along(axis).stride == strides.along(axis)
    }
  }

  selected = selection.select(grid, choices) catch e { fail empty_slice(e.axis) }
  per_axis(axis => selected.along(axis).thinned(strides.along(axis)))
}

fn empty_slice(axis: Axis) -> error.Error {
  empty = error.new(422, "has none of the dataset's points", code: "empty_slice")
  error.with_field(empty, axis.name)
}

fn sources_in(state: State, dataset: Str, box: PerAxis<Window>, version: Int) -> List<Source> {
  claim are_sources(state, dataset, result, box, version)

  var sources = List<Source>()
  for row in state.files.all().under(dataset) {
    invariant every source in sources {
      state.files.row((dataset, source.name)) == source.file
        and is_source(source.file, box, version)
    }

    invariant every name: Text {
      if state.files.row((dataset, name)) is some(stored) and is_source(stored, box, version) {
        _rest.rows_left().has((dataset, name)) or has_file(sources, name)
      }
    }

    file = row.value()
    prove state.files.row((dataset, row.key().1)) == file
    if file.content is some(content) and content.version <= version and file.layout.meets(box) {
      sources.push(Source { name: row.key().1, file })
    }
  }

  sources
}

// Its sources are just the dataset's files that had been uploaded by then, and have cells in it.
pub spec fn has_sources(state: State, dataset: Str, slice: Slice, version: Int) -> Bool {
  are_sources(state, dataset, slice.sources, slice.box, version)
}

spec fn are_sources(
  state: State,
  dataset: Str,
  sources: [Source],
  box: PerAxis<Window>,
  version: Int,
) -> Bool {
  (every source in sources {
    state.files.row((dataset, source.name)) == source.file and is_source(source.file, box, version)
  })
    and every name: Text {
      if state.files.row((dataset, name)) is some(file) and is_source(file, box, version) {
        has_file(sources, name)
      }
    }
}

spec fn is_source(file: File, box: PerAxis<Window>, version: Int) -> Bool {
  file.content is some(content)
    and content.version <= version
    and layouts.share_a_cell(file.layout.box(), box)
}

spec fn has_file(sources: [Source], name: Str) -> Bool {
  any source in sources { source.name == name }
}

// The number of points along each axis, in the slice's order.
pub fn Slice.shape(self) -> List<Int> { @order.map(axis => @box.along(axis).count) }

// The number of bytes in the full download.
pub fn Slice.size(self) -> Int {
  claim result == offsets.cells_from(@box, @order, 0) * @grid.cell.fill.size

  proof offsets.counts_every_cell(@box, @order)
  arcs.cells_in(@box) * @grid.cell.size()
}

pub fn Slice.coordinates(self, axis: Axis) -> List<Coordinate> {
  claim result.size == @box.along(axis).count
  claim every i in 1..result.size { result[i - 1] < result[i] }

  // No point of the axis is nearer to a value than the one that it's given.
  claim if @choices.along(axis) is :near(value) {
    result.size == 1 and every point in @grid.axes.along(axis) {
      max(result[0] - value, value - result[0]) <= selection_spec.distance(axis, point, value)
    }
  }

  // They're in the order of the bytes: each cell's position in this list names its own grid point.
  claim every cell in 0..offsets.cells_from(@box, @order, 0) {
    point = @grid.axes.along(axis)[offsets.point(@box, @order, cell, axis)]
    result[offsets.position(@box, @order, cell, axis)]
      == selection_spec.label(axis, @choices.along(axis), point)
  }

  selection.coordinates(axis, @grid.axes.along(axis), @choices.along(axis), @box.along(axis))
}
