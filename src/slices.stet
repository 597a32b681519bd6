// A slice is a box of a dataset's grid, along with the files that have cells in it. Nothing is
// stored for one: it's worked out from the query at each request.
import codec
import error
import json
import sha256
import ./arcs { Arc, Extent }
import ./axes { Axis, Coordinate, PerAxis }
import ./grids { Grid }
import ./layouts { Order }
import ./queries { Query }
import ./selection { Range }
import ./state { Content, File, State }

// An uploaded file. It shares the stored row, since each download may hold many thousands of these.
pub data Source { name: Text, file: Frozen<File> } where file.content is not none

pub fn Source.content(self) -> read Content {
  @file.content else panic("a source has been uploaded")
}

pub data Slice {
  grid: Frozen<Grid>,
  ranges: PerAxis<Range>,
  box: PerAxis<Arc>,
  order: Order,
  sources: List<Source>,
} where every source in sources { source.file.layout.is_shaped_for(grid) }

pub fn latest(state: State, dataset: Str, query: Query) -> Slice {
  as_of(state, dataset, query, state.last_version)
}

// Returns the slice that had this id. Later uploads are left out of it, so its cells are the same
// as they were. If one of its files has been replaced or removed, it can't be made again.
pub fn pinned(state: State, dataset: Str, query: Query, id: Str) -> Slice {
  claim if succeeds { result.id() == id }

  version = id.cut('-').0.to_int() else fail error.not_found("there's no such slice")
  slice = as_of(state, dataset, query, version)
  if slice.id() != id {
    fail error.new(410, "the slice's files have changed, so ask for it again", code: "slice_gone")
  }

  slice
}

fn as_of(state: State, dataset: Str, query: Query, version: Int) -> Slice {
  grid = state.grid(dataset)
  ranges = query.ranges(grid)
  order = query.storage_order()
  box = selection.select(grid, ranges) catch e {
    empty = error.new(422, "has none of the dataset's points", code: "empty_slice")
    fail error.with_field(empty, e.axis.name)
  }

  var sources = List<Source>()
  for row in state.files.all().under(dataset) {
    file = row.value()
    if file.content is some(content) and content.version <= version and file.layout.meets(box) {
      sources.push(Source { name: row.key().1, file })
    }
  }

  Slice { grid, ranges, box, order, sources }
}

// The number of points along each axis, in the slice's order.
pub fn Slice.shape(self) -> List<Int> { @order.map(axis => @box.along(axis).count) }

// The number of bytes in the full download.
pub fn Slice.size(self) -> Int { arcs.cells_in(@box) * @grid.cell.size() }

pub fn Slice.coordinates(self, axis: Axis) -> List<Coordinate> {
  selection.coordinates(axis, @grid.axes.along(axis), @ranges.along(axis), @box.along(axis))
}

// The version of its newest file, and a hash of all that its bytes and their meaning depend on.
pub fn Slice.id(self) -> Text {
  var hash = sha256.Sha256.new()
  hash.add(json.encode((@grid.cell.format, @grid.cell.fill, @sources.size)))
  for axis in @order { hash.add(json.encode((axis.name, @coordinates(axis)))) }
  for source in @sources {
    hash.add(source.content().sha256)
    for axis in source.file.layout.order {
      Extent { arc, is_reversed } = source.file.layout.extents.along(axis)
      window = @box.along(axis)
      hash.add(json.encode((axis.name, arc.first - window.first, arc.count, arc.ring, is_reversed)))
    }
  }

  version = @sources.map(source => source.content().version).max() else 0
  "{version}-{codec.hex(hash.digest()[..16])}"
}
