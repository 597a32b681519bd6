// A slice is a box of a dataset's grid, along with the files that have cells in it. Nothing is
// stored for one: it's worked out from the query at each request.
import error
import ./arcs { Arc }
import ./axes { Axis, Coordinate, PerAxis }
import ./grids { Grid }
import ./layouts { Layout, Order }
import ./queries { Query }
import ./selection { Range }
import ./state { Content, State }

pub data Source { name: Text, layout: Layout, content: Content }

pub data Slice {
  grid: Frozen<Grid>,
  ranges: PerAxis<Range>,
  box: PerAxis<Arc>,
  order: Order,
  sources: List<Source>,
}

pub fn latest(state: State, dataset: Str, query: Query) -> Slice {
  grid = state.grid(dataset)
  ranges = query.ranges(grid)
  order = query.storage_order()
  box = selection.select(grid, ranges) catch e {
    empty = error.new(422, "has none of the dataset's points", code: "empty_slice")
    fail error.with_field(empty, e.axis.name)
  }

  var sources = List<Source>()
  for row in state.files.all().under(dataset) {
    file = row.value()
    if file.content is some(content) and file.layout.meets(box) {
      sources.push(Source { name: row.key().1, layout: file.layout, content })
    }
  }

  Slice { grid, ranges, box, order, sources }
}

// The number of points along each axis, in the slice's order.
pub fn Slice.shape(self) -> List<Int> { @order.map(axis => @box.along(axis).count) }

// The number of bytes in the full download.
pub fn Slice.size(self) -> Int { arcs.cells_in(@box) * @grid.cell.size() }

pub fn Slice.coordinates(self, axis: Axis) -> List<Coordinate> {
  selection.coordinates(axis, @grid.axes.along(axis), @ranges.along(axis), @box.along(axis))
}
