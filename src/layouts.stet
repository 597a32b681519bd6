// Where a file lies in its dataset's grid, and whether it belongs there at all.
import server/store
import ./arcs { Arc, Extent, Window }
import ./axes { Axis, Coordinate, PerAxis, per_axis }
import ./grids { Cell, Grid, Points, is_same_place, renumber }
import ./offsets

// How an array is stored, from the axis that changes most slowly to the one that changes fastest.
pub type Order = List<Axis>
  where it.size == 4 and Axis.all.all(axis => it.has(axis)), "must name each of the four axes once"

// A file as the staff describe it. Its coordinates are in the order that it stores them.
pub data Array { cell: Cell, order: Order, axes: PerAxis<List<Coordinate>> }

// Only `place` makes one, so a file that has a Layout has been checked against a grid. Its rings
// are the sizes that the grid's axes had then, and the grid may have more times by now.
pub type Layout {
  pub readonly cell: Cell,
  pub readonly order: Order,
  pub readonly extents: PerAxis<Extent>,
}

pub Layout is store.Row

pub type Incompatible = other_cell | off_grid(Axis)

pub fn place(grid: Grid, array: Array) -> Layout {
  claim if succeeds { array.cell == grid.cell and result.cell == grid.cell }
  claim if succeeds { result.order == array.order and result.is_shaped_for(grid) }
  claim if succeeds {
    every axis: Axis {
      lies_at(axis, grid.axes.along(axis), array.axes.along(axis), result.extents.along(axis))
    }
  }

  // It's refused only if it has another cell, or there's an axis along which it lies nowhere.
  claim if fails and array.cell == grid.cell {
    any axis: Axis {
      lies_nowhere(axis, grid.axes.along(axis), array.axes.along(axis))
    }
  }

  if array.cell != grid.cell { fail Incompatible.other_cell }
  extents = per_axis(axis => {
    find_extent(axis, grid.axes.along(axis), array.axes.along(axis))
      else fail Incompatible.off_grid(axis)
  })

  Layout { cell: array.cell, order: array.order, extents }
}

// Each of a file's coordinates is the same place as the grid point that the extent takes it for.
// Only longitudes go on from the last point to the first.
spec fn lies_at(axis: Axis, points: [Coordinate], stored: [Coordinate], extent: Extent) -> Bool {
  extent.arc.ring == points.size
    and extent.arc.count == stored.size
    and (axis == :longitude or extent.arc.first + stored.size <= points.size)
    and every position in 0..stored.size {
      is_same_place(axis, stored[position], points[extent.index(position)])
    }
}

spec fn lies_nowhere(axis: Axis, points: [Coordinate], stored: [Coordinate]) -> Bool {
  every extent: Extent { not lies_at(axis, points, stored, extent) }
}

fn find_extent(axis: Axis, points: Points, stored: [Coordinate]) -> Extent? {
  proved require axis != :longitude or grids.is_under_a_turn(points)
  claim if result is some(extent) { lies_at(axis, points, stored, extent) }
  claim if result is none { lies_nowhere(axis, points, stored) }

  if not (1 <= stored.size <= points.size) { return none }
  try_direction(axis, points, stored, false) else try_direction(axis, points, stored, true)
}

fn try_direction(axis: Axis, points: Points, stored: [Coordinate], is_reversed: Bool) -> Extent? {
  require 1 <= stored.size <= points.size
  proved require axis != :longitude or grids.is_under_a_turn(points)
  claim if result is some(extent) { lies_at(axis, points, stored, extent) }
  claim every extent: Extent {
    if extent.is_reversed == is_reversed and lies_at(axis, points, stored, extent) {
      result == extent
    }
  }

  start = renumber(axis, points, stored[if is_reversed { stored.size - 1 } else { 0 }])
  first = points.partition_point(point => point < start)

  // If the file lies anywhere in this direction, it's here, and it passes the loop below.
  prove every found: Extent {
    if found.is_reversed == is_reversed and lies_at(axis, points, stored, found) {
      found.arc.first == first and every i in 0..stored.size {
        renumber(axis, points, stored[i]) == points[found.index(i)]
      }
    }
  }

  if first == points.size { return none }
  if axis != :longitude and first + stored.size > points.size { return none }

  extent = Extent { arc: Arc { first, count: stored.size, ring: points.size }, is_reversed }
  for position, coordinate in stored {
    if renumber(axis, points, coordinate) != points[extent.index(position)] { return none }
  }

  extent
}

// Whether its cells are the grid's, its indexes count the grid's points, and only its longitudes
// cross a seam.
pub fn Layout.is_shaped_for(self, grid: Grid) -> Bool {
  @cell == grid.cell and Axis.all.all(axis => {
    arc = @extents.along(axis).arc
    size = grid.axes.along(axis).size
    (arc.ring == size or (axis == :time and arc.ring < size))
      and (axis == :longitude or arc.first + arc.count <= arc.ring)
  })
}

// Adding times leaves each of a file's cells in the grid, at the coordinates that it had.
pub proof fn cells_stay_put(layout: Layout, earlier: Grid, grid: Grid) {
  require layout.is_shaped_for(earlier), grid.lengthens(earlier)
  claim layout.is_shaped_for(grid)
  claim every axis: Axis {
    extent = layout.extents.along(axis)
    every position in 0..extent.arc.count {
      index = extent.index(position)
      grid.axes.along(axis)[index] == earlier.axes.along(axis)[index]
    }
  }
}

// Whether it stores the same points in the same way, however many times the grid had for each.
pub fn Layout.is_like(self, other: Layout) -> Bool {
  @cell == other.cell and @order == other.order and Axis.all.all(axis => {
    (a, b) = (@extents.along(axis), other.extents.along(axis))
    a.arc.first == b.arc.first and a.arc.count == b.arc.count and a.is_reversed == b.is_reversed
  })
}

// The number of bytes in the file.
pub fn Layout.size(self) -> Int {
  claim result == offsets.bytes_in(self)

  proof offsets.counts_every_cell(@box(), @order)
  arcs.cells_in(@box()) * @cell.size()
}

pub fn Layout.box(self) -> PerAxis<Window> {
  claim every axis: Axis { result.along(axis) == @extents.along(axis).arc.whole() }

  per_axis(axis => @extents.along(axis).arc.whole())
}

// Whether the file has any cell in a box of its grid, which may have gained times since.
pub fn Layout.meets(self, box: PerAxis<Window>) -> Bool {
  claim result == share_a_cell(@box(), box)

  time = box.time.point_in(@extents.time.arc) else return false
  depth = box.depth.point_in(@extents.depth.arc) else return false
  latitude = box.latitude.point_in(@extents.latitude.arc) else return false
  longitude = box.longitude.point_in(@extents.longitude.arc) else return false
  spec cell = PerAxis { time, depth, latitude, longitude }
  prove has_cell(@box(), cell) and has_cell(box, cell)
  true
}

pub spec fn share_a_cell(a: PerAxis<Window>, b: PerAxis<Window>) -> Bool {
  opaque

  any cell: PerAxis<Int> { has_cell(a, cell) and has_cell(b, cell) }
}

pub proof fn sharing_is_mutual(a: PerAxis<Window>, b: PerAxis<Window>) {
  about share_a_cell(a, b)
  claim share_a_cell(a, b) == share_a_cell(b, a)
}

pub spec fn has_cell(box: PerAxis<Window>, cell: PerAxis<Int>) -> Bool {
  box.time.has(cell.time)
    and box.depth.has(cell.depth)
    and box.latitude.has(cell.latitude)
    and box.longitude.has(cell.longitude)
}
