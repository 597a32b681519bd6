// A grid is the set of points that a dataset may have cells for, and what such a cell looks like.
import ./axes { Axis, Coordinate, PerAxis, full_turn }

pub const max_points = 1_000_000
pub const max_grid_bytes = 1 << 56

pub type PointCount = Int where 1 <= it <= max_points
pub type Format = Text where 1 <= it.size <= 200
pub type Fill = List<u8> where 1 <= it.size <= 256

// The server never interprets a cell. `format` is the staff's name for its type, byte order and
// unit, which keeps cells of the same size but another meaning apart.
pub data Cell { format: Format, fill: Fill }

pub fn Cell.size(self) -> Int { @fill.size }

// The points of one of a grid's axes.
pub type Points = List<Coordinate> where 1 <= it.size <= max_points and is_rising(it)

fn is_rising(points: [Coordinate]) -> Bool {
  points.is_sorted() and every i in 1..points.size { points[i - 1] != points[i] }
}

pub data Grid { cell: Cell, axes: PerAxis<Points> }
  where is_under_a_turn(axes.longitude) and is_addressable(cell, axes)

// Whether it's the `earlier` grid with one or more times added after the last.
pub fn Grid.lengthens(self, earlier: Grid) -> Bool {
  claim result == (@axes.time.size > earlier.axes.time.size and @keeps_points_of(earlier))

  count = earlier.axes.time.size
  @cell == earlier.cell
    and @axes.depth == earlier.axes.depth
    and @axes.latitude == earlier.axes.latitude
    and @axes.longitude == earlier.axes.longitude
    and @axes.time.size > count
    and @axes.time[..count] == earlier.axes.time
}

// It has the same cell, and each of the `earlier` grid's points at the same index. Any other point
// is a time that's later than all of that grid's.
pub spec fn Grid.keeps_points_of(self, earlier: Grid) -> Bool {
  @cell == earlier.cell and every axis: Axis {
    (was, now) = (earlier.axes.along(axis), @axes.along(axis))
    was.size <= now.size and every i in 0..now.size {
      if i < was.size { now[i] == was[i] } else { axis == :time and now[i] > was[was.size - 1] }
    }
  }
}

// Numbers a coordinate as an axis numbers its points. A file or a query may count longitudes from 0
// where the grid has them from -180, or any other way.
pub fn renumber(axis: Axis, points: Points, coordinate: Coordinate) -> Int {
  proved require axis != :longitude or is_under_a_turn(points)
  claim every point in points { is_same_place(axis, coordinate, point) == (result == point) }

  if axis == :longitude { axes.east_of(points[0], coordinate) } else { coordinate }
}

pub spec fn is_same_place(axis: Axis, a: Int, b: Int) -> Bool {
  if axis == :longitude { (a - b).floor_mod(full_turn) == 0 } else { a == b }
}

// Returns the first of some coordinates that's at one of an axis's points, even a turn away.
pub fn Grid.first_point(self, axis: Axis, coordinates: [Coordinate]) -> Coordinate? {
  points = @axes.along(axis)
  coordinates.first_where(coordinate => {
    at = renumber(axis, points, coordinate)
    points.get(points.partition_point(point => point < at)) == at
  })
}

// If this holds, no two longitudes are the same meridian.
pub fn is_under_a_turn(longitudes: Points) -> Bool {
  longitudes[longitudes.size - 1] - longitudes[0] < full_turn
}

// If this holds, no offset in a file or a slice can overflow.
pub fn is_addressable(cell: Cell, axes: PerAxis<Points>) -> Bool {
  cells = i128(axes.time.size) * axes.depth.size * axes.latitude.size * axes.longitude.size
  cells * cell.size() <= max_grid_bytes
}
