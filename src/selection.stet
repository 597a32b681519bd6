// Which of a grid's points lie in the ranges that a caller names.
import ./arcs { Arc }
import ./axes { Axis, Coordinate, PerAxis, full_turn }
import ./grids { Grid, Points }

// Both ends are included. A range of longitude runs east from `from`, across the seam if need be.
pub data Range { from: Coordinate, to: Coordinate }

pub type NoPoints { pub axis: Axis }

pub fn whole_axis(points: Points) -> Range {
  Range { from: points[0], to: points[points.size - 1] }
}

pub fn select(grid: Grid, ranges: PerAxis<Range>) -> PerAxis<Arc> {
  claim if succeeds { is_selected(grid, ranges, result) }
  claim if fails {
    any axis: Axis { is_empty(axis, grid.axes.along(axis), ranges.along(axis)) }
  }

  PerAxis {
    time: between(:time, grid.axes.time, ranges.time),
    depth: between(:depth, grid.axes.depth, ranges.depth),
    latitude: between(:latitude, grid.axes.latitude, ranges.latitude),
    longitude: eastward(grid.axes.longitude, ranges.longitude),
  }
}

// The box has just the grid's points in the ranges, from the lowest to the highest.
pub spec fn is_selected(grid: Grid, ranges: PerAxis<Range>, box: PerAxis<Arc>) -> Bool {
  every axis: Axis {
    is_exact(axis, grid.axes.along(axis), ranges.along(axis), box.along(axis))
      and rises(axis, grid.axes.along(axis), ranges.along(axis), box.along(axis))
  }
}

spec fn includes(axis: Axis, range: Range, point: Int) -> Bool {
  if axis != :longitude { return range.from <= point <= range.to }
  range.to - range.from >= full_turn
    or (point - range.from).floor_mod(full_turn) <= (range.to - range.from).floor_mod(full_turn)
}

spec fn is_exact(axis: Axis, points: [Coordinate], range: Range, arc: Arc) -> Bool {
  arc.ring == points.size
    and every i in 0..points.size { arc.has(i) == includes(axis, range, points[i]) }
}

spec fn is_empty(axis: Axis, points: [Coordinate], range: Range) -> Bool {
  every i in 0..points.size { not includes(axis, range, points[i]) }
}

// What a description calls a point. A meridian has many numbers, and this is the first of them
// from the range's western end on.
pub spec fn label(axis: Axis, range: Range, point: Int) -> Int {
  if axis == :longitude { range.from + (point - range.from).floor_mod(full_turn) } else { point }
}

// So even a whole turn has to begin at the first point that's east of the range's western end.
spec fn rises(axis: Axis, points: [Coordinate], range: Range, arc: Arc) -> Bool {
  arc.ring == points.size and every i in 1..arc.count {
    label(axis, range, points[arc.index(i - 1)]) < label(axis, range, points[arc.index(i)])
  }
}

fn between(axis: Axis, points: Points, range: Range) -> Arc {
  require axis != :longitude
  claim if succeeds { is_exact(axis, points, range, result) }
  claim if succeeds { rises(axis, points, range, result) }
  claim if fails { is_empty(axis, points, range) }

  first = points.partition_point(point => point < range.from)
  end = points.partition_point(point => point <= range.to)
  if first >= end { fail NoPoints { axis } }
  Arc { first, count: end - first, ring: points.size }
}

fn eastward(points: Points, range: Range) -> Arc {
  require grids.is_under_a_turn(points)
  claim if succeeds { is_exact(:longitude, points, range, result) }
  claim if succeeds { rises(:longitude, points, range, result) }
  claim if fails { is_empty(:longitude, points, range) }

  // A whole turn or more has each meridian once.
  span = range.to - range.from
  width = if span >= full_turn { full_turn - 1 } else { span.floor_mod(full_turn) }
  west = axes.east_of(points[0], range.from)
  east = west + width

  first = points.partition_point(point => point < west)
  before_seam = points.partition_point(point => point <= east) - first
  after_seam = points.partition_point(point => point <= east - full_turn)

  // The points from `first` on are met first, and those before it a turn later.
  prove every i in 0..points.size {
    (points[i] - range.from).floor_mod(full_turn)
      == points[i] - west + (if i < first { full_turn } else { 0 })
  }

  if before_seam + after_seam == 0 { fail NoPoints { axis: :longitude } }
  Arc { first: first % points.size, count: before_seam + after_seam, ring: points.size }
}

// The coordinates of the selected points. Longitudes are numbered from the range's western end, so
// they go on rising across the seam.
pub fn coordinates(axis: Axis, points: Points, range: Range, arc: Arc) -> List<Coordinate> {
  claim result.size == arc.count
  claim every i in 0..arc.count { result[i] == label(axis, range, points[arc.index(i)]) }

  List.filled_by(arc.count, offset => {
    point = points[arc.index(offset)]
    if axis == :longitude { axes.east_of(range.from, point) } else { point }
  })
}
