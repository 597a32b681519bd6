// Which of a grid's points lie in the ranges that a caller names, or nearest to their values.
import ./arcs { Arc, Window }
import ./axes { Axis, Coordinate, PerAxis, full_turn, half_turn, per_axis }
import ./grids { Grid, Points }

// Both ends are included. A range of longitude runs east from `from`, across the seam if need be.
pub data Range { from: Coordinate, to: Coordinate }

// What a caller asks for along one axis.
pub type Choice = within(Range) | near(Coordinate)

pub type NoPoints { pub axis: Axis }

pub fn whole_axis(points: Points) -> Range {
  Range { from: points[0], to: points[points.size - 1] }
}

// The same choice of times, as if the axis ended at its point `last`.
pub fn Choice.up_to(self, last: Coordinate) -> Choice {
  match self {
    :within(range) => :within(Range { ..range, to: min(range.to, last) })
    :near(value) => :near(min(value, last))
  }
}

// A choice got the arc `was` of the `earlier` times, and more have been added since. Cut off at one
// of those earlier times, it's still not refused, and gets just the points of `was` up to there.
pub proof fn later_times_are_left_out(
  earlier: Points,
  times: Points,
  choice: Choice,
  was: Arc,
  last: Int,
) {
  require earlier.size <= times.size, every i in 0..earlier.size { times[i] == earlier[i] }
  require is_chosen(:time, earlier, choice, was), was.first <= last < earlier.size
  claim not has_no_points(:time, times, choice.up_to(times[last]))
  claim every now: Arc {
    if is_chosen(:time, times, choice.up_to(times[last]), now) {
      every i in 0..times.size { now.has(i) == (was.has(i) and i <= last) }
    }
  }

  match choice {
    :within(range) => {
      prove includes(:time, range, earlier[was.first])
      prove every i in 0..times.size { (times[i] <= times[last]) == (i <= last) }
    }
    :near(value) => {
      spec cut = min(value, times[last])
      prove every i in 0..times.size { (times[i] <= times[last]) == (i <= last) }
      prove is_nearest(:time, times, cut, was.first)
      prove not is_past_an_end(:time, times, cut, was.first)
      prove every i in 0..times.size {
        if is_nearest(:time, times, cut, i) { i == was.first }
      }
    }
  }
}

pub fn select(grid: Grid, choices: PerAxis<Choice>) -> PerAxis<Arc> {
  claim if succeeds {
    every axis: Axis {
      is_selected(axis, grid, choices.along(axis), result.along(axis))
    }
  }

  claim if fails {
    any axis: Axis {
      has_no_points(axis, grid.axes.along(axis), choices.along(axis))
    }
  }

  per_axis(axis => choose(axis, grid.axes.along(axis), choices.along(axis)))
}

fn choose(axis: Axis, points: Points, choice: Choice) -> Arc {
  proved require axis != :longitude or grids.is_under_a_turn(points)
  claim if succeeds { is_chosen(axis, points, choice, result) }
  claim if succeeds { rises(axis, points, choice, result) }
  claim if fails { has_no_points(axis, points, choice) }

  // A mooring is never given a point that's over half of the axis's widest gap away, but for
  // rounding.
  claim if succeeds and choice is :near(value) {
    away = distance(axis, points[result.first], value)
    away == 0 or any i in 1..points.size { 2 * (away - margin(axis)) <= points[i] - points[i - 1] }
  }

  // A global grid has a point for a mooring anywhere on earth.
  claim if choice is :near(value) and axis.allows(value) and is_global(axis, points) { succeeds }

  match choice {
    :within(range) if axis == :longitude => eastward(points, range)
    :within(range) => between(axis, points, range)
    :near(value) => {
      index = nearest(axis, points, value)
      if is_out_of_reach(axis, points, value, index) { fail NoPoints { axis } }
      Arc { first: index, count: 1, ring: points.size }
    }
  }
}

// Its end cells reach the poles, or meet at the seam, give or take 0.0001 degree each for rounding.
spec fn is_global(axis: Axis, points: [Coordinate]) -> Bool {
  if points.size < 2 { return false }
  (first, last) = (points[0], points[points.size - 1])
  (first_gap, last_gap) = (points[1] - first, last - points[points.size - 2])
  rounding = axes.degree / 10_000
  match axis {
    :time | :depth => false
    :latitude => 2 * (first + 90 * axes.degree - rounding) <= first_gap
      and 2 * (90 * axes.degree - last - rounding) <= last_gap
    :longitude => first + full_turn - last - 2 * rounding <= min(first_gap, last_gap)
  }
}

// The arc has just the grid's points that were chosen, from the lowest to the highest.
pub spec fn is_selected(axis: Axis, grid: Grid, choice: Choice, arc: Arc) -> Bool {
  is_chosen(axis, grid.axes.along(axis), choice, arc)
    and rises(axis, grid.axes.along(axis), choice, arc)
}

spec fn is_chosen(axis: Axis, points: [Coordinate], choice: Choice, arc: Arc) -> Bool {
  match choice {
    :within(range) => is_exact(axis, points, range, arc)
    :near(value) => arc.ring == points.size
      and arc.count == 1
      and is_nearest(axis, points, value, arc.first)
      and not is_past_an_end(axis, points, value, arc.first)
  }
}

spec fn has_no_points(axis: Axis, points: [Coordinate], choice: Choice) -> Bool {
  match choice {
    :within(range) => is_empty(axis, points, range)
    :near(value) => any index in 0..points.size {
      is_nearest(axis, points, value, index) and is_past_an_end(axis, points, value, index)
    }
  }
}

spec fn includes(axis: Axis, range: Range, point: Int) -> Bool {
  if axis != :longitude { return range.from <= point <= range.to }
  range.to - range.from >= full_turn
    or (point - range.from).floor_mod(full_turn) <= (range.to - range.from).floor_mod(full_turn)
}

spec fn is_exact(axis: Axis, points: [Coordinate], range: Range, arc: Arc) -> Bool {
  arc.ring == points.size
    and every i in 0..points.size { arc.has(i) == includes(axis, range, points[i]) }
}

spec fn is_empty(axis: Axis, points: [Coordinate], range: Range) -> Bool {
  every i in 0..points.size { not includes(axis, range, points[i]) }
}

pub spec fn distance(axis: Axis, a: Int, b: Int) -> Int {
  if axis != :longitude { return max(a - b, b - a) }
  min((a - b).floor_mod(full_turn), (b - a).floor_mod(full_turn))
}

// No point is nearer, and if another is as near, this is the one that comes before the value.
spec fn is_nearest(axis: Axis, points: [Coordinate], value: Coordinate, index: Int) -> Bool {
  0 <= index < points.size and every i in 0..points.size {
    (own, other) = (distance(axis, points[index], value), distance(axis, points[i], value))
    i == index or own < other or (own == other and label(axis, :near(value), points[index]) < value)
  }
}

// 0.0001 degree of latitude or longitude, and nothing on the other axes.
spec fn margin(axis: Axis) -> Int {
  if axis is :latitude | :longitude { axes.degree / 10_000 } else { 0 }
}

// The point is an end, and the value is beyond it by over half of the gap to its neighbor, plus the
// margin.
spec fn is_past_an_end(axis: Axis, points: [Coordinate], value: Coordinate, index: Int) -> Bool {
  require 0 <= index < points.size

  point = label(axis, :near(value), points[index])
  if points.size == 1 { return value != point }
  (index == 0 and 2 * (point - value - margin(axis)) > points[1] - points[0])
    or (index == points.size - 1
      and 2 * (value - point - margin(axis)) > points[index] - points[index - 1])
}

// What a description calls a point. A meridian has many numbers, and this is the first of them
// from the range's western end on, or the one within half a turn of the value.
pub spec fn label(axis: Axis, choice: Choice, point: Int) -> Int {
  west = match choice {
    :within(range) => range.from
    :near(value) => value - 180 * axes.degree
  }

  if axis == :longitude { west + (point - west).floor_mod(full_turn) } else { point }
}

// So even a whole turn has to begin at the first point that's east of the range's western end.
spec fn rises(axis: Axis, points: [Coordinate], choice: Choice, arc: Arc) -> Bool {
  arc.ring == points.size and every j in 0..arc.count {
    every i in 0..j {
      label(axis, choice, points[arc.index(i)]) < label(axis, choice, points[arc.index(j)])
    }
  }
}

fn between(axis: Axis, points: Points, range: Range) -> Arc {
  require axis != :longitude
  claim if succeeds { is_exact(axis, points, range, result) }
  claim if succeeds { rises(axis, points, :within(range), result) }
  claim if fails { is_empty(axis, points, range) }

  first = points.partition_point(point => point < range.from)
  end = points.partition_point(point => point <= range.to)
  if first >= end { fail NoPoints { axis } }
  Arc { first, count: end - first, ring: points.size }
}

fn eastward(points: Points, range: Range) -> Arc {
  require grids.is_under_a_turn(points)
  claim if succeeds { is_exact(:longitude, points, range, result) }
  claim if succeeds { rises(:longitude, points, :within(range), result) }
  claim if fails { is_empty(:longitude, points, range) }

  // A whole turn or more has each meridian once.
  span = range.to - range.from
  width = if span >= full_turn { full_turn - 1 } else { span.floor_mod(full_turn) }
  west = grids.renumber(:longitude, points, range.from)
  east = west + width

  first = points.partition_point(point => point < west)
  before_seam = points.partition_point(point => point <= east) - first
  after_seam = points.partition_point(point => point <= east - full_turn)

  // The points from `first` on are met first, and those before it a turn later.
  prove every i in 0..points.size {
    (points[i] - range.from).floor_mod(full_turn)
      == points[i] - west + (if i < first { full_turn } else { 0 })
  }

  if before_seam + after_seam == 0 { fail NoPoints { axis: :longitude } }
  Arc { first: first % points.size, count: before_seam + after_seam, ring: points.size }
}

// How far a point is above a value, or below it if negative. Longitudes go the shorter way round.
fn displacement(axis: Axis, value: Coordinate, point: Coordinate) -> Int {
  claim result == label(axis, :near(value), point) - value
  claim result.abs() == distance(axis, point, value)

  if axis != :longitude { return point - value }
  (point - value + half_turn).floor_mod(full_turn) - half_turn
}

// Returns the index of the point that's nearest to a value.
fn nearest(axis: Axis, points: Points, value: Coordinate) -> Int {
  proved require axis != :longitude or grids.is_under_a_turn(points)
  claim is_nearest(axis, points, value, result)

  at = grids.renumber(axis, points, value)
  next = points.partition_point(point => point <= at)

  // Each point's distance, going west from the value and going east.
  prove if axis == :longitude {
    every i in 0..points.size {
      (value - points[i]).floor_mod(full_turn)
          == at - points[i] + (if i < next { 0 } else { full_turn })
        and (points[i] - value).floor_mod(full_turn)
          == points[i] - at + (if points[i] < at { full_turn } else { 0 })
    }
  }

  // Beyond either end, the candidates are the two ends.
  (before, after) = if 0 < next < points.size { (next - 1, next) } else { (points.size - 1, 0) }
  to_before = displacement(axis, value, points[before]).abs()
  to_after = displacement(axis, value, points[after]).abs()
  if to_before <= to_after { before } else { after }
}

// Whether a value is too far outside the axis to be given its nearest point.
fn is_out_of_reach(axis: Axis, points: Points, value: Coordinate, index: Int) -> Bool {
  require 0 <= index < points.size
  claim result == is_past_an_end(axis, points, value, index)

  away = displacement(axis, value, points[index])
  last = points.size - 1
  if last == 0 { return away != 0 }

  // Rounding, as to float32, may leave a global grid's end cells just short of the seam or a pole.
  slack = if axis is :time | :depth { 0 } else { axes.degree / 10_000 }
  if index == 0 and away > 0 { return 2 * (away - slack) > points[1] - points[0] }
  index == last and 2 * (-away - slack) > points[last] - points[last - 1]
}

// The coordinates of the selected points. Longitudes are numbered from the range's western end, so
// they go on rising across the seam, or else as close to the value as they can be.
pub fn coordinates(axis: Axis, points: Points, choice: Choice, window: Window) -> List<Coordinate> {
  claim result.size == window.count
  claim every i in 0..window.count { result[i] == label(axis, choice, points[window.index(i)]) }

  List.filled_by(window.count, offset => {
    point = points[window.index(offset)]
    match choice {
      :within(range) => if axis == :longitude { axes.east_of(range.from, point) } else { point }
      :near(value) => value + displacement(axis, value, point)
    }
  })
}
