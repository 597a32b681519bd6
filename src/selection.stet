// Which of a grid's points lie in the ranges that a caller names, or nearest to their values.
// The terms in its claims are from selection_spec.stet.
part proofs/selection

import ./arcs { Arc, Window }
import ./axes { Axis, Coordinate, PerAxis, full_turn, half_turn, per_axis }
import ./grids { Grid, Points }
import ./selection_spec {
  distance, has_no_points, is_chosen, is_empty, is_exact, is_global, is_nearest, is_selected, label,
  rises,
}

// Both ends are included. A range of longitude runs east from `from`, across the seam if need be.
pub data Range { from: Coordinate, to: Coordinate }

// What a caller asks for along one axis.
pub type Choice = within(Range) | near(Coordinate)

pub type NoPoints { pub axis: Axis }

pub fn whole_axis(points: Points) -> Range {
  Range { from: points[0], to: points[points.size - 1] }
}

// The same choice of times, as if the axis ended at its point `last`.
pub fn Choice.up_to(self, last: Coordinate) -> Choice {
  match self {
    :within(range) => :within(Range { ..range, to: min(range.to, last) })
    :near(value) => :near(min(value, last))
  }
}

pub fn select(grid: Grid, choices: PerAxis<Choice>) -> PerAxis<Arc> {
  claim if succeeds {
    every axis: Axis {
      is_selected(axis, grid, choices.along(axis), result.along(axis))
    }
  }

  claim if fails {
    any axis: Axis {
      has_no_points(axis, grid.axes.along(axis), choices.along(axis))
    }
  }

  per_axis(axis => choose(axis, grid.axes.along(axis), choices.along(axis)))
}

fn choose(axis: Axis, points: Points, choice: Choice) -> Arc {
  proved require axis != :longitude or grids.is_under_a_turn(points)
  claim if succeeds { is_chosen(axis, points, choice, result) }
  claim if succeeds { rises(axis, points, choice, result) }
  claim if fails { has_no_points(axis, points, choice) }

  // A mooring is never given a point that's over half of the axis's widest gap away, plus the
  // margin.
  claim if succeeds and choice is :near(value) {
    away = distance(axis, points[result.first], value)
    away == 0 or any i in 1..points.size {
      2 * (away - selection_spec.margin(axis)) <= points[i] - points[i - 1]
    }
  }

  // A global grid has a point for a mooring anywhere on earth.
  claim if choice is :near(value) and axis.allows(value) and is_global(axis, points) { succeeds }

  match choice {
    :within(range) if axis == :longitude => eastward(points, range)
    :within(range) => between(axis, points, range)
    :near(value) => {
      index = nearest(axis, points, value)
      if is_past_an_end(axis, points, value, index) { fail NoPoints { axis } }
      Arc { first: index, count: 1, ring: points.size }
    }
  }
}

fn between(axis: Axis, points: Points, range: Range) -> Arc {
  require axis != :longitude
  claim if succeeds { is_exact(axis, points, range, result) }
  claim if succeeds { rises(axis, points, :within(range), result) }
  claim if fails { is_empty(axis, points, range) }

  first = points.partition_point(point => point < range.from)
  end = points.partition_point(point => point <= range.to)
  if first >= end { fail NoPoints { axis } }
  Arc { first, count: end - first, ring: points.size }
}

fn eastward(points: Points, range: Range) -> Arc {
  require grids.is_under_a_turn(points)
  claim if succeeds { is_exact(:longitude, points, range, result) }
  claim if succeeds { rises(:longitude, points, :within(range), result) }
  claim if fails { is_empty(:longitude, points, range) }

  // A whole turn or more has each meridian once.
  span = range.to - range.from
  width = if span >= full_turn { full_turn - 1 } else { span.floor_mod(full_turn) }
  west = grids.renumber(:longitude, points, range.from)
  east = west + width

  first = points.partition_point(point => point < west)
  before_seam = points.partition_point(point => point <= east) - first
  after_seam = points.partition_point(point => point <= east - full_turn)

  // The points from `first` on are met first, and those before it a turn later.
  prove every i in 0..points.size {
    (points[i] - range.from).floor_mod(full_turn)
      == points[i] - west + (if i < first { full_turn } else { 0 })
  }

  if before_seam + after_seam == 0 { fail NoPoints { axis: :longitude } }
  Arc { first: first % points.size, count: before_seam + after_seam, ring: points.size }
}

// How far a point is above a value, or below it if negative. Longitudes go the shorter way round.
fn displacement(axis: Axis, value: Coordinate, point: Coordinate) -> Int {
  claim result == label(axis, :near(value), point) - value
  claim result.abs() == distance(axis, point, value)

  if axis != :longitude { return point - value }
  (point - value + half_turn).floor_mod(full_turn) - half_turn
}

// Returns the index of the point that's nearest to a value.
fn nearest(axis: Axis, points: Points, value: Coordinate) -> Int {
  proved require axis != :longitude or grids.is_under_a_turn(points)
  claim is_nearest(axis, points, value, result)

  at = grids.renumber(axis, points, value)
  next = points.partition_point(point => point <= at)

  // Each point's distance, going west from the value and going east.
  prove if axis == :longitude {
    every i in 0..points.size {
      (value - points[i]).floor_mod(full_turn)
          == at - points[i] + (if i < next { 0 } else { full_turn })
        and (points[i] - value).floor_mod(full_turn)
          == points[i] - at + (if points[i] < at { full_turn } else { 0 })
    }
  }

  // Beyond either end, the candidates are the two ends.
  (before, after) = if 0 < next < points.size { (next - 1, next) } else { (points.size - 1, 0) }
  to_before = displacement(axis, value, points[before]).abs()
  to_after = displacement(axis, value, points[after]).abs()
  if to_before <= to_after { before } else { after }
}

// Whether a value is too far outside the axis to be given its nearest point.
fn is_past_an_end(axis: Axis, points: Points, value: Coordinate, index: Int) -> Bool {
  require 0 <= index < points.size
  claim result == selection_spec.is_past_an_end(axis, points, value, index)

  away = displacement(axis, value, points[index])
  last = points.size - 1
  if last == 0 { return away != 0 }

  // Rounding, as to float32, may leave a global grid's end cells just short of the seam or a pole.
  margin = if axis is :time | :depth { 0 } else { axes.degree / 10_000 }
  if index == 0 and away > 0 { return 2 * (away - margin) > points[1] - points[0] }
  index == last and 2 * (-away - margin) > points[last] - points[last - 1]
}

// The coordinates of the selected points. Longitudes are numbered from the range's western end, so
// they go on rising across the seam, or else as close to the value as they can be.
pub fn coordinates(axis: Axis, points: Points, choice: Choice, window: Window) -> List<Coordinate> {
  claim result.size == window.count
  claim every i in 0..window.count { result[i] == label(axis, choice, points[window.index(i)]) }

  List.filled_by(window.count, offset => {
    point = points[window.index(offset)]
    match choice {
      :within(range) => if axis == :longitude { axes.east_of(range.from, point) } else { point }
      :near(value) => value + displacement(axis, value, point)
    }
  })
}
