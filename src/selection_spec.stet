// What it means for an arc to have the points that were chosen. These are the terms that the claims
// of selection.stet are written in. None of it runs, and it calls none of the code that it judges.
import ./arcs { Arc }
import ./axes { Axis, Coordinate, full_turn }
import ./grids { Grid }
import ./selection { Choice, Range }

// The arc has just the grid's points that were chosen, from the lowest to the highest.
pub spec fn is_selected(axis: Axis, grid: Grid, choice: Choice, arc: Arc) -> Bool {
  is_chosen(axis, grid.axes.along(axis), choice, arc)
    and rises(axis, grid.axes.along(axis), choice, arc)
}

pub spec fn is_chosen(axis: Axis, points: [Coordinate], choice: Choice, arc: Arc) -> Bool {
  match choice {
    :within(range) => is_exact(axis, points, range, arc)
    :near(value) => arc.ring == points.size
      and arc.count == 1
      and is_nearest(axis, points, value, arc.first)
      and not is_past_an_end(axis, points, value, arc.first)
  }
}

pub spec fn has_no_points(axis: Axis, points: [Coordinate], choice: Choice) -> Bool {
  match choice {
    :within(range) => is_empty(axis, points, range)
    :near(value) => any index in 0..points.size {
      is_nearest(axis, points, value, index) and is_past_an_end(axis, points, value, index)
    }
  }
}

pub spec fn includes(axis: Axis, range: Range, point: Int) -> Bool {
  if axis != :longitude { return range.from <= point <= range.to }
  range.to - range.from >= full_turn
    or (point - range.from).floor_mod(full_turn) <= (range.to - range.from).floor_mod(full_turn)
}

pub spec fn is_exact(axis: Axis, points: [Coordinate], range: Range, arc: Arc) -> Bool {
  arc.ring == points.size
    and every i in 0..points.size { arc.has(i) == includes(axis, range, points[i]) }
}

pub spec fn is_empty(axis: Axis, points: [Coordinate], range: Range) -> Bool {
  every i in 0..points.size { not includes(axis, range, points[i]) }
}

pub spec fn distance(axis: Axis, a: Int, b: Int) -> Int {
  if axis != :longitude { return max(a - b, b - a) }
  min((a - b).floor_mod(full_turn), (b - a).floor_mod(full_turn))
}

// No point is nearer, and if another is as near, this is the one that comes before the value.
pub spec fn is_nearest(axis: Axis, points: [Coordinate], value: Coordinate, index: Int) -> Bool {
  0 <= index < points.size and every i in 0..points.size {
    (own, other) = (distance(axis, points[index], value), distance(axis, points[i], value))
    i == index or own < other or (own == other and label(axis, :near(value), points[index]) < value)
  }
}

// 0.0001 degree of latitude or longitude, and nothing on the other axes.
pub spec fn margin(axis: Axis) -> Int {
  if axis is :latitude | :longitude { axes.degree / 10_000 } else { 0 }
}

// The point is an end, and the value is beyond it by over half of the gap to its neighbor, plus the
// margin.
pub spec fn is_past_an_end(
  axis: Axis,
  points: [Coordinate],
  value: Coordinate,
  index: Int,
) -> Bool {
  require 0 <= index < points.size

  point = label(axis, :near(value), points[index])
  if points.size == 1 { return value != point }
  (index == 0 and 2 * (point - value - margin(axis)) > points[1] - points[0])
    or (index == points.size - 1
      and 2 * (value - point - margin(axis)) > points[index] - points[index - 1])
}

// What a description calls a point. A meridian has many numbers, and this is the first of them
// from the range's western end on, or the one within half a turn of the value.
pub spec fn label(axis: Axis, choice: Choice, point: Int) -> Int {
  west = match choice {
    :within(range) => range.from
    :near(value) => value - 180 * axes.degree
  }

  if axis == :longitude { west + (point - west).floor_mod(full_turn) } else { point }
}

// So even a whole turn has to begin at the first point that's east of the range's western end.
pub spec fn rises(axis: Axis, points: [Coordinate], choice: Choice, arc: Arc) -> Bool {
  arc.ring == points.size and every j in 0..arc.count {
    every i in 0..j {
      label(axis, choice, points[arc.index(i)]) < label(axis, choice, points[arc.index(j)])
    }
  }
}

// Its end cells reach the poles, or meet at the seam, give or take a margin of 0.0001 degree each.
// It has its own copy of that, so a narrower rule can't weaken the claim about global grids too.
pub spec fn is_global(axis: Axis, points: [Coordinate]) -> Bool {
  if points.size < 2 { return false }
  (first, last) = (points[0], points[points.size - 1])
  (first_gap, last_gap) = (points[1] - first, last - points[points.size - 2])
  margin = axes.degree / 10_000
  match axis {
    :time | :depth => false
    :latitude => 2 * (first + 90 * axes.degree - margin) <= first_gap
      and 2 * (90 * axes.degree - last - margin) <= last_gap
    :longitude => first + full_turn - last - 2 * margin <= min(first_gap, last_gap)
  }
}
