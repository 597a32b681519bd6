// How a number of seconds, meters or degrees becomes a coordinate, and back.
//
// Nearly every number just gets its nearest unit. But one may be halfway between two, as the
// centers of 8,192 cells round the globe are, and its last digits then depend on how it was worked
// out. Which unit it gets depends on where it's written:
// - In a description, `described` takes the one that's a point of the dataset, or else the nearer.
// - In a query for a new slice, `asked` takes the one that's a point, or else the lower.
// - In a link, `rounded` takes no notice of the grid, so a link is read in the same way however old
//   it is. `Query.settled` writes a new link so that this gives what was `asked`.
import ./axes { Axis, Coordinate, degree, meter, second }
import ./grids { Grid }

// How many units make one of what people measure an axis in.
table scale(axis: Axis) -> Int {
  :time                   => second
  :depth                  => meter
  :latitude or :longitude => degree
}

pub fn of_coordinate(axis: Axis, coordinate: Coordinate) -> F64 {
  F64(coordinate) / F64(scale(axis))
}

// The nearest unit, or the one further from zero in a tie. Links are read by this, so it can never
// change.
pub fn rounded(axis: Axis, number: F64) -> Coordinate? {
  Coordinate.of(try (number * F64(scale(axis))).round().to_int())
}

// `known` is the dataset's grid, unless this is its first description.
pub fn described(axis: Axis, number: F64, known: Frozen<Grid>?) -> Coordinate? {
  [nearer, other] = halfway_between(axis, number) else return rounded(axis, number)
  known?.first_point(axis, [nearer, other]) else nearer
}

// The lower unit is the fallback, since that's where a tie goes for ~.
pub fn asked(axis: Axis, number: F64, grid: Grid) -> Coordinate? {
  [nearer, other] = halfway_between(axis, number) else return rounded(axis, number)
  grid.first_point(axis, [nearer, other]) else min(nearer, other)
}

// In units. It's several times what a float can be off by at 720 degrees.
const float_error = 0.01

// The two units that a number is halfway between, if it is. The nearer comes first, or the higher
// in a tie.
fn halfway_between(axis: Axis, number: F64) -> [Coordinate; 2]? {
  units = F64(scale(axis))
  whole = (number * units).floor()
  past_halfway = number - (whole + 0.5) / units
  if past_halfway.abs() * units >= float_error { return none }
  below = try whole.to_int(-(1 << 60), (1 << 60) - 1)
  if past_halfway < 0.0 { [below, below + 1] } else { [below + 1, below] }
}

// A step in degrees stands for itself, unless it has ten places or more and, as far as its digits
// go, is a whole number of thousandths of an arcsecond. So 0.0833333333 stands for 1/12.
pub fn meant_degrees(step: F64) -> F64 {
  var places = 0
  while places <= 15 and step.to_fixed(places).to_float() != step { places += 1 }
  if places < 10 { return step }

  // A longer one was worked out in floats, as from two longitudes, and is noise past 13 places.
  last_place = (0.1).powi(if places <= 15 { places } else { 13 })
  whole = (step * 3_600_000.0).round() / 3_600_000.0

  // Cutting such a number short changes it by at most 8/9 of its last place, and never by a whole
  // one.
  if (step - whole).abs() < 0.95 * last_place { whole } else { step }
}

expect rounded(:longitude, 0.08333333333333333) == degree / 12
expect of_coordinate(:longitude, degree / 10) == 0.1
expect rounded(:depth, 1e300) is none
