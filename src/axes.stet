// The four axes of a grid, and positions along them.

pub type Axis = time | depth | latitude | longitude

// One value for each axis.
pub data PerAxis<T> { time: T, depth: T, latitude: T, longitude: T }

pub fn PerAxis.along(self, axis: Axis) -> edit T {
  match axis {
    :time => @time
    :depth => @depth
    :latitude => @latitude
    :longitude => @longitude
  }
}

pub fn per_axis<T, E>(make: fn(Axis) -> T fails E) -> PerAxis<T> fails E {
  PerAxis {
    time: make(:time),
    depth: make(:depth),
    latitude: make(:latitude),
    longitude: make(:longitude),
  }
}

// A position along an axis. It's a whole number of small units, so that two positions are either
// the same or not: microseconds since 1970, micrometers of depth, or microarcseconds. The last
// makes both decimal steps and steps such as 1/12 of a degree exact.
pub type Coordinate = Int where -(1 << 60) <= it <= 1 << 60

pub const second = 1_000_000
pub const meter = 1_000_000
pub const degree = 3_600_000_000
pub const half_turn = 180 * degree
pub const full_turn = 360 * degree

// Numbers a longitude's meridian so that it's at `west` or less than a turn east of it.
pub fn east_of(west: Coordinate, longitude: Coordinate) -> Int {
  west + (longitude - west).floor_mod(full_turn)
}

// Whether a coordinate makes sense on this axis. Maps number their longitudes in many ways, such as
// from -280 to 80 or from 74 to 434.
pub fn Axis.allows(self, coordinate: Int) -> Bool {
  match self {
    // These are the years 0 to 9999.
    :time => -62_167_219_200 * second <= coordinate < 253_402_300_800 * second
    :depth => -100_000 * meter <= coordinate <= 100_000 * meter
    :latitude => -90 * degree <= coordinate <= 90 * degree
    :longitude => -2 * full_turn <= coordinate <= 2 * full_turn
  }
}

// How many units make one of what people measure this axis in.
table Axis.scale(self) -> Int {
  :time                   => second
  :depth                  => meter
  :latitude or :longitude => degree
}

// Converts seconds, meters or degrees to the nearest whole unit. Links are read by this, so it can
// never change.
pub fn Axis.to_units(self, number: F64) -> Coordinate? {
  Coordinate.of(try (number * F64(@scale())).round().to_int())
}

// In units. It's several times what a float can be off by at 720 degrees.
const float_error = 0.01

// The units that a number may stand for: the nearest, or the higher in a tie, and then another.
// They differ only if the number is halfway between them, as the centers of 8,192 cells round the
// globe are. Its last digits then depend on how it was worked out, so a grid's points have to
// decide.
pub fn Axis.readings(self, number: F64) -> [Coordinate; 2]? {
  scale = F64(@scale())
  whole = (number * scale).floor()
  below = try whole.to_int(-(1 << 60), (1 << 60) - 1)
  past_halfway = number - (whole + 0.5) / scale
  (nearest, next) = if past_halfway < 0.0 { (below, below + 1) } else { (below + 1, below) }
  [nearest, if past_halfway.abs() * scale < float_error { next } else { nearest }]
}

pub fn Axis.to_number(self, coordinate: Coordinate) -> F64 { F64(coordinate) / F64(@scale()) }

// A step in degrees stands for itself, unless it has ten places or more and, as far as its digits
// go, is a whole number of thousandths of an arcsecond. So 0.0833333333 stands for 1/12.
pub fn meant_degrees(step: F64) -> F64 {
  var places = 0
  while places <= 15 and step.to_fixed(places).to_float() != step { places += 1 }
  if places < 10 { return step }

  // A longer one was worked out in floats, as from two longitudes, and is noise past 13 places.
  last_place = (0.1).powi(if places <= 15 { places } else { 13 })
  whole = (step * 3_600_000.0).round() / 3_600_000.0

  // Cutting such a number short changes it by at most 8/9 of its last place, and never by a whole
  // one.
  if (step - whole).abs() < 0.95 * last_place { whole } else { step }
}

expect Axis.longitude.to_units(0.08333333333333333) == degree / 12
expect Axis.longitude.to_number(degree / 10) == 0.1
expect Axis.depth.to_units(1e300) is none
