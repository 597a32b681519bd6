// The four axes of a grid, and positions along them.

pub type Axis = time | depth | latitude | longitude

// One value for each axis.
pub data PerAxis<T> { time: T, depth: T, latitude: T, longitude: T }

pub fn PerAxis.along(self, axis: Axis) -> edit T {
  match axis {
    :time => @time
    :depth => @depth
    :latitude => @latitude
    :longitude => @longitude
  }
}

pub fn per_axis<T, E>(make: fn(Axis) -> T fails E) -> PerAxis<T> fails E {
  PerAxis {
    time: make(:time),
    depth: make(:depth),
    latitude: make(:latitude),
    longitude: make(:longitude),
  }
}

// A position along an axis. It's a whole number of small units, so that two positions are either
// the same or not: microseconds since 1970, micrometers of depth, or microarcseconds. The last
// makes both decimal steps and steps such as 1/12 of a degree exact.
pub type Coordinate = Int where -(1 << 60) <= it <= 1 << 60

pub const second = 1_000_000
pub const meter = 1_000_000
pub const degree = 3_600_000_000
pub const half_turn = 180 * degree
pub const full_turn = 360 * degree

// Numbers a longitude's meridian so that it's at `west` or less than a turn east of it.
pub fn east_of(west: Coordinate, longitude: Coordinate) -> Int {
  west + (longitude - west).floor_mod(full_turn)
}

// Whether a coordinate makes sense on this axis. Maps number their longitudes in many ways, such as
// from -280 to 80 or from 74 to 434.
pub fn Axis.allows(self, coordinate: Int) -> Bool {
  match self {
    // These are the years 0 to 9999.
    :time => -62_167_219_200 * second <= coordinate < 253_402_300_800 * second
    :depth => -100_000 * meter <= coordinate <= 100_000 * meter
    :latitude => -90 * degree <= coordinate <= 90 * degree
    :longitude => -2 * full_turn <= coordinate <= 2 * full_turn
  }
}
