import ./axes { degree, per_axis }
import ./grids { Cell }

fn longitudes_in(grid_degrees: [Int], from: Int, to: Int) -> List<Int> {
  points: Points = grid_degrees.map(number => number * degree)
  range = Range { from: from * degree, to: to * degree }
  arc = eastward(points, range) catch _ { return [] }
  coordinates(:longitude, points, :within(range), arc.whole())
    .map(coordinate => coordinate / degree)
}

const globe: List<Int> = [-180, -90, 0, 90]

expect longitudes_in(globe, -90, 0) == [-90, 0]
expect longitudes_in(globe, 80, -80) == [90, 180, 270]
expect longitudes_in(globe, 100, 280) == [180, 270]
expect longitudes_in(globe, -180, 180) == [-180, -90, 0, 90]
expect longitudes_in(globe, 0, 720) == [0, 90, 180, 270]
expect longitudes_in(globe, 180, -180) == [180]
expect longitudes_in(globe, 1, 89) == []

test "longitudes are those that a walk east from the first end meets" {
  points = each<List<Int>>(globe, [170, 175, 185, 190], [0], [-355, 0])
  (from, to) = (each(-360, -185, -180, 0, 172, 175, 359), each(-190, -175, 0, 171, 180, 360))
  var met = List<Int>()
  for at in from..from + 360 {
    if points.any(point => (point - at) % 360 == 0) { met.push(at) }
    if (to - at) % 360 == 0 and to - from < 360 { break }
  }

  expect longitudes_in(points, from, to) == met
}

test "a range with no points names its axis" {
  grid = Grid {
    cell: Cell { format: "byte", fill: [0] },
    axes: PerAxis { time: [0], depth: [0, 10, 20], latitude: [0], longitude: [0] },
  }

  whole = per_axis(axis => Choice.within(whole_axis(grid.axes.along(axis))))
  expect select(grid, whole).depth.count == 3
  expect select(grid, PerAxis { ..whole, depth: :within(Range { from: 1, to: 10 }) }).depth.count
    == 1
  expect select(grid, PerAxis {
    ..whole,
    depth: :within(Range { from: 1, to: 9 }),
  }) fails NoPoints { axis: :depth }
}

// Returns the coordinate that a value is given, in whole degrees.
fn degree_near(axis: Axis, grid_degrees: [Int], value: Int) -> Int? {
  points: Points = grid_degrees.map(number => number * degree)
  arc = choose(axis, points, :near(value * degree)) catch _ { return none }
  coordinates(axis, points, :near(value * degree), arc.whole())[0] / degree
}

expect degree_near(:longitude, [10], 370) == 370
expect degree_near(:longitude, [10], 190) is none

// The two ends tie, and only one of them is close enough to its neighbor to be refused.
expect degree_near(:longitude, [0, 10, 200], 280) == 200
expect degree_near(:longitude, [0, 190, 200], 280) is none

// Walks outward from the value, a degree at a time, and looks below it before it looks above.
fn first_met(axis: Axis, points: [Int], value: Int) -> Int? {
  for away in 0..1000 {
    for at in [value - away, value + away] {
      index = points.find_where(point => {
        if axis == :longitude { (point - at) % 360 == 0 } else { point == at }
      }) else continue

      // It's an end if it has no neighbor on the value's side.
      toward = (value - at).sign()
      if points.get(index + toward) is not none { return at }
      neighbor = points.get(index - toward) else return none
      return if 2 * away <= (points[index] - neighbor).abs() { at } else { none }
    }
  }

  panic("every value here is within 1000 degrees of a point")
}

test "the nearest point is the first that a walk outward meets, unless it's too far past an end" {
  axis = each(Axis.latitude, Axis.longitude)
  points = each<List<Int>>(globe, [170, 180, 190], [7], [0, 180], [-355, 0], [-9, -8, 0, 50, 54])
  for value in -400..=400 {
    expect degree_near(axis, points, value) == first_met(axis, points, value)
  }
}
