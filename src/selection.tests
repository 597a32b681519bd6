import ./axes { degree, per_axis }
import ./grids { Cell }

fn longitudes_in(grid_degrees: [Int], from: Int, to: Int) -> List<Int> {
  points: Points = grid_degrees.map(number => number * degree)
  range = Range { from: from * degree, to: to * degree }
  arc = eastward(points, range) catch _ { return [] }
  coordinates(:longitude, points, range, arc).map(coordinate => coordinate / degree)
}

const globe: List<Int> = [-180, -90, 0, 90]

expect longitudes_in(globe, -90, 0) == [-90, 0]
expect longitudes_in(globe, 80, -80) == [90, 180, 270]
expect longitudes_in(globe, 100, 280) == [180, 270]
expect longitudes_in(globe, -180, 180) == [-180, -90, 0, 90]
expect longitudes_in(globe, 0, 720) == [0, 90, 180, 270]
expect longitudes_in(globe, 180, -180) == [180]
expect longitudes_in(globe, 1, 89) == []

test "longitudes are those that a walk east from the first end meets" {
  points = each<List<Int>>(globe, [170, 175, 185, 190], [0], [-355, 0])
  (from, to) = (each(-360, -185, -180, 0, 172, 175, 359), each(-190, -175, 0, 171, 180, 360))
  var met = List<Int>()
  for at in from..from + 360 {
    if points.any(point => (point - at) % 360 == 0) { met.push(at) }
    if (to - at) % 360 == 0 and to - from < 360 { break }
  }

  expect longitudes_in(points, from, to) == met
}

test "a range with no points names its axis" {
  grid = Grid {
    cell: Cell { format: "byte", fill: [0] },
    axes: PerAxis { time: [0], depth: [0, 10, 20], latitude: [0], longitude: [0] },
  }

  whole = per_axis(axis => whole_axis(grid.axes.along(axis)))
  expect select(grid, whole).depth.count == 3
  expect select(grid, PerAxis { ..whole, depth: Range { from: 1, to: 10 } }).depth.count == 1
  expect select(grid, PerAxis { ..whole, depth: Range { from: 1, to: 9 } }) fails NoPoints {
    axis: :depth,
  }
}
