import ./arcs { Arc }
import ./axes { degree }
import ./grids { Cell, Grid }
import ./layouts { Array }

const usual: Order = [:time, :depth, :latitude, :longitude]

// A file of 3 latitudes by 4 longitudes that covers its grid, with 2 bytes in a cell.
fn globe(order: Order, latitudes: List<axes.Coordinate>) -> Layout {
  cell = Cell { format: "int16", fill: [0, 0] }
  longitude: grids.Points = [0, 90 * degree, 180 * degree, 270 * degree]
  layouts.place(
    Grid { cell, axes: PerAxis { time: [0], depth: [0], latitude: [0, 1, 2], longitude } },
    Array { cell, order, axes: PerAxis { time: [0], depth: [0], latitude: latitudes, longitude } },
  )
}

// The last two latitudes, and two longitudes.
fn bay(first_longitude: Int) -> PerAxis<Window> {
  PerAxis {
    time: Arc { first: 0, count: 1, ring: 1 }.whole(),
    depth: Arc { first: 0, count: 1, ring: 1 }.whole(),
    latitude: Arc { first: 1, count: 2, ring: 3 }.whole(),
    longitude: Arc { first: first_longitude, count: 2, ring: 4 }.whole(),
  }
}

test "a bay is a run in each row" {
  expect runs(globe(usual, [0, 1, 2]), bay(1), usual)
    == [Run { at: 10, size: 4, to: 0, step: 2 }, Run { at: 18, size: 4, to: 4, step: 2 }]
}

test "a bay across the seam takes both ends of each row, in the file's order" {
  found = runs(globe(usual, [2, 1, 0]), bay(3), usual)
  expect found.map(run => (run.at, run.to)) == [(0, 6), (6, 4), (8, 2), (14, 0)]
}

test "a file that's stored by columns from north to south is spread backward over the rows" {
  expect runs(globe([:time, :depth, :longitude, :latitude], [2, 1, 0]), bay(1), usual)
    == [Run { at: 6, size: 4, to: 4, step: -4 }, Run { at: 12, size: 4, to: 6, step: -4 }]
}

test "a stride along the rows makes each kept cell a run" {
  longitude = Arc { first: 3, count: 4, ring: 4 }.thinned(2)
  found = runs(globe(usual, [2, 1, 0]), PerAxis { ..bay(0), longitude }, usual)
  expect found.map(run => (run.at, run.size, run.to))
    == [(2, 2, 6), (6, 2, 4), (10, 2, 2), (14, 2, 0)]
}

test "runs are merged up to a wide gap, or until the read is full" {
  found = [0, 10, 25, 41].map(at => Run { at, size: 10, to: 0, step: 1 })
  expect Merging { max_gap: 0, max_size: 99 }.count(found) == 2
  expect Merging { max_gap: 5, max_size: 99 }.count(found) == 3
  expect Merging { max_gap: 6, max_size: 99 }.count(found) == 4
  expect Merging { max_gap: 6, max_size: 35 }.count(found) == 3
  expect Merging { max_gap: 6, max_size: 1 }.count(found) == 1
}
