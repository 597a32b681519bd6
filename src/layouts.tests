import ./axes { degree }

const cell = Cell { format: "float32, degrees C", fill: [0, 0, 0xc0, 0x7f] }

fn degrees(numbers: [Int]) -> List<Coordinate> { numbers.map(number => number * degree) }

fn globe() -> Grid {
  latitude = degrees([-30, 0, 30])
  longitude = degrees([-180, -90, 0, 90])
  Grid { cell, axes: PerAxis { time: [0], depth: [0], latitude, longitude } }
}

fn array(latitudes: [Int], longitudes: [Int]) -> Array {
  Array {
    cell,
    order: [:time, :depth, :latitude, :longitude],
    axes: PerAxis {
      time: [0],
      depth: [0],
      latitude: degrees(latitudes),
      longitude: degrees(longitudes),
    },
  }
}

test "any run of a grid's longitudes is placed, in either direction and any numbering" {
  (first, count, step, turns) = (each(0..4), each(1..=4), each(1, -1), each(-1, 0, 1))
  longitudes = List.filled_by(count, i => -180 + 90 * (first + step * i) + 360 * turns)
  layout = place(globe(), array([30, 0], longitudes))
  expect layout.size() == 4 * 2 * count
  expect layout.extents.latitude.index(0) == 2
  for i in 0..count {
    expect layout.extents.longitude.index(i) == (first + step * i).floor_mod(4)
  }
}

test "longitudes may jump at the seam" {
  expect place(globe(), array([0], [90, -180, -90])).extents.longitude.arc.first == 3
}

test "a file that's shifted, coarser, finer, shuffled or too long isn't placed" {
  cases: List<List<Int>> = [
    [],
    [45, 135],
    [0, 180],
    [0, 45, 90],
    [0, -90, 90],
    [0, 0],
    [0, 90, 180, 270, 360],
  ]
  for longitudes in cases {
    expect place(globe(), array([0], longitudes)) fails Incompatible.off_grid(:longitude)
  }
}

test "only longitude has a seam" {
  expect place(globe(), array([30, -30], [0])) fails Incompatible.off_grid(:latitude)
  expect place(globe(), array([30, 60], [0])) fails Incompatible.off_grid(:latitude)
}

test "a file with another kind of cell isn't placed" {
  other = each(
    Cell { ..cell, format: "float32, kelvin" },
    Cell { ..cell, fill: [0, 0, 0, 0] },
    Cell { ..cell, fill: [0, 0] },
  )
  expect place(globe(), Array { ..array([0], [0]), cell: other }) fails Incompatible.other_cell
}

test "files meet only if they share a cell" {
  across_seam = place(globe(), array([0, 30], [90, 180]))
  expect across_seam.meets(place(globe(), array([30], [-180, -90])).box())
  expect not across_seam.meets(place(globe(), array([30], [-90, 0])).box())
  expect not across_seam.meets(place(globe(), array([-30], [90, 180])).box())
}

fn globe_at(times: Points) -> Grid { Grid { cell, axes: PerAxis { ..globe().axes, time: times } } }

fn array_at(times: [Coordinate]) -> Array {
  spot = array([0], [0])
  Array { ..spot, axes: PerAxis { ..spot.axes, time: times } }
}

test "a file still fits, and meets the same files, once its grid has more times" {
  (short, long) = (globe_at([0, 1]), globe_at([0, 1, 2]))
  early = place(short, array_at([1, 0]))
  expect early.is_shaped_for(long) and not place(long, array_at([2])).is_shaped_for(short)
  expect early.meets(place(long, array_at([1, 2])).box())
  expect not early.meets(place(long, array_at([2])).box())

  deeper = Grid { cell, axes: PerAxis { ..short.axes, depth: [0, 1] } }
  expect not early.is_shaped_for(deeper)
}

test "two descriptions are alike only if they're the same, whenever each was placed" {
  both = array_at([0, 1])
  arrays = [
    both,
    array_at([1, 0]),
    array_at([0]),
    array_at([1]),
    array([30], [0]),
    array([0], [90]),
    Array { ..both, order: [:depth, :time, :latitude, :longitude] },
  ]

  for a in arrays {
    for b in arrays {
      expect place(globe_at([0, 1]), a).is_like(place(globe_at([0, 1, 2]), b)) == (a == b)
    }
  }
}
