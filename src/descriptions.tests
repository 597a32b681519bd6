import ./axes { degree }

fn longitudes(given: AxisJson<F64>) -> List<Coordinate> {
  AxesJson {
    time: AxisJson {},
    depth: AxisJson {},
    latitude: AxisJson {},
    longitude: given,
  }.coordinates(:longitude)
}

test "each point of an even axis is the nearest unit to its true place, however far along" {
  for parts in 1..=2048 {
    for direction in [1, -1] {
      // These are the centers of cells, so the start isn't a whole number of units either.
      step = F64(direction) / F64(parts)
      found = longitudes(AxisJson { start: 180.0 + step / 2.0, step, count: 500 })
      for i, coordinate in found {
        exact = (360 * parts + direction * (2 * i + 1)) * degree
        expect (2 * parts * coordinate - exact).abs() <= parts
      }
    }
  }
}

test "a step that's cut to ten places or more, or has a float's noise, stands for the exact one" {
  cases = [
    (12, 0.0833333333),
    (24, 0.0416666666),
    (24, 0.0416666667),
    (120, 0.0083333333333),
    (120, 0.00833333333333),
    (100, -179.99 + 180.0),
    (100, 359.99 - 359.98),
  ]

  for (parts, step) in cases {
    found = longitudes(AxisJson { start: 0.0, step, count: 360 * parts })
    expect found == List.filled_by(360 * parts, i => i * degree / parts)
  }
}
