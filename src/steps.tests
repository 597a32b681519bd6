// Where the points of an axis are, when it's described by a start, a step and a count.
import json
import random
import server/scenarios { anonymous }
import ./axes { Axis, Coordinate, degree, meter }
import ./descriptions { AxesJson, AxisJson }
import ./numbers
import ./scenes { Sketch, add_file, along, ask, declare, is_invalid, stepped, with_server }

fn longitudes(given: AxisJson<F64>) -> List<Coordinate> {
  AxesJson {
    time: AxisJson {},
    depth: AxisJson {},
    latitude: AxisJson {},
    longitude: given,
  }.coordinates(:longitude)
}

test "each point of an even axis is the nearest unit to its true place, however far along" {
  for parts in 1..=2048 {
    for direction in [1, -1] {
      // These are the centers of cells, so the start isn't a whole number of units either.
      step = F64(direction) / F64(parts)
      found = longitudes(AxisJson { start: 180.0 + step / 2.0, step, count: 500 })
      for i, coordinate in found {
        exact = (360 * parts + direction * (2 * i + 1)) * degree
        expect (2 * parts * coordinate - exact).abs() <= parts
      }
    }
  }
}

test "a step that's cut to ten places or more, or has a float's noise, stands for the exact one" {
  cases = [
    (12, 0.0833333333),
    (24, 0.0416666666),
    (24, 0.0416666667),
    (120, 0.0083333333333),
    (120, 0.00833333333333),
    (100, -179.99 + 180.0),
    (100, 359.99 - 359.98),
  ]

  for (parts, step) in cases {
    found = longitudes(AxisJson { start: 0.0, step, count: 360 * parts })
    expect found == List.filled_by(360 * parts, i => i * degree / parts)
  }
}

// These are one in their last place from 0.01, which no way of cutting that short would give.
expect numbers.meant_degrees(0.0100000001) == 0.0100000001
expect numbers.meant_degrees(-0.0099999999) == -0.0099999999
expect numbers.meant_degrees(-0.0833333333) == -1.0 / 12.0
expect numbers.meant_degrees(0.083333333) == 0.083333333

// What a step of `digits` / 10^`places` means by README.md, as a fraction of a meter or a degree.
fn meaning(axis: Axis, digits: i128, places: Int) -> (i128, i128) {
  if digits % 10 == 0 and places > 0 { return meaning(axis, digits / 10, places - 1) }
  power = i128(10.pow(places))
  thousandths = (digits * 3_600_000 + power / 2) / power
  is_whole = (digits * 3_600_000 - thousandths * power).abs() < 3_600_000
  if axis != :depth and places >= 10 and is_whole {
    (thousandths, 3_600_000)
  } else {
    (digits, power)
  }
}

test "an axis ends where its step's digits put it, unless they stand for thousandths of an arcsecond" (
  seed: Int,
) {
  var rng = random.new(seed)
  (axis, scale) =
    [(Axis.depth, meter), (Axis.latitude, degree), (Axis.longitude, degree)][rng.below(3)]

  // Steps that are close to a whole number of units, or of thousands, are the likeliest to be
  // changed.
  near = (1 + rng.below(scale / 100_000)) * [1, 1000][rng.below(2)]
  for places in 0..=15 {
    digits = i128(near) * 10.pow(places) / scale + rng.below(4)
    (over, under) = meaning(axis, digits, places)
    count = if over == 0 { 1 } else { Int(min(20_000, 1 + 80 * under / over)) }
    step = "{digits}e-{places}".to_float() else panic("it's a number")
    given = AxisJson { start: 0.0, step, count }
    found = AxesJson {
      time: AxisJson {},
      depth: given,
      latitude: given,
      longitude: given,
    }.coordinates(axis)

    expect 100 * (under * found[count - 1] - over * (count - 1) * scale).abs() <= 51 * under
  }
}

test "a step of about 1 km is multiplied as it's written" with scenarios {
  with_server(() => {
    expect declare(along(:latitude, stepped(-10.0, 0.008983153, 2000))).status() == 201
    expect ask("latitude=-5.5084235").int_at("shape.2") == 1
    expect ask("latitude=-5.5084235..-5.490457194").int_at("shape.2") == 3
    expect add_file("three", along(:latitude, stepped(-5.5084235, 0.008983153, 3))).status() == 201
  })
}

test "a step of about 1 km is multiplied as it's written, with ten places too" with scenarios {
  with_server(() => {
    expect declare(along(:latitude, stepped(-10.0, 0.0089831528, 2000))).status() == 201
    expect ask("latitude=-5.5084236").int_at("shape.2") == 1
  })
}

test "a step of 0.0833333333 stands for 1/12 degree" with scenarios {
  with_server(() => {
    expect declare(along(:longitude, stepped(-180.0, 0.0833333333, 4320))).status() == 201
    values = json.decode<List<F64>>(ask("longitude=179..180").json_at("axes.longitude.values"))
    expect values.size == 13 and values[0] == 179.0 and values[12] == 180.0
  })
}

test "a step in time is rounded before it's multiplied, and a step in depth after" with scenarios {
  thirds = Sketch {
    ..along(:depth, stepped(0.0, 0.3333333, 4)),
    time: `{"start":"2026-01-01T00:00:00Z","step":0.3333333,"count":4}`,
  }

  with_server(() => {
    expect declare(thirds).status() == 201
    shown = anonymous().get("/datasets/sea")
    expect json.decode<List<Text>>(scenes.values(shown, "time"))
      == ["00", "00.333333", "00.666666", "00.999999"].map(at => "2026-01-01T00:00:{at}Z")
    expect scenes.values(shown, "depth") == "[0,0.333333,0.666667,1]"
  })
}

test "too large a step in time is refused, even if it's never taken" with scenarios {
  time = `{"start":"2026-01-01T00:00:00Z","step":1e300,"count":1}`
  with_server(() => {
    expect is_invalid(declare(Sketch { ..along(:depth, scenes.listed([0.0])), time }), "axes.time")
  })
}
