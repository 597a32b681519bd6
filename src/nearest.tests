// Asks the server for the nearest point, with ~.
import server/scenarios { Reply }
import ./scenes {
  Sketch, along, ask, bytes_of, declare, is_invalid, is_refused, listed, new_year_noon, staff,
  stepped, values, with_example, with_server,
}

with scenarios

fn is_empty(reply: Reply, field: Str) -> Bool {
  is_refused(reply, 422, "empty_slice") and reply.text_at("field") == field
}

test "~ takes the nearest point, and numbers its longitude within half a turn of the value" {
  with_example(() => {
    for (asked, given, bytes) in [(170, 180, "a2"), (-170, -180, "a2"), (350, 360, "a0")] {
      slice = ask("longitude=~{asked}&latitude=~22&depth=~0&time=~2026-01-01")
      expect slice.json_at("shape") == "[1,1,1,1]" and values(slice, "time") == new_year_noon
      expect values(slice, "depth") == "[0.5]" and values(slice, "latitude") == "[30]"
      expect values(slice, "longitude") == "[{given}]" and bytes_of(slice) == bytes
    }
  })
}

test "a tie goes to the earlier, shallower, southern or western point" {
  with_example(() => {
    for (asked, given, bytes) in [(135, 90, "b1"), (-135, -180, "b2")] {
      slice = ask("longitude=~{asked}&latitude=~15&depth=~5.25&time=~2026-01-02T00:00:00Z")
      expect values(slice, "time") == new_year_noon
      expect values(slice, "depth") == "[0.5]" and values(slice, "latitude") == "[0]"
      expect values(slice, "longitude") == "[{given}]" and bytes_of(slice) == bytes
    }
  })
}

test "~ takes the nearest point even if no file holds it" {
  with_example(() => {
    slice = ask("longitude=0&latitude=~-16&depth=~0&time=%7E2026-01-01")
    expect values(slice, "latitude") == "[-30]" and slice.json_at("files") == "[]"
    expect bytes_of(slice) == ".."
  })
}

test "a ~ with no value, a bad one or a range is refused" {
  with_example(() => {
    for value in ["~", "~0..10", "0..~10", "~0..~10", "~0..0", "~~0", "0~", "~deep", "~1e9"] {
      expect is_invalid(ask("depth={value}"), "depth")
    }

    expect is_invalid(ask("time=~"), "time")
    expect is_invalid(ask("time=~2026-01-01..2026-01-02"), "time")
    expect is_invalid(ask("time=~2030-01-01&latitude=~91"), "latitude")
  })
}

test "~ reaches past an end of latitude by half of the last gap, plus 0.0001 degree" {
  with_example(() => {
    expect values(ask("latitude=~45"), "latitude") == "[30]"
    expect values(ask("latitude=~45.0001"), "latitude") == "[30]"
    expect values(ask("latitude=~-45.0001"), "latitude") == "[-30]"
    for value in ["45.00011", "-45.00011", "45.001"] {
      expect is_empty(ask("latitude=~{value}"), "latitude")
    }
  })
}

test "~ reaches past an end of depth or time by half of the last gap, and no further" {
  with_example(() => {
    expect values(ask("depth=~295"), "depth") == "[200]"
    expect values(ask("time=~2027-01-01T00:00:00Z"), "time") == `["2026-12-31T12:00:00Z"]`
    for query in ["depth=~295.00001", "depth=~296", "depth=~-4.250001", "time=~2027-01-01"] {
      expect is_empty(ask(query), query.cut('=').0)
    }
  })
}

test "a mooring outside a regional grid doesn't get its edge" {
  with_server(() => {
    expect declare(Sketch { longitude: `{"values":[170,180,190]}` }).status() == 201
    expect values(ask("longitude=~-165"), "longitude") == "[-170]"
    expect is_empty(ask("longitude=~-164"), "longitude")
    expect is_empty(ask("longitude=~0"), "longitude")
  })
}

test "an axis of one point still takes only its own value" {
  with_server(() => {
    _ = declare(along(:depth, listed([0.0])))
    for query in ["latitude=~0.00001", "longitude=~-0.00001"] { expect ask(query).status() == 422 }
  })
}

// The point that a ~ value gets, to six places.
fn point_near(axis: Str, value: Str) -> Text {
  ask("{axis}=~{value}").text_at("axes.{axis}.values.0").to_float()?.to_fixed(6) else "no number"
}

test "a global grid by centers has a point for the date line, the prime meridian and the pole" {
  step = 0.008928571428571428
  centers = Sketch {
    ..along(:longitude, stepped(-179.99553571428572, step, 40_320)),
    latitude: stepped(-89.99553571428572, step, 20_160),
  }

  with_server(() => {
    expect declare(centers).status() == 201
    expect point_near("longitude", "180") == "179.995536"
    expect point_near("longitude", "-180") == "-180.004464"
    expect point_near("latitude", "90") == "89.995536"

    _ = staff().delete("/datasets/sea")
    expect declare(along(:longitude, stepped(0.004464285714285714, step, 40_320))).status() == 201
    expect point_near("longitude", "0") == "-0.004464"
  })
}

test "a global grid whose centers were kept as float32 has a point for the date line" {
  centers = List.filled_by(3600, i => F64(F32(F64(2 * i - 3599) / 20.0)))
  with_server(() => {
    expect declare(along(:longitude, listed(centers))).status() == 201
    expect point_near("longitude", "180") == "179.949997"
  })
}
