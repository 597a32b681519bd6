// Asks the server for slices of README.md's example, with queries that are right and wrong.
import server/scenarios { Reply, anonymous }
import ./scenes { Sketch, is_refused }

with scenarios

fn with_example(scene: fn()) {
  scenes.with_server(() => {
    year = `{"start":"2026-01-01T12:00:00Z","step":86400,"count":365}`
    expect scenes.declare(Sketch { time: year }).status() == 201
    _ = scenes.add_file("jan-01", Sketch {
      time: `{"values":["2026-01-01T12:00:00Z"]}`,
      depth: `{"values":[0.5]}`,
      latitude: `{"values":[30,0]}`,
      longitude: `{"start":0,"step":90,"count":4}`,
    })

    expect scenes.put_bytes("jan-01", "a0a1a2a3b0b1b2b3").status() == 200
    scene()
  })
}

fn ask(query: Str) -> Reply { anonymous().get("/datasets/sea/slice?{query}") }

fn is_invalid(reply: Reply, field: Str) -> Bool {
  is_refused(reply, 400, "invalid") and reply.text_at("field") == field
}

test "an unknown field is refused, with a list of the known ones" {
  with_example(() => {
    reply = ask("lon=80..-100&depth=0..1&time=2026-01-01")
    expect is_invalid(reply, "lon")
    for name in ["longitude", "latitude", "depth", "time", "order"] {
      expect reply.text_at("message").contains(name)
    }

    expect is_invalid(ask("Longitude=0"), "Longitude")
    expect is_invalid(ask("time=2026-01-01&stride="), "stride")
    expect is_invalid(ask("=5"), "") and is_invalid(ask("="), "")
  })
}

test "a field with no value is refused" {
  with_example(() => {
    expect is_invalid(ask("depth=&time=2026-01-01"), "depth")
    expect is_invalid(ask("depth&time=2026-01-01"), "depth")
    expect is_invalid(ask("order="), "order")
    expect is_invalid(ask("depth=10&depth="), "depth")
  })
}

test "a bare ? or a spare & is no field, and a name may be percent-encoded" {
  with_example(() => {
    expect anonymous().get("/datasets/sea/slice").json_at("shape") == "[365,3,3,4]"
    expect ask("").json_at("shape") == "[365,3,3,4]"
    expect ask("time=2026-01-01&").json_at("shape") == "[1,3,3,4]"
    expect ask("%64epth=10").json_at("shape") == "[365,1,3,4]"
  })
}

// Researchers keep their links, so this one is written out as the server has always given it.
const example_link = "/datasets/sea/slice/1-31f2c61f8d6328e178898f535a011715"
  + "?time=2026-01-01&depth=0..1&longitude=80..-100&order=time,depth,latitude,longitude"

test "a link that was given out keeps its bytes, whatever a download tool adds to it" {
  with_example(() => {
    expect ask("longitude=80..-100&depth=0..1&time=2026-01-01").text_at("url") == example_link
    for extra in ["", "&_=1", "&_", "&latitude="] {
      expect anonymous().get(example_link + extra).status() == 200
      expect anonymous().get(example_link + extra).body == "....b1b2a1a2"
      part = anonymous().with_header("range", "bytes=4-7").get(example_link + extra)
      expect part.status() == 206 and part.body == "b1b2"
    }
  })
}

// Each value narrows the example's axis to `count` points, or reverses its order.
table Known | value: Str                      | count: Int {
  time      | "2026-01-01..2026-01-05"        | 5
  depth     | "10"                            | 1
  latitude  | "0..30"                         | 2
  longitude | "80..-100"                      | 2
  order     | "longitude,latitude,depth,time" | 0
}

type Stray = Text where it.size <= 12 and Known.from_name(it) is none
type Spelling = exact | encoded | capitals | cut_short | followed_by(Stray) | other(Stray)
type Given = value | nonsense | empty | no_equals_sign
data Field { known: Known, spelling: Spelling, given: Given }

fn Field.name(self) -> Text {
  match @spelling {
    :exact | :encoded => @known.name
    :capitals => @known.name.upper_ascii()
    :cut_short => @known.name[..3]
    :followed_by(text) => "{@known.name}{text}"
    :other(text) => text
  }
}

fn Field.written(self) -> Text {
  name = if @spelling is :encoded {
    @name().bytes.map(byte => "%{Int(byte).hex(2)}").join("")
  } else {
    @name().percent_encode()
  }

  match @given {
    :value => "{name}={@known.value}"
    :nonsense => "{name}=nonsense"
    :empty => "{name}="
    :no_equals_sign => name
  }
}

// The slice has to be what these fields ask for, with the other axes whole.
fn check_obeyed(slice: Reply, fields: [Field]) {
  expect slice.status() == 200
  var order = [(Known.time, 365), (Known.depth, 3), (Known.latitude, 3), (Known.longitude, 4)]
  if fields.any(field => field.known == :order) { order.reverse() }
  for i, (axis, whole) in order {
    count = if fields.any(field => field.known == axis) { axis.count } else { whole }
    expect slice.text_at("order.{i}") == axis.name and slice.int_at("shape.{i}") == count
  }
}

fn check_obeyed_or_refused(written: [Field]) {
  reply = ask(written.map(field => field.written()).join("&"))
  fields = written.filter(field => field.written() != "")
  at_fault = fields.filter(field => {
    field.name() != field.known.name
      or field.given != :value
      or fields.count(other => other.name() == field.name()) > 1
  })

  if at_fault.is_empty() {
    check_obeyed(reply, fields)
  } else {
    expect reply.status() == 400 and at_fault.any(field => field.name() == reply.text_at("field"))
  }
}

type Fields = List<Field> where it.size <= 4

test "every field of a query is obeyed or refused" (sound: Set<Known>, drawn: Fields) {
  with_example(() => {
    // Drawn fields are seldom all right, so each one is also tried among some that are.
    check_obeyed_or_refused(drawn)
    others = sound.map(known => Field { known, spelling: :exact, given: :value })
    check_obeyed_or_refused(others)
    for field in drawn {
      for at in 0..=others.size {
        check_obeyed_or_refused(others[..at] + [field] + others[at..])
      }
    }
  })
}

fn bytes_of(slice: Reply) -> Text { anonymous().get(slice.text_at("url")).body }

fn values(slice: Reply, axis: Str) -> Text { slice.json_at("axes.{axis}.values") }

fn is_empty(reply: Reply, field: Str) -> Bool {
  is_refused(reply, 422, "empty_slice") and reply.text_at("field") == field
}

const new_year_noon = `["2026-01-01T12:00:00Z"]`

test "~ takes the nearest point, and numbers its longitude within half a turn of the value" {
  with_example(() => {
    for (asked, given, bytes) in [(170, 180, "a2"), (-170, -180, "a2"), (350, 360, "a0")] {
      slice = ask("longitude=~{asked}&latitude=~22&depth=~0&time=~2026-01-01")
      expect slice.json_at("shape") == "[1,1,1,1]" and values(slice, "time") == new_year_noon
      expect values(slice, "depth") == "[0.5]" and values(slice, "latitude") == "[30]"
      expect values(slice, "longitude") == "[{given}]" and bytes_of(slice) == bytes
    }
  })
}

test "a tie goes to the earlier, shallower, southern or western point" {
  with_example(() => {
    for (asked, given, bytes) in [(135, 90, "b1"), (-135, -180, "b2")] {
      slice = ask("longitude=~{asked}&latitude=~15&depth=~5.25&time=~2026-01-02T00:00:00Z")
      expect values(slice, "time") == new_year_noon
      expect values(slice, "depth") == "[0.5]" and values(slice, "latitude") == "[0]"
      expect values(slice, "longitude") == "[{given}]" and bytes_of(slice) == bytes
    }
  })
}

test "~ takes the nearest point even if no file holds it" {
  with_example(() => {
    slice = ask("longitude=0&latitude=~-16&depth=~0&time=%7E2026-01-01")
    expect values(slice, "latitude") == "[-30]" and slice.json_at("files") == "[]"
    expect bytes_of(slice) == ".."
  })
}

test "~ reaches past an end by half of the last gap, and no further" {
  with_example(() => {
    expect values(ask("latitude=~45"), "latitude") == "[30]"
    expect values(ask("depth=~295"), "depth") == "[200]"
    expect values(ask("time=~2027-01-01T00:00:00Z"), "time") == `["2026-12-31T12:00:00Z"]`
    for query in ["latitude=~45.001", "depth=~296", "time=~2027-01-01", "depth=~-4.250001"] {
      expect is_empty(ask(query), query.cut('=').0)
    }
  })
}

test "a mooring outside a regional grid doesn't get its edge" {
  scenes.with_server(() => {
    expect scenes.declare(Sketch { longitude: `{"values":[170,180,190]}` }).status() == 201
    expect values(ask("longitude=~-165"), "longitude") == "[-170]"
    expect is_empty(ask("longitude=~-164"), "longitude")
    expect is_empty(ask("longitude=~0"), "longitude")
  })
}

test "a ~ with no value, a bad one or a range is refused" {
  with_example(() => {
    for value in ["~", "~0..10", "0..~10", "~0..~10", "~0..0", "~~0", "0~", "~deep", "~1e9"] {
      expect is_invalid(ask("depth={value}"), "depth")
    }

    expect is_invalid(ask("time=~"), "time")
    expect is_invalid(ask("time=~2026-01-01..2026-01-02"), "time")
    expect is_invalid(ask("time=~2030-01-01&latitude=~91"), "latitude")
  })
}
