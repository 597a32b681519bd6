// Asks the server for slices of README.md's example, with queries that are right and wrong.
import server/scenarios { Reply, anonymous, kill, start }
import ./scenes { Sketch, ask, bytes_of, is_refused, one_day, store, with_example }

with scenarios

fn is_invalid(reply: Reply, field: Str) -> Bool {
  is_refused(reply, 400, "invalid") and reply.text_at("field") == field
}

test "an unknown field is refused, with a list of the known ones" {
  with_example(() => {
    reply = ask("lon=80..-100&depth=0..1&time=2026-01-01")
    expect is_invalid(reply, "lon")
    for name in ["longitude", "latitude", "depth", "time", "order", "stride"] {
      expect reply.text_at("message").contains(name)
    }

    expect is_invalid(ask("Longitude=0"), "Longitude")
    expect is_invalid(ask("time=2026-01-01&step="), "step")
    expect is_invalid(ask("=5"), "") and is_invalid(ask("="), "")
  })
}

test "a field with no value is refused" {
  with_example(() => {
    expect is_invalid(ask("depth=&time=2026-01-01"), "depth")
    expect is_invalid(ask("depth&time=2026-01-01"), "depth")
    expect is_invalid(ask("order="), "order")
    expect is_invalid(ask("time=2026-01-01&stride="), "stride")
    expect is_invalid(ask("depth=10&depth="), "depth")
  })
}

test "a bare ? or a spare & is no field, and a name may be percent-encoded" {
  with_example(() => {
    expect anonymous().get("/datasets/sea/slice").json_at("shape") == "[365,3,3,4]"
    expect ask("").json_at("shape") == "[365,3,3,4]"
    expect ask("time=2026-01-01&").json_at("shape") == "[1,3,3,4]"
    expect ask("%64epth=10").json_at("shape") == "[365,1,3,4]"
  })
}

// Each value narrows the example's axis to `count` points, or reverses its order, or keeps
// every second day.
table Known | value: Str                      | count: Int {
  time      | "2026-01-01..2026-01-05"        | 5
  depth     | "10"                            | 1
  latitude  | "0..30"                         | 2
  longitude | "80..-100"                      | 2
  order     | "longitude,latitude,depth,time" | 0
  stride    | "time:2"                        | 0
}

type Stray = Text where it.size <= 12 and Known.from_name(it) is none
type Spelling = exact | encoded | capitals | cut_short | followed_by(Stray) | other(Stray)
type Given = value | nonsense | empty | no_equals_sign
data Field { known: Known, spelling: Spelling, given: Given }

fn Field.name(self) -> Text {
  match @spelling {
    :exact | :encoded => @known.name
    :capitals => @known.name.upper_ascii()
    :cut_short => @known.name[..3]
    :followed_by(text) => "{@known.name}{text}"
    :other(text) => text
  }
}

fn Field.written(self) -> Text {
  name = if @spelling is :encoded {
    @name().bytes.map(byte => "%{Int(byte).hex(2)}").join("")
  } else {
    @name().percent_encode()
  }

  match @given {
    :value => "{name}={@known.value}"
    :nonsense => "{name}=nonsense"
    :empty => "{name}="
    :no_equals_sign => name
  }
}

// The slice has to be what these fields ask for, with the other axes whole.
fn check_obeyed(slice: Reply, fields: [Field]) {
  expect slice.status() == 200
  var order = [(Known.time, 365), (Known.depth, 3), (Known.latitude, 3), (Known.longitude, 4)]
  if fields.any(field => field.known == :order) { order.reverse() }
  for i, (axis, whole) in order {
    var count = if fields.any(field => field.known == axis) { axis.count } else { whole }
    if axis == :time and fields.any(field => field.known == :stride) { count = (count + 1) / 2 }
    expect slice.text_at("order.{i}") == axis.name and slice.int_at("shape.{i}") == count
  }
}

fn check_obeyed_or_refused(written: [Field]) {
  reply = ask(written.map(field => field.written()).join("&"))
  fields = written.filter(field => field.written() != "")
  at_fault = fields.filter(field => {
    field.name() != field.known.name
      or field.given != :value
      or fields.count(other => other.name() == field.name()) > 1
  })

  if at_fault.is_empty() {
    check_obeyed(reply, fields)
  } else {
    expect reply.status() == 400 and at_fault.any(field => field.name() == reply.text_at("field"))
  }
}

type Fields = List<Field> where it.size <= 4

test "every field of a query is obeyed or refused" (sound: Set<Known>, drawn: Fields) {
  with_example(() => {
    // Drawn fields are seldom all right, so each one is also tried among some that are.
    check_obeyed_or_refused(drawn)
    others = sound.map(known => Field { known, spelling: :exact, given: :value })
    check_obeyed_or_refused(others)
    for field in drawn {
      for at in 0..=others.size {
        check_obeyed_or_refused(others[..at] + [field] + others[at..])
      }
    }
  })
}

fn values(slice: Reply, axis: Str) -> Text { slice.json_at("axes.{axis}.values") }

fn is_empty(reply: Reply, field: Str) -> Bool {
  is_refused(reply, 422, "empty_slice") and reply.text_at("field") == field
}

const new_year_noon = `["2026-01-01T12:00:00Z"]`

test "~ takes the nearest point, and numbers its longitude within half a turn of the value" {
  with_example(() => {
    for (asked, given, bytes) in [(170, 180, "a2"), (-170, -180, "a2"), (350, 360, "a0")] {
      slice = ask("longitude=~{asked}&latitude=~22&depth=~0&time=~2026-01-01")
      expect slice.json_at("shape") == "[1,1,1,1]" and values(slice, "time") == new_year_noon
      expect values(slice, "depth") == "[0.5]" and values(slice, "latitude") == "[30]"
      expect values(slice, "longitude") == "[{given}]" and bytes_of(slice) == bytes
    }
  })
}

test "a tie goes to the earlier, shallower, southern or western point" {
  with_example(() => {
    for (asked, given, bytes) in [(135, 90, "b1"), (-135, -180, "b2")] {
      slice = ask("longitude=~{asked}&latitude=~15&depth=~5.25&time=~2026-01-02T00:00:00Z")
      expect values(slice, "time") == new_year_noon
      expect values(slice, "depth") == "[0.5]" and values(slice, "latitude") == "[0]"
      expect values(slice, "longitude") == "[{given}]" and bytes_of(slice) == bytes
    }
  })
}

test "~ takes the nearest point even if no file holds it" {
  with_example(() => {
    slice = ask("longitude=0&latitude=~-16&depth=~0&time=%7E2026-01-01")
    expect values(slice, "latitude") == "[-30]" and slice.json_at("files") == "[]"
    expect bytes_of(slice) == ".."
  })
}

test "~ reaches past an end by half of the last gap, and no further" {
  with_example(() => {
    expect values(ask("latitude=~45"), "latitude") == "[30]"
    expect values(ask("depth=~295"), "depth") == "[200]"
    expect values(ask("time=~2027-01-01T00:00:00Z"), "time") == `["2026-12-31T12:00:00Z"]`
    for query in ["latitude=~45.001", "depth=~296", "time=~2027-01-01", "depth=~-4.250001"] {
      expect is_empty(ask(query), query.cut('=').0)
    }
  })
}

test "a mooring outside a regional grid doesn't get its edge" {
  scenes.with_server(() => {
    expect scenes.declare(Sketch { longitude: `{"values":[170,180,190]}` }).status() == 201
    expect values(ask("longitude=~-165"), "longitude") == "[-170]"
    expect is_empty(ask("longitude=~-164"), "longitude")
    expect is_empty(ask("longitude=~0"), "longitude")
  })
}

test "a ~ with no value, a bad one or a range is refused" {
  with_example(() => {
    for value in ["~", "~0..10", "0..~10", "~0..~10", "~0..0", "~~0", "0~", "~deep", "~1e9"] {
      expect is_invalid(ask("depth={value}"), "depth")
    }

    expect is_invalid(ask("time=~"), "time")
    expect is_invalid(ask("time=~2026-01-01..2026-01-02"), "time")
    expect is_invalid(ask("time=~2030-01-01&latitude=~91"), "latitude")
  })
}

test "a stride counts on across the seam, in any order and for any range of bytes" {
  with_example(() => {
    surface = "longitude=80..79&depth=~0&time=2026-01-01"
    halved = ask("{surface}&stride=longitude:2,latitude:2")
    expect values(halved, "latitude") == "[-30,30]" and values(halved, "longitude") == "[90,270]"
    expect halved.int_at("size") == 8 and bytes_of(halved) == "....a1a3"

    thirds = ask("{surface}&stride=longitude:3")
    expect values(thirds, "longitude") == "[90,360]" and bytes_of(thirds) == "....b1b0a1a0"
    part = anonymous().with_header("range", "bytes=5-8").get(thirds.text_at("url"))
    expect part.status() == 206 and part.body == "1b0a"

    turned = ask("{surface}&stride=longitude:3&order=time,depth,longitude,latitude")
    expect bytes_of(turned) == "..b1a1..b0a0"
  })
}

test "a stride thins a whole axis by its points, however they're spaced" {
  with_example(() => {
    weekly = ask("stride=time:7")
    expect weekly.json_at("shape") == "[53,3,3,4]"
    expect weekly.text_at("axes.time.values.52") == "2026-12-31T12:00:00Z"

    sparse = ask("stride=depth:2,time:1000000")
    expect sparse.json_at("shape") == "[1,2,3,4]" and values(sparse, "time") == new_year_noon
    expect values(sparse, "depth") == "[0.5,200]"

    expect ask("depth=~9&latitude=0&stride=depth:5,latitude:02").json_at("shape") == "[365,1,1,4]"
  })
}

test "a stride with an unknown or repeated axis, a bad N or an empty pair is refused" {
  invalid = [
    "12",
    "lon:2",
    "time:0",
    "time:1.5",
    "time:1000001",
    "time:2,",
    "time:2,time:2",
    "time:1,time:1",
    ",time:2",
    "time",
    "time:",
    "time:%2B2",
    "time:-2",
    "time:1e3",
    "time:2:2",
    "time:2,%20depth:2",
    "time:18446744073709551618",
  ]

  with_example(() => {
    for text in invalid { expect is_invalid(ask("stride={text}"), "stride") }
    expect is_invalid(ask("depth=~296&stride=12"), "stride")
  })
}

test "a thinned link depends only on the files that hold a kept cell" {
  with_example(() => {
    store("jan-02", one_day("2026-01-02"), "c0c1c2c3d0d1d2d3")
    store("jan-03", one_day("2026-01-03"), "e0e1e2e3f0f1f2f3")
    slice = ask("longitude=0&latitude=30&depth=0.5&time=2026-01-01..2026-01-06&stride=time:2")
    expect values(slice, "time")
      == `["2026-01-01T12:00:00Z","2026-01-03T12:00:00Z","2026-01-05T12:00:00Z"]`
    expect slice.json_at("files") == `["jan-01","jan-03"]` and bytes_of(slice) == "a0e0.."

    expect scenes.put_bytes("jan-02", "C0C1C2C3D0D1D2D3").status() == 200
    expect bytes_of(slice) == "a0e0.."
    expect scenes.staff().delete("/datasets/sea/files/jan-02").status() == 204
    store("jan-05", one_day("2026-01-05"), "g0g1g2g3h0h1h2h3")
    kill()
    start([])
    expect bytes_of(slice) == "a0e0.."

    url = slice.text_at("url")
    expect is_refused(anonymous().get(url.replace("time:2", "time:4")), 410, "slice_gone")
    expect scenes.staff().delete("/datasets/sea/files/jan-03").status() == 204
    expect is_refused(anonymous().get(url), 410, "slice_gone")
  })
}

test "three dots in a row are refused, and a dot at either end of a range isn't" {
  with_example(() => {
    for query in ["latitude=-30...30", "longitude=90...180", "depth=0...5", "depth=0.%2E.5"] {
      expect is_invalid(ask(query), query.cut('=').0)
    }

    expect is_invalid(ask("time=2026-01-01...2026-01-02"), "time")
    expect values(ask("depth=0..0.5"), "depth") == "[0.5]"
    expect values(ask("depth=.5..10."), "depth") == "[0.5,10]"
  })
}

// Each way to read a text as one number, or as two with .. between them.
fn ranges_in(text: Str) -> List<Text> {
  var found = List<Text>()
  if text.to_float() is some(only) { found.push("{only}..{only}") }
  for at in 0..text.size {
    if text[..at].to_float() is some(from)
        and text[at..].strip_prefix("..")?.to_float() is some(to) {
      found.push("{from}..{to}")
    }
  }

  found
}

test "a text of digits and dots is obeyed only if it can be read in just one way" {
  axis = each("depth", "latitude", "longitude")
  with_example(() => {
    for size in 1..=7 {
      for bits in 0..1 << size {
        text = bits.to_radix(2, size).replace("0", ".")
        reply = ask("time=2026-01-01&{axis}={text}")
        if ranges_in(text) is [range] and not text.contains("...") {
          plain = ask("time=2026-01-01&{axis}={range}")
          expect reply.status() == plain.status()
          if reply.status() == 200 { expect values(reply, axis) == values(plain, axis) }
        } else {
          expect is_invalid(reply, axis)
        }
      }
    }
  })
}

test "~ reaches 0.0001 degree further on a latitude, but no further on a depth" {
  with_example(() => {
    expect values(ask("latitude=~45.0001"), "latitude") == "[30]"
    expect values(ask("latitude=~-45.0001"), "latitude") == "[-30]"
    for query in ["latitude=~45.00011", "latitude=~-45.00011", "depth=~295.00001"] {
      expect is_empty(ask(query), query.cut('=').0)
    }
  })
}
