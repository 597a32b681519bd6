// Asks the server for slices of README.md's example, with queries that are right and wrong.
import server/scenarios { Reply, anonymous }
import ./scenes { ask, is_invalid, values, with_example }

with scenarios

test "an unknown field is refused, with a list of the known ones" {
  with_example(() => {
    reply = ask("lon=80..-100&depth=0..1&time=2026-01-01")
    expect is_invalid(reply, "lon")
    for name in ["longitude", "latitude", "depth", "time", "order", "stride"] {
      expect reply.text_at("message").contains(name)
    }

    expect is_invalid(ask("Longitude=0"), "Longitude")
    expect is_invalid(ask("time=2026-01-01&step="), "step")
    expect is_invalid(ask("=5"), "") and is_invalid(ask("="), "")
  })
}

test "a field with no value is refused" {
  with_example(() => {
    expect is_invalid(ask("depth=&time=2026-01-01"), "depth")
    expect is_invalid(ask("depth&time=2026-01-01"), "depth")
    expect is_invalid(ask("order="), "order")
    expect is_invalid(ask("time=2026-01-01&stride="), "stride")
    expect is_invalid(ask("depth=10&depth="), "depth")
  })
}

test "a bare ? or a spare & is no field, and a name may be percent-encoded" {
  with_example(() => {
    expect anonymous().get("/datasets/sea/slice").json_at("shape") == "[365,3,3,4]"
    expect ask("").json_at("shape") == "[365,3,3,4]"
    expect ask("time=2026-01-01&").json_at("shape") == "[1,3,3,4]"
    expect ask("%64epth=10").json_at("shape") == "[365,1,3,4]"
  })
}

// Each value narrows the example's axis to `count` points, or reverses its order, or keeps
// every second day.
table Known | value: Str                      | count: Int {
  time      | "2026-01-01..2026-01-05"        | 5
  depth     | "10"                            | 1
  latitude  | "0..30"                         | 2
  longitude | "80..-100"                      | 2
  order     | "longitude,latitude,depth,time" | 0
  stride    | "time:2"                        | 0
}

type Stray = Text where it.size <= 12 and Known.from_name(it) is none
type Spelling = exact | encoded | capitals | cut_short | followed_by(Stray) | other(Stray)
type Given = value | nonsense | empty | no_equals_sign
data Field { known: Known, spelling: Spelling, given: Given }

fn Field.name(self) -> Text {
  match @spelling {
    :exact | :encoded => @known.name
    :capitals => @known.name.upper_ascii()
    :cut_short => @known.name[..3]
    :followed_by(text) => "{@known.name}{text}"
    :other(text) => text
  }
}

fn Field.written(self) -> Text {
  name = if @spelling is :encoded {
    @name().bytes.map(byte => "%{Int(byte).hex(2)}").join("")
  } else {
    @name().percent_encode()
  }

  match @given {
    :value => "{name}={@known.value}"
    :nonsense => "{name}=nonsense"
    :empty => "{name}="
    :no_equals_sign => name
  }
}

// The slice has to be what these fields ask for, with the other axes whole.
fn check_obeyed(slice: Reply, fields: [Field]) {
  expect slice.status() == 200
  var order = [(Known.time, 365), (Known.depth, 3), (Known.latitude, 3), (Known.longitude, 4)]
  if fields.any(field => field.known == :order) { order.reverse() }
  for i, (axis, whole) in order {
    var count = if fields.any(field => field.known == axis) { axis.count } else { whole }
    if axis == :time and fields.any(field => field.known == :stride) { count = (count + 1) / 2 }
    expect slice.text_at("order.{i}") == axis.name and slice.int_at("shape.{i}") == count
  }
}

fn check_obeyed_or_refused(written: [Field]) {
  reply = ask(written.map(field => field.written()).join("&"))
  fields = written.filter(field => field.written() != "")
  at_fault = fields.filter(field => {
    field.name() != field.known.name
      or field.given != :value
      or fields.count(other => other.name() == field.name()) > 1
  })

  if at_fault.is_empty() {
    check_obeyed(reply, fields)
  } else {
    expect reply.status() == 400 and at_fault.any(field => field.name() == reply.text_at("field"))
  }
}

type Fields = List<Field> where it.size <= 4

test "every field of a query is obeyed or refused" (sound: Set<Known>, drawn: Fields) {
  with_example(() => {
    // Drawn fields are seldom all right, so each one is also tried among some that are.
    check_obeyed_or_refused(drawn)
    others = sound.map(known => Field { known, spelling: :exact, given: :value })
    check_obeyed_or_refused(others)
    for field in drawn {
      for at in 0..=others.size {
        check_obeyed_or_refused(others[..at] + [field] + others[at..])
      }
    }
  })
}

test "three dots in a row are refused, and a dot at either end of a range isn't" {
  with_example(() => {
    for query in ["latitude=-30...30", "longitude=90...180", "depth=0...5", "depth=0.%2E.5"] {
      expect is_invalid(ask(query), query.cut('=').0)
    }

    expect is_invalid(ask("time=2026-01-01...2026-01-02"), "time")
    expect values(ask("depth=0..0.5"), "depth") == "[0.5]"
    expect values(ask("depth=.5..10."), "depth") == "[0.5,10]"
  })
}

// Each way to read a text as one number, or as two with .. between them.
fn ranges_in(text: Str) -> List<Text> {
  var found = List<Text>()
  if text.to_float() is some(only) { found.push("{only}..{only}") }
  for at in 0..text.size {
    if text[..at].to_float() is some(from)
        and text[at..].strip_prefix("..")?.to_float() is some(to) {
      found.push("{from}..{to}")
    }
  }

  found
}

test "a text of digits and dots is obeyed only if it can be read in just one way" {
  axis = each("depth", "latitude", "longitude")
  with_example(() => {
    for size in 1..=7 {
      for bits in 0..1 << size {
        text = bits.to_radix(2, size).replace("0", ".")
        reply = ask("time=2026-01-01&{axis}={text}")
        if ranges_in(text) is [range] and not text.contains("...") {
          plain = ask("time=2026-01-01&{axis}={range}")
          expect reply.status() == plain.status()
          if reply.status() == 200 { expect values(reply, axis) == values(plain, axis) }
        } else {
          expect is_invalid(reply, axis)
        }
      }
    }
  })
}
