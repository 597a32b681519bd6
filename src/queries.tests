// Asks the server for slices of README.md's example, with queries that are right and wrong.
import server/scenarios { Reply, anonymous }
import ./scenes { Sketch, is_refused }

with scenarios

fn with_example(scene: fn()) {
  scenes.with_server(() => {
    year = `{"start":"2026-01-01T12:00:00Z","step":86400,"count":365}`
    expect scenes.declare(Sketch { time: year }).status() == 201
    _ = scenes.add_file("jan-01", Sketch {
      time: `{"values":["2026-01-01T12:00:00Z"]}`,
      depth: `{"values":[0.5]}`,
      latitude: `{"values":[30,0]}`,
      longitude: `{"start":0,"step":90,"count":4}`,
    })

    expect scenes.put_bytes("jan-01", "a0a1a2a3b0b1b2b3").status() == 200
    scene()
  })
}

fn ask(query: Str) -> Reply { anonymous().get("/datasets/sea/slice?{query}") }

fn is_invalid(reply: Reply, field: Str) -> Bool {
  is_refused(reply, 400, "invalid") and reply.text_at("field") == field
}

test "an unknown field is refused, with a list of the known ones" {
  with_example(() => {
    reply = ask("lon=80..-100&depth=0..1&time=2026-01-01")
    expect is_invalid(reply, "lon")
    for name in ["longitude", "latitude", "depth", "time", "order"] {
      expect reply.text_at("message").contains(name)
    }

    expect is_invalid(ask("Longitude=0"), "Longitude")
    expect is_invalid(ask("time=2026-01-01&stride="), "stride")
  })
}

test "a field with no value is refused" {
  with_example(() => {
    expect is_invalid(ask("depth=&time=2026-01-01"), "depth")
    expect is_invalid(ask("depth&time=2026-01-01"), "depth")
    expect is_invalid(ask("order="), "order")
  })
}

test "a bare ? or a spare & is no field, and a name may be percent-encoded" {
  with_example(() => {
    expect anonymous().get("/datasets/sea/slice").json_at("shape") == "[365,3,3,4]"
    expect ask("").json_at("shape") == "[365,3,3,4]"
    expect ask("time=2026-01-01&").json_at("shape") == "[1,3,3,4]"
    expect ask("%64epth=10").json_at("shape") == "[365,1,3,4]"
  })
}

// Researchers keep their links, so this one is written out as the server has always given it.
const example_link = "/datasets/sea/slice/1-31f2c61f8d6328e178898f535a011715"
  + "?time=2026-01-01&depth=0..1&longitude=80..-100&order=time,depth,latitude,longitude"

test "a link that was given out keeps its bytes, whatever a download tool adds to it" {
  with_example(() => {
    expect ask("longitude=80..-100&depth=0..1&time=2026-01-01").text_at("url") == example_link
    for extra in ["", "&_=1", "&_", "&latitude="] {
      expect anonymous().get(example_link + extra).status() == 200
      expect anonymous().get(example_link + extra).body == "....b1b2a1a2"
      part = anonymous().with_header("range", "bytes=4-7").get(example_link + extra)
      expect part.status() == 206 and part.body == "b1b2"
    }
  })
}
