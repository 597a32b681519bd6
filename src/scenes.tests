// Helpers for the tests that run the real server on a simulated network, disk and clock.
import json
import server/scenarios { Reply, TestClient, anonymous, as_user }
import ./axes { Axis, per_axis }
import ./main

pub const token = "a-token-for-these-tests"

pub fn with_server(scene: fn()) { with_server_on([], scene) }

pub fn with_server_on(files: [(Str, Str)], scene: fn()) {
  scenarios.run(
    main.main,
    settings: ["STAFF_TOKENS=ann:{token}", "DATA=data"],
    files: files.map(x => (x.0, x.1.bytes)),
    scene,
  )
}

pub fn staff() -> TestClient {
  as_user("ann").with_header("authorization", "Bearer {token}")
}

pub fn is_refused(reply: Reply, status: Int, code: Str) -> Bool {
  reply.status() == status and reply.text_at("error") == code
}

pub fn is_invalid(reply: Reply, field: Str) -> Bool {
  is_refused(reply, 400, "invalid") and reply.text_at("field") == field
}

pub fn has_added(reply: Reply, count: Int) -> Bool {
  reply.status() == 200 and reply.body == json.object().put("added", count).finish()
}

// The parts of a description, in JSON. The defaults make a coarse grid of the whole globe.
pub data Sketch {
  cell: Text = `{"size":2,"format":"letters","fill":"2e2e"}`,
  order: Text = `["time","depth","latitude","longitude"]`,
  time: Text = `{"start":"2026-01-01T12:00:00Z","step":86400,"count":3}`,
  depth: Text = `{"values":[0.5,10,200]}`,
  latitude: Text = `{"start":-30,"step":30,"count":3}`,
  longitude: Text = `{"start":-180,"step":90,"count":4}`,
}

pub fn Sketch.grid(self) -> Text {
  axes = `"time":` + @time + `,"depth":` + @depth + `,"latitude":` + @latitude + `,"longitude":`
  `{"cell":` + @cell + `,"axes":{` + axes + @longitude + "}}"
}

pub fn Sketch.array(self) -> Text { `{"order":` + @order + "," + @grid()[1..] }

// A sketch that has one point on each axis, but for the one that's given in JSON.
pub fn along(axis: Axis, points: Str) -> Sketch {
  or_zero = per_axis(other => if other == axis { "{points}" } else { `{"values":[0]}` })
  Sketch {
    time: `{"values":["2026-01-01T12:00:00Z"]}`,
    depth: or_zero.depth,
    latitude: or_zero.latitude,
    longitude: or_zero.longitude,
  }
}

pub fn cell_of(size: Int) -> Text {
  json.object().put("size", size).put("format", "any").put("fill", "00".repeat(size)).finish()
}

pub fn listed(values: [F64]) -> Text { json.object().put("values", values).finish() }

pub fn stepped(start: F64, step: F64, count: Int) -> Text {
  json.object().put("start", start).put("step", step).put("count", count).finish()
}

pub fn declare(sketch: Sketch) -> Reply { staff().put("/datasets/sea", sketch.grid()) }

// Runs a scene in which the dataset "sea" has the default grid, and no files.
pub fn with_sea(scene: fn()) {
  with_server(() => {
    expect declare(Sketch {}).status() == 201
    scene()
  })
}

// Runs a scene in which "sea" is as README.md's example first declares it, with its file jan-01.
pub fn with_example(scene: fn()) {
  with_server(() => {
    expect declare(daily(365)).status() == 201
    store("jan-01", one_day("2026-01-01"), "a0a1a2a3b0b1b2b3")
    scene()
  })
}

// Runs a scene in which "sea" has that grid, and the file "all" covers it.
pub fn with_file(sketch: Sketch, bytes: [u8], scene: fn()) {
  with_server(() => {
    expect declare(sketch).status() == 201
    store("all", sketch, bytes)
    scene()
  })
}

// The example's grid, with that many days.
pub fn daily(count: Int) -> Sketch {
  Sketch { time: `{"start":"2026-01-01T12:00:00Z","step":86400,"count":` + "{count}" + "}" }
}

// The time of the example's jan-01, as `values` gives it.
pub const new_year_noon = `["2026-01-01T12:00:00Z"]`

// A file that's like the example's jan-01, but for any date.
pub fn one_day(date: Str) -> Sketch {
  Sketch {
    time: `{"values":["` + date + `T12:00:00Z"]}`,
    depth: `{"values":[0.5]}`,
    latitude: `{"values":[30,0]}`,
    longitude: `{"start":0,"step":90,"count":4}`,
  }
}

pub fn add_file(name: Str, sketch: Sketch) -> Reply {
  staff().put("/datasets/sea/files/{name}", sketch.array())
}

pub fn put_bytes(name: Str, bytes: [u8]) -> Reply {
  staff().call_with_bytes("PUT", "/datasets/sea/files/{name}/data", bytes)
}

// Describes a new file, and uploads its bytes.
pub fn store(name: Str, sketch: Sketch, bytes: [u8]) {
  expect add_file(name, sketch).status() == 201
  expect put_bytes(name, bytes).status() == 200
}

// Asks for the description of a slice of "sea".
pub fn ask(query: Str) -> Reply { anonymous().get("/datasets/sea/slice?{query}") }

pub fn link(query: Str) -> Text { ask(query).text_at("url") }

// Downloads the slice that a reply describes.
pub fn bytes_of(slice: Reply) -> Text { anonymous().get(slice.text_at("url")).body }

// The coordinates that a reply lists along an axis, in JSON.
pub fn values(slice: Reply, axis: Str) -> Text { slice.json_at("axes.{axis}.values") }
