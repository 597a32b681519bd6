import tasks
import server/scenarios { anonymous, power_loss, start }
import ./scenes { Sketch, add_file, along, is_refused, listed, one_day, staff, with_sea }

with scenarios

const west = Sketch { longitude: `{"values":[180,270]}` }
const east = Sketch { longitude: `{"values":[90,0]}` }

test "a file keeps the description that it was given" {
  with_sea(() => {
    expect add_file("west", west).status() == 201
    power_loss()
    start([])
    expect add_file("west", west).status() == 204
    expect is_refused(add_file("west", east), 409, "file_differs")
    expect add_file("east", east).status() == 201

    files = anonymous().get("/datasets/sea/files").json_at("files")
    expect files == `[{"name":"east","size":108},{"name":"west","size":108}]`
    shown = anonymous().get("/datasets/sea/files/east")
    expect shown.json_at("axes.longitude") == east.longitude
    expect staff().put("/datasets/sea/files/east", shown.body).status() == 204
  })
}

test "a file with an incompatible grid is refused, with the field at fault" {
  cases = [
    ("cell", Sketch { cell: `{"size":2,"format":"digits","fill":"2e2e"}` }),
    ("axes.time", Sketch { time: `{"values":["2026-01-01T00:00:00Z"]}` }),
    ("axes.depth", Sketch { depth: `{"values":[0.5,200]}` }),
    ("axes.latitude", Sketch { latitude: `{"start":-30,"step":15,"count":3}` }),
    ("axes.longitude", Sketch { longitude: `{"start":-135,"step":90,"count":4}` }),
  ]

  with_sea(() => {
    for (field, sketch) in cases {
      reply = add_file("odd", sketch)
      expect is_refused(reply, 409, "incompatible_grid") and reply.text_at("field") == field
    }

    expect anonymous().get("/datasets/sea/files").int_at("files.size") == 0
  })
}

test "a file needs staff, a dataset and an order that names each axis once" {
  with_sea(() => {
    expect anonymous().put("/datasets/sea/files/a", west.array()).status() == 401
    expect staff().put("/datasets/lake/files/a", west.array()).status() == 404
    expect anonymous().get("/datasets/lake/files").status() == 404
    expect add_file("a", Sketch { order: `["time","time","depth","latitude"]` }).status() == 400
  })
}

test "of two overlapping files that are described at once, only one is accepted" {
  sketches = [west, Sketch { longitude: `{"values":[90,180]}` }]
  with_sea(() => {
    replies = simulate(only: [], () => tasks.map_index(2, i => add_file("f{i}", sketches[i])))
    expect replies.count(reply => reply.status() == 201) == 1
    expect replies.count(reply => is_refused(reply, 409, "overlap")) == 1
  })
}

test "files are listed by name, in pages of 1 to 1000" {
  scenes.with_example(() => {
    for day in ["03", "02"] {
      expect add_file("jan-{day}", one_day("2026-01-{day}")).status() == 201
    }

    first = anonymous().get("/datasets/sea/files?limit=2")
    expect first.int_at("files.size") == 2 and first.text_at("files.0.name") == "jan-01"
    expect first.text_at("files.0.sha256").size == 64
    expect first.json_at("files.1") == `{"name":"jan-02","size":16}`
    expect anonymous().get("/datasets/sea/files?limit=2&from={first.text_at("next")}").body
      == `{"files":[{"name":"jan-03","size":16}]}`

    for limit in [0, 1001] {
      reply = anonymous().get("/datasets/sea/files?limit={limit}")
      expect reply.status() == 400 and reply.text_at("field") == "limit"
    }
  })
}

test "a file may have just the two edges of a regional grid" {
  scenes.with_server(() => {
    expect scenes.declare(along(:longitude, listed([170.0, 180.0, 190.0]))).status() == 201
    scenes.store("edges", along(:longitude, listed([170.0, 190.0])), "w0e0")
    url = scenes.link("")
    expect anonymous().get(url).body == "w0..e0"

    expect staff().delete("/datasets/sea/files/edges").status() == 204
    expect anonymous().get(url).status() == 410
    expect staff().delete("/datasets/sea").status() == 204
    expect anonymous().get(url).status() == 404
  })
}
