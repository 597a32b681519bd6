import tasks
import server/scenarios { anonymous, power_loss, start }
import ./scenes { Sketch, is_refused, staff, with_server }

with scenarios

test "a dataset keeps the grid that it was declared with" {
  with_server(() => {
    expect scenes.declare(Sketch {}).status() == 201
    power_loss()
    start([])
    expect scenes.declare(Sketch {}).status() == 204
    expect scenes.declare(Sketch { latitude: `{"values":[30,0,-30]}` }).status() == 204
    expect is_refused(scenes.declare(Sketch { depth: `{"values":[1]}` }), 409, "grid_differs")
  })
}

test "only staff can declare a dataset" {
  with_server(() => {
    forger = anonymous().with_header("authorization", "Bearer [REDACTED]")
    for client in [anonymous(), forger] {
      expect client.put("/datasets/sea", Sketch {}.grid()).status() == 401
    }
  })
}

test "a name that would need escaping is refused" {
  with_server(() => {
    expect staff().put("/datasets/a%20b", Sketch {}.grid()).status() == 404
  })
}

test "a name has up to 200 characters, and doesn't begin with a dot" {
  cases: List<(Text, Int)> = [
    ("v1.2_x-y", 201),
    ("a".repeat(200), 201),
    (".sea", 404),
    ("a".repeat(201), 404),
  ]
  with_server(
    () => for (name, status) in cases {
      expect staff().put("/datasets/{name}", Sketch {}.grid()).status() == status
    }
  )
}

test "a cell has up to 256 bytes" {
  with_server(() => {
    expect scenes.declare(Sketch { cell: scenes.cell_of(256) }).status() == 201
    expect scenes.is_invalid(scenes.declare(Sketch { cell: scenes.cell_of(257) }), "cell.size")
  })
}

test "a grid that makes no sense is refused, with the field at fault" {
  fine = `{"start":0,"step":0.00001,"count":1000000}`
  cases = [
    ("cell.fill", Sketch { cell: `{"size":2,"format":"x","fill":"2e"}` }),
    ("cell.fill", Sketch { cell: `{"size":1,"format":"x","fill":"zz"}` }),
    ("cell.size", Sketch { cell: `{"size":0,"format":"x","fill":""}` }),
    ("axes.time", Sketch { time: `{"start":"9999-12-31T00:00:00Z","step":86400,"count":2}` }),
    ("axes.time", Sketch { time: `{"start":"2026-01-01T00:00:00Z","step":1e12,"count":99}` }),
    ("axes.depth", Sketch { depth: `{"values":[]}` }),
    ("axes.depth", Sketch { depth: `{"values":[1,2,1]}` }),
    ("axes.depth", Sketch { depth: `{"values":[1],"count":1}` }),
    ("axes.depth", Sketch { depth: `{"start":0,"step":0,"count":2}` }),
    ("axes.depth", Sketch { depth: `{"start":0,"step":1e300,"count":2}` }),
    ("axes.depth.count", Sketch { depth: `{"start":0,"step":1,"count":0}` }),
    ("axes.latitude", Sketch { latitude: `{"start":80,"step":10,"count":3}` }),
    ("axes.longitude", Sketch { longitude: `{"start":0,"step":90,"count":5}` }),
    ("axes", Sketch { depth: fine, latitude: fine, longitude: fine }),
  ]

  with_server(
    () => for (field, sketch) in cases {
      reply = scenes.declare(sketch)
      expect reply.status() == 400 and reply.text_at("field") == field
    }
  )
}

test "anyone can read a grid, in a form that declares the same grid" {
  with_server(() => {
    _ = scenes.declare(Sketch { longitude: `{"start":-180,"step":0.083333333333,"count":4320}` })
    shown = anonymous().get("/datasets/sea")
    expect shown.json_at("cell") == Sketch {}.cell
    expect shown.text_at("axes.time.values.2") == "2026-01-03T12:00:00Z"
    expect shown.json_at("axes.depth") == `{"values":[0.5,10,200]}`
    expect shown.json_at("axes.longitude.values.4317") == "179.75"
    expect staff().put("/datasets/sea", shown.body).status() == 204
    expect anonymous().get("/datasets/lake").status() == 404
  })
}

test "datasets are listed in pages" {
  with_server(() => {
    for name in ["c", "a", "b"] { _ = staff().put("/datasets/{name}", Sketch {}.grid()) }
    first = anonymous().get("/datasets?limit=2")
    expect first.json_at("datasets") == `["a","b"]`
    expect anonymous().get("/datasets?from={first.text_at("next")}").body == `{"datasets":["c"]}`
  })
}

test "staff can remove a dataset once it has no files" {
  scenes.with_sea(() => {
    _ = scenes.add_file("all", Sketch {})
    expect is_refused(staff().delete("/datasets/sea"), 409, "has_files")
    for path in ["/datasets/sea/files/all", "/datasets/sea"] {
      expect anonymous().delete(path).status() == 401
      expect staff().delete(path).status() == 204
      expect staff().delete(path).status() == 404
    }

    expect scenes.declare(Sketch { depth: `{"values":[1]}` }).status() == 201
  })
}

test "a file that's described as its dataset is removed never ends up without one" {
  scenes.with_sea(() => {
    (added, removed) = simulate(only: [], () => {
      tasks.all(() => scenes.add_file("all", Sketch {}), () => staff().delete("/datasets/sea"))
    })

    expect (added.status(), removed.status()) is (201, 409) | (404, 204)
  })
}
