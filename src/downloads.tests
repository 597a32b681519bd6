import server/scenarios { Reply, anonymous }
import ./scenes { Sketch, add_file, is_refused, put_bytes, with_sea }

with scenarios

// Each of these files has the first day's surface for part of the globe, in a cell of two letters.
// Missing cells are "..".
//
//          -180  -90    0   90
//      30    w0   w1   ..   e2
//       0    w2   w3   ..   e1
//     -30    ..   ..   ..   e0
const surface = Sketch { time: `{"values":["2026-01-01T12:00:00Z"]}`, depth: `{"values":[0.5]}` }
const west = Sketch { ..surface, latitude: `{"values":[30,0]}`, longitude: `{"values":[180,270]}` }
const east = Sketch { ..surface, longitude: `{"values":[90]}` }

fn with_files(scene: fn()) {
  with_sea(() => {
    store("west", west, "w0w1w2w3")
    store("east", east, "e0e1e2")
    scene()
  })
}

fn store(name: Str, sketch: Sketch, bytes: Str) {
  expect add_file(name, sketch).status() == 201
  expect put_bytes(name, bytes).status() == 200
}

fn ask(query: Str) -> Reply { anonymous().get("/datasets/sea/slice?{query}") }

const pacific = "longitude=80..-100&latitude=-30..10&depth=0..1&time=2026-01-01"

test "a slice across the seam is described with rising longitudes" {
  with_files(() => {
    slice = ask(pacific)
    expect slice.int_at("size") == 8 and slice.json_at("cell") == surface.cell
    expect slice.json_at("order") == surface.order and slice.json_at("shape") == "[1,1,2,2]"
    expect slice.json_at("axes.time") == surface.time
    expect slice.json_at("axes.depth") == surface.depth
    expect slice.json_at("axes.latitude.values") == "[-30,0]"
    expect slice.json_at("axes.longitude.values") == "[90,180]"
    expect slice.json_at("files") == `["east","west"]`
  })
}

test "an axis that isn't named is taken whole, in the order that's asked for" {
  with_files(() => {
    slice = ask("latitude=-30&order=longitude,latitude,depth,time")
    expect slice.json_at("shape") == "[4,1,3,3]" and slice.json_at("files") == `["east"]`
  })
}

test "a query that can't be served is refused, with the field at fault" {
  invalid = [
    "longitude=east",
    "longitude=1..",
    "longitude=1e99",
    "latitude=0..91",
    "latitude=10..-10",
    "depth=nan",
    "time=2026-02-30",
    "time=2026-01-02..2026-01-01",
    "order=time,depth,latitude",
    "order=time,depth,latitude,longitude,height",
  ]

  with_files(() => {
    for query in invalid {
      expect ask(query).status() == 400 and ask(query).text_at("field") == query.cut('=').0
    }

    for query in ["longitude=1..89", "depth=300..400", "time=0000-01-01", "time=9999-12-31"] {
      expect is_refused(ask(query), 422, "empty_slice")
      expect ask(query).text_at("field") == query.cut('=').0
    }

    expect anonymous().get("/datasets/lake/slice").status() == 404
  })
}
