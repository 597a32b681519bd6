import json
import tasks
import server/scenarios { Reply, anonymous, power_loss, set_disk_fault, start, wait }
import ./scenes {
  Sketch, add_file, ask, bytes_of, is_refused, link, put_bytes, staff, store, with_sea,
}

with scenarios

// Each of these files has the first day's surface for part of the globe, in a cell of two letters.
// Missing cells are "..".
//
//          -180  -90    0   90
//      30    w0   w1   ..   e2
//       0    w2   w3   ..   e1
//     -30    ..   ..   ..   e0
const surface = Sketch { time: `{"values":["2026-01-01T12:00:00Z"]}`, depth: `{"values":[0.5]}` }
const west = Sketch { ..surface, latitude: `{"values":[30,0]}`, longitude: `{"values":[180,270]}` }
const east = Sketch { ..surface, longitude: `{"values":[90]}` }

fn with_files(scene: fn()) {
  with_sea(() => {
    store("west", west, "w0w1w2w3")
    store("east", east, "e0e1e2")
    scene()
  })
}

const pacific = "longitude=80..-100&latitude=-30..10&depth=0..1&time=2026-01-01"

test "a slice across the seam is described with rising longitudes" {
  with_files(() => {
    slice = ask(pacific)
    expect slice.int_at("size") == 8 and slice.json_at("cell") == surface.cell
    expect slice.json_at("order") == surface.order and slice.json_at("shape") == "[1,1,2,2]"
    expect slice.json_at("axes.time") == surface.time
    expect slice.json_at("axes.depth") == surface.depth
    expect slice.json_at("axes.latitude.values") == "[-30,0]"
    expect slice.json_at("axes.longitude.values") == "[90,180]"
    expect slice.json_at("files") == `["east","west"]`
  })
}

test "an axis that isn't named is taken whole, in the order that's asked for" {
  with_files(() => {
    slice = ask("latitude=-30&order=longitude,latitude,depth,time")
    expect slice.json_at("shape") == "[4,1,3,3]" and slice.json_at("files") == `["east"]`
  })
}

test "a query that can't be served is refused, with the field at fault" {
  invalid = [
    "longitude=east",
    "longitude=1..",
    "longitude=1e99",
    "latitude=0..91",
    "latitude=10..-10",
    "depth=nan",
    "time=2026-02-30",
    "time=2026-01-02..2026-01-01",
    "order=time,depth,latitude",
    "order=time,depth,latitude,longitude,height",
  ]

  with_files(() => {
    for query in invalid {
      expect ask(query).status() == 400 and ask(query).text_at("field") == query.cut('=').0
    }

    for query in ["longitude=1..89", "depth=300..400", "time=0000-01-01", "time=9999-12-31"] {
      expect is_refused(ask(query), 422, "empty_slice")
      expect ask(query).text_at("field") == query.cut('=').0
    }

    expect anonymous().get("/datasets/lake/slice").status() == 404
  })
}

fn get_range(url: Str, range: Str) -> Reply {
  anonymous().with_header("range", "bytes={range}").get(url)
}

const whole_surface = "depth=0.5&time=2026-01-01T13:00:00%2B01:00"
const surface_cells = "......e0" + "w2w3..e1" + "w0w1..e2"

test "a slice joins its files across the seam, and fills what they lack" {
  with_files(() => {
    expect bytes_of(ask(pacific)) == "e0..e1w2"
    expect bytes_of(ask("{pacific}&order=time,depth,longitude,latitude")) == "e0e1..w2"
    expect bytes_of(ask(whole_surface)) == surface_cells
    expect bytes_of(ask("time=2026-01-02")) == "..".repeat(36)
  })
}

test "a file that's described but not uploaded has no cells yet" {
  with_files(() => {
    _ = add_file("middle", Sketch { ..surface, longitude: `{"values":[0]}` })
    expect bytes_of(ask(whole_surface)) == surface_cells
  })
}

test "every range of a slice is that range of the full download" {
  with_files(() => {
    url = link(pacific)
    for first in 0..8 {
      for last in first..8 {
        part = get_range(url, "{first}-{last}")
        expect part.status() == 206 and part.body == "e0..e1w2"[first..last + 1]
        expect part.header("content-range") == "bytes {first}-{last}/8"
      }
    }

    expect get_range(url, "-3").body == "1w2" and get_range(url, "5-99").body == "1w2"
    past_end = get_range(url, "8-")
    expect past_end.status() == 416 and past_end.header("content-range") == "bytes */8"
  })
}

test "a request for several ranges at once gets the whole slice" {
  scenes.with_example(() => {
    whole = get_range(link("longitude=80..-100&depth=0..1&time=2026-01-01"), "0-1,4-5")
    expect whole.status() == 200 and whole.body == "....b1b2a1a2"
  })
}

test "a download follows HTTP's conditions" {
  with_files(() => {
    url = link(pacific)
    head = anonymous().call("HEAD", url, "")
    expect head.header("content-length") == "8" and head.header("accept-ranges") == "bytes"
    tag = head.header("etag")
    expect anonymous().with_header("if-none-match", tag).get(url).status() == 304
    expect anonymous().with_header("if-match", `"other"`).get(url).status() == 412

    resuming = anonymous().with_header("range", "bytes=6-")
    expect resuming.with_header("if-range", tag).get(url).body == "w2"
    expect resuming.with_header("if-range", `"other"`).get(url).body == "e0..e1w2"
  })
}

test "a link gives the same bytes after a new file, a repeated upload and a power failure" {
  with_files(() => {
    url = link(whole_surface)
    store("middle", Sketch { ..surface, longitude: `{"values":[0]}` }, "m0m1m2")
    _ = put_bytes("west", "w0w1w2w3")
    power_loss()
    start([])
    expect get_range(url, "3-").body == surface_cells[3..]
    expect bytes_of(ask(whole_surface)) == "....m0e0" + "w2w3m1e1" + "w0w1m2e2"
  })
}

test "a link is refused once one of its files has other bytes" {
  with_files(() => {
    (url, elsewhere) = (link(pacific), link("longitude=90&{whole_surface}"))
    _ = put_bytes("west", "W0W1W2W3")
    expect is_refused(get_range(url, "4-"), 410, "slice_gone")
    expect anonymous().get(elsewhere).body == "e0e1e2"
    expect bytes_of(ask(pacific)) == "e0..e1W2"
  })
}

test "a link that has been altered is refused" {
  with_files(() => {
    url = link(pacific)
    expect anonymous().get(url.replace("-30..10", "0..30")).status() == 410
    expect anonymous().get(url.replace("latitude,longitude", "longitude,latitude")).status() == 410
    expect anonymous().get("/datasets/sea/slice/nonsense").status() == 404
  })
}

test "an id that has been altered gets 410, or 404 if it doesn't begin with a number" {
  scenes.with_example(() => {
    url = link("longitude=80..-100&depth=0..1&time=2026-01-01")
    for (part, altered) in [("?", "-365?"), ("/1-", "/2-"), ("/1-", "/01-")] {
      expect is_refused(anonymous().get(url.replace(part, altered)), 410, "slice_gone")
    }

    expect anonymous().get(url.replace("/1-", "/x-")).status() == 404
  })
}

test "a download that races with a replacement has the old bytes, or is refused" {
  with_files(() => {
    url = link(pacific)
    (reply, _) = simulate(only: [], () => {
      tasks.all(() => anonymous().get(url), () => put_bytes("west", "W0W1W2W3"))
    })

    expect if reply.status() == 200 { reply.body == "e0..e1w2" } else { reply.status() == 410 }
  })
}

fn array_path(name: Str) -> Text {
  rows = scenarios.stored_rows("files").filter(row => row.key.contains(name))
  "data/arrays/{json.parse(rows[0].value).at("content").at("key").text()}"
}

// Downloads a link, and makes a change while the download is held up in opening its first file.
fn get_during(url: Str, change: fn()) -> Reply {
  set_disk_fault(:stalled(array_path("east")))
  (reply, _) = tasks.all(
    () => anonymous().get(url),
    () => {
      wait(1s)
      change()
      set_disk_fault(:ok)
    },
  )

  reply
}

test "a download that begins as the same bytes are uploaded again gets 503, and can be retried" {
  with_files(() => {
    (url, since) = (link(pacific), scenarios.checkpoint())
    reply = get_during(url, () => { expect put_bytes("west", "w0w1w2w3").status() == 200 })
    expect is_refused(reply, 503, "unavailable") and reply.header("retry-after") == "1"
    expect since.was_logged("a file was uploaded again")
    expect anonymous().get(url).body == "e0..e1w2"
  })
}

test "a download that begins as one of its files is replaced or removed gets 410" {
  is_removed = each(false, true)
  with_files(() => {
    reply = get_during(link(pacific), () => if is_removed {
      expect staff().delete("/datasets/sea/files/west").status() == 204
    } else {
      expect put_bytes("west", "W0W1W2W3").status() == 200
    })

    expect is_refused(reply, 410, "slice_gone")
  })
}

test "an array that's lost or cut short on the disk is an error, and isn't served as the fill" {
  is_lost = each(false, true)
  with_files(() => {
    path = array_path("west")
    if is_lost { scenarios.remove_file(path) } else { scenarios.write_file(path, "w0w1w") }
    expect anonymous().get(link(pacific)).status() == 500
  })
}

test "other requests are answered while downloads wait for a disk that hangs" {
  with_files(() => {
    url = link(pacific)
    set_disk_fault(:stalled(array_path("east")))
    (replies, _) = tasks.all(
      () => tasks.map_index(16, _ => anonymous().get(url)),  // That's enough to reach every core.
      () => {
        wait(1s)
        expect anonymous().with_timeout(1s).get("/datasets").end is :status(200)
        set_disk_fault(:ok)
      },
    )

    expect replies.all(reply => reply.body == "e0..e1w2")
  })
}

test "whatever fails, a download that completes has the right bytes" {
  with_files(() => {
    url = link(pacific)
    reply = simulate(() => anonymous().get(url))
    if reply.end is :status(200) { expect reply.body == "e0..e1w2" }
    expect anonymous().get(url).body == "e0..e1w2"
  })
}

test "a link is refused once one of its files is removed, and a new link has the fill" {
  with_files(() => {
    url = link(pacific)
    expect staff().delete("/datasets/sea/files/east").status() == 204
    expect is_refused(get_range(url, "4-"), 410, "slice_gone")
    expect bytes_of(ask(pacific)) == "......w2"
  })
}

test "a link doesn't carry over to another grid of the same name" {
  with_sea(() => {
    url = link("")
    _ = staff().delete("/datasets/sea")
    expect scenes.declare(Sketch { depth: `{"values":[1,2,3]}` }).status() == 201
    expect anonymous().get(url).status() == 410
  })
}

test "a grid of 1/112 degree has the edges of a region, and takes a file that runs southward" {
  scenes.with_server(() => {
    northward = `{"start":-90,"step":0.008928571428571428,"count":20161}`
    expect scenes.declare(Sketch { latitude: northward }).status() == 201
    expect ask("latitude=0..1").int_at("shape.2") == 113

    southward = `{"start":90,"step":-0.008928571428571428,"count":20161}`
    expect add_file("all", Sketch { latitude: southward }).status() == 201
  })
}
