// Adds times to README.md's example, through the server.
import json
import tasks
import server/scenarios { anonymous, power_loss, start }
import ./scenes {
  Sketch, add_file, ask, bytes_of, daily, declare, has_added, is_refused, one_day, staff, store,
  with_example,
}

with scenarios

fn time_count() -> Int {
  anonymous().get("/datasets/sea").int_at("axes.time.values.size")
}

fn add_second_year() {
  expect has_added(declare(daily(730)), 365)
  store("new-year", one_day("2027-01-01"), "c0c1c2c3d0d1d2d3")
}

const mooring = "longitude=0&latitude=30&depth=0.5"

test "a file after the last time fits once staff have added its time" {
  with_example(() => {
    expect is_refused(add_file("new-year", one_day("2027-01-01")), 409, "incompatible_grid")
    expect has_added(declare(daily(730)), 365)
    expect declare(daily(730)).status() == 204
    listed = anonymous().get("/datasets/sea").json_at("axes.time")
    expect listed.starts_with(`{"values":`) and declare(Sketch { time: listed }).status() == 204
    expect add_file("new-year", one_day("2027-01-01")).status() == 201
  })
}

test "a slice reaches the added times, which have the fill until a file holds them" {
  with_example(() => {
    add_second_year()
    slice = ask("longitude=80..-100&depth=0..1&time=2027-01-01")
    expect slice.json_at("files") == `["new-year"]` and bytes_of(slice) == "....d1d2c1c2"
    expect bytes_of(ask("{mooring}&time=2026-12-31..2027-01-02")) == "..c0.."
  })
}

test "added times survive a power failure, and a slice joins old files to new ones" {
  with_example(() => {
    add_second_year()
    power_loss()
    start([])
    expect time_count() == 730
    expect anonymous().get("/datasets/sea").text_at("axes.time.values.729")
      == "2027-12-31T12:00:00Z"
    expect ask("").json_at("shape") == "[730,3,3,4]"

    yearly = ask("{mooring}&stride=time:365")
    expect yearly.json_at("files") == `["jan-01","new-year"]` and bytes_of(yearly) == "a0c0"
    expect ask("time=~2027-01-01").json_at("axes.time.values") == `["2027-01-01T12:00:00Z"]`
    expect is_refused(ask("time=~2028-01-01"), 422, "empty_slice")
  })
}

test "a file from before the times were added keeps its description and its cells" {
  with_example(() => {
    shown = anonymous().get("/datasets/sea/files/jan-01").body
    add_second_year()
    expect anonymous().get("/datasets/sea/files/jan-01").body == shown
    expect add_file("jan-01", one_day("2026-01-01")).status() == 204
    expect is_refused(add_file("jan-01", one_day("2027-01-02")), 409, "file_differs")
    expect is_refused(add_file("copy", one_day("2026-01-01")), 409, "overlap")

    expect scenes.put_bytes("jan-01", "A0A1A2A3B0B1B2B3").status() == 200
    expect bytes_of(ask("{mooring}&stride=time:365")) == "A0c0"
  })
}

test "any other grid is refused, and changes nothing" {
  others = [
    daily(365),
    Sketch { time: `{"start":"2025-12-31T12:00:00Z","step":86400,"count":800}` },
    Sketch { time: `{"start":"2026-01-01T12:00:00Z","step":43200,"count":2000}` },
    Sketch { time: `{"start":"2028-01-01T12:00:00Z","step":86400,"count":800}` },
    Sketch { ..daily(731), depth: `{"values":[0.5,10,200,500]}` },
    Sketch { ..daily(731), latitude: `{"values":[-30,0,31]}` },
    Sketch { ..daily(731), longitude: `{"start":0,"step":90,"count":4}` },
    Sketch { ..daily(731), cell: `{"size":2,"format":"letters","fill":"0000"}` },
  ]

  with_example(() => {
    add_second_year()
    shown = anonymous().get("/datasets/sea").body
    for sketch in others { expect is_refused(declare(sketch), 409, "grid_differs") }
    expect declare(daily(1_000_001)).status() == 400
    expect anonymous().put("/datasets/sea", daily(731).grid()).status() == 401
    expect time_count() == 730 and anonymous().get("/datasets/sea").body == shown
  })
}

fn on_days(days: [Str]) -> Sketch {
  Sketch { time: json.object().put("values", days.map(day => "2026-{day}T00:00:00Z")).finish() }
}

test "added times may have any spacing and order, but none may come between two others" {
  monthly = "/datasets/monthly"
  with_example(() => {
    expect staff().put(monthly, on_days(["01-16", "02-15"]).grid()).status() == 201
    expect has_added(staff().put(monthly, on_days(["03-16", "01-16", "02-15"]).grid()), 1)
    between = on_days(["03-16", "01-16", "02-15", "02-01", "04-16"])
    expect is_refused(staff().put(monthly, between.grid()), 409, "grid_differs")

    file = Sketch {
      ..on_days(["03-16", "02-15"]),
      depth: `{"values":[0.5]}`,
      latitude: `{"values":[0]}`,
      longitude: `{"values":[0]}`,
    }

    expect staff().put("{monthly}/files/late", file.array()).status() == 201
    expect staff().call_with_bytes("PUT", "{monthly}/files/late/data", "m3m2").status() == 200
    expect bytes_of(anonymous().get("{monthly}/slice?longitude=0&latitude=0&depth=0.5")) == "..m2m3"
  })
}

test "times can't be added past the limit on a grid's bytes" {
  wide = `{"start":0,"step":0.001,"count":65536}`
  vast = Sketch { depth: wide, latitude: wide, longitude: wide }
  scenes.with_server(() => {
    expect declare(Sketch { ..vast, time: daily(127).time }).status() == 201
    expect has_added(declare(Sketch { ..vast, time: daily(128).time }), 1)
    expect is_refused(declare(Sketch { ..vast, time: daily(129).time }), 400, "invalid")
    expect time_count() == 128
  })
}

test "a link to added times says in its id where they end" {
  with_example(() => {
    expect has_added(declare(daily(730)), 365)
    slice = ask("{mooring}&stride=time:365")
    expect slice.text_at("url").cut('?').0
      == "/datasets/sea/slice/1-926f3845caaa4ed30d229be024ac8a38-366"
    expect bytes_of(slice) == "a0.."
  })
}

test "a link to added times keeps its bytes when more are added" {
  with_example(() => {
    add_second_year()
    slice = ask("{mooring}&stride=time:365")
    unchanged = ["time=2026-01-01", "time=2027-01-01", "time=~2026-06-01", "stride=time:400"]
    links = unchanged.map(query => ask(query).text_at("url"))

    expect has_added(declare(daily(731)), 1)
    store("third", one_day("2028-01-01"), "e0e1e2e3f0f1f2f3")
    power_loss()
    start([])
    expect bytes_of(slice) == "a0c0" and bytes_of(ask("{mooring}&stride=time:365")) == "a0c0e0"
    expect unchanged.map(query => ask(query).text_at("url")) == links

    for end in ["", "-", "-0", "-1", "-365", "-729", "-731", "-0366", "-99999999999", "-x"] {
      altered = slice.text_at("url").replace("-366?", "{end}?")
      expect is_refused(anonymous().get(altered), 410, "slice_gone")
    }
  })
}

test "a dataset that's declared again starts afresh" {
  scenes.with_sea(() => {
    expect has_added(declare(daily(5)), 2)
    expect staff().delete("/datasets/sea").status() == 204
    expect declare(daily(4)).status() == 201
    slice = ask(mooring)
    expect has_added(declare(daily(6)), 2)
    expect bytes_of(slice) == "..".repeat(4)
  })
}

test "when times and files are added at once, each time is added once and each cell has one file" {
  with_example(() => {
    slice = ask("{mooring}&stride=time:365")
    replies = simulate(only: [], () => {
      tasks.map_index(6, i => match i {
        0 | 1 => declare(daily(400))
        2 => declare(daily(500))
        3 => add_file("one", one_day("2026-01-02"))
        4 => add_file("two", one_day("2026-01-02"))
        else => anonymous().get(slice.text_at("url"))
      })
    })

    added = replies[..3].filter(reply => reply.status() == 200).map(reply => reply.int_at("added"))
    expect added == [35, 100] or added == [135]
    expect replies[..2].all(reply => reply.status() is 200 | 204 | 409) and time_count() == 500
    expect replies[3..5].map(reply => reply.status()).sorted() == [201, 409]
    expect replies[5].body == "a0"
  })
}

test "whatever fails, all of the times are added or none, and no cell or link is lost" {
  with_example(() => {
    slice = ask("{mooring}&stride=time:365")
    reply = simulate(() => declare(daily(730)))
    power_loss()
    start([])
    expect time_count() == 730 or (time_count() == 365 and reply.end is not :status(200))
    expect bytes_of(slice) == "a0"
  })
}
