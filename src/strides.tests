// Asks the server for slices of README.md's example that a stride thins.
import server/scenarios { anonymous, kill, start }
import ./scenes {
  ask, bytes_of, is_invalid, is_refused, new_year_noon, one_day, store, values, with_example,
}

with scenarios

test "a stride counts on across the seam, in any order and for any range of bytes" {
  with_example(() => {
    surface = "longitude=80..79&depth=~0&time=2026-01-01"
    halved = ask("{surface}&stride=longitude:2,latitude:2")
    expect values(halved, "latitude") == "[-30,30]" and values(halved, "longitude") == "[90,270]"
    expect halved.int_at("size") == 8 and bytes_of(halved) == "....a1a3"

    thirds = ask("{surface}&stride=longitude:3")
    expect values(thirds, "longitude") == "[90,360]" and bytes_of(thirds) == "....b1b0a1a0"
    part = anonymous().with_header("range", "bytes=5-8").get(thirds.text_at("url"))
    expect part.status() == 206 and part.body == "1b0a"

    turned = ask("{surface}&stride=longitude:3&order=time,depth,longitude,latitude")
    expect bytes_of(turned) == "..b1a1..b0a0"
  })
}

test "a stride thins a whole axis by its points, however they're spaced" {
  with_example(() => {
    weekly = ask("stride=time:7")
    expect weekly.json_at("shape") == "[53,3,3,4]"
    expect weekly.text_at("axes.time.values.52") == "2026-12-31T12:00:00Z"

    sparse = ask("stride=depth:2,time:1000000")
    expect sparse.json_at("shape") == "[1,2,3,4]" and values(sparse, "time") == new_year_noon
    expect values(sparse, "depth") == "[0.5,200]"

    expect ask("depth=~9&latitude=0&stride=depth:5,latitude:02").json_at("shape") == "[365,1,1,4]"
  })
}

test "a stride with an unknown or repeated axis, a bad N or an empty pair is refused" {
  invalid = [
    "12",
    "lon:2",
    "time:0",
    "time:1.5",
    "time:1000001",
    "time:2,",
    "time:2,time:2",
    "time:1,time:1",
    ",time:2",
    "time",
    "time:",
    "time:%2B2",
    "time:-2",
    "time:1e3",
    "time:2:2",
    "time:2,%20depth:2",
    "time:18446744073709551618",
  ]

  with_example(() => {
    for text in invalid { expect is_invalid(ask("stride={text}"), "stride") }
    expect is_invalid(ask("depth=~296&stride=12"), "stride")
  })
}

test "a thinned link depends only on the files that hold a kept cell" {
  with_example(() => {
    store("jan-02", one_day("2026-01-02"), "c0c1c2c3d0d1d2d3")
    store("jan-03", one_day("2026-01-03"), "e0e1e2e3f0f1f2f3")
    slice = ask("longitude=0&latitude=30&depth=0.5&time=2026-01-01..2026-01-06&stride=time:2")
    expect values(slice, "time")
      == `["2026-01-01T12:00:00Z","2026-01-03T12:00:00Z","2026-01-05T12:00:00Z"]`
    expect slice.json_at("files") == `["jan-01","jan-03"]` and bytes_of(slice) == "a0e0.."

    expect scenes.put_bytes("jan-02", "C0C1C2C3D0D1D2D3").status() == 200
    expect bytes_of(slice) == "a0e0.."
    expect scenes.staff().delete("/datasets/sea/files/jan-02").status() == 204
    store("jan-05", one_day("2026-01-05"), "g0g1g2g3h0h1h2h3")
    kill()
    start([])
    expect bytes_of(slice) == "a0e0.."

    url = slice.text_at("url")
    expect is_refused(anonymous().get(url.replace("time:2", "time:4")), 410, "slice_gone")
    expect scenes.staff().delete("/datasets/sea/files/jan-03").status() == 204
    expect is_refused(anonymous().get(url), 410, "slice_gone")
  })
}
