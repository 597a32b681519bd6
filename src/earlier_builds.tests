// What earlier builds gave out and stored. Researchers keep their links, so each one here is
// written out as a build gave it. If one stops working, mend the code, and never the link.
import json
import server/scenarios { anonymous }
import ./axes { Axis, degree }
import ./scenes {
  Sketch, add_file, along, ask, bytes_of, declare, is_refused, listed, staff, stepped, with_example,
  with_file,
}

with scenarios

// Every build has given this link for README.md's first slice.
const example_link = "/datasets/sea/slice/1-31f2c61f8d6328e178898f535a011715"
  + "?time=2026-01-01&depth=0..1&longitude=80..-100&order=time,depth,latitude,longitude"

test "a link that was given out keeps its bytes, whatever a download tool adds to it" {
  with_example(() => {
    expect ask("longitude=80..-100&depth=0..1&time=2026-01-01").text_at("url") == example_link
    for extra in ["", "&_=1", "&_", "&latitude=", "&stride="] {
      expect anonymous().get(example_link + extra).status() == 200
      expect anonymous().get(example_link + extra).body == "....b1b2a1a2"
      part = anonymous().with_header("range", "bytes=4-7").get(example_link + extra)
      expect part.status() == 206 and part.body == "b1b2"
    }
  })
}

test "a link from an earlier build keeps its bytes, even if it has three dots" {
  link = "/datasets/sea/slice/1-8a81aed5fcec62cd36394317f286173c"
    + "?time=2026-01-01&depth=0...5&longitude=90...180&order=time,depth,latitude,longitude"
  with_example(() => {
    expect anonymous().get(link).body == "........b1b2b3b0a1a2a3a0"
  })
}

fn on_example_and(time: Str) -> Sketch {
  listed = anonymous().get("/datasets/sea").json_at("axes.time.values")
  times = json.decode<List<Text>>(listed) + [copy time]
  Sketch { time: json.object().put("values", times).finish() }
}

// An earlier build gave these out, before times could be added. Each query now means another slice.
test "a link from an earlier build keeps its bytes when times are added" {
  rest = "depth=0.5&latitude=30&longitude=0&order=time,depth,latitude,longitude"
  links = [
    ("1-32e08be2917cbe256c1cdb05fb226cbe?{rest}", "a0" + "..".repeat(364)),
    ("1-834d109e7aa42fd07a5997f4ee5e6d49?{rest}&stride=time:365", "a0"),
    ("0-02821bec642c685276eb85c0c1f7abc4?time=2026-12-31..2027-01-02&{rest}", ".."),
    ("0-02821bec642c685276eb85c0c1f7abc4?time=~2026-12-31T23%3A00%3A00Z&{rest}", ".."),
  ]

  with_example(() => {
    expect scenes.has_added(declare(on_example_and("2026-12-31T22:00:00Z")), 1)
    for (link, bytes) in links {
      expect anonymous().get("/datasets/sea/slice/{link}").body == bytes
    }
  })
}

// Runs a scene in which "sea" has the points that an earlier build stored for a description, and a
// file of them all.
fn with_earlier_points(axis: Axis, units: [Int], scene: fn()) {
  sketch = along(axis, listed(units.map(point => F64(point) / 3.6e9)))
  with_file(sketch, "a0a1a2a3a4a5"[..2 * units.size], scene)
}

// From -0.10986328125 by 0.0439453125, by steps and then listed. Each fell halfway between two
// units.
const earlier_stepped = List.filled_by(6, i => -395_507_813 + i * 158_203_125)
const earlier_listed = earlier_stepped.map(point => if point > 0 { point + 1 } else { point })

// From -10 by 0.008983153, which was rounded to whole units.
const earlier_kilometers = List.filled_by(6, i => -10 * degree + i * 32_339_351)

fn follow(link: Str) -> Text {
  anonymous().get("/datasets/sea/slice/1-{link}&order=time,depth,latitude,longitude").body
}

test "a link from an earlier build keeps its bytes, even if it missed a point" {
  with_earlier_points(:latitude, earlier_stepped, () => {
    expect follow("fa2b9eb88a80d2d7cc3aca5b871e2e74?latitude=0.02197265625..0.10986328125")
      == "a4a5"
    expect follow("0723a293b4053e39cbf8a9f515438b03?latitude=-0.10986328125..-0.02197265625")
      == "a0a1a2"
    expect follow("9c8650971e395f6a20aa406355f8bb68?latitude=-0.02197265625") == "a2"
    expect follow("5447e13180cf6bd6e500808fb9d50256?latitude=~0") == "a3"
  })
}

test "a link from an earlier build keeps its bytes, however it numbers its longitudes" {
  with_earlier_points(:longitude, earlier_listed, () => {
    expect follow("42bca3c6a5a70de41fec60b97119969f?longitude=-0.10986328125..-0.02197265625")
      == "a0a1a2"
    expect follow("6c4e237e37860e572debad45ea5a5c1c?longitude=359.89013671875..359.97802734375")
      == "a1a2"
  })
}

test "a link from an earlier build keeps its bytes, even if its tie went north" {
  with_earlier_points(:latitude, List.filled_by(5, i => (i - 2) * 158_203_125), () => {
    expect follow("e2822561ca43686778c50cf4da468f1f?latitude=~0.02197265625") == "a3"
  })
}

test "a link from an earlier build keeps its bytes, even if its grid's step was changed" {
  with_earlier_points(:latitude, earlier_kilometers, () => {
    expect follow("191e1c373cf4605d3e1fadc6f86a7a10?latitude=-9.991016847..-9.973050541") == "a1a2"
  })
}

test "a dataset from an earlier build keeps its points, and its own numbers now find them all" {
  units = each(earlier_stepped, earlier_listed)
  with_earlier_points(:latitude, units, () => {
    paths = ["/datasets/sea", "/datasets/sea/files/all"]
    shown = paths.map(path => anonymous().get(path).body)
    first_written = along(:latitude, stepped(-0.10986328125, 0.0439453125, 6))
    expect declare(first_written).status() == 204 and add_file("all", first_written).status() == 204
    for i, path in paths { expect staff().put(path, shown[i]).status() == 204 }
    expect bytes_of(ask("latitude=-0.10986328125..-0.02197265625")) == "a0a1a2"
    expect bytes_of(ask("latitude=0.02197265625..0.10986328125")) == "a3a4a5"

    longer = shown[0].replace(`00Z"`, `00Z","2026-01-02T12:00:00Z"`)
    expect staff().put(paths[0], longer).body == `{"added":1}`
    expect anonymous().get(paths[0]).body == longer
  })
}

test "a dataset whose step an earlier build changed is still described by what the server shows" {
  with_earlier_points(:latitude, earlier_kilometers, () => {
    (grid, file) =
      (anonymous().get("/datasets/sea").body, anonymous().get("/datasets/sea/files/all").body)
    first_written = along(:latitude, stepped(-10.0, 0.008983153, earlier_kilometers.size))
    expect is_refused(declare(first_written), 409, "grid_differs")
    expect staff().put("/datasets/sea", grid).status() == 204
    expect staff().put("/datasets/sea/files/all", file).status() == 204

    longer = grid.replace(`00Z"`, `00Z","2026-01-02T12:00:00Z"`)
    expect staff().put("/datasets/sea", longer).body == `{"added":1}`
    expect staff().put("/datasets/sea/files/next", file.replace("01-01", "01-02")).status() == 201
  })
}
