// Writes the same coordinates in different ways, through the server.
import random
import server/scenarios { anonymous }
import ./axes { Axis }
import ./numbers
import ./scenes {
  Sketch, add_file, along, ask, bytes_of, declare, link, listed, staff, stepped, store, with_file,
  with_server,
}

with scenarios

// 360 degrees in 8,192 cells, whose centers are all halfway between two units.
const cell = 0.0439453125

test "a grid by centers has the same latitudes by steps, listed, asked for and run southward" {
  with_server(() => {
    expect declare(along(:latitude, stepped(-89.97802734375, cell, 4096))).status() == 201
    centers = List.filled_by(4096, i => -89.97802734375 + F64(i) * cell)
    expect declare(along(:latitude, listed(centers))).status() == 204

    three = along(:latitude, listed([0.02197265625, 0.06591796875, 0.10986328125]))
    store("three", three, "a0a1a2")
    expect bytes_of(ask("latitude=0.02197265625..0.10986328125")) == "a0a1a2"
    expect bytes_of(ask("latitude=0.02197265625")) == "a0"

    expect staff().delete("/datasets/sea/files/three").status() == 204
    expect add_file("all", along(:latitude, stepped(89.97802734375, -cell, 4096))).status() == 201
  })
}

test "a grid by centers has the same longitudes when they're numbered from 0 to 360" {
  with_server(() => {
    centers = List.filled_by(8192, i => -179.97802734375 + F64(i) * cell)
    expect declare(along(:longitude, listed(centers))).status() == 201
    expect ask("longitude=-0.10986328125..-0.02197265625").int_at("shape.3") == 3
    expect ask("longitude=359.89013671875..359.97802734375").int_at("shape.3") == 3
    expect add_file("all", along(:longitude, stepped(0.02197265625, cell, 8192))).status() == 201
  })
}

// An even axis whose exact points are (first + i * gap) / parts.
data Even { axis: Axis, first: Int, gap: Int, parts: Int }

const even_count = 12

// All but the last two put many points halfway between two units, in a way that a float can hold,
// or only a decimal, or neither. The last gives steps that fill all of a float's digits.
const denominators = [2048, 4096, 800_000_000, 2_000_000, 6144, 224, 1_000_003]

fn any_even(axis: Axis, seed: Int) -> Even {
  var rng = random.new(seed)
  parts = denominators[rng.below(denominators.size)]
  Even { axis, first: rng.below(80 * parts) - 60 * parts, gap: 1 + rng.below(6 * parts), parts }
}

fn Even.point(self, i: Int, turns: Int = 0) -> F64 {
  F64(@first + i * @gap + 360 * turns * @parts) / F64(@parts)
}

// The ways to describe it: by steps, as a list, and as a program would work out that list, each in
// both directions.
fn Even.ways(self, turns: Int) -> List<Sketch> {
  [(0, 1), (even_count - 1, -1)].flat_map(((end, direction)) => {
    (start, step) = (@point(end, turns), F64(direction * @gap) / F64(@parts))
    ways: List<Text> = [
      stepped(start, step, even_count),
      listed(List.filled_by(even_count, i => @point(end + direction * i, turns))),
      listed(List.filled_by(even_count, i => start + F64(i) * step)),
    ]

    ways.map(way => along(@axis, way))
  })
}

type Way = Int where 0 <= it < 6

test "a coordinate names the same point by steps, listed, asked for, or a turn away" (
  seed: Int,
  declared: Way,
) {
  set_time_limit(120s)
  axis = [Axis.depth, Axis.latitude, Axis.longitude][seed.floor_mod(3)]
  even = any_even(axis, seed)
  numberings: List<Int> = if axis == :longitude { [-1, 0, 1] } else { [0] }
  with_server(() => {
    expect declare(even.ways(0)[declared]).status() == 201
    for way in even.ways(0) { expect declare(way).status() == 204 }
    for way in numberings.flat_map(turns => even.ways(turns)) {
      expect add_file("all", way).status() == 201
      expect staff().delete("/datasets/sea/files/all").status() == 204
    }

    cells = List.filled_by(even_count, i => i.zero_pad(2))
    store("all", even.ways(0)[0], cells.join(""))
    for i in 0..even_count {
      turns = numberings[i % numberings.size]
      (point, last) = (even.point(i, turns), even.point(even_count - 1))
      expect bytes_of(ask("{axis.name}={point}")) == cells[i]
      expect bytes_of(ask("{axis.name}={even.point(0)}..{even.point(i, min(turns, 0))}"))
        == cells[..i + 1].join("")
      expect bytes_of(ask("{axis.name}={even.point(i, max(turns, 0))}..{last}"))
        == cells[i..].join("")
    }

    // A number that's over a unit away is another point.
    beside = even.point(1) + [-1.1, 1.1][declared % 2] * numbers.of_coordinate(axis, 1)
    expect ask("{axis.name}={beside}").status() == 422
    expect scenes.is_refused(
      add_file("off", along(axis, listed([beside]))),
      409,
      "incompatible_grid",
    )
  })
}

test "a tie goes south, whether the points or the value are halfway between two units" {
  first = each(-2.0, -2.5) * cell
  with_file(along(:latitude, stepped(first, cell, 6)), "a0a1a2a3a4a5", () => {
    for i in 0..5 {
      expect bytes_of(ask("latitude=~{first + (F64(i) + 0.5) * cell}")) == "a{i}"
    }
  })
}

test "a meridian that's halfway between two units is still one meridian" {
  (west, east) = each((-0.02197265625, 359.97802734375), (0.00000000125, 360.00000000125))
  with_server(() => {
    expect declare(along(:longitude, listed([west, east]))).status() == 400
    expect declare(along(:longitude, listed([90.0]))).status() == 201
    expect ask("longitude={west}..{east}").status() == 200
    expect ask("longitude={east}..{west}").status() == 422

    _ = staff().delete("/datasets/sea")
    expect declare(along(:longitude, listed([west]))).status() == 201
    expect ask("longitude=~{west}").status() == 200 and ask("longitude=~{east}").status() == 200
  })
}

test "a link has a halfway number as it was written, unless that would round to the wrong unit" {
  with_server(() => {
    expect declare(along(:latitude, listed([-0.02197265625, 0.02197265625]))).status() == 201
    expect scenes.values(anonymous().get("/datasets/sea"), "latitude")
      == "[-0.02197265611111111,0.02197265638888889]"

    cases = [
      ("0.02197265625", "0.02197265625"),
      ("~-0.02197265625", "~-0.02197265611111111"),
      ("-0.02197265625..0.06591796875", "-0.02197265611111111..0.06591796861111111"),
    ]

    for (asked, linked) in cases {
      expect link("latitude={asked}").contains("?latitude={linked}&")
    }
  })
}
