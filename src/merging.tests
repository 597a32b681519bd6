// Downloads slices from the server, and looks at the reads that reach its disk. The limits here are
// NOTES.md's, and aren't taken from the code.
import json
import random { Rng }
import system { Disk }
import server/scenarios { TestClient, anonymous }
import ./scenes { Sketch, cell_of, link, stepped, with_file }

with scenarios

// A file's bytes from `at` up to but not including `end`.
data Stretch { at: Int, end: Int }

// Returns a slice's bytes, and the reads that they took.
fn download(client: TestClient, query: Str) -> (List<u8>, List<Stretch>) {
  url = link(query)
  earlier = Disk.read_at_yielding.calls.size
  bytes = client.get(url).bytes()
  fetched = Disk.read_at_yielding.calls[earlier..].map(call => {
    some(:ok(size)) = call.result else panic("the disk has no faults")
    Stretch { at: call.args.at, end: call.args.at + size }
  })

  (bytes, fetched)
}

fn with_rows(rows: Int, columns: Int, cell_size: Int, scene: fn()) {
  sketch = Sketch {
    cell: cell_of(cell_size),
    time: `{"values":["2026-01-01T12:00:00Z"]}`,
    depth: `{"values":[0]}`,
    latitude: stepped(0.0, 0.01, rows),
    longitude: stepped(0.0, 0.01, columns),
  }

  with_file(sketch, "x".repeat(rows * columns * cell_size), scene)
}

test "bytes with 4 KiB between them take one read" {
  with_rows(2, 4097, 1, () => {
    expect download(anonymous(), "longitude=0").1 == [Stretch { at: 0, end: 4098 }]
  })
}

test "bytes with more than 4 KiB between them take a read each" {
  with_rows(2, 4098, 1, () => {
    expect download(anonymous(), "longitude=0").1
      == [Stretch { at: 0, end: 1 }, Stretch { at: 4098, end: 4099 }]
  })
}

test "kept cells with 4 KiB of skipped ones between them take one read, and with more, one each" {
  with_rows(1, 8197, 1, () => {
    expect download(anonymous(), "stride=longitude:4097").1 == [Stretch { at: 0, end: 8195 }]
    expect download(anonymous(), "stride=longitude:4098").1
      == [0, 4098, 8196].map(at => Stretch { at, end: at + 1 })
  })
}

test "a whole block of 131,072 cells and 1 MiB takes one read" {
  with_rows(256, 512, 8, () => {
    expect download(anonymous(), "").1 == [Stretch { at: 0, end: 1 << 20 }]
  })
}

fn any_order(edit rng: Rng) -> List<Text> {
  var order: List<Text> = ["time", "depth", "latitude", "longitude"]
  rng.shuffle(edit order)
  order
}

// Longitudes may cross the seam.
fn any_query(edit rng: Rng) -> Text {
  days = ["2026-01-02", "2026-01-01..2026-01-02", "2026-01-01..2026-01-03"][rng.below(3)]
  depths = ["10", "10..200", "0..200"][rng.below(3)]
  (south, west) = (rng.below(10), rng.below(12) * 30)
  "time={days}&depth={depths}&latitude={south}..{south + rng.below(10)}"
    + "&longitude={west}..{west + rng.below(360)}&order={any_order(edit rng).join(",")}"
}

fn any_strides(edit rng: Rng) -> Text {
  any_order(edit rng).map(axis => "{axis}:{1 + rng.below(4)}").join(",")
}

fn joined_if_close(offsets: [Int], size: Int) -> List<Stretch> {
  var joined = List<Stretch>()
  for at in offsets.sorted() {
    if edit joined.last() is some(last) and at - last.end <= 4096 {
      last.end = at + size
    } else {
      joined.push(Stretch { at, end: at + size })
    }
  }

  joined
}

// The file is smaller than a block or a read. Each cell begins with its own offset, so a slice says
// which bytes it wanted.
test "wanted bytes are fetched together if and only if they're within 4 KiB" (seed: u64) {
  var rng = random.new(seed)
  size = 4 + rng.below(100)
  sketch = Sketch {
    cell: cell_of(size),
    order: json.encode(any_order(edit rng)),
    latitude: [stepped(0.0, 1.0, 10), stepped(9.0, -1.0, 10)][rng.below(2)],
    longitude: stepped(F64(rng.below(12) * 30), 30.0, 12),
  }

  var stored = List<u8>()
  for _ in 0..3 * 3 * 10 * 12 {
    stored.put_be32(u32(stored.size))
    stored.grow_by(size - 4, 0)
  }

  with_file(sketch, stored, () => {
    for round in 0..10 {
      query = any_query(edit rng) + if round < 5 { "" } else { "&stride={any_strides(edit rng)}" }
      (bytes, fetched) = download(anonymous(), query)
      wanted = bytes.chunks(size).map(cell => Int(cell.be32(0) else panic("a cell has 4 bytes")))
      expect fetched == joined_if_close(wanted, size)

      // A download that's resumed inside its first cell wants the same cells.
      expect download(anonymous().with_header("range", "bytes=1-"), query).1 == fetched
    }
  })
}
