// Compares slices with a model that keeps each uploaded cell in a map, by its coordinates, and
// knows nothing of arcs, strides or blocks. Its axes are numbered as in `Axis.all`, and its
// coordinates are whole seconds, meters and degrees.
import codec
import random { Rng }
import sha256
import ./axes { Axis, per_axis }
import ./grids { Cell, Grid }
import ./layouts { Array }
import ./links
import ./queries { Query }
import ./state { Content, File, State }

const longitude = 3
const scales = [1_000_000, 1_000_000, 3_600_000_000, 3_600_000_000]

type World {
  points: List<List<Int>>,
  cell: Cell,
  state: State = State {},
  files: Map<Text, List<u8>> = Map(),
  stored: Map<List<Int>, (Text, Int)> = Map(),  // each place's file and offset
}

fn in_units(values: [List<Int>], axis: Axis) -> List<axes.Coordinate> {
  values[Int(axis)].map(value => value * scales[Int(axis)])
}

// Every combination of the axes' values, as an array with that order stores them.
fn places(values: [List<Int>], order: Order) -> List<List<Int>> {
  var found: List<List<Int>> = [[0, 0, 0, 0]]
  for axis in order {
    found = found.flat_map(outer => values[Int(axis)].map(value => {
      var place = copy outer
      place[Int(axis)] = if axis == :longitude { value.floor_mod(360) } else { value }
      place
    }))
  }

  found
}

fn any_order(edit rng: Rng) -> Order {
  var order = copy Axis.all[..]
  rng.shuffle(edit order)
  order
}

fn any_bytes(edit rng: Rng, size: Int) -> List<u8> { List.filled_by(size, _ => u8(rng.below(256))) }

fn empty_world(points: List<List<Int>>, cell: Cell) -> World {
  var world = World { points, cell }
  grid = Grid { cell, axes: per_axis(axis => in_units(points, axis)) }
  world.state.datasets.insert("sea", Frozen.of(grid))
  world
}

fn any_world(edit rng: Rng) -> World {
  var points = List.filled_by(3, _ => List.filled_by(1 + rng.below(4), i => i * i - 2))
  (west, step) = (rng.below(12) * 30 - 200, [60, 60, 25][rng.below(3)])
  points.push(List.filled_by(6 - rng.below(2) * rng.below(6), i => west + i * step))

  cell = Cell { format: "any", fill: any_bytes(edit rng, 1 + rng.below(4)) }
  var world = empty_world(points, cell)
  for number in 0..rng.below(10) {
    if rng.below(8) == 0 { world.add_any_times(edit rng) }
    world.add_any_file(edit rng, "file{number}", u64(rng.below(1 << 32)))
  }

  world
}

// The model's cells are kept by their coordinates, so it has nothing to do but list the new times.
fn World.add_any_times(edit self, edit rng: Rng) {
  count = 1 + rng.below(2)
  for _ in 0..count {
    @points[0].push(@points[0][@points[0].size - 1] + 1 + rng.below(5))
  }

  grid = Grid { cell: @cell, axes: per_axis(axis => in_units(@points, axis)) }
  expect @state.add_times("sea", Frozen.of(grid)) == count
}

// Some neighboring points, in either direction. Longitudes may cross the seam and be renumbered.
fn any_stretch(edit rng: Rng, points: [Int], is_ring: Bool) -> List<Int> {
  count = 1 + rng.below(points.size)
  first = rng.below(if is_ring { points.size } else { points.size - count + 1 })
  shift = if is_ring { 360 * (rng.below(3) - 1) } else { 0 }
  stretch = List.filled_by(count, i => points[(first + i) % points.size] + shift)
  if rng.below(2) == 0 { stretch } else { stretch.reversed() }
}

// Files of one size that have the same `bytes_seed` have the same bytes.
fn World.add_any_file(edit self, edit rng: Rng, name: Str, bytes_seed: u64) {
  values = List.filled_by(4, axis => any_stretch(edit rng, @points[axis], axis == longitude))
  order = any_order(edit rng)
  array = Array { cell: @cell, order, axes: per_axis(axis => in_units(values, axis)) }
  layout = layouts.place(@state.grid("sea"), array)
  held = places(values, order)
  overlaps = held.any(place => @stored.has(place))
  expect @state.overlaps_another("sea", name, layout) == overlaps
  if overlaps { return }

  var bytes_rng = random.new(bytes_seed)
  @files[name] = any_bytes(edit bytes_rng, held.size * @cell.fill.size)
  for i, place in held { @stored[place] = (name, i * @cell.fill.size) }
  @state.last_version += 1
  content = Content {
    key: name,
    sha256: codec.hex(sha256.sha256(@files[name])),
    version: @state.last_version,
  }

  @state.files.insert(("sea", name), Frozen.of(File { id: name, layout, content }))
}

// Returns a range as a query has it, and the points in it, of which there's at least one.
fn any_range(edit rng: Rng, points: [Int], axis: Int) -> (Text?, List<Int>) {
  if rng.below(4) == 0 { return (none, copy points) }
  inside = points[rng.below(points.size)]
  if axis == longitude {
    (west, east) = (inside - rng.below(180), inside + rng.below(180))
    met = List
      .filled_by(east - west + 1, i => west + i)
      .filter(at => points.any(point => (point - at) % 360 == 0))
    return ("{west}..{east - 360 * rng.below(2)}", met)
  }

  (low, high) = (inside - rng.below(9), inside + rng.below(9))
  text = if axis == 0 {
    "{Moment.from_seconds(low)}..{Moment.from_seconds(high)}"
  } else {
    "{low}..{high}"
  }

  (text, points.filter(point => low <= point <= high))
}

// Returns a value with a ~, which is less than half a gap from the point that it should get.
fn any_value(edit rng: Rng, points: [Int], axis: Int) -> (Text?, List<Int>) {
  var point = points[rng.below(points.size)]
  if axis == longitude { point = point.floor_mod(360) + 360 * (rng.below(3) - 1) }
  millis = point * 1000 + if points.size == 1 { 0 } else { rng.below(999) - 499 }
  (if axis == 0 { "~{Moment.from_ms(millis)}" } else { "~{F64(millis) / 1000.0}" }, [point])
}

// Returns a query, and the coordinates that its slice should have along each axis. One that's
// sampled has strides, and may have nearest points.
fn World.any_query(self, edit rng: Rng, is_sampled: Bool) -> (Query, List<List<Int>>) {
  ranges = List.filled_by(4, axis => if is_sampled and rng.below(6) == 0 {
    any_value(edit rng, @points[axis], axis)
  } else {
    any_range(edit rng, @points[axis], axis)
  })

  strides = List.filled_by(4, _ => if is_sampled { [1, 1, 2, 2, 3, 5][rng.below(6)] } else { 1 })
  pairs = Axis.all.map(axis => "{axis.name}:{strides[Int(axis)]}")
  query = Query {
    time: ranges[0].0,
    depth: ranges[1].0,
    latitude: ranges[2].0,
    longitude: ranges[3].0,
    order: any_order(edit rng).map(axis => axis.name).join(","),
    stride: if is_sampled { pairs.join(",") } else { none },
  }

  kept = List.filled_by(4, axis => ranges[axis].1.chunks(strides[axis]).map(chunk => chunk[0]))
  (query, kept)
}

fn World.any_slice(self, edit rng: Rng, is_sampled: Bool) -> (Slice, List<List<Int>>) {
  (query, kept) = @any_query(edit rng, is_sampled)
  (slices.latest(@state, "sea", query), kept)
}

fn World.bytes_at(self, place: [Int]) -> List<u8> {
  (name, at) = @stored.get(place) else return @cell.fill
  copy @files[name][at..at + @cell.fill.size]
}

// Returns the bytes that are sent, and the file, start and end of each read.
fn World.download(
  self,
  slice: Slice,
  first: Int,
  end: Int,
  tuning: Tuning,
) -> (List<u8>, List<(Text, Int, Int)>) {
  var sent = List<u8>(), fetched = List<(Text, Int, Int)>()
  send(
    slice,
    first,
    end,
    tuning,
    (source, at, into) => {
      into.copy_from(@files[source.name][at..at + into.size])
      fetched.push((source.name, at, at + into.size))
    },
    bytes => sent.extend(bytes),
  )
  (sent, fetched)
}

fn any_tuning(edit rng: Rng) -> Tuning {
  Tuning {
    max_block_cells: 1 + rng.below(100),
    max_block_bytes: 4 + rng.below(400),
    merging: Merging { max_gap: rng.below(12), max_size: rng.below(100) },
  }
}

fn any_byte_range(edit rng: Rng, size: Int) -> (Int, Int) {
  first = rng.below(size)
  (first, first + 1 + rng.below(size - first))
}

test "a slice has the stored bytes or the fill for each of its coordinates" (seed: u64) {
  var rng = random.new(seed)
  (world, is_sampled) = (any_world(edit rng), each(false, true))
  for _ in 0..5 {
    (slice, values) = world.any_slice(edit rng, is_sampled)
    for axis in Axis.all { expect slice.coordinates(axis) == in_units(values, axis) }

    holders = places(values, slice.order).filter_map(place => (try world.stored.get(place)).0)
    expect Set.of(slice.sources.map(source => source.name)) == Set.of(holders)

    whole = places(values, slice.order).flat_map(place => world.bytes_at(place))
    expect world.download(slice, 0, slice.size(), any_tuning(edit rng)).0 == whole
    (first, end) = any_byte_range(edit rng, whole.size)
    expect world.download(slice, first, end, any_tuning(edit rng)).0 == whole[first..end]
  }
}

data Link { query: Query, id: Text, values: List<List<Int>>, bytes: List<u8> }

test "a link keeps its points and bytes as times and files are added" (seed: u64) {
  var rng = random.new(seed), given = List<Link>()
  var world = any_world(edit rng)
  for round in 0..3 {
    for is_sampled in [false, true] {
      (query, values) = world.any_query(edit rng, is_sampled)
      slice = slices.latest(world.state, "sea", query)
      bytes = places(values, slice.order).flat_map(place => world.bytes_at(place))
      given.push(Link { query, id: links.id_of(world.state, "sea", slice), values, bytes })
    }

    world.add_any_times(edit rng)
    world.add_any_file(edit rng, "later{round}", u64(round))
    for link in given {
      slice = links.follow(world.state, "sea", link.query, link.id)
      for axis in Axis.all {
        expect slice.coordinates(axis) == in_units(link.values, axis)
      }

      expect world.download(slice, 0, slice.size(), Tuning {}).0 == link.bytes
    }
  }
}

test "only the cells of the range are read, and the short gaps between them" (seed: u64) {
  var rng = random.new(seed)
  (world, is_sampled) = (any_world(edit rng), each(false, true))
  (slice, values) = world.any_slice(edit rng, is_sampled)
  (first, end) = any_byte_range(edit rng, slice.size())
  size = world.cell.fill.size
  var needed = Set<(Text, Int)>()
  for place in places(values, slice.order)[first / size..end.ceil_div(size)] {
    (name, at) = world.stored.get(place) else continue
    for byte in at..at + size { needed.add((name, byte)) }
  }

  tuning = any_tuning(edit rng)
  for (name, from, to) in world.download(slice, first, end, tuning).1 {
    expect needed.has((name, from)) and needed.has((name, to - 1))
    var gap = 0
    for byte in from..to {
      gap = if needed.has((name, byte)) { 0 } else { gap + 1 }
      expect gap <= tuning.merging.max_gap
    }
  }
}

test "a small slice takes one read of each file" (seed: u64) {
  var rng = random.new(seed)
  (world, is_sampled) = (any_world(edit rng), each(false, true))
  (slice, _) = world.any_slice(edit rng, is_sampled)
  fetched = world.download(slice, 0, slice.size(), Tuning {}).1
  expect fetched.map(one => one.0) == slice.sources.map(source => source.name)
}

// A store that's restored from a backup gives out its versions again, so only the hash can tell
// these slices apart.
test "slices that have the same id have the same bytes, even in different stores" (seed: u64) {
  var rng = random.new(seed), seen = Map<Text, List<u8>>()
  for _ in 0..60 {
    cell = Cell { format: "any", fill: [u8(rng.below(2))] }
    var world = empty_world([[0], [0], [0, 1], [0, 180]], cell)
    world.add_any_file(edit rng, "only", u64(rng.below(2)))
    slice = slices.latest(world.state, "sea", Query {
      time: none,
      depth: none,
      latitude: none,
      longitude: ["0..180", "180..0"][rng.below(2)],
      order: if rng.below(2) == 0 { "time,depth,longitude,latitude" } else { none },
    })

    bytes = world.download(slice, 0, slice.size(), Tuning {}).0
    if seen.put(links.id_of(world.state, "sea", slice), bytes) is some(earlier) {
      expect earlier == bytes
    }
  }
}

// The coordinates, the file's place in the grid and its bytes are all the same in both.
test "a stride is part of a slice's id" {
  ids = [([0, 10, 20], "longitude:2"), ([0, 20, 30], "longitude:1")].map(((points, stride)) => {
    var world = empty_world([[0], [0], [0], points], Cell { format: "any", fill: [0] })
    grid = world.state.grid("sea")
    order: Order = [:time, :depth, :latitude, :longitude]
    array = Array { cell: grid.cell, order, axes: per_axis(axis => in_units(world.points, axis)) }
    content = Content { key: "all", sha256: "the same", version: 0 }
    file = File { id: "all", layout: layouts.place(grid, array), content }
    world.state.files.insert(("sea", "all"), Frozen.of(file))
    query = Query {
      time: none,
      depth: none,
      latitude: none,
      longitude: "0..20",
      order: none,
      stride,
    }

    links.id_of(world.state, "sea", slices.latest(world.state, "sea", query))
  })

  expect ids[0] != ids[1]
}

// The byte at an offset of a made-up file, in which each cell of 7 bytes holds its own number.
fn numbered_byte(at: Int) -> u8 { u8.wrap((at / 7) >> (at % 7 * 8)) }

test "any range of a file of 96 terabytes has the cells that it should" (seed: u64) {
  var rng = random.new(seed)
  counts = [70_000, 3_000, 181, 360]
  points = List.filled_by(4, axis => List.filled_by(counts[axis], i => i - 90))
  var world = empty_world(points, Cell { format: "any", fill: any_bytes(edit rng, 7) })

  // The file covers the grid. Its first longitude and the slice's may be any.
  steps = List.filled_by(4, _ => [1, -1][rng.below(2)])
  var starts = List.filled_by(4, axis => if steps[axis] == 1 { 0 } else { counts[axis] - 1 })
  starts[longitude] = rng.below(360)
  values = List.filled_by(
    4,
    axis => List.filled_by(counts[axis], i => starts[axis] + i * steps[axis] - 90),
  )
  array = Array {
    cell: world.cell,
    order: any_order(edit rng),
    axes: per_axis(axis => in_units(values, axis)),
  }

  layout = layouts.place(world.state.grid("sea"), array)
  content = Content { key: "vast", sha256: "unknown", version: 0 }
  world.state.files.insert(("sea", "vast"), Frozen.of(File { id: "vast", layout, content }))

  west = rng.below(360)
  slice = slices.latest(world.state, "sea", Query {
    time: none,
    depth: none,
    latitude: none,
    longitude: "{west - 90}..{west + 270}",
    order: any_order(edit rng).map(axis => axis.name).join(","),
  })

  expect slice.size() == 7 * 70_000 * 3_000 * 181 * 360
  for first in [0, (1 << 32) - 500, slice.size() - 1000, rng.below(slice.size() - 1000)] {
    expected = List.filled_by(1000, i => {
      var indexes = [0, 0, 0, west], rest = (first + i) / 7, number = 0
      for axis in reverse slice.order.map(one => Int(one)) {
        indexes[axis] += rest % counts[axis]
        rest /= counts[axis]
      }

      for axis in array.order.map(one => Int(one)) {
        position = ((indexes[axis] - starts[axis]) * steps[axis]).floor_mod(counts[axis])
        number = number * counts[axis] + position
      }

      numbered_byte(number * 7 + (first + i) % 7)
    })

    var sent = List<u8>()
    send(
      slice,
      first,
      first + 1000,
      Tuning {},
      (_, at, into) => for i in 0..into.size { into[i] = numbered_byte(at + i) },
      bytes => sent.extend(bytes),
    )
    expect sent == expected
  }
}
