// These break each rule in `State.rules` on purpose. The routes never do, so nothing else would
// notice if a rule were weakened.
import ./axes { Axis, PerAxis }
import ./grids { Cell, Points }
import ./layouts { Array }

fn grid(format: Str) -> Grid {
  Grid {
    cell: Cell { format, fill: [0] },
    axes: PerAxis { time: [0, 1], depth: [0], latitude: [0], longitude: [0] },
  }
}

fn grid_at(time: Points) -> Frozen<Grid> {
  Frozen.of(Grid { ..grid("celsius"), axes: PerAxis { ..grid("celsius").axes, time } })
}

fn file_at(time: u8, format: Str) -> Frozen<File> {
  array = Array {
    cell: grid(format).cell,
    order: [:time, :depth, :latitude, :longitude],
    axes: PerAxis { time: [time], depth: [0], latitude: [0], longitude: [0] },
  }

  Frozen.of(File { id: "id", layout: layouts.place(grid(format), array) })
}

fn uploaded(key: Str, sha256: Str, version: Int) -> Frozen<File> {
  Frozen.of(File { ..file_at(0, "celsius").value, content: Content { key, sha256, version } })
}

// Whether the rules allow an edit of a dataset that has one of its two cells in a file, or of
// another that has gained a third time.
fn is_allowed(make_edit: fn(edit State)) -> Bool {
  var before = State { last_version: 2 }
  before.datasets.insert("sea", Frozen.of(grid("celsius")))
  before.files.insert(("sea", "first"), uploaded("key", "abc", 1))
  before.datasets.insert("grown", grid_at([0, 1, 2]))
  before.declared_times.insert("grown", 2)
  var after = copy before, tx = saved_state.fake_tx("ann", Moment.epoch())
  make_edit(edit after)
  saved_state.run_rules(before, after, edit tx)
  tx.broken_rule is none
}

expect is_allowed(state => state.files.put(("sea", "second"), file_at(1, "celsius")))
expect not is_allowed(state => state.files.put(("sea", "second"), file_at(0, "celsius")))
expect not is_allowed(state => state.files.put(("sea", "second"), file_at(1, "kelvin")))
expect not is_allowed(state => state.files.put(("lake", "second"), file_at(1, "celsius")))
expect not is_allowed(state => state.datasets.put("sea", Frozen.of(grid("kelvin"))))
expect not is_allowed(state => state.datasets.remove("sea"))
expect not is_allowed(state => state.files.remove(("sea", "first")))

expect not is_allowed(state => {
  state.files.put(("sea", "first"), uploaded("new-key", "abc", 1))
  for key in ["key", "new-key"] { state.marks.put(key, :dropped) }
})

expect not is_allowed(state => {
  state.files.remove(("sea", "first"))
  state.marks.put("key", :arriving)
})

fn may_upload(sha256: Str, version: Int, last_version: Int) -> Bool {
  is_allowed(state => {
    state.files.put(("sea", "first"), uploaded("new-key", sha256, version))
    state.marks.put("key", :dropped)
    state.last_version = last_version
  })
}

test may_upload {
  "abc", 1, 2 => true
  "def", 3, 3 => true
  "def", 1, 2 => false
  "def", 2, 3 => false
  "def", 3, 2 => false
  "abc", 1, 1 => false
}

fn may_become(longer: Grid) -> Bool {
  is_allowed(state => state.datasets.put("grown", Frozen.of(longer)))
}

test "a grid may gain later times, and change in no other way" {
  longer = grid_at([0, 1, 2, 9]).value
  expect may_become(longer)
  others: List<Points> = [[0, 1], [-1, 0, 1, 2], [0, 1, 3, 4], [1, 2, 3, 4]]
  for times in others { expect not may_become(grid_at(times)) }

  expect not may_become(Grid { ..longer, cell: grid("kelvin").cell })
  for axis in [Axis.depth, Axis.latitude, Axis.longitude] {
    var wider = longer.axes
    wider.along(axis) = [0, 1]
    expect not may_become(Grid { ..longer, axes: wider })
  }
}

fn may_lengthen(dataset: Str, recorded: PointCount?) -> Bool {
  is_allowed(state => {
    state.datasets.put(dataset, grid_at([0, 1, 2, 3]))
    state.declared_times.remove(dataset)
    if recorded is some(count) { state.declared_times.put(dataset, count) }
  })
}

test may_lengthen {
  "sea", 2      => true
  "sea", 4      => false
  "sea", none   => false
  "grown", 2    => true
  "grown", 3    => false
  "grown", none => false
  "new", none   => true
  "new", 4      => false
}

expect not is_allowed(state => state.datasets.remove("grown"))
expect not is_allowed(state => state.declared_times.remove("grown"))

expect is_allowed(state => {
  state.datasets.remove("grown")
  state.declared_times.remove("grown")
})
