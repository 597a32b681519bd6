// Numbering an array's cells, and finding a numbered cell's position, undo each other.
part of offsets

pub spec fn is_inside(box: PerAxis<Window>, at: Position) -> Bool {
  every axis: Axis { 0 <= at.along(axis) < box.along(axis).count }
}

pub spec fn position_of(box: PerAxis<Window>, order: Order, cell: Int) -> Position {
  opaque

  require cell >= 0
  claim every axis: Axis { result.along(axis) == position(box, order, cell, axis) }

  PerAxis {
    time: position(box, order, cell, :time),
    depth: position(box, order, cell, :depth),
    latitude: position(box, order, cell, :latitude),
    longitude: position(box, order, cell, :longitude),
  }
}

// A cell's number, in an array that has only the first `levels` axes.
pub spec fn number(box: PerAxis<Window>, order: Order, at: Position, levels: Int) -> Int {
  require 0 <= levels <= 4

  if levels == 0 { return 0 }
  axis = order[levels - 1]
  number(box, order, at, levels - 1) * box.along(axis).count + at.along(axis)
}

pub proof fn counts_every_cell(box: PerAxis<Window>, order: Order) {
  claim cells_from(box, order, 0)
    == box.time.count * box.depth.count * box.latitude.count * box.longitude.count
}

proof fn divides_twice(n: Int, a: Int, b: Int) {
  require n >= 0, a >= 1, b >= 1
  claim n / (a * b) == n / b / a
}

pub proof fn number_of_position(box: PerAxis<Window>, order: Order, cell: Int, levels: Int) {
  require 0 <= cell < cells_from(box, order, 0), 0 <= levels <= 4
  claim number(box, order, position_of(box, order, cell), levels)
    == cell / cells_from(box, order, levels)

  if levels > 0 {
    number_of_position(box, order, cell, levels - 1)
    divides_twice(cell, box.along(order[levels - 1]).count, cells_from(box, order, levels))
    prove position(box, order, cell, order[levels - 1])
      == cell / cells_from(box, order, levels) % box.along(order[levels - 1]).count
  }
}

proof fn drops_axes(box: PerAxis<Window>, order: Order, at: Position, levels: Int) {
  require is_inside(box, at), 0 <= levels <= 4
  decreases 4 - levels
  claim number(box, order, at, levels) >= 0
  claim number(box, order, at, 4) / cells_from(box, order, levels) == number(box, order, at, levels)

  if levels < 4 {
    drops_axes(box, order, at, levels + 1)
    divides_twice(
      number(box, order, at, 4),
      box.along(order[levels]).count,
      cells_from(box, order, levels + 1),
    )
    index_splits(
      number(box, order, at, levels),
      at.along(order[levels]),
      box.along(order[levels]).count,
    )
  }
}

pub proof fn position_of_number(box: PerAxis<Window>, order: Order, at: Position) {
  require is_inside(box, at)
  claim 0 <= number(box, order, at, 4) < cells_from(box, order, 0)
  claim every axis: Axis {
    position(box, order, number(box, order, at, 4), axis) == at.along(axis)
  }

  drops_axes(box, order, at, 0)
  prove every axis: Axis {
    position(box, order, number(box, order, at, 4), axis) == at.along(axis)
  } by {
    spec level = level_of(order, axis)
    drops_axes(box, order, at, level + 1)
    index_splits(number(box, order, at, level), at.along(axis), box.along(axis).count)
  }
}

pub spec fn moved(at: Position, axis: Axis, to: Int) -> Position {
  opaque

  require 0 <= to <= Int.max_value()
  claim every other: Axis {
    result.along(other) == if other == axis { to } else { at.along(other) }
  }

  match axis {
    :time => Position { ..at, time: to }
    :depth => Position { ..at, depth: to }
    :latitude => Position { ..at, latitude: to }
    :longitude => Position { ..at, longitude: to }
  }
}

pub spec fn bytes_along(
  box: PerAxis<Window>,
  order: Order,
  at: Position,
  cell_size: Int,
  axis: Axis,
) -> Int {
  opaque

  at.along(axis) * (pitch(box, order, axis) * cell_size)
}

// A cell's offset is the sum of the pitches that lead to it, in whatever order they're taken.
pub proof fn sum_of_pitches(
  box: PerAxis<Window>,
  order: Order,
  at: Position,
  size: Int,
  taken: Order,
) {
  claim number(box, order, at, 4) * size
    == bytes_along(box, order, at, size, taken[0])
      + bytes_along(box, order, at, size, taken[1])
      + bytes_along(box, order, at, size, taken[2])
      + bytes_along(box, order, at, size, taken[3])

  prove every level in 0..4 {
    bytes_along(box, order, at, size, order[level])
      == number(box, order, at, level + 1) * cells_from(box, order, level + 1) * size
        - number(box, order, at, level) * cells_from(box, order, level) * size
  }

  prove number(box, order, at, 4) * size
    == bytes_along(box, order, at, size, order[0])
      + bytes_along(box, order, at, size, order[1])
      + bytes_along(box, order, at, size, order[2])
      + bytes_along(box, order, at, size, order[3])
  prove number(box, order, at, 4) * size
    == bytes_along(box, order, at, size, :time)
      + bytes_along(box, order, at, size, :depth)
      + bytes_along(box, order, at, size, :latitude)
      + bytes_along(box, order, at, size, :longitude)
}

// A position can also be found from what's left of the cell's number after the slower axes.
pub proof fn next_position(box: PerAxis<Window>, order: Order, cell: Int, level: Int) {
  require cell >= 0, 0 <= level < 4

  spec outer = cells_from(box, order, level)
  spec inner = cells_from(box, order, level + 1)
  spec count = box.along(order[level]).count
  claim level_of(order, order[level]) == level
  claim outer / count == inner
  claim cell % outer / inner == position(box, order, cell, order[level])
  claim cell % outer % inner == cell % inner

  spec offset = cell / inner % count
  mul_monotonic(offset + 1, count, inner)
  division_is_unique(cell, outer, cell / inner / count, offset * inner + cell % inner)
}

pub proof fn starts_a_row(box: PerAxis<Window>, order: Order, cell: Int, level: Int) {
  require cell >= 0, 0 <= level <= 4, cell % cells_from(box, order, level) == 0
  decreases 4 - level
  claim every i in level..4 { position(box, order, cell, order[i]) == 0 }

  if level < 4 {
    next_position(box, order, cell, level)
    starts_a_row(box, order, cell, level + 1)
  }
}

pub spec fn added(a: Position, b: Position) -> Position {
  opaque

  require every axis: Axis { 0 <= a.along(axis) + b.along(axis) <= Int.max_value() }
  claim every axis: Axis { result.along(axis) == a.along(axis) + b.along(axis) }

  Position {
    time: a.time + b.time,
    depth: a.depth + b.depth,
    latitude: a.latitude + b.latitude,
    longitude: a.longitude + b.longitude,
  }
}

pub spec fn points_of(box: PerAxis<Window>, order: Order, cell: Int) -> PerAxis<Int> {
  opaque

  require cell >= 0
  claim every axis: Axis { result.along(axis) == point(box, order, cell, axis) }

  PerAxis {
    time: point(box, order, cell, :time),
    depth: point(box, order, cell, :depth),
    latitude: point(box, order, cell, :latitude),
    longitude: point(box, order, cell, :longitude),
  }
}

pub proof fn shares_a_cell(layout: Layout, box: PerAxis<Window>, order: Order, to: Int) {
  require to >= 0, holds(layout, box, order, to)

  spec cell = points_of(box, order, to / layout.cell.size())
  claim layouts.has_cell(layout.box(), cell) and layouts.has_cell(box, cell)

  prove every axis: Axis {
    layout.extents.along(axis).arc.has(cell.along(axis)) and box.along(axis).has(cell.along(axis))
  }
}

pub proof fn holds_nothing(layout: Layout, box: PerAxis<Window>, order: Order) {
  require not layouts.share_a_cell(layout.box(), box)
  claim every to in 0..cells_from(box, order, 0) * layout.cell.size() {
    not holds(layout, box, order, to)
  } by {
    if holds(layout, box, order, to) { shares_a_cell(layout, box, order, to) }
  }
}

proof fn same_position_is_same_cell(box: PerAxis<Window>, order: Order, a: Int, b: Int) {
  require 0 <= a < cells_from(box, order, 0), 0 <= b < cells_from(box, order, 0)
  require every axis: Axis {
    position(box, order, a, axis) == position(box, order, b, axis)
  }

  claim a == b

  number_of_position(box, order, a, 4)
  number_of_position(box, order, b, 4)
}
