// Why a block is a stretch of its slice, and why what's true of its bytes is true of the slice's.
part of assembly

// Along the first `levels` axes, the block begins at the box's cell number `cell`, and along the
// first `thin` of them it has only that point. Along the others it's the whole box.
spec fn is_narrowed(
  block: PerAxis<Window>,
  box: PerAxis<Window>,
  order: Order,
  cell: Int,
  thin: Int,
  levels: Int,
) -> Bool {
  require cell >= 0

  every axis: Axis {
    (inner, outer) = (block.along(axis), box.along(axis))
    offset = offsets.position(box, order, cell, axis)
    if offsets.level_of(order, axis) >= levels {
      inner == outer
    } else {
      offset + inner.count <= outer.count
        and (every i in 0..inner.count { inner.index(i) == outer.index(offset + i) })
        and (offsets.level_of(order, axis) >= thin or inner.count == 1)
    }
  }
}

proof fn narrowed_is_stretch(
  block: PerAxis<Window>,
  box: PerAxis<Window>,
  order: Order,
  first: Int,
  level: Int,
) {
  require 0 <= first < cells_from(box, order, 0), 0 <= level < 4
  require is_narrowed(block, box, order, first, level, level + 1)
  require first % cells_from(box, order, level + 1) == 0
  claim cells_from(block, order, 0)
    == block.along(order[level]).count * cells_from(box, order, level + 1)
  claim is_stretch_of(block, box, order, first)

  prove cells_from(block, order, level + 1) == cells_from(box, order, level + 1)
  prove every i in 0..level + 1 { cells_from(block, order, i) == cells_from(block, order, 0) }

  offsets.starts_a_row(box, order, first, level + 1)
  narrowed_cell(block, box, order, first, level, cells_from(block, order, 0) - 1)
  prove every cell in 0..cells_from(block, order, 0) {
    every axis: Axis {
      offsets.point(block, order, cell, axis) == offsets.point(box, order, first + cell, axis)
    }
  } by {
    narrowed_cell(block, box, order, first, level, cell)
  }
}

// A cell's position in the box is the block's own, plus the cell's position in the block.
proof fn narrowed_cell(
  block: PerAxis<Window>,
  box: PerAxis<Window>,
  order: Order,
  first: Int,
  level: Int,
  cell: Int,
) {
  require 0 <= first < cells_from(box, order, 0),
    0 <= level < 4,
    0 <= cell < cells_from(block, order, 0)
  require is_narrowed(block, box, order, first, level, level + 1)
  require every i in level + 1..4 { offsets.position(box, order, first, order[i]) == 0 }
  claim first + cell < cells_from(box, order, 0)
  claim every axis: Axis {
    offsets.point(block, order, cell, axis) == offsets.point(box, order, first + cell, axis)
  }

  spec corner = offsets.position_of(box, order, first)
  spec inner = offsets.position_of(block, order, cell)
  spec outer = offsets.added(corner, inner)

  // A position in the block, moved by the block's corner, is the same grid point in the box.
  prove every axis: Axis {
    0 <= outer.along(axis) < box.along(axis).count
      and block.along(axis).index(inner.along(axis)) == box.along(axis).index(outer.along(axis))
  }

  prove every i in 0..level + 1 { offsets.number(block, order, inner, i) == 0 }
  prove every i in 0..5 {
    offsets.number(box, order, outer, i)
      == offsets.number(box, order, corner, i) + offsets.number(block, order, inner, i)
  }

  offsets.number_of_position(box, order, first, 4)
  offsets.number_of_position(block, order, cell, 4)
  offsets.position_of_number(box, order, outer)
}

// `cells` begins the run. Each of its bytes is now in its place, and nothing else has changed.
spec fn has_scattered(cells: [u8], run: Run, cell_size: Int, was: [u8], now: [u8]) -> Bool {
  now.size == was.size and every to in 0..now.size {
    (now[to] == was[to]
        and every from in run.at..run.at + cells.size { not run.moves(cell_size, from, to) })
      or any from in run.at..run.at + cells.size {
        run.moves(cell_size, from, to) and now[to] == cells[from - run.at]
      }
  }
}

// Restates what `reads.runs` claims, for one byte of the block.
proof fn runs_lead_to(layout: Layout, block: PerAxis<Window>, order: Order, runs: [Run], to: Int) {
  require every pair: Pair {
    is_same_byte(layout, pair.from, block, order, pair.to)
      == any run in runs { run.moves(layout.cell.size(), pair.from, pair.to) }
  }

  claim every run in runs {
    every from in run.at..run.at + run.size {
      if run.moves(layout.cell.size(), from, to) {
        from < offsets.bytes_in(layout) and is_same_byte(layout, from, block, order, to)
      }
    }
  }

  claim every from in 0..offsets.bytes_in(layout) {
    if is_same_byte(layout, from, block, order, to) {
      any run in runs { run.fills(layout.cell.size(), to) }
    }
  }
}

// A byte of a block has the same origin, and the same byte of the fill, as it does in the slice.
proof fn stretch_has_same_bytes(slice: Slice, block: PerAxis<Window>, first: Int, to: Int) {
  spec size = slice.grid.cell.size()

  require is_stretch_of(block, slice.box, slice.order, first),
    0 <= to < cells_from(block, slice.order, 0) * size

  claim (first * size + to) % size == to % size
  claim every source in slice.sources {
    every from in 0..offsets.bytes_in(source.file.layout) {
      is_same_byte(source.file.layout, from, block, slice.order, to)
        == is_same_byte(source.file.layout, from, slice.box, slice.order, first * size + to)
    }
  }

  division_is_unique(first * size + to, size, first + to / size, to % size)
  quotient_bound(to, size, cells_from(block, slice.order, 0))
  quotient_bound(first * size + to, size, cells_from(slice.box, slice.order, 0))
  prove every source in slice.sources { source.file.layout.cell.size() == size }
  prove every axis: Axis {
    offsets.point(block, slice.order, to / size, axis)
      == offsets.point(slice.box, slice.order, (first * size + to) / size, axis)
  }
}

proof fn repeats_its_bytes(fill: [u8], count: Int) {
  require fill.size >= 1, count >= 0
  claim fill.repeat(count).size == count * fill.size
  claim every i in 0..count * fill.size { fill.repeat(count)[i] == fill[i % fill.size] }

  if count > 0 { repeats_its_bytes(fill, count - 1) }
}

proof fn reads_stay_near(
  layout: Layout,
  block: PerAxis<Window>,
  order: Order,
  runs: [Run],
  merging: Merging,
) {
  spec size = layout.cell.size()

  require reads.are_rising(runs)
  require every pair: Pair {
    is_same_byte(layout, pair.from, block, order, pair.to)
      == any run in runs { run.moves(size, pair.from, pair.to) }
  }

  claim every run in runs {
    every from in run.at - merging.max_gap..run.at + run.size {
      any to in 0..cells_from(block, order, 0) * size {
        is_near(layout, from, merging, block, order, to)
      }
    }
  } by {
    spec past = max(from - run.at, 0)
    spec pair = Pair { from: run.at + past, to: run.to + past / size * run.step + past % size }
    prove run.moves(size, pair.from, pair.to)
  }
}

// What may be read for a block may be read for any range of cells that has the block in it.
proof fn stretch_is_needed(
  slice: Slice,
  block: PerAxis<Window>,
  first: Int,
  merging: Merging,
  low: Int,
  high: Int,
) {
  spec size = slice.grid.cell.size()
  spec count = cells_from(block, slice.order, 0)

  require is_stretch_of(block, slice.box, slice.order, first), low <= first <= high - count

  claim every to in 0..count * size {
    every source in slice.sources {
      every from in 0..1 << 64 {
        if is_near(source.file.layout, from, merging, block, slice.order, to) {
          is_needed(source.file.layout, from, merging, slice, low, high)
        }
      }
    }
  } by {
    stretch_has_same_bytes(slice, block, first, to)
    prove is_near(source.file.layout, from, merging, slice.box, slice.order, first * size + to)
  }
}
