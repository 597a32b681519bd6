// Makes a slice's bytes from its files. It works on one block at a time, so its memory doesn't grow
// with the slice, and a download can begin anywhere.
part proofs/assembly

import ./arcs { Window }
import ./axes { Axis, PerAxis }
import ./layouts { Layout, Order }
import ./offsets { Pair, cells_from, is_same_byte }
import ./reads { Merging, Run }
import ./slices { Slice, Source }

pub data Tuning {
  // Planning a block takes memory for each cell, so blocks are limited both ways.
  max_block_cells: Int = 1 << 17,
  max_block_bytes: Int = 1 << 20,
  // Disks are read a page at a time, so a gap of up to a page saves nothing by being skipped.
  merging: Merging = Merging { max_gap: 4096, max_size: 1 << 20 },
}

// Passes `add` the slice's bytes from `first` up to but not including `end`. `read_at` has to fill
// its buffer from that offset of a source.
pub fn send<E>(
  slice: Slice,
  first: Int,
  end: Int,
  tuning: Tuning,
  read_at: fn(Source, Int, edit [u8]) fails E,
  add: fn([u8]) fails E,
) fails E {
  require 0 <= first <= end <= slice.size()

  // It sends the range from start to end, with nothing skipped or repeated.
  claim before send_part(at, bytes, _) { has_sent_up_to(first, at) and at + bytes.size <= end }
  claim if succeeds { has_sent_up_to(first, end) }

  // Each byte is right for its offset in the slice, whatever the range is.
  claim before send_part(at, bytes, _) {
    every i in 0..bytes.size { is_right(slice, slice.box, at + i, bytes[i]) }
  }

  // It reads only the cells that the range touches, and the short gaps that lead up to them.
  claim before read_part(source, at, into, _) {
    size = slice.grid.cell.size()
    every from in at..at + into.size {
      is_needed(source.file.layout, from, tuning.merging, slice, first / size, end.ceil_div(size))
    }
  }

  cell_size = slice.grid.cell.size()
  max_cells = min(tuning.max_block_cells, tuning.max_block_bytes / cell_size)
  end_cell = end.ceil_div(cell_size)
  prove end_cell <= cells_from(slice.box, slice.order, 0)
  var cell = first / cell_size, next = first, buffer = List<u8>()
  while cell < end_cell {
    invariant has_sent_up_to(first, next)
    invariant next == min(max(first, cell * cell_size), end)

    block = block_at(slice.box, slice.order, cell, min(max_cells, end_cell - cell))
    proof offsets.counts_every_cell(block, slice.order)
    prove cell * cell_size < end
    proof stretch_is_needed(slice, block, cell, tuning.merging, first / cell_size, end_cell)
    bytes = assemble(slice, block, tuning.merging, edit buffer, read_at)

    start = cell * cell_size
    prove every to in 0..bytes.size { is_right(slice, slice.box, start + to, bytes[to]) } by {
      stretch_has_same_bytes(slice, block, cell, to)
      prove is_right(slice, block, to, bytes[to])
    }

    // A range may begin or end inside a cell.
    next = send_part(next, bytes[next - start..min(end - start, bytes.size)], add)
    cell += arcs.cells_in(block)
  }
}

// The byte at offset `to` of a box was read from where a file stores that byte of that grid point,
// or else no file has the point, and it's the fill value's.
spec fn is_right(slice: Slice, box: PerAxis<Window>, to: Int, byte: u8) -> Bool {
  fill = slice.grid.cell.fill
  (any source in slice.sources { has_given(source, box, slice.order, to, byte) })
    or (fill.get(to % fill.size) == byte and none_holds(slice.sources, box, slice.order, to))
}

spec fn has_given(source: Source, box: PerAxis<Window>, order: Order, to: Int, byte: u8) -> Bool {
  any from in 0..offsets.bytes_in(source.file.layout) {
    is_same_byte(source.file.layout, from, box, order, to) and was_read(source, from, byte)
  }
}

spec fn none_holds(sources: [Source], box: PerAxis<Window>, order: Order, to: Int) -> Bool {
  every source in sources { not offsets.holds(source.file.layout, box, order, to) }
}

// Whether a file's byte may be read for the slice's cells from number `low` up to `high`.
spec fn is_needed(
  layout: Layout,
  from: Int,
  merging: Merging,
  slice: Slice,
  low: Int,
  high: Int,
) -> Bool {
  opaque

  size = slice.grid.cell.size()
  any to in low * size..high * size { is_near(layout, from, merging, slice.box, slice.order, to) }
}

// Whether byte `to` of a box is stored at offset `from`, or no more than the allowed gap after it.
spec fn is_near(
  layout: Layout,
  from: Int,
  merging: Merging,
  box: PerAxis<Window>,
  order: Order,
  to: Int,
) -> Bool {
  any stored in from..from + merging.max_gap + 1 { is_same_byte(layout, stored, box, order, to) }
}

// Returns all of a block's bytes.
fn assemble<E>(
  slice: Slice,
  block: PerAxis<Window>,
  merging: Merging,
  edit buffer: List<u8>,
  read_at: fn(Source, Int, edit [u8]) fails E,
) -> List<u8> fails E {
  claim before read_part(source, at, into, _) {
    at >= 0 and slice.sources.has(source) and every from in at..at + into.size {
      any to in 0..cells_from(block, slice.order, 0) * slice.grid.cell.size() {
        is_near(source.file.layout, from, merging, block, slice.order, to)
      }
    }
  }

  claim if succeeds {
    result.size == cells_from(block, slice.order, 0) * slice.grid.cell.size()
  }

  claim if succeeds {
    every to in 0..result.size { is_right(slice, block, to, result[to]) }
  }

  fill = slice.grid.cell.fill
  proof offsets.counts_every_cell(block, slice.order)
  var bytes = fill.repeat(arcs.cells_in(block))
  proof repeats_its_bytes(fill, cells_from(block, slice.order, 0))
  for done, source in slice.sources {
    invariant every to in 0..bytes.size {
      (any earlier in slice.sources { has_given(earlier, block, slice.order, to, bytes[to]) })
        or (bytes[to] == fill[to % fill.size]
          and none_holds(slice.sources[..done], block, slice.order, to))
    }

    if not source.file.layout.meets(block) {
      proof offsets.holds_nothing(source.file.layout, block, slice.order)
      continue
    }

    runs = reads.runs(source.file.layout, block, slice.order)
    proof reads_stay_near(source.file.layout, block, slice.order, runs, merging)
    spec was = bytes
    fetch(source, runs, merging, fill.size, edit buffer, edit bytes, read_at)
    prove every to in 0..bytes.size {
      has_given(source, block, slice.order, to, bytes[to])
        or (bytes[to] == was[to] and not offsets.holds(source.file.layout, block, slice.order, to))
    } by {
      runs_lead_to(source.file.layout, block, slice.order, runs, to)
    }
  }

  bytes
}

// Returns the largest box of up to `max_cells` whose cells are those of `box` from number `cell`
// on.
fn block_at(box: PerAxis<Window>, order: Order, cell: Int, max_cells: Int) -> PerAxis<Window> {
  proved require 0 <= cell < cells_from(box, order, 0)
  claim cells_from(result, order, 0) <= max_cells
  claim is_stretch_of(result, box, order, cell)

  // At each axis, `pitch` becomes the number of the box's cells from one point to the next.
  var block = box, pitch = arcs.cells_in(box), rest = cell
  for level, axis in order {
    invariant pitch == cells_from(box, order, level) and rest == cell % pitch
    invariant is_narrowed(block, box, order, cell, level, level)

    proof offsets.next_position(box, order, cell, level)
    window = box.along(axis)
    pitch /= window.count
    offset = rest / pitch
    rest %= pitch
    if rest == 0 and pitch <= max_cells {
      block.along(axis) = window.part(offset, min(window.count - offset, max_cells / pitch))
      proof narrowed_is_stretch(block, box, order, cell, level)
      return block
    }

    block.along(axis) = window.part(offset, 1)
  }

  panic("a step along the last axis is one cell, which always fits")
}

// The block's cells are the same grid points as the box's from number `first` on.
spec fn is_stretch_of(
  block: PerAxis<Window>,
  box: PerAxis<Window>,
  order: Order,
  first: Int,
) -> Bool {
  opaque

  0 <= first <= cells_from(box, order, 0) - cells_from(block, order, 0)
    and every cell in 0..cells_from(block, order, 0) {
      every axis: Axis {
        offsets.point(block, order, cell, axis) == offsets.point(box, order, first + cell, axis)
      }
    }
}

// Reads one file's runs, and puts their cells in the block.
fn fetch<E>(
  source: Source,
  runs: [Run],
  merging: Merging,
  cell_size: Int,
  edit buffer: List<u8>,
  edit block: [u8],
  read_at: fn(Source, Int, edit [u8]) fails E,
) fails E {
  proved require cell_size >= 1 and reads.are_rising(runs)
  proved require every run in runs { run.size % cell_size == 0 }
  claim if succeeds { has_fetched(source, runs, cell_size, old block, block) }
  claim before read_part(which, at, into, _) {
    which == source
      and at >= 0
      and every from in at..at + into.size { merging.may_read(runs, from) }
  }

  var done = 0
  while done < runs.size {
    count = merging.count(runs[done..])
    (start, end) = (runs[done].at, runs[done + count - 1].end())
    buffer.grow_to(end - start, 0)
    read_part(source, start, edit buffer[..end - start], read_at)

    // The buffer is reused, but all of this part of it is new.
    prove every from in start..end { was_read(source, from, buffer[from - start]) }
    for i, run in runs[done..done + count] {
      invariant has_fetched(source, runs[..done + i], cell_size, old block, block)

      scatter(buffer[run.at - start..run.end() - start], run, cell_size, edit block)
    }

    done += count
  }
}

// Wherever the runs lead, the block now has a byte that was read for that place. The rest of it is
// as it was.
spec fn has_fetched(source: Source, runs: [Run], cell_size: Int, was: [u8], now: [u8]) -> Bool {
  now.size == was.size and every to in 0..now.size {
    (now[to] == was[to] and every run in runs { not run.fills(cell_size, to) }) or any run in runs {
      any from in run.at..run.at + run.size {
        run.moves(cell_size, from, to) and was_read(source, from, now[to])
      }
    }
  }
}

fn scatter(cells: [u8], run: Run, cell_size: Int, edit block: [u8]) {
  proved require cell_size >= 1 and cells.size == run.size and run.size % cell_size == 0
  claim has_scattered(cells, run, cell_size, old block, block)

  if run.step == cell_size { return block[run.to..run.to + cells.size].copy_from(cells) }
  for i in 0..cells.size / cell_size {
    invariant has_scattered(cells[..i * cell_size], run, cell_size, old block, block)

    to = run.to + i * run.step
    block[to..to + cell_size].copy_from(cells[i * cell_size..(i + 1) * cell_size])
  }
}

// A claim can't name a parameter's calls, so every read goes through here.
fn read_part<E>(
  source: Source,
  at: Int,
  edit into: [u8],
  read_at: fn(Source, Int, edit [u8]) fails E,
) fails E {
  read_at(source, at, edit into)
}

// Whether a read has found this byte at offset `from` of a source.
spec fn was_read(source: Source, from: Int, byte: u8) -> Bool {
  any read_part(which, at, bytes, _) returned _ { which == source and bytes.get(from - at) == byte }
}

// All that's sent goes through here, for the same reason. Returns the offset that comes next.
fn send_part<E>(at: Int, bytes: [u8], add: fn([u8]) fails E) -> Int fails E {
  claim if succeeds { result == at + bytes.size }

  add(bytes)
  at + bytes.size
}

spec fn has_sent_up_to(first: Int, next: Int) -> Bool {
  (not send_part called and next == first) or last send_part returned next
}
