// Why `runs` is right. Each leg is shown to reach just the points that are shared along its axis,
// and then four legs in a row to reach just the cells that are shared.
part of reads

// The bytes that the whole axis spans in the file.
spec fn Leg.length(self) -> Int { @extent.arc.count * @in_file }

spec fn Leg.goes(self, start: Corner, position: Int, offset: Int, at: Int, to: Int) -> Bool {
  @extent.shares(@window, position, offset)
    and at == start.at + position * @in_file
    and to == start.to + offset * @in_block
}

spec fn Leg.reaches(self, starts: [Corner], at: Int, to: Int) -> Bool {
  opaque
  any start in starts {
    any position: Int {
      any offset: Int { @goes(start, position, offset, at, to) }
    }
  }
}

// On the last leg, `in_file` is the size of a cell.
spec fn Leg.reaches_byte(self, starts: [Corner], from: Int, to: Int) -> Bool {
  opaque
  any byte in 0..@in_file { @reaches(starts, from - byte, to - byte) }
}

// Where the next span begins, or the axis's end if they're all done.
spec fn Leg.next_position(self, spans: [Span], done: Int) -> Int {
  if 0 <= done < spans.size { spans[done].position } else { @extent.arc.count }
}

spec fn Leg.shares_none(self, low: Int, high: Int) -> Bool {
  low <= high and every position in low..high {
    every offset: Int { not @extent.shares(@window, position, offset) }
  }
}

// The span's points are shared, and none after them is, up to position `next`.
spec fn Leg.is_only_span(self, span: Span, next: Int) -> Bool {
  span.position >= 0
    and next <= @extent.arc.count
    and @shares_none(span.position + span.count, next)
    and every i in 0..span.count {
      @extent.shares(@window, span.position + i, span.offset + i * @extent.direction())
    }
}

spec fn are_spaced(corners: [Corner], size: Int) -> Bool {
  every j in 0..corners.size {
    every i in 0..j { corners[i].at + size <= corners[j].at }
  }
}

spec fn has_corner(corners: [Corner], at: Int, to: Int) -> Bool {
  any corner in corners { corner.at == at and corner.to == to }
}

// `found` is right for the starts before `row`, and for that one up to position `next`.
spec fn Leg.has_corners_before(
  self,
  found: [Corner],
  starts: [Corner],
  row: Int,
  next: Int,
) -> Bool {
  require 0 <= row <= starts.size

  are_spaced(found, @in_file)
    and (every corner in found {
      @reaches(starts, corner.at, corner.to)
        and (row == starts.size or corner.at + @in_file <= starts[row].at + next * @in_file)
    })
    and every i, start in starts {
      every position: Int {
        every offset: Int {
          if (i < row or (i == row and position < next))
              and @extent.shares(@window, position, offset) {
            has_corner(found, start.at + position * @in_file, start.to + offset * @in_block)
          }
        }
      }
    }
}

proof fn Leg.one_more_corner(
  self,
  found: [Corner],
  corner: Corner,
  starts: [Corner],
  row: Int,
  position: Int,
  offset: Int,
) {
  require @in_file >= 1, 0 <= row < starts.size, @has_corners_before(found, starts, row, position)
  require @goes(starts[row], position, offset, corner.at, corner.to)
  claim @has_corners_before(found + [corner], starts, row, position + 1)
}

// This is to runs what `has_corners_before` is to corners.
spec fn Leg.has_runs_before(self, found: [Run], starts: [Corner], row: Int, next: Int) -> Bool {
  require 0 <= row <= starts.size, @in_file >= 1

  are_rising(found)
    and (every run in found {
      @is_sound(run, starts)
        and (row == starts.size or run.at + run.size <= starts[row].at + next * @in_file)
    })
    and every i, start in starts {
      every position: Int {
        every offset: Int {
          if (i < row or (i == row and position < next))
              and @extent.shares(@window, position, offset) {
            any run in found {
              @moves_cell(run, start.at + position * @in_file, start.to + offset * @in_block)
            }
          }
        }
      }
    }
}

// The run has whole cells, and moves only bytes that it should.
spec fn Leg.is_sound(self, run: Run, starts: [Corner]) -> Bool {
  opaque

  require @in_file >= 1

  run.size % @in_file == 0 and every pair: Pair {
    if run.moves(@in_file, pair.from, pair.to) { @reaches_byte(starts, pair.from, pair.to) }
  }
}

spec fn Leg.moves_cell(self, run: Run, at: Int, to: Int) -> Bool {
  opaque

  every byte in 0..@in_file { run.moves(@in_file, at + byte, to + byte) }
}

proof fn Leg.one_more_run(
  self,
  found: [Run],
  run: Run,
  starts: [Corner],
  row: Int,
  span: Span,
  next: Int,
) {
  require @in_file >= 1,
    0 <= row < starts.size,
    @has_runs_before(found, starts, row, span.position),
    @is_only_span(span, next)
  require run.at == starts[row].at + span.position * @in_file, run.size == span.count * @in_file
  require run.to == starts[row].to + span.offset * @in_block,
    run.step == @extent.direction() * @in_block
  claim @has_runs_before(found + [run], starts, row, next)

  spec start = starts[row]
  prove every pair: Pair {
    if run.moves(@in_file, pair.from, pair.to) { @reaches_byte(starts, pair.from, pair.to) }
  } by {
    spec i = (pair.from - run.at) / @in_file
    spec byte = (pair.from - run.at) % @in_file
    prove @goes(
      start,
      span.position + i,
      span.offset + i * @extent.direction(),
      pair.from - byte,
      pair.to - byte,
    )
  }

  prove every position in span.position..next {
    every offset: Int {
      if @extent.shares(@window, position, offset) {
        @moves_cell(run, start.at + position * @in_file, start.to + offset * @in_block)
      }
    }
  } by {
    spec i = position - span.position
    prove @extent.shares(@window, span.position + i, span.offset + i * @extent.direction())
    prove offset == span.offset + i * @extent.direction()
    prove every byte in 0..@in_file {
      run.moves(
        @in_file,
        start.at + position * @in_file + byte,
        start.to + offset * @in_block + byte,
      )
    } by {
      index_splits(i, byte, @in_file)
    }
  }
}

spec fn are_legs(legs: PerAxis<Leg>, layout: Layout, block: PerAxis<Window>, order: Order) -> Bool {
  every axis: Axis {
    leg = legs.along(axis)
    leg.extent == layout.extents.along(axis)
      and leg.window == block.along(axis)
      and leg.in_file == offsets.pitch(layout.box(), layout.order, axis) * layout.cell.size()
      and leg.in_block == offsets.pitch(block, order, axis) * layout.cell.size()
  }
}

proof fn leg_length(
  legs: PerAxis<Leg>,
  layout: Layout,
  block: PerAxis<Window>,
  order: Order,
  level: Int,
) {
  require are_legs(legs, layout, block, order), 0 <= level < 4

  spec leg = legs.along(layout.order[level])
  claim leg.length() == cells_from(layout.box(), layout.order, level) * layout.cell.size()
  claim leg.in_file == cells_from(layout.box(), layout.order, level + 1) * layout.cell.size()
  claim leg.in_file >= 1

  prove layout.box().along(layout.order[level]) == leg.extent.arc.whole()
}

// Where one cell is in the file and in the block.
spec data Positions { in_file: Position, in_block: Position }

// Whether a cell's positions are the same points along the first `levels` axes, and those axes'
// pitches lead to these offsets.
spec fn leads_to(
  legs: PerAxis<Leg>,
  order: Order,
  levels: Int,
  cell: Positions,
  at: Int,
  to: Int,
) -> Bool {
  require 0 <= levels <= 4

  if levels == 0 { return at == 0 and to == 0 }
  axis = order[levels - 1]
  (leg, position, offset) = (legs.along(axis), cell.in_file.along(axis), cell.in_block.along(axis))
  leg.extent.shares(leg.window, position, offset)
    and leads_to(
      legs,
      order,
      levels - 1,
      cell,
      at - position * leg.in_file,
      to - offset * leg.in_block,
    )
}

spec fn is_corner(legs: PerAxis<Leg>, order: Order, levels: Int, at: Int, to: Int) -> Bool {
  opaque

  require 0 <= levels <= 4

  any cell: Positions { leads_to(legs, order, levels, cell, at, to) }
}

spec fn are_corners(corners: [Corner], legs: PerAxis<Leg>, order: Order, levels: Int) -> Bool {
  require 0 <= levels <= 4

  (every corner in corners { is_corner(legs, order, levels, corner.at, corner.to) })
    and every pair: Pair {
      if is_corner(legs, order, levels, pair.from, pair.to) {
        has_corner(corners, pair.from, pair.to)
      }
    }
}

proof fn first_corner(legs: PerAxis<Leg>, order: Order, corners: [Corner]) {
  require corners == [Corner { at: 0, to: 0 }]
  claim are_corners(corners, legs, order, 0)
}

proof fn later_axes_are_free(
  legs: PerAxis<Leg>,
  order: Order,
  levels: Int,
  a: Positions,
  b: Positions,
  at: Int,
  to: Int,
) {
  require 0 <= levels <= 4, leads_to(legs, order, levels, a, at, to)
  require every level in 0..levels {
    a.in_file.along(order[level]) == b.in_file.along(order[level])
      and a.in_block.along(order[level]) == b.in_block.along(order[level])
  }

  claim leads_to(legs, order, levels, b, at, to)

  if levels > 0 {
    spec axis = order[levels - 1]
    later_axes_are_free(
      legs,
      order,
      levels - 1,
      a,
      b,
      at - a.in_file.along(axis) * legs.along(axis).in_file,
      to - a.in_block.along(axis) * legs.along(axis).in_block,
    )
  }
}

proof fn next_corner(
  legs: PerAxis<Leg>,
  order: Order,
  level: Int,
  corners: [Corner],
  at: Int,
  to: Int,
) {
  require 0 <= level < 4, are_corners(corners, legs, order, level)

  spec axis = order[level]
  spec leg = legs.along(axis)
  claim leg.reaches(corners, at, to) == is_corner(legs, order, level + 1, at, to)

  prove every start in corners {
    every position: Int {
      every offset: Int {
        every cell: Positions {
          if leg.goes(start, position, offset, at, to)
              and leads_to(legs, order, level, cell, start.at, start.to) {
            is_corner(legs, order, level + 1, at, to)
          }
        }
      }
    }
  } by {
    spec next = Positions {
      in_file: offsets.moved(cell.in_file, axis, position),
      in_block: offsets.moved(cell.in_block, axis, offset),
    }

    prove offsets.level_of(order, axis) == level
    later_axes_are_free(legs, order, level, cell, next, start.at, start.to)
  }
}

proof fn next_corners(legs: PerAxis<Leg>, order: Order, level: Int, corners: [Corner]) {
  require 0 <= level < 4, are_corners(corners, legs, order, level)
  claim every pair: Pair {
    legs.along(order[level]).reaches(corners, pair.from, pair.to)
      == is_corner(legs, order, level + 1, pair.from, pair.to)
  } by {
    next_corner(legs, order, level, corners, pair.from, pair.to)
  }
}

// All four legs lead to the cell's own offsets.
proof fn whole_path(
  legs: PerAxis<Leg>,
  layout: Layout,
  block: PerAxis<Window>,
  order: Order,
  cell: Positions,
  at: Int,
  to: Int,
) {
  require are_legs(legs, layout, block, order)
  claim leads_to(legs, layout.order, 4, cell, at, to)
    == ((every axis: Axis {
      layout.extents.along(axis)
        .shares(block.along(axis), cell.in_file.along(axis), cell.in_block.along(axis))
    })
      and at == offsets.number(layout.box(), layout.order, cell.in_file, 4) * layout.cell.size()
      and to == offsets.number(block, order, cell.in_block, 4) * layout.cell.size())

  offsets.sum_of_pitches(layout.box(), layout.order, cell.in_file, layout.cell.size(), layout.order)
  offsets.sum_of_pitches(block, order, cell.in_block, layout.cell.size(), layout.order)
  prove every axis: Axis { layout.order[offsets.level_of(layout.order, axis)] == axis }
  prove every axis: Axis {
    offsets.bytes_along(block, order, cell.in_block, layout.cell.size(), axis)
        == cell.in_block.along(axis) * legs.along(axis).in_block
      and offsets.bytes_along(layout.box(), layout.order, cell.in_file, layout.cell.size(), axis)
        == cell.in_file.along(axis) * legs.along(axis).in_file
  }

  unfold leads_to(legs, layout.order, 4, cell, at, to) 5
}

proof fn last_corner(
  legs: PerAxis<Leg>,
  layout: Layout,
  block: PerAxis<Window>,
  order: Order,
  from: Int,
  to: Int,
  byte: Int,
) {
  require are_legs(legs, layout, block, order), 0 <= byte < layout.cell.size()

  spec size = layout.cell.size()
  spec is_shared = is_same_byte(layout, from, block, order, to) and from % size == byte
  claim is_shared == is_corner(legs, layout.order, 4, from - byte, to - byte)

  if is_shared {
    spec cell = Positions {
      in_file: offsets.position_of(layout.box(), layout.order, from / size),
      in_block: offsets.position_of(block, order, to / size),
    }

    offsets.number_of_position(layout.box(), layout.order, from / size, 4)
    offsets.number_of_position(block, order, to / size, 4)
    whole_path(legs, layout, block, order, cell, from - byte, to - byte)
    prove leads_to(legs, layout.order, 4, cell, from - byte, to - byte)
  }

  prove every cell: Positions {
    if leads_to(legs, layout.order, 4, cell, from - byte, to - byte) { is_shared }
  } by {
    whole_path(legs, layout, block, order, cell, from - byte, to - byte)
    offsets.position_of_number(layout.box(), layout.order, cell.in_file)
    offsets.position_of_number(block, order, cell.in_block)
    index_splits(offsets.number(layout.box(), layout.order, cell.in_file, 4), byte, size)
    index_splits(offsets.number(block, order, cell.in_block, 4), byte, size)
  }
}

proof fn last_corners(
  legs: PerAxis<Leg>,
  layout: Layout,
  block: PerAxis<Window>,
  order: Order,
  corners: [Corner],
) {
  require are_legs(legs, layout, block, order), are_corners(corners, legs, layout.order, 3)

  spec leg = legs.along(layout.order[3])
  claim every pair: Pair {
    is_same_byte(layout, pair.from, block, order, pair.to)
      == leg.reaches_byte(corners, pair.from, pair.to)
  } by {
    prove leg.in_file == layout.cell.size()
    prove every byte in 0..leg.in_file {
      leg.reaches(corners, pair.from - byte, pair.to - byte)
        == (is_same_byte(layout, pair.from, block, order, pair.to)
          and pair.from % leg.in_file == byte)
    } by {
      next_corner(legs, layout.order, 3, corners, pair.from - byte, pair.to - byte)
      last_corner(legs, layout, block, order, pair.from, pair.to, byte)
    }

    prove if is_same_byte(layout, pair.from, block, order, pair.to) {
      leg.reaches(corners, pair.from - pair.from % leg.in_file, pair.to - pair.from % leg.in_file)
    }
  }
}
