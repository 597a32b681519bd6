// Works out which bytes of a file a block of cells needs, and in which reads to fetch them.
part proofs/reads

import ./arcs { Extent, Span, Window }
import ./axes { Axis, PerAxis, per_axis }
import ./layouts { Layout, Order }
import ./offsets { Pair, Position, cells_from, is_same_byte }

// Cells that are neighbors in the file: `size` bytes from offset `at`. The first goes to offset
// `to` in the block, and each of the others `step` bytes further, which may be backward.
pub data Run { at: Size, size: Size, to: Size, step: Int }

pub fn Run.end(self) -> Int { @at + @size }

// Whether the run takes byte `from` of the file to byte `to` of the block.
pub spec fn Run.moves(self, cell_size: Int, from: Int, to: Int) -> Bool {
  opaque

  cell_size >= 1
    and @at <= from < @at + @size
    and to == @to + (from - @at) / cell_size * @step + (from - @at) % cell_size
}

pub spec fn Run.fills(self, cell_size: Int, to: Int) -> Bool {
  any from in @at..@at + @size { @moves(cell_size, from, to) }
}

// No run is empty, and each one ends before any later one begins.
pub spec fn are_rising(found: [Run]) -> Bool {
  every j in 0..found.size {
    found[j].size > 0 and every i in 0..j { found[i].at + found[i].size <= found[j].at }
  }
}

// A cell's offset in the file and in the block, counting only the axes that have been passed.
data Corner { at: Size, to: Size }

// Returns the runs that hold all of a file's cells in `block`, in the file's order. The block is
// stored in `order`, with each axis rising.
pub fn runs(layout: Layout, block: PerAxis<Window>, order: Order) -> List<Run> {
  claim are_rising(result)
  claim every run in result { run.size % layout.cell.size() == 0 }

  // They take each byte that the file shares with the block to its place, and move no other.
  claim every pair: Pair {
    is_same_byte(layout, pair.from, block, order, pair.to)
      == any run in result { run.moves(layout.cell.size(), pair.from, pair.to) }
  }

  cell_size = layout.cell.size()
  in_file = byte_pitches(layout.box(), layout.order, cell_size)
  in_block = byte_pitches(block, order, cell_size)
  legs = per_axis(axis => Leg {
    extent: layout.extents.along(axis),
    window: block.along(axis),
    in_file: in_file.along(axis),
    in_block: in_block.along(axis),
  })

  var corners: List<Corner> = [Corner { at: 0, to: 0 }]
  proof first_corner(legs, layout.order, corners)
  for level in 0..3 {
    // There's a corner for each choice of shared points along the axes so far, and no other.
    invariant are_corners(corners, legs, layout.order, level)
    invariant are_spaced(corners, cells_from(layout.box(), layout.order, level) * cell_size)

    proof next_corners(legs, layout.order, level, corners)
    proof leg_length(legs, layout, block, order, level)
    corners = legs.along(layout.order[level]).corners(corners)
  }

  proof leg_length(legs, layout, block, order, 3)
  proof last_corners(legs, layout, block, order, corners)
  legs.along(layout.order[3]).runs(corners)
}

// One axis of a file and of a block, with its pitch in each, in bytes.
data Leg { extent: Extent, window: Window, in_file: Int, in_block: Int }

fn Leg.spans(self) -> List<Span> {
  claim @shares_none(0, @next_position(result, 0))
  claim every i in 0..result.size { @is_only_span(result[i], @next_position(result, i + 1)) }

  @extent.spans_in(@window)
}

// Goes from each of `starts` to each point that the file and the block share along this axis.
fn Leg.corners(self, starts: [Corner]) -> List<Corner> {
  proved require @in_file >= 1 and are_spaced(starts, @length())
  claim are_spaced(result, @in_file)
  claim every corner in result { @reaches(starts, corner.at, corner.to) }
  claim every pair: Pair {
    if @reaches(starts, pair.from, pair.to) { has_corner(result, pair.from, pair.to) }
  }

  spans = @spans()
  var found = List<Corner>()
  for row, start in starts {
    invariant @has_corners_before(found, starts, row, 0)

    for done, span in spans {
      invariant @has_corners_before(found, starts, row, @next_position(spans, done))

      for i in 0..span.count {
        invariant @has_corners_before(found, starts, row, span.position + i)

        spec earlier = found
        found.push(Corner {
          at: start.at + (span.position + i) * @in_file,
          to: start.to + (span.offset + i * @extent.direction()) * @in_block,
        })

        proof @one_more_corner(
          earlier,
          found[earlier.size],
          starts,
          row,
          span.position + i,
          span.offset + i * @extent.direction(),
        )
      }
    }
  }

  found
}

// Along the file's fastest axis, each span is a run.
fn Leg.runs(self, starts: [Corner]) -> List<Run> {
  proved require @in_file >= 1 and are_spaced(starts, @length())
  claim are_rising(result)
  claim every run in result { run.size % @in_file == 0 }
  claim every pair: Pair {
    @reaches_byte(starts, pair.from, pair.to)
      == any run in result { run.moves(@in_file, pair.from, pair.to) }
  }

  spans = @spans()
  var found = List<Run>()
  for row, start in starts {
    invariant @has_runs_before(found, starts, row, 0)

    for done, span in spans {
      invariant @has_runs_before(found, starts, row, @next_position(spans, done))

      spec earlier = found
      found.push(Run {
        at: start.at + span.position * @in_file,
        size: span.count * @in_file,
        to: start.to + span.offset * @in_block,
        step: @extent.direction() * @in_block,
      })

      proof @one_more_run(
        earlier,
        found[earlier.size],
        starts,
        row,
        span,
        @next_position(spans, done + 1),
      )
    }
  }

  found
}

// Each axis's pitch, which is how far apart two neighboring cells are stored, in bytes.
fn byte_pitches(box: PerAxis<Window>, order: Order, cell_size: Int) -> PerAxis<Int> {
  claim every level in 0..4 {
    result.along(order[level]) == cells_from(box, order, level + 1) * cell_size
  }

  var found = per_axis(_ => 0), pitch = cell_size
  for done, axis in reverse order {
    invariant pitch == cells_from(box, order, done) * cell_size

    prove offsets.level_of(order, axis) == done
    found.along(axis) = pitch
    pitch *= box.along(axis).count
  }

  found
}

// A read may pass over up to `max_gap` bytes between two runs. It doesn't take on a run that would
// make it longer than `max_size`.
pub data Merging { max_gap: Size, max_size: Size }

pub spec fn Merging.may_read(self, wanted: [Run], from: Int) -> Bool {
  any run in wanted { run.at - @max_gap <= from < run.at + run.size }
}

// Returns how many runs from the front to fetch in one read, which goes from the first one's start
// to the last one's end.
pub fn Merging.count(self, rest: [Run]) -> Int {
  require not rest.is_empty()
  proved require are_rising(rest)
  claim 1 <= result <= rest.size
  claim every run in rest[..result] { rest[0].at <= run.at and run.end() <= rest[result - 1].end() }
  claim every i in 1..result { 0 <= rest[i].at - rest[i - 1].end() <= @max_gap }
  claim every from in rest[0].at..rest[result - 1].end() { @may_read(rest, from) }
  claim result == 1 or rest[result - 1].end() - rest[0].at <= @max_size

  // It stops only where it has to.
  claim result == rest.size
    or rest[result].at - rest[result - 1].end() > @max_gap
    or rest[result].end() - rest[0].at > @max_size

  for i in 1..rest.size {
    if rest[i].at - rest[i - 1].end() > @max_gap or rest[i].end() - rest[0].at > @max_size {
      return i
    }
  }

  rest.size
}
