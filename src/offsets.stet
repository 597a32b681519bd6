// What an offset in a file or a slice means. These are the terms that the claims about bytes are
// written in. None of it runs, and it shares no arithmetic with the code that it judges.
part proofs/offsets

import ./arcs { Window }
import ./axes { Axis, PerAxis }
import ./layouts { Layout, Order }

// How far a cell is from an array's first one, along each axis.
pub type Position = PerAxis<Int>

// The number of cells that the axes from `order[level]` on span between them.
pub spec fn cells_from(box: PerAxis<Window>, order: Order, level: Int) -> Int {
  require 0 <= level <= 4
  decreases 4 - level
  claim result >= 1

  if level == 4 {
    1
  } else {
    box.along(order[level]).count * cells_from(box, order, level + 1)
  }
}

pub spec fn level_of(order: Order, axis: Axis) -> Int {
  opaque

  claim 0 <= result < 4
  claim every level in 0..4 { (order[level] == axis) == (level == result) }

  order.find(axis) else 4
}

// An axis's pitch is how far apart two neighboring cells are stored. This one is in cells.
pub spec fn pitch(box: PerAxis<Window>, order: Order, axis: Axis) -> Int {
  cells_from(box, order, level_of(order, axis) + 1)
}

// How far along an axis cell number `cell` is, in an array that's stored in `order`.
pub spec fn position(box: PerAxis<Window>, order: Order, cell: Int, axis: Axis) -> Int {
  opaque

  require cell >= 0
  claim 0 <= result < box.along(axis).count

  cell / pitch(box, order, axis) % box.along(axis).count
}

// The index of that cell's point on the grid's axis.
pub spec fn point(box: PerAxis<Window>, order: Order, cell: Int, axis: Axis) -> Int {
  require cell >= 0

  box.along(axis).index(position(box, order, cell, axis))
}

pub spec fn bytes_in(layout: Layout) -> Int {
  cells_from(layout.box(), layout.order, 0) * layout.cell.size()
}

// Whether byte `from` of a file and byte `to` of a box are the same byte of the same grid point.
pub spec fn is_same_byte(
  layout: Layout,
  from: Int,
  box: PerAxis<Window>,
  order: Order,
  to: Int,
) -> Bool {
  opaque

  size = layout.cell.size()
  0 <= from < bytes_in(layout)
    and 0 <= to < cells_from(box, order, 0) * size
    and from % size == to % size
    and every axis: Axis {
      layout.extents.along(axis).index(position(layout.box(), layout.order, from / size, axis))
        == point(box, order, to / size, axis)
    }
}

// Whether a file has the grid point that byte `to` of a box belongs to.
pub spec fn holds(layout: Layout, box: PerAxis<Window>, order: Order, to: Int) -> Bool {
  any from in 0..bytes_in(layout) { is_same_byte(layout, from, box, order, to) }
}

// Any two offsets, for a claim to range over. A plain Int would stop at 64 bits.
pub spec data Pair { from: Int, to: Int }

// A byte of a box can come from only one offset of a file, and from two files only if they overlap.
// So what it has to be is settled by its offset, and not by the range that it's sent in.
pub proof fn has_one_origin(
  a: Layout,
  b: Layout,
  from_a: Int,
  from_b: Int,
  box: PerAxis<Window>,
  order: Order,
  to: Int,
) {
  require a.cell == b.cell
  require is_same_byte(a, from_a, box, order, to), is_same_byte(b, from_b, box, order, to)
  claim layouts.share_a_cell(a.box(), b.box())
  claim if a == b { from_a == from_b }

  shares_a_cell(a, box, order, to)
  if a == b {
    spec size = a.cell.size()
    quotient_bound(from_a, size, cells_from(a.box(), a.order, 0))
    quotient_bound(from_b, size, cells_from(a.box(), a.order, 0))
    same_position_is_same_cell(a.box(), a.order, from_a / size, from_b / size)
  }
}
