// Works out which bytes of a file a block of cells needs, and in which reads to fetch them.
import ./arcs { Arc }
import ./axes { PerAxis, per_axis }
import ./layouts { Layout, Order }

// Cells that are neighbors in the file: `size` bytes from offset `at`. The first goes to offset
// `to` in the block, and each of the others `step` bytes further, which may be backward.
pub data Run { at: Size, size: Size, to: Size, step: Int }

pub fn Run.end(self) -> Int { @at + @size }

// A cell's offset in the file and in the block, counting only the axes that have been passed.
data Corner { at: Size, to: Size }

// Returns the runs that hold all of a file's cells in `block`, in the file's order. The block is
// stored in `order`, with each axis rising.
pub fn runs(layout: Layout, block: PerAxis<Arc>, order: Order) -> List<Run> {
  cell_size = layout.cell.size()
  in_file = strides(layout.arcs(), layout.order, cell_size)
  in_block = strides(block, order, cell_size)

  var corners: List<Corner> = [Corner { at: 0, to: 0 }]
  for axis in layout.order[..3] {
    extent = layout.extents.along(axis)
    spans = extent.spans_in(block.along(axis))
    for corner in replace(edit corners, []) {
      for span in spans {
        for i in 0..span.count {
          corners.push(Corner {
            at: corner.at + (span.position + i) * in_file.along(axis),
            to: corner.to + (span.offset + i * extent.direction()) * in_block.along(axis),
          })
        }
      }
    }
  }

  fastest = layout.order[3]
  extent = layout.extents.along(fastest)
  spans = extent.spans_in(block.along(fastest))
  var found = List<Run>()
  for corner in corners {
    for span in spans {
      found.push(Run {
        at: corner.at + span.position * cell_size,
        size: span.count * cell_size,
        to: corner.to + span.offset * in_block.along(fastest),
        step: extent.direction() * in_block.along(fastest),
      })
    }
  }

  found
}

// The number of bytes from a cell to its neighbor along each axis.
fn strides(box: PerAxis<Arc>, order: Order, cell_size: Int) -> PerAxis<Int> {
  var found = per_axis(_ => 0), stride = cell_size
  for axis in reverse order {
    found.along(axis) = stride
    stride *= box.along(axis).count
  }

  found
}

// A read may pass over up to `max_gap` bytes between two runs. It doesn't take on a run that would
// make it longer than `max_size`.
pub data Merging { max_gap: Size, max_size: Size }

// Returns how many runs from the front to fetch in one read, which goes from the first one's start
// to the last one's end.
pub fn Merging.count(self, rest: [Run]) -> Int {
  require not rest.is_empty()
  claim 1 <= result <= rest.size
  claim every i in 1..result { rest[i].at - rest[i - 1].end() <= @max_gap }
  claim result == 1 or rest[result - 1].end() - rest[0].at <= @max_size

  // It stops only where it has to.
  claim result == rest.size
    or rest[result].at - rest[result - 1].end() > @max_gap
    or rest[result].end() - rest[0].at > @max_size

  for i in 1..rest.size {
    if rest[i].at - rest[i - 1].end() > @max_gap or rest[i].end() - rest[0].at > @max_size {
      return i
    }
  }

  rest.size
}
