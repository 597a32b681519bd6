// Tries every window and extent of a small ring.
const ring = 7

fn all_arcs() -> List<Arc> {
  List.filled_by(ring * ring, i => Arc { first: i / ring, count: 1 + i % ring, ring })
}

// Every arc that doesn't cross the seam, of the ring as it was when it had fewer points.
fn older_arcs() -> List<Arc> {
  var found = List<Arc>()
  for size in 1..ring {
    for arc in all_arcs().filter(arc => arc.first + arc.count <= size) {
      found.push(Arc { ..arc, ring: size })
    }
  }

  found
}

fn indexes(window: Window) -> List<Int> { List.filled_by(window.count, i => window.index(i)) }

test "a window keeps an arc's first point and every Nth after it, and so does each part of it" {
  stride = each(1, 2, 3, 6, 7, 1_000_000)
  for arc in all_arcs() {
    var kept = List<Int>()
    for i in 0..arc.count {
      if i % stride == 0 { kept.push((arc.first + i) % ring) }
    }

    window = arc.thinned(stride)
    expect indexes(window) == kept
    for first in 0..kept.size {
      for end in first + 1..=kept.size {
        expect indexes(window.part(first, end - first)) == kept[first..end]
      }
    }
  }
}

test "a file shares just the kept points with a window, in the order that it stores them" {
  (stride, is_reversed) = (each(1, 2, 3, 6, 7, 1_000_000), each(false, true))
  for window in all_arcs().map(arc => arc.thinned(stride)) {
    for arc in all_arcs() + older_arcs() {
      extent = Extent { arc, is_reversed }
      var expected = List<(Int, Int)>()
      for position in 0..arc.count {
        offset = indexes(window).find(extent.index(position)) else continue
        expected.push((position, offset))
      }

      found = extent.spans_in(window).flat_map(span => {
        List.filled_by(span.count, i => (span.position + i, span.offset + i * extent.direction()))
      })

      expect found == expected
      expect (window.point_in(arc) is none) == expected.is_empty()
    }
  }
}
