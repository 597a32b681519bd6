// Stretches of one axis, by the indexes of its points. Every axis is treated as a ring, so crossing
// the seam is no special case, though only a stretch of longitude ever does it.
import ./axes { PerAxis }
import ./grids { PointCount }

// `count` neighboring points from index `first` on, where index 0 comes after `ring - 1`.
pub data Arc { first: Int, count: PointCount, ring: PointCount }
  where 0 <= first < ring and count <= ring

// The index that's `offset` points along the arc.
pub fn Arc.index(self, offset: Int) -> Int {
  require 0 <= offset < @count
  claim result == (@first + offset) % @ring

  if @first + offset < @ring { @first + offset } else { @first + offset - @ring }
}

pub fn Arc.part(self, offset: Int, count: PointCount) -> Arc {
  require 0 <= offset and offset + count <= @count

  Arc { first: @index(offset), count, ring: @ring }
}

// How far round the ring an index is from the arc's start.
fn Arc.offset_of(self, index: Int) -> Int {
  require 0 <= index < @ring

  if index >= @first { index - @first } else { index - @first + @ring }
}

pub spec fn Arc.has(self, index: Int) -> Bool {
  0 <= index < @ring and (@first <= index < @first + @count or index < @first + @count - @ring)
}

pub fn Arc.meets(self, other: Arc) -> Bool {
  require other.ring == @ring
  claim if not result {
    every index in 0..@ring { not (@has(index) and other.has(index)) }
  }

  claim if result { @has(other.first) or other.has(@first) }

  @offset_of(other.first) < @count or other.offset_of(@first) < other.count
}

// The number of cells in a box, which is an arc on each axis.
pub fn cells_in(box: PerAxis<Arc>) -> Int {
  box.time.count * box.depth.count * box.latitude.count * box.longitude.count
}

// The points that a file has along one axis. It may store them from last to first, as is usual for
// latitudes.
pub data Extent { arc: Arc, is_reversed: Bool }

// The index of the point that the file stores at `position`.
pub fn Extent.index(self, position: Int) -> Int {
  require 0 <= position < @arc.count

  @arc.index(if @is_reversed { @arc.count - 1 - position } else { position })
}

// Which way a file's positions go along the axis.
pub fn Extent.direction(self) -> Int {
  if @is_reversed { -1 } else { 1 }
}

// `count` neighboring points that a file shares with a window. The first is at `position` in the
// file and at `offset` in the window, where the others follow in the extent's direction.
pub data Span { position: Int, offset: Int, count: PointCount }

// Returns the points that a file shares with a window, in the file's order. Two arcs of a ring may
// meet at both ends, so there can be two spans.
pub fn Extent.spans_in(self, window: Arc) -> List<Span> {
  require window.ring == @arc.ring

  // A span pairs up the same points, and no shared point is left out or taken twice.
  claim every span in result {
    every i in 0..span.count { @pairs_up(window, span, i) }
  }

  claim every position in 0..@arc.count {
    if window.has(@index(position)) {
      any span in result { span.position <= position < span.position + span.count }
    }
  }

  claim every i in 1..result.size {
    result[i - 1].position + result[i - 1].count <= result[i].position
  }

  // Counted from the window's start, the extent begins at `start`, and at `start - ring` too.
  start = window.offset_of(@arc.first)
  early = @span_from(start, window)
  late = @span_from(start - window.ring, window)
  var spans = List<Span>()
  if (if @is_reversed { late } else { early }) is some(span) { spans.push(span) }
  if (if @is_reversed { early } else { late }) is some(span) { spans.push(span) }
  spans
}

// Whether a position in a file and an offset in a window are the same point.
pub spec fn Extent.shares(self, window: Arc, position: Int, offset: Int) -> Bool {
  0 <= position < @arc.count
    and 0 <= offset < window.count
    and @index(position) == window.index(offset)
}

spec fn Extent.pairs_up(self, window: Arc, span: Span, i: Int) -> Bool {
  @shares(window, span.position + i, if @is_reversed { span.offset - i } else { span.offset + i })
}

// What the window has of the extent, if that's laid out in a straight line from offset `start`.
fn Extent.span_from(self, start: Int, window: Arc) -> Span? {
  (low, high) = (max(start, 0), min(start + @arc.count, window.count))
  if low >= high { return none }
  if @is_reversed {
    Span { position: start + @arc.count - high, offset: high - 1, count: high - low }
  } else {
    Span { position: low - start, offset: low, count: high - low }
  }
}
