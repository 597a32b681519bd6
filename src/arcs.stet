// Stretches of one axis, by the indexes of its points. Every axis is treated as a ring, so crossing
// the seam is no special case, though only a stretch of longitude ever does it.
import ./axes { PerAxis }
import ./grids { PointCount }

// `count` neighboring points from index `first` on, where index 0 comes after `ring - 1`.
pub data Arc { first: Int, count: PointCount, ring: PointCount }
  where 0 <= first < ring and count <= ring

// The index that's `offset` points along the arc.
pub fn Arc.index(self, offset: Int) -> Int {
  require 0 <= offset < @count
  claim result == (@first + offset) % @ring

  if @first + offset < @ring { @first + offset } else { @first + offset - @ring }
}

pub fn Arc.part(self, offset: Int, count: PointCount) -> Arc {
  require 0 <= offset and offset + count <= @count

  Arc { first: @index(offset), count, ring: @ring }
}

// Whether its indexes are the same on an axis that has `size` points. An axis may have gained
// points at its end since the arc was made, which moves nothing unless the arc crosses the seam.
pub fn Arc.fits(self, size: Int) -> Bool {
  @ring == size or (@ring < size and @first + @count <= @ring)
}

// How far round the ring an index is from the arc's start.
fn Arc.offset_of(self, index: Int) -> Int {
  require 0 <= index < @ring

  if index >= @first { index - @first } else { index - @first + @ring }
}

pub spec fn Arc.has(self, index: Int) -> Bool {
  0 <= index < @ring and (@first <= index < @first + @count or index < @first + @count - @ring)
}

pub type Stride = Int where 1 <= it <= 1_000_000

// The `count` points that are kept of an arc: its first, and each one that's `stride` points after
// another.
pub data Window { arc: Arc, stride: Stride, count: PointCount }
  where (count - 1) * stride < arc.count <= count * stride

pub fn Arc.thinned(self, stride: Stride) -> Window {
  // It's the whole arc with the skipped points left out, and it stops only where the arc does.
  claim result.arc == self and result.stride == stride and result.count * stride >= @count
  claim every i in 0..result.count { result.index(i) == @index(i * stride) }

  Window { arc: self, stride, count: @count.ceil_div(stride) }
}

pub fn Arc.whole(self) -> Window { Window { arc: self, stride: 1, count: @count } }

// The index that's `offset` kept points along the window.
pub fn Window.index(self, offset: Int) -> Int {
  require 0 <= offset < @count
  claim @has(result)

  proof index_splits(offset, 0, @stride)
  @arc.index(offset * @stride)
}

// The index after its last kept point.
pub fn Window.end(self) -> Int { @index(@count - 1) + 1 }

pub fn Window.part(self, offset: Int, count: PointCount) -> Window {
  require 0 <= offset and offset + count <= @count

  Window { arc: @arc.part(offset * @stride, (count - 1) * @stride + 1), stride: @stride, count }
}

pub spec fn Window.has(self, index: Int) -> Bool {
  @arc.has(index) and @arc.offset_of(index) % @stride == 0
}

// Returns the index of a kept point that an arc has too, if there is one.
pub fn Window.point_in(self, other: Arc) -> Int? {
  require other.fits(@arc.ring)
  claim if result is some(index) { @has(index) and other.has(index) }
  claim if result is none {
    every index in 0..@arc.ring { not (@has(index) and other.has(index)) }
  }

  start = @arc.offset_of(other.first)
  if start + other.count > @arc.ring { return @arc.first }
  if start >= @arc.count { return none }
  next = start.ceil_div(@stride)
  if next < @count and next * @stride < start + other.count { @index(next) } else { none }
}

// The number of cells in a box, which is a window on each axis.
pub fn cells_in(box: PerAxis<Window>) -> Int {
  box.time.count * box.depth.count * box.latitude.count * box.longitude.count
}

// The points that a file has along one axis. It may store them from last to first, as is usual for
// latitudes.
pub data Extent { arc: Arc, is_reversed: Bool }

// The index of the point that the file stores at `position`.
pub fn Extent.index(self, position: Int) -> Int {
  require 0 <= position < @arc.count

  @arc.index(if @is_reversed { @arc.count - 1 - position } else { position })
}

// Which way a file's positions go along the axis.
pub fn Extent.direction(self) -> Int {
  if @is_reversed { -1 } else { 1 }
}

// `count` neighboring points that a file shares with a window. The first is at `position` in the
// file and at `offset` in the window, where the others follow in the extent's direction.
pub data Span { position: Int, offset: Int, count: PointCount }

// Returns the points that a file shares with a window, in the file's order. Two arcs of a ring may
// meet at both ends, so there can be two spans. With a stride, each point is a span of its own.
pub fn Extent.spans_in(self, window: Window) -> List<Span> {
  require @arc.fits(window.arc.ring)
  claim @are_spans(window, result)

  unthinned = @spans_along(window.arc)
  if window.stride == 1 { return unthinned }
  unthinned.flat_map(span => @kept_of(span, window))
}

// A span pairs up the same points, and no shared point is left out or taken twice.
spec fn Extent.are_spans(self, window: Window, spans: [Span]) -> Bool {
  (every span in spans {
    every i in 0..span.count { @pairs_up(window, span, i) }
  })
    and (every position in 0..@arc.count {
      if window.has(@index(position)) {
        any span in spans { span.position <= position < span.position + span.count }
      }
    })
    and every i in 1..spans.size {
      spans[i - 1].position + spans[i - 1].count <= spans[i].position
    }
}

fn Extent.spans_along(self, arc: Arc) -> List<Span> {
  require @arc.fits(arc.ring)
  claim @are_spans(arc.whole(), result)

  // Counted from the arc's start, the extent begins at `start`, and at `start - ring` too.
  start = arc.offset_of(@arc.first)
  early = @span_from(start, arc)
  late = @span_from(start - arc.ring, arc)
  var spans = List<Span>()
  if (if @is_reversed { late } else { early }) is some(span) { spans.push(span) }
  if (if @is_reversed { early } else { late }) is some(span) { spans.push(span) }
  spans
}

// Returns the points that a window keeps, of a span along its whole arc.
fn Extent.kept_of(self, span: Span, window: Window) -> List<Span> {
  proved require @arc.fits(window.arc.ring)
  proved require every i in 0..span.count { @pairs_up(window.arc.whole(), span, i) }
  claim every kept in result {
    kept.count == 1
      and span.position <= kept.position < span.position + span.count
      and @shares(window, kept.position, kept.offset)
  }

  claim every position in span.position..span.position + span.count {
    if window.has(@index(position)) {
      any kept in result { kept.position == position }
    }
  }

  claim every i in 1..result.size { result[i - 1].position < result[i].position }

  stride = window.stride
  lowest = if @is_reversed { span.offset - span.count + 1 } else { span.offset }
  (first, end) = (lowest.ceil_div(stride), (lowest + span.count).ceil_div(stride))
  found = List.filled_by(end - first, i => {
    offset = if @is_reversed { end - 1 - i } else { first + i }
    Span { position: span.position + (offset * stride - span.offset).abs(), offset, count: 1 }
  })

  // A kept point's offset along the arc says where it is in the list.
  prove every position in span.position..span.position + span.count {
    if window.has(@index(position)) {
      any kept in found { kept.position == position }
    }
  } by {
    spec along = span.offset + (position - span.position) * @direction()
    if along % stride == 0 {
      spec offset = along / stride
      prove found[if @is_reversed { end - 1 - offset } else { offset - first }].position == position
    }
  }

  found
}

// Whether a position in a file and an offset in a window are the same point.
pub spec fn Extent.shares(self, window: Window, position: Int, offset: Int) -> Bool {
  0 <= position < @arc.count
    and 0 <= offset < window.count
    and @index(position) == window.index(offset)
}

spec fn Extent.pairs_up(self, window: Window, span: Span, i: Int) -> Bool {
  @shares(window, span.position + i, if @is_reversed { span.offset - i } else { span.offset + i })
}

// What an arc has of the extent, if that's laid out in a straight line from offset `start`.
fn Extent.span_from(self, start: Int, arc: Arc) -> Span? {
  (low, high) = (max(start, 0), min(start + @arc.count, arc.count))
  if low >= high { return none }
  if @is_reversed {
    Span { position: start + @arc.count - high, offset: high - 1, count: high - low }
  } else {
    Span { position: low - start, offset: low, count: high - low }
  }
}
