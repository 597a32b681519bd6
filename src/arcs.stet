// Stretches of one axis, by the indexes of its points. Every axis is treated as a ring, so crossing
// the seam is no special case, though only a stretch of longitude ever does it.
import ./axes { PerAxis }
import ./grids { PointCount }

// `count` neighboring points from index `first` on, where index 0 comes after `ring - 1`.
pub data Arc { first: Int, count: PointCount, ring: PointCount }
  where 0 <= first < ring and count <= ring

// The index that's `offset` points along the arc.
pub fn Arc.index(self, offset: Int) -> Int {
  require 0 <= offset < @count
  claim result == (@first + offset) % @ring

  if @first + offset < @ring { @first + offset } else { @first + offset - @ring }
}

// How far round the ring an index is from the arc's start.
fn Arc.offset_of(self, index: Int) -> Int {
  require 0 <= index < @ring

  if index >= @first { index - @first } else { index - @first + @ring }
}

pub spec fn Arc.has(self, index: Int) -> Bool {
  0 <= index < @ring and (@first <= index < @first + @count or index < @first + @count - @ring)
}

pub fn Arc.meets(self, other: Arc) -> Bool {
  require other.ring == @ring
  claim if not result {
    every index in 0..@ring { not (@has(index) and other.has(index)) }
  }

  claim if result { @has(other.first) or other.has(@first) }

  @offset_of(other.first) < @count or other.offset_of(@first) < other.count
}

// The number of cells in a box, which is an arc on each axis.
pub fn cells_in(box: PerAxis<Arc>) -> Int {
  box.time.count * box.depth.count * box.latitude.count * box.longitude.count
}

// The points that a file has along one axis. It may store them from last to first, as is usual for
// latitudes.
pub data Extent { arc: Arc, is_reversed: Bool }

// The index of the point that the file stores at `position`.
pub fn Extent.index(self, position: Int) -> Int {
  require 0 <= position < @arc.count

  @arc.index(if @is_reversed { @arc.count - 1 - position } else { position })
}
