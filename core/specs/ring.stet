// The words and lemmas that the ring's claims use. None of this is compiled.

part of ring

pub spec fn Ring.is_sized_like(self, other: Ring) -> Bool {
  @cells.size == other.cells.size
    and @block_size() == other.block_size()
    and @block_count() == other.block_count()
}

pub spec fn Ring.block_size(self) -> Int { @buffers.block_size }
pub spec fn Ring.block_count(self) -> Int { @latest.size }

// Returns the disk that the entries before this position make, if they're stored in order.
pub spec fn Ring.image_at(self, position: Int) -> Image {
  require 0 <= position <= @log.size

  replay(@base, @log[..position])
}

// Whether `latest` is right about the entries before `end`. It's wrong about later ones in the
// middle of a merge.
pub spec fn Ring.is_indexed_to(self, end: Int) -> Bool {
  end <= @end and every position in 0..end { @latest[@log[position].block] > position }
}

// How many of the blocks from `first` up to `end` aren't in the last group.
pub spec fn Ring.lacking(self, first: Int, end: Int, group_start: Int) -> Int {
  range_list(first, end).count(block => not @group_has(block, group_start))
}

pub spec fn Ring.may_have_since(self, block: Int, position: Int) -> Bool {
  0 <= block < @latest.size and @latest[block] > position
}

spec fn Ring.group_has(self, block: Int, group_start: Int) -> Bool {
  0 <= block < @latest.size
    and max(group_start, 0) < @latest[block] <= @end
    and @log[@latest[block] - 1].block == block
}

spec fn slot(position: Int, capacity: Int) -> Int {
  opaque

  require position >= 0, capacity > 0
  claim 0 <= result < capacity

  position % capacity
}

proof fn slots_differ(a: Int, b: Int, capacity: Int) {
  about slot(a, capacity), slot(b, capacity)

  require 0 <= a < b < a + capacity

  claim slot(a, capacity) != slot(b, capacity)
}

pub proof fn same_images(a: Ring, b: Ring, end: Int) {
  require a.base == b.base, 0 <= end <= min(a.end, b.end), a.log[..end] == b.log[..end]
  claim every position in 0..=end { a.image_at(position) == b.image_at(position) }
}

pub proof fn image_in_parts(ring: Ring, from: Int, to: Int) {
  require 0 <= from <= to <= ring.end
  claim ring.image_at(to) == replay(ring.image_at(from), ring.log[from..to])
}

// A block that hasn't been put since a position is the same in every image from there on.
pub proof fn untouched_since(ring: Ring, block: Int, position: Int) {
  require ring.is_indexed_to(ring.end) and 0 <= position <= ring.end
  require 0 <= block < ring.block_count() and not ring.may_have_since(block, position)
  claim ring.image_at(position)[block] == ring.image_at(ring.end)[block]
  decreases ring.end - position

  if position < ring.end { untouched_since(ring, block, position + 1) }
}

proof fn lacking_from_first(ring: Ring, first: Int, end: Int, group_start: Int) {
  require first < end
  claim ring.lacking(first, end, group_start)
    == ring.lacking(first + 1, end, group_start)
      + if ring.group_has(first, group_start) { 0 } else { 1 }
}
