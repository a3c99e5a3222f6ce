// The blocks that have changed, at one bit each, for when the ring has no room for their contents.

import bitset { BitSet }

pub type Bitmap {
  changed: BitSet = BitSet.new(),
  pub readonly count: Size = 0,
  // Where the search for the next block begins.
  sweep: Size = 0,
}

pub fn Bitmap.new() -> Bitmap { Bitmap {} }

pub fn Bitmap.mark(edit self, first_block: Size, count: Size) {
  @count += @changed.add_range(first_block, first_block + count)
}

// Unmarks a block and returns it. This sweeps across the disk and then starts over, so a block that
// keeps changing can't hold up the others.
pub fn Bitmap.take_next(edit self) -> Size {
  require @count > 0

  block = @changed.first_from(@sweep) else @changed.first_from(0) else panic("count is too high")
  @changed.remove(block)
  @count -= 1
  @sweep = block + 1
  block
}
