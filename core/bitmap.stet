// The blocks that have changed, at one bit each, for when the ring has no room for their contents.

import bitset { BitSet }

pub type Bitmap {
  changed: BitSet = BitSet.new(),
  pub readonly count: Size = 0,
  // Where the search for the next block begins.
  sweep: Size = 0,
  // Proofs can't count a BitSet, so they count this.
  marked: ProofOnly<SpecSet<Int>> = proof_only(SpecSet<Int>()),
}
  claim every block: Int { @changed.has(block) == @marked.has(block) }
  claim every block in @marked.keys() { 0 <= block < 1 << 31 }
  claim @count == @marked.size()
  // A count of 0 can be trusted, since it's what ends a catch-up.
  claim every block: Int { @count > 0 or not @marked.has(block) }

pub spec fn Bitmap.has(self, block: Int) -> Bool { @marked.has(block) }

pub fn Bitmap.new() -> Bitmap {
  claim result.count == 0 and every block: Int { not result.has(block) }

  Bitmap {}
}

pub fn Bitmap.is_marked(self, block: Size) -> Bool {
  claim result == @has(block)

  @changed.has(block)
}

pub fn Bitmap.mark(edit self, first_block: Size, count: Size) {
  proved require first_block + count < 1 << 31
  claim every block: Int {
    @has(block) == ((old self).has(block) or first_block <= block < first_block + count)
  }

  claim old @count <= @count <= old @count + count and (count == 0 or @count > 0)

  for block in first_block..first_block + count {
    proof pigeonhole_in_range(@marked.keys(), other => other, 0, 1 << 31)
    if @changed.add(block) { @count += 1 }
    @marked = proof_only(@marked.with_key(block))
  }
}

// Unmarks a block and returns it. This sweeps across the disk and then starts over, so a block that
// keeps changing can't hold up the others.
pub fn Bitmap.take_next(edit self) -> Size {
  require @count > 0
  claim never panics
  claim (old self).has(result) and @count == old @count - 1
  claim every block: Int { @has(block) == ((old self).has(block) and block != result) }

  block = @changed.first_from(@sweep) else @changed.first_from(0) else panic("count is too high")
  @changed.remove(block)
  @marked = proof_only(@marked.without(block))
  @count -= 1
  @sweep = block + 1
  block
}
