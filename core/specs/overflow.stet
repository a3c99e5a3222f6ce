// The words that the overflow's claims use. None of this is compiled.

part of overflow

pub spec fn Overflow.is_first_copy(self) -> Bool { @purpose is :first_copy(_) }

// Whether a first copy expects the far site to have this block empty, unless it's sent it.
pub spec fn Overflow.takes_as_empty(self, block: Int) -> Bool {
  @purpose is :first_copy(first) and first.empty_afar.has(block)
}

// Whether the ring's entries make this disk, apart from the blocks that are marked.
pub spec fn lacks_only(ring: Ring, marked: Bitmap, disk: Image) -> Bool {
  disk.size == ring.block_count()
    and (every block: Int { not marked.has(block) or 0 <= block < disk.size })
    and every block in 0..disk.size {
      marked.has(block) or ring.image_at(ring.end)[block] == disk[block]
    }
}

// Whether the blocks that are taken as empty are so, in the disk that the ring's entries make.
pub spec fn has_empty(ring: Ring, overflow: Overflow) -> Bool {
  every block in 0..ring.block_count() {
    not overflow.takes_as_empty(block)
      or ring.image_at(ring.end)[block] == empty_block(ring.block_size())
  }
}

// Whether copying the marked blocks to the ring would make this disk, even with some left out.
pub spec fn Overflow.can_copy(self, ring: Ring, disk: Disk) -> Bool {
  disk.block_size == ring.block_size()
    and ring.is_indexed_to(ring.end)
    and lacks_only(ring, @bitmap, disk.blocks())
    and has_empty(ring, self)
}

// Whether the ring has only gained entries, and no more than the bitmap has lost blocks, apart from
// the one that ends a first copy.
pub spec fn Overflow.has_copied(self, ring: Ring, before: Overflow, ring_before: Ring) -> Bool {
  @oldest == before.oldest
    and @completes == before.completes
    and @is_first_copy() == before.is_first_copy()
    and ring.start == ring_before.start
    and ring.is_sized_like(ring_before)
    and ring.base == ring_before.base
    and ring.end >= ring_before.end
    and ring.log[..ring_before.end] == ring_before.log
    and ring.end + @bitmap.count <= ring_before.end + max(before.bitmap.count, 1)
}
