// The writes that aren't in the ring, as a bitmap of the blocks that they changed.
//
// Their contents are only on the main disk, which keeps changing. So they're sent as groups that
// are copied from there into the ring, and a block that changes again is sent again. Those groups
// don't make up any one moment, so the far site holds them back until the one that empties the
// bitmap.

part specs/overflow

import bitset { BitSet }
import ./bitmap { Bitmap }
import ./disk { Count, Disk, Run, Write, lie_within, take_in }
import ./image { Image, empty_block }
import ./pace { Pace }
import ./ring { Ring }

// A catch-up follows a write that didn't fit in the ring, and sends every marked block. A first
// copy is of the disk that a journal started from, and leaves out what's empty at both sites.
type Purpose = catch_up | first_copy(FirstCopy)

type FirstCopy {
  // Blocks that the far site will have empty unless it's sent them.
  empty_afar: BitSet = BitSet.new(),
}

pub type Overflow {
  purpose: Purpose,
  pub readonly bitmap: Bitmap = Bitmap(),
  // When the oldest of its writes was made.
  pub readonly oldest: MonotonicTime,
  // How many writes the far disk has once it applies all of them.
  pub readonly completes: Size,
  pace: Pace = Pace(),
}

// Returns a catch-up that begins with this write, which has yet to be recorded.
pub fn Overflow.catch_up(write: Write) -> Overflow {
  Overflow { purpose: :catch_up, oldest: write.time, completes: write.number }
}

// Returns a first copy, which is the first write. No block is marked until it's owed.
pub fn Overflow.first_copy(now: MonotonicTime) -> Overflow {
  Overflow { purpose: :first_copy(FirstCopy {}), oldest: now, completes: 1 }
}

// Marks these blocks of a first copy, which the far site takes to be empty.
pub fn Overflow.owe(edit self, runs: [Run]) {
  proved require @is_first_copy() and lie_within(runs, (1 << 31) - 1)
  claim @is_first_copy() and @oldest == old @oldest and @completes == old @completes
  claim @bitmap.count >= old @bitmap.count
  claim every block: Int {
    @bitmap.has(block) == ((old @bitmap).has(block) or take_in(runs, block))
  }

  claim every block: Int {
    not @takes_as_empty(block) or (old self).takes_as_empty(block) or take_in(runs, block)
  }

  :first_copy(first) = edit @purpose else never
  spec empty_before = first.empty_afar
  for done, run in runs {
    invariant every block: Int {
      not first.empty_afar.has(block) or empty_before.has(block) or take_in(runs[..done], block)
    }

    @bitmap.mark(run.first_block, run.count)
    for block in run.first_block..run.first_block + run.count { first.empty_afar.add(block) }
  }
}

// Marks the blocks of a write that `disk` has yet to take.
pub inline fn Overflow.record(edit self, write: Write, disk: Disk, ring: Ring) {
  proved require write.first_block + write.count <= ring.block_count()
  proved require disk.block_size == ring.block_size() and lacks_only(ring, @bitmap, disk.blocks())
  proved require has_empty(ring, self)
  claim has_empty(ring, self) and @is_first_copy() == (old self).is_first_copy()
  claim @oldest == min(old @oldest, write.time) and @completes == write.number
  claim write.count == 0 or @bitmap.count > 0
  claim every block: Int {
    @bitmap.has(block)
      == ((old @bitmap).has(block) or write.first_block <= block < write.first_block + write.count)
  }

  // Until this write, each block that isn't marked is the same at the far site as on the main disk.
  if edit @purpose is :first_copy(first) {
    for block in write.first_block..write.first_block + write.count {
      if not @bitmap.is_marked(block) and disk.is_empty_at(block) { first.empty_afar.add(block) }
    }
  }

  @bitmap.mark(write.first_block, write.count)
  @pace.note_write(write.count, ring.capacity())
  @oldest = min(@oldest, write.time)
  @completes = write.number
}

// Copies the next group's blocks to the end of the ring, or returns false if it has to wait for
// room. Unless the marked blocks all fit, the group is a piece of at most `piece_blocks`.
pub fn Overflow.copy_group(edit self, edit ring: Ring, disk: Disk, piece_blocks: Count) -> Bool {
  proved require @can_copy(ring, disk) and (@bitmap.count > 0 or ring.room() > 0)
  claim @can_copy(ring, disk) and @has_copied(ring, old self, old ring)
  claim result == (ring.end > old ring.end)
  claim result or (old ring.start < old ring.end and @bitmap.count == old @bitmap.count)

  var most = @bitmap.count
  if most > ring.room() {
    most = @pace.allow_piece(piece_blocks, @bitmap.count, ring.room(), ring.capacity())
    if most == 0 { return false }
  }

  @copy_marked(edit ring, disk, most)
  true
}

// Unmarks blocks and copies them from the main disk to the end of the ring, until it has copied
// `most` or none is left.
fn Overflow.copy_marked(edit self, edit ring: Ring, disk: Disk, most: Size) {
  proved require @can_copy(ring, disk) and ring.room() > 0
  proved require most <= min(@bitmap.count, ring.room()) and (most > 0 or @bitmap.count == 0)
  claim @can_copy(ring, disk) and @has_copied(ring, old self, old ring)
  claim if @bitmap.count == 0 { ring.image_at(ring.end) == disk.blocks() }
  claim old ring.end < ring.end <= old ring.end + max(most, 1)
  claim @is_first_copy() or @bitmap.count == old @bitmap.count - most

  start = ring.end
  var copied = 0, block: Size = 0
  while copied < most and @bitmap.count > 0 {
    invariant @can_copy(ring, disk) and @has_copied(ring, old self, old ring)
    invariant start <= ring.end <= start + copied and (copied == 0 or ring.end > start)
    invariant @bitmap.count <= old @bitmap.count - copied and copied <= most
    invariant @is_first_copy() or @bitmap.count == old @bitmap.count - copied
    invariant block < ring.block_count()
    decreases @bitmap.count

    block = @bitmap.take_next()
    was_empty_afar = @remove_from_empty_afar(block)
    if was_empty_afar and disk.is_empty_at(block) { continue }

    ring.put(block, disk.read(block), start)
    copied += 1
  }

  // It takes a group to end a first copy, and a group can't be without blocks. So if there's
  // nothing else to send, this is the last block that was left out, or block 0 if none was marked.
  if copied == 0 { ring.put(block, disk.read(block), start) }
}

// Returns whether the block was among those that are empty afar. A catch-up has none.
inline fn Overflow.remove_from_empty_afar(edit self, block: Size) -> Bool {
  :first_copy(first) = edit @purpose else return false
  first.empty_afar.remove(block)
}
