// A circular log of block versions, in memory of a fixed size.
//
// Each entry has a position, which counts up forever, and the ring holds those from `start` up to
// `end`. The ring doesn't know where groups begin, so its caller says.

part specs/ring

import ./disk { Count, Disk, Volume, counted_up }
import ./image { Entry, Image, blank, blocks_of, replay, stored, written }

// Every cell owns one buffer, even while it holds no entry. So there's no free list, and entries
// are moved by swapping cells, without copying any block's contents.
type Cell { block: u32, buffer: u32 }

pub type Ring {
  cells: List<Cell>,
  buffers: Disk,
  // For each block of the disk, one more than the position at which it was last put, or 0 if it
  // never was. This is never cleared, so it also covers the entries that have been released.
  latest: List<Size>,
  pub readonly start: Size = 0,
  pub readonly end: Size = 0,
  // The entry at each position, including those that have been released.
  pub readonly log: ProofOnly<List<Entry>> = proof_only([]),
  // The far disk before any entry is stored in it, with the blocks that it needs made empty.
  pub readonly base: ProofOnly<Image>,
} where cells.size > 0 and start <= end <= start + cells.size
  // No two cells share a buffer.
  claim every cell in @cells { cell.buffer < @buffers.blocks().size }
  claim every j in 0..@cells.size {
    every i in 0..j { @cells[i].buffer != @cells[j].buffer }
  }
  // The cells and their buffers hold the log's entries, from `start` on.
  claim @log.size == @end
  claim every position in @start..@end {
    cell = @cells[slot(position, @cells.size)]
    @log[position].block == cell.block and @log[position].data == @buffers.blocks()[cell.buffer]
  }
  claim every position in 0..@end { 0 <= @log[position].block < @latest.size }
  claim 0 < @latest.size < 1 << 31 and @base.size == @latest.size
  // The ring never grows.
  claim every method { @is_sized_like(old self) }
  claim every method except [rebase] { @base == old @base }

pub fn Ring.new(volume: Volume, capacity: Count) -> Ring {
  claim result.end == 0 and result.capacity() == capacity
  claim result.block_size() == volume.block_size and result.block_count() == volume.block_count
  claim result.base == blank(volume.block_size, volume.block_count)

  Ring {
    cells: List.filled_by(capacity, buffer => Cell { block: 0, buffer: u32(buffer) }),
    buffers: Disk.new(volume.block_size, capacity),
    latest: List.filled(volume.block_count, 0),
    base: proof_only(blank(volume.block_size, volume.block_count)),
  }
}

// Changes what the proofs know of the far disk, and does nothing else.
pub fn Ring.rebase(edit self, base: ProofOnly<Image>) {
  proved require base.size == @block_count()
  claim identical(self, Ring { ..old self, base })

  @base = base
}

pub fn Ring.capacity(self) -> Size { @cells.size }
pub fn Ring.used(self) -> Size { @end - @start }
pub fn Ring.room(self) -> Size { @capacity() - @used() }

// Returns an entry's block number and contents.
pub fn Ring.entry(self, position: Size) -> (u32, [u8]) {
  require @start <= position < @end
  claim result.0 == @log[position].block and result.1 == @log[position].data
  claim result.0 < @block_count() and result.1.size == @block_size()

  cell = @cells[@index(position)]
  (cell.block, @buffers.read(cell.buffer))
}

// Whether the last group, which begins at `group_start`, can take this run of blocks. Those that it
// already has need no more room.
pub fn Ring.can_put(self, first_block: Size, count: Size, group_start: Size) -> Bool {
  proved require first_block + count <= @block_count() and group_start >= @start
  claim result == (@lacking(first_block, first_block + count, group_start) <= @room())

  if count <= @room() { return true }

  var needed = 0
  for block in first_block..first_block + count {
    if @find(block, group_start, @end) is none { needed += 1 }
  }

  needed <= @room()
}

// Adds a run of blocks to the last group, which begins at `group_start`. A block that the group
// already has is replaced.
pub fn Ring.put(edit self, first_block: Size, data: [u8], group_start: Size) {
  require group_start >= @start, data.size % @buffers.block_size == 0
  require first_block + data.size / @buffers.block_size <= @latest.size
  proved require @lacking(first_block, first_block + data.size / @block_size(), group_start)
    <= @room()
  proved require @is_indexed_to(@end) and group_start <= @end
  claim @is_indexed_to(@end) and @start == old @start
  claim old @end <= @end <= old @end + data.size / @block_size()
  claim data.size == 0 or @end > group_start
  claim @log[..group_start] == (old @log)[..group_start]
  claim @image_at(@end)
    == written((old self).image_at(old @end), first_block, blocks_of(data, @block_size()))

  spec blocks = blocks_of(data, @block_size())
  for i in 0..data.size / @buffers.block_size {
    invariant @image_at(@end) == written((old self).image_at(old @end), first_block, blocks[..i])
    invariant @lacking(first_block + i, first_block + blocks.size, group_start) <= @room()

    prove blocks[i] == data.chunk(i, @buffers.block_size)
    proof lacking_from_first(self, first_block + i, first_block + blocks.size, group_start)
    @put_block(first_block + i, data.chunk(i, @buffers.block_size), group_start)
  }
}

fn Ring.put_block(edit self, block: Size, contents: [u8], group_start: Size) {
  proved require @is_indexed_to(@end) and @start <= group_start <= @end
  proved require contents.size == @block_size() and block < @block_count()
  proved require @room() > 0 or @group_has(block, group_start)
  claim every other: Int {
    other == block or @group_has(other, group_start) == (old self).group_has(other, group_start)
  }

  claim (@end == old @end) == (old self).group_has(block, group_start)
  claim @is_indexed_to(@end) and @start == old @start
  claim old @end <= @end <= old @end + 1 and @end > group_start
  claim @log[..group_start] == (old @log)[..group_start]
  claim @image_at(@end) == stored((old self).image_at(old @end), Entry { block, data: contents })

  position = @find(block, group_start, @end) else { @append(block) }
  spec entry = Entry { block, data: contents }
  proof image.replace_last_version(@base, @log, position, entry)
  @overwrite(position, contents)
}

fn Ring.overwrite(edit self, position: Size, contents: [u8]) {
  proved require @start <= position < @end and contents.size == @block_size()
  claim @start == old @start and @end == old @end and @latest == old @latest
  claim @log == (old @log).with_item_at(position, Entry {
    block: (old @log)[position].block,
    data: contents,
  })

  @buffers.write(@cells[@index(position)].buffer, contents)
  @log =
    proof_only(@log.with_item_at(position, Entry { block: @log[position].block, data: contents }))
}

// Moves the entries from `from` up to `to` back to `target`, and keeps only the last version of
// each block. Returns where they now end. What's left from there up to `to` is stale, so fold every
// later entry too, in order, and then `truncate`.
pub fn Ring.fold(edit self, from: Size, to: Size, target: Size) -> Size {
  require @start <= target <= from <= to <= @end
  proved require @is_indexed_to(target)
  claim @start == old @start and @end == old @end
  claim target <= result <= to and (from == to or result > target)
  claim @is_indexed_to(result)
  claim @log[..target] == (old @log)[..target] and @log[to..] == (old @log)[to..]
  claim @image_at(result) == replay((old self).image_at(target), (old @log)[from..to])

  var next = target
  for position in from..to {
    // What's been folded does to the disk just what the entries that it came from did.
    invariant @image_at(next) == replay((old self).image_at(target), (old @log)[from..position])
    invariant @log[..target] == (old @log)[..target] and @log[position..] == (old @log)[position..]

    next = @fold_one(position, target, next)
  }

  next
}

// Moves one entry into the run from `target` up to `next`, and returns where that now ends.
inline fn Ring.fold_one(edit self, position: Size, target: Size, next: Size) -> Size {
  proved require @start <= target <= next <= position < @end and @is_indexed_to(next)
  claim @start == old @start and @end == old @end
  claim next <= result <= next + 1 and result > target and @is_indexed_to(result)
  claim @log[..target] == (old @log)[..target]
    and @log[position + 1..] == (old @log)[position + 1..]
  claim @image_at(result) == stored((old self).image_at(next), (old @log)[position])

  block = @cells[@index(position)].block
  if @find(block, target, next) is some(earlier) {
    proof image.replace_last_version(@base, @log[..next], earlier, @log[position])
    @swap(earlier, position)
    return next
  }

  @swap(next, position)
  @latest[block] = next + 1
  next + 1
}

inline fn Ring.swap(edit self, a: Size, b: Size) {
  proved require @start <= a <= b < @end
  claim @start == old @start and @end == old @end and @latest == old @latest
  claim @log == (old @log).with_item_at(a, (old @log)[b]).with_item_at(b, (old @log)[a])

  @cells.swap(@index(a), @index(b))
  @log = proof_only(@log.with_item_at(a, @log[b]).with_item_at(b, @log[a]))
}

// Frees the entries from `position` on.
pub fn Ring.truncate(edit self, position: Size) {
  require @start <= position <= @end
  claim @start == old @start and @end == position and @log == (old @log)[..position]
  claim if (old self).is_indexed_to(position) { @is_indexed_to(position) }

  @end = position
  @log = proof_only(@log[..position])
}

// Frees the entries before `position`.
pub fn Ring.release(edit self, position: Size) {
  require @start <= position <= @end
  claim @start == position and @end == old @end and @log == old @log
  claim if (old self).is_indexed_to(@end) { @is_indexed_to(@end) }

  @start = position
}

fn Ring.append(edit self, block: Size) -> Size {
  require @room() > 0
  proved require block < @block_count()
  claim result == old @end and @end == result + 1 and @start == old @start
  claim @log[..result] == old @log and @log[result].block == block
  claim if (old self).is_indexed_to(result) { @is_indexed_to(@end) }

  position = @end
  index = @index(position)
  @cells[index].block = u32(block)
  @end = counted_up(@end, 1)
  @latest[block] = @end
  @log = proof_only(@log + [Entry { block, data: @buffers.blocks()[@cells[index].buffer] }])
  position
}

// Whether a block was put at this position or a later one, even if that entry has been released.
pub fn Ring.has_put_since(self, block: Size, position: Size) -> Bool {
  proved require block < @block_count()
  claim result == @may_have_since(block, position)

  @latest[block] > position
}

// Returns the position at which a block was last put, if it's in this range.
fn Ring.find(self, block: Size, from: Size, to: Size) -> Size? {
  proved require block < @block_count()

  position = @latest[block] - 1
  if from <= position < to and @cells[@index(position)].block == block { position } else { none }
}

fn Ring.index(self, position: Size) -> Size {
  claim result == slot(position, @cells.size)

  position % @cells.size
}
