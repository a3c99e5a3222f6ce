// A circular log of block versions, in memory of a fixed size.
//
// Each entry has a position, which counts up forever, and the ring holds those from `start` up to
// `end`. The ring doesn't know where groups begin, so its caller says.

import ./disk { Count, Disk, Volume }

// Every cell owns one buffer, even while it holds no entry. So there's no free list, and entries
// are moved by swapping cells, without copying any block's contents.
type Cell { block: u32, buffer: u32 }

pub type Ring {
  cells: List<Cell>,
  buffers: Disk,
  // For each block of the disk, the position at which it was last put. This is never cleared, so a
  // position only counts if its cell agrees.
  latest: List<Size>,
  pub readonly start: Size = 0,
  pub readonly end: Size = 0,
} where cells.size > 0 and start <= end <= start + cells.size

pub fn Ring.new(volume: Volume, capacity: Count) -> Ring {
  Ring {
    cells: List.filled_by(capacity, buffer => Cell { block: 0, buffer: u32(buffer) }),
    buffers: Disk.new(volume.block_size, capacity),
    latest: List.filled(volume.block_count, 0),
  }
}

pub fn Ring.capacity(self) -> Size { @cells.size }
pub fn Ring.used(self) -> Size { @end - @start }
pub fn Ring.room(self) -> Size { @capacity() - @used() }

// Returns an entry's block number and contents.
pub fn Ring.entry(self, position: Size) -> (u32, [u8]) {
  require @start <= position < @end

  cell = @cells[@index(position)]
  (cell.block, @buffers.read(cell.buffer))
}

// Whether the last group, which begins at `group_start`, can take this run of blocks. Those that it
// already has need no more room.
pub fn Ring.can_put(self, first_block: Size, count: Size, group_start: Size) -> Bool {
  if count <= @room() { return true }

  var needed = 0
  for block in first_block..first_block + count {
    if @find(block, group_start, @end) is none { needed += 1 }
  }

  needed <= @room()
}

// Adds a run of blocks to the last group, which begins at `group_start`. A block that the group
// already has is replaced.
pub fn Ring.put(edit self, first_block: Size, data: [u8], group_start: Size) {
  require group_start >= @start, data.size % @buffers.block_size == 0
  require first_block + data.size / @buffers.block_size <= @latest.size
  require @can_put(first_block, data.size / @buffers.block_size, group_start)

  var block = first_block
  for contents in data.chunks(@buffers.block_size) {
    position = @find(block, group_start, @end) else { @append(block) }
    @buffers.write(@cells[@index(position)].buffer, contents)
    block += 1
  }
}

// Moves the entries from `from` up to `to` back to `target`, and keeps only the last version of
// each block. Returns where they now end. What's left from there up to `to` is stale, so fold every
// later entry too, in order, and then `truncate`.
pub fn Ring.fold(edit self, from: Size, to: Size, target: Size) -> Size {
  require @start <= target <= from <= to <= @end

  var next = target
  for position in from..to {
    source = @index(position)
    block = @cells[source].block
    if @find(block, target, next) is some(earlier) {
      @cells.swap(@index(earlier), source)
    } else {
      @cells.swap(@index(next), source)
      @latest[block] = next
      next += 1
    }
  }

  next
}

// Frees the entries from `position` on.
pub fn Ring.truncate(edit self, position: Size) {
  require @start <= position <= @end

  @end = position
}

// Frees the entries before `position`.
pub fn Ring.release(edit self, position: Size) {
  require @start <= position <= @end

  @start = position
}

fn Ring.append(edit self, block: Size) -> Size {
  require @room() > 0

  position = @end
  @cells[@index(position)].block = u32(block)
  @latest[block] = position
  @end += 1
  position
}

// Returns the position at which a block was last put, if it's in this range.
fn Ring.find(self, block: Size, from: Size, to: Size) -> Size? {
  position = @latest[block]
  if from <= position < to and @cells[@index(position)].block == block { position } else { none }
}

fn Ring.index(self, position: Size) -> Size { position % @cells.size }
