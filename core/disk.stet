// A simulated disk, which is a row of equal blocks in memory.

import ./image { Image, blank, blocks_of, empty_block, written }

// A size or a number of blocks. Frames carry these in 32 bits.
pub type Count = Int where 1 <= it < 1 << 31

// Adds to a running count of writes or blocks. It's the one place where a site's calls may panic.
pub fn counted_up(count: Size, by: Size) -> Size {
  Size.of(count + by) else panic("a count is past 2^56")
}

// What the two sites agree on beforehand.
pub data Volume {
  // Names one journal and its mirror. Give each new pair an id that no earlier one has had, so that
  // neither side can mistake another pair's messages for its own.
  id: Int,
  block_size: Count,
  block_count: Count,
}

// Neighboring blocks of a disk.
pub data Run { first_block: u32, count: u32 }

// Whole blocks that the main disk took at one moment. The first write's number is 1.
pub data Write { number: Size, time: MonotonicTime, first_block: Size, count: Size, data: [u8] }

internal fn Volume.all_blocks(self) -> Run { Run { first_block: 0, count: u32(@block_count) } }

pub spec fn Run.has(self, block: Int) -> Bool { @first_block <= block < @first_block + @count }

pub spec fn take_in(runs: [Run], block: Int) -> Bool {
  any run in runs { run.has(block) }
}

// Returns the image with the blocks of these runs empty.
pub spec fn erased(image: Image, runs: [Run], block_size: Int) -> Image {
  opaque

  claim result.size == image.size
  claim every block in 0..image.size {
    result[block] == if take_in(runs, block) { empty_block(block_size) } else { image[block] }
  }

  range_list(0, image.size)
    .map(block => if take_in(runs, block) { empty_block(block_size) } else { image[block] })
}

pub spec fn lie_within(runs: [Run], block_count: Int) -> Bool {
  every run in runs { run.first_block + run.count <= block_count }
}

pub type Disk { pub readonly block_size: Count, pub readonly bytes: List<u8> }
  claim @bytes.size % @block_size == 0

pub spec fn Disk.blocks(self) -> Image { blocks_of(@bytes, @block_size) }

pub spec fn Disk.fits(self, volume: Volume) -> Bool {
  @block_size == volume.block_size and @blocks().size == volume.block_count
}

// Returns a disk of zeros.
pub fn Disk.new(block_size: Count, block_count: Count) -> Disk {
  claim result.block_size == block_size and result.blocks() == blank(block_size, block_count)

  Disk { block_size, bytes: List.filled(block_size * block_count, u8(0)) }
}

// Returns a disk that has these bytes, without copying them.
pub fn Disk.of(block_size: Count, take bytes: List<u8>) -> Disk {
  proved require bytes.size % block_size == 0

  Disk { block_size, bytes }
}

pub fn Disk.read(self, block: Size) -> [u8] {
  proved require block < @blocks().size
  claim result == @blocks()[block]

  @bytes.chunk(block, @block_size)
}

// Whether all of a block's bytes are zero.
pub fn Disk.is_empty_at(self, block: Size) -> Bool {
  proved require block < @blocks().size
  claim result == (@blocks()[block] == empty_block(@block_size))

  // With no early exit, this loop is vectorized.
  var bits: u8 = 0
  data = @read(block)
  for at, byte in data {
    invariant (bits == 0) == every i in 0..at { data[i] == 0 }

    bits |= byte
  }

  bits == 0
}

// Stores `data`, which may cover several blocks, from the start of `first_block`.
pub fn Disk.write(edit self, first_block: Size, data: [u8]) {
  require first_block * @block_size + data.size <= @bytes.size
  claim @block_size == old @block_size
  claim if data.size % @block_size == 0 {
    @blocks() == written((old self).blocks(), first_block, blocks_of(data, @block_size))
  }

  start = first_block * @block_size
  @bytes[start..start + data.size].copy_from(data)
}

// Makes the blocks of these runs empty.
pub fn Disk.erase(edit self, runs: [Run]) {
  proved require lie_within(runs, @blocks().size)
  claim @block_size == old @block_size
  claim @blocks() == erased((old self).blocks(), runs, @block_size)

  for done, run in runs {
    invariant @blocks() == erased((old self).blocks(), runs[..done], @block_size)

    start = run.first_block * @block_size
    @bytes[start..start + run.count * @block_size].fill(0)
  }
}
