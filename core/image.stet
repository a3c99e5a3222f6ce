// The plain picture of a disk that the claims are written in. None of this is compiled.

// The contents of each block of a disk.
pub type Image = List<List<u8>>

// One version of one block.
pub spec data Entry { block: Int, data: List<u8> }

pub spec fn empty_block(block_size: Int) -> List<u8> { repeated_byte(0, block_size) }

pub spec fn blank(block_size: Int, block_count: Int) -> Image {
  range_list(0, block_count).map(_ => empty_block(block_size))
}

// Returns the image after each of these entries has been stored in it, in order.
pub spec fn replay(image: Image, entries: [Entry]) -> Image {
  claim result.size == image.size

  last = entries.last() else return image
  stored(replay(image, entries[..entries.size - 1]), last)
}

pub spec fn stored(image: Image, entry: Entry) -> Image {
  if 0 <= entry.block < image.size { image.with_item_at(entry.block, entry.data) } else { image }
}

// Returns the image with a run of its blocks replaced.
pub spec fn written(image: Image, first_block: Int, blocks: Image) -> Image {
  opaque

  claim result.size == image.size
  claim every block in 0..image.size {
    result[block]
      == if 0 <= block - first_block < blocks.size {
        blocks[block - first_block]
      } else {
        image[block]
      }
  }

  range_list(0, image.size).map(block => blocks.get(block - first_block) else image[block])
}

// Cuts bytes into whole blocks.
pub spec fn blocks_of(bytes: [u8], block_size: Int) -> Image {
  opaque

  require block_size > 0
  claim result.size == bytes.size / block_size
  claim every block in 0..result.size { result[block] == block_at(bytes, block_size, block) }
  claim every block in result { block.size == block_size }

  range_list(0, bytes.size / block_size).map(block => block_at(bytes, block_size, block))
}

pub spec fn block_at(bytes: [u8], block_size: Int, block: Int) -> [u8] {
  require block_size > 0, 0 <= block < bytes.size / block_size

  bytes[block * block_size..block * block_size + block_size]
}

// Replacing a block's last version does the same as adding a version at the end.
pub proof fn replace_last_version(image: Image, entries: [Entry], at: Int, entry: Entry) {
  require 0 <= at < entries.size, entries[at].block == entry.block
  require every later in at + 1..entries.size { entries[later].block != entry.block }
  claim replay(image, entries.with_item_at(at, entry)) == stored(replay(image, entries), entry)
}

pub proof fn same_blocks_same_bytes(a: [u8], b: [u8], block_size: Int) {
  require block_size > 0, a.size % block_size == 0, b.size % block_size == 0
  require blocks_of(a, block_size) == blocks_of(b, block_size)
  claim a == b

  prove every at in 0..a.size { a[at] == b[at] } by {
    prove blocks_of(a, block_size)[at / block_size][at % block_size] == a[at]
  }
}
