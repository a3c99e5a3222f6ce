// The words and lemmas that the mirror's claims use. None of this is compiled.

part of mirror

internal spec fn Mirror.is_for(self, volume: Volume) -> Bool { @volume == volume }

internal spec fn Mirror.belongs_to(self, journal_id: Int) -> Bool {
  @journal_id is some(own) and own == journal_id
}

internal spec fn Mirror.is_open_to(self, journal_id: Int) -> Bool {
  @journal_id is none or @belongs_to(journal_id)
}

// The position of the next block that's expected.
internal spec fn Mirror.position(self) -> Int { @received }

internal spec fn Mirror.visible(self) -> Image { @disk.blocks() }

// What the visible disk would be with the blocks that are held back.
internal spec fn Mirror.pending(self) -> Image { @stage.over(@disk.blocks()) }

spec fn ends_group(frame: Frame, expected: Size) -> Bool {
  frame.position == expected and frame.completes is not none
}

spec fn Stage.has(self, block: Int) -> Bool {
  0 <= block < @place_of.size
    and @place_of[block] < @blocks.size
    and @blocks[@place_of[block]] == block
}

spec fn Stage.held(self) -> Image {
  claim result.size == @blocks.size

  blocks_of(@contents, @block_size)
}

// Returns the image with the staged blocks in place of its own.
spec fn Stage.over(self, image: Image) -> Image {
  opaque

  claim result.size == image.size
  claim every block in 0..image.size {
    result[block] == if @has(block) { @held()[@place_of[block]] } else { image[block] }
  }

  range_list(0, image.size)
    .map(block => if @has(block) { @held()[@place_of[block]] } else { image[block] })
}
