// The far site. It sets blocks aside as they arrive, and shows none of them until a frame says that
// together they make up a moment of the main disk.

import ./disk { Disk, Volume }
import ./wire { BadMessage, Frame }

pub type Mirror {
  volume: Volume,
  disk: Disk,
  stage: Stage,
  // The position of the next block that's expected.
  received: Size = 0,
  // The visible disk equals the main disk just after this many writes.
  pub readonly applied_writes: Size = 0,
}

pub fn Mirror.new(volume: Volume) -> Mirror {
  disk = Disk.new(volume.block_size, volume.block_count)
  Mirror { volume, disk, stage: Stage { place_of: List.filled(volume.block_count, u32(0)) } }
}

// Borrows the whole visible disk.
pub fn Mirror.image(self) -> [u8] { @disk.bytes }

// Takes a frame from the journal, and returns an acknowledgment to send back. A frame that's a
// repeat or is ahead of its turn is ignored, but still answered, since an earlier answer may have
// been lost.
pub fn Mirror.receive(edit self, message: [u8]) -> List<u8> fails BadMessage {
  claim if fails { identical(self, old self) }

  // Only the frame that's next in turn and ends a group can change what's visible.
  claim if succeeds and not ends_group(wire.read_frame(message, @volume), old @received) {
    @image() == (old self).image() and @applied_writes == old @applied_writes
  }

  frame = wire.read_frame(message, @volume)
  if frame.position == @received {
    for index in 0..frame.block_count() {
      (block, data) = frame.entry(index)
      @stage.put(block, data)
    }

    @received += frame.block_count()
    if frame.completes is some(writes) {
      @stage.move_to(edit @disk)
      @applied_writes = writes
    }
  }

  wire.ack(@volume, @received)
}

spec fn ends_group(frame: Frame, expected: Size) -> Bool {
  frame.position == expected and frame.completes is not none
}

// The blocks that have arrived and aren't visible yet. It keeps only the latest version of each, so
// it never outgrows the disk.
type Stage {
  blocks: List<u32> = [],
  contents: List<u8> = [],
  // For each block of the disk, its index in `blocks`. This is never cleared, so an index only
  // counts if `blocks` agrees.
  place_of: List<u32>,
}

fn Stage.put(edit self, block: Size, data: [u8]) {
  place = @place_of[block]
  if @blocks.get(place) == u32(block) {
    @contents.chunk(place, data.size).copy_from(data)
  } else {
    @place_of[block] = u32(@blocks.size)
    @blocks.push(u32(block))
    @contents.extend(data)
  }
}

fn Stage.move_to(edit self, edit disk: Disk) {
  for place, block in @blocks { disk.write(block, @contents.chunk(place, disk.block_size)) }
  @blocks.clear()
  @contents.clear()
}
