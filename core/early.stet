// The frames that reached the mirror ahead of their turn, as they came off the link.

import ./disk { Volume }
import ./wire { Delivery, Frame }

data Kept { message: List<u8>, block_count: Size }

pub type Early {
  pub readonly volume: Volume,
  // By the position of each frame's first block. A frame that's sent again begins and ends where it
  // did before, so these don't overlap.
  frames: Map<Size, Kept> = Map(),
  // How many blocks they have in all.
  pub readonly block_count: Size = 0,
}
  claim @block_count == @frames.values().sum(kept => kept.block_count)
  claim every position, kept in @frames {
    wire.is_frame(kept.message, @volume)
      and wire.delivery(kept.message, @volume).position == position
      and wire.delivery(kept.message, @volume).entries.size == kept.block_count
  }
  claim every method { @volume == old @volume }

pub spec fn Early.has(self, position: Int) -> Bool {
  0 <= position <= 1 << 56 and @frames.has(position)
}

pub spec fn Early.at(self, position: Int) -> Delivery {
  require @has(position)

  wire.delivery(@frames[position].message, @volume)
}

pub fn Early.new(volume: Volume) -> Early { Early { volume } }

// Keeps the message that `frame` was read from, unless it's a repeat or there would be more blocks
// than its journal's ring holds. That ring has every block that the journal's own mirror lacks, so
// only another mirror, such as a restarted one, runs out of room.
pub fn Early.keep(edit self, message: [u8], frame: Frame) {
  proved require wire.is_frame(message, @volume)
  proved require frame.delivery() == wire.delivery(message, @volume)

  block_count = frame.block_count()
  if @frames.has(frame.position) or @block_count + block_count > frame.ring_blocks { return }
  @frames[frame.position] = Kept { message, block_count }
  @block_count += block_count
}

// Removes and returns the message whose frame begins at this position, if there's one.
pub fn Early.take_at(edit self, position: Size) -> List<u8>? {
  kept = try @frames.swap_remove(position)
  @block_count -= kept.block_count
  kept.message
}
