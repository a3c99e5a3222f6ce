// The frames that reached the mirror ahead of their turn, as they came off the link.

import ./disk { Volume }
import ./wire { Delivery, Frame, max_size }

data Kept { message: List<u8>, block_count: Size }

pub type Early {
  pub readonly volume: Volume,
  // By the position of each frame's first block. A frame that's sent again begins and ends where it
  // did before, so these don't overlap.
  frames: Map<Size, Kept> = Map(),
  // How many blocks they have in all.
  pub readonly block_count: Size = 0,
}
  claim @block_count == @frames.values().sum(kept => kept.block_count)
  claim every position, kept in @frames {
    wire.is_frame(kept.message, @volume)
      and wire.delivery(kept.message, @volume).position == position
      and wire.delivery(kept.message, @volume).entries.size == kept.block_count
      and kept.block_count > 0
  }
  claim every method { @volume == old @volume }

// The frame that's kept at this position.
pub spec fn Early.at(self, position: Int) -> Delivery? {
  opaque

  claim result is not some(frame)
    or (frame.position == position and position <= max_size and frame.entries.size > 0)

  if not (0 <= position <= max_size) { return none }
  wire.delivery((try @frames.get(position)).message, @volume)
}

// Whether a frame isn't a repeat, and would leave no more blocks than its journal's ring holds.
pub spec fn Early.has_room_for(self, frame: Delivery) -> Bool {
  @at(frame.position) is none and @block_count + frame.entries.size <= frame.ring_blocks
}

pub fn Early.new(volume: Volume) -> Early {
  claim result.volume == volume and result.block_count == 0
  claim every position: Int { result.at(position) is none }

  Early { volume }
}

// Keeps the message that `frame` was read from, if there's room. The journal's ring has every block
// that its own mirror lacks, so only another mirror, such as a restarted one, runs out.
pub fn Early.keep(edit self, message: [u8], frame: Frame) {
  proved require wire.is_frame(message, @volume) and frame.block_count() > 0
  proved require frame.delivery() == wire.delivery(message, @volume)
  spec is_kept = (old self).has_room_for(frame.delivery())
  claim every position: Int {
    @at(position)
      == if is_kept and position == frame.position {
        some(frame.delivery())
      } else {
        (old self).at(position)
      }
  }

  claim @block_count <= max(old @block_count, frame.sender.ring_blocks)

  block_count = frame.block_count()
  if @frames.has(frame.position) or @block_count + block_count > frame.sender.ring_blocks { return }
  @frames[frame.position] = Kept { message, block_count }
  @block_count += block_count
}

// Removes and returns the message whose frame begins at this position, if there's one.
pub fn Early.take_at(edit self, position: Size) -> List<u8>? {
  claim match result {
    none => (old self).at(position) is none and identical(self, old self)
    some(message) => wire.is_frame(message, @volume)
      and (old self).at(position) == wire.delivery(message, @volume)
      and @block_count < old @block_count
  }

  claim every other: Int {
    @at(other) == if other == position { none } else { (old self).at(other) }
  }

  kept = try @frames.swap_remove(position)
  @block_count -= kept.block_count
  kept.message
}
