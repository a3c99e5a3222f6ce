// The words and lemmas that the messages' claims use. None of this is compiled.

part of wire

// What a frame says, for the claims. A number is 0 where the frame has none.
pub spec data Delivery {
  journal_id: Int,
  ring_blocks: Int,
  predecessor: Int,
  recipient: Int,
  position: Int,
  writes: Int,
  entries: List<Entry>,
}

pub spec fn Sender.delivery(self, position: Int, completes: Size?, entries: [Entry]) -> Delivery {
  Delivery {
    journal_id: @journal_id,
    ring_blocks: @ring_blocks,
    predecessor: @predecessor else 0,
    recipient: @recipient else 0,
    position,
    writes: completes else 0,
    entries,
  }
}

// Whether these bytes are a frame for this volume.
pub spec fn is_frame(message: [u8], volume: Volume) -> Bool {
  opaque

  claim if result { message.size >= 4 and message[..4] == frame_tag }

  is_sealed(message)
    and is_draft(unsealed(message), volume)
    and delivery(message, volume).entries.size == stated_count(unsealed(message))
    and can_deliver(delivery(message, volume), volume)
}

pub spec fn can_deliver(delivery: Delivery, volume: Volume) -> Bool {
  (delivery.entries.size > 0 or delivery.writes == 0)
    and every entry in delivery.entries { entry.block < volume.block_count }
}

pub spec fn delivery(message: [u8], volume: Volume) -> Delivery {
  drafted(unsealed(message), volume)
}

// Whether these bytes are a frame's header and some whole blocks, with no checksum.
pub spec fn is_draft(bytes: [u8], volume: Volume) -> Bool {
  has_header(bytes, frame_tag, volume)
    and bytes.size >= entries_start
    and number_at(bytes, writes_start) <= max_size
    and number_at(bytes, ring_blocks_start) <= max_size
    and (bytes.size - entries_start) % (block_number_size + volume.block_size) == 0
}

// How many blocks a frame says that it has.
pub spec fn stated_count(bytes: [u8]) -> Int { number_at(bytes, entry_count_start) }

pub spec fn drafted(bytes: [u8], volume: Volume) -> Delivery {
  Delivery {
    journal_id: number_at(bytes, journal_id_start),
    ring_blocks: number_at(bytes, ring_blocks_start),
    predecessor: number_at(bytes, predecessor_start),
    recipient: number_at(bytes, recipient_start),
    position: number_at(bytes, position_start),
    writes: number_at(bytes, writes_start),
    entries: entries_in(
      bytes[min(entries_start, bytes.size)..],
      block_number_size + volume.block_size,
    ),
  }
}

// Whether these bytes are an acknowledgment for this volume.
pub spec fn is_ack(message: [u8], volume: Volume) -> Bool {
  opaque

  claim if result { message.size >= 4 and message[..4] == ack_tag }

  is_sealed(message)
    and has_header(unsealed(message), ack_tag, volume)
    and unsealed(message).size == ack_size
    and answerer(message) != 0
}

// The position of the first block that an acknowledgment says is missing.
pub spec fn acknowledged(message: [u8]) -> Int { number_at(unsealed(message), position_start) }

// The id of the journal that an acknowledgment is for.
pub spec fn addressee(message: [u8]) -> Int { number_at(unsealed(message), journal_id_start) }

// The id of the mirror that made an acknowledgment.
pub spec fn answerer(message: [u8]) -> Int { number_at(unsealed(message), ack_mirror_id_start) }

pub spec fn says(message: [u8], said: Ack) -> Bool {
  addressee(message) == said.journal_id
    and answerer(message) == said.mirror_id
    and acknowledged(message) == said.position
}

pub spec fn is_sealed(message: [u8]) -> Bool {
  message.size >= checksum_size
    and message.load_le32(message.size - checksum_size) == crc.crc32c_of(0, unsealed(message))
}

pub spec fn unsealed(message: [u8]) -> [u8] { message[..max(message.size - checksum_size, 0)] }

// The volume's offsets are written out, so that a slip in the code's constants can't change both.
spec fn has_header(bytes: [u8], tag: [u8], volume: Volume) -> Bool {
  bytes.size >= header_size
    and bytes[..4] == tag
    and bytes.load_le64(4) == u64.wrap(volume.id)
    and bytes.load_le32(12) == volume.block_size
    and bytes.load_le32(16) == volume.block_count
    and number_at(bytes, position_start) <= max_size
    and number_at(bytes, journal_id_start) != 0
}

spec fn number_at(bytes: [u8], at: Int) -> Int {
  if 0 <= at <= bytes.size - 8 { bytes.load_le64(at) } else { 0 }
}

spec fn entries_in(bytes: [u8], entry_size: Int) -> List<Entry> {
  require entry_size > block_number_size

  blocks_of(bytes, entry_size)
    .map(entry => Entry { block: entry.load_le32(0), data: entry[block_number_size..] })
}

pub spec fn Frame.delivery(self) -> Delivery {
  @sender.delivery(@position, @completes, entries_in(@entries, @entry_size))
}

pub spec fn Frame.block_size(self) -> Int { @entry_size - block_number_size }
