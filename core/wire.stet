// The messages that cross the link. Two of them carry every write, and question.stet has two more
// that follow a takeover. Numbers are little-endian.
//
//   4 bytes   "FCF4" for a frame, or "FCA2" for an acknowledgment
//   16 bytes  the volume: its id in 8 bytes, its block size in 4 and its block count in 4
//   8 bytes   a position, which counts the blocks that the journal has sent, without repeats. A
//             frame gives that of its first block, and an acknowledgment that of the first one
//             that's missing
//   8 bytes   the id of the journal that made the frame, or that the acknowledgment is for
//   the body
//   4 bytes   the CRC-32C of all the above
//
// An acknowledgment's body is the id of the mirror that made it, in 8 bytes. A frame's is:
//
//   8 bytes   0, or if the mirror should now apply all that it holds, how many writes that
//             completes
//   8 bytes   how many blocks follow
//   8 bytes   how many blocks the journal's ring holds
//   8 bytes   0, or if the journal took over, the id of the one that it took over from
//   8 bytes   0, or the id of the only mirror that may take these blocks
//   the rest  the blocks, each as its number in 4 bytes and then its contents
//
// A frame with no block is a check, which only asks for an answer. It completes no write.

part question, specs/question, specs/wire

import clock { random_id }
import crc
import ./disk { Count, Run, Volume, lie_within }
import ./image { Entry, blocks_of }

const frame_tag = "FCF4"
const ack_tag = "FCA2"

const checksum_size = 4
const block_number_size = 4

// Where each field begins, counted from the start of the message. All messages have this header.
const tag_size = 4
const volume_id_start = tag_size
const block_size_start = volume_id_start + 8
const block_count_start = block_size_start + 4
const position_start = block_count_start + 4
const journal_id_start = position_start + 8
const header_size = journal_id_start + 8

// A frame's body.
const writes_start = header_size
const entry_count_start = writes_start + 8
const ring_blocks_start = entry_count_start + 8
const predecessor_start = ring_blocks_start + 8
const recipient_start = predecessor_start + 8
const entries_start = recipient_start + 8

// An acknowledgment's body.
const ack_mirror_id_start = header_size
const ack_size = ack_mirror_id_start + 8

// The largest position or number of writes, which is the largest Size.
pub const max_size = 1 << 56

// Tells a site from every other with the same Volume, such as the one that ran before a restart.
// It's never 0, which in a message stands for none.
pub type SiteId = u64 where it > 0

pub fn new_site_id() -> SiteId { u64(random_id(Int.max_value())) + 1 }

// What every frame of one journal's blocks says about that journal.
pub data Sender {
  journal_id: SiteId,
  ring_blocks: Size,
  // The journal that it took over from.
  predecessor: SiteId? = none,
  // The only mirror that may take its blocks, if they don't make a whole disk elsewhere.
  recipient: SiteId? = none,
}

pub type BadMessage = damaged | wrong_volume | wrong_journal | malformed

BadMessage is Shown {
  fn text(self) -> Text {
    match self {
      :damaged => "the message is incomplete, or doesn't match its checksum"
      :wrong_volume => "the message is for another volume"
      :wrong_journal => "the message is from or for another journal, such as one that restarted"
      :malformed => "the message is intact, but isn't one that the other site could have sent"
    }
  }
}

// A frame that has been checked. It borrows the message that it was read from.
pub type Frame {
  pub readonly sender: Sender,
  pub readonly position: Size,
  // How many writes the far disk has once it applies this frame, or none if it has to wait for
  // more.
  pub readonly completes: Size?,
  entry_size: Int where it > block_number_size,
  entries: [u8],
}

pub fn Frame.block_count(self) -> Size {
  claim result == @delivery().entries.size

  @entries.size / @entry_size
}

// Whether it's a check, which has no block and only asks for an answer.
pub fn Frame.is_check(self) -> Bool { @block_count() == 0 }

// Whether this mirror may take its blocks.
pub fn Frame.is_for(self, mirror_id: SiteId) -> Bool {
  (@sender.recipient else mirror_id) == mirror_id
}

// Returns the number and the contents of one of the frame's blocks.
pub fn Frame.entry(self, index: Size) -> (u32, [u8]) {
  require index < @block_count()
  claim Entry { block: result.0, data: result.1 } == @delivery().entries[index]
  claim result.1.size == @block_size()

  entry = @entries.chunk(index, @entry_size)
  (entry.load_le32(0), entry[block_number_size..])
}

// Replaces `out` with the start of a frame. Add `count` blocks with `put_block`, and then `seal`
// it.
pub fn begin_frame(
  edit out: List<u8>,
  volume: Volume,
  sender: Sender,
  position: Size,
  completes: Size?,
  count: Size,
) {
  require completes != 0
  claim is_draft(out, volume) and stated_count(out) == count
  claim drafted(out, volume) == sender.delivery(position, completes, [])

  put_header(edit out, frame_tag, volume, sender.journal_id, position, entries_start)
  out.store_le64(writes_start, u64(completes else 0))
  out.store_le64(entry_count_start, u64(count))
  out.store_le64(ring_blocks_start, u64(sender.ring_blocks))
  out.store_le64(predecessor_start, sender.predecessor else 0)
  out.store_le64(recipient_start, sender.recipient else 0)
}

pub fn put_block(edit out: List<u8>, block: u32, data: [u8]) {
  claim every volume: Volume {
    if is_draft(old out, volume) and data.size == volume.block_size {
      before = drafted(old out, volume)
      is_draft(out, volume)
        and stated_count(out) == stated_count(old out)
        and drafted(out, volume)
          == Delivery { ..before, entries: before.entries + [Entry { block, data }] }
    }
  }

  out.put_le32(block)
  out.extend(data)
}

pub fn seal(edit out: List<u8>) {
  claim is_sealed(out) and unsealed(out) == old out

  out.put_le32(crc.crc32c(0, out))
}

pub fn read_frame(message: [u8], volume: Volume) -> Frame fails BadMessage {
  claim never panics
  claim succeeds == is_frame(message, volume)
  claim if succeeds {
    result.delivery() == delivery(message, volume)
      and result.block_size() == volume.block_size
      and result.completes != 0
      and can_deliver(result.delivery(), volume)
  }

  (journal_id, position, bytes) = open(message, frame_tag, volume)
  writes = size_at(bytes, writes_start)
  count = size_at(bytes, entry_count_start)
  ring_blocks = size_at(bytes, ring_blocks_start)
  predecessor = id_at(bytes, predecessor_start)
  recipient = id_at(bytes, recipient_start)
  entries = bytes[entries_start..]
  entry_size = block_number_size + volume.block_size
  if (entries.is_empty() and writes != 0) or entries.size % entry_size != 0 { fail :malformed }

  // The checksum alone could miss a cut, since a block's contents can give it any value.
  if entries.size / entry_size != count { fail :damaged }

  frame = Frame {
    sender: Sender { journal_id, ring_blocks, predecessor, recipient },
    position,
    completes: if writes == 0 { none } else { writes },
    entry_size,
    entries,
  }

  prove frame.delivery() == delivery(message, volume)
  for index in 0..frame.block_count() {
    if frame.entry(index).0 >= volume.block_count { fail :malformed }
  }

  frame
}

// What an acknowledgment says. `position` is that of the first block that the mirror is missing.
pub data Ack { journal_id: SiteId, mirror_id: SiteId, position: Size }

pub fn ack(volume: Volume, said: Ack) -> List<u8> {
  claim is_ack(result, volume) and says(result, said)

  var out = List<u8>()
  out.reserve(ack_size + checksum_size)
  put_header(edit out, ack_tag, volume, said.journal_id, said.position, ack_size)
  out.store_le64(ack_mirror_id_start, said.mirror_id)
  seal(edit out)
  out
}

pub fn read_ack(message: [u8], volume: Volume) -> Ack fails BadMessage {
  claim never panics
  claim succeeds == is_ack(message, volume)
  claim if succeeds { says(message, result) }

  (journal_id, position, bytes) = open(message, ack_tag, volume)
  if bytes.size != ack_size { fail :malformed }
  mirror_id = id_at(bytes, ack_mirror_id_start) else fail :malformed
  Ack { journal_id, mirror_id, position }
}

// Replaces `out` with `size` bytes that begin with a header. Growing it just once makes small
// messages faster.
inline fn put_header(
  edit out: List<u8>,
  tag: Str,
  volume: Volume,
  journal_id: SiteId,
  position: Size,
  size: Size = header_size,
) {
  proved require tag.size == tag_size and size >= header_size
  claim out.size == size and has_header(out, tag, volume)
  claim number_at(out, position_start) == position
    and number_at(out, journal_id_start) == journal_id

  out.clear()
  out.grow_to(size, 0)
  out[..tag_size].copy_from(tag)
  out.store_le64(volume_id_start, u64.wrap(volume.id))
  out.store_le32(block_size_start, u32(volume.block_size))
  out.store_le32(block_count_start, u32(volume.block_count))
  out.store_le64(position_start, u64(position))
  out.store_le64(journal_id_start, journal_id)
}

// Checks what all kinds of message share. Returns the journal's id, the position, and the whole
// message without its checksum.
fn open(message: [u8], tag: Str, volume: Volume) -> (SiteId, Size, [u8]) fails BadMessage {
  proved require tag.size == tag_size
  claim succeeds == (is_sealed(message) and has_header(unsealed(message), tag, volume))
  claim if succeeds {
    result.0 == number_at(unsealed(message), journal_id_start)
      and result.1 == number_at(unsealed(message), position_start)
      and result.2 == unsealed(message)
  }

  end = message.size - checksum_size
  if end < header_size or message.load_le32(end) != crc.crc32c(0, message[..end]) { fail :damaged }
  if not message.starts_with(tag) { fail :malformed }

  is_ours = message.load_le64(volume_id_start) == u64.wrap(volume.id)
    and message.load_le32(block_size_start) == volume.block_size
    and message.load_le32(block_count_start) == volume.block_count
  if not is_ours { fail :wrong_volume }

  journal_id = id_at(message, journal_id_start) else fail :malformed
  (journal_id, size_at(message, position_start), message[..end])
}

fn id_at(bytes: [u8], at: Size) -> SiteId? fails BadMessage {
  claim succeeds == (at + 8 <= bytes.size)
  claim if succeeds { (result else 0) == number_at(bytes, at) }

  SiteId.of(bytes.le64(at) else fail :malformed)
}

fn size_at(bytes: [u8], at: Size) -> Size fails BadMessage {
  claim succeeds == (at + 8 <= bytes.size and number_at(bytes, at) <= max_size)
  claim if succeeds { result == number_at(bytes, at) }

  number = bytes.le_i64(at) else fail :malformed
  Size.of(number) else fail :malformed
}
