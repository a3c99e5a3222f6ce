import codec

const volume = Volume { id: 7, block_size: 2, block_count: 4 }

const journal_id: SiteId = 0x0b0a

pub const ring_blocks = 6

const plain = Sender { journal_id, ring_blocks }
const heir = Sender { ..plain, predecessor: 0x0f0e, recipient: 0x0d0c }

// Builds a sealed frame, for these tests and the mirror's.
pub fn frame_of(
  of: Volume,
  position: Size,
  completes: Size?,
  blocks: [(u32, Str)],
  sender: Sender = plain,
) -> List<u8> {
  var out = List<u8>()
  begin_frame(edit out, of, sender, position, completes, blocks.size)
  for (block, data) in blocks { put_block(edit out, block, data) }
  seal(edit out)
  out
}

fn sample() -> List<u8> { frame_of(volume, 5, 9, [(3, "ab"), (0, "cd")]) }

fn ack_of(position: Size) -> List<u8> {
  ack(volume, Answer { journal_id, mirror_id: 0x0d0c, position })
}

// Gives altered bytes a good checksum, so that they reach the later checks.
fn sealed(bytes: [u8]) -> List<u8> {
  var out = copy bytes
  seal(edit out)
  out
}

fn by_hand(tag: Str, hex: Str) -> List<u8> {
  sealed(concat([tag, codec.from_hex(hex) else panic("hex")]))
}

test "the format, worked by hand" {
  place = "0700000000000000" + "02000000" + "04000000" + "0500000000000000" + "0a0b000000000000"
  counts = "0900000000000000" + "0200000000000000" + "0600000000000000"
  blocks = "030000006162" + "000000006364"
  expect sample() == by_hand("FCF4", place + counts + "00".repeat(16) + blocks)
  expect frame_of(volume, 5, 9, [(3, "ab"), (0, "cd")], heir)
    == by_hand("FCF4", place + counts + "0e0f000000000000" + "0c0d000000000000" + blocks)
  expect ack_of(5) == by_hand("FCA2", place + "0c0d000000000000")
}

test "a frame reads back as it was written" {
  completes = each(none, some(9))
  sender = each(plain, heir)
  message = frame_of(volume, 5, completes, [(3, "ab"), (0, "cd")], sender)
  frame = read_frame(message, volume)
  expect frame.sender == sender
  expect frame.position == 5 and frame.completes == completes and frame.block_count() == 2

  var blocks = ""
  for index in 0..frame.block_count() {
    (block, data) = frame.entry(index)
    blocks.add("{block}={data.utf8_lossy()} ")
  }

  expect blocks == "3=ab 0=cd "
}

test "an acknowledgment reads back as it was written" (any_volume: Volume, answer: Answer) {
  expect read_ack(ack(any_volume, answer), any_volume) == answer
}

test "a flipped bit or a cut is noticed anywhere" {
  for at in 0..sample().size {
    expect read_frame(sample()[..at], volume) fails :damaged
    for bit in 0..8 {
      var message = sample()
      message[at] ^= u8(1) << bit
      expect read_frame(message, volume) fails :damaged
    }
  }
}

test "a frame with fewer or more blocks than it states is refused, even with a good checksum" {
  whole = sample()[..sample().size - checksum_size]
  last_block = whole.size - number_size - volume.block_size
  expect read_frame(sealed(whole[..last_block]), volume) fails :damaged
  expect read_frame(sealed(concat([whole, whole[last_block..]])), volume) fails :damaged
}

test "another volume's messages are refused" {
  other = each(
    Volume { ..volume, id: 8 },
    Volume { ..volume, block_size: 8 },
    Volume { ..volume, block_count: 5 },
  )

  expect read_frame(sample(), other) fails :wrong_volume
  expect read_ack(ack_of(1), other) fails :wrong_volume
}

test "an intact message that makes no sense is refused" {
  expect read_frame(frame_of(volume, 0, 1, []), volume) fails :malformed
  expect read_frame(frame_of(volume, 0, 1, [(0, "abc")]), volume) fails :malformed
  expect read_frame(frame_of(volume, 0, 1, [(0, "ab"), (4, "cd")]), volume) fails :malformed
  expect read_frame(sealed(sample()[..header_size + 3]), volume) fails :malformed
  expect read_frame(sealed(sample()[..entries_start - 1]), volume) fails :malformed
  expect read_ack(sealed(concat([ack_of(0)[..header_size], [0; 8]])), volume) fails :malformed
  expect read_frame(ack_of(0), volume) fails :malformed
  expect read_ack(sample(), volume) fails :malformed
  expect read_ack(sealed(ack_of(0)), volume) fails :malformed
  expect read_ack(sealed(ack_of(0)[..header_size]), volume) fails :malformed
  expect read_ack(
    sealed(concat([ack_of(0)[..27], [0x80], ack_of(0)[28..header_size + id_size]])),
    volume,
  ) fails :malformed
}
