import codec

const volume = Volume { id: 7, block_size: 2, block_count: 4 }

const journal_id: SiteId = 0x0b0a

pub const ring_blocks = 6

const plain = Sender { journal_id, ring_blocks }
const heir = Sender { ..plain, predecessor: 0x0f0e, recipient: 0x0d0c }

// Builds a sealed frame, for these tests and the mirror's.
pub fn frame_of(
  of: Volume,
  position: Size,
  completes: Size?,
  blocks: [(u32, Str)],
  sender: Sender = plain,
) -> List<u8> {
  var out = List<u8>()
  begin_frame(edit out, of, sender, position, completes, blocks.size)
  for (block, data) in blocks { put_block(edit out, block, data) }
  seal(edit out)
  out
}

fn sample() -> List<u8> { frame_of(volume, 5, 9, [(3, "ab"), (0, "cd")]) }

fn ack_of(position: Size) -> List<u8> {
  ack(volume, Ack { journal_id, mirror_id: 0x0d0c, position })
}

// Gives altered bytes a good checksum, so that they reach the later checks.
fn sealed(bytes: [u8]) -> List<u8> {
  var out = copy bytes
  seal(edit out)
  out
}

fn by_hand(tag: Str, hex: Str) -> List<u8> {
  sealed(concat([tag, codec.from_hex(hex) else panic("hex")]))
}

test "the format, worked by hand" {
  place = "0700000000000000" + "02000000" + "04000000" + "0500000000000000" + "0a0b000000000000"
  counts = "0900000000000000" + "0200000000000000" + "0600000000000000"
  blocks = "030000006162" + "000000006364"
  expect sample() == by_hand("FCF4", place + counts + "00".repeat(16) + blocks)
  expect frame_of(volume, 5, 9, [(3, "ab"), (0, "cd")], heir)
    == by_hand("FCF4", place + counts + "0e0f000000000000" + "0c0d000000000000" + blocks)
  expect frame_of(volume, 5, none, [])
    == by_hand("FCF4", place + "00".repeat(16) + "0600000000000000" + "00".repeat(16))
  expect ack_of(5) == by_hand("FCA2", place + "0c0d000000000000")
}

test "a frame reads back as it was written" {
  completes = each(none, some(9))
  sender = each(plain, heir)
  message = frame_of(volume, 5, completes, [(3, "ab"), (0, "cd")], sender)
  frame = read_frame(message, volume)
  expect frame.sender == sender
  expect frame.position == 5 and frame.completes == completes and frame.block_count() == 2

  var blocks = ""
  for index in 0..frame.block_count() {
    (block, data) = frame.entry(index)
    blocks.add("{block}={data.utf8_lossy()} ")
  }

  expect blocks == "3=ab 0=cd "
}

test "an acknowledgment reads back as it was written" (any_volume: Volume, said: Ack) {
  expect read_ack(ack(any_volume, said), any_volume) == said
}

test "a flipped bit or a cut is noticed anywhere" {
  for at in 0..sample().size {
    expect read_frame(sample()[..at], volume) fails :damaged
    for bit in 0..8 {
      var message = sample()
      message[at] ^= u8(1) << bit
      expect read_frame(message, volume) fails :damaged
    }
  }
}

test "a frame with fewer or more blocks than it states is refused, even with a good checksum" {
  whole = sample()[..sample().size - checksum_size]
  last_block = whole.size - block_number_size - volume.block_size
  expect read_frame(sealed(whole[..last_block]), volume) fails :damaged
  expect read_frame(
    sealed(frame_of(volume, 5, none, [(3, "ab")])[..entries_start]),
    volume,
  ) fails :damaged
  expect read_frame(sealed(concat([whole, whole[last_block..]])), volume) fails :damaged
}

test "another volume's messages are refused" {
  other = each(
    Volume { ..volume, id: 8 },
    Volume { ..volume, block_size: 8 },
    Volume { ..volume, block_count: 5 },
  )

  expect read_frame(sample(), other) fails :wrong_volume
  expect read_ack(ack_of(1), other) fails :wrong_volume
}

test "an intact message that makes no sense is refused" {
  expect read_frame(frame_of(volume, 0, 1, []), volume) fails :malformed
  expect read_frame(frame_of(volume, 0, 1, [(0, "abc")]), volume) fails :malformed
  expect read_frame(frame_of(volume, 0, 1, [(0, "ab"), (4, "cd")]), volume) fails :malformed
  expect read_frame(sealed(sample()[..header_size + 3]), volume) fails :malformed
  expect read_frame(sealed(sample()[..entries_start - 1]), volume) fails :malformed
  expect read_ack(sealed(concat([ack_of(0)[..header_size], [0; 8]])), volume) fails :malformed
  expect read_frame(ack_of(0), volume) fails :malformed
  expect read_ack(sample(), volume) fails :malformed
  expect read_ack(sealed(ack_of(0)), volume) fails :malformed
  expect read_ack(sealed(ack_of(0)[..header_size]), volume) fails :malformed
  expect read_ack(
    sealed(concat([ack_of(0)[..27], [0x80], ack_of(0)[28..ack_size]])),
    volume,
  ) fails :malformed
}

const question = Question { journal_id, predecessor: 0x0f0e, first_run: 5, most_runs: 3 }
const page_head = ReplyHead { journal_id, mirror_id: 0x0d0c, first_run: 5, total_runs: 9 }
const two_runs: List<Run> = [Run { first_block: 0, count: 1 }, Run { first_block: 2, count: 2 }]

// Builds a sealed question, for these tests and the mirror's.
pub fn question_of(of: Volume, asked: Question) -> List<u8> {
  var out = List<u8>()
  put_question(edit out, of, asked)
  out
}

test "a question and a reply, worked by hand" {
  place = "0700000000000000" + "02000000" + "04000000" + "0500000000000000" + "0a0b000000000000"
  expect question_of(volume, question)
    == by_hand("FCQ2", place + "0e0f000000000000" + "0300000000000000")

  counts = "0900000000000000" + "0200000000000000"
  runs = "0000000001000000" + "0200000002000000"
  expect reply(volume, page_head, two_runs)
    == by_hand("FCR2", place + "0c0d000000000000" + counts + runs)
}

test "a question and a reply read back as they were written" (asked: Question, head: ReplyHead) {
  expect read_question(question_of(volume, asked), volume) == asked
  runs = two_runs[..each(0..3)]
  expect read_reply(reply(volume, head, runs), volume) == Reply { head, runs }
}

test "a question or a reply that's cut, too long or outside the disk is refused" {
  asked = question_of(volume, question)
  expect read_question(asked[..asked.size - 1], volume) fails :damaged
  expect read_question(sealed(asked), volume) fails :malformed

  whole = reply(volume, page_head, two_runs)
  expect read_reply(sealed(whole[..runs_start + run_size]), volume) fails :damaged
  expect read_reply(sealed(whole), volume) fails :damaged
  outside = each(Run { first_block: 3, count: 2 }, Run { first_block: 0xffff_ffff, count: 2 })
  expect read_reply(reply(volume, page_head, [outside]), volume) fails :malformed
}

test "a full reply is no longer than a full frame" {
  long = Volume { id: 7, block_size: each(1, 4, 5, 512), block_count: 10_000 }
  frame_blocks = each(1, 2, 64)
  runs = List.filled(runs_per_reply(long, frame_blocks), two_runs[0])
  block = "a".repeat(long.block_size)
  frame = frame_of(long, 0, none, List.filled(frame_blocks, (u32(0), block[..])))
  expect reply(long, page_head, runs).size <= frame.size
}
