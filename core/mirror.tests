import ./wire { Question, Sender, frame_of, question_of, ring_blocks }

const volume = Volume { id: 7, block_size: 2, block_count: 3 }

// Returns the position that the mirror acknowledges.
fn Mirror.deliver(edit self, position: Size, completes: Size?, blocks: [(u32, Str)]) -> Size {
  wire.read_ack(@receive(frame_of(volume, position, completes, blocks)), volume).position
}

fn Mirror.shows(self) -> Text { @image().utf8_lossy().replace("\0", ".") }

test "nothing is visible until the last frame of a group arrives" {
  var mirror = Mirror.new(volume)
  expect mirror.deliver(0, none, [(2, "aa"), (0, "bb")]) == 2
  expect mirror.shows() == "......" and mirror.applied_writes == 0
  expect mirror.deliver(2, 5, [(1, "cc")]) == 3
  expect mirror.shows() == "bbccaa" and mirror.applied_writes == 5
}

test "a repeated or early frame is answered, and changes nothing that shows" {
  var mirror = Mirror.new(volume)
  expect mirror.deliver(0, 1, [(0, "aa")]) == 1
  expect mirror.deliver(1, 2, [(0, "bb")]) == 2
  expect mirror.deliver(0, 1, [(0, "aa")]) == 2
  expect mirror.deliver(3, 4, [(1, "dd")]) == 2
  expect mirror.shows() == "bb...." and mirror.applied_writes == 2
}

test "an early frame is kept once, and only until its turn" {
  var mirror = Mirror.new(volume)
  for _ in 0..3 { expect mirror.deliver(1, 2, [(1, "bb"), (2, "cc")]) == 0 }
  expect mirror.early.block_count == 2
  expect mirror.deliver(0, 1, [(0, "aa")]) == 3
  expect mirror.deliver(1, 2, [(1, "bb"), (2, "cc")]) == 3
  expect mirror.early.block_count == 0
}

test "a mirror that missed the start keeps no more early blocks than the ring holds" {
  var mirror = Mirror.new(volume)
  for position in 1..100 by 2 {
    expect mirror.deliver(position, position, [(1, "bb"), (2, "cc")]) == 0
    expect mirror.early.block_count == min(position + 1, ring_blocks)
  }

  expect mirror.deliver(0, none, [(0, "aa")]) == 1 + ring_blocks
}

test "a check is answered, and never takes the place of an early frame" {
  var mirror = Mirror.new(volume)
  for position in 0..3 { expect mirror.deliver(position, none, []) == 0 }
  expect mirror.deliver(1, 2, [(1, "bb")]) == 0
  expect mirror.deliver(0, 1, [(0, "aa")]) == 2
  expect mirror.shows() == "aabb.."
}

test "an early frame ties the mirror to its journal" {
  var mirror = Mirror.new(volume), stranger = List<u8>()
  expect mirror.deliver(1, 2, [(1, "bb")]) == 0
  wire.begin_frame(edit stranger, volume, Sender { journal_id: 99, ring_blocks }, each(0, 2), 3, 1)
  wire.put_block(edit stranger, 2, "xx")
  wire.seal(edit stranger)
  expect mirror.receive(stranger) fails :wrong_journal
  expect mirror.deliver(0, 1, [(0, "aa")]) == 2
  expect mirror.shows() == "aabb.."
}

test "a block that arrives many times is held once, in its latest version" {
  var mirror = Mirror.new(volume)
  for position in 0..50 {
    _ = mirror.deliver(position, none, [(1, position.zero_pad(2))])
  }

  expect mirror.stage.contents.size == 2
  _ = mirror.deliver(50, 51, [(0, "aa")])
  expect mirror.shows() == "aa49.."
}

test "a frame with one bad block leaves nothing behind" {
  var mirror = Mirror.new(volume)
  expect mirror.deliver(0, 1, [(1, "aa"), (3, "bb")]) fails :malformed
  expect mirror.deliver(0, 1, [(0, "cc")]) == 1
  expect mirror.shows() == "cc...."
}

test "blocks for another mirror are answered, and neither shown nor kept" {
  var mirror = Mirror.new(volume)
  for_other = Sender { journal_id: 99, ring_blocks, recipient: mirror.id + 1 }
  for position in [1, 0] {
    answer = mirror.receive(frame_of(volume, position, 1, [(0, "aa")], for_other))
    expect wire.read_ack(answer, volume).position == 0
  }

  expect mirror.shows() == "......" and mirror.early.block_count == 0
  _ = mirror.receive(frame_of(volume, 0, 1, [(1, "bb")], Sender {
    ..for_other,
    recipient: mirror.id,
  }))

  expect mirror.shows() == "..bb.."
}

test "a new mirror says that it needs every block, and belongs to the journal that asked" {
  var mirror = Mirror.new(volume)
  asked = Question { journal_id: 99, predecessor: 98, first_run: each(0..3), most_runs: 5 }
  reply = wire.read_reply(mirror.receive(question_of(volume, asked)), volume)
  whole: List<Run> = [Run { first_block: 0, count: 3 }]
  expect reply.head.total_runs == 1 and reply.runs == if asked.first_run == 0 { whole } else { [] }

  expect mirror.deliver(0, 1, [(0, "aa")]) fails :wrong_journal
  expect mirror.receive(question_of(volume, Question {
    ..asked,
    journal_id: 97,
  })) fails :wrong_journal
}

test "an old site empties the blocks that it needed and wasn't sent, with its first write only" {
  needs: List<Run> = [Run { first_block: 1, count: 2 }]
  var mirror = Mirror.rejoining(98, none, volume, Disk.of(2, copy "xxyyzz".bytes), needs)
  heir = Sender { journal_id: 99, ring_blocks, predecessor: 98 }
  _ = mirror.receive(frame_of(volume, 0, none, [(2, "aa")], heir))
  expect mirror.shows() == "xxyyzz"
  _ = mirror.receive(frame_of(volume, 1, 1, [(2, "bb")], heir))
  expect mirror.shows() == "xx..bb"
  _ = mirror.receive(frame_of(volume, 2, 2, [(0, "cc")], heir))
  expect mirror.shows() == "cc..bb"
}
