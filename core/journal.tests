// Runs a journal and a mirror over a link that loses, repeats, reorders and damages messages, and
// checks rules 1 to 5 of NOTES.md, for a pair that never restarts. The plain version that they're
// held to is a list of every state that the main disk has been in.

import random
import ./backlog { Group }

type Few = Int where 1 <= it <= 4
type RingSize = Int where 1 <= it <= 40
type Fate = arrives | is_lost | is_repeated | is_damaged

// A caller may pass times out of order, by a little or by a lot.
table Jump  | by_how_much: Duration {
  just_back | -1us
  back      | -300ms
  far_back  | -24h * 36_500
  far_ahead | 24h * 36_500
}

// The sizes lie on both sides of the ring's, and of a word of the bitmap.
table Shape | block_size: Count | block_count: Count {
  small     | 3                 | 16
  one_byte  | 1                 | 1
  one_block | 64                | 1
  tiny      | 1                 | 5
  sectors   | 512               | 3
  one_word  | 4                 | 64
  long      | 2                 | 131
}

// A write's first block wraps around the disk, and it stops at the disk's end. The number in a
// `carry` or an `answer` picks one of the messages that are on their way.
type Step =
  | write(u8, Few)
  | write_many(u8, u8)
  | wait(u8)
  | jump(Jump)
  | send
  | carry(u8, Fate)
  | answer(u8, Fate)

data Setup {
  shape: Shape,
  id: Int,
  ring_blocks: RingSize,
  frame_blocks: Few,
  has_large_frames: Bool,
  window_blocks: RingSize?,
  interval_ms: u8,
}

// A group as it was when it began to leave, with its entries.
data Departure { group: Group, entries: List<(u32, List<u8>)> }

data World {
  journal: Journal,
  mirror: Mirror,
  now: MonotonicTime,
  frames: List<List<u8>> = [],
  acks: List<List<u8>> = [],
  // The main disk after each number of writes, from 0.
  history: List<List<u8>>,
  // When each write was made.
  times: List<MonotonicTime> = [],
  // Each acknowledgment, with how many writes the mirror had applied when it made that one.
  applied_at: Map<List<u8>, Size> = Map(),
  // The most writes that an acknowledgment has told the journal of.
  confirmed: Size = 0,
  departures: List<Departure> = [],
  // The position of each block that has reached the mirror, and the first that hasn't.
  arrived: Set<Int> = Set(),
  first_missing: Size = 0,
}

fn World.new(setup: Setup) -> World {
  volume = Volume {
    id: setup.id,
    block_size: setup.shape.block_size,
    block_count: setup.shape.block_count,
  }

  options = Options {
    ring_blocks: setup.ring_blocks,
    frame_blocks: setup.frame_blocks * if setup.has_large_frames { 16 } else { 1 },
    window_blocks: setup.window_blocks,
    group_interval: Duration.from_ms(setup.interval_ms),
    resend_after: 500ms,
  }

  World {
    journal: Journal(volume, options),
    mirror: Mirror(volume),
    now: Clock.monotonic(),
    history: [List.filled(volume.block_size * volume.block_count, u8(0))],
  }
}

fn World.step(edit self, step: Step) {
  applied_before = @mirror.applied_writes
  match step {
    :write(block, count) => @write(block, count)
    :write_many(block, extra) => @write(block, 1 + Int(extra))
    :wait(ms) => @now += Duration.from_ms(ms)
    :jump(jump) => @now += jump.by_how_much
    :send => @send()
    :carry(pick, fate) => if arrival(edit @frames, pick, fate) is some(frame) {
      if fate is :is_damaged {
        expect @mirror.receive(frame) fails :damaged
      } else {
        ack = @mirror.receive(frame)
        @check_answer(frame, ack)
        @applied_at[ack] = @mirror.applied_writes
        @acks.push(ack)
      }
    }
    :answer(pick, fate) => if arrival(edit @acks, pick, fate) is some(ack) {
      if fate is :is_damaged {
        expect @journal.acknowledge(ack, @now) fails :damaged
      } else {
        @journal.acknowledge(ack, @now)
        @confirmed = max(@confirmed, @applied_at.get(ack) else panic("an unknown acknowledgment"))
      }
    }
  }

  expect @journal.image() == @history[@history.size - 1]
  expect @mirror.image() == @history[@mirror.applied_writes]
  expect @mirror.applied_writes >= applied_before
  expect @journal.status().ring_used <= @journal.options.ring_blocks
  @check_departures()
  @check_exposure()
}

// No frame that arrives is wasted, whatever the order. An answer covers all that has arrived up to
// the first gap and nothing beyond, and the mirror shows the last moment that those blocks
// complete.
fn World.check_answer(edit self, message: [u8], ack: [u8]) {
  frame = wire.read_frame(message, @journal.volume)
  for index in 0..frame.block_count() { @arrived.add(frame.position + index) }
  while @arrived.has(@first_missing) { @first_missing += 1 }
  expect wire.read_ack(ack, @journal.volume).position == @first_missing

  shown = @departures.last_where(
    left => left.group.end <= @first_missing and left.group.completes is not none
  )
  expect @mirror.applied_writes == (shown?.group.completes else 0)
}

// The exposure covers every write that the mirror lacks, and is no more than the journal has to
// assume from what it has heard.
fn World.check_exposure(self) {
  exposure = @journal.exposure(@now)
  expect exposure >= @age_of_writes_after(@mirror.applied_writes)
  expect exposure == @age_of_writes_after(@confirmed)
  expect Duration.from_seconds(@journal.seconds_at_risk(@now)) >= exposure
  expect @journal.is_caught_up() == (@confirmed == @times.size)
}

fn World.age_of_writes_after(self, count: Size) -> Duration {
  max(@now - (@times[count..].min() else @now), 0s)
}

fn World.write(edit self, pick: Int, most: Int) {
  Volume { block_size, block_count, .. } = @journal.volume
  block = pick % block_count
  count = min(most, block_count - block)
  number = @history.size
  data = List<List<u8>>.filled_by(count, i => contents(number, i, block_size)).flatten()
  needs_bitmap = @journal.status().bitmap_blocks > 0
    or @least_room_needed(block, count) > @journal.options.ring_blocks
  @journal.write(block, data, @now)
  expect (@journal.status().bitmap_blocks > 0) == needs_bitmap

  var disk = copy @history[number - 1]
  for i, byte in data { disk[block * block_size + i] = byte }
  @history.push(disk)
  @times.push(@now)
}

// No two blocks of three bytes or more are written with the same contents, so a stale or misplaced
// one can't pass for a fresh one.
fn contents(write_number: Int, index: Int, block_size: Count) -> List<u8> {
  stamp = [write_number + 37 * index, write_number / 256, index]
  List.filled_by(block_size, at => u8.wrap(stamp[at % 3] + at / 3))
}

// The ring has to hold what's being sent, and one version of each block that's unsent or in this
// write.
fn World.least_room_needed(self, first_block: Int, count: Int) -> Int {
  ring = @journal.backlog.ring
  boundary = @departures.last()?.group.end else 0
  var blocks = Set.of(@entries(boundary, ring.end).map(entry => Int(entry.0)))
  for block in first_block..first_block + count { blocks.add(block) }
  boundary - ring.start + blocks.size
}

fn World.send(edit self) {
  var frame = List<u8>()
  if not @journal.next_frame(edit frame, @now) { return }
  @frames.push(frame)
  if wire.read_frame(frame, @journal.volume).block_count() == 0 {
    expect @journal.is_caught_up()
    return
  }

  group = @journal.backlog.sending.last() else panic("a frame left with no group")
  if group.start == (@departures.last()?.group.end else 0) {
    @departures.push(Departure { group, entries: @entries(group.start, group.end) })
  }
}

// The groups that are being sent are those that left and aren't acknowledged, each as it was.
fn World.check_departures(self) {
  acknowledged = @journal.backlog.ring.start
  on_the_way = @departures[@departures.partition_point(left => left.group.end <= acknowledged)..]
  expect @journal.backlog.sending.map(group => group) == on_the_way.map(left => left.group)
  for left in on_the_way {
    from = max(left.group.start, acknowledged)
    expect @entries(from, left.group.end) == left.entries[from - left.group.start..]
  }
}

fn World.entries(self, from: Size, to: Size) -> List<(u32, List<u8>)> {
  List.filled_by(to - from, i => {
    (block, data) = @journal.backlog.ring.entry(from + i)
    (block, copy data)
  })
}

// Returns a message as it comes off the link, if it does.
fn arrival(edit link: List<List<u8>>, pick: u8, fate: Fate) -> List<u8>? {
  if link.is_empty() { return none }
  at = Int(pick) % link.size
  var message = if fate is :is_repeated { copy link[at] } else { link.remove(at) }
  if fate is :is_damaged { message[Int(pick) % message.size] ^= 0x10 }
  if fate is :is_lost { none } else { message }
}

// The writes stop, and the link loses all that it has and then heals. One timeout later, the mirror
// has to catch up, at a block or more for each frame.
fn World.heal(edit self) {
  @step(:send)
  @frames.clear()
  @acks.clear()
  @now += 500ms
  for _ in 0..@journal.options.ring_blocks + @journal.volume.block_count {
    for step in [Step.send, :carry(0, :arrives), :answer(0, :arrives)] { @step(step) }
  }

  expect @mirror.image() == @journal.image() and @mirror.applied_writes == @history.size - 1
  expect @journal.backlog.ring.used() == 0
}

test "the rules hold over any link" (setup: Setup, steps: List<Step>) {
  var world = World(setup)
  for step in steps { world.step(step) }
  world.heal()
}

// Generated lists are too short to go around the ring many times. Here the load, the number of busy
// blocks and the link's quality change every 50 steps.
test "the rules hold through long spells of heavy and light load" (setup: Setup, seed: u32) {
  var world = World(setup), rng = random.new(seed)
  for _ in 0..12 {
    load = rng.float()
    trouble = rng.float().powi(3)
    busy_blocks = 1 + rng.below(setup.shape.block_count)
    for _ in 0..50 {
      world.step(random_step(edit rng, load, trouble, busy_blocks))
    }
  }

  world.heal()
}

fn random_step(edit rng: random.Rng, load: F64, trouble: F64, busy_blocks: Int) -> Step {
  if rng.chance(0.15) { return :wait(u8(rng.below(256))) }
  if rng.chance(0.1 * trouble) { return :jump(Jump.all[rng.below(Jump.all.size)]) }
  if rng.chance(load) {
    block = u8(rng.below(busy_blocks))
    if rng.chance(0.02) { return :write_many(block, u8(rng.below(256))) }
    return :write(block, max(1, rng.between(-4, 4)))
  }

  pick = if rng.chance(trouble) { u8(rng.below(256)) } else { 0 }
  fate = if rng.chance(trouble) { Fate.all[rng.below(Fate.all.size)] } else { :arrives }
  match rng.below(3) {
    0 => :send
    1 => :carry(pick, fate)
    else => :answer(pick, fate)
  }
}

test "an acknowledgment of blocks that were never sent is refused" {
  volume = Volume { id: 7, block_size: 1, block_count: 4 }
  now = Clock.monotonic()
  var journal = Journal(volume), mirror = Mirror(volume), frame = List<u8>()
  journal.write(0, "cd", now)
  too_soon = wire.ack(volume, Ack { journal_id: journal.id, mirror_id: 1, position: 2 })
  expect journal.acknowledge(too_soon, now) fails :malformed

  expect journal.next_frame(edit frame, now)
  journal.acknowledge(mirror.receive(frame), now)
  expect mirror.image() == "cd\0\0" and journal.is_caught_up()
}
