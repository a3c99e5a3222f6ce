// Two sites and a link that takes time, for tests that play a millisecond at a time.

import farcopy { Count, Journal, Mirror, Options, Volume }
import random
import /core/wire

pub const block_size = 8

data InTransit { message: List<u8>, arrives_ms: Int }

pub data Link {
  volume: Volume,
  journal: Journal,
  mirror: Mirror,
  round_trip_ms: Int,
  now: MonotonicTime,
  ms: Int = 0,
  rng: random.Rng = random.new(1),
  outward: Deque<InTransit> = Deque(),
  homeward: Deque<InTransit> = Deque(),
  // How many frames the journal has made, including those that were lost.
  frames: Int = 0,
  // The blocks and the runs that the answers so far have covered.
  blocks_answered: Int = 0,
  runs_answered: Int = 0,
  // The furthest that the frames have got, and the position of a question that has had no reply.
  blocks_sent: Int = 0,
  open_question: Size? = none,
}

// If `starts_full`, the journal starts from a disk with no empty block.
pub fn Link.new(
  block_count: Count,
  options: Options = Options {},
  round_trip_ms: Int = 20,
  starts_full: Bool = false,
) -> Link {
  volume = Volume { id: 7, block_size, block_count }
  now = Clock.monotonic()
  journal = if starts_full {
    Journal.starting_from(volume, List.filled(block_size * block_count, u8(255)), now, options)
  } else {
    Journal(volume, options)
  }

  Link { volume, journal, mirror: Mirror(volume), round_trip_ms, now }
}

pub fn Link.write(edit self, block: Int) {
  @journal.write(block, u64(@journal.writes + 1).le_bytes(), @now)
}

pub fn Link.write_at_random(edit self, count: Int) {
  for _ in 0..count { @write(@rng.below(@volume.block_count)) }
}

// Delivers the frames and the answers that are due.
pub fn Link.deliver(edit self) {
  while pop_due(edit @outward, @ms) is some(frame) {
    message = @mirror.receive(frame)
    @homeward.push_back(InTransit { message, arrives_ms: @ms + @round_trip_ms / 2 })
  }

  while pop_due(edit @homeward, @ms) is some(answer) {
    @journal.acknowledge(answer, @now)
    if wire.has_reply_tag(answer) {
      reply = wire.read_reply(answer, @volume)
      @runs_answered = max(@runs_answered, reply.answer.position + reply.runs.size)
      if @open_question == reply.answer.position { @open_question = none }
    } else {
      @blocks_answered = wire.read_ack(answer, @volume).position
    }
  }
}

fn pop_due(edit line: Deque<InTransit>, ms: Int) -> List<u8>? {
  if (try line.first()).arrives_ms > ms { none } else { line.pop_front()?.message }
}

// Asks for one frame, and returns whether there was one.
pub fn Link.send(edit self, is_lost: Bool = false) -> Bool {
  var message = List<u8>()
  if not @journal.next_frame(edit message, @now) { return false }
  @frames += 1
  if wire.has_question_tag(message) {
    @open_question = wire.read_question(message, @volume).position
  } else {
    frame = wire.read_frame(message, @volume)
    @blocks_sent = max(@blocks_sent, frame.position + frame.block_count())
  }

  arrives_ms = @ms + @round_trip_ms.ceil_div(2)
  if not is_lost { @outward.push_back(InTransit { message, arrives_ms }) }
  true
}

pub fn Link.has_unacknowledged_frames(self) -> Bool {
  @blocks_sent > @blocks_answered or @open_question is not none
}

pub fn Link.tick(edit self) {
  @ms += 1
  @now += 1ms
}

pub fn Link.seconds_at_risk(self) -> Int { @journal.seconds_at_risk(@now) }
