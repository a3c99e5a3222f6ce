// Two sites and a link that takes time, for tests that play a millisecond at a time.

import farcopy { Count, Options, Volume }
import random
import /core/wire
import ./sites { Sites }

pub const block_size = 8

data InTransit { message: List<u8>, arrives_ms: Int }

pub data Link {
  sites: Sites,
  round_trip_ms: Int,
  ms: Int = 0,
  rng: random.Rng = random.new(1),
  // Each line is in order of arrival.
  outward: Deque<InTransit> = Deque(),
  homeward: Deque<InTransit> = Deque(),
  // How many frames the journal has made, including those that were lost.
  frames: Int = 0,
  // The blocks and the runs that the answers so far have covered.
  blocks_answered: Int = 0,
  runs_answered: Int = 0,
  // The furthest that the frames have got, and the first run of a question that has had no reply.
  blocks_sent: Int = 0,
  open_question: Size? = none,
}

// If `starts_full`, the journal starts from a disk with no empty block.
pub fn Link.new(
  block_count: Count,
  options: Options = Options {},
  round_trip_ms: Int = 20,
  starts_full: Bool = false,
) -> Link {
  volume = Volume { id: 7, block_size, block_count }
  contents = if starts_full { List.filled(block_size * block_count, u8(255)) } else { none }
  Link { sites: Sites.of(volume, contents, options), round_trip_ms }
}

pub fn Link.write(edit self, block: Int) {
  @sites.journal.write(block, u64(@sites.journal.writes + 1).le_bytes(), @sites.now)
}

pub fn Link.write_at_random(edit self, count: Int) {
  for _ in 0..count { @write(@rng.below(@sites.volume.block_count)) }
}

// Delivers the frames and the answers that are due.
pub fn Link.deliver(edit self) {
  while pop_due(edit @outward, @ms) is some(frame) {
    message = @sites.mirror.receive(frame)
    @homeward.push_back(InTransit { message, arrives_ms: @ms + @round_trip_ms / 2 })
  }

  while pop_due(edit @homeward, @ms) is some(answer) {
    @sites.journal.acknowledge(answer, @sites.now)
    if wire.has_reply_tag(answer) {
      reply = wire.read_reply(answer, @sites.volume)
      @runs_answered = max(@runs_answered, reply.head.first_run + reply.runs.size)
      if @open_question == reply.head.first_run { @open_question = none }
    } else {
      @blocks_answered = wire.read_ack(answer, @sites.volume).position
    }
  }
}

fn pop_due(edit line: Deque<InTransit>, ms: Int) -> List<u8>? {
  if (try line.first()).arrives_ms > ms { none } else { line.pop_front()?.message }
}

// Asks for one frame, and returns whether there was one. It takes `detour_ms` longer than usual, so
// later frames may overtake it.
pub fn Link.send(edit self, is_lost: Bool = false, detour_ms: Int = 0) -> Bool {
  message = @sites.send() else return false
  @frames += 1
  if wire.has_question_tag(message) {
    @open_question = wire.read_question(message, @sites.volume).first_run
  } else {
    frame = wire.read_frame(message, @sites.volume)
    @blocks_sent = max(@blocks_sent, frame.position + frame.block_count())
  }

  arrives_ms = @ms + @round_trip_ms.ceil_div(2) + detour_ms
  if not is_lost {
    put_in_order(edit @outward, InTransit { message, arrives_ms })
  }

  true
}

fn put_in_order(edit line: Deque<InTransit>, take sent: InTransit) {
  var place = line.size
  while place > 0 and line[place - 1].arrives_ms > sent.arrives_ms { place -= 1 }
  line.insert(place, sent)
}

pub fn Link.has_unacknowledged_frames(self) -> Bool {
  @blocks_sent > @blocks_answered or @open_question is not none
}

pub fn Link.tick(edit self) {
  @ms += 1
  @sites.now += 1ms
}

pub fn Link.seconds_at_risk(self) -> Int { @sites.journal.seconds_at_risk(@sites.now) }
