// Catch-ups and first copies that have to end while writes go on. This is rule 9 of NOTES.md.

import farcopy { Count, Options }
import ./link { Link }

// A round trip's writes come to more than half of the ring.
table Pair | block_count: Count | ring_blocks: Count | window_blocks: Count | round_trip_ms: Int
    | writes_per_ms: Int | recovered_ms: Int | end_ms: Int {
  large | 262_144 | 4096 | 3000 | 200 | 12 | 60_000 | 120_000
  small | 10_000  | 64   | 48   | 20  | 2  | 40_000 | 60_000
}

fn Pair.link(self, starts_full: Bool) -> Link {
  options = Options { ring_blocks: @ring_blocks, window_blocks: @window_blocks }
  Link(@block_count, options, @round_trip_ms, starts_full)
}

test "a busy pair recovers from one lost frame" {
  set_time_limit(120s)
  pair = each(Pair.all)
  var link = pair.link(starts_full: false)
  while link.ms <= pair.end_ms {
    link.write_at_random(pair.writes_per_ms)
    link.deliver()
    if link.ms == 10_000 { expect link.send(is_lost: true) }
    while link.send() {}
    if link.ms >= pair.recovered_ms { expect link.seconds_at_risk() <= 1 }
    link.tick()
  }
}

test "a busy pair gets its first copy" {
  set_time_limit(120s)
  pair = each(Pair.all)
  var link = pair.link(starts_full: true)
  while link.ms <= pair.end_ms {
    link.write_at_random(pair.writes_per_ms)
    link.deliver()
    while link.send() {}
    link.tick()
  }

  expect not link.sites.journal.status().has_no_copy_yet
}

const block_count = 500

type Blocks = Int where 1 <= it <= 100
type Pause = Int where 1 <= it <= 12

data Setup {
  ring_blocks: Blocks,
  frame_blocks: Blocks,
  window_blocks: Blocks,
  round_trip_ms: Pause,
  // The link takes a few frames in each of its turns.
  ms_between_turns: Pause,
  frames_per_turn: Pause,
  // Otherwise it's a catch-up, after a write to each block while the link was down.
  is_first_copy: Bool,
}

// An answer is no use until the link's next turn.
fn Setup.trip_ms(self) -> Int { @round_trip_ms.round_up(@ms_between_turns) }

fn Setup.most_blocks_per_trip(self) -> Int {
  carried = @trip_ms() / @ms_between_turns * @frames_per_turn * @frame_blocks
  min(carried, min(@ring_blocks, @window_blocks))
}

// Returns a pair that has the whole disk to send.
fn Setup.link(self) -> Link {
  options = Options {
    ring_blocks: @ring_blocks,
    frame_blocks: @frame_blocks,
    window_blocks: @window_blocks,
    resend_after: Duration.from_ms(2 * @trip_ms()),
  }

  var link = Link(block_count, options, @round_trip_ms, starts_full: @is_first_copy)
  if not @is_first_copy {
    for block in 0..block_count {
      link.write(block)
      _ = link.send(is_lost: true)
    }
  }

  link
}

// Plays the rest of a millisecond, after its writes.
fn Setup.carry(self, edit link: Link) {
  link.deliver()
  if link.ms % @ms_between_turns == 0 {
    for _ in 0..@frames_per_turn { _ = link.send() }
  }

  link.tick()
}

// A trip for each frame that was lost, and time for a sixth of the link to carry the disk twice.
fn Setup.ample_ms(self) -> Int {
  lost_frames = if @is_first_copy { 0 } else { min(@ring_blocks, @window_blocks) }
  (lost_frames + (12 * block_count).ceil_div(@most_blocks_per_trip())) * @trip_ms()
}

test "a pair with a sixth to spare catches up while writes go on" (setup: Setup, is_bursty: Bool) {
  set_time_limit(120s)
  trip_ms = setup.trip_ms()
  writes_per_trip = setup.most_blocks_per_trip() * 5 / 6
  var link = setup.link(), written = 0

  // One catch-up's last group can fill the ring and begin another, which has to end too.
  for _ in 0..3 {
    goal = link.sites.journal.writes
    deadline_ms = link.ms + setup.ample_ms()
    while link.sites.mirror.applied_writes < goal {
      expect link.ms < deadline_ms
      due = writes_per_trip * (if is_bursty { link.ms.round_up(trip_ms) } else { link.ms })
        / trip_ms

      // Random writes would be easier, since some would land on blocks that are already marked.
      for number in replace(edit written, due)..due { link.write(number * 7 % block_count) }
      setup.carry(edit link)
    }
  }
}

test "a catch-up ends however fast half a ring of blocks is rewritten" (
  setup: Setup,
  writes_per_trip: u8,
) {
  set_time_limit(120s)
  var link = setup.link(), written = 0
  goal = link.sites.journal.writes
  half = setup.ring_blocks / 2
  while link.sites.mirror.applied_writes < goal {
    expect link.ms < setup.ample_ms()
    while half > 0 and written < writes_per_trip * link.ms / setup.trip_ms() {
      link.write(written % half * 7)
      written += 1
    }

    setup.carry(edit link)
  }
}
