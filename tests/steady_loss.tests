// Links that keep losing frames, but never two in a row. This is rule 8 of NOTES.md.

import farcopy { Options }
import ./link { Link }

test "the copy keeps up when one of two alternating routes dies" {
  set_time_limit(120s)
  dead_route = each(0, 1)
  var link = Link(100_000)
  while link.ms < 600_000 {
    if link.ms % 100 == 0 { link.write_at_random(1) }
    link.deliver()
    _ = link.send(is_lost: link.ms >= 10_000 and link.frames % 2 == dead_route)
    expect link.seconds_at_risk() <= 30
    link.tick()
  }
}

test "a burst of writes is copied though every nth frame is lost" {
  set_time_limit(120s)
  n = each(2, 3, 4, 8, 16, 17)
  var link = Link(524_288)
  link.write_at_random(10_000)
  while link.ms < 600_000 and not link.sites.journal.is_caught_up() {
    link.deliver()
    _ = link.send(is_lost: (link.frames + 1) % n == 0)
    link.tick()
  }

  expect link.sites.is_caught_up()
}

const timeout_ms = 20

type Few = Int where 1 <= it <= 4
type Blocks = Int where 1 <= it <= 40
type Pause = Int where 1 <= it <= timeout_ms
type Start = from_zeros | from_disk | rejoining

data Setup {
  start: Start,
  ring_blocks: Blocks,
  frame_blocks: Few,
  window_blocks: Blocks?,
  round_trip_ms: Pause,
  ms_between_asks: Pause,
  ms_between_writes: Pause,
}

fn Setup.link(self) -> Link {
  options = Options {
    ring_blocks: @ring_blocks,
    frame_blocks: @frame_blocks,
    window_blocks: @window_blocks,
    resend_after: Duration.from_ms(timeout_ms),
  }

  var link = Link(60, options, @round_trip_ms, starts_full: @start is :from_disk)
  if @start is :rejoining {
    link.write(0)
    _ = link.sites.mirror.receive(link.sites.frame())
    link.write_at_random(20)
    link.sites.change_roles(options)
  }

  link
}

// The link loses one frame after each of these runs of frames that arrive, over and over.
test "something new is answered in every four timeouts" (setup: Setup, runs: List<Few>, phase: u8) {
  losses = runs.flat_map(run => List.filled_by(run + 1, at => at == run))
  var link = setup.link(), answered = 0, waiting_ms = 0
  while link.ms < 100 * timeout_ms {
    if link.ms % setup.ms_between_writes == 0 { link.write_at_random(1) }
    link.deliver()
    if link.ms % setup.ms_between_asks == 0 {
      _ = link.send(is_lost: not losses.is_empty() and losses[(link.frames + phase) % losses.size])
    }

    before = replace(edit answered, link.blocks_answered + link.runs_answered)
    is_waiting = link.has_unacknowledged_frames() and answered == before
    waiting_ms = if is_waiting { waiting_ms + 1 } else { 0 }
    expect waiting_ms <= 4 * timeout_ms
    link.tick()
  }
}
