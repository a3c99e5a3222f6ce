// Catch-ups and first copies that have to end while writes go on.

import farcopy { Count, Options }
import ./link { Link }

// A round trip's writes come to more than half of the ring.
table Pair | block_count: Count | ring_blocks: Count | window_blocks: Count | round_trip_ms: Int
    | writes_per_ms: Int | recovered_ms: Int | end_ms: Int {
  large | 262_144 | 4096 | 3000 | 200 | 12 | 60_000 | 120_000
  small | 10_000  | 64   | 48   | 20  | 2  | 40_000 | 60_000
}

fn Pair.link(self, starts_full: Bool) -> Link {
  options = Options { ring_blocks: @ring_blocks, window_blocks: @window_blocks }
  Link(@block_count, options, @round_trip_ms, starts_full)
}

test "a busy pair recovers from one lost frame" {
  set_time_limit(120s)
  pair = each(Pair.all)
  var link = pair.link(starts_full: false)
  while link.ms <= pair.end_ms {
    link.write_at_random(pair.writes_per_ms)
    link.deliver()
    if link.ms == 10_000 { expect link.send(is_lost: true) }
    while link.send() {}
    if link.ms >= pair.recovered_ms { expect link.seconds_at_risk() <= 1 }
    link.tick()
  }
}

test "a busy pair gets its first copy" {
  set_time_limit(120s)
  pair = each(Pair.all)
  var link = pair.link(starts_full: true)
  while link.ms <= pair.end_ms {
    link.write_at_random(pair.writes_per_ms)
    link.deliver()
    while link.send() {}
    link.tick()
  }

  expect not link.journal.status().has_no_copy_yet
}
