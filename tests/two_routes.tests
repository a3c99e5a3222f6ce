import farcopy { Journal, Mirror, Volume }
import random

// The messages that are on their way, by the millisecond in which they arrive.
type Link = Map<Int, List<List<u8>>>

test "the copy keeps up over routes of 10 and 15 ms in turn" {
  set_time_limit(120s)
  volume = Volume { id: 7, block_size: 1, block_count: 100_000 }
  var journal = Journal(volume), mirror = Mirror(volume), rng = random.new(1)
  var outward: Link = Map(), homeward: Link = Map(), sent = Set<List<u8>>()
  start = Clock.monotonic()
  for ms in 0..60_000 {
    now = start + Duration.from_ms(ms)
    journal.write(rng.below(volume.block_count), [u8(1 + ms % 255)], now)
    var frame = List<u8>()
    expect journal.next_frame(edit frame, now) and sent.add(frame)
    outward.get_or_insert(ms + if ms % 2 == 0 { 10 } else { 15 }, []).push(frame)
    expect journal.exposure(now) <= 50ms

    for message in outward.swap_remove(ms) else [] {
      homeward.get_or_insert(ms + 10, []).push(mirror.receive(message))
    }

    for answer in homeward.swap_remove(ms) else [] { journal.acknowledge(answer, now) }
  }

  expect mirror.applied_writes >= 60_000 - 15
}
