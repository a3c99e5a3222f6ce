// Times a journal and a mirror on one core, and checks that they agree at the end.
//
// Its arguments are the sizes of the disk and of the ring, in MiB, and the block size in bytes.

import farcopy { Count, Journal, Mirror, Options, Volume }
import random

// Each round makes some writes, and then lets the link carry about this many blocks.
const writes_per_round = 64

table Load   | title: Str           | is_within_ring: Bool | link_blocks: Int {
  keeping_up | "link keeps up"      | false                | 64
  merging    | "slow link, merging" | true                 | 8
  overflow   | "slow link, bitmap"  | false                | 8
}

fn time_load(load: Load, volume: Volume, ring_blocks: Count) {
  var journal =
    Journal(volume, Options { ring_blocks, frame_blocks: load.link_blocks, group_interval: 1ms })
  var mirror = Mirror(volume), rng = random.new(1), frame = List<u8>()
  var data = rng.bytes(volume.block_size), longest_round = 0s
  busy_blocks = if load.is_within_ring { ring_blocks.ceil_div(8) } else { volume.block_count }

  start = Clock.monotonic()
  while journal.writes < 4 * volume.block_count {
    now = Clock.monotonic()
    for _ in 0..writes_per_round {
      data.store_le64(0, u64(journal.writes))
      journal.write(rng.below(busy_blocks), data, now)
    }

    if journal.next_frame(edit frame, now) { journal.acknowledge(mirror.receive(frame), now) }
    longest_round = max(longest_round, Clock.monotonic() - now)
  }

  written = Clock.monotonic()
  while journal.next_frame(edit frame, written) {
    journal.acknowledge(mirror.receive(frame), written)
  }

  drain_time = Clock.monotonic() - written
  if not journal.is_caught_up() or mirror.image() != journal.image() { panic("the disks differ") }

  per_write = (written - start).micros() * 1000 / journal.writes
  writing = "{per_write} ns a write, longest round {longest_round.ms()} ms"
  Console.print("{load.title.pad_end(20)}{writing}, drained in {drain_time.ms()} ms")
}

// Returns the volume and the ring's size in blocks, or none if the arguments make no sense.
fn read_arguments() -> (Volume, Count)? {
  [disk_mib, ring_mib, block_size] =
    Env.args().map(arg => Count.of(arg.to_int() else 0)) else return none
  size = try block_size
  block_count = try Count.of(((try disk_mib) << 20) / size)
  ring_blocks = try Count.of(((try ring_mib) << 20) / size)
  if size < 8 or ring_blocks > block_count { return none }
  (Volume { id: 1, block_size: size, block_count }, ring_blocks)
}

fn main() -> u8 {
  (volume, ring_blocks) = read_arguments() else {
    Log.line("usage: bench DISK_MIB RING_MIB BLOCK_BYTES")
    return 2
  }

  for load in Load.all { time_load(load, volume, ring_blocks) }
  0
}
