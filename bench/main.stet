// Times a journal and a mirror on one core, and checks that they agree at the end.
//
// Its arguments are the sizes of the disk and of the ring, in MiB, and the block size in bytes.

import farcopy { Count, Journal, Mirror, Options, Volume }
import random

// Each round makes some writes, and then lets the link carry about this many blocks.
const writes_per_round = 64

table Load   | title: Str           | is_within_ring: Bool | link_blocks: Int {
  keeping_up | "link keeps up"      | false                | 64
  merging    | "slow link, merging" | true                 | 8
  overflow   | "slow link, bitmap"  | false                | 8
}

type Call = start | write | next_frame | receive | acknowledge

// Each lap begins where the one before ended, so no pause can fall between two.
type Stopwatch { now: MonotonicTime, longest: List<Duration> }

fn Stopwatch.new() -> Stopwatch {
  Stopwatch { now: Clock.monotonic(), longest: List.filled(Call.all.size, 0s) }
}

fn Stopwatch.lap(edit self, call: Call) {
  began = replace(edit @now, Clock.monotonic())
  @longest[Int(call)] = max(@longest[Int(call)], @now - began)
}

type Pair { journal: Journal, mirror: Mirror, watch: Stopwatch, frame: List<u8> = [] }

fn Pair.new(volume: Volume, take journal: Journal, take watch: Stopwatch) -> Pair {
  mirror = Mirror(volume)
  watch.lap(:start)
  Pair { journal, mirror, watch }
}

fn Pair.write(edit self, block: Int, data: [u8]) {
  @journal.write(block, data, @watch.now)
  @watch.lap(:write)
}

// Carries one frame there and its answer back, or returns false if there's none.
fn Pair.carry(edit self) -> Bool {
  has_frame = @journal.next_frame(edit @frame, @watch.now)
  @watch.lap(:next_frame)
  if not has_frame { return false }

  answer = @mirror.receive(@frame)
  @watch.lap(:receive)
  @journal.acknowledge(answer, @watch.now)
  @watch.lap(:acknowledge)
  true
}

// Lets the copy catch up, and prints how long that took and the longest call of each kind.
fn Pair.finish(edit self) {
  start = @watch.now
  while @carry() {}
  if not @journal.is_caught_up() or @mirror.image() != @journal.image() {
    panic("the disks differ")
  }

  calls = Call.all.map(call => "{call.name} {@watch.longest[Int(call)].micros().ceil_div(1000)} ms")
  Console.print("  caught up in {(@watch.now - start).ms()} ms")
  Console.print("  longest calls: {calls.join(", ")}")
}

fn time_load(load: Load, volume: Volume, ring_blocks: Count) {
  options = Options { ring_blocks, frame_blocks: load.link_blocks, group_interval: 1ms }
  busy_blocks = if load.is_within_ring { ring_blocks.ceil_div(8) } else { volume.block_count }
  var rng = random.new(1)
  var data = rng.bytes(volume.block_size)
  watch = Stopwatch()
  var pair = Pair(volume, Journal(volume, options), watch)

  start = pair.watch.now
  while pair.journal.writes < 4 * volume.block_count {
    for _ in 0..writes_per_round {
      data.store_le64(0, u64(pair.journal.writes))
      pair.write(rng.below(busy_blocks), data)
    }

    _ = pair.carry()
  }

  per_write = (pair.watch.now - start).micros() * 1000 / pair.journal.writes
  Console.print("{load.title}: {per_write} ns a write")
  pair.finish()
}

fn time_first_copy(volume: Volume, ring_blocks: Count) {
  contents = List.filled(volume.block_size * volume.block_count, u8(1))
  watch = Stopwatch()
  journal = Journal.starting_from(volume, contents, watch.now, Options { ring_blocks })
  var pair = Pair(volume, journal, watch)
  Console.print("first copy of a full disk")
  pair.finish()
}

// Returns the volume and the ring's size in blocks, or none if the arguments make no sense.
fn read_arguments() -> (Volume, Count)? {
  [disk_mib, ring_mib, block_size] =
    Env.args().map(arg => Count.of(arg.to_int() else 0)) else return none
  size = try block_size
  block_count = try Count.of(((try disk_mib) << 20) / size)
  ring_blocks = try Count.of(((try ring_mib) << 20) / size)
  if size < 8 or ring_blocks > block_count { return none }
  (Volume { id: 1, block_size: size, block_count }, ring_blocks)
}

fn main() -> u8 {
  (volume, ring_blocks) = read_arguments() else {
    Log.line("usage: bench DISK_MIB RING_MIB BLOCK_BYTES")
    return 2
  }

  for load in Load.all { time_load(load, volume, ring_blocks) }
  time_first_copy(volume, ring_blocks)
  0
}
