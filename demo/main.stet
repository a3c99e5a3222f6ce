// A simulated day at a bank in Tokyo, whose disk is mirrored to Osaka. The load rises, the link is
// cut and mended, and then Tokyo goes silent.

import farcopy { Journal, Mirror, Options, Volume }
import random

const block_size = 512
const block_count = 20_000
const ring_blocks = 2000
const frame_blocks = 16

// The link carries one frame in each tick, which is at most 1,600 blocks a second.
const tick = 10ms
const ticks_per_second = 100
const one_way_delay = 20ms
const loss_rate = 0.002

table Phase | title: Str | seconds: Int | writes_per_tick: Int | busy_blocks: Int
    | is_link_up: Bool {
  morning | "A quiet morning"                       | 4  | 5  | 20_000 | true
  payroll | "Payroll rewrites a few hundred blocks" | 8  | 60 | 300    | true
  cut     | "The link is cut"                       | 16 | 5  | 20_000 | false
  mended  | "The link is back"                      | 12 | 5  | 20_000 | true
  closing | "The day's accounts are closed"         | 6  | 60 | 700    | true
}

data InTransit { message: List<u8>, arrives: MonotonicTime }

// One direction of the link.
type Line { messages: Deque<InTransit> = Deque() }

fn Line.send(edit self, message: [u8], now: MonotonicTime) {
  @messages.push_back(InTransit { message, arrives: now + one_way_delay })
}

fn Line.receive(edit self, now: MonotonicTime) -> List<u8>? {
  if (try @messages.first()).arrives > now { return none }
  @messages.pop_front()?.message
}

type Bank {
  tokyo: Journal,
  osaka: Mirror,
  outward: Line = Line {},
  homeward: Line = Line {},
  now: MonotonicTime,
  rng: random.Rng = random.new(1923),
  // The block that each write went to, for checking Osaka's disk at the end.
  written: List<Int> = [],
}

fn Bank.run_tick(edit self, phase: Phase) {
  @now += tick
  for _ in 0..phase.writes_per_tick {
    block = @rng.below(phase.busy_blocks)
    @tokyo.write(block, contents_of_write(@written.size), @now)
    @written.push(block)
  }

  var frame = List<u8>()
  if @tokyo.next_frame(edit frame, @now) and phase.is_link_up and not @rng.chance(loss_rate) {
    @outward.send(frame, @now)
  }

  while @outward.receive(@now) is some(message) { @homeward.send(@osaka.receive(message), @now) }
  while @homeward.receive(@now) is some(message) { @tokyo.acknowledge(message, @now) }
}

fn contents_of_write(index: Int) -> List<u8> { "entry {index}".pad_end(block_size).into_bytes() }

fn Bank.print_row(self, second: Int) {
  status = @tokyo.status()
  ring = "#".repeat((20 * status.ring_used).ceil_div(ring_blocks)).pad_end(20, '.')
  columns = [status.unsent_groups, status.bitmap_blocks, @tokyo.seconds_at_risk(@now)]
  Console.print(
    "{"{second}".pad_start(4)} s  {ring}{columns.map(n => "{n}".pad_start(17)).join("")}"
  )
}

// Works out Tokyo's disk after this many writes, without the journal.
fn Bank.disk_after(self, writes: Size) -> List<u8> {
  var disk = List.filled(block_size * block_count, u8(0))
  for index, block in @written[..writes] {
    disk.chunk(block, block_size).copy_from(contents_of_write(index))
  }

  disk
}

fn main() {
  volume = Volume { id: Random.below(Int.max_value()), block_size, block_count }
  options = Options { ring_blocks, frame_blocks, resend_after: 200ms }
  var bank = Bank { tokyo: Journal(volume, options), osaka: Mirror(volume), now: Clock.monotonic() }

  Console.print("  time  ring                    unsent groups    bitmap blocks  seconds at risk")
  var second = 0
  for phase in Phase.all {
    Console.print(phase.title)
    for _ in 0..phase.seconds {
      for _ in 0..ticks_per_second { bank.run_tick(phase) }
      second += 1
      if second % 2 == 0 { bank.print_row(second) }
    }
  }

  applied = bank.osaka.applied_writes
  if bank.osaka.image() != bank.disk_after(applied) { panic("Osaka's disk is inconsistent") }
  Console.print("Tokyo goes silent after {bank.tokyo.writes.with_commas()} writes.")
  Console.print("Osaka's disk is Tokyo's as of write {applied.with_commas()}, byte for byte.")
}
