// Runs several sites with one Volume, over a link that may hand any message to any of them, late or
// often. A site that has had no message yet is the same as one that has just restarted, so this
// covers every restart, and also an old site that goes on running. It checks rules 1 and 6 of
// NOTES.md.

import farcopy { Journal, Mirror, Options, Status, Volume }
import random
import ./picks { random_back, recent }

const volume = Volume { id: 7, block_size: 1, block_count: 4 }

type Site = Int where 0 <= it < 3
type RingSize = Int where 1 <= it <= 8

// The number in a `carry` or an `answer` counts back from the newest message.
type Step = write(Site, u8) | wait(u8) | send(Site) | carry(u8, Site) | answer(u8, Site)

data Main {
  journal: Journal,
  // Its disk after each number of writes, from 0, and when each write was made.
  history: List<List<u8>> = [[0, 0, 0, 0]],
  times: List<MonotonicTime> = [],
  own_mirror: Site? = none,
  has_heard_another: Bool = false,
  // The most writes that its own mirror has told it of.
  confirmed: Size = 0,
}

data Far { mirror: Mirror, own_journal: Site? = none }
data Frame { bytes: List<u8>, journal: Site }
data Answer { bytes: List<u8>, journal: Site, mirror: Site, applied_writes: Size }

data World {
  mains: List<Main>,
  fars: List<Far>,
  now: MonotonicTime,
  frames: List<Frame> = [],
  answers: List<Answer> = [],
}

fn World.new(ring_blocks: RingSize) -> World {
  options = Options { ring_blocks, window_blocks: ring_blocks, frame_blocks: 2 }
  World {
    mains: List.filled_by(3, _ => Main { journal: Journal(volume, options) }),
    fars: List.filled_by(3, _ => Far { mirror: Mirror(volume) }),
    now: Clock.monotonic(),
  }
}

fn World.step(edit self, step: Step) {
  match step {
    :write(site, pick) => @write(site, Int(pick) % volume.block_count)
    :wait(tenths) => @now += 100ms * (Int(tenths) - 50)  // Time may go back too.
    :send(site) => {
      var bytes = List<u8>()
      if @mains[site].journal.next_frame(edit bytes, @now) {
        @frames.push(Frame { bytes, journal: site })
      }
    }
    :carry(back, site) => if recent(@frames, back) is some(frame) { @carry(frame, site) }
    :answer(back, site) => if recent(@answers, back) is some(answer) { @answer(answer, site) }
  }

  // A far disk is its own journal's disk at some earlier moment.
  for far in @fars {
    expect far.mirror.image() == @mains[far.own_journal else 0].history[far.mirror.applied_writes]
  }

  // A write is at risk until the journal's own mirror has said that it's applied, and again from
  // when any other mirror answers. Only the journal's own mirror frees anything.
  for main in @mains {
    at_risk = main.times[if main.has_heard_another { 0 } else { main.confirmed }..]
    expect main.journal.exposure(@now) == max(@now - (at_risk.min() else @now), 0s)
    expect main.journal.is_caught_up() == at_risk.is_empty()
    expect main.journal.status().is_copy_lost == main.has_heard_another
    expect is_idle(main.journal.status()) == (main.confirmed == main.times.size)
  }
}

fn is_idle(status: Status) -> Bool { status.ring_used == 0 and status.bitmap_blocks == 0 }

// Each journal writes bytes that no other does.
fn World.write(edit self, site: Site, block: Int) {
  edit main = @mains[site]
  byte = u8(1 + site * 80 + main.times.size % 80)
  main.journal.write(block, [byte], @now)
  var disk = copy main.history[main.times.size]
  disk[block] = byte
  main.history.push(disk)
  main.times.push(@now)
}

fn World.carry(edit self, frame: Frame, site: Site) {
  edit far = @fars[site]
  if (far.own_journal else frame.journal) != frame.journal {
    expect far.mirror.receive(frame.bytes) fails :wrong_journal
    return
  }

  bytes = far.mirror.receive(frame.bytes)
  far.own_journal = frame.journal
  applied_writes = far.mirror.applied_writes
  @answers.push(Answer { bytes, journal: frame.journal, mirror: site, applied_writes })
}

fn World.answer(edit self, answer: Answer, site: Site) {
  edit main = @mains[site]
  if answer.journal != site {
    expect main.journal.acknowledge(answer.bytes, @now) fails :wrong_journal
    return
  }

  before = main.journal.status()
  main.journal.acknowledge(answer.bytes, @now)
  main.own_mirror = main.own_mirror else answer.mirror
  if main.own_mirror == answer.mirror {
    main.confirmed = max(main.confirmed, answer.applied_writes)
  } else {
    main.has_heard_another = true
    expect main.journal.status() == Status { ..before, is_copy_lost: true }
  }
}

test "no site is misled, whichever others there are" (ring_blocks: RingSize, steps: List<Step>) {
  var world = World(ring_blocks)
  for step in steps { world.step(step) }
}

// Generated lists seldom let a pair get far before a stranger turns up. Here most steps go to the
// two sites that are running, and now and then another takes over from one.
test "no site is misled by a restart in a long run" (ring_blocks: RingSize, seed: u32) {
  var world = World(ring_blocks), rng = random.new(seed), main: Site = 0, far: Site = 0
  for _ in 0..300 {
    if rng.chance(0.01) { main = rng.below(3) }
    if rng.chance(0.01) { far = rng.below(3) }
    site = if rng.chance(0.02) { rng.below(3) } else { main }
    back = random_back(edit rng)
    world.step(match rng.below(8) {
      0 => :wait(u8(rng.below(256)))
      1 => :write(site, u8(rng.below(256)))
      2 | 3 => :send(site)
      4 | 5 => :carry(back, if rng.chance(0.01) { rng.below(3) } else { far })
      else => :answer(back, site)
    })
  }
}
