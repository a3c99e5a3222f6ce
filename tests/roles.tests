// Runs three sites that change roles and restart, over a link that may hand any message to any of
// them, late or often. They're held to a plain record of every journal and mirror that there has
// been, in which each is known by its place in a list.

import farcopy { Journal, Mirror, Options, Volume }
import random
import /core/wire
import ./picks { random_back, recent }

const volume = Volume { id: 7, block_size: 1, block_count: 9 }

type Place = Int where 0 <= it < 3
type RingSize = Int where 1 <= it <= 12
type FrameSize = Int where 1 <= it <= 3

// How many quarters of the blocks that are written are empty.
type Emptiness = Int where 0 <= it <= 3
type Start = from_zeros | from_disk | as_mirror

// The number in a `deliver` counts back from the newest message for that kind of site.
type Step =
  | write(Place, u8)
  | wait(u8)
  | wait_a_minute
  | send(Place)
  | deliver(Place, u8)
  | change_role(Place)
  | restart(Place, Start)

data Write { time: MonotonicTime, blocks: List<Int>, disk: List<u8> }

data JournalLife {
  writes: List<Write> = [],
  has_starting_disk: Bool = false,
  // The mirror that it was.
  former: Size? = none,
  own_mirror: Size? = none,
  has_heard_another: Bool = false,
  // The most writes that its own mirror has told it of.
  confirmed: Size = 0,
  // The blocks of its first copy so far, with their contents, and whether that has all been sent.
  copied: List<(Int, u8)> = [],
  has_sent_copy: Bool = false,
  // The earliest time that it has been asked with, from its last frame on.
  quiet_since: MonotonicTime = MonotonicTime.distant_past(),
}

// `former` is the journal that it was.
data MirrorLife { first_disk: List<u8>, former: Size? = none, own_journal: Size? = none }

type Site = main(Journal, Size) | far(Mirror, Size) | down

data Frame { bytes: List<u8>, journal: Size }
data Answer { bytes: List<u8>, journal: Size, mirror: Size, applied_writes: Size }

data World {
  options: Options,
  emptiness: Emptiness,
  now: MonotonicTime,
  sites: List<Site> = [:down, :down, :down],
  journals: List<JournalLife> = [],
  mirrors: List<MirrorLife> = [],
  frames: List<Frame> = [],
  answers: List<Answer> = [],
  last_byte: u8 = 0,
  rng: random.Rng = random.new(1),
}

fn World.new(
  ring_blocks: RingSize,
  frame_blocks: FrameSize,
  emptiness: Emptiness,
  start: Start,
) -> World {
  options = Options { ring_blocks, frame_blocks, window_blocks: ring_blocks }
  var world = World { options, emptiness, now: Clock.monotonic() }
  for place, kind in [start, :as_mirror, :as_mirror] { world.step(:restart(place, kind)) }
  world
}

fn World.step(edit self, step: Step) {
  match step {
    :write(place, pick) => @write(place, pick)
    :wait(tenths) => @now += 100ms * (Int(tenths) - 50)  // Time may go back too.
    :wait_a_minute => @now += 1m
    :send(place) => @send(place)
    :deliver(place, back) => if @sites[place] is :main(_, _) {
      if recent(@answers, back) is some(answer) { @answer(place, answer) }
    } else {
      if recent(@frames, back) is some(frame) { @carry(place, frame) }
    }
    :change_role(place) => @sites[place] = @in_other_role(replace(edit @sites[place], :down))
    :restart(place, start) => @sites[place] = @started(start)
  }

  for site in @sites {
    if site is :main(journal, number) { @check_journal(journal, @journals[number]) }
    if site is :far(mirror, number) { @check_mirror(mirror, @mirrors[number]) }
  }
}

fn World.check_journal(self, journal: Journal, life: JournalLife) {
  expect journal.writes == life.writes.size and journal.image() == life.disk()
  at_risk = life.writes[if life.has_heard_another { 0 } else { life.confirmed }..]
  expect journal.exposure(@now)
    == max(@now - (at_risk.map(write => write.time).min() else @now), 0s)
  expect journal.is_caught_up() == at_risk.is_empty()
  expect journal.status().is_copy_lost == life.has_heard_another
  expect journal.status().has_no_copy_yet == (life.has_starting_disk and life.confirmed == 0)
  expect journal.status().ring_used <= @options.ring_blocks
}

// A mirror shows the disk that it began with, or its own journal's at some moment.
fn World.check_mirror(self, mirror: Mirror, life: MirrorLife) {
  if mirror.applied_writes == 0 {
    expect mirror.image() == life.first_disk
  } else {
    own = life.own_journal else panic("writes from no journal")
    expect mirror.image() == @journals[own].writes[mirror.applied_writes - 1].disk
  }
}

fn zeros() -> List<u8> { List.filled(volume.block_count, u8(0)) }

fn JournalLife.disk(self) -> List<u8> { @writes.last()?.disk else zeros() }

fn JournalLife.from_disk(disk: [u8], time: MonotonicTime, former: Size?) -> JournalLife {
  first = Write { time, blocks: List.filled_by(volume.block_count, block => block), disk }
  JournalLife { writes: [first], has_starting_disk: true, former }
}

// Returns bytes that are zero, or haven't been written lately.
fn World.fresh_bytes(edit self, count: Int) -> List<u8> {
  List.filled_by(count, _ => {
    @last_byte = @last_byte % 255 + 1
    if @rng.below(4) < @emptiness { 0 } else { @last_byte }
  })
}

fn World.main_site(edit self, take journal: Journal, life: JournalLife) -> Site {
  @journals.push(life)
  :main(journal, @journals.size - 1)
}

fn World.far_site(edit self, take mirror: Mirror, life: MirrorLife) -> Site {
  @mirrors.push(life)
  :far(mirror, @mirrors.size - 1)
}

fn World.started(edit self, start: Start) -> Site {
  match start {
    :from_zeros => @main_site(Journal(volume, @options), JournalLife {})
    :from_disk => {
      disk = @fresh_bytes(volume.block_count)
      journal = Journal.starting_from(volume, disk, @now, @options)
      @main_site(journal, JournalLife.from_disk(disk, @now, none))
    }
    :as_mirror => @far_site(Mirror(volume), MirrorLife { first_disk: zeros() })
  }
}

fn World.in_other_role(edit self, take site: Site) -> Site {
  match take site {
    :main(journal, number) => {
      life = MirrorLife { first_disk: @journals[number].disk(), former: number }
      mirror = journal.step_down()
      expect mirror.applied_writes == 0
      @far_site(mirror, life)
    }
    :far(mirror, number) => {
      life = JournalLife.from_disk(mirror.image(), @now, number)
      has_applied = mirror.applied_writes > 0
      takeover = mirror.take_over(@now, @options)
      expect (takeover is :journal(_)) == has_applied
      match take takeover {
        :journal(journal) => @main_site(journal, life)
        :refused(same) => :far(same, number)
      }
    }
    :down => :down
  }
}

fn World.write(edit self, place: Place, pick: u8) {
  first = Int(pick) % volume.block_count
  data = @fresh_bytes(if pick < 200 { 1 } else { volume.block_count - first })
  :main(journal, number) = edit @sites[place] else return
  journal.write(first, data, @now)
  var disk = @journals[number].disk()
  disk[first..first + data.size].copy_from(data)
  blocks = List.filled_by(data.size, i => first + i)
  @journals[number].writes.push(Write { time: @now, blocks, disk })
}

fn World.send(edit self, place: Place) {
  :main(journal, _) = edit @sites[place] else return
  var bytes = List<u8>()
  has_frame = journal.next_frame(edit bytes, @now)
  :main(_, number) = @sites[place] else return
  @check_idling(if has_frame { bytes } else { none }, number)
  if not has_frame { return }
  @check_blocks_sent(bytes, @journals[number])
  @check_empty_blocks(bytes, number)
  @frames.push(Frame { bytes, journal: number })
}

// A frame with no block is made just when a journal that has written and caught up has been quiet
// for a minute.
fn World.check_idling(edit self, frame: List<u8>?, journal: Size) {
  edit life = @journals[journal]
  is_check = frame is some(bytes)
    and not wire.has_question_tag(bytes)
    and wire.read_frame(bytes, volume).block_count() == 0
  is_settled =
    0 < life.confirmed and life.confirmed == life.writes.size and not life.has_heard_another
  expect is_check == (is_settled and @now - life.quiet_since >= 1m)
  life.quiet_since = if frame is none { min(life.quiet_since, @now) } else { @now }
}

// A first copy has an empty block only if that replaces something, or is all of its last frame.
fn World.check_empty_blocks(edit self, bytes: [u8], journal: Size) {
  if wire.has_question_tag(bytes) { return }
  frame = wire.read_frame(bytes, volume)
  var life = @journals[journal]
  if not life.has_starting_disk or life.has_sent_copy or frame.position < life.copied.size {
    return
  }

  life.has_sent_copy = frame.completes is not none
  for index in 0..frame.block_count() {
    (block, data) = frame.entry(index)
    replaced = life.copied.last_where(sent => sent.0 == block)?.1 else @kept_afar(life, block)
    expect data[0] != 0 or replaced != 0 or (life.has_sent_copy and frame.block_count() == 1)
    life.copied.push((block, data[0]))
  }

  @journals[journal] = life
}

// What a journal's mirror may have in a block that it's never sent. An old site keeps those that
// none of its stranded writes touched.
fn World.kept_afar(self, life: JournalLife, block: Int) -> u8 {
  former = @journals[@mirrors[life.own_mirror else return 0].former else return 0]
  stranded = former.writes[max(former.confirmed, Int(former.has_starting_disk))..]
  if stranded.any(write => write.blocks.has(block)) { 0 } else { life.writes[0].disk[block] }
}

// The old main site is sent only the blocks that may differ, or one if there were none when it was
// first sent any.
fn World.check_blocks_sent(self, bytes: [u8], life: JournalLife) {
  if wire.has_question_tag(bytes) { return }
  former = @journals[@mirrors[life.own_mirror else return].former else return]
  stranded = former.writes[former.confirmed..].flat_map(write => write.blocks)
  written = life.writes[1..].flat_map(write => write.blocks)
  frame = wire.read_frame(bytes, volume)
  if stranded.is_empty() and frame.completes == 1 {
    expect frame.position == 0 and frame.block_count() == 1
    return
  }

  for index in 0..frame.block_count() {
    block = frame.entry(index).0
    expect stranded.has(block) or written.has(block)
  }
}

// A site that stepped down accepts only a journal that took over from a mirror of its own.
fn World.accepts(self, life: MirrorLife, journal: Size) -> Bool {
  if life.own_journal is some(own) { return own == journal }
  former = life.former else return true
  taker = @journals[journal].former else return false
  @mirrors[taker].own_journal == former and (@journals[former].own_mirror else taker) == taker
}

fn World.carry(edit self, place: Place, frame: Frame) {
  :far(_, number) = @sites[place] else return
  is_accepted = @accepts(@mirrors[number], frame.journal)
  :far(mirror, _) = edit @sites[place] else return
  if not is_accepted {
    expect mirror.receive(frame.bytes) fails :wrong_journal
    return
  }

  applied_before = mirror.applied_writes
  bytes = mirror.receive(frame.bytes)
  applied_writes = mirror.applied_writes
  expect applied_writes >= applied_before
  @mirrors[number].own_journal = frame.journal
  @answers.push(Answer { bytes, journal: frame.journal, mirror: number, applied_writes })
}

fn World.answer(edit self, place: Place, answer: Answer) {
  :main(journal, number) = edit @sites[place] else return
  if answer.journal != number {
    expect journal.acknowledge(answer.bytes, @now) fails :wrong_journal
    return
  }

  journal.acknowledge(answer.bytes, @now)
  edit life = @journals[number]
  life.own_mirror = life.own_mirror else answer.mirror
  if life.own_mirror != answer.mirror {
    life.has_heard_another = true
  } else if not wire.has_reply_tag(answer.bytes) {
    life.confirmed = max(life.confirmed, answer.applied_writes)
  }
}

// The writes stop and the link heals. If these two sites can be a pair, their disks end up equal.
fn World.heal(edit self, near: Place, far: Place) {
  :main(_, journal) = @sites[near] else return
  :far(_, mirror) = @sites[far] else return
  is_own = (@journals[journal].own_mirror else mirror) == mirror
  if not is_own or not @accepts(@mirrors[mirror], journal) { return }

  @frames.clear()
  @answers.clear()
  @step(:send(near))
  @now += @options.resend_after
  for _ in 0..@options.ring_blocks + 2 * volume.block_count {
    for step in [Step.send(near), :deliver(far, 0), :deliver(near, 0)] { @step(step) }
  }

  expect @journals[journal].confirmed == @journals[journal].writes.size
  expect @sites[far] is :far(site, _) and site.image() == @journals[journal].disk()
}

// The mirror restarts. Whatever its journal was doing, and with no more writes, one frame a minute
// later is enough for it to know.
fn World.lose_copy(edit self, near: Place, far: Place) {
  :main(_, journal) = @sites[near] else return
  if @journals[journal].own_mirror is none { return }

  for step in [Step.restart(far, :as_mirror), :send(near), :wait_a_minute] { @step(step) }
  @frames.clear()
  @answers.clear()
  for step in [Step.send(near), :deliver(far, 0), :deliver(near, 0)] { @step(step) }
  expect @sites[near] is :main(site, _) and site.status().is_copy_lost
}

test "no site is misled, whichever roles they take" (
  ring: RingSize,
  frame: FrameSize,
  emptiness: Emptiness,
  steps: List<Step>,
) {
  var world = World(ring, frame, emptiness, :from_disk)
  world.heal(0, 1)
  for step in steps { world.step(step) }
  for near in 0..3 {
    for far in 0..3 { world.heal(near, far) }
  }
}

test "a lost copy is noticed within a minute" (
  ring: RingSize,
  frame: FrameSize,
  steps: List<Step>,
) {
  var world = World(ring, frame, 1, :from_disk)
  world.heal(0, 1)
  for step in steps { world.step(step) }
  near = each(0..3)
  world.lose_copy(near, (near + 1) % 3)
}

// Generated lists seldom get as far as a rejoin. Here most steps go to two sites, which change
// roles again and again, in either order and with other steps in between.
test "two sites change roles many times" (
  ring: RingSize,
  frame: FrameSize,
  emptiness: Emptiness,
  seed: u32,
) {
  var rng = random.new(seed), near: Place = 0, far: Place = 1
  var world = World(ring, frame, emptiness, if rng.chance(0.5) { :from_zeros } else { :from_disk })
  for _ in 0..6 {
    world.wander(edit rng, near, far, 60)
    if rng.chance(0.3) or not world.can_take_over(far) { world.heal(near, far) }
    if not world.can_take_over(far) { continue }

    for place in if rng.chance(0.5) { [near, far] } else { [far, near] } {
      world.step(:change_role(place))
      world.wander(edit rng, near, far, 6)
    }

    swap(edit near, edit far)
  }

  world.heal(near, far)
  world.lose_copy(near, far)
}

fn World.can_take_over(self, place: Place) -> Bool {
  @sites[place] is :far(mirror, _) and mirror.applied_writes > 0
}

fn World.wander(edit self, edit rng: random.Rng, near: Place, far: Place, most_steps: Int) {
  load = rng.float().powi(2)
  for _ in 0..rng.below(most_steps) {
    if rng.chance(0.002) { @step(:restart(rng.below(3), Start.all[rng.below(3)])) }
    if rng.chance(0.01) { @step(:change_role(2)) }
    place = if rng.chance(0.01) { 2 } else if rng.chance(0.5) { near } else { far }
    back = random_back(edit rng)
    if rng.chance(load) { @step(:write(place, u8(rng.below(256)))) }
    if rng.chance(0.1) { @step(:wait(u8(rng.below(256)))) }
    if rng.chance(0.02) { @step(:wait_a_minute) }
    @step(if rng.chance(0.4) { :send(place) } else { :deliver(place, back) })
  }
}
