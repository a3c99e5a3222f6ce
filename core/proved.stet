// The rules that are about both sites together. This file is only here for its proofs, and a rule's
// number is its number in NOTES.md.
//
// Its functions make the real calls, on the real bytes, and may be called in any order and with any
// times. The link keeps every message that was ever sent, and may hand over any of them, at any
// time, as often as it likes or never. It may also hand over any other bytes, including all that
// other sites with the same Volume could say. The one thing assumed is that those don't pass for a
// frame with this journal's id, or an answer with this mirror's. That's the job of the checksum,
// and of drawing the ids at random.
//
// The two sites stand for any journal and any mirror, from before or after any restart. So neither
// has to belong to the other, and each rule says what it needs. Sites also begin from a disk that's
// in use, or from a takeover with a new mirror or the old main site. The rules hold again after
// each of those, and so however often the roles change.

must only panic explicitly

part specs/proved

import ./disk { Volume, take_in }
import ./early { Early }
import ./image { Image, blocks_of }
import ./journal { BadWrite, Journal, Options, WrongSize }
import ./mirror { Mirror, Progress }
import ./wire { BadMessage, Delivery }

pub type Sites {
  volume: Volume,
  journal: Journal,
  mirror: Mirror,
  frames: List<List<u8>> = [],
  acks: List<List<u8>> = [],
  questions: List<List<u8>> = [],
  replies: List<List<u8>> = [],
  // The bytes of the disk that the mirror began with, and then the main disk's after each write.
  history: ProofOnly<List<List<u8>>>,
  // When each write was made. Those that its own mirror lacks are from `applied_writes` on.
  times: ProofOnly<List<MonotonicTime>> = proof_only([]),
}
  // Rule 1. The distant copy is the disk that it began with, or its own journal's as it was at an
  // earlier moment, byte for byte.
  claim @history.size == @journal.writes + 1 and @journal.image() == @history[@journal.writes]
  claim if @is_own_journal() {
    @mirror.applied_writes <= @journal.writes
      and @mirror.image() == @history[@mirror.applied_writes]
  }
  // The copy never goes back to an earlier moment, and the past isn't rewritten.
  claim every method {
    not @is_own_journal() or @mirror.applied_writes >= old @mirror.applied_writes
  }
  claim every method { (old @history).is_prefix_of(@history) }
  // Rule 6. Nothing is freed until the journal's own mirror has it.
  claim if @is_own_mirror() and @journal.acknowledged() > 0 {
    @has_joined() and @journal.acknowledged() <= @mirror.position()
  }
  // A mirror keeps no more early blocks than its journal's ring holds.
  claim if @is_own_journal() { @mirror.kept().block_count <= @journal.ring_blocks() }
  // Only another site's message can part a pair.
  claim every method except [deliver_frame, deliver_ack, deliver_question, deliver_reply] {
    @is_pair() == (old self).is_pair()
  }
  // The rest is why those hold.
  claim @journal.is_for(@volume) and @mirror.is_for(@volume)
  claim every writes, bytes in @history {
    bytes.size % @volume.block_size == 0
      and (writes == 0 or blocks_of(bytes, @volume.block_size) == @journal.history()[writes])
  }
  claim if @is_own_journal() and @takes_blocks() and not @journal.is_asking() {
    is_in_step(@mirror.progress(), @journal, @first_disk()) and are_true(@mirror.kept(), @journal)
  }
  claim if @is_own_journal() and (@journal.is_asking() or not @takes_blocks()) {
    @mirror.is_untouched()
  }
  claim if @is_own_journal() and @takes_blocks() and @journal.is_asking() {
    will_know(@journal, @mirror)
  }
  claim if @mirror.belongs_to(@journal.site_id()) and @mirror.applied_writes > 0 {
    @is_own_journal()
  }
  claim @times.size == @journal.writes
  claim every i in @journal.applied_at(@journal.acknowledged())..@times.size {
    @journal.counts(i + 1, @times[i])
  }
  claim every made in @times { @journal.has_written_by(made) }
  claim every frame in @frames { wire.is_frame(frame, @volume) }
  claim every frame in @frames { @journal.stands_by(wire.delivery(frame, @volume)) }
  claim every ack in @acks {
    wire.is_ack(ack, @volume)
      and @mirror.belongs_to(wire.addressee(ack))
      and wire.answerer(ack) == @mirror.site_id()
      and wire.acknowledged(ack) <= @mirror.position()
      and (wire.addressee(ack) != @journal.site_id() or @is_own_journal())
  }
  claim every question in @questions {
    wire.is_question(question, @volume)
      and wire.query(question).journal_id == @journal.site_id()
      and wire.query(question).predecessor == @journal.predecessor_id()
  }
  claim every reply in @replies {
    wire.is_reply(reply, @volume)
      and @mirror.belongs_to(wire.page(reply).journal_id)
      and @mirror.stands_by(wire.page(reply))
      and (wire.page(reply).journal_id != @journal.site_id() or @is_own_journal())
  }

// Whether the mirror belongs to this journal, or to none yet and would accept it.
spec fn Sites.is_own_journal(self) -> Bool {
  @mirror.is_open_to(@journal.site_id(), @journal.predecessor_id())
}

// Whether the journal belongs to this mirror, or to none yet.
spec fn Sites.is_own_mirror(self) -> Bool { @journal.is_open_to(@mirror.site_id()) }

spec fn Sites.has_joined(self) -> Bool {
  @is_own_journal() and @mirror.belongs_to(@journal.site_id())
}

// Whether the journal's blocks are for any mirror, or may be for this one.
spec fn Sites.takes_blocks(self) -> Bool { @journal.predecessor_id() == 0 or @is_own_mirror() }

spec fn Sites.first_disk(self) -> Image { blocks_of(@history.first() else [], @volume.block_size) }

// Whether neither site has taken another's message, as when neither ever restarts.
spec fn Sites.is_pair(self) -> Bool {
  @is_own_journal() and @is_own_mirror() and not @journal.has_lost_copy()
}

pub fn Sites.new(volume: Volume, options: Options) -> Sites {
  claim result.is_pair()

  main_site = Journal(volume, options)
  far_site = Mirror(volume)

  // Both disks are blank, so they have the same bytes. Finding that unaided takes a long search.
  proof image.same_blocks_same_bytes(far_site.image(), main_site.image(), volume.block_size)
  spec zeros = main_site.image()
  Sites { volume, journal: main_site, mirror: far_site, history: proof_only([zeros]) }
}

pub fn Sites.starting_from(
  volume: Volume,
  take contents: List<u8>,
  now: MonotonicTime,
  options: Options,
) -> Sites fails WrongSize {
  claim if succeeds {
    result.is_pair() and result.history[1..] == [old contents] and result.times == [now]
  }

  main_site = Journal.starting_from(volume, contents, now, options)
  far_site = Mirror(volume)
  history: ProofOnly<List<List<u8>>> = proof_only([far_site.image(), main_site.image()])
  Sites { volume, journal: main_site, mirror: far_site, history, times: proof_only([now]) }
}

// The mirror takes over, and gets a new mirror.
pub fn take_over(take sites: Sites, now: MonotonicTime, options: Options) -> Sites {
  proved require sites.mirror.applied_writes > 0
  claim result.is_pair() and result.times == [now]
  claim result.history[1..] == [(old sites).mirror.image()]

  Sites { volume, mirror: taker, .. } = take sites
  :journal(main_site) = taker.take_over(now, options) else never
  far_site = Mirror(volume)
  history: ProofOnly<List<List<u8>>> = proof_only([far_site.image(), main_site.image()])
  Sites { volume, journal: main_site, mirror: far_site, history, times: proof_only([now]) }
}

// The mirror takes over, and the journal steps down. In life either may come long before the other.
// But neither site accepts the other's messages in between, so the old role's calls can be counted
// as before this one, and the new role's as after it.
pub fn change_roles(take sites: Sites, now: MonotonicTime, options: Options) -> Sites {
  proved require sites.mirror.applied_writes > 0
  claim result.history == [(old sites).journal.image(), (old sites).mirror.image()]
  claim result.times == [now] and result.mirror.applied_writes == 0

  // The old site accepts the new journal just if that took over from its own mirror.
  spec were_own = (old sites).is_own_journal() and (old sites).is_own_mirror()
  claim result.is_own_journal() == were_own and result.is_pair() == were_own

  proof {
    if were_own { stranded_blocks_are_listed(sites) }
  }

  Sites { volume, journal: former, mirror: taker, .. } = take sites
  :journal(main_site) = taker.take_over(now, options) else never
  far_site = former.step_down()
  proof {
    if were_own { begins_knowing(main_site, far_site) }
  }

  history: ProofOnly<List<List<u8>>> = proof_only([far_site.image(), main_site.image()])
  Sites { volume, journal: main_site, mirror: far_site, history, times: proof_only([now]) }
}

pub fn Sites.write(edit self, first_block: Int, data: [u8], now: MonotonicTime) fails BadWrite {
  @journal.write(first_block, data, now)
  proof journal.frames_stay_true(old @journal, @journal, @frames, @volume)
  if not data.is_empty() {
    @history = proof_only(@history + [@journal.image()])
    @times = proof_only(@times + [now])
  }
}

// Asks for a frame, and puts any on the link. The claims on Sites cover what that frame may say.
// These are about when one is made, for the two rules that `retry` and `check_on_mirror` prove.
pub fn Sites.send(edit self, take buffer: List<u8>, now: MonotonicTime) {
  // Rule 4: asking never adds to what's left to do, whether that's blocks or questions.
  claim @journal.blocks_left() <= (old @journal).blocks_left()
  claim @journal.is_asking() == (old @journal).is_asking()
    and @runs_left() == (old self).runs_left()

  // Rule 4: one timeout from now, the wait for an answer will have run out.
  claim @journal.timeout() == (old @journal).timeout()
  claim every later: MonotonicTime {
    if later - now >= @journal.timeout() { @journal.is_overdue(later) }
  }

  // Rule 4: once it has, the first unanswered question or block is sent.
  claim if (old @journal).is_overdue(now) and not @journal.is_idle() {
    if @journal.is_asking() {
      @questions.last() is some(last)
        and wire.query(last).first_run == @journal.runs_heard()
        and wire.query(last).most_runs > 0
    } else {
      @frames.last() is some(last)
        and wire.delivery(last, @volume).position == @journal.acknowledged()
        and wire.delivery(last, @volume).entries.size > 0
    }
  }

  // The check on an idle pair: the quiet minute begins by now, and a journal that has written and
  // caught up makes a frame just when that minute is over.
  claim every later: MonotonicTime { @journal.quiet_for(later) >= later - now }
  claim if (old @journal).is_caught_up() and @journal.writes > 0 {
    @journal.is_caught_up()
      and @frames.size == old @frames.size + Int((old @journal).quiet_for(now) >= 1m)
  }

  var frame = buffer
  has_frame = @journal.next_frame(edit frame, now)
  proof journal.frames_stay_true(old @journal, @journal, @frames, @volume)
  if not has_frame { return }
  if wire.has_question_tag(frame) { @questions.push(frame) } else { @frames.push(frame) }
}

// This takes any bytes that have a question's tag, and `deliver_frame` takes all others.
pub fn Sites.deliver_question(edit self, message: [u8]) fails BadMessage {
  spec query = wire.query(message)
  proved require wire.has_question_tag(message)
  proved require @questions.has(message)
    or not wire.is_question(message, @volume)
    or wire.query(message).journal_id != @journal.site_id()

  spec is_ours = (old @questions).has(message)
  claim if is_ours { succeeds == (old self).is_own_journal() }
  claim if not is_ours and (old @mirror).belongs_to(@journal.site_id()) { fails }
  claim if (old self).is_pair() and (is_ours or fails) { @is_pair() }
  claim identical(@journal, old @journal) and @runs_left() == (old self).runs_left()
  claim if succeeds and query.most_runs > 0 {
    @replies.last() is some(last)
      and wire.page(last).first_run == query.first_run
      and (wire.page(last).runs.size > 0 or query.first_run >= wire.page(last).total_runs)
  }

  reply = @mirror.receive(message)
  @replies.push(reply)
}

// This takes any bytes that have a reply's tag, and `deliver_ack` takes all others.
pub fn Sites.deliver_reply(edit self, message: [u8], now: MonotonicTime) fails BadMessage {
  spec page = wire.page(message)
  proved require wire.has_reply_tag(message)
  proved require @replies.has(message)
    or not wire.is_reply(message, @volume)
    or wire.page(message).mirror_id != @mirror.site_id()

  spec is_ours = (old @replies).has(message)
  claim if is_ours { succeeds == (old self).has_joined() }
  claim if (old self).is_pair() and (is_ours or fails) { @is_pair() }
  claim if succeeds and is_ours and not (old self).is_own_mirror() { @journal.has_lost_copy() }
  claim if succeeds
      and is_ours
      and (old self).is_own_mirror()
      and (old @journal).is_asking()
      and page.first_run == (old @journal).runs_heard()
      and (page.runs.size > 0 or page.first_run >= page.total_runs) {
    @runs_left() < (old self).runs_left()
  }

  @journal.acknowledge(message, now)
}

pub fn Sites.deliver_frame(edit self, message: [u8]) fails BadMessage {
  spec frame = wire.delivery(message, old @volume)
  proved require not wire.has_question_tag(message)
  proved require @frames.has(message)
    or not wire.is_frame(message, @volume)
    or wire.delivery(message, @volume).journal_id != @journal.site_id()

  // A mirror takes all of its own journal's frames, and no other's.
  spec is_ours = (old @frames).has(message)
  claim if is_ours { succeeds == (old self).is_own_journal() }
  claim if not is_ours and (old @mirror).belongs_to(@journal.site_id()) { fails }
  claim if (old self).is_pair() and (is_ours or fails) { @is_pair() }
  claim identical(@journal, old @journal)

  spec has_blocks = frame.entries.size > 0
  claim if (old self).is_pair()
      and is_ours
      and has_blocks
      and frame.position == @journal.acknowledged() {
    @acks.last() is some(last) and wire.acknowledged(last) > @journal.acknowledged()
  }

  // A check changes nothing that the mirror shows or holds back.
  claim has_blocks or @mirror.progress() == (old @mirror).progress()

  ack = @mirror.receive(message)
  @acks.push(ack)

  spec before = (old @mirror).progress()
  proof {
    if is_ours {
      if @takes_blocks() and has_blocks and frame.position == before.position {
        stays_in_step(before, frame, (old @mirror).kept(), @journal, @first_disk())
      }

      image.same_blocks_same_bytes(
        @mirror.image(),
        @history[@mirror.applied_writes],
        @volume.block_size,
      )
    }
  }
}

pub fn Sites.deliver_ack(edit self, message: [u8], now: MonotonicTime) fails BadMessage {
  proved require not wire.has_reply_tag(message)
  proved require @acks.has(message)
    or not wire.is_ack(message, @volume)
    or wire.answerer(message) != @mirror.site_id()

  // A journal takes every answer that this mirror gave it, and none that it gave another.
  spec is_ours = (old @acks).has(message)
  claim if is_ours { succeeds == @is_own_journal() }
  claim if (old self).is_pair() and (is_ours or fails) { @is_pair() }
  claim if succeeds and is_ours and not (old self).is_own_mirror() { @journal.has_lost_copy() }
  claim if succeeds
      and is_ours
      and (old self).is_own_mirror()
      and wire.acknowledged(message) > (old @journal).acknowledged() {
    @journal.blocks_left() < (old @journal).blocks_left()
  }

  @journal.acknowledge(message, now)
}

// A message that has lost its end, or run on into other bytes, never passes for another one. That
// doesn't rest on the checksum, which a block's contents can give any value.
pub proof fn length_is_never_mistaken(shorter: [u8], longer: [u8], volume: Volume) {
  require shorter.size < longer.size and shorter == longer[..shorter.size]
  claim not (wire.is_frame(shorter, volume) and wire.is_frame(longer, volume))
  claim not (wire.is_ack(shorter, volume) and wire.is_ack(longer, volume))
  claim not (wire.is_question(shorter, volume) and wire.is_question(longer, volume))
  claim not (wire.is_reply(shorter, volume) and wire.is_reply(longer, volume))
}

// Rule 3. The exposure is never less than the age of a write that the journal's own mirror hasn't
// applied.
pub proof fn exposure_is_never_understated(sites: Sites, now: MonotonicTime) {
  require sites.is_own_mirror()

  spec applied = if sites.is_own_journal() { sites.mirror.applied_writes } else { 0 }
  claim every made in sites.times[applied..] {
    sites.journal.exposure(now) >= now - made
      and sites.journal.seconds_at_risk(now) * 1_000_000 >= (now - made).micros()
  }
}

// Rule 6. Once a journal has heard from a second mirror, it says so, and counts every write as at
// risk.
pub proof fn lost_copy_is_never_hidden(sites: Sites, now: MonotonicTime) {
  require sites.journal.has_lost_copy()
  claim sites.journal.status().is_copy_lost and not sites.journal.is_caught_up()
  claim every made in sites.times {
    sites.journal.exposure(now) >= now - made
      and sites.journal.seconds_at_risk(now) * 1_000_000 >= (now - made).micros()
  }
}

// A journal that started from a disk says that there's no copy for as long as its own mirror has
// none.
pub proof fn missing_copy_is_never_hidden(sites: Sites) {
  require sites.journal.began_with_disk() and sites.is_own_mirror()
  claim sites.journal.status().has_no_copy_yet
    or (sites.is_own_journal() and sites.mirror.applied_writes > 0)
}

// A journal never says that it has caught up while the disks differ.
pub proof fn caught_up_means_equal(sites: Sites) {
  require sites.is_pair() and sites.journal.is_caught_up()
  claim sites.mirror.applied_writes == sites.journal.writes
  claim sites.mirror.image() == sites.journal.image()
}

// Rule 4. Whatever the link has lost, a journal that's asked for a frame, and again one timeout
// later, gets nearer to catching up if that frame and its answer arrive. One that took over first
// hears more of the mirror's runs, and never asks again once it has them all. Neither `runs_left`
// nor `blocks_left` is ever negative, so that can't go on forever.
pub fn Sites.retry(edit self, now: MonotonicTime, later: MonotonicTime) {
  proved require @is_pair() and later - now >= @journal.timeout()
  claim succeeds
  claim @is_pair()
  claim if (old @journal).is_asking() {
    @runs_left() < (old self).runs_left()
  } else {
    not @journal.is_asking()
      and (@journal.is_caught_up() or @journal.blocks_left() < (old @journal).blocks_left())
  }

  @send([], now)
  @send([], later)
  if @journal.is_caught_up() { return }
  if @journal.is_asking() {
    @deliver_question(@questions[@questions.size - 1])
    @deliver_reply(@replies[@replies.size - 1], later)
  } else {
    @deliver_frame(@frames[@frames.size - 1])
    @deliver_ack(@acks[@acks.size - 1], later)
  }
}

// An idle journal learns that its mirror has been replaced, if it's asked for a frame, and again a
// minute later, and that frame and its answer arrive.
pub fn Sites.check_on_mirror(edit self, now: MonotonicTime, later: MonotonicTime) {
  proved require @is_own_journal() and not @is_own_mirror()
  proved require @journal.is_caught_up() and @journal.writes > 0 and later - now >= 1m
  claim succeeds and @journal.has_lost_copy()

  @send([], now)
  next = @frames.size
  @send([], later)
  @deliver_frame(@frames[next])
  @deliver_ack(@acks[@acks.size - 1], later)
}
