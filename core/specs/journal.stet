// The words and lemmas that the journal's claims use. None of this is compiled.

part of journal

internal spec fn Journal.is_for(self, volume: Volume) -> Bool { @volume == volume }

internal spec fn Journal.site_id(self) -> Int { @id }

internal spec fn Journal.belongs_to(self, mirror_id: Int) -> Bool {
  @pairing.mirror_id is some(own) and own == mirror_id
}

internal spec fn Journal.is_open_to(self, mirror_id: Int) -> Bool {
  @pairing.mirror_id is none or @belongs_to(mirror_id)
}

internal spec fn Journal.has_lost_copy(self) -> Bool { @pairing.is_copy_lost }

// Whether all that has changed is that the copy is lost.
spec fn Journal.only_lost_copy(self, before: Journal) -> Bool {
  identical(self, Journal { ..before, pairing: @pairing })
    and @pairing.mirror_id == before.pairing.mirror_id
    and @pairing.predecessor == before.pairing.predecessor
    and @has_lost_copy()
}

// The journal that it took over from, or 0.
internal spec fn Journal.predecessor_id(self) -> Int { @pairing.predecessor else 0 }

internal spec fn Journal.runs_heard(self) -> Int { @inquiry?.runs_heard else 0 }

internal spec fn Journal.is_yet_to_ask(self) -> Bool {
  @is_asking() and @runs_heard() == 0 and @base() == @history()[1]
}

// The disk that it takes its mirror to store the blocks over.
internal spec fn Journal.base(self) -> Image { @backlog.ring.base }

internal spec fn Journal.began_with_disk(self) -> Bool { @has_starting_disk }

// Whether it has just started, with this disk as its one write, made at this time.
internal spec fn Journal.starts_from(
  self,
  bytes: [u8],
  volume: Volume,
  now: MonotonicTime,
  options: Options,
) -> Bool {
  @is_for(volume)
    and @options == options
    and @image() == bytes
    and @has_starting_disk
    and @writes == 1
    and @counts(1, now)
    and @has_written_by(now)
    and @backlog.is_unbegun()
    and @pairing.mirror_id is none
    and not @pairing.is_copy_lost
}

// Whether a block is in a write that its mirror isn't known to have applied.
internal spec fn Journal.may_differ(self, block: Int) -> Bool { @backlog.may_differ(block) }

// Whether it has nothing left to send, even if the copy is lost.
internal spec fn Journal.is_idle(self) -> Bool { @backlog.is_empty() }

internal spec fn Journal.has_written_by(self, time: MonotonicTime) -> Bool {
  @oldest_write is some(oldest) and oldest <= time
}

// The main disk after each number of writes, from 0.
internal spec fn Journal.history(self) -> List<Image> { @backlog.history }

// The disk that the blocks before this position make, whether or not it's one of those moments.
internal spec fn Journal.image_at(self, position: Int) -> Image {
  require 0 <= position <= @furthest_sent()

  @backlog.ring.image_at(position)
}

internal spec fn Journal.furthest_sent(self) -> Int { @schedule.sent }

// How many writes the mirror has applied once it has the blocks before this position.
internal spec fn Journal.applied_at(self, position: Int) -> Int {
  require 0 <= position <= @furthest_sent()

  @backlog.applied[position]
}

// The position before which everything is acknowledged.
internal spec fn Journal.acknowledged(self) -> Int { @backlog.ring.start }

internal spec fn Journal.blocks_left(self) -> Int { @backlog.blocks_left() }
internal spec fn Journal.ring_blocks(self) -> Int { @options.ring_blocks }
internal spec fn Journal.timeout(self) -> Duration { @options.resend_after }

// Whether the wait for an acknowledgment has run out.
internal spec fn Journal.is_overdue(self, now: MonotonicTime) -> Bool { @schedule.is_overdue(now) }

// How long it has gone without making a frame.
internal spec fn Journal.quiet_for(self, now: MonotonicTime) -> Duration {
  @schedule.quiet_for(now)
}

// Whether the exposure goes back to this time, and will until this write is acknowledged.
internal spec fn Journal.counts(self, write: Int, time: MonotonicTime) -> Bool {
  @backlog.counts(write, time)
}

// Whether a frame tells the truth: it has the blocks that were sent at its position, and if it says
// that they complete a moment, they do.
internal spec fn Journal.stands_by(self, frame: Delivery) -> Bool {
  end = frame.position + frame.entries.size
  frame.journal_id == @id
    and not @is_asking()
    and frame.predecessor == @predecessor_id()
    and frame.recipient == (@sender().recipient else 0)
    and frame.ring_blocks == @options.ring_blocks
    and frame.position >= 0
    and end <= @furthest_sent()
    and frame.entries == @backlog.ring.log[frame.position..end]
    and 0 <= frame.writes <= @writes
    and (frame.writes == 0 or @image_at(end) == @history()[frame.writes])
    and @applied_at(end)
      == if frame.writes == 0 { @applied_at(frame.position) } else { frame.writes }
}

// Whether this could be the same journal later on, which has taken back nothing that it has said.
internal spec fn Journal.follows(self, before: Journal) -> Bool {
  @volume == before.volume
    and @id == before.id
    and @options == before.options
    and @pairing.predecessor == before.pairing.predecessor
    and @has_starting_disk == before.has_starting_disk
    and (before.is_asking()
      or (not @is_asking() and @base() == before.base() and @sender() == before.sender()))
    and @furthest_sent() >= before.furthest_sent()
    and @writes >= before.writes
    and @history()[..=before.writes] == before.history()
    and @backlog.ring.log[..before.furthest_sent()]
      == before.backlog.ring.log[..before.furthest_sent()]
    and @backlog.applied[..=before.furthest_sent()]
      == before.backlog.applied[..=before.furthest_sent()]
}

// A frame stays true however long it takes to arrive.
internal proof fn frames_stay_true(
  before: Journal,
  after: Journal,
  frames: [List<u8>],
  volume: Volume,
) {
  require after.follows(before)
  require every frame in frames { before.stands_by(wire.delivery(frame, volume)) }
  claim every frame in frames { after.stands_by(wire.delivery(frame, volume)) }
  claim if after.base() == before.base() {
    every position in 0..=before.furthest_sent() {
      after.image_at(position) == before.image_at(position)
    }
  }
}

internal proof fn frame_leads_on(journal: Journal, frame: Delivery) {
  require journal.stands_by(frame)
  claim image.replay(journal.image_at(frame.position), frame.entries)
    == journal.image_at(frame.position + frame.entries.size)
}

// A mirror that has what's acknowledged, and has applied any write, differs from the main disk only
// in the blocks that stepping down lists.
internal proof fn only_those_differ(journal: Journal, position: Int) {
  require journal.acknowledged() <= position <= journal.furthest_sent()
  require journal.applied_at(position) > 0

  spec far = journal.history()[journal.applied_at(position)]
  spec near = journal.history()[journal.writes]
  claim every block in 0..near.size {
    journal.may_differ(block) or far.get(block) == near[block]
  } by {
    if not journal.may_differ(block) { backlog.rest_is_the_same(journal.backlog, position, block) }
  }
}
