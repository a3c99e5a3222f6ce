// The far site. It sets blocks aside as they arrive, and shows none of them until a frame says that
// together they make up a moment of the main disk.

pub module  // Only a pub module's types can use a port, and a mirror draws its id.

part specs/mirror

import ./disk { Disk, Run, counted_up, erased, lie_within }
import ./early { Early }
import ./image { Entry, Image, blank, blocks_of, replay, stored }
import ./journal { Journal }
import ./wire { Ack, Delivery, Frame, ReplyHead, SiteId }

pub type Volume = disk.Volume
pub type Count = disk.Count
pub type Options = journal.Options
pub type BadMessage = wire.BadMessage

// It can't be copied, since one copy would acknowledge writes that the other lacks.
pub unique type Mirror {
  volume: Volume,
  id: SiteId,
  // The journal that it belongs to, which is the first whose frame it answered, unless it knew
  // that when it stepped down.
  journal_id: SiteId? = none,
  // The journal that it was, if it stepped down. It only answers one that names that journal as its
  // predecessor.
  predecessor: SiteId? = none,
  disk: Disk,
  stage: Stage,
  early: Early,
  // The blocks in which its first disk may differ from that of a journal that took over. It's
  // sent only those that are in use, so it takes the rest to be empty.
  needs: List<Run>,
  // The position of the next block that's expected.
  received: Size = 0,
  // The visible disk equals the main disk just after this many writes. At 0, it's the disk that
  // this mirror began with.
  pub readonly applied_writes: Size = 0,
}
  claim @disk.block_size == @volume.block_size and @stage.block_size == @volume.block_size
  claim @disk.blocks().size == @volume.block_count and @stage.place_of.size == @volume.block_count
  claim @early.volume == @volume and lie_within(@needs, @volume.block_count)
  claim @applied_writes == 0 or @journal_id is not none
  claim @predecessor is not none or @underlay() == @visible()
  claim every method { @volume == old @volume and @id == old @id }
  claim every method { @predecessor == old @predecessor and @needs == old @needs }
  claim every method { @received >= old @received }
  claim every method { old @journal_id is none or @journal_id == old @journal_id }

pub fn Mirror.new(volume: Volume) -> Mirror uses Random {
  claim result.is_for(volume) and result.is_untouched()
  claim result.visible() == blank(volume.block_size, volume.block_count)
  claim result.pending() == result.visible()
  claim result.journal_id is none and result.predecessor is none
  claim result.needs == [volume.all_blocks()]

  Mirror.with_disk(none, volume, Disk.new(volume.block_size, volume.block_count), [
    volume.all_blocks(),
  ])
}

// Returns the mirror that a journal becomes. `successor` is the mirror that the journal belonged
// to, which keeps its id when it takes over.
internal fn Mirror.rejoining(
  predecessor: SiteId,
  successor: SiteId?,
  volume: Volume,
  take disk: Disk,
  take needs: List<Run>,
) -> Mirror {
  proved require disk.fits(volume) and lie_within(needs, volume.block_count)
  claim result.is_for(volume) and result.is_untouched() and result.image() == (old disk).bytes
  claim result.predecessor == predecessor
    and result.journal_id == successor
    and result.needs == old needs

  var mirror = Mirror.with_disk(predecessor, volume, disk, needs)
  mirror.journal_id = successor
  mirror
}

fn Mirror.with_disk(
  predecessor: SiteId?,
  volume: Volume,
  take disk: Disk,
  take needs: List<Run>,
) -> Mirror {
  proved require disk.fits(volume) and lie_within(needs, volume.block_count)
  proved require predecessor is not none
    or disk.blocks() == blank(volume.block_size, volume.block_count)
  claim result.is_for(volume) and result.is_untouched() and result.image() == (old disk).bytes
  claim result.predecessor == predecessor
    and result.journal_id is none
    and result.needs == old needs

  stage = Stage { block_size: volume.block_size, place_of: List.filled(volume.block_count, u32(0)) }
  Mirror { volume, id: wire.new_site_id(), predecessor, disk, stage, early: Early(volume), needs }
}

// Taking over uses a mirror up, so one that's refused is handed back.
pub type Takeover = journal(Journal) | refused(Mirror)

// Becomes the main site: a journal that starts from the visible disk, as its first write, made at
// `now`. What's held back or early is dropped. It's refused if no write has been applied.
pub fn Mirror.take_over(take self, now: MonotonicTime, options: Options = Options {}) -> Takeover {
  claim never panics
  claim terminates
  claim match result {
    :refused(same) => (old self).applied_writes == 0 and identical(same, old self)
    :journal(heir) => (old self).applied_writes > 0
      and heir.starts_from((old self).image(), (old self).volume, now, options)
      and heir.site_id() == (old self).id
      and (old self).belongs_to(heir.predecessor_id())
      and heir.is_yet_to_ask()
  }

  if @applied_writes == 0 { return :refused(self) }

  Mirror { volume, id, journal_id, disk, .. } = take self
  :journal(Journal.succeeding(journal_id else never, volume, id, disk, now, options))
}

// Borrows the whole visible disk.
pub fn Mirror.image(self) -> [u8] { @disk.bytes }

// Takes a frame from the journal, and returns an answer to send back. There are three kinds:
//
//   blocks      are acknowledged. Those that are ahead of their turn are kept until all before them
//               have arrived. A repeat is only answered, since an earlier answer may have been lost
//   a check     has no block, and is only acknowledged
//   a question  comes from a journal that took over, and gets a page of the blocks that are needed
//
// Once it has answered one journal, it refuses any other's frames.
pub fn Mirror.receive(edit self, message: [u8]) -> List<u8> fails BadMessage {
  claim never panics except [counted_up]
  claim terminates
  claim if fails { identical(self, old self) }

  if wire.has_question_tag(message) { @receive_question(message) } else { @receive_frame(message) }
}

// Replies with a page of the blocks that it needs.
fn Mirror.receive_question(edit self, message: [u8]) -> List<u8> fails BadMessage {
  spec query = wire.query(message)
  claim succeeds
    == (wire.is_question(message, @volume)
      and (old self).is_open_to(query.journal_id, query.predecessor))
  claim if fails { identical(self, old self) }
  claim identical(self, Mirror { ..old self, journal_id: @journal_id })
  claim if succeeds {
    page = wire.page(result)
    @belongs_to(query.journal_id)
      and wire.is_reply(result, @volume)
      and page.journal_id == query.journal_id
      and page.first_run == query.first_run
      and @stands_by(page)
      and (query.most_runs == 0 or query.first_run >= @needs.size or page.runs.size > 0)
  }

  question = wire.read_question(message, @volume)
  @join(question.journal_id, question.predecessor)

  head = ReplyHead {
    journal_id: question.journal_id,
    mirror_id: @id,
    first_run: question.first_run,
    total_runs: @needs.size,
  }

  rest = @needs[min(question.first_run, @needs.size)..]
  wire.reply(@volume, head, rest.first_items(question.most_runs))
}

// Ties it to this journal, unless it belongs to another or is waiting for another.
fn Mirror.join(edit self, journal_id: SiteId, predecessor: SiteId?) fails BadMessage {
  if @predecessor is not none and predecessor != @predecessor { fail :wrong_journal }
  if @journal_id is some(own) and own != journal_id { fail :wrong_journal }
  @journal_id = journal_id
}

// Takes blocks or a check, and acknowledges what it then has.
fn Mirror.receive_frame(edit self, message: [u8]) -> List<u8> fails BadMessage {
  claim if fails { identical(self, old self) }

  spec delivery = wire.delivery(message, old @volume)
  claim succeeds
    == (wire.is_frame(message, @volume)
      and (old self).is_open_to(delivery.journal_id, delivery.predecessor))
  claim if succeeds { @belongs_to(delivery.journal_id) }

  spec is_taken = succeeds and (old self).may_take(delivery)

  // Only the frame that's next in turn moves it on, along with the kept ones that then follow.
  spec before = (old self).progress()
  claim @progress()
    == if is_taken and delivery.position == before.position {
      before.after(delivery).through(old @early)
    } else {
      before
    }

  // An early frame is kept if there's room, and stays until its turn.
  spec is_kept =
    is_taken and delivery.position > before.position and (old @early).has_room_for(delivery)
  claim every position: Int {
    expected = if is_kept and position == delivery.position {
      some(delivery)
    } else {
      (old @early).at(position)
    }

    @early.at(position) == expected or (position < @received and @early.at(position) is none)
  }

  claim @early.block_count <= max(old @early.block_count, delivery.ring_blocks)
  claim is_taken or identical(self, Mirror { ..old self, journal_id: @journal_id })

  // It acknowledges just what it has.
  claim if succeeds {
    wire.is_ack(result, @volume)
      and wire.addressee(result) == delivery.journal_id
      and wire.answerer(result) == @id
      and wire.acknowledged(result) == @received
  }

  frame = wire.read_frame(message, @volume)
  journal_id = frame.sender.journal_id
  @join(journal_id, frame.sender.predecessor)

  // A check only asks for an answer, which tells the journal which mirror is here.
  if frame.is_check() { return @ack_for(journal_id) }

  // Blocks that were chosen for another mirror's disk would make a mixture of this one. It still
  // answers, so that the journal hears that there are two.
  if not frame.is_for(@id) { return @ack_for(journal_id) }

  if frame.position > @received {
    @early.keep(message, frame)
  } else if frame.position == @received {
    @take_next(frame)
    while @early.take_at(@received) is some(kept) {
      invariant @progress().through(old @early) == before.after(delivery).through(old @early)
      invariant every position: Int {
        @early.at(position) == (old @early).at(position)
          or (position < @received and @early.at(position) is none)
      }

      invariant @early.block_count <= old @early.block_count and @received > old @received
      decreases @early.block_count

      @take_next(wire.read_frame(kept, @volume) catch _ { never })
    }
  }

  @ack_for(journal_id)
}

fn Mirror.ack_for(self, journal_id: SiteId) -> List<u8> {
  wire.ack(@volume, Ack { journal_id, mirror_id: @id, position: @received })
}

// Stores the next frame's blocks over those that came before. If it completes a moment, they all
// become visible.
inline fn Mirror.take_next(edit self, frame: Frame) {
  proved require frame.block_size() == @volume.block_size and frame.completes != 0
  proved require @journal_id is not none
  proved require wire.can_deliver(frame.delivery(), @volume)
  claim @progress() == (old self).progress().after(frame.delivery())
  claim identical(@early, old @early) and @journal_id == old @journal_id

  @stage.put_all(frame, proof_only(@underlay()))
  @received = counted_up(@received, frame.block_count())
  if frame.completes is some(writes) {
    // A new mirror's disk is empty already.
    if @applied_writes == 0 and @predecessor is not none { @disk.erase(@needs) }
    @stage.move_to(edit @disk)
    @applied_writes = writes
  }
}

// The blocks that have arrived and aren't visible yet. It keeps only the latest version of each, so
// it never outgrows the disk.
type Stage {
  block_size: Count,
  blocks: List<u32> = [],
  contents: List<u8> = [],
  // For each block of the disk, its index in `blocks`. This is never cleared, so an index only
  // counts if `blocks` agrees.
  place_of: List<u32>,
}
  claim every place, block in @blocks { block < @place_of.size and @place_of[block] == place }
  claim @place_of.size < 1 << 31
  claim @contents.size == @blocks.size * @block_size
  claim every method {
    @block_size == old @block_size and @place_of.size == old @place_of.size
  }

fn Stage.put_all(edit self, frame: Frame, under: ProofOnly<Image>) {
  proved require frame.block_size() == @block_size
  proved require every entry in frame.delivery().entries { entry.block < @place_of.size }
  claim @over(under) == replay((old self).over(under), frame.delivery().entries)

  spec entries = frame.delivery().entries
  for index in 0..frame.block_count() {
    invariant @over(under) == replay((old self).over(under), entries[..index])

    (block, data) = frame.entry(index)
    @put(block, data)
  }
}

fn Stage.put(edit self, block: Size, data: [u8]) {
  proved require data.size == @block_size and block < @place_of.size
  claim @has(block) and @held()[@place_of[block]] == data
  claim every other in 0..@place_of.size {
    if other != block {
      @has(other) == (old self).has(other)
        and if @has(other) {
          @held()[@place_of[other]] == (old self).held()[(old @place_of)[other]]
        }
    }
  }

  place = @place_of[block]
  if @blocks.get(place) == u32(block) {
    @contents.chunk(place, data.size).copy_from(data)
  } else {
    proof pigeonhole_in_range(@blocks, other => other, 0, @place_of.size)
    @place_of[block] = u32(@blocks.size)
    @blocks.push(u32(block))
    @contents.extend(data)
  }
}

fn Stage.move_to(edit self, edit disk: Disk) {
  proved require disk.block_size == @block_size and disk.blocks().size == @place_of.size
  claim disk.block_size == @block_size and disk.blocks() == (old self).over((old disk).blocks())
  claim @blocks.is_empty()

  for place, block in @blocks {
    invariant disk.block_size == @block_size and disk.blocks().size == @place_of.size
    invariant every other in 0..@place_of.size {
      disk.blocks()[other]
        == if @has(other) and @place_of[other] < place {
          @held()[@place_of[other]]
        } else {
          (old disk).blocks()[other]
        }
    }

    prove @contents.chunk(place, disk.block_size) == @held()[place]
    disk.write(block, @contents.chunk(place, disk.block_size))
  }

  @blocks.clear()
  @contents.clear()
}
