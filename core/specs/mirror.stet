// The words and lemmas that the mirror's claims use. None of this is compiled.

part of mirror

internal spec fn Mirror.is_for(self, volume: Volume) -> Bool { @volume == volume }

internal spec fn Mirror.site_id(self) -> Int { @id }

internal spec fn Mirror.belongs_to(self, journal_id: Int) -> Bool {
  @journal_id is some(own) and own == journal_id
}

// `predecessor` is the journal that this one took over from, or 0.
internal spec fn Mirror.is_open_to(self, journal_id: Int, predecessor: Int) -> Bool {
  (@journal_id is none or @belongs_to(journal_id))
    and (@predecessor is not some(own) or own == predecessor)
}

// Whether it has taken no block.
internal spec fn Mirror.is_untouched(self) -> Bool {
  @received == 0
    and @applied_writes == 0
    and @pending() == erased(@visible(), @needs, @volume.block_size)
    and @early.block_count == 0
    and every position: Int { @early.at(position) is none }
}

internal spec fn Mirror.needed_runs(self) -> List<Run> { @needs }

// Whether a reply tells the truth about the blocks that it needs.
internal spec fn Mirror.stands_by(self, page: wire.Page) -> Bool {
  end = page.first_run + page.runs.size
  page.mirror_id == @id
    and page.total_runs == @needs.size
    and (page.runs.is_empty()
      or (0 <= page.first_run and end <= @needs.size and page.runs == @needs[page.first_run..end]))
}

// Whether a frame has blocks, which are for any mirror or for this one.
internal spec fn Mirror.may_take(self, frame: Delivery) -> Bool {
  frame.entries.size > 0 and (frame.recipient == 0 or frame.recipient == @id)
}

// The position of the next block that's expected.
internal spec fn Mirror.position(self) -> Int { @received }

internal spec fn Mirror.visible(self) -> Image { @disk.blocks() }

// What the blocks that are held back will be stored over.
spec fn Mirror.underlay(self) -> Image {
  if @applied_writes == 0 { erased(@visible(), @needs, @volume.block_size) } else { @visible() }
}

// What the visible disk would be with the blocks that are held back.
internal spec fn Mirror.pending(self) -> Image { @stage.over(@underlay()) }

internal spec fn Mirror.kept(self) -> Early { @early }

// How far a mirror has got with the frames that it has taken in turn.
internal spec data Progress { position: Int, pending: Image, visible: Image, writes: Int }

internal spec fn Mirror.progress(self) -> Progress {
  Progress {
    position: @received,
    pending: @pending(),
    visible: @visible(),
    writes: @applied_writes,
  }
}

// Only a frame that completes a moment changes what's visible.
internal spec fn Progress.after(self, frame: Delivery) -> Progress {
  position = @position + frame.entries.size
  pending = replay(@pending, frame.entries)
  if frame.writes == 0 { return Progress { ..self, position, pending } }
  Progress { position, pending, visible: pending, writes: frame.writes }
}

// Returns the progress after each early frame that follows without a gap.
internal spec fn Progress.through(self, early: Early) -> Progress {
  decreases max(wire.max_size + 1 - @position, 0)

  next = early.at(@position) else return self
  @after(next).through(early)
}

spec fn Stage.has(self, block: Int) -> Bool {
  0 <= block < @place_of.size
    and @place_of[block] < @blocks.size
    and @blocks[@place_of[block]] == block
}

spec fn Stage.held(self) -> Image {
  claim result.size == @blocks.size

  blocks_of(@contents, @block_size)
}

// Returns the image with the staged blocks in place of its own.
spec fn Stage.over(self, image: Image) -> Image {
  opaque

  claim result.size == image.size
  claim every block in 0..image.size {
    result[block] == if @has(block) { @held()[@place_of[block]] } else { image[block] }
  }

  range_list(0, image.size)
    .map(block => if @has(block) { @held()[@place_of[block]] } else { image[block] })
}
