// Makes a journal's frames: those with blocks, and checks. Its Schedule says when.

part of journal

// Replaces `frame` with the next message for the mirror, or returns false if there's none to send
// now. Call it only when the link can take a frame, since a group can't be merged once it has begun
// to leave. Keep calling it once the journal has caught up, since it then checks on its mirror.
pub fn Journal.next_frame(edit self, edit frame: List<u8>, now: MonotonicTime) -> Bool {
  claim never panics except [counted_up]
  claim terminates
  claim @writes == old @writes and @image() == (old self).image()

  has_frame = if @is_asking() {
    @next_question(edit frame, now)
  } else {
    @next_blocks(edit frame, now) or @next_check(edit frame, now)
  }

  @schedule.note_request(has_frame, now)
  has_frame
}

// Makes a frame of the blocks at the cursor, if there are any and the window has room.
fn Journal.next_blocks(edit self, edit frame: List<u8>, now: MonotonicTime) -> Bool {
  proved require not @is_asking()
  claim @writes == old @writes and @image() == (old self).image()
  claim if result {
    delivery = wire.delivery(frame, @volume)
    wire.is_frame(frame, @volume) and @stands_by(delivery) and delivery.entries.size > 0
  }

  // A wait runs out within the timeout, and then the first unacknowledged block is sent.
  claim every later: MonotonicTime {
    if later - now >= @timeout() { @is_overdue(later) }
  }

  claim if (old self).is_overdue(now) and not @is_idle() {
    result and wire.delivery(frame, @volume).position == @acknowledged()
  }

  // Asking for frames in the meantime doesn't put that off.
  claim @is_idle()
    or (result and wire.delivery(frame, @volume).position == @acknowledged())
    or every later: MonotonicTime {
      if (old self).is_overdue(later) { @is_overdue(later) }
    }

  claim @blocks_left() <= (old self).blocks_left()

  // Sending a write doesn't take it out of the exposure.
  claim @backlog.counts_all_of(old @backlog) and @acknowledged() == (old self).acknowledged()

  @schedule.rewind_if_overdue(now)
  if @schedule.is_window_full() { return false }

  start = @schedule.cursor
  if start == @backlog.boundary() and not @backlog.begin_sending(@disk, @options.frame_blocks) {
    return false
  }

  group = @backlog.sending_at(start)
  end = min(start + @options.frame_blocks, group.end)
  completes = if end == group.end { group.completes } else { none }
  fill_frame(edit frame, @volume, @sender(), @backlog.ring, start, end, completes)
  @schedule.advance_to(end)
  true
}

// Makes a frame with no block, if one is due. Its answer shows whether the mirror has restarted.
fn Journal.next_check(self, edit frame: List<u8>, now: MonotonicTime) -> Bool {
  proved require not @is_asking()
  claim if result {
    wire.is_frame(frame, @volume) and @stands_by(wire.delivery(frame, @volume))
  }

  if @writes == 0 or not @is_caught_up() or not @schedule.is_check_due(now) { return false }
  fill_frame(edit frame, @volume, @sender(), @backlog.ring, @schedule.sent, @schedule.sent, none)
  true
}

fn Journal.sender(self) -> Sender {
  Sender {
    journal_id: @id,
    ring_blocks: @options.ring_blocks,
    predecessor: @pairing.predecessor,
    recipient: @pairing.recipient(),
  }
}

fn fill_frame(
  edit frame: List<u8>,
  volume: Volume,
  sender: Sender,
  ring: Ring,
  from: Size,
  to: Size,
  completes: Size?,
) {
  proved require ring.start <= from <= to <= ring.end
  proved require completes != 0 and (from < to or completes is none)
  proved require ring.block_size() == volume.block_size and ring.block_count() == volume.block_count
  claim wire.is_frame(frame, volume)
  claim wire.delivery(frame, volume) == sender.delivery(from, completes, ring.log[from..to])

  wire.begin_frame(edit frame, volume, sender, from, completes, to - from)
  for position in from..to {
    invariant wire.is_draft(frame, volume) and wire.stated_count(frame) == to - from
    invariant wire.drafted(frame, volume)
      == sender.delivery(from, completes, ring.log[from..position])

    (block, data) = ring.entry(position)
    wire.put_block(edit frame, block, data)
  }

  wire.seal(edit frame)
}
