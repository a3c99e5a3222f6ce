// A journal that took over asks its mirror which blocks it needs, a page at a time, before it sends
// any.

part of journal

// How far a journal that took over has got with asking its mirror which blocks to send.
data Inquiry { runs_heard: Size = 0, is_waiting: Bool = false }

// Whether it has yet to hear all the blocks that its mirror needs.
internal fn Journal.is_asking(self) -> Bool { @inquiry is not none }

// Asks for the next page of the blocks that the mirror needs, and again after each timeout.
fn Journal.next_question(edit self, edit frame: List<u8>, now: MonotonicTime) -> Bool {
  proved require @is_asking()
  claim identical(self, Journal { ..old self, inquiry: @inquiry, schedule: @schedule })
  claim @schedule.differs_only_in_wait(old @schedule)
  claim @is_asking() and @runs_heard() == (old self).runs_heard()
  claim if result {
    query = wire.query(frame)
    wire.is_question(frame, @volume)
      and query.journal_id == @id
      and query.predecessor == @predecessor_id()
      and query.first_run == @runs_heard()
      and query.most_runs > 0
  }

  // A wait runs out within the timeout, however often this is called, and then it asks again.
  claim every later: MonotonicTime {
    if later - now >= @timeout() { @is_overdue(later) }
  }

  claim result or not (old self).is_overdue(now)
  claim result or every later: MonotonicTime {
    if (old self).is_overdue(later) { @is_overdue(later) }
  }

  edit inquiry = @inquiry else never
  if not @schedule.try_new_wait(inquiry.is_waiting, now) { return false }

  inquiry.is_waiting = true
  question = Question {
    journal_id: @id,
    predecessor: @pairing.predecessor else never,
    first_run: inquiry.runs_heard,
    most_runs: wire.runs_per_reply(@volume, @options.frame_blocks),
  }

  wire.put_question(edit frame, @volume, question)
  true
}

// Marks the blocks that the mirror needs, if this is the page that's next.
fn Journal.receive_reply(edit self, message: [u8]) fails BadMessage {
  spec page = wire.page(message)
  claim succeeds == (wire.is_reply(message, @volume) and page.journal_id == @id)
  claim if fails { identical(self, old self) }
  claim @writes == old @writes and @image() == (old self).image() and @schedule == old @schedule
  claim @backlog.counts_all_of(old @backlog) and @acknowledged() == (old self).acknowledged()

  spec is_own = (old self).is_open_to(page.mirror_id)
  claim if succeeds and is_own {
    @belongs_to(page.mirror_id) and @pairing.is_copy_lost == old @pairing.is_copy_lost
  }

  claim if succeeds and not is_own { @only_lost_copy(old self) }

  // Only the page that's next moves it on, and it asks until it has had the last.
  spec is_next = (old self).is_asking() and page.first_run == (old self).runs_heard()
  spec end = page.first_run + page.runs.size
  claim if succeeds and is_own and is_next {
    @base() == erased((old self).base(), page.runs, @volume.block_size)
      and @is_asking() == (end < page.total_runs)
      and (not @is_asking() or @runs_heard() == end)
  } else {
    identical(self, Journal { ..old self, pairing: @pairing })
  }

  Reply { head, runs } = wire.read_reply(message, @volume)
  if head.journal_id != @id { fail :wrong_journal }
  @pairing.hear_from(head.mirror_id)
  if not @pairing.is_with(head.mirror_id) { return }

  inquiry = @inquiry else return
  if head.first_run != inquiry.runs_heard { return }

  @backlog.owe(runs)
  runs_heard = inquiry.runs_heard + runs.size
  @inquiry = if runs_heard < head.total_runs { Inquiry { runs_heard } } else { none }
}
