// When a journal sends, and from which position: the window, the timeout, sending again, and the
// minute between checks. It knows nothing of what the messages hold.

// How long a journal that has caught up goes without a frame, before it checks on its mirror.
const check_after = 1m

pub type Schedule {
  pub readonly timeout: Duration,
  // The most blocks that may be unacknowledged when a frame begins.
  pub readonly window: Size,
  // The position before which everything is acknowledged.
  pub readonly acknowledged: Size = 0,
  // The position of the next block to send.
  pub readonly cursor: Size = 0,
  // The furthest that sending has got, and that sending again has.
  pub readonly sent: Size = 0,
  resent: Size = 0,
  // The position of the frame of blocks that was made last.
  last_position: Size = 0,
  // When the wait for the next answer began.
  waiting_since: MonotonicTime = MonotonicTime.distant_past(),
  // When the wait for the next check began, which is normally when the last frame was made.
  quiet_since: MonotonicTime = MonotonicTime.distant_past(),
}
  claim @acknowledged <= @cursor <= @sent

// Whether the wait for an answer has run out.
pub spec fn Schedule.is_overdue(self, now: MonotonicTime) -> Bool {
  now - @waiting_since >= @timeout
}

// How long it has gone without a frame.
pub spec fn Schedule.quiet_for(self, now: MonotonicTime) -> Duration { now - @quiet_since }

pub spec fn Schedule.differs_only_in_wait(self, before: Schedule) -> Bool {
  self == Schedule { ..before, waiting_since: @waiting_since }
}

pub fn Schedule.new(timeout: Duration, window: Size) -> Schedule { Schedule { timeout, window } }

// Begins a new wait for an answer and returns true, unless one is awaited and still has time to
// come. Questions and blocks both time out by this.
pub fn Schedule.try_new_wait(edit self, is_awaiting_answer: Bool, now: MonotonicTime) -> Bool {
  // Otherwise one time that was far ahead would put off sending again until the clock reached it.
  @waiting_since = min(@waiting_since, now)
  if is_awaiting_answer and now - @waiting_since < @timeout { return false }

  @waiting_since = now
  true
}

// Goes back to the first unacknowledged block, if the wait for its answer has run out.
pub fn Schedule.rewind_if_overdue(edit self, now: MonotonicTime) {
  is_awaiting_answer = @cursor > @acknowledged
  if @try_new_wait(is_awaiting_answer, now) { @cursor = @acknowledged }
}

pub fn Schedule.is_window_full(self) -> Bool { @cursor - @acknowledged >= @window }

// Notes that a frame has been made of the blocks from the cursor up to `end`. The cursor moves on,
// unless that frame has to go again at once.
pub fn Schedule.advance_to(edit self, end: Size) {
  proved require end >= @cursor

  goes_again = @should_double()
  @last_position = @cursor
  if @is_resending() { @resent = max(@resent, end) }
  @sent = max(@sent, end)
  if not goes_again { @cursor = end }
}

fn Schedule.is_resending(self) -> Bool { @cursor < @sent }

// Whether the frame at the cursor is the first of two in a row. Without that, a link that loses
// every second frame, or every sixteenth, could lose the same ones after each timeout. It's only
// for a repeat that all the others wait for, or one that has been repeated before, since doubling
// every repeat would spend two windows of the link on each lost frame.
fn Schedule.should_double(self) -> Bool {
  is_second_in_a_row = @cursor == @last_position
  @is_resending() and (@cursor == @acknowledged or @cursor < @resent) and not is_second_in_a_row
}

// Notes that more blocks are acknowledged, which begins the wait again.
pub fn Schedule.acknowledge(edit self, position: Size, now: MonotonicTime) {
  proved require @acknowledged < position <= @sent

  @acknowledged = position
  @cursor = max(@cursor, position)
  @waiting_since = now
}

pub fn Schedule.is_check_due(self, now: MonotonicTime) -> Bool { now - @quiet_since >= check_after }

// Notes that the journal was asked for a frame. The minute begins again if it had one, or if this
// time is from before the minute began.
pub fn Schedule.note_request(edit self, has_frame: Bool, now: MonotonicTime) {
  @quiet_since = if has_frame { now } else { min(@quiet_since, now) }
}
