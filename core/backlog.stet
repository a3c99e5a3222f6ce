// The writes that the far site hasn't acknowledged, in groups. From oldest to newest, they're in:
//
//   sending   groups that have begun to leave. These never change
//   unsent    groups that wait their turn. The last one takes new writes, and neighbors are merged
//             as the ring fills
//   overflow  a bitmap of changed blocks, which takes every write from the first that didn't fit
//
// The overflow's contents are only on the main disk, which keeps changing. So it's sent as groups
// that are copied from there into the ring, and a block that changes again is sent again. Those
// groups don't make up any one moment, so the far site holds them back until the one that empties
// the bitmap.

import ./bitmap { Bitmap }
import ./disk { Count, Disk, Volume }
import ./ring { Ring }

// A run of the ring's entries, in which no block appears twice.
pub data Group {
  start: Size,
  end: Size,
  // When the oldest write that it stands for was made, even if a later one has replaced that.
  oldest: MonotonicTime,
  // How many writes the far disk has once it applies this group, or none if it has to be held back.
  completes: Size?,
}

fn Group.joined_with(self, later: Group) -> Group {
  Group { ..later, start: @start, oldest: min(@oldest, later.oldest) }
}

// `oldest` and `completes` are as in a Group.
pub data Overflow { bitmap: Bitmap, oldest: MonotonicTime, completes: Size }

pub type Backlog {
  group_interval: Duration,
  pub readonly ring: Ring,
  pub readonly sending: Deque<Group> = Deque(),
  pub readonly unsent: Deque<Group> = Deque(),
  pub readonly overflow: Overflow? = none,
}

// Whole blocks that the main disk took at one moment. The first write's number is 1.
pub data Write { number: Size, time: MonotonicTime, first_block: Size, count: Size, data: [u8] }

pub fn Backlog.new(volume: Volume, ring_blocks: Count, group_interval: Duration) -> Backlog {
  Backlog { group_interval, ring: Ring.new(volume, ring_blocks) }
}

// The position at which the groups that are being sent end, and the unsent ones begin.
pub fn Backlog.boundary(self) -> Size { @sending.last()?.end else @ring.start }

pub fn Backlog.is_empty(self) -> Bool {
  @sending.is_empty() and @unsent.is_empty() and @overflow is none
}

pub fn Backlog.record(edit self, write: Write) {
  claim identical(@sending, old @sending)
  claim @reaches_back_to(write.time)
  claim every time: MonotonicTime {
    if (old self).reaches_back_to(time) { @reaches_back_to(time) }
  }

  if @overflow is none {
    if @add_to_ring(write) { return }
    @overflow = Overflow { bitmap: Bitmap(), oldest: write.time, completes: write.number }
  }

  edit overflow = @overflow else never
  overflow.bitmap.mark(write.first_block, write.count)
  overflow.oldest = min(overflow.oldest, write.time)
  overflow.completes = write.number
}

// Puts all of a write in one group, so that the far site never shows a part of it. Returns false if
// there's no room, even after merging.
fn Backlog.add_to_ring(edit self, write: Write) -> Bool {
  @make_room(write.count)
  open = @open_group(write)
  start = open?.start else @ring.end
  if not @ring.can_put(write.first_block, write.count, start) { return false }

  @ring.put(write.first_block, write.data, start)
  var group = Group { start, end: @ring.end, oldest: write.time, completes: write.number }
  if open is some(earlier) {
    group = earlier.joined_with(group)
    @unsent.pop_back()
  }

  @unsent.push_back(group)
  true
}

// Returns the group that a write should join, or none if it should begin a new one.
fn Backlog.open_group(self, write: Write) -> Group? {
  last = try @unsent.last()
  is_recent = write.time - last.oldest < @group_interval

  // A second group would only have to be merged again soon, and each merge walks the whole ring.
  is_crowded = @unsent.size == 1 and @is_over_half_full(write.count)
  if is_recent or is_crowded { last } else { none }
}

// Merging starts when the ring would be over three quarters full, and stops at half full, or when
// there's nothing left to merge. The gap means that many writes share the cost of each merge.
fn Backlog.make_room(edit self, incoming: Size) {
  if 4 * (@ring.used() + incoming) <= 3 * @ring.capacity() { return }
  while @unsent.size > 1 and @is_over_half_full(incoming) { @merge_neighbors() }
}

fn Backlog.is_over_half_full(self, incoming: Size) -> Bool {
  2 * (@ring.used() + incoming) > @ring.capacity()
}

// Merges the unsent groups in pairs, which halves their number, and closes up the gaps in the ring.
fn Backlog.merge_neighbors(edit self) {
  claim every time: MonotonicTime {
    if (old self).reaches_back_to(time) { @reaches_back_to(time) }
  }

  var start = @boundary()
  groups = replace(edit @unsent, Deque()).into_list()
  for pair in 0..groups.size.ceil_div(2) {
    invariant @unsent.size == pair
    invariant every i in 0..min(2 * pair, groups.size) { @unsent[i / 2].oldest <= groups[i].oldest }

    group = groups[2 * pair].joined_with(groups[min(2 * pair + 1, groups.size - 1)])
    end = @ring.fold(group.start, group.end, start)
    @unsent.push_back(Group { ..group, start, end })
    start = end
  }

  @ring.truncate(start)
}

// Fixes the contents of the next group, so that it can be sent. Returns false if there isn't one
// yet.
pub fn Backlog.begin_sending(edit self, disk: Disk, piece_blocks: Count) -> Bool {
  claim every time: MonotonicTime {
    if (old self).reaches_back_to(time) { @reaches_back_to(time) }
  }

  group = @unsent.pop_front() else @group_from_overflow(disk, piece_blocks) else return false
  @sending.push_back(group)
  true
}

// Copies changed blocks from the main disk into the ring. If they all fit, that ends the overflow,
// and otherwise it copies a piece of at most `piece_blocks`.
fn Backlog.group_from_overflow(edit self, disk: Disk, piece_blocks: Count) -> Group? {
  edit overflow = try @overflow
  is_last = overflow.bitmap.count <= @ring.room()

  // Pieces leave half of the ring free, or they could keep the last group from ever fitting.
  room_for_pieces = @ring.capacity().ceil_div(2) - @ring.used()
  count = if is_last { overflow.bitmap.count } else { min(piece_blocks, room_for_pieces) }
  if count <= 0 { return none }

  start = @ring.end
  for _ in 0..count {
    block = overflow.bitmap.take_next()
    @ring.put(block, disk.read(block), start)
  }

  completes = if is_last { overflow.completes } else { none }
  group = Group { start, end: @ring.end, oldest: overflow.oldest, completes }
  if is_last { @overflow = none }
  group
}

// Returns the group that has this position, which must be in one that's being sent.
pub fn Backlog.sending_at(self, position: Size) -> Group {
  require @ring.start <= position < @boundary()

  var low = 0, high = @sending.size - 1
  while low < high {
    middle = (low + high) / 2
    if position < @sending[middle].end { high = middle } else { low = middle + 1 }
  }

  @sending[low]
}

// Forgets the entries before `position`, which the far site has, and the groups that end by then.
pub fn Backlog.release(edit self, position: Size) {
  require @ring.start <= position <= @boundary()

  @ring.release(position)
  while @sending.first() is some(group) and group.end <= position { @sending.pop_front() }
}

// Returns when the oldest write in the backlog was made, or none if it's empty. This looks at every
// group, so it's right even if callers passed their times out of order.
pub fn Backlog.oldest(self) -> MonotonicTime? {
  claim every time: MonotonicTime { @reaches_back_to(time) == is_by(result, time) }

  earliest_in(@sending, earliest_in(@unsent, @overflow?.oldest))
}

// Returns the earliest of `other` and the groups' times.
fn earliest_in(groups: Deque<Group>, other: MonotonicTime?) -> MonotonicTime? {
  claim every time: MonotonicTime {
    is_by(result, time) == (is_by(other, time) or groups.any(group => group.oldest <= time))
  }

  var earliest = other
  for at, group in groups {
    invariant every time: MonotonicTime {
      is_by(earliest, time) == (is_by(other, time) or any i in 0..at { groups[i].oldest <= time })
    }

    earliest = min(earliest else group.oldest, group.oldest)
  }

  earliest
}

spec fn is_by(event: MonotonicTime?, time: MonotonicTime) -> Bool {
  event is some(at) and at <= time
}

// Whether the backlog stands for a write that was made at this time or earlier.
pub spec fn Backlog.reaches_back_to(self, time: MonotonicTime) -> Bool {
  @sending.any(group => group.oldest <= time)
    or @unsent.any(group => group.oldest <= time)
    or (@overflow is some(overflow) and overflow.oldest <= time)
}
