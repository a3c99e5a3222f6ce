// The writes that the far site hasn't acknowledged, in groups. From oldest to newest, they're in:
//
//   sending   groups that have begun to leave. These never change
//   unsent    groups that wait their turn. The last one takes new writes, and neighbors are merged
//             as the ring fills
//   overflow  a bitmap of changed blocks, which takes every write from the first that didn't fit
//
// The overflow's contents are only on the main disk, which keeps changing. So it's sent as groups
// that are copied from there into the ring, and a block that changes again is sent again. Those
// groups don't make up any one moment, so the far site holds them back until the one that empties
// the bitmap.

import ./bitmap { Bitmap }
import ./disk { Count, Disk, Volume }
import ./ring { Ring }

// A run of the ring's entries, in which no block appears twice.
pub data Group {
  start: Size,
  end: Size,
  // When the oldest write that it stands for was made, even if a later one has replaced that.
  oldest: MonotonicTime,
  // How many writes the far disk has once it applies this group, or none if it has to be held back.
  completes: Size?,
}

fn Group.joined_with(self, later: Group) -> Group {
  Group { ..later, start: @start, oldest: min(@oldest, later.oldest) }
}

// `oldest` and `completes` are as in a Group.
pub data Overflow { bitmap: Bitmap, oldest: MonotonicTime, completes: Size }

pub type Backlog {
  group_interval: Duration,
  pub readonly ring: Ring,
  pub readonly sending: Deque<Group> = Deque(),
  pub readonly unsent: Deque<Group> = Deque(),
  pub readonly overflow: Overflow? = none,
}
  // The groups lie end to end, and cover the ring. Part of the first may have been released.
  claim are_in_a_row(@sending.items())
  claim every group in @sending.items() { @ring.start < group.end <= @boundary() }
  claim @sending.is_empty() or @sending[0].start <= @ring.start
  claim cover(@unsent.items(), @boundary(), @ring.end)
  claim @ring.is_indexed_to(@ring.end)
  claim @overflow is not some(overflow) or overflow.bitmap.count > 0
  claim every method {
    @keeps_what_left(old self) and @ring.is_sized_like(old @ring)
  }

spec fn are_in_a_row(groups: [Group]) -> Bool {
  (every group in groups { group.start < group.end })
    and (every i in 1..groups.size { groups[i - 1].end == groups[i].start })
    and every j in 0..groups.size {
      every i in 0..j { groups[i].end <= groups[j].start }
    }
}

spec fn cover(groups: [Group], from: Int, to: Int) -> Bool {
  are_in_a_row(groups)
    and (every group in groups { from <= group.start and group.end <= to })
    and if groups.is_empty() {
      from == to
    } else {
      groups[0].start == from and groups[groups.size - 1].end == to
    }
}

// Whether each group that was being sent still is, unless all of it has been released, and every
// entry that had begun to leave is as it was.
pub spec fn Backlog.keeps_what_left(self, before: Backlog) -> Bool {
  @boundary() >= before.boundary()
    and @ring.start >= before.ring.start
    and @ring.log[..before.boundary()] == before.ring.log[..before.boundary()]
    and every group in before.sending.items() {
      group.end <= @ring.start or @sending.items().has(group)
    }
}

// Whole blocks that the main disk took at one moment. The first write's number is 1.
pub data Write { number: Size, time: MonotonicTime, first_block: Size, count: Size, data: [u8] }

pub fn Backlog.new(volume: Volume, ring_blocks: Count, group_interval: Duration) -> Backlog {
  claim result.is_empty() and result.ring.end == 0 and result.ring.capacity() == ring_blocks
  claim result.ring.block_size() == volume.block_size
  claim result.ring.block_count() == volume.block_count

  Backlog { group_interval, ring: Ring.new(volume, ring_blocks) }
}

// The position at which the groups that are being sent end, and the unsent ones begin.
pub fn Backlog.boundary(self) -> Size { @sending.last()?.end else @ring.start }

pub fn Backlog.is_empty(self) -> Bool {
  @sending.is_empty() and @unsent.is_empty() and @overflow is none
}

pub fn Backlog.record(edit self, write: Write) {
  proved require write.count > 0 and write.data.size > 0
  claim identical(@sending, old @sending) and @ring.start == old @ring.start
  claim @reaches_back_to(write.time)
  claim every time: MonotonicTime {
    if (old self).reaches_back_to(time) { @reaches_back_to(time) }
  }

  if @overflow is none {
    if @add_to_ring(write) { return }
    @overflow = Overflow { bitmap: Bitmap(), oldest: write.time, completes: write.number }
  }

  edit overflow = @overflow else never
  overflow.bitmap.mark(write.first_block, write.count)
  overflow.oldest = min(overflow.oldest, write.time)
  overflow.completes = write.number
}

// Puts all of a write in one group, so that the far site never shows a part of it. Returns false if
// there's no room, even after merging.
fn Backlog.add_to_ring(edit self, write: Write) -> Bool {
  proved require write.data.size > 0
  claim identical(@sending, old @sending) and @ring.start == old @ring.start
  claim identical(@overflow, old @overflow)
  claim if result { @reaches_back_to(write.time) }
  claim every time: MonotonicTime {
    if (old self).reaches_back_to(time) { @reaches_back_to(time) }
  }

  @make_room(write.count)
  open = @open_group(write)
  start = open?.start else @ring.end
  if not @ring.can_put(write.first_block, write.count, start) { return false }

  @ring.put(write.first_block, write.data, start)
  var group = Group { start, end: @ring.end, oldest: write.time, completes: write.number }
  if open is some(earlier) {
    group = earlier.joined_with(group)
    @unsent.pop_back()
  }

  @unsent.push_back(group)
  true
}

// Returns the group that a write should join, or none if it should begin a new one.
fn Backlog.open_group(self, write: Write) -> Group? {
  last = try @unsent.last()
  is_recent = write.time - last.oldest < @group_interval

  // A second group would only have to be merged again soon, and each merge walks the whole ring.
  is_crowded = @unsent.size == 1 and @is_over_half_full(write.count)
  if is_recent or is_crowded { last } else { none }
}

// Merging starts when the ring would be over three quarters full, and stops at half full, or when
// there's nothing left to merge. The gap means that many writes share the cost of each merge.
fn Backlog.make_room(edit self, incoming: Size) {
  claim identical(@sending, old @sending) and @ring.start == old @ring.start
  claim identical(@overflow, old @overflow)
  claim every time: MonotonicTime {
    if (old self).reaches_back_to(time) { @reaches_back_to(time) }
  }

  if 4 * (@ring.used() + incoming) <= 3 * @ring.capacity() { return }
  while @unsent.size > 1 and @is_over_half_full(incoming) {
    invariant identical(@sending, old @sending) and @ring.start == old @ring.start
    invariant identical(@overflow, old @overflow)
    invariant @keeps_what_left(old self) and @ring.is_sized_like(old @ring)
    invariant every time: MonotonicTime {
      if (old self).reaches_back_to(time) { @reaches_back_to(time) }
    }

    @merge_neighbors()
  }
}

fn Backlog.is_over_half_full(self, incoming: Size) -> Bool {
  2 * (@ring.used() + incoming) > @ring.capacity()
}

// Merges the unsent groups in pairs, which halves their number, and closes up the gaps in the ring.
fn Backlog.merge_neighbors(edit self) {
  claim identical(@sending, old @sending) and @ring.start == old @ring.start
  claim identical(@overflow, old @overflow)
  claim every time: MonotonicTime {
    if (old self).reaches_back_to(time) { @reaches_back_to(time) }
  }

  boundary = @boundary()
  groups = replace(edit @unsent, Deque()).into_list()
  @unsent = merged_in_pairs(edit @ring, groups, boundary)
}

// Takes the ring's last groups, which begin at `boundary`.
fn merged_in_pairs(edit ring: Ring, groups: [Group], boundary: Size) -> Deque<Group> {
  proved require ring.start <= boundary and ring.is_indexed_to(ring.end)
  proved require cover(groups, boundary, ring.end)
  claim ring.start == old ring.start
    and ring.is_sized_like(old ring)
    and ring.is_indexed_to(ring.end)
  claim cover(result.items(), boundary, ring.end)
  claim ring.log[..boundary] == (old ring.log)[..boundary]
  claim result.size == groups.size.ceil_div(2)
  claim every i in 0..groups.size { result[i / 2].oldest <= groups[i].oldest }

  var merged = Deque<Group>(), start = boundary
  for pair in 0..groups.size.ceil_div(2) {
    spec done = if 2 * pair < groups.size { groups[2 * pair].start } else { ring.end }

    invariant ring.start == old ring.start
      and ring.end == old ring.end
      and ring.is_sized_like(old ring)
    invariant merged.size == pair and cover(merged.items(), boundary, start)
    invariant start <= done and ring.is_indexed_to(start)
    invariant ring.log[..boundary] == (old ring.log)[..boundary]
    invariant every i in 0..min(2 * pair, groups.size) { merged[i / 2].oldest <= groups[i].oldest }

    group = groups[2 * pair].joined_with(groups[min(2 * pair + 1, groups.size - 1)])
    end = ring.fold(group.start, group.end, start)
    merged.push_back(Group { ..group, start, end })
    start = end
  }

  ring.truncate(start)
  merged
}

// Fixes the contents of the next group, so that it can be sent. Returns false if there isn't one
// yet.
pub fn Backlog.begin_sending(edit self, disk: Disk, piece_blocks: Count) -> Bool {
  claim every time: MonotonicTime {
    if (old self).reaches_back_to(time) { @reaches_back_to(time) }
  }

  claim @ring.start == old @ring.start and result == (@boundary() > old @boundary())

  group = @unsent.pop_front() else return @begin_sending_overflow(disk, piece_blocks)
  @sending.push_back(group)
  true
}

// Makes the next group from changed blocks. If they all fit in the ring, that ends the overflow,
// and otherwise it's a piece of at most `piece_blocks`.
fn Backlog.begin_sending_overflow(edit self, disk: Disk, piece_blocks: Count) -> Bool {
  proved require @unsent.is_empty()
  claim every time: MonotonicTime {
    if (old self).reaches_back_to(time) { @reaches_back_to(time) }
  }

  claim @ring.start == old @ring.start and result == (@boundary() > old @boundary())

  edit overflow = @overflow else return false
  is_last = overflow.bitmap.count <= @ring.room()

  // Pieces leave half of the ring free, or they could keep the last group from ever fitting.
  room_for_pieces = @ring.capacity().ceil_div(2) - @ring.used()
  count = if is_last { overflow.bitmap.count } else { min(piece_blocks, room_for_pieces) }
  if count <= 0 { return false }

  start = @ring.end
  copy_marked(edit @ring, edit overflow.bitmap, disk, count)
  completes = if is_last { overflow.completes } else { none }
  @sending.push_back(Group { start, end: @ring.end, oldest: overflow.oldest, completes })
  if is_last { @overflow = none }
  true
}

// Unmarks this many blocks, and copies them from the main disk to the end of the ring.
fn copy_marked(edit ring: Ring, edit bitmap: Bitmap, disk: Disk, count: Size) {
  proved require count > 0 and ring.is_indexed_to(ring.end)
  claim ring.start == old ring.start
    and ring.is_sized_like(old ring)
    and ring.is_indexed_to(ring.end)
  claim ring.end > old ring.end and ring.log[..old ring.end] == old ring.log
  claim bitmap.count == old bitmap.count - count

  start = ring.end
  for copied in 0..count {
    invariant ring.start == old ring.start
      and ring.is_sized_like(old ring)
      and ring.is_indexed_to(ring.end)
    invariant ring.end >= start
      and (copied == 0 or ring.end > start)
      and ring.log[..start] == old ring.log
    invariant bitmap.count == old bitmap.count - copied

    block = bitmap.take_next()
    ring.put(block, disk.read(block), start)
  }
}

// Returns the group that has this position, which must be in one that's being sent.
pub fn Backlog.sending_at(self, position: Size) -> Group {
  require @ring.start <= position < @boundary()
  claim @sending.items().has(result) and result.start <= position < result.end

  var low = 0, high = @sending.size - 1
  while low < high {
    invariant 0 <= low <= high < @sending.size
    invariant @sending[low].start <= position < @sending[high].end

    middle = (low + high) / 2
    if position < @sending[middle].end { high = middle } else { low = middle + 1 }
  }

  @sending[low]
}

// Forgets the entries before `position`, which the far site has, and the groups that end by then.
pub fn Backlog.release(edit self, position: Size) {
  require @ring.start <= position <= @boundary()
  claim @ring.start == position and @boundary() == old @boundary()

  @ring.release(position)
  while @sending.first() is some(group) and group.end <= position {
    spec released = old @sending.size - @sending.size

    invariant released >= 0 and @sending.items() == (old @sending).items()[released..]
    invariant every i in 0..released { (old @sending)[i].end <= position }

    @sending.pop_front()
  }
}

// Returns when the oldest write in the backlog was made, or none if it's empty. This looks at every
// group, so it's right even if callers passed their times out of order.
pub fn Backlog.oldest(self) -> MonotonicTime? {
  claim every time: MonotonicTime { @reaches_back_to(time) == is_by(result, time) }

  earliest_in(@sending, earliest_in(@unsent, @overflow?.oldest))
}

// Returns the earliest of `other` and the groups' times.
fn earliest_in(groups: Deque<Group>, other: MonotonicTime?) -> MonotonicTime? {
  claim every time: MonotonicTime {
    is_by(result, time) == (is_by(other, time) or groups.any(group => group.oldest <= time))
  }

  var earliest = other
  for at, group in groups {
    invariant every time: MonotonicTime {
      is_by(earliest, time) == (is_by(other, time) or any i in 0..at { groups[i].oldest <= time })
    }

    earliest = min(earliest else group.oldest, group.oldest)
  }

  earliest
}

spec fn is_by(event: MonotonicTime?, time: MonotonicTime) -> Bool {
  event is some(at) and at <= time
}

// Whether the backlog stands for a write that was made at this time or earlier.
pub spec fn Backlog.reaches_back_to(self, time: MonotonicTime) -> Bool {
  @sending.any(group => group.oldest <= time)
    or @unsent.any(group => group.oldest <= time)
    or (@overflow is some(overflow) and overflow.oldest <= time)
}
