// The writes that the far site hasn't acknowledged, in groups. From oldest to newest, they're in:
//
//   sending   groups that have begun to leave. These never change
//   unsent    groups that wait their turn. The last one takes new writes, and neighbors are merged
//             as the ring fills
//   overflow  a bitmap of changed blocks, which takes every write from the first that didn't fit
//
// A disk that the journal starts from is its first write, and begins in the overflow.

part specs/backlog

import ./disk { Count, Disk, Run, Volume, Write, erased, lie_within, take_in }
import ./image { Image, blank, blocks_of, written }
import ./overflow { Overflow, has_empty, lacks_only }
import ./ring { Ring, image_in_parts, same_images }

// A run of the ring's entries. No block appears twice, unless it's made of groups that share a
// frame.
pub data Group {
  start: Size,
  end: Size,
  // When the oldest write that it stands for was made, even if a later one has replaced that.
  oldest: MonotonicTime,
  // How many writes the far disk has once it applies this group, or none if it has to be held back.
  completes: Size?,
}

fn Group.joined_with(self, later: Group) -> Group {
  Group { ..later, start: @start, oldest: min(@oldest, later.oldest) }
}

pub type Backlog {
  group_interval: Duration,
  pub readonly ring: Ring,
  pub readonly sending: Deque<Group> = Deque(),
  pub readonly unsent: Deque<Group> = Deque(),
  pub readonly overflow: Overflow? = none,
  // Where the last group ends that the far site is known to have applied, or 0 if there's none.
  // Entries from here to the ring's start have reached it, but are held back.
  pub readonly applied_end: Size = 0,
  // The main disk after each number of writes, from 0.
  pub readonly history: ProofOnly<List<Image>>,
  // For each position up to the boundary, how many writes the far site has applied once it has the
  // entries before that.
  pub readonly applied: ProofOnly<List<Int>> = proof_only([0]),
}
  // The groups lie end to end, and cover the ring. Part of the first may have been released.
  claim are_in_a_row(@sending.items())
  claim every group in @sending.items() { @ring.start < group.end <= @boundary() }
  claim @sending.is_empty() or @sending[0].start <= @ring.start
  claim cover(@unsent.items(), @boundary(), @ring.end)
  claim @ring.is_indexed_to(@ring.end)
  // A group that completes a moment makes the main disk of that moment.
  claim every group in @sending.items() { ends_at_its_moment(group, @ring, @history) }
  claim every group in @unsent.items() { ends_at_its_moment(group, @ring, @history) }
  // The far site applies writes only at the end of such a group, and never goes back.
  claim @applied.size == @boundary() + 1 and @applied[0] == 0
  claim every writes in @applied { 0 <= writes < @history.size }
  claim every j in 0..@applied.size {
    every i in 0..j { @applied[i] <= @applied[j] }
  }
  claim every group in @sending.items() { is_applied_at_its_end(group, @applied) }
  claim every group in @unsent.items() { group.last_write() > @applied[@boundary()] }
  claim are_in_order(@unsent.items())
  claim @overflow is not some(overflow)
    or (overflow.completes > @applied[@boundary()]
      and every group in @unsent.items() { group.last_write() < overflow.completes })
  claim every end in 1..@applied.size {
    @applied[end] == @applied[end - 1] or @ring.image_at(end) == @history[@applied[end]]
  }
  claim @applied_end <= @ring.start and @applied[@applied_end] == @applied[@ring.start]
  claim @applied_end == 0
    or (@applied[@applied_end] > 0
      and @ring.image_at(@applied_end) == @history[@applied[@applied_end]])
  // No write is lost: the ring has each block's last version, unless that block is marked.
  claim @history.size > 0
  claim match @overflow {
    none => @ring.image_at(@ring.end) == @history[@history.size - 1]
    some(overflow) => overflow.completes == @history.size - 1
      and overflow.completes > 0
      and lacks_only(@ring, overflow.bitmap, @history[@history.size - 1])
  }
  // A block is only left out if the far site will have it empty.
  claim @overflow is not some(overflow) or has_empty(@ring, overflow)
  // An overflow ends with its last marked block. Only a first copy can begin with none.
  claim @overflow is not some(overflow) or overflow.bitmap.count > 0 or @ring.end == 0
  claim every method {
    @keeps_what_left(old self) and @ring.is_sized_like(old @ring)
  }
  claim every method except [owe] { @ring.base == old @ring.base }

pub fn Backlog.new(volume: Volume, ring_blocks: Count, group_interval: Duration) -> Backlog {
  claim result.is_empty() and result.ring.end == 0 and result.ring.capacity() == ring_blocks
  claim result.ring.block_size() == volume.block_size
  claim result.ring.block_count() == volume.block_count
  claim result.history == [blank(volume.block_size, volume.block_count)]
  claim result.ring.base == result.history[0]

  Backlog {
    group_interval,
    ring: Ring.new(volume, ring_blocks),
    history: proof_only([blank(volume.block_size, volume.block_count)]),
  }
}

// Returns a backlog whose one write is the whole of this disk. None of its blocks is marked yet, so
// `owe` those that the far site may lack before anything is sent.
pub fn Backlog.starting_from(
  disk: Disk,
  now: MonotonicTime,
  volume: Volume,
  ring_blocks: Count,
  group_interval: Duration,
) -> Backlog {
  proved require disk.blocks().size == volume.block_count
  claim result.is_unbegun() and result.counts(1, now) and result.ring.capacity() == ring_blocks
  claim result.ring.block_size() == volume.block_size
  claim result.ring.block_count() == volume.block_count
  claim result.history.size == 2 and result.latest() == disk.blocks()
  claim result.ring.base == disk.blocks()

  var ring = Ring.new(volume, ring_blocks)
  ring.rebase(proof_only(disk.blocks()))
  Backlog {
    group_interval,
    ring,
    overflow: Overflow.first_copy(now),
    history: proof_only([blank(volume.block_size, volume.block_count), disk.blocks()]),
  }
}

// Marks these blocks of the starting disk, which the far site takes to be empty, to be sent.
pub fn Backlog.owe(edit self, runs: [Run]) {
  proved require @is_unbegun() and lie_within(runs, @ring.block_count())
  claim @is_unbegun() and @history == old @history and @counts_all_of(old self)
  claim @ring.base == erased(old @ring.base, runs, @ring.block_size())

  edit overflow = @overflow else never
  overflow.owe(runs)
  @ring.rebase(proof_only(erased(@ring.base, runs, @ring.block_size())))
}

// The position at which the groups that are being sent end, and the unsent ones begin.
pub fn Backlog.boundary(self) -> Size { @sending.last()?.end else @ring.start }

pub fn Backlog.is_empty(self) -> Bool {
  @sending.is_empty() and @unsent.is_empty() and @overflow is none
}

// Takes a write that `disk` has yet to take.
pub fn Backlog.record(edit self, write: Write, disk: Disk) {
  proved require @is_next(write)
  proved require disk.blocks() == @latest() and disk.block_size == @ring.block_size()
  claim @history == old @history + [(old self).after(write)]
  claim identical(@sending, old @sending) and @ring.start == old @ring.start
  claim @counts(write.number, write.time)
  claim @is_unbegun() or not (old self).is_unbegun()
  claim @counts_all_of(old self)

  spec after = @after(write)
  if @overflow is none {
    if @add_to_ring(write) { return }
    @overflow = Overflow.catch_up(write)
  }

  edit overflow = @overflow else never
  overflow.record(write, disk, @ring)
  @history = proof_only(@history + [after])
}

// Puts all of a write in one group, so that the far site never shows a part of it. Returns false if
// there's no room, even after merging.
fn Backlog.add_to_ring(edit self, write: Write) -> Bool {
  proved require @is_next(write) and @overflow is none
  claim @history == if result { old @history + [(old self).after(write)] } else { old @history }
  claim identical(@sending, old @sending) and @ring.start == old @ring.start
  claim identical(@overflow, old @overflow)
  claim if result { @counts(write.number, write.time) }
  claim @counts_all_of(old self)

  @make_room(write.count)
  open = @open_group(write)
  start = open?.start else @ring.end
  if not @ring.can_put(write.first_block, write.count, start) { return false }

  spec disk = @after(write)
  spec before = @ring
  @ring.put(write.first_block, write.data, start)
  proof same_images(before, @ring, start)
  @history = proof_only(@history + [disk])
  var group = Group { start, end: @ring.end, oldest: write.time, completes: write.number }
  if open is some(earlier) {
    group = earlier.joined_with(group)
    @unsent.pop_back()
  }

  @unsent.push_back(group)
  true
}

// Returns the group that a write should join, or none if it should begin a new one.
fn Backlog.open_group(self, write: Write) -> Group? {
  last = try @unsent.last()
  is_recent = write.time - last.oldest < @group_interval

  // A second group would only have to be merged again soon, and each merge walks the whole ring.
  is_crowded = @unsent.size == 1 and @is_over_half_full(write.count)
  if is_recent or is_crowded { last } else { none }
}

// Merging starts when the ring would be over three quarters full, and stops at half full, or when
// there's nothing left to merge. The gap means that many writes share the cost of each merge.
fn Backlog.make_room(edit self, incoming: Size) {
  claim @history == old @history
  claim identical(@sending, old @sending) and @ring.start == old @ring.start
  claim identical(@overflow, old @overflow)
  claim @counts_all_of(old self)

  if 4 * (@ring.used() + incoming) <= 3 * @ring.capacity() { return }
  while @unsent.size > 1 and @is_over_half_full(incoming) {
    decreases @unsent.size

    @merge_neighbors()
  }
}

fn Backlog.is_over_half_full(self, incoming: Size) -> Bool {
  2 * (@ring.used() + incoming) > @ring.capacity()
}

// Merges the unsent groups in pairs, which halves their number, and closes up the gaps in the ring.
fn Backlog.merge_neighbors(edit self) {
  claim @unsent.size == (old @unsent.size).ceil_div(2)
  claim @history == old @history
  claim identical(@sending, old @sending) and @ring.start == old @ring.start
  claim identical(@overflow, old @overflow)
  claim @counts_all_of(old self)

  boundary = @boundary()
  groups = replace(edit @unsent, Deque()).into_list()
  @unsent = merged_in_pairs(edit @ring, groups, boundary)
  proof same_images(old @ring, @ring, boundary)
}

// Takes the ring's last groups, which begin at `boundary`.
fn merged_in_pairs(edit ring: Ring, groups: [Group], boundary: Size) -> Deque<Group> {
  proved require ring.start <= boundary and ring.is_indexed_to(ring.end)
  proved require cover(groups, boundary, ring.end) and are_in_order(groups)
  claim ring.start == old ring.start
    and ring.is_sized_like(old ring)
    and ring.is_indexed_to(ring.end)
  claim cover(result.items(), boundary, ring.end) and are_in_order(result.items())
  claim ring.log[..boundary] == (old ring.log)[..boundary]
  claim result.size == groups.size.ceil_div(2)
  claim every i in 0..groups.size { result[i / 2].includes(groups[i]) }
  claim every pair in 0..result.size {
    later = groups[min(2 * pair + 1, groups.size - 1)]
    result[pair].completes == later.completes
      and ring.image_at(result[pair].end) == (old ring).image_at(later.end)
  }

  claim ring.image_at(ring.end) == (old ring).image_at(old ring.end)

  var merged = Deque<Group>(), start = boundary
  for pair in 0..groups.size.ceil_div(2) {
    spec done = if 2 * pair < groups.size { groups[2 * pair].start } else { ring.end }

    invariant merged.size == pair and cover(merged.items(), boundary, start)
    invariant every i in 0..min(2 * pair, groups.size) { merged[i / 2].includes(groups[i]) }
    invariant are_in_order(merged.items())
    invariant ring.log[done..] == (old ring.log)[done..]
    invariant ring.image_at(start) == (old ring).image_at(done)
    invariant every i in 0..pair {
      later = groups[min(2 * i + 1, groups.size - 1)]
      merged[i].completes == later.completes
        and ring.image_at(merged[i].end) == (old ring).image_at(later.end)
    }

    group = groups[2 * pair].joined_with(groups[min(2 * pair + 1, groups.size - 1)])
    end = ring.fold(group.start, group.end, start)
    proof image_in_parts(old ring, group.start, group.end)
    merged.push_back(Group { ..group, start, end })
    start = end
  }

  ring.truncate(start)
  merged
}

// Fixes the contents of the next group, along with those that can share its frame, so that it can
// be sent. Returns false if there isn't one yet.
pub fn Backlog.begin_sending(edit self, disk: Disk, frame_blocks: Count) -> Bool {
  proved require disk.blocks() == @latest() and disk.block_size == @ring.block_size()
  claim @history == old @history
  claim @counts_all_of(old self)

  claim @ring.start == old @ring.start and result == (@boundary() > old @boundary())
  claim @blocks_left() <= (old self).blocks_left()
  claim result or @is_empty() or not @sending.is_empty()

  @join_first_groups(frame_blocks)
  group = @unsent.pop_front() else return @begin_sending_overflow(disk, frame_blocks)
  prove every later in @unsent.items() { group.last_write() < later.last_write() }
  @sending.push_back(group)
  @applied = proof_only(applied_through(@applied, group))
  true
}

// Joins the unsent groups to the first, in order, while they come to at most this many blocks.
fn Backlog.join_first_groups(edit self, most_blocks: Count) {
  claim identical(self, Backlog { ..old self, unsent: @unsent })
  claim @counts_all_of(old self)

  while @unsent.size > 1 and @unsent[1].end - @unsent[0].start <= most_blocks {
    decreases @unsent.size

    @unsent[1] = @unsent[0].joined_with(@unsent[1])
    @unsent.pop_front()
  }
}

// Makes the next group from the overflow. The one that leaves no block marked ends it.
fn Backlog.begin_sending_overflow(edit self, disk: Disk, piece_blocks: Count) -> Bool {
  proved require @unsent.is_empty()
  proved require disk.blocks() == @latest() and disk.block_size == @ring.block_size()
  claim @history == old @history
  claim @counts_all_of(old self)

  claim @ring.start == old @ring.start and result == (@boundary() > old @boundary())
  claim @blocks_left() <= (old self).blocks_left()
  claim result or @is_empty() or not @sending.is_empty()

  edit overflow = @overflow else return false
  start = @ring.end
  if not overflow.copy_group(edit @ring, disk, piece_blocks) { return false }

  proof same_images(old @ring, @ring, start)
  is_last = overflow.bitmap.count == 0
  completes = if is_last { overflow.completes } else { none }
  group = Group { start, end: @ring.end, oldest: overflow.oldest, completes }
  @sending.push_back(group)
  @applied = proof_only(applied_through(@applied, group))
  if is_last { @overflow = none }
  true
}

// Returns the group that has this position, which must be in one that's being sent.
pub fn Backlog.sending_at(self, position: Size) -> Group {
  require @ring.start <= position < @boundary()
  claim @sending.items().has(result) and result.start <= position < result.end

  var low = 0, high = @sending.size - 1
  while low < high {
    invariant 0 <= low <= high < @sending.size

    middle = (low + high) / 2
    if position < @sending[middle].end { high = middle } else { low = middle + 1 }
  }

  @sending[low]
}

// Forgets the entries before `position`, which the far site has, and the groups that end by then.
pub fn Backlog.release(edit self, position: Size) {
  require @ring.start <= position <= @boundary()
  claim @ring.start == position and @boundary() == old @boundary() and @history == old @history
  claim @frees_only_sent(old self)

  @ring.release(position)
  while @sending.first() is some(group) and group.end <= position {
    spec released = old @sending.size - @sending.size

    invariant released >= 0 and @sending.items() == (old @sending).items()[released..]
    invariant @applied_end <= position
      and @applied[@applied_end] == @applied[@sending.first()?.start else old @boundary()]
    invariant @applied_end == 0
      or (@applied[@applied_end] > 0
        and @ring.image_at(@applied_end) == @history[@applied[@applied_end]])

    if group.completes is not none { @applied_end = group.end }
    @sending.pop_front()
  }
}

// Returns the blocks of every write that the far site isn't known to have applied.
pub fn Backlog.unconfirmed_runs(self, block_count: Count) -> List<Run> {
  proved require block_count == @ring.block_count()
  claim lie_within(result, block_count)
  claim every block in 0..block_count { take_in(result, block) == @may_differ(block) }

  var runs = List<Run>()
  for block in 0..block_count {
    // The runs so far take in just the unconfirmed blocks before this one.
    invariant every earlier in 0..block { take_in(runs, earlier) == @may_differ(earlier) }
    invariant lie_within(runs, block)

    if not @is_unconfirmed(block) { continue }
    if edit runs.last() is some(last) and last.first_block + last.count == block {
      last.count += 1
    } else {
      runs.push(Run { first_block: u32(block), count: 1 })
    }
  }

  runs
}

// A block that was acknowledged may only be held back, so it counts until its group is applied.
fn Backlog.is_unconfirmed(self, block: Size) -> Bool {
  proved require block < @ring.block_count()
  claim result == @may_differ(block)

  @ring.has_put_since(block, @applied_end)
    or (@overflow is some(overflow) and overflow.bitmap.is_marked(block))
}

// Returns when the oldest write in the backlog was made, or none if it's empty. This looks at every
// group, so it's right even if callers passed their times out of order.
pub fn Backlog.oldest(self) -> MonotonicTime? {
  claim every time: MonotonicTime { @reaches_back_to(time) == is_by(result, time) }

  earliest_in(@sending, earliest_in(@unsent, @overflow?.oldest))
}

// Returns the earliest of `other` and the groups' times.
fn earliest_in(groups: Deque<Group>, other: MonotonicTime?) -> MonotonicTime? {
  claim every time: MonotonicTime {
    is_by(result, time) == (is_by(other, time) or groups.any(group => group.oldest <= time))
  }

  var earliest = other
  for at, group in groups {
    invariant every time: MonotonicTime {
      is_by(earliest, time) == (is_by(other, time) or any i in 0..at { groups[i].oldest <= time })
    }

    earliest = min(earliest else group.oldest, group.oldest)
  }

  earliest
}
