// The words and lemmas that the backlog's claims use. None of this is compiled.

part of backlog

spec fn Group.last_write(self) -> Int { @completes else 0 }

spec fn Group.counts(self, write: Int, time: MonotonicTime) -> Bool {
  @oldest <= time and write <= @last_write()
}

spec fn Group.includes(self, other: Group) -> Bool { @counts(other.last_write(), other.oldest) }

spec fn ends_at_its_moment(group: Group, ring: Ring, history: [Image]) -> Bool {
  group.completes is not some(writes)
    or (0 < writes < history.size
      and group.end <= ring.end
      and ring.image_at(group.end) == history[writes])
}

spec fn is_applied_at_its_end(group: Group, applied: [Int]) -> Bool {
  group.start < group.end < applied.size
    and (every position in group.start..group.end { applied[position] == applied[group.start] })
    and applied[group.end] == (group.completes else applied[group.start])
}

spec fn applied_through(applied: [Int], group: Group) -> List<Int> {
  opaque

  require applied.size == group.start + 1, group.start < group.end
  claim result.size == group.end + 1 and result[..applied.size] == applied
  claim is_applied_at_its_end(group, result)

  before = applied[group.start]
  applied + range_list(group.start + 1, group.end).map(_ => before) + [group.completes else before]
}

// The main disk as it is now.
pub spec fn Backlog.latest(self) -> Image { @history[@history.size - 1] }

spec fn are_in_a_row(groups: [Group]) -> Bool {
  (every group in groups { group.start < group.end })
    and (every i in 1..groups.size { groups[i - 1].end == groups[i].start })
    and every j in 0..groups.size {
      every i in 0..j { groups[i].end <= groups[j].start }
    }
}

spec fn are_in_order(groups: [Group]) -> Bool {
  every j in 0..groups.size {
    every i in 0..j { groups[i].last_write() < groups[j].last_write() }
  }
}

spec fn cover(groups: [Group], from: Int, to: Int) -> Bool {
  are_in_a_row(groups)
    and (every group in groups { from <= group.start and group.end <= to })
    and if groups.is_empty() {
      from == to
    } else {
      groups[0].start == from and groups[groups.size - 1].end == to
    }
}

// Whether each group that was being sent still is, unless all of it has been released, and every
// entry that had begun to leave is as it was.
pub spec fn Backlog.keeps_what_left(self, before: Backlog) -> Bool {
  @boundary() >= before.boundary()
    and @ring.start >= before.ring.start
    and @applied[..=before.boundary()] == before.applied
    and @ring.log[..before.boundary()] == before.ring.log[..before.boundary()]
    and every group in before.sending.items() {
      group.end <= @ring.start or @sending.items().has(group)
    }
}

// The most blocks that are still to be acknowledged, if there are no more writes.
pub spec fn Backlog.blocks_left(self) -> Int {
  claim result >= 0 and (result == 0) == @is_empty()

  @ring.end
    - @ring.start
    + if @overflow is some(overflow) { max(overflow.bitmap.count, 1) } else { 0 }
}

// Whether every write is in a first copy, and none of that has left.
pub spec fn Backlog.is_unbegun(self) -> Bool {
  @ring.end == 0 and @overflow is some(overflow) and overflow.is_first_copy()
}

// Whether a block is marked, or has been in the ring since the last group that's known to be
// applied.
pub spec fn Backlog.may_differ(self, block: Int) -> Bool {
  @ring.may_have_since(block, @applied_end)
    or (@overflow is some(overflow) and overflow.bitmap.has(block))
}

// However far the far site has got, any other block is the same there as on the main disk.
pub proof fn rest_is_the_same(backlog: Backlog, position: Int, block: Int) {
  require backlog.applied_end <= position <= backlog.boundary() and backlog.applied[position] > 0
  require 0 <= block < backlog.ring.block_count() and not backlog.may_differ(block)
  claim backlog.history[backlog.applied[position]].get(block) == backlog.latest()[block]
  decreases position

  ring.untouched_since(backlog.ring, block, position)
  if position > backlog.applied_end and backlog.applied[position - 1] > 0 {
    rest_is_the_same(backlog, position - 1, block)
  }
}

pub spec fn Backlog.is_next(self, write: Write) -> Bool {
  write.number == @history.size
    and write.count > 0
    and write.data.size == write.count * @ring.block_size()
    and write.first_block + write.count <= @ring.block_count()
}

pub spec fn Backlog.after(self, write: Write) -> Image {
  written(@latest(), write.first_block, blocks_of(write.data, @ring.block_size()))
}

spec fn is_by(event: MonotonicTime?, time: MonotonicTime) -> Bool {
  event is some(at) and at <= time
}

// Whether the backlog stands for a write that was made at this time or earlier.
pub spec fn Backlog.reaches_back_to(self, time: MonotonicTime) -> Bool { @counts(0, time) }

// Whether a part of the backlog is at least this old, and completes this write or a later one. So
// it stays until the write is applied.
pub spec fn Backlog.counts(self, write: Int, time: MonotonicTime) -> Bool {
  (any group in @sending.items() { group.counts(write, time) })
    or (any group in @unsent.items() { group.counts(write, time) })
    or (@overflow is some(overflow) and overflow.oldest <= time and write <= overflow.completes)
}

pub spec fn Backlog.counts_all_of(self, before: Backlog) -> Bool {
  every write: Int {
    every time: MonotonicTime {
      if before.counts(write, time) { @counts(write, time) }
    }
  }
}

// Whether all that has gone is the groups that end by the ring's start, and the only writes that
// are no longer counted are those that the far site has applied by then.
pub spec fn Backlog.frees_only_sent(self, before: Backlog) -> Bool {
  identical(@unsent, before.unsent)
    and identical(@overflow, before.overflow)
    and @ring.log == before.ring.log
    and @sending.size <= before.sending.size
    and @sending.items() == before.sending.items()[before.sending.size - @sending.size..]
    and every write: Int {
      every time: MonotonicTime {
        if before.counts(write, time) and write > @applied[@ring.start] { @counts(write, time) }
      }
    }
}
