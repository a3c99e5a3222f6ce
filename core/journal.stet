// The main site: a disk, the backlog of its writes, and the sending end of the link.
//
// It does no input or output, and reads no clock. Its caller moves the messages, and passes the
// time.
//
// This file starts a journal, takes its writes and reports on it. The parts in journal/ make its
// frames, take the answers, and ask the questions that follow a takeover.

pub module  // Only a pub module's types can use a port, and a journal draws its id.

part journal/answers, journal/frames, journal/inquiry, specs/journal

import ./backlog { Backlog }
import ./disk { Disk, Write, counted_up, erased, take_in }
import ./image { Image, blank, blocks_of, written }
import ./mirror { Mirror }
import ./pairing { Pairing }
import ./ring { Ring, same_images }
import ./schedule { Schedule }
import ./wire { Ack, Delivery, Question, Reply, Sender, SiteId }

pub type Volume = disk.Volume
pub type Count = disk.Count
pub type BadMessage = wire.BadMessage
pub type Timeout = Duration where it > 0s

pub data Options {
  // How many blocks the ring holds.
  ring_blocks: Count = 4096,
  // How long a waiting group takes new writes before the next one begins. A group never waits for
  // this if the link is ready for it.
  group_interval: Duration = 100ms,
  // The most blocks in one frame. A larger group is sent as several frames, and smaller ones that
  // are waiting share one.
  frame_blocks: Count = 64,
  // Sending pauses while this many blocks are unacknowledged, so that the groups behind them can
  // still be merged. It should cover the link's round trip. The default is a quarter of the ring.
  window_blocks: Count? = none,
  // If this long passes with nothing newly acknowledged, everything unacknowledged is sent again.
  // It should be longer than the link's round trip.
  resend_after: Timeout = 1s,
}

fn Options.window(self) -> Size { @window_blocks else @ring_blocks.ceil_div(4) }

pub type BadWrite = outside_disk | partial_block

BadWrite is Shown {
  fn text(self) -> Text {
    match self {
      :outside_disk => "the write doesn't lie within the disk"
      :partial_block => "the write isn't a whole number of blocks"
    }
  }
}

pub data WrongSize { given: Size, expected: Int }

WrongSize is Shown {
  fn text(self) -> Text {
    "the contents are {@given} bytes, and the disk is {@expected}"
  }
}

// What a journal holds at one moment, for monitoring.
pub data Status {
  // How many of the ring's blocks are in use.
  ring_used: Size,
  sending_groups: Size,
  unsent_groups: Size,
  // How many blocks are marked in the bitmap. It's 0 unless the ring has overflowed, or a starting
  // disk is still to be sent. Empty blocks count until their turn comes.
  bitmap_blocks: Size = 0,
  // Whether a second mirror has answered, as one does after a restart. It stays true for good.
  is_copy_lost: Bool = false,
  // Whether it started from a disk that its mirror isn't known to have applied. All of that disk is
  // then at risk, however short the exposure is.
  has_no_copy_yet: Bool = false,
}

// It can't be copied, since a mirror would mix the frames of two journals with one id.
pub unique type Journal {
  volume: Volume,
  id: SiteId,
  options: Options,
  disk: Disk,
  backlog: Backlog,
  schedule: Schedule,
  pairing: Pairing,
  // No block is sent until this has ended.
  inquiry: Inquiry? = none,
  has_starting_disk: Bool = false,
  // The earliest time of any write that it has taken.
  oldest_write: MonotonicTime? = none,
  // How many writes the main disk has taken.
  pub readonly writes: Size = 0,
}
  claim @disk.block_size == @volume.block_size and @disk.blocks().size == @volume.block_count
  claim @backlog.ring.block_size() == @volume.block_size
  claim @backlog.ring.block_count() == @volume.block_count
  // The backlog knows of every write.
  claim @backlog.history.size == @writes + 1 and @backlog.latest() == @disk.blocks()
  // The schedule goes by the options, and stays within the groups that are being sent.
  claim @schedule.timeout == @options.resend_after and @schedule.window == @options.window()
  claim @schedule.acknowledged == @backlog.ring.start and @schedule.sent <= @backlog.boundary()
  claim @inquiry is none or (@pairing.predecessor is not none and @backlog.is_unbegun())
  claim @pairing.predecessor is none or @inquiry is not none or @pairing.mirror_id is not none
  // The ring never grows, whatever the link does.
  claim @backlog.ring.capacity() == @options.ring_blocks
  // No call merges a group that's being sent, or changes its blocks.
  claim every method { @backlog.keeps_what_left(old @backlog) }
  claim every method { @follows(old self) }
  // It keeps to one mirror, and a lost copy stays lost.
  claim every method {
    old @pairing.mirror_id is none or @pairing.mirror_id == old @pairing.mirror_id
  }
  claim every method { @pairing.is_copy_lost or not old @pairing.is_copy_lost }

pub fn Journal.new(volume: Volume, options: Options = Options {}) -> Journal uses Random {
  claim result.is_for(volume) and result.writes == 0 and result.furthest_sent() == 0
  claim result.options == options
  claim result.history() == [blank(volume.block_size, volume.block_count)]
  claim result.base() == result.history()[0] and result.pairing.predecessor is none

  Journal {
    volume,
    id: wire.new_site_id(),
    options,
    disk: Disk.new(volume.block_size, volume.block_count),
    backlog: Backlog.new(volume, options.ring_blocks, options.group_interval),
    schedule: Schedule(options.resend_after, options.window()),
    pairing: Pairing(predecessor: none),
  }
}

// Starts from a disk that's already in use, which counts as the first write, made at `now`.
pub fn Journal.starting_from(
  volume: Volume,
  take contents: List<u8>,
  now: MonotonicTime,
  options: Options = Options {},
) -> Journal fails WrongSize uses Random {
  claim succeeds == ((old contents).size == volume.block_size * volume.block_count)
  claim if succeeds {
    result.starts_from(old contents, volume, now, options)
      and result.pairing.predecessor is none
      and result.base() == blank(volume.block_size, volume.block_count)
  }

  expected = volume.block_size * volume.block_count
  if contents.size != expected { fail WrongSize { given: contents.size, expected } }

  disk = Disk.of(volume.block_size, contents)
  var journal = Journal.with_disk(none, volume, wire.new_site_id(), disk, now, options)
  journal.backlog.owe([volume.all_blocks()])
  journal
}

// Returns the journal that a mirror becomes. It keeps the mirror's id, by which the old main site
// knows it.
internal fn Journal.succeeding(
  predecessor: SiteId,
  volume: Volume,
  id: SiteId,
  take disk: Disk,
  now: MonotonicTime,
  options: Options,
) -> Journal {
  proved require disk.fits(volume)
  claim result.starts_from((old disk).bytes, volume, now, options) and result.is_yet_to_ask()
  claim result.id == id and result.pairing.predecessor == predecessor

  Journal.with_disk(predecessor, volume, id, disk, now, options)
}

// Returns a journal whose first write is this disk, with none of its blocks marked yet. One that
// has a predecessor begins by asking which to mark.
fn Journal.with_disk(
  predecessor: SiteId?,
  volume: Volume,
  id: SiteId,
  take disk: Disk,
  now: MonotonicTime,
  options: Options,
) -> Journal {
  proved require disk.fits(volume)
  claim result.starts_from((old disk).bytes, volume, now, options)
  claim result.id == id and result.pairing.predecessor == predecessor
  claim result.base() == result.history()[1] and (predecessor is none or result.is_yet_to_ask())

  backlog = Backlog.starting_from(disk, now, volume, options.ring_blocks, options.group_interval)
  Journal {
    volume,
    id,
    options,
    disk,
    backlog,
    schedule: Schedule(options.resend_after, options.window()),
    pairing: Pairing(predecessor),
    inquiry: if predecessor is none { none } else { Inquiry {} },
    has_starting_disk: true,
    oldest_write: now,
    writes: 1,
  }
}

// Gives up being the main site, and becomes a mirror for the journal that took over from its own
// mirror. It shows this disk, stranded writes and all, until that journal's replaces it whole.
pub fn Journal.step_down(take self) -> Mirror uses Random {
  claim result.is_for((old self).volume)
    and result.is_untouched()
    and result.image() == (old self).image()

  // It's open only to a journal that took over from its own mirror, and so has that one's id.
  claim every journal_id: Int {
    every predecessor: Int {
      result.is_open_to(journal_id, predecessor)
        == (predecessor == (old self).id and (old self).is_open_to(journal_id))
    }
  }

  claim every block in 0..(old self).volume.block_count {
    take_in(result.needed_runs(), block) == (old self).may_differ(block)
  }

  needs = @backlog.unconfirmed_runs(@volume.block_count)
  Journal { volume, id, pairing, disk, .. } = take self
  Mirror.rejoining(id, pairing.mirror_id, volume, disk, needs)
}

// Borrows the whole main disk.
pub fn Journal.image(self) -> [u8] { @disk.bytes }

// Writes whole blocks to the main disk, from `first_block` on. The distant copy will show all of
// them or none. Empty data changes nothing, and doesn't count as a write.
pub fn Journal.write(edit self, first_block: Int, data: [u8], now: MonotonicTime) fails BadWrite {
  claim never panics except [counted_up]
  claim terminates

  // Only the write itself can be at fault, and never the state of the link or the ring.
  claim succeeds
    == (data.size % @volume.block_size == 0
      and first_block >= 0
      and first_block * @volume.block_size + data.size <= @volume.block_count * @volume.block_size)
  claim identical(@backlog.sending, old @backlog.sending)

  // Writes that never pause can't put off sending again, or set back what's being sent.
  claim @schedule == old @schedule
  claim @inquiry == old @inquiry and @base() == (old self).base()

  // The main disk changes in just those blocks. A write that fails or is empty changes nothing.
  claim if succeeds and data.size > 0 {
    @writes == old @writes + 1
      and @disk.blocks()
        == written((old @disk).blocks(), first_block, blocks_of(data, @volume.block_size))
  } else {
    identical(self, old self)
  }

  // The exposure counts this write, and still counts the ones that merging or overflow has
  // replaced.
  claim if succeeds and data.size > 0 { @counts(@writes, now) }
  claim @backlog.counts_all_of(old @backlog) and @acknowledged() == (old self).acknowledged()

  if data.size % @volume.block_size != 0 { fail :partial_block }
  count = data.size / @volume.block_size
  if not (0 <= first_block <= @volume.block_count - count) { fail :outside_disk }
  if count == 0 { return }

  @writes = counted_up(@writes, 1)
  @oldest_write = min(@oldest_write else now, now)
  @backlog.record(Write { number: @writes, time: now, first_block, count, data }, @disk)
  @disk.write(first_block, data)
}

// Returns the age of the oldest write that the mirror isn't known to have applied, or 0 if there's
// none. That's how much work would be lost if this site went silent now. Once the copy is lost,
// that's every write.
pub fn Journal.exposure(self, now: MonotonicTime) -> Duration {
  claim never panics
  claim terminates
  claim every time: MonotonicTime {
    is_at_risk = if @pairing.is_copy_lost {
      @has_written_by(time)
    } else {
      @backlog.reaches_back_to(time)
    }

    if is_at_risk { result >= now - time }
  }

  claim result >= 0s and (result == 0s or not @is_caught_up())

  oldest = (if @pairing.is_copy_lost { @oldest_write } else { @backlog.oldest() }) else return 0s
  max(now - oldest, 0s)
}

// Returns the exposure in whole seconds, rounded up.
pub fn Journal.seconds_at_risk(self, now: MonotonicTime) -> Int {
  claim never panics
  claim terminates
  claim (result - 1) * 1_000_000 < @exposure(now).micros() <= result * 1_000_000

  @exposure(now).micros().ceil_div(1_000_000)
}

// Whether the mirror is known to have applied every write.
pub fn Journal.is_caught_up(self) -> Bool { @backlog.is_empty() and not @pairing.is_copy_lost }

pub fn Journal.status(self) -> Status {
  claim result.is_copy_lost == @pairing.is_copy_lost
  claim result.has_no_copy_yet == (@has_starting_disk and @applied_at(@acknowledged()) == 0)

  Status {
    ring_used: @backlog.ring.used(),
    sending_groups: @backlog.sending.size,
    unsent_groups: @backlog.unsent.size,
    bitmap_blocks: @backlog.overflow?.bitmap.count else 0,
    is_copy_lost: @pairing.is_copy_lost,
    has_no_copy_yet: @has_starting_disk and @backlog.applied_end == 0,
  }
}
