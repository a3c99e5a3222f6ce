// The words and lemmas that join a mirror to a journal. None of this is compiled.

part of proved

// Whether a mirror that has got this far has just what the journal sent, over the disk that it
// began with.
spec fn is_in_step(progress: Progress, main_site: Journal, first_disk: Image) -> Bool {
  0 <= progress.position <= main_site.furthest_sent()
    and progress.pending == main_site.image_at(progress.position)
    and progress.writes == main_site.applied_at(progress.position)
    and progress.visible
      == if progress.writes == 0 { first_disk } else { main_site.history()[progress.writes] }
}

// Whether the journal is right about each block that the mirror will store over, apart from those
// that it has yet to hear of.
spec fn will_know(main_site: Journal, far_site: Mirror) -> Bool {
  known = main_site.base()
  runs = far_site.needed_runs()
  known.size == far_site.pending().size and every block in 0..known.size {
    known[block] == far_site.pending()[block]
      or any i in main_site.runs_heard()..runs.size { runs[i].has(block) }
  }
}

// The most replies that the journal still needs.
spec fn Sites.runs_left(self) -> Int {
  claim result >= 0 and (result > 0) == @journal.is_asking()

  if @journal.is_asking() { max(@mirror.needed_runs().size - @journal.runs_heard(), 1) } else { 0 }
}

spec fn are_true(kept: Early, main_site: Journal) -> Bool {
  every position: Int {
    kept.at(position) is not some(frame) or main_site.stands_by(frame)
  }
}

// A true frame in its turn keeps a mirror in step, and so does each early one that then follows.
proof fn stays_in_step(
  progress: Progress,
  frame: Delivery,
  kept: Early,
  main_site: Journal,
  first_disk: Image,
) {
  require is_in_step(progress, main_site, first_disk) and are_true(kept, main_site)
  require main_site.stands_by(frame)
    and frame.position == progress.position
    and frame.entries.size > 0
  claim is_in_step(progress.after(frame).through(kept), main_site, first_disk)
  claim progress.after(frame).through(kept).position > progress.position
  decreases main_site.furthest_sent() - progress.position

  journal.frame_leads_on(main_site, frame)
  after = progress.after(frame)
  if kept.at(after.position) is some(next) {
    stays_in_step(after, next, kept, main_site, first_disk)
  }
}

// A mirror that can take over differs from its journal only in the blocks that stepping down lists.
proof fn stranded_blocks_are_listed(sites: Sites) {
  require sites.is_own_journal() and sites.is_own_mirror() and sites.mirror.applied_writes > 0

  spec near = blocks_of(sites.journal.image(), sites.volume.block_size)
  claim every block in 0..sites.volume.block_count {
    sites.journal.may_differ(block) or sites.mirror.visible()[block] == near[block]
  }

  journal.only_those_differ(sites.journal, sites.mirror.position())
}

proof fn begins_knowing(main_site: Journal, far_site: Mirror) {
  require far_site.is_untouched()
  require main_site.runs_heard() == 0 and main_site.base().size == far_site.visible().size
  require every block in 0..main_site.base().size {
    take_in(far_site.needed_runs(), block) or main_site.base()[block] == far_site.visible()[block]
  }

  claim will_know(main_site, far_site)
}
