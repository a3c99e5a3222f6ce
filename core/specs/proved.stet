// The words and lemmas that join a mirror to a journal. None of this is compiled.

part of proved

// Whether a mirror that has got this far has just what the journal sent.
spec fn is_in_step(progress: Progress, main_site: Journal) -> Bool {
  0 <= progress.position <= main_site.furthest_sent()
    and progress.pending == main_site.image_at(progress.position)
    and progress.writes == main_site.applied_at(progress.position)
    and progress.visible == main_site.history()[progress.writes]
}

spec fn are_true(kept: Early, main_site: Journal) -> Bool {
  every position: Int {
    kept.at(position) is not some(frame) or main_site.stands_by(frame)
  }
}

// A true frame in its turn keeps a mirror in step, and so does each early one that then follows.
proof fn stays_in_step(progress: Progress, frame: Delivery, kept: Early, main_site: Journal) {
  require is_in_step(progress, main_site) and are_true(kept, main_site)
  require main_site.stands_by(frame)
    and frame.position == progress.position
    and frame.entries.size > 0
  claim is_in_step(progress.after(frame).through(kept), main_site)
  claim progress.after(frame).through(kept).position > progress.position
  decreases main_site.furthest_sent() - progress.position

  journal.frame_leads_on(main_site, frame)
  after = progress.after(frame)
  if kept.at(after.position) is some(next) { stays_in_step(after, next, kept, main_site) }
}
