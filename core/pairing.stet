// Which mirror a journal belongs to, and what it has learned from the answers of any other.

import ./wire { SiteId }

pub type Pairing {
  // The journal that this one took over from.
  pub readonly predecessor: SiteId?,
  // Its own mirror, which is the first whose answer it accepted.
  pub readonly mirror_id: SiteId? = none,
  pub readonly is_copy_lost: Bool = false,
}

pub fn Pairing.new(predecessor: SiteId?) -> Pairing { Pairing { predecessor } }

// Notes that a mirror has answered. The first becomes its own, and any other means that the copy is
// lost.
pub fn Pairing.hear_from(edit self, mirror_id: SiteId) {
  if @mirror_id is none { @mirror_id = mirror_id }
  if not @is_with(mirror_id) { @is_copy_lost = true }
}

pub fn Pairing.is_with(self, mirror_id: SiteId) -> Bool { @mirror_id == mirror_id }

// The only mirror that may take the journal's blocks, or none if any may. One that took over may
// send only some of its disk, so its blocks are for its own mirror alone.
pub fn Pairing.recipient(self) -> SiteId? {
  if @predecessor is none { none } else { @mirror_id }
}
