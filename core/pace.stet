// Decides how much of the ring a catch-up's pieces may fill.
//
// A catch-up ends when the marked blocks all fit in the ring. Under steady writes, it only gets
// there if the pieces outpace them, which can take the whole ring. But no pace is enough for blocks
// that are rewritten as fast as they leave, and then the pieces just fill the room that the last
// group needs. So they use the whole ring, and stand back whenever writes have outrun them.

// Writes count as outrunning the pieces once they pass five sixths of their pace. To keep to whole
// numbers, a written block adds six sixths to the lead, and one in a piece takes five away.
const sixths_per_block = 6
const sixths_matched_by_piece = 5

// Writes at five sixths of the pieces' pace still get ahead for a while: by less than a ring before
// the first piece can leave, and by less than another while answers are awaited.
const tolerated_rings = 2

type Lead = Int where 0 <= it <= sixths_per_block * tolerated_rings * (1 << 56)

pub type Pace {
  // How far the blocks written are ahead of five sixths of those in pieces, in sixths of a block.
  // It stops at the most that's tolerated.
  lead: Lead = 0,
}

pub fn Pace.new() -> Pace { Pace {} }

fn most_lead(ring_blocks: Size) -> Lead { sixths_per_block * tolerated_rings * ring_blocks }

pub fn Pace.note_write(edit self, blocks: Size, ring_blocks: Size) {
  @lead = min(@lead + sixths_per_block * blocks, most_lead(ring_blocks))
}

// Returns how many of the wanted blocks the next piece may have, and counts them as sent.
pub fn Pace.allow_piece(
  edit self,
  wanted: Size,
  marked: Size,
  room: Size,
  ring_blocks: Size,
) -> Size {
  claim result <= min(wanted, room)

  // It only ever waits for blocks that are on their way.
  claim if room == ring_blocks { result == min(wanted, room) }

  if @lead >= most_lead(ring_blocks) {
    // Once over half of the ring is free, the last group has had its chance.
    if marked <= ring_blocks and 2 * room <= ring_blocks { return 0 }
    @lead = 0
  }

  blocks = min(wanted, room)
  @lead = max(@lead - sixths_matched_by_piece * blocks, 0)
  blocks
}
