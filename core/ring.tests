const volume = Volume { id: 7, block_size: 1, block_count: 4 }

type Block = Int where 0 <= it < 4
type Capacity = Int where 1 <= it <= 7
type Step = put(Block, u8) | begin_group | fold_all | release_one

fn Ring.entries(self) -> List<(Int, u8)> {
  List.filled_by(@used(), i => {
    (block, data) = @entry(@start + i)
    (Int(block), data[0])
  })
}

// The plain version of a ring is a list of entries, and this is its `put`.
fn plain_put(edit entries: List<(Int, u8)>, block: Int, byte: u8, group_start: Int) {
  match entries[group_start..].find_where(entry => entry.0 == block) {
    some(at) => entries[group_start + at].1 = byte
    none => entries.push((block, byte))
  }
}

test "a ring behaves like a plain list" (capacity: Capacity, steps: List<Step>) {
  var ring = Ring.new(volume, capacity), plain = List<(Int, u8)>(), group_start = 0
  for step in steps {
    match step {
      :put(block, byte) => {
        var after = copy plain
        plain_put(edit after, block, byte, group_start)
        expect ring.can_put(block, 1, ring.start + group_start) == (after.size <= capacity)
        if after.size > capacity { continue }
        ring.put(block, [byte], ring.start + group_start)
        plain = after
      }
      :begin_group => group_start = plain.size
      :fold_all => {
        ring.truncate(ring.fold(ring.start, ring.end, ring.start))
        var folded = List<(Int, u8)>()
        for (block, byte) in plain { plain_put(edit folded, block, byte, 0) }
        plain = folded
        group_start = 0
      }
      :release_one => if group_start > 0 {
        ring.release(ring.start + 1)
        plain.remove(0)
        group_start -= 1
      }
    }

    expect ring.entries() == plain
  }
}

test "a run of blocks needs room only for those that its group lacks" {
  var ring = Ring.new(volume, 3)
  ring.put(1, "a", 0)
  ring.put(2, "b", 0)
  expect ring.can_put(0, 3, 0)
  expect not ring.can_put(0, 4, 0)
  expect not ring.can_put(0, 3, 1)
}
