import farcopy { Options, Volume }
import ./sites { Sites, Traffic }

// Settles. The far disk has to stay as it was, until the last frame makes the disks equal.
fn Sites.copy_at_once(edit self) -> Traffic {
  before = copy @mirror.image()
  var has_changed = false
  traffic = @settle(image => {
    expect not has_changed
    has_changed = image != before
  })

  expect @is_caught_up() and not @journal.status().has_no_copy_yet
  traffic
}

test "a first copy leaves out empty blocks, and later writes don't" {
  var sites = Sites.starting_from("a......h")
  sites.now += 5s
  expect sites.journal.writes == 1 and sites.journal.seconds_at_risk(sites.now) == 5
  expect sites.journal.status().has_no_copy_yet and sites.journal.status().bitmap_blocks == 8
  expect sites.copy_at_once().blocks == [0, 7]
  expect sites.far() == "a......h" and sites.mirror.applied_writes == 1

  sites.write(2, "\0\0\0")
  expect sites.copy_at_once().blocks == [2, 3, 4]
  expect sites.far() == "a......h" and sites.mirror.applied_writes == 2
}

test "a disk that's all empty is one write, and takes one block" {
  var sites = Sites.starting_from("........", each(Options {}, Options { ring_blocks: 1 }))
  sites.now += 5s
  expect sites.journal.seconds_at_risk(sites.now) == 5 and sites.journal.status().has_no_copy_yet
  expect sites.copy_at_once().blocks.size == 1 and sites.mirror.applied_writes == 1
  _ = sites.take_over()
}

test "a block with any other byte in it is sent whole" {
  contents = ("...." + "...x" + "...." + "y..." + "...." + "....").replace(".", "\0").into_bytes()
  var sites = Sites.of(Volume { id: 7, block_size: 4, block_count: 6 }, contents)
  expect sites.copy_at_once().blocks == [1, 3]
}

test "what counts is whether a block is empty when its turn comes" {
  var sites = Sites.starting_from("abcd....")
  sites.write(1, "\0\0\0")
  sites.write(6, "g")
  expect sites.copy_at_once().blocks == [0, 6]
  expect sites.far() == "a.....g" and sites.mirror.applied_writes == 3
}

test "a block that's emptied after it was sent is sent again" {
  var sites = Sites.starting_from("a.cd.fg.", Options { ring_blocks: 2, frame_blocks: 1 })
  for _ in 0..2 { sites.carry() }
  sites.write(0, "\0b")
  expect sites.copy_at_once().blocks == [3, 5, 6, 0, 1] and sites.far() == ".bcd.fg"
}

test "a journal that took over leaves them out for a new mirror" {
  var sites = Sites(block_count: 8)
  sites.put(1, "b")
  _ = sites.take_over()
  expect sites.copy_at_once().blocks == [1]
  expect sites.far() == ".b" and sites.mirror.applied_writes == 1
}

test "a rejoin leaves them out too, even if the old site needs every block" {
  var sites = Sites(block_count: 8)
  sites.put(1, "b")
  sites.write(0, "stranded")
  sites.change_roles(each(Options {}, Options { ring_blocks: 4, frame_blocks: 1 }))
  expect sites.copy_at_once().blocks.filter(block => block != 7) == [1] and sites.far() == ".b"
}

test "a block that's emptied after the takeover is sent, since the old site has it" {
  var sites = Sites(block_count: 8)
  sites.put(0, "abc")
  sites.change_roles()
  sites.write(1, "\0")
  expect sites.copy_at_once().blocks == [1] and sites.far() == "a.c"
}

test "a block that's written after its turn is left out if it's empty again at its next" {
  var sites = Sites.starting_from("..cdefgh", Options { ring_blocks: 2, frame_blocks: 1 })
  sites.carry()
  sites.write(0, "ab")
  sites.write(0, "\0")
  expect sites.copy_at_once().blocks == [3, 4, 5, 6, 7, 1] and sites.far() == ".bcdefgh"
}

test "a rejoin leaves out zeros that were written over zeros since the takeover" {
  var sites = Sites(block_count: 8)
  sites.put(0, "abc")
  sites.change_roles()
  sites.write(4, "ef")
  sites.write(2, "\0".repeat(6))
  expect sites.copy_at_once().blocks == [2] and sites.far() == "ab"
}

test "zeros that overflow the ring are all sent, unless they're in a first copy" {
  options = Options { ring_blocks: 2 }
  var sites = if each(true, false) {
    Sites(options, 4)
  } else {
    Sites.starting_from("a...", options)
  }

  _ = sites.copy_at_once()
  sites.write(0, "\0\0\0\0")
  expect sites.copy_at_once().blocks == [0, 1, 2, 3]
}

test "a large disk with a block in use here and there takes few bytes" {
  set_time_limit(120s)
  var contents = List.filled(4096 * 10_000, u8(0))
  for block in 50..10_000 by 100 { contents.chunk(block, 4096).fill(1) }
  volume = Volume { id: 7, block_size: 4096, block_count: 10_000 }
  var sites = Sites.of(volume, contents, Options { ring_blocks: 64 })
  expect sites.copy_at_once().bytes < 450_000
}

type Few = Int where 1 <= it <= 20

// This is rule 7 of NOTES.md. Each pick says which one bit of its block is set, if any.
test "a first copy carries each block that's in use once, and one empty block at most" (
  picks: List<u8?>,
  block_size: Few,
  ring_blocks: Few,
  frame_blocks: Few,
  window_blocks: Few?,
  takes_over: Bool,
) {
  volume = Volume { id: 7, block_size, block_count: max(picks.size, 1) }
  var contents = List.filled(block_size * volume.block_count, u8(0)), in_use = List<Int>()
  for block, pick in picks {
    bit = Int(pick else continue)
    contents[block * block_size + bit / 8 % block_size] = u8(1) << (bit % 8)
    in_use.push(block)
  }

  options = Options { ring_blocks, frame_blocks, window_blocks }
  var sites = Sites.of(volume, contents, options)
  if takes_over {
    _ = sites.copy_at_once()
    _ = sites.take_over(options)
  }

  blocks = sites.copy_at_once().blocks
  expect blocks.filter(block => in_use.has(block)) == in_use and blocks.size <= in_use.size + 1
}
