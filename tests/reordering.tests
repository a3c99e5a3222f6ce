import farcopy { Options }
import ./sites { Sites }

test "the frame that fills a gap brings in the early ones, and its answer covers them" {
  var sites = Sites(block_count: 4)
  frames = List.filled_by(3, block => {
    sites.write(block, "abc"[block..=block])
    sites.frame()
  })

  for early in [2, 1, 2] { sites.deliver(frames[early]) }
  expect sites.far() == "" and sites.mirror.applied_writes == 0
  expect sites.journal.status().ring_used == 3

  sites.deliver(frames[0])
  expect sites.far() == "abc" and sites.mirror.applied_writes == 3
  expect sites.journal.is_caught_up()
}

test "an early frame waits for all of the group before it" {
  var sites = Sites(Options { frame_blocks: 1 }, block_count: 4)
  sites.write(0, "ab")
  first = sites.frame()
  second = sites.frame()
  sites.write(0, "c")
  sites.carry()
  sites.deliver(first)
  expect sites.far() == ""

  sites.deliver(second)
  expect sites.far() == "cb" and sites.mirror.applied_writes == 2
}
