// Small groups share a frame.

import farcopy { Options }
import ./link { Link }
import ./sites { Sites }

test "a light load keeps up on a link that takes five frames a second" {
  set_time_limit(120s)
  ms_between_writes = each(125, 10)
  var link = Link(100_000)
  while link.ms < 3_600_000 {
    if link.ms % ms_between_writes == 0 { link.write_at_random(1) }
    link.deliver()
    if link.ms % 200 == 0 { _ = link.send() }
    expect link.seconds_at_risk() <= 1
    link.tick()
  }
}

test "groups share a frame for as long as they fit whole" {
  var sites = Sites(Options { frame_blocks: 3, resend_after: 1m }, block_count: 8)
  sites.write_apart([(0, "a"), (1, "b"), (2, "cd"), (4, "e")])
  frames = sites.send_all()
  expect frames.map(frame => sites.blocks_in(frame)) == [[0, 1], [2, 3, 4]]

  sites.deliver(frames[0])
  expect sites.far() == "ab" and sites.mirror.applied_writes == 2
  expect sites.journal.seconds_at_risk(sites.now) == 2

  sites.deliver(frames[1])
  expect sites.far() == "abcde" and sites.mirror.applied_writes == 4
  expect sites.journal.is_caught_up()
}

type Few = Int where 1 <= it <= 6
type FrameSize = Int where 1 <= it <= 12

// Each write is a group of its own, and they often overlap.
test "no frame leaves behind a group that would have fit" (
  writes: List<(Few, Few)>,
  frame_blocks: FrameSize,
) {
  var sites = Sites(Options { frame_blocks, group_interval: 0s }), moments: List<Text> = [""]
  for number, (block, count) in writes {
    sites.write(block, "{number % 10}".repeat(count))
    moments.push(sites.near())
  }

  while not sites.journal.is_caught_up() {
    first = sites.mirror.applied_writes
    var sizes = List<Int>()
    while sites.mirror.applied_writes == first {
      frame = sites.frame()
      sizes.push(sites.blocks_in(frame).size)
      sites.deliver(frame)
      expect sites.far() == moments[sites.mirror.applied_writes]
    }

    // Whole groups left in as few frames as would hold them, and several only if that's one.
    end = sites.mirror.applied_writes
    blocks = writes[first..end].sum(write => write.1)
    expect sizes.sum() == blocks and sizes.size == blocks.ceil_div(frame_blocks)
    expect sizes.all(size => size <= frame_blocks) and (sizes.size == 1 or end == first + 1)
    if writes.get(end) is some(next) { expect blocks + next.1 > frame_blocks }
  }
}

test "a group that needs several frames shares none" {
  var sites = Sites(Options { frame_blocks: 3 }, block_count: 8)
  sites.write_apart([(0, "abcd"), (4, "e"), (5, "f")])
  frames = sites.send_all()
  expect frames.map(frame => sites.blocks_in(frame)) == [[0, 1, 2], [3], [4, 5]]

  for index, (shown, seconds) in [("", 3), ("abcd", 2), ("abcdef", 0)] {
    sites.deliver(frames[index])
    expect sites.far() == shown and sites.journal.seconds_at_risk(sites.now) == seconds
  }
}

test "groups that shared a frame are one group, and are sent again as they were" {
  var sites = Sites(block_count: 8)
  sites.write_apart([(0, "a"), (0, "b"), (1, "c")])
  first = sites.frame()
  expect sites.blocks_in(first) == [0, 0, 1]
  sites.write(2, "d")
  second = sites.frame()
  expect sites.journal.status().sending_groups == 2 and sites.journal.status().ring_used == 4

  sites.now += 1s
  expect sites.send_all() == [first, first, second]
  sites.deliver(first)
  expect sites.far() == "bc" and sites.mirror.applied_writes == 3
  expect sites.journal.seconds_at_risk(sites.now) == 1
}
