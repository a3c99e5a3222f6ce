// Frames here are too small for groups to share, so that the mirror shows each group's moment.

import farcopy { Options, Status }
import ./sites { Sites }

test "groups stay apart until the ring is three quarters full" {
  var sites = Sites(Options { ring_blocks: 8, frame_blocks: 1 })
  sites.write_apart([(0, "a"), (0, "b"), (0, "c"), (0, "d"), (0, "e"), (0, "f")])
  expect sites.drain() == ["a", "b", "c", "d", "e", "f"]
}

test "then neighbors are merged, but only until it's half full" {
  var sites = Sites(Options { ring_blocks: 8, frame_blocks: 1 })
  sites.write_apart([(0, "a"), (0, "b"), (1, "c"), (1, "d"), (0, "e"), (0, "f"), (1, "g")])
  expect sites.journal.status() == Status { ring_used: 4, sending_groups: 0, unsent_groups: 4 }
  expect sites.drain() == ["b", "bd", "fd", "fg"]
}

test "merging repeats to reach rewrites that aren't in neighboring groups" {
  var sites = Sites(Options { ring_blocks: 8, frame_blocks: 3 })
  sites.write_apart([(0, "a"), (1, "b"), (2, "c"), (0, "d"), (1, "e"), (2, "f"), (0, "g")])
  expect sites.journal.status().ring_used == 4
  expect sites.drain() == ["def", "gef"]
}

test "a group that's being sent is left out of a merge" {
  var sites = Sites(Options { ring_blocks: 8, frame_blocks: 1, resend_after: 1m })
  sites.write(0, "ab")
  first = sites.frame()
  sites.write_apart([(0, "cd"), (0, "ef"), (0, "gh")])
  expect sites.journal.status() == Status { ring_used: 4, sending_groups: 1, unsent_groups: 1 }
  sites.deliver(first)
  expect sites.drain() == ["ab", "ab", "gh"]
}

test "a merged group is as old as the oldest write that it dropped" {
  var sites = Sites(Options { ring_blocks: 4 })
  for _ in 0..1000 { sites.write_apart([(0, "a")]) }
  expect sites.exposure() == 1000s
}

test "rewrites of blocks that fill the ring never need more room" {
  var sites = Sites(Options { ring_blocks: 5, frame_blocks: 1 })
  for round in 0..100 { sites.write_apart([(round % 5, "{round % 10}")]) }
  expect sites.drain() == ["", "", "", "", "56789"]
}
