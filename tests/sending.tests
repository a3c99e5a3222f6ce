import farcopy { Journal, Options, Volume }
import ./sites { Sites }

test "writes that are close in time form a group, and a rewrite within it is sent once" {
  var sites = Sites(Options { frame_blocks: 1 })
  sites.write(0, "a")
  sites.now += 99ms
  sites.write(0, "b")
  sites.write(1, "c")
  sites.now += 1ms
  sites.write(0, "d")
  expect sites.near() == "dc" and sites.far() == ""
  expect sites.drain() == ["", "bc", "dc"]
  expect sites.journal.writes == 4 and sites.mirror.applied_writes == 4
}

test "a write of several blocks appears all at once" {
  var sites = Sites(Options { frame_blocks: 2, group_interval: 0s })
  sites.write(1, "abcde")
  expect sites.drain() == ["", "", ".abcde"]
}

test "a write never joins a group that has begun to leave" {
  var sites = Sites(Options { frame_blocks: 1 })
  sites.write(0, "ab")
  sites.carry()
  sites.write(0, "cd")
  expect sites.drain() == ["ab", "ab", "cd"]
}

test "sending pauses while the window is full" {
  options = each(Options { window_blocks: 2 }, Options { ring_blocks: 8 })
  var sites = Sites(Options { ..options, frame_blocks: 1 })
  sites.write(0, "abc")
  first = sites.frame()
  expect sites.send() is not none
  expect sites.send() is none
  sites.deliver(first)
  expect sites.send() is not none
}

test "a write that doesn't fit the disk is refused, and changes nothing" {
  var journal = Journal(Volume { id: 1, block_size: 2, block_count: 3 }), frame = List<u8>()
  now = Clock.monotonic()
  expect journal.write(0, "abc", now) fails :partial_block
  expect journal.write(2, "abcd", now) fails :outside_disk
  expect journal.write(each(-1, 3, Int.min_value(), Int.max_value()), "ab", now) fails :outside_disk
  journal.write(0, "", now)
  expect journal.writes == 0 and journal.image().all(byte => byte == 0)
  expect not journal.next_frame(edit frame, now)
}
