import farcopy { Journal, Options, Volume, WrongSize }
import ./sites { Sites }

test "contents that aren't the disk's size are refused" {
  volume = Volume { id: 7, block_size: each(1, 2), block_count: 4 }
  contents = copy each("", "abc", "abcde", "abcdefghij").bytes
  wrong = WrongSize { given: contents.size, expected: 4 * volume.block_size }
  expect Journal.starting_from(volume, contents, Clock.monotonic()) fails wrong
}

test "a starting disk is the first write, and there's no copy until that's applied" {
  var sites = Sites.starting_from("abcd")
  sites.now += 5s
  expect sites.journal.writes == 1 and sites.journal.seconds_at_risk(sites.now) == 5
  expect sites.journal.status().has_no_copy_yet and not sites.journal.is_caught_up()

  sites.write(0, "e")
  expect sites.drain() == ["ebcd"] and sites.mirror.applied_writes == 2
  expect sites.journal.is_caught_up() and not sites.journal.status().has_no_copy_yet
}

test "a starting disk that's larger than the ring appears all at once" {
  var sites = Sites.starting_from("abcd", Options { ring_blocks: 2, frame_blocks: 1 })
  sites.now += 5s
  for _ in 0..3 {
    sites.carry()
    expect sites.far() == "" and sites.journal.status().has_no_copy_yet and sites.exposure() == 5s
  }

  sites.write(0, "e")
  answer = sites.mirror.receive(sites.frame())
  expect sites.far() == "abcd" and sites.journal.status().has_no_copy_yet
  sites.journal.acknowledge(answer, sites.now)
  expect not sites.journal.status().has_no_copy_yet and not sites.journal.is_caught_up()
}

test "a starting disk of zeros still counts as a write" {
  var sites = Sites.starting_from("....")
  expect sites.journal.status().has_no_copy_yet
  expect sites.drain() == [""] and sites.mirror.applied_writes == 1
}

test "a journal that starts from zeros never says that there's no copy" {
  var sites = Sites()
  expect not sites.journal.status().has_no_copy_yet
  sites.write(0, "a")
  expect not sites.journal.status().has_no_copy_yet
}
