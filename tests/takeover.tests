import farcopy { Mirror, Options }
import ./sites { Sites }

test "a mirror takes over from the disk that it showed, once it has applied a write" {
  var sites = Sites(block_count: 4)
  sites.expect_no_takeover()
  sites.put(0, "a")
  expect sites.far() == "a"

  sites.write(1, "b")
  _ = sites.frame()
  sites.write(2, "c")
  sites.carry()
  sites.now += 10s
  _ = sites.take_over()
  expect sites.near() == "a"

  sites.now += 5s
  expect sites.journal.writes == 1 and sites.journal.seconds_at_risk(sites.now) == 5
  expect sites.journal.status().has_no_copy_yet
  expect sites.drain() == ["", "a"] and sites.mirror.applied_writes == 1
  expect sites.journal.is_caught_up() and not sites.journal.status().has_no_copy_yet
}

test "a mirror that's refused keeps what it held back" {
  var sites = Sites(Options { frame_blocks: 1 })
  sites.write(0, "ab")
  sites.carry()
  sites.expect_no_takeover()
  expect sites.drain() == ["ab"] and sites.journal.is_caught_up()
}

test "what was held back never shows after a takeover, and the new options count" {
  var sites = Sites(Options { frame_blocks: 1 }, block_count: 4)
  sites.put(0, "a")
  sites.write(1, "bc")
  sites.carry()
  _ = sites.take_over(Options { frame_blocks: 2 })
  sites.write(3, "d")
  expect sites.near() == "a..d" and sites.drain() == ["", "a..d"]
}

test "a lost question is asked again after the timeout, and not before" {
  var sites = Sites()
  sites.put(0, "a")
  _ = sites.take_over()
  question = sites.frame()
  sites.now += 999ms
  sites.write(1, "b")
  expect sites.send() is none
  sites.now += 1ms
  expect sites.frame() == question

  // A time from before the wait began starts it again.
  sites.now -= 24h
  expect sites.send() is none
  sites.now += 1s
  expect sites.drain() == ["", "ab"]
}

test "the new journal belongs to the first mirror that replies" {
  var sites = Sites()
  sites.put(0, "a")
  _ = sites.take_over()
  var second = Mirror(sites.volume)
  question = sites.frame()
  sites.deliver(question)
  expect not sites.journal.status().is_copy_lost

  sites.now += 3s
  sites.journal.acknowledge(second.receive(question), sites.now)
  expect sites.drain() == ["a"] and sites.journal.status().is_copy_lost
  expect sites.exposure() == 3s and not sites.journal.is_caught_up()
}

test "neither journal takes an answer that was meant for the other" {
  var sites = Sites()
  sites.write(0, "a")
  late = sites.mirror.receive(sites.frame())
  var former = sites.take_over()
  expect sites.journal.acknowledge(late, sites.now) fails :wrong_journal
  expect former.acknowledge(sites.mirror.receive(sites.frame()), sites.now) fails :wrong_journal
}
