import farcopy { Options }
import ./sites { Sites }

test "a write is at risk until the last frame of its group is acknowledged" {
  var sites = Sites(Options { frame_blocks: 1, resend_after: 1m })
  expect sites.exposure() == 0s and sites.journal.is_caught_up()
  sites.write(0, "ab")
  expect not sites.journal.is_caught_up()
  sites.now += 2s
  sites.write(0, "c")
  sites.now += 3s
  sites.carry()
  expect sites.exposure() == 5s

  ack = sites.mirror.receive(sites.frame())
  expect sites.far() == "ab" and sites.exposure() == 5s
  sites.journal.acknowledge(ack, sites.now)
  expect sites.exposure() == 3s
  sites.carry()
  expect sites.exposure() == 0s and sites.journal.is_caught_up()
}

test "a rewrite doesn't make the write that it replaces look younger" {
  var sites = Sites()
  sites.write(0, "a")
  sites.now += 50ms
  sites.write(0, "b")
  expect sites.exposure() == 50ms
}

test "seconds at risk are rounded up" {
  (age, seconds) = each((0s, 0), (1us, 1), (1s, 1), (1s + 1us, 2), (24h * 36_500, 3_153_600_000))
  var sites = Sites()
  sites.write(0, "a")
  expect sites.journal.seconds_at_risk(sites.now + age) == seconds
}

test "the oldest time counts, even if it was passed late" {
  var sites = Sites()
  sites.write(0, "a")
  if each(false, true) { expect sites.send() is not none }
  sites.journal.write(1, "b", sites.now - 4s)
  expect sites.exposure() == 4s
  expect sites.journal.exposure(sites.now - 5s) == 0s
}
