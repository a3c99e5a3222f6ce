import farcopy { Journal, Mirror }
import ./sites { Sites }

test "a restarted journal can't touch the copy" {
  var sites = Sites(block_count: 4)
  sites.put(0, "a")
  sites.journal = Journal(sites.volume)
  for (pause, block, letter) in [(10s, 1, "b"), (1s, 2, "c")] {
    sites.now += pause
    sites.write(block, letter)
    expect sites.mirror.receive(sites.frame()) fails :wrong_journal
  }

  expect sites.far() == "a" and sites.mirror.applied_writes == 1
  expect sites.journal.seconds_at_risk(sites.now + 9s) == 10 and not sites.journal.is_caught_up()
}

test "a restarted journal refuses an answer that was meant for the old one" {
  var sites = Sites(block_count: 4)
  sites.write(0, "a")
  kept = sites.mirror.receive(sites.frame())
  sites.journal = Journal(sites.volume)
  sites.now += 10s
  sites.write(1, "b")
  if each(true, false) { _ = sites.frame() }
  expect sites.journal.acknowledge(kept, sites.now) fails :wrong_journal
  expect sites.journal.seconds_at_risk(sites.now + 10s) == 10
  expect not sites.journal.status().is_copy_lost
}

test "another journal's message keeps its error if it's damaged, or for another volume" {
  var sites = Sites(), stranger = Sites(), elsewhere = Sites(block_count: 4)
  sites.put(0, "a")
  stranger.write(0, "b")
  frame = stranger.frame()
  ack = stranger.mirror.receive(frame)
  expect sites.mirror.receive(frame[..frame.size - 1]) fails :damaged
  expect sites.journal.acknowledge(ack[..ack.size - 1], sites.now) fails :damaged

  elsewhere.put(0, "c")
  expect elsewhere.mirror.receive(frame) fails :wrong_volume
  expect elsewhere.journal.acknowledge(ack, sites.now) fails :wrong_volume
}

test "a restarted mirror's answer puts every write at risk" {
  var sites = Sites(block_count: 4)
  sites.put(0, "a")
  sites.mirror = Mirror(sites.volume)
  sites.now += 50s
  expect sites.journal.is_caught_up()

  sites.now += 10s
  sites.put(1, "b")
  expect sites.far() == "" and sites.journal.status().is_copy_lost
  expect sites.journal.seconds_at_risk(sites.now + 1s) == 61

  sites.now += 10s
  sites.write(2, "c")
  expect sites.journal.seconds_at_risk(sites.now + 10s) == 80
}

test "only the first mirror's answers free anything, and they don't bring the copy back" {
  var sites = Sites(block_count: 4)
  sites.put(0, "a")
  sites.now += 60s
  sites.write(1, "b")
  frame = sites.frame()
  kept = sites.mirror.receive(frame)
  sites.mirror = Mirror(sites.volume)
  sites.deliver(frame)
  expect sites.journal.status().ring_used == 1

  sites.journal.acknowledge(kept, sites.now)
  expect sites.journal.status().ring_used == 0 and sites.journal.status().is_copy_lost
  expect sites.journal.seconds_at_risk(sites.now + 1s) == 61 and not sites.journal.is_caught_up()
}

test "a mirror that restarts before it has answered has lost nothing" {
  var sites = Sites(block_count: 4)
  sites.write(0, "a")
  sites.mirror = Mirror(sites.volume)
  sites.carry()
  expect sites.far() == "a" and sites.journal.is_caught_up()
  expect not sites.journal.status().is_copy_lost
}
