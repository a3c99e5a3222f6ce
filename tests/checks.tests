// An idle journal checks on its mirror.

import farcopy { Journal, Mirror }
import ./sites { Sites }

fn settled() -> Sites {
  var sites = Sites(block_count: 8)
  sites.write(0, "ab")
  expect sites.drain() == ["ab"]
  sites
}

fn expect_all_is_well(sites: Sites) {
  expect sites.journal.is_caught_up() and sites.journal.writes == 1 and sites.exposure() == 0s
  expect sites.journal.status() == settled().journal.status()
  expect sites.near() == "ab" and sites.far() == "ab" and sites.mirror.applied_writes == 1
}

test "an idle journal makes a check each minute, which changes nothing" {
  var sites = settled()
  for is_lost in [true, false, false] {
    sites.now += 59s
    expect sites.send() is none
    expect_all_is_well(sites)

    sites.now += 1s
    frame = sites.frame()
    expect sites.blocks_in(frame).is_empty() and sites.send() is none
    expect_all_is_well(sites)

    if not is_lost { sites.deliver(frame) }
    expect_all_is_well(sites)
  }
}

test "a journal that has taken no write makes no check" {
  var sites = Sites(block_count: 8)
  expect sites.send() is none
  sites.now += 1h
  expect sites.send() is none
}

test "a write that's refused or has no bytes doesn't bring on a check" {
  var sites = Sites(block_count: 8)
  expect sites.write(7, "xy") fails :outside_disk
  sites.write(0, "")
  sites.now += 1h
  expect sites.journal.writes == 0 and sites.send() is none
}

test "a check finds that the mirror has restarted" {
  var sites = settled()
  start = sites.now
  sites.mirror = Mirror(sites.volume)
  sites.now += 59s
  expect sites.drain().is_empty() and sites.journal.is_caught_up()

  sites.now += 1s
  _ = sites.drain()
  expect sites.far() == "" and sites.mirror.applied_writes == 0
  expect sites.journal.seconds_at_risk(start + 24h) == 86_400
  expect sites.journal.status().is_copy_lost and not sites.journal.is_caught_up()
}

test "the minute runs from the last frame, or from an earlier time that's passed since" {
  var sites = settled()
  if each(true, false) {
    sites.now += 30s
    sites.put(2, "c")
  } else {
    sites.now -= 24h
    expect sites.send() is none
  }

  sites.now += 1m - 1us
  expect sites.send() is none
  sites.now += 1us
  expect sites.send() is not none
}

test "a check is refused like any other frame" {
  var sites = settled(), stranger = settled()
  sites.now += 1m
  frame = sites.frame()
  expect stranger.mirror.receive(frame) fails :wrong_journal
  expect sites.mirror.receive(frame[1..]) fails :damaged
}

test "a late check frees nothing, and doesn't put off sending again" {
  var sites = settled()
  sites.now += 1m
  check = sites.frame()
  sites.now += 1s
  sites.write(2, "c")
  _ = sites.drain()
  sites.now += 1s
  sites.write(3, "d")
  lost = sites.frame()

  sites.now += 500ms
  sites.deliver(check)
  expect sites.far() == "abc" and sites.mirror.applied_writes == 2 and sites.exposure() == 500ms
  sites.now += 499ms
  expect sites.send() is none
  sites.now += 1ms
  expect sites.frame() == lost
}

test "a journal that took over checks on the old site" {
  var sites = settled()
  sites.now += 1s
  sites.write(2, "c")
  sites.now += 9s
  sites.change_roles()
  _ = sites.drain()

  sites.now += 59s
  expect sites.send() is none
  sites.now += 1s
  check = sites.frame()
  expect sites.blocks_in(check).is_empty()
  sites.deliver(check)
  expect_all_is_well(sites)
}

test "a journal whose copy is lost makes no check, and still sends its writes" {
  var sites = settled()
  start = sites.now
  sites.mirror = Mirror(sites.volume)
  sites.now += 1m
  _ = sites.drain()
  expect sites.journal.status().is_copy_lost
  for age in [2m, 1h] {
    sites.now = start + age
    expect sites.send() is none
  }

  sites.write(2, "c")
  frame = sites.frame()
  expect sites.blocks_in(frame) == [2]
  sites.deliver(frame)
  expect sites.far() == "" and sites.journal.seconds_at_risk(sites.now) == 3600
}

test "a site that has stepped down refuses its own check" {
  var sites = settled()
  sites.now += 1m
  check = sites.frame()
  sites.mirror = replace(edit sites.journal, Journal(sites.volume)).step_down()
  expect sites.mirror.receive(check) fails :wrong_journal
  expect sites.far() == "ab"
}
