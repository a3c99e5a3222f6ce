import farcopy { Journal }
import ./sites { Sites }

test "a restarted journal can't touch the copy" {
  var sites = Sites(block_count: 4)
  sites.put(0, "a")
  sites.journal = Journal(sites.volume)
  for (pause, block, letter) in [(10s, 1, "b"), (1s, 2, "c")] {
    sites.now += pause
    sites.write(block, letter)
    sites.carry() catch _ {}
  }

  expect sites.far() == "a" and sites.mirror.applied_writes == 1
  expect sites.journal.seconds_at_risk(sites.now + 9s) == 10 and not sites.journal.is_caught_up()
}
