// Links that keep losing frames, but never two in a row.

import ./link { Link }

test "the copy keeps up when one of two alternating routes dies" {
  set_time_limit(120s)
  dead_route = each(0, 1)
  var link = Link(100_000)
  while link.ms < 600_000 {
    if link.ms % 100 == 0 { link.write_at_random(1) }
    link.deliver()
    _ = link.send(is_lost: link.ms >= 10_000 and link.frames % 2 == dead_route)
    expect link.seconds_at_risk() <= 30
    link.tick()
  }
}

test "a burst of writes is copied though every nth frame is lost" {
  set_time_limit(120s)
  n = each(2, 3, 4, 8, 16, 17)
  var link = Link(524_288)
  link.write_at_random(10_000)
  while link.ms < 600_000 and not link.journal.is_caught_up() {
    link.deliver()
    _ = link.send(is_lost: (link.frames + 1) % n == 0)
    link.tick()
  }

  expect link.journal.is_caught_up() and link.mirror.image() == link.journal.image()
}
