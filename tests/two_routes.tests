import ./link { Link }

test "the copy keeps up over routes of 10 and 15 ms in turn" {
  set_time_limit(120s)
  var link = Link(100_000, round_trip_ms: 20)
  while link.ms < 60_000 {
    link.write_at_random(1)
    expect link.send(detour_ms: if link.ms % 2 == 0 { 0 } else { 5 })

    // Each frame has the one new block, so none is sent again.
    expect link.blocks_sent == link.frames and link.sites.exposure() <= 50ms
    link.deliver()
    link.tick()
  }

  expect link.sites.mirror.applied_writes >= 60_000 - 15
}
