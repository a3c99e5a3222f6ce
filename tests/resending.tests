import farcopy { Options }
import ./sites { Sites }

test "a lost frame is sent again after the timeout, as it was" {
  var sites = Sites()
  sites.write(0, "ab")
  lost = sites.frame()
  sites.write(0, "c")
  sites.carry()
  sites.now += 999ms
  expect sites.send() is none and sites.far() == ""
  sites.now += 1ms
  expect sites.send() == lost
  sites.deliver(lost)
  expect sites.far() == "cb" and sites.send() is none
}

test "writes that never pause don't put off sending again" {
  var sites = Sites()
  sites.write(0, "ab")
  lost = sites.frame()
  for _ in 0..10 {
    sites.now += 100ms
    sites.write(2, "c")
  }

  expect sites.send() == lost
}

test "after a lost acknowledgment, sending skips to what the mirror lacks" {
  var sites = Sites(Options { frame_blocks: 1 })
  sites.write(0, "abcd")
  for _ in 0..3 { _ = sites.mirror.receive(sites.frame()) }

  sites.now += 1s
  expect sites.drain() == ["", "abcd"]
}

test "nothing is sent again while acknowledgments keep coming" {
  var sites = Sites(Options { frame_blocks: 1 })
  sites.write(0, "abcd")
  frames = List.filled_by(4, _ => sites.frame())
  for frame in frames {
    sites.now += 900ms
    expect sites.send() is none
    sites.deliver(frame)
  }

  expect sites.far() == "abcd"
}

test "one time that's far ahead doesn't put off sending again" {
  var sites = Sites(), lost = List<u8>()
  sites.write(0, "ab")
  expect sites.journal.next_frame(edit lost, sites.now + 24h)
  expect sites.send() is none
  sites.now += 1s
  expect sites.drain() == ["ab"]
}

test "a timeout doubles the first frame, and a second timeout doubles them all" {
  var sites = Sites(Options { frame_blocks: 1 })
  sites.write(0, "abc")
  [a, b, c] = sites.send_all() else panic("not three frames")
  sites.now += 1s
  expect sites.send_all() == [a, a, b, c]
  sites.now += 1s
  expect sites.send_all() == [a, a, b, b, c, c]

  sites.write(3, "d")
  expect sites.send_all().size == 1
}
