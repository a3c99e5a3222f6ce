import farcopy { Options }
import ./sites { Sites }

test "writes that don't fit go to the bitmap, and follow the ring's groups" {
  var sites = Sites(Options { ring_blocks: 3 })
  sites.write(0, "abc")
  expect sites.journal.status().bitmap_blocks == 0
  sites.write(3, "d")
  sites.write(0, "e")
  sites.write(3, "f")
  expect sites.journal.status().bitmap_blocks == 2
  expect sites.drain() == ["abc", "ebcf"]

  sites.write(1, "g")
  expect sites.journal.status().bitmap_blocks == 0
  expect sites.drain() == ["egcf"]
}

test "a write that's larger than the ring appears all at once" {
  var sites = Sites(Options { ring_blocks: 4 })
  sites.write(0, "abcdefghij")
  expect sites.drain() == ["", "", "abcdefghij"]
}

test "blocks that change during a catch-up never show as a mixture" {
  var sites = Sites(Options { ring_blocks: 2 })
  sites.write(0, "aaaaa")
  sites.carry()
  sites.write(0, "bbbbb")
  expect sites.drain() == ["", "", "bbbbb"]
}

test "the exposure counts from the bitmap's first write until the catch-up is applied" {
  var sites = Sites(Options { ring_blocks: 2 })
  sites.write(0, "abcdef")
  sites.now += 5s
  sites.write(0, "ghijkl")
  for _ in 0..2 {
    sites.carry()
    expect sites.exposure() == 5s and not sites.journal.is_caught_up()
  }

  last = sites.frame()
  expect sites.journal.status().bitmap_blocks == 0 and sites.exposure() == 5s
  sites.deliver(last)
  expect sites.far() == "ghijkl" and sites.exposure() == 0s
}

// The window would let pieces fill the ring, since the link always has several on their way.
test "a catch-up ends even while half a ring of blocks is rewritten without a pause" {
  var sites = Sites(Options { ring_blocks: 8, frame_blocks: 1, window_blocks: 100 })
  var link = Deque<List<u8>>()
  sites.write(0, "abcdefghijkl")
  for _ in 0..20 {
    sites.write(0, "wxyz")
    if sites.send() is some(frame) { link.push_back(frame) }
    sites.write(0, "wxyz")
    if sites.send() is some(frame) { link.push_back(frame) }
    if link.pop_front() is some(frame) { sites.deliver(frame) }
  }

  expect sites.far() == "wxyzefghijkl"
}
