import farcopy { Journal, Mirror, Options, Volume }
import random
import /core/wire
import ./sites { Sites }

// The far site had "b" and never said so, "c" is stranded, and "d" is written after the takeover.
fn after_the_earthquake() -> Sites {
  var sites = Sites(block_count: 4)
  sites.put(0, "a")
  sites.write(1, "b")
  _ = sites.mirror.receive(sites.frame())
  sites.write(2, "c")
  former = sites.take_over()
  sites.write(3, "d")
  sites.mirror = former.step_down()
  sites
}

fn expect_rejoined(sites: Sites) {
  expect sites.far() == "ab.d" and sites.mirror.applied_writes == 2
  expect sites.journal.is_caught_up() and not sites.journal.status().has_no_copy_yet
}

test "the old site shows its stranded writes until the new journal's disk replaces them" {
  var sites = after_the_earthquake()
  expect sites.near() == "ab.d"
  sites.expect_no_takeover()
  expect sites.far() == "abc" and sites.mirror.applied_writes == 0
  expect sites.drain() == ["abc", "ab.d"]
  expect_rejoined(sites)
}

test "it rejoins over a link that loses a third of the messages, and repeats the rest" (seed: u32) {
  var sites = after_the_earthquake(), rng = random.new(seed), has_rejoined = false
  var frames = List<List<u8>>(), answers = List<List<u8>>()
  for _ in 0..2000 {
    sites.now += 100ms
    if sites.send() is some(frame) { post(edit frames, frame, edit rng) }
    if pick(edit frames, edit rng) is some(frame) {
      post(edit answers, sites.mirror.receive(frame), edit rng)
    }

    if pick(edit answers, edit rng) is some(answer) { sites.journal.acknowledge(answer, sites.now) }
    expect sites.far() is "ab" | "ab.d" or (sites.far() == "abc" and not has_rejoined)
    has_rejoined = sites.far() != "abc"
  }

  expect_rejoined(sites)
}

fn post(edit link: List<List<u8>>, message: [u8], edit rng: random.Rng) {
  if rng.below(3) > 0 { link.grow_by(2, message) }
}

fn pick(edit link: List<List<u8>>, edit rng: random.Rng) -> List<u8>? {
  if link.is_empty() or rng.chance(0.8) { none } else { link.remove(rng.below(link.size)) }
}

test "blocks that were acknowledged and only held back are stranded too" {
  options = Options { ring_blocks: 2, frame_blocks: 1 }
  var sites = Sites(options, block_count: 4)
  sites.put(0, "a")
  sites.write(0, "wxyz")
  for _ in 0..2 { sites.carry() }
  expect sites.far() == "a"

  sites.change_roles(each(options, Options {}))
  var shown = sites.drain()
  shown.dedup()
  expect shown == ["wxyz", "a"] and sites.near() == "a"
}

test "the old site refuses a journal that didn't take over" {
  var sites = after_the_earthquake(), fresh = Sites(block_count: 4)
  var restored = Sites.starting_from("ab..")
  fresh.write(0, "x")
  expect sites.mirror.receive(fresh.frame()) fails :wrong_journal
  expect sites.mirror.receive(restored.frame()) fails :wrong_journal
  expect sites.drain() == ["abc", "ab.d"]
  expect_rejoined(sites)
}

test "it refuses a journal that took over from another mirror, unless it had heard from none" {
  var sites = Sites(), rival = Sites(), unrelated = Sites()
  sites.write(0, "a")
  frame = sites.frame()
  answer = sites.mirror.receive(frame)
  _ = rival.mirror.receive(frame)
  has_heard = each(true, false)
  if has_heard { sites.journal.acknowledge(answer, sites.now) }
  sites.write(1, "b")
  unrelated.put(0, "x")
  _ = unrelated.take_over()
  _ = rival.take_over()
  sites.change_roles()

  expect sites.mirror.receive(frame) fails :wrong_journal
  expect sites.mirror.receive(unrelated.frame()) fails :wrong_journal
  if has_heard {
    expect sites.mirror.receive(rival.frame()) fails :wrong_journal
  } else {
    expect sites.mirror.receive(rival.frame()) succeeds
    expect sites.mirror.receive(sites.frame()) fails :wrong_journal
    sites.journal = replace(edit rival.journal, Journal(sites.volume))
    sites.now += 1s
  }

  expect sites.drain() == ["ab", "a"]
}

test "blocks that were chosen for the old site never show on a restarted one" {
  var sites = after_the_earthquake()
  sites.carry()
  sites.mirror = Mirror(sites.volume)
  for _ in 0..100 {
    _ = sites.drain()
    expect sites.far() == ""
    sites.now += 100ms
  }

  expect sites.journal.status().is_copy_lost and sites.journal.status().has_no_copy_yet
}

test "an old site that comes back after a new mirror has answered is the second" {
  var sites = after_the_earthquake()
  var old_site = replace(edit sites.mirror, Mirror(sites.volume))
  sites.carry()
  sites.journal.acknowledge(old_site.receive(sites.frame()), sites.now)
  expect sites.journal.status().is_copy_lost and old_site.image() == "abc\0"
}

test "a long list of stranded blocks comes in pages, and a repeated page counts once" {
  var sites = Sites(block_count: 8)
  sites.put(0, "abcdefgh")
  for block in 0..8 by 2 { sites.write(block, "x") }
  sites.change_roles(Options { frame_blocks: 1 })
  for page in 1..=4 {
    reply = sites.mirror.receive(sites.frame())
    for _ in 0..2 { sites.journal.acknowledge(reply, sites.now) }
    expect sites.journal.status().bitmap_blocks == page
  }

  expect sites.drain() == ["xbxdxfxh", "xbxdxfxh", "xbxdxfxh", "abcdefgh"]
}

test "a stranded block that's written again is sent once, and an empty one isn't sent" {
  var sites = Sites(block_count: 8)
  sites.put(0, "ab")
  sites.now += 1s
  sites.write_apart([(2, "c"), (2, "d"), (5, "e")])
  expect sites.send_all().size == 1
  sites.now += 6s
  sites.change_roles()
  sites.write(2, "X")
  expect sites.far() == "abd..e"

  question = sites.frame()
  expect wire.has_question_tag(question)
  sites.deliver(question)
  [frame] = sites.send_all() else panic("not one frame")
  expect sites.blocks_in(frame) == [2]
  sites.deliver(frame)
  expect sites.send() is none
  expect sites.near() == "abX" and sites.far() == "abX" and sites.mirror.applied_writes == 2
}

test "rejoining sends only the blocks that may differ, and one if there are none" {
  set_time_limit(120s)
  volume = Volume { id: 7, block_size: 4096, block_count: 10_000 }
  var sites = Sites.of(volume, List.filled(4096 * 10_000, u8(1)))
  _ = sites.catch_up()

  for i in 0..100 { sites.write(100 * i, "s".repeat(4096)) }
  former = sites.take_over()
  for i in 0..100 { sites.write(100 * i + 50, "n".repeat(4096)) }
  sites.mirror = former.step_down()
  expect sites.catch_up().bytes / 4096 == 200

  sites.change_roles()
  expect sites.catch_up().bytes / 4096 == 1
}
