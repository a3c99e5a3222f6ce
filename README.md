# farcopy
farcopy keeps a faraway copy of a simulated disk, which is usable whenever the main site goes silent. The copy is always the main disk as it was at some earlier moment, and the package tells you how many seconds of work are at risk. After a disaster the far site can take over, and the old one can rejoin without being sent the whole disk.

A `Journal` is the main site and a `Mirror` is the far one. Neither does any input or output, or reads a clock. You carry their messages over any link, and pass the time. The link may lose, repeat, reorder or damage messages.

## Keeping a copy
Add the package with `stet add path/to/this/folder bank/farcopy`. A site draws a random id when it starts or steps down, so write `may use Random` below the package's entry in package.stet. Then `stet run` runs this program, which prints what its comments show.

```stet
import bank/farcopy { Journal, Mirror, Volume }

fn main() {
  // Both sites need the same Volume, and each new pair needs a new id.
  volume = Volume { id: Random.below(Int.max_value()), block_size: 4096, block_count: 1024 }
  var tokyo = Journal(volume), osaka = Mirror(volume)

  now = Clock.monotonic()
  tokyo.write(7, List.filled(4096, u8(1)), now)
  Console.print("{tokyo.seconds_at_risk(now + 2.5s)} s at risk")  // 3 s at risk

  // Ask for a frame whenever the link can take one. Keep asking, since that's also how a lost
  // frame gets sent again, and how an idle journal checks on its mirror.
  var frame = List<u8>()
  while tokyo.next_frame(edit frame, now + 3s) {
    ack = osaka.receive(frame) catch _ { continue }  // A bad message is as good as a lost one.
    tokyo.acknowledge(ack, now + 3s) catch _ { continue }
  }

  Console.print("{tokyo.seconds_at_risk(now + 3s)} s at risk")  // 0 s at risk
  Console.print("same disk: {osaka.image() == tokyo.image()}")  // same disk: true
}
```

Both disks begin as zeros. Each call takes one whole message, so on a stream, send its length first.

| Call | What it does |
|-|-|
| `journal.write(first_block, data, now)` | It writes whole blocks, and the far site shows all of them or none. |
| `journal.next_frame(edit frame, now)` | It makes the next message for the mirror, or returns false. |
| `mirror.receive(frame)` | It takes a frame, and returns the answer to send back. |
| `journal.acknowledge(answer, now)` | It takes an answer, and frees what the mirror has received. |
| `journal.exposure(now)` | It returns the age of the oldest write that isn't known to be applied. `seconds_at_risk(now)` rounds that up. |
| `journal.is_caught_up()` | It says whether every write is known to be applied. |
| `journal.status()` | It says how full the ring and the bitmap are, and whether the copy is lost or there's none yet. |
| `journal.image()`, `mirror.image()` | They borrow a site's disk. A site can't be copied, so write `copy mirror.image()` to keep one. |
| `journal.writes`, `mirror.applied_writes` | The far disk is the main one after `applied_writes` of its `writes`. |

The journal puts writes in a ring, in groups that the mirror applies whole. When the ring passes three quarters full, it merges unsent neighbors and keeps each block's last version. If a write still doesn't fit, it marks the changed blocks in a bitmap, and later sends them from the main disk as one *catch-up*. So the main disk never waits for the link.

demo/main.stet plays a bank's day, with a busy spell and a cut link. Build it with `stet build demo/main.stet -o tmp/demo`, and run `tmp/demo`.

### Options
Pass any of these as in `Journal(volume, Options { ring_blocks: 32_768 })`. They're also the last argument of `starting_from` and `take_over`.

| Option | Default | What it sets |
|-|-|-|
| `ring_blocks` | 4,096 | The ring holds this many blocks. |
| `group_interval` | 100 ms | A group takes new writes for this long, or until the link is ready for it. |
| `frame_blocks` | 64 | A frame has at most this many blocks. A larger group takes several frames, and smaller ones share one. |
| `window_blocks` | A quarter of the ring | Sending pauses while this many blocks are unacknowledged. It should cover a round trip. |
| `resend_after` | 1 s | This is the timeout. After so long with no progress, all that's unacknowledged is sent again. It should be longer than a round trip. |

## Starting from a disk, taking over and coming back
`Journal.starting_from(volume, contents, now)` starts from a disk that's in use, which counts as its first write. It fails with `WrongSize` unless the contents are the disk's size. That disk's *first copy* leaves out empty blocks, which are those of all zeros. `status().has_no_copy_yet` is true until the mirror is known to have applied it.

`mirror.take_over(now)` turns a mirror into a journal that starts from the disk that it showed. A mirror that has applied no writes comes back as `:refused(it)`. `journal.step_down()` turns a journal into a mirror for the one that took over. The old site is sent only the blocks that may differ, and shows its old disk until one call replaces it.

```stet
import bank/farcopy { Journal, Mirror, Volume }

fn settle(edit journal: Journal, edit mirror: Mirror) {
  var frame = List<u8>()
  while journal.next_frame(edit frame, Clock.monotonic()) {
    answer = mirror.receive(frame) catch _ { continue }
    journal.acknowledge(answer, Clock.monotonic()) catch _ { continue }
  }
}

fn main() {
  volume = Volume { id: Random.below(Int.max_value()), block_size: 1, block_count: 4 }
  var tokyo = Journal.starting_from(volume, copy "ab--".bytes, Clock.monotonic())
  var osaka = Mirror(volume)
  settle(edit tokyo, edit osaka)

  // The earthquake cuts the link, and this write is stranded in Tokyo.
  tokyo.write(2, "c", Clock.monotonic())

  // Osaka takes over from the disk that it showed, and work goes on there.
  :journal(promoted) = osaka.take_over(Clock.monotonic()) else panic("Osaka had no copy")
  var osaka_main = promoted
  osaka_main.write(3, "d", Clock.monotonic())

  // Tokyo comes back, and steps down. Staff can read the stranded write until it has rejoined.
  var tokyo_far = tokyo.step_down()
  Console.print(tokyo_far.image().utf8_lossy())  // abc-

  // The same calls now carry the messages the other way. Only blocks 2 and 3 are sent.
  settle(edit osaka_main, edit tokyo_far)
  Console.print(tokyo_far.image().utf8_lossy())  // ab-d
}
```

## If a site restarts
Neither site saves anything, so a restarted one begins with zeros. A mirror belongs to the first journal whose frame it answers, and refuses a restarted one with `wrong_journal`. A journal belongs to the first mirror whose answer it accepts. Once another answers, `status().is_copy_lost` is true for good, and every write counts as at risk. To find that out, a journal that has written and caught up sends a *check*, which is a frame with no block, after each quiet minute.

The remedy for either restart, or for two sites that have both stepped down, is a new pair with a new id in its `Volume`. Start it with `Journal.starting_from(new_volume, copy survivor.image(), now)`, and keep any surviving copy until it has caught up.

## Limits
**The copy can fall behind.** It stays usable, and the exposure keeps growing.

- The far disk can stand still while writes outrun the link. Keep them to five sixths of what the link carries, and a round trip's writes to five sixths of both the window and the ring. A round trip lasts until you next ask for a frame after the answer.
- Reordering doesn't hold the copy up, but a lost frame does, since nothing is sent again before the timeout. Ask for a frame at least once in each timeout. A link that keeps losing answers, or frames in a row, can stop the copy.
- With one of two alternating routes dead, acknowledgments keep coming, but heavy writes can still leave the far disk standing still. With the default options, 500 writes a second had 4 s at risk and 1,000 had 29 s. At 2,000 the far disk stood still, and a ring of 32,768 blocks brought that to 6 s.

**The seconds at risk don't show everything.**

- While there's no copy yet, the whole disk is at risk, though the seconds count only from the start or the takeover.
- A write that's stamped ahead of the clock is hidden from the seconds until then.
- Silence isn't noticed. If the mirror is gone or restarted and no answer arrives, an idle journal still says that it has caught up.
- A restarted journal says that it has caught up until its first write, though its disk is zeros.

**Changing roles needs care.**

- Nothing stops both sites from taking writes until one steps down. The old site's are then stranded.
- No call lists the stranded writes that a rejoin erases, so copy the old disk before you carry frames.
- If a frame from the old site reaches a new mirror first, that mirror refuses the new journal for good.
- A journal has one mirror, and can't tell which of two is the newer. If a new mirror answers first, a later answer from the old site or from a replaced mirror means that the copy is lost.

**The checksum catches accidents and not forgery,** so use a private link. It misses about one in four billion randomly damaged messages. It always misses a block that ends in its own CRC-32C being swapped for another such block.

**Large sizes take memory.**

- The default ring holds 4,096 blocks, however large they are. With 16 MiB blocks that's 64 GiB.
- Besides its disk and its ring, a journal needs about 8 bytes for each block of the disk. A mirror needs 4, up to a ring of early frames, and room for the most that it has ever held back, which can be a second disk. One that stepped down also needs 8 bytes for each run of blocks that may differ.
- A block's size, and the number of blocks in a disk or a ring, are each below 2^31. Counts of writes and of blocks panic past 2^56.

**Some calls are slow.**

- The `receive` that ends a first copy or a catch-up copies all that was held back, and can outlast the timeout. Allow a second for each GiB.
- Asking for the exposure is slow with a ring of a million blocks.
- A rejoin is slow with one-block frames, since the old site lists what it needs a frame's worth at a time.
- Writes that are larger than the ring are slow far into a disk of many blocks.

## Speed
Build bench/main.stet like the demo, and run it with `2048 256 4096` for random 4 KiB writes to a 2 GiB disk with a 256 MiB ring. On one core of a server, a write took 2.5 µs with both sites' work counted, and about 1 µs when the link was slow. The journal's longest call took 27 ms. The mirror's took 0.4 s, or 1.7 s without huge pages.

## What's proved
These hold for every disk and option, with calls and times in any order, over a link that loses, repeats, delays and reorders messages. core/proved.stet states those that are about both sites, and NOTES.md lists the rules.

For a pair in which neither site restarts or accepts a third site's message, these are proved:

- The exposure is never less than the age of a write that the mirror hasn't applied, and the seconds are rounded up.
- No write is lost. When the journal says that it has caught up, the disks are equal and the exposure is 0. Until then it repeats its first unanswered message after each timeout. Once writes pause, each time that message and its answer arrive brings it nearer to catching up.
- Neither site refuses the other's undamaged messages, and the copy is never reported lost.

Even if sites restart, change roles or get other sites' messages, these are proved:

- The far disk is its own journal's disk after `applied_writes` writes, byte for byte, or at 0 the disk that the mirror began with. It never goes back, and an old site never shows a mixture of its disk and the new one.
- No call merges a group that's being sent, or changes its blocks.
- A write is refused exactly when it isn't whole blocks inside the disk. Otherwise it changes just those blocks. The ring never grows.
- A mirror refuses every journal but its own, and an old site accepts only a journal that took over from its own mirror.
- A journal frees only what its own mirror has. Another mirror's answer only marks the copy as lost. The journal then never says that it has caught up, or reports less than the age of its oldest write.
- An idle journal that has written learns of a restarted mirror, if you ask for a frame and again a minute later, and that frame and its answer arrive.
- A takeover is refused exactly when no write has been applied, and a starting disk exactly when it's the wrong size. The journal says that there's no copy yet exactly until its own mirror has acknowledged that disk.
- A check or an early frame changes nothing that shows, and no mirror keeps more early blocks than its journal's ring holds.
- A message that's cut short or has bytes added is refused. A refused write or message changes nothing.
- Writing, sending, receiving, acknowledging and asking for the exposure always end, and never panic within the limits above, whatever bytes they're given.

The proofs assume that the link never forges a message or turns one into another valid one, that no two sites draw the same 63-bit id, that the times you pass are true, and that memory doesn't run out.

## What's only tested
- Only tests show how soon the copy catches up. They cover two routes, one dead route, and a catch-up under steady writes with a sixth to spare.
- They show that the exposure is no more than it has to be.
- They show that the takeover may come long before the stepping down, or long after. The proofs have both at one moment.
- They show that a first copy carries each block in use once, and that a rejoin sends only what may differ.
- They show when groups begin, merge and share a frame, when the bitmap is used, and that the window, the frame size and the timeout are kept to.
- They show that a check has no block and is made only when it's due, and that a journal's own mirror has room for every early frame.
- They show that a flipped bit is noticed, that each refusal has the right error, and that the messages' bytes are as core/wire.stet and core/question.stet describe.
- They show that a restarted site has a new id, and that the compiler refuses to copy a site or to use one that has changed roles.

Many of these tests are generated runs, which are compared with a plain record of every state of the disk. `stet prove --thorough` checks the proofs, and `stet test --thorough --scripts` runs the tests.
