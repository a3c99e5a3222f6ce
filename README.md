# farcopy
A circular journal that ships a simulated disk's writes to a faraway copy, which is usable whenever the main site goes silent. It also reports how many seconds of work are at risk. The far site can take over, and the old one can rejoin without being sent the whole disk.

A `Journal` is the main site and a `Mirror` is the far one. Neither does any input or output, or reads a clock: you carry their messages over any link, and pass the time. The link may lose, repeat, reorder or damage messages, though the copy falls behind if it often loses or damages them.

## Using it
Add the package with `stet add path/to/this/folder bank/farcopy`. A site draws a random id when it starts or steps down, so write `may use Random` below the package's entry in package.stet.

```stet
import bank/farcopy { Journal, Mirror, Volume }

fn main() {
  // Both sites need the same Volume, and each new pair needs a new id.
  volume = Volume { id: Random.below(Int.max_value()), block_size: 4096, block_count: 1024 }
  var tokyo = Journal(volume), osaka = Mirror(volume)

  now = Clock.monotonic()
  tokyo.write(7, List.filled(4096, u8(1)), now)
  Console.print("{tokyo.seconds_at_risk(now + 2.5s)} s at risk")  // 3 s at risk

  // Ask for a frame whenever the link can take one. Keep asking, since that's also how a lost
  // frame gets sent again, and how an idle journal checks on its mirror.
  var frame = List<u8>()
  while tokyo.next_frame(edit frame, now + 3s) {
    ack = osaka.receive(frame) catch _ { continue }  // A bad message is as good as a lost one.
    tokyo.acknowledge(ack, now + 3s) catch _ { continue }
  }

  Console.print("{tokyo.seconds_at_risk(now + 3s)} s at risk")  // 0 s at risk
  Console.print("same disk: {osaka.image() == tokyo.image()}")  // same disk: true
}
```

| Call | What it does |
|-|-|
| `Journal(volume, options)` | Starts the main site. The options, which you can leave out, are described in core/journal.stet. |
| `Journal.starting_from(volume, contents, now, options)` | Starts it from a disk that's in use. Fails with `WrongSize` unless the contents are the disk's size. |
| `journal.write(first_block, data, now)` | Writes one or more whole blocks. The far side shows all of them or none. |
| `journal.next_frame(edit frame, now)` | Makes the next message for the mirror, or returns false. |
| `mirror.receive(frame)` | Takes a frame, and returns the answer to send back. |
| `journal.acknowledge(ack, now)` | Takes an answer, and frees what the mirror has received. |
| `journal.seconds_at_risk(now)` | The age of the oldest write that isn't known to be applied, rounded up. `exposure(now)` is the exact Duration. |
| `journal.is_caught_up()`, `journal.status()` | Whether every write is applied, how full the ring and the bitmap are, and whether the copy is lost or there's none yet. |
| `journal.image()`, `mirror.image()` | Borrows a site's whole disk. |
| `journal.writes`, `mirror.applied_writes` | The far disk is the main one as it was after `applied_writes` of its `writes`. At 0, it's the disk that the mirror began with. |
| `mirror.take_over(now, options)` | Uses the mirror up, and returns `:journal(it)`. If it has applied no writes, it comes back as `:refused(it)`. |
| `journal.step_down()` | Uses the journal up, and returns a mirror that still shows its disk. |

Neither site can be copied, since nothing could tell the two apart. To keep what a disk holds, write `copy mirror.image()`.

Each call takes one whole message, so on a stream, send its length first. Their format is in core/wire.stet and core/question.stet. Its checksum catches accidents but not forgery, so use a private link. It also always misses it if a block that ends in its own CRC-32C is swapped for another such block.

demo/main.stet plays a bank's day, with a busy spell, a cut link and a last silence. Build it with `stet build demo/main.stet -o tmp/demo`, and run `tmp/demo`.

## Starting from a disk that's in use
The disk that you give `Journal.starting_from` is the journal's first write, made at the time that you pass. So a new mirror shows all of it or none, and the exposure counts from then. The journal takes writes at once, and `status().has_no_copy_yet` is true until it knows that its mirror has applied that first write. The disk is sent from the bitmap, like a catch-up after an outage.

**This first copy leaves out each block that's empty, which means all zeros, when its turn comes.** The same goes for a journal that took over. Writes that follow the first copy are sent whatever they hold.

- **Blocks sent.** Over a clean link with no writes meanwhile, a new mirror is sent each block that's in use once, and at most one empty block, to end the copy. So 100,000 blocks with a tenth in use take 10 s at 1,000 blocks a second. A block that's written after its turn gets another. If that write emptied a block that the mirror has, the zeros are sent, or the copy would be wrong.
- **The mirror's memory.** It holds back the blocks that it's sent until it has them all, and keeps that room. So besides its disk it needs room for the blocks in use, which is a second disk only if they all are.
- **The status.** `status().bitmap_blocks` includes the empty blocks that haven't had their turn, so it can be far more than will be sent.

## An earthquake, a takeover and the return
```stet
import bank/farcopy { Journal, Mirror, Volume }

fn settle(edit journal: Journal, edit mirror: Mirror) {
  var frame = List<u8>()
  while journal.next_frame(edit frame, Clock.monotonic()) {
    answer = mirror.receive(frame) catch _ { continue }
    journal.acknowledge(answer, Clock.monotonic()) catch _ { continue }
  }
}

fn main() {
  volume = Volume { id: Random.below(Int.max_value()), block_size: 1, block_count: 4 }
  var tokyo = Journal.starting_from(volume, copy "ab--".bytes, Clock.monotonic())
  var osaka = Mirror(volume)
  settle(edit tokyo, edit osaka)

  // The earthquake cuts the link, and this write is stranded in Tokyo.
  tokyo.write(2, "c", Clock.monotonic())

  // Osaka takes over from the disk that it showed, and work goes on there.
  :journal(promoted) = osaka.take_over(Clock.monotonic()) else panic("Osaka had no copy")
  var osaka_main = promoted
  osaka_main.write(3, "d", Clock.monotonic())

  // Tokyo comes back, and steps down. Staff can read the stranded write until it has rejoined.
  var tokyo_far = tokyo.step_down()
  Console.print(tokyo_far.image().utf8_lossy())  // abc-

  // The same calls now carry the messages the other way. Only blocks 2 and 3 are sent.
  settle(edit osaka_main, edit tokyo_far)
  Console.print(tokyo_far.image().utf8_lossy())  // ab-d
}
```

1. **The takeover.** The new journal starts from the mirror's visible disk, as above. What was held back or early is dropped. Its first frames ask which blocks its mirror needs, and it belongs to the first one that answers. A new mirror needs them all, and is sent those in use. So if you set one up while Tokyo is away, Tokyo's answer would mean that the copy is lost.
2. **Stepping down.** The old site becomes a mirror with 0 applied writes. It refuses every frame with `wrong_journal`, apart from those of the journal that took over from its own mirror.
3. **The return.** It's sent only the blocks of writes that it didn't know to be applied, and those written since the takeover, or one block if there are none. Empty ones are left out as above, unless a write since the takeover emptied a block that the old site would keep. One call of `receive` then replaces its old disk with the new journal's, and the stranded writes are gone, so read them before you carry frames. From then on it's an ordinary mirror, and can take over in its turn.

Neither change of role copies the disk. A site that you keep in a field has to be moved out first, so hold it in a variant, as tests/roles.tests does. There are two limits:

- **Nothing stops both sites from taking writes until one steps down.** The old site's are then stranded.
- **While there's no copy yet, the whole disk is at risk, whatever the seconds say.** They only count from the start or the takeover.

## If a site restarts
Neither site saves anything, so a restarted one begins with a disk of zeros. A mirror belongs to the first journal whose frame it answers, and a journal to the first mirror whose answer it accepts.

- **A restarted journal** can't touch the copy. The mirror refuses its frames with `wrong_journal`, and it refuses the old journal's answers with the same error.
- **A restarted mirror** means that the copy is lost. Once a second mirror answers, `journal.status().is_copy_lost` is true for good, the journal is never caught up again, and its exposure is the age of the oldest write that it ever took. It still takes writes and makes frames.

**A journal learns of a restarted mirror only from an answer.** So one that has taken a write, and has caught up, makes a check when you ask for a frame a minute or more after its last one. That's a frame with no block, which you carry like any other. There are three limits:

- **Silence isn't noticed.** If checks are lost or refused, or the mirror is gone, the journal goes on saying that it has caught up, with 0 seconds at risk.
- **A restarted journal says that it has caught up until its first write,** though its disk is zeros and the far one may not be. It makes no check.
- **A journal can't tell which of two mirrors is the newer,** so a late answer from the old one also counts as a lost copy if the new one's came first.

**The remedy for either restart is a new pair with a new id** in its `Volume`. Start its journal from the disk that survived, with `Journal.starting_from(new_volume, copy survivor.image(), now)`, and keep any surviving copy until that has caught up. The same goes for two sites that have both stepped down, since neither can take over.

## As the link falls behind
1. **Groups.** Writes go in the ring. A group takes them for 100 ms, or until the link is ready for it. The mirror shows none of a group until it has all of it. When a group leaves in one frame, those behind it share that frame for as long as they all fit whole, and the mirror shows the last of their moments.
2. **Merging.** When the ring passes three quarters full, unsent neighbors are merged in pairs, keeping each block's last version. That repeats until the ring is half full or one unsent group is left.
3. **The bitmap.** If a write still doesn't fit, it and later ones only mark their blocks. Once the ring's groups have left, the marked blocks are read from the main disk and sent. The mirror holds them back until all that are still marked fit in the ring as one last group, and then applies them together.

**Leave a sixth to spare.** Once the link stops losing messages, a catch-up or a first copy ends under steady writes, if they come to at most five sixths of what the link carries, and a round trip's writes to at most five sixths of both the window and the ring. Count a round trip until you next ask for a frame. It also ends while half a ring of blocks keeps being rewritten, however fast.

## Speed and memory
Build bench/main.stet like the demo. With the arguments `2048 256 4096`, it makes random 4 KiB writes to a 2 GiB disk with a 256 MiB ring, and then a first copy. It times every call until the copy has caught up. These are from several runs on one core of a server, with both sites' work counted:

| Load | Time per write | The journal's longest call | The mirror's longest call | The same, without huge pages |
|-|-|-|-|-|
| The link keeps up | 2.5 µs | 1 ms | 1 ms | 3 ms |
| A slow link, with merging | 0.8 µs | 2 ms | 10 ms | 6 ms |
| A slow link, with the bitmap | 1.2 µs | 27 ms | 0.2 s | 1.7 s |
| A first copy of a full disk | | 19 ms | 0.4 s | 1.0 s |

**The longest pause is the call of `receive` that ends a first copy or a catch-up, and it can be longer than the timeout.** A user has measured 1.8 s for that first copy. The call copies every block that was held back into the far disk, so it grows in step with their total size, up to the whole disk, and a smaller ring doesn't shorten it. It's slowest where the far disk's memory has never been touched, and in a rejoin it also empties the blocks that the old site asked for. Allow a second for each GiB. If the timeout passes meanwhile, the journal just sends some frames again.

The rest of the time is also mostly spent copying blocks. A merge copies none, but the journal copies up to a ring of them in one call, for the last group of a catch-up.

A first copy has to read each empty block, and one call of `next_frame` passes over a whole stretch of them. On a 2 GiB disk that's all empty, that call took 71 ms. With a tenth of the disk in use, the frames came to 205 MiB, and the pair peaked at 429 MiB more than the main disk, since the mirror's empty blocks were never touched.

Frames may arrive in any order, so you can spread them over several routes. The mirror keeps an early frame, and shows and acknowledges nothing of it until all before it have arrived. But a frame that's lost stops the copy for `resend_after`, so each route should seldom lose one, or resend by itself as TCP does. These are five simulated minutes of 1,000 scattered writes a second, with the default options, over a link that takes a frame every millisecond and has a round trip of 20 ms:

| Link | Most seconds at risk |
|-|-|
| Clean | 1 |
| Delays each frame by up to 2 ms more, which reorders them | 1 |
| Takes 5 ms longer for every other frame, as two routes might | 1 |
| Loses 1% of frames | 2 |
| Loses 10% of frames | 6 |
| Loses every other frame, as when one of two routes dies | 29 |

**If the link never loses two frames in a row,** and answers the others within the timeout, something new is acknowledged in every four timeouts. You have to ask for a frame at least once in each. After a timeout the first unacknowledged frame goes twice in a row, and so does any that has been sent again before. Such a link may carry only a window of blocks in every one or two timeouts, and writes can outrun that. With one route dead, 10 writes a second had 2 s at risk and 500 had 4 s. At 2,000 the far disk stood still, and it took a ring of 32,768 blocks, with its larger window, to bring that to 6 s.

Besides its disk, a journal needs its ring and about 8 bytes for each block of the disk. A mirror needs 4 bytes for each block, and keeps room for the most that it has ever held back, which is at least a starting disk's blocks in use, and after a long outage can be a second disk. One that stepped down keeps a list of the blocks that it needed, at 8 bytes for each run of them. It also keeps early frames, with at most as many blocks as its journal's ring holds.

On a 2 GiB disk of 4 KiB blocks, taking over took under 1 ms and stepping down took 3 ms. The old site's list crosses the link a page at a time, each with its own round trip, and no page is longer than a full frame.

## What's proved
These hold for every disk, every option, and any calls in any order, with times in any order. The link may lose, repeat, delay and reorder messages. The rules that are about both sites are stated in core/proved.stet, for a real journal and a real mirror.

**For a pair.** A journal and its mirror are a pair as long as neither restarts or accepts a message from a third site. The journal may have begun with zeros, started from a disk or taken over. Each change of roles makes a new pair, whose first write is the disk that was taken over.

- **The distant copy is the main disk as it was after `applied_writes` writes, byte for byte,** or at 0 the disk that the mirror began with. So it never shows part of a write. It never goes back to an earlier moment either.
- **No call merges a group that's being sent, or changes its blocks.** The group stays until all of it is acknowledged, and a frame that's sent again has the same blocks at the same positions.
- **The exposure is never less than the age of a write that the mirror hasn't applied,** and the seconds are rounded up. A starting disk's age counts from the start or the takeover, however old its contents are.
- **An acknowledgment frees only blocks that the mirror has.** It leaves the unsent groups and the bitmap alone, and takes only applied writes out of the exposure.
- **No write is lost, once writes pause and the link works.** When the journal says that it has caught up, the disks are equal and the exposure is 0. Until then, if you keep asking for frames, it repeats its first unanswered message after each timeout, even while writes go on. Once they pause, each time that message and its answer arrive brings it nearer to catching up.
- Neither site refuses an undamaged message that the other made for this pair, and the copy is never reported lost.

**For starting from a disk, and changing roles:**

- **A site that has stepped down shows exactly its old disk, and then exactly the new journal's at some earlier moment.** So any of its writes that weren't applied before the takeover are lost. It accepts only a journal that took over from its own mirror.
- A takeover is refused exactly when no write has been applied, and then changes nothing. Otherwise the new journal starts from the disk that the mirror showed.
- A starting disk is refused exactly when it's the wrong size. The journal says that there's no copy yet exactly until its own mirror has acknowledged applying that disk.

**Even if sites restart, or other sites' messages are mixed in:**

- **The far disk is always its own journal's disk at some earlier moment,** or the disk that it began with. A mirror that has answered one journal refuses any other's frames, and a journal refuses an answer that was meant for another.
- **A journal frees only what its own mirror has.** Another mirror's answer changes nothing but to mark the copy as lost, for good. The journal then says so, is never caught up, and never reports less than the age of its oldest write.
- **An idle journal learns of a restarted mirror.** If it has taken a write and caught up, and you ask for a frame and then again a minute later, it makes one. Once that reaches the restarted mirror and the answer comes back, the copy is reported lost. A check never changes what a mirror shows or holds back.
- A frame that arrives early changes nothing that shows or is acknowledged. If it has blocks, there's room and it isn't meant for another mirror, it's kept, and taken as soon as all before it have arrived. No mirror keeps more early blocks than its journal's ring holds.
- A write is refused exactly when it isn't whole blocks inside the disk, and so never because of the ring or the link. Otherwise it changes just those blocks of the main disk. The ring never grows.
- A message that has lost its end, or has other bytes after it, is always refused, whatever its blocks hold.
- A write or a message that's refused changes nothing.
- Writing, sending, receiving, acknowledging and asking for the exposure always come to an end and never panic, whatever bytes they're given. No index, sum or conversion fails elsewhere in the package either. The two exceptions are last in the list below.

### Where the proofs stop
- **They assume that the link never turns a message into another valid one, or forges one.** CRC-32C makes that unlikely by accident, at about one in four billion randomly damaged messages, but can't rule it out. "Using it" gives a kind of damage that it always misses.
- **They don't say how soon the copy catches up.** That's only tested. It can stand still for as long as writes leave less than a sixth to spare, or the link keeps losing frames in a row, or answers. The exposure then keeps growing.
- **Until a restarted mirror's answer arrives, the exposure and "caught up" are about the old mirror,** whose copy is gone.
- They assume that no two sites draw the same id. Each has 63 random bits.
- They have the takeover and the stepping down happen at one moment. Doing one long before the other is only tested.
- They take the times that you pass as true.
- Memory can run out, and the counts of writes and of blocks panic past 2^56.

## What's only tested
- The exposure is no more than it has to be: just the age of the oldest write that isn't acknowledged, or of all if the copy is lost.
- A restarted site draws a new id, and a refusal has the right error.
- A first copy with no writes meanwhile carries each block in use once. Any first copy carries an empty one only to replace something or to end the copy. It's proved that leaving out empty blocks never makes the copy wrong.
- Rejoining sends only the blocks that may differ, and no answer is longer than a full frame.
- A site can't be used after it has changed roles. The compiler refuses that, and test/no_copies.sh checks that it does.
- A journal's own mirror always has room for an early frame, and the copy keeps up over two routes.
- When groups begin, are merged and share a frame, and that the bitmap is used only when merging can't make room.
- The window, the size of frames, and that nothing is sent again before the timeout.
- Something new is acknowledged in every four timeouts, if the link never loses two frames in a row.
- A catch-up or a first copy ends under steady writes with a sixth to spare, and even while half a ring of blocks keeps being rewritten.
- A check has no block, and is made only when it's due.
- A flipped bit is noticed, and the bytes of a message are as core/wire.stet and core/question.stet describe them.

core/journal.tests checks the first of those, the use of the bitmap, the early frames and the first five rules of NOTES.md in generated runs over a hostile link, against a list of every state that the main disk has been in. The runs use seven disks, of 1 to 131 blocks of 1 to 512 bytes, with writes of up to the whole disk, and times that jump back and ahead. tests/strangers.tests checks rules 6 and 7 in generated runs of three journals and three mirrors with one `Volume`. tests/roles.tests checks the disks, the exposure, the refusals, when checks are made, the blocks that a rejoin sends and the empty ones that a first copy sends, in generated runs of three sites that change roles and restart. tests/empty_blocks.tests checks rule 10 on generated disks. tests/steady_loss.tests and tests/catching_up.tests check rules 11 and 12 with generated options and links, and tests/sharing.tests checks shared frames with generated groups. test/large_rejoin.stet rejoins a disk of 256 MiB, and one of four million blocks, and test/large_first_copy.stet copies two large disks that are mostly empty. That a change of role copies no disk was measured by hand. The rest have examples, and the ring is also compared with a plain list.
