# farcopy
A circular journal that ships a simulated disk's writes to a faraway copy, which is usable whenever the main site goes silent. It also reports how many seconds of work are at risk.

A `Journal` is the main site and a `Mirror` is the far one. Neither does any input or output, or reads a clock: you carry their messages over any link, and pass the time. The link may lose, repeat, reorder or damage messages, though the copy falls behind if it often loses or damages them.

## Using it
Add the package with `stet add path/to/this/folder bank/farcopy`. A site draws a random id when it starts, so write `may use Random` below the package's entry in package.stet.

```stet
import bank/farcopy { Journal, Mirror, Volume }

fn main() {
  // Both sites need the same Volume, and each new pair needs a new id.
  volume = Volume { id: Random.below(Int.max_value()), block_size: 4096, block_count: 1024 }
  var tokyo = Journal(volume), osaka = Mirror(volume)

  now = Clock.monotonic()
  tokyo.write(7, List.filled(4096, u8(1)), now)
  Console.print("{tokyo.seconds_at_risk(now + 2.5s)} s at risk")  // 3 s at risk

  // Ask for a frame whenever the link can take one. Keep asking, since that's also how a lost
  // frame gets sent again.
  var frame = List<u8>()
  while tokyo.next_frame(edit frame, now + 3s) {
    ack = osaka.receive(frame) catch _ { continue }  // A bad message is as good as a lost one.
    tokyo.acknowledge(ack, now + 3s) catch _ { continue }
  }

  Console.print("{tokyo.seconds_at_risk(now + 3s)} s at risk")  // 0 s at risk
  Console.print("same disk: {osaka.image() == tokyo.image()}")  // same disk: true
}
```

| Call | What it does |
|-|-|
| `Journal(volume, options)` | Starts the main site. The options, which you can leave out, are described in core/journal.stet. |
| `journal.write(first_block, data, now)` | Writes one or more whole blocks. The far side shows all of them or none. |
| `journal.next_frame(edit frame, now)` | Makes the next message for the mirror, or returns false. |
| `mirror.receive(frame)` | Takes a frame, and returns the acknowledgment to send back. |
| `journal.acknowledge(ack, now)` | Frees what the mirror has received. |
| `journal.seconds_at_risk(now)` | The age of the oldest write that isn't known to be applied, rounded up. `exposure(now)` is the exact Duration. |
| `journal.is_caught_up()`, `journal.status()` | Whether every write is applied, how full the ring and the bitmap are, and whether the copy is lost. |
| `journal.image()`, `mirror.image()` | Borrows a site's whole disk. |
| `journal.writes`, `mirror.applied_writes` | The far disk is the main one as it was after `applied_writes` of its `writes`. |

Neither site can be copied, since nothing could tell the two apart. To keep what a disk holds, write `copy mirror.image()`.

Each call takes one whole message, so on a stream, send its length first. Their format is in core/wire.stet. Its checksum catches accidents but not forgery, so use a private link. It also always misses it if a block that ends in its own CRC-32C is swapped for another such block.

demo/main.stet plays a bank's day, with a busy spell, a cut link and a last silence. Build it with `stet build demo/main.stet -o tmp/demo`, and run `tmp/demo`.

## If a site restarts
Neither site saves anything, so a restarted one begins with a disk of zeros. A mirror belongs to the first journal whose frame it answers, and a journal to the first mirror whose answer it accepts.

- **A restarted journal** can't touch the copy. The mirror refuses its frames with `wrong_journal`, and it refuses the old journal's answers with the same error.
- **A restarted mirror** means that the copy is lost. Once a second mirror answers, `journal.status().is_copy_lost` is true for good, the journal is never caught up again, and its exposure is the age of the oldest write that it ever took. It still takes writes and makes frames.

**A journal learns of a restarted mirror only from an answer.** So an idle one goes on saying that it has caught up until its next write is answered. It can't tell which of two mirrors is the newer, so a late answer from the old one also counts as a lost copy if the new one's came first.

**The remedy for either restart is a new pair with a new id** in its `Volume`. Write the disk through the new journal again, and keep any surviving copy until that has caught up.

## As the link falls behind
1. **Groups.** Writes go in the ring. A group takes them for 100 ms, or until the link is ready for it. The mirror shows none of a group until it has all of it.
2. **Merging.** When the ring passes three quarters full, unsent neighbors are merged in pairs, keeping each block's last version. That repeats until the ring is half full or one unsent group is left.
3. **The bitmap.** If a write still doesn't fit, it and later ones only mark their blocks. Once the ring's groups have left, the marked blocks are read from the main disk and sent. The mirror holds them back until all that are still marked fit in the ring as one last group, and then applies them together.

## Speed and memory
Build bench/main.stet like the demo. With the arguments `2048 256 4096`, it makes random 4 KiB writes to a 2 GiB disk with a 256 MiB ring. On one core of a server, with both sites' work counted:

| Load | Time per write | Longest pause |
|-|-|-|
| The link keeps up | 3.3 µs | 1 ms |
| A slow link, with merging | 1.7 µs | 7 ms |
| A slow link, with the bitmap | 1.2 µs | 38 ms |

Most of that time is spent copying blocks. A merge copies none, but the last group of a catch-up copies up to a ring of them in one call.

Frames may arrive in any order, so you can spread them over several routes. The mirror keeps an early frame, and shows and acknowledges nothing of it until all before it have arrived. But a frame that's lost stops the copy for `resend_after`, so each route should seldom lose one, or resend by itself as TCP does. These are five simulated minutes of 1,000 scattered writes a second, with the default options, over a link that takes a frame every millisecond and has a round trip of 20 ms:

| Link | Most seconds at risk |
|-|-|
| Clean | 1 |
| Delays each frame by up to 2 ms more, which reorders them | 1 |
| Takes 5 ms longer for every other frame, as two routes might | 1 |
| Loses 1% of frames | 4 |
| Loses 10% of frames | 11 |

Besides its disk, a journal needs its ring and about 8 bytes for each block of the disk. A mirror needs 4 bytes for each block, and keeps room for the most that it has ever held back, which after a long outage can be a second disk. It also keeps early frames, with at most as many blocks as its journal's ring holds.

## What's proved
These hold for every disk, every option, and any calls in any order, with times in any order. core/proved.stet joins a real journal to a real mirror by a link that may lose, repeat, delay and reorder their messages, and mix in those of any other sites. It states the rules that are about both.

For a pair that never restarts:

- **The distant copy is the main disk as it was after `applied_writes` writes, byte for byte.** So it never shows part of a write. It never goes back to an earlier moment either.
- **No call merges a group that's being sent, or changes its blocks.** The group stays until all of it is acknowledged, and a frame that's sent again has the same blocks at the same positions.
- **The exposure is never less than the age of a write that the mirror hasn't applied,** and the seconds are rounded up.
- **An acknowledgment frees only blocks that the mirror has.** It leaves the unsent groups and the bitmap alone, and takes only applied writes out of the exposure.
- **No write is lost.** When the journal says that it has caught up, the disks are equal and the exposure is 0. Until then, if you keep asking for frames, the first unacknowledged block is sent again after the timeout that you chose, and more writes don't put that off. If writes pause, fewer blocks are left once that frame and its answer arrive.
- A message that the other site made is never refused, and the copy is never reported lost.

Whichever sites restart:

- **The far disk is always its own journal's disk at some earlier moment.** Each site refuses a message from or for another journal.
- **A journal frees only what its own mirror has.** Another mirror's answer changes nothing but to mark the copy as lost, for good. The journal then says so, is never caught up, and never reports less than the age of its oldest write.
- An early frame changes nothing that shows or is acknowledged. If there's room, it's kept until its turn, and the call that fills a gap takes every kept frame that then follows. No mirror keeps more early blocks than its journal's ring holds.
- A write is refused exactly when it isn't whole blocks inside the disk, and so never because of the ring or the link. Otherwise it changes just those blocks of the main disk. The ring never gets more room for blocks than you gave it.
- A message that has lost its end, or has other bytes after it, is always refused, whatever its blocks hold.
- A write or a message that's refused changes nothing.
- Writing, sending, receiving, acknowledging and asking for the exposure always come to an end, and never panic, whatever bytes they're given, apart from the counts below. No index, sum or conversion fails elsewhere in the package either.

### Where the proofs stop
- **They assume that the link never turns a message into another valid one, or forges one.** CRC-32C makes that unlikely by accident, at about one in four billion randomly damaged messages, but can't rule it out. "Using it" gives a kind of damage that it always misses.
- They assume that no two sites draw the same id. Each has 63 random bits.
- Until a restarted mirror's answer arrives, the exposure is about the old mirror, whose copy is gone.
- They take the times that you pass as true.
- Memory can run out. The counts of writes and of blocks are checked at run time, and panic past 2^56.

## What's only tested
- The exposure is no more than it has to be: just the age of the oldest write that isn't acknowledged, or of all if the copy is lost.
- A restarted site draws a new id, and a refusal has the right error.
- A journal's own mirror always has room for an early frame, and the copy keeps up over two routes.
- When groups begin and are merged, and that the bitmap is used only when merging can't make room.
- The window, the size of frames, and that nothing is sent again before the timeout.
- A catch-up from the bitmap ends even while half a ring of blocks keeps being rewritten.
- A flipped bit is noticed, and the bytes of a message are as core/wire.stet describes them.

core/journal.tests checks the first of those, the use of the bitmap, the early frames and the first five rules of NOTES.md in generated runs over a hostile link, against a list of every state that the main disk has been in. The runs use seven disks, of 1 to 131 blocks of 1 to 512 bytes, with writes of up to the whole disk, and times that jump back and ahead. tests/strangers.tests checks the other two rules in generated runs of three journals and three mirrors with one `Volume`. The rest have examples, and the ring is also compared with a plain list.
