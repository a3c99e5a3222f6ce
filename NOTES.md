# Notes

## Open questions
- **Should the main disk slow down when the link can't keep up?** SPEC.md doesn't say, and here it never does. So while writes outrun the link, over more blocks than half the ring holds, the distant copy may stay at its last consistent moment, and the exposure then keeps growing. The alternatives are to slow the writes, or to keep old versions of blocks during a catch-up, which can take a second disk.
- **Does either site have to survive a restart?** SPEC.md speaks of simulated writes, so both disks and the ring are in memory, and nothing is saved. If either site is lost, start a new pair with a new id, and write the disk through it again. A site that starts afresh under its old id isn't reliably noticed, and breaks the rules below. A new journal can mix its blocks into the surviving copy, and then say that it has caught up. A new mirror stays empty, and the exposure leaves out all that the old one had. The alternative is for each site to draw a random number when it starts, and to refuse a partner whose number has changed.
- **Does it have to keep up over a link that often loses or reorders frames?** SPEC.md doesn't say. Here the mirror drops a frame that's early, so each loss or overtaking stops the copy for a timeout. The rules still hold, but a fast link can then fall behind without limit (README.md has figures). The alternative is for the mirror to keep early frames, and say which it lacks.
- **Does it have to withstand more than random damage?** Messages have a CRC-32C and no key. That doesn't notice a forgery. Nor does it notice if a block that ends in its own CRC-32C is swapped for another such block. The alternative is a keyed checksum.

## Rules that must always hold
1. The distant copy is usable: it equals the main disk at some earlier moment, byte for byte, whatever the link loses, repeats, reorders or damages.
2. A group that's already being sent is never merged. What it holds doesn't change.
3. The reported exposure never understates the age of the oldest write that the far side hasn't applied.
4. No write is lost. Once writes pause and the link works, the distant copy equals the main disk.
5. A slow or dead link never makes the main disk refuse a write, and never makes the ring grow.

## Other rules
- Both disks start as zeros. Existing data gets to the mirror by being written through the journal.
- A write of no bytes changes nothing, and isn't counted.
- A block's size, and the number of blocks in a disk or a ring, are each below 2^31.
- The exposure goes by acknowledgments, so it includes their trip back. It's never negative, and the oldest time counts even if times were passed out of order.
- Sending pauses while a quarter of the ring is unacknowledged, and starts over from the first unacknowledged block after a second with no progress. Both are options.
- If `next_frame` is passed a time from before the wait for an acknowledgment began, the wait begins again at that time.
- While the ring is over half full and has just one unsent group, that group takes every write, however old it is.
- A catch-up from the bitmap always ends once the marked blocks fit in half of the ring, even if they keep being rewritten.
- The mirror keeps a frame that's early, once, and shows and acknowledges nothing of it until all before it have arrived. The call that fills a gap takes every kept frame that then follows. A lost frame waits for the timeout.
- No mirror keeps more early blocks than its journal's ring holds. A frame that would pass that is dropped.
- The mirror answers a frame even if it's repeated, early or dropped.
- A mirror belongs to the first journal whose frame it answers. It refuses any other journal's frames, and a journal refuses an answer that was meant for another, both with `wrong_journal`. Damage and another volume are reported first.
- A journal belongs to the first mirror whose answer it accepts, even one that frees nothing. Any other mirror's answer frees nothing, and means that the copy is lost for good. The journal is then never caught up, and its exposure is the age of the oldest write that it ever took. Otherwise it goes on as before.
- A message for another volume is refused, and so is an acknowledgment of blocks that were never sent.
