# Notes

## Open questions
None.

## Rules that must always hold
For a pair that never restarts:

1. The distant copy is usable: it equals the main disk at some earlier moment, byte for byte, whatever the link loses, repeats, reorders or damages.
2. A group that's already being sent is never merged. What it holds doesn't change.
3. The reported exposure never understates the age of the oldest write that the far side hasn't applied.
4. No write is lost. Once writes pause and the link works, the distant copy equals the main disk.
5. A slow or dead link never makes the main disk refuse a write, and never makes the ring grow.

Whichever sites restart, and in whatever order messages arrive:

6. The far disk is its own journal's disk at some earlier moment.
7. A journal frees only what its own mirror has. Once it has heard from another, it never reports less than the age of its oldest write.

## Other rules
- The main disk never slows down for the link. While writes outrun it, over more blocks than half the ring holds, the copy may stay at its last consistent moment, and the exposure keeps growing.
- Neither site saves anything across a restart. A site draws a random id when it starts, and otherwise uses nothing outside itself.
- Reordering mustn't hold the copy up. Frequent loss may.
- The link is private, so the checksum need only catch accidents.
- Both disks start as zeros. Existing data gets to the mirror by being written through the journal.
- A write of no bytes changes nothing, and isn't counted.
- A block's size, and the number of blocks in a disk or a ring, are each below 2^31.
- The exposure goes by acknowledgments, so it includes their trip back. It's never negative, and the oldest time counts even if times were passed out of order.
- Sending pauses while a quarter of the ring is unacknowledged, and starts over from the first unacknowledged block after a second with no progress. Both are options.
- If `next_frame` is passed a time from before the wait for an acknowledgment began, the wait begins again at that time.
- While the ring is over half full and has just one unsent group, that group takes every write, however old it is.
- A catch-up from the bitmap always ends once the marked blocks fit in half of the ring, even if they keep being rewritten.
- The mirror keeps a frame that's early, once, and shows and acknowledges nothing of it until all before it have arrived. The call that fills a gap takes every kept frame that then follows. A lost frame waits for the timeout.
- No mirror keeps more early blocks than its journal's ring holds. A frame that would pass that is dropped.
- The mirror answers a frame even if it's repeated, early or dropped.
- A mirror belongs to the first journal whose frame it answers. It refuses any other journal's frames, and a journal refuses an answer that was meant for another, both with `wrong_journal`. Damage and another volume are reported first.
- A journal belongs to the first mirror whose answer it accepts, even one that frees nothing. Any other mirror's answer frees nothing, and means that the copy is lost for good. The journal is then never caught up, and its exposure is the age of the oldest write that it ever took. Otherwise it goes on as before.
- A message for another volume is refused, and so is an acknowledgment of blocks that were never sent. A refused message ties no site to another.
