# Notes

## Rules that must always hold
They hold however a journal or a mirror began, and however often the sites change roles.

1. The distant copy is usable. It equals its own journal's disk at some earlier moment, byte for byte, whichever sites restart, and whatever the link loses, repeats, reorders or damages. Until it has applied a write it's exactly the disk that it began with, so a site that has stepped down never shows a mixture.

For a pair that never restarts:

2. A group that's already being sent is never merged. What it holds doesn't change.
3. The reported exposure never understates the age of the oldest write that the far side hasn't applied.
4. No write is lost. Once writes pause and the link works, the journal catches up, and the two disks are then equal.
5. A slow or dead link never makes the main disk refuse a write, and never makes the ring grow.

Whichever sites restart, and in whatever order messages arrive:

6. A journal frees only what its own mirror has. Once it has heard from another, it never reports less than the age of its oldest write.

Over a clean link, with no writes meanwhile:

7. A new mirror's first copy carries each block that's in use once, and one empty block at most.

Over a link that works, for a journal that's asked for a frame at least once in each timeout:

8. Losing one of two alternating routes never stops the acknowledgments. If the link never loses two frames in a row, and answers the others within the timeout, something new is acknowledged in every four timeouts. Nothing is sent again before a timeout, so heavy writes can still leave the far disk standing still.
9. A pair with a sixth to spare catches up while writes go on. Once the link stops losing messages, a catch-up or a first copy ends under steady writes, if they come to at most five sixths of what the link carries, and a round trip's writes to at most five sixths of both the window and the ring.

## Other rules
### Writes and groups
- A write of no bytes changes nothing, and isn't counted.
- The exposure is never negative, and the oldest time counts even if times were passed out of order.
- Merging joins groups in pairs, and repeats until the ring is half full or one unsent group is left. While the ring is over half full, that one group takes every write, however old it is.
- When an unsent group leaves, those behind it share its frame, in order, for as long as they all fit whole. A group that needs several frames shares none. Those that share become one group in the status, keep all their blocks, and show as the last of their moments. Nothing waits for a frame to fill.
- Once a write has gone to the bitmap, later ones do too, until the marked blocks all fit in the ring as one last group. They follow the ring's groups, and the mirror shows none of them before that last one.
- A catch-up always ends once the marked blocks fit in half of the ring, even if they keep being rewritten. It uses the whole ring, but lets half of that empty if writes are outrunning it and the marked blocks would then have a chance to fit.

### The first copy
- A starting disk is a write even if all of it is empty. It's sent from the bitmap, where later writes join it, so the mirror's first moment may be a later one. The status counts its empty blocks until their turn.
- A block is left out if it's empty when its turn comes, also in a rejoin. But rule 1 outranks that, so it's sent if a write emptied a block that the mirror was already sent, or one that the old site has and didn't ask for. Writes after the copy's last group has begun to leave are sent whatever they hold.
- If all that's left is to be left out, the last of those blocks is sent to end the copy, or block 0 if a rejoin needs none. One call of `next_frame` passes over any number of empty blocks.
- Whether there's a copy yet doesn't depend on whether the copy is also lost.

### Frames and answers
- A frame that's sent again goes twice in a row if it's the first unacknowledged one, or has been sent again before. If it was also the last frame to be sent, that counts as the first of the two.
- If `next_frame` is passed a time from before the wait for an answer or the quiet minute began, that begins again at that time.
- The mirror answers a frame even if it's repeated, early or dropped. It keeps an early one once, if there's room, and acknowledges nothing of it until all before it have arrived. The call that fills a gap takes every kept frame that then follows.
- A check is answered or refused like any other frame. Its own mirror's answer, or none, changes nothing, and a lost check waits for the next minute.
- A journal whose copy is lost still takes writes and sends them, but makes no check.
- A message for another volume is refused, and so is an acknowledgment of blocks that were never sent. An answer that was meant for another journal gets `wrong_journal`, but damage and another volume are reported first.
- Any answer that a journal accepts ties it to that mirror, even one that frees nothing.

### Changing roles
- A takeover drops what was held back or early. A journal can step down at any moment, and then has 0 applied writes. Neither copies the disk.
- A journal that took over first asks its mirror which blocks it needs, and sends none until it has heard them all. No answer is longer than a full frame, and a lost question or answer waits for the timeout. Only its own mirror takes its blocks. Any other answers them, and goes on showing what it did.
- An old site waits for the journal that took over from its own mirror, even if the copy was lost. If it had accepted no answer, it belongs to the first journal that it answers of those that took over from a mirror of its. Any other's frames get `wrong_journal`.
- A rejoin sends only the blocks of writes that the old journal didn't know to be applied, and those written since the takeover. Any block that the old site asked for and wasn't sent becomes empty, in the call that replaces its disk.
