# Notes

## Rules that must always hold
For a pair that never restarts:

1. The distant copy is usable: it equals the main disk at some earlier moment, byte for byte, whatever the link loses, repeats, reorders or damages.
2. A group that's already being sent is never merged. What it holds doesn't change.
3. The reported exposure never understates the age of the oldest write that the far side hasn't applied.
4. No write is lost. Once writes pause and the link works, the distant copy equals the main disk.
5. A slow or dead link never makes the main disk refuse a write, and never makes the ring grow.

Whichever sites restart, and in whatever order messages arrive:

6. The far disk is its own journal's disk at some earlier moment.
7. A journal frees only what its own mirror has. Once it has heard from another, it never reports less than the age of its oldest write.

However often the sites change roles:

8. A site that has stepped down shows exactly its old disk, or exactly the new journal's at some earlier moment, and never a mixture. Once the new journal has caught up, the disks are equal.
9. Apart from that old disk, rules 1 to 7 hold for a journal that started from a disk or took over, and for a mirror that stepped down.

Over a clean link, with no writes meanwhile:

10. A new mirror's first copy carries each block that's in use once, and one empty block at most. A block is empty if all of its bytes are zero.

Over a link that works, for a journal that's asked for a frame at least once in each timeout:

11. Losing one of two alternating routes never stops the acknowledgments. If the link never loses two frames in a row, and answers the others within the timeout, something new is acknowledged in every four timeouts. Nothing is sent again before a timeout, so heavy writes can still leave the far disk standing still.
12. A pair with a sixth to spare catches up while writes go on. Once the link stops losing messages, a catch-up or a first copy ends under steady writes, if they come to at most five sixths of what the link carries, and a round trip's writes to at most five sixths of both the window and the ring.

## Other rules
- The main disk never slows down for the link. While writes outrun it, over more blocks than half the ring holds, the copy may stay at its last consistent moment, and the exposure keeps growing.
- Neither site saves anything across a restart. A site draws a random id when it starts or steps down, and otherwise uses nothing outside itself.
- Reordering mustn't hold the copy up. Frequent loss may.
- The link is private, so the checksum need only catch accidents.
- A new mirror's disk is zeros. So is a new journal's, unless it's given contents, which have to be exactly the disk's size.
- A starting disk is the journal's first write, made at the time that's given. It's one even if all of it is empty. Later writes join it in the bitmap, so the mirror's first moment may be a later one.
- That first copy leaves out each block that's empty when its turn comes, also in a rejoin. But rules 1 and 8 outrank that, so an empty block is sent if the mirror would otherwise show something else there. That happens only if a write empties a block that the mirror was already sent, or one that the old site has and didn't ask for.
- If all that's left of a first copy is to be left out, the last of those blocks is sent, to end it. One call of `next_frame` passes over any number of empty blocks.
- The status's count of blocks in the bitmap includes empty ones that haven't had their turn.
- Writes after the first copy's last group has begun to leave are sent whatever they hold, and so are all those of a journal with no starting disk.
- Such a journal says that there's no copy yet until its own mirror has acknowledged that first write, whether or not the copy is also lost.
- A write of no bytes changes nothing, and isn't counted.
- A block's size, and the number of blocks in a disk or a ring, are each below 2^31.
- The exposure goes by acknowledgments, so it includes their trip back. It's never negative, and the oldest time counts even if times were passed out of order.
- Sending pauses while a quarter of the ring is unacknowledged, and starts over from the first unacknowledged block after a second with no progress. Both are options.
- A frame that's sent again goes twice in a row if it's the first unacknowledged one, or has been sent again before. If it was also the last frame to be sent, that counts as the first of the two.
- If `next_frame` is passed a time from before the wait for an acknowledgment began, the wait begins again at that time.
- When an unsent group leaves, those behind it share its frame, in order, for as long as they all fit whole. A group that needs several frames shares none. Those that share become one group in the status, keep all their blocks, and show as the last of their moments. Nothing waits for a frame to fill.
- While the ring is over half full and has just one unsent group, that group takes every write, however old it is.
- A catch-up from the bitmap always ends once the marked blocks fit in half of the ring, even if they keep being rewritten. It uses the whole ring, but lets half of that empty if writes are outrunning it and the marked blocks would then have a chance to fit.
- A round trip lasts until the journal is next asked for a frame after the answer.
- The mirror keeps a frame that's early, once, and shows and acknowledges nothing of it until all before it have arrived. The call that fills a gap takes every kept frame that then follows. A lost frame waits for the timeout.
- No mirror keeps more early blocks than its journal's ring holds. A frame that would pass that is dropped.
- The mirror answers a frame even if it's repeated, early or dropped.
- A new mirror belongs to the first journal whose frame it answers. It refuses any other journal's frames, and a journal refuses an answer that was meant for another, both with `wrong_journal`. Damage and another volume are reported first.
- A journal belongs to the first mirror whose answer it accepts, even one that frees nothing. Any other mirror's answer frees nothing, and means that the copy is lost for good. The journal is then never caught up, and its exposure is the age of the oldest write that it ever took. Otherwise it goes on as before.
- A journal that has taken a write, and has caught up, makes a check when it's asked for a frame a minute or more after its last one. Asking with a time from before that minute began starts the minute again. So one whose copy is lost makes none.
- A check is a frame with no block, and is answered or refused like any other. Another mirror's answer means that the copy is lost. Its own mirror's answer, or none, changes nothing, and a lost check waits for the next minute.
- A message for another volume is refused, and so is an acknowledgment of blocks that were never sent. A refused message ties no site to another.
- A mirror with applied writes can take over. It becomes a journal whose starting disk is the one that it showed, and drops what was held back or early. One with none is refused, and carries on.
- A journal that took over first asks its mirror which blocks it needs, and sends none until it has heard them all. No answer is longer than a full frame, and a lost question or answer waits for the timeout.
- Only that journal's own mirror takes its blocks. Any other answers them, and goes on showing what it did.
- A journal can step down at any moment. It becomes a mirror with 0 applied writes, which shows its old disk until one call replaces that with the new journal's.
- That mirror accepts only the journal that took over from its own mirror, even if the copy was lost. If it had accepted no answer, it belongs to the first journal that it answers of those that took over from a mirror of its. Any other's frames get `wrong_journal`.
- Rejoining sends only the blocks of writes that the old journal didn't know to be applied, and those written since the takeover. If there are none, it sends block 0. Any block that the old site asked for and wasn't sent becomes empty, in the call that replaces its disk.
- Neither taking over nor stepping down copies the disk.
