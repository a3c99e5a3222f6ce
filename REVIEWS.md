# Reviews

## 2027-01-07, of commit 88da156
**No bug found.**

### What I tried
All of it was from a separate program that adds the package, in an optimized build.

- README.md's two examples, the demo, the benchmark, and the table of links, with up to 15 ms of jitter in place of its two routes. They give about what it says.
- 40,000 random runs of eight changes of role each, against a list of every state of the main disk. They had 1 to 257 blocks of 1 to 520 bytes, up to all of them empty, rings from 1 block, and each option at its extremes. The link lost, repeated, reordered and damaged messages, kept those from earlier roles, and fed each site its own. There was no mixture, understated exposure or stall, and a quiet first copy had one spare block at most.
- The first and last possible times, block numbers at the ends of Int, and a disk written with its own contents.
- A first copy of 4.2 GiB, and a first copy and a rejoin of 80 million blocks, every other one in use. The time grows with the size, and no faster.
- A day's outage, and ten minutes of writes that outrun the link, over sets of blocks on both sides of half the ring.

### Gaps for the owner to decide
I saw each of these. None breaks a stated rule, but each could hurt a user. The worst are first.

1. **An idle journal says that all is safe when there's no copy.** Write "ab", settle, and restart the mirror. A day later the far disk is zeros, `next_frame` has nothing to send, and the journal says caught up, with 0 s at risk. It learns only when its next write is answered. It says the same after its mirror has taken over and changed those blocks, and it calls the new journal's question `malformed`. Should an idle journal check on its mirror?
2. **A link that loses every 16th frame stops the copy for good.** With the default options and a disk of 524,288 blocks, make 10,000 scattered one-block writes in 2 ms, and then no more. Offer a frame each millisecond, with a round trip of 20 ms. After an hour, 0 writes are applied, and the exposure rightly says 3,600 s. Every 2nd, 4th or 8th does the same, but with every 17th it catches up in 9 s. NOTES.md lets frequent loss hold the copy up, but README.md only says that it "falls behind", and gives 11 s for a loss of 10%. Is that acceptable at 6%?
3. **Writes that outrun the link freeze the copy.** Make 1,000 writes a second over 20,000 blocks, with a link that carries 640 blocks a second. After ten minutes the copy is 590 s old, and a journal that started from a disk still has no copy at all. The exposure is right. Should the main site ever slow down?
4. **One kind of damage is applied as good data.** Write a block that's "pay 0100" and its CRC-32C. In the frame, replace it with "pay 9999" and its CRC-32C. The mirror shows "pay 9999", and the journal has caught up. README.md says so, but some databases and file systems do end their blocks that way. Is another checksum wanted?
5. **One answer from the old site spoils a good pair for good.** Osaka takes over and settles with a new mirror. Tokyo steps down, and answers one of Osaka's frames. The new mirror equals the main disk, yet the copy is reported lost, and only a new pair and a whole first copy clear that.
6. **A rejoin erases stranded writes with no warning.** Tokyo shows "abc.", of which "c" never left. Settling with Osaka makes it "Xb..". No call says which blocks were stranded, so staff must copy the disk first and compare.
7. **The longest pause is 1.5 s, where README.md's table has 38 ms.** That's the load "with the bitmap", on the same 2 GiB disk. The benchmark stops timing rounds when the writes stop, and the `receive` that ends the catch-up comes later. The one that ends a first copy of 4.2 GiB took 3.6 s. Both are longer than the default `resend_after`.
8. **Asking for the exposure is slow with a very large ring.** A simulated day's outage, with ten writes a second and a ring of 1,048,576 blocks, takes 0.5 s. Asking for the exposure and the status once in each simulated second makes that 30 s. With 65,536 blocks it's 0.2 s.

## 2027-01-07, a second review, of commit ae3272b
**One bug found.**

### The bug: one lost frame stops the copy for as long as writes go on, though the link can carry them
**Input.**
- The disk has 262,144 blocks of 4,096 bytes, and starts from zeros. The link has a round trip of 200 ms, and takes every frame that it's offered.
- Each simulated millisecond, make 12 one-block writes at random places, deliver the frames and answers that are due, and call `next_frame` until it returns false.
- A round trip's writes come to 2,400 blocks, and core/journal.stet says that the window "should cover the link's round trip". So use `Options { window_blocks: 3000 }`, which leaves the ring at 4,096.
- Lose the one frame that's sent at 10 s, and nothing else.

**The right answer.** The copy falls behind for the timeout, and then catches up. The writes don't outrun the link or the window: if that frame isn't lost, the same run has 1 s at risk for all ten minutes. NOTES.md lets the copy stand still for frequent loss, or for writes that outrun the link, and this is neither. It also has sending pause at the window, which is never reached again.

**What it did.** The mirror applied its last write at 11.5 s. At ten minutes it had 124,098 of 7,200,000 writes, with 590 s at risk, and an hour's run with 8-byte blocks ended with the same 124,098. From 15 s on, `next_frame` kept returning false with at most 2,048 blocks unacknowledged, an idle link and half of the ring free. The exposure is right, and the copy catches up if the writes stop.

- With the same options and writes, and **no loss at all**, a journal from `starting_from` a full disk has no copy after ten minutes.
- A window of 100,000 does the same, as do other seeds and 11 writes a millisecond. With 10, or with a ring of 8,192, it recovers. I didn't see it with the default window.
- A smaller case, for a test: 10,000 blocks of 8 bytes, a ring of 64, a window of 48, a round trip of 20 ms and 2 writes a millisecond. It stops at 20,064 writes.

### What else I tried
All of it was from a separate program that adds the package, in an optimized build. I looked where the first review hadn't, and didn't check README.md's "What's proved" again.

- Whether a pair that kept up recovers from a cut, over links of 30 to a million blocks a second, with round trips of 20 ms to 3 s, and writes at up to 98% of what the link or the window allows.
- The limits: 2^31 - 1 blocks of one byte, and one block of 2^31 - 1 bytes. Each went through a write to the last block, a takeover, a rejoin, a second takeover and a first copy, and the disks were equal.
- One pair's 60,000 frames, carried as the contents of another pair's disk.
- The gaps that README.md names and the first review didn't list: a restarted journal, a late answer from a replaced mirror, stepping down by mistake, wrong times, and a rejoin's pages.

### More gaps for the owner to decide
I saw each of these. None breaks a stated rule. The worst are first.

1. **A restarted journal says that all is safe over a disk of zeros.** Write "ab", settle, and restart the journal. An hour later it's caught up, with 0 s at risk, though its disk is "...." and the far one is "ab..". It sends nothing, so nothing is refused until its first write.
2. **Losing one of two routes can stop the copy.** README.md suggests several routes. Alternate the frames between two, offer one each millisecond, make 10 writes a second, and let one route die. An hour later no more writes have been applied. That's the first review's gap 2, but an earthquake could cause it.
3. **A light load can have minutes at risk on a link that takes few frames.** The link takes a frame every 200 ms, as it would if the caller waited for each answer, so it could carry 320 blocks a second. With the default options, 8 scattered writes a second reach 394 s at risk, again and again, where 100 a second reach only 41 s. Should small groups be merged before the ring fills?
4. **One frame from the old site spoils a new mirror for good.** Osaka takes over, and a new mirror is set up. If one of Tokyo's frames gets there first, that mirror refuses Osaka with `wrong_journal`, and Osaka has no copy until the mirror is replaced.
5. **A write that's stamped too late is hidden from the seconds.** Pass a time that's an hour ahead, and send nothing. Half an hour later the journal says 0 s at risk, though it isn't caught up.
6. **Small frames make a rejoin slow to begin.** With 200,000 scattered stranded writes on a 1 GiB disk of 512-byte blocks, and `frame_blocks: 1`, the list takes 2,672 round trips. That's 53 s at 20 ms and 401 s at 150 ms, with no copy meanwhile. The default frames take 0.9 s and 6.6 s.
7. **The default ring can be far larger than the disk.** For a disk of four 16 MiB blocks it's 64 GiB, and `Journal(volume)` ended the program, out of memory, on a machine with 24 GiB.
8. **A write that's larger than the ring costs more, the further into the disk it lies.** On an 8 GiB disk of 512-byte blocks with a ring of 64, 10,000 writes of 128 blocks, each settled, take 0.1 s at the start and 1.8 s at the end. With a billion one-byte blocks and the default ring, 1,000 writes of 5,000 blocks take 0.1 s and 19 s.
