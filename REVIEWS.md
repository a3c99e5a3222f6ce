# Reviews

## 2027-01-07, of commit 88da156
**No bug found.**

### What I tried
All of it was from a separate program that adds the package, in an optimized build.

- README.md's two examples, the demo, the benchmark, and the table of links, with up to 15 ms of jitter in place of its two routes. They give about what it says.
- 40,000 random runs of eight changes of role each, against a list of every state of the main disk. They had 1 to 257 blocks of 1 to 520 bytes, up to all of them empty, rings from 1 block, and each option at its extremes. The link lost, repeated, reordered and damaged messages, kept those from earlier roles, and fed each site its own. There was no mixture, understated exposure or stall, and a quiet first copy had one spare block at most.
- The first and last possible times, block numbers at the ends of Int, and a disk written with its own contents.
- A first copy of 4.2 GiB, and a first copy and a rejoin of 80 million blocks, every other one in use. The time grows with the size, and no faster.
- A day's outage, and ten minutes of writes that outrun the link, over sets of blocks on both sides of half the ring.

### Gaps for the owner to decide
I saw each of these. None breaks a stated rule, but each could hurt a user. The worst are first.

1. **An idle journal says that all is safe when there's no copy.** Write "ab", settle, and restart the mirror. A day later the far disk is zeros, `next_frame` has nothing to send, and the journal says caught up, with 0 s at risk. It learns only when its next write is answered. It says the same after its mirror has taken over and changed those blocks, and it calls the new journal's question `malformed`. Should an idle journal check on its mirror?
2. **A link that loses every 16th frame stops the copy for good.** With the default options and a disk of 524,288 blocks, make 10,000 scattered one-block writes in 2 ms, and then no more. Offer a frame each millisecond, with a round trip of 20 ms. After an hour, 0 writes are applied, and the exposure rightly says 3,600 s. Every 2nd, 4th or 8th does the same, but with every 17th it catches up in 9 s. NOTES.md lets frequent loss hold the copy up, but README.md only says that it "falls behind", and gives 11 s for a loss of 10%. Is that acceptable at 6%?
3. **Writes that outrun the link freeze the copy.** Make 1,000 writes a second over 20,000 blocks, with a link that carries 640 blocks a second. After ten minutes the copy is 590 s old, and a journal that started from a disk still has no copy at all. The exposure is right. Should the main site ever slow down?
4. **One kind of damage is applied as good data.** Write a block that's "pay 0100" and its CRC-32C. In the frame, replace it with "pay 9999" and its CRC-32C. The mirror shows "pay 9999", and the journal has caught up. README.md says so, but some databases and file systems do end their blocks that way. Is another checksum wanted?
5. **One answer from the old site spoils a good pair for good.** Osaka takes over and settles with a new mirror. Tokyo steps down, and answers one of Osaka's frames. The new mirror equals the main disk, yet the copy is reported lost, and only a new pair and a whole first copy clear that.
6. **A rejoin erases stranded writes with no warning.** Tokyo shows "abc.", of which "c" never left. Settling with Osaka makes it "Xb..". No call says which blocks were stranded, so staff must copy the disk first and compare.
7. **The longest pause is 1.5 s, where README.md's table has 38 ms.** That's the load "with the bitmap", on the same 2 GiB disk. The benchmark stops timing rounds when the writes stop, and the `receive` that ends the catch-up comes later. The one that ends a first copy of 4.2 GiB took 3.6 s. Both are longer than the default `resend_after`.
8. **Asking for the exposure is slow with a very large ring.** A simulated day's outage, with ten writes a second and a ring of 1,048,576 blocks, takes 0.5 s. Asking for the exposure and the status once in each simulated second makes that 30 s. With 65,536 blocks it's 0.2 s.
