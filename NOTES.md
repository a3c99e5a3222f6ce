# Notes

## Open questions
- **Should the main disk slow down when the link can't keep up?** SPEC.md doesn't say, and here it never does. So while writes outrun the link, over more blocks than the ring holds, the distant copy stays at its last consistent moment and the exposure keeps growing.
- **Does either site have to survive a restart?** SPEC.md speaks of simulated writes, so both disks and the ring are in memory, and nothing is saved.

## Rules that must always hold
1. The distant copy is usable: it equals the main disk at some earlier moment, byte for byte, whatever the link loses, repeats, reorders or damages.
2. A group that's already being sent is never merged. What it holds doesn't change.
3. The reported exposure never understates the age of the oldest write that the far side hasn't applied.
4. No write is lost. Once writes pause and the link works, the distant copy equals the main disk.
5. A slow or dead link never makes the main disk refuse a write, and never makes the ring grow.
