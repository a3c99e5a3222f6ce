// Makes the first copy of a large disk, and of one of very many blocks. Only the last tenth is in
// use, so the first frame comes after the longest stretch of empty blocks.

import farcopy { Journal, Mirror, Volume }
import /core/wire

fn play(volume: Volume) {
  in_use = volume.block_count / 10
  var contents = List.filled(volume.block_size * volume.block_count, u8(0))
  contents[(volume.block_count - in_use) * volume.block_size..].fill(1)

  now = Clock.monotonic()
  var journal = Journal.starting_from(volume, contents, now), mirror = Mirror(volume)
  var frame = List<u8>(), blocks = 0
  while journal.next_frame(edit frame, now) {
    journal.acknowledge(mirror.receive(frame), now)
    blocks += wire.read_frame(frame, volume).block_count()
  }

  if not journal.is_caught_up() or mirror.image() != journal.image() { panic("the disks differ") }
  if blocks > in_use + 1 { panic("{blocks} blocks were sent, and {in_use} are in use") }
}

fn main() {
  play(Volume { id: 1, block_size: 4096, block_count: 100_000 })
  play(Volume { id: 2, block_size: 1, block_count: 4_000_000 })
}
