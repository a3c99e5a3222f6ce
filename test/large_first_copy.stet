// Makes the first copy of a large disk, and of one of very many blocks. Only the last tenth is in
// use, so the first frame comes after the longest stretch of empty blocks.

import farcopy { Volume }
import /tests/sites { Sites }

fn play(volume: Volume) {
  in_use = volume.block_count / 10
  var contents = List.filled(volume.block_size * volume.block_count, u8(0))
  contents[(volume.block_count - in_use) * volume.block_size..].fill(1)

  var sites = Sites.of(volume, contents)
  blocks = sites.catch_up().blocks.size
  if blocks > in_use + 1 { panic("{blocks} blocks were sent, and {in_use} are in use") }
}

fn main() {
  play(Volume { id: 1, block_size: 4096, block_count: 100_000 })
  play(Volume { id: 2, block_size: 1, block_count: 4_000_000 })
}
