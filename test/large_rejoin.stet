// Plays an earthquake and the return on a large disk, and on one of very many blocks. Every other
// block is stranded, which makes the longest list that an old site can have.

import farcopy { Volume }
import /tests/sites { Sites, Traffic }

fn check_answers(traffic: Traffic) {
  if traffic.longest_answer > traffic.longest_frame { panic("an answer is longer than any frame") }
}

fn play(volume: Volume) {
  var sites = Sites.of(volume, List.filled(volume.block_size * volume.block_count, u8(1)))
  whole = sites.catch_up()
  check_answers(whole)

  stranded = List.filled(volume.block_size, u8(2))
  for block in 0..volume.block_count by 2 { sites.journal.write(block, stranded, sites.now) }
  sites.change_roles()
  rejoin = sites.catch_up()
  check_answers(rejoin)
  if sites.mirror.image().has(2) { panic("a stranded write is left") }
  if rejoin.bytes > whole.bytes * 2 / 3 {
    panic("rejoining took {rejoin.bytes} bytes, and the whole disk {whole.bytes}")
  }
}

fn main() {
  play(Volume { id: 1, block_size: 4096, block_count: 65_536 })
  play(Volume { id: 2, block_size: 1, block_count: 4_000_000 })
}
