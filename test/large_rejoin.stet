// Plays an earthquake and the return on a large disk, and on one of very many blocks. Every other
// block is stranded, which makes the longest list that an old site can have.

import farcopy { Journal, Mirror, Volume }

// Returns how many bytes of frames it took to catch up.
fn settle(edit journal: Journal, edit mirror: Mirror) -> Int {
  var frame = List<u8>(), bytes = 0, longest_answer = 0, longest_frame = 0
  now = Clock.monotonic()
  while journal.next_frame(edit frame, now) {
    answer = mirror.receive(frame)
    journal.acknowledge(answer, now)
    bytes += frame.size
    longest_frame = max(longest_frame, frame.size)
    longest_answer = max(longest_answer, answer.size)
  }

  if not journal.is_caught_up() or mirror.image() != journal.image() { panic("the disks differ") }
  if longest_answer > longest_frame { panic("an answer is longer than any frame") }
  bytes
}

fn play(volume: Volume) {
  now = Clock.monotonic()
  contents = List.filled(volume.block_size * volume.block_count, u8(1))
  var tokyo = Journal.starting_from(volume, contents, now), osaka = Mirror(volume)
  whole = settle(edit tokyo, edit osaka)

  stranded = List.filled(volume.block_size, u8(2))
  for block in 0..volume.block_count by 2 { tokyo.write(block, stranded, now) }
  :journal(heir) = osaka.take_over(now) else panic("the takeover was refused")
  var osaka_main = heir, tokyo_far = tokyo.step_down()
  rejoin = settle(edit osaka_main, edit tokyo_far)
  if tokyo_far.image().has(2) { panic("a stranded write is left") }
  if rejoin > whole * 2 / 3 {
    panic("rejoining took {rejoin} bytes, and the whole disk {whole}")
  }
}

fn main() {
  play(Volume { id: 1, block_size: 4096, block_count: 65_536 })
  play(Volume { id: 2, block_size: 1, block_count: 4_000_000 })
}
