import clock { FakeRandom }
import crc
import farcopy { Journal, Mirror, Volume }

const volume = Volume { id: 7, block_size: 4, block_count: 2 }

// Returns the frame that a new journal makes of one write. Each of these journals draws the same
// id.
fn first_frame(data: [u8]) -> List<u8> {
  var journal = with Random = FakeRandom.new() { Journal(volume) }
  var frame = List<u8>()
  journal.write(0, data, Clock.monotonic())
  expect journal.next_frame(edit frame, Clock.monotonic())
  frame
}

// Returns the four bytes to put after `prefix` so that the whole has this CRC-32C. It runs the CRC
// backward.
fn bytes_that_give(checksum: u32, prefix: [u8]) -> [u8; 4] {
  var register = ~checksum
  for _ in 0..32 {
    has_carry = register >> 31 == 1
    register = if has_carry { ((register ^ 0x82f6_3b78) <<% 1) | 1 } else { register << 1 }
  }

  (register ^ ~crc.crc32c(0, prefix)).le_bytes()
}

// The frame ends with block 0's contents, the number 1, block 1's contents and the checksum, in 4
// bytes each. Without the last two, the number 1 is where the checksum should be.
test "a cut frame is refused even if what's left ends in its own checksum" {
  layout = first_frame("aaaabbbb")
  frame = first_frame(concat([bytes_that_give(1, layout[..layout.size - 16]), "bbbb"]))
  cut = frame[..frame.size - 8]
  expect crc.crc32c(0, cut[..cut.size - 4]) == cut.load_le32(cut.size - 4)

  var mirror = Mirror(volume)
  expect mirror.receive(cut) fails :damaged
  expect mirror.applied_writes == 0 and mirror.image().all(byte => byte == 0)
}
