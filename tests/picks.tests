// Picks which of the messages so far a generated run delivers.

import random

// Returns the message that's this far back from the newest, wrapping around.
pub fn recent<T: Copy>(messages: [T], back: u8) -> T? {
  if messages.is_empty() { none } else { messages[messages.size - 1 - Int(back) % messages.size] }
}

// Returns how far back to go, which is usually to one of the two newest.
pub fn random_back(edit rng: random.Rng) -> u8 {
  u8(rng.below(if rng.chance(0.1) { 256 } else { 2 }))
}
