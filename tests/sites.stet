// Two sites and a clock, for the tests in this folder and the scripts in test/. It isn't a .tests
// file, since a script can't import one. Most examples have a tiny disk, where a block is a letter.

import farcopy { Count, Journal, Mirror, Options, Volume }
import /core/wire

pub data Sites { volume: Volume, journal: Journal, mirror: Mirror, now: MonotonicTime }

// What crossed the link while two sites settled. `bytes` counts only the frames.
pub data Traffic {
  blocks: List<Int> = [],
  bytes: Int = 0,
  longest_frame: Int = 0,
  longest_answer: Int = 0,
}

// The mirror is new, and the journal starts from the contents if there are any.
pub fn Sites.of(volume: Volume, take contents: List<u8>?, options: Options = Options {}) -> Sites {
  now = Clock.monotonic()
  journal = match take contents {
    some(disk) => Journal.starting_from(volume, disk, now, options)
    none => Journal(volume, options)
  }

  Sites { volume, journal, mirror: Mirror(volume), now }
}

pub fn Sites.new(options: Options = Options {}, block_count: Count = 12) -> Sites {
  Sites.of(Volume { id: 7, block_size: 1, block_count }, none, options)
}

// The journal starts from these letters, where a dot is an empty block.
pub fn Sites.starting_from(letters: Str, options: Options = Options {}) -> Sites {
  require 1 <= letters.size < 1 << 31

  volume = Volume { id: 7, block_size: 1, block_count: letters.size }
  Sites.of(volume, letters.replace(".", "\0").into_bytes(), options)
}

pub fn Sites.write(edit self, first_block: Int, letters: Str) {
  @journal.write(first_block, letters, @now)
}

// Makes each write a second after the one before, so that each is a group of its own.
pub fn Sites.write_apart(edit self, writes: [(Int, Str)]) {
  for (block, letters) in writes {
    @write(block, letters)
    @now += 1s
  }
}

// Takes a frame from the journal, and leaves it to the test whether that arrives.
pub fn Sites.send(edit self) -> List<u8>? {
  var frame = List<u8>()
  if @journal.next_frame(edit frame, @now) { frame } else { none }
}

pub fn Sites.frame(edit self) -> List<u8> { @send() else panic("the journal has nothing to send") }

// Takes every frame that the journal has.
pub fn Sites.send_all(edit self) -> List<List<u8>> {
  var frames = List<List<u8>>()
  while @send() is some(frame) { frames.push(frame) }
  frames
}

pub fn Sites.blocks_in(self, message: [u8]) -> List<Int> {
  frame = wire.read_frame(message, @volume)
  List.filled_by(frame.block_count(), index => Int(frame.entry(index).0))
}

pub fn Sites.deliver(edit self, frame: [u8]) { @journal.acknowledge(@mirror.receive(frame), @now) }

// Carries one frame there and its answer back.
pub fn Sites.carry(edit self) { @deliver(@frame()) }

// Makes a write, and at once carries its frame and the answer.
pub fn Sites.put(edit self, first_block: Int, letters: Str) {
  require not letters.is_empty()

  @write(first_block, letters)
  @carry()
}

// Carries frames until there are no more, and shows `watch` the far disk after each.
pub fn Sites.settle(edit self, watch: fn([u8])) -> Traffic {
  var traffic = Traffic {}
  while @send() is some(frame) {
    answer = @mirror.receive(frame)
    @journal.acknowledge(answer, @now)
    watch(@mirror.image())

    if not wire.has_question_tag(frame) { traffic.blocks += @blocks_in(frame) }
    traffic.bytes += frame.size
    traffic.longest_frame = max(traffic.longest_frame, frame.size)
    traffic.longest_answer = max(traffic.longest_answer, answer.size)
  }

  traffic
}

// Settles, and returns what the mirror showed after each frame.
pub fn Sites.drain(edit self) -> List<Text> {
  var shown = List<Text>()
  _ = @settle(image => shown.push(letters_of(image)))
  shown
}

// Settles, which has to leave the two disks equal.
pub fn Sites.catch_up(edit self) -> Traffic {
  traffic = @settle(_ => {})
  if not @is_caught_up() { panic("the mirror hasn't caught up") }
  traffic
}

pub fn Sites.is_caught_up(self) -> Bool {
  @journal.is_caught_up() and @mirror.image() == @journal.image()
}

// The far site takes over, and a new mirror stands by. Returns the old journal.
pub fn Sites.take_over(edit self, options: Options = Options {}) -> Journal {
  :journal(heir) = replace(edit @mirror, Mirror(@volume)).take_over(@now, options)
    else panic("the takeover was refused")
  replace(edit @journal, heir)
}

// The far site takes over, and the main one steps down.
pub fn Sites.change_roles(edit self, options: Options = Options {}) {
  @mirror = @take_over(options).step_down()
}

pub fn Sites.expect_no_takeover(edit self) {
  :refused(same) =
    replace(edit @mirror, Mirror(@volume)).take_over(@now) else panic("the takeover wasn't refused")
  @mirror = same
}

pub fn Sites.exposure(self) -> Duration { @journal.exposure(@now) }

pub fn Sites.near(self) -> Text { letters_of(@journal.image()) }
pub fn Sites.far(self) -> Text { letters_of(@mirror.image()) }

// A block of zeros is shown as a dot, or left out if no letter follows it.
fn letters_of(image: [u8]) -> Text { image.utf8_lossy().replace("\0", ".").trim_end_chars(".") }
