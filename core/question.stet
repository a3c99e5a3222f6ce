// A journal that has taken over doesn't know what its mirror's disk holds. So its first frames are
// questions, and the replies list the blocks that the mirror needs, as runs, a page at a time. The
// mirror will make those blocks empty unless it's sent them.
//
// Both have the header and the checksum that wire.stet describes, with the tag "FCQ2" or "FCR2".
// In the header's position they have `first_run`, which is where the page begins in the whole list.
// A question's body is:
//
//   8 bytes   the id of the journal that this one took over from
//   8 bytes   the most runs that the reply may have
//
// A reply's is:
//
//   8 bytes   the id of the mirror that made it
//   8 bytes   how many runs the whole list has
//   8 bytes   how many runs follow
//   the rest  those runs, each as its first block in 4 bytes and its number of blocks in 4

part of wire

const question_tag = "FCQ2"
const reply_tag = "FCR2"
const run_size = 2 * block_number_size

// Where each field of a question's body begins, counted from the start of the message.
const question_predecessor_start = header_size
const most_runs_start = question_predecessor_start + 8
const question_size = most_runs_start + 8

// The same for a reply's.
const reply_mirror_id_start = header_size
const total_runs_start = reply_mirror_id_start + 8
const run_count_start = total_runs_start + 8
const runs_start = run_count_start + 8

pub data Question { journal_id: SiteId, predecessor: SiteId, first_run: Size, most_runs: Size }

// All that a reply says, apart from its runs.
pub data ReplyHead { journal_id: SiteId, mirror_id: SiteId, first_run: Size, total_runs: Size }
pub data Reply { head: ReplyHead, runs: List<Run> }

// Returns a size for pages that keeps each reply shorter than a frame of this many blocks, so that
// a link that can carry those can carry these.
pub fn runs_per_reply(volume: Volume, frame_blocks: Count) -> Size {
  claim result > 0

  min(
    (frame_blocks * (block_number_size + volume.block_size)).ceil_div(run_size),
    volume.block_count,
  )
}

// These only say which reader to try, and check nothing.
pub fn has_question_tag(message: [u8]) -> Bool { message.starts_with(question_tag) }
pub fn has_reply_tag(message: [u8]) -> Bool { message.starts_with(reply_tag) }

// Replaces `out` with a question.
pub fn put_question(edit out: List<u8>, volume: Volume, question: Question) {
  claim is_question(out, volume) and query(out) == question.query()

  put_header(edit out, question_tag, volume, question.journal_id, question.first_run)
  out.put_le64(question.predecessor)
  out.put_le64(u64(question.most_runs))
  seal(edit out)
}

pub fn read_question(message: [u8], volume: Volume) -> Question fails BadMessage {
  claim never panics
  claim succeeds == is_question(message, volume)
  claim if succeeds { result.query() == query(message) }

  (journal_id, first_run, bytes) = open(message, question_tag, volume)
  if bytes.size != question_size { fail :malformed }
  predecessor = id_at(bytes, question_predecessor_start) else fail :malformed
  Question { journal_id, predecessor, first_run, most_runs: size_at(bytes, most_runs_start) }
}

pub fn reply(volume: Volume, head: ReplyHead, runs: [Run]) -> List<u8> {
  proved require lie_within(runs, volume.block_count)
  claim is_reply(result, volume) and page(result) == head.page(runs)

  var out = List<u8>()
  put_header(edit out, reply_tag, volume, head.journal_id, head.first_run)
  out.put_le64(head.mirror_id)
  out.put_le64(u64(head.total_runs))
  out.put_le64(u64(runs.size))
  spec head_bytes = out
  for done, run in runs {
    invariant out.size == runs_start + done * run_size and out[..runs_start] == head_bytes
    invariant runs_in(out) == runs[..done]

    out.put_le32(run.first_block)
    out.put_le32(run.count)
  }

  seal(edit out)
  out
}

pub fn read_reply(message: [u8], volume: Volume) -> Reply fails BadMessage {
  claim never panics
  claim succeeds == is_reply(message, volume)
  claim if succeeds {
    result.head.page(result.runs) == page(message) and lie_within(result.runs, volume.block_count)
  }

  (journal_id, first_run, bytes) = open(message, reply_tag, volume)
  mirror_id = id_at(bytes, reply_mirror_id_start) else fail :malformed
  total_runs = size_at(bytes, total_runs_start)
  count = size_at(bytes, run_count_start)
  run_bytes = bytes[runs_start..]

  // As in a frame, the checksum alone could miss a cut.
  if run_bytes.size != count * run_size { fail :damaged }

  runs = List.filled_by(count, index => run_at(run_bytes, index))
  if runs.any(run => Int(run.first_block) + run.count > volume.block_count) { fail :malformed }
  Reply { head: ReplyHead { journal_id, mirror_id, first_run, total_runs }, runs }
}

fn run_at(bytes: [u8], index: Size) -> Run {
  require (index + 1) * run_size <= bytes.size

  start = index * run_size
  Run { first_block: bytes.load_le32(start), count: bytes.load_le32(start + block_number_size) }
}
