// The words that the claims about questions and replies use. None of this is compiled.

part of wire

// What a question says.
pub spec data Query { journal_id: Int, predecessor: Int, first_run: Int, most_runs: Int }

// What a reply says.
pub spec data Page {
  journal_id: Int,
  mirror_id: Int,
  first_run: Int,
  total_runs: Int,
  runs: List<Run>,
}

// Whether these bytes are a question for this volume.
pub spec fn is_question(message: [u8], volume: Volume) -> Bool {
  opaque

  claim if result { message.size >= 4 and message[..4] == question_tag }

  is_sealed(message)
    and has_header(unsealed(message), question_tag, volume)
    and unsealed(message).size == question_size
    and query(message).predecessor != 0
    and query(message).most_runs <= max_size
}

pub spec fn query(message: [u8]) -> Query {
  Query {
    journal_id: number_at(unsealed(message), journal_id_start),
    predecessor: number_at(unsealed(message), question_predecessor_start),
    first_run: number_at(unsealed(message), position_start),
    most_runs: number_at(unsealed(message), most_runs_start),
  }
}

pub spec fn Question.query(self) -> Query {
  Query {
    journal_id: @journal_id,
    predecessor: @predecessor,
    first_run: @first_run,
    most_runs: @most_runs,
  }
}

// Whether these bytes are a reply for this volume.
pub spec fn is_reply(message: [u8], volume: Volume) -> Bool {
  opaque

  claim if result { message.size >= 4 and message[..4] == reply_tag }

  is_sealed(message)
    and has_header(unsealed(message), reply_tag, volume)
    and unsealed(message).size
      == runs_start + number_at(unsealed(message), run_count_start) * run_size
    and page(message).mirror_id != 0
    and page(message).total_runs <= max_size
    and lie_within(page(message).runs, volume.block_count)
}

pub spec fn page(message: [u8]) -> Page {
  Page {
    journal_id: number_at(unsealed(message), journal_id_start),
    mirror_id: number_at(unsealed(message), reply_mirror_id_start),
    first_run: number_at(unsealed(message), position_start),
    total_runs: number_at(unsealed(message), total_runs_start),
    runs: runs_in(unsealed(message)),
  }
}

pub spec fn ReplyHead.page(self, runs: [Run]) -> Page {
  Page {
    journal_id: @journal_id,
    mirror_id: @mirror_id,
    first_run: @first_run,
    total_runs: @total_runs,
    runs,
  }
}

spec fn runs_in(bytes: [u8]) -> List<Run> {
  opaque

  claim result.size == max(bytes.size - runs_start, 0) / run_size
  claim every index, run in result {
    run.first_block == bytes.load_le32(runs_start + index * run_size)
      and run.count == bytes.load_le32(runs_start + index * run_size + block_number_size)
  }

  range_list(0, max(bytes.size - runs_start, 0) / run_size).map(index => Run {
    first_block: bytes.load_le32(runs_start + index * run_size),
    count: bytes.load_le32(runs_start + index * run_size + block_number_size),
  })
}
