// Takes the mirror's answers, and frees what they acknowledge.

part of journal

// Takes an answer from the mirror, and frees what that has received or notes what it needs. A late
// or repeated one is ignored, and one that was meant for another journal is refused. One from a
// second mirror frees nothing, and means that the copy is lost.
pub fn Journal.acknowledge(edit self, message: [u8], now: MonotonicTime) fails BadMessage {
  claim never panics
  claim terminates
  claim if fails { identical(self, old self) }
  claim @writes == old @writes and @image() == (old self).image()

  if wire.has_reply_tag(message) { @receive_reply(message) } else { @receive_ack(message, now) }
}

fn Journal.receive_ack(edit self, message: [u8], now: MonotonicTime) fails BadMessage {
  claim succeeds
    == (wire.is_ack(message, @volume)
      and wire.addressee(message) == @id
      and wire.acknowledged(message) <= @schedule.sent)
  claim @writes == old @writes and @image() == (old self).image()
  claim if fails { identical(self, old self) }

  // It frees the ring up to the message's position, and nothing else. A write leaves the exposure
  // only if a mirror that has got that far has applied it.
  spec is_own = (old self).is_open_to(wire.answerer(message))
  claim if succeeds and is_own {
    @acknowledged() == max((old self).acknowledged(), wire.acknowledged(message))
      and @belongs_to(wire.answerer(message))
      and @pairing.is_copy_lost == old @pairing.is_copy_lost
  }

  claim if succeeds and not is_own { @only_lost_copy(old self) }

  claim @backlog.frees_only_sent(old @backlog)
  claim @inquiry == old @inquiry and @base() == (old self).base()

  // One that frees nothing can't put off sending again.
  claim if @acknowledged() == (old self).acknowledged() {
    identical(self, Journal { ..old self, pairing: @pairing })
  }

  Ack { journal_id, mirror_id, position } = wire.read_ack(message, @volume)
  if journal_id != @id { fail :wrong_journal }
  if position > @schedule.sent { fail :malformed }
  @pairing.hear_from(mirror_id)
  if not @pairing.is_with(mirror_id) or position <= @backlog.ring.start { return }

  @backlog.release(position)
  @schedule.acknowledge(position, now)
}
