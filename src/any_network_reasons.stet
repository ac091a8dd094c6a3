// The terms that only the proofs of a Pair's claims need.
part of any_network

// No message is from a term that its sender hasn't reached, and the sender of a handover stands by
// it until the receiver has moved on.
spec fn is_true_of(envelope: Envelope, sender: Database, receivers_term: Term) -> Bool {
  if envelope.message is :handover(handover) and receivers_term < envelope.term {
    sender.term == envelope.term and sender.role is :handing_over(offered) and offered == handover
  } else {
    envelope.term <= sender.term
  }
}

// A report never overstates, and a batch never goes past the log. Nor can a late report or a late
// acceptance leave both homes waiting for each other.
spec fn is_honest(envelope: Envelope, sender: Database, receiver: Database) -> Bool {
  sender.stands_by(envelope.message) and match envelope.message {
    :progress(_) => not (sender.role is :handing_over(_) and envelope.term == sender.term)
    :accepted => {
      envelope.term != receiver.term
        or receiver.role is not :handing_over(_)
        or sender.role is :leading(_)
    }
    else => true
  }
}

spec fn has_right_deadline(database: Database, paused_at: Duration) -> Bool {
  if database.role is :leading(leader) and leader.phase is :paused(deadline) {
    deadline == paused_at + database.settings.limits.max_pause
  } else {
    true
  }
}

spec fn is_covered(latest_batch_at: Duration?, heard: Duration?) -> Bool {
  latest_batch_at is not some(sent_at) or (heard is some(latest) and sent_at <= latest)
}

// A batch carries the time when it was sent, and a report names none later than its sender has
// heard.
spec fn has_true_times(sent: Sent, old_home_heard: Duration?, new_home_heard: Duration?) -> Bool {
  heard = if sent.envelope.to is :old_home { new_home_heard } else { old_home_heard }
  match sent.envelope.message {
    :batch(batch) => batch.sent_at == sent.at
    :progress(progress) => is_covered(progress.latest_batch_at, heard)
    else => true
  }
}

// Neither a follower nor its leader takes the follower to have heard more than it really has.
spec fn knows_no_more(database: Database, heard: Duration?, other_heard: Duration?) -> Bool {
  match database.role {
    :leading(leader) => is_covered(leader.latest_batch_at, other_heard)
    :handing_over(_) => true
    :following(follower) => is_covered(follower.latest_batch_at, heard)
  }
}

// The changes from this position on, in the log of a home that serves.
spec fn logged_since(database: Database, position: Int) -> [Change] {
  :leading(leader) = database.role else return []
  changes = leader.log.changes()
  changes[max(0, min(changes.size, position - leader.log.confirmed))..]
}

proof fn home_still_agrees(database: Database, history: History, more: [Change], key: Key) {
  claim if database.agrees(history, key) and database.position() <= history.changes.size {
    database.agrees(history.with_changes(more), key)
  }
}

proof fn message_still_agrees(message: Message, history: History, more: [Change], key: Key) {
  claim if message.agrees(history, key) { message.agrees(history.with_changes(more), key) }
}
