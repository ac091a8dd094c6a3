// What `Database.receive` claims, in the same order. Each compares a home before and after it
// received `envelope`.
part of database

// Only edits make a row differ from what it was at this home's position.
spec fn only_edits_change_rows(before: Database, after: Database, envelope: Envelope) -> Bool {
  every history: History {
    every key: Key {
      if before.agrees(history, key)
          and envelope.message.agrees(history, key)
          and envelope.message is not :edits(_)
          and not (envelope.message is :handover(_)
            and envelope.term == before.term + 1
            and before.is_copying()) {
        after.agrees(history, key)
      }
    }
  }
}

// A follower replays the changes that come next.
spec fn replays_batch(before: Database, after: Database, envelope: Envelope) -> Bool {
  if envelope.term == before.term
      and envelope.message is :batch(batch)
      and before.role is :following(follower) {
    after.position() == position_after(follower.position(), batch.start, batch.changes.size)
  }
}

// Only a leader sends a batch or a chunk, and only in answer to the other home.
spec fn only_leader_answers(after: Database, envelope: Envelope, sent: [Envelope]) -> Bool {
  every answer in sent {
    if answer.message is :batch(_) | :chunk(_) {
      after.role is :leading(_)
        and envelope.message is :progress(_) | :chunk_request(_)
        and answer.to == other_home(after.home)
        and answer.term == after.term
    }
  }
}

// A leader answers a report with the changes that come next, and a request for a chunk with one.
spec fn answers_with_what_is_next(
  before: Database,
  after: Database,
  envelope: Envelope,
  sent: [Envelope],
  now: Duration,
) -> Bool {
  if is_owed_answer(before, after, envelope) and after.role is :leading(leader) {
    sent.size <= 1
      and if envelope.message is :progress(progress) {
        leader.log.confirmed >= progress.position and every answer in sent {
          answer.message is :batch(batch)
            and batch.start == leader.log.confirmed
            and batch.changes.size == min(after.settings.replay_size, leader.log.end - batch.start)
            and batch.sent_at == now
        }
      } else {
        every answer in sent { answer.message is :chunk(_) }
      }
  }
}

// A home that goes on leading owes an answer to each report and chunk request of its term.
spec fn is_owed_answer(before: Database, after: Database, envelope: Envelope) -> Bool {
  envelope.term == before.term
    and envelope.message is :progress(_) | :chunk_request(_)
    and after.role is :leading(_)
}

// A home that accepts writes makes the edits that come next.
spec fn makes_next_edits(before: Database, after: Database, envelope: Envelope) -> Bool {
  if envelope.message is :edits(excerpt)
      and envelope.term == before.term
      and before.accepts_writes() {
    next = next_edits(before.tally().done, excerpt.start, excerpt.edits())
    has_made(next, before.tally(), before.rows, after.tally(), after.rows)
  }
}

// Edits change nothing in a home that isn't accepting writes.
spec fn only_writer_makes_edits(before: Database, after: Database, envelope: Envelope) -> Bool {
  if envelope.message is :edits(_) and not before.accepts_writes() {
    identical(after.rows, before.rows)
  }
}

// A home confirms just the edits that it has made.
spec fn confirms_just_its_edits(after: Database, sent: [Envelope]) -> Bool {
  every answer in sent {
    answer.message is not :edits_done(count)
      or (after.role is :leading(_) and count == after.tally().done)
  }
}

// A request changes no role, and whatever it does to the rows is logged.
spec fn logs_request(
  before: Database,
  after: Database,
  envelope: Envelope,
  sent: [Envelope],
) -> Bool {
  if envelope.message is :edits(_) | :leave | :cancel {
    if before.role is :leading(earlier) {
      after.term == before.term
        and after.role is :leading(leader)
        and leader.log.confirmed == earlier.log.confirmed
        and leader.has_logged(earlier, before.rows, after.rows)
        and every answer in sent { answer.message is :edits_done(_) }
    } else {
      identical(after, before) and sent.is_empty()
    }
  }
}

// In each term, a home only trusts its follower after a report that the rows are compared.
spec fn only_trusts_compared_rows(before: Database, after: Database, envelope: Envelope) -> Bool {
  if after.trusts_follower() {
    after.term == before.term
      and (before.trusts_follower()
        or (envelope.term == after.term
          and envelope.message is :progress(progress)
          and progress.stage is :in_step))
  }
}

// Writes only stop when the follower has compared its rows, and what it's known to lack fits the
// limit.
spec fn only_pauses_within_limit(before: Database, after: Database, envelope: Envelope) -> Bool {
  if before.accepts_writes() and not after.accepts_writes() {
    before.role is :leading(leader)
      and envelope.message is :progress(progress)
      and progress.stage is :in_step
      and leader.log.end - max(leader.log.confirmed, progress.position)
        <= after.settings.limits.max_backlog
  }
}

// A home only gives up its term to a follower that reports every change, and the same checksum.
spec fn only_hands_over_on_match(before: Database, after: Database, envelope: Envelope) -> Bool {
  if before.role is :leading(leader) and after.role is not :leading(_) {
    envelope.message is :progress(progress)
      and progress.stage is :in_step
      and progress.position == leader.log.end
      and progress.checksum == after.rows.checksum
  }
}

// A follower only starts to serve if it has every change, and the same checksum.
spec fn only_takes_over_on_match(before: Database, after: Database, envelope: Envelope) -> Bool {
  if before.role is :following(follower) and after.role is :leading(_) {
    envelope.message is :handover(handover)
      and envelope.term == before.term + 1
      and handover.position == follower.position()
      and handover.checksum == after.rows.checksum
  }
}

// A home cancels the move just when it's told to in a term in which it serves. It says so then, and
// only the first time.
spec fn cancels_just_when_told(
  before: Database,
  after: Database,
  envelope: Envelope,
  events: [NodeEvent],
) -> Bool {
  is_order = envelope.message is :cancel
  is_told = is_order and envelope.term == before.term and before.role is :leading(_)
  after.has_cancelled() == (before.has_cancelled() or is_told)
    and if is_order {
      events.has(:cancelled) == (after.has_cancelled() and not before.has_cancelled())
    }
}
