// Proves the rules that involve both homes, on the worst network there could be.
//
// A Pair keeps every message that was ever sent, and may deliver any of them at any time, as often
// as it likes. Its claims hold after any series of its methods, so they cover all losses, repeats,
// delays and crashes. The command doesn't run this, but its databases are the ones used here.
// The rules' numbers are those in NOTES.md.
part any_network_rules, any_network_reasons

import ./database { Database, Settings }
import ./edits { Edit }
import ./excerpt { Excerpt }
import ./history { History, row_at_later }
import ./leader { next_edits }
import ./messages { Envelope, Home, Message, Output, Term }
import ./one_database { after_edits, edits_add_up, holds, refusals }
import ./tables { Change, Key, Rows, Tables }

pub data Sent { envelope: Envelope, at: Duration }

pub type Pair {
  pub readonly old_home: Database,
  pub readonly new_home: Database,
  pub readonly sent: List<Sent> = [],
  pub readonly history: ProofOnly<History>,
  pub readonly spoiled: ProofOnly<List<Key>> = proof_only([]),    // The keys that stray writes hit.
  pub readonly accepted: ProofOnly<List<Edit>> = proof_only([]),  // Even those that were refused.

  // Whether different rows have had the same checksum at a switch.
  pub readonly had_collision: ProofOnly<Bool> = proof_only(false),

  // When a home last stopped accepting writes.
  pub readonly paused_at: ProofOnly<Duration> = proof_only(0s),

  // When the latest message that each home has received from the other was sent.
  pub readonly old_home_heard: ProofOnly<Duration?> = proof_only(none),
  pub readonly new_home_heard: ProofOnly<Duration?> = proof_only(none),
}
  // Rule 1. No home ever has a stale row or a deleted one, and only the first copy lacks any.
  claim every key: Key {
    @spoiled.has(key)
      or (is_current(@old_home, @history, key) and is_current(@new_home, @history, key))
  }

  // Rule 2. Only one side accepts writes at a time.
  claim not (@old_home.accepts_writes() and @new_home.accepts_writes())

  // Rule 3. At a switch, in either direction, the rows are identical. For those that a stray write
  // has ever hit, that rests on the checksum.
  claim every method {
    if took_over(old @old_home, @old_home) or took_over(old @new_home, @new_home) {
      @old_home.rows.checksum == @new_home.rows.checksum and every key: Key {
        @spoiled.has(key) or @old_home.rows.get(key) == @new_home.rows.get(key)
      }
    }
  }

  // Rule 4. A pause only begins when what the other home really lacks fits the limit.
  claim every method {
    pauses_within_limit(old @old_home, @old_home, @new_home)
      and pauses_within_limit(old @new_home, @new_home, @old_home)
  }

  // Rule 5. Each accepted edit has taken effect once and in order, in whichever home serves, and no
  // other has been confirmed. Only a collision could undo that, and it takes a stray write.
  claim has_each_edit(owner(@old_home, @new_home), @history, @accepted, @had_collision)
  claim every sent in @sent {
    sent.envelope.message is not :edits_done(count) or count <= @accepted.size
  }
  claim if @had_collision { not @spoiled.is_empty() }

  // Rule 6. No home needs a second copy, and a leader keeps each change that its follower lacks.
  claim not @old_home.is_copying()
  claim every method {
    if @new_home.is_copying() { (old @new_home).is_copying() }
  }
  claim leads(@old_home, @new_home, @history) or leads(@new_home, @old_home, @history)

  // Rules 8 and 13 need the time, so `deliver` and `tick` claim them. Nothing else begins a pause,
  // and only `deliver` begins a handover.
  claim every method except [deliver, tick] { not began_pause(old self, @old_home, @new_home) }
  claim every method except [deliver] {
    not (handed_over(old @old_home, @old_home) or handed_over(old @new_home, @new_home))
  }

  // Rule 9. A home that has cancelled the move accepts writes from then on, so it never pauses them
  // or hands over.
  claim every method {
    if (old @old_home).has_cancelled() { @old_home.has_cancelled() and @old_home.accepts_writes() }
  }

  // Rule 11. Neither home ever stops accepting writes before the time that was announced.
  claim every method {
    keeps_announcement(old @old_home, @old_home, @paused_at)
      and keeps_announcement(old @new_home, @new_home, @paused_at)
  }

  // The records that those rules go by are never rewritten, and each only changes when it should.
  claim every method { (old @sent).is_prefix_of(@sent) }
  claim every method {
    identical(@history.initial, (old @history).initial)
      and (old @history).changes.is_prefix_of(@history.changes)
  }
  claim every method except [stray_write] { @spoiled == old @spoiled }
  claim every method except [ask] { @accepted == old @accepted }
  claim every method {
    @had_collision
      == (old @had_collision
        or switched_to_other_rows(old @old_home, old @new_home, @old_home, @new_home))
  }
  claim every method except [deliver, tick] { @paused_at == old @paused_at }
  claim every method except [deliver] {
    @old_home_heard == old @old_home_heard and @new_home_heard == old @new_home_heard
  }

  // The rest state no rule, and are only why the rules hold.
  claim @old_home.home is :old_home and @new_home.home is :new_home
  claim has_right_deadline(@old_home, @paused_at) and has_right_deadline(@new_home, @paused_at)
  claim knows_no_more(@old_home, @old_home_heard, @new_home_heard)
  claim knows_no_more(@new_home, @new_home_heard, @old_home_heard)
  claim every sent in @sent { has_true_times(sent, @old_home_heard, @new_home_heard) }
  claim every sent in @sent {
    (sent.envelope.to is not :new_home or is_true_of(sent.envelope, @old_home, @new_home.term))
      and (sent.envelope.to is not :old_home
        or is_true_of(sent.envelope, @new_home, @old_home.term))
  }
  claim every sent in @sent {
    (sent.envelope.to is not :new_home or is_honest(sent.envelope, @old_home, @new_home))
      and (sent.envelope.to is not :old_home or is_honest(sent.envelope, @new_home, @old_home))
  }
  claim every sent in @sent {
    sent.envelope.message is not :batch(batch) or @history.has_run(batch.start, batch.changes)
  }
  claim every sent in @sent {
    every key: Key {
      @spoiled.has(key) or sent.envelope.message.agrees(@history, key)
    }
  }
  claim every key: Key {
    @spoiled.has(key) or (@old_home.agrees(@history, key) and @new_home.agrees(@history, key))
  }

pub fn Pair.new(take rows: Tables, settings: Settings) -> Pair {
  claim identical(result.history.initial, old rows) and result.history.changes.is_empty()
  claim result.spoiled.is_empty() and result.accepted.is_empty() and not result.had_collision
  claim result.old_home.settings == settings and result.new_home.settings == settings

  history: ProofOnly<History> = proof_only(History { initial: rows, changes: [] })
  Pair {
    old_home: Database.old_home(rows, settings),
    new_home: Database.new_home(settings),
    history,
  }
}

// `loses_answer` says that a batch or a chunk in answer to this is lost before it's even read.
pub fn Pair.deliver(edit self, index: Size, now: Duration, loses_answer: Bool = false) {
  require index < @sent.size

  claim @paused_at == latest_pause(old self, @old_home, @new_home, now)

  // Rule 8. The customer is never handed over later than their limit after their writes were
  // paused.
  claim if handed_over(old @old_home, @old_home) {
    now <= @paused_at + @old_home.settings.limits.max_pause
  }

  claim if handed_over(old @new_home, @new_home) {
    now <= @paused_at + @new_home.settings.limits.max_pause
  }

  // Rule 13. Writes are only paused or handed over if the other home has really received something
  // that was sent in the last 50ms.
  claim acts_in_touch(old @old_home, @old_home, @new_home_heard, now)
  claim acts_in_touch(old @new_home, @new_home, @old_home_heard, now)

  Sent { envelope, at } = copy @sent[index]
  match envelope.to {
    :old_home => {
      @old_home_heard = proof_only(latest(@old_home_heard, at))
      @sent.append(sent_by(@old_home.receive(envelope, now, () => loses_answer), now))
    }
    :new_home => {
      @new_home_heard = proof_only(latest(@new_home_heard, at))
      @sent.append(sent_by(@new_home.receive(envelope, now, () => loses_answer), now))
    }
    :coordinator | :application => {}
  }

  // Taking the earlier messages by themselves keeps this proof quick.
  prove every sent in old @sent {
    (sent.envelope.to is not :new_home or is_honest(sent.envelope, @old_home, @new_home))
      and (sent.envelope.to is not :old_home or is_honest(sent.envelope, @new_home, @old_home))
  }

  @had_collision = proof_only(
    @had_collision or switched_to_other_rows(old @old_home, old @new_home, @old_home, @new_home)
  )
  @paused_at = proof_only(latest_pause(old self, @old_home, @new_home, now))
}

// The application and the coordinator aren't trusted: they may ask anything of either home.
pub type Request = edits(Excerpt) | leave | cancel

pub fn Pair.ask(edit self, home: Home, term: Term, request: Request, now: Duration) {
  spec asked = if home is :old_home { old @old_home } else { old @new_home }
  spec fresh = if request is :edits(excerpt) and asked.accepts_writes() and term == asked.term {
    next_edits(old @accepted.size, excerpt.start, excerpt.edits())
  } else {
    []
  }

  claim @accepted == old @accepted + fresh

  envelope = match request {
    :edits(excerpt) => Envelope { from: :application, to: home, term, message: :edits(excerpt) }
    :leave => Envelope { from: :coordinator, to: home, term, message: :leave }
    :cancel => Envelope { from: :coordinator, to: home, term, message: :cancel }
  }

  edit database = if home is :old_home { @old_home } else { @new_home }
  output = database.receive(envelope, now)
  spec before = @history
  spec logged = logged_since(database, before.changes.size)
  spec after = before.with_changes(logged)

  proof {
    edits_add_up(before.initial.contents(), @accepted, fresh)
    prove every key: Key { @spoiled.has(key) or database.agrees(after, key) } by {
      home_still_agrees(asked, before, logged, key)
      row_at_later(before, logged, key)
    }

    other = if home is :old_home { old @new_home } else { old @old_home }
    prove every key: Key { @spoiled.has(key) or other.agrees(after, key) } by {
      home_still_agrees(other, before, logged, key)
    }

    prove every earlier in @sent {
      every key: Key {
        @spoiled.has(key) or earlier.envelope.message.agrees(after, key)
      }
    } by {
      message_still_agrees(earlier.envelope.message, before, logged, key)
    }
  }

  @sent.append(sent_by(output, now))
  @history = proof_only(after)
  @accepted = proof_only(@accepted + fresh)
}

pub fn Pair.tick(edit self, home: Home, now: Duration) {
  claim @paused_at == latest_pause(old self, @old_home, @new_home, now)

  // Rule 13, as in `deliver`.
  claim acts_in_touch(old @old_home, @old_home, @new_home_heard, now)
  claim acts_in_touch(old @new_home, @new_home, @old_home_heard, now)

  edit database = if home is :old_home { @old_home } else { @new_home }
  @sent.append(sent_by(database.tick(now), now))
  @paused_at = proof_only(latest_pause(old self, @old_home, @new_home, now))
}

pub fn Pair.restart(edit self, home: Home, now: Duration) {
  edit database = if home is :old_home { @old_home } else { @new_home }
  @sent.append(sent_by(database.restart(), now))
}

pub fn Pair.stray_write(edit self, home: Home, change: Change) {
  claim @spoiled == old @spoiled or @spoiled == old @spoiled + [change.key]

  edit database = if home is :old_home { @old_home } else { @new_home }
  if database.stray_write(change) { @spoiled = proof_only(@spoiled + [change.key]) }
}

fn sent_by(output: Output, now: Duration) -> List<Sent> {
  output.sent.map(envelope => Sent { envelope, at: now })
}
