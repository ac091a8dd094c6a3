// Proves the rules that involve both homes, on the worst network there could be.
//
// A Pair keeps every message that was ever sent, and may deliver any of them at any time, as often
// as it likes. Its claims hold after any series of its methods, so they cover all losses, repeats,
// delays and crashes. The command doesn't run this, but its databases are the ones used here.
part any_network_reasons

import ./database { Database, Settings }
import ./edits { Edit }
import ./history { History, row_after, row_at_later }
import ./messages { Envelope, Home, Term }
import ./tables { Change, Key, Tables }

pub type Pair {
  pub readonly old_home: Database,
  pub readonly new_home: Database,
  pub readonly sent: List<Envelope> = [],
  pub readonly history: ProofOnly<History>,
  pub readonly spoiled: ProofOnly<List<Key>> = proof_only([]),  // The keys that stray writes hit.
}
  // No home ever has a stale row or a deleted one, and only the first copy lacks any.
  claim every key: Key {
    @spoiled.has(key)
      or (is_current(@old_home, @history, key) and is_current(@new_home, @history, key))
  }

  // Only one side accepts writes at a time.
  claim not (@old_home.accepts_writes() and @new_home.accepts_writes())

  // At a switch, in either direction, the rows are identical. For those that a stray write has ever
  // hit, that rests on the checksum.
  claim every method {
    if took_over(old @old_home, @old_home) or took_over(old @new_home, @new_home) {
      @old_home.rows.checksum == @new_home.rows.checksum and every key: Key {
        @spoiled.has(key) or @old_home.rows.get(key) == @new_home.rows.get(key)
      }
    }
  }

  // A pause only begins when what the other home really lacks fits the limit.
  claim every method {
    pauses_within_limit(old @old_home, @old_home, @new_home)
      and pauses_within_limit(old @new_home, @new_home, @old_home)
  }

  // The old home never needs a new copy, and a leader keeps each change that its follower lacks.
  claim not @old_home.is_copying()
  claim leads(@old_home, @new_home, @history) or leads(@new_home, @old_home, @history)

  // The history is never rewritten, and nothing else counts as a stray write.
  claim every method {
    identical(@history.initial, (old @history).initial)
      and (old @history).changes.is_prefix_of(@history.changes)
  }

  claim every method except [stray_write] { @spoiled == old @spoiled }

  // The rest is why those hold.
  claim @old_home.home is :old_home and @new_home.home is :new_home
  claim every envelope in @sent {
    (envelope.to is not :new_home or is_true_of(envelope, @old_home, @new_home.term))
      and (envelope.to is not :old_home or is_true_of(envelope, @new_home, @old_home.term))
  }

  claim every envelope in @sent {
    (envelope.to is not :new_home or is_honest(envelope, @old_home, @new_home))
      and (envelope.to is not :old_home or is_honest(envelope, @new_home, @old_home))
  }

  claim every envelope in @sent {
    envelope.message is not :batch(batch) or @history.has_run(batch.start, batch.changes)
  }

  claim every envelope in @sent {
    every key: Key { @spoiled.has(key) or envelope.message.agrees(@history, key) }
  }

  claim every key: Key {
    @spoiled.has(key) or (@old_home.agrees(@history, key) and @new_home.agrees(@history, key))
  }

// True if the home has the row that this key held at the home's position, or has yet to copy it.
pub spec fn is_current(database: Database, history: History, key: Key) -> Bool {
  database.rows.get(key) == history.row_at(database.position(), key)
    or (database.is_copying() and database.rows.get(key) is none)
}

pub spec fn took_over(before: Database, after: Database) -> Bool {
  before.role is :following(_) and after.role is :leading(_)
}

pub spec fn pauses_within_limit(before: Database, after: Database, other: Database) -> Bool {
  not before.accepts_writes()
    or after.accepts_writes()
    or after.position() - other.position() <= before.settings.limits.max_backlog
}

// True if `first` serves, or was the last to. Then it has the whole history, and `second` has all
// that's no longer in its log. A home only serves in a term that the other has already given up.
pub spec fn leads(first: Database, second: Database, history: History) -> Bool {
  first.position() == history.changes.size and match first.role {
    :leading(leader) => {
      second.term == first.term
        and leader.log.confirmed <= second.position() <= first.position()
        and history.has_run(leader.log.confirmed, leader.log.changes())
    }
    :handing_over(_) => {
      second.role is :following(_)
        and (second.term == first.term - 1 or second.term == first.term + 1)
        and second.position() == first.position()
        and not second.is_copying()
    }
    :following(_) => false
  }
}

pub fn Pair.new(take rows: Tables, settings: Settings) -> Pair {
  claim identical(result.history.initial, old rows) and result.history.changes.is_empty()
  claim result.spoiled.is_empty()

  history: ProofOnly<History> = proof_only(History { initial: rows, changes: [] })
  Pair {
    old_home: Database.old_home(rows, settings),
    new_home: Database.new_home(settings),
    history,
  }
}

pub fn Pair.deliver(edit self, index: Size, now: Duration) {
  require index < @sent.size

  envelope = copy @sent[index]
  match envelope.to {
    :old_home => @sent.append(@old_home.receive(envelope, now).sent)
    :new_home => @sent.append(@new_home.receive(envelope, now).sent)
    :coordinator | :application => {}
  }
}

// The application and the coordinator aren't trusted: they may ask anything of either home.
pub type Request = edits(start: Size, List<Edit>) | leave

pub fn Pair.ask(edit self, home: Home, term: Term, request: Request, now: Duration) {
  envelope = match request {
    :edits(start, edits) => {
      Envelope { from: :application, to: home, term, message: :edits(start, edits) }
    }
    :leave => Envelope { from: :coordinator, to: home, term, message: :leave }
  }

  edit database = if home is :old_home { @old_home } else { @new_home }
  @sent.append(database.receive(envelope, now).sent)

  spec before = @history
  spec logged = logged_since(database, before.changes.size)
  @history = proof_only(before.with_changes(logged))
  prove every key: Key {
    every at in 0..=before.changes.size { @history.row_at(at, key) == before.row_at(at, key) }
  } by {
    row_at_later(before, logged, key)
  }

  prove every key: Key {
    @history.row_at(@history.changes.size, key)
      == row_after(before.row_at(before.changes.size, key), key, logged)
  } by {
    row_at_later(before, logged, key)
  }
}

pub fn Pair.tick(edit self, home: Home, now: Duration) {
  edit database = if home is :old_home { @old_home } else { @new_home }
  @sent.append(database.tick(now).sent)
}

pub fn Pair.restart(edit self, home: Home) {
  edit database = if home is :old_home { @old_home } else { @new_home }
  @sent.append(database.restart().sent)
}

pub fn Pair.stray_write(edit self, home: Home, change: Change) {
  claim @spoiled == old @spoiled or @spoiled == old @spoiled + [change.key]

  edit database = if home is :old_home { @old_home } else { @new_home }
  if database.stray_write(change) { @spoiled = proof_only(@spoiled + [change.key]) }
}
