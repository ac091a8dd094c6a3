// The terms in which a Pair's claims state the rules. Read these to know what has been proved.
part of any_network

pub spec fn stopped_writes(before: Database, after: Database) -> Bool {
  before.accepts_writes() and not after.accepts_writes()
}

pub spec fn handed_over(before: Database, after: Database) -> Bool {
  before.role is :leading(_) and after.role is not :leading(_)
}

pub spec fn took_over(before: Database, after: Database) -> Bool {
  before.role is :following(_) and after.role is :leading(_)
}

pub spec fn began_pause(before: Pair, old_home: Database, new_home: Database) -> Bool {
  stopped_writes(before.old_home, old_home) or stopped_writes(before.new_home, new_home)
}

// What `paused_at` has to be, once a home has acted at `now`.
pub spec fn latest_pause(
  before: Pair,
  old_home: Database,
  new_home: Database,
  now: Duration,
) -> Duration {
  if began_pause(before, old_home, new_home) { now } else { before.paused_at }
}

spec fn latest(earlier: Duration?, time: Duration) -> Duration { max(earlier else time, time) }

pub spec fn switched_to_other_rows(
  old_before: Database,
  new_before: Database,
  old_home: Database,
  new_home: Database,
) -> Bool {
  (took_over(old_before, old_home) or took_over(new_before, new_home))
    and not every key: Key { old_home.rows.get(key) == new_home.rows.get(key) }
}

// The home that serves, or else the one that's handing over.
pub spec fn owner(old_home: Database, new_home: Database) -> Database {
  if old_home.role is :leading(_) or new_home.role is :following(_) { old_home } else { new_home }
}

// True if the home has the row that this key held at the home's position, or has yet to copy it.
pub spec fn is_current(database: Database, history: History, key: Key) -> Bool {
  database.rows.get(key) == history.row_at(database.position(), key)
    or (database.is_copying() and database.rows.get(key) is none)
}

pub spec fn pauses_within_limit(before: Database, after: Database, other: Database) -> Bool {
  not before.accepts_writes()
    or after.accepts_writes()
    or after.position() - other.position() <= before.settings.limits.max_backlog
}

pub spec fn has_each_edit(
  database: Database,
  history: History,
  accepted: [Edit],
  had_collision: Bool,
) -> Bool {
  initial = history.initial.contents()
  database.tally().done == accepted.size
    and (had_collision
      or (holds(database.rows, after_edits(initial, accepted))
        and database.tally().refused == refusals(initial, accepted)))
}

// True if `first` serves, or was the last to. Then it has the whole history, and `second` has all
// that's no longer in its log. A home only serves in a term that the other has already given up.
pub spec fn leads(first: Database, second: Database, history: History) -> Bool {
  first.position() == history.changes.size and match first.role {
    :leading(leader) => {
      second.term == first.term
        and leader.log.confirmed <= second.position() <= first.position()
        and history.has_run(leader.log.confirmed, leader.log.changes())
    }
    :handing_over(_) => {
      second.role is :following(_)
        and (second.term == first.term - 1 or second.term == first.term + 1)
        and second.position() == first.position()
        and not second.is_copying()
    }
    :following(_) => false
  }
}

pub spec fn keeps_announcement(before: Database, after: Database, paused_at: Duration) -> Bool {
  after.settings == before.settings
    and (not stopped_writes(before, after)
      or before.settings.limits.pause_at is not some(announced)
      or paused_at >= announced)
}

// True unless the home paused or handed over now, and all that the other has heard from it was sent
// more than 50ms ago.
pub spec fn acts_in_touch(
  before: Database,
  after: Database,
  heard: Duration?,
  now: Duration,
) -> Bool {
  not (stopped_writes(before, after) or handed_over(before, after))
    or (heard is some(sent_at) and now <= sent_at + 50ms)
}
