// Correct nodes never break a rule, so these tests put the homes into bad states by hand.
import ./application { Application }
import ./chunks { Difference }
import ./coordinator { Coordinator }
import ./database { Database, Settings }
import ./follower { Progress }
import ./helpers { delete, edits_from, key, put }
import ./messages { Envelope, Message }

fn serving(value: Str) -> Database { Database.old_home(Tables.of([put(1, value)]), Settings {}) }

fn following() -> Database { Database.new_home(Settings {}) }

fn paused_with_two_changes() -> Database {
  var database = serving("a")
  update = Edit.update(key(1), "b")
  progress = Progress {
    sent_at: 0s,
    position: 0,
    checksum: 0,
    stage: :in_step,
    latest_batch_at: 0s,
  }

  for message in [Message.edits(edits_from(0, [update, update])), :leave, :progress(progress)] {
    _ = database.receive(Envelope { from: :new_home, to: :old_home, term: 0, message }, 0s)
  }

  database
}

fn pair(take old_home: Database, take new_home: Database) -> Cluster {
  application = Application.new([:delete(key(1)), :delete(key(2))], 1)  // It is busy for 1s.
  Cluster { old_home, new_home, coordinator: Coordinator.new(none), application }
}

test "each pause is timed until a home accepts writes again" {
  var referee = Referee.new(2)
  referee.watch(pair(serving("b"), following()), 5ms)
  referee.watch(pair(paused_with_two_changes(), following()), 10ms)
  referee.watch(pair(serving("b"), following()), 25ms)
  referee.watch(pair(paused_with_two_changes(), following()), 30ms)
  referee.watch(pair(paused_with_two_changes(), following()), 31ms)
  referee.watch(pair(paused_with_two_changes(), serving("b")), 37ms)
  referee.watch(pair(paused_with_two_changes(), serving("b")), 99ms)
  expect referee.violations.is_empty()
  expect referee.pauses == [
    Pause { started_at: 10ms, lasted: 15ms, backlog: 2, ending: :called_off },
    Pause { started_at: 30ms, lasted: 7ms, backlog: 2, ending: :switched },
  ]
}

test "two homes that accept writes are caught" {
  var referee = Referee.new(2)
  referee.watch(pair(serving("a"), serving("a")), 0s)
  expect referee.violations == [:two_writers]
}

test "an early pause and a switch to different rows are caught" {
  var referee = Referee.new(1)
  referee.watch(pair(paused_with_two_changes(), following()), 0s)
  referee.watch(pair(paused_with_two_changes(), serving("not b")), 1ms)
  expect referee.violations == [:paused_early(2), :switched_with_differences(1)]
}

test "a stray write explains just one difference, in its own row" {
  var referee = Referee.new(0)
  referee.hear(:new_home, :stray_write(delete(1)))
  for id in [2, 1, 1] {
    difference = Difference { key: key(id), expected: none, found: none }
    referee.hear(:new_home, :found_difference(difference))
  }

  expect referee.violations == [:unexplained_difference(key(2)), :unexplained_difference(key(1))]
}

test "a home that lost an edit is caught" {
  var referee = Referee.new(0)
  stream = [Edit.update(key(1), "b"), :delete(key(9))]
  referee.check_final_rows(pair(serving("a"), serving("b")), Tables.of([put(1, "a")]), stream)
  expect referee.violations == [:wrong_final_rows(:old_home, 1)]
}
