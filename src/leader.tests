import ./follower { Stage }
import ./helpers { key, put }

const limits = PauseLimits { max_backlog: 3, max_pause: 50ms }

// A leader that has been told to leave, and has 5 changes in its log.
type Rig { leader: Leader, rows: Tables, events: List<Event> = [] }

fn Rig.new() -> Rig {
  var rig = Rig { leader: Leader.new(0, Tally {}), rows: Tables.of([put(1, "a")]) }
  for _ in 0..5 { rig.update() }
  rig.leader.start_leaving()
  rig
}

fn Rig.update(edit self) {
  done = @leader.tally.done
  @leader.apply_edits(edit @rows, done, [:update(key(1), "edit {done}")])
}

fn Rig.hear(edit self, position: Position, stage: Stage = :in_step, now: Duration = 0s) -> Bool {
  progress = Progress { sent_at: now, position, checksum: @rows.checksum, stage }
  @leader.hear_progress(progress, @rows.checksum, limits, now, edit @events)
}

test "writes pause when the backlog reaches the limit, and not before" {
  var rig = Rig.new()
  expect not rig.hear(1) and not rig.leader.is_paused()
  expect not rig.hear(2) and rig.events == [:paused(3)]

  rig.update()
  expect rig.leader.tally.done == 5
  expect not rig.hear(4)
  expect rig.hear(5)
}

test "writes don't pause until the rows are compared" {
  var rig = Rig.new()
  expect not rig.hear(5, each(Stage.copying, :comparing)) and rig.events.is_empty()
}

test "writes don't pause unless the leader was told to leave" {
  var rig = Rig.new()
  rig.leader.restart(edit rig.events)
  expect not rig.hear(5) and rig.events.is_empty()
}

test "a pause is called off if the checksums differ" {
  var rig = Rig.new()
  _ = rig.hear(2)
  progress = Progress { sent_at: 0s, position: 5, checksum: rig.rows.checksum + 1, stage: :in_step }
  expect not rig.leader.hear_progress(progress, rig.rows.checksum, limits, 0s, edit rig.events)
  expect rig.events == [:paused(3), :resumed(:rows_differ)]
}

test "a slow pause is called off, and the next one waits" {
  var rig = Rig.new()
  _ = rig.hear(2)
  rig.leader.tick(49ms, edit rig.events)
  expect rig.leader.is_paused()

  rig.leader.tick(50ms, edit rig.events)
  expect rig.events == [:paused(3), :resumed(:timed_out)]
  expect not rig.hear(5, now: 249ms)
  expect rig.hear(5, now: 250ms)
}

test "a restart doesn't cut short the wait for the next pause" {
  var rig = Rig.new()
  _ = rig.hear(2)
  rig.leader.tick(50ms, edit rig.events)
  rig.leader.restart(edit rig.events)
  rig.leader.start_leaving()
  expect not rig.hear(5, now: 249ms)
  expect rig.hear(5, now: 250ms)
}

test "a restart ends a pause" {
  var rig = Rig.new()
  _ = rig.hear(2)
  rig.leader.restart(edit rig.events)
  expect rig.events == [:paused(3), :resumed(:crashed)] and not rig.leader.is_paused()
}

test "a report that was overtaken neither starts a pause nor ends one" {
  var rig = Rig.new()
  _ = rig.hear(2, :comparing, now: 20ms)
  _ = rig.hear(2, :in_step, now: 10ms)
  expect rig.events.is_empty()

  _ = rig.hear(2, :in_step, now: 30ms)
  _ = rig.hear(2, :comparing, now: 20ms)
  expect rig.events == [:paused(3)]
}

test "a report that catches up too late calls off the pause, and the next one waits" {
  var rig = Rig.new()
  _ = rig.hear(2)
  expect not rig.hear(5, now: 51ms)
  expect rig.events == [:paused(3), :resumed(:timed_out)]
  expect not rig.hear(5, now: 250ms)
  expect rig.hear(5, now: 251ms)
}

test "a late report that allows no handover is treated like any other" {
  var rig = Rig.new()
  _ = rig.hear(2)
  expect not rig.hear(4, now: 51ms) and rig.leader.is_paused()
  expect not rig.hear(5, :comparing, now: 52ms)
  expect rig.events == [:paused(3), :resumed(:rows_differ)]
}
