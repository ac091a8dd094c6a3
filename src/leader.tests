import ./follower { Stage }
import ./helpers { key, put }

// A leader that has been told to leave, and has 5 changes in its log.
type Rig { leader: Leader, limits: PauseLimits, rows: Tables, events: List<NodeEvent> = [] }

fn Rig.new(pause_at: Duration? = none) -> Rig {
  limits = PauseLimits { max_backlog: 3, max_pause: 50ms, pause_at }
  var rig = Rig { leader: Leader.new(0, Tally {}), limits, rows: Tables.of([put(1, "a")]) }
  for _ in 0..5 { rig.update() }
  rig.leader.start_leaving()
  rig
}

fn Rig.update(edit self) {
  done = @leader.tally.done
  @leader.apply_edits(edit @rows, done, [:update(key(1), "edit {done}")])
}

// A report from a follower that has only just received a batch.
fn Rig.report(self, position: Position, stage: Stage = :in_step, now: Duration = 0s) -> Progress {
  Progress { sent_at: now, position, checksum: @rows.checksum, stage, latest_batch_at: now }
}

// Returns whether the report leads to a handover.
fn Rig.deliver(edit self, progress: Progress, now: Duration) -> Bool {
  @leader.hear_progress(progress, @rows.checksum, @limits, now, edit @events) is :hand_over
}

fn Rig.hear(edit self, position: Position, stage: Stage = :in_step, now: Duration = 0s) -> Bool {
  @deliver(@report(position, stage, now), now)
}

// A new report that has every change, from a follower whose latest batch was sent at this time.
fn Rig.hear_of_batch(edit self, latest_batch_at: Duration?, now: Duration) -> Bool {
  @deliver(Progress { ..@report(5, now: now), latest_batch_at }, now)
}

fn Rig.tick(edit self, now: Duration) { @leader.tick(@limits, now, edit @events) }

test "writes pause when the backlog reaches the limit, and not before" {
  var rig = Rig.new()
  expect not rig.hear(1) and not rig.leader.is_paused()
  expect not rig.hear(2) and rig.events == [:paused(3)]

  rig.update()
  expect rig.leader.tally.done == 5
  expect not rig.hear(4)
  expect rig.hear(5)
}

test "writes don't pause until the rows are compared" {
  var rig = Rig.new()
  expect not rig.hear(5, each(Stage.copying, :comparing, :comparing_again))
    and rig.events.is_empty()
}

test "writes don't pause unless the leader was told to leave" {
  var rig = Rig.new()
  rig.leader.restart(edit rig.events)
  expect not rig.hear(5) and rig.events.is_empty()
}

test "a pause is called off if the checksums differ" {
  var rig = Rig.new()
  _ = rig.hear(2)
  expect not rig.deliver(Progress { ..rig.report(5), checksum: rig.rows.checksum + 1 }, 0s)
  expect rig.events == [:paused(3), :resumed(:rows_differ)]
}

test "a slow pause is called off, and the next one waits" {
  var rig = Rig.new()
  _ = rig.hear(2)
  rig.tick(49ms)
  expect rig.leader.is_paused()

  rig.tick(50ms)
  expect rig.events == [:paused(3), :resumed(:timed_out)]
  expect not rig.hear(5, now: 249ms)
  expect rig.hear(5, now: 250ms)
}

test "a restart doesn't cut short the wait for the next pause" {
  var rig = Rig.new()
  _ = rig.hear(2)
  rig.tick(50ms)
  rig.leader.restart(edit rig.events)
  rig.leader.start_leaving()
  expect not rig.hear(5, now: 249ms)
  expect rig.hear(5, now: 250ms)
}

test "a restart ends a pause" {
  var rig = Rig.new()
  _ = rig.hear(2)
  rig.leader.restart(edit rig.events)
  expect rig.events == [:paused(3), :resumed(:crashed)] and not rig.leader.is_paused()
}

test "a report that was overtaken neither starts a pause nor ends one" {
  var rig = Rig.new()
  _ = rig.hear(2, :comparing, now: 20ms)
  _ = rig.hear(2, :in_step, now: 10ms)
  expect rig.events.is_empty()

  _ = rig.hear(2, :in_step, now: 30ms)
  _ = rig.hear(2, :comparing, now: 20ms)
  expect rig.events == [:paused(3)]
}

test "a report that catches up too late calls off the pause, and the next one waits" {
  var rig = Rig.new()
  _ = rig.hear(2)
  expect not rig.hear(5, now: 51ms)
  expect rig.events == [:paused(3), :resumed(:timed_out)]
  expect not rig.hear(5, now: 250ms)
  expect rig.hear(5, now: 251ms)
}

test "a late report that allows no handover is treated like any other" {
  var rig = Rig.new()
  _ = rig.hear(2)
  expect not rig.hear(4, now: 51ms) and rig.leader.is_paused()
  expect not rig.hear(5, :comparing, now: 52ms)
  expect rig.events == [:paused(3), :resumed(:rows_differ)]
}

test "writes pause in the tick at the announced time, with the backlog that's known by then" {
  var rig = Rig.new(pause_at: 1s)
  expect not rig.hear(5, now: each(950ms, 1s))
  rig.update()
  rig.tick(990ms)
  expect rig.events.is_empty()

  rig.tick(1s)
  expect rig.events == [:paused(1)]
  expect rig.hear(6, now: 1050ms)
}

test "an announced pause is called off like any other, and the next one waits" {
  var rig = Rig.new(pause_at: 1s)
  _ = rig.hear(2, now: 990ms)
  rig.tick(1s)
  rig.tick(1040ms)
  expect rig.leader.is_paused()

  rig.tick(1050ms)
  expect rig.events == [:paused(3), :resumed(:timed_out)]
  expect not rig.hear(5, now: 1249ms)
  expect rig.hear(5, now: 1250ms)
}

type Obstacle =
  | no_report
  | copying
  | comparing_again
  | other_checksum
  | backlog
  | no_order
  | out_of_touch

test "if the leader isn't ready at the announced time, a later report begins the pause" {
  var rig = Rig.new(pause_at: 1s)
  match each(Obstacle.all) {
    :no_report => rig.leader.log.confirm(5)
    :copying => _ = rig.hear(5, :copying, now: 990ms)
    :comparing_again => {
      _ = rig.hear(5, now: 970ms)
      _ = rig.hear(5, each(Stage.comparing, :comparing_again), now: 990ms)
      _ = rig.hear(5, now: 980ms)  // This one was overtaken.
    }
    :other_checksum => _ = rig.deliver(Progress { ..rig.report(5, now: 990ms), checksum: 1 }, 990ms)
    :backlog => {
      _ = rig.hear(2, now: 990ms)
      rig.update()
    }
    :no_order => {
      _ = rig.hear(5, now: 990ms)
      rig.leader.restart(edit rig.events)
    }
    :out_of_touch => _ = rig.hear(5, now: 949ms)
  }

  rig.tick(1s)
  rig.leader.start_leaving()
  expect rig.events.is_empty()
  expect rig.hear(rig.leader.log.end, now: 1001ms) and rig.events == [:paused(0)]
}

test "only a report begins a pause once the announced time has been missed" {
  var rig = Rig.new(pause_at: 1s)
  _ = rig.hear(5, now: 990ms)
  rig.tick(1010ms)
  expect rig.events.is_empty()
}

test "a crash before the announced time doesn't move the pause, once the order is repeated" {
  var rig = Rig.new(pause_at: 1s)
  _ = rig.hear(5, now: 960ms)
  rig.leader.restart(edit rig.events)
  rig.leader.start_leaving()
  if each(false, true) { expect not rig.hear(5, now: 999ms) }
  expect rig.events.is_empty()

  rig.tick(1s)
  expect rig.events == [:paused(0)]
}

test "a pause needs word of a batch that was sent at most 50ms ago" {
  var rig = Rig.new()
  expect not rig.hear_of_batch(none, 0s) and not rig.hear_of_batch(49ms, 100ms)
  expect rig.events.is_empty()
  expect rig.hear_of_batch(50ms, 100ms) and rig.events == [:paused(0)]
}

test "a pause that's out of touch waits, and goes on to its handover once it's in touch again" {
  var rig = Rig.new()
  _ = rig.deliver(rig.report(2), 40ms)
  expect not rig.hear_of_batch(0s, 51ms) and rig.leader.is_paused()
  expect rig.hear_of_batch(51ms, 61ms) and rig.events == [:paused(3)]
}

test "a pause that stays out of touch is called off by the tick, and not by a late report" {
  var rig = Rig.new()
  _ = rig.hear(2)
  expect not rig.hear_of_batch(0s, 51ms) and rig.leader.is_paused()

  rig.tick(60ms)
  expect rig.events == [:paused(3), :resumed(:timed_out)]
}

test "an old report that turns up after a crash doesn't put the leader out of touch" {
  var rig = Rig.new(pause_at: 1s)
  _ = rig.hear(5, now: 960ms)
  rig.leader.restart(edit rig.events)
  rig.leader.start_leaving()
  _ = rig.deliver(rig.report(5, now: 900ms), 995ms)
  rig.tick(1s)
  expect rig.events == [:paused(0)]
}
