// Tests the simulation itself. src/rule_tests has the rules of a move.
import ./follower { Follower }
import ./helpers { Word, key, put, put_or_delete }
import ./leader { PauseLimits }
import ./messages { Envelope }
import ./run_helpers {
  DrawnStep, busy_workload, drill_of, endless_copy, plan_with, small_batches, storm, was_cut,
  was_down,
}
import ./tables { Change, Row }

// A run that a test takes a millisecond at a time.
pub type Rig { world: World, workload: Workload }

pub fn Rig.new(workload: Workload, plan: Plan, seed: Int) -> Rig {
  Rig { world: World.new(workload, plan, seed), workload }
}

pub fn Rig.now(self) -> Duration { @world.now }

pub fn Rig.timeline(self) -> [Happening] { @world.timeline }

pub fn Rig.database(self, home: Home) -> edit Database { @world.cluster.database(home) }

pub fn Rig.is_done(self) -> Bool { @world.final_home() is not none }

pub fn Rig.advance(edit self) { @world.advance() }

// Stops after the first millisecond that ends with this event.
pub fn Rig.advance_until(edit self, event: Event) {
  while @timeline().last()?.event != event { @advance() }
}

// Spoils the new home's copy, and tells the referee.
pub fn Rig.inject_stray_write(edit self, change: Change) {
  expect @database(:new_home).stray_write(change)
  @world.record(:new_home, :stray_write(change))
}

pub fn Rig.finish(take self, time_limit: Duration) -> Run { @world.finish(@workload, time_limit) }

// The run, as it would be if time ran out now.
pub fn Rig.so_far(self) -> Run { @finish(@now()) }

// Simulates one millisecond, and returns the messages that arrived in it.
fn Rig.advance_and_listen(edit self) -> List<Envelope> {
  var network = copy @world.network, arrivals = List<Envelope>()
  while network.next_arrival(@now()) is some(envelope) { arrivals.push(envelope) }
  @advance()
  arrivals
}

fn Rig.expect_silence_just_when_reported(edit self) {
  links = [(Node.old_home, Node.coordinator), (:old_home, :application), (:new_home, :old_home)]
  for _ in 0..300 {
    tick = @now()
    var heard = Set<(Node, Node)>()
    for _ in 0..tick_ms {
      for envelope in @advance_and_listen() {
        if envelope.message is :serving | :progress(_) { heard.add((envelope.from, envelope.to)) }
      }
    }

    for (from, to) in links {
      is_silenced = was_down(@timeline(), from, tick) or was_cut(@timeline(), from, to, tick)
      expect heard.has((from, to)) == not is_silenced
    }
  }
}

// Whether the home holds something that a crash loses: an order to leave, or a chunk that waits.
fn Rig.has_unsaved_state(self, home: Home) -> Bool {
  match @database(home).role {
    :leading(leader) => leader.phase is not :staying
    :handing_over(_) => false
    :following(follower) => follower.chunk_request() is none
  }
}

// Finishes a run that has to end as broken.
fn Rig.violations(take self) -> List<Violation> {
  result = @finish(5s)
  expect result.outcome() == :broken
  result.violations
}

// The faults are those that the plan and the seed ask for, and each does what the timeline says.

test "a seed repeats its run" {
  plan = Plan { settings: small_batches, faults: storm }
  expect run(busy_workload(50), plan, 7).timeline == run(busy_workload(50), plan, 7).timeline
  expect run(busy_workload(50), plan, 7).timeline != run(busy_workload(50), plan, 8).timeline
}

test "each kind of message fault in the plan reaches the network" {
  traffic = run(busy_workload(50), Plan { faults: Faults { messages: storm.messages } }, 1).traffic
  expect traffic.lost > 0 and traffic.repeated > 0 and traffic.delayed > 0
}

test "a stray write may hit a row that an edit inserts" {
  workload = Workload {
    rows: Tables.of([put(1, "a")]),
    edits: [:insert(key(2), Row { value: "b" })],
  }

  expect workload.keys() == [key(1), key(2)]
}

test "a node is heard at every tick, except during the crashes and cuts that are reported" (
  seed: Int,
) {
  var rig = endless_copy(Faults { crashes: 600, cuts: 1800 }, seed)
  rig.expect_silence_just_when_reported()
  expect rig.world.network.traffic.lost > 0
}

test "planned and random outages each last their time, however they overlap" (
  drawn: List<DrawnStep>,
  seed: Int,
) {
  // A drill may stop the edits, so it's the number of rows that keeps this copy from ending.
  workload = Workload { rows: Tables.of(List.filled_by(300, id => put(id, "a"))), edits: [] }
  faults = Faults { crashes: 600, cuts: 1800 }
  plan = Plan { settings: Settings { chunk_size: 1 }, faults, drill: drill_of(drawn) }
  var rig = Rig.new(workload, plan, seed)
  rig.expect_silence_just_when_reported()
}

test "a crashed node neither answers its messages nor changes its rows" (seed: Int) {
  var rig = endless_copy(Faults { crashes: 1200 }, seed), ignored = 0
  for _ in 0..3000 {
    now = rig.now()
    before = homes.map(home => rig.database(home).rows.checksum)
    for envelope in rig.advance_and_listen() {
      expect [1, 2, 3, 4].any(ms => not was_down(rig.timeline(), envelope.from, now - ms * 1ms))
      if was_down(rig.timeline(), envelope.to, now) { ignored += 1 }
    }

    for index, home in homes {
      if was_down(rig.timeline(), home, now) {
        expect rig.database(home).rows.checksum == before[index]
      }
    }
  }

  expect ignored > 0
}

test "a home comes back from a crash without what it only held in memory" {
  home = each(homes)
  var rig = endless_copy(Faults { crashes: 300 }, 1), losses = 0
  for _ in 0..4000 {
    now = rig.now()
    had_unsaved_state = rig.has_unsaved_state(home)
    rig.advance()
    if was_down(rig.timeline(), home, now - 1ms) and not was_down(rig.timeline(), home, now) {
      expect not rig.has_unsaved_state(home)
      if had_unsaved_state { losses += 1 }
    }
  }

  expect losses > 0
}

// Correct nodes never break a rule, so the rest sabotage a run, and expect its result to say so.

test "a run in which the copy goes wrong by itself is broken" {
  var rig = Rig.new(busy_workload(0), Plan { settings: small_batches }, 1)
  rig.advance_until(:copied(30))
  expect rig.timeline().size == 1
  expect rig.database(:new_home).stray_write(put(17, "never reported"))
  expect rig.violations() == [:unexplained_difference(key(17))]
}

test "a stray write that the first copy overwrote doesn't excuse a later fault in its row" {
  var rig = Rig.new(busy_workload(0), Plan { settings: small_batches }, 1)
  rig.inject_stray_write(put(17, "stray write"))
  rig.advance_until(:copied(30))
  expect rig.database(:new_home).stray_write(put(17, "never reported"))
  expect rig.violations() == [:unexplained_difference(key(17))]
}

test "a difference is only put down to a stray write that left just that, in that home" (
  stray: Word?,
  damage: Word?,
) {
  var rig = Rig.new(busy_workload(0), Plan { settings: small_batches }, 1)
  rig.inject_stray_write(put(17, "something to delete"))
  rig.inject_stray_write(put_or_delete(17, stray))
  home = each(homes)
  while rig.database(home).role is not :following(Follower { stage: :comparing, .. }) {
    rig.advance()
  }

  expect rig.database(home).stray_write(put_or_delete(17, damage))
  is_explained = home is :new_home and damage == stray
  expect rig.finish(5s).violations
    == if is_explained { [] } else { [:unexplained_difference(key(17))] }
}

test "a run that loses an edit is broken" {
  var rig = Rig.new(busy_workload(10), Plan {}, 1)
  rig.world.cluster.application = Application.new(busy_workload(9).edits, 1000)
  expect rig.violations() == [:wrong_final_rows(:old_home, 1), :wrong_final_rows(:new_home, 1)]
}

test "a cancelled run that loses an edit is broken" {
  var rig = Rig.new(busy_workload(10), plan_with("at 0ms: cancel\nat 0ms: crash new for good"), 1)
  rig.world.cluster.application = Application.new(busy_workload(9).edits, 1000)
  expect rig.violations() == [:wrong_final_rows(:old_home, 1)]
}

test "a run is broken just when it pauses with more backlog than its plan allows" {
  workload = busy_workload(500)
  lax = Settings { replay_size: 5, limits: PauseLimits { max_backlog: 1000, max_pause: 1h } }
  backlog = run(workload, Plan { settings: lax }, 1).pauses[0].backlog
  limit = each(backlog - 1, backlog)

  settings = Settings { ..lax, limits: PauseLimits { max_backlog: limit } }
  var rig = Rig.new(workload, Plan { settings }, 1)
  rig.database(:old_home) = Database.old_home(workload.rows, lax)
  expect rig.finish(5s).violations == if limit < backlog { [:paused_early(backlog)] } else { [] }
}

test "a run with two writers is broken, even if it never finishes" {
  var rig = Rig.new(busy_workload(0), Plan {}, 1)
  rig.database(:new_home) = rig.database(:old_home)
  expect rig.violations() == [:two_writers]
}
