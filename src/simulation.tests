import ./helpers { SmallEdit, key, put }
import ./leader { PauseLimits, Tally }
import ./model { Model }
import ./network { MessageFaults }

// A customer with 30 rows, and a stream that keeps changing them.
fn busy_workload(edit_count: Size) -> Workload {
  rows = Tables.of(List.filled_by(30, id => put(id, "initial")))
  Workload {
    rows,
    edits: List.filled_by(edit_count, n => Edit.update(key(n * 7 % 30), "edit {n}")),
  }
}

const small_batches = Settings { chunk_size: 4, replay_size: 20 }

const storm = Faults {
  messages: MessageFaults { lose: 20, repeat: 20, delay: 20 },
  crashes: 300,
  cuts: 300,
}

fn Run.differences(self) -> List<Key> {
  @timeline.filter_map(happening => {
    if happening.event is :found_difference(difference) { difference.key } else { none }
  })
}

fn Run.count(self, wanted: Event) -> Int { @timeline.count(happening => happening.event == wanted) }

fn expect_nothing_went_wrong(workload: Workload, result: Run) {
  expect result.violations.is_empty()
  var model = Model {}
  for entry in workload.rows.rows_after(none) { model.rows[entry.key] = entry.value }
  for request in workload.edits { model.apply(request) }
  expect result.cluster.tally() == Tally { done: workload.edits.size, refused: model.refused }
  expect model.matches(result.cluster.old_home.rows) and model.matches(result.cluster.new_home.rows)
}

test "a customer moves while edits arrive, and the old home is kept current" {
  workload = busy_workload(800)
  result = run(workload, Plan { settings: small_batches }, 1)
  expect result.final_home == :new_home and result.count(:took_over) == 1
  expect result.timeline.any(happening => happening.event is :took_over and happening.at < 500ms)
  expect_nothing_went_wrong(workload, result)
}

test "a retreat brings back the edits that the new home took" {
  workload = busy_workload(1200)
  result = run(workload, Plan { settings: small_batches, retreat_after: 200ms }, 1)
  expect result.final_home == :old_home and result.count(:took_over) == 2
  expect_nothing_went_wrong(workload, result)
}

test "a customer with no rows and no edits can move" {
  expect run(Workload { rows: Tables.new(), edits: [] }, Plan {}, 1).final_home == :new_home
}

test "if the replay can't keep up, the pause waits for the edits to ease off" {
  settings = Settings { replay_size: 5, limits: PauseLimits { max_backlog: 3 } }
  result = run(busy_workload(500), Plan { settings }, 1)
  expect result.pauses is [pause] and pause.started_at > 950ms and pause.backlog <= 3
}

test "with every message lost, time runs out and the old home still serves" {
  plan = Plan { faults: Faults { messages: MessageFaults { lose: 100 } }, time_limit: 1s }
  result = run(busy_workload(10), plan, 1)
  expect result.final_home is none and result.ended_at == 1s
  expect result.cluster.old_home.accepts_writes()
}

test "any edits survive a move through crashes, on a bad network" (
  edits: List<SmallEdit>,
  seed: Int,
) {
  workload = Workload { ..busy_workload(0), edits: edits.map(small => small.full()) }
  result = run(workload, Plan { settings: small_batches, rate: 50, faults: storm }, seed)
  expect result.final_home == :new_home
  expect_nothing_went_wrong(workload, result)
}

test "crashes and message faults alone never make the copy differ" (seed: Int) {
  workload = busy_workload(600)
  plan = Plan { settings: small_batches, rate: 100, retreat_after: 100ms, faults: storm }
  result = run(workload, plan, seed)
  expect result.final_home == :old_home and result.differences().is_empty()
  expect result.timeline.any(happening => happening.event is :crashed(_))
  expect_nothing_went_wrong(workload, result)
}

test "stray writes are found and repaired, and never reach the customer" (seed: Int) {
  workload = busy_workload(60)
  faults = Faults { ..storm, stray_writes: 300 }
  plan = Plan { settings: small_batches, rate: 10, retreat_after: 100ms, faults }
  result = run(workload, plan, seed)
  expect result.final_home == :old_home and not result.differences().is_empty()
  expect result.differences().all(at => result.count(:stray_write(at)) > 0)
  expect_nothing_went_wrong(workload, result)
}

test "a seed repeats its run" {
  plan = Plan { settings: small_batches, faults: storm }
  expect run(busy_workload(50), plan, 7).timeline == run(busy_workload(50), plan, 7).timeline
  expect run(busy_workload(50), plan, 7).timeline != run(busy_workload(50), plan, 8).timeline
}

test "without faults, the pause doesn't grow with the customer" {
  size = each(30, 3000)
  workload = Workload {
    ..busy_workload(2000),
    rows: Tables.of(List.filled_by(size, id => put(id, "a"))),
  }

  result = run(workload, Plan {}, 1)
  expect result.pauses is [pause]
    and pause.ending is :switched
    and pause.backlog > 0
    and pause.lasted <= 20ms
}
