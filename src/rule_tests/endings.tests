// When a run is done, and what it says if time runs out (rule 12 in NOTES.md).
import server/scenarios { run_command, write_file }
import ../drill
import ../faults { Faults }
import ../main { output_of, with_tool }
import ../network { MessageFaults }
import ../run_helpers { busy_workload, plan_with }
import ../simulation { Plan, Run, run }

// Each of these ends in another way: moved, moved back, cancelled, or moved back by a cancel.
fn each_ending() -> Plan {
  each(
    plan_with(""),
    Plan { ..plan_with(""), retreat_after: 50ms },
    plan_with("at 0ms: cancel"),
    plan_with("0ms after handover: cancel"),
  )
}

// Adds steps that come in the last millisecond of a run.
fn Run.with_last_steps(self, plan: Plan, actions: [Str]) -> Plan {
  steps = actions.flat_map(action => drill.parse("at {@ended_at.ms() - 1}ms: {action}"))
  Plan { ..plan, drill: (plan.drill else []) + steps }
}

test "however a run would have ended, it runs out of time if the home that serves dies" {
  plan = each_ending()
  plain = run(busy_workload(10), plan, 1)
  home = if plain.final_home == :old_home { "old" } else { "new" }
  (dies, blinks) = ("crash {home} for good", "crash {home} for 1ms")
  actions: List<Str> = each([dies], [dies, blinks], [blinks, dies])
  result = run(busy_workload(10), plain.with_last_steps(plan, actions), 1)
  expect plain.outcome() == :done
  expect result.outcome() == :unfinished and result.ended_at == 2s
  expect not result.ended_as_cancelled()
}

test "a run is unfinished if the home that serves dies at the last moment" with scenarios {
  with_tool(() => {
    write_file("drill.txt", "0ms after compare 2: crash new for good\n")
    expect output_of("--faults off --edits 100 --time-limit 2s --drill drill.txt", code: 3) == """
      Moving 2,000 rows in 4 tables, during 100 edits.

      204ms  the new home finished copying, and has 2,023 rows
      415ms  the new home finished comparing 2,023 rows
      423ms  the old home paused writes, with a backlog of 0 changes
      423ms  the old home handed over, with matching checksums
      424ms  the new home took over writes
      637ms  the old home finished comparing 2,023 rows
      637ms  the new home crashed, for good

      Pauses       1ms (switched when idle)
      Differences  none
      Edits        100 applied, 0 refused, longest wait 17ms
      Faults       1 crash, 0 cut links, 0 stray writes
      Drill        1 done, 0 never reached
      Messages     586 sent, 0 lost, 0 repeated, 0 delayed

      UNFINISHED: time ran out at 2,000ms.
      Old home     following, 0 changes behind
      New home     serving, down

      """
  })
}

test "any other outage in a run's last moment leaves its ending alone" {
  plan = each_ending()
  plain = run(busy_workload(10), plan, 1)
  (home, other) = if plain.final_home == :old_home { ("old", "new") } else { ("new", "old") }
  action = each(
    "crash {home} for 1h",
    "crash {home} for 1152921504606846ms",  // This ends as late as a time can.
    "crash {other} for good",
    "crash coordinator for good",
    "cut {home} -> application for good",
  )

  result = run(busy_workload(10), plain.with_last_steps(plan, [action]), 1)
  expect result.steps?.never_reached == 0 and result.outcome() == :done
  expect result.final_home == plain.final_home and result.ended_at == plain.ended_at
}

test "a run is done if only the other home dies at the last moment" with scenarios {
  with_tool(() => {
    write_file("drill.txt", "0ms after compare 2: crash old for good\n")
    expect output_of("--faults off --edits 100 --time-limit 2s --drill drill.txt") == """
      Moving 2,000 rows in 4 tables, during 100 edits.

      204ms  the new home finished copying, and has 2,023 rows
      415ms  the new home finished comparing 2,023 rows
      423ms  the old home paused writes, with a backlog of 0 changes
      423ms  the old home handed over, with matching checksums
      424ms  the new home took over writes
      637ms  the old home finished comparing 2,023 rows
      637ms  the old home crashed, for good

      Pauses       1ms (switched when idle)
      Differences  none
      Edits        100 applied, 0 refused, longest wait 17ms
      Faults       1 crash, 0 cut links, 0 stray writes
      Drill        1 done, 0 never reached
      Messages     450 sent, 0 lost, 0 repeated, 0 delayed

      Done at 638ms: the new home serves, and both hold the same 2,023 rows.

      """
  })
}

test "with every message lost, time runs out and the old home still serves" {
  plan = Plan { faults: Faults { messages: MessageFaults { lose: 100 } }, time_limit: 1s }
  result = run(busy_workload(10), plan, 1)
  expect result.final_home is none and result.ended_at == 1s
  expect result.cluster.old_home.accepts_writes()
}

test "a run sticks if the new home dies for good after the handover" with scenarios {
  with_tool(() => {
    write_file("drill.txt", "0ms after handover: crash new for good\n")
    expect output_of("--faults off --time-limit 5s --drill drill.txt", code: 3) == """
      Moving 2,000 rows in 4 tables, during 3,000 edits.

      205ms  the new home finished copying, and has 2,009 rows
      432ms  the new home finished comparing 1,986 rows
      443ms  the old home paused writes, with a backlog of 12 changes
      454ms  the old home handed over, with matching checksums
      454ms  the new home crashed, for good

      Pauses       4,557ms (still paused)
      Differences  none
      Edits        441 applied, 0 refused, longest wait 4,559ms
      Faults       1 crash, 0 cut links, 0 stray writes
      Drill        1 done, 0 never reached
      Messages     1,312 sent, 0 lost, 0 repeated, 0 delayed

      UNFINISHED: time ran out at 5,000ms.
      Old home     handing over
      New home     following, 0 changes behind, down

      """
  })
}

test "a run that sticks in a pause gives the true backlog, and not the leader's" with scenarios {
  with_tool(() => {
    for (time_limit, backlog) in [("444ms", 12), ("450ms", 0)] {
      expect run_command("--faults off --time-limit {time_limit}").stdout
        .ends_with("Old home     paused\nNew home     following, {backlog} changes behind\n")
    }
  })
}

test "a cancelled move is unfinished if the old home then dies for good" with scenarios {
  with_tool(() => {
    write_file("drill.txt", "at 100ms: cancel\nat 200ms: crash old for good\n")
    expect output_of("--faults off --edits 400 --time-limit 1s --drill drill.txt", code: 3) == """
      Moving 2,000 rows in 4 tables, during 400 edits.

      100ms  the coordinator was told to cancel the move
      108ms  the old home cancelled the move
      200ms  the old home crashed, for good

      Pauses       none
      Differences  none
      Edits        191 applied, 0 refused, longest wait 809ms
      Faults       1 crash, 0 cut links, 0 stray writes
      Drill        2 done, 0 never reached
      Messages     423 sent, 0 lost, 0 repeated, 0 delayed

      UNFINISHED: time ran out at 1,000ms.
      Old home     serving, down
      New home     copying, 10 changes behind

      """
  })
}
