// Writes pause at the announced time if they can, and never before it (rule 11 in NOTES.md).
import server/scenarios { CommandResult, run_command, write_file }
import ../database { Settings }
import ../leader { PauseLimits }
import ../main { output_of, with_tool }
import ../run_helpers {
  DrawnStep, TickCount, announced, busy_workload, count_of, drilled, expect_nothing_went_wrong,
  plan_with, small_batches, storm,
}
import ../simulation { Plan, run }

test "no drill pauses writes before the announced time, or breaks another rule" (
  drawn: List<DrawnStep>,
  ticks: TickCount,
  seed: Int,
) {
  pause_at = ticks * 10ms
  result = run(busy_workload(200), announced(drilled(drawn), pause_at), seed)
  expect result.violations.is_empty()
  expect result.pauses.all(pause => pause.started_at >= pause_at)
}

test "without faults, writes pause at just the announced time, even after the last edit" (
  ticks: TickCount,
  seed: Int,
) {
  pause_at = 100ms + ticks * 10ms
  workload = busy_workload(500)
  result = run(workload, announced(Plan {}, pause_at), seed)
  expect result.pauses is [pause]
    and pause.started_at == pause_at
    and pause.ending == if pause_at < 500ms { :switched } else { :switched_when_idle }
  expect_nothing_went_wrong(workload, result)
}

test "writes pause at the announced time" with scenarios {
  with_tool(() => {
    expect output_of("--faults off --pause-at 2s") == """
      Moving 2,000 rows in 4 tables, during 3,000 edits.

        205ms  the new home finished copying, and has 2,009 rows
        432ms  the new home finished comparing 1,986 rows
      2,000ms  the old home paused writes, with a backlog of 10 changes
      2,003ms  the old home handed over, with matching checksums
      2,005ms  the new home took over writes
      2,287ms  the old home finished comparing 2,038 rows

      Pauses       5ms (switched)
      Differences  none
      Edits        3,000 applied, 0 refused, longest wait 21ms
      Faults       0 crashes, 0 cut links, 0 stray writes
      Messages     2,140 sent, 0 lost, 0 repeated, 0 delayed

      Done at 3,014ms: the new home serves, and both hold the same 2,116 rows.

      """
  })
}

test "a retreat doesn't wait for an announced time" with scenarios {
  with_tool(() => {
    expect output_of("--faults off --rate 200 --edits 600 --pause-at 1.5s --retreat-after 500ms")
      == """
        Moving 2,000 rows in 4 tables, during 600 edits.

          205ms  the new home finished copying, and has 2,007 rows
          445ms  the new home finished comparing 2,019 rows
        1,500ms  the old home paused writes, with a backlog of 2 changes
        1,504ms  the old home handed over, with matching checksums
        1,508ms  the new home took over writes
        1,755ms  the old home finished comparing 1,990 rows
        2,012ms  the coordinator ordered a retreat
        2,022ms  the new home paused writes, with a backlog of 4 changes
        2,033ms  the new home handed over, with matching checksums
        2,034ms  the old home took over writes
        2,247ms  the new home finished comparing 1,988 rows

        Pauses       8ms (switched), 12ms (switched)
        Differences  none
        Edits        600 applied, 0 refused, longest wait 21ms
        Faults       0 crashes, 0 cut links, 0 stray writes
        Messages     2,133 sent, 0 lost, 0 repeated, 0 delayed

        Done at 3,005ms: the old home serves, and both hold the same 1,999 rows.

        """
  })
}

test "an announced time that comes before the rows are compared changes nothing" (seed: Int) {
  plan = Plan { settings: small_batches, retreat_after: 50ms, faults: storm }
  plain = run(busy_workload(200), plan, seed)
  compared = plain.timeline.first_where(happening => happening.event is :compared(_))
  pause_at = (compared else panic("the move finishes")).at.round_down(10ms)
  result = run(busy_workload(200), announced(plan, each(0ms, pause_at)), seed)
  expect result.timeline == plain.timeline and result.traffic == plain.traffic
}

test "a backlog over the limit outranks the announced time" {
  settings = Settings { replay_size: 5, limits: PauseLimits { max_backlog: 3, pause_at: 300ms } }
  result = run(busy_workload(500), Plan { settings }, 1)
  expect result.timeline.any(happening => happening.event is :compared(_) and happening.at < 250ms)
  expect result.pauses is [pause] and pause.started_at > 950ms and pause.backlog <= 3
}

test "if the old home is down at the announced time, the pause comes later" with scenarios {
  with_tool(() => {
    write_file("drill.txt", "at 900ms: crash old for 300ms\n")
    expect output_of("--faults off --rate 200 --edits 600 --pause-at 1s --drill drill.txt") == """
      Moving 2,000 rows in 4 tables, during 600 edits.

        205ms  the new home finished copying, and has 2,007 rows
        445ms  the new home finished comparing 2,019 rows
        900ms  the old home crashed, for 300ms
      1,221ms  the old home paused writes, with a backlog of 4 changes
      1,232ms  the old home handed over, with matching checksums
      1,235ms  the new home took over writes
      1,496ms  the old home finished comparing 1,989 rows

      Pauses       14ms (switched)
      Differences  none
      Edits        600 applied, 0 refused, longest wait 310ms
      Faults       1 crash, 0 cut links, 0 stray writes
      Drill        1 done, 0 never reached
      Messages     1,911 sent, 0 lost, 0 repeated, 0 delayed

      Done at 3,007ms: the new home serves, and both hold the same 1,999 rows.

      """
  })
}

test "an announced pause is a drill's pause" {
  plan = announced(plan_with("0ms after pause: crash old for 50ms"), 300ms)
  expect run(busy_workload(500), plan, 1).pauses is [first, second]
    and (first.started_at, first.lasted, first.ending) == (300ms, 50ms, :called_off)
    and second.ending is :switched
}

test "an announced pause that's allowed no time at all is still reported" {
  settings = Settings { limits: PauseLimits { max_pause: 0ms, pause_at: 100ms } }
  expect run(busy_workload(10), Plan { settings }, 1).pauses is [first, _]
    and (first.started_at, first.ending) == (100ms, :called_off)
}

test "after an announced pause is called off, the next begins as usual" with scenarios {
  with_tool(() => {
    write_file("drill.txt", "at 995ms: cut new -> old for 400ms\n")
    expect output_of("--faults off --rate 200 --edits 600 --pause-at 1s --drill drill.txt") == """
      Moving 2,000 rows in 4 tables, during 600 edits.

        205ms  the new home finished copying, and has 2,007 rows
        445ms  the new home finished comparing 2,019 rows
        995ms  the old home was cut off from the new home, for 400ms
      1,000ms  the old home paused writes, with a backlog of 2 changes
      1,100ms  the old home resumed writes, because the other home didn't catch up in time
      1,424ms  the old home paused writes, with a backlog of 19 changes
      1,434ms  the old home handed over, with matching checksums
      1,438ms  the new home took over writes
      1,634ms  the old home finished comparing 1,992 rows

      Pauses       100ms (called off), 14ms (switched)
      Differences  none
      Edits        600 applied, 0 refused, longest wait 112ms
      Faults       0 crashes, 1 cut link, 0 stray writes
      Drill        1 done, 0 never reached
      Messages     2,042 sent, 40 lost, 0 repeated, 0 delayed

      Done at 3,015ms: the new home serves, and both hold the same 1,999 rows.

      """
  })
}

test "whether or not faults spoil the announced pause, a move and a retreat finish" (
  ticks: TickCount,
  seed: Int,
) {
  workload = busy_workload(200)
  result = run(workload, announced(Plan { ..drilled([]), time_limit: 1m }, ticks * 10ms), seed)
  expect result.final_home == :old_home and count_of(result, :took_over) == 2
  expect_nothing_went_wrong(workload, result)
}

test "a run waits for the announced time until its time limit, unless the move is cancelled" {
  waited = run(busy_workload(10), announced(plan_with(""), 2s), 1)
  expect waited.outcome() == :unfinished and waited.ended_at == 2s and waited.pauses.is_empty()

  plan = announced(plan_with("at 100ms: cancel"), 300ms)
  early = run(busy_workload(10), plan, 1)
  expect early.ended_as_cancelled() and early.ended_at < 300ms
  late = run(busy_workload(500), plan, 1)
  expect late.ended_as_cancelled() and late.ended_at > 300ms and late.pauses.is_empty()
}

test "each run waits for the announced time, even if its edits are done" with scenarios {
  with_tool(() => {
    expect output_of("--faults off --edits 100 --pause-at 5s --runs 3") == """
      Switches     none
      When idle    3 pauses, median 2ms, longest 7ms
      Called off   none
      Differences  none

      Done: 3 runs kept every rule.

      """
  })
}

test "an announced time has to fall on a tick" with scenarios {
  with_tool(() => {
    stderr = "move-tenant: --pause-at: must be a multiple of 10ms (see --help)\n"
    for time in ["1005ms", "1ms", "1000001us"] {
      expect run_command("--pause-at {time}") == CommandResult { exit_code: 2, stderr }
    }

    expect output_of("bakery --pause-at 0ms") == output_of("bakery")
  })
}
