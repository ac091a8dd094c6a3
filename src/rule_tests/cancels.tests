// A cancel keeps the customer in the old home, or brings them back (rules 9 and 10 in NOTES.md).
import server/scenarios { write_file }
import ../drill { Milestone }
import ../events { Event }
import ../helpers { put }
import ../main { output_of, with_tool }
import ../model { Model }
import ../run_helpers {
  DrawnStep, Span, busy_workload, count_of, drilled, expect_nothing_went_wrong, plan_with,
}
import ../simulation { Plan, Rig, Run, run }

fn Run.events_after(self, event: Event) -> List<Event> {
  first = @timeline.find_where(happening => happening.event == event) else return []
  @timeline[first + 1..].map(happening => happening.event)
}

test "once every outage is over, a cancel keeps the customer in the old home or brings them back" (
  others: List<DrawnStep>,
  time: Span,
  milestone: Milestone,
  retreat_after: Span?,
  seed: Int,
) {
  passing = others.filter(step => step.action is not :crash(_, none) | :cut(_, none))
  drawn = passing + [DrawnStep { time, after: (milestone, 1), action: :cancel }]
  plan = Plan { ..drilled(drawn), retreat_after: retreat_after?.length, time_limit: 1m }
  workload = busy_workload(200)
  result = run(workload, plan, seed)
  expect result.outcome() == :done
  if count_of(result, :told_to_cancel) > 0 { expect result.final_home == :old_home }

  counts =
    (count_of(result, :cancelled), count_of(result, :retreat_ordered), count_of(result, :took_over))
  if result.ended_as_cancelled() {
    expect counts == (1, 0, 0) and result.events_after(:told_to_cancel).has(:cancelled)
    expect not result.events_after(:cancelled).any(event => event is :paused(_) | :handed_over)
    expect Model.of(workload.rows, workload.edits).matches(result.cluster.old_home.rows)
  } else {
    expect counts == if result.final_home == :old_home { (0, 1, 2) } else { (0, 0, 1) }
    expect_nothing_went_wrong(workload, result)
  }
}

test "the old home only learns of a cancel once a message can get through" {
  outage = each("crash coordinator", "crash old", "cut coordinator -> old")
  plan = plan_with("at 0ms: {outage} for 500ms\nat 100ms: cancel")
  result = run(busy_workload(10), plan, 1)
  expect result.ended_as_cancelled()
  expect result.timeline.any(
    happening => happening.event is :cancelled and 500ms < happening.at < 510ms
  )
}

test "a move can be cancelled with the new home dead and the coordinator down" with scenarios {
  with_tool(() => {
    write_file(
      "drill.txt",
      """
        at 100ms: crash new for good
        at 900ms: crash coordinator for 500ms
        at 1s: cancel
        at 2s: crash old for 300ms
        0ms after pause: cancel

        """,
    )

    expect output_of("--runs 5 --drill drill.txt") == """
      Switches     none
      Called off   none
      Differences  none
      Drill        20 done, 5 never reached
      Cancelled    5 runs

      Done: 5 runs kept every rule.

      """
  })
}

test "a cancel ends a pause in which the new home has died" with scenarios {
  with_tool(() => {
    write_file("drill.txt", "0ms after pause: cancel\n0ms after pause: crash new for good\n")
    expect output_of("--faults off --drill drill.txt --runs 1").contains("\nCancelled    1 run\n\n")
    expect output_of("--faults off --drill drill.txt") == """
      Moving 2,000 rows in 4 tables, during 3,000 edits.

      205ms  the new home finished copying, and has 2,009 rows
      432ms  the new home finished comparing 1,986 rows
      443ms  the old home paused writes, with a backlog of 12 changes
      443ms  the coordinator was told to cancel the move
      443ms  the new home crashed, for good
      446ms  the old home cancelled the move
      446ms  the old home resumed writes, because the move was cancelled

      Pauses       3ms (called off)
      Differences  none
      Edits        3,000 applied, 0 refused, longest wait 17ms
      Faults       1 crash, 0 cut links, 0 stray writes
      Drill        2 done, 0 never reached
      Messages     1,676 sent, 0 lost, 0 repeated, 0 delayed

      Done at 3,003ms: the move was cancelled, and the old home holds 2,116 rows.

      """
  })
}

test "a cancel that missed the handover takes effect if the handover is declined" {
  var rig = Rig.new(busy_workload(800), plan_with("0ms after handover: cancel"), 1)
  rig.advance_until(:told_to_cancel)
  rig.inject_stray_write(put(17, "stray write"))
  result = rig.finish(2s)
  expect result.ended_as_cancelled() and result.events_after(:resumed(:declined)).has(:cancelled)
  expect result.pauses is [pause] and pause.ending is :called_off
}

test "a cancel can't undo a handover to a dead home" with scenarios {
  with_tool(() => {
    write_file("drill.txt", "0ms after handover: crash new for good\nat 1s: cancel\n")
    expect output_of("--faults off --time-limit 5s --runs 2 --drill drill.txt", code: 3) == """
      Switches     none
      Called off   none
      Differences  none
      Drill        4 done, 0 never reached

      UNFINISHED: --seed 1 ran out of time.
      UNFINISHED: --seed 2 ran out of time.

      """
  })
}

test "a cancelled move is unfinished until the edits are confirmed" {
  result = run(busy_workload(500), plan_with("at 0ms: cancel\nat 100ms: crash old for good"), 1)
  expect count_of(result, :cancelled) == 1
  expect result.outcome() == :unfinished and not result.ended_as_cancelled()
}

test "a cancel that misses the handover leads to a retreat, without --retreat-after's wait"
    with scenarios {
  with_tool(() => {
    write_file("drill.txt", "0ms after handover: cancel\n")
    options = "--faults off --rows 200 --edits 400 --retreat-after 1h --drill drill.txt"
    expect output_of(options) == """
      Moving 200 rows in 4 tables, during 400 edits.

       24ms  the new home finished copying, and has 204 rows
       57ms  the new home finished comparing 217 rows
       61ms  the old home paused writes, with a backlog of 0 changes
       61ms  the old home handed over, with matching checksums
       61ms  the coordinator was told to cancel the move
       64ms  the new home took over writes
       68ms  the coordinator ordered a retreat
      107ms  the old home finished comparing 226 rows
      123ms  the new home paused writes, with a backlog of 0 changes
      123ms  the new home handed over, with matching checksums
      126ms  the old home took over writes
      165ms  the new home finished comparing 233 rows

      Pauses       3ms (switched), 3ms (switched)
      Differences  none
      Edits        400 applied, 0 refused, longest wait 22ms
      Faults       0 crashes, 0 cut links, 0 stray writes
      Drill        1 done, 0 never reached
      Messages     296 sent, 0 lost, 0 repeated, 0 delayed

      Done at 415ms: the old home serves, and both hold the same 236 rows.

      """
  })
}

test "a cancelled move doesn't wait for the announced time" with scenarios {
  with_tool(() => {
    write_file("drill.txt", "at 300ms: cancel\n")
    expect output_of("--faults off --rows 200 --edits 400 --pause-at 10s --drill drill.txt") == """
      Moving 200 rows in 4 tables, during 400 edits.

       24ms  the new home finished copying, and has 204 rows
       57ms  the new home finished comparing 217 rows
      300ms  the coordinator was told to cancel the move
      302ms  the old home cancelled the move

      Pauses       none
      Differences  none
      Edits        400 applied, 0 refused, longest wait 17ms
      Faults       0 crashes, 0 cut links, 0 stray writes
      Drill        1 done, 0 never reached
      Messages     299 sent, 0 lost, 0 repeated, 0 delayed

      Done at 407ms: the move was cancelled, and the old home holds 236 rows.

      """
  })
}
