// A run that ends while a mismatch is open says so (rule 14 in NOTES.md).
import server/scenarios { write_file }
import ../faults { Faults }
import ../helpers { key, put }
import ../main { output_of, with_tool }
import ../messages { Node, homes }
import ../report
import ../run_helpers { TickCount, busy_workload, differences_in, plan_with, small_batches }
import ../scenario { Scenario }
import ../simulation { Plan, Rig, Run }
import ../sweep { Sweep }

fn Run.expect_differences_line(self, is_open: Bool) {
  repaired = "{differences_in(self).size} found and repaired"
  expected = if is_open {
    "{repaired}, 1 mismatch left open"
  } else if differences_in(self).is_empty() {
    "none"
  } else {
    repaired
  }

  var sweep = Sweep {}
  sweep.add(1, self)
  customer = Scenario { table_names: ["a"], workload: busy_workload(0) }
  for text in [report.of_run(customer, self, false), report.of_sweep(sweep)] {
    expect text.lines().has("Differences  {expected}")
  }
}

test "whenever and however a run ends, its report says if a home is still comparing again" (
  cancel_at: TickCount?,
  seed: Int,
) {
  steps = if cancel_at is some(ticks) { "at {ticks * 10}ms: cancel" } else { "" }
  faults = Faults { crashes: 300, stray_writes: 3000 }
  plan = Plan { ..plan_with(steps), rate: 200, retreat_after: 50ms, faults }
  var rig = Rig.new(busy_workload(120), plan, seed), open = Set<Node>()
  while not rig.is_done() and rig.now() < 1s {
    (terms, reported) = (homes.map(home => rig.database(home).term), rig.timeline().size)
    rig.advance()

    // A home only skips a term when it declines a handover.
    for index, home in homes {
      if rig.database(home).term == terms[index] + 2 { open.add(home) }
    }

    for happening in rig.timeline()[reported..] {
      if happening.event is :checksums_differ { open.add(happening.node) }
      if happening.event is :compared(_) | :took_over { open.swap_remove(happening.node) }
    }

    if rig.now().ms() % 7 == 0 or rig.is_done() {
      rig.so_far().expect_differences_line(is_open: not open.is_empty())
    }
  }
}

test "a declined handover is a mismatch, which is open until the rows are compared" {
  var rig = Rig.new(busy_workload(0), Plan { settings: small_batches }, 1)
  rig.advance_until(:handed_over)
  rig.inject_stray_write(put(17, "stray write"))
  rig.advance_until(:resumed(:declined))
  while rig.timeline().last()?.event is not some(:compared(_)) {
    rig.so_far().expect_differences_line(is_open: true)
    rig.advance()
  }

  expect differences_in(rig.so_far()) == [key(17)]
  rig.so_far().expect_differences_line(is_open: false)
}

test "a run that ends while a home is comparing again leaves a mismatch open" with scenarios {
  with_tool(() => {
    write_file("drill.txt", "at 2s: cancel\n")
    expect output_of("--rows 5000 --stray-writes 60 --seed 55 --drill drill.txt") == """
      Moving 5,000 rows in 4 tables, during 3,000 edits.

      1,016ms  the new home finished copying, and has 5,020 rows
      2,000ms  the coordinator was told to cancel the move
      2,003ms  the old home cancelled the move
      2,125ms  the new home finished comparing 5,064 rows
      2,777ms  the new home found that the checksums differ, and is comparing again

      Pauses       none
      Differences  0 found and repaired, 1 mismatch left open
      Edits        3,000 applied, 0 refused, longest wait 212ms
      Faults       4 crashes, 4 cut links, 2 stray writes
      Drill        1 done, 0 never reached
      Messages     2,169 sent, 124 lost, 103 repeated, 122 delayed

      Done at 3,003ms: the move was cancelled, and the old home holds 5,103 rows.

      """
  })
}

test "--runs adds up the mismatches that were left open" with scenarios {
  with_tool(() => {
    write_file("drill.txt", "at 2s: cancel\n")
    expect output_of("--rows 5000 --stray-writes 60 --seed 50 --runs 10 --drill drill.txt") == """
      Switches     8 pauses, median 10ms, longest 26ms
      When idle    2 pauses, median 4ms, longest 4ms
      Called off   1 pause, median 19ms, longest 19ms
      Differences  22 found and repaired, 4 mismatches left open
      Drill        10 done, 0 never reached
      Cancelled    5 runs

      Done: 10 runs kept every rule.

      """
  })
}

test "a run that runs out of time just after a declined handover leaves a mismatch open"
    with scenarios {
  with_tool(() => {
    options =
      "--faults off --rows 300 --edits 300 --stray-writes 600 --seed 108 --time-limit 120ms -v"
    expect output_of(options, code: 3) == """
      Moving 300 rows in 4 tables, during 300 edits.

       47ms  the new home finished copying, and has 304 rows
       85ms  the new home finished comparing 309 rows
      101ms  the new home was hit by a stray write to items/273
      102ms  the old home paused writes, with a backlog of 0 changes
      102ms  the old home handed over, with matching checksums
      105ms  the old home resumed writes, because the other home found that its rows differed

      Pauses       3ms (called off)
      Differences  0 found and repaired, 1 mismatch left open
      Edits        111 applied, 0 refused, longest wait 21ms
      Faults       0 crashes, 0 cut links, 1 stray write
      Messages     107 sent, 0 lost, 0 repeated, 0 delayed

      UNFINISHED: time ran out at 120ms.
      Old home     serving
      New home     comparing, 0 changes behind

      """
  })
}
