// Stray writes are repaired, and only reported if they changed a row (rule 15 in NOTES.md).
import server/scenarios { write_file }
import ../events { Event }
import ../faults { Faults }
import ../main { output_of, with_tool }
import ../messages { Node }
import ../network { MessageFaults }
import ../run_helpers {
  busy_workload, differences_in, endless_copy, expect_nothing_went_wrong, small_batches, storm,
}
import ../simulation { Plan, run }
import ../tables { Change }

test "stray writes are found and repaired, and never reach the customer" (seed: Int) {
  workload = busy_workload(60)
  faults = Faults { ..storm, stray_writes: 300 }
  plan = Plan { settings: small_batches, rate: 10, retreat_after: 100ms, faults }
  result = run(workload, plan, seed)
  expect result.final_home == :old_home and not differences_in(result).is_empty()
  expect differences_in(result).all(at => {
    result.timeline.any(fault => fault.event is :stray_write(change) and change.key == at)
  })

  expect_nothing_went_wrong(workload, result)
}

test "stray writes change the follower's rows, and just the changes are reported" (seed: Int) {
  var rig = endless_copy(Faults { messages: MessageFaults { lose: 100 }, stray_writes: 6000 }, seed)
  for _ in 0..500 {
    (before, reported) = (copy rig.database(:new_home).rows, rig.timeline().size)
    rig.advance()
    rows = rig.database(:new_home).rows
    changes =
      rows.differences(before).map(changed => Change { key: changed, row: rows.get(changed) })
    expect rig.timeline()[reported..].map(fault => (fault.node, fault.event))
      == changes.map(change => (Node.new_home, Event.stray_write(change)))
  }

  expect rig.database(:new_home).rows.size() > 0
  expect rig.database(:old_home).rows.differences(busy_workload(0).rows).is_empty()
}

test "a stray write that removes a row which is already gone is neither listed nor counted"
    with scenarios {
  with_tool(() => {
    write_file("shop.txt", "table a\nrow a/1 = x\nrow a/2 = y\ndelete a/2\nupdate a/1 = z\n")
    expect output_of("shop.txt --faults off --rate 1 --stray-writes 60 --seed 3 -v") == """
      Moving 2 rows in 1 table, during 2 edits.

       6ms  the new home finished copying, and has 2 rows
      15ms  the new home finished comparing 1 row
      24ms  the old home paused writes, with a backlog of 0 changes
      24ms  the old home handed over, with matching checksums
      27ms  the new home took over writes
      46ms  the old home finished comparing 1 row

      Pauses       3ms (switched)
      Differences  none
      Edits        2 applied, 0 refused, longest wait 5ms
      Faults       0 crashes, 0 cut links, 0 stray writes
      Messages     420 sent, 0 lost, 0 repeated, 0 delayed

      Done at 1,006ms: the new home serves, and both hold the same 1 row.

      """
  })
}

test "a stray write that shows during a pause calls it off, and is repaired" with scenarios {
  with_tool(() => {
    expect output_of("--faults off --rows 300 --edits 300 --stray-writes 600 --seed 9") == """
      Moving 300 rows in 4 tables, during 300 edits.

       44ms  the new home finished copying, and has 307 rows
       84ms  the new home finished comparing 312 rows
       92ms  the old home paused writes, with a backlog of 12 changes
      102ms  the old home resumed writes, because the rows differed
      105ms  the new home found that the checksums differ, and is comparing again
      114ms  the new home repaired orders/67: found no row, expected "value 20" -> customers/1
      146ms  the new home finished comparing 311 rows
      313ms  the old home paused writes, with a backlog of 9 changes
      321ms  the old home handed over, with matching checksums
      325ms  the new home took over writes
      363ms  the old home finished comparing 314 rows

      Pauses       10ms (called off), 12ms (switched when idle)
      Differences  1 found and repaired
      Edits        300 applied, 0 refused, longest wait 23ms
      Faults       0 crashes, 0 cut links, 1 stray write
      Messages     278 sent, 0 lost, 0 repeated, 0 delayed

      Done at 364ms: the new home serves, and both hold the same 314 rows.

      """
  })
}

test "a stray write that's overwritten is listed, but isn't a difference" with scenarios {
  with_tool(() => {
    expect output_of("--faults heavy --rows 100 --edits 300 --seed 5 -v") == """
      Moving 100 rows in 4 tables, during 300 edits.

       24ms  the new home was hit by a stray write to products/150
       45ms  the new home finished copying, and has 106 rows
       61ms  the new home was cut off from the coordinator, for 85ms
      112ms  the new home finished comparing 86 rows
      122ms  the old home paused writes, with a backlog of 10 changes
      161ms  the old home handed over, with matching checksums
      163ms  the new home took over writes
      175ms  the old home crashed, for 77ms
      183ms  the new home crashed, for 36ms
      277ms  the new home crashed, for 56ms
      425ms  the old home finished comparing 109 rows

      Pauses       41ms (switched)
      Differences  none
      Edits        300 applied, 0 refused, longest wait 85ms
      Faults       3 crashes, 1 cut link, 1 stray write
      Messages     231 sent, 45 lost, 32 repeated, 37 delayed

      Done at 426ms: the new home serves, and both hold the same 109 rows.

      """
  })
}
