// Stray writes are repaired, and only reported if they changed a row (rule 15 in NOTES.md).
import server/scenarios { write_file }
import ../events { Event }
import ../faults { Faults }
import ../main { output_of, with_tool }
import ../messages { Node }
import ../network { MessageFaults }
import ../run_helpers {
  busy_workload, differences_in, endless_copy, expect_nothing_went_wrong, small_batches, storm,
}
import ../simulation { Plan, run }
import ../tables { Change }

test "stray writes are found and repaired, and never reach the customer" (seed: Int) {
  workload = busy_workload(60)
  faults = Faults { ..storm, stray_writes: 300 }
  plan = Plan { settings: small_batches, rate: 10, retreat_after: 100ms, faults }
  result = run(workload, plan, seed)
  expect result.final_home == :old_home and not differences_in(result).is_empty()
  expect differences_in(result).all(at => {
    result.timeline.any(fault => fault.event is :stray_write(change) and change.key == at)
  })

  expect_nothing_went_wrong(workload, result)
}

test "stray writes change the follower's rows, and just the changes are reported" (seed: Int) {
  var rig = endless_copy(Faults { messages: MessageFaults { lose: 100 }, stray_writes: 6000 }, seed)
  for _ in 0..500 {
    (before, reported) = (copy rig.database(:new_home).rows, rig.timeline().size)
    rig.advance()
    rows = rig.database(:new_home).rows
    changes =
      rows.differences(before).map(changed => Change { key: changed, row: rows.get(changed) })
    expect rig.timeline()[reported..].map(fault => (fault.node, fault.event))
      == changes.map(change => (Node.new_home, Event.stray_write(change)))
  }

  expect rig.database(:new_home).rows.size() > 0
  expect rig.database(:old_home).rows.differences(busy_workload(0).rows).is_empty()
}

test "a stray write that removes a row which is already gone is neither listed nor counted"
    with scenarios {
  with_tool(() => {
    write_file("shop.txt", "table a\nrow a/1 = x\nrow a/2 = y\ndelete a/2\nupdate a/1 = z\n")
    expect output_of("shop.txt --faults off --rate 1 --stray-writes 60 --seed 3 -v") == """
      Moving 2 rows in 1 table, during 2 edits.

       6ms  the new home finished copying, and has 2 rows
      15ms  the new home finished comparing 1 row
      24ms  the old home paused writes, with a backlog of 0 changes
      24ms  the old home handed over, with matching checksums
      27ms  the new home took over writes
      46ms  the old home finished comparing 1 row

      Pauses       3ms (switched)
      Differences  none
      Edits        2 applied, 0 refused, longest wait 5ms
      Faults       0 crashes, 0 cut links, 0 stray writes
      Messages     420 sent, 0 lost, 0 repeated, 0 delayed

      Done at 1,006ms: the new home serves, and both hold the same 1 row.

      """
  })
}
