// A move and a retreat finish, and keep every row and edit (rules 1 to 3, 5 and 6 in NOTES.md).
import server/scenarios { run_command, write_file }
import ../helpers { SmallEdit }
import ../main { output_of, with_tool }
import ../run_helpers {
  busy_workload, count_of, differences_in, expect_nothing_went_wrong, small_batches, storm,
}
import ../simulation { Plan, Workload, run }
import ../tables { Tables }

test "a customer moves while edits arrive, and the old home is kept current" {
  workload = busy_workload(800)
  result = run(workload, Plan { settings: small_batches }, 1)
  expect result.final_home == :new_home and count_of(result, :took_over) == 1
  expect result.timeline.any(happening => happening.event is :took_over and happening.at < 500ms)
  expect_nothing_went_wrong(workload, result)
}

test "a retreat brings back the edits that the new home took" {
  workload = busy_workload(1200)
  result = run(workload, Plan { settings: small_batches, retreat_after: 200ms }, 1)
  expect result.final_home == :old_home and count_of(result, :took_over) == 2
  expect_nothing_went_wrong(workload, result)
}

test "a customer with no rows and no edits can move" {
  expect run(Workload { rows: Tables.new(), edits: [] }, Plan {}, 1).final_home == :new_home
}

test "any edits survive a move through crashes, on a bad network" (
  edits: List<SmallEdit>,
  seed: Int,
) {
  workload = Workload { ..busy_workload(0), edits: edits.map(small => small.full()) }
  result = run(workload, Plan { settings: small_batches, rate: 50, faults: storm }, seed)
  expect result.final_home == :new_home
  expect_nothing_went_wrong(workload, result)
}

test "crashes and message faults alone never make the copy differ" (seed: Int) {
  workload = busy_workload(600)
  plan = Plan { settings: small_batches, rate: 100, retreat_after: 100ms, faults: storm }
  result = run(workload, plan, seed)
  expect result.final_home == :old_home and differences_in(result).is_empty()
  expect result.timeline.any(happening => happening.event is :crashed(_))
  expect_nothing_went_wrong(workload, result)
}

test "the bakery moves, and can retreat" with scenarios {
  with_tool(() => {
    moved = run_command("bakery --rate 20 --chunk-size 2")
    expect moved.exit_code == 0 and moved.stderr == ""
    expect moved.stdout.contains("Edits        9 applied, 1 refused")
    expect moved.stdout.ends_with("the new home serves, and both hold the same 7 rows.\n")

    back = run_command("bakery --rate 20 --retreat-after 100ms --faults heavy")
    expect back.exit_code == 0
    expect back.stdout.ends_with("the old home serves, and both hold the same 7 rows.\n")
  })
}

test "the README's first move prints what it shows" with scenarios {
  with_tool(() => {
    write_file(
      "shop.txt",
      """
        table customers
        table orders -> customers

        row customers/1 = Ann
        row customers/2 = Bo
        row orders/1 -> customers/1 = open
        row orders/2 -> customers/2 = open

        update orders/1 = paid
        insert orders/3 -> customers/1 = open
        delete customers/2
        update orders/3 = paid

        """,
    )

    expect output_of("shop.txt --rate 20") == """
      Moving 4 rows in 2 tables, during 4 edits.

       7ms  the new home finished copying, and has 4 rows
      17ms  the new home finished comparing 4 rows
      22ms  the old home paused writes, with a backlog of 0 changes
      22ms  the old home handed over, with matching checksums
      24ms  the new home took over writes
      34ms  the old home finished comparing 4 rows

      Pauses       2ms (switched)
      Differences  none
      Edits        4 applied, 0 refused, longest wait 7ms
      Faults       0 crashes, 0 cut links, 0 stray writes
      Messages     87 sent, 2 lost, 1 repeated, 1 delayed

      Done at 165ms: the new home serves, and both hold the same 3 rows.

      """
  })
}
