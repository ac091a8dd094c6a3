// A drill's steps happen when they're due, and break no rule (2 and 5 in NOTES.md, above all).
import server/scenarios { write_file }
import ../drill { Action, Step }
import ../events { Event }
import ../main { output_of, with_tool }
import ../messages { Node, homes }
import ../model { Model }
import ../run_helpers { DrawnStep, busy_workload, drill_of, drilled }
import ../schedule { StepCounts }
import ../simulation { Happening, Run, run }

const example_drill: [u8] = embed "../../examples/drill.txt"

// Works out from the whole timeline when a step was due, without a Schedule.
fn Run.due_time(self, step: Step) -> Duration? {
  match step.when {
    :at(time) => time
    :after(delay, milestone, number) => {
      matching = @timeline.filter(
        happening => "{happening.event}".trim_prefix(":").starts_with(milestone.name)
      )
      (try matching.get(number - 1)).at + delay
    }
  }
}

fn listing_of(action: Action, at: Duration) -> Happening {
  (node, event) = match action {
    :crash(crash) => (crash.node, Event.crashed(crash.lasts))
    :cut(cut) => (cut.to, Event.cut_off(cut.from, cut.lasts))
    :cancel => (Node.coordinator, Event.told_to_cancel)
  }

  Happening { at, node, event, is_planned: true }
}

test "no drill breaks a rule or loses an edit, whether or not the run finishes" (
  drawn: List<DrawnStep>,
  seed: Int,
) {
  workload = busy_workload(200)
  result = run(workload, drilled(drawn), seed)
  expect result.violations.is_empty()

  saved = result.cluster.tally().done
  model = Model.of(workload.rows, workload.edits[..saved])
  expect saved >= result.cluster.application.confirmed
  expect homes.any(home => {
    database = result.cluster.database(home)
    database.role is not :following(_) and model.matches(database.rows)
  })
}

test "each step that's reached happens once, last in its millisecond, with ties in order" (
  drawn: List<DrawnStep>,
  seed: Int,
) {
  result = run(busy_workload(200), drilled(drawn), seed)
  reached = drill_of(drawn)
    .filter_map(step => listing_of(step.action, try result.due_time(step)))
    .filter(happening => happening.at < result.ended_at)
  unplanned = result.timeline.filter(happening => not happening.is_planned)
  expect result.timeline == (unplanned + reached).sorted_by(happening => happening.at)
  expect result.steps == StepCounts { done: reached.size, never_reached: drawn.size - reached.size }
}

test "until its first step, a run is just as it is without the drill" (
  drawn: DrawnStep,
  seed: Int,
) {
  plain = run(busy_workload(200), drilled([]), seed)
  result = run(busy_workload(200), drilled([drawn]), seed)
  if result.timeline.find_where(happening => happening.is_planned) is some(first) {
    expect result.timeline[..first]
      == plain.timeline.filter(happening => happening.at <= result.timeline[first].at)
  } else {
    expect result.timeline == plain.timeline and result.ended_at == plain.ended_at
  }
}

test "an empty drill is reported, and changes nothing else" with scenarios {
  with_tool(() => {
    write_file("drill.txt", "# Nothing yet.\n")
    line = "\nDrill        0 done, 0 never reached"
    for (command, next) in [("bakery -v", "\nMessages"), ("bakery --runs 2", "\n\nDone")] {
      expect output_of("{command} --drill drill.txt")
        == output_of(command).replace(next, line + next)
    }
  })
}

test "a short crash doesn't end a longer one, and missed steps are counted" with scenarios {
  with_tool(() => {
    write_file(
      "drill.txt",
      """
        0ms after takeover 2: cut old -> application for 300ms
        at 100ms: crash new for 200ms
        at 150ms: crash new for 50ms
        1ms after pause 9: crash old for 1s
        at 60s: cancel

        """,
    )

    expect output_of("--faults off --retreat-after 500ms --drill drill.txt") == """
      Moving 2,000 rows in 4 tables, during 3,000 edits.

        100ms  the new home crashed, for 200ms
        150ms  the new home crashed, for 50ms
        456ms  the new home finished copying, and has 1,988 rows
        707ms  the new home finished comparing 1,969 rows
        712ms  the old home paused writes, with a backlog of 0 changes
        712ms  the old home handed over, with matching checksums
        716ms  the new home took over writes
        935ms  the old home finished comparing 1,978 rows
      1,223ms  the coordinator ordered a retreat
      1,231ms  the new home paused writes, with a backlog of 0 changes
      1,231ms  the new home handed over, with matching checksums
      1,235ms  the old home took over writes
      1,235ms  the application was cut off from the old home, for 300ms
      1,453ms  the new home finished comparing 1,986 rows

      Pauses       4ms (switched), 4ms (switched)
      Differences  none
      Edits        3,000 applied, 0 refused, longest wait 321ms
      Faults       2 crashes, 1 cut link, 0 stray writes
      Drill        3 done, 2 never reached
      Messages     2,012 sent, 61 lost, 0 repeated, 0 delayed

      Done at 3,009ms: the old home serves, and both hold the same 2,116 rows.

      """
  })
}

test "a customer's own file can be drilled" with scenarios {
  with_tool(() => {
    write_file(
      "shop.txt",
      """
        table customers
        table orders -> customers
        row customers/1 = Ann
        row customers/2 = Bo
        row orders/1 -> customers/1 = open
        row orders/2 -> customers/1 = open
        update orders/1 = paid
        delete customers/1
        update orders/2 = paid
        insert orders/3 -> customers/2 = open

        """,
    )

    write_file("drill.txt", "at 0ms: cut old -> new for good\n")
    expect output_of("shop.txt --faults off --rate 10 --time-limit 1s --drill drill.txt", code: 3)
      == """
        Moving 4 rows in 2 tables, during 4 edits.

        0ms  the new home was cut off from the old home, for good

        Pauses       none
        Differences  none
        Edits        3 applied, 1 refused, longest wait 6ms
        Faults       0 crashes, 1 cut link, 0 stray writes
        Drill        1 done, 0 never reached
        Messages     708 sent, 200 lost, 0 repeated, 0 delayed

        UNFINISHED: time ran out at 1,000ms.
        Old home     serving
        New home     copying, 5 changes behind

        """
  })
}

test "the example drill takes all its steps, and backs out" with scenarios {
  with_tool(() => {
    write_file("drill.txt", example_drill)
    output = output_of("--faults off --drill drill.txt")
    expect output.contains("Drill        3 done, 0 never reached\n")
    expect output.ends_with("the move was cancelled, and the old home holds 2,116 rows.\n")
  })
}

test "an empty file moves, with an empty drill" with scenarios {
  with_tool(() => {
    write_file("shop.txt", "")
    write_file("drill.txt", "# Nothing yet.\n")
    expect output_of("shop.txt --faults off --drill drill.txt") == """
      Moving 0 rows in 0 tables, during 0 edits.

       6ms  the new home finished copying, and has 0 rows
      13ms  the new home finished comparing 0 rows
      23ms  the old home paused writes, with a backlog of 0 changes
      23ms  the old home handed over, with matching checksums
      24ms  the new home took over writes
      35ms  the old home finished comparing 0 rows

      Pauses       1ms (switched when idle)
      Differences  none
      Edits        0 applied, 0 refused, longest wait 0ms
      Faults       0 crashes, 0 cut links, 0 stray writes
      Drill        0 done, 0 never reached
      Messages     28 sent, 0 lost, 0 repeated, 0 delayed

      Done at 36ms: the new home serves, and both hold the same 0 rows.

      """
  })
}
