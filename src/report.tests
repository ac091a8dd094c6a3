import ./faults { Faults }
import ./messages { Node }
import ./network { MessageFaults }
import ./referee { Pause }
import ./simulation { Happening, Plan, Workload }
import ./tables { Change, Key }

fn tiny() -> Scenario {
  scenario.parse("table a\nrow a/1 = x\nupdate a/1 = y\ndelete a/2") catch _ { panic("it parses") }
}

test "a calm move is reported in full" {
  expect of_run(tiny(), simulation.run(tiny().workload, Plan {}, 1), false) == """
    Moving 1 row in 1 table, during 2 edits.

     7ms  the new home finished copying, and has 1 row
    14ms  the new home finished comparing 1 row
    21ms  the old home paused writes, with a backlog of 0 changes
    21ms  the old home handed over, with matching checksums
    23ms  the new home took over writes
    35ms  the old home finished comparing 1 row

    Pauses       2ms (switched when idle)
    Differences  none
    Edits        1 applied, 1 refused, longest wait 14ms
    Faults       0 crashes, 0 cut links, 0 stray writes
    Messages     32 sent, 0 lost, 0 repeated, 0 delayed

    Done at 36ms: the new home serves, and both hold the same 1 row.

    """
}

test "differences are always listed, and faults only on request" {
  key = Key { table: 0, id: 1 }
  difference = Difference { key, expected: Row { links: [key], value: "x\u{1b}" }, found: none }
  stray = Change { key, row: none }
  events = [Event.crashed(:lasting(30ms)), :stray_write(stray), :found_difference(difference)]
  run = Run {
    ..simulation.run(tiny().workload, Plan {}, 1),
    timeline: events.map(event => Happening { at: 1500ms, node: :new_home, event }),
  }

  repair = "1,500ms  the new home repaired a/1: found no row, expected \"x\u{fffd}\" -> a/1\n"
  expect timeline(tiny(), run, false) == repair
  expect timeline(tiny(), run, true)
    == "1,500ms  the new home crashed, for 30ms\n"
      + "1,500ms  the new home was hit by a stray write to a/1\n"
      + repair
  expect summary(run).contains("Differences  1 found and repaired\n")
  expect summary(run).contains("1 crash, 0 cut links, 1 stray write\n")
}

expect describe(tiny(), :crashed(:for_good)) == "crashed, for good"

test "a run that broke a rule or ran out of time isn't called done" {
  plan = Plan { faults: Faults { messages: MessageFaults { lose: 100 } }, time_limit: 2s }
  run = simulation.run(tiny().workload, plan, 1)
  expect verdict(tiny(), run)
    == "UNFINISHED: time ran out at 2,000ms.\n"
      + "Old home     serving\n"
      + "New home     copying, 0 changes behind\n"
  expect run.outcome() == :unfinished

  broken = Run { ..run, violations: [:two_writers, :paused_early(21)] }
  expect broken.outcome() == :broken
  expect verdict(tiny(), broken)
    == "BROKEN: both homes accepted writes at once.\n"
      + "BROKEN: writes paused with a backlog of 21 changes.\n"
}

test "a pause that time cuts off is counted up to the end of the run" {
  run = simulation.run(tiny().workload, Plan { time_limit: 23ms }, 1)
  expect timeline(tiny(), run, false).contains("21ms  the old home paused writes")
  expect summary(run).starts_with("Pauses       2ms (still paused)\n")
}

// What's said of the two homes, if time runs out on the calm move above with these nodes down.
fn stuck_at(time_limit: Duration, down: [Node]) -> Text {
  run = Run { ..simulation.run(tiny().workload, Plan { time_limit }, 1), down }
  "{describe_home(run, :old_home)}; {describe_home(run, :new_home)}"
}

test "an unfinished run says what each home was doing" {
  expect stuck_at(1ms, []) == "serving; copying, 0 changes behind"
  expect stuck_at(8ms, [:coordinator]) == "serving; comparing, 0 changes behind"
  expect stuck_at(22ms, [:new_home]) == "handing over; following, 0 changes behind, down"
  expect stuck_at(24ms, [:old_home]) == "handing over, down; serving"
  expect stuck_at(30ms, [:new_home]) == "comparing, 0 changes behind; serving, down"
}

fn pause(lasted: Duration, ending: Ending) -> Pause {
  Pause { started_at: 0s, lasted, backlog: 0, ending }
}

test "a sweep sums up its pauses, and names the seeds that went wrong" {
  good = simulation.run(tiny().workload, Plan {}, 1)
  var sweep = Sweep {}
  sweep.add(1, Run { ..good, pauses: [pause(100ms, :called_off), pause(9ms, :switched)] })
  sweep.add(2, Run { ..good, pauses: [pause(30ms, :switched), pause(4ms, :switched)] })
  totals = "Switches     3 pauses, median 9ms, longest 30ms\n"
    + "Called off   1 pause, median 100ms, longest 100ms\n"
    + "Differences  none\n\n"
  expect of_sweep(sweep) == totals + "Done: 2 runs kept every rule.\n"

  sweep.add(3, Run { ..good, pauses: [], final_home: none })
  expect sweep.outcome() == :unfinished

  sweep.add(4, Run { ..good, pauses: [], violations: [:two_writers] })
  expect sweep.outcome() == :broken
  expect of_sweep(sweep)
    == totals + "BROKEN: --seed 4 broke a rule.\nUNFINISHED: --seed 3 ran out of time.\n"
}

// With these, the last edit may come before the switch, after the retreat or between the two.
type FewEdits = Int where 0 <= it <= 60
type SlowRate = Int where 100 <= it <= 1000

test "a switch is reported as idle just when every edit was made before its pause" (
  edit_count: FewEdits,
  rate: SlowRate,
  seed: Int,
) {
  workload = Workload {
    ..tiny().workload,
    edits: List.filled(edit_count, tiny().workload.edits[0]),
  }

  faults = Faults { messages: MessageFaults { lose: 10, delay: 10 }, stray_writes: 600 }
  run = simulation.run(workload, Plan { rate, retreat_after: 50ms, faults }, seed)

  var paused_at = 0s, are_idle = List<Bool>()
  for happening in run.timeline {
    if happening.event is :paused(_) { paused_at = happening.at }
    if happening.event is :took_over {
      are_idle.push(edit_count == 0 or paused_at.ms() * rate > (edit_count - 1) * 1000)
    }
  }

  switches = summary(run).lines()[0].split(',').filter(part => part.contains("switched"))
  expect switches.size == 2
  for index, part in switches {
    expect part.ends_with(if are_idle[index] { "(switched when idle)" } else { "(switched)" })
  }

  var sweep = Sweep {}
  sweep.add(seed, run)
  counts = of_sweep(sweep).cut_text("Called off").0.lines().map(line => line.cut(',').0)
  expect counts.join("; ") == match are_idle.count(is_idle => is_idle) {
    0 => "Switches     2 pauses"
    1 => "Switches     1 pause; When idle    1 pause"
    else => "Switches     none; When idle    2 pauses"
  }
}
