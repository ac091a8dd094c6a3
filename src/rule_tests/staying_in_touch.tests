// Writes only stop for a home that has just heard from the other (rule 13 in NOTES.md).
import server/scenarios { write_file }
import ../faults { Faults }
import ../main { output_of, with_tool }
import ../messages { Home, other_home }
import ../run_helpers {
  DrawnStep, TickCount, announced, busy_workload, drilled, storm, was_cut, was_down,
}
import ../simulation { Plan, Rig }

// False if the reported outages kept the other home from all that this one has sent for 50ms.
fn Rig.could_have_been_heard(self, home: Home, at: Duration) -> Bool {
  other = other_home(home)
  var has_sent = false
  for ago in reverse 0..=50 {
    time = at - ago * 1ms
    if has_sent and not was_down(@timeline(), other, time) { return true }
    if not was_down(@timeline(), home, time) and not was_cut(@timeline(), home, other, time) {
      has_sent = true
    }
  }

  false
}

test "whatever the outages, a home only pauses or hands over if the other could just hear it" (
  drawn: List<DrawnStep>,
  ticks: TickCount,
  seed: Int,
) {
  // Edits are rare, so a follower that hears nothing still seems to be close behind.
  faults = Faults { ..storm, cuts: 1200 }
  plan = announced(Plan { ..drilled(drawn), rate: 2, faults }, ticks * 10ms)
  var rig = Rig.new(busy_workload(6), plan, seed)
  while rig.now() < plan.time_limit { rig.advance() }
  for happening in rig.timeline() {
    if happening.event is :paused(_) | :handed_over {
      expect Home.of(happening.node) is some(home) and rig.could_have_been_heard(home, happening.at)
    }
  }
}

test "the old home goes on serving if the new one can't hear it" with scenarios {
  with_tool(() => {
    write_file("drill.txt", "at 1100ms: cut old -> new for good\n")
    expect output_of(
      "--faults off --rate 1 --edits 20 --pause-at 1900ms --time-limit 60s --drill drill.txt",
      code: 3,
    ) == """
      Moving 2,000 rows in 4 tables, during 20 edits.

        208ms  the new home finished copying, and has 2,000 rows
        412ms  the new home finished comparing 2,000 rows
      1,100ms  the new home was cut off from the old home, for good

      Pauses       none
      Differences  none
      Edits        20 applied, 0 refused, longest wait 8ms
      Faults       0 crashes, 1 cut link, 0 stray writes
      Drill        1 done, 0 never reached
      Messages     30,124 sent, 5,890 lost, 0 repeated, 0 delayed

      UNFINISHED: time ran out at 60,000ms.
      Old home     serving
      New home     following, 18 changes behind

      """
  })
}

test "a pause is called off if the new home died more than 50ms before the handover"
    with scenarios {
  with_tool(() => {
    write_file("drill.txt", "15ms after compare: crash new for good\n")
    expect output_of("--seed 97 --time-limit 10s --drill drill.txt", code: 3) == """
      Moving 2,000 rows in 4 tables, during 3,000 edits.

        547ms  the new home finished copying, and has 1,985 rows
      1,035ms  the new home finished comparing 2,065 rows
      1,042ms  the old home paused writes, with a backlog of 10 changes
      1,050ms  the new home crashed, for good
      1,150ms  the old home resumed writes, because the other home didn't catch up in time

      Pauses       108ms (called off)
      Differences  none
      Edits        3,000 applied, 0 refused, longest wait 156ms
      Faults       7 crashes, 10 cut links, 0 stray writes
      Drill        1 done, 0 never reached
      Messages     3,733 sent, 210 lost, 179 repeated, 187 delayed

      UNFINISHED: time ran out at 10,000ms.
      Old home     serving
      New home     following, 2,209 changes behind, down

      """
  })
}

test "a move and a retreat each wait until the homes are in touch again" with scenarios {
  with_tool(() => {
    write_file(
      "drill.txt",
      "at 500ms: cut old -> new for 3s\n500ms after takeover: cut new -> old for 2s\n",
    )
    expect output_of(
      "--faults off --rate 1 --edits 10 --pause-at 2s --retreat-after 1s --drill drill.txt"
    ) == """
      Moving 2,000 rows in 4 tables, during 10 edits.

        208ms  the new home finished copying, and has 2,000 rows
        412ms  the new home finished comparing 2,000 rows
        500ms  the new home was cut off from the old home, for 3,000ms
      3,511ms  the old home paused writes, with a backlog of 0 changes
      3,511ms  the old home handed over, with matching checksums
      3,513ms  the new home took over writes
      3,727ms  the old home finished comparing 2,000 rows
      4,013ms  the old home was cut off from the new home, for 2,000ms
      4,521ms  the coordinator ordered a retreat
      6,031ms  the new home paused writes, with a backlog of 0 changes
      6,031ms  the new home handed over, with matching checksums
      6,034ms  the old home took over writes
      6,243ms  the new home finished comparing 2,001 rows

      Pauses       2ms (switched), 3ms (switched)
      Differences  none
      Edits        10 applied, 0 refused, longest wait 7ms
      Faults       0 crashes, 2 cut links, 0 stray writes
      Drill        2 done, 0 never reached
      Messages     4,306 sent, 500 lost, 0 repeated, 0 delayed

      Done at 9,017ms: the old home serves, and both hold the same 2,001 rows.

      """
  })
}

test "a move that can't succeed never pauses writes" with scenarios {
  with_tool(() => {
    write_file("drill.txt", "at 500ms: cut old -> new for good\n")
    options = "--faults off --rate 1 --edits 10 --pause-at 2s --time-limit 20s --drill drill.txt"
    expect output_of(options, code: 3).contains("\nPauses       none\n")
  })
}
