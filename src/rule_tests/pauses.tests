// When a pause may begin, how long it may last and how it's timed (rules 4 and 8 in NOTES.md).
import server/scenarios { write_file }
import ../database { Settings }
import ../faults { Faults }
import ../helpers { put }
import ../leader { PauseLimits }
import ../main { output_of, with_tool }
import ../messages { homes }
import ../run_helpers { busy_workload, jittery, storm }
import ../simulation { Plan, Rig, Workload, run }
import ../tables { Tables }

// A follower takes about a tick to catch up, so it often just meets or misses such a limit.
type AboutATick = Int where 7000 <= it <= 14_000

test "if the replay can't keep up, the pause waits for the edits to ease off" {
  settings = Settings { replay_size: 5, limits: PauseLimits { max_backlog: 3 } }
  result = run(busy_workload(500), Plan { settings }, 1)
  expect result.pauses is [pause] and pause.started_at > 950ms and pause.backlog <= 3
}

test "without faults, the pause doesn't grow with the customer" {
  size = each(30, 3000)
  workload = Workload {
    ..busy_workload(2000),
    rows: Tables.of(List.filled_by(size, id => put(id, "a"))),
  }

  result = run(workload, Plan {}, 1)
  expect result.pauses is [pause]
    and pause.ending is :switched
    and pause.backlog > 0
    and pause.lasted <= 20ms
}

test "no handover comes later than the limit after its pause began" (
  micros: AboutATick,
  seed: Int,
) {
  max_pause = micros * 1us
  plan = Plan {
    settings: Settings { limits: PauseLimits { max_pause } },
    retreat_after: 50ms,
    faults: each(Faults {}, storm),
  }

  result = run(busy_workload(1000), plan, seed)
  expect result.final_home == :old_home
  for happening in result.timeline {
    if happening.event is :handed_over {
      expect result.pauses.last_where(pause => pause.started_at <= happening.at) is some(latest)
        and happening.at - latest.started_at <= max_pause
    }
  }
}

test "a handover that would come after --max-pause is called off" with scenarios {
  with_tool(() => {
    expect output_of("--faults off --max-pause 10ms") == """
      Moving 2,000 rows in 4 tables, during 3,000 edits.

        205ms  the new home finished copying, and has 2,009 rows
        432ms  the new home finished comparing 1,986 rows
        443ms  the old home paused writes, with a backlog of 12 changes
        454ms  the old home resumed writes, because the other home didn't catch up in time
        672ms  the old home paused writes, with a backlog of 10 changes
        683ms  the old home resumed writes, because the other home didn't catch up in time
        893ms  the old home paused writes, with a backlog of 10 changes
        903ms  the old home handed over, with matching checksums
        907ms  the new home took over writes
      1,134ms  the old home finished comparing 1,984 rows

      Pauses       11ms (called off), 11ms (called off), 14ms (switched)
      Differences  none
      Edits        3,000 applied, 0 refused, longest wait 23ms
      Faults       0 crashes, 0 cut links, 0 stray writes
      Messages     2,024 sent, 0 lost, 0 repeated, 0 delayed

      Done at 3,007ms: the new home serves, and both hold the same 2,116 rows.

      """
  })
}

test "a handover may come exactly at --max-pause" with scenarios {
  with_tool(() => {
    expect output_of("--faults off --max-pause 10ms --seed 8") == """
      Moving 2,000 rows in 4 tables, during 3,000 edits.

      217ms  the new home finished copying, and has 2,004 rows
      446ms  the new home finished comparing 2,005 rows
      462ms  the old home paused writes, with a backlog of 10 changes
      472ms  the old home handed over, with matching checksums
      473ms  the new home took over writes
      747ms  the old home finished comparing 2,039 rows

      Pauses       11ms (switched)
      Differences  none
      Edits        3,000 applied, 0 refused, longest wait 20ms
      Faults       0 crashes, 0 cut links, 0 stray writes
      Messages     1,989 sent, 0 lost, 0 repeated, 0 delayed

      Done at 3,018ms: the new home serves, and both hold the same 2,064 rows.

      """
  })
}

test "after a pause is called off, unless by a crash, the next one waits 200ms" (seed: Int) {
  result = run(busy_workload(1500), jittery, seed)
  expect result.final_home == :old_home
  for ended in result.timeline {
    if ended.event is :resumed(reason) and reason is not :crashed {
      expect not result.pauses.any(pause => ended.at <= pause.started_at < ended.at + 200ms)
    }
  }
}

test "a crash of the paused home calls the pause off" with scenarios {
  with_tool(() => {
    write_file("drill.txt", "2ms after pause: crash old for 150ms\r\n")
    expect output_of("--faults off --drill drill.txt") == """
      Moving 2,000 rows in 4 tables, during 3,000 edits.

      205ms  the new home finished copying, and has 2,009 rows
      432ms  the new home finished comparing 1,986 rows
      443ms  the old home paused writes, with a backlog of 12 changes
      445ms  the old home crashed, for 150ms
      595ms  the old home resumed writes, because the paused home crashed
      653ms  the old home paused writes, with a backlog of 11 changes
      663ms  the old home handed over, with matching checksums
      666ms  the new home took over writes
      904ms  the old home finished comparing 1,982 rows

      Pauses       152ms (called off), 13ms (switched)
      Differences  none
      Edits        3,000 applied, 0 refused, longest wait 161ms
      Faults       1 crash, 0 cut links, 0 stray writes
      Drill        1 done, 0 never reached
      Messages     1,924 sent, 0 lost, 0 repeated, 0 delayed

      Done at 3,006ms: the new home serves, and both hold the same 2,116 rows.

      """
  })
}

test "a crash just after the handover makes the pause as long" with scenarios {
  with_tool(() => {
    write_file("drill.txt", "# The worst moment.\n\n0ms after handover: crash new for 2s\n")
    expect output_of("--faults off --drill drill.txt") == """
      Moving 2,000 rows in 4 tables, during 3,000 edits.

        205ms  the new home finished copying, and has 2,009 rows
        432ms  the new home finished comparing 1,986 rows
        443ms  the old home paused writes, with a backlog of 12 changes
        454ms  the old home handed over, with matching checksums
        454ms  the new home crashed, for 2,000ms
      2,464ms  the new home took over writes
      3,225ms  the old home finished comparing 2,116 rows

      Pauses       2,021ms (switched)
      Differences  none
      Edits        3,000 applied, 0 refused, longest wait 2,032ms
      Faults       1 crash, 0 cut links, 0 stray writes
      Drill        1 done, 0 never reached
      Messages     1,268 sent, 0 lost, 0 repeated, 0 delayed

      Done at 3,226ms: the new home serves, and both hold the same 2,116 rows.

      """
  })
}

test "whenever time runs out, the pauses add up to the time in which no home took writes" (
  seed: Int,
) {
  var rig = Rig.new(busy_workload(30), jittery, seed), without_writer = 0s
  for _ in 0..300 {
    rig.advance()
    if not homes.any(home => rig.database(home).accepts_writes()) { without_writer += 1ms }

    pauses = rig.so_far().pauses
    expect pauses.sum(pause => pause.lasted.ms()) == without_writer.ms()
  }
}
