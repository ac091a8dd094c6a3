// A switch whose pause began after the last edit is reported as idle (rule 7 in NOTES.md).
import server/scenarios
import ../main { output_of, with_tool }

test "a switch whose pause began after the last edit is idle" with scenarios {
  with_tool(() => {
    expect output_of("--faults off --rows 200 --edits 61") == """
      Moving 200 rows in 4 tables, during 61 edits.

      24ms  the new home finished copying, and has 204 rows
      57ms  the new home finished comparing 217 rows
      61ms  the old home paused writes, with a backlog of 0 changes
      61ms  the old home handed over, with matching checksums
      64ms  the new home took over writes
      94ms  the old home finished comparing 221 rows

      Pauses       3ms (switched when idle)
      Differences  none
      Edits        61 applied, 0 refused, longest wait 21ms
      Faults       0 crashes, 0 cut links, 0 stray writes
      Messages     85 sent, 0 lost, 0 repeated, 0 delayed

      Done at 95ms: the new home serves, and both hold the same 221 rows.

      """
  })
}

test "a switch at the moment of the last edit isn't idle, but a later retreat is" with scenarios {
  with_tool(() => {
    expect output_of("--faults off --rows 200 --edits 62 --retreat-after 500ms") == """
      Moving 200 rows in 4 tables, during 62 edits.

       24ms  the new home finished copying, and has 204 rows
       57ms  the new home finished comparing 217 rows
       61ms  the old home paused writes, with a backlog of 0 changes
       61ms  the old home handed over, with matching checksums
       64ms  the new home took over writes
       94ms  the old home finished comparing 221 rows
      572ms  the coordinator ordered a retreat
      581ms  the new home paused writes, with a backlog of 0 changes
      581ms  the new home handed over, with matching checksums
      585ms  the old home took over writes
      614ms  the new home finished comparing 221 rows

      Pauses       3ms (switched), 4ms (switched when idle)
      Differences  none
      Edits        62 applied, 0 refused, longest wait 21ms
      Faults       0 crashes, 0 cut links, 0 stray writes
      Messages     304 sent, 0 lost, 0 repeated, 0 delayed

      Done at 615ms: the old home serves, and both hold the same 221 rows.

      """
  })
}

test "--runs sums up idle switches on a line of their own" with scenarios {
  with_tool(() => {
    expect output_of("--rows 200 --edits 83 --runs 6") == """
      Switches     4 pauses, median 15ms, longest 42ms
      When idle    2 pauses, median 188ms, longest 188ms
      Called off   none
      Differences  none

      Done: 6 runs kept every rule.

      """

    expect output_of("--faults off --edits 2000 --rate 10000 --runs 3") == """
      Switches     none
      When idle    3 pauses, median 3ms, longest 4ms
      Called off   none
      Differences  none

      Done: 3 runs kept every rule.

      """
  })
}
