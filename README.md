# move-tenant

Simulates moving one customer's linked tables to another database while they're being edited. It injects crashes and message faults, and reports how long writes were paused and any differences that it found.

    stet release -o out/move-tenant

    out/move-tenant --retreat-after 500ms --stray-writes 60   # move a made-up shop, and move it back
    out/move-tenant examples/bakery.txt --rate 100 --chunk-size 2 -v
    out/move-tenant --faults heavy --runs 100                 # sum up 100 seeds

The first of those prints a timeline, and then this:

    Pauses       4ms (switched), 14ms (switched)
    Differences  1 found and repaired
    Edits        3,000 applied, 0 refused, longest wait 54ms
    Faults       3 crashes, 4 cut links, 1 stray write
    Messages     2,158 sent, 123 lost, 99 repeated, 101 delayed

    Done at 3,105ms: the old home serves, and both hold the same 2,116 rows.

Times are simulated, and a `--seed` repeats its run. `--max-backlog` is your limit for starting the pause, and `--help` lists the other options. [examples/bakery.txt](examples/bakery.txt) shows how to give your own tables, rows and edits. The exit code is 0 if the move finished, 1 if a rule was broken, 2 for bad input and 3 if simulated time ran out.

## How a move works
There are four nodes: the old home, the new home, a coordinator that orders moves, and the customer's application. The home that serves is the *leader*, and the other is its *follower*.

1. **Copy.** The follower replays the leader's log of changes, and meanwhile fetches rows in chunks. Each chunk says where in the log it was read, and skips the keys that have changed since (src/chunks.stet).
2. **Compare.** It goes through the rows again, and reports and repairs any that differ. From then on it watches a checksum of all the rows, and compares again if that's off (src/follower.stet).
3. **Pause.** Once the backlog fits the limit, the leader stops accepting writes. It resumes if the checksums differ, or if the follower takes longer than `--max-pause` to catch up (src/leader.stet).
4. **Switch.** The leader gives up its turn for good, and offers the next one. The follower checks its checksum again, and either takes over or gives the turn back (src/database.stet).
5. **Retreat.** The old home now follows the new one, so moving back is steps 2 to 4 in the other direction.

## How sure it is
**Proved:**
- Weaving in a chunk never changes a row that was written or deleted in the replay after the chunk was read, even if the follower crashed in between. It copies each of the chunk's other rows.
- The two homes never both accept writes, however messages are lost, repeated or reordered and whichever crashes (src/any_network.stet). Edits change no row in a home that isn't accepting them.
- When a home takes over, its checksum equals the other's, and a checksum is the sum of the hashes of the rows that a home holds. That falls short of identical rows only if 64-bit hashes collide, or the hash leaves out part of a row, which is only tested.
- A pause only begins when the follower has reported that it's done comparing, and the changes that it hasn't confirmed fit the limit.

**Checked on every run,** by a referee that sees both homes: that there's one writer at a time, that the rows are identical one by one at each switch, that the true backlog fits the limit at each pause, and that only a stray write ever causes a difference. If the run finishes, it also checks that both homes hold what one database would have after the same edits.

**Only tested:** that a move finishes, that each edit takes effect once and in order, that the old home stays current, what edits do to linked rows, reading chunks and files, and the report. Tests compare whole runs under random faults with a plain model of the edits.

A million rows and a million edits take about 40 seconds to simulate.
