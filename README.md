# move-tenant

Simulates moving one customer's linked tables to another database while they're being edited. It injects crashes and message faults, and reports how long writes were paused and any differences that it found.

    stet release -o out/move-tenant

    out/move-tenant --retreat-after 500ms --stray-writes 60   # move a made-up shop, and move it back
    out/move-tenant examples/bakery.txt --rate 100 --chunk-size 2 -v
    out/move-tenant --faults heavy --runs 100                 # sum up 100 seeds
    out/move-tenant --faults off --pause-at 2s                # pause at a time that you announced
    out/move-tenant --faults off --drill examples/drill.txt   # rehearse a failure, and back out

The first of those prints a timeline, and then this:

    Pauses       4ms (switched), 14ms (switched)
    Differences  1 found and repaired
    Edits        3,000 applied, 0 refused, longest wait 54ms
    Faults       3 crashes, 4 cut links, 1 stray write
    Messages     2,158 sent, 123 lost, 99 repeated, 101 delayed

    Done at 3,105ms: the old home serves, and both hold the same 2,116 rows.

Times are simulated, and a `--seed` repeats its run. `--max-backlog` is your limit for starting the pause, and `--help` lists the other options. [examples/bakery.txt](examples/bakery.txt) shows how to give your own tables, rows and edits. The exit code is 0 if the move finished or was cancelled, 1 if a rule was broken, 2 for bad input and 3 if simulated time ran out.

A switch, in either direction, is *idle* if its pause began after the customer made the last edit, or there are no edits. Its length then says nothing about business hours. It reads `1ms (switched when idle)`, and `--runs` sums those up on a line `When idle`, and not under `Switches`. The last of N edits is made at (N - 1) / `--rate` seconds, whenever it's saved, and a pause that begins at that very moment isn't idle.

If a run ends, in any way, while a home is comparing again because it found that the checksums differ or declined a handover, that's an *open mismatch*, and its copy can't be trusted. The report then reads `Differences  0 found and repaired, 1 mismatch left open`, and `--runs` adds them up. The ending and the exit code don't depend on it.

A single run that's `UNFINISHED` ends by saying where it stuck:

    Old home     handing over
    New home     following, 0 changes behind, down

A home is `serving`, `paused`, `handing over`, `copying`, `comparing` or `following` (done comparing). The last three add the true backlog, and a crashed home adds `down`. If the home that serves is down for good, the run is always `UNFINISHED`, even with nothing left to do.

## Announcing the pause
With `--pause-at TIME`, writes never pause before TIME, which counts from the start of the run and has to be a multiple of 10ms. The new home copies and compares as usual, and then keeps following. The old home pauses in its tick at exactly TIME, if all of these hold:
- It's up, and has the coordinator's order.
- The new home's latest report says that it's done comparing, and shows no difference in the checksums.
- It's [in touch](#staying-in-touch) with the new home.
- The backlog, as the old home knows it, fits `--max-backlog`.

From there it's an ordinary pause. If it's called off, or doesn't begin at TIME, the next one begins as it would without the option, and so does a retreat's. The run waits for TIME even if the edits are done, unless the move is cancelled or `--time-limit` comes first.

**Leave room in `--max-backlog`.** At a tick, the old home hasn't yet heard about the last 10 to 20ms of changes, or more if a message was lost. With `--pause-at 2s` and the other defaults, 48 of seeds 1 to 100 pause on time, and with `--max-backlog 100`, 85 do.

## Staying in touch
The home that serves answers each of the other's reports with a batch of changes, even an empty one. It's *in touch* while it has a report that was made after the other home received a batch sent at most 50ms ago.

It only begins a pause, announced or not, and only hands over, while it's in touch. A retreat is the same. A pause that has begun waits to be in touch again, and is called off at `--max-pause`.

## Drills
`--drill FILE` plans steps on top of the random faults. Each line is `WHEN: ACTION`, and comments, blank lines and line endings are as in a customer's file.

    0ms after pause: crash new for 2s
    5ms after handover 2: cut old -> application for good
    at 1s: cancel

- **WHEN** is `at TIME` or `TIME after EVENT [N]`. EVENT is `copy` or `compare` (finishing one), `pause`, `handover` or `takeover`, and means the Nth in the run, by either home, or else the first. TIME is written as in options, such as `250ms` or `1m 30s`, in whole milliseconds.
- **ACTION** is `crash NODE for TIME`, `cut NODE -> NODE for TIME` or `cancel`. A node is `old`, `new`, `coordinator` or `application`. The application can't crash. A cut loses what the first node sends to the second, and is between a home and another node. An outage lasts at least 1ms, or `for good`.

A step happens once, after everything else in its millisecond, with ties in file order, and is always in the timeline. Until the first one, the run is the same as that seed's without the drill. A run never waits for a step, so look at the report's line `Drill        3 done, 2 never reached`. With `--runs`, every run gets the whole drill, that line has the totals, and `Cancelled` counts the runs that ended as cancelled.

**`cancel`** is an order to the coordinator, which keeps it even if it's down. The homes only learn of it by messages.
- If the old home learns before handing over, or after the new home has declined and given the turn back, it cancels the move and calls off any pause. The run ends once the edits are confirmed, even if the new home is dead, but not if the old one is: `Done at 3,003ms: the move was cancelled, and the old home holds 2,116 rows.`
- If the new home takes over first, the coordinator orders a retreat when it next hears from it, whatever `--retreat-after` says. The run then ends like any retreat, so it needs both homes and isn't counted under `Cancelled`.
- A second cancel, or one after a retreat was ordered, is only listed and counted.

## How a move works
There are four nodes: the old home, the new home, a coordinator that orders moves, and the customer's application. The home that serves is the *leader*, and the other is its *follower*.

1. **Copy.** The follower replays the leader's log of changes, and meanwhile fetches rows in chunks. Each chunk says where in the log it was read, and skips the keys that have changed since (src/chunks.stet).
2. **Compare.** It goes through the rows again, and reports and repairs any that differ. From then on it watches a checksum of all the rows, and compares again if that's off (src/follower.stet).
3. **Pause.** Once the backlog fits the limit, the leader is in touch and any announced time has come, it stops accepting writes. It resumes if the checksums differ, or if the follower takes longer than `--max-pause` to catch up (src/leader.stet).
4. **Switch.** The leader gives up its turn for good, and offers the next one. The follower checks its checksum again, and either takes over or gives the turn back (src/database.stet).
5. **Retreat.** The old home now follows the new one, and compares every row once. Moving back waits for that, and is then steps 3 and 4 in the other direction.

## Limits
- **During the pause, only a checksum is compared.** The rows are compared one by one before it, so that the pause doesn't grow with the customer. The checksum adds up 64 bits of each row's SHA-256, and misses a stray write about once in 2^64. Someone who could foresee several stray writes could choose values that cancel out, with far less work.
- **A move may not finish while stray writes go on,** since any one of them sends the follower back to compare every row. The simulation stops them with the edits, so `--rows 20000 --edits 100000 --faults heavy` does finish, with an idle switch.
- **`--max-pause` is a hard limit on the handover, and not on the whole pause.** The handover may come exactly at the limit. After it nothing limits the pause, since resuming could make two writers, and a crash, a cut or a lost message makes it longer. A pause that's called off can also last past the limit, until the leader's next tick or its restart.
- **A home can still fail in the last 50ms before a pause or a handover,** and so can the link to it. The leader goes ahead, since it can't know yet.
- **A cancel can't undo a handover by itself.** If the new home dies or is cut off for good in those 50ms, or before it gets the handover, writes stay paused, since the old home can't tell whether the new one is serving.
- **The backlog counts changed rows,** and not edits, and counts a row again each time that it changes. One delete can take thousands of linked rows with it.
- **Only the customer who moves is simulated.** Every row that you give is theirs, and nobody else puts load on the homes.

## How sure it is
The numbers are those of the rules in [NOTES.md](NOTES.md).

**Proved** of the two homes together, however messages are lost, repeated or reordered, whichever home crashes and whenever a cancel arrives (src/any_network.stet, src/any_stream.stet):
- **1. Copying.** A chunk never overwrites a newer edit or brings back a deleted row. Each row that the follower holds is what the leader held at the last change that the follower replayed, and after the first copy it lacks none.
- **2. One writer.** The two homes never both accept writes, and edits change no row in a home that isn't accepting them.
- **3. Switching.** At a switch, in either direction, the rows are identical and so are the checksums.
- **4. Pausing.** A pause only begins when the changes that the follower really lacks fit `--max-backlog`, and it has reported that it's done comparing. That the pause waits if the follower goes back to comparing is only tested.
- **5. Edits.** The home that serves holds what one database would, after making your edits once each and in order, up to at least the last one that was confirmed. That holds in any drill, and so does 2. No edit leaves a link to a missing row (src/one_database.stet).
- **6. Going back.** After the switch, 1 holds with the old home as the follower, and it needs no new copy. The leader keeps each change that the follower lacks, and sends the next ones when it's asked.
- **8. The handover.** Neither home hands over more than `--max-pause` after it paused writes.
- **9. Cancelling.** A home cancels the move just when the order reaches it in a turn in which it serves. Once the old home has cancelled, it never pauses or hands over again.
- **11. The announced time.** Neither home pauses writes before `--pause-at`. The tick at that time does pause them if the home counts itself ready, and no other tick does. That it counts itself ready just as [Announcing the pause](#announcing-the-pause) says, and that a tick falls on that time, are only tested.
- **13. Staying in touch.** Neither home pauses writes or hands over unless the other has really received a message that it sent in the last 50ms.
- **15. Stray writes.** A stray write counts as a hit just when it changes its row (src/database.stet). That the report has just those hits is only tested.

**Proved** of how a run is judged:
- **7. Idle switches.** A switch is never recorded as an ordinary one if its pause began after the last edit, for up to a trillion edits (src/referee.stet). Noting when the pause began is only tested.
- **10. After a cancel.** The coordinator never forgets a cancel, and the nodes then never count as finished in the new home (src/coordinator.stet, src/cluster.stet). Passing a drill's cancel to the coordinator is only tested.
- **12. A dead home.** A run is never `Done` in a home that's paused, or that has a crash `for good` in its timeline (src/simulation.stet). Putting a drill's crash in the timeline is only tested.

**Where those proofs stop:**
- **A crash isn't a pause.** While the home that serves is down, writes wait, even before `--pause-at` or after a cancel. A run can be `Done` while that home is down, however long for, unless it's `for good`.
- **A crash never loses what a home has saved,** as the proofs see it, and no message is altered on its way. If the home that serves dies for good, confirmed edits that the follower still lacks are on the dead home alone.
- **Stray writes.** For a row that one has ever hit, 1, 3 and 6 don't say that a home's copy is right, even once it's repaired. Then 3 and 5 rest on different rows never having the same checksum at a switch. The checksum is proved to be the sum of the rows' 64-bit hashes. That the hash covers every part of a row is only tested, and that a value can't be chosen to fool it rests on SHA-256.
- **They say what never goes wrong,** and not that a move finishes, that the follower catches up or that nothing panics.
- **They're about the nodes' and the referee's own code.** Passing your options to them, the simulation that connects them (apart from 12) and printing the result are only tested.

**Checked on every run,** by a referee that sees both homes: that there's one writer at a time, that the rows are identical one by one at each switch, that the true backlog fits the limit at each pause, and that each difference found is just what a stray write left in that row of that home. If the run finishes, it also checks that both homes hold what one database would have after the same edits, or just the old home if the move was cancelled. Its comparison of rows is proved to miss none.

**Only tested:** that a move, a retreat and a cancel finish, that the rows are compared one by one before a pause, that stray writes are found and repaired, that writes resume after a slow pause and the next one waits, that a handover exactly at the limit goes ahead, that a home is in touch for the full 50ms and a pause waits for it to be so again, that an open mismatch is reported (14), how long a stuck run takes, that a pause still comes after an announced time is missed, that a run is still `Done` after a last-moment outage that rule 12 doesn't name, that an ordinary switch isn't called idle, the reported lengths of pauses, when a drill's steps happen, the coordinator's orders, the network, reading files, drills and options, and the report. Tests compare whole runs under random faults and drills with a plain model of the edits. They also check that each crash and cut that's reported really silences the node or the link, that a crash loses what it should, and that the referee reports a sabotaged run as broken.

A million rows and a million edits take about 20 seconds to simulate. A run that a drill leaves stuck takes about as long as one that only waits, unless its edits are never confirmed and stray writes go on, since each of those has every row compared again.
