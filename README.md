# move-tenant

move-tenant lets you rehearse moving one customer's linked tables to another database while the customer goes on editing them. You give it the tables, the rows and the edits. It simulates the move, with crashes and a faulty network, and reports how long writes were paused and any differences that it found. It never touches a real database.

## Your first move
Save this as shop.txt. It has two tables, the four rows that they start with, and four edits that arrive during the move.

    table customers
    table orders -> customers

    row customers/1 = Ann
    row customers/2 = Bo
    row orders/1 -> customers/1 = open
    row orders/2 -> customers/2 = open

    update orders/1 = paid
    insert orders/3 -> customers/1 = open
    delete customers/2
    update orders/3 = paid

Then build the program and move that customer, while they make 20 edits a second.

    stet release -o out/move-tenant
    out/move-tenant shop.txt --rate 20

It prints this. The *old home* is the database that the customer starts in, and the *new home* is the one that they move to.

    Moving 4 rows in 2 tables, during 4 edits.

     7ms  the new home finished copying, and has 4 rows
    17ms  the new home finished comparing 4 rows
    22ms  the old home paused writes, with a backlog of 0 changes
    22ms  the old home handed over, with matching checksums
    24ms  the new home took over writes
    34ms  the old home finished comparing 4 rows

    Pauses       2ms (switched)
    Differences  none
    Edits        4 applied, 0 refused, longest wait 7ms
    Faults       0 crashes, 0 cut links, 0 stray writes
    Messages     87 sent, 2 lost, 1 repeated, 1 delayed

    Done at 165ms: the new home serves, and both hold the same 3 rows.

Writes were paused for 2ms. The two homes end with three rows, because deleting Bo deleted Bo's order too. All times are simulated, and the same `--seed` always repeats its run.

Here are some other things to try. Without a file, the program makes up a shop. `--help` lists all the options.

    out/move-tenant examples/bakery.txt --rate 100 --chunk-size 2 -v   # list each crash and cut link too
    out/move-tenant --retreat-after 500ms --stray-writes 60            # move a shop, and move it back
    out/move-tenant --faults heavy --runs 100                          # sum up 100 seeds
    out/move-tenant --faults off --pause-at 2s                         # pause at a time that you announced
    out/move-tenant --faults off --drill examples/drill.txt            # rehearse a failure, and back out

## How a move works
There are four nodes: the two homes, a coordinator that orders moves, and the customer's application. Each of them acts when a message reaches it, and on a *tick* every 10ms.

The homes take turns to serve the customer. A *turn* lasts until its home hands over, and the old home has the first. The home that serves is the *leader*, and the other is its *follower*. The leader logs each change that it makes to a row. At each tick the follower *reports* how far it has got, and the changes that it still lacks are the *backlog*.

1. **Copy.** The follower replays the leader's log, and meanwhile fetches rows in chunks. Each chunk says where in the log it was read, and skips the keys that have changed since (src/chunks.stet).
2. **Compare.** The follower goes through the rows again, and reports and repairs any that differ. From then on it watches a checksum of all the rows, and compares again if that's off (src/follower.stet).
3. **Pause.** The leader stops accepting writes once the backlog fits `--max-backlog`, it's [in touch](#staying-in-touch) with the follower and any [announced time](#announcing-the-pause) has come. It resumes if the checksums differ, or if the follower takes longer than `--max-pause` to catch up (src/leader.stet).
4. **Switch.** The leader *hands over*: it gives up its turn for good, and offers the next one to the follower. The follower checks its checksum again, and either takes over or declines, which gives the turn back (src/database.stet).
5. **Retreat.** The old home now follows the new one, and compares every row once. If you ask for `--retreat-after`, moving back waits for that, and is then 3 and 4 in the other direction.

Meanwhile the simulation loses, repeats and delays messages, crashes nodes and cuts links, as often as `--faults` says. It can also make *stray writes*, which spoil a row of the follower's copy without going through the log, so that the comparison has something to find.

## Your own file
[examples/bakery.txt](examples/bakery.txt) is a longer example. Each line is blank, a comment that starts with `#`, or one of these:

    table NAME [-> TABLE...]                   a table, and those that its rows may link to
    row TABLE/ID [-> TABLE/ID...] = VALUE      a row that's there when the move starts
    insert TABLE/ID [-> TABLE/ID...] = VALUE   an edit that adds a row
    update TABLE/ID = VALUE                    an edit that changes a row's value, and never its links
    delete TABLE/ID                            an edit that deletes a row, and all that link to it, directly or not

- A table or a row has to come after those that it links to, and all rows before the first edit. A table may link to itself.
- An ID is an integer. A value is all that follows the first `=`, trimmed, so a comment needs a line of its own.
- An insert is refused if its row exists or a row that it links to doesn't, and an update or a delete is refused if its row is missing. A refused edit is counted, and the edits go on.
- A line ends with LF or CR LF. One with a CR that isn't directly followed by LF is a bad line, even if it's a comment or blank, or the CR ends the file. Lines are counted by LFs.

## Reading the report
The exit code is 0 if the move finished or was cancelled, 1 if a rule was broken, 2 for bad input and 3 if simulated time ran out.

**Idle switches.** A switch, in either direction, is *idle* if its pause began after the customer made the last edit, or there are no edits. Its length then says nothing about business hours. It reads `1ms (switched when idle)`, and `--runs` sums those up on a line `When idle`, and not under `Switches`. The last of N edits is made at (N - 1) / `--rate` seconds, whenever it's saved, and a pause that begins at that very moment isn't idle.

**Open mismatches.** If a run ends, in any way, while a home is comparing again because it found that the checksums differ or declined a handover, that's an *open mismatch*, and its copy can't be trusted. The report then reads `Differences  0 found and repaired, 1 mismatch left open`, and `--runs` adds them up. The ending and the exit code don't depend on it.

**Unfinished runs.** A single run that reaches `--time-limit` is `UNFINISHED`, and ends by saying where it stuck:

    Old home     handing over
    New home     following, 0 changes behind, down

A home is `serving`, `paused`, `handing over`, `copying`, `comparing` or `following` (done comparing). The last three add the true backlog, and a crashed home adds `down`. If the home that serves is down for good, the run is always `UNFINISHED`, even with nothing left to do.

## Staying in touch
The home that serves answers each of the other's reports with a batch of changes, even an empty one. It's *in touch* while it has a report that was made after the other home received a batch sent at most 50ms ago.

It only begins a pause, announced or not, and only hands over, while it's in touch. A retreat is the same. A pause that has begun waits to be in touch again, and is called off at `--max-pause`.

## Announcing the pause
With `--pause-at TIME`, writes never pause before TIME, which counts from the start of the run and has to be a multiple of 10ms. The new home copies and compares as usual, and then keeps following. The old home pauses in its tick at exactly TIME, if all of these hold:
- It's up, and has the coordinator's order.
- The new home's latest report says that it's done comparing, and shows no difference in the checksums.
- It's [in touch](#staying-in-touch) with the new home.
- The backlog, as the old home knows it, fits `--max-backlog`.

From there it's an ordinary pause. If it's called off, or doesn't begin at TIME, the next one begins as it would without the option, and so does a retreat's. The run waits for TIME even if the edits are done, unless the move is cancelled or `--time-limit` comes first.

**Leave room in `--max-backlog`.** At a tick, the old home hasn't yet heard about the last 10 to 20ms of changes, or more if a message was lost. With `--pause-at 2s` and the other defaults, 48 of seeds 1 to 100 pause on time, and with `--max-backlog 100`, 85 do.

## Drills
`--drill FILE` plans steps on top of the random faults. Each line is `WHEN: ACTION`, and comments, blank lines and line endings are as in a customer's file.

    0ms after pause: crash new for 2s
    5ms after handover 2: cut old -> application for good
    at 1s: cancel

- **WHEN** is `at TIME` or `TIME after EVENT [N]`. EVENT is `copy` or `compare` (finishing one), `pause`, `handover` or `takeover`, and means the Nth in the run, by either home, or else the first. TIME is written as in options, such as `250ms` or `1m 30s`, in whole milliseconds.
- **ACTION** is `crash NODE for TIME`, `cut NODE -> NODE for TIME` or `cancel`. A node is `old`, `new`, `coordinator` or `application`. The application can't crash. A cut loses what the first node sends to the second, and is between a home and another node. An outage lasts at least 1ms, or `for good`.

A step happens once, after everything else in its millisecond, with ties in file order, and is always in the timeline. Until the first one, the run is the same as that seed's without the drill. A run never waits for a step, so look at the report's line `Drill        3 done, 2 never reached`. With `--runs`, every run gets the whole drill, that line has the totals, and `Cancelled` counts the runs that ended as cancelled.

**`cancel`** is an order to the coordinator, which keeps it even if it's down. The homes only learn of it by messages.
- If the old home learns before handing over, or after the new home has declined and given the turn back, it cancels the move and calls off any pause. The run ends once the edits are confirmed, even if the new home is dead, but not if the old one is: `Done at 3,003ms: the move was cancelled, and the old home holds 2,116 rows.`
- If the new home takes over first, the coordinator orders a retreat when it next hears from it, whatever `--retreat-after` says. The run then ends like any retreat, so it needs both homes and isn't counted under `Cancelled`.
- A second cancel, or one after a retreat was ordered, is only listed and counted.

## Limits
- **During the pause, only a checksum is compared.** The rows are compared one by one before it, so that the pause doesn't grow with the customer. The checksum adds up 64 bits of each row's SHA-256, and misses a stray write about once in 2^64. Someone who could foresee several stray writes could choose values that cancel out, with far less work.
- **A move may not finish while stray writes go on,** since any one of them sends the follower back to compare every row. The simulation stops them with the edits, so `--rows 20000 --edits 100000 --faults heavy` does finish, with an idle switch.
- **`--max-pause` is a hard limit on the handover, and not on the whole pause.** The handover may come exactly at the limit. After it nothing limits the pause, since resuming could make two writers, and a crash, a cut or a lost message makes it longer. A pause that's called off can also last past the limit, until the leader's next tick or its restart.
- **A home can still fail in the last 50ms before a pause or a handover,** and so can the link to it. The leader goes ahead, since it can't know yet.
- **A cancel can't undo a handover by itself.** If the new home dies or is cut off for good in those 50ms, or before it gets the handover, writes stay paused, since the old home can't tell whether the new one is serving.
- **The backlog counts changed rows,** and not edits, and counts a row again each time that it changes. One delete can take thousands of linked rows with it.
- **Only the customer who moves is simulated.** Every row that you give is theirs, and nobody else puts load on the homes.
- **A million rows and a million edits take 20 to 30 seconds to simulate.** A run that a drill leaves stuck takes about as long as one that only waits, unless its edits are never confirmed and stray writes go on, since each of those has every row compared again.

## What is proved, and what is only tested
These are the rules of [NOTES.md](NOTES.md), by the same numbers. What's proved of the two homes holds however messages are lost, repeated or reordered, whichever home crashes and whenever a cancel arrives, so it holds in any drill. Those claims are in src/any_network.stet and src/any_stream.stet, unless a rule names another file. src/rule_tests has the tests of whole runs, in a file for each group of rules.

1. **Copying**
   - *Proved:* A chunk never overwrites a newer edit or brings back a deleted row. Each row that the follower holds is what the leader held at the last change that the follower replayed, and after the first copy it lacks none.
   - *Only tested:* The copy finishes.
2. **One writer**
   - *Proved:* The two homes never both accept writes, and edits change no row in a home that isn't accepting them.
3. **Switching**
   - *Proved:* At a switch, in either direction, the rows are identical and so are the checksums. The checksum is the sum of the rows' 64-bit hashes (src/tables.stet).
   - *Only tested:* The rows are compared one by one before a pause, and stray writes are found and repaired. The hash covers every part of a row. A move finishes.
4. **Pausing**
   - *Proved:* A pause only begins when the changes that the follower really lacks fit `--max-backlog`, and it has reported that it's done comparing.
   - *Only tested:* The pause waits if the follower goes back to comparing.
5. **Edits**
   - *Proved:* The home that serves holds what one database would, after making your edits once each and in order, up to at least the last one that was confirmed. No edit leaves a link to a missing row (src/one_database.stet).
   - *Only tested:* Every edit is confirmed in the end.
6. **Going back**
   - *Proved:* After the switch, rule 1 holds with the old home as the follower, and it needs no new copy. The leader keeps each change that the follower lacks. When it's asked, it sends the next ones, unless it expects them to be lost (src/database.stet).
   - *Only tested:* It expects that just when the network would lose them. A retreat finishes.
7. **Idle switches**
   - *Proved:* A switch is never recorded as an ordinary one if its pause began after the last edit, for up to a trillion edits (src/referee.stet).
   - *Only tested:* The referee notes the right time for the start of the pause, and an ordinary switch isn't called idle.
8. **The handover**
   - *Proved:* Neither home hands over more than `--max-pause` after it paused writes.
   - *Only tested:* A handover exactly at the limit goes ahead. Writes resume after a slow pause, and the next one waits.
9. **Cancelling**
   - *Proved:* A home cancels the move just when the order reaches it in a turn in which it serves. Once the old home has cancelled, it never pauses or hands over again.
   - *Only tested:* A cancelled run finishes.
10. **After a cancel**
    - *Proved:* The coordinator never forgets a cancel, and the nodes then never count as finished in the new home (src/coordinator.stet, src/cluster.stet).
    - *Only tested:* A drill's cancel is passed to the coordinator, and the coordinator gives the right orders.
11. **The announced time**
    - *Proved:* Neither home pauses writes before `--pause-at`. The tick at that time does pause them if the home counts itself ready, and no other tick does.
    - *Only tested:* The home counts itself ready just as [Announcing the pause](#announcing-the-pause) says, and a tick falls on that time. A pause still comes if the time is missed.
12. **A dead home**
    - *Proved:* A run is never `Done` in a home that's paused, or that has a crash `for good` in its timeline (src/simulation.stet).
    - *Only tested:* A drill's crash is put in the timeline. A run is still `Done` after any other outage in its last moment.
13. **Staying in touch**
    - *Proved:* Neither home pauses writes or hands over unless the other has really received a message that it sent in the last 50ms.
    - *Only tested:* A home is in touch for the full 50ms, and a pause waits for it to be so again.
14. **Open mismatches**
    - *Only tested:* An open mismatch is reported. No part of this rule is proved.
15. **Stray writes**
    - *Proved:* A stray write counts as a hit just when it changes its row (src/database.stet).
    - *Only tested:* The report has just those hits.

### Where the proofs stop
- **A crash isn't a pause.** While the home that serves is down, writes wait, even before `--pause-at` or after a cancel. A run can be `Done` while that home is down, however long for, unless it's `for good`.
- **A crash never loses what a home has saved,** as the proofs see it, and no message is altered on its way. If the home that serves dies for good, confirmed edits that the follower still lacks are on the dead home alone.
- **A stray write takes its row out of the proofs.** For a row that one has ever hit, rules 1, 3 and 6 don't say that a home's copy is right, even once it's repaired. Then 3 and 5 rest on different rows never having the same checksum at a switch. That a value can't be chosen to fool the checksum rests on SHA-256.
- **They say what never goes wrong,** and not that a move finishes, that the follower catches up or that nothing panics.
- **They're about the nodes' and the referee's own code,** apart from rule 12.

### What else is only tested
- Your file, drill and options are read as described, and the options reach the nodes.
- The simulation connects the nodes, its network has the faults that you ask for, and a drill's steps happen when they're due.
- Each crash and cut that's reported really silences the node or the link, and a crash loses what it should.
- The report says what happened, with the true length of each pause.
- Whole runs, under random faults and drills, agree with a plain model of the edits.
- A stuck run takes no longer than [Limits](#limits) says.
- The referee reports a sabotaged run as broken.

### What is checked on every run
A *referee* sees both homes, as no node can, and a run is `BROKEN` if any of these fails. Its comparison of rows is proved to miss none.
- There's one writer at a time.
- The rows are identical, one by one, at each switch.
- The true backlog fits the limit at each pause.
- Each difference that's found is just what a stray write left in that row of that home.
- If the run finishes, both homes hold what one database would have after the same edits. If the move was cancelled, just the old home has to.
