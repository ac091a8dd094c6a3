# Notes

## Rules that must always hold
They hold in any drill, whichever node crashes and whatever message is lost, repeated or late.

1. A copied chunk never overwrites a newer edit, or brings back a row that I deleted.
2. Only one of my two homes accepts writes at a time.
3. I'm only switched to a home whose rows are identical to the ones that I leave.
4. My writes are only paused once the remaining backlog fits my limit.
5. Each of my edits takes effect once and in order, and none is lost.
6. After the switch my old home is kept current, so I can go back.
7. A switch whose pause began after my last edit is never reported as an ordinary one.
8. I'm never handed over later than `--max-pause` after my writes were paused.
9. Once my old home has cancelled the move, my writes are never paused or handed over again.
10. After any cancel, a run is never `Done` in the new home.
11. My writes are never paused before the time that I announced.
12. A run is never `Done` while the home that serves is down for good.
13. My writes are only paused or handed over if the other home really received something sent in the last 50ms.
14. I never read `Differences  none` while a mismatch is open.
15. A stray write is only listed or counted if it changed its row.

## Other rules
### The nodes and their faults
- A message takes 1 to 4ms, or up to 200ms more if it's delayed. On each tick a follower asks for one chunk and one batch of changes, and the application sends up to 500 edits.
- Each time that a node acts, it saves all that it changed before it sends anything.
- `--faults light` is 5% of each message fault, and 60 crashes and 60 cuts a minute. `heavy` is 20%, 240 of each, and 60 stray writes a minute.
- A random crash or cut link lasts 20 to 200ms. A random cut is in one direction, and loses what's sent while it lasts. A message that reaches a crashed node is dropped, and isn't counted as lost. A random crash never hits the application, and skips a node that's down, so a run has somewhat fewer crashes than `--crashes` says.
- A stray write only hits the follower's copy, even while that home is down, and goes through its database, so its checksum changes. One that a later edit or the first copy overwrites isn't reported as a difference. Stray writes stop once the application hears that its last edit is saved.

### Pauses
- A pause lasts from when one home stops accepting writes until either accepts them. The time that a crashed leader is down outside a pause only shows in the longest wait.
- A slow pause is called off at the leader's first tick at or past `--max-pause`, or at the moment when it would hand over too late, if that comes first. A report that leaves it out of touch is no such moment.
- After a pause is called off for being slow or for differing rows, the next one waits 200ms, even if the leader crashes meanwhile.
- The tick at `--pause-at` comes after the messages that arrive in that millisecond, and the old home only hands over on a later report. So with `--max-pause 0ms`, that pause is always called off.
- At `--pause-at`, the old home goes by the latest report that it has had from the new home, even if it has crashed since. A crash does lose the coordinator's order, until that's repeated.
- A crash of either home doesn't end being in touch, until the 50ms are up. A home that takes over or gets its turn back starts out of touch.

### Drills and cancels
- A planned outage ends at the start of the millisecond that's TIME later. So a planned cut spares what was sent in its first millisecond, and one of 1ms loses nothing.
- A planned outage is listed with its own length and counted, even inside a longer one. Where outages overlap, the later end holds.
- A home that gets its turn back after a declined handover isn't a `takeover`.
- The coordinator only speaks in answer to a home that says that it serves. So a cancel needs both directions of its link with the old home, and a home that's handing over doesn't hear of it.

### The end of a run
- A move or a retreat ends when the edits are confirmed, and the follower has compared its rows and caught up. A cancelled move doesn't wait for the new home, which goes on copying, comparing and following until the run ends.
- A mismatch stays open until the follower has compared every row again, even if it has already repaired the spoiled one or is down. It also closes if that home takes over, since the checksums then match. One that only the leader has seen, or that nobody has yet, isn't counted.
- In an `UNFINISHED` run, a home is `down` if it was down at the end of the last millisecond that was simulated.
