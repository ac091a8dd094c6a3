# Reviews

## 2027-01-07, at 8fd08e3
I found no wrong answer, lost edit or panic. I found one bug, which is about speed.

### Bug: a drill that leaves the move stuck takes minutes
The answers are right (`UNFINISHED`, exit 3), but nothing is printed until the end. Both inputs use the default `--time-limit` of an hour. The slow runs were timed on a busy machine with four cores.

| The drill's one line | Other options | It took | With `--pause-at 59m` and no drill |
|-|-|-|-|
| `at 0ms: cut old -> new for good` | `--rows 100000 --chunk-size 10000` | 196s | 0.9s |
| `0ms after handover: crash new for good` | `--runs 100` | 558s | 39s |

They should take about as long as the last column, which simulates the same customers for nearly the same hour, and also finishes the move. In the stuck runs no row changes after the first few seconds. Outages for good are what drills are there to rehearse, and the second is the README's own worst case, on the default shop. Larger values make it worse: with 1,000 updates of 2KB each, a single run of the second drill takes 33s. A short `--time-limit` avoids it.

### For the owner to decide
Each of these keeps to the notes or the README, but could hurt a user.

1. **If the home that serves dies for good, saved edits may be on that home alone.** With `--faults off --time-limit 5s` and the drill `at 2s: cut new -> old for 1s`, `at 2900ms: crash new for good`, the report has `2,891 applied`, and the old home is `983 changes behind`. Rule 10 ("No drill loses an edit") only holds because the dead home's disk is taken to survive. Even at `0 changes behind`, a `cancel` can't bring the customer back. Should the report call those edits lost?
2. **A missed `--pause-at` isn't flagged, and a busy customer always misses it.** With `--faults off --edits 10000 --pause-at 2s`, 29 of seeds 1 to 100 pause on time at `--rate 2000`, and none at 2500. With the default options, 48 do, and the latest is 254ms late. `--runs` doesn't show it at all. Should the report say when the time was missed?
3. **`Done` can name a home that's down for weeks.** With `--faults off --edits 100` and `0ms after compare 2: crash new for 1000h`, the run ends `Done at 638ms: the new home serves`, with exit 0. The ticket asks for that. Should the line add that the home is down?
4. **`--runs` hides an outage of the home that serves.** With `--pause-at 2s --runs 20` and `at 1s: crash old for 30s`, writes stop for 30s, starting before the announced time. The summary's longest pause is 23ms, and it says `20 runs kept every rule`. Only a single run shows the `longest wait`. Should the summary have it too?
5. **An announced pause begins even if the new home has long been silent.** With `--faults off --edits 100 --pause-at 2s --time-limit 3s` and `at 500ms: crash new for good`, writes pause for the whole `--max-pause`, on a report that's 1.5s old.
6. **A pause can far outlast `--max-pause` in a run that exits 0.** With `--faults off` and `0ms after handover: crash new for 30s`, it's 30,019ms against a limit of 100ms. The length is reported.

### What I tried
- About 106,000 runs with random files, options and drills, checked against a separate model of the edits, and for what the timeline shows of rules 4, 7 to 9 and 11 to 13. That also checked the length of each pause, the 200ms wait, that a crashed node does nothing, and that a run finishes unless an outage is for good. The files had self-links, repeated links, the extreme ids, CR LF, and names and values that look like the format's own words.
- Empty files, a byte order mark, bad UTF-8, links, pipes and folders, and times from 0 to 36,000 years.
- A million rows and edits (26s, 1.2GB), a delete that takes 450,000 rows, a row with 50,000 links, and the highest fault rates.
- The README's examples, and its figures for `--pause-at`, which are right.

I didn't try to craft stray writes whose hashes cancel out, since the command gives no way to choose their values.

## 2027-01-07, a second review, at 46c92e5
I looked where the review above didn't. I found no lost edit, wrong row or panic, and one small bug in the report. The code hasn't changed since that review, so its bug and its gaps still stand.

### Bug: a stray write is reported that spoiled nothing, so it looks as if the comparison missed it
Run this file with `--faults off --rate 1 --stray-writes 60 --seed 3 -v`:

    table a
    row a/1 = x
    row a/2 = y
    delete a/2
    update a/1 = z

The program prints `295ms  the old home was hit by a stray write to a/2`, counts `1 stray write`, and says `Differences  none`. The checksums never differ, and the run is `Done` at 1,006ms.

It should either find that difference, or not report a hit. NOTES.md says that a stray write changes the follower's checksum, and only excuses one that a later edit or the first copy overwrites. Here the copy ended at 6ms, and no later edit touches a/2. Of seeds 1 to 2,000, 379 have a single stray write, to a/2 and after 50ms, and 191 of those find nothing. The final rows are right. The harm is to someone who injects stray writes to see whether the comparison catches them.

### For the owner to decide
Each of these keeps to the notes or the README, but could hurt a user. The numbers go on from those above.

7. **The old home hands over to a home that has long been unable to hear it, and writes then stop for good.** With `--faults off --rate 1 --edits 20 --pause-at 1900ms --time-limit 60s` and `at 1100ms: cut old -> new for good`, it hands over at 1,901ms, 801ms after the cut. The pause is `58,100ms (still paused)`, 18 edits are never saved, and a cancel doesn't help. No row changed between the cut and the pause, so a quiet time is the risky one. A home that's already dead can be handed over to as well: with `--seed 97` and `15ms after compare: crash new for good`, the handover comes 77ms after the crash. The README only warns of a death just *after* a handover. Should the old home first need an answer to something that it sent during the pause?
8. **A move that can't succeed goes on pausing writes.** With `--faults off --rate 1 --edits 10 --pause-at 2s` and `at 500ms: cut old -> new for good`, one announced pause becomes 11,607, and writes are paused for a third of the hour. With `--max-pause 5s`, it's 5s in every 5.2s. Should the rest grow, or the move give up after some tries?
9. **`Differences  none` can follow a known mismatch.** With `--rows 5000 --stray-writes 60 --seed 55` and `at 2s: cancel`, the timeline says at 2,777ms that the checksums differ, and the run ends at 3,003ms, before the row is found. The line only counts repairs. Should it add that the copy was known to differ?
10. **`UNFINISHED` can show two healthy homes, and no reason.** With `--faults off --time-limit 10s`, `0ms after takeover: crash coordinator for good` ends with `following, 0 changes behind` and `serving`. Only the timeline shows that the coordinator is dead. Should the ending say what the run was waiting for?

### What I tried
- 8,000 random sets of options and drills, each run in several ways and compared. Nothing disagreed:
  - Each line of `--runs`, and its exit code, against the single runs of the same seeds.
  - A seed run twice, and with and without `-v`, a drill and `--pause-at`, as far as the timelines should agree.
  - The build from before `--pause-at`, which should print the same unless the home that serves is down for good.
  - The time and order of each drill step, the `Drill` and `Faults` counts, and that the longest wait covers each pause.
- Large files of other shapes: a chain of 500,000 self-links, 50,000 tables, a million updates of one row, a queue, values of 100KB and 2MB, ids that differ only in their high bits, and edits that are all refused. Each took under 2s.
- The README's `stet release`, options in odd forms and orders, a full or closed output, and the program's output as its input. Terminal escapes in names and values are made harmless. A second `--drill` silently replaces the first, as with any option.
- Huge chunks with many stray writes are slow: `--rows 200000 --chunk-size 200000 --stray-writes 6000 --edits 100000` took 205s. I don't count it as a bug, since that run really does compare every row about 20 times in each simulated second.
