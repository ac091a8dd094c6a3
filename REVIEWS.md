# Reviews

## 2027-01-07, at 8fd08e3
I found no wrong answer, lost edit or panic. I found one bug, which is about speed.

### Bug: a drill that leaves the move stuck takes minutes
The answers are right (`UNFINISHED`, exit 3), but nothing is printed until the end. Both inputs use the default `--time-limit` of an hour. The slow runs were timed on a busy machine with four cores.

| The drill's one line | Other options | It took | With `--pause-at 59m` and no drill |
|-|-|-|-|
| `at 0ms: cut old -> new for good` | `--rows 100000 --chunk-size 10000` | 196s | 0.9s |
| `0ms after handover: crash new for good` | `--runs 100` | 558s | 39s |

They should take about as long as the last column, which simulates the same customers for nearly the same hour, and also finishes the move. In the stuck runs no row changes after the first few seconds. Outages for good are what drills are there to rehearse, and the second is the README's own worst case, on the default shop. Larger values make it worse: with 1,000 updates of 2KB each, a single run of the second drill takes 33s. A short `--time-limit` avoids it.

### For the owner to decide
Each of these keeps to the notes or the README, but could hurt a user.

1. **If the home that serves dies for good, saved edits may be on that home alone.** With `--faults off --time-limit 5s` and the drill `at 2s: cut new -> old for 1s`, `at 2900ms: crash new for good`, the report has `2,891 applied`, and the old home is `983 changes behind`. Rule 10 ("No drill loses an edit") only holds because the dead home's disk is taken to survive. Even at `0 changes behind`, a `cancel` can't bring the customer back. Should the report call those edits lost?
2. **A missed `--pause-at` isn't flagged, and a busy customer always misses it.** With `--faults off --edits 10000 --pause-at 2s`, 29 of seeds 1 to 100 pause on time at `--rate 2000`, and none at 2500. With the default options, 48 do, and the latest is 254ms late. `--runs` doesn't show it at all. Should the report say when the time was missed?
3. **`Done` can name a home that's down for weeks.** With `--faults off --edits 100` and `0ms after compare 2: crash new for 1000h`, the run ends `Done at 638ms: the new home serves`, with exit 0. The ticket asks for that. Should the line add that the home is down?
4. **`--runs` hides an outage of the home that serves.** With `--pause-at 2s --runs 20` and `at 1s: crash old for 30s`, writes stop for 30s, starting before the announced time. The summary's longest pause is 23ms, and it says `20 runs kept every rule`. Only a single run shows the `longest wait`. Should the summary have it too?
5. **An announced pause begins even if the new home has long been silent.** With `--faults off --edits 100 --pause-at 2s --time-limit 3s` and `at 500ms: crash new for good`, writes pause for the whole `--max-pause`, on a report that's 1.5s old.
6. **A pause can far outlast `--max-pause` in a run that exits 0.** With `--faults off` and `0ms after handover: crash new for 30s`, it's 30,019ms against a limit of 100ms. The length is reported.

### What I tried
- About 106,000 runs with random files, options and drills, checked against a separate model of the edits, and for what the timeline shows of rules 4, 7 to 9 and 11 to 13. That also checked the length of each pause, the 200ms wait, that a crashed node does nothing, and that a run finishes unless an outage is for good. The files had self-links, repeated links, the extreme ids, CR LF, and names and values that look like the format's own words.
- Empty files, a byte order mark, bad UTF-8, links, pipes and folders, and times from 0 to 36,000 years.
- A million rows and edits (26s, 1.2GB), a delete that takes 450,000 rows, a row with 50,000 links, and the highest fault rates.
- The README's examples, and its figures for `--pause-at`, which are right.

I didn't try to craft stray writes whose hashes cancel out, since the command gives no way to choose their values.
