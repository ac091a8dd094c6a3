# Notes

## Open questions
- **Is a checksum enough for "identical rows" at the switch?** Reading every row while writes are paused would make the pause grow with the customer. So the rows are compared one by one before the pause, and during it only a checksum of all of them is. Two different sets of rows share a checksum about once in 2^64.
- **What does the backlog count?** The spec doesn't say. Here it's changed rows and not edits, since one delete can take thousands of linked rows with it.
- **Should other customers be simulated?** They aren't. Every row that's given belongs to the customer who moves.

## Rules that must always hold
1. A copied chunk never overwrites a newer edit, or brings back a row that I deleted.
2. Only one of my two homes accepts writes at a time.
3. I'm only switched to a home whose rows are identical to the ones that I leave.
4. My writes are only paused once the remaining backlog fits my limit.
5. Each of my edits takes effect once and in order, whatever crashes or gets lost.
6. After the switch my old home is kept current, so I can go back without losing an edit.
