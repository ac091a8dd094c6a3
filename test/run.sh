#!/bin/sh
# Runs the built program on many seeds, and on large customers.
set -e

# Runs the program, and checks its exit code and the last line that it prints.
expect_run() {
  expected_code=$1
  expected_text=$2
  shift 2
  code=0
  "$PROGRAM" "$@" > out 2>&1 || code=$?
  if [ "$code" != "$expected_code" ] || ! tail -n 1 out | grep -qF -- "$expected_text"; then
    echo "$*: expected exit code $expected_code and '$expected_text', but got $code:"
    tail -n 20 out
    exit 1
  fi
}

expect_run 0 'the new home serves'
expect_run 2 'no such file or folder' missing
expect_run 3 'New home     copying, 0 changes behind' --lose 100 --time-limit 10s
grep -qx 'UNFINISHED: time ran out at 10,000ms.' out

# With these settings, chunks, changes, crashes and handovers often race. Harsher faults would test
# less, since the switch would then come after the last edit.
storm='--rows 20 --edits 600 --rate 300 --chunk-size 8 --replay-size 10 --max-backlog 4
  --lose 20 --repeat 30 --delay 30 --crashes 240 --cuts 120 --retreat-after 50ms --runs 500'
expect_run 0 '500 runs kept every rule' $storm
grep -qx 'Differences  none' out
expect_run 0 '500 runs kept every rule' $storm --stray-writes 900
grep -q 'found and repaired' out

expect_run 0 'the old home serves' --rows 100000 --edits 100000 --retreat-after 5s

# One delete takes a chain of 100,000 rows with it, so the pause has to wait for that backlog.
awk 'BEGIN {
  print "table notes -> notes"
  print "row notes/0 = kept"
  print "row notes/1 = first"
  for (id = 2; id <= 100000; id++) print "row notes/" id " -> notes/" id - 1 " = reply"
  print "delete notes/1"
}' > chain
expect_run 0 'the new home serves, and both hold the same 1 row.' chain

# A cancel races with the handover, and with outages that are longer than any random one.
cat > drill <<'END'
0ms after compare: cancel
0ms after handover: cut new -> old for 1s
5ms after pause 2: crash old for 500ms
at 1500ms: crash old for 300ms
END
expect_run 0 '500 runs kept every rule' $storm --stray-writes 900 --drill drill
grep -q '^Cancelled' out
grep -q '^Switches .* pauses' out

# A long drill, half of which waits for pauses that never come.
awk 'BEGIN {
  for (n = 1; n <= 100000; n++) {
    print "at " n % 2000 "ms: crash coordinator for 1ms"
    print "0ms after pause " n + 100 ": cancel"
  }
}' > drill
expect_run 0 'the new home serves' --drill drill
grep -qx 'Drill        100,000 done, 100,000 never reached' out

# An announced pause races with crashes, stray writes and a retreat.
expect_run 0 '500 runs kept every rule' $storm --stray-writes 900 --pause-at 700ms

# A large customer keeps editing through a long wait for the announced time.
expect_run 0 'the new home serves' --faults off --rows 100000 --edits 100000 --pause-at 90s
grep -q ' 90,000ms  the old home paused writes' out
