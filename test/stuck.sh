#!/bin/sh
# A run that a drill leaves stuck should take about as long as one that only waits.
set -e

now_ms() { echo $(($(date +%s%N) / 1000000)); }

# Times a run that ends well, and allows a few times that for the stuck runs that follow.
set_limit_by() {
  start=$(now_ms)
  "$PROGRAM" "$@" > out
  limit=$(((($(now_ms) - start) * 5 + 3000) / 1000))
}

# Runs a drill, which has to reach its --time-limit within the real time that's allowed.
expect_stuck() {
  echo "$1" > drill
  shift
  code=0
  timeout "$limit" "$PROGRAM" "$@" --drill drill > out || code=$?
  if [ "$code" != 3 ]; then
    echo "$*: expected exit code 3 within ${limit}s, but got $code, with this drill:"
    cat drill
    exit 1
  fi
}

set_limit_by --rows 100000 --chunk-size 10000 --pause-at 59m
expect_stuck 'at 0ms: cut old -> new for good' --rows 100000 --chunk-size 10000
diff - out <<'END'
Moving 100,000 rows in 4 tables, during 3,000 edits.

0ms  the new home was cut off from the old home, for good

Pauses       none
Differences  none
Edits        3,000 applied, 0 refused, longest wait 154ms
Faults       3,446 crashes, 3,515 cut links, 0 stray writes
Drill        1 done, 0 never reached
Messages     2,380,050 sent, 763,349 lost, 80,559 repeated, 85,084 delayed

UNFINISHED: time ran out at 3,600,000ms.
Old home     serving
New home     copying, 3,417 changes behind
END

set_limit_by --runs 4 --pause-at 59m
expect_stuck '0ms after handover: crash new for good' --runs 4
diff - out <<'END'
Switches     none
Called off   none
Differences  none
Drill        4 done, 0 never reached

UNFINISHED: --seed 1 ran out of time.
UNFINISHED: --seed 2 ran out of time.
UNFINISHED: --seed 3 ran out of time.
UNFINISHED: --seed 4 ran out of time.
END

# Any outage for good, at any stage. All that a message can carry is large, and edits go on for a
# while, so a node's answers keep changing. The retreat is too late for any of these runs to end.
awk 'BEGIN {
  for (value = "x"; length(value) < 8000; ) value = value value
  print "table files"
  for (id = 0; id < 500; id++) print "row files/" id " = " value
  for (n = 0; n < 1000; n++) print "update files/" n % 500 " = " n value
}' > files
large='files --rate 10 --chunk-size 1000 --replay-size 1000'
set_limit_by $large --pause-at 599s
for when in 'at 0ms' '0ms after compare' '0ms after handover' '0ms after takeover'; do
  for outage in 'crash old' 'crash new' 'crash coordinator' 'cut old -> new' 'cut new -> old' \
    'cut old -> application' 'cut application -> old' 'cut new -> application' \
    'cut application -> new' 'cut old -> coordinator' 'cut coordinator -> old' \
    'cut new -> coordinator' 'cut coordinator -> new'; do
    expect_stuck "$when: $outage for good" $large --retreat-after 1h --time-limit 10m
  done
done
