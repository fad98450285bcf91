#!/bin/sh
# Checks the warnings about snapped starts, on a real standard error.
set -eu
. "$(dirname "$0")/helpers.sh"

# The largest template that can be off the grid has 720 starts, and every snap is told. They're all
# pinned at the times that they snap to, which spares the search.
awk 'BEGIN {
  print "hours 00:00-24:00\ngrid 2\nwaiting-cost 1\nidle-cost 1\nvisit a\ncount 720\nlengths 2:1"
  for (t = 0; t < 1440; t += 2) {
    typed = sprintf("%02d:%02d", t / 60, t % 60 + 1)
    start = sprintf("%02d:%02d", t / 60, t % 60)
    print "pin " start " a\nslot " typed " a"
    printf "spacing: line %d: %s was moved to %s, ", t + 9, typed, start > "snaps"
    print "the nearest time on the grid" > "snaps"
  }
}' > day
plan 0 2> told
grep -q 'Starting template' out || fail "the snapped starts weren't accepted as a starting template"
diff snaps told

# A snap that can't be told exits with 3, after the whole report.
sed 's/slot 08:40/slot 08:45/' "$project/examples/tuesday.txt" > day
plan 0 2> told
mv out whole
plan 3 2> /dev/full
diff whole out
