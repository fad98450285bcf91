#!/bin/sh
# Holds the search under limits to its quality on days of a real size.
set -eu
. "$(dirname "$0")/helpers.sh"

# Plans the day on standard input. It has to keep all of its limits, and cost at most $1.
expect_kept() {
  cat > day
  plan 0
  awk '/^(Wait limits|Late limit) / { kept += $3 == "kept"; rows++ }
    END { exit !(rows > 0 && kept == rows) }' out || fail "a limit was missed"
  cost 1 | awk -v most="$1" '{ cheap = $1 <= most } END { exit !cheap }' ||
    fail "expected a cost of at most $1"
}

# Prints day $1 of days/, with the limit lines $2 in place of its starting template.
with_limits() {
  without_slots "$project/test/days/$1.txt"
  printf '%b\n' "$2"
}

# This bound is the owner's.
with_limits mixed 'late-limit 10%\nwait-limit 30' | expect_kept 370
expect_repeatable

# These bounds are 3% above the cheapest templates known, from many variants of the search.
with_limits mixed 'late-limit 10%\nwait-limit 35\nwait-limit 10 child exam' | expect_kept 361.9
with_limits braces 'late-limit 8%\nwait-limit 25' | expect_kept 495.1
with_limits children 'late-limit 25%\nwait-limit 5 first visit' | expect_kept 393.9
with_limits evening 'late-limit 15%\nwait-limit 10 emergency' | expect_kept 466.3
with_limits screening 'late-limit 5%\nwait-limit 10' | expect_kept 447.3
with_limits surgery 'late-limit 2%\nwait-limit 30' | expect_kept 250.6
with_limits tuesday 'wait-limit 0' | expect_kept 377.0

# These are the owner's days whose limits are hard to keep, or to keep cheaply.
hard=$project/test/limit_days
expect_kept 82.42 < "$hard/crowns.txt"
diff "$hard/crowns.report" out
expect_kept 275 < "$hard/free-waiting.txt"

# The wait limit alone leads to the first of these costs, and a tighter late limit to the second.
expect_kept 132.28 < "$hard/pinned-crown.txt"
expect_kept 1307.83 < "$hard/seldom-late.txt"
