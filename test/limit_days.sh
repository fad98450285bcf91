#!/bin/sh
# Plans the owner's days whose limits are hard to keep, or to keep cheaply.
set -eu

days=$(dirname "$0")/limit_days

fail() {
  echo "$1"
  cat out
  exit 1
}

# Day $1 has to keep its limits, and cost at most $2.
expect_kept() {
  "$PROGRAM" "$days/$1.txt" > out || fail "$1: expected exit code 0, and not $?"
  awk -v most="$2" '/^Expected cost/ { cheap = $3 <= most } END { exit !cheap }' out ||
    fail "$1: expected a cost of at most $2"
}

expect_kept crowns 82.42
diff "$days/crowns.report" out
expect_kept free-waiting 275

# The wait limit alone leads to the first of these costs, and a tighter late limit to the second.
expect_kept pinned-crown 132.28
expect_kept seldom-late 1307.83
