#!/bin/sh
# Holds the search under limits to its quality on days of a real size.
set -eu

days=$(dirname "$0")/days

fail() {
  echo "$1"
  cat day out
  exit 1
}

# Plans day $1 with the limit lines $2. It has to keep them all, and cost at most $3.
expect_kept() {
  { grep -v '^slot' "$days/$1.txt"; printf '%b\n' "$2"; } > day
  "$PROGRAM" day > out || fail "expected exit code 0, and not $?"
  awk '/^(Wait limits|Late limit) / { kept += $3 == "kept"; rows++ }
    END { exit !(rows > 0 && kept == rows) }' out || fail "a limit was missed"
  awk -v most="$3" '/^Expected cost/ { cheap = $3 <= most } END { exit !cheap }' out ||
    fail "expected a cost of at most $3"
}

# This bound is the owner's.
expect_kept mixed 'late-limit 10%\nwait-limit 30' 370

# The same file gives the same template, and giving that back changes nothing.
"$PROGRAM" day | diff out -
grep '^[0-9]' out > before
sed -n '/lunch/d; s/ (pinned)//; s/^\([0-9:]*\)  \([a-z ]*[a-z]\) .*/slot \1 \2/p' before |
  cat day - | "$PROGRAM" - > again
grep -q 'Starting template' again || fail "the result wasn't accepted as a starting template"
grep '^[0-9]' again | diff before -

# These bounds are 3% above the cheapest templates known, from many variants of the search.
expect_kept mixed 'late-limit 10%\nwait-limit 35\nwait-limit 10 child exam' 361.9
expect_kept braces 'late-limit 8%\nwait-limit 25' 495.1
expect_kept children 'late-limit 25%\nwait-limit 5 first visit' 393.9
expect_kept evening 'late-limit 15%\nwait-limit 10 emergency' 466.3
expect_kept screening 'late-limit 5%\nwait-limit 10' 447.3
expect_kept surgery 'late-limit 2%\nwait-limit 30' 250.6
expect_kept tuesday 'wait-limit 0' 377.0
