#!/bin/sh
# Runs the built program, $PROGRAM, on days of a real size. It starts in an empty folder.
set -eu

fail() {
  echo "$1"
  cat out
  exit 1
}

# Prints a day from 07:00 to 19:00 with four visit types, $1 of each. Each histogram has a bar for
# every minute from $2 to $3.
write_day() {
  printf 'hours 07:00-19:00\nlunch 12:00-13:00\ngrid 5\nwaiting-cost 1\nidle-cost 2\n'
  for type in 0 1 2 3; do
    printf 'visit type%s\ncount %s\nno-show %s%%\n' "$type" "$1" $((type * 5))
    for minutes in $(seq "$2" "$3"); do
      echo "lengths $((minutes + type)):$((minutes % 7 + 1))"
    done
  done
  echo "pin 13:00 type3"
}

write_day 10 5 25 > busy
"$PROGRAM" busy > out
for type in 0 1 2 3; do
  [ "$(grep -c "type$type" out)" = 10 ] || fail "expected 10 of type$type"
done
grep -q '^13:00  type3 (pinned)' out || fail "the pin moved"
if grep -q '^12:.*type' out; then fail "a slot starts during lunch"; fi

# The search runs on several threads, and still has to give the same answer each time.
write_day 3 40 55 > usual
"$PROGRAM" usual > out
"$PROGRAM" - < usual | diff out -

# The result can be given back as the starting template, and then nothing changes.
awk '$2 ~ /^type/ { print "slot", $1, $2 }' out | cat usual - | "$PROGRAM" - > again
grep -q 'Starting template' again || fail "the result wasn't accepted as a starting template"
grep '^[0-9]' out > before
grep '^[0-9]' again | diff before -

# A day with a visit for every start gets its template, and with one more it's refused. The pins are
# at the first start and the last.
write_full_day() {
  printf 'hours 00:00-24:00\nlunch 12:00-13:00\ngrid 20\nwaiting-cost 1\nidle-cost 2\n'
  printf 'visit short\ncount %s\nno-show 10%%\nlengths 10:1 20:2\n' "$1"
  printf 'visit long\ncount 9\nlengths 20:1 40:1\npin 23:40 long\npin 00:00 long\n'
}

write_full_day 60 | "$PROGRAM" - > out
[ "$(grep -c '^[0-9:]*  short' out)" = 60 ] || fail "expected 60 short visits"
[ "$(grep -c '^[0-9:]*  long' out)" = 9 ] || fail "expected 9 long visits"
[ "$(grep -cE '^(00:00|23:40)  long \(pinned\)' out)" = 2 ] || fail "a pin moved"

code=0
write_full_day 61 | "$PROGRAM" - > out 2>&1 || code=$?
[ "$code" = 1 ] || fail "expected exit code 1, and not $code"
echo "spacing: the counts add up to 70, but the grid has room for 69" | diff - out

# The largest template that can be off the grid has 720 starts, and every move is told. They're all
# pinned at the times that they move to, which spares the search.
awk 'BEGIN {
  print "hours 00:00-24:00\ngrid 2\nwaiting-cost 1\nidle-cost 1\nvisit a\ncount 720\nlengths 2:1"
  for (t = 0; t < 1440; t += 2) {
    typed = sprintf("%02d:%02d", t / 60, t % 60 + 1)
    start = sprintf("%02d:%02d", t / 60, t % 60)
    print "pin " start " a\nslot " typed " a"
    printf "spacing: line %d: %s was moved to %s, ", t + 9, typed, start > "moves"
    print "the nearest time on the grid" > "moves"
  }
}' | "$PROGRAM" - > out 2> told
grep -q 'Starting template' out || fail "the moved starts weren't accepted as a starting template"
diff moves told

# README.md shows what the examples really print.
project=$(dirname "$0")/..
"$PROGRAM" "$project/examples/tuesday.txt" > out
cat "$project/examples/tuesday.txt" "$project/examples/limits.txt" | "$PROGRAM" - >> out
sed -n '/^Start  Visit/,/^Waits and other/p' "$project/README.md" | diff - out

# A move that can't be told exits with 3, after the whole report.
sed 's/slot 08:40/slot 08:45/' "$project/examples/tuesday.txt" > moved
"$PROGRAM" moved > whole 2> told
code=0
"$PROGRAM" moved > out 2> /dev/full || code=$?
[ "$code" = 3 ] || fail "expected exit code 3, and not $code"
diff whole out
