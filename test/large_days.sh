#!/bin/sh
# Checks the counts, the pins and lunch on days of a real size, up to one with every start booked.
set -eu
. "$(dirname "$0")/helpers.sh"

# Prints a day from 07:00 to 19:00 with four visit types, $1 of each. Each histogram has a bar for
# every minute from $2 to $3.
write_day() {
  printf 'hours 07:00-19:00\nlunch 12:00-13:00\ngrid 5\nwaiting-cost 1\nidle-cost 2\n'
  for type in 0 1 2 3; do
    printf 'visit type%s\ncount %s\nno-show %s%%\n' "$type" "$1" $((type * 5))
    for minutes in $(seq "$2" "$3"); do
      echo "lengths $((minutes + type)):$((minutes % 7 + 1))"
    done
  done
  echo "pin 13:00 type3"
}

write_day 10 5 25 > day
plan 0
for type in 0 1 2 3; do
  [ "$(grep -c "type$type" out)" = 10 ] || fail "expected 10 of type$type"
done
grep -q '^13:00  type3 (pinned)' out || fail "the pin moved"
if grep -q '^12:.*type' out; then fail "a slot starts during lunch"; fi

write_day 3 40 55 > day
plan 0
expect_repeatable

# A day with a visit for every start gets its template, and with one more it's refused. The pins are
# at the first start and the last.
write_full_day() {
  printf 'hours 00:00-24:00\nlunch 12:00-13:00\ngrid 20\nwaiting-cost 1\nidle-cost 2\n'
  printf 'visit short\ncount %s\nno-show 10%%\nlengths 10:1 20:2\n' "$1"
  printf 'visit long\ncount 9\nlengths 20:1 40:1\npin 23:40 long\npin 00:00 long\n'
}

write_full_day 60 > day
plan 0
[ "$(grep -c '^[0-9:]*  short' out)" = 60 ] || fail "expected 60 short visits"
[ "$(grep -c '^[0-9:]*  long' out)" = 9 ] || fail "expected 9 long visits"
[ "$(grep -cE '^(00:00|23:40)  long \(pinned\)' out)" = 2 ] || fail "a pin moved"

write_full_day 61 > day
plan 1 2> told
echo "spacing: the counts add up to 70, but the grid has room for 69" | diff - told
diff /dev/null out
