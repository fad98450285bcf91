#!/bin/sh
# Runs the built program, $PROGRAM, on days of a real size. It starts in an empty folder.
set -eu

fail() {
  echo "$1"
  cat out
  exit 1
}

# Prints a day from 07:00 to 19:00 with four visit types, $1 of each. Each histogram has a bar for
# every minute from $2 to $3.
write_day() {
  printf 'hours 07:00-19:00\nlunch 12:00-13:00\ngrid 5\nwaiting-cost 1\nidle-cost 2\n'
  for type in 0 1 2 3; do
    printf 'visit type%s\ncount %s\nno-show %s%%\n' "$type" "$1" $((type * 5))
    for minutes in $(seq "$2" "$3"); do
      echo "lengths $((minutes + type)):$((minutes % 7 + 1))"
    done
  done
  echo "pin 13:00 type3"
}

write_day 10 5 25 > busy
"$PROGRAM" busy > out
for type in 0 1 2 3; do
  [ "$(grep -c "type$type" out)" = 10 ] || fail "expected 10 of type$type"
done
grep -q '^13:00  type3 (pinned)' out || fail "the pin moved"
if grep -q '^12:.*type' out; then fail "a slot starts during lunch"; fi

# The search runs on several threads, and still has to give the same answer each time.
write_day 3 40 55 > usual
"$PROGRAM" usual > out
"$PROGRAM" - < usual | diff out -

# The result can be given back as the starting template, and then nothing changes.
awk '$2 ~ /^type/ { print "slot", $1, $2 }' out | cat usual - | "$PROGRAM" - > again
grep -q 'Starting template' again || fail "the result wasn't accepted as a starting template"
grep '^[0-9]' out > before
grep '^[0-9]' again | diff before -
