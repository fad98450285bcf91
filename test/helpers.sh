# What the scripts share. This has no #! line, so it isn't run as one of them.
#
# A script starts in an empty folder, with the built program in $PROGRAM. It keeps the day that it's
# trying in the file `day`, and the report in `out`.

project=$(dirname "$0")/..

fail() {
  echo "$1"
  cat day out
  exit 1
}

# Plans the day, which has to give exit code $1.
plan() {
  code=0
  "$PROGRAM" day > out || code=$?
  [ "$code" = "$1" ] || fail "expected exit code $1, and not $code"
}

# Prints the cost in column $1 of the report's summary, where the result's column is 1.
cost() { awk -v column="$1" '/^Expected cost/ { print $(2 + column) }' out; }

# Prints day file $1 without its starting template.
without_slots() { grep -v '^slot' "$1"; }

# Prints the report's template as slot lines. Columns have at least two spaces between them.
slot_lines() {
  awk -F '  +' '/^[0-9]/ && $2 != "-- lunch --" {
    sub(/ \(pinned\)$/, "", $2)
    print "slot", $1, $2
  }' out
}

# The search runs on several threads, and still has to give the same report again. Giving that back
# as the starting template has to change nothing.
expect_repeatable() {
  "$PROGRAM" - < day | diff out -
  slot_lines | cat day - | "$PROGRAM" - > again
  grep -q 'Starting template' again || fail "the result wasn't accepted as a starting template"
  grep '^[0-9]' out > before
  grep '^[0-9]' again | diff before -
}
