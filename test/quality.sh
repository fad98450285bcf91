#!/bin/sh
# Holds the search to its quality on days of a real size. Each file in days/ ends with the cheapest
# template known for it, from long annealing runs and from variants of this search. The program
# plans the day without that template, and has to come close to its cost.
set -eu

# Prints a cost from the report on standard input: 1 for the plan's, 2 for the starting template's.
cost() { awk -v column="$1" '/^Expected cost/ { print $(2 + column) }'; }

for day in "$(dirname "$0")"/days/*.txt; do
  found=$(grep -v '^slot' "$day" | "$PROGRAM" - | cost 1)
  known=$("$PROGRAM" "$day" | cost 2)
  echo "$(basename "$day") ${found:?no plan} ${known:?the known template was left out}"
done > costs

# The search is local, so a fair change to it moves single days either way. The average is the
# tighter check: it's 0.28% today.
awk '
  { excess = 100 * ($2 / $3 - 1); total += excess }
  { printf "%s: %.2f, which is %.2f%% above %.2f\n", $1, $2, excess, $3 }
  excess > 1 { print "failed: " $1 " is more than 1% above"; failed = 1 }
  END {
    if (total / NR > 0.3) { printf "failed: the average is %.2f%% above\n", total / NR; failed = 1 }
    exit failed
  }
' costs
