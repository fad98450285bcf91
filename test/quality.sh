#!/bin/sh
# Holds the search to its quality on days of a real size. Each file in days/ ends with the cheapest
# template known for it, from long annealing runs and from variants of this search. The program
# plans the day without that template, and has to come close to its cost.
set -eu
. "$(dirname "$0")/helpers.sh"

for file in "$project"/test/days/*.txt; do
  without_slots "$file" > day
  plan 0
  found=$(cost 1)
  cat "$file" > day
  plan 0
  known=$(cost 2)
  echo "$(basename "$file") ${found:?no plan} ${known:?the known template was left out}" >> costs
done

# The search is local, so a fair change to it moves single days either way. The average is the
# tighter check: it's 0.28% today.
awk '
  { excess = 100 * ($2 / $3 - 1); total += excess }
  { printf "%s: %.2f, which is %.2f%% above %.2f\n", $1, $2, excess, $3 }
  excess > 1 { print "failed: " $1 " is more than 1% above"; failed = 1 }
  END {
    if (total / NR > 0.3) { printf "failed: the average is %.2f%% above\n", total / NR; failed = 1 }
    exit failed
  }
' costs
