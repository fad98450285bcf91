#!/bin/sh
# Checks that README.md shows what the examples really print.
set -eu
. "$(dirname "$0")/helpers.sh"

"$PROGRAM" "$project/examples/tuesday.txt" > out
cat "$project/examples/tuesday.txt" "$project/examples/limits.txt" | "$PROGRAM" - >> out
sed -n '/^Start  Visit/,/^Waits and other/p' "$project/README.md" | diff - out
