#!/bin/sh
# Runs the commands in README.md's sh blocks, which have to print just what its text blocks show.
set -eu
. "$(dirname "$0")/helpers.sh"

# Prints what's in the blocks of kind $1.
blocks() {
  awk -v kind="$1" '/^```/ { is_inside = $0 == "```" kind; next } is_inside' "$project/README.md"
}

cp -R "$project/examples" .
mkdir tmp
ln -s "$PROGRAM" tmp/spacing
blocks sh | sh -e > out
grep -q 'Expected cost' out || { echo "README.md has no example to run"; exit 1; }
blocks text | diff - out
