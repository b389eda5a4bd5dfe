#!/bin/sh
# Runs the built program, $PROGRAM, in an empty folder.
set -eu

"$PROGRAM" --help | grep -q usage

# The largest seed and the hardest grade give the same sheet each time.
"$PROGRAM" --seed 18446744073709551615 --grade hard > first.svg
"$PROGRAM" --seed 18446744073709551615 --grade hard > second.svg
cmp first.svg second.svg
grep -q 'No. 18446744073709551615 · hard' first.svg
