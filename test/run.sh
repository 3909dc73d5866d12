#!/bin/sh
# Runs the built program on enough puzzles for several batches and all cores.
set -e
designs=$(dirname "$0")/../designs

"$PROGRAM" "$designs/classic.txt" --seed 1 -n 600 > first
"$PROGRAM" "$designs/classic.txt" --seed 1 -n 600 > second
cmp first second

seq 600 > expected
sed -n 's/^Classic, no\. \([0-9]*\) .*/\1/p' first | diff expected -
