#!/bin/sh
# Runs the built program on enough puzzles for several batches and all cores.
set -e
designs=$(dirname "$0")/../designs

"$PROGRAM" "$designs/classic.txt" --seed 1 -n 600 > first
"$PROGRAM" "$designs/classic.txt" --seed 1 -n 600 > second
cmp first second

seq 600 > expected
sed -n 's/^Classic, no\. \([0-9]*\) .*/\1/p' first | diff expected -

# One core sets the same puzzles, across more than one round of drafting.
"$PROGRAM" "$designs/classic.txt" --seed 1 -n 2100 -g medium > first
STET_CORES=1 "$PROGRAM" "$designs/classic.txt" --seed 1 -n 2100 -g medium | cmp first -

# The first puzzle that can't be set is in the third batch, and the two before it are printed.
status=0
"$PROGRAM" "$designs/ladders.txt" --seed 2 -n 900 -g medium --attempts 2 > some 2> error || status=$?
[ $status = 1 ]
[ "$(grep -c Answer some)" = 512 ]
grep -q "found no medium puzzle for no. 514\." error

# It ends quietly when its reader does.
{ "$PROGRAM" "$designs/classic.txt" -n 600 2> error || echo $? > status; } | head -1 > /dev/null
[ "$(cat status error)" = 141 ]
