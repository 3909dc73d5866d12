#!/bin/sh
# Runs the built program on enough puzzles for several batches and all cores.
set -e
designs=$(dirname "$0")/../designs

"$PROGRAM" "$designs/classic.txt" --seed 1 -n 600 > first
"$PROGRAM" "$designs/classic.txt" --seed 1 -n 600 > second
cmp first second

seq 600 > expected
sed -n 's/^Classic, no\. \([0-9]*\) .*/\1/p' first | diff expected -

# One core sets the same puzzles, across more than one round of drafting.
"$PROGRAM" "$designs/classic.txt" --seed 1 -n 2100 -g medium > first
STET_CORES=1 "$PROGRAM" "$designs/classic.txt" --seed 1 -n 2100 -g medium | cmp first -

# Every puzzle before the first that can't be set is printed.
status=0
"$PROGRAM" "$designs/ladders.txt" --seed 2 -n 900 -g medium --attempts 2 > some 2> error || status=$?
[ $status = 1 ]
[ "$(grep -c Answer some)" = 513 ]
grep -q "found no medium puzzle for no. 514\." error

printf 'grid 6x6 digits 6\nrows\ncolumns\n' > latin
status=0
"$PROGRAM" latin --seed 1 -n 100 -g expert > some 2> error || status=$?
[ $status = 1 ]
"$PROGRAM" latin --seed 1 -n 5 -g expert | cmp some -
grep -q "found no expert puzzle for no. 6\." error

# Repeats are left out across rounds of drafting, and one core stops where several do.
printf 'grid 4x4 digits 4\nrows\ncolumns\nboxes 2x2\n' > small
status=0
"$PROGRAM" small --seed 1 -n 90000 --attempts 4 --no-answers > some 2> error || status=$?
[ $status = 1 ]
count=$(grep -c Grade some)
[ "$count" -gt 5000 ]
grep -q "found no new puzzle for no. $((count + 1))\." error
[ "$(grep '^ [1-4] |' some | paste - - - - | sort -u | wc -l)" = "$count" ]
STET_CORES=1 "$PROGRAM" small --seed 1 -n 90000 --attempts 4 --no-answers 2> other | cmp some -
cmp error other
"$PROGRAM" small --seed 1 -n "$count" --attempts 4 --no-answers > first
cmp some first

# It ends quietly when its reader does.
{ "$PROGRAM" "$designs/classic.txt" -n 600 2> error || echo $? > status; } | head -1 > /dev/null
[ "$(cat status error)" = 141 ]
