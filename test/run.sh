#!/bin/sh
# Runs the built program on enough puzzles for several batches and all cores.
set -e
designs=$(dirname "$0")/../designs

"$PROGRAM" "$designs/classic.txt" --seed 1 -n 600 > first
"$PROGRAM" "$designs/classic.txt" --seed 1 -n 600 > second
cmp first second

seq 600 > expected
sed -n 's/^Classic, no\. \([0-9]*\) .*/\1/p' first | diff expected -

# One core sets the same puzzles, across more than one round of drafting.
"$PROGRAM" "$designs/classic.txt" --seed 1 -n 2100 -g medium > first
STET_CORES=1 "$PROGRAM" "$designs/classic.txt" --seed 1 -n 2100 -g medium | cmp first -

"$PROGRAM" "$designs/symmetric.txt" --seed 1 -n 2100 --clues 26-27 > first
STET_CORES=1 "$PROGRAM" "$designs/symmetric.txt" --seed 1 -n 2100 --clues 26-27 | cmp first -

# Every puzzle before the first that can't be set is printed, as a smaller count prints it.
stops_after() {
  count=$1 reason=$2
  shift 2
  status=0
  "$PROGRAM" "$@" -n 9000 > some 2> error || status=$?
  [ $status = 1 ]
  [ "$(grep -c Answer some)" = "$count" ]
  grep -q "found no $reason puzzle for no. $((count + 1))\." error
  "$PROGRAM" "$@" -n "$count" > first
  cmp some first
}

printf 'grid 6x6 digits 6\nrows\ncolumns\n' > latin
stops_after 5 expert latin --seed 1 -g expert
stops_after 5500 medium "$designs/classic.txt" --seed 5 -g medium --attempts 25
stops_after 201 new "$designs/ladders.txt" --seed 11 -g medium --attempts 2

# This fails at the seed's 240th puzzle, after 20 repeats.
stops_after 219 medium "$designs/ladders.txt" --seed 20 -g medium --attempts 2

# Repeats are left out across rounds of drafting, and one core stops where several do.
printf 'grid 4x4 digits 4\nrows\ncolumns\nboxes 2x2\n' > small
status=0
"$PROGRAM" small --seed 1 -n 90000 --attempts 4 --no-answers > some 2> error || status=$?
[ $status = 1 ]
count=$(grep -c Grade some)
[ "$count" -gt 5000 ]
grep -q "found no new puzzle for no. $((count + 1))\." error
[ "$(grep '^ [1-4] |' some | paste - - - - | sort -u | wc -l)" = "$count" ]
STET_CORES=1 "$PROGRAM" small --seed 1 -n 90000 --attempts 4 --no-answers 2> other | cmp some -
cmp error other
"$PROGRAM" small --seed 1 -n "$count" --attempts 4 --no-answers > first
cmp some first

# It ends quietly when its reader does.
{ "$PROGRAM" "$designs/classic.txt" -n 600 2> error || echo $? > status; } | head -1 > /dev/null
[ "$(cat status error)" = 141 ]
