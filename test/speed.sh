#!/bin/sh
# The spec asks for thousands of trial solves a second.
set -e

for design in classic killer; do
  "$PROGRAM" "$(dirname "$0")/../designs/$design.txt" --seed 1 -n 200 --stats > pages 2> stats
  cat stats
  tr -d , < stats | awk '{ exit !($3 * 1000 >= 2000 * $6) }'
done

# With default attempts, each of these choices of clues gives 100 puzzles within seconds.
while read -r design options; do
  timeout 10 "$PROGRAM" "$(dirname "$0")/../designs/$design.txt" --seed 1 -n 100 $options > pages
  [ "$(grep -c Grade pages)" = 100 ]
done <<END
symmetric -g easy
symmetric -g medium
symmetric -g hard
symmetric -g expert
symmetric -g easy --clues 36
killer --clues 0
END
