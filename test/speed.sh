#!/bin/sh
# The spec asks for thousands of trial solves a second.
set -e

for design in classic killer; do
  "$PROGRAM" "$(dirname "$0")/../designs/$design.txt" --seed 1 -n 200 --stats > pages 2> stats
  cat stats
  tr -d , < stats | awk '{ exit !($3 * 1000 >= 2000 * $6) }'
done
