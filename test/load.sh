#!/bin/sh
# Sets a stock of puzzles from six of the samples, at each grade, and checks that no page has changed.
# Run it as: time PROGRAM=tmp/main test/load.sh
set -e
here=$(dirname "$0")

while read -r design grade count checksum; do
  found=$("$PROGRAM" "$here/../designs/$design.txt" --seed 1 -g "$grade" -n "$count" | cksum)
  [ "$found" = "$checksum" ] || { echo "the $grade puzzles of $design have changed"; exit 1; }
done <<END
classic easy 2000 2733273640 11980829
jigsaw easy 500 2235238477 2250764
windows easy 500 3358727491 3366400
ladders easy 500 788012922 2315816
giant easy 100 3584156713 1706440
killer easy 500 2508780593 3959067
classic medium 2000 2826469286 12658239
jigsaw medium 500 3097371470 2635217
windows medium 500 595286541 4075295
ladders medium 500 4006513447 2815114
giant medium 100 1134104456 1918998
killer medium 500 714366698 9661403
classic hard 2000 3546771165 13160858
jigsaw hard 500 1338966135 2977914
windows hard 500 2402421042 4520510
ladders hard 500 811887567 3038145
giant hard 100 1323722225 2022088
killer hard 500 3133250989 11158871
classic expert 2000 2453358177 13284412
jigsaw expert 500 1021160729 3018762
windows expert 500 1592487264 4631346
ladders expert 500 2936534964 3120628
giant expert 100 3233895212 2067740
killer expert 50 996231512 1171972
END
