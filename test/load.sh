#!/bin/sh
# Sets the ticket's stock of puzzles, and checks that each page is what it has always been.
# Run it as: time PROGRAM=tmp/main test/load.sh
set -e
here=$(dirname "$0")

while read -r design grade count checksum; do
  found=$("$PROGRAM" "$here/../designs/$design.txt" --seed 1 -g "$grade" -n "$count" | cksum)
  [ "$found" = "$checksum" ] || { echo "the $grade puzzles of $design have changed"; exit 1; }
done <<END
classic easy 2000 1949788561 11983564
jigsaw easy 500 2079629364 2251622
windows easy 500 744918647 3370071
ladders easy 500 28908991 2327236
giant easy 100 1813435304 1704387
killer easy 500 3648176696 3959325
classic medium 2000 735492707 12645688
jigsaw medium 500 2119513006 2629737
windows medium 500 542829338 4072462
ladders medium 500 1765903658 2804349
giant medium 100 1630074160 1934114
killer medium 500 270211190 9713818
classic hard 2000 905428576 13165358
jigsaw hard 500 2265360939 2948362
windows hard 500 2859506170 4499869
ladders hard 500 2131477429 3052268
giant hard 100 446429886 2027079
killer hard 500 2457465096 11108452
classic expert 2000 2453358177 13284412
jigsaw expert 500 1021160729 3018762
windows expert 500 1592487264 4631346
ladders expert 500 2936534964 3120628
giant expert 100 3233895212 2067740
killer expert 50 996231512 1171972
END
