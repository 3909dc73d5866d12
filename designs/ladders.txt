grid 6x6 digits 6
title Ladders
rows
columns
boxes 2x3

rise r3c1-r1c1 r1c2
rise r4c6-r6c6 r6c5
rise r3c3 r3c4 r4c4
rise r5c2 r5c3
cage 9 r1c4-r1c6
sum 8 r5c1 r6c1 r6c2
