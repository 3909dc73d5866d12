grid 9x9 digits 9
title Windows
rows
columns
boxes 3x3
region r2c2-r4c4
region r2c6-r4c8
region r6c2-r8c4
region r6c6-r8c8
