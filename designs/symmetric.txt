grid 9x9 digits 9
title Symmetric
rows
columns
boxes 3x3
symmetry half-turn
