grid 9x9 digits 9
title Classic
rows
columns
boxes 3x3
