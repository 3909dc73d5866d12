grid 16x16 digits 16
title Giant
rows
columns
boxes 4x4
