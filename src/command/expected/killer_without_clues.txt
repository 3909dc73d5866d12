Killer, no. 1 (seed 7)
Grade: hard. Hardest deduction: hidden triple. 0 clues.

     1   2   3   4   5   6   7   8   9
   +-----------+-----------+-----------+
 1 | .   .   . | .   .   . | .   .   . |
   |           |           |           |
 2 | .   .   . | .   .   . | .   .   . |
   |           |           |           |
 3 | .   .   . | .   .   . | .   .   . |
   +-----------+-----------+-----------+
 4 | .   .   . | .   .   . | .   .   . |
   |           |           |           |
 5 | .   .   . | .   .   . | .   .   . |
   |           |           |           |
 6 | .   .   . | .   .   . | .   .   . |
   +-----------+-----------+-----------+
 7 | .   .   . | .   .   . | .   .   . |
   |           |           |           |
 8 | .   .   . | .   .   . | .   .   . |
   |           |           |           |
 9 | .   .   . | .   .   . | .   .   . |
   +-----------+-----------+-----------+

Fill each cell with a digit from 1 to 9.
No digit repeats in a row.
No digit repeats in a column.
No digit repeats in a box, which is 3 high and 3 wide.
r1c1 + r1c2 = 11, with no repeats.
r1c3 + r1c4 + r1c5 = 16, with no repeats.
r1c6 + r2c5 + r2c6 + r3c5 = 21, with no repeats.
r1c7 + r2c7 = 5, with no repeats.
r1c8 + r2c8 = 11, with no repeats.
r1c9 + r2c9 + r3c9 + r4c9 = 22, with no repeats.
r2c1 + r2c2 + r3c1 + r3c2 = 24, with no repeats.
r2c3 + r2c4 = 4, with no repeats.
r3c3 + r3c4 + r4c4 = 11, with no repeats.
r3c6 + r4c6 + r5c6 = 12, with no repeats.
r3c7 + r3c8 + r4c7 = 21, with no repeats.
r4c1 + r5c1 = 11, with no repeats.
r4c2 + r4c3 = 13, with no repeats.
r4c5 + r5c5 + r6c5 = 18, with no repeats.
r4c8 + r5c7 + r5c8 = 17, with no repeats.
r5c2 + r5c3 + r6c2 = 6, with no repeats.
r5c4 + r6c4 + r7c4 = 16, with no repeats.
r5c9 + r6c9 = 8, with no repeats.
r6c1 + r7c1 + r8c1 + r9c1 = 13, with no repeats.
r6c3 + r7c2 + r7c3 = 22, with no repeats.
r6c6 + r7c6 + r7c7 = 16, with no repeats.
r6c7 + r6c8 = 6, with no repeats.
r7c5 + r8c4 + r8c5 + r9c4 = 19, with no repeats.
r7c8 + r7c9 + r8c8 + r8c9 = 14, with no repeats.
r8c2 + r9c2 = 14, with no repeats.
r8c3 + r9c3 = 11, with no repeats.
r8c6 + r8c7 = 13, with no repeats.
r9c5 + r9c6 + r9c7 = 21, with no repeats.
r9c8 + r9c9 = 9, with no repeats.
A name such as r2c5 means row 2, column 5.

