Jigsaw, no. 1 (seed 7)
Grade: medium. Hardest deduction: locked digit. 10 clues.

     1   2   3   4   5   6   7
   +-----------+---------------+
 1 | 3   .   6 | .   .   .   . |
   |           |       +-------+
 2 | .   .   . | .   4 | .   . |
   +---+   +---+---+   |       |
 3 | . | 7 | .   . | . | .   . |
   |   +---+       +---+       |
 4 | .   . | .   .   . | .   . |
   |       +---+       +---+   |
 5 | .   6 | . | 1   3 | . | . |
   |       |   +---+---+   +---+
 6 | .   . | .   . | .   .   . |
   +-------+       |           |
 7 | .   .   4   . | 2   .   7 |
   +---------------+-----------+

Fill each cell with a digit from 1 to 7.
No digit repeats in a row.
No digit repeats in a column.
No digit repeats in region 1: r1c1 r1c2 r1c3 r2c1 r2c2 r2c3 r3c2.
No digit repeats in region 2: r1c4 r1c5 r1c6 r1c7 r2c4 r2c5 r3c5.
No digit repeats in region 3: r2c6 r2c7 r3c6 r3c7 r4c6 r4c7 r5c7.
No digit repeats in region 4: r3c1 r4c1 r4c2 r5c1 r5c2 r6c1 r6c2.
No digit repeats in region 5: r3c3 r3c4 r4c3 r4c4 r4c5 r5c4 r5c5.
No digit repeats in region 6: r5c3 r6c3 r6c4 r7c1 r7c2 r7c3 r7c4.
No digit repeats in region 7: r5c6 r6c5 r6c6 r6c7 r7c5 r7c6 r7c7.
A name such as r2c5 means row 2, column 5.

Jigsaw, no. 2 (seed 7)
Grade: medium. Hardest deduction: locked digit. 11 clues.

     1   2   3   4   5   6   7
   +-----------+---------------+
 1 | .   .   . | .   7   .   . |
   |           |       +-------+
 2 | .   1   . | .   . | 2   . |
   +---+   +---+---+   |       |
 3 | . | . | .   4 | . | .   . |
   |   +---+       +---+       |
 4 | .   . | .   .   3 | 4   . |
   |       +---+       +---+   |
 5 | .   . | . | 5   . | . | 1 |
   |       |   +---+---+   +---+
 6 | .   . | 5   7 | .   .   . |
   +-------+       |           |
 7 | .   4   .   . | .   .   . |
   +---------------+-----------+

Fill each cell with a digit from 1 to 7.
No digit repeats in a row.
No digit repeats in a column.
No digit repeats in region 1: r1c1 r1c2 r1c3 r2c1 r2c2 r2c3 r3c2.
No digit repeats in region 2: r1c4 r1c5 r1c6 r1c7 r2c4 r2c5 r3c5.
No digit repeats in region 3: r2c6 r2c7 r3c6 r3c7 r4c6 r4c7 r5c7.
No digit repeats in region 4: r3c1 r4c1 r4c2 r5c1 r5c2 r6c1 r6c2.
No digit repeats in region 5: r3c3 r3c4 r4c3 r4c4 r4c5 r5c4 r5c5.
No digit repeats in region 6: r5c3 r6c3 r6c4 r7c1 r7c2 r7c3 r7c4.
No digit repeats in region 7: r5c6 r6c5 r6c6 r6c7 r7c5 r7c6 r7c7.
A name such as r2c5 means row 2, column 5.

