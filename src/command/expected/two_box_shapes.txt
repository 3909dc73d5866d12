Puzzle, no. 1 (seed 7)
Grade: easy. Hardest deduction: hidden single. 8 clues.

     1   2   3   4   5   6
   +-------+---+---+-------+
 1 | .   . | . | . | .   . |
   |       |   |   |       |
 2 | .   1 | . | . | 2   . |
   +-------+---+---+-------+
 3 | .   . | 3 | 2 | .   . |
   +-------+---+---+-------+
 4 | 5   . | . | . | .   6 |
   +-------+---+---+-------+
 5 | .   6 | . | . | 5   . |
   |       |   |   |       |
 6 | .   . | . | . | .   . |
   +-------+---+---+-------+

Fill each cell with a digit from 1 to 6.
No digit repeats in a row.
No digit repeats in a column.
No digit repeats in a box, which is 2 high and 3 wide.
No digit repeats in a box, which is 3 high and 2 wide.
A name such as r2c5 means row 2, column 5.

Answer

     1   2   3   4   5   6
   +-------+---+---+-------+
 1 | 2   5 | 4 | 1 | 6   3 |
   |       |   |   |       |
 2 | 3   1 | 6 | 5 | 2   4 |
   +-------+---+---+-------+
 3 | 6   4 | 3 | 2 | 1   5 |
   +-------+---+---+-------+
 4 | 5   2 | 1 | 4 | 3   6 |
   +-------+---+---+-------+
 5 | 4   6 | 2 | 3 | 5   1 |
   |       |   |   |       |
 6 | 1   3 | 5 | 6 | 4   2 |
   +-------+---+---+-------+

Pencil in each digit that a cell's regions allow. Whenever you place a digit, rub it out of the cells that share a region with it.
1. Hidden single. There's just one place for 6 in row 3, so r3c1 is 6.
2. Hidden single. There's just one place for 5 in row 3, so r3c6 is 5.
3. Hidden single. There's just one place for 1 in row 3, so r3c5 is 1.
4. Last cell. Just one cell of row 3 is empty, so r3c2 is 4.
5. Hidden single. There's just one place for 1 in row 1, so r1c4 is 1.
6. Hidden single. There's just one place for 1 in row 4, so r4c3 is 1.
7. Last cell. Just one cell of the box from r3c1 to r4c3 is empty, so r4c2 is 2.
8. Hidden single. There's just one place for 2 in row 1, so r1c1 is 2.
9. Hidden single. There's just one place for 5 in row 6, so r6c3 is 5.
10. Hidden single. There's just one place for 5 in row 1, so r1c2 is 5.
11. Last cell. Just one cell of column 2 is empty, so r6c2 is 3.
12. Last cell. Just one cell of the box from r1c1 to r3c2 is empty, so r2c1 is 3.
13. Hidden single. There's just one place for 5 in row 2, so r2c4 is 5.
14. Hidden single. There's just one place for 6 in row 2, so r2c3 is 6.
15. Last cell. Just one cell of row 2 is empty, so r2c6 is 4.
16. Last cell. Just one cell of the box from r1c1 to r2c3 is empty, so r1c3 is 4.
17. Last cell. Just one cell of column 3 is empty, so r5c3 is 2.
18. Hidden single. There's just one place for 6 in row 1, so r1c5 is 6.
19. Last cell. Just one cell of row 1 is empty, so r1c6 is 3.
20. Hidden single. There's just one place for 3 in row 5, so r5c4 is 3.
21. Hidden single. There's just one place for 3 in row 4, so r4c5 is 3.
22. Last cell. Just one cell of row 4 is empty, so r4c4 is 4.
23. Last cell. Just one cell of column 4 is empty, so r6c4 is 6.
24. Last cell. Just one cell of column 5 is empty, so r6c5 is 4.
25. Hidden single. There's just one place for 4 in row 5, so r5c1 is 4.
26. Last cell. Just one cell of row 5 is empty, so r5c6 is 1.
27. Last cell. Just one cell of column 1 is empty, so r6c1 is 1.
28. Last cell. Just one cell of row 6 is empty, so r6c6 is 2.

