Ladders, no. 1 (seed 2)
Grade: expert. Hardest deduction: two-link chain. 3 clues.

     1   2   3   4   5   6
   +-----------+-----------+
 1 | . < .   . | .   .   . |
   | v         |           |
 2 | .   .   . | .   .   . |
   +-v---------+-----------+
 3 | .   .   . < 4   .   . |
   |           | ^         |
 4 | .   3   . | .   .   . |
   +-----------+---------^-+
 5 | .   . < . | .   6   . |
   |           |         ^ |
 6 | .   .   . | .   . > . |
   +-----------+-----------+

Fill each cell with a digit from 1 to 6.
No digit repeats in a row.
No digit repeats in a column.
No digit repeats in a box, which is 2 high and 3 wide.
r1c4 + r1c5 + r1c6 = 9, with no repeats.
r5c1 + r6c1 + r6c2 = 8.
r3c1 < r2c1 < r1c1 < r1c2.
r4c6 < r5c6 < r6c6 < r6c5.
r3c3 < r3c4 < r4c4.
r5c2 < r5c3.
A name such as r2c5 means row 2, column 5.

Answer

     1   2   3   4   5   6
   +-----------+-----------+
 1 | 5 < 6   1 | 3   4   2 |
   | v         |           |
 2 | 2   4   3 | 6   1   5 |
   +-v---------+-----------+
 3 | 1   5   2 < 4   3   6 |
   |           | ^         |
 4 | 6   3   4 | 5   2   1 |
   +-----------+---------^-+
 5 | 4   2 < 5 | 1   6   3 |
   |           |         ^ |
 6 | 3   1   6 | 2   5 > 4 |
   +-----------+-----------+

Pencil in each digit that a cell's regions allow. Whenever you place a digit, rub it out of the cells that share a region with it.
1. Rise. r3c1 is below r2c1, which is at most 6, so r3c1 isn't 6.
2. Rise. r2c1 is above r3c1, which is at least 1, so r2c1 isn't 1.
3. Rise. r2c1 is below r1c1, which is at most 6, so r2c1 isn't 6.
4. Rise. r3c1 is below r2c1, which is at most 5, so r3c1 isn't 5.
5. Rise. r1c1 is above r2c1, which is at least 2, so r1c1 isn't 1 or 2.
6. Rise. r1c1 is below r1c2, which is at most 6, so r1c1 isn't 6.
7. Rise. r2c1 is below r1c1, which is at most 5, so r2c1 isn't 5.
8. Rise. r1c2 is above r1c1, which is at least 3, so r1c2 isn't 1 or 2.
9. Rise. r4c6 is below r5c6, which is at most 5, so r4c6 isn't 5 or 6.
10. Rise. r5c6 is above r4c6, which is at least 1, so r5c6 isn't 1.
11. Rise. r5c6 is below r6c6, which is at most 5, so r5c6 isn't 5.
12. Rise. r6c6 is above r5c6, which is at least 2, so r6c6 isn't 1 or 2.
13. Rise. r6c6 is below r6c5, which is at most 5, so r6c6 isn't 5.
14. Rise. r5c6 is below r6c6, which is at most 4, so r5c6 isn't 4.
15. Rise. r6c5 is above r6c6, which is at least 3, so r6c5 isn't 1, 2 or 3.
16. Rise. r3c3 is below r3c4, which is at most 4, so r3c3 isn't 5 or 6.
17. Rise. r4c4 is above r3c4, which is at least 4, so r4c4 isn't 1 or 2.
18. Rise. r5c2 is below r5c3, which is at most 5, so r5c2 isn't 5.
19. Rise. r5c3 is above r5c2, which is at least 1, so r5c3 isn't 1.
20. Combinations. r5c1 + r6c1 + r6c2 = 8, which can only be made of 1+2+5 or 1+3+4, so r6c1 isn't 6; r6c2 isn't 6.
21. Hidden single. There's just one place for 6 in row 6, so r6c3 is 6.
22. Hidden single. There's just one place for 6 in column 1, so r4c1 is 6.
23. Hidden single. There's just one place for 6 in row 3, so r3c6 is 6.
24. Hidden single. There's just one place for 3 in row 3, so r3c5 is 3.
25. Hidden single. There's just one place for 5 in row 3, so r3c2 is 5.
26. Hidden single. There's just one place for 4 in row 4, so r4c3 is 4.
27. Naked single. Every other digit is ruled out of r4c4, so r4c4 is 5.
28. Hidden single. There's just one place for 5 in the box at r5c4, so r6c5 is 5.
29. Hidden single. There's just one place for 4 in the box at r5c4, so r6c6 is 4.
30. Range of a sum. r5c1 + r6c1 + r6c2 = 8, and without r5c1 that comes to between 2 and 5, so r5c1 isn't 1 or 2.
31. Locked digit. The 1 of the box at r5c4 has to be in r5c4 or r6c4, so r1c4 isn't 1; r2c4 isn't 1.
32. Arrangements. r5c1 + r6c1 + r6c2 = 8, and some marks are in no way of making that, so r5c1 isn't 3.
33. Region total. The empty cells of the box at r1c4 total 21, and taking away r1c4 + r1c5 + r1c6 = 9 leaves r2c4 + r2c5 + r2c6 = 12, so r2c4 isn't 2; r2c5 isn't 2; r2c6 isn't 1 or 3.
34. Region total. The empty cells of the box at r5c1 total 15, and taking away r5c1 + r6c1 + r6c2 = 8 leaves r5c2 + r5c3 = 7, so r5c2 isn't 1; r5c3 isn't 2.
35. Hidden single. There's just one place for 1 in row 5, so r5c4 is 1.
36. Y-wing. r5c6 is 2 or 3, and either way that leaves only 5 in r5c3 or r2c6, so r2c3 isn't 5.
37. Hidden single. There's just one place for 5 in row 2, so r2c6 is 5.
38. Locked digit. The 2 of row 2 has to be in r2c1, r2c2 or r2c3, so r1c3 isn't 2.
39. Region total. The empty cells of row 1 total 21, and taking away r1c4 + r1c5 + r1c6 = 9 leaves r1c1 + r1c2 + r1c3 = 12, so r1c1 isn't 4.
40. Two-link chain. The 3 of row 6 is in r6c1 or r6c4, and the 3 of column 6 is in r5c6 or r1c6. It can't be in both r6c4 and r5c6, which puts it in r6c1 or r1c6, so r1c1 isn't 3.
41. Naked single. Every other digit is ruled out of r1c1, so r1c1 is 5.
42. Hidden single. There's just one place for 5 in row 5, so r5c3 is 5.
43. Hidden single. There's just one place for 3 in row 5, so r5c6 is 3.
44. Last cell. Just one cell of the box at r5c4 is empty, so r6c4 is 2.
45. Hidden single. There's just one place for 2 in row 5, so r5c2 is 2.
46. Last cell. Just one cell of row 5 is empty, so r5c1 is 4.
47. Hidden single. There's just one place for 3 in row 6, so r6c1 is 3.
48. Last cell. Just one cell of row 6 is empty, so r6c2 is 1.
49. Hidden single. There's just one place for 1 in column 1, so r3c1 is 1.
50. Last cell. Just one cell of row 3 is empty, so r3c3 is 2.
51. Last cell. Just one cell of column 1 is empty, so r2c1 is 2.
52. Rise. r1c2 is above r1c1, which is at least 5, so r1c2 isn't 4.
53. Hidden single. There's just one place for 4 in row 1, so r1c5 is 4.
54. Hidden single. There's just one place for 2 in row 1, so r1c6 is 2.
55. Last cell. Just one cell of column 6 is empty, so r4c6 is 1.
56. Last cell. Just one cell of row 4 is empty, so r4c5 is 2.
57. Last cell. Just one cell of column 5 is empty, so r2c5 is 1.
58. Hidden single. There's just one place for 1 in row 1, so r1c3 is 1.
59. Last cell. Just one cell of column 3 is empty, so r2c3 is 3.
60. Hidden single. There's just one place for 3 in row 1, so r1c4 is 3.
61. Last cell. Just one cell of row 1 is empty, so r1c2 is 6.
62. Last cell. Just one cell of column 2 is empty, so r2c2 is 4.
63. Last cell. Just one cell of row 2 is empty, so r2c4 is 6.

