# Reviews

## 2027-01-07, at 87601ec

Two bugs: one slow, and one in the picture. No run gave a wrong puzzle, grade, step or verdict, or a panic.

### What was tried
- About 46,000 random designs up to 12x12, mixing regions, cages, overlapping sums, rises, symmetries, drawn
  clues, counts, grades and small `--guesses`. About 19,000 set every puzzle asked for. Most were compared on
  one core and three, and with a count of two. A separate checker replayed up to three text pages of each, and
  checked every step's stated reason and conclusion against its own pencil marks.
- About 13,000 own puzzles, many with a wrong or missing clue, a wrong total or a reversed rise. A separate
  solver agreed with each verdict, but for 238 that it was too slow to check.
- Killer, little killer, greater-than, anti-knight, disjoint groups and overlapping sums at 9x9, 12x12 and
  16x16. Also a samurai, a magic square, 1x1, one sum over a 32x32, and a million puzzles (about 150 MB).
- The ends of `--seed` and `--clues`. Titles with markup, emoji and other scripts. CRLF, UTF-16, a link, a
  folder, an empty file, one cut short, a design twice over, a full disk, and the program piped into itself.
- HTML was read as markup. No page was seen in a browser.

### Bug 1: `--clues 0` takes minutes to refuse a 9x9 killer whose totals are given
Save this as given.txt, and run `setter given.txt --clues 0 --seed 1`.

    grid 9x9 digits 9
    rows
    columns
    boxes 3x3
    cage 24 r1c1 r1c2 r1c3 r2c3 r1c4
    cage 14 r1c5 r2c5 r1c6
    cage 20 r1c7 r1c8 r2c8 r3c8
    cage 14 r1c9 r2c9 r3c9 r4c9
    cage 25 r2c1 r3c1 r3c2 r2c2
    cage 21 r2c4 r3c4 r3c5 r3c6 r3c3
    cage 15 r2c6 r2c7
    cage 24 r3c7 r4c7 r4c6 r5c6
    cage 18 r4c1 r5c1 r5c2 r6c2
    cage 26 r4c2 r4c3 r5c3 r4c4 r4c5
    cage 18 r4c8 r5c8 r5c7 r6c7
    cage 11 r5c4 r6c4 r6c3
    cage 33 r5c5 r6c5 r6c6 r7c5 r8c5
    cage 26 r5c9 r6c9 r6c8 r7c9 r8c9
    cage 22 r6c1 r7c1 r8c1 r9c1 r9c2
    cage 21 r7c2 r7c3 r8c2 r8c3
    cage 19 r7c4 r8c4 r9c4
    cage 12 r7c6 r7c7 r7c8 r8c6
    cage 26 r8c7 r9c7 r8c8 r9c8 r9c9
    cage 8 r9c3
    cage 8 r9c5 r9c6

- **Right:** exit with 1 within seconds. With no clues and no `?` total there's just one puzzle to consider.
  The program itself settles it in under a second if a `clues` drawing of 81 dots is added: "this puzzle has
  more than one solution". README.md says that "`--clues 0` suits a killer", so this is how an editor would
  try a killer of their own.
- **Seen:** nothing for 287 seconds, and then "found no puzzle with the clues asked for, and this design may
  have none. --attempts tries more grids". No number of attempts could help.
- **How common:** this is one of the slowest of 119 random killers with cages of up to five cells. Another
  took 57 seconds, and a typical one would take about 8, going by the time for five attempts. A 12x12 with a
  rise between all neighbors in each box was stopped after 400 seconds.

### Bug 2: a sum with a given total takes the outline from cages that were written before it
Add `sum 15 r1c1-r3c1` as the last line of designs/killer.txt, and run it with `--seed 1 --html`.

- **Right:** all 29 cages keep their outlines, and the sum has only its sentence. README.md and NOTES.md say
  that the one to go without is the one that "crosses an earlier outline", and the cages come first in the
  design. That's what happens with `sum ? r1c1-r3c1` on the same line.
- **Seen:** the sum has a zigzag, and the cages at r1c1 and r2c1 have no outline or total. Moving the line
  makes no difference. Their sentences stay, even with `--short-rules`, so the puzzle can still be solved.

### For the owner to decide
1. **Should a sum that's shaped like a ring keep its sentence with `--short-rules`?** In a 3x3 with digits 9,
   take `boxes 3x3` and `cage ? r1c1-r1c3 r2c1 r2c3 r3c1-r3c3`, with `--seed 1 --html --short-rules`. The page
   says only that "the digits inside a dashed outline add up to its small number", which is 37. The center
   lies inside the outer line, but isn't in the sum. A reader who counts it gets 45, and finds no solution.
2. **Should a rise's sign be allowed to cover a total?** In a 3x5 with digits 16, take `cage 100 r2c2-r3c5`
   and `rise r2c2 r1c2`. By the picture's coordinates, the sign lies over much of the last digit, so 100 could
   be read as 10. NOTES.md allows this, and the sum's sentence is always printed.
3. **Should `--short-rules` keep the sentences on the largest grids?** A 32x32 is shrunk until its totals are
   about 3.5 pt high, and with that option they're printed nowhere else on the puzzle's sheet.

## 2027-01-07, at d128242

Two more bugs, again one slow and one in the picture. No run gave a wrong puzzle, grade or verdict, or a panic.
The code hasn't changed since the review above, so its bugs and questions still stand.

### What was tried
- Long runs, in case a puzzle that panics is rare: 4.1 million puzzles from about 2,400 random designs up to
  10x10, with up to 2,500 from each. About a quarter of the runs were compared with a smaller count on one core.
  Another 79 designs were stopped after 6 seconds, and weren't followed up.
- About 60,000 printed puzzles, given back as own puzzles. Each had the same explanation if its rules kept their
  order. Each kept its grade and hardest deduction when it was turned, with its digits reversed and its rules
  shuffled.
- Taking one more clue from those puzzles, up to eight ways each. Five clues could have gone. Their puzzles
  had one clue fewer in a scratch copy with a higher limit than 2,000 guesses, so NOTES.md allows them.
- The samples with and without AVX-512, by running six of them under valgrind. The pages were the same. 44 seeds,
  including neighbors and some that differ by 2^32, shared no answer among 8,800 puzzles.
- The time for one puzzle of killers, frames, and sums on every pair or square of cells, at 9x9, 12x12 and
  16x16, mostly at each grade. Also 32x32 with cages or sums, and requests that fail, at different counts.
- This machine has no browser, so still no page has been seen in one. The tints in bug 2 were blended from the
  page's markup, and looked at as a picture.

### Bug 1: a larger `--count` turns a refusal that takes seconds into minutes
Run `setter designs/giant.txt --clues 80 --seed 1 --count 100`. Its puzzles usually have about 86 to 101 clues,
which an editor can only learn by trying.

- **Right:** exit with 1 in about 8 seconds, as it does without `--count`. The run stops at no. 1, so no later
  puzzle can change what it prints. The same 100 puzzles without `--clues` take 0.3 seconds.
- **Seen:** nothing for 182 seconds on four cores, and then the same message as for one puzzle: "found no puzzle
  with the clues asked for, and this design may have none". `--count 10` took 18 seconds. With `--seed 2`, one
  puzzle was refused in 8 seconds and 100 in 186.
- **Elsewhere:** designs/classic.txt with `--clues 19` goes from 0.3 seconds to 2.1.

### Bug 2: the cell where the diagonals cross looks like part of the next tinted region
Run this with `--seed 2 --html`.

    grid 9x9 digits 9
    rows
    columns
    boxes 3x3
    diagonals
    region r3c4-r3c6 r4c3 r5c3 r6c3 r4c5 r5c4

- **Right:** r5c5 doesn't look like part of region 1, since it isn't. Rule 7 in NOTES.md says that the picture
  shows no other rule, and each tinted region is to have "its own color".
- **Seen:** the diagonals are yellow and blue, so r5c5 comes out green (#c1e1d2). Region 1 is beside it, and is
  nearly the same green (#cdeedb). Together they look like one region of nine cells. The answer has a 6 in both
  r5c5 and r6c3, so a reader who trusts the colors finds no solution. The region's sentence is right.
- **How common:** the first three tints are always yellow, blue and green, so any cell that the first two share
  has this color. With `diagonals` on an odd grid, followed by a `region`, that's always the center.

### For the owner to decide
1. **Should one seed give different answers at different grades?** designs/killer.txt with `--seed 7 --count 100`
   has the same answer and totals at `--grade easy` and `--grade medium` for all 100 numbers, and at
   `--grade hard` for 87. For classic.txt it's 39 and 4. In a book made from those runs, the easy puzzles give
   away the harder ones. Rule 9 covers only one run, and README.md doesn't say to change the seed.
2. **Should the page say where the boxes are, when there are two shapes?** Take an 8x8 with digits 8, `rows`,
   `columns`, `boxes 2x4` and `boxes 4x2`, and `--seed 1`. The walls cut it into 2x2 squares, so r1c3-r2c6 is
   walled in and "2 high and 4 wide", just as a box is. It isn't one, and the answer has two 8s in it.
3. **Should a rise's step say "less than" and "more than"?** It says "above" and "below", which also read as
   places. A 4x4 with `rows`, `columns`, `rise r1c1 r2c1` and `--seed 1` says "r2c1 is above r1c1".
4. **Is it all right that a large grid with sums is much slower than README.md says?** It gives 1.5 seconds for a
   32x32, which holds for one with `boxes 4x4`, `boxes 1x16` and `boxes 16x1`. Covered in `cage ?` blocks of 2x4,
   that took 29 seconds, and other cages took 14 to 56. With `--grade expert`, one 32x32 killer took 235 seconds,
   and a 16x16 covered in sums took 104, while other runs shared the machine. Each printed a puzzle in the end.
