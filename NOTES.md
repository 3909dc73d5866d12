# Notes

## Open questions about the spec
None.

## Rules that must always hold
1. Every printed puzzle has exactly one solution. The printed answer keeps every rule that I drew, and
   agrees with every clue.
2. I never have to guess: the explanation goes all the way from the clues to the answer. A puzzle that the
   named deductions can't finish is never printed, even if it has one solution.
3. No explained step removes a correct digit, or places a wrong one.
4. A harder deduction is used only when no easier one applies, and a puzzle's grade is that of the hardest
   one used.
5. The page tells me every rule that I need to solve the puzzle, and its picture shows no other. Every
   total and sign shows whole.
6. The same design, seed and options give the same puzzles, on any number of cores. A smaller count
   prints the start of what a larger one prints, even if the larger run stops short.
7. No run prints the same puzzle twice.
8. Every printed puzzle has the symmetry, the drawn clues and empty cells, and the number of clues that
   I asked for.
9. Whatever I'm told about my own puzzle is true.
10. `--short-rules` changes no puzzle, grade or explanation.
11. With one design and seed, runs at two grades share answers no more often than runs with two seeds.
12. A run that stops at some puzzle takes about as long as one whose count ends there, within the limits
    that README.md gives.

## Other rules that a user would notice

### Designs
- Boxes are counted from the top left corner, and the page needn't say so.
- A row of a drawing that starts with the label `symmetry` or `clues` ends the drawing only if it's a whole
  rule, or has the wrong number of labels.

### Setting puzzles
- A puzzle has at least one empty cell.
- The cells that have to be empty are emptied first, all at once, and only the deductions judge that. A count
  may settle cells too, as an even one does the center of a half-turn 9x9.
- A clue and its partners stay if the puzzle would go below the low end of the count, have a second solution
  or be too hard without them, or if the fast solver can't tell within 2,000 guesses. So a puzzle may not have
  the fewest clues. The puzzles are those that a search in every trial would give.
- A search that gives up may say that "there may be none", but not of a fill or a grade that an earlier search
  has found. It doesn't call the design impossible.
- For each grid, `--stats` counts a trial for each set of partners that's left to the setter, and one for all
  of the cells that have to be empty. That includes rejected grids and repeats. My own puzzle takes no trials.

### My own puzzle
- A drawing that has a `*` isn't my own puzzle, even if partners settle every `*`, unless `--clues` is
  `0` or `0-0`. A wider range is left to the setter, even if a symmetry rules out all of it but 0.
- It's printed whenever the deductions finish it, however small `--guesses` is. Otherwise `--guesses` limits
  the search for a solution, and then the search for a second. The seed affects neither.
- It's one page. With a larger `--count`, the run prints it and stops as it does for repeats.

### Explanations
- A region total may take away any of the sums inside the region that share no empty cell.
- A step names a box or a cage by its first cell. If another of its kind has that cell, the step gives
  the box's corners, or all of the cage's cells.
- A rise's steps say "above" and "below".

### Pictures
- Boxes and drawn regions have walls. But if a gap between them could pass for a region that the design
  lacks, the last region beside it has none. A gap of one cell can't, nor can one of more cells than digits.
- Text draws only walls and rises. HTML also tints the first nine diagonals and regions that have no walls, each
  in its own color. A cell that's in several has an upright stripe of each one's color, in the design's order.
- A sum that's shaped like a ring has an inner outline, and its hole needs no other mark.
- A sign on the top side of a cell that shows a total of 100 or more moves right along that side. If that
  total is 1,000 or more, it's also written smaller.
- In HTML, a large grid is shrunk to fit on one sheet of A4 or Letter.

### The rules on a page
- Without `--short-rules`, every page lists all of the rules in words. A cage's sentence says "with no repeats".
- A puzzle that has a zigzag outline says once, after its rules, that a digit may repeat inside it.
- `--short-rules` leaves out every rise's sentence. It leaves out a sum's only if an outline has just its
  cells, in any order, and is dashed if the sum is a cage.
- The key follows the sentences about regions. It has a line for each of these that's in that page's picture:
  dashed outlines, zigzag ones, signs.
