# Notes

## Open questions about the spec
- Is a slower start all right when `--attempts` is small? A run that may stop at its first puzzle can't both
  stop soon and draft a full batch at once, and I chose to stop soon. 100 giants take about 0.5 s with
  `--attempts 1`, and 0.35 s with the default. For 100 easy 32x32s it's 1.1 s and 0.35 s.
- Is rule 14 met closely enough when `--guesses` runs out within a puzzle's first few grids? The cores have
  a round of other puzzles under way by then, so a giant can take 0.3 s where `--count 1` takes 0.05 s.

## Rules that must always hold
1. Every printed puzzle has exactly one solution.
2. The printed answer keeps every rule that I drew, and agrees with every clue.
3. I never have to guess: the explanation goes all the way from the clues to the answer.
4. No explained step removes a correct digit, or places a wrong one.
5. A harder deduction is used only when no easier one applies.
6. A puzzle's grade is that of the hardest deduction used.
7. The page tells me every rule that I need to solve the puzzle, and its picture shows no other. Every
   total and sign shows whole.
8. The same design, seed and options give the same puzzles, on any number of cores. A smaller count
   prints the start of what a larger one prints, even if the larger run stops short.
9. No run prints the same puzzle twice.
10. Every printed puzzle has the symmetry, the drawn clues and empty cells, and the number of clues that
    I asked for.
11. Whatever I'm told about my own puzzle is true.
12. `--short-rules` changes no puzzle, grade or explanation.
13. With one design and seed, runs at two grades share answers no more often than runs with two seeds.
14. A run that stops at some puzzle takes about as long as one whose count ends there.

## Other rules that a user would notice
- `--grade` means exactly that grade. Without it, a puzzle has whatever grade it comes to.
- A puzzle has at least one empty cell, and may have no clues.
- `--stats` counts the trials of the repeats that were left out, as it does those of rejected grids.
- For each grid, `--stats` counts a trial for each set of partners that's left to the setter, and one for
  all of the cells that have to be empty. My own puzzle takes no trials.
- With a range of counts, the setter removes clues toward the low end.
- The cells that have to be empty are emptied first, all at once. Only the deductions judge that, so the
  limit of 2,000 guesses doesn't apply. A count may settle cells too, as an even one does the center of a
  half-turn 9x9.
- A drawing that has a `*` isn't my own puzzle, even if partners settle every `*`, unless `--clues` is
  `0` or `0-0`. A wider range is left to the setter, even if a symmetry rules out all of it but 0.
- My own puzzle is printed whenever the deductions finish it, however small `--guesses` is. Otherwise
  `--guesses` limits the search for a solution, and then the search for a second. The seed affects neither.
- My own puzzle is one page. With a larger `--count`, the run prints it and stops as it does for repeats.
- `symmetry` and `clues` can still be labels. A row that starts with one ends a drawing only if it's a
  whole rule, or has the wrong number of labels.
- A run never says that a design may lack a fill or a grade that an earlier search has found.
- A region total may take away any of the sums inside the region that share no empty cell.
- A step names a box or a cage by its first cell. If another of its kind has that cell, the step gives
  the box's corners, or all of the cage's cells.
- Without `--short-rules`, every page lists all of the rules in words. Text draws only walls and rises.
  HTML also tints the first nine diagonals and regions that have no walls, each in its own color, and
  outlines each sum that's in one piece and crosses no earlier outline.
- A cell that's in several tinted regions has an upright stripe of each one's color, in the design's order.
- An outline is dashed only if its sum is a cage, whose sentence says "with no repeats". Any other is a
  zigzag, and a puzzle that has one says once, after its rules, that a digit may repeat inside it.
- `--short-rules` leaves out every rise's sentence. It leaves out a sum's only if an outline has just its
  cells, in any order, and is dashed if the sum is a cage. So text keeps every sum's sentence.
- A sign on the top side of a cell that shows a total of 100 or more moves right along that side. If that
  total is 1,000 or more, it's also written smaller.
- With `--short-rules`, the key follows the sentences about regions, and the sums that are kept follow
  the key. It has a line for each of these that's in that page's picture: dashed outlines, zigzag ones, signs.
- In HTML, a large grid is shrunk to fit on one sheet of A4 or Letter.
- Boxes and drawn regions have walls. But if a gap between them could pass for a region that the design
  lacks, the last region beside it has none. A gap of one cell can't, nor can one of more cells than digits.

The owner has settled these:
- A puzzle that the named deductions can't finish is never printed, even if it has one solution.
- A digit may repeat in a `sum`, and may not in a `cage`.
- Neighbors share a side. Cells that touch at a corner aren't neighbors.
- The fast solver needn't search in every trial. The puzzles are those that such a search would give.
- Each clue is tried once, together with its partners. They stay if the puzzle would go below the count,
  have a second solution or be too hard without them, or if the fast solver can't tell within 2,000
  guesses. So a puzzle may not have the fewest clues.
- A ring's inner outline marks its hole well enough.
- Boxes are counted from the top left corner, and the page needn't say so.
- A rise's steps say "above" and "below".
- Digits go up to 16, and a side has at most 32 cells.
- The largest designs may do fewer than thousands of trials a second (see Speed in README.md).
- A search that gives up may say that "there may be none". It doesn't call the design impossible.
