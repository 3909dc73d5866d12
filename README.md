# setter

This command sets number-placement puzzles, such as sudoku, killer and jigsaw, for an editor who wants to
print them. Every puzzle has exactly one solution, and can be solved without guessing.

You write a *design*, which is a grid and its rules. The setter fills the grid, and removes clues one by one.
It then prints the puzzle with its grade, its answer and a worked explanation. It can also check and grade a
puzzle that you made yourself.

## A first puzzle

Build the program:

    stet build -o setter

Save this design as warm-up.txt:

    grid 4x4 digits 4
    title Warm-up
    rows
    columns
    boxes 2x2
    rise r1c1-r1c3
    sum 5 r3c1 r4c1

Ask for an easy puzzle with nine clues:

    ./setter warm-up.txt --seed 3 --grade easy --clues 9

It prints this page:

    Warm-up, no. 1 (seed 3)
    Grade: easy. Hardest deduction: rest of a sum. 9 clues.

         1   2   3   4
       +-------+-------+
     1 | 1 < 2 < 3   4 |
       |       |       |
     2 | .   . | 1   2 |
       +-------+-------+
     3 | 2   1 | .   3 |
       |       |       |
     4 | .   . | .   . |
       +-------+-------+

    Fill each cell with a digit from 1 to 4.
    No digit repeats in a row.
    No digit repeats in a column.
    No digit repeats in a box, which is 2 high and 2 wide.
    r3c1 + r4c1 = 5.
    r1c1 < r1c2 < r1c3.
    A name such as r2c5 means row 2, column 5.

    Answer

         1   2   3   4
       +-------+-------+
     1 | 1 < 2 < 3   4 |
       |       |       |
     2 | 4   3 | 1   2 |
       +-------+-------+
     3 | 2   1 | 4   3 |
       |       |       |
     4 | 3   4 | 2   1 |
       +-------+-------+

    Pencil in each digit that a cell's regions allow. Whenever you place a digit, rub it out of the cells that share a region with it.
    1. Last cell. Just one cell of row 3 is empty, so r3c3 is 4.
    2. Last cell. Just one cell of column 3 is empty, so r4c3 is 2.
    3. Last cell. Just one cell of column 4 is empty, so r4c4 is 1.
    4. Rest of a sum. r3c1 + r4c1 = 5, with 2 filled in, so r4c1 is 3.
    5. Last cell. Just one cell of row 4 is empty, so r4c2 is 4.
    6. Last cell. Just one cell of column 1 is empty, so r2c1 is 4.
    7. Last cell. Just one cell of row 2 is empty, so r2c2 is 3.

## Setting puzzles to print

The folder designs/ has some samples. These commands make ten hard killers, with and without their answers,
as web pages to print from a browser:

    ./setter designs/killer.txt --grade hard --count 10 --seed 7 --html --short-rules > answers.html
    ./setter designs/killer.txt --grade hard --count 10 --seed 7 --html --short-rules --no-answers > puzzles.html

`--help` lists all of the options.

**Seeds.** The same design, seed and options give the same puzzles. Each page shows its seed, even if you
gave none. With one seed, each grade has its own answers. But a run with no `--grade` can share answers with
`--grade expert`, and so can runs that differ only in `--clues`. Use another seed to avoid that.

**Repeats.** A run leaves out each puzzle that has the same clues and totals as an earlier one. A turned,
mirrored or relabeled puzzle counts as new. `--count` and the pages' numbers count only those that are printed.
Once as many in a row have been left out as `--attempts` says, the run stops.

**Stopping.** If a run can't set a puzzle, or finds only repeats, it prints all of the earlier ones, says why it
stopped and exits with 1. It exits with 2 for a mistake in the design or the command line, or if it can't read
or write.

**Outlines.** In HTML a cage has a dashed outline, and a sum whose digits may repeat has a zigzag one. A sum
that's in pieces or crosses an earlier outline has none. Sums with given totals are outlined first, and then
those with `?`, each in the design's order. Text draws no sums.

**Short rules.** `--short-rules` gives a key to the picture's outlines and signs, in place of the sentences that
only repeat them. A sum that the picture doesn't show keeps its sentence, after the key. So in text, only the
rises are shortened.

**Large grids.** The largest grids are shrunk to fit the sheet, so their totals are tiny. With `--short-rules`,
those totals are nowhere else on the puzzle's sheet.

## Writing a design

    grid 4x4 digits 4
    title Staircase
    rows
    columns
    rise r1c1-r1c3
    sum 5 r3c1 r4c1

    # A dot is in no cage.
    cages
      . . . a
      . b b a
      . . c c
      . . . .

| Line | Meaning |
|-|-|
| `grid 6x9 digits 9` | Comes first. 6 rows and 9 columns (up to 32), and the digits 1 to 9 (up to 16) |
| `title WORDS` | The heading of each page |
| `rows`, `columns`, `diagonals` | No digit repeats in any of these |
| `boxes 2x3` | Nor in any box, 2 high and 3 wide |
| `region CELLS` | Nor in these cells |
| `sum TOTAL CELLS` | The cells add up to the total. With `?`, the total is taken from the filled grid |
| `cage TOTAL CELLS` | A sum in which no digit repeats |
| `rise CELLS` | Each cell shares a side with the one before it, and holds a larger digit |
| `regions`, `cages` | A drawing follows, with a label or a dot for each cell. Each label is a region, or a `cage ?` |
| `symmetry half-turn` | The clues are symmetric. Also `quarter-turn`, on a square grid, or `mirror`, left to right |
| `clues` | A drawing of the clues follows |

`r2c5` is row 2, column 5, and `r1c1-r2c3` is the block with those corners.
A line that starts with `#` is a comment, so a row of a drawing can't start with that. Nor can it start
with a rule's first word, other than `symmetry` or `clues`. Save the file as UTF-8.

## Choosing the clues

A symmetry, a drawing and a count work alone or together.

    symmetry half-turn
    clues
      * * ? 4
      * 3 * *
      * . * *
      * 1 * 2

- A symmetry makes *partners* of the cells that it carries onto each other. Partners all have clues, or
  are all empty. Their digits needn't match.
- In the drawing, a digit is a clue with that digit, `?` is a clue with any digit, and `.` stays empty.
  `*` is left to the setter, unless a partner settles it.
- `--clues 36` asks for exactly 36 clues, and `--clues 28-32` for a number in that range. `--clues 0`
  suits a killer.

The setter tries each cell that's left to it once, together with its partners, and never goes below the
count. A grid that misses what you asked for is a failed attempt, so a rare kind of puzzle may need more
`--attempts`. A choice that no clue cells can meet is a mistake, such as 30 clues on a quarter-turn 9x9.

### Checking your own puzzle

If no total is `?`, and the drawing has only digits and dots or you give `--clues 0`, that puzzle is
checked. It gets the usual page if the deductions finish it and it has any `--grade` that you gave.
Otherwise the run exits with 1 and says one of these, or that `--guesses` ran out before it could tell:

    no way of filling the grid keeps all of the rules
    this puzzle has more than one solution: r1c2 can be 3 or 4
    this puzzle has one solution, but needs a guess
    this puzzle is medium, not hard

## Grades

Each step uses the first of these deductions that applies, and the hardest one used sets the grade.
`--grade` asks for exactly that grade. Without it, a puzzle has whatever grade it comes to.
A *full* region has as many cells as there are digits. Two cells *see* each other if they share a region.

| Grade | Deduction | When it applies |
|-|-|-|
| easy | Last cell | A full region has one empty cell |
| | Hidden single | A full region has one place for a digit |
| | Naked single | A cell has one digit left |
| | Rest of a sum | A sum has one empty cell |
| | Rise | A digit is too high or too low for its neighbor |
| medium | Range of a sum | A digit is too high or too low, whatever the sum's other cells hold |
| | Combinations | A digit is in no set of different digits that makes the total |
| | Locked digit | A cell sees all of a digit's places in a full region |
| | Naked pair | Two cells of a region have two digits between them |
| hard | Arrangements | A sum has up to three empty cells, and no way of filling them has a digit there |
| | Hidden pair | Two digits have two places between them in a full region |
| | Region total | A full region, less some sums inside it, leaves up to three cells with a known total |
| | Naked triple, hidden triple | As the pairs, with three |
| expert | X-wing | A digit has two places in each of two full regions, and they see each other in pairs |
| | Y-wing | Either digit of one cell forces the same third digit into one of two others |
| | Two-link chain | As an X-wing, but only one pair of places see each other |

## Speed

These speeds were measured on four cores with AVX-512. With only AVX2, a run takes about 1.4 times as long.
A trial is one attempt to remove a clue, together with its partners.

| Design | Puzzles a second | Trials a second |
|-|-:|-:|
| classic.txt (9x9) | 31,000 | 2,500,000 |
| killer.txt (9x9 with cages) | 5,600 | 450,000 |
| giant.txt (16x16) | 420 | 108,000 |

The stock of 15,950 puzzles in test/load.sh takes about 3 seconds, and no run in it needs more than
about 8 MB. One puzzle of the largest size, 32x32, takes about 1.5 seconds. So can one of 16x16
that's covered in sums whose digits may repeat. Those are only hundreds of trials a second.
A 32x32 killer can take minutes.

100 puzzles of symmetric.txt at any grade, or of killer.txt with no clues, take about a tenth of a second
or less.

A run that stops at some puzzle takes about as long as one whose count ends there, and seldom more than
twice as long. There are two limits to know about:
- A stop for `--guesses` within the first few grids can take as long as setting 32 puzzles on one core.
- A small `--attempts` slows the start of a large count. So that it can stop soon, a run's first batch has no
  more puzzles than `--attempts` says, or one for each core.

To find repeats, a run keeps every puzzle that it has printed. Each takes a byte for each cell and about
60 more, so a million of 9x9 need about 150 MB. Repeats take as long to set as other puzzles, which slows
a design that has few: for 500 expert puzzles, ladders.txt sets about 1,800.

Each core runs the trials of 32 grids side by side, with a bitmask for each cell of each. A clue can go
if the deductions find its digit again, which shows that there's still one solution. The fast solver
searches only where its limit on guesses could change the puzzle, or to find a second solution sooner.
If sums overlap, it searches in every trial, except for `--grade easy` and `--grade medium`.

## What's proved, checked and tested

A rule that's *proved* holds for every input. One that's *checked* is tested by the program on each puzzle, and a
failed check would stop it. The rest is *only tested*, on samples and on random designs. To run the proofs and
the tests:

    stet prove --thorough
    stet test --thorough --scripts

The proofs and the checks start once the design and the command line have been read, and stop before the
page is worded, drawn and printed. They don't say that a puzzle is ever found, or that the program never
crashes.

### Proved of every printed puzzle

- It has no solution but its answer. The proof rests on the deductions and on the first two checks below,
  and not on the fast solver.
- No step removes a correct digit, or places a wrong one.
- At each step, the deduction that it names applies, and no easier one does. `applies`, in
  src/reasoning.stet, has the exact definitions behind the table of grades.
- Its grade is that of the hardest deduction that its explanation names.
- It has your design's grid, digits, regions, sums and rises, and no other rule. The totals that you gave
  are unchanged.
- No other puzzle that the run keeps for printing has the same clues and totals.

The claims are in src/puzzle.stet, src/book.stet and at the top of src/main.stet.

### Checked on every printed puzzle

1. The answer keeps every region, sum and rise, and agrees with every clue.
2. The steps agree with the answer, and fill every empty cell.
3. It has the design's symmetry, its drawn clues and empty cells, and the number of clues in `--clues`.
4. With `--grade`, the puzzle has that grade.

It's proved that no puzzle reaches a page without passing the first three. That your `--grade` reaches
the last check is only tested.

The design is checked once as well: no region or sum repeats a cell or leaves the grid, and no region has
more cells than there are digits.

### What you're told about your own puzzle

If it's printed, all of the above holds for it. If it's refused, this is what backs the message:

| Message | What backs it |
|-|-|
| No way of filling the grid | It's only tested, though it's proved that the deductions lose no solution. |
| More than one solution | It's checked. A solution with each of the two digits has to keep every rule and clue. |
| One solution, but needs a guess | It's checked that the solution keeps every rule and clue. That there's no second one, and that the deductions can't finish, is only tested. |
| Medium, not hard, and the like | It's proved that the deductions finish the puzzle, and that this is its grade. |

The claims are in src/own_puzzle.stet. That the clues you drew are the ones judged there is only tested.

### Only tested

Many of these tests compare the fast code with a slow, *plain* version of it, or with a model.

| What | How it's tested |
|-|-|
| A step's conclusion is one that its deduction gives, and its stated reason is the right one. | Each deduction is compared with a model and with a plain version, on random designs. |
| Grids are filled, and the setter removes the clues that it may. | The solver and the setter are compared with plain versions, on the samples and on random designs, symmetries, drawings and counts. |
| A count of clues is refused just when no choice of cells meets it. | Random counts are compared with the plain setter. |
| A seed gives the same puzzles on any number of cores. | test/run.sh compares one core with several, and test/load.sh has checksums of the samples' pages. |
| Two grades don't share a seed's answers. | The classic sample is tried with 16 seeds. |
| A run prints each puzzle that it keeps just once, leaves out only repeats, stops when it should, and starts as a smaller count would. | Random runs are compared with a model, and with each smaller count. |
| A run that stops takes about as long as the count that ends there. | test/stop.py times both. slow/giant_stops.py does so for giants, and is run by hand. |
| The rest of what you're told about your own puzzle is true. | Random puzzles are given to the plain solvers, and to the one in test/pages/. Random runs with `--clues 0` are compared with a drawing of dots. |
| A design and a count are read correctly. | There are cases written by hand, and the pages of 100 random designs have to state just the rules that were written. |
| A page is worded and drawn correctly. | The text page is compared with a plain version. test/printed.py reads pages back, as described below. |
| `--short-rules` loses no rule, and changes nothing else. | test/printed.py reads those pages too. Random runs are compared with and without it. |

test/printed.py solves HTML pages again from their pictures and sentences alone. It tries the samples at every
grade, but grids of 16 digits only at easy, and it tries 100 random designs and 100 random drawings of regions.
It reads the page's markup, and no test shows a page in a browser. It checks these things:
- The walls, tints, outlines and signs agree with the sentences, and only a sum with no repeats is dashed.
- No gap or color passes for a region, no tint lies on another, and no sign covers a number.
- The text page has the same clues, rules, answer and steps.
- With `--short-rules`, the picture, the key and the remaining sentences give just the rules of the full page.
  No sum or rise is both shown and stated.
- Grids of many proportions fit on a sheet.

## Where things are in src/

Each .stet file starts with a comment that says what it's for. NOTES.md has the rules that a change has to keep.

| Job | Files |
|-|-|
| Running the command | `main` reads the options, `pace` sizes the batches, `stock` shares one among the cores, `book` leaves out repeats, and `messages` says why a run stopped. |
| Reading a design | `design_file` reads a `design`, and `geometry` and `pattern` work out its tables and where its clues may go. |
| Setting a puzzle | `setter` turns a `request` into a `draft`, with the tables in a `workshop`. `trials` and `sweeps` remove clues from 32 grids at once, and `judge` settles what they leave in doubt. |
| Solving | `solver` is the fast solver, and `reasoning` is the one that uses only the named deductions, which are in deductions/. |
| Checking | `puzzle` explains and checks each puzzle, and `own_puzzle` judges yours. |
| Printing | `printer` writes each `text_page` or `html_page`. `wording` has the sentences, `outline` chooses the lines, and `picture` draws the SVG. |

The tests of x.stet are in x.tests, and those of the whole command are in command/, by subject. The plain versions
are in the plain*.tests files, and the deductions' model is in deductions/model.tests. Keep those separate from the
code that they check, even where they look like copies of it. The scripts in test/ run the built program.
