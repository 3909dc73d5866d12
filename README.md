# setter

Sets number-placement puzzles that have one solution and need no guessing. You describe a grid. It
fills the grid, removes clues one by one, and prints each puzzle with its grade, its answer and a
worked explanation.

    stet build -o setter
    ./setter designs/classic.txt
    ./setter designs/symmetric.txt --grade easy --clues 36
    ./setter designs/killer.txt --grade hard --count 10 --seed 7 --html --short-rules > answers.html
    ./setter designs/killer.txt --grade hard --count 10 --seed 7 --html --short-rules --no-answers > puzzles.html

The HTML is for printing from a browser. The same design, seed and options give the same puzzles, and
each page shows its seed. `--help` lists the other options. If it can't set a puzzle, it prints
all of the earlier ones, says why it stopped and exits with 1. It exits with 2 for a mistake in the
design or the command line, or if it can't read or write.

A run leaves out each puzzle that has the same clues and totals as an earlier one. A turned, mirrored or
relabeled puzzle counts as new. `--count` and the pages' numbers count only those that are printed. Once
as many in a row have been left out as `--attempts` says, the run stops with 1.

With one seed, each grade has its own answers. But a run with no `--grade` can share answers with
`--grade expert`, and so can runs that differ only in `--clues`. Use another seed to avoid that.

In HTML a cage has a dashed outline, and a sum whose digits may repeat has a zigzag one.

`--short-rules` gives a key to the picture's outlines and signs, in place of the sentences that only
repeat them. A sum that the picture doesn't show keeps its sentence, after the key. Text draws no sums,
so only its rises are shortened. HTML doesn't outline a sum that's in pieces or crosses an earlier outline.
Sums with given totals are outlined first, and then those with `?`, each in the design's order.

The largest grids are shrunk to fit the sheet, so their totals are tiny. With `--short-rules`, those
totals are nowhere else on the puzzle's sheet.

## Writing a design

    grid 4x4 digits 4
    title Staircase
    rows
    columns
    rise r1c1-r1c3
    sum 5 r3c1 r4c1

    # A dot is in no cage.
    cages
      . . . a
      . b b a
      . . c c
      . . . .

| Line | Meaning |
|-|-|
| `grid 6x9 digits 9` | Comes first. 6 rows and 9 columns (up to 32), and the digits 1 to 9 (up to 16) |
| `title WORDS` | The heading of each page |
| `rows`, `columns`, `diagonals` | No digit repeats in any of these |
| `boxes 2x3` | Nor in any box, 2 high and 3 wide |
| `region CELLS` | Nor in these cells |
| `sum TOTAL CELLS` | The cells add up to the total. With `?`, the total is taken from the filled grid |
| `cage TOTAL CELLS` | A sum in which no digit repeats |
| `rise CELLS` | Each cell shares a side with the one before it, and holds a larger digit |
| `regions`, `cages` | A drawing follows, with a label or a dot for each cell. Each label is a region, or a `cage ?` |
| `symmetry half-turn` | The clues are symmetric. Also `quarter-turn`, on a square grid, or `mirror`, left to right |
| `clues` | A drawing of the clues follows |

`r2c5` is row 2, column 5, and `r1c1-r2c3` is the block with those corners. designs/ has more samples.
A line that starts with `#` is a comment, so a row of a drawing can't start with that. Nor can it start
with a rule's first word, other than `symmetry` or `clues`. Save the file as UTF-8.

## Choosing the clues

A symmetry, a drawing and a count work alone or together.

    symmetry half-turn
    clues
      * * ? 4
      * 3 * *
      * . * *
      * 1 * 2

- A symmetry makes *partners* of the cells that it carries onto each other. Partners all have clues, or
  are all empty. Their digits needn't match.
- In the drawing, a digit is a clue with that digit, `?` is a clue with any digit, and `.` stays empty.
  `*` is left to the setter, unless a partner settles it.
- `--clues 36` asks for exactly 36 clues, and `--clues 28-32` for a number in that range. `--clues 0`
  suits a killer.

The setter tries each cell that's left to it once, together with its partners, and never goes below the
count. A grid that misses what you asked for is a failed attempt, so a rare kind of puzzle may need more
`--attempts`. A choice that no clue cells can meet is a mistake, such as 30 clues on a quarter-turn 9x9.

### Checking your own puzzle

If no total is `?`, and the drawing has only digits and dots or you give `--clues 0`, that puzzle is
checked. It gets the usual page if the deductions finish it and it has any `--grade` that you gave.
Otherwise the run exits with 1 and says one of these, or that `--guesses` ran out before it could tell:

    no way of filling the grid keeps all of the rules
    this puzzle has more than one solution: r1c2 can be 3 or 4
    this puzzle has one solution, but needs a guess
    this puzzle is medium, not hard

## Grades

Each step uses the first of these deductions that applies, and the hardest one used sets the grade.
`--grade` asks for exactly that grade. Without it, a puzzle has whatever grade it comes to.
A *full* region has as many cells as there are digits. Two cells *see* each other if they share a region.

| Grade | Deduction | When it applies |
|-|-|-|
| easy | Last cell | A full region has one empty cell |
| | Hidden single | A full region has one place for a digit |
| | Naked single | A cell has one digit left |
| | Rest of a sum | A sum has one empty cell |
| | Rise | A digit is too high or too low for its neighbor |
| medium | Range of a sum | A digit is too high or too low, whatever the sum's other cells hold |
| | Combinations | A digit is in no set of different digits that makes the total |
| | Locked digit | A cell sees all of a digit's places in a full region |
| | Naked pair | Two cells of a region have two digits between them |
| hard | Arrangements | A sum has up to three empty cells, and no way of filling them has a digit there |
| | Hidden pair | Two digits have two places between them in a full region |
| | Region total | A full region, less some sums inside it, leaves up to three cells with a known total |
| | Naked triple, hidden triple | As the pairs, with three |
| expert | X-wing | A digit has two places in each of two full regions, and they see each other in pairs |
| | Y-wing | Either digit of one cell forces the same third digit into one of two others |
| | Two-link chain | As an X-wing, but only one pair of places see each other |

## Speed

Measured on four cores with AVX-512. With only AVX2 it takes about 1.4 times as long. A trial is one
attempt to remove a clue, together with its partners.

| Design | Puzzles a second | Trials a second |
|-|-:|-:|
| classic.txt (9x9) | 31,000 | 2,500,000 |
| killer.txt (9x9 with cages) | 5,600 | 450,000 |
| giant.txt (16x16) | 420 | 108,000 |

The stock of 15,950 puzzles in test/load.sh takes about 3 seconds, and no run in it needs more than
about 8 MB. One puzzle of the largest size, 32x32, takes about 1.5 seconds. So can one of 16x16
that's covered in sums whose digits may repeat. Those are only hundreds of trials a second.
A 32x32 killer can take minutes.

100 puzzles of symmetric.txt at any grade, or of killer.txt with no clues, take about a tenth of a second
or less.

A run that stops at some puzzle takes about as long as one whose count ends there, and seldom more than
twice as long. The exception is a stop for `--guesses` within the first few grids, which can take as long
as setting 32 puzzles on one core. So that it can stop soon, a run's first batch has no more puzzles
than `--attempts` says, or one for each core. So a small `--attempts` slows the start of a large count.

To find repeats, a run keeps every puzzle that it has printed. Each takes a byte for each cell and about
60 more, so a million of 9x9 need about 150 MB. Repeats take as long to set as other puzzles, which slows
a design that has few: for 500 expert puzzles, ladders.txt sets about 1,800.

Each core runs the trials of 32 grids side by side, with a bitmask for each cell of each. A clue can go
if the deductions find its digit again, which shows that there's still one solution. The fast solver
searches only where its limit on guesses could change the puzzle, or to find a second solution sooner.
If sums overlap, it searches in every trial, except for `--grade easy` and `--grade medium`.

## What's proved, checked and tested

**Proved** of every puzzle that's printed. The claims are in src/puzzle.stet, src/book.stet and at the top
of src/main.stet.
- It has no solution but its answer. The proof rests on the deductions and on the first two checks below,
  and not on the fast solver.
- No step removes a correct digit, or places a wrong one.
- At each step, the deduction that it names applies, and no easier one does. `applies`, in
  src/reasoning.stet, has the exact definitions behind the table of grades.
- Its grade is that of the hardest deduction that its explanation names.
- It has your design's grid, digits, regions, sums and rises, and no other rule. The totals that you gave
  are unchanged.
- No other puzzle that the run keeps for printing has the same clues and totals.

The proofs and the checks start once the design and the command line have been read, and stop before the
page is worded, drawn and printed. They don't say that a puzzle is ever found, or that the program never
crashes.

**Checked on every puzzle before it's printed.** A failed check would stop the program.
- The answer keeps every region, sum and rise, and agrees with every clue.
- The steps agree with the answer, and fill every empty cell.
- It has the design's symmetry, its drawn clues and empty cells, and the number of clues in `--clues`.
- With `--grade`, the puzzle has that grade.

It's proved that no puzzle reaches a page without passing the first three. That your `--grade` reaches
the last check is only tested.

The design is checked once as well: no region or sum repeats a cell or leaves the grid, and no region has
more cells than there are digits.

**Your own puzzle** has all of the above if it's printed. If it's refused, this is what backs the message.
The claims are in src/own_puzzle.stet. That the clues you drew are the ones judged there is only tested.
- *No way of filling the grid* is only tested, though it's proved that the deductions lose no solution.
- *More than one solution* is checked each time. A solution with each of the two digits has to keep every
  rule and clue.
- *One solution, but needs a guess* is checked in part: that solution has to keep every rule and clue. That
  there's no second one, and that the deductions can't finish, is only tested.
- *Medium, not hard* and the like are proved: the deductions finish the puzzle, and that's its grade.

**Only tested**
- That a step's conclusion is one that its named deduction gives, and that the reason it states is the
  right one. The tests compare each deduction with a separate model and with a plain version, on
  random designs.
- Filling a grid and choosing which clues to remove, and that a seed gives the same puzzles on any number
  of cores. Plain versions of the solver, the deductions, the setter and the text page are kept in
  the plain_*.tests files, and are compared with the fast code on the samples and on random designs.
  test/load.sh has checksums of the samples' pages.
- That two grades don't share a seed's answers. It's tried on the classic sample with 16 seeds.
- The rest of what you're told about your own puzzle. What's said of random puzzles is compared with the
  plain solvers, and with the one in test/printed.py. Random runs with `--clues 0` are compared with a
  drawing of dots.
- That a count is refused just when no choice of cells meets it, and that the setter removes what it may.
  The plain setter is compared with the fast one on random symmetries, drawings and counts.
- That a run prints each puzzle that it keeps just once, leaves out nothing but repeats, stops when it
  should, and first prints just what a smaller count would. Random runs are compared with a model, and
  with each smaller count. test/stop.py compares the time of runs that stop with that of the count that ends
  there. slow/giant_stops.py does so for giants, and is run by hand.
- Reading a design and a count, and the wording and drawing of pages. test/printed.py solves HTML pages again from
  their pictures and sentences alone. It checks that the walls, tints, outlines and signs agree with the
  sentences, that only a sum with no repeats is dashed, and that the text page has the same clues, rules,
  answer and steps. It tries the samples at every grade, grids of 16 digits only at easy, and 100 random
  designs, whose pages have to state just the rules that were written. On 100 random drawings, it checks
  that no gap or color passes for a region. In every picture, it checks that no tint lies on another, and
  that no sign covers a number. It works out that grids of each proportion fit on a sheet. It reads the
  page's markup, and no test shows it in a browser.
- That `--short-rules` loses no rule and changes nothing else. For each of those pages, test/printed.py
  checks that the picture, the key and the remaining sentences give just the rules of the full page, and
  that no sum or rise is both shown and stated. Random runs are compared with and without it.
