# setter

Sets number-placement puzzles that have one solution and need no guessing. You describe a grid. It
fills the grid, removes clues one by one, and prints each puzzle with its grade, its answer and a
worked explanation.

    stet build -o setter
    ./setter designs/classic.txt
    ./setter designs/killer.txt --grade hard --count 10 --seed 7 --html > answers.html
    ./setter designs/killer.txt --grade hard --count 10 --seed 7 --html --no-answers > puzzles.html

The HTML is for printing from a browser. The same design, seed and grade give the same puzzles, and
each page shows its seed. `--help` lists the other options. It exits with 1 if it finds no puzzle,
and with 2 for a mistake in the design or the command line.

## Writing a design

    grid 4x4 digits 4
    title Staircase
    rows
    columns
    rise r1c1-r1c3
    sum 5 r3c1 r4c1

    # A dot is in no cage.
    cages
      . . . a
      . b b a
      . . c c
      . . . .

| Line | Meaning |
|-|-|
| `grid 6x9 digits 9` | Comes first. 6 rows and 9 columns (up to 32), and the digits 1 to 9 (up to 16) |
| `title WORDS` | The heading of each page |
| `rows`, `columns`, `diagonals` | No digit repeats in any of these |
| `boxes 2x3` | Nor in any box, 2 high and 3 wide |
| `region CELLS` | Nor in these cells |
| `sum TOTAL CELLS` | The cells add up to the total. With `?`, the total is taken from the filled grid |
| `cage TOTAL CELLS` | A sum in which no digit repeats |
| `rise CELLS` | Each cell shares a side with the one before it, and holds a larger digit |
| `regions`, `cages` | A drawing follows, with a label or a dot for each cell. Each label is a region, or a `cage ?` |

`r2c5` is row 2, column 5, and `r1c1-r2c3` is the block with those corners. designs/ has more samples.

## Grades

Each step uses the first of these deductions that applies, and the hardest one used sets the grade.
A *full* region has as many cells as there are digits. Two cells *see* each other if they share a region.

| Grade | Deduction | When it applies |
|-|-|-|
| easy | Last cell | A full region has one empty cell |
| | Hidden single | A full region has one place for a digit |
| | Naked single | A cell has one digit left |
| | Rest of a sum | A sum has one empty cell |
| | Rise | A digit is too high or too low for its neighbor |
| medium | Range of a sum | A digit is too high or too low, whatever the sum's other cells hold |
| | Combinations | A digit is in no set of different digits that makes the total |
| | Locked digit | A cell sees all of a digit's places in a full region |
| | Naked pair | Two cells of a region have two digits between them |
| hard | Arrangements | A sum has up to three empty cells, and no way of filling them has a digit there |
| | Hidden pair | Two digits have two places between them in a full region |
| | Region total | A full region, less the sums inside it, leaves up to three cells with a known total |
| | Naked triple, hidden triple | As the pairs, with three |
| expert | X-wing | A digit has two places in each of two full regions, and they see each other in pairs |
| | Y-wing | Either digit of one cell forces the same third digit into one of two others |
| | Two-link chain | As an X-wing, but only one pair of places see each other |

## Speed

Measured on four cores with AVX-512. With only AVX2 it takes about 1.4 times as long. A trial is one
attempt to remove a clue.

| Design | Puzzles a second | Trials a second |
|-|-:|-:|
| classic.txt (9x9) | 31,000 | 2,500,000 |
| killer.txt (9x9 with cages) | 5,600 | 450,000 |
| giant.txt (16x16) | 420 | 108,000 |

The stock of 15,950 puzzles in test/load.sh takes about 3 seconds, and no run in it needs more than
about 8 MB. One puzzle of the largest size, 32x32, takes about 1.5 seconds.

Each core runs the trials of 32 grids side by side, with a bitmask for each cell of each. A clue can go
if the deductions find its digit again, which shows that there's still one solution. The fast solver
searches only where its limit on guesses could change the puzzle, or to find a second solution sooner.
If sums overlap, it searches in every trial, except for `--grade easy` and `--grade medium`.

## What's proved, checked and tested

**Proved**
- The choice of each next step: it's never a harder deduction when the search for an easier one finds
  something. That each search finds all that it should is only tested.
- A puzzle's grade is that of the hardest deduction in its explanation.
- The masks for one digit and for a range of digits, and finding a mask's lowest and highest digit.

**Checked on every puzzle before it's printed.** It's proved that a puzzle can't be made without
passing these checks. One that failed would stop the program.
- The answer keeps every region, sum and rise, and agrees with every clue.
- No step removes a correct digit or places a wrong one, and the steps fill every empty cell.
- With `--grade`, the puzzle has that grade.

**Only tested**
- That a puzzle has exactly one solution. The deductions have to finish it from its clues before it's
  printed, but they aren't proved to keep every solution. The tests count solutions with a plain
  solver, and compare each deduction with a model of its definition, on random designs.
- That the fast code sets the same puzzles as the plain code. The first versions of the solver, the
  deductions, the setter and the text page are kept in the plain_*.tests files, and are compared with it
  on the samples and on random designs. test/load.sh has checksums of their pages.
- Reading a design, and the wording and drawing of pages. test/printed.py solves text pages again from
  what's printed alone.
