import random
import ./design { Clues, Design }
import ./design_file
import ./geometry { Geometry }
import ./plain
import ./plain_solver { PlainSolver }

// Runs both solvers side by side. They have to agree on each outcome and each grid, which depend on
// all of the guesses and conflicts so far.
type Pair { design: read Design, fast: Solver, history: History, plain: PlainSolver }

fn with_solver(design: Design, seed: Int, scene: fn(edit Pair)) {
  geometry = Geometry.new(design)
  rules = Rules.new(design, geometry)
  var pair = Pair {
    design,
    fast: Solver.new(rules),
    history: History.new(design.cell_count(), random.new(seed)),
    plain: PlainSolver.new(design, geometry, random.new(seed)),
  }

  pair.fast.set_totals(design.totals())
  scene(edit pair)
}

fn Pair.fill(edit self, max_guesses: Size) -> Outcome {
  given = given_masks(@design.drawn_digits(), @design.top_digit)
  @agreed(@fast.fill(edit @history, given, max_guesses), @plain.fill(max_guesses))
}

fn Pair.solve_without(edit self, clues: Clues, cell: Cell, digit: Digit, limit: Size) -> Outcome {
  given = given_masks(clues, @design.top_digit)
  @agreed(
    @fast.solve_without(edit @history, given, cell, digit, limit),
    @plain.solve_without(clues, cell, digit, limit),
  )
}

fn Pair.agreed(self, fast: Outcome, plain: Outcome) -> Outcome {
  expect fast == plain
  if fast == :solved { expect @fast.solution() == @plain.solution() }
  fast
}

fn Pair.solution(self) -> List<Digit> { @fast.solution() }

test "the fast solver finds what the plain solver finds" (seed: u32) {
  var rng = random.new(seed)
  for _ in 0..10 {
    design = plain.random_design(edit rng, 3)
    has_solution = not plain.solutions(design, List.filled(design.cell_count(), none), 1).is_empty()
    with_solver(design, seed, (edit solver) => {
      expect solver.fill(1_000_000) == if has_solution { :solved } else { :impossible }
      if has_solution {
        expect design.is_solved_by(solver.solution())
        compare_trials(design.with_totals(solver.solution()), solver.solution(), edit rng)
      }
    })
  }
}

test "the fast solver finds what the plain solver finds, on larger grids" (seed: u32) {
  compare_larger(seed)
}

test "the fast solver finds what the plain solver finds, on a grid with only two regions" {
  compare_larger(1_134_914_877)
}

fn compare_larger(seed: u32) {
  var rng = random.new(seed)
  design = plain.random_design(edit rng, 5)
  with_solver(design, seed, (edit solver) => {
    if solver.fill(1000) == :solved {
      expect design.is_solved_by(solver.solution())
      compare_trials(design.with_totals(solver.solution()), solver.solution(), edit rng)
    }
  })
}

// Takes clues away until there are many solutions, with a limit that some trials run into.
fn compare_guesses(design: Design, edit rng: random.Rng) {
  with_solver(design, rng.below(1000), (edit filler) => {
    for _ in 0..2 {
      if filler.fill(300) != :solved { continue }
      filled = filler.solution()
      var clues: Clues = filled.map(digit => some(digit))
      with_solver(design.with_totals(filled), rng.below(1000), (edit solver) => {
        for cell in rng.sample(List.filled_by(filled.size, at => at), filled.size) {
          clues[cell] = none
          _ = solver.solve_without(clues, cell, filled[cell], 20)
        }
      })
    }
  })
}

test "the fast solver makes the same guesses as its plain version" (seed: u32) {
  var rng = random.new(seed)
  compare_guesses(plain.random_design(edit rng, 7), edit rng)
}

test "the fast solver guesses as its plain version does, on the samples and a crowded design" {
  var rng = random.new(1)
  for (_, text) in plain.samples {
    compare_guesses(design_file.parse(text.utf8_lossy()), edit rng)
  }

  compare_guesses(design_file.parse(plain.crowded()), edit rng)
}

// Asks of each cell whether it could hold another digit. Now and then a clue is wrong.
fn compare_trials(design: Design, filled: [Digit], edit rng: random.Rng) {
  var clues: Clues = filled.map(digit => if rng.chance(0.5) { some(digit) } else { none })
  if rng.chance(0.1) { clues[0] = rng.between(1, design.top_digit) }
  with_solver(design, 1, (edit solver) => {
    for cell, digit in filled {
      outcome = solver.solve_without(clues, cell, digit, 1_000_000)
      expect outcome == if can_differ(design, clues, cell, digit) { :solved } else { :impossible }
      if outcome != :solved { continue }
      found = solver.solution()
      expect design.is_solved_by(found) and found[cell] != digit
      expect every at, clue in clues { clue is none or clue == found[at] }
    }
  })
}

// A design with few rules has millions of solutions, so this asks for just one with each digit.
fn can_differ(design: Design, clues: Clues, cell: Cell, digit: Digit) -> Bool {
  for other in 1..=design.top_digit {
    if other == digit or (clues[cell] is some(clue) and clue != other) { continue }
    var with_other = copy clues
    with_other[cell] = other
    if not plain.solutions(design, with_other, 1).is_empty() { return true }
  }

  false
}

test "the fast solver settles a famously hard puzzle, unless it runs out of guesses" {
  clues = plain.clues_of(
    "8..........36......7..9.2...5...7.......457.....1...3...1....68..85...1..9....4.."
  )
  with_solver(design_file.parse(plain.classic), 1, (edit solver) => {
    expect solver.solve_without(clues, 1, 1, 2) == :gave_up
    expect solver.solve_without(clues, 1, 1, 10_000) == :impossible
    expect solver.solve_without(clues, 1, 2, 10_000) == :solved
    expect solver.solution()[..9] == [8, 1, 2, 7, 5, 3, 6, 4, 9]
  })
}

test "a search that carries on finds each solution once" (seed: u32) {
  var rng = random.new(seed)
  design = plain.random_design(edit rng, 3)
  expected = plain.solutions(design, List.filled(design.cell_count(), none), 200)
  with_solver(design, seed, (edit solver) => {
    var found = List<List<Digit>>(), outcome = solver.fill(1_000_000)
    while outcome == :solved and found.size < 200 {
      expect design.is_solved_by(solver.solution()) and not found.has(solver.solution())
      found.push(solver.solution())
      outcome = solver.fast.find_another(edit solver.history, 1_000_000)
    }

    expect found.size == expected.size
  })
}

test "each fill is a new one" {
  with_solver(design_file.parse(plain.classic), 1, (edit solver) => {
    expect solver.fill(10_000) == :solved
    first = solver.solution()
    expect solver.fill(10_000) == :solved and solver.solution() != first
    expect solver.fill(3) == :gave_up
  })
}

test "a fill that starts again stops at its limit, and doesn't call the design impossible" {
  // Two rows always total 90, but the solver could only learn that by trying them all.
  with_solver(design_file.parse(plain.classic + "\nsum 89 r1c1-r2c9"), 1, (edit solver) => {
    expect solver.fill(1000) == :gave_up
  })
}

test "the fast solver undoes more guesses in a row than it keeps the places for" {
  design = design_file.parse(plain.classic)
  with_solver(design, 1, (edit solver) => {
    expect solver.fill(1000) == :solved and solver.fast.guesses.size > ring_size
    filled = solver.solution()
    while solver.fast.guesses.pop() is not none {
      solver.fast.restore()
      restored = copy solver.fast.places
      solver.fast.places_from_masks()
      expect restored == solver.fast.places
      expect every cell, digit in filled { digits.has(solver.fast.masks[cell], digit) }
    }
  })
}
