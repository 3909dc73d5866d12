// Sets a puzzle: fills the grid, and then removes its clues one by one.
import random { Rng }
import ./board { Board }
import ./design { Cell, Clues, Design }
import ./digits { Digit, at_most, only }
import ./history { History }
import ./solver_rules { Rules }
import ./geometry { Geometry }
import ./puzzle { Puzzle }
import ./reasoning
import ./solver { Solver }
import ./step { Grade }

// A trial that needs more guesses than this is dropped, and its clue stays.
const trial_guesses = 2000

pub data Request {
  seed: Int,
  grade: Grade? = none,  // With none, any grade will do.
  max_attempts: Size = 1000,
  max_guesses: Size = 1_000_000,  // for each fill
}

pub data Success { puzzle: Puzzle, trial_count: Size }

pub type Failure = no_solution | out_of_guesses | out_of_attempts

// Sets one of the seed's puzzles. The same number gives the same puzzle, whatever others are set.
pub fn set(design: Design, request: Request, number: Int) -> Success {
  claim if succeeds and request.grade is some(wanted) { result.puzzle.grade() == wanted }

  var rng = random.stream(request.seed, number), trial_count = 0
  geometry = Geometry.new(design)
  rules = Rules.new(design, geometry)
  var solver = Solver.new(rules), history = History.new(design.cell_count(), random.new(rng.next()))
  for _ in 0..request.max_attempts {
    solver.set_totals(design.totals())
    solution = match solver.fill(edit history, request.max_guesses) {
      :solved => solver.solution()
      :impossible => fail Failure.no_solution
      :gave_up => fail Failure.out_of_guesses
    }

    settled = design.with_totals(solution)
    clues =
      remove_clues(settled, geometry, solution, request.grade else :expert, edit solver, edit rng)
    trial_count += clues.size

    puzzle = Puzzle.explain(settled, clues, solution) else continue
    if request.grade is none or request.grade == puzzle.grade() {
      return Success { puzzle, trial_count }
    }
  }

  fail Failure.out_of_attempts
}

// Tries each clue once, in a random order. The puzzle has one solution before each trial, so any
// second one has to differ in the cell that was just emptied, and the trial looks only for that.
fn remove_clues(
  design: Design,
  geometry: Geometry,
  solution: [Digit],
  ceiling: Grade,
  edit solver: Solver,
  edit rng: Rng,
) -> Clues {
  var clues: Clues = solution.map(digit => some(digit))
  var order: List<Cell> = List.filled_by(solution.size, cell => cell)
  rng.shuffle(edit order)

  var history = History.new(solution.size, random.new(rng.next()))
  var given = solution.map(digit => only(digit))
  solver.set_totals(design.totals())
  for cell in order {
    clues[cell] = none
    given[cell] = at_most(design.top_digit)
    outcome = solver.solve_without(edit history, given, cell, solution[cell], trial_guesses)
    if outcome != :impossible
        or reasoning.solve(Board.new(design, geometry, clues), ceiling) is none {
      clues[cell] = solution[cell]
      given[cell] = only(solution[cell])
    }
  }

  clues
}
