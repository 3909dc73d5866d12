// Sets a puzzle: fills the grid, and then removes its clues one by one.
import random { Rng }
import ./board { Board }
import ./design { Cell, Clues, Design }
import ./digits { Digit }
import ./geometry { Geometry }
import ./puzzle { Puzzle }
import ./reasoning
import ./solver { Solver }
import ./step { Grade }

// A trial that needs more guesses than this is dropped, and its clue stays.
const trial_guesses = 2000

pub data Request {
  seed: Int,
  grade: Grade? = none,  // With none, any grade will do.
  max_attempts: Size = 1000,
  max_guesses: Size = 1_000_000,  // for each fill
}

pub data Success { puzzle: Puzzle, trial_count: Size }

pub type Failure = no_solution | out_of_guesses | out_of_attempts

// Sets one of the seed's puzzles. The same number gives the same puzzle, whatever others are set.
pub fn set(design: Design, request: Request, number: Int) -> Success {
  claim if succeeds and request.grade is some(wanted) { result.puzzle.grade() == wanted }

  var rng = random.stream(request.seed, number), trial_count = 0
  geometry = Geometry.new(design)
  var filler = Solver.new(design, geometry, random.new(rng.next()))
  for _ in 0..request.max_attempts {
    solution = match filler.fill(request.max_guesses) {
      :solved => filler.solution()
      :impossible => fail Failure.no_solution
      :gave_up => fail Failure.out_of_guesses
    }

    settled = design.with_totals(solution)
    clues = remove_clues(settled, geometry, solution, request.grade else :expert, edit rng)
    trial_count += clues.size

    puzzle = Puzzle.explain(settled, clues, solution) else continue
    if request.grade is none or request.grade == puzzle.grade() {
      return Success { puzzle, trial_count }
    }
  }

  fail Failure.out_of_attempts
}

// Tries each clue once, in a random order. The puzzle has one solution before each trial, so any
// second one has to differ in the cell that was just emptied, and the trial looks only for that.
fn remove_clues(
  design: Design,
  geometry: Geometry,
  solution: [Digit],
  ceiling: Grade,
  edit rng: Rng,
) -> Clues {
  var clues: Clues = solution.map(digit => some(digit))
  var order: List<Cell> = List.filled_by(solution.size, cell => cell)
  rng.shuffle(edit order)

  var solver = Solver.new(design, geometry, random.new(rng.next()))
  for cell in order {
    clues[cell] = none
    is_unique = solver.solve_without(clues, cell, solution[cell], trial_guesses) == :impossible
    if not is_unique or reasoning.solve(Board.new(design, geometry, clues), ceiling) is none {
      clues[cell] = solution[cell]
    }
  }

  clues
}
