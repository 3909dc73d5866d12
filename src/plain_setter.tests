// The setter as it was first written: one attempt at a time, with both solvers in every trial.
import random { Rng }
import ./board { Board }
import ./design { Cell, Clues, Design }
import ./digits { Digit }
import ./geometry { Geometry }
import ./plain_solver { PlainSolver }
import ./puzzle { Puzzle }
import ./reasoning
import ./setter { Failure, Request }

pub data Success { puzzle: Puzzle, trial_count: Size }

pub fn set(design: Design, request: Request, number: Int) -> Success {
  var rng = random.stream(request.seed, number), trial_count = 0
  geometry = Geometry.new(design)
  var filler = PlainSolver.new(design, geometry, random.new(rng.next()))
  for filled_count in 0..request.max_attempts {
    solution = match filler.fill(request.max_guesses) {
      :solved => filler.solution()
      :impossible => fail Failure.no_solution
      :gave_up => fail Failure.out_of_guesses(filled_count)
    }

    settled = design.with_totals(solution)
    clues = remove_clues(settled, geometry, solution, request, edit rng)
    trial_count += clues.size

    puzzle = Puzzle.explain(settled, geometry, clues, solution) else continue
    if request.grade is none or request.grade == puzzle.grade() {
      return Success { puzzle, trial_count }
    }
  }

  fail Failure.out_of_attempts
}

// Tries each clue once, in a random order. The puzzle has one solution before each trial, so any
// second one has to differ in the cell that was just emptied, and the trial looks only for that.
fn remove_clues(
  design: Design,
  geometry: Geometry,
  solution: [Digit],
  request: Request,
  edit rng: Rng,
) -> Clues {
  ceiling = request.grade else :expert
  var clues: Clues = solution.map(digit => some(digit))
  var order: List<Cell> = List.filled_by(solution.size, cell => cell)
  rng.shuffle(edit order)

  var solver = PlainSolver.new(design, geometry, random.new(rng.next()))
  for cell in order {
    clues[cell] = none
    is_unique =
      solver.solve_without(clues, cell, solution[cell], request.trial_guesses) == :impossible
    if not is_unique or reasoning.solve(Board.new(design, geometry, clues), ceiling) is none {
      clues[cell] = solution[cell]
    }
  }

  clues
}
