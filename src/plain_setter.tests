// The setter as it was first written: one attempt at a time, with both solvers in every trial.
import random { Rng }
import ./board { Board }
import ./design { Cell, Clues, Design }
import ./digits { Digit }
import ./geometry { Geometry }
import ./plain_solver { PlainSolver }
import ./puzzle { Puzzle }
import ./reasoning
import ./setter { Failure, Request }

pub data Success { puzzle: Puzzle, trial_count: Size }

pub fn set(design: Design, request: Request, number: Int) -> Success {
  var rng = random.stream(request.seed, number), trial_count = 0
  geometry = Geometry.new(design)
  sets = partner_sets(design)
  var filler = PlainSolver.new(design, geometry, random.new(rng.next()))
  for filled_count in 0..request.max_attempts {
    solution = match filler.fill(request.max_guesses) {
      :solved => filler.solution()
      :impossible => fail Failure.no_solution
      :gave_up => fail Failure.out_of_guesses(filled_count)
    }

    settled = design.with_totals(solution)
    clues = remove_clues(settled, geometry, solution, sets, request, edit rng)
    trial_count += sets.size

    puzzle = Puzzle.explain(settled, geometry, clues, solution) else continue
    if request.grade is none or request.grade == puzzle.grade() {
      return Success { puzzle, trial_count }
    }
  }

  fail Failure.out_of_attempts
}

// Each set is in rising order, and so are their first cells.
pub fn partner_sets(design: Design) -> List<List<Cell>> {
  var sets = List<List<Cell>>()
  for cell in 0..design.cell_count() {
    (top, left) = (cell / design.columns, cell % design.columns)
    (bottom, right) = (design.rows - 1 - top, design.columns - 1 - left)
    others: List<(Int, Int)> = match design.symmetry {
      none => []
      some(:half_turn) => [(bottom, right)]
      some(:quarter_turn) => [(left, bottom), (bottom, right), (right, top)]
      some(:mirror) => [(top, right)]
    }

    var cells: List<Cell> = [cell]
    for (row, column) in others { cells.push_unique(row * design.columns + column) }
    sets.push_unique(cells.sorted())
  }

  sets
}

// Tries each set of clues once, in a random order. The puzzle has one solution before each cell is
// emptied, so any second one has to differ in that cell, and the trial looks only for that.
fn remove_clues(
  design: Design,
  geometry: Geometry,
  solution: [Digit],
  sets: [List<Cell>],
  request: Request,
  edit rng: Rng,
) -> Clues {
  ceiling = request.grade else :expert
  var clues: Clues = solution.map(digit => some(digit))
  var order = copy sets
  rng.shuffle(edit order)

  var solver = PlainSolver.new(design, geometry, random.new(rng.next()))
  for cells in order {
    var is_unique = true
    for cell in cells {
      clues[cell] = none
      is_unique = is_unique
        and solver.solve_without(clues, cell, solution[cell], request.trial_guesses) == :impossible
    }

    if not is_unique or reasoning.solve(Board.new(design, geometry, clues), ceiling) is none {
      for cell in cells { clues[cell] = solution[cell] }
    }
  }

  clues
}
