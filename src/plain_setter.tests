// A plain version of the setter: one attempt at a time, with both solvers in every trial.
import random { Rng }
import ./board { Board }
import ./design { Cell, Clues, Design }
import ./digits { Digit }
import ./geometry { Geometry }
import ./pattern { ClueCount }
import ./plain_solver { PlainSolver }
import ./puzzle { Puzzle }
import ./reasoning
import ./request { Request }
import ./setter { Failure }

pub data Success { puzzle: Puzzle, trial_count: Size }

pub fn set(design: Design, request: Request, number: Int) -> Success {
  var rng = request.stream(number), trial_count = 0
  geometry = Geometry.new(design)
  (sets, blanks) = sort_out(design, request.clue_count)
  var filler = PlainSolver.new(design, geometry, random.new(rng.next()))
  for filled_count in 0..request.max_attempts {
    solution = match filler.fill(request.max_guesses) {
      :solved => filler.solution()
      :impossible => fail Failure.no_solution
      :gave_up => fail Failure.out_of_guesses(filled_count)
    }

    settled = design.with_totals(solution)
    clues = remove_clues(settled, geometry, solution, sets, blanks, request, edit rng)
    trial_count += sets.size + min(blanks.size, 1)

    puzzle = Puzzle.explain(settled, geometry, clues, solution) else continue
    if request.clue_count is some(count) and puzzle.clue_count() > count.most { continue }
    if request.grade is none or request.grade == puzzle.grade() {
      return Success { puzzle, trial_count }
    }
  }

  fail Failure.out_of_attempts
}

// Each set is in rising order, and so are their first cells.
pub fn partner_sets(design: Design) -> List<List<Cell>> {
  var sets = List<List<Cell>>()
  for cell in 0..design.cell_count() {
    (top, left) = (cell / design.columns, cell % design.columns)
    (bottom, right) = (design.rows - 1 - top, design.columns - 1 - left)
    others: List<(Int, Int)> = match design.symmetry {
      none => []
      some(:half_turn) => [(bottom, right)]
      some(:quarter_turn) => [(left, bottom), (bottom, right), (right, top)]
      some(:mirror) => [(top, right)]
    }

    var cells: List<Cell> = [cell]
    for (row, column) in others { cells.push_unique(row * design.columns + column) }
    sets.push_unique(cells.sorted())
  }

  sets
}

// Whether adding some of these sets to the given clues meets the count, and leaves a cell empty.
fn can_make(design: Design, count: ClueCount, given_count: Int, sets: [List<Cell>]) -> Bool {
  var counts = Set.of([given_count])
  for cells in sets { counts.extend(counts.map(each => each + cells.size)) }
  counts.any(each => count.least <= each <= count.most and each < design.cell_count())
}

pub fn can_meet(design: Design, count: ClueCount) -> Bool {
  Drawn { sets, clue_count, .. } = read_drawing(design)
  can_make(design, count, clue_count, sets)
}

// The sets that are left to the setter, and what the drawing makes of the others.
data Drawn { sets: List<List<Cell>> = [], blanks: List<Cell> = [], clue_count: Int = 0 }

fn read_drawing(design: Design) -> Drawn {
  var drawn = Drawn {}
  for cells in partner_sets(design) {
    match cells.map(cell => design.mark(cell)).first_where(mark => mark != :free) {
      none => drawn.sets.push(cells)
      some(:empty) => drawn.blanks.extend(cells)
      some(_) => drawn.clue_count += cells.size
    }
  }

  drawn
}

// Returns the sets that could have clues or be empty, and the cells that have to be empty.
fn sort_out(design: Design, wanted: ClueCount?) -> (List<List<Cell>>, List<Cell>) {
  drawn = read_drawing(design)
  sets = drawn.sets
  var free = List<List<Cell>>(), blanks = copy drawn.blanks
  count = wanted else return (sets, blanks)
  for cells in sets {
    others = sets.filter(other => other != cells)
    can_go = can_make(design, count, drawn.clue_count, others)
    can_stay = can_make(design, count, drawn.clue_count + cells.size, others)
    if not can_stay { blanks.extend(cells) } else if can_go { free.push(cells) }
  }

  (free, blanks)
}

// Tries each set of clues once, in a random order. The puzzle has one solution before each cell is
// emptied, so any second one has to differ in that cell, and the trial looks only for that.
fn remove_clues(
  design: Design,
  geometry: Geometry,
  solution: [Digit],
  sets: [List<Cell>],
  blanks: [Cell],
  request: Request,
  edit rng: Rng,
) -> Clues {
  ceiling = request.grade else :expert
  var clues: Clues = solution.map(digit => some(digit))
  for cell in blanks { clues[cell] = none }
  var order = copy sets
  rng.shuffle(edit order)

  var solver = PlainSolver.new(design, geometry, random.new(rng.next()))
  for cells in order {
    if clues.count(clue => clue is not none) - cells.size < (request.clue_count?.least else 0) {
      continue
    }

    var is_unique = true
    for cell in cells {
      clues[cell] = none
      is_unique = is_unique
        and solver.solve_without(clues, cell, solution[cell], request.trial_guesses) == :impossible
    }

    if not is_unique or reasoning.solve(Board.new(design, geometry, clues), ceiling) is none {
      for cell in cells { clues[cell] = solution[cell] }
    }
  }

  clues
}
