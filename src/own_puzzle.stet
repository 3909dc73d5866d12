// Checks a puzzle that the editor has made by hand.
//
// The deductions go first, so a puzzle that they finish takes no guesses. If they get stuck, the
// fast solver looks for two solutions from where they left off.
import random
import ./board { Board }
import ./deductions/arithmetic
import ./deductions/equations { equation, rest_is_valid, rules_hold }
import ./deductions/sound { allows, change_keeps_solutions }
import ./design { Cell, Clues, Design, held, solves_clues }
import ./digits { Digit, has }
import ./history { History }
import ./pattern { ClueCount }
import ./puzzle { Puzzle, agrees }
import ./reasoning
import ./solver { Solver, given_masks }
import ./solver_rules { Rules }
import ./step { Grade }

// Why the puzzle isn't printed.
pub type Flaw =
  | no_solution
  | two_solutions(cell: Cell, low: Digit, high: Digit)
  | needs_guess
  | wrong_grade(found: Grade, wanted: Grade)
  | out_of_guesses

// Returns the clues, if nothing is left to the setter. The design has to be able to meet the count.
pub fn clues_in(design: Design, count: ClueCount?) -> Clues? {
  is_drawn = design.drawing is some(marks) and marks.all(mark => mark is :digit(_) | :empty)
  is_whole = design.open_sums.is_empty() and (is_drawn or count?.most == 0)
  if is_whole { design.drawn_digits() } else { none }
}

spec fn can_hold(design: Design, clues: Clues, cell: Cell, digit: Digit) -> Bool {
  any filled: List<Digit> {
    solves_clues(design, clues, filled) and held(filled, cell) == digit
  }
}

spec fn is_puzzle_of(puzzle: Puzzle, design: Design, clues: Clues) -> Bool {
  identical(puzzle.design, design) and puzzle.clues == clues
}

// Some cell has to be empty, and each total known.
pub fn check(
  design: Design,
  rules: Rules,
  clues: Clues,
  wanted: Grade?,
  max_guesses: Size,
) -> Puzzle {
  proved require rules.geometry.describes(design)
  claim if succeeds {
    is_puzzle_of(result, design, clues) and (wanted is none or wanted == result.hardest.grade)
  }

  claim if fails :two_solutions(cell, low, high) {
    low != high and can_hold(design, clues, cell, low) and can_hold(design, clues, cell, high)
  }

  claim if fails :needs_guess {
    any filled: List<Digit> { solves_clues(design, clues, filled) }
  }

  claim if fails :wrong_grade(found, asked) {
    asked == wanted and found != asked and any puzzle: Puzzle {
      is_puzzle_of(puzzle, design, clues) and puzzle.hardest.grade == found
    }
  }

  placed = deduce(Board.new(design, rules.geometry, clues)) else fail Flaw.no_solution
  var solver = Solver.new(rules), history = History.new(clues.size, random.new(0))
  solver.set_totals(design.totals())
  first = match solver.fill(edit history, given_masks(placed, design.top_digit), max_guesses) {
    :solved => checked_solution(design, clues, solver)
    :impossible => fail Flaw.no_solution
    :gave_up => fail Flaw.out_of_guesses
  }

  if placed.has(none) {
    second = match solver.find_another(edit history, max_guesses) {
      :solved => checked_solution(design, clues, solver)
      :impossible => fail Flaw.needs_guess
      :gave_up => fail Flaw.out_of_guesses
    }

    cell = design.cells().first_where(each => first[each] != second[each])
      else panic("the second solution is the first")

    fail Flaw.two_solutions(cell, min(first[cell], second[cell]), max(first[cell], second[cell]))
  }

  puzzle = Puzzle.explain(design, rules.geometry, clues, first)
    else panic("the deductions have finished it once")

  if wanted is some(grade) and puzzle.grade() != grade {
    fail Flaw.wrong_grade(puzzle.grade(), grade)
  }

  puzzle
}

fn checked_solution(design: Design, clues: Clues, solver: Solver) -> List<Digit> {
  claim solves_clues(design, clues, result)

  filled = solver.solution()
  if not design.is_solved_by(filled) or not agrees(clues, filled) {
    panic("a solution breaks a rule")
  }

  filled
}

// Returns the digits that are in place when the deductions end, or none at a dead end. Other boards
// are known to have a solution, and the deductions can't be tried at a dead end.
fn deduce(take board: Board) -> Clues? {
  // No solution is lost.
  claim every filled: List<Digit> {
    if allows(board, filled) {
      result is some(placed) and solves_clues(board.design, placed, filled)
    }
  }

  loop {
    if is_dead_end(board) { return none }
    step = reasoning.next_step(board, :expert) else return board.placed
    spec before = board
    board.apply(step.deduction.change)
    proof change_keeps_solutions(before, step.deduction.change, board)
  }
}

// Some empty cell has no digit left, or lacks the one that would finish a sum.
fn is_dead_end(board: Board) -> Bool {
  claim if result {
    every filled: List<Digit> { not allows(board, filled) }
  }

  for cell in 0..board.marks.size {
    if board.possible(cell) == 0 { return true }
  }

  proof rules_hold(board)
  for sum in board.design.sums {
    rest = arithmetic.unfilled(board, sum)
    proof rest_is_valid(board, equation(sum))
    [cell] = rest.cells else continue
    digit = Digit.of(rest.total) else return true
    if not has(board.marks[cell], digit) { return true }
  }

  false
}
