// The second solver. It uses only named deductions, easiest first, and never guesses.
import ./board { Board, removes }
import ./deductions/arithmetic
import ./deductions/chains
import ./deductions/singles
import ./deductions/sound { allows, change_keeps_solutions, is_sound }
import ./deductions/subsets
import ./deductions/wings
import ./design { Cell, held }
import ./digits { Digit }
import ./step { Deduction, Grade, Step, Technique }

// Whether the board has a use for the technique, by its definition and not by any search.
pub spec fn applies(technique: Technique, board: Board) -> Bool {
  opaque
  match technique {
    :last_cell => singles.has_last_cell(board)
    :hidden_single => singles.has_hidden_single(board)
    :naked_single => singles.has_naked_single(board)
    :sum_remainder => arithmetic.has_remainder(board)
    :rise => arithmetic.has_rise(board)
    :sum_range => arithmetic.has_range(board)
    :sum_combinations => arithmetic.has_combinations(board)
    :locked_digit => subsets.has_locked_digit(board)
    :naked_pair => subsets.has_naked_set(board, 2)
    :sum_arrangements => arithmetic.has_arrangements(board)
    :hidden_pair => subsets.has_hidden_set(board, 2)
    :region_total => arithmetic.has_region_total(board)
    :naked_triple => subsets.has_naked_set(board, 3)
    :hidden_triple => subsets.has_hidden_set(board, 3)
    :x_wing => chains.has_chain(board, :closed)
    :y_wing => wings.has_y_wing(board)
    :two_link_chain => chains.has_chain(board, :open)
  }
}

// Returns one use of the technique that would change the board, if there is any.
pub fn find(technique: Technique, board: Board) -> Deduction? {
  claim (result is not none) == applies(technique, board)
  claim if result is some(found) { is_sound(board, found.change) }

  match technique {
    :last_cell => singles.last_cell(board)
    :hidden_single => singles.hidden_single(board)
    :naked_single => singles.naked_single(board)
    :sum_remainder => arithmetic.sum_remainder(board)
    :rise => arithmetic.rise(board)
    :sum_range => arithmetic.sum_range(board)
    :sum_combinations => arithmetic.sum_combinations(board)
    :locked_digit => subsets.locked_digit(board)
    :naked_pair => subsets.naked_set(board, 2)
    :sum_arrangements => arithmetic.sum_arrangements(board)
    :hidden_pair => subsets.hidden_set(board, 2)
    :region_total => arithmetic.region_total(board)
    :naked_triple => subsets.naked_set(board, 3)
    :hidden_triple => subsets.hidden_set(board, 3)
    :x_wing => chains.x_wing(board)
    :y_wing => wings.y_wing(board)
    :two_link_chain => chains.two_link_chain(board)
  }
}

pub fn next_step(board: Board, ceiling: Grade) -> Step? {
  // A harder deduction is used only when no easier one applies.
  claim if result is some(step) {
    find(step.technique, board) == step.deduction
      and Int(step.technique.grade) <= Int(ceiling)
      and every easier: Technique {
        if Int(easier) < Int(step.technique) { find(easier, board) is none }
      }
  }

  claim if result is some(step) {
    is_easiest(board, step) and is_sound(board, step.deduction.change)
  }

  // It's stuck only when none of those that it may use applies.
  claim if result is none {
    every technique: Technique {
      if Int(technique.grade) <= Int(ceiling) { find(technique, board) is none }
    }
  }

  for technique in Technique.all {
    if Int(technique.grade) > Int(ceiling) { break }
    if find(technique, board) is some(deduction) { return Step { technique, deduction } }
  }

  none
}

// The step is a use of its technique, and no easier technique applies.
pub spec fn is_easiest(board: Board, step: Step) -> Bool {
  opaque
  find(step.technique, board) == step.deduction
    and applies(step.technique, board)
    and every easier: Technique {
      if Int(easier) < Int(step.technique) { not applies(easier, board) }
    }
}

// The board before each step, and after the last.
pub spec data Work { boards: List<Board> }

pub spec fn Work.takes(self, steps: [Step]) -> Bool {
  @boards.size == steps.size + 1 and every at, step in steps {
    is_easiest(@boards[at], step) and @boards[at + 1].follows(@boards[at], step.deduction.change)
  }
}

// Returns the steps that fill the board, or none if that needs more than the ceiling allows.
pub fn solve(take board: Board, ceiling: Grade) -> List<Step>? {
  claim if result is some(steps) {
    any work: Work { work.takes(steps) and identical(work.boards[0], board) }
  }

  // No step goes against any solution.
  claim if result is some(steps) {
    every filled: List<Digit> {
      if allows(board, filled) {
        every step in steps { is_borne_out(step, filled) }
      }
    }
  }

  var steps = List<Step>()
  spec var work = Work { boards: [board] }
  while not board.is_full() {
    invariant work.takes(steps)
    invariant identical(work.boards[0], old board) and identical(work.boards[steps.size], board)
    invariant every filled: List<Digit> {
      if allows(old board, filled) {
        allows(board, filled) and every step in steps { is_borne_out(step, filled) }
      }
    }

    step = try next_step(board, ceiling)
    spec before = board
    board.apply(step.deduction.change)
    proof change_keeps_solutions(before, step.deduction.change, board)
    spec work = Work { boards: work.boards + [board] }
    steps.push(step)
  }

  steps
}

pub spec fn is_borne_out(step: Step, filled: [Digit]) -> Bool {
  match step.deduction.change {
    :place(cell, digit) => held(filled, cell) == digit
    :remove(removals) => every cell: Cell { not removes(removals, cell, held(filled, cell)) }
  }
}
