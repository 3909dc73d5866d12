// What it means for a deduction to be sound, and the facts about solutions that the deductions
// share.
import /src/board { Board, removes }
import /src/design { Cell, Clues, Design, held, see_each_other, solves, solves_clues }
import /src/digits { Digit, DigitSet, is_set }
import /src/step { Change, Removal }

// This is a solution, and the board has neither ruled it out nor kept a mark that a placed digit
// sees.
pub spec fn allows(board: Board, filled: [Digit]) -> Bool {
  opaque
  solves(board.design, filled) and is_tidy(board) and every cell, placed in board.placed {
    if placed is some(digit) {
      held(filled, cell) == digit
    } else {
      board.marked(cell, held(filled, cell))
    }
  }
}

pub spec fn is_tidy(board: Board) -> Bool {
  every cell, placed in board.placed {
    every other in 0..board.placed.size {
      if placed is some(digit) and see_each_other(board.design.regions, cell, other) {
        not board.marked(other, digit)
      }
    }
  }
}

// The change is right for every solution that the board allows, and not just for the known answer.
pub spec fn is_sound(board: Board, change: Change) -> Bool {
  match change {
    :place(cell, digit) => is_forced(board, cell, digit)
    :remove(removals) => are_sound(board, removals)
  }
}

pub spec fn are_sound(board: Board, removals: [Removal]) -> Bool {
  every cell: Cell {
    every digit: Digit {
      if removes(removals, cell, digit) { is_ruled_out(board, cell, digit) }
    }
  }
}

pub spec fn is_forced(board: Board, cell: Int, digit: Int) -> Bool {
  every filled: List<Digit> {
    if allows(board, filled) { held(filled, cell) == digit }
  }
}

pub spec fn is_ruled_out(board: Board, cell: Int, digit: Int) -> Bool {
  every filled: List<Digit> {
    if allows(board, filled) { held(filled, cell) != digit }
  }
}

// One of these cells has to hold the digit.
pub spec fn is_among(board: Board, cells: [Cell], digit: Int) -> Bool {
  every filled: List<Digit> {
    if allows(board, filled) {
      any cell in cells { held(filled, cell) == digit }
    }
  }
}

pub proof fn cell_is_possible(board: Board, filled: [Digit], cell: Int) {
  about allows(board, filled), held(filled, cell)
  claim if allows(board, filled) and 0 <= cell < board.placed.size {
    digit = held(filled, cell)
    1 <= digit <= board.design.top_digit
      and if board.placed[cell] is some(placed) {
        placed == digit
      } else {
        board.marked(cell, digit)
      }
  }
}

pub proof fn peers_differ(design: Design, filled: [Digit], a: Int, b: Int) {
  claim if solves(design, filled) and see_each_other(design.regions, a, b) {
    held(filled, a) != held(filled, b)
  }
}

pub proof fn allowed_peers_differ(board: Board, filled: [Digit], a: Int, b: Int) {
  about allows(board, filled), board.sees(a, b)
  claim if allows(board, filled) and board.sees(a, b) { held(filled, a) != held(filled, b) }
}

// A full region holds every digit, so one that's marked there is in one of its marked cells.
pub proof fn digit_has_a_place(board: Board, region: Int, cell: Cell, digit: Digit) {
  require board.design.is_full(region), board.cells(region).has(cell), board.marked(cell, digit)
  claim every filled: List<Digit> {
    if allows(board, filled) {
      any place in board.cells(region) {
        held(filled, place) == digit and board.marked(place, digit)
      }
    }
  } by {
    pigeonhole_in_range(
      board.cells(region),
      each => held(filled, each),
      1,
      board.design.top_digit + 1,
    )

    // The digit is somewhere in the region. If it were placed there, the cell would have no mark.
    prove any place in board.cells(region) { held(filled, place) == digit }
    prove every place in board.cells(region) { place == cell or board.sees(place, cell) }
  }
}

pub proof fn seen_digits_go(board: Board, cells: [Cell], unwanted: DigitSet, removals: [Removal]) {
  require every digit: Digit {
    if is_set(unwanted, digit - 1) { is_among(board, cells, digit) }
  }

  require board.are_removals_seeing(cells, unwanted, removals)
  claim are_sound(board, removals)
}

pub proof fn start_allows_solutions(board: Board, design: Design, clues: Clues) {
  require board.starts_from(design, clues)
  claim every filled: List<Digit> {
    if solves_clues(design, clues, filled) { allows(board, filled) }
  } by {
    prove every a in 0..clues.size {
      every b in 0..clues.size {
        if board.sees(a, b) { held(filled, a) != held(filled, b) }
      }
    } by {
      peers_differ(design, filled, a, b)
    }
  }
}

pub proof fn change_keeps_solutions(before: Board, change: Change, board: Board) {
  require is_sound(before, change), board.follows(before, change)
  claim every filled: List<Digit> {
    if allows(before, filled) { allows(board, filled) }
  } by {
    prove solves(board.design, filled) and is_tidy(before)
    prove is_tidy(board)
  }
}
