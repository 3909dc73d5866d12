// The deductions that find a cell's digit from the regions alone.
import cpu/simd512
import /src/board { Board }
import /src/design { Cell }
import /src/digits { DigitSet, has_several, is_set, lowest, lowest_bit }
import /src/step { Deduction }
import /src/vector { Vector, width }
import ./sound { digit_has_a_place, is_sound }

pub spec fn has_last_cell(board: Board) -> Bool {
  any region in 0..board.design.regions.size {
    board.design.is_full(region) and any at in 0..16 { is_alone(board.row(0, region), at) }
  }
}

pub spec fn has_hidden_single(board: Board) -> Bool {
  any region in 0..board.design.regions.size {
    board.design.is_full(region)
      and any at in 0..16 { is_lone_place(board, region, at, board.design.top_digit + 1) }
  }
}

// This position is the region's only place for some digit below the limit.
spec fn is_lone_place(board: Board, region: Int, at: Int, limit: Int) -> Bool {
  any digit in 1..limit { is_alone(board.row(digit, region), at) }
}

pub spec fn has_naked_single(board: Board) -> Bool {
  any marks in board.marks { marks.count_ones() == 1 }
}

// A region that holds every digit has one empty cell left.
pub simd fn last_cell(board: Board) -> Deduction? {
  claim (result is not none) == has_last_cell(board)
  claim if result is some(found) { is_sound(board, found.change) }

  simd512.enable()
  (region, position) = try board.first_full_region(block => if_alone(board.open_positions(block)))
  cell = board.design.regions[region].cells[position.trailing_zeros()]
  digit = lowest(board.marks[cell])
  proof {
    lowest_bit(position)

    digit_has_a_place(board, region, cell, digit)
  }

  Deduction { reason: :last_cell(region), change: :place(cell, digit) }
}

// A region that holds every digit has one place left for one of them.
pub simd fn hidden_single(board: Board) -> Deduction? {
  claim (result is not none) == has_hidden_single(board)
  claim if result is some(found) { is_sound(board, found.change) }

  simd512.enable()
  (region, positions) = try board.first_full_region(block => lone_places(board, block))
  proof lowest_bit(positions)
  cells = board.design.regions[region].cells
  cell = cells[positions.trailing_zeros()]
  digit = lowest(board.marks[cell] & ~marks_elsewhere(board, cells, cell))
  proof digit_has_a_place(board, region, cell, digit)

  Deduction { reason: :only_place(region, digit), change: :place(cell, digit) }
}

inline fn lone_places(board: Board, block: Size) -> Vector {
  claim if block < board.geometry.layout.blocks {
    every k in 0..width {
      every at in 0..16 {
        is_set(result[k], at)
          == is_lone_place(board, block * width + k, at, board.design.top_digit + 1)
      }
    }
  }

  var lone = vector.all(0)
  for digit in 1..board.design.top_digit + 1 {
    invariant if block < board.geometry.layout.blocks {
      every k in 0..width {
        every at in 0..16 {
          is_set(lone[k], at) == is_lone_place(board, block * width + k, at, digit)
        }
      }
    }

    lone = vector.union(lone, if_alone(board.positions_of(digit, block)))
  }

  lone
}

inline fn marks_elsewhere(board: Board, cells: [Cell], cell: Cell) -> DigitSet {
  claim every other in cells {
    every at in 0..16 {
      if other != cell and board.marked(other, at + 1) { is_set(result, at) }
    }
  }

  var elsewhere: DigitSet = 0
  for other in cells {
    marks = board.marks[other] & (u16(other == cell) -% 1)
    elsewhere |= marks
  }

  elsewhere
}

spec fn is_alone(mask: u16, at: Int) -> Bool {
  is_set(mask, at) and every other in 0..16 { other == at or not is_set(mask, other) }
}

inline fn if_alone(positions: Vector) -> Vector {
  claim every k in 0..width {
    every at in 0..16 { is_set(result[k], at) == is_alone(positions[k], at) }
  }

  prove every mask: u16 {
    every at in 0..16 {
      is_alone(mask, at) == (is_set(mask, at) and not has_several(mask))
    }
  } by bits

  vector.of(k => if has_several(positions[k]) { 0 } else { positions[k] })
}

// A cell has one digit left.
pub simd fn naked_single(board: Board) -> Deduction? {
  claim (result is not none) == has_naked_single(board)
  claim if result is some(found) { is_sound(board, found.change) }

  for cell, marks in board.marks {
    if (marks != 0) & (not has_several(marks)) {
      prove is_alone(marks, lowest(marks) - 1) by bits
      return Deduction { reason: :only_digit(cell), change: :place(cell, lowest(marks)) }
    }
  }

  none
}
