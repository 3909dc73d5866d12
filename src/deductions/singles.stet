// The deductions that find a cell's digit from the regions alone.
import cpu/simd512
import /src/board { Board }
import /src/digits { DigitSet, has_several, lowest }
import /src/step { Deduction }
import /src/vector { Vector }

// A region that holds every digit has one empty cell left.
pub simd fn last_cell(board: Board) -> Deduction? {
  simd512.enable()
  (region, position) = try board.first_full_region(block => if_alone(board.open_positions(block)))
  cell = board.design.regions[region].cells[position.trailing_zeros()]
  Deduction { reason: :last_cell(region), change: :place(cell, lowest(board.marks[cell])) }
}

// A region that holds every digit has one place left for one of them.
pub simd fn hidden_single(board: Board) -> Deduction? {
  simd512.enable()
  (region, positions) = try board.first_full_region(block => {
    var lone = vector.all(0)
    for digit in 1..=board.design.top_digit {
      lone = vector.union(lone, if_alone(board.positions_of(digit, block)))
    }

    lone
  })

  cells = board.design.regions[region].cells
  cell = cells[positions.trailing_zeros()]
  var elsewhere: DigitSet = 0
  for other in cells { elsewhere |= board.marks[other] & (u16(other == cell) -% 1) }
  digit = lowest(board.marks[cell] & ~elsewhere)
  Deduction { reason: :only_place(region, digit), change: :place(cell, digit) }
}

inline fn if_alone(positions: Vector) -> Vector {
  vector.of(k => if has_several(positions[k]) { 0 } else { positions[k] })
}

// A cell has one digit left.
pub simd fn naked_single(board: Board) -> Deduction? {
  for cell, marks in board.marks {
    if (marks != 0) & (not has_several(marks)) {
      return Deduction { reason: :only_digit(cell), change: :place(cell, lowest(marks)) }
    }
  }

  none
}
