// The deductions that find a cell's digit from the regions alone.
import /src/board { Board }
import /src/digits { DigitSet, has_several, lowest }
import /src/step { Deduction }

// A region that holds every digit has one empty cell left.
pub fn last_cell(board: Board) -> Deduction? {
  for region in board.geometry.full_regions {
    var open_count = 0, last = 0
    for cell in board.design.regions[region].cells {
      is_open = board.marks[cell] != 0
      open_count += Int(is_open)
      last = if is_open { cell } else { last }
    }

    if open_count == 1 {
      return Deduction {
        reason: :last_cell(region),
        change: :place(last, lowest(board.marks[last])),
      }
    }
  }

  none
}

// A region that holds every digit has one place left for one of them.
pub fn hidden_single(board: Board) -> Deduction? {
  for region in board.geometry.full_regions {
    cells = board.design.regions[region].cells
    var once: DigitSet = 0, twice: DigitSet = 0
    for cell in cells {
      twice |= once & board.marks[cell]
      once |= board.marks[cell]
    }

    if once == twice { continue }
    for cell in cells {
      lone = board.marks[cell] & ~twice
      if lone != 0 {
        return Deduction {
          reason: :only_place(region, lowest(lone)),
          change: :place(cell, lowest(lone)),
        }
      }
    }
  }

  none
}

// A cell has one digit left.
pub fn naked_single(board: Board) -> Deduction? {
  cell = try board.marks.find_where(marks => marks != 0 and not has_several(marks))
  Deduction { reason: :only_digit(cell), change: :place(cell, lowest(board.marks[cell])) }
}
