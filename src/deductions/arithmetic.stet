// The deductions about rises and sums.
import /src/board { Board }
import /src/design { Cell, Sum }
import /src/digits { DigitSet, at_most, between, highest, lowest, only }
import /src/step { Deduction, Reason, Removal }

// A person can try out every way to fill this many cells. More than that would be guessing.
const max_arranged = 3

// A cell is below the most that its higher neighbor can be, and above the least of its lower one.
pub fn rise(board: Board) -> Deduction? {
  for pair in board.design.rises {
    most = highest(board.possible(pair.high))
    too_high = board.removals([pair.low], ~at_most(most - 1))
    if not too_high.is_empty() {
      return Deduction { reason: :below(pair, most), change: :remove(too_high) }
    }

    least = lowest(board.possible(pair.low))
    too_low = board.removals([pair.high], at_most(least))
    if not too_low.is_empty() {
      return Deduction { reason: :above(pair, least), change: :remove(too_low) }
    }
  }

  none
}

// A sum has one empty cell left.
pub fn sum_remainder(board: Board) -> Deduction? {
  for sum in board.design.sums {
    if sum.cells.count(cell => board.is_open(cell)) != 1 { continue }
    rest = unfilled(board, sum)
    return Deduction { reason: :remainder(sum, rest), change: :place(rest.cells[0], rest.total) }
  }

  none
}

// A digit is too large or too small for a sum, whatever its other cells hold.
pub fn sum_range(board: Board) -> Deduction? {
  for sum in board.design.sums {
    var least = 0, most = 0
    for cell in sum.cells {
      least += lowest(board.possible(cell))
      most += highest(board.possible(cell))
    }

    for cell in sum.cells {
      marks = board.marks[cell]
      if marks == 0 { continue }
      (others_least, others_most) = (least - lowest(marks), most - highest(marks))
      unusable = marks & ~between(sum.total - others_most, sum.total - others_least)
      if unusable != 0 {
        reason = Reason.range(sum, cell, others_least, others_most)
        return Deduction { reason, change: :remove(board.removals([cell], unusable)) }
      }
    }
  }

  none
}

// A sum's empty cells all differ, and a digit is in none of the sets that could make up the total.
pub fn sum_combinations(board: Board) -> Deduction? {
  var rest = Sum { cells: [], total: 0 }
  for sum in board.design.sums {
    find_unfilled(board, sum, edit rest)
    marks = board.marks_in(rest.cells)
    all_sets = board.geometry.combinations(rest.cells.size, rest.total)
    var usable: DigitSet = 0
    for set in all_sets {
      usable |= set & (0 -% u16(fits(board, rest.cells, marks, set)))
    }

    if marks & ~usable == 0 or not board.geometry.all_see_each_other(rest.cells) { continue }

    sets = all_sets.filter(set => fits(board, rest.cells, marks, set))
    removals = board.removals(rest.cells, ~usable)
    return Deduction { reason: :combinations(sum, rest, sets), change: :remove(removals) }
  }

  none
}

// Each of the set's digits is among the cells' marks, and each cell has one of them.
inline fn fits(board: Board, cells: [Cell], marks: DigitSet, set: DigitSet) -> Bool {
  var is_fit = set & ~marks == 0
  for cell in cells { is_fit &= board.marks[cell] & set != 0 }
  is_fit
}

// A sum has few enough empty cells to try every way of filling them, and none has this digit there.
pub fn sum_arrangements(board: Board) -> Deduction? {
  var rest = Sum { cells: [], total: 0 }
  for sum in board.design.sums {
    find_unfilled(board, sum, edit rest)
    removals = unarrangeable(board, rest)
    if not removals.is_empty() {
      return Deduction { reason: :arrangements(sum, rest), change: :remove(removals) }
    }
  }

  none
}

// A region that holds every digit has a known total. Taking away the sums inside it leaves a new
// sum for its other cells.
pub fn region_total(board: Board) -> Deduction? {
  rests =
    board.design.sums.map(sum => unfilled(board, sum)).filter(rest => not rest.cells.is_empty())
  if rests.is_empty() { return none }

  top = board.design.top_digit
  var is_left = List.filled(board.marks.size, false), parts = List<Size>()
  for region in board.geometry.full_regions {
    cells = board.design.regions[region].cells
    var open_total = top * (top + 1) / 2
    for cell in cells {
      is_left[cell] = board.is_open(cell)
      open_total -= board.placed[cell] else 0
    }

    parts.clear()
    for at, rest in rests {
      if not rest.cells.all(cell => is_left[cell]) { continue }
      for cell in rest.cells { is_left[cell] = false }
      parts.push(at)
    }

    leftover = Sum {
      cells: cells.filter(cell => is_left[cell]),
      total: open_total - parts.sum(at => rests[at].total),
    }

    for cell in cells { is_left[cell] = false }
    if parts.is_empty() { continue }
    removals = unarrangeable(board, leftover)
    if not removals.is_empty() {
      return Deduction {
        reason: :leftover(region, open_total, parts.map(at => copy rests[at]), leftover),
        change: :remove(removals),
      }
    }
  }

  none
}

// Returns the marks that no way of filling these empty cells would use.
fn unarrangeable(board: Board, rest: Sum) -> List<Removal> {
  if not (1 <= rest.cells.size <= max_arranged) { return [] }
  var chosen = [u16(0); max_arranged], used = [u16(0); max_arranged]
  arrange(board, rest.cells, 0, rest.total, edit chosen, edit used)

  var removals = List<Removal>()
  for at, cell in rest.cells {
    unused = board.marks[cell] & ~used[at]
    if unused != 0 { removals.push(Removal { cell, digits: unused }) }
  }

  removals
}

// Fills the cells from `at` on in every way that makes the total, and adds each way to `used`.
fn arrange(
  board: Board,
  cells: [Cell],
  at: Size,
  total: Int,
  edit chosen: [DigitSet],
  edit used: [DigitSet],
) {
  if at == cells.size {
    for i in 0..at { used[i] |= chosen[i] }
    return
  }

  var choices = board.marks[cells[at]]
  if at == cells.size - 1 { choices &= between(total, total) }
  for earlier in 0..at {
    if board.geometry.sees(cells[earlier], cells[at]) { choices &= ~chosen[earlier] }
  }

  while choices != 0 {
    digit = lowest(choices)
    choices &= choices - 1
    chosen[at] = only(digit)
    arrange(board, cells, at + 1, total - digit, edit chosen, edit used)
  }
}

// Returns a sum's empty cells, and what they still have to add up to.
fn unfilled(board: Board, sum: Sum) -> Sum {
  var rest = Sum { cells: [], total: 0 }
  find_unfilled(board, sum, edit rest)
  rest
}

inline fn find_unfilled(board: Board, sum: Sum, edit rest: Sum) {
  rest.cells.clear()
  rest.total = sum.total
  for cell in sum.cells {
    if board.placed[cell] is some(digit) { rest.total -= digit } else { rest.cells.push(cell) }
  }
}
