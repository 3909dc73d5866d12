// What claims say of sums, and why the deductions about them keep every solution.
import /src/board { Board }
import /src/combinations { is_combination }
import /src/design { Cell, Sum, held, is_group }
import /src/digits { Digit, DigitSet, adding_a_digit, digit_total, is_set, only, total_of_all }
import ./sound { allows }

pub spec data Equation { cells: List<Cell>, total: Int }

pub spec fn equation(sum: Sum) -> Equation { Equation { cells: sum.cells, total: sum.total } }

// The equation is about different cells of the grid, and holds in every solution.
pub spec fn is_valid(board: Board, sum: Equation) -> Bool {
  is_group(sum.cells, board.placed.size) and every filled: List<Digit> {
    if allows(board, filled) { sum.cells.sum(cell => held(filled, cell)) == sum.total }
  }
}

// An equation's empty cells, and what they still have to add up to.
pub spec fn rest_of(board: Board, sum: Equation) -> Equation {
  Equation {
    cells: sum.cells.filter(cell => board.is_empty(cell)),
    total: sum.total - sum.cells.sum(cell => written(board, cell)),
  }
}

pub spec fn written(board: Board, cell: Cell) -> Int {
  if cell < board.placed.size and board.placed[cell] is some(digit) { Int(digit) } else { 0 }
}

pub proof fn rules_hold(board: Board) {
  claim every sum in board.design.sums { is_valid(board, equation(sum)) }
  claim every rise in board.design.rises {
    every filled: List<Digit> {
      if allows(board, filled) { held(filled, rise.low) < held(filled, rise.high) }
    }
  }
}

pub proof fn rest_is_valid(board: Board, sum: Equation) {
  require is_valid(board, sum)
  claim is_valid(board, rest_of(board, sum))

  prove every filled: List<Digit> {
    if allows(board, filled) {
      rest_of(board, sum).cells.sum(cell => held(filled, cell)) == rest_of(board, sum).total
    }
  } by {
    split_sum(board, filled, sum.cells)
  }
}

proof fn split_sum(board: Board, filled: [Digit], cells: [Cell]) {
  require allows(board, filled), every cell in cells { cell < board.placed.size }
  claim cells.sum(cell => held(filled, cell))
    == cells.filter(cell => board.is_empty(cell)).sum(cell => held(filled, cell))
      + cells.sum(cell => written(board, cell))

  if cells.size > 0 { split_sum(board, filled, cells[..cells.size - 1]) }
}

// The least and the most that a cell can hold.
pub spec fn least_in(board: Board, cell: Cell) -> Int { board.options(cell).trailing_zeros() + 1 }

pub spec fn most_in(board: Board, cell: Cell) -> Int { board.options(cell).bit_width() }

pub proof fn cell_is_in_range(board: Board, cell: Cell) {
  require cell < board.placed.size
  claim every filled: List<Digit> {
    if allows(board, filled) {
      least_in(board, cell) <= held(filled, cell) <= most_in(board, cell)
    }
  } by {
    bits_are_in_range(board.options(cell))
  }
}

proof fn bits_are_in_range(mask: u16) {
  claim every at in 0..16 {
    if is_set(mask, at) { mask.trailing_zeros() <= at < mask.bit_width() }
  } by bits

  claim mask == 0 or is_set(mask, mask.bit_width() - 1) by bits
  claim mask.count_ones() <= mask.bit_width() by bits
}

// With this digit in the cell, the least and the most of the others leave room for the total.
pub spec fn is_in_range(board: Board, sum: Sum, cell: Cell, digit: Int) -> Bool {
  others_least = sum.cells.sum(each => least_in(board, each)) - least_in(board, cell)
  others_most = sum.cells.sum(each => most_in(board, each)) - most_in(board, cell)
  others_least + digit <= sum.total <= others_most + digit
}

pub proof fn solutions_are_in_range(board: Board, sum: Sum, at: Int) {
  require is_valid(board, equation(sum)), 0 <= at < sum.cells.size
  claim every filled: List<Digit> {
    if allows(board, filled) {
      is_in_range(board, sum, sum.cells[at], held(filled, sum.cells[at]))
    }
  } by {
    others = sum.cells.without(at)
    prove every cell in others {
      least_in(board, cell) <= held(filled, cell) <= most_in(board, cell)
    } by {
      cell_is_in_range(board, cell)
    }

    sum_without(sum.cells, at, cell => held(filled, cell))
    sum_without(sum.cells, at, cell => least_in(board, cell))
    sum_without(sum.cells, at, cell => most_in(board, cell))

    // The other cells come to no less than their least, and no more than their most.
    sum_le(others, cell => least_in(board, cell), cell => held(filled, cell))
    sum_le(others, cell => held(filled, cell), cell => most_in(board, cell))
  }
}

pub spec fn all_see_each_other(board: Board, cells: [Cell]) -> Bool {
  every a in cells {
    every b in cells { a == b or board.sees(a, b) }
  }
}

// The set makes the total, each of its digits is among the cells' marks, and each cell has one of
// them.
pub spec fn is_usable(board: Board, rest: Equation, set: DigitSet) -> Bool {
  is_combination(set, rest.cells.size, rest.total, board.design.top_digit)
    and suits(board, rest.cells, set)
}

pub spec fn suits(board: Board, cells: [Cell], set: DigitSet) -> Bool {
  (every at in 0..16 {
    if is_set(set, at) {
      any cell in cells { board.marked(cell, at + 1) }
    }
  }) and every cell in cells { (board.marks.get(cell) else 0) & set != 0 }
}

pub spec fn digits_in(filled: [Digit], cells: [Cell]) -> DigitSet {
  claim every at: Int {
    is_set(result, at) == (at >= 0 and any cell in cells { held(filled, cell) == at + 1 })
  }

  last = cells.last() else return 0
  earlier = digits_in(filled, cells[..cells.size - 1])
  if last < filled.size { earlier | only(filled[last]) } else { earlier }
}

proof fn different_digits(filled: [Digit], cells: [Cell]) {
  require every cell in cells { cell < filled.size }
  require cells.all_distinct(cell => held(filled, cell))
  claim digits_in(filled, cells).count_ones() == cells.size
  claim digit_total(digits_in(filled, cells)) == cells.sum(cell => held(filled, cell))

  if cells.last() is some(last) {
    different_digits(filled, cells[..cells.size - 1])
    prove not is_set(digits_in(filled, cells[..cells.size - 1]), filled[last] - 1)
    adding_a_digit(digits_in(filled, cells[..cells.size - 1]), filled[last])
  }
}

proof fn peers_hold_a_combination(board: Board, filled: [Digit], cells: [Cell]) {
  require allows(board, filled),
    is_group(cells, board.placed.size),
    all_see_each_other(board, cells)
  claim is_combination(
    digits_in(filled, cells),
    cells.size,
    cells.sum(cell => held(filled, cell)),
    board.design.top_digit,
  )
  claim cells.size <= board.design.top_digit

  different_digits(filled, cells)
  bits_are_in_range(digits_in(filled, cells))
}

pub proof fn solutions_are_usable(board: Board, rest: Equation, filled: List<Digit>) {
  require is_valid(board, rest), all_see_each_other(board, rest.cells), allows(board, filled)
  require every cell in rest.cells { board.is_empty(cell) }

  spec set = digits_in(filled, rest.cells)
  claim is_usable(board, rest, set) and rest.cells.size <= board.design.top_digit
  claim every cell in rest.cells { is_set(set, held(filled, cell) - 1) }

  peers_hold_a_combination(board, filled, rest.cells)
  prove every cell in rest.cells { board.marks[cell] & set != 0 } by {
    prove is_set(board.marks[cell] & set, held(filled, cell) - 1)
  }
}

// The first `count` cells can hold these digits together.
pub spec fn can_hold(board: Board, cells: [Cell], way: [Digit], count: Int) -> Bool {
  0 <= count <= min(cells.size, way.size) and every i in 0..count {
    board.marked(cells[i], way[i]) and every j in 0..i {
      if board.sees(cells[j], cells[i]) { way[i] != way[j] }
    }
  }
}

pub spec fn is_way(board: Board, rest: Equation, way: [Digit]) -> Bool {
  can_hold(board, rest.cells, way, rest.cells.size) and way[..rest.cells.size].sum() == rest.total
}

// Some way of filling the cells has this digit in the cell at this position.
pub spec fn is_arranged(board: Board, rest: Equation, at: Int, digit: Int) -> Bool {
  any way: List<Digit> {
    is_way(board, rest, way) and 0 <= at < way.size and way[at] == digit
  }
}

pub proof fn solutions_are_arranged(board: Board, rest: Equation, at: Int) {
  require is_valid(board, rest), 0 <= at < rest.cells.size <= 3
  require every cell in rest.cells { board.is_empty(cell) }
  claim every filled: List<Digit> {
    if allows(board, filled) { is_arranged(board, rest, at, held(filled, rest.cells[at])) }
  } by {
    way: List<Digit> = rest.cells.map(cell => filled.get(cell) else 1)
    prove every i in 0..way.size { way[i] == held(filled, rest.cells[i]) }

    prove is_way(board, rest, way)
  }
}

// A full region's empty cells, and what they have to add up to.
pub spec fn open_part(board: Board, region: Int) -> Equation {
  top = board.design.top_digit
  rest_of(board, Equation { cells: board.cells(region), total: top * (top + 1) / 2 })
}

// The rest of the design's sum at this position.
pub spec fn rest_at(board: Board, at: Int) -> Equation {
  sum = board.design.sums.get(at) else return Equation { cells: [], total: 0 }
  rest_of(board, equation(sum))
}

pub spec fn lies_within(part: Equation, whole: Equation) -> Bool {
  part.cells.size > 0 and every cell in part.cells { whole.cells.has(cell) }
}

pub spec fn less(left: Equation, part: Equation) -> Equation {
  claim if lies_within(part, left) { result.cells.size < left.cells.size }

  if not lies_within(part, left) { return left }
  Equation {
    cells: left.cells.filter(cell => not part.cells.has(cell)),
    total: left.total - part.total,
  }
}

pub proof fn either_goes_first(left: Equation, a: Equation, b: Equation) {
  require lies_within(a, left), lies_within(b, less(left, a))
  claim lies_within(b, left) and lies_within(a, less(left, b))
  claim less(less(left, a), b) == less(less(left, b), a)

  filters_commute(left.cells, a.cells, b.cells)
}

proof fn filters_commute(cells: [Cell], a: [Cell], b: [Cell]) {
  claim cells.filter(cell => not a.has(cell)).filter(cell => not b.has(cell))
    == cells.filter(cell => not b.has(cell)).filter(cell => not a.has(cell))
}

pub proof fn open_part_is_valid(board: Board, region: Int) {
  require board.design.is_full(region)
  claim is_valid(board, open_part(board, region))

  top = board.design.top_digit
  region_is_valid(board, region)
  rest_is_valid(board, Equation { cells: board.cells(region), total: top * (top + 1) / 2 })
}

pub proof fn less_a_sum_is_valid(board: Board, left: Equation, at: Int) {
  require is_valid(board, left), 0 <= at < board.design.sums.size
  claim is_valid(board, less(left, rest_at(board, at)))

  rest_is_valid(board, equation(board.design.sums[at]))
  less_is_valid(board, left, rest_at(board, at))
}

proof fn region_is_valid(board: Board, region: Int) {
  require board.design.is_full(region)

  spec (cells, top) = (board.cells(region), board.design.top_digit)
  claim is_valid(board, Equation { cells, total: top * (top + 1) / 2 })

  prove every filled: List<Digit> {
    if allows(board, filled) { cells.sum(cell => held(filled, cell)) == top * (top + 1) / 2 }
  } by {
    peers_hold_a_combination(board, filled, cells)
    total_of_all(digits_in(filled, cells), top)
  }
}

proof fn less_is_valid(board: Board, left: Equation, part: Equation) {
  require is_valid(board, left), is_valid(board, part)
  claim is_valid(board, less(left, part))

  if every cell in part.cells { left.cells.has(cell) } {
    prove every filled: List<Digit> {
      if allows(board, filled) {
        less(left, part).cells.sum(cell => held(filled, cell)) == less(left, part).total
      }
    } by {
      sum_less_part(filled, left.cells, part.cells)
    }
  }
}

proof fn sum_less_part(filled: [Digit], cells: [Cell], part: [Cell]) {
  require cells.all_distinct(cell => cell), part.all_distinct(cell => cell)
  require every cell in part { cells.has(cell) }
  claim cells.filter(cell => not part.has(cell)).sum(cell => held(filled, cell))
    == cells.sum(cell => held(filled, cell)) - part.sum(cell => held(filled, cell))

  filter_sum(cells, cell => not part.has(cell), cell => held(filled, cell))
  if part.last() is some(last) {
    earlier = part[..part.size - 1]
    sum_less_part(filled, cells, earlier)
    filter_sum(cells, cell => not earlier.has(cell), cell => held(filled, cell))
    prove not earlier.has(last)
      and every cell: Cell { part.has(cell) == (earlier.has(cell) or cell == last) }
    sum_differs_at(
      cells,
      cells.find(last) else 0,
      cell => if not part.has(cell) { held(filled, cell) } else { 0 },
      cell => if not earlier.has(cell) { held(filled, cell) } else { 0 },
    )
  }
}
