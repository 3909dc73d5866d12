// One step of a person's reasoning: what it changes on the board, and why.
import ./design { Cell, Rise, Sum }
import ./digits { Digit, DigitSet }

pub type Grade = easy | medium | hard | expert

// The named deductions, easiest first.
pub table Technique | grade: Grade | title: Str {
  last_cell         | :easy        | "Last cell"
  hidden_single     | :easy        | "Hidden single"
  naked_single      | :easy        | "Naked single"
  sum_remainder     | :easy        | "Rest of a sum"
  rise              | :easy        | "Rise"
  sum_range         | :medium      | "Range of a sum"
  sum_combinations  | :medium      | "Combinations"
  locked_digit      | :medium      | "Locked digit"
  naked_pair        | :medium      | "Naked pair"
  sum_arrangements  | :hard        | "Arrangements"
  hidden_pair       | :hard        | "Hidden pair"
  region_total      | :hard        | "Region total"
  naked_triple      | :hard        | "Naked triple"
  hidden_triple     | :hard        | "Hidden triple"
  x_wing            | :expert      | "X-wing"
  y_wing            | :expert      | "Y-wing"
  two_link_chain    | :expert      | "Two-link chain"
}

// A deduction that's tried later never has a lower grade.
claim every a: Technique {
  every b: Technique {
    if Int(a) <= Int(b) { Int(a.grade) <= Int(b.grade) }
  }
}

pub data Removal { cell: Cell, digits: DigitSet }

// Placing a digit also removes it from the cells that share a region with it.
pub type Change = place(cell: Cell, digit: Digit) | remove(List<Removal>)

// The only two places for a digit, in a region that has to hold it.
pub data Link { region: Size, from: Cell, to: Cell }

// What an explanation needs to know. A region is given by its position in the design, and
// a `rest` is the part of a sum that is still empty.
pub type Reason =
  | last_cell(region: Size)
  | only_place(region: Size, digit: Digit)
  | only_digit(cell: Cell)
  | remainder(Sum, rest: Sum)
  | below(Rise, most: Digit)
  | above(Rise, least: Digit)
  | range(Sum, cell: Cell, others_least: Int, others_most: Int)
  | combinations(Sum, rest: Sum, sets: List<DigitSet>)
  | arrangements(Sum, rest: Sum)
  | leftover(region: Size, open_total: Int, parts: List<Sum>, rest: Sum)
  | locked(region: Size, digit: Digit, places: List<Cell>)
  | naked_set(region: Size, cells: List<Cell>, digits: DigitSet)
  | hidden_set(region: Size, cells: List<Cell>, digits: DigitSet)
  | x_wing(digit: Digit, first: Link, second: Link)
  | y_wing(pivot: Cell, pivot_marks: DigitSet, first: Cell, second: Cell, digit: Digit)
  | chain(digit: Digit, first: Link, second: Link)

pub data Deduction { reason: Reason, change: Change }

pub data Step { technique: Technique, deduction: Deduction }
