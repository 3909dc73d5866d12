// The deductions about rises and sums.
import /src/board { Board }
import /src/design { Cell, Sum, held }
import /src/digits {
  Digit, DigitSet, at_most, between, highest, is_set, is_within, lowest, lowest_bit, only,
  without_lowest,
}
import /src/step { Deduction, Reason, Removal }
import ./equations {
  Equation, all_see_each_other, can_hold, cell_is_in_range, equation, is_arranged, is_in_range,
  is_usable, is_valid, is_way, least_in, less_a_sum_is_valid, open_part_is_valid, either_goes_first,
  less, lies_within, open_part, rest_at, most_in, rest_is_valid, rest_of, rules_hold,
  solutions_are_arranged, solutions_are_in_range, solutions_are_usable, suits,
}
import ./sound { allows, are_sound, is_ruled_out, is_sound }

// A person can try out every way to fill this many cells. More than that would be guessing.
const max_arranged = 3

pub spec fn has_rise(board: Board) -> Bool {
  any pair in board.design.rises {
    any digit: Digit {
      (board.marked(pair.low, digit) and digit >= most_in(board, pair.high))
        or (board.marked(pair.high, digit) and digit <= least_in(board, pair.low))
    }
  }
}

pub spec fn has_remainder(board: Board) -> Bool {
  any sum in board.design.sums { rest_of(board, equation(sum)).cells.size == 1 }
}

pub spec fn has_range(board: Board) -> Bool {
  any sum in board.design.sums {
    any cell in sum.cells { is_out_of_range(board, sum, cell) }
  }
}

spec fn is_out_of_range(board: Board, sum: Sum, cell: Cell) -> Bool {
  any digit: Digit {
    board.marked(cell, digit) and not is_in_range(board, sum, cell, digit)
  }
}

pub spec fn has_combinations(board: Board) -> Bool {
  any sum in board.design.sums { has_unusable_mark(board, rest_of(board, equation(sum))) }
}

spec fn has_unusable_mark(board: Board, rest: Equation) -> Bool {
  all_see_each_other(board, rest.cells) and any at in 0..16 {
    (any cell in rest.cells { board.marked(cell, at + 1) })
      and not any set: DigitSet { is_usable(board, rest, set) and is_set(set, at) }
  }
}

pub spec fn has_arrangements(board: Board) -> Bool {
  any sum in board.design.sums { has_unarranged_mark(board, rest_of(board, equation(sum))) }
}

pub spec fn has_region_total(board: Board) -> Bool {
  any region in 0..board.design.regions.size {
    board.design.is_full(region) and has_telling_total(board, open_part(board, region))
  }
}

// Taking one or more sums away from what's left, in any order, leaves a few cells with a mark that
// can't be used.
spec fn has_telling_total(board: Board, left: Equation) -> Bool {
  decreases left.cells.size

  any at in 0..board.design.sums.size {
    part = rest_at(board, at)
    lies_within(part, left)
      and (has_unarranged_mark(board, less(left, part))
        or has_telling_total(board, less(left, part)))
  }
}

spec fn has_unarranged_mark(board: Board, rest: Equation) -> Bool {
  rest.cells.size <= 3 and any at in 0..rest.cells.size { is_unarranged(board, rest, at) }
}

spec fn is_unarranged(board: Board, rest: Equation, at: Int) -> Bool {
  0 <= at < rest.cells.size and any digit: Digit {
    board.marked(rest.cells[at], digit) and not is_arranged(board, rest, at, digit)
  }
}

// A cell is below the most that its higher neighbor can be, and above the least of its lower one.
pub fn rise(board: Board) -> Deduction? {
  claim (result is not none) == has_rise(board)
  claim if result is some(found) { is_sound(board, found.change) }

  proof rules_hold(board)
  for pair in board.design.rises {
    most = highest(board.possible(pair.high))
    too_high = board.removals([pair.low], ~at_most(most - 1))
    if not too_high.is_empty() {
      return Deduction { reason: :below(pair, most), change: :remove(too_high) }
    }

    least = lowest(board.possible(pair.low))
    too_low = board.removals([pair.high], at_most(least))
    if not too_low.is_empty() {
      proof cell_is_in_range(board, pair.low)
      return Deduction { reason: :above(pair, least), change: :remove(too_low) }
    }
  }

  none
}

// A sum has one empty cell left.
pub fn sum_remainder(board: Board) -> Deduction? {
  claim (result is not none) == has_remainder(board)
  claim if result is some(found) { is_sound(board, found.change) }

  proof rules_hold(board)
  for sum in board.design.sums {
    if open_count(board, sum.cells) != 1 { continue }
    rest = unfilled(board, sum)
    proof rest_is_valid(board, equation(sum))
    prove rest.cells.size == 1
    return Deduction { reason: :remainder(sum, rest), change: :place(rest.cells[0], rest.total) }
  }

  none
}

inline fn open_count(board: Board, cells: [Cell]) -> Size {
  claim result == cells.filter(cell => board.is_empty(cell)).size

  var count = 0
  for cell in cells { count += Int(board.is_open(cell)) }

  count
}

// A digit is too large or too small for a sum, whatever its other cells hold.
pub fn sum_range(board: Board) -> Deduction? {
  claim (result is not none) == has_range(board)
  claim if result is some(found) { is_sound(board, found.change) }

  proof rules_hold(board)
  for index, sum in board.design.sums {
    invariant every earlier in board.design.sums[..index] {
      every cell in earlier.cells { not is_out_of_range(board, earlier, cell) }
    }

    var least = 0, most = 0
    for done, cell in sum.cells {
      invariant least == sum.cells[..done].sum(each => least_in(board, each))
      invariant most == sum.cells[..done].sum(each => most_in(board, each))

      least += lowest(board.possible(cell))
      most += highest(board.possible(cell))
    }

    for at, cell in sum.cells {
      invariant every earlier in sum.cells[..at] { not is_out_of_range(board, sum, earlier) }

      marks = board.marks[cell]
      if marks == 0 { continue }
      (others_least, others_most) = (least - lowest(marks), most - highest(marks))
      unusable = marks & ~between(sum.total - others_most, sum.total - others_least)
      prove marks == board.options(cell)
      prove every bit in 0..16 {
        is_set(unusable, bit)
          == (board.marked(cell, bit + 1) and not is_in_range(board, sum, cell, bit + 1))
      }

      if unusable != 0 {
        proof solutions_are_in_range(board, sum, at)
        proof lowest_bit(unusable)
        prove is_out_of_range(board, sum, cell)
        reason = Reason.range(sum, cell, others_least, others_most)
        return Deduction { reason, change: :remove(board.removals([cell], unusable)) }
      }
    }
  }

  none
}

// A sum's empty cells all differ, and a digit is in none of the sets that could make up the total.
pub fn sum_combinations(board: Board) -> Deduction? {
  claim (result is not none) == has_combinations(board)
  claim if result is some(found) { is_sound(board, found.change) }

  proof rules_hold(board)
  var rest = Sum { cells: [], total: 0 }
  for sum in board.design.sums {
    find_unfilled(board, sum, edit rest)
    proof rest_is_valid(board, equation(sum))
    marks = board.marks_in(rest.cells)
    usable = usable_digits(board, rest, marks)
    proof is_within(marks, usable)
    prove every set: DigitSet { set.count_ones() <= set.bit_width() } by bits
    prove has_unusable_mark(board, equation(rest))
      == (marks & ~usable != 0 and all_see_each_other(board, rest.cells))
    if marks & ~usable == 0 or not are_all_peers(board, rest.cells) { continue }

    sets = board.combinations(rest.cells.size, rest.total)
      .filter(set => fits(board, rest.cells, marks, set))
    removals = board.removals(rest.cells, ~usable)
    prove every filled: List<Digit> {
      if allows(board, filled) {
        every cell in rest.cells { is_set(usable, held(filled, cell) - 1) }
      }
    } by {
      solutions_are_usable(board, equation(rest), filled)
    }

    return Deduction { reason: :combinations(sum, rest, sets), change: :remove(removals) }
  }

  none
}

fn are_all_peers(board: Board, cells: [Cell]) -> Bool {
  proved require every cell in cells { cell < board.marks.size }
  claim result == all_see_each_other(board, cells)

  cells.all(a => cells.all(b => a == b or board.are_peers(a, b)))
}

spec fn are_marks_in(board: Board, cells: [Cell], marks: DigitSet) -> Bool {
  every at in 0..16 {
    is_set(marks, at) == any cell in cells { board.marked(cell, at + 1) }
  }
}

inline fn usable_digits(board: Board, rest: Sum, marks: DigitSet) -> DigitSet {
  proved require are_marks_in(board, rest.cells, marks)
  proved require any sum in board.design.sums { rest.cells.size <= sum.cells.size }
  claim every at in 0..16 {
    is_set(result, at)
      == (rest.cells.size <= board.design.top_digit
        and any set: DigitSet { is_usable(board, equation(rest), set) and is_set(set, at) })
  }

  sets = board.combinations(rest.cells.size, rest.total)
  var usable: DigitSet = 0
  for done, set in sets {
    invariant every at in 0..16 {
      is_set(usable, at)
        == any each in sets[..done] { suits(board, rest.cells, each) and is_set(each, at) }
    }

    is_fit = fits(board, rest.cells, marks, set)
    added = set & (0 -% u16(is_fit))
    prove added == if is_fit { set } else { 0 }
    usable |= added
  }

  prove every set in sets { sets.has(set) }
  usable
}

// Each of the set's digits is among the cells' marks, and each cell has one of them.
inline fn fits(board: Board, cells: [Cell], marks: DigitSet, set: DigitSet) -> Bool {
  claim if are_marks_in(board, cells, marks) { result == suits(board, cells, set) }

  proof is_within(set, marks)
  var is_fit = set & ~marks == 0
  for done, cell in cells {
    invariant is_fit
      == (set & ~marks == 0
        and every each in cells[..done] { (board.marks.get(each) else 0) & set != 0 })

    is_fit &= board.marks[cell] & set != 0
  }

  is_fit
}

// A sum has few enough empty cells to try every way of filling them, and none has this digit there.
pub fn sum_arrangements(board: Board) -> Deduction? {
  claim (result is not none) == has_arrangements(board)
  claim if result is some(found) { is_sound(board, found.change) }

  var rest = Sum { cells: [], total: 0 }
  for sum in board.design.sums {
    find_unfilled(board, sum, edit rest)
    removals = unarrangeable(board, rest)
    if not removals.is_empty() {
      proof rest_is_valid(board, equation(sum))
      return Deduction { reason: :arrangements(sum, rest), change: :remove(removals) }
    }
  }

  none
}

// A region that holds every digit has a known total. Taking away sums inside it leaves a new sum
// for its other cells.
pub fn region_total(board: Board) -> Deduction? {
  claim (result is not none) == has_region_total(board)
  claim if result is some(found) { is_sound(board, found.change) }

  if board.design.sums.is_empty() { return none }
  rests = board.design.sums.map(sum => unfilled(board, sum))
  top = board.design.top_digit
  var open = Sum { cells: [], total: 0 }
  for done, region in board.geometry.full_regions {
    invariant every earlier in board.geometry.full_regions[..done] {
      not has_telling_total(board, open_part(board, earlier))
    }

    find_rest(board, board.design.regions[region].cells, top * (top + 1) / 2, edit open)
    proof open_part_is_valid(board, region)
    proof any_order_will_do(board, equation(open))
    if take_away_sums(board, open, rests, 0) is some(Leftover { parts, rest, removals }) {
      reason = Reason.leftover(region, open.total, parts, rest)
      return Deduction { reason, change: :remove(removals) }
    }
  }

  none
}

// The parts that were taken away, what they leave, and the marks that it rules out.
data Leftover { parts: List<Sum>, rest: Sum, removals: List<Removal> }

// Tries each choice among the rests from `first` on, and takes away as many as it can at first.
fn take_away_sums(board: Board, left: Sum, rests: [Sum], first: Size) -> Leftover? {
  spec is_rest = is_valid(board, equation(left))
    and every cell in left.cells { board.is_empty(cell) }
  proved require first <= rests.size, rests.size == board.design.sums.size
  proved require every at, rest in rests { equation(rest) == rest_at(board, at) }

  claim (result is not none) == tells_in_order(board, equation(left), first)
  claim if is_rest and result is some(found) { is_sound(board, :remove(found.removals)) }

  for at in first..rests.size {
    invariant tells_in_order(board, equation(left), first)
      == tells_in_order(board, equation(left), at)

    part = rests[at]
    if part.cells.is_empty() or not part.cells.all(cell => left.cells.has(cell)) { continue }
    rest = Sum {
      cells: left.cells.filter(cell => not part.cells.has(cell)),
      total: left.total - part.total,
    }

    prove equation(rest) == less(equation(left), rest_at(board, at))
    proof if is_rest { less_a_sum_is_valid(board, equation(left), at) }
    if take_away_sums(board, rest, rests, at + 1) is some(found) {
      return Leftover { ..found, parts: [part] + found.parts }
    }

    removals = unarrangeable(board, rest)
    if not removals.is_empty() { return Leftover { parts: [part], rest, removals } }
  }

  none
}

// As `has_telling_total`, but with the sums from `first` on, in the design's order.
spec fn tells_in_order(board: Board, left: Equation, first: Int) -> Bool {
  decreases board.design.sums.size - first

  0 <= first < board.design.sums.size
    and (tells_in_order(board, left, first + 1) or {
      rest = less(left, rest_at(board, first))
      lies_within(rest_at(board, first), left)
        and (has_unarranged_mark(board, rest) or tells_in_order(board, rest, first + 1))
    })
}

proof fn any_order_will_do(board: Board, left: Equation) {
  claim has_telling_total(board, left) == tells_in_order(board, left, 0)
  decreases left.cells.size

  order_is_one_way(board, left, 0)
  prove every at in 0..board.design.sums.size {
    rest = less(left, rest_at(board, at))
    if lies_within(rest_at(board, at), left)
        and (has_unarranged_mark(board, rest) or has_telling_total(board, rest)) {
      tells_in_order(board, left, 0)
    }
  } by {
    if lies_within(rest_at(board, at), left) {
      any_order_will_do(board, less(left, rest_at(board, at)))
      takes_its_turn(board, left, at, 0)
    }
  }
}

proof fn order_is_one_way(board: Board, left: Equation, first: Int) {
  claim if tells_in_order(board, left, first) { has_telling_total(board, left) }
  decreases board.design.sums.size - first

  if 0 <= first < board.design.sums.size {
    order_is_one_way(board, left, first + 1)
    order_is_one_way(board, less(left, rest_at(board, first)), first + 1)
  }
}

// A sum that's taken away before the others could as well wait for its turn among them.
proof fn takes_its_turn(board: Board, left: Equation, at: Int, first: Int) {
  require 0 <= first <= at < board.design.sums.size, lies_within(rest_at(board, at), left)

  spec rest = less(left, rest_at(board, at))
  claim if has_unarranged_mark(board, rest) or tells_in_order(board, rest, first) {
    tells_in_order(board, left, first)
  }

  decreases at - first

  if first < at {
    takes_its_turn(board, left, at, first + 1)
    if lies_within(rest_at(board, first), rest) {
      either_goes_first(left, rest_at(board, at), rest_at(board, first))
      takes_its_turn(board, less(left, rest_at(board, first)), at, first + 1)
    }
  }
}

// Returns the marks that no way of filling these empty cells would use.
fn unarrangeable(board: Board, rest: Sum) -> List<Removal> {
  spec is_rest = is_valid(board, equation(rest))
    and every cell in rest.cells { board.is_empty(cell) }
  claim if is_rest { are_sound(board, result) }
  claim result.is_empty() == not has_unarranged_mark(board, equation(rest))

  if not (1 <= rest.cells.size <= max_arranged) { return [] }
  var chosen: [Digit; max_arranged] = [1; max_arranged], used = [u16(0); max_arranged]
  arrange(board, rest, 0, rest.total, edit chosen, edit used)

  var removals = List<Removal>()
  for at, cell in rest.cells {
    invariant if is_rest { are_sound(board, removals) }
    invariant removals.is_empty()
      == not any earlier in 0..at { is_unarranged(board, equation(rest), earlier) }

    unused = board.marks[cell] & ~used[at]

    proof if is_rest {
      solutions_are_arranged(board, equation(rest), at)
      prove every digit: Digit {
        if is_set(unused, digit - 1) { is_ruled_out(board, cell, digit) }
      }
    }

    proof lowest_bit(unused)
    prove every digit: Digit {
      is_set(unused, digit - 1)
        == (board.marked(cell, digit) and not is_arranged(board, equation(rest), at, digit))
    }

    if unused != 0 { removals.push(Removal { cell, digits: unused }) }
  }

  removals
}

// Fills the cells from `at` on in every way that makes the total, and adds each way to `used`.
fn arrange(
  board: Board,
  rest: Sum,
  at: Size,
  total: Int,
  edit chosen: [Digit],
  edit used: [DigitSet],
) {
  proved require at <= rest.cells.size <= min(chosen.size, used.size)
  proved require can_hold(board, rest.cells, chosen, at), chosen[..at].sum() + total == rest.total
  proved require at < rest.cells.size or total == 0
  claim chosen[..at] == (old chosen)[..at]
  claim gains_only_ways(board, rest, used, old used)
  claim every way: List<Digit> {
    if is_way(board, equation(rest), way) and way[..at] == (old chosen)[..at] {
      has_way(used, way, rest.cells.size)
    }
  }

  cells = rest.cells
  if at == cells.size {
    add_way(edit used, chosen, at)
    return
  }

  var choices = choices_for(board, cells, at, total, chosen)
  spec all_choices = choices
  while choices != 0 {
    invariant chosen[..at] == (old chosen)[..at]
    invariant every bit in 0..16 {
      if is_set(choices, bit) { is_set(all_choices, bit) }
    }

    invariant every way: List<Digit> {
      if is_way(board, equation(rest), way) and way[..at] == (old chosen)[..at] {
        is_set(choices, way[at] - 1) or has_way(used, way, cells.size)
      }
    }

    digit = lowest(choices)
    choices = without_lowest(choices)
    chosen[at] = digit

    arrange(board, rest, at + 1, total - digit, edit chosen, edit used)
  }
}

spec fn has_way(used: [DigitSet], way: [Digit], count: Int) -> Bool {
  count <= min(used.size, way.size) and every i in 0..count { is_set(used[i], way[i] - 1) }
}

spec fn gains_only_ways(board: Board, rest: Sum, used: [DigitSet], before: [DigitSet]) -> Bool {
  used.size == before.size and every i in 0..used.size {
    every bit in 0..16 {
      if is_set(before[i], bit) {
        is_set(used[i], bit)
      } else {
        not is_set(used[i], bit) or is_arranged(board, equation(rest), i, bit + 1)
      }
    }
  }
}

inline fn add_way(edit used: [DigitSet], way: [Digit], count: Size) {
  proved require count <= min(used.size, way.size)
  claim every i in 0..used.size {
    every bit in 0..16 {
      is_set(used[i], bit) == (is_set((old used)[i], bit) or (i < count and way[i] == bit + 1))
    }
  }

  for at in 0..count { used[at] |= only(way[at]) }
}

// Returns the digits that can go in the cell at this position, after those chosen before it.
inline fn choices_for(
  board: Board,
  cells: [Cell],
  at: Size,
  total: Int,
  chosen: [Digit],
) -> DigitSet {
  proved require at < cells.size, can_hold(board, cells, chosen, at)
  claim every bit in 0..16 {
    is_set(result, bit)
      == (board.marked(cells[at], bit + 1)
        and (at < cells.size - 1 or total == bit + 1)
        and every j in 0..at {
          if board.sees(cells[j], cells[at]) { chosen[j] != bit + 1 }
        })
  }

  var choices = board.marks[cells[at]]
  if at == cells.size - 1 { choices &= between(total, total) }
  for earlier in 0..at {
    invariant every bit in 0..16 {
      is_set(choices, bit)
        == (board.marked(cells[at], bit + 1)
          and (at < cells.size - 1 or total == bit + 1)
          and every j in 0..earlier {
            if board.sees(cells[j], cells[at]) { chosen[j] != bit + 1 }
          })
    }

    prove board.marked(cells[earlier], chosen[earlier])
    if board.are_peers(cells[earlier], cells[at]) { choices &= ~only(chosen[earlier]) }
  }

  choices
}

// Returns a sum's empty cells, and what they still have to add up to.
pub fn unfilled(board: Board, sum: Sum) -> Sum {
  claim equation(result) == rest_of(board, equation(sum))

  var rest = Sum { cells: [], total: 0 }
  find_unfilled(board, sum, edit rest)
  rest
}

inline fn find_unfilled(board: Board, sum: Sum, edit rest: Sum) {
  claim equation(rest) == rest_of(board, equation(sum))

  find_rest(board, sum.cells, sum.total, edit rest)
}

inline fn find_rest(board: Board, cells: [Cell], total: Int, edit rest: Sum) {
  claim equation(rest) == rest_of(board, Equation { cells, total })

  rest.cells.clear()
  rest.total = total
  for cell in cells {
    if board.placed[cell] is some(digit) { rest.total -= digit } else { rest.cells.push(cell) }
  }
}
