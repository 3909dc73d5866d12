// The Y-wing. A pivot that's x or y sees one cell that's x or z, and one that's y or z. One of
// those two is z.
import cpu/simd512
import /src/board { Board, seen_cells_have_regions }
import /src/design { Cell, held }
import /src/digits { Digit, DigitSet, at_most, highest, is_set, lowest, only, past_last_digit }
import /src/step { Deduction }
import /src/vector {
  LaneSet, Vector, common, first_lane, has_lane, union, width, without_first_lane,
}
import ./sound { allows, is_among, is_sound, seen_digits_go }

pub spec fn has_y_wing(board: Board) -> Bool {
  any pivot: Cell { is_pivot(board, pivot) }
}

spec fn is_pivot(board: Board, pivot: Cell) -> Bool {
  any first: Cell {
    any second: Cell { is_y_wing(board, pivot, first, second) }
  }
}

spec fn is_y_wing(board: Board, pivot: Cell, first: Cell, second: Cell) -> Bool {
  marks = board.marks
  pivot < marks.size
    and first < marks.size
    and second < marks.size
    and board.sees(pivot, first)
    and board.sees(pivot, second)
    and are_wings(marks[pivot], marks[first], marks[second])
    and board.is_witnessed(first, second, (marks[first] & marks[second]).trailing_zeros() + 1)
}

spec fn are_wings(pivot: u16, first: u16, second: u16) -> Bool {
  first.count_ones() == 2
    and second.count_ones() == 2
    and (first & pivot).count_ones() == 1
    and first ^ second == pivot
}

pub simd fn y_wing(board: Board) -> Deduction? {
  claim (result is not none) == has_y_wing(board)
  claim if result is some(found) { is_sound(board, found.change) }

  simd512.enable()
  pairs = List.filled_by(board.geometry.layout.blocks, block => with_two_marks(board, block))
  for chunk in 0..board.marks.size.ceil_div(width) {
    var pivots = lanes_with_two(board.marks.chunk_up_to(chunk, width))
    prove every cell: Cell {
      if is_pivot(board, cell) { board.marks[cell].count_ones() == 2 }
    } by {
      pivot_has_pairs(board, cell)
    }

    while pivots != 0 {
      invariant every cell: Cell {
        if cell < (chunk + 1) * width and is_pivot(board, cell) {
          cell >= chunk * width and has_lane(pivots, cell - chunk * width)
        }
      }

      pivot = chunk * width + first_lane(pivots)
      pivots = without_first_lane(pivots)
      if has_wings(board, pivot, pairs) and y_wing_at(board, pivot) is some(deduction) {
        return deduction
      }
    }
  }

  none
}

inline fn lanes_with_two(masks: [DigitSet]) -> LaneSet {
  claim every k in 0..masks.size {
    if masks[k].count_ones() == 2 { has_lane(result, k) }
  }

  var lanes: LaneSet = 0
  for at, marks in masks {
    invariant every k in 0..at {
      if masks[k].count_ones() == 2 { has_lane(lanes, k) }
    }

    proof if at < 32 { set_bit_if32(lanes, at, marks.count_ones() == 2) }
    lanes |= u32(marks.count_ones() == 2) << at
  }

  lanes
}

// The vector has the positions, in each of the block's regions, of the cells that have two marks.
spec fn are_pairs(board: Board, block: Int, pairs: Vector) -> Bool {
  every k in 0..width {
    every at in 0..16 {
      is_set(pairs[k], at) == (marks_below(board, block * width + k, at, past_last_digit) == 2)
    }
  }
}

// How many marks below the limit the cell at this position of this region has.
spec fn marks_below(board: Board, region: Int, at: Int, limit: Int) -> Int {
  opaque

  claim result >= 0

  if not (0 <= at < board.cells(region).size) { return 0 }
  ((board.marks.get(board.cells(region)[at]) else 0)
    & at_most((limit - 1).clamp(0, 16))).count_ones()
}

inline fn with_two_marks(board: Board, block: Size) -> Vector {
  claim if block < board.geometry.layout.blocks { are_pairs(board, block, result) }

  var once = vector.all(0), twice = vector.all(0), often = vector.all(0)
  prove every region: Int {
    every at in 0..16 { counts_marks(board, region, at) }
  } by {
    marks_add_up(board, region, at)
  }

  for digit in 1..board.design.top_digit + 1 {
    invariant if block < board.geometry.layout.blocks {
      every k in 0..width {
        every at in 0..16 {
          count = marks_below(board, block * width + k, at, digit)
          is_set(once[k], at) == (count >= 1)
            and is_set(twice[k], at) == (count >= 2)
            and is_set(often[k], at) == (count >= 3)
        }
      }
    }

    places = board.positions_of(digit, block)
    often = union(often, common(twice, places))
    twice = union(twice, common(once, places))
    once = union(once, places)
  }

  vector.without(twice, often)
}

// Returns whether some third digit is paired with each of the pivot's two, in cells that it sees.
inline fn has_wings(board: Board, pivot: Cell, pairs: [Vector]) -> Bool {
  proved require has_pairs(board, pairs)
  claim if is_pivot(board, pivot) { result }

  marks = board.marks[pivot]
  with_low = paired_with(board, pivot, lowest(marks), pairs)
  with_high = paired_with(board, pivot, highest(marks), pairs)
  proof pivot_has_pairs(board, pivot)
  prove every z: Digit {
    if is_set(with_low, z - 1) and is_set(with_high, z - 1) and not is_set(marks, z - 1) {
      is_set(with_low & with_high & ~marks, z - 1)
    }
  }

  with_low & with_high & ~marks != 0
}

spec fn has_pairs(board: Board, pairs: [Vector]) -> Bool {
  pairs.size == board.geometry.layout.blocks
    and every block, each in pairs { are_pairs(board, block, each) }
}

// The pivot sees the cell, whose two marks include each of these.
spec fn is_pair(board: Board, pivot: Cell, cell: Cell, x: Int, z: Int) -> Bool {
  board.sees(pivot, cell)
    and board.marked(cell, x)
    and board.marked(cell, z)
    and board.marks[cell].count_ones() == 2
}

inline fn paired_with(board: Board, pivot: Cell, digit: Digit, pairs: [Vector]) -> DigitSet {
  proved require has_pairs(board, pairs), pivot < board.marks.size
  claim every cell: Cell {
    every z: Digit {
      if is_pair(board, pivot, cell, digit, z) { is_set(result, z - 1) }
    }
  }

  var found = vector.all(0)
  for block, each in pairs {
    invariant every b in 0..block {
      every k in 0..width { has_paired(board, pivot, digit, b * width + k, found[k]) }
    }

    spec before = found
    added = paired_in(board, pivot, digit, block, each)
    found = union(found, added)
    prove every k in 0..width {
      every at in 0..16 {
        is_set(found[k], at) == (is_set(before[k], at) or is_set(added[k], at))
      }
    }
  }

  all = vector.combined(found)
  prove every b in 0..pairs.size {
    every k in 0..width { has_paired(board, pivot, digit, b * width + k, all) }
  } by {
    prove has_paired(board, pivot, digit, b * width + k, found[k])
  }

  proof lanes_cover_regions(board, pivot, digit, pairs.size, all)
  proof seen_cells_have_regions(board, pivot)
  all
}

spec fn has_paired(board: Board, pivot: Cell, digit: Digit, region: Int, found: DigitSet) -> Bool {
  every cell in board.cells(region) {
    every z: Digit {
      if is_pair(board, pivot, cell, digit, z) { is_set(found, z - 1) }
    }
  }
}

inline fn paired_in(board: Board, pivot: Cell, digit: Digit, block: Size, pairs: Vector) -> Vector {
  proved require block < board.geometry.layout.blocks,
    are_pairs(board, block, pairs),
    pivot < board.marks.size
  claim every k in 0..width {
    has_paired(board, pivot, digit, block * width + k, result[k])
  }

  (seen, places) = (board.seen_from(pivot, block), board.positions_of(digit, block))
  near = vector.of(k => pairs[k] & seen[k] & places[k])
  prove every k in 0..width {
    every at in 0..16 {
      is_set(near[k], at)
        == (is_set(pairs[k], at) and is_set(seen[k], at) and is_set(places[k], at))
    }
  }

  found = digits_at(board, block, near)
  prove every k in 0..width {
    every at, cell in board.cells(block * width + k) {
      every z: Digit {
        if is_pair(board, pivot, cell, digit, z) { is_set(found[k], z - 1) }
      }
    }
  } by {
    prove at < 16
    prove marks_below(board, block * width + k, at, past_last_digit) == 2
    prove is_set(pairs[k], at) and is_set(seen[k], at) and is_set(places[k], at)
  }

  found
}

// Returns the digits that are marked at these positions of each of the block's regions.
inline fn digits_at(board: Board, block: Size, positions: Vector) -> Vector {
  proved require block < board.geometry.layout.blocks
  claim has_digits(board, block, positions, result, past_last_digit)

  var found = vector.all(0)
  for digit in 1..board.design.top_digit + 1 {
    invariant has_digits(board, block, positions, found, digit)

    (places, bit) = (common(board.positions_of(digit, block), positions), only(digit))
    found = vector.of(k => found[k] | (if places[k] != 0 { bit } else { 0 }))
  }

  found
}

spec fn has_digits(board: Board, block: Int, positions: Vector, found: Vector, limit: Int) -> Bool {
  every k in 0..width {
    every z in 1..limit {
      every at in 0..16 {
        if is_set(positions[k], at) and is_set(board.row(z, block * width + k), at) {
          is_set(found[k], z - 1)
        }
      }
    }
  }
}

inline fn y_wing_at(board: Board, pivot: Cell) -> Deduction? {
  claim (result is not none) == is_pivot(board, pivot)
  claim if result is some(found) { is_sound(board, found.change) }

  pivot_marks = board.marks[pivot]
  wings = board.geometry.peers[pivot].filter(peer => {
    (board.marks[peer].count_ones() == 2) & ((board.marks[peer] & pivot_marks).count_ones() == 1)
  })

  prove every cell: Cell { wings.has(cell) == is_wing(board, pivot, cell) } by {
    prove board.geometry.peers[pivot].has(cell) == board.sees(pivot, cell)
  }

  for at, first in wings {
    invariant every i in 0..at {
      every j in i + 1..wings.size { not is_y_wing(board, pivot, wings[i], wings[j]) }
    }

    for later in at + 1..wings.size {
      invariant every j in at + 1..later { not is_y_wing(board, pivot, first, wings[j]) }

      if use_wings(board, pivot, first, wings[later]) is some(deduction) { return deduction }
    }
  }

  prove every a: Cell {
    every b: Cell { not is_y_wing(board, pivot, a, b) }
  } by {
    wings_swap(board, pivot, a, b)
  }

  none
}

spec fn is_wing(board: Board, pivot: Cell, cell: Cell) -> Bool {
  pivot < board.marks.size
    and cell < board.marks.size
    and board.sees(pivot, cell)
    and board.marks[cell].count_ones() == 2
    and (board.marks[cell] & board.marks[pivot]).count_ones() == 1
}

inline fn use_wings(board: Board, pivot: Cell, first: Cell, second: Cell) -> Deduction? {
  proved require is_wing(board, pivot, first), is_wing(board, pivot, second)
  claim (result is not none) == is_y_wing(board, pivot, first, second)
  claim if result is some(found) { is_sound(board, found.change) }

  pivot_marks = board.marks[pivot]
  if board.marks[first] ^ board.marks[second] != pivot_marks { return none }
  shared = board.marks[first] & board.marks[second]
  if not board.has_witness(first, second, lowest(shared)) { return none }
  removals = board.removals_seeing([first, second], shared)
  proof {
    prove every digit: Digit {
      if is_set(shared, digit - 1) { is_among(board, [first, second], digit) }
    } by {
      a_wing_holds(board, pivot, first, second, digit)
    }

    seen_digits_go(board, [first, second], shared, removals)
  }

  Deduction {
    reason: :y_wing(pivot, pivot_marks, first, second, lowest(shared)),
    change: :remove(removals),
  }
}

proof fn a_wing_is_shared(pivot: u16, first: u16, second: u16, x: Digit, y: Digit, z: Digit) {
  require are_wings(pivot, first, second), x != y, x != z
  require is_set(pivot, x - 1), is_set(first, y - 1), is_set(second, z - 1)
  claim every at in 0..16 {
    if is_set(first & second, at) { at == y - 1 or at == z - 1 }
  } by bits
}

proof fn a_wing_holds(board: Board, pivot: Cell, first: Cell, second: Cell, digit: Digit) {
  require max(pivot, max(first, second)) < board.marks.size
  require board.sees(pivot, first), board.sees(pivot, second)
  require are_wings(board.marks[pivot], board.marks[first], board.marks[second])
  claim every filled: List<Digit> {
    if allows(board, filled) and is_set(board.marks[first] & board.marks[second], digit - 1) {
      held(filled, first) == digit or held(filled, second) == digit
    }
  } by {
    a_wing_is_shared(
      board.marks[pivot],
      board.marks[first],
      board.marks[second],
      held(filled, pivot),
      held(filled, first),
      held(filled, second),
    )
  }
}

proof fn wings_match(pivot: u16, first: u16, second: u16) {
  require are_wings(pivot, first, second)

  spec (low, high, shared) =
    (pivot.trailing_zeros(), pivot.bit_width() - 1, (first & second).trailing_zeros())
  claim are_wings(pivot, second, first) and first != second and pivot.count_ones() == 2 by bits
  claim is_set(first, shared) and is_set(second, shared) and not is_set(pivot, shared) by bits
  claim (is_set(first, low) and is_set(second, high))
    or (is_set(first, high) and is_set(second, low))

  prove every at in 0..16 {
    is_set(pivot, at) == (is_set(first, at) != is_set(second, at))
  } by bits

  digits.two_bits(pivot)
  one_bit(first & pivot)
  prove is_set(first & pivot, low) != is_set(first & pivot, high)
}

proof fn one_bit(mask: u16) {
  require mask.count_ones() == 1
  claim is_set(mask, mask.trailing_zeros()) by bits
  claim every at in 0..16 { is_set(mask, at) == (at == mask.trailing_zeros()) } by bits
}

proof fn wings_swap(board: Board, pivot: Cell, first: Cell, second: Cell) {
  require is_y_wing(board, pivot, first, second)
  claim is_y_wing(board, pivot, second, first) and first != second
}

proof fn pivot_has_pairs(board: Board, pivot: Cell) {
  claim if is_pivot(board, pivot) { has_paired_digit(board, pivot) }

  prove every a: Cell {
    every b: Cell {
      if is_y_wing(board, pivot, a, b) { has_paired_digit(board, pivot) }
    }
  } by {
    (marks, z) = (board.marks[pivot], (board.marks[a] & board.marks[b]).trailing_zeros() + 1)
    wings_match(marks, board.marks[a], board.marks[b])
    prove is_pair(board, pivot, a, marks.trailing_zeros() + 1, z)
      or is_pair(board, pivot, b, marks.trailing_zeros() + 1, z)
    prove is_pair(board, pivot, a, marks.bit_width(), z)
      or is_pair(board, pivot, b, marks.bit_width(), z)
  }
}

spec fn has_paired_digit(board: Board, pivot: Cell) -> Bool {
  marks = board.marks.get(pivot) else 0
  marks.count_ones() == 2 and any z: Digit {
    not is_set(marks, z - 1)
      and (any cell: Cell { is_pair(board, pivot, cell, marks.trailing_zeros() + 1, z) })
      and (any cell: Cell { is_pair(board, pivot, cell, marks.bit_width(), z) })
  }
}

spec fn counts_marks(board: Board, region: Int, at: Int) -> Bool {
  marks_below(board, region, at, 1) == 0
    and marks_below(board, region, at, board.design.top_digit + 1)
      == marks_below(board, region, at, past_last_digit)
    and every digit in 1..past_last_digit {
      marks_below(board, region, at, digit + 1)
        == marks_below(board, region, at, digit) + Int(is_set(board.row(digit, region), at))
    }
}

proof fn marks_add_up(board: Board, region: Int, at: Int) {
  require 0 <= at < 16
  claim counts_marks(board, region, at)

  if at < board.cells(region).size {
    marks = board.marks[board.cells(region)[at]]
    bits_add_up(marks)
    digits.is_within(marks, at_most(board.design.top_digit))
  }
}

proof fn bits_add_up(mask: u16) {
  claim every digit in 1..past_last_digit {
    (mask & at_most(digit)).count_ones()
      == (mask & at_most(digit - 1)).count_ones() + Int(is_set(mask, digit - 1))
  } by bits
}

proof fn lanes_cover_regions(
  board: Board,
  pivot: Cell,
  digit: Digit,
  blocks: Int,
  found: DigitSet,
) {
  require every b in 0..blocks {
    every k in 0..width { has_paired(board, pivot, digit, b * width + k, found) }
  }

  claim every region in 0..blocks * width { has_paired(board, pivot, digit, region, found) }

  if blocks > 0 { lanes_cover_regions(board, pivot, digit, blocks - 1, found) }
}
