// The deductions that show that one of two cells holds a digit, without saying which.
import cpu/simd512
import /src/board { Board }
import /src/design { Cell }
import /src/digits { Digit, highest, lowest, only }
import /src/step { Deduction, Link, Reason }
import /src/vector { LaneSet, Vector, common, union, width }

// Two links for a digit whose ends see each other in pairs. Each pair then holds it once.
pub simd fn x_wing(board: Board) -> Deduction? {
  simd512.enable()
  (digit, first, second) = try find_joined_links(board, (digit, first, second) => {
    board.geometry.sees(first.from, second.to)
      and (board.has_witness(first.to, second.from, digit)
        or board.has_witness(first.from, second.to, digit))
  })

  var removals = board.removals_seeing([first.to, second.from], only(digit))
  for removal in board.removals_seeing([first.from, second.to], only(digit)) {
    removals.push_unique(removal)
  }

  Deduction { reason: :x_wing(digit, first, second), change: :remove(removals) }
}

// The near ends of two joined links can't both hold the digit, so one of the far ends does.
pub simd fn two_link_chain(board: Board) -> Deduction? {
  simd512.enable()
  (digit, first, second) = try find_joined_links(board, (digit, first, second) => {
    board.has_witness(first.from, second.to, digit)
  })

  removals = board.removals_seeing([first.from, second.to], only(digit))
  Deduction { reason: :chain(digit, first, second), change: :remove(removals) }
}

// Tries each two links for one digit that share no cell, where the first's end sees the second's
// start. The links are in the order of their regions, each forward and then backward.
inline fn find_joined_links(
  board: Board,
  is_useful: fn(Digit, Link, Link) -> Bool,
) -> (Digit, Link, Link)? {
  layout = board.geometry.layout
  for digit in 1..=board.design.top_digit {
    for block in 0..layout.blocks {
      var later = linked_lanes(board, digit, block)
      while later != 0 {
        forward = link_in(board, digit, block * width + later.trailing_zeros())
        later &= later - 1
        for first in [forward, reversed(forward)] {
          for other_block in block..layout.blocks {
            (places, seen) =
              (board.positions_of(digit, other_block), layout.peers(first.to, other_block))
            linked = if other_block == block {
              later
            } else {
              linked_lanes(board, digit, other_block)
            }

            var joined = linked & vector.lanes_where(k => places[k] & seen[k] != 0)
            while joined != 0 {
              link = link_in(board, digit, other_block * width + joined.trailing_zeros())
              joined &= joined - 1
              for second in [link, reversed(link)] {
                if are_joined(board, first, second) and is_useful(digit, first, second) {
                  return (digit, first, second)
                }
              }
            }
          }
        }
      }
    }
  }

  none
}

inline fn linked_lanes(board: Board, digit: Digit, block: Size) -> LaneSet {
  places = board.positions_of(digit, block)
  board.geometry.full_lanes[block] & vector.lanes_where(k => u16(places[k].count_ones()) == 2)
}

inline fn link_in(board: Board, digit: Digit, region: Size) -> Link {
  places = board.positions_in(digit, region)
  cells = board.design.regions[region].cells
  Link { region, from: cells[places.trailing_zeros()], to: cells[places.bit_width() - 1] }
}

inline fn reversed(link: Link) -> Link {
  Link { region: link.region, from: link.to, to: link.from }
}

inline fn are_joined(board: Board, first: Link, second: Link) -> Bool {
  are_apart = (first.from != second.from) & (first.from != second.to) & (first.to != second.to)
  are_apart & board.geometry.sees(first.to, second.from)
}

// A pivot that's x or y sees one cell that's x or z, and one that's y or z. One of those two is z.
pub simd fn y_wing(board: Board) -> Deduction? {
  simd512.enable()
  pair_positions =
    List.filled_by(board.geometry.layout.blocks, block => with_two_marks(board, block))
  for first in 0..board.marks.size by width {
    var pivots: LaneSet = 0
    for at, marks in board.marks.chunk_up_to(first / width, width) {
      pivots |= u32(marks.count_ones() == 2) << at
    }

    while pivots != 0 {
      pivot = first + pivots.trailing_zeros()
      pivots &= pivots - 1
      if has_wings(board, pivot, pair_positions) and y_wing_at(board, pivot) is some(deduction) {
        return deduction
      }
    }
  }

  none
}

inline fn with_two_marks(board: Board, block: Size) -> Vector {
  var once = vector.all(0), twice = vector.all(0), often = vector.all(0)
  for digit in 1..=board.design.top_digit {
    places = board.positions_of(digit, block)
    often = union(often, common(twice, places))
    twice = union(twice, common(once, places))
    once = union(once, places)
  }

  vector.without(twice, often)
}

// Returns whether some third digit is paired with each of the pivot's two, in cells that it sees.
inline fn has_wings(board: Board, pivot: Cell, pair_positions: [Vector]) -> Bool {
  marks = board.marks[pivot]
  var with_low = vector.all(0), with_high = vector.all(0)
  for block, pairs in pair_positions {
    near = common(pairs, board.geometry.layout.peers(pivot, block))
    low = common(near, board.positions_of(lowest(marks), block))
    high = common(near, board.positions_of(highest(marks), block))
    for digit in 1..=board.design.top_digit {
      (places, bit) = (board.positions_of(digit, block), only(digit))
      with_low = vector.of(k => with_low[k] | (if places[k] & low[k] != 0 { bit } else { 0 }))
      with_high = vector.of(k => with_high[k] | (if places[k] & high[k] != 0 { bit } else { 0 }))
    }
  }

  vector.combined(with_low) & vector.combined(with_high) & ~marks != 0
}

inline fn y_wing_at(board: Board, pivot: Cell) -> Deduction? {
  pivot_marks = board.marks[pivot]
  wings = board.geometry.peers[pivot].filter(peer => {
    (board.marks[peer].count_ones() == 2) & ((board.marks[peer] & pivot_marks).count_ones() == 1)
  })

  for at, first in wings {
    for second in wings[at + 1..] {
      if board.marks[first] ^ board.marks[second] != pivot_marks { continue }
      shared = board.marks[first] & board.marks[second]
      if board.has_witness(first, second, lowest(shared)) {
        return Deduction {
          reason: :y_wing(pivot, pivot_marks, first, second, lowest(shared)),
          change: :remove(board.removals_seeing([first, second], shared)),
        }
      }
    }
  }

  none
}
