// The deductions that show that one of two cells holds a digit, without saying which.
import cpu/simd512
import /src/board { Board }
import /src/design { Cell }
import /src/digits { Digit, DigitSet, lowest, only }
import /src/step { Deduction, Link, Reason }
import /src/vector { LaneSet, Vector, width }

// Two links for a digit whose ends see each other in pairs. Each pair then holds it once.
pub simd fn x_wing(board: Board) -> Deduction? {
  simd512.enable()
  (digit, first, second) = try find_joined_links(board, (digit, first, second) => {
    board.geometry.sees(first.from, second.to)
      and (board.has_witness(first.to, second.from, digit)
        or board.has_witness(first.from, second.to, digit))
  })

  var removals = board.removals_seeing([first.to, second.from], only(digit))
  for removal in board.removals_seeing([first.from, second.to], only(digit)) {
    removals.push_unique(removal)
  }

  Deduction { reason: :x_wing(digit, first, second), change: :remove(removals) }
}

// The near ends of two joined links can't both hold the digit, so one of the far ends does.
pub simd fn two_link_chain(board: Board) -> Deduction? {
  simd512.enable()
  (digit, first, second) = try find_joined_links(board, (digit, first, second) => {
    board.has_witness(first.from, second.to, digit)
  })

  removals = board.removals_seeing([first.from, second.to], only(digit))
  Deduction { reason: :chain(digit, first, second), change: :remove(removals) }
}

// Tries each two links for one digit that share no cell, where the first's end sees the second's
// start. The links are in the order of their regions, each forward and then backward.
inline fn find_joined_links(
  board: Board,
  is_useful: fn(Digit, Link, Link) -> Bool,
) -> (Digit, Link, Link)? {
  var links = List<Link>()
  links.reserve(2 * board.geometry.full_regions.size)
  for digit in 1..=board.design.top_digit {
    list_links(board, digit, edit links)
    for at, first in links {
      // Few links are joined, so each batch is sifted without a branch.
      for start in (at | 1) + 1..links.size by 64 {
        var joined: u64 = 0
        for i, second in links[start..min(start + 64, links.size)] {
          joined |= u64(board.geometry.sees(first.to, second.from)) << i
        }

        while joined != 0 {
          second = links[start + joined.trailing_zeros()]
          joined &= joined - 1
          are_apart =
            (first.from != second.from) & (first.from != second.to) & (first.to != second.to)
          if are_apart & is_useful(digit, first, second) { return (digit, first, second) }
        }
      }
    }
  }

  none
}

inline fn list_links(board: Board, digit: Digit, edit links: List<Link>) {
  links.clear()
  for block, full in board.geometry.full_lanes {
    places = board.positions_of(digit, block)
    vector.for_each_lane(full & vector.lanes_where(k => u16(places[k].count_ones()) == 2), lane => {
      region = block * width + lane
      cells = board.design.regions[region].cells
      (from, to) = (cells[places[lane].trailing_zeros()], cells[places[lane].bit_width() - 1])
      links.push(Link { region, from, to })
      links.push(Link { region, from: to, to: from })
    })
  }
}

// A pivot that's x or y sees one cell that's x or z, and one that's y or z. One of those two is z.
pub simd fn y_wing(board: Board) -> Deduction? {
  simd512.enable()
  var pairs = List.filled(board.marks.size + 1, u16(0)), pair_count = 0
  for cell, marks in board.marks {
    pairs[pair_count] = u16(cell)
    pair_count += Int(marks.count_ones() == 2)
  }

  var wings = List.filled(pair_count + 1, u16(0))
  for pivot in pairs[..pair_count] {
    pivot_marks = board.marks[pivot]
    var wing_count = 0
    for cell in pairs[..pair_count] {
      wings[wing_count] = cell
      wing_count += Int(board.geometry.sees(pivot, cell) & is_wing(board.marks[cell], pivot_marks))
    }

    if find_wings(board, pivot_marks, wings[..wing_count]) is none { continue }

    // The explanation takes the first two in the order of the pivot's peers.
    in_order = board.geometry.peers[pivot].filter_map(
      peer => if wings[..wing_count].has(u16(peer)) { some(u16(peer)) } else { none }
    )
    (first, second) = find_wings(board, pivot_marks, in_order) else panic("they were just found")
    shared = board.marks[first] & board.marks[second]
    return Deduction {
      reason: :y_wing(pivot, pivot_marks, first, second, lowest(shared)),
      change: :remove(board.removals_seeing([first, second], shared)),
    }
  }

  none
}

inline fn is_wing(marks: DigitSet, pivot_marks: DigitSet) -> Bool {
  (marks & pivot_marks).count_ones() == 1
}

inline fn find_wings(board: Board, pivot_marks: DigitSet, wings: [u16]) -> (Cell, Cell)? {
  for at, first in wings {
    for second in wings[at + 1..] {
      if board.marks[first] ^ board.marks[second] != pivot_marks { continue }
      digit = lowest(board.marks[first] & board.marks[second])
      if board.has_witness(first, second, digit) { return (Int(first), Int(second)) }
    }
  }

  none
}
