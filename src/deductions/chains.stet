// The deductions that show that one of two cells holds a digit, without saying which.
import /src/board { Board }
import /src/digits { Digit, lowest, only }
import /src/step { Deduction, Link, Reason }

// Two links for a digit whose ends see each other in pairs. Each pair then holds it once.
pub fn x_wing(board: Board) -> Deduction? {
  find_in_joined_links(board, (digit, first, second) => {
    if not board.geometry.sees(first.from, second.to) { return none }
    var removals = board.removals_seeing([first.to, second.from], only(digit))
    for removal in board.removals_seeing([first.from, second.to], only(digit)) {
      removals.push_unique(removal)
    }

    if removals.is_empty() { return none }
    Deduction { reason: :x_wing(digit, first, second), change: :remove(removals) }
  })
}

// The near ends of two joined links can't both hold the digit, so one of the far ends does.
pub fn two_link_chain(board: Board) -> Deduction? {
  find_in_joined_links(board, (digit, first, second) => {
    removals = board.removals_seeing([first.from, second.to], only(digit))
    if removals.is_empty() { return none }
    Deduction { reason: :chain(digit, first, second), change: :remove(removals) }
  })
}

// Tries each two links for one digit that share no cell, where the first's end sees the second's
// start.
fn find_in_joined_links(board: Board, deduce: fn(Digit, Link, Link) -> Deduction?) -> Deduction? {
  for digit in 1..=board.design.top_digit {
    all_links = links(board, digit)
    for at, first in all_links {
      for second in all_links[at + 1..] {
        if not board.geometry.sees(first.to, second.from) { continue }
        if first.from == second.from or first.from == second.to or first.to == second.to {
          continue
        }

        if deduce(digit, first, second) is some(deduction) { return deduction }
      }
    }
  }

  none
}

// Returns each of the digit's links, in both directions.
fn links(board: Board, digit: Digit) -> List<Link> {
  var found = List<Link>()
  for region in board.geometry.full_regions {
    [from, to] = board.places(board.design.regions[region].cells, digit) else continue
    found.push(Link { region, from, to })
    found.push(Link { region, from: to, to: from })
  }

  found
}

// A pivot that's x or y sees one cell that's x or z, and one that's y or z. One of those two is z.
pub fn y_wing(board: Board) -> Deduction? {
  for pivot, pivot_marks in board.marks {
    if pivot_marks.count_ones() != 2 { continue }
    wings = board.geometry.peers[pivot].filter(peer => {
      board.marks[peer].count_ones() == 2 and (board.marks[peer] & pivot_marks).count_ones() == 1
    })

    for at, first in wings {
      for second in wings[at + 1..] {
        if board.marks[first] ^ board.marks[second] != pivot_marks { continue }
        shared = board.marks[first] & board.marks[second]
        removals = board.removals_seeing([first, second], shared)
        if not removals.is_empty() {
          reason = Reason.y_wing(pivot, pivot_marks, first, second, lowest(shared))
          return Deduction { reason, change: :remove(removals) }
        }
      }
    }
  }

  none
}
