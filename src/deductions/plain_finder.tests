// A plain version of each deduction. Where one applies in several ways, these define which of them
// an explanation gives. They read only a board's digits and marks.
import /src/board { Board }
import /src/design { Cell, Sum }
import /src/digits { Digit, DigitSet, at_most, between, has_several, highest, lowest, only }
import /src/plain
import /src/step { Deduction, Link, Reason, Removal, Technique }

pub fn find(technique: Technique, board: Board) -> Deduction? {
  match technique {
    :last_cell => last_cell(board)
    :hidden_single => hidden_single(board)
    :naked_single => naked_single(board)
    :sum_remainder => sum_remainder(board)
    :rise => rise(board)
    :sum_range => sum_range(board)
    :sum_combinations => sum_combinations(board)
    :locked_digit => locked_digit(board)
    :naked_pair => naked_set(board, 2)
    :sum_arrangements => sum_arrangements(board)
    :hidden_pair => hidden_set(board, 2)
    :region_total => region_total(board)
    :naked_triple => naked_set(board, 3)
    :hidden_triple => hidden_set(board, 3)
    :x_wing => x_wing(board)
    :y_wing => y_wing(board)
    :two_link_chain => two_link_chain(board)
  }
}

// A region that holds every digit has one empty cell left.
fn last_cell(board: Board) -> Deduction? {
  for region in board.geometry.full_regions {
    var open_count = 0, last = 0
    for cell in board.design.regions[region].cells {
      is_open = board.marks[cell] != 0
      open_count += Int(is_open)
      last = if is_open { cell } else { last }
    }

    if open_count == 1 {
      return Deduction {
        reason: :last_cell(region),
        change: :place(last, lowest(board.marks[last])),
      }
    }
  }

  none
}

// A region that holds every digit has one place left for one of them.
fn hidden_single(board: Board) -> Deduction? {
  for region in board.geometry.full_regions {
    cells = board.design.regions[region].cells
    var once: DigitSet = 0, twice: DigitSet = 0
    for cell in cells {
      twice |= once & board.marks[cell]
      once |= board.marks[cell]
    }

    if once == twice { continue }
    for cell in cells {
      lone = board.marks[cell] & ~twice
      if lone != 0 {
        return Deduction {
          reason: :only_place(region, lowest(lone)),
          change: :place(cell, lowest(lone)),
        }
      }
    }
  }

  none
}

// A cell has one digit left.
fn naked_single(board: Board) -> Deduction? {
  cell = try board.marks.find_where(marks => marks != 0 and not has_several(marks))
  Deduction { reason: :only_digit(cell), change: :place(cell, lowest(board.marks[cell])) }
}

// A person can try out every way to fill this many cells. More than that would be guessing.
const max_arranged = 3

// A cell is below the most that its higher neighbor can be, and above the least of its lower one.
fn rise(board: Board) -> Deduction? {
  for pair in board.design.rises {
    most = highest(board.possible(pair.high))
    too_high = board.removals([pair.low], ~at_most(most - 1))
    if not too_high.is_empty() {
      return Deduction { reason: :below(pair, most), change: :remove(too_high) }
    }

    least = lowest(board.possible(pair.low))
    too_low = board.removals([pair.high], at_most(least))
    if not too_low.is_empty() {
      return Deduction { reason: :above(pair, least), change: :remove(too_low) }
    }
  }

  none
}

// A sum has one empty cell left.
fn sum_remainder(board: Board) -> Deduction? {
  for sum in board.design.sums {
    if sum.cells.count(cell => board.is_open(cell)) != 1 { continue }
    rest = unfilled(board, sum)
    return Deduction { reason: :remainder(sum, rest), change: :place(rest.cells[0], rest.total) }
  }

  none
}

// A digit is too large or too small for a sum, whatever its other cells hold.
fn sum_range(board: Board) -> Deduction? {
  for sum in board.design.sums {
    var least = 0, most = 0
    for cell in sum.cells {
      least += lowest(board.possible(cell))
      most += highest(board.possible(cell))
    }

    for cell in sum.cells {
      marks = board.marks[cell]
      if marks == 0 { continue }
      (others_least, others_most) = (least - lowest(marks), most - highest(marks))
      unusable = marks & ~between(sum.total - others_most, sum.total - others_least)
      if unusable != 0 {
        reason = Reason.range(sum, cell, others_least, others_most)
        return Deduction { reason, change: :remove(board.removals([cell], unusable)) }
      }
    }
  }

  none
}

// A sum's empty cells all differ, and a digit is in none of the sets that could make up the total.
fn sum_combinations(board: Board) -> Deduction? {
  for sum in board.design.sums {
    rest = unfilled(board, sum)
    if rest.cells.is_empty() or not board.geometry.all_see_each_other(rest.cells) { continue }
    var sets = plain.combinations(board.marks_in(rest.cells), rest.cells.size, rest.total)
    sets.retain(set => rest.cells.all(cell => board.marks[cell] & set != 0))

    var usable: DigitSet = 0
    for set in sets { usable |= set }
    removals = board.removals(rest.cells, ~usable)
    if not removals.is_empty() {
      return Deduction { reason: :combinations(sum, rest, sets), change: :remove(removals) }
    }
  }

  none
}

// A sum has few enough empty cells to try every way of filling them, and none has this digit there.
fn sum_arrangements(board: Board) -> Deduction? {
  for sum in board.design.sums {
    rest = unfilled(board, sum)
    removals = unarrangeable(board, rest)
    if not removals.is_empty() {
      return Deduction { reason: :arrangements(sum, rest), change: :remove(removals) }
    }
  }

  none
}

// A region that holds every digit has a known total. Taking away the sums inside it leaves a new
// sum for its other cells.
fn region_total(board: Board) -> Deduction? {
  rests =
    board.design.sums.map(sum => unfilled(board, sum)).filter(rest => not rest.cells.is_empty())
  if rests.is_empty() { return none }

  top = board.design.top_digit
  for region in board.geometry.full_regions {
    whole =
      unfilled(board, Sum { cells: board.design.regions[region].cells, total: top * (top + 1) / 2 })
    for parts in choices(whole.cells, rests) {
      if parts.is_empty() { continue }
      leftover = Sum {
        cells: whole.cells.filter(cell => not parts.any(part => part.cells.has(cell))),
        total: whole.total - parts.sum(part => part.total),
      }

      removals = unarrangeable(board, leftover)
      if not removals.is_empty() {
        return Deduction {
          reason: :leftover(region, whole.total, parts, leftover),
          change: :remove(removals),
        }
      }
    }
  }

  none
}

// Returns each choice of the sums that fits among the cells. Those with the first sum come first.
fn choices(cells: [Cell], sums: [Sum]) -> List<List<Sum>> {
  first = sums.first() else return [[]]
  without = choices(cells, sums[1..])
  if not first.cells.all(cell => cells.has(cell)) { return without }
  others = cells.filter(cell => not first.cells.has(cell))
  choices(others, sums[1..]).map(chosen => sums[..1] + chosen) + without
}

// Returns the marks that no way of filling these empty cells would use.
fn unarrangeable(board: Board, rest: Sum) -> List<Removal> {
  if not (1 <= rest.cells.size <= max_arranged) { return [] }
  var chosen = [u16(0); max_arranged], used = [u16(0); max_arranged]
  arrange(board, rest.cells, 0, rest.total, edit chosen, edit used)

  var removals = List<Removal>()
  for at, cell in rest.cells { removals.append(board.removals([cell], ~used[at])) }
  removals
}

// Fills the cells from `at` on in every way that makes the total, and adds each way to `used`.
fn arrange(
  board: Board,
  cells: [Cell],
  at: Size,
  total: Int,
  edit chosen: [DigitSet],
  edit used: [DigitSet],
) {
  if at == cells.size {
    for i in 0..at { used[i] |= chosen[i] }
    return
  }

  var choices = board.marks[cells[at]]
  if at == cells.size - 1 { choices &= between(total, total) }
  for earlier in 0..at {
    if board.geometry.sees(cells[earlier], cells[at]) { choices &= ~chosen[earlier] }
  }

  while choices != 0 {
    digit = lowest(choices)
    choices &= choices - 1
    chosen[at] = only(digit)
    arrange(board, cells, at + 1, total - digit, edit chosen, edit used)
  }
}

// Returns a sum's empty cells, and what they still have to add up to.
fn unfilled(board: Board, sum: Sum) -> Sum {
  Sum {
    cells: sum.cells.filter(cell => board.is_open(cell)),
    total: sum.total - sum.cells.sum(cell => board.placed[cell] else 0),
  }
}

// A region has to hold a digit somewhere, so a cell that sees all of its places can't hold it.
fn locked_digit(board: Board) -> Deduction? {
  for region in board.geometry.full_regions {
    cells = board.design.regions[region].cells
    for digit in digits.list(board.marks_in(cells)) {
      places = board.places(cells, digit)
      removals = board.removals_seeing(places, only(digit))
      if not removals.is_empty() {
        return Deduction { reason: :locked(region, digit, places), change: :remove(removals) }
      }
    }
  }

  none
}

// Some cells of a region have only as many digits between them, so they use those digits up.
fn naked_set(board: Board, size: Int) -> Deduction? {
  for at, region in board.design.regions {
    for set in closed_sets(region.cells.map(cell => board.marks[cell]), size) {
      cells = pick(region.cells, set.positions)
      removals = board.removals_seeing(cells, set.union)
      if not removals.is_empty() {
        return Deduction { reason: :naked_set(at, cells, set.union), change: :remove(removals) }
      }
    }
  }

  none
}

// Some digits of a region have only as many places between them, so nothing else goes there.
fn hidden_set(board: Board, size: Int) -> Deduction? {
  for region in board.geometry.full_regions {
    region_cells = board.design.regions[region].cells

    // This swaps the roles of cells and digits. Each digit gets a mask of its places.
    var places = [u16(0); digits.max_digit]
    for at, cell in region_cells {
      for bit in 0..region_cells.size { places[bit] |= ((board.marks[cell] >> bit) & 1) << at }
    }

    for set in closed_sets(places, size) {
      cells = pick(region_cells, set.union)
      removals = board.removals(cells, ~set.positions)
      if not removals.is_empty() {
        return Deduction {
          reason: :hidden_set(region, cells, set.positions),
          change: :remove(removals),
        }
      }
    }
  }

  none
}

// A choice among up to 16 masks: a bit for each one that's chosen, and all the bits that they have.
data Choice { positions: u16, union: u16 }

// Returns each choice of `size` masks, none of them empty, that have just `size` bits between them.
fn closed_sets(masks: [u16], size: Int) -> List<Choice> {
  var found = List<Choice>()
  extend_choice(Choice { positions: 0, union: 0 }, masks, size, edit found)
  found
}

fn extend_choice(choice: Choice, masks: [u16], size: Int, edit found: List<Choice>) {
  if choice.positions.count_ones() == size {
    if choice.union.count_ones() == size { found.push(choice) }
    return
  }

  for at in choice.positions.bit_width()..masks.size {
    union = choice.union | masks[at]
    if masks[at] != 0 and union.count_ones() <= size {
      extend_choice(
        Choice { positions: choice.positions | (u16(1) << at), union },
        masks,
        size,
        edit found,
      )
    }
  }
}

fn pick(cells: [Cell], positions: u16) -> List<Cell> {
  var picked = List<Cell>()
  for at, cell in cells {
    if (positions >> at) & 1 == 1 { picked.push(cell) }
  }

  picked
}

// Two links for a digit whose ends see each other in pairs. Each pair then holds it once.
fn x_wing(board: Board) -> Deduction? {
  find_in_joined_links(board, (digit, first, second) => {
    if not board.geometry.sees(first.from, second.to) { return none }
    var removals = board.removals_seeing([first.to, second.from], only(digit))
    for removal in board.removals_seeing([first.from, second.to], only(digit)) {
      removals.push_unique(removal)
    }

    if removals.is_empty() { return none }
    Deduction { reason: :x_wing(digit, first, second), change: :remove(removals) }
  })
}

// The near ends of two joined links can't both hold the digit, so one of the far ends does.
fn two_link_chain(board: Board) -> Deduction? {
  find_in_joined_links(board, (digit, first, second) => {
    removals = board.removals_seeing([first.from, second.to], only(digit))
    if removals.is_empty() { return none }
    Deduction { reason: :chain(digit, first, second), change: :remove(removals) }
  })
}

// Tries each two links for one digit that share no cell, where the first's end sees the second's
// start.
fn find_in_joined_links(board: Board, deduce: fn(Digit, Link, Link) -> Deduction?) -> Deduction? {
  for digit in 1..=board.design.top_digit {
    all_links = links(board, digit)
    for at, first in all_links {
      for second in all_links[at + 1..] {
        if not board.geometry.sees(first.to, second.from) { continue }
        if first.from == second.from or first.from == second.to or first.to == second.to {
          continue
        }

        if deduce(digit, first, second) is some(deduction) { return deduction }
      }
    }
  }

  none
}

// Returns each of the digit's links, in both directions.
fn links(board: Board, digit: Digit) -> List<Link> {
  var found = List<Link>()
  for region in board.geometry.full_regions {
    [from, to] = board.places(board.design.regions[region].cells, digit) else continue
    found.push(Link { region, from, to })
    found.push(Link { region, from: to, to: from })
  }

  found
}

// A pivot that's x or y sees one cell that's x or z, and one that's y or z. One of those two is z.
fn y_wing(board: Board) -> Deduction? {
  for pivot, pivot_marks in board.marks {
    if pivot_marks.count_ones() != 2 { continue }
    wings = board.geometry.peers[pivot].filter(peer => {
      board.marks[peer].count_ones() == 2 and (board.marks[peer] & pivot_marks).count_ones() == 1
    })

    for at, first in wings {
      for second in wings[at + 1..] {
        if board.marks[first] ^ board.marks[second] != pivot_marks { continue }
        shared = board.marks[first] & board.marks[second]
        removals = board.removals_seeing([first, second], shared)
        if not removals.is_empty() {
          reason = Reason.y_wing(pivot, pivot_marks, first, second, lowest(shared))
          return Deduction { reason, change: :remove(removals) }
        }
      }
    }
  }

  none
}
