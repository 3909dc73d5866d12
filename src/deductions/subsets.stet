// The deductions in which a few digits are confined to a few cells of a region.
import /src/board { Board }
import /src/digits { only, pick }
import /src/step { Deduction }

// A region has to hold a digit somewhere, so a cell that sees all of its places can't hold it.
pub fn locked_digit(board: Board) -> Deduction? {
  for region in board.geometry.full_regions {
    cells = board.design.regions[region].cells
    for digit in digits.list(board.marks_in(cells)) {
      places = board.places(cells, digit)
      removals = board.removals_seeing(places, only(digit))
      if not removals.is_empty() {
        return Deduction { reason: :locked(region, digit, places), change: :remove(removals) }
      }
    }
  }

  none
}

// Some cells of a region have only as many digits between them, so they use those digits up.
pub fn naked_set(board: Board, size: Int) -> Deduction? {
  for at, region in board.design.regions {
    for set in closed_sets(region.cells.map(cell => board.marks[cell]), size) {
      cells = pick(region.cells, set.positions)
      removals = board.removals_seeing(cells, set.union)
      if not removals.is_empty() {
        return Deduction { reason: :naked_set(at, cells, set.union), change: :remove(removals) }
      }
    }
  }

  none
}

// Some digits of a region have only as many places between them, so nothing else goes there.
pub fn hidden_set(board: Board, size: Int) -> Deduction? {
  for region in board.geometry.full_regions {
    region_cells = board.design.regions[region].cells

    // This swaps the roles of cells and digits. Each digit gets a mask of its places.
    var places = [u16(0); digits.max_digit]
    for at, cell in region_cells {
      for bit in 0..region_cells.size { places[bit] |= ((board.marks[cell] >> bit) & 1) << at }
    }

    for set in closed_sets(places, size) {
      cells = pick(region_cells, set.union)
      removals = board.removals(cells, ~set.positions)
      if not removals.is_empty() {
        return Deduction {
          reason: :hidden_set(region, cells, set.positions),
          change: :remove(removals),
        }
      }
    }
  }

  none
}

// A choice among up to 16 masks: a bit for each one that's chosen, and all the bits that they have.
data Choice { positions: u16, union: u16 }

// Returns each choice of `size` masks, none of them empty, that have just `size` bits between them.
fn closed_sets(masks: [u16], size: Int) -> List<Choice> {
  var found = List<Choice>()
  extend_choice(Choice { positions: 0, union: 0 }, masks, size, edit found)
  found
}

fn extend_choice(choice: Choice, masks: [u16], size: Int, edit found: List<Choice>) {
  if choice.positions.count_ones() == size {
    if choice.union.count_ones() == size { found.push(choice) }
    return
  }

  for at in choice.positions.bit_width()..masks.size {
    union = choice.union | masks[at]
    if masks[at] != 0 and union.count_ones() <= size {
      extend_choice(
        Choice { positions: choice.positions | (u16(1) << at), union },
        masks,
        size,
        edit found,
      )
    }
  }
}
