// The deductions in which a few digits are confined to a few cells of a region.
import cpu/simd512
import /src/board { Board }
import /src/digits { lowest, max_digit, only, pick }
import /src/step { Deduction }
import /src/vector { width }

// A region has to hold a digit somewhere, so a cell that sees all of its places can't hold it.
pub simd fn locked_digit(board: Board) -> Deduction? {
  simd512.enable()
  (region, locked) = try board.first_full_region(block => {
    var found = vector.all(0)
    for cell, marks in board.marks {
      seen = board.geometry.layout.peers(cell, block)
      digits.for_each(marks, digit => {
        (places, bit) = (board.positions_of(digit, block), only(digit))
        found = vector.of(k => {
          if (places[k] != 0) & (places[k] & ~seen[k] == 0) { found[k] | bit } else { found[k] }
        })
      })
    }

    found
  })

  digit = lowest(locked)
  places = board.places(board.design.regions[region].cells, digit)
  removals = board.removals_seeing(places, only(digit))
  Deduction { reason: :locked(region, digit, places), change: :remove(removals) }
}

// Some cells of a region have only as many digits between them, so they use those digits up.
pub fn naked_set(board: Board, size: SetSize) -> Deduction? {
  var marks = [u16(0); max_digit]
  for at, region in board.design.regions {
    for position, cell in region.cells { marks[position] = board.marks[cell] }
    found = find_in_closed_sets(marks[..region.cells.size], size, (positions, union) => {
      cells = pick(region.cells, positions)
      removals = board.removals_seeing(cells, union)
      if removals.is_empty() { return none }
      Deduction { reason: :naked_set(at, cells, union), change: :remove(removals) }
    })

    if found is not none { return found }
  }

  none
}

// Some digits of a region have only as many places between them, so nothing else goes there.
pub fn hidden_set(board: Board, size: SetSize) -> Deduction? {
  // This swaps the roles of cells and digits. Each digit gets a mask of its places.
  var places = [u16(0); max_digit]
  top = board.design.top_digit
  for region in board.geometry.full_regions {
    for bit in 0..top { places[bit] = board.positions_in(bit + 1, region) }

    found = find_in_closed_sets(places[..top], size, (set, positions) => {
      cells = pick(board.design.regions[region].cells, positions)
      removals = board.removals(cells, ~set)
      if removals.is_empty() { return none }
      Deduction { reason: :hidden_set(region, cells, set), change: :remove(removals) }
    })

    if found is not none { return found }
  }

  none
}

pub type SetSize = Int where 2 <= it <= 3

// Tries each choice of `size` masks, none of them empty, that have just `size` bits between them.
// It passes a bit for each mask that's chosen, and all the bits that they have.
inline fn find_in_closed_sets(
  masks: [u16],
  size: SetSize,
  deduce: fn(u16, u16) -> Deduction?,
) -> Deduction? {
  var firsts: u16 = 0
  for at, mask in masks {
    firsts |= u16((mask != 0) & (mask.count_ones() <= size)) << at
  }

  while firsts.count_ones() >= size {
    first = firsts.trailing_zeros()
    firsts &= firsts - 1
    var seconds = firsts
    while seconds != 0 {
      second = seconds.trailing_zeros()
      seconds &= seconds - 1
      both = masks[first] | masks[second]
      if both.count_ones() > size { continue }

      // A pair is taken as a triple whose last two are the same.
      var lasts = if size == 2 { u16(1) << second } else { seconds }
      while lasts != 0 {
        last = lasts.trailing_zeros()
        lasts &= lasts - 1
        union = both | masks[last]
        if union.count_ones() != size { continue }
        chosen = (u16(1) << first) | (u16(1) << second) | (u16(1) << last)
        if deduce(chosen, union) is some(deduction) { return deduction }
      }
    }
  }

  none
}
