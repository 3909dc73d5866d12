// The deductions in which a few digits are confined to a few cells of a region.
import cpu/simd512
import /src/board { Board }
import /src/design { Cell, held }
import /src/digits { Digit, is_set, lowest, lowest_bit, max_digit, only, pick, without_lowest }
import /src/step { Deduction }
import /src/vector { Vector, width }
import ./sound { allows, digit_has_a_place, is_among, is_ruled_out, is_sound, seen_digits_go }

pub spec fn has_locked_digit(board: Board) -> Bool {
  any region in 0..board.design.regions.size {
    board.design.is_full(region)
      and any at in 0..16 { is_locked(board, region, at + 1, board.marks.size) }
  }
}

// The region locks the digit out of one of the first `count` cells.
spec fn is_locked(board: Board, region: Int, digit: Int, count: Int) -> Bool {
  any cell in 0..count { is_locked_out(board, region, digit, cell) }
}

spec fn is_locked_out(board: Board, region: Int, digit: Int, cell: Int) -> Bool {
  board.marked(cell, digit)
    and board.row(digit, region) != 0
    and every place in board.cells(region) {
      if board.marked(place, digit) { board.sees(cell, place) }
    }
}

pub spec fn has_naked_set(board: Board, size: Int) -> Bool {
  any region in 0..board.design.regions.size {
    any choice: Choice { is_naked_set(board, region, size, choice) }
  }
}

spec fn is_naked_set(board: Board, region: Int, size: Int, choice: Choice) -> Bool {
  cells = board.cells(region)
  is_closed(marks_of(board, region), size, choice)
    and board.is_seen_marked(
      [cells[choice.first], cells[choice.second], cells[choice.last]],
      choice.union,
    )
}

pub spec fn has_hidden_set(board: Board, size: Int) -> Bool {
  any region in 0..board.design.regions.size {
    any choice: Choice { is_hidden_set(board, region, size, choice) }
  }
}

spec fn is_hidden_set(board: Board, region: Int, size: Int, choice: Choice) -> Bool {
  board.design.is_full(region)
    and is_closed(places_of(board, region), size, choice)
    and any at, cell in board.cells(region) {
      is_set(choice.union, at) and any digit: Digit {
        board.marked(cell, digit) and not is_set(choice.members(), digit - 1)
      }
    }
}

// A region has to hold a digit somewhere, so a cell that sees all of its places can't hold it.
pub simd fn locked_digit(board: Board) -> Deduction? {
  claim (result is not none) == has_locked_digit(board)
  claim if result is some(found) { is_sound(board, found.change) }

  simd512.enable()
  (region, locked) = try board.first_full_region(block => locked_digits(board, block))
  digit = lowest(locked)
  places = board.places(board.design.regions[region].cells, digit)
  removals = board.removals_seeing(places, only(digit))
  proof {
    digit_has_a_place(board, region, places[0], digit)

    seen_digits_go(board, places, only(digit), removals)
  }

  Deduction { reason: :locked(region, digit, places), change: :remove(removals) }
}

inline fn locked_digits(board: Board, block: Size) -> Vector {
  require block < board.geometry.layout.blocks
  claim every k in 0..width {
    every at in 0..16 {
      is_set(result[k], at) == is_locked(board, block * width + k, at + 1, board.marks.size)
    }
  }

  var found = vector.all(0)
  for cell, marks in board.marks {
    spec before = found
    seen = board.seen_from(cell, block)
    var rest = marks
    while rest != 0 {
      invariant every at in 0..16 {
        if is_set(rest, at) { is_set(marks, at) }
      }

      invariant every k in 0..width {
        every at in 0..16 {
          is_set(found[k], at)
            == (is_set(before[k], at)
              or (not is_set(rest, at) and is_locked_out(board, block * width + k, at + 1, cell)))
        }
      }

      digit = lowest(rest)
      rest = without_lowest(rest)
      places = board.positions_of(digit, block)
      prove every k in 0..width {
        (places[k] != 0 and places[k] & ~seen[k] == 0)
          == is_locked_out(board, block * width + k, digit, cell)
      } by {
        sees_every_place(board, block * width + k, digit, cell, seen[k])
      }

      found = add_where_seen(found, places, seen, digit)
    }
  }

  found
}

inline fn add_where_seen(found: Vector, places: Vector, seen: Vector, digit: Digit) -> Vector {
  claim every k in 0..width {
    every at in 0..16 {
      is_set(result[k], at)
        == (is_set(found[k], at)
          or (at == digit - 1 and places[k] != 0 and places[k] & ~seen[k] == 0))
    }
  }

  bit = only(digit)
  vector.of(k => {
    if (places[k] != 0) & (places[k] & ~seen[k] == 0) { found[k] | bit } else { found[k] }
  })
}

// Some cells of a region have only as many digits between them, so they use those digits up.
pub fn naked_set(board: Board, size: SetSize) -> Deduction? {
  claim (result is not none) == has_naked_set(board, size)
  claim if result is some(found) { is_sound(board, found.change) }

  var marks = [u16(0); max_digit]
  for at, region in board.design.regions {
    for position, cell in region.cells { marks[position] = board.marks[cell] }

    masks = marks[..region.cells.size]
    found = find_in_closed_sets(board, :naked, at, size, masks)
    if found is not none { return found }
  }

  none
}

fn use_up(board: Board, region: Size, _size: SetSize, choice: Choice) -> Deduction? {
  claim if is_closed(marks_of(board, region), _size, choice) {
    (result is not none) == is_naked_set(board, region, _size, choice)
  }

  claim if is_closed(marks_of(board, region), _size, choice) and result is some(found) {
    is_sound(board, found.change)
  }

  cells = pick(board.design.regions[region].cells, choice.members())
  removals = board.removals_seeing(cells, choice.union)
  proof if is_closed(marks_of(board, region), _size, choice) {
    all = board.cells(region)
    prove every cell: Cell {
      cells.has(cell)
        == (cell == all[choice.first] or cell == all[choice.second] or cell == all[choice.last])
    }

    prove every digit: Digit {
      if is_set(choice.union, digit - 1) { is_among(board, cells, digit) }
    } by {
      cells_use_up_digits(board, region, _size, choice, digit)
    }

    seen_digits_go(board, cells, choice.union, removals)
    prove every cell: Cell {
      board.sees_all(cell, cells)
        == board.sees_all(cell, [all[choice.first], all[choice.second], all[choice.last]])
    }
  }

  if removals.is_empty() { return none }
  Deduction { reason: :naked_set(region, cells, choice.union), change: :remove(removals) }
}

// Some digits of a region have only as many places between them, so nothing else goes there.
pub fn hidden_set(board: Board, size: SetSize) -> Deduction? {
  claim (result is not none) == has_hidden_set(board, size)
  claim if result is some(found) { is_sound(board, found.change) }

  // This swaps the roles of cells and digits. Each digit gets a mask of its places.
  var places = [u16(0); max_digit]
  top = board.design.top_digit
  for done, region in board.geometry.full_regions {
    invariant every earlier in board.geometry.full_regions[..done] {
      every choice: Choice { not is_hidden_set(board, earlier, size, choice) }
    }

    for bit in 0..top { places[bit] = board.positions_in(bit + 1, region) }

    masks = places[..top]
    found = find_in_closed_sets(board, :hidden, region, size, masks)
    if found is not none { return found }
  }

  none
}

fn crowd_out(board: Board, region: Size, _size: SetSize, choice: Choice) -> Deduction? {
  spec is_hidden =
    board.design.is_full(region) and is_closed(places_of(board, region), _size, choice)
  claim if is_hidden {
    (result is not none) == is_hidden_set(board, region, _size, choice)
  }

  claim if is_hidden and result is some(found) { is_sound(board, found.change) }

  (cells, set) = (pick(board.design.regions[region].cells, choice.union), choice.members())
  removals = board.removals(cells, ~set)
  proof if is_hidden {
    prove every at in 0..board.cells(region).size {
      every digit: Digit {
        if is_set(choice.union, at) and not is_set(set, digit - 1) {
          is_ruled_out(board, board.cells(region)[at], digit)
        }
      }
    } by {
      digits_fill_places(board, region, _size, choice, at)
    }
  }

  if removals.is_empty() { return none }
  Deduction { reason: :hidden_set(region, cells, set), change: :remove(removals) }
}

pub type SetSize = Int where 2 <= it <= 3

type Place = Int where 0 <= it < max_digit

// Two or three of some masks, and all the bits that they have. A pair is taken as a triple whose
// last two are the same.
data Choice { first: Place, second: Place, last: Place, union: u16 }

inline fn Choice.members(self) -> u16 {
  claim every at: Int {
    is_set(result, at) == (at == @first or at == @second or at == @last)
  }

  only(@first + 1) | only(@second + 1) | only(@last + 1)
}

// The choice is of `size` masks, none of them empty, that have just `size` bits between them.
spec fn is_closed(masks: [u16], size: Int, choice: Choice) -> Bool {
  (first, second, last) = (choice.first, choice.second, choice.last)
  first < second <= last < masks.size
    and (second == last) == (size == 2)
    and masks[first] != 0
    and masks[second] != 0
    and masks[last] != 0
    and choice.union == masks[first] | masks[second] | masks[last]
    and choice.union.count_ones() == size
}

spec fn marks_of(board: Board, region: Int) -> [u16] {
  board.cells(region).map(cell => board.marks.get(cell) else 0)
}

spec fn places_of(board: Board, region: Int) -> [u16] {
  range_list(0, board.design.top_digit).map(bit => board.row(bit + 1, region))
}

type Kind = naked | hidden

spec fn is_useful(board: Board, kind: Kind, region: Int, size: Int, choice: Choice) -> Bool {
  match kind {
    :naked => is_naked_set(board, region, size, choice)
    :hidden => is_hidden_set(board, region, size, choice)
  }
}

// Tries each closed choice.
inline fn find_in_closed_sets(
  board: Board,
  kind: Kind,
  region: Size,
  size: SetSize,
  masks: [u16],
) -> Deduction? {
  proved require if kind == :naked {
    masks == marks_of(board, region)
  } else {
    masks == places_of(board, region) and board.design.is_full(region)
  }

  claim (result is not none) == any choice: Choice { is_useful(board, kind, region, size, choice) }
  claim if result is some(found) { is_sound(board, found.change) }

  var firsts: u16 = 0
  for at, mask in masks {
    invariant every p in 0..16 { is_set(firsts, p) == (p < at and is_small(masks, size, p)) }

    firsts |= if (mask != 0) & (mask.count_ones() <= size) { only(at + 1) } else { 0 }
  }

  while firsts.count_ones() >= size {
    invariant every p in 0..16 {
      if is_set(firsts, p) { is_small(masks, size, p) }
    }

    invariant every c: Choice {
      if is_closed(masks, size, c) and not is_ahead(c, firsts) {
        not is_useful(board, kind, region, size, c)
      }
    }

    proof lowest_bit(firsts)
    first = firsts.trailing_zeros()
    firsts = without_lowest(firsts)
    var seconds = firsts
    while seconds != 0 {
      invariant every p in 0..16 {
        if is_set(seconds, p) { first < p and is_small(masks, size, p) }
      }

      invariant every c: Choice {
        if is_closed(masks, size, c)
            and c.first == first
            and not (is_set(seconds, c.second) and is_set(seconds, c.last)) {
          not is_useful(board, kind, region, size, c)
        }
      }

      proof lowest_bit(seconds)
      second = seconds.trailing_zeros()
      seconds = without_lowest(seconds)
      both = masks[first] | masks[second]
      if both.count_ones() > size { continue }

      var lasts = if size == 2 { only(second + 1) } else { seconds }
      while lasts != 0 {
        invariant every p in 0..16 {
          if is_set(lasts, p) {
            second <= p and (second == p) == (size == 2) and is_small(masks, size, p)
          }
        }

        invariant every c: Choice {
          if is_closed(masks, size, c)
              and c.first == first
              and c.second == second
              and not is_set(lasts, c.last) {
            not is_useful(board, kind, region, size, c)
          }
        }

        proof lowest_bit(lasts)
        last = lasts.trailing_zeros()
        lasts = without_lowest(lasts)
        union = both | masks[last]
        if union.count_ones() != size { continue }
        choice = Choice { first, second, last, union }
        found = match kind {
          :naked => use_up(board, region, size, choice)
          :hidden => crowd_out(board, region, size, choice)
        }

        prove (found is not none) == is_useful(board, kind, region, size, choice)
        if found is not none { return found }
      }
    }
  }

  prove every c: Choice {
    if is_closed(masks, size, c) { not is_ahead(c, firsts) }
  } by {
    has_at_least(firsts, c.first, c.second, c.last)
  }

  none
}

spec fn is_ahead(choice: Choice, left: u16) -> Bool {
  is_set(left, choice.first) and is_set(left, choice.second) and is_set(left, choice.last)
}

spec fn is_small(masks: [u16], size: Int, at: Int) -> Bool {
  0 <= at < masks.size and masks[at] != 0 and masks[at].count_ones() <= size
}

proof fn union_has_each(masks: [u16], size: Int, choice: Choice) {
  require is_closed(masks, size, choice)

  spec (a, b, c) = (masks[choice.first], masks[choice.second], masks[choice.last])
  claim every at: Int {
    is_set(choice.union, at) == (is_set(a, at) or is_set(b, at) or is_set(c, at))
  }
}

// A mask with only as many bits as these has no other.
proof fn has_only(mask: u16, size: SetSize, a: Int, b: Int, c: Int) {
  require 0 <= a < 16, 0 <= b < 16, 0 <= c < 16
  require a != b, a != c, (b == c) == (size == 2)
  require is_set(mask, a), is_set(mask, b), is_set(mask, c), mask.count_ones() == size
  claim every at in 0..16 {
    if is_set(mask, at) { at == a or at == b or at == c }
  } by bits
}

proof fn cells_use_up_digits(
  board: Board,
  region: Int,
  size: SetSize,
  choice: Choice,
  digit: Digit,
) {
  require is_closed(marks_of(board, region), size, choice)

  spec cells = board.cells(region)
  spec (a, b, c) = (cells[choice.first], cells[choice.second], cells[choice.last])
  claim every filled: List<Digit> {
    if allows(board, filled) and is_set(choice.union, digit - 1) {
      held(filled, a) == digit or held(filled, b) == digit or held(filled, c) == digit
    }
  } by {
    prove board.sees(a, b) and board.sees(a, c) and (size == 2 or board.sees(b, c))
    union_has_each(marks_of(board, region), size, choice)
    prove marks_of(board, region)[choice.first] == board.marks[a]
    prove marks_of(board, region)[choice.second] == board.marks[b]
    prove marks_of(board, region)[choice.last] == board.marks[c]
    prove board.marked(a, held(filled, a))
      and board.marked(b, held(filled, b))
      and board.marked(c, held(filled, c))
    prove is_set(choice.union, held(filled, a) - 1)
    prove is_set(choice.union, held(filled, b) - 1)
    prove is_set(choice.union, held(filled, c) - 1)

    // The cells hold as many different digits of the union as it has.
    prove held(filled, a) != held(filled, b) and held(filled, a) != held(filled, c)
    prove (held(filled, b) == held(filled, c)) == (size == 2)
    has_only(choice.union, size, held(filled, a) - 1, held(filled, b) - 1, held(filled, c) - 1)
  }
}

// Where a solution has the digit in the region.
spec fn place_of(board: Board, filled: [Digit], region: Int, digit: Int) -> Int {
  board.cells(region).find_where(cell => held(filled, cell) == digit) else 0
}

proof fn place_is_marked(board: Board, filled: List<Digit>, region: Int, digit: Digit) {
  require allows(board, filled), board.design.is_full(region), board.row(digit, region) != 0

  spec at = place_of(board, filled, region, digit)
  claim at < board.cells(region).size
    and is_set(board.row(digit, region), at)
    and held(filled, board.cells(region)[at]) == digit

  lowest_bit(board.row(digit, region))
  digit_has_a_place(
    board,
    region,
    board.cells(region)[board.row(digit, region).trailing_zeros()],
    digit,
  )
  prove every cell in board.cells(region) {
    cell == board.cells(region)[at] or board.sees(cell, board.cells(region)[at])
  }
}

proof fn digits_fill_places(board: Board, region: Int, size: SetSize, choice: Choice, at: Int) {
  require board.design.is_full(region), is_closed(places_of(board, region), size, choice)
  require 0 <= at < board.cells(region).size

  spec (a, b, c) = (choice.first + 1, choice.second + 1, choice.last + 1)
  claim every filled: List<Digit> {
    if allows(board, filled) and is_set(choice.union, at) {
      digit = held(filled, board.cells(region)[at])
      digit == a or digit == b or digit == c
    }
  } by {
    union_has_each(places_of(board, region), size, choice)
    prove every bit in 0..board.design.top_digit {
      places_of(board, region)[bit] == board.row(bit + 1, region)
    }

    place_is_marked(board, filled, region, a)
    place_is_marked(board, filled, region, b)
    place_is_marked(board, filled, region, c)
    has_only(
      choice.union,
      size,
      place_of(board, filled, region, a),
      place_of(board, filled, region, b),
      place_of(board, filled, region, c),
    )
  }
}

proof fn sees_every_place(board: Board, region: Int, digit: Digit, cell: Int, seen: u16) {
  require board.marked(cell, digit), board.are_seen(cell, region, seen)

  spec places = board.row(digit, region)
  claim (places != 0 and places & ~seen == 0) == is_locked_out(board, region, digit, cell)
}

proof fn parts_are_small(masks: [u16], size: Int, choice: Choice) {
  about is_closed(masks, size, choice)
  claim if is_closed(masks, size, choice) {
    is_small(masks, size, choice.first)
      and is_small(masks, size, choice.second)
      and is_small(masks, size, choice.last)
      and (masks[choice.first] | masks[choice.second]).count_ones() <= size
  }
}

proof fn has_at_least(mask: u16, a: Place, b: Place, c: Place) {
  claim if a < b <= c and is_set(mask, a) and is_set(mask, b) and is_set(mask, c) {
    mask.count_ones() >= 2 + Int(b != c)
  } by bits
}
