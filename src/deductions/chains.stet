// The deductions that show that one of two cells holds a digit, without saying which.
import cpu/simd512
import /src/board { Board }
import /src/design { Cell }
import /src/digits { Digit, is_set, only }
import /src/step { Deduction, Link, Removal }
import /src/vector { LaneSet, first_lane, has_lane, width, without_first_lane }
import ./sound { are_sound, digit_has_a_place, is_among, is_sound }

// An X-wing is a chain that's closed: its far ends see each other too.
pub type Shape = open | closed

pub spec fn has_chain(board: Board, shape: Shape) -> Bool {
  any digit: Digit {
    any first: Link {
      any second: Link { is_useful(board, shape, digit, first, second) }
    }
  }
}

spec fn is_useful(board: Board, shape: Shape, digit: Digit, first: Link, second: Link) -> Bool {
  is_chain(board, digit, first, second) and match shape {
    :open => board.is_witnessed(first.from, second.to, digit)
    :closed => board.sees(first.from, second.to)
      and (board.is_witnessed(first.to, second.from, digit)
        or board.is_witnessed(first.from, second.to, digit))
  }
}

// Two links for a digit whose ends see each other in pairs. Each pair then holds it once.
pub simd fn x_wing(board: Board) -> Deduction? {
  claim (result is not none) == has_chain(board, :closed)
  claim if result is some(found) { is_sound(board, found.change) }

  simd512.enable()
  (digit, first, second) = try find_joined_links(board, :closed)
  var removals = seeing_far_ends(board, digit, reversed(first), reversed(second))
  for removal in seeing_far_ends(board, digit, first, second) { removals.push_unique(removal) }

  Deduction { reason: :x_wing(digit, first, second), change: :remove(removals) }
}

// The near ends of two joined links can't both hold the digit, so one of the far ends does.
pub simd fn two_link_chain(board: Board) -> Deduction? {
  claim (result is not none) == has_chain(board, :open)
  claim if result is some(found) { is_sound(board, found.change) }

  simd512.enable()
  (digit, first, second) = try find_joined_links(board, :open)
  removals = seeing_far_ends(board, digit, first, second)
  Deduction { reason: :chain(digit, first, second), change: :remove(removals) }
}

inline fn seeing_far_ends(board: Board, digit: Digit, first: Link, second: Link) -> List<Removal> {
  proved require is_chain(board, digit, first, second)
  claim are_sound(board, result)

  removals = board.removals_seeing([first.from, second.to], only(digit))
  proof { far_ends_hold(board, digit, first, second) }

  removals
}

// Tries each two links for one digit that share no cell, where the first's end sees the second's
// start. The links are in the order of their regions, each forward and then backward.
inline fn find_joined_links(board: Board, shape: Shape) -> (Digit, Link, Link)? {
  claim if result is some((digit, first, second)) { is_useful(board, shape, digit, first, second) }
  claim if result is none { not has_chain(board, shape) }

  for digit in 1..board.design.top_digit + 1 {
    invariant every d in 1..digit {
      every a: Link { not starts_chain(board, shape, d, a) }
    }

    for block in 0..board.geometry.layout.blocks {
      invariant every a: Link {
        if a.region < block * width { not starts_chain(board, shape, digit, a) }
      }

      var later = linked_lanes(board, digit, block)
      spec var done = 0
      while later != 0 {
        invariant 0 <= done <= width and are_linked_from(board, digit, block, later, done)
        invariant every a: Link {
          if a.region < block * width + done { not starts_chain(board, shape, digit, a) }
        }

        lane = first_lane(later)
        proof links_are_in_lanes(board, digit, block, later, done)
        forward = link_in(board, digit, block * width + lane)
        later = without_first_lane(later)
        spec done = lane + 1
        if find_second(board, shape, digit, forward, later) is some(second) {
          return (digit, forward, second)
        }

        backward = reversed(forward)
        if find_second(board, shape, digit, backward, later) is some(second) {
          return (digit, backward, second)
        }
      }
    }
  }

  proof chains_run_both_ways(board, shape)
  none
}

// Tries the links in these later lanes of the first one's block, and then those of later blocks.
inline fn find_second(
  board: Board,
  shape: Shape,
  digit: Digit,
  first: Link,
  later: LaneSet,
) -> Link? {
  proved require is_link(board, digit, first)
  proved require are_linked_from(
    board,
    digit,
    first.region / width,
    later,
    first.region % width + 1,
  )
  claim if result is some(second) { is_useful(board, shape, digit, first, second) }
  claim if result is none { not starts_chain(board, shape, digit, first) }

  first_block = first.region / width
  for block in first_block..board.geometry.layout.blocks {
    invariant every b: Link {
      if first.region < b.region < block * width { not is_useful(board, shape, digit, first, b) }
    }

    linked = if block == first_block { later } else { linked_lanes(board, digit, block) }
    proof links_are_in_lanes(
      board,
      digit,
      block,
      linked,
      if block == first_block { first.region % width + 1 } else { 0 },
    )
    var joined = lanes_seen(board, digit, first.to, block, linked)
    while joined != 0 {
      invariant are_linked(board, digit, block, joined)
      invariant every b: Link {
        if first.region < b.region < (block + 1) * width
            and is_useful(board, shape, digit, first, b) {
          b.region >= block * width and has_lane(joined, b.region - block * width)
        }
      }

      link = link_in(board, digit, block * width + first_lane(joined))
      joined = without_first_lane(joined)
      if can_use(board, shape, digit, first, link) { return link }
      backward = reversed(link)
      if can_use(board, shape, digit, first, backward) { return backward }
    }
  }

  none
}

// Returns those of the lanes in which the cell sees one of the digit's places.
inline fn lanes_seen(
  board: Board,
  digit: Digit,
  cell: Cell,
  block: Size,
  lanes: LaneSet,
) -> LaneSet {
  proved require cell < board.marks.size, block < board.geometry.layout.blocks
  claim every k in 0..width {
    if has_lane(result, k) { has_lane(lanes, k) }
  }

  claim every link: Link {
    k = link.region - block * width
    if 0 <= k < width
        and has_lane(lanes, k)
        and is_link(board, digit, link)
        and board.sees(cell, link.from) {
      has_lane(result, k)
    }
  }

  (places, seen) = (board.positions_of(digit, block), board.seen_from(cell, block))
  prove every k in 0..width {
    every at, place in board.cells(block * width + k) {
      if board.marked(place, digit) and board.sees(cell, place) { is_set(places[k] & seen[k], at) }
    }
  }

  vector.lanes_among(lanes, k => places[k] & seen[k] != 0)
}

inline fn can_use(board: Board, shape: Shape, digit: Digit, first: Link, second: Link) -> Bool {
  proved require is_link(board, digit, first), is_link(board, digit, second)
  claim result == is_useful(board, shape, digit, first, second)

  are_joined(board, first, second) and match shape {
    :open => board.has_witness(first.from, second.to, digit)
    :closed => board.are_peers(first.from, second.to)
      and (board.has_witness(first.to, second.from, digit)
        or board.has_witness(first.from, second.to, digit))
  }
}

spec fn starts_chain(board: Board, shape: Shape, digit: Digit, first: Link) -> Bool {
  claim if result { is_link(board, digit, first) }

  any second: Link {
    first.region < second.region and is_useful(board, shape, digit, first, second)
  }
}

spec fn are_linked_from(board: Board, digit: Digit, block: Int, lanes: LaneSet, from: Int) -> Bool {
  every k in 0..width {
    has_lane(lanes, k) == (k >= from and has_link(board, digit, block * width + k))
  }
}

// The link's ends are the digit's only two places in a full region.
spec fn is_link(board: Board, digit: Digit, link: Link) -> Bool {
  cells = board.cells(link.region)
  board.design.is_full(link.region)
    and link.from != link.to
    and cells.has(link.from)
    and board.marked(link.from, digit)
    and cells.has(link.to)
    and board.marked(link.to, digit)
    and every cell in cells {
      if board.marked(cell, digit) { cell == link.from or cell == link.to }
    }
}

// Two links share no cell, and the first one's end sees the second one's start.
spec fn is_chain(board: Board, digit: Digit, first: Link, second: Link) -> Bool {
  is_link(board, digit, first)
    and is_link(board, digit, second)
    and first.from != second.from
    and first.from != second.to
    and first.to != second.to
    and board.sees(first.to, second.from)
}

spec fn has_link(board: Board, digit: Digit, region: Int) -> Bool {
  board.design.is_full(region) and board.row(digit, region).count_ones() == 2
}

spec fn are_linked(board: Board, digit: Digit, block: Int, lanes: LaneSet) -> Bool {
  every k in 0..width {
    if has_lane(lanes, k) { has_link(board, digit, block * width + k) }
  }
}

inline fn linked_lanes(board: Board, digit: Digit, block: Size) -> LaneSet {
  claim every k in 0..width {
    has_lane(result, k) == has_link(board, digit, block * width + k)
  }

  places = board.positions_of(digit, block)
  vector.lanes_among(board.full_lanes(block), k => u16(places[k].count_ones()) == 2)
}

inline fn link_in(board: Board, digit: Digit, region: Size) -> Link {
  proved require has_link(board, digit, region)
  claim result.region == region and is_link(board, digit, result)

  places = board.positions_in(digit, region)
  cells = board.design.regions[region].cells
  (low, high) = (places.trailing_zeros(), places.bit_width() - 1)
  proof digits.two_bits(places)
  Link { region, from: cells[low], to: cells[high] }
}

inline fn reversed(link: Link) -> Link {
  Link { region: link.region, from: link.to, to: link.from }
}

inline fn are_joined(board: Board, first: Link, second: Link) -> Bool {
  are_apart = (first.from != second.from) & (first.from != second.to) & (first.to != second.to)
  are_apart & board.are_peers(first.to, second.from)
}

// The near ends of a chain can't both hold the digit, so one of the far ends does.
proof fn far_ends_hold(board: Board, digit: Digit, first: Link, second: Link) {
  require is_chain(board, digit, first, second)
  claim is_among(board, [first.from, second.to], digit)

  digit_has_a_place(board, first.region, first.from, digit)
  digit_has_a_place(board, second.region, second.from, digit)
}

proof fn link_has_two_places(board: Board, digit: Digit, link: Link) {
  require is_link(board, digit, link)
  claim has_link(board, digit, link.region)

  cells = board.cells(link.region)
  (a, b) = (cells.find(link.from) else 0, cells.find(link.to) else 0)
  prove cells.size <= 16 and cells.all_distinct(cell => cell)
  just_two_bits(board.row(digit, link.region), a, b)
}

proof fn just_two_bits(mask: u16, a: Int, b: Int) {
  require 0 <= a < 16, 0 <= b < 16, a != b
  require every at in 0..16 { is_set(mask, at) == (at == a or at == b) }
  claim mask.count_ones() == 2 by bits
}

proof fn links_are_in_lanes(board: Board, digit: Digit, block: Int, lanes: LaneSet, from: Int) {
  require from >= 0, are_linked_from(board, digit, block, lanes, from)
  claim every link: Link {
    if is_link(board, digit, link) and from <= link.region - block * width < width {
      has_lane(lanes, link.region - block * width)
    }
  } by {
    link_has_two_places(board, digit, link)
  }
}

// So it's enough to try the links in the order of their regions.
proof fn chains_run_both_ways(board: Board, shape: Shape) {
  claim every digit: Digit {
    every a: Link {
      every b: Link {
        if is_useful(board, shape, digit, a, b) {
          starts_chain(board, shape, digit, a) or starts_chain(board, shape, digit, reversed(b))
        }
      }
    }
  } by {
    prove is_useful(board, shape, digit, reversed(b), reversed(a))
  }
}
