// A board's marks, region by region. Row 0 has the positions of the empty cells, and each other row
// has those of the cells that are marked with its digit. A row has a vector for each of the
// layout's blocks.
import ./design { Cell, Design, cells_of, well_formed }
import ./digits { Digit, DigitSet, is_set, lowest, max_digit, only, without_lowest }
import ./layout { Layout, cell_at, shows }
import ./vector { Vector, without, width }

pub spec fn has_mark(marks: [DigitSet], cell: Int, digit: Int) -> Bool {
  0 <= cell < marks.size and is_set(marks[cell], digit - 1)
}

pub inline fn of_marks(design: Design, blocks: Size, marks: [DigitSet]) -> List<Vector> {
  spec regions = cells_of(design.regions)
  spec rows = design.top_digit + 1
  proved require well_formed(design)
  claim result.size == rows * blocks
  claim every block in 0..blocks {
    shows(result[block], regions, block, cell => has_mark_below(marks, cell, rows))
  }

  claim every row in 1..rows {
    every block in 0..blocks {
      shows(result[row * blocks + block], regions, block, cell => has_mark(marks, cell, row))
    }
  }

  var positions = List.filled((design.top_digit + 1) * blocks, vector.all(0))
  for block in 0..blocks {
    by_position = marks_by_position(design, marks, block)
    var open = vector.all(0)
    for digit in 1..design.top_digit + 1 {
      invariant shows(open, regions, block, cell => has_mark_below(marks, cell, digit))

      found = marked_with(by_position[..design.top_digit], digit)
      prove shows(found, regions, block, cell => has_mark(marks, cell, digit))
      positions[digit * blocks + block] = found
      open = vector.union(open, found)
    }

    positions[block] = open
  }

  positions
}

pub spec fn has_mark_below(marks: [DigitSet], cell: Int, limit: Int) -> Bool {
  any digit in 1..limit { has_mark(marks, cell, digit) }
}

inline fn marks_by_position(design: Design, marks: [DigitSet], block: Size) -> [Vector; max_digit] {
  claim every p in 0..max_digit {
    every k in 0..width {
      result[p][k] == marks_at(design, marks, block * width + k, p)
    }
  }

  var by_position = [vector.all(0); max_digit]
  for lane, region in design.regions.chunk_up_to(block, width) {
    for position, cell in region.cells {
      invariant every p in 0..max_digit {
        every k in 0..width {
          is_done = k < lane + Int(p < position)
          by_position[p][k]
            == if is_done { marks_at(design, marks, block * width + k, p) } else { 0 }
        }
      }

      by_position[position][lane] = marks[cell]
    }
  }

  by_position
}

spec fn marks_at(design: Design, marks: [DigitSet], region: Int, position: Int) -> DigitSet {
  marks.get(cell_at(cells_of(design.regions), region, position)) else 0
}

inline fn marked_with(by_position: [Vector], digit: Digit) -> Vector {
  claim every k in 0..width {
    every p in 0..16 {
      is_set(result[k], p) == (p < by_position.size and is_set(by_position[p][k], digit - 1))
    }
  }

  var found = vector.all(0)
  for position, marks in by_position {
    invariant every k in 0..width {
      every p in 0..16 {
        is_set(found[k], p) == (p < position and is_set(by_position[p][k], digit - 1))
      }
    }

    (wanted, bit) = (only(digit), u16(1) << position)
    prove every mask: u16 { (mask & wanted != 0) == is_set(mask, digit - 1) }
    found = vector.of(k => found[k] | (if marks[k] & wanted != 0 { bit } else { 0 }))
  }

  found
}

// Takes the cell out of these digits' rows.
pub inline fn rub_out(
  edit positions: [Vector],
  layout: Layout,
  top: Digit,
  cell: Cell,
  unwanted: DigitSet,
) {
  proved require positions.size == (top + 1) * layout.blocks,
    (cell + 1) * layout.blocks <= layout.spots.size
  claim has_lost(
    positions,
    old positions,
    layout,
    top,
    cell,
    (row, _) => is_set(unwanted, row - 1),
    (_, _) => false,
  )

  var rest = unwanted
  while rest != 0 {
    invariant every at in 0..16 {
      if is_set(rest, at) { is_set(unwanted, at) }
    }

    digit = lowest(rest)
    for block in 0..layout.blocks {
      invariant has_lost(
        positions,
        old positions,
        layout,
        top,
        cell,
        (row, b) => is_set(unwanted & ~rest, row - 1) or (row == digit and b < block),
        (_, _) => false,
      )

      edit found = positions[digit * layout.blocks + block]
      found = without(found, layout.own(cell, block))
    }

    rest = without_lowest(rest)
  }
}

// Takes the cell out of every row, and its peers out of the digit's.
pub inline fn place(
  edit positions: [Vector],
  layout: Layout,
  top: Digit,
  cell: Cell,
  digit: Digit,
) {
  proved require positions.size == (top + 1) * layout.blocks,
    (cell + 1) * layout.blocks <= layout.spots.size
  claim has_lost(
    positions,
    old positions,
    layout,
    top,
    cell,
    (_, _) => true,
    (row, _) => row == digit,
  )

  blocks = layout.blocks
  for block in 0..blocks {
    invariant has_lost(
      positions,
      old positions,
      layout,
      top,
      cell,
      (_, b) => b < block,
      (r, b) => r == digit and b < block,
    )

    own = layout.own(cell, block)
    for row in 0..top + 1 {
      invariant has_lost(
        positions,
        old positions,
        layout,
        top,
        cell,
        (r, b) => b < block + Int(r < row),
        (r, b) => r == digit and b < block,
      )

      proof is_one_slot(blocks, row, block)
      positions[row * blocks + block] = without(positions[row * blocks + block], own)
    }

    proof is_one_slot(blocks, digit, block)
    edit found = positions[digit * blocks + block]
    found = without(found, layout.peers(cell, block))
  }
}

// Each vector has lost the cell, or its peers, just where these say so of its row and block.
pub inline spec fn has_lost(
  positions: [Vector],
  before: [Vector],
  layout: Layout,
  top: Digit,
  cell: Cell,
  loses_cell: fn(Int, Int) -> Bool,
  loses_peers: fn(Int, Int) -> Bool,
) -> Bool {
  every row in 0..top + 1 {
    every block in 0..layout.blocks {
      (at, spot) = (row * layout.blocks + block, layout.spots[cell * layout.blocks + block])
      every k in 0..width {
        every p in 0..16 {
          is_lost = (loses_cell(row, block) and is_set(spot.own[k], p))
            or (loses_peers(row, block) and is_set(spot.peers[k], p))
          is_set(positions[at][k], p) == (is_set(before[at][k], p) and not is_lost)
        }
      }
    }
  }
}

proof fn is_one_slot(blocks: Int, row: Int, block: Int) {
  require 0 <= block < blocks
  claim every r: Int {
    every b in 0..blocks {
      (r * blocks + b == row * blocks + block) == (r == row and b == block)
    }
  }
}
