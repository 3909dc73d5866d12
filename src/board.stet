// A puzzle as a person sees it partway through: the digits written in, and the pencil marks.
import cpu/simd512
import ./combinations { is_combination }
import ./design { Cell, Clues, Design, cells_of, see_each_other }
import ./digits { Digit, DigitSet, at_most, has, has_several, is_set, lowest, max_digit, only }
import ./geometry { Geometry }
import ./layout { cell_at, shows }
import ./positions { has_mark, has_mark_below }
import ./step { Change, Removal }
import ./vector { LaneSet, Vector, has_lane, width }

pub type Board {
  pub readonly design: read Design,
  pub readonly geometry: read Geometry,
  pub readonly placed: Clues,
  pub readonly marks: List<DigitSet>,  // A cell that has its digit has no marks.
  open_count: Size,

  // The positions in each region of the empty cells, and then of each digit's marks. They're laid
  // out as the geometry's layout is.
  positions: List<Vector>,
}
  claim @geometry.describes(@design)
  claim @placed.size == @design.rows * @design.columns and @marks.size == @placed.size
  claim every cell, marks in @marks {
    every at in 0..16 {
      if is_set(marks, at) { at < @design.top_digit and @placed[cell] is none }
    }
  }

  // The positions agree with the digits and the marks.
  claim @positions.size == (@design.top_digit + 1) * @geometry.layout.blocks
  claim every row in 0..@design.top_digit + 1 {
    every block in 0..@geometry.layout.blocks {
      found = @positions[row * @geometry.layout.blocks + block]
      shows(found, cells_of(@design.regions), block, cell => is_in_row(@placed, @marks, row, cell))
    }
  }

spec fn is_in_row(placed: [Digit?], marks: [DigitSet], row: Int, cell: Int) -> Bool {
  if row == 0 {
    0 <= cell < placed.size and placed[cell] is none
  } else {
    has_mark(marks, cell, row)
  }
}

// The board has just the clues, and a mark for each digit that an empty cell's regions allow.
pub spec fn Board.starts_from(self, design: Design, clues: Clues) -> Bool {
  identical(@design, design) and @placed == clues and are_pencilled(@design, @placed, @marks)
}

spec fn are_pencilled(design: Design, placed: [Digit?], marks: [DigitSet]) -> Bool {
  every cell in 0..placed.size {
    every digit in 1..design.top_digit + 1 {
      is_taken = any other in 0..placed.size {
        placed[other] == digit and see_each_other(design.regions, other, cell)
      }

      has_mark(marks, cell, digit) == (placed[cell] is none and not is_taken)
    }
  }
}

// The board is what a person has after making this change to the one before.
pub spec fn Board.follows(self, before: Board, change: Change) -> Bool {
  identical(@design, before.design)
    and @placed.size == before.placed.size
    and every cell in 0..@placed.size {
      written = if change is :place(at, digit) and at == cell {
        some(digit)
      } else {
        before.placed[cell]
      }

      @placed[cell] == written and every digit in 1..max_digit + 1 {
        has_mark(@marks, cell, digit)
          == (has_mark(before.marks, cell, digit) and not rubs_out(@design, change, cell, digit))
      }
    }
}

pub spec fn rubs_out(design: Design, change: Change, cell: Int, digit: Int) -> Bool {
  match change {
    :place(at, placed) =>
      at == cell or (placed == digit and see_each_other(design.regions, at, cell))
    :remove(removals) => removes(removals, cell, digit)
  }
}

pub spec fn removes(removals: [Removal], cell: Int, digit: Int) -> Bool {
  any removal in removals { removal.cell == cell and is_set(removal.digits, digit - 1) }
}

// The clues have to allow at least one solution.
pub simd fn Board.new(design: Design, geometry: Geometry, clues: Clues) -> Board {
  require clues.size == design.cell_count()
  proved require geometry.describes(design)
  claim result.starts_from(design, clues)

  simd512.enable()
  proof repeated_item(geometry.layout.every_position, design.top_digit + 1)
  var board = Board {
    design,
    geometry,
    placed: List.filled(clues.size, none),
    marks: List.filled(clues.size, at_most(design.top_digit)),
    open_count: clues.size,
    positions: geometry.layout.every_position.repeat(design.top_digit + 1),
  }

  for cell, clue in clues {
    invariant every at in 0..clues.size {
      board.placed[at] == if at < cell { clues[at] } else { none }
    }

    invariant are_pencilled(design, board.placed, board.marks)

    if clue is some(digit) { board.place(cell, digit) }
  }

  board
}

// A cell with one digit counts as placed, and its peers must have lost that digit already.
pub simd fn Board.of_masks(
  design: Design,
  geometry: Geometry,
  take masks: List<DigitSet>,
) -> Board {
  require masks.size == design.cell_count()
  require masks.all(mask => mask & ~at_most(design.top_digit) == 0)
  proved require geometry.describes(design)

  simd512.enable()
  var placed: Clues = List.filled(masks.size, none), open_count = 0
  for cell, edit mask in masks {
    invariant every at in 0..cell { (placed[at] is none) == (masks[at] != 0) }
    invariant every at in 0..masks.size { masks[at] & ~at_most(design.top_digit) == 0 }

    is_open = has_several(mask)
    placed[cell] = Digit.of(lowest(mask) * Int(not is_open))
    mask &= 0 -% u16(is_open)
    open_count += Int(is_open)
  }

  prove every mask in masks {
    every at in 0..16 {
      if is_set(mask, at) {
        not is_set(mask & ~at_most(design.top_digit), at) and at < design.top_digit
      }
    }
  }

  prove every cell, mask in masks {
    if mask != 0 { has_mark(masks, cell, lowest(mask)) }
  }

  prove every cell in 0..masks.size {
    (placed[cell] is none) == has_mark_below(masks, cell, design.top_digit + 1)
  }

  found = positions.of_marks(design, geometry.layout.blocks, masks)
  Board { design, geometry, placed, marks: masks, open_count, positions: found }
}

pub spec fn Board.marked(self, cell: Int, digit: Int) -> Bool { has_mark(@marks, cell, digit) }

pub spec fn Board.is_empty(self, cell: Int) -> Bool {
  0 <= cell < @placed.size and @placed[cell] is none
}

pub spec fn Board.sees(self, a: Int, b: Int) -> Bool { see_each_other(@design.regions, a, b) }

pub spec fn Board.cells(self, region: Int) -> [Cell] {
  if 0 <= region < @design.regions.size { @design.regions[region].cells } else { [] }
}

// One region's positions in one row.
pub spec fn Board.row(self, row: Int, region: Int) -> u16 {
  opaque

  claim every at in 0..16 {
    is_set(result, at)
      == (at < @cells(region).size and is_in_row(@placed, @marks, row, @cells(region)[at]))
  }

  blocks = @geometry.layout.blocks
  if not (0 <= row <= @design.top_digit and 0 <= region < blocks * width) { return 0 }
  prove every at in 0..16 {
    cell_at(cells_of(@design.regions), region / width * width + region % width, at)
      == if at < @cells(region).size { @cells(region)[at] } else { -1 }
  }

  @positions[row * blocks + region / width][region % width]
}

pub inline fn Board.open_positions(self, block: Size) -> Vector {
  claim if block < @geometry.layout.blocks {
    every k in 0..width { result[k] == @row(0, block * width + k) }
  }

  @positions[block]
}

pub inline fn Board.positions_of(self, digit: Digit, block: Size) -> Vector {
  claim if block < @geometry.layout.blocks {
    every k in 0..width { result[k] == @row(digit, block * width + k) }
  }

  @positions[digit * @geometry.layout.blocks + block]
}

pub inline fn Board.positions_in(self, digit: Digit, region: Size) -> u16 {
  claim if region < @design.regions.size { result == @row(digit, region) }

  @positions[digit * @geometry.layout.blocks + region / width][region % width]
}

// Returns the positions, in each of the block's regions, of the cells that this one sees.
pub inline fn Board.seen_from(self, cell: Cell, block: Size) -> Vector {
  claim if cell < @marks.size and block < @geometry.layout.blocks {
    every k in 0..width { @are_seen(cell, block * width + k, result[k]) }
  }

  seen = @geometry.layout.peers(cell, block)
  proof if cell < @marks.size and block < @geometry.layout.blocks {
    prove shows(seen, cells_of(@design.regions), block, other => @sees(cell, other))
  }

  seen
}

pub spec fn Board.are_seen(self, cell: Int, region: Int, seen: u16) -> Bool {
  every at in 0..16 {
    is_set(seen, at) == (at < @cells(region).size and @sees(cell, @cells(region)[at]))
  }
}

pub inline fn Board.full_lanes(self, block: Size) -> LaneSet {
  claim block < @geometry.layout.blocks
  claim every k in 0..width { has_lane(result, k) == @design.is_full(block * width + k) }

  @geometry.full_lanes[block]
}

// Returns the first full region for which this gives anything but 0, and what it gives.
pub inline fn Board.first_full_region(self, look: fn(Size) -> Vector) -> (Size, u16)? {
  claim if result is some((region, found)) {
    @design.is_full(region) and found != 0 and found == look(region / width)[region % width]
  }

  claim if result is none {
    every region in 0..@design.regions.size {
      if @design.is_full(region) { look(region / width)[region % width] == 0 }
    }
  }

  for block in 0..@geometry.layout.blocks {
    invariant every region in 0..block * width {
      if @design.is_full(region) { look(region / width)[region % width] == 0 }
    }

    full = @full_lanes(block)
    if full == 0 { continue }
    found = look(block)
    lanes = vector.lanes_among(full, k => found[k] != 0)
    if lanes != 0 {
      lane = vector.first_lane(lanes)
      return (block * width + lane, found[lane])
    }
  }

  none
}

// A cell that sees both of these has a mark for the digit.
pub spec fn Board.is_witnessed(self, a: Int, b: Int, digit: Int) -> Bool {
  any cell: Cell { @sees(a, cell) and @sees(b, cell) and @marked(cell, digit) }
}

spec fn Board.is_witnessed_in(self, region: Int, a: Int, b: Int, digit: Int) -> Bool {
  any cell in @cells(region) { @sees(a, cell) and @sees(b, cell) and @marked(cell, digit) }
}

pub inline fn Board.has_witness(self, a: Cell, b: Cell, digit: Digit) -> Bool {
  proved require a < @marks.size, b < @marks.size
  claim result == @is_witnessed(a, b, digit)

  var is_found = false
  for block in 0..@geometry.layout.blocks {
    invariant is_found == any region in 0..block * width { @is_witnessed_in(region, a, b, digit) }

    (near_a, near_b) = (@seen_from(a, block), @seen_from(b, block))
    marked = @positions_of(digit, block)
    lanes = vector.lanes_among(u32.max_value(), k => near_a[k] & near_b[k] & marked[k] != 0)
    prove every k in 0..width {
      has_lane(lanes, k) == @is_witnessed_in(block * width + k, a, b, digit)
    } by {
      witness_in_region(self, block * width + k, a, b, digit, near_a[k], near_b[k])
    }

    prove if lanes != 0 {
      @is_witnessed_in(block * width + vector.first_lane(lanes), a, b, digit)
    }

    is_found |= lanes != 0
  }

  is_found
}

pub fn Board.is_full(self) -> Bool { @open_count == 0 }

pub inline fn Board.is_open(self, cell: Cell) -> Bool { @placed[cell] is none }

// Returns the cell's digit if it has one, and otherwise its marks.
pub inline fn Board.possible(self, cell: Cell) -> DigitSet {
  claim cell < @placed.size and result == @options(cell)

  if @placed[cell] is some(digit) { only(digit) } else { @marks[cell] }
}

pub spec fn Board.options(self, cell: Cell) -> DigitSet {
  if cell >= @placed.size {
    0
  } else if @placed[cell] is some(digit) {
    only(digit)
  } else {
    @marks[cell]
  }
}

pub fn Board.marks_in(self, cells: [Cell]) -> DigitSet {
  claim every at in 0..16 {
    is_set(result, at) == any cell in cells { @marked(cell, at + 1) }
  }

  var marks: DigitSet = 0
  for cell in cells { marks |= @marks[cell] }

  marks
}

pub fn Board.places(self, cells: [Cell], digit: Digit) -> List<Cell> {
  cells.filter(cell => has(@marks[cell], digit))
}

// Returns the sets of `size` different digits that make the total, if some sum has that many cells.
pub inline fn Board.combinations(self, size: Size, total: Int) -> [DigitSet] {
  claim if any sum in @design.sums { size <= sum.cells.size } {
    every set: DigitSet {
      result.has(set)
        == (size <= @design.top_digit and is_combination(set, size, total, @design.top_digit))
    }
  }

  prove every set: DigitSet { set.count_ones() <= set.bit_width() } by bits
  @geometry.combinations(size, total)
}

// Returns what it would take to rub these digits out of these cells.
pub fn Board.removals(self, cells: [Cell], unwanted: DigitSet) -> List<Removal> {
  claim if not result.is_empty() {
    any c: Cell {
      any d: Digit { removes(result, c, d) }
    }
  }

  claim every c: Cell {
    every d: Digit {
      removes(result, c, d) == (cells.has(c) and @marked(c, d) and is_set(unwanted, d - 1))
    }
  }

  var removals = List<Removal>()
  for done, cell in cells {
    invariant every c: Cell {
      every d: Digit {
        removes(removals, c, d)
          == (cells[..done].has(c) and @marked(c, d) and is_set(unwanted, d - 1))
      }
    }

    lost = @marks[cell] & unwanted
    prove every d: Digit {
      is_set(lost, d - 1) == (@marked(cell, d) and is_set(unwanted, d - 1))
    }

    if lost != 0 { removals.push(Removal { cell, digits: lost }) }
  }

  proof if removals.first() is some(first) {
    prove removes(removals, first.cell, first.digits.trailing_zeros() + 1)
  }

  removals
}

pub spec fn Board.are_removals_seeing(
  self,
  cells: [Cell],
  unwanted: DigitSet,
  removals: [Removal],
) -> Bool {
  every c: Cell {
    every d: Digit {
      removes(removals, c, d) == (@sees_all(c, cells) and @marked(c, d) and is_set(unwanted, d - 1))
    }
  }
}

// A cell that sees all of these has a mark for one of the digits.
pub spec fn Board.is_seen_marked(self, cells: [Cell], set: DigitSet) -> Bool {
  any c: Cell {
    any d: Digit { @sees_all(c, cells) and @marked(c, d) and is_set(set, d - 1) }
  }
}

pub spec fn Board.sees_all(self, cell: Int, cells: [Cell]) -> Bool {
  every other in cells { @sees(other, cell) }
}

pub inline fn Board.are_peers(self, a: Cell, b: Cell) -> Bool {
  claim if a < @marks.size and b < @marks.size { result == @sees(a, b) }

  @geometry.sees(a, b)
}

// Returns what it would take to rub these digits out of each cell that sees all of these.
pub fn Board.removals_seeing(self, cells: [Cell], unwanted: DigitSet) -> List<Removal> {
  require cells.size > 0
  require cells.all(cell => cell < @marks.size)
  claim @are_removals_seeing(cells, unwanted, result)
  claim result.is_empty() == not @is_seen_marked(cells, unwanted)

  witnesses = @geometry.peers[cells[0]].filter(peer => {
    @marks[peer] & unwanted != 0 and cells[1..].all(cell => @are_peers(cell, peer))
  })

  prove every c: Cell { @geometry.peers[cells[0]].has(c) == @sees(cells[0], c) }

  prove every c: Cell {
    witnesses.has(c) == (c < @marks.size and @sees_all(c, cells) and @marks[c] & unwanted != 0)
  }

  prove every c: Cell {
    every d: Digit {
      if @marked(c, d) and is_set(unwanted, d - 1) { is_set(@marks[c] & unwanted, d - 1) }
    }
  }

  @removals(witnesses, unwanted)
}

pub simd fn Board.apply(edit self, change: Change) {
  claim @follows(old self, change)

  simd512.enable()
  match change {
    :place(cell, digit) => @place(cell, digit)
    :remove(removals) => for done, removal in removals {
      invariant every cell in 0..@placed.size {
        every digit in 1..max_digit + 1 {
          has_mark(@marks, cell, digit)
            == (has_mark(old @marks, cell, digit) and not removes(removals[..done], cell, digit))
        }
      }

      @rub_out(removal.cell, removal.digits)
    }
  }
}

inline fn Board.rub_out(edit self, cell: Cell, unwanted: DigitSet) {
  require cell < @marks.size
  claim identical(@design, old @design) and @placed == old @placed
  claim @marks == (old @marks).with_item_at(cell, (old @marks)[cell] & ~unwanted)

  positions.rub_out(
    edit @positions,
    @geometry.layout,
    @design.top_digit,
    cell,
    @marks[cell] & unwanted,
  )
  spec (regions, blocks) = (cells_of(@design.regions), @geometry.layout.blocks)
  prove every block in 0..blocks {
    shows(@geometry.layout.spots[cell * blocks + block].own, regions, block, c => c == cell)
  }

  @marks[cell] &= ~unwanted
  prove every at: Int {
    is_set(@marks[cell], at) == (is_set((old @marks)[cell], at) and not is_set(unwanted, at))
  }
}

inline fn Board.place(edit self, cell: Cell, digit: Digit) {
  require cell < @placed.size
  claim @follows(old self, :place(cell, digit))

  positions.place(edit @positions, @geometry.layout, @design.top_digit, cell, digit)
  rub_out_of(edit @marks, @geometry.peers[cell], digit)
  @placed[cell] = digit
  @marks[cell] = 0
  @open_count -= 1
}

inline fn rub_out_of(edit marks: [DigitSet], cells: [Cell], digit: Digit) {
  claim every c: Cell {
    every at in 0..16 {
      if c < marks.size {
        is_set(marks[c], at)
          == (is_set((old marks)[c], at) and not (at == digit - 1 and cells.has(c)))
      }
    }
  }

  for done, cell in cells {
    invariant every c: Cell {
      every at in 0..16 {
        if c < marks.size {
          is_set(marks[c], at)
            == (is_set((old marks)[c], at) and not (at == digit - 1 and cells[..done].has(c)))
        }
      }
    }

    marks[cell] &= ~only(digit)
  }
}

proof fn repeated_item(items: [Vector], count: Int) {
  require count >= 0
  claim every row in 0..count {
    every at in 0..items.size {
      identical(items.repeat(count)[row * items.size + at], items[at])
    }
  }

  if count > 0 { repeated_item(items, count - 1) }
}

proof fn witness_in_region(
  board: Board,
  region: Int,
  a: Int,
  b: Int,
  digit: Digit,
  near_a: u16,
  near_b: u16,
) {
  require board.are_seen(a, region, near_a), board.are_seen(b, region, near_b)

  spec found = near_a & near_b & board.row(digit, region)
  claim (found != 0) == board.is_witnessed_in(region, a, b, digit)
}

pub proof fn seen_cells_have_regions(board: Board, from: Int) {
  claim every cell: Cell {
    if board.sees(from, cell) {
      any region in 0..board.design.regions.size { board.cells(region).has(cell) }
    }
  }
}
