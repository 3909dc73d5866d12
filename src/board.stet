// A puzzle as a person sees it partway through: the digits written in, and the pencil marks.
import cpu/simd512
import ./design { Cell, Clues, Design }
import ./digits { Digit, DigitSet, at_most, has, has_several, lowest, max_digit, only }
import ./geometry { Geometry }
import ./step { Change, Removal }
import ./vector { LaneSet, Vector, without, width }

pub type Board {
  pub readonly design: read Design,
  pub readonly geometry: read Geometry,
  pub readonly placed: Clues,
  pub readonly marks: List<DigitSet>,  // A cell that has its digit has no marks.
  open_count: Size,

  // The positions in each region of the empty cells, and then of each digit's marks. They're laid
  // out as the geometry's layout is.
  positions: List<Vector>,
}

// The clues have to allow at least one solution.
pub simd fn Board.new(design: Design, geometry: Geometry, clues: Clues) -> Board {
  require clues.size == design.cell_count()

  simd512.enable()
  var board = Board {
    design,
    geometry,
    placed: List.filled(clues.size, none),
    marks: List.filled(clues.size, at_most(design.top_digit)),
    open_count: clues.size,
    positions: geometry.layout.every_position.repeat(design.top_digit + 1),
  }

  for cell, clue in clues {
    if clue is some(digit) { board.place(cell, digit) }
  }

  board
}

// A cell with one digit counts as placed, and its peers must have lost that digit already.
pub simd fn Board.of_masks(
  design: Design,
  geometry: Geometry,
  take masks: List<DigitSet>,
) -> Board {
  simd512.enable()
  var placed: Clues = List.filled(masks.size, none), open_count = 0
  for cell, edit mask in masks {
    is_open = has_several(mask)
    placed[cell] = Digit.of(lowest(mask) * Int(not is_open))
    mask &= 0 -% u16(is_open)
    open_count += Int(is_open)
  }

  blocks = geometry.layout.blocks
  var positions = List.filled((design.top_digit + 1) * blocks, vector.all(0))
  for block in 0..blocks {
    var by_position = [vector.all(0); max_digit]
    for lane, region in design.regions.chunk_up_to(block, width) {
      for position, cell in region.cells { by_position[position][lane] = masks[cell] }
    }

    for digit in 1..=design.top_digit {
      var found = vector.all(0)
      for position, marks in by_position[..design.top_digit] {
        (wanted, bit) = (only(digit), u16(1) << position)
        found = vector.of(k => found[k] | (if marks[k] & wanted != 0 { bit } else { 0 }))
      }

      positions[digit * blocks + block] = found
      positions[block] = vector.union(positions[block], found)
    }
  }

  Board { design, geometry, placed, marks: masks, open_count, positions }
}

pub inline fn Board.open_positions(self, block: Size) -> Vector { @positions[block] }

pub inline fn Board.positions_of(self, digit: Digit, block: Size) -> Vector {
  @positions[digit * @geometry.layout.blocks + block]
}

pub inline fn Board.positions_in(self, digit: Digit, region: Size) -> u16 {
  @positions[digit * @geometry.layout.blocks + region / width][region % width]
}

// Returns the first full region for which this gives anything but 0, and what it gives.
pub inline fn Board.first_full_region(self, look: fn(Size) -> Vector) -> (Size, u16)? {
  for block, full in @geometry.full_lanes {
    if full == 0 { continue }
    found = look(block)
    lanes: LaneSet = full & vector.lanes_where(k => found[k] != 0)
    if lanes != 0 {
      return (block * width + lanes.trailing_zeros(), found[lanes.trailing_zeros()])
    }
  }

  none
}

// Returns whether a cell that sees both of these has a mark for the digit.
pub inline fn Board.has_witness(self, a: Cell, b: Cell, digit: Digit) -> Bool {
  var lanes: LaneSet = 0
  for block in 0..@geometry.layout.blocks {
    (near_a, near_b) = (@geometry.layout.peers(a, block), @geometry.layout.peers(b, block))
    marked = @positions_of(digit, block)
    lanes |= vector.lanes_where(k => near_a[k] & near_b[k] & marked[k] != 0)
  }

  lanes != 0
}

pub fn Board.is_full(self) -> Bool { @open_count == 0 }

pub inline fn Board.is_open(self, cell: Cell) -> Bool { @placed[cell] is none }

// Returns the cell's digit if it has one, and otherwise its marks.
pub inline fn Board.possible(self, cell: Cell) -> DigitSet {
  if @placed[cell] is some(digit) { only(digit) } else { @marks[cell] }
}

pub fn Board.marks_in(self, cells: [Cell]) -> DigitSet {
  var marks: DigitSet = 0
  for cell in cells { marks |= @marks[cell] }
  marks
}

pub fn Board.places(self, cells: [Cell], digit: Digit) -> List<Cell> {
  cells.filter(cell => has(@marks[cell], digit))
}

// Returns what it would take to rub these digits out of these cells.
pub fn Board.removals(self, cells: [Cell], unwanted: DigitSet) -> List<Removal> {
  var removals = List<Removal>()
  for cell in cells {
    if @marks[cell] & unwanted != 0 {
      removals.push(Removal { cell, digits: @marks[cell] & unwanted })
    }
  }

  removals
}

// The same, for each cell that sees all of these.
pub fn Board.removals_seeing(self, cells: [Cell], unwanted: DigitSet) -> List<Removal> {
  require cells.size > 0

  witnesses = @geometry.peers[cells[0]].filter(peer => {
    @marks[peer] & unwanted != 0 and cells[1..].all(cell => @geometry.sees(cell, peer))
  })

  @removals(witnesses, unwanted)
}

pub simd fn Board.apply(edit self, change: Change) {
  simd512.enable()
  match change {
    :place(cell, digit) => @place(cell, digit)
    :remove(removals) => for removal in removals { @rub_out(removal.cell, removal.digits) }
  }
}

inline fn Board.rub_out(edit self, cell: Cell, unwanted: DigitSet) {
  blocks = @geometry.layout.blocks
  digits.for_each(@marks[cell] & unwanted, digit => {
    for block in 0..blocks {
      edit positions = @positions[digit * blocks + block]
      positions = without(positions, @geometry.layout.own(cell, block))
    }
  })

  @marks[cell] &= ~unwanted
}

inline fn Board.place(edit self, cell: Cell, digit: Digit) {
  @placed[cell] = digit
  @marks[cell] = 0
  @open_count -= 1
  for peer in @geometry.peers[cell] { @marks[peer] &= ~only(digit) }

  blocks = @geometry.layout.blocks
  for block in 0..blocks {
    own = @geometry.layout.own(cell, block)
    for row in 0..=@design.top_digit {
      @positions[row * blocks + block] = without(@positions[row * blocks + block], own)
    }

    edit positions = @positions[digit * blocks + block]
    positions = without(positions, @geometry.layout.peers(cell, block))
  }
}
