// A puzzle as a person sees it partway through: the digits written in, and the pencil marks.
import ./design { Cell, Clues, Design }
import ./digits { Digit, DigitSet, at_most, has, has_several, lowest, only }
import ./geometry { Geometry }
import ./step { Change, Removal }

pub type Board {
  pub readonly design: read Design,
  pub readonly geometry: read Geometry,
  pub readonly placed: Clues,
  pub readonly marks: List<DigitSet>,  // A cell that has its digit has no marks.
  open_count: Size,
}

// The clues have to allow at least one solution.
pub fn Board.new(design: Design, geometry: Geometry, clues: Clues) -> Board {
  require clues.size == design.cell_count()

  var board = Board {
    design,
    geometry,
    placed: List.filled(clues.size, none),
    marks: List.filled(clues.size, at_most(design.top_digit)),
    open_count: clues.size,
  }

  for cell, clue in clues {
    if clue is some(digit) { board.place(cell, digit) }
  }

  board
}

// A cell with one digit counts as placed, and its peers must have lost that digit already.
pub fn Board.of_masks(design: Design, geometry: Geometry, masks: [DigitSet]) -> Board {
  Board {
    design,
    geometry,
    placed: masks.map(mask => if has_several(mask) { none } else { some(lowest(mask)) }),
    marks: masks.map(mask => if has_several(mask) { mask } else { 0 }),
    open_count: masks.count(mask => has_several(mask)),
  }
}

pub fn Board.is_full(self) -> Bool { @open_count == 0 }

pub inline fn Board.is_open(self, cell: Cell) -> Bool { @placed[cell] is none }

// Returns the cell's digit if it has one, and otherwise its marks.
pub inline fn Board.possible(self, cell: Cell) -> DigitSet {
  if @placed[cell] is some(digit) { only(digit) } else { @marks[cell] }
}

pub fn Board.marks_in(self, cells: [Cell]) -> DigitSet {
  var marks: DigitSet = 0
  for cell in cells { marks |= @marks[cell] }
  marks
}

pub fn Board.places(self, cells: [Cell], digit: Digit) -> List<Cell> {
  cells.filter(cell => has(@marks[cell], digit))
}

// Returns what it would take to rub these digits out of these cells.
pub fn Board.removals(self, cells: [Cell], unwanted: DigitSet) -> List<Removal> {
  var removals = List<Removal>()
  for cell in cells {
    if @marks[cell] & unwanted != 0 {
      removals.push(Removal { cell, digits: @marks[cell] & unwanted })
    }
  }

  removals
}

// The same, for each cell that sees all of these.
pub fn Board.removals_seeing(self, cells: [Cell], unwanted: DigitSet) -> List<Removal> {
  require cells.size > 0

  witnesses = @geometry.peers[cells[0]].filter(peer => {
    @marks[peer] & unwanted != 0 and cells[1..].all(cell => @geometry.sees(cell, peer))
  })

  @removals(witnesses, unwanted)
}

pub fn Board.apply(edit self, change: Change) {
  match change {
    :place(cell, digit) => @place(cell, digit)
    :remove(removals) => for removal in removals { @marks[removal.cell] &= ~removal.digits }
  }
}

fn Board.place(edit self, cell: Cell, digit: Digit) {
  @placed[cell] = digit
  @marks[cell] = 0
  @open_count -= 1
  for peer in @geometry.peers[cell] { @marks[peer] &= ~only(digit) }
}
