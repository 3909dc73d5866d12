// A grid that an editor has invented, and what it means to solve it.
import ./digits { Digit }

pub const max_side = 32

pub type Side = Int where 1 <= it <= max_side

// Cells are numbered from 0, along each row in turn.
pub type Cell = Int where 0 <= it < max_side * max_side

// A digit for each cell that has one.
pub type Clues = List<Digit?>

// Every kind of region has the same rule. The kind only says how it's named and drawn.
pub type RegionKind = row | column | box | diagonal | drawn | listed | cage

// Cells among which no digit repeats.
pub data Region { kind: RegionKind, name: Text, cells: List<Cell> }

pub data Sum { cells: List<Cell>, total: Int }

// Two neighbors, of which `high` holds the larger digit.
pub data Rise { low: Cell, high: Cell }

// A move that carries each clue onto a clue. Only a square grid has a quarter-turn.
pub table Symmetry | word: Str {
  half_turn        | "half-turn"
  quarter_turn     | "quarter-turn"
  mirror           | "mirror"
}

// What a drawing of the clues says of one cell.
pub type Mark = digit(Digit) | any_digit | empty | free

pub fn Mark.is_clue(self) -> Bool { self is :digit(_) | :any_digit }

pub data Design {
  title: Text = "Puzzle",
  rows: Side,
  columns: Side,
  top_digit: Digit,
  regions: List<Region> = [],
  sums: List<Sum> = [],
  open_sums: List<List<Cell>> = [],  // Their totals are read off once the grid has been filled.
  rises: List<Rise> = [],
  symmetry: Symmetry? = none,
  drawing: List<Mark>? = none,  // of the clues, with a mark for each cell
}

pub fn Design.cell_count(self) -> Size { @rows * @columns }

pub fn Design.cells(self) -> List<Cell> { List.filled_by(@cell_count(), cell => cell) }

pub fn Design.cell_name(self, cell: Cell) -> Text { "r{cell / @columns + 1}c{cell % @columns + 1}" }

pub fn Design.are_neighbors(self, a: Cell, b: Cell) -> Bool {
  (a / @columns - b / @columns).abs() + (a % @columns - b % @columns).abs() == 1
}

pub fn Design.mark(self, cell: Cell) -> Mark {
  if @drawing is some(marks) { marks[cell] } else { :free }
}

pub fn Design.drawn_digits(self) -> Clues {
  @cells().map(cell => if @mark(cell) is :digit(digit) { some(digit) } else { none })
}

// Returns the cell and those that the symmetry carries it onto, in rising order.
pub fn Design.partners(self, cell: Cell) -> List<Cell> {
  var found: List<Cell> = [cell], next = @moved(cell)
  while next != cell {
    found.push(next)
    next = @moved(next)
  }

  found.sorted()
}

fn Design.moved(self, cell: Cell) -> Cell {
  (row, column) = (cell / @columns, cell % @columns)
  symmetry = @symmetry else return cell
  match symmetry {
    :half_turn => @cell_count() - 1 - cell
    :quarter_turn => column * @columns + @columns - 1 - row
    :mirror => row * @columns + @columns - 1 - column
  }
}

// Whether the sum of these cells is stated and drawn as one in which no digit repeats.
pub fn Design.is_cage(self, cells: [Cell]) -> Bool {
  @regions.any(region => region.kind == :cage and region.cells == cells)
}

// The cells of each sum, in the order that they have once the totals are known.
pub fn Design.sum_cells(self) -> List<List<Cell>> { @sums.map(sum => copy sum.cells) + @open_sums }

pub fn Design.totals(self) -> List<Int> { @sums.map(sum => sum.total) }

// The totals of all the sums, open or not.
pub fn Design.totals_in(self, filled: [Digit]) -> List<Int> {
  @totals() + @open_sums.map(cells => total_of(cells, filled))
}

// The design has the drawn one's grid and each of its rules, with a total for each open sum, and
// has no other rule.
pub spec fn settles(design: Design, drawn: Design) -> Bool {
  design.rows == drawn.rows
    and design.columns == drawn.columns
    and design.top_digit == drawn.top_digit
    and identical(design.regions, drawn.regions)
    and design.rises == drawn.rises
    and design.open_sums.is_empty()
    and design.sums.size == drawn.sums.size + drawn.open_sums.size
    and (every at, sum in drawn.sums { design.sums[at] == sum })
    and (every at, cells in drawn.open_sums { design.sums[drawn.sums.size + at].cells == cells })
}

// Returns the design with each open sum's total set to what its cells hold.
pub fn Design.with_totals(self, filled: [Digit]) -> Design {
  claim settles(result, self)

  settled = @open_sums.map(cells => Sum { cells, total: total_of(cells, filled) })
  Design { ..self, sums: @sums + settled, open_sums: [] }
}

// Each region and sum has different cells of the grid, and no region has more cells than digits.
pub spec fn well_formed(design: Design) -> Bool {
  count = design.rows * design.columns
  (every region in design.regions {
    is_group(region.cells, count) and region.cells.size <= design.top_digit
  })
    and (every sum in design.sums { is_group(sum.cells, count) })
    and (every cells in design.open_sums { is_group(cells, count) })
}

pub spec fn is_group(cells: [Cell], cell_count: Int) -> Bool {
  (every cell in cells { cell < cell_count }) and cells.all_distinct(cell => cell)
}

pub fn Design.is_well_formed(self) -> Bool {
  claim result == well_formed(self)

  @regions.all(region => @can_group(region.cells) and region.cells.size <= @top_digit)
    and @sums.all(sum => @can_group(sum.cells))
    and @open_sums.all(cells => @can_group(cells))
}

fn Design.can_group(self, cells: [Cell]) -> Bool {
  claim result == is_group(cells, @rows * @columns)

  every at, cell in cells {
    cell < @cell_count() and every earlier in 0..at { cells[earlier] != cell }
  }
}

pub spec fn see_each_other(regions: [Region], a: Int, b: Int) -> Bool {
  a != b
    and 0 <= min(a, b)
    and max(a, b) < max_side * max_side
    and any region in regions { region.cells.has(a) and region.cells.has(b) }
}

pub spec fn Design.is_full(self, region: Int) -> Bool {
  0 <= region < @regions.size and @regions[region].cells.size == @top_digit
}

pub spec fn cells_of(regions: [Region]) -> List<List<Cell>> { regions.map(region => region.cells) }

// What a solution is. The solvers share no code with it.
pub spec fn solves(design: Design, filled: [Digit]) -> Bool {
  filled.size == design.rows * design.columns
    and (every digit in filled { digit <= design.top_digit })
    and (every region in design.regions { all_differ(region.cells, filled) })
    and (every sum in design.sums { sum.cells.sum(cell => held(filled, cell)) == sum.total })
    and (every rise in design.rises { held(filled, rise.low) < held(filled, rise.high) })
}

pub spec fn solves_clues(design: Design, clues: Clues, filled: [Digit]) -> Bool {
  solves(design, filled) and every cell, clue in clues {
    if clue is some(digit) { held(filled, cell) == digit }
  }
}

spec fn all_differ(cells: [Cell], filled: [Digit]) -> Bool {
  every i in 0..cells.size {
    every j in 0..i { held(filled, cells[i]) != held(filled, cells[j]) }
  }
}

pub spec fn held(filled: [Digit], cell: Int) -> Int {
  if 0 <= cell < filled.size { filled[cell] } else { 0 }
}

pub fn Design.is_solved_by(self, filled: [Digit]) -> Bool {
  claim result == solves(self, filled)

  filled.size == @cell_count()
    and filled.all(digit => digit <= @top_digit)
    and @regions.all(region => has_no_repeat(region.cells, filled))
    and @sums.all(sum => total_of(sum.cells, filled) == sum.total)
    and @rises.all(rise => filled[rise.low] < filled[rise.high])
}

fn has_no_repeat(cells: [Cell], filled: [Digit]) -> Bool {
  claim result == all_differ(cells, filled)

  for i, cell in cells {
    for j in 0..i {
      if filled[cell] == filled[cells[j]] { return false }
    }
  }

  true
}

fn total_of(cells: [Cell], filled: [Digit]) -> Int {
  claim result == cells.sum(cell => held(filled, cell))

  var total = 0
  for cell in cells { total += filled[cell] }

  total
}
