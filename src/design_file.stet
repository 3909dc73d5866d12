// Reads the text in which an editor writes a design. README.md describes the format.
import ./design { Cell, Design, Mark, Region, RegionKind, Rise, Side, Sum, Symmetry, max_side }
import ./digits { Digit, max_digit }

// Every byte that isn't UTF-8 is read as this, so labels that differed would seem the same.
const lost_character = "\u{fffd}"

pub data Mistake { line_number: Size, message: Text }

// The words that start a rule.
type Keyword =
  | grid
  | title
  | rows
  | columns
  | boxes
  | diagonals
  | region
  | sum
  | cage
  | rise
  | regions
  | cages
  | symmetry
  | clues

type Reader { lines: List<Str>, line_number: Size = 0 }

pub fn parse(text: Str) -> Design {
  var reader = Reader { lines: text.trim_prefix("\u{feff}").lines() }
  var design = reader.grid()
  while reader.next_words() is some(words) { reader.statement(edit design, words) }
  name_apart(edit design)
  design
}

// Skips blank lines and comments.
fn Reader.next_words(edit self) -> List<Text>? {
  while @line_number < @lines.size {
    line = @lines[@line_number].trim()
    @line_number += 1
    if line.is_empty() or line.starts_with("#") { continue }
    if line.contains(lost_character) {
      fail @mistake("this has a character that wasn't saved as UTF-8")
    }

    return line.words().map(word => copy word)
  }

  none
}

fn Reader.mistake(self, message: Str) -> Mistake {
  Mistake { line_number: max(@line_number, 1), message }
}

fn Reader.grid(edit self) -> Design {
  words = @next_words() else []
  ["grid", size, "digits", top] =
    words else fail @mistake("a design begins with a line such as: grid 9x9 digits 9")

  (rows, columns) = @size(size)
  top_digit = Digit.of(top.parse_digits(10) else 0)
    else fail @mistake("the highest digit has to be from 1 to {max_digit}")

  Design { rows, columns, top_digit }
}

fn Reader.statement(edit self, edit design: Design, words: [Text]) {
  match (Keyword.from_name(words[0]), words[1..]) {
    (some(:title), [_, ..]) => design.title = @title(words[1..])
    (some(:rows), []) => @add_tiles(edit design, :row, 1, design.columns)
    (some(:columns), []) => @add_tiles(edit design, :column, design.rows, 1)
    (some(:boxes), [size]) => {
      (height, width) = @size(size)
      @add_tiles(edit design, :box, height, width)
    }
    (some(:diagonals), []) => @add_diagonals(edit design)
    (some(:region), [_, ..]) => @add_region(edit design, :listed, @cells(design, words[1..]))
    (some(:sum), [total, _, ..]) => @add_sum(edit design, total, @cells(design, words[2..]))
    (some(:cage), [total, _, ..]) => @add_cage(edit design, total, @cells(design, words[2..]))
    (some(:rise), [_, ..]) => @add_rises(edit design, @cells(design, words[1..]))
    (some(:regions), []) => for cells in @drawing(design) {
      @add_region(edit design, :drawn, cells)
    }
    (some(:cages), []) => for cells in @drawing(design) { @add_cage(edit design, "?", cells) }
    (some(:symmetry), [word]) => @set_symmetry(edit design, word)
    (some(:clues), []) => @draw_clues(edit design)
    else => fail @mistake("this isn't a rule: {words.join(" ")}")
  }
}

fn Reader.title(self, words: [Text]) -> Text {
  title = words.join(" ")
  if title.chars.any(c => c.is_unsafe_to_print()) { fail @mistake("the title can't be printed") }
  title
}

fn Reader.set_symmetry(self, edit design: Design, word: Str) {
  if design.symmetry is not none { fail @mistake("this is a second symmetry line") }
  symmetry = parse_symmetry(word)
    else fail @mistake("expected a symmetry of half-turn, quarter-turn or mirror, not {word}")

  if symmetry == :quarter_turn and design.rows != design.columns {
    fail @mistake("only a square grid can have quarter-turn symmetry")
  }

  design.symmetry = symmetry
  @check_drawn_clues(design)
}

fn parse_symmetry(word: Str) -> Symmetry? { Symmetry.all.first_where(each => each.word == word) }

fn Reader.draw_clues(edit self, edit design: Design) {
  if design.drawing is not none { fail @mistake("this is a second clues line") }
  var marks = List<Mark>()
  for row in 0..design.rows {
    for label in @drawn_row(design, row) { marks.push(@mark(design, label)) }
  }

  design.drawing = marks
  @check_drawn_clues(design)
}

fn Reader.mark(self, design: Design, label: Str) -> Mark {
  match label {
    "?" => :any_digit
    "." => :empty
    "*" => :free
    else => if label.parse_digits(10) is some(digit) and 1 <= digit <= design.top_digit {
      :digit(digit)
    } else {
      fail @mistake("expected a digit from 1 to {design.top_digit}, ?, . or *, not {label}")
    }
  }
}

// The symmetry and the drawing may come in either order, so this follows each.
fn Reader.check_drawn_clues(self, design: Design) {
  var has_room = false
  for cell in design.cells() {
    clue = design.partners(cell).first_where(partner => design.mark(partner).is_clue())
    has_room |= clue is none
    if clue is some(partner) and design.mark(cell) == :empty {
      (drawn, empty) = (design.cell_name(partner), design.cell_name(cell))
      fail @mistake("{drawn} is drawn as a clue, but its partner {empty} is drawn empty")
    }
  }

  if not has_room {
    fail @mistake("the drawn clues fill the grid, but a puzzle needs an empty cell")
  }
}

fn Reader.size(self, word: Str) -> (Side, Side) {
  parse_size(word)
    else fail @mistake("expected a size from 1x1 to {max_side}x{max_side}, not {word}")
}

fn parse_size(word: Str) -> (Side, Side)? {
  (rows, columns) = word.cut('x')
  (try Side.of(try rows.parse_digits(10)), try Side.of(try (try columns).parse_digits(10)))
}

// Each word is a cell such as r1c2, or the corners of a block of cells, such as r1c2-r3c4.
fn Reader.cells(self, design: Design, words: [Text]) -> List<Cell> {
  var cells = List<Cell>()
  for word in words {
    (first, last) = word.cut('-')
    from = parse_cell(design, first) else fail @mistake("{word} isn't in the grid")
    to = parse_cell(design, last else first) else fail @mistake("{word} isn't in the grid")
    for cell in block(design, from, to) {
      if cells.has(cell) { fail @mistake("{design.cell_name(cell)} is listed twice") }
      cells.push(cell)
    }
  }

  cells
}

fn parse_cell(design: Design, word: Str) -> Cell? {
  (row_text, column_text) = (try word.strip_prefix("r")).cut('c')
  row = try row_text.parse_digits(10)
  column = try (try column_text).parse_digits(10)
  if not (1 <= row <= design.rows and 1 <= column <= design.columns) { return none }
  (row - 1) * design.columns + column - 1
}

// The cells run from the first corner toward the second, since their order matters in a rise.
fn block(design: Design, from: Cell, to: Cell) -> List<Cell> {
  down = to / design.columns - from / design.columns
  across = to % design.columns - from % design.columns
  var cells = List<Cell>()
  for i in 0..=down.abs() {
    for j in 0..=across.abs() {
      cells.push(from + i * down.sign() * design.columns + j * across.sign())
    }
  }

  cells
}

// Reads a line for each row, with a label or a dot for each cell. Returns the cells of each label.
fn Reader.drawing(edit self, design: Design) -> List<List<Cell>> {
  var groups = Map<Text, List<Cell>>()
  for row in 0..design.rows {
    for column, label in @drawn_row(design, row) {
      if label != "." {
        groups.get_or_insert(label, []).push(row * design.columns + column)
      }
    }
  }

  groups.values()
}

fn Reader.drawn_row(edit self, design: Design, row: Size) -> List<Text> {
  labels = @next_words() else fail @mistake("the drawing ends before row {row + 1}")
  if is_rule(labels, design.columns) {
    fail @mistake("the drawing ends before row {row + 1}, since {labels[0]} starts a rule")
  }

  if labels.size != design.columns {
    fail @mistake("row {row + 1} of the drawing needs {design.columns} labels, with spaces between")
  }

  labels
}

// A keyword can't start a row of a drawing. But those that choose the clues came later, and designs
// may have them as labels.
fn is_rule(words: [Text], row_size: Side) -> Bool {
  keyword = Keyword.from_name(words[0]) else return false
  match keyword {
    :symmetry =>
      words.size != row_size or (words.size == 2 and parse_symmetry(words[1]) is not none)
    :clues => words.size != row_size or words.size == 1
    else => true
  }
}

fn Reader.add_region(self, edit design: Design, kind: RegionKind, take cells: List<Cell>) {
  name = region_name(design, kind, cells[0])
  if cells.size > design.top_digit {
    fail @mistake("{name} has {cells.size} cells, but there are only {design.top_digit} digits")
  }

  design.regions.push(Region { kind, name, cells })
}

fn region_name(design: Design, kind: RegionKind, first: Cell) -> Text {
  match kind {
    :row => "row {first / design.columns + 1}"
    :column => "column {first % design.columns + 1}"
    :box | :diagonal | :cage => "the {kind.name} at {design.cell_name(first)}"
    :drawn | :listed => "region {design.regions.count(other => other.kind is :drawn | :listed) + 1}"
  }
}

// A box or a cage needs more than its first cell for a name, if another of its kind has that cell.
fn name_apart(edit design: Design) {
  var counts = Map<(RegionKind, Cell), Int>()
  for region in design.regions {
    for cell in region.cells { counts.increment((region.kind, cell)) }
  }

  for at in 0..design.regions.size {
    Region { kind, cells, .. } = design.regions[at]
    if counts.get((kind, cells[0])) == 1 { continue }
    names = cells.map(cell => design.cell_name(cell))
    design.regions[at].name = match kind {
      :box => "the box from {names[0]} to {names[names.size - 1]}"
      :cage => "the cage {names.join(" + ")}"
      else => continue
    }
  }
}

fn Reader.add_tiles(self, edit design: Design, kind: RegionKind, height: Side, width: Side) {
  if design.rows % height != 0 or design.columns % width != 0 {
    fail @mistake("boxes of {height}x{width} don't fill the grid evenly")
  }

  for top in 0..design.rows by height {
    for left in 0..design.columns by width {
      corner = top * design.columns + left
      cells = block(design, corner, corner + (height - 1) * design.columns + width - 1)
      @add_region(edit design, kind, cells)
    }
  }
}

fn Reader.add_diagonals(self, edit design: Design) {
  side = design.rows
  if design.columns != side { fail @mistake("only a square grid has diagonals") }
  @add_region(edit design, :diagonal, List.filled_by(side, i => i * (side + 1)))
  @add_region(edit design, :diagonal, List.filled_by(side, i => (i + 1) * (side - 1)))
}

fn Reader.add_sum(self, edit design: Design, word: Str, take cells: List<Cell>) {
  if word == "?" {
    design.open_sums.push(cells)
    return
  }

  most = cells.size * design.top_digit
  if word.parse_digits(10) is some(total) and cells.size <= total <= most {
    design.sums.push(Sum { cells, total })
  } else {
    fail @mistake("expected ? or a total from {cells.size} to {most}, not {word}")
  }
}

fn Reader.add_cage(self, edit design: Design, total: Str, cells: [Cell]) {
  @add_region(edit design, :cage, cells)
  @add_sum(edit design, total, cells)
}

fn Reader.add_rises(self, edit design: Design, cells: [Cell]) {
  if cells.size < 2 { fail @mistake("a rise needs at least two cells") }
  for i in 1..cells.size {
    (low, high) = (cells[i - 1], cells[i])
    if not design.are_neighbors(low, high) {
      fail @mistake("{design.cell_name(low)} and {design.cell_name(high)} don't share a side")
    }

    design.rises.push(Rise { low, high })
  }
}
