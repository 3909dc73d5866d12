// Which cells of a puzzle may have clues, as the editor has asked.
import ./design { Cell, Clues, Design }

// From `least` to `most` clues, ends included.
pub data ClueCount { least: Size, most: Size }

pub ClueCount is Shown {
  fn text(self) -> Text {
    if @least == @most { "{@least}" } else { "{@least}-{@most}" }
  }
}

pub ClueCount is FromText {
  misfit = "must be a number such as 36, or a range such as 28-32"

  fn read(text: Str) -> ClueCount? {
    (least, most) = text.cut('-')
    ClueCount { least: try parse_number(least), most: try parse_number(most else least) }
  }
}

fn parse_number(text: Str) -> Size? { Size.of(try text.parse_digits(10)) }

pub fn ClueCount.has(self, count: Int) -> Bool { @least <= count <= @most }

// What the setter is left to decide.
pub type Pattern {
  pub readonly partners: List<List<Cell>>,  // for each cell, and including it
  pub readonly free: List<Cell>,            // the first of each set of partners that gets a trial
  pub readonly blanks: List<Cell>,          // These have to be empty.
  pub readonly count: ClueCount,
}

// Returns none if no choice of cells meets the count.
pub fn Pattern.new(design: Design, wanted: ClueCount?) -> Pattern? {
  var pattern = Pattern.of_design(design)
  count = wanted else return pattern
  ways = pattern.ways().filter(way => count.has(way.clue_count))
  if ways.is_empty() { return none }
  pattern.count = count
  pattern.settle(true, ways.map(way => way.singles))
  pattern.settle(false, ways.map(way => way.sets))
  pattern
}

// Returns each number of clues that some choice of cells gives, in rising order.
pub fn possible_counts(design: Design) -> List<Size> {
  Set.of(Pattern.of_design(design).ways().map(way => way.clue_count)).keys().sorted()
}

fn Pattern.of_design(design: Design) -> Pattern {
  partners = List.filled_by(design.cell_count(), cell => design.partners(cell))
  firsts = design.cells().filter(cell => partners[cell][0] == cell)
  free = firsts.filter(cell => partners[cell].all(each => design.mark(each) == :free))
  blanks = design.cells().filter(cell => partners[cell].any(each => design.mark(each) == :empty))
  Pattern { partners, free, blanks, count: ClueCount { least: 0, most: partners.size } }
}

// The number of clues before the first trial.
pub fn Pattern.opening_count(self) -> Size { @partners.size - @blanks.size }

pub fn Pattern.trial_count(self) -> Size { @free.size + Int(not @blanks.is_empty()) }

// Whether these clues can go without taking the puzzle below the count.
pub inline fn Pattern.has_room(self, clue_count: Size, cells: [Cell]) -> Bool {
  clue_count - cells.size >= @count.least
}

// How many of the free cells with no partner are emptied, and how many of the other free sets.
// Those all have the same size.
data Way { singles: Size, sets: Size, clue_count: Size }

// Returns each way that leaves the puzzle an empty cell.
fn Pattern.ways(self) -> List<Way> {
  sizes = @free.map(cell => @partners[cell].size)
  (single_count, set_size) = (sizes.count(size => size == 1), sizes.max() else 1)
  var ways = List<Way>()
  for singles in 0..=single_count {
    for sets in 0..=sizes.size - single_count {
      clue_count = @opening_count() - singles - sets * set_size
      if clue_count < @partners.size { ways.push(Way { singles, sets, clue_count }) }
    }
  }

  ways
}

// Settles the single cells or the other sets, if each way that meets the count empties all of them,
// or none. A trial could only spoil the attempt.
fn Pattern.settle(edit self, are_single: Bool, emptied_counts: [Size]) {
  alike = @free.filter(cell => (@partners[cell].size == 1) == are_single)
  are_blank = emptied_counts.all(count => count == alike.size)
  if are_blank { @blanks.append(alike.flat_map(cell => copy @partners[cell])) }
  if are_blank or emptied_counts.all(count => count == 0) {
    @free.retain(cell => not alike.has(cell))
  }
}

// The check that each printed puzzle has to pass. It shares no code with the setter.
pub fn is_as_asked(design: Design, wanted: ClueCount?, clues: Clues) -> Bool {
  is_symmetric(design, clues)
    and is_as_drawn(design, clues)
    and if wanted is some(count) {
      count.least <= clues.count(clue => clue is not none) <= count.most
    } else {
      true
    }
}

fn is_as_drawn(design: Design, clues: Clues) -> Bool {
  marks = design.drawing else return true
  every cell, mark in marks {
    match mark {
      :digit(digit) => clues[cell] == digit
      :any_digit => clues[cell] is not none
      :empty => clues[cell] is none
      :free => true
    }
  }
}

fn is_symmetric(design: Design, clues: Clues) -> Bool {
  symmetry = design.symmetry else return true
  (rows, columns) = (design.rows, design.columns)
  every row in 0..rows {
    every column in 0..columns {
      (to_row, to_column) = match symmetry {
        :half_turn => (rows - 1 - row, columns - 1 - column)
        :quarter_turn => (column, rows - 1 - row)
        :mirror => (row, columns - 1 - column)
      }

      (clues[row * columns + column] is none) == (clues[to_row * columns + to_column] is none)
    }
  }
}
