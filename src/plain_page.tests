// A plain version of the text page, with its own copy of the wording.
import ./design { Cell, Clues, Design, Region, Rise, Sum }
import ./digits { Digit, DigitSet }
import ./outline
import ./puzzle { Puzzle }
import ./step { Change, Link, Reason, Step }

pub fn page(puzzle: Puzzle, heading: Str, with_answer: Bool, is_short: Bool = false) -> Text {
  design = puzzle.design
  var out = "{heading}\n{summary(puzzle)}\n\n{grid(design, puzzle.clues)}\n"
  for rule in rules(design, is_short) { out.add("{rule}\n") }
  out.add("{notation}\n\n")
  if not with_answer { return out }

  out.add("Answer\n\n{grid(design, puzzle.solution.map(digit => some(digit)))}\n")
  out.add("{pencil_marks}\n")
  for at, step in puzzle.steps { out.add("{at + 1}. {step_text(design, step)}\n") }
  out + "\n"
}

// Draws on a canvas in which a cell is 4 wide and 2 high, counting its left and top edges.
fn grid(design: Design, clues: Clues) -> Text {
  var canvas = List.filled(2 * design.rows + 1, List.filled(4 * design.columns + 1, u8(' ')))
  for cell, clue in clues {
    (y, x) = center(design, cell)
    canvas[y][x - 1..x + 1].copy_from(
      if clue is some(digit) { "{digit}".pad_start(2) } else { " ." }
    )
  }

  for edge in outline.walls(design) {
    (y, x) = (2 * edge.row, 4 * edge.column)
    if edge.is_across {
      for step in 0..=4 { draw_line(edit canvas[y][x + step], '-') }
    } else {
      for step in 0..=2 { draw_line(edit canvas[y + step][x], '|') }
    }
  }

  for rise in design.rises { draw_rise(edit canvas, design, rise) }

  var out = "  "
  for column in 1..=design.columns { out.add("{column}".pad_start(4)) }
  out.add("\n")
  for y, line in canvas {
    label = if y % 2 == 1 { "{y / 2 + 1}" } else { "" }
    out.add("{label.pad_start(2)} {line.utf8_lossy()}\n")
  }

  out
}

fn draw_line(edit spot: u8, line: u8) {
  spot = if spot == ' ' or spot == line { line } else { '+' }
}

fn center(design: Design, cell: Cell) -> (Int, Int) {
  (2 * (cell / design.columns) + 1, 4 * (cell % design.columns) + 2)
}

// The sign goes between the two cells, and points at the smaller digit.
fn draw_rise(edit canvas: [List<u8>], design: Design, rise: Rise) {
  (low_y, low_x) = center(design, rise.low)
  (high_y, high_x) = center(design, rise.high)
  canvas[(low_y + high_y) / 2][(low_x + high_x) / 2] = if low_x < high_x {
    '<'
  } else if low_x > high_x {
    '>'
  } else if low_y < high_y {
    '^'
  } else {
    'v'
  }
}

const notation = "A name such as r2c5 means row 2, column 5."

const pencil_marks = "Pencil in each digit that a cell's regions allow. Whenever you place a digit, rub it out of the cells that share a region with it."

fn summary(puzzle: Puzzle) -> Text {
  clues = puzzle.clue_count().with_noun("clue", "clues")
  "Grade: {puzzle.grade().name}. Hardest deduction: {puzzle.hardest.title.lower_ascii()}. {clues}."
}

// A drawing can't show every design clearly, so these sentences state all of the rules. Short ones
// leave the rises to the grid, which shows no sums.
fn rules(design: Design, is_short: Bool) -> List<Text> {
  var lines: List<Text> = ["Fill each cell with a digit from 1 to {design.top_digit}."]
  for region in design.regions {
    if region_rule(design, region) is some(line) { lines.push_unique(line) }
  }

  if is_short and not design.rises.is_empty() {
    lines.push("Each sign between two cells points at the smaller digit.")
  }

  for sum in design.sums {
    is_cage = design.regions.any(region => region.kind == :cage and region.cells == sum.cells)
    lines.push("{equation(design, sum)}{if is_cage { ", with no repeats" } else { "" }}.")
  }

  if is_short { lines } else { lines + rise_rules(design) }
}

fn region_rule(design: Design, region: Region) -> Text? {
  match region.kind {
    :row => "No digit repeats in a row."
    :column => "No digit repeats in a column."
    :diagonal => "No digit repeats on either long diagonal."
    :box => {
      width = region.cells.count(cell => cell / design.columns == region.cells[0] / design.columns)
      "No digit repeats in a box, which is {region.cells.size / width} high and {width} wide."
    }
    :drawn | :listed =>
      "No digit repeats in {region.name}: {cell_names(design, region.cells).join(" ")}."
    :cage => none  // It's stated with its sum.
  }
}

// Rises that follow on from each other are written as one chain.
fn rise_rules(design: Design) -> List<Text> {
  var chains = List<List<Cell>>()
  for at, rise in design.rises {
    if at == 0 or design.rises[at - 1].high != rise.low { chains.push([rise.low]) }
    chains[chains.size - 1].push(rise.high)
  }

  chains.map(chain => "{cell_names(design, chain).join(" < ")}.")
}

fn step_text(design: Design, step: Step) -> Text {
  "{step.technique.title}. {reason(design, step.deduction.reason)}, so {change(design, step.deduction.change)}."
}

fn reason(design: Design, reason: Reason) -> Text {
  match reason {
    :last_cell(region) => "Just one cell of {region_name(design, region)} is empty"
    :only_place(region, digit) =>
      "There's just one place for {digit} in {region_name(design, region)}"
    :only_digit(cell) => "Every other digit is ruled out of {design.cell_name(cell)}"
    :remainder(sum, rest) => "{equation(design, sum)}, with {sum.total - rest.total} filled in"
    :below(rise, most) => {
      (low, high) = (design.cell_name(rise.low), design.cell_name(rise.high))
      "{low} is below {high}, which is at most {most}"
    }
    :above(rise, least) => {
      (low, high) = (design.cell_name(rise.low), design.cell_name(rise.high))
      "{high} is above {low}, which is at least {least}"
    }
    :range(sum, cell, least, most) => {
      others = "without {design.cell_name(cell)} that comes to between {least} and {most}"
      "{equation(design, sum)}, and {others}"
    }
    :combinations(sum, rest, sets) => {
      choices = sets.map(set => digits.list(set).map(digit => "{digit}").join("+"))
      "{narrowed_equation(design, sum, rest)}, which can only be made of {listed(choices, "or")}"
    }
    :arrangements(sum, rest) => {
      "{narrowed_equation(design, sum, rest)}, and some marks are in no way of making that"
    }
    :leftover(region, open_total, parts, rest) => {
      whole = "The empty cells of {region_name(design, region)} total {open_total}"
      taken = listed(parts.map(part => equation(design, part)), "and")
      "{whole}, and taking away {taken} leaves {equation(design, rest)}"
    }
    :locked(region, digit, places) => {
      "The {digit} of {region_name(design, region)} has to be in {cell_list(design, places, "or")}"
    }
    :naked_set(region, cells, set) => {
      names = cell_list(design, cells, "and")
      "In {region_name(design, region)}, {names} use up {digit_list(set, "and")}"
    }
    :hidden_set(region, cells, set) => {
      names = cell_list(design, cells, "and")
      "In {region_name(design, region)}, {digit_list(set, "and")} fit only in {names}"
    }
    :x_wing(digit, first, second) => {
      one_way = cell_list(design, [first.from, second.from], "and")
      other_way = cell_list(design, [first.to, second.to], "and")
      "{links(design, digit, first, second)}. That puts it in {one_way}, or in {other_way}"
    }
    :y_wing(pivot, pivot_marks, first, second, digit) => {
      choice = "{design.cell_name(pivot)} is {digit_list(pivot_marks, "or")}"
      "{choice}, and either way that leaves only {digit} in {cell_list(design, [first, second], "or")}"
    }
    :chain(digit, first, second) => {
      near = cell_list(design, [first.to, second.from], "and")
      far = cell_list(design, [first.from, second.to], "or")
      "{links(design, digit, first, second)}. It can't be in both {near}, which puts it in {far}"
    }
  }
}

fn links(design: Design, digit: Digit, first: Link, second: Link) -> Text {
  parts = [first, second].map(link => {
    "{digit} of {region_name(design, link.region)} is in {cell_list(design, [link.from, link.to], "or")}"
  })

  "The {parts[0]}, and the {parts[1]}"
}

fn region_name(design: Design, region: Size) -> Str { design.regions[region].name }

fn change(design: Design, change: Change) -> Text {
  match change {
    :place(cell, digit) => "{design.cell_name(cell)} is {digit}"
    :remove(removals) => {
      parts = removals.map(
        removal => "{design.cell_name(removal.cell)} isn't {digit_list(removal.digits, "or")}"
      )
      parts.join("; ")
    }
  }
}

fn equation(design: Design, sum: Sum) -> Text {
  "{cell_names(design, sum.cells).join(" + ")} = {sum.total}"
}

fn narrowed_equation(design: Design, sum: Sum, rest: Sum) -> Text {
  if rest == sum { return equation(design, sum) }
  "{equation(design, sum)} leaves {equation(design, rest)}"
}

fn cell_names(design: Design, cells: [Cell]) -> List<Text> {
  cells.map(cell => design.cell_name(cell))
}

fn cell_list(design: Design, cells: [Cell], conjunction: Str) -> Text {
  listed(cell_names(design, cells), conjunction)
}

fn digit_list(set: DigitSet, conjunction: Str) -> Text {
  listed(digits.list(set).map(digit => "{digit}"), conjunction)
}

// Returns a list such as "a, b and c".
fn listed(items: [Text], conjunction: Str) -> Text {
  if items.size < 2 { return items.join("") }
  "{items[..items.size - 1].join(", ")} {conjunction} {items[items.size - 1]}"
}
