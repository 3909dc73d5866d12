// A puzzle as plain text.
import ./design { Cell, Clues, Design, Rise }
import ./outline
import ./puzzle { Puzzle }
import ./wording

pub fn page(puzzle: Puzzle, heading: Str, with_answer: Bool) -> Text {
  design = puzzle.design
  var out = "{heading}\n{wording.summary(puzzle)}\n\n{grid(design, puzzle.clues)}\n"
  for rule in wording.rules(design) { out.add("{rule}\n") }
  out.add("{wording.notation}\n\n")
  if not with_answer { return out }

  out.add("Answer\n\n{grid(design, puzzle.solution.map(digit => some(digit)))}\n")
  out.add("{wording.pencil_marks}\n")
  for at, step in puzzle.steps { out.add("{at + 1}. {wording.step(design, step)}\n") }
  out + "\n"
}

// Draws on a canvas in which a cell is 4 wide and 2 high, counting its left and top edges.
fn grid(design: Design, clues: Clues) -> Text {
  var canvas = List.filled(2 * design.rows + 1, List.filled(4 * design.columns + 1, u8(' ')))
  for cell, clue in clues {
    (y, x) = center(design, cell)
    canvas[y][x - 1..x + 1].copy_from(
      if clue is some(digit) { "{digit}".pad_start(2) } else { " ." }
    )
  }

  for edge in outline.walls(design) {
    (y, x) = (2 * edge.row, 4 * edge.column)
    if edge.is_across {
      for step in 0..=4 { draw_line(edit canvas[y][x + step], '-') }
    } else {
      for step in 0..=2 { draw_line(edit canvas[y + step][x], '|') }
    }
  }

  for rise in design.rises { draw_rise(edit canvas, design, rise) }

  var out = "  "
  for column in 1..=design.columns { out.add("{column}".pad_start(4)) }
  out.add("\n")
  for y, line in canvas {
    label = if y % 2 == 1 { "{y / 2 + 1}" } else { "" }
    out.add("{label.pad_start(2)} {line.utf8_lossy()}\n")
  }

  out
}

fn draw_line(edit spot: u8, line: u8) {
  spot = if spot == ' ' or spot == line { line } else { '+' }
}

fn center(design: Design, cell: Cell) -> (Int, Int) {
  (2 * (cell / design.columns) + 1, 4 * (cell % design.columns) + 2)
}

// The sign goes between the two cells, and points at the smaller digit.
fn draw_rise(edit canvas: [List<u8>], design: Design, rise: Rise) {
  (low_y, low_x) = center(design, rise.low)
  (high_y, high_x) = center(design, rise.high)
  canvas[(low_y + high_y) / 2][(low_x + high_x) / 2] = if low_x < high_x {
    '<'
  } else if low_x > high_x {
    '>'
  } else if low_y < high_y {
    '^'
  } else {
    'v'
  }
}
