// A puzzle as plain text.
import ./design { Cell, Design, Rise }
import ./digits { Digit }
import ./outline
import ./puzzle { Puzzle }
import ./wording { Wording }

// What all of a design's pages share: an empty grid, and where in it each cell's dot is.
pub type Sheet { wording: read Wording, empty_grid: List<Ascii>, dots: List<Size> }

pub fn Sheet.new(design: Design, wording: Wording) -> Sheet {
  empty_grid: List<Ascii> = draw_grid(design).map(byte => byte)
  dots = List.filled_by(empty_grid.size, at => Size(at)).filter(at => empty_grid[at] == '.')
  Sheet { wording, empty_grid, dots }
}

pub fn Sheet.add_page(self, edit out: Text, puzzle: Puzzle, heading: Str, with_answer: Bool) {
  var grid = copy @empty_grid
  for cell, clue in puzzle.clues {
    if clue is some(digit) { @write_in(edit grid, cell, digit) }
  }

  out.add("{heading}\n{wording.summary(puzzle)}\n\n{grid.as_str()}\n")
  @wording.add_rules(edit out, puzzle.design.sums, outlines: [])
  out.add("{wording.notation}\n\n")
  if not with_answer { return }

  for cell, digit in puzzle.solution { @write_in(edit grid, cell, digit) }
  out.add("Answer\n\n{grid.as_str()}\n{wording.pencil_marks}\n")
  for at, step in puzzle.steps {
    out.add("{at + 1}. ")
    @wording.add_step(edit out, step)
    out.push('\n')
  }

  out.push('\n')
}

inline fn Sheet.write_in(self, edit grid: [Ascii], cell: Cell, digit: Digit) {
  grid[@dots[cell] - 1] = if digit >= 10 { '1' } else { ' ' }
  grid[@dots[cell]] = u8(digit % 10) + '0'
}

// Draws on a canvas in which a cell is 4 wide and 2 high, counting its left and top edges.
fn draw_grid(design: Design) -> List<u8> {
  var canvas = List.filled(2 * design.rows + 1, List.filled(4 * design.columns + 1, u8(' ')))
  for cell in 0..design.cell_count() {
    (y, x) = center(design, cell)
    canvas[y][x] = '.'
  }

  for edge in outline.walls(design) {
    (y, x) = (2 * edge.row, 4 * edge.column)
    if edge.is_across {
      for step in 0..=4 { draw_line(edit canvas[y][x + step], '-') }
    } else {
      for step in 0..=2 { draw_line(edit canvas[y + step][x], '|') }
    }
  }

  for rise in design.rises { draw_rise(edit canvas, design, rise) }

  var out = "  "
  for column in 1..=design.columns { out.add("{column}".pad_start(4)) }
  out.add("\n")
  for y, line in canvas {
    label = if y % 2 == 1 { "{y / 2 + 1}" } else { "" }
    out.add("{label.pad_start(2)} {line.utf8_lossy()}\n")
  }

  out.into_bytes()
}

fn draw_line(edit spot: u8, line: u8) {
  spot = if spot == ' ' or spot == line { line } else { '+' }
}

fn center(design: Design, cell: Cell) -> (Int, Int) {
  (2 * (cell / design.columns) + 1, 4 * (cell % design.columns) + 2)
}

// The sign goes between the two cells, and points at the smaller digit.
fn draw_rise(edit canvas: [List<u8>], design: Design, rise: Rise) {
  (low_y, low_x) = center(design, rise.low)
  (high_y, high_x) = center(design, rise.high)
  canvas[(low_y + high_y) / 2][(low_x + high_x) / 2] = if low_x < high_x {
    '<'
  } else if low_x > high_x {
    '>'
  } else if low_y < high_y {
    '^'
  } else {
    'v'
  }
}
