// A grid as an SVG picture.
import markup
import ./design { Cell, Clues, Design, Rise }
import ./digits { Digit }
import ./outline { SumOutline }

const side = 48    // of a cell
const margin = 22  // for the numbers of the rows and columns
const inset = 4    // from a cell's edge to a sum's outline

// Each stroke of a zigzag runs this far along the outline, and this far in or out.
const zigzag_run = 4
const zigzag_depth = 3

// A total's usual font, and the most that one of its digits takes across.
const total_size = 11
const total_digit_width = 7

// A sign that would hide part of a total moves this far right, which leaves this width for it.
const sign_shift = 12
const crowded_width = 23

const tints = [
  "#f2c94c", "#56ccf2", "#6fcf97", "#eb8fb0", "#7a2ee6", "#ff6a00", "#707070", "#b4e600", "#00787a",
]

data Point { x: Int, y: Int }

// With a solution, the digits that aren't clues are drawn in a lighter hand.
pub fn svg(design: Design, outlines: [SumOutline], clues: Clues, solution: [Digit]?) -> Html {
  var parts = shading(design) + [lines(design)] + labels(design)
  for each in outlines { parts.push(sum_outline(design, each)) }

  crowding = outlines.flat_map(each => copy each.crowding_signs)
  for rise in design.rises {
    parts.push(rise_sign(design, rise, is_moved: crowding.has(rise)))
  }

  for cell, clue in clues {
    if clue is some(digit) {
      parts.push(digit_in(design, cell, digit, "#000", "bold"))
    } else if solution is some(filled) {
      parts.push(digit_in(design, cell, filled[cell], "#2456a6", "normal"))
    }
  }

  (width, height) = (design.columns * side + 2 * margin, design.rows * side + 2 * margin)
  """
    <svg xmlns="http://www.w3.org/2000/svg" width="{width}" height="{height}" viewBox="0 0 {width} {height}" font-family="sans-serif">{parts}</svg>
    """
}

fn corner(row: Int, column: Int) -> Point {
  Point { x: margin + column * side, y: margin + row * side }
}

fn center(design: Design, cell: Cell) -> Point {
  top_left = corner(cell / design.columns, cell % design.columns)
  Point { x: top_left.x + side / 2, y: top_left.y + side / 2 }
}

fn digit_in(design: Design, cell: Cell, digit: Digit, color: Str, weight: Str) -> Html {
  at = center(design, cell)
  "<text x='{at.x}' y='{at.y + 9}' font-size='24' text-anchor='middle' fill='{color}' font-weight='{weight}'>{digit}</text>"
}

fn labels(design: Design) -> List<Html> {
  List.filled_by(design.rows, row => label(margin / 2, corner(row, 0).y + side / 2 + 4, row + 1))
    + List.filled_by(
      design.columns,
      column => label(corner(0, column).x + side / 2, margin - 7, column + 1),
    )
}

fn label(x: Int, y: Int, number: Int) -> Html {
  "<text x='{x}' y='{y}' font-size='11' text-anchor='middle' fill='#777'>{number}</text>"
}

// The regions that have no walls are tinted, for as long as each can have a color of its own.
// Tints would blend, so a cell that's in several has an upright stripe of each.
fn shading(design: Design) -> List<Html> {
  walled = outline.walled_regions(design)
  var tinted = design.regions.filter(region => {
    region.kind is not :row | :column | :cage and not walled.has(region)
  })

  tinted.truncate(tints.size)
  var parts = List<Html>()
  for index, region in tinted {
    var path = ""
    for cell in region.cells {
      stripe = tinted[..index].count(other => other.cells.has(cell))
      stripe_count = tinted.count(other => other.cells.has(cell))
      (left, right) = (side * stripe / stripe_count, side * (stripe + 1) / stripe_count)
      at = corner(cell / design.columns, cell % design.columns)
      path.add("M{at.x + left} {at.y}h{right - left}v{side}h-{right - left}z")
    }

    parts.push("<path d='{path}' fill='{tints[index]}' fill-opacity='0.35'/>")
  }

  parts
}

fn lines(design: Design) -> Html {
  var thin = "", thick = ""
  for row in 1..design.rows {
    thin.add("M{margin} {corner(row, 0).y}h{design.columns * side}")
  }

  for column in 1..design.columns {
    thin.add("M{corner(0, column).x} {margin}v{design.rows * side}")
  }

  for edge in outline.walls(design) {
    at = corner(edge.row, edge.column)
    thick.add("M{at.x} {at.y}{if edge.is_across { "h" } else { "v" }}{side}")
  }

  "<path d='{thin}' fill='none' stroke='#aaa'/><path d='{thick}' fill='none' stroke='#000' stroke-width='3' stroke-linecap='square'/>"
}

fn sum_outline(design: Design, drawn: SumOutline) -> Html {
  SumOutline { sum, is_dashed, total_cell, crowding_signs } = drawn
  centers = Set.of(sum.cells.map(cell => center(design, cell)))
  var path = ""
  for at in centers {
    for (dx, dy) in [(0, -1), (1, 0), (0, 1), (-1, 0)] {
      if centers.has(at.moved(dx, dy, side)) { continue }
      middle = at.moved(dx, dy, side / 2 - inset)
      before = reach(centers, at.moved(dy, dx, side), dx, dy)
      after = reach(centers, at.moved(-dy, -dx, side), dx, dy)
      if is_dashed {
        (from, to) = (middle.moved(dy, dx, before), middle.moved(dy, dx, -after))
        path.add("M{from.x} {from.y}L{to.x} {to.y}")
      } else {
        path.add(zigzag(middle, before, after, dx, dy))
      }
    }
  }

  first = center(design, total_cell)
  (x, y) = (first.x - side / 2 + 2, first.y - side / 2 + 2)
  line: Html = if is_dashed {
    """
      <path d="{path}" fill="none" stroke="#333" stroke-dasharray="4 3"/>
      """
  } else {
    "<path d='{path}' fill='none' stroke='#333' stroke-linejoin='round'/>"
  }

  usual_width = total_digit_width * "{sum.total}".size
  width = if crowding_signs.is_empty() { usual_width } else { min(usual_width, crowded_width) }
  """
    {line}
    <rect x="{x}" y="{y}" width="{width + 2}" height="12" fill="#fff"/>
    <text x="{x + 1}" y="{y + 10}" font-size="{total_size * width / usual_width}">{sum.total}</text>
    """
}

// A side that faces (dx, dy), and runs on each way from its middle. Every second point is pulled
// inward. A corner is an odd number of strokes from the middle, so the sides still meet there.
fn zigzag(middle: Point, before: Int, after: Int, dx: Int, dy: Int) -> Text {
  var path = ""
  for along in -after..=before by zigzag_run {
    depth = if along % (2 * zigzag_run) == 0 { zigzag_depth } else { 0 }
    at = middle.moved(dy, dx, along).moved(dx, dy, -depth)
    path.add("{if path.is_empty() { "M" } else { "L" }}{at.x} {at.y}")
  }

  path
}

// How far an outline that faces (dx, dy) runs from the middle of a cell toward the cell beside it.
// It stops short at an outer corner, and runs over at an inner one.
fn reach(centers: Set<Point>, beside: Point, dx: Int, dy: Int) -> Int {
  if not centers.has(beside) { return side / 2 - inset }
  if centers.has(beside.moved(dx, dy, side)) { side / 2 + inset } else { side / 2 }
}

fn Point.moved(self, dx: Int, dy: Int, distance: Int) -> Point {
  Point { x: @x + dx * distance, y: @y + dy * distance }
}

// The sign sits on the edge between the two cells, and points at the smaller digit.
fn rise_sign(design: Design, rise: Rise, is_moved: Bool) -> Html {
  (low, high) = (center(design, rise.low), center(design, rise.high))
  (dx, dy) = ((high.x - low.x).sign(), (high.y - low.y).sign())
  shift = if is_moved { sign_shift } else { 0 }
  middle = low.moved(dx, dy, side / 2).moved(1, 0, shift)
  (tip, mouth) = (middle.moved(dx, dy, -4), middle.moved(dx, dy, 4))
  (left, right) = (mouth.moved(dy, dx, 6), mouth.moved(dy, dx, -6))
  """
    <circle cx="{middle.x}" cy="{middle.y}" r="9" fill="#fff"/>
    <path d="M{left.x} {left.y}L{tip.x} {tip.y}L{right.x} {right.y}" fill="none" stroke="#000" stroke-width="2"/>
    """
}
