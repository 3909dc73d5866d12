// A slow and obvious solver, and random designs, for the other tests to share.
import random { Rng }
import ./design { Cell, Clues, Design, Mark, Symmetry }
import ./design_file
import ./digits { Digit, DigitSet, highest, lowest, only }
import ./pattern { ClueCount }

pub const classic = "grid 9x9 digits 9\nrows\ncolumns\nboxes 3x3"

pub const samples = embed "../designs/"

// Returns the text of a file in designs/.
pub fn sample(name: Str) -> Text {
  (_, text) = samples.first_where(((file, _)) => file == name) else panic("there's no such sample")
  text.utf8_lossy()
}

// A design with over 64 regions, more than four of them at some cells, and 77 rises and sums.
pub fn crowded() -> Text {
  var text = "{classic}\ndiagonals\nrise r1c1-r1c3\nrise r9c9-r6c9\n"
  for row in 1..=9 {
    for column in 1..=8 {
      pair = "r{row}c{column} r{(row + 3) % 9 + 1}c{column + 1}"
      text.add(
        if (row * 8 + column) % 9 < 4 or row == 5 { "cage ? {pair}\n" } else { "sum ? {pair}\n" }
      )
    }
  }

  text
}

// Returns up to `limit` solutions, by trying each digit in each empty cell in turn.
pub fn solutions(design: Design, clues: Clues, limit: Int) -> List<List<Digit>> {
  var found = List<List<Digit>>(), grid = copy clues
  if every cell in 0..grid.size { grid[cell] is none or keeps_rules(design, grid, cell) } {
    extend(design, edit grid, limit, edit found)
  }

  found
}

fn extend(design: Design, edit grid: Clues, limit: Int, edit found: List<List<Digit>>) {
  cell = grid.find(none) else {
    found.push(grid.filter_map(digit => digit))
    return
  }

  for digit in 1..=design.top_digit {
    grid[cell] = digit
    if found.size < limit and keeps_rules(design, grid, cell) {
      extend(design, edit grid, limit, edit found)
    }
  }

  grid[cell] = none
}

fn keeps_rules(design: Design, grid: Clues, cell: Cell) -> Bool {
  design.regions.all(region => {
    not region.cells.has(cell) or region.cells.count(other => grid[other] == grid[cell]) == 1
  })
    and design.sums.all(sum => {
      sum.cells.any(each => grid[each] is none)
        or sum.cells.sum(each => grid[each] else 0) == sum.total
    })
    and design.rises.all(rise => (grid[rise.low] else 0) < (grid[rise.high] else 99))
}

// Returns a design of up to `max_side` cells a side, with a mix of rules that may have no solution.
pub fn random_design(edit rng: Rng, max_side: Int) -> Design {
  design_file.parse(random_design_text(edit rng, max_side))
}

pub fn random_design_text(edit rng: Rng, max_side: Int) -> Text {
  rows = rng.between(2, max_side)
  columns = if rng.chance(0.7) { rows } else { rng.between(2, max_side) }
  top = max(rows, columns) + Int(rng.chance(0.2))
  var lines: List<Text> = ["grid {rows}x{columns} digits {top}"]
  for rule in ["rows", "columns"] {
    if rng.chance(0.9) { lines.push(rule) }
  }

  if rows == columns and rows % 2 == 0 and rng.chance(0.7) { lines.push("boxes 2x{rows / 2}") }
  names = List.filled_by(rows * columns, at => "r{at / columns + 1}c{at % columns + 1}")
  for _ in 0..rng.below(2 * rows) {
    (row, column) = (rng.between(1, rows - 1), rng.between(1, columns - 1))
    scattered = rng.sample(names, rng.between(1, min(top, 4)))
    cells = if rng.chance(0.5) {
      scattered.join(" ")
    } else {
      "r{row}c{column}-r{row}c{min(column + 2, columns)}"
    }

    lines.push(match rng.below(8) {
      0 => "region {cells}"
      1 => "sum {rng.between(scattered.size, scattered.size * top)} {scattered.join(" ")}"
      2 | 3 => "sum ? {cells}"
      4 | 5 => "cage ? {cells}"
      6 => "rise r{row}c{column} r{row + 1}c{column}"
      else => "rise r{row}c{column + 1} r{row}c{column}"
    })
  }

  lines.join("\n")
}

pub fn random_symmetry(edit rng: Rng, design: Design) -> Symmetry? {
  fitting = Symmetry.all.filter(each => each != :quarter_turn or design.rows == design.columns)
  if rng.chance(0.8) { rng.choice(fitting) } else { none }
}

// The drawing suits the design's symmetry, and leaves room for an empty cell. Its digits may break
// the rules.
pub fn random_drawing(edit rng: Rng, design: Design) -> List<Mark>? {
  if rng.chance(0.4) { return none }
  var marks = List.filled(design.cell_count(), Mark.free)
  density = rng.choice([0.1, 0.3, 1.0]) else 0.0
  for cell in design.cells() {
    partners = design.partners(cell)
    if partners[0] != cell or not rng.chance(density) { continue }
    is_empty = cell == 0 or rng.chance(0.5)
    for partner in rng.sample(partners, rng.between(1, partners.size)) {
      marks[partner] = if is_empty {
        :empty
      } else if rng.chance(0.8) {
        :any_digit
      } else {
        :digit(rng.between(1, design.top_digit))
      }
    }
  }

  marks
}

// Most are near the fewest clues that a puzzle can have.
pub fn random_count(edit rng: Rng, design: Design) -> ClueCount? {
  if rng.chance(0.3) { return none }
  least = rng.between(0, design.cell_count() / (rng.choice([1, 2, 3, 3]) else 1))
  ClueCount { least, most: least + (rng.choice([0, 0, 1, 3, 100]) else 0) }
}

// Reads clues from a digit or a dot for each cell.
pub fn clues_of(text: Str) -> Clues { text.bytes.map(byte => Digit.of(Int(byte) - Int('0'))) }

// Returns a design with up to 16 digits, whose cages run across the ends of its rows.
pub fn random_cages(edit rng: Rng) -> Design {
  top = rng.choice([4, 5, 6, 7, 16]) else 4
  rows = if top == 16 { 2 } else { top }
  columns = top - Int(rng.chance(0.2))
  var lines: List<Text> = ["grid {rows}x{columns} digits {top}", "rows", "columns"], at = 0
  names = List.filled_by(rows * columns, cell => "r{cell / columns + 1}c{cell % columns + 1}")
  while at < names.size {
    end = min(at + rng.between(1, 4), names.size)
    if rng.chance(0.7) { lines.push("cage ? {names[at..end].join(" ")}") }
    at = end
  }

  if rng.chance(0.5) {
    lines.push("region {rng.sample(names, rng.between(3, 4)).join(" ")}")
  }

  if rng.chance(0.5) { lines.push("rise r1c1 r1c2 r2c2") }
  design_file.parse(lines.join("\n"))
}

// Returns every way to choose `count` different digits from the pool that add up to the total.
pub fn combinations(pool: DigitSet, count: Int, total: Int) -> List<DigitSet> {
  var found = List<DigitSet>()
  add_combinations(edit found, 0, pool, count, total)
  found
}

fn add_combinations(
  edit found: List<DigitSet>,
  chosen: DigitSet,
  pool: DigitSet,
  count: Int,
  total: Int,
) {
  if count == 0 {
    if total == 0 { found.push(chosen) }
    return
  }

  var rest = pool
  while rest != 0 and count * lowest(rest) <= total <= count * highest(rest) {
    digit = lowest(rest)
    rest &= rest - 1
    add_combinations(edit found, chosen | only(digit), rest, count - 1, total - digit)
  }
}
