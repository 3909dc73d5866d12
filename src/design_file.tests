fn four(rules: Str) -> Design { parse("grid 4x4 digits 4\n{rules}") }

fn region_cells(rules: Str) -> List<List<Cell>> {
  four(rules).regions.map(region => copy region.cells)
}

fn complaint(text: Str) -> Text {
  _ = parse(text) catch mistake { return "{mistake.line_number}: {mistake.message}" }
  "none"
}

test "rows, columns, boxes and diagonals are regions" {
  expect region_cells("rows")[1] == [4, 5, 6, 7]
  expect region_cells("columns")[3] == [3, 7, 11, 15]
  expect region_cells("boxes 2x2") == [[0, 1, 4, 5], [2, 3, 6, 7], [8, 9, 12, 13], [10, 11, 14, 15]]
  expect region_cells("diagonals") == [[0, 5, 10, 15], [3, 6, 9, 12]]
  expect parse("grid 2x6 digits 6\nboxes 2x3").regions[1]
    == Region { kind: :box, name: "the box at r1c4", cells: [3, 4, 5, 9, 10, 11] }
}

test "a design may have every kind of line" {
  design = parse("""
    # A comment
    grid 2x3 digits 5

    title Puzzle #1
    region r1c1 r2c2-r2c3
    sum 4 r1c1 r2c1
    cage ? r1c2-r1c3
    rise r2c3-r2c1 r1c1
    """)
  expect design == Design {
    title: "Puzzle #1",
    rows: 2,
    columns: 3,
    top_digit: 5,
    regions: [
      Region { kind: :listed, name: "region 1", cells: [0, 4, 5] },
      Region { kind: :cage, name: "the cage at r1c2", cells: [1, 2] },
    ],
    sums: [Sum { cells: [0, 3], total: 4 }],
    open_sums: [[1, 2]],
    rises: [Rise { low: 5, high: 4 }, Rise { low: 4, high: 3 }, Rise { low: 3, high: 0 }],
  }
}

test "regions and cages can be drawn" {
  design = parse("""
    grid 2x3 digits 3
    regions
      a a b
      a b b
    cages
      top top .
      .   end end
    """)
  expect design.regions.map(region => "{region.name} {region.cells}") == [
    "region 1 [0, 1, 3]",
    "region 2 [2, 4, 5]",
    "the cage at r1c1 [0, 1]",
    "the cage at r2c2 [4, 5]",
  ]
  expect design.open_sums == [[0, 1], [4, 5]]
}

test complaint {
  "grid 2x2 digits 2\nregions\na b"          => "3: the drawing ends before row 2"
  "grid 2x2 digits 2\ncages\nab"             => "3: row 1 of the drawing needs 2 labels, with spaces between"
  "grid 2x2 digits 2\nregions\na a\na b"     => "4: region 1 has 3 cells, but there are only 2 digits"
  ""                                         => "1: a design begins with a line such as: grid 9x9 digits 9"
  "\u{feff}grid 32x32 digits 16\r\n"         => "none"
  "grid 33x4 digits 4"                       => "1: expected a size from 1x1 to 32x32, not 33x4"
  "grid 4x4 digits 17"                       => "1: the highest digit has to be from 1 to 16"
  "grid 4x5 digits 4\n\nrows"                => "3: row 1 has 5 cells, but there are only 4 digits"
  "grid 4x5 digits 5\ndiagonals"             => "2: only a square grid has diagonals"
  "grid 4x4 digits 4\nboxes 3x1"             => "2: boxes of 3x1 don't fill the grid evenly"
  "grid 4x4 digits 4\nregion r1c5"           => "2: r1c5 isn't in the grid"
  "grid 4x4 digits 4\nregion r1c1-r1c2 r1c2" => "2: r1c2 is listed twice"
  "grid 4x4 digits 4\nsum 9 r1c1 r1c2"       => "2: expected ? or a total from 2 to 8, not 9"
  "grid 4x4 digits 4\nsum 9"                 => "2: this isn't a rule: sum 9"
  "grid 4x4 digits 4\nrise r1c4 r2c1"        => "2: r1c4 and r2c1 don't share a side"
  "grid 4x4 digits 4\nrise r1c4"             => "2: a rise needs at least two cells"
  "grid 4x4 digits 4\ntitle \u{1b}[2J"       => "2: the title can't be printed"
}

test complaint {
  "grid 4x5 digits 5\nsymmetry half-turn"               => "none"
  "grid 4x5 digits 5\nsymmetry quarter-turn"            => "2: only a square grid can have quarter-turn symmetry"
  "grid 4x4 digits 4\nsymmetry half_turn"               => "2: expected a symmetry of half-turn, quarter-turn or mirror, not half_turn"
  "grid 4x4 digits 4\nsymmetry"                         => "2: this isn't a rule: symmetry"
  "grid 4x4 digits 4\nsymmetry mirror\nsymmetry mirror" => "3: this is a second symmetry line"
}

test "a word that chooses the clues can still be a label" {
  expect parse("grid 1x2 digits 2\ncages\nsymmetry symmetry").open_sums == [[0, 1]]
  expect parse("grid 1x2 digits 2\ncages\nclues .").open_sums == [[0]]
}

test "the clues can be drawn" {
  expect parse("grid 2x2 digits 16\nclues\n12 ?\n# A comment\n. *").drawing
    == [Mark.digit(12), :any_digit, :empty, :free]
}

test complaint {
  "grid 1x2 digits 4\nclues\n* *\nclues\n* *"      => "4: this is a second clues line"
  "grid 1x2 digits 4\nclues 1"                     => "2: this isn't a rule: clues 1"
  "grid 2x2 digits 4\nclues\n* *\nsymmetry mirror" => "4: the drawing ends before row 2, since symmetry starts a rule"
  "grid 2x2 digits 4\nclues\n* x\n* *"             => "3: expected a digit from 1 to 4, ?, . or *, not x"
  "grid 1x2 digits 4\nclues\n* 0"                  => "3: expected a digit from 1 to 4, ?, . or *, not 0"
  "grid 1x2 digits 4\nclues\n* 5"                  => "3: expected a digit from 1 to 4, ?, . or *, not 5"
  "grid 1x2 digits 4\nclues\n1 ?"                  => "3: the drawn clues fill the grid, but a puzzle needs an empty cell"
}

test "a drawing has to suit the symmetry, whichever comes first" {
  (drawing, message) = each(
    ("? *\n* .", "r1c1 is drawn as a clue, but its partner r2c2 is drawn empty"),
    (". *\n3 *", "r2c1 is drawn as a clue, but its partner r1c1 is drawn empty"),
    ("* 1\n* *", "the drawn clues fill the grid, but a puzzle needs an empty cell"),
  )

  (symmetry, clues) = ("symmetry quarter-turn\n", "clues\n{drawing}\n")
  expect complaint("grid 2x2 digits 4\n" + each(symmetry + clues, clues + symmetry))
    == "5: {message}"
}

test "a drawing that's a row short doesn't take the next rule for its last row" {
  // A row that starts with # is a comment.
  row = each("", "# # c c")
  expect complaint("grid 4x4 digits 4\ncages\na a b b\n{row}\nd d e e\nf f g g\nsum 5 r3c1 r4c1")
    == "7: the drawing ends before row 4, since sum starts a rule"
}

const every_kind_of_line = [
  "grid 2x2 digits 9", "title Two words", "rows", "columns", "boxes 1x1", "diagonals",
  "region r1c1 r2c1", "sum 5 r1c1 r2c1", "cage ? r1c1", "rise r1c1-r2c1", "regions", "cages",
  "symmetry mirror", "clues",
]

test "a short drawing is refused at the line after it, whatever that is" {
  (columns, drawn) = (each(1..=4), each(0..2))
  drawing = each("regions\n", "cages\n") + "{"a ".repeat(columns)}\n".repeat(drawn)
  next = every_kind_of_line[each(0..every_kind_of_line.size)]
  expect complaint("grid 2x{columns} digits 9\n{drawing}{next}")
    .starts_with("{drawn + 3}: the drawing ends before row {drawn + 1}")
}

test "a stray byte is never printed or used as another character, and is harmless in a comment" {
  stray: List<u8> = [u8(each(128..256))]
  for line in ["title A", "cages\n", "regions\na"] {
    expect parse(concat(["grid 1x1 digits 1\n{line}", stray]).utf8_lossy()) fails Mistake { .. }
  }

  expect complaint(concat(["grid 1x1 digits 1\n# ", stray]).utf8_lossy()) == "none"
}

const overlapping_rules = [
  "rows",
  "columns",
  "diagonals",
  "boxes 1x2",
  "boxes 2x2",
  "boxes 4x1",
  "region r1c1-r2c2",
  "cage 3 r1c1-r1c2",
  "cage ? r1c1-r2c1",
  "cage ? r2c1-r1c2",
  "cage ? r1c2",
  "cage ? r4c4 r3c3",
  "cages\na a b b\nc c b d\n. . . d\n. . e e",
  "regions\na a b b\na a b b\n. . . .\n. . . .",
]

// That's room for each rule twice. The test compares every two regions.
type Choices = List<u8> where it.size <= 2 * overlapping_rules.size

test "a region's name fits no other region" (choices: Choices) {
  design = four(choices.map(at => overlapping_rules[at % overlapping_rules.size]).join("\n"))
  for named in design.regions {
    for other in design.regions {
      fits = other.name == named.name
        or other.cells.any(
          cell => named.name == "the {other.kind.name} at {design.cell_name(cell)}"
        )
      expect not fits or other.cells == named.cells
    }
  }
}
