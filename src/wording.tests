import ./board { Board }
import ./design_file
import ./geometry { Geometry }
import ./plain
import ./reasoning
import ./step { Removal, Technique }

test "every rule of a design is stated" {
  design = design_file.parse("""
    grid 6x6 digits 7
    rows
    columns
    boxes 2x3
    diagonals
    region r1c1 r6c5
    sum 8 r1c2 r3c4
    cage 9 r5c1-r5c3
    rise r2c3-r2c1
    rise r4c4 r3c4
    """)
  expect Wording.new(design).rules(design.sums, outline.sum_outlines(design)).lines() == [
    "Fill each cell with a digit from 1 to 7.",
    "No digit repeats in a row.",
    "No digit repeats in a column.",
    "No digit repeats in a box, which is 2 high and 3 wide.",
    "No digit repeats on either long diagonal.",
    "No digit repeats in region 1: r1c1 r6c5.",
    "r1c2 + r3c4 = 8.",
    "r5c1 + r5c2 + r5c3 = 9, with no repeats.",
    "r2c3 < r2c2 < r2c1.",
    "r4c4 < r3c4.",
  ]
}

// The short rules under an HTML picture, after the one about digits.
fn short_rules(rules: Str) -> List<Text> {
  design = design_file.parse("grid 3x5 digits 16\n{rules}")
  text = Wording.new(design, is_short: true).rules(design.sums, outline.sum_outlines(design))
  text.lines()[1..].map(line => copy line)
}

test "short rules still state a sum that's in pieces or crosses an outline" {
  expect short_rules("cage 5 r1c1 r2c2") == ["r1c1 + r2c2 = 5, with no repeats."]
  expect short_rules("sum 5 r1c1 r2c2\ncage 5 r1c1 r1c2\nsum 5 r1c2 r1c3\nrise r3c1 r3c2")
    == [dashed_key, sign_key, "r1c1 + r2c2 = 5.", "r1c2 + r1c3 = 5."]
}

test "a second sum of an outline's cells is left out, unless it says more" {
  expect short_rules("cage 5 r1c1 r1c2\n{each("cage", "sum")} 5 r1c2 r1c1") == [dashed_key]
  expect short_rules("sum 5 r1c1 r1c2\nsum 5 r1c2 r1c1") == [zigzag_key, may_repeat_note]
  expect short_rules("sum 5 r1c1 r1c2\ncage 5 r1c2 r1c1")
    == [zigzag_key, "r1c2 + r1c1 = 5, with no repeats.", may_repeat_note]
  expect short_rules("sum 5 r1c1 r1c2\nsum 6 r1c2 r1c1")
    == [zigzag_key, "r1c2 + r1c1 = 6.", may_repeat_note]
  expect short_rules("sum 5 r1c1 r1c2\nsum 5 r1c1") == [zigzag_key, "r1c1 = 5.", may_repeat_note]
}

test "short rules leave out a sum whose total has a sign beside it" {
  expect short_rules("cage 100 r3c5-r2c2\nrise r1c2 r2c2") == [dashed_key, sign_key]
}

fn change(design: Design, made: Change) -> Text {
  var out = ""
  Wording.new(design).add_change(edit out, made)
  out
}

test "a change names each cell and digit" {
  design = design_file.parse("grid 2x3 digits 9")
  expect change(design, :place(3, 9)) == "r2c1 is 9"
  expect change(design, :remove([
    Removal { cell: 0, digits: 0b1101 },
    Removal { cell: 5, digits: 0b10 },
  ])) == "r1c1 isn't 1, 3 or 4; r2c3 isn't 2"
}

// Words the first use of a technique on these clues.
fn first_use(technique: Technique, design_text: Str, clues: Str) -> Text {
  design = design_file.parse(design_text)
  geometry = Geometry.new(design)
  deduction =
    reasoning.find(technique, Board.new(design, geometry, plain.clues_of(clues))) else return "none"
  Wording.new(design).step(Step { technique, deduction })
}

test "singles are explained" {
  square = "grid 3x3 digits 3\nrows\ncolumns"
  expect first_use(:hidden_single, square, "1...1....")
    == "Hidden single. There's just one place for 1 in row 3, so r3c3 is 1."
  expect first_use(:naked_single, square, "1...2....")
    == "Naked single. Every other digit is ruled out of r1c2, so r1c2 is 3."
}

test "rises and sums are explained" {
  rise = "grid 1x2 digits 4\nrise r1c1 r1c2"
  expect first_use(:rise, rise, "..")
    == "Rise. r1c1 is below r1c2, which is at most 4, so r1c1 isn't 4."
  expect first_use(:rise, rise, "2.")
    == "Rise. r1c2 is above r1c1, which is at least 2, so r1c2 isn't 1 or 2."

  cage = "grid 1x3 digits 5\ncage 11 r1c1-r1c3"
  expect first_use(:sum_remainder, cage, "2.4")
    == "Rest of a sum. r1c1 + r1c2 + r1c3 = 11, with 6 filled in, so r1c2 is 5."
  expect first_use(:sum_range, cage, "..4")
    == "Range of a sum. r1c1 + r1c2 + r1c3 = 11, and without r1c1 that comes to between 5 and 9, so r1c1 isn't 1."
  expect first_use(:sum_combinations, cage, "..4")
    == "Combinations. r1c1 + r1c2 + r1c3 = 11 leaves r1c1 + r1c2 = 7, which can only be made of 2+5, so r1c1 isn't 1 or 3; r1c2 isn't 1 or 3."
}

test "confined digits are explained" {
  expect first_use(:locked_digit, "grid 2x3 digits 3\nrows\nregion r1c1 r1c2 r2c1", "..3...")
    == "Locked digit. The 1 of row 1 has to be in r1c1 or r1c2, so r2c1 isn't 1."
  expect first_use(:naked_pair, "grid 2x4 digits 4\nrows\nregion r1c1 r1c2 r2c1", "..34....")
    == "Naked pair. In row 1, r1c1 and r1c2 use up 1 and 2, so r2c1 isn't 1 or 2."
  expect first_use(:hidden_pair, "grid 2x4 digits 4\nrows\nboxes 2x2", "....12..")
    == "Hidden pair. In row 1, 1 and 2 fit only in r1c3 and r1c4, so r1c3 isn't 3 or 4; r1c4 isn't 3 or 4."
}

test "arrangements and region totals are explained" {
  expect first_use(:sum_arrangements, "grid 1x2 digits 3\ncage 4 r1c1 r1c2", "..")
    == "Arrangements. r1c1 + r1c2 = 4, and some marks are in no way of making that, so r1c1 isn't 2; r1c2 isn't 2."
  expect first_use(:region_total, "grid 1x4 digits 4\nrows\nsum 6 r1c1 r1c2", "...1")
    == "Region total. The empty cells of row 1 total 9, and taking away r1c1 + r1c2 = 6 leaves r1c3 = 3, so r1c3 isn't 2 or 4."
}

test "chains are explained" {
  rectangle = "grid 3x3 digits 3\nrows\nregion r1c1-r3c1\nregion r1c2 r2c2"
  expect first_use(:x_wing, rectangle, "..3..3...")
    == "X-wing. The 1 of row 1 is in r1c1 or r1c2, and the 1 of row 2 is in r2c2 or r2c1. That puts it in r1c1 and r2c2, or in r1c2 and r2c1, so r3c1 isn't 1."
  expect first_use(:two_link_chain, rectangle, "..3..3...")
    == "Two-link chain. The 1 of row 1 is in r1c1 or r1c2, and the 1 of row 2 is in r2c2 or r2c1. It can't be in both r1c2 and r2c2, which puts it in r1c1 or r2c1, so r3c1 isn't 1."

  // The bottom row's clues leave the first three cells with 1 or 2, 1 or 3, and 2 or 3.
  wing = "grid 2x4 digits 3\ncolumns\nregion r1c1 r1c2\nregion r1c1 r1c3\nregion r1c2 r1c4\nregion r1c3 r1c4"
  expect first_use(:y_wing, wing, "....321.")
    == "Y-wing. r1c1 is 1 or 2, and either way that leaves only 3 in r1c2 or r1c3, so r1c4 isn't 3."
}
