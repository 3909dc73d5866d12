import ./design_file
import ./step { Removal }

test "every rule of a design is stated" {
  design = design_file.parse("""
    grid 6x6 digits 7
    rows
    columns
    boxes 2x3
    diagonals
    region r1c1 r6c5
    sum 8 r1c2 r3c4
    cage 9 r5c1-r5c3
    rise r2c3-r2c1
    rise r4c4 r3c4
    """)
  expect rules(design) == [
    "Fill each cell with a digit from 1 to 7.",
    "No digit repeats in a row.",
    "No digit repeats in a column.",
    "No digit repeats in a box, which is 2 high and 3 wide.",
    "No digit repeats on either long diagonal.",
    "No digit repeats in region 1: r1c1 r6c5.",
    "r1c2 + r3c4 = 8.",
    "r5c1 + r5c2 + r5c3 = 9, with no repeats.",
    "r2c3 < r2c2 < r2c1.",
    "r4c4 < r3c4.",
  ]
}

test "a change names each cell and digit" {
  design = design_file.parse("grid 2x3 digits 9")
  expect change(design, :place(3, 9)) == "r2c1 is 9"
  expect change(design, :remove([
    Removal { cell: 0, digits: 0b1101 },
    Removal { cell: 5, digits: 0b10 },
  ])) == "r1c1 isn't 1, 3 or 4; r2c3 isn't 2"
}
