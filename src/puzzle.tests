import ./design_file
import ./plain
import ./step { Removal }

fn explain_square(clues: Str) -> Puzzle? {
  design = design_file.parse("grid 2x2 digits 2\nrows\ncolumns")
  Puzzle.explain(design, Geometry.new(design), plain.clues_of(clues), [1, 2, 2, 1])
}

test "a puzzle needs something to solve, and a way to solve it" {
  expect explain_square("1221") is none and explain_square("....") is none
  puzzle = explain_square("1...") else panic("one clue is enough")
  expect puzzle.steps.size == 3 and puzzle.clue_count() == 1
  expect puzzle.hardest == :last_cell and puzzle.grade() == :easy
}

test "the checks reject what's wrong" {
  expect is_correct(:place(1, 2), [1, 2]) and not is_correct(:place(1, 1), [1, 2])
  expect is_correct(:remove([Removal { cell: 1, digits: 0b101 }]), [1, 2])
  expect not is_correct(:remove([Removal { cell: 1, digits: 0b110 }]), [1, 2])
  expect not agrees(plain.clues_of(".1"), [1, 2])
  expect not reaches_every_cell([], plain.clues_of("1."))
}

test "the order of two sums that overlap doesn't decide the grade" {
  (pair, triple) = ("sum 7 r1c1-r1c2\n", "sum 9 r1c2-r1c4\n")
  design =
    design_file.parse("grid 5x5 digits 5\nrows\ncolumns\n" + each(pair + triple, triple + pair))
  clues = plain.clues_of("........45..3.....51.....")
  answer = plain.clues_of("2513413245543123245141523").filter_map(digit => digit)
  expect Puzzle.explain(design, Geometry.new(design), clues, answer)?.hardest == :region_total
}
