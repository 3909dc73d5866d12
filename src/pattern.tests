import ./design_file
import ./plain

fn three_by_three(lines: Str) -> Design { design_file.parse("grid 3x3 digits 9\n{lines}") }

test "each set of partners gets one trial" {
  expect Pattern.new(three_by_three("")).free == [0, 1, 2, 3, 4, 5, 6, 7, 8]
  expect Pattern.new(three_by_three("symmetry half-turn")).free == [0, 1, 2, 3, 4]
  expect Pattern.new(three_by_three("symmetry quarter-turn")).free == [0, 1, 4]
  expect Pattern.new(three_by_three("symmetry mirror")).free == [0, 1, 3, 4, 6, 7]
}

fn passes(lines: Str, clues: Str) -> Bool {
  is_as_asked(three_by_three(lines), plain.clues_of(clues))
}

test passes {
  "", "1........"                      => true
  "symmetry half-turn", "1...5...2"    => true
  "symmetry half-turn", "1.2......"    => false
  "symmetry mirror", "1.2....3."       => true
  "symmetry mirror", "1.....2.."       => false
  "symmetry quarter-turn", ".1.2.3.4." => true
  "symmetry quarter-turn", ".1.....4." => false
}
