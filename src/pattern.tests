import ./design_file
import ./plain

fn three_by_three(lines: Str) -> Design { design_file.parse("grid 3x3 digits 9\n{lines}") }

fn pattern_for(lines: Str, count: Str) -> Pattern {
  Pattern.new(three_by_three(lines), ClueCount.read(count)) else panic("the count can be met")
}

test "each set of partners gets one trial" {
  expect pattern_for("", "").free == [0, 1, 2, 3, 4, 5, 6, 7, 8]
  expect pattern_for("symmetry half-turn", "").free == [0, 1, 2, 3, 4]
  expect pattern_for("symmetry quarter-turn", "").free == [0, 1, 4]
  expect pattern_for("symmetry mirror", "").free == [0, 1, 3, 4, 6, 7]
}

test "a count settles the cells that it leaves no choice about" {
  (odd, even) = (pattern_for("symmetry half-turn", "3"), pattern_for("symmetry half-turn", "4"))
  expect odd.free == [0, 1, 2, 3] and odd.blanks == []
  expect even.free == [0, 1, 2, 3] and even.blanks == [4]
  expect pattern_for("symmetry half-turn", "3-4").free == [0, 1, 2, 3, 4]
  expect pattern_for("", "0").free == [] and pattern_for("", "0").blanks.size == 9
}

expect Pattern.new(three_by_three("symmetry quarter-turn"), ClueCount.read("2-3")) is none
expect possible_counts(three_by_three("symmetry quarter-turn")) == [0, 1, 4, 5, 8]

const drawn = "clues\n* 7 *\n. * *\n* * ?"

test "a drawn cell settles its partners" {
  lines = "symmetry mirror\n{drawn}"
  expect pattern_for(lines, "").free == [0, 4, 7] and pattern_for(lines, "").blanks == [3, 5]
  expect possible_counts(three_by_three(lines)) == [3, 4, 5, 6, 7]
}

test "the check rejects a cell that isn't as it was drawn" {
  expect passes(drawn, ".7......1") and passes(drawn, "172.34568")
  expect not passes(drawn, each(".6......1", "........1", ".7.......", ".7.2....1"))
}

test "the check rejects too few clues and too many" {
  counts = ["0-1", "2", "1-2", "2-3", "3-9"].map(count => ClueCount.read(count))
  expect counts.map(count => is_as_asked(three_by_three(""), count, plain.clues_of("12.......")))
    == [false, true, true, true, false]
}

fn passes(lines: Str, clues: Str) -> Bool {
  is_as_asked(three_by_three(lines), none, plain.clues_of(clues))
}

test passes {
  "", "1........"                      => true
  "symmetry half-turn", "1...5...2"    => true
  "symmetry half-turn", "1.2......"    => false
  "symmetry mirror", "1.2....3."       => true
  "symmetry mirror", "1.....2.."       => false
  "symmetry quarter-turn", ".1.2.3.4." => true
  "symmetry quarter-turn", ".1.....4." => false
}
