// Checking my own puzzle, which is either drawn in full or asked for with --clues 0.
import random { Rng }
import server/scenarios { CommandResult, run_command }
import /src/design { Design }
import /src/design_file
import /src/main {
  expect_stop, no_new_puzzle, one_sum, options_for, puzzles_of, random_run, refusal, small,
  with_clues, with_tool,
}
import /src/plain
import /src/request { Request }
import /src/setter
import /src/step { Grade }

const medium =
  "1.9...78. .6.8..... .7......5 .4....... ...2.4.9. .9.1...73 .5..3..29 ..4...... ..7..9..8"

const famous =
  "8........ ..36..... .7..9.2.. .5...7... ....457.. ...1...3. ..1....68 ..85...1. .9....4.."

const given_killer = """
  grid 9x9 digits 9
  rows
  columns
  boxes 3x3
  cage 24 r1c1 r1c2 r1c3 r2c3 r1c4
  cage 14 r1c5 r2c5 r1c6
  cage 20 r1c7 r1c8 r2c8 r3c8
  cage 14 r1c9 r2c9 r3c9 r4c9
  cage 25 r2c1 r3c1 r3c2 r2c2
  cage 21 r2c4 r3c4 r3c5 r3c6 r3c3
  cage 15 r2c6 r2c7
  cage 24 r3c7 r4c7 r4c6 r5c6
  cage 18 r4c1 r5c1 r5c2 r6c2
  cage 26 r4c2 r4c3 r5c3 r4c4 r4c5
  cage 18 r4c8 r5c8 r5c7 r6c7
  cage 11 r5c4 r6c4 r6c3
  cage 33 r5c5 r6c5 r6c6 r7c5 r8c5
  cage 26 r5c9 r6c9 r6c8 r7c9 r8c9
  cage 22 r6c1 r7c1 r8c1 r9c1 r9c2
  cage 21 r7c2 r7c3 r8c2 r8c3
  cage 19 r7c4 r8c4 r9c4
  cage 12 r7c6 r7c7 r7c8 r8c6
  cage 26 r8c7 r9c7 r8c8 r9c8 r9c9
  cage 8 r9c3
  cage 8 r9c5 r9c6
  """

const medium_killer = """
  grid 4x4 digits 4
  rows
  columns
  boxes 2x2
  cage 3 r1c1 r1c2
  cage 9 r1c3 r1c4 r2c4
  cage 5 r2c1 r3c1
  cage 8 r2c2 r2c3 r3c3
  cage 4 r3c2 r4c2
  cage 4 r4c1
  cage 7 r3c4 r4c3 r4c4
  """

fn check_classic(rows: Str, options: Str) -> CommandResult {
  run_command("- {options}", input: with_clues(plain.classic, rows))
}

test "my own puzzle gets its page, which takes no guesses" with scenarios {
  with_tool(() => {
    design = with_clues(plain.sample("ladders.txt"), "4..... ...... ...... ...4.. ...... ......")
    page = run_command("- --seed 1 --guesses 1", input: design).stdout
    expect page.starts_with(
      "Ladders, no. 1 (seed 1)\nGrade: hard. Hardest deduction: hidden pair. 2 clues."
    )
    expect page.ends_with("\n61. Last cell. Just one cell of row 6 is empty, so r6c4 is 5.\n\n")
    expect_stop(design, "--seed 1 --clues 2 -g hard", 3, 1, no_new_puzzle(2))
  })
}

test "drawing a puzzle that was set gives the same page" with scenarios {
  with_tool(() => {
    options = "--seed 1 -g {each(Grade.all).name}"
    rows = puzzles_of(plain.classic, options)[0]
    look = each("", " --html")
    expect check_classic(rows, "{options} --guesses 1{look}")
      == run_command("- {options}{look}", input: plain.classic)
  })
}

test "I'm told what's wrong with my own puzzle" with scenarios {
  with_tool(() => {
    expect check_classic(medium, "-g hard") == refusal(1, "this puzzle is medium, not hard")
    expect check_classic(medium, "-g easy") == refusal(1, "this puzzle is medium, not easy")
    expect check_classic(medium.replace("1.9", "..9"), "-g hard")
      == refusal(1, "this puzzle has more than one solution: r2c1 can be 1 or 5")
    expect check_classic(medium.replace("1.9", each("1.1", "139")), "")
      == refusal(1, "no way of filling the grid keeps all of the rules")
    expect check_classic(famous, "")
      == refusal(1, "this puzzle has one solution, but needs a guess")
    expect check_classic(famous, "--guesses 2") == refusal(
      1,
      "ran out of guesses before it could tell how many solutions this puzzle has. --guesses searches longer",
    )
    expect check_classic(medium, "--clues 30").exit_code == 2
  })
}

test "a drawing of dots isn't my own puzzle if a total is left to the setter" with scenarios {
  with_tool(() => {
    expect puzzles_of(with_clues(one_sum, ".."), "--seed 1 -n 2").sorted() == [".. =2", ".. =6"]
  })
}

test "with --clues 0, I'm told that my killer has two solutions" with scenarios {
  with_tool(() => {
    result = run_command("- --clues 0 --seed 1", input: given_killer)
    expect result.exit_code == 1 and result.stdout == ""
    expect result.stderr.starts_with("setter: this puzzle has more than one solution: ")
  })
}

test "with --clues 0, my killer is graded, and is one page" with scenarios {
  with_tool(() => {
    expect run_command("- --clues 0 --grade hard --seed 1", input: medium_killer)
      == refusal(1, "this puzzle is medium, not hard")
    expect_stop(medium_killer, "--clues 0 --grade medium --seed 1", 2, 1, no_new_puzzle(2))
    page = run_command("- --clues 0 --grade medium --seed 1", input: medium_killer).stdout
    expect page.starts_with(
      "Puzzle, no. 1 (seed 1)\nGrade: medium. Hardest deduction: range of a sum. 0 clues."
    )
    expect page.ends_with("\n18. Last cell. Just one cell of row 4 is empty, so r4c3 is 2.\n\n")
  })
}

test "with --clues 0, my killer is checked even if its drawing has a *" with scenarios {
  cages = """
    cage 3 r1c1 r1c2
    cage 8 r1c3 r1c4 r2c4
    cage 7 r2c1 r3c1
    cage 7 r2c2 r2c3 r3c3
    cage 4 r3c2 r4c2
    cage 2 r4c1
    cage 9 r3c4 r4c3 r4c4
    """
  with_tool(() => {
    design = with_clues(small + cages, "*... .... ..*. ....")
    result = run_command("- --clues 0-0 --seed 1", input: design)
    expect result.exit_code == 1 and result.stdout == ""
    expect result.stderr.starts_with("setter: this puzzle has more than one solution: ")
  })
}

test "a drawn clue is still a mistake with --clues 0, and a wider range is left to the setter"
    with scenarios {
  with_tool(() => {
    design = with_clues(medium_killer, "{each("1", "?")}{each("...", "***")} .... .... ....")
    expect run_command("- --clues 0", input: design).exit_code == 2
    expect run_command("- --clues 0-1 --attempts 2", input: small + "symmetry mirror").stderr
      .contains("found no puzzle with the clues asked for")
  })
}

// Puts the totals of one of the design's puzzles in place of each ?, if it has a puzzle.
fn fill_in_question_marks(design: Str, seed: Int) -> Text {
  drawn = design_file.parse(design) catch _ { panic("a random design can be read") }
  puzzle = setter.set(drawn, Request { seed }, 1) catch _ { return design }
  var text = ""
  for at, piece in design.split('?').list() {
    if at > 0 {
      text.add_int(puzzle.design.sums[drawn.sums.size + at - 1].total)
    }

    text.add(piece)
  }

  text
}

// Draws each cell as one of the marks.
fn with_random_marks(edit rng: Rng, design: Str, marks: [Str]) -> Text {
  Design { rows, columns, .. } = design_file.parse(design)
  var lines = List<Text>()
  for _ in 0..rows {
    lines.push(List.filled_by(columns, _ => marks[rng.below(marks.size)]).join(""))
  }

  with_clues(design, lines.join(" "))
}

test "asking for no clues is the same as drawing only dots" (seed: u32, is_html: Bool)
    with scenarios {
  var (design, request) = random_run(seed)
  var rng = random.new(seed)
  if rng.chance(0.8) { design = fill_in_question_marks(design, seed) }
  if rng.chance(0.3) { design.add("\nsymmetry mirror") }
  dotted = with_random_marks(edit rng, design, ["."])
  if rng.chance(0.5) { design = with_random_marks(edit rng, design, [".", "*"]) }
  command = "- {options_for(request)} -n {rng.between(1, 2)}" + if is_html { " --html" } else { "" }
  with_tool(() => {
    expect run_command("{command} --clues {each("0", "0-0")}", input: design)
      == run_command(command, input: dotted)
  })
}
