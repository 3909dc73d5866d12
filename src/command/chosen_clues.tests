// Choosing the clues with a count, a symmetry or a drawing.
import server/scenarios { run_command }
import /src/main { expect_stop, puzzles_of, refusal, small, with_tool }
import /src/plain

test "a count is met, with or without a symmetry" with scenarios {
  with_tool(() => {
    design = plain.classic + each("", "\nsymmetry half-turn", "\nsymmetry quarter-turn")
    count = each(33, 36, 80)
    puzzles = puzzles_of(design, "--seed 1 -n 3 -g easy --clues {count}")
    expect puzzles.map(puzzle => 81 - puzzle.count(".")) == [count, count, count]
  })
}

test "a count that's malformed, backward or out of reach is a mistake" with scenarios {
  with_tool(() => {
    for count in ["", "x", "-3", "+3", "3-", "3-4-5", "3.5", "3..5", "99999999999999999999"] {
      result = run_command("small --clues={count}")
      expect result.exit_code == 2 and result.stderr.contains("--clues must be a number such as 36")
    }

    backward = run_command("small --clues 8-6")
    expect backward.exit_code == 2 and backward.stderr.contains("--clues: the range is backward")
    reason = "given the design and that a puzzle needs an empty cell. The nearest count is"
    expect run_command("small --clues 16")
      == refusal(2, "no choice of cells meets --clues 16, {reason} 15")
    expect run_command("- --clues 30-31 --seed 1", input: plain.classic + "\nsymmetry quarter-turn")
      == refusal(2, "no choice of cells meets --clues 30-31, {reason} 29 or 32")
  })
}

test "when attempts run out, the message says that clues were asked for" with scenarios {
  with_tool(() => {
    doubt = "with the clues asked for, and this design may have none. --attempts tries more grids"
    expect run_command("small --clues 1") == refusal(1, "found no puzzle {doubt}")
    expect run_command("- -g expert --attempts 2", input: small + "symmetry mirror")
      == refusal(1, "found no expert puzzle {doubt}")
    message = "found no puzzle for no. 3 with the clues asked for. --attempts tries more grids"
    expect_stop(small, "--seed 6 --clues 4 --attempts 1", 3, 2, message)
  })
}

test "a puzzle has the drawn clues and their partners" with scenarios {
  with_tool(() => {
    half = small + "symmetry half-turn\nclues\n* * ? 4\n* 3 * *\n* . * *\n* 1 * 2"
    expect puzzles_of(half, "--clues 6-8 --seed 1") == ["1.34 .3.. ..1. 31.2"]
    quarter = small + "symmetry quarter-turn\nclues\n* 2 * *\n* . * 1\n4 * * *\n* * 4 *"
    expect puzzles_of(quarter, "--clues 12 --seed 1") == ["1234 3..1 4..2 2143"]
    expect run_command(
      "-",
      input: small + "symmetry mirror\nclues\n* * * *\n? * * .\n* * * *\n* * * *",
    ) == refusal(2, "line 11: r2c1 is drawn as a clue, but its partner r2c4 is drawn empty")
  })
}

test "a drawing that can't be met ends the run" with scenarios {
  with_tool(() => {
    rest = "\n. . . .\n. . . .\n. . . ."
    expect run_command("-", input: small + "clues\n1 * * 1{rest}")
      == refusal(1, "no way of filling the grid keeps all of the rules")
    expect run_command("-", input: small + "clues\n1 ? * *{rest}").stderr
      .contains("found no puzzle with the clues asked for")
    expect run_command("- --clues {each(1, 5)}", input: small + "clues\n1 ? * *{rest}").exit_code
      == 2
  })
}

test "a choice that leaves everything to the setter changes nothing" with scenarios {
  with_tool(() => {
    design = small + "clues\n" + "* * * *\n".repeat(4)
    expect run_command("- --seed 3 -n 20 --clues 0-99", input: design)
      == run_command("small --seed 3 -n 20")
  })
}
