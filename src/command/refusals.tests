// What the command says when it can't read a design, or can't set a puzzle.
import server/scenarios { run_command }
import /src/main { expect_stop, one_sum, refusal, small, with_tool }

test "each failure has its message and its exit code" with scenarios {
  with_tool(() => {
    expect run_command("-", input: "grid 1x2 digits 2\nrows\nsum 4 r1c1 r1c2")
      == refusal(1, "no way of filling the grid keeps all of the rules")
    expect run_command("small --guesses 1") == refusal(
      1,
      "found no way to fill the grid, and there may be none. --guesses searches longer",
    )
    expect run_command("small --grade expert --attempts 2") == refusal(
      1,
      "found no expert puzzle, and this design may have none. --attempts tries more grids",
    )
    expect run_command("-", input: small + "knights")
      == refusal(2, "line 6: this isn't a rule: knights")
    expect run_command("missing") == refusal(2, "\"missing\": no such file or folder")
    expect run_command("small -n 0").exit_code == 2
  })
}

test "two labels in Latin-1 aren't taken for one" with scenarios {
  with_tool(() => {
    labels: List<u8> = [0xe4, ' ', 0xf6]
    scenarios.write_file("latin", concat(["grid 1x2 digits 4\ncages\n", labels]))
    expect run_command("latin --seed 1 --no-answers")
      == refusal(2, "line 3: this has a character that wasn't saved as UTF-8")
  })
}

test "a search that fails after one that succeeded names its puzzle" with scenarios {
  with_tool(() => {
    expect run_command("small --seed 2 --guesses 6 -g expert") == refusal(
      1,
      "the grid can be filled, but no. 1 ran out of guesses. --guesses searches longer",
    )
    message = "found no medium puzzle for no. 2. --attempts tries more grids"
    expect_stop(one_sum, "--seed 5 --attempts 1 -g medium", 3, 1, message)
  })
}

test "a run doubts just what its first searches didn't find" with scenarios {
  with_tool(() => {
    command = "- -g medium --seed {each(1..=8)} --guesses {each(1, 6, 1000)}"
    design = each(small, one_sum)
    first = run_command("{command} --attempts 1", input: design).stderr
    more_grids = run_command("{command} --attempts 4 -n 4", input: design).stderr
    more_puzzles = run_command("{command} --attempts 1 -n 4", input: design).stderr
    expect more_grids.contains("no way to fill") == first.contains("no way to fill")
    expect more_puzzles.contains(" may ") == (first != "")
  })
}

test "a large count prints nothing if the first grid can't be filled" with scenarios {
  with_tool(() => {
    expect run_command("- --count 100 --seed 1", input: "grid 1x2 digits 2\nrows\nsum 4 r1c1 r1c2")
      == refusal(1, "no way of filling the grid keeps all of the rules")
    design = "grid 6x6 digits 6\nrows\ncolumns\nboxes 2x3"
    expect run_command("- --guesses 1 --count 100 --seed 1", input: design) == refusal(
      1,
      "found no way to fill the grid, and there may be none. --guesses searches longer",
    )
  })
}
