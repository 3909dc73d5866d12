// Runs of several puzzles: what they print, which repeats they leave out, and where they stop.
import server/scenarios { CommandResult, run_command }
import /src/design { Design }
import /src/design_file
import /src/main {
  expect_stop, no_new_puzzle, one_sum, options_for, puzzles_of, random_run, refusal, small,
  with_tool,
}
import /src/messages
import /src/plain
import /src/plain_page
import /src/puzzle { Puzzle }
import /src/request { Request }
import /src/setter

test "the puzzles before one that can't be set are printed" with scenarios {
  with_tool(() => {
    (design, options) = (plain.classic, "--grade expert --seed 1 --attempts 5")
    expect puzzles_of(design, "{options} -n 100") == [
      "....8.... .1....43. ..925.... 4........ ...32.7.. 972.45... 13....8.4 .......97 ..7.....5",
      ".8..6.... ..4....3. ......9.. .9..4..6. 7.6..95.. .....61.8 .....87.. ...21..4. 5...3.8.9",
    ]

    message = "found no expert puzzle for no. 3. --attempts tries more grids"
    expect_stop(design, options, 3, 2, message)
  })
}

const max_count = 8

test "one more puzzle adds a page, or else only a message" (seed: u32, is_html: Bool)
    with scenarios {
  (design, request) = random_run(seed)
  options = options_for(request) + if is_html { " --html" } else { "" }
  with_tool(() => {
    var before = CommandResult { exit_code: 0 }
    for count in 1..=max_count {
      result = run_command("- {options} -n {count}", input: design)
      if before.exit_code != 0 {
        expect result == before
      } else if result.exit_code == 0 {
        added = result.stdout.strip_prefix(before.stdout) else panic("an earlier page changed")
        expect added.count("Grade: ") == 1 and added.contains(", no. {count} (seed ")
      } else {
        expect result.exit_code == 1 and result.stdout == before.stdout
        expect count == 1 or result.stderr.contains(" no. {count}")
      }

      before = result
    }
  })
}

test "300 puzzles of a 4x4 all differ, though the seed's 81st comes again as its 270th"
    with scenarios {
  with_tool(() => {
    puzzles = puzzles_of(small, "--seed 1 -n 300")
    expect puzzles.size == 300 and Set.of(puzzles).size == 300
  })
}

test "a turned or relabeled puzzle is new, and a run stops when it finds only repeats"
    with scenarios {
  with_tool(() => {
    square = "grid 2x2 digits 2\nrows\ncolumns"
    expect puzzles_of(square, "--seed 1 -n 8")
      == [".. .1", ".1 ..", ".2 ..", ".. 1.", "2. ..", "1. ..", ".. 2.", ".. .2"]
    expect_stop(square, "--seed 1", 9, 8, no_new_puzzle(9))
    expect_stop(square, "--seed 1 --attempts 2", 8, 4, no_new_puzzle(5))
    expect_stop("grid 1x2 digits 2\nrise r1c1 r1c2", "--seed 1", 3, 1, no_new_puzzle(2))
  })
}

test "the same clues with another total are a new puzzle" with scenarios {
  with_tool(() => {
    expect puzzles_of(one_sum, "--seed 1 -n 10")
      == [".3 =4", "3. =5", "2. =3", "1. =4", ".. =6", ".. =2", ".2 =3", ".2 =4", "1. =3", "3. =4"]
  })
}

// A model of what a run prints and why it stops. Each puzzle is set by itself.
fn modeled_run(design: Design, request: Request, count: Int) -> (Text, Text?) {
  var pages = "", printed = List<Puzzle>(), source = 0, left_out = 0
  while printed.size < count {
    number = printed.size + 1
    if left_out == request.max_attempts { return (pages, no_new_puzzle(number)) }
    source += 1
    puzzle = setter.set(design, request, source) catch failure {
      return (pages, messages.describe_failure(failure, number, design, request))
    }

    if printed.any(
      other => other.clues == puzzle.clues and other.design.sums == puzzle.design.sums
    ) {
      left_out += 1
    } else {
      left_out = 0
      pages.add(plain_page.page(puzzle, "Puzzle, no. {number} (seed {request.seed})", true))
      printed.push(puzzle)
    }
  }

  (pages, none)
}

test "a run prints the seed's puzzles in order, less the repeats" (seed: u32) with scenarios {
  (design, request) = random_run(seed)
  count = each(3, 30)
  (stdout, message) = modeled_run(design_file.parse(design), request, count)
  ending = if message is some(reason) { refusal(1, reason) } else { CommandResult { exit_code: 0 } }
  with_tool(() => {
    expect run_command("- {options_for(request)} -n {count}", input: design)
      == CommandResult { ..ending, stdout }
  })
}
