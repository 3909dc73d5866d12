// These tests run the real main on a simulated machine.
import random { Rng }
import server/scenarios { CommandResult, run_command }
import ./design { Design }
import ./messages
import ./plain
import ./plain_page
import ./puzzle { Puzzle }

const small = "grid 4x4 digits 4\ntitle Small\nrows\ncolumns\nboxes 2x2\n"

fn with_tool(scene: fn()) {
  scenarios.run(main, autostart: false, files: [("small", small)], scene)
}

fn refusal(exit_code: u8, message: Str) -> CommandResult {
  CommandResult { exit_code, stderr: "setter: {message}\n" }
}

test "a page has the puzzle, its grade, its rules, its answer and its steps" with scenarios {
  with_tool(() => {
    result = run_command("- --seed 1", input: "grid 1x2 digits 2\ntitle Tiny\nrows")
    expect result.exit_code == 0 and result.stderr == ""
    expect result.stdout.lines() == [
      "Tiny, no. 1 (seed 1)",
      "Grade: easy. Hardest deduction: last cell. 1 clue.",
      "",
      "     1   2",
      "   +-------+",
      " 1 | .   2 |",
      "   +-------+",
      "",
      "Fill each cell with a digit from 1 to 2.",
      "No digit repeats in a row.",
      "A name such as r2c5 means row 2, column 5.",
      "",
      "Answer",
      "",
      "     1   2",
      "   +-------+",
      " 1 | 1   2 |",
      "   +-------+",
      "",
      "Pencil in each digit that a cell's regions allow. Whenever you place a digit, rub it out of the cells that share a region with it.",
      "1. Last cell. Just one cell of row 1 is empty, so r1c1 is 1.",
      "",
    ]
  })
}

test "a seed gives the same puzzles, with or without answers, and however many follow"
    with scenarios {
  with_tool(() => {
    bare = run_command("small --seed 5 --no-answers").stdout
    three = run_command("small --seed 5 -n 3").stdout
    expect not bare.contains("Answer") and bare.starts_with("Small, no. 1 (seed 5)")
    expect three.starts_with(bare) and three.count("Answer") == 3 and three.contains("no. 3 ")
    expect run_command("small -n 2 --stats").stderr.starts_with("2 puzzles, 32 trial solves, ")
  })
}

test "the web page says what the text says, with its title escaped" with scenarios {
  with_tool(() => {
    design = small + "title <b>\nrise r1c1 r1c2\ncage ? r4c1-r4c2"
    html = run_command("- --seed 2 -n 2 --html", input: design).stdout
    expect html.starts_with("<!doctype html>")
      and html.count("<svg") == 4
      and not html.contains("<b>")
    for line in run_command("- --seed 2 -n 2", input: design).stdout.lines() {
      if line.ends_with(".") {
        sentence = line.trim_chars(ascii_set("0123456789. "))
        expect html.replace("&lt;", "<").replace("&#39;", "'").contains(sentence)
      }
    }

    expect run_command("small --html --no-answers").stdout.count("<svg") == 1
  })
}

test "each failure has its message and its exit code" with scenarios {
  with_tool(() => {
    expect run_command("-", input: "grid 1x2 digits 2\nrows\nsum 4 r1c1 r1c2")
      == refusal(1, "no way of filling the grid keeps all of the rules")
    expect run_command("small --guesses 1") == refusal(
      1,
      "found no way to fill the grid, and there may be none. --guesses searches longer",
    )
    expect run_command("small --grade expert --attempts 2") == refusal(
      1,
      "found no expert puzzle, and this design may have none. --attempts tries more grids",
    )
    expect run_command("-", input: small + "knights")
      == refusal(2, "line 6: this isn't a rule: knights")
    expect run_command("missing") == refusal(2, "\"missing\": no such file or folder")
    expect run_command("small -n 0").exit_code == 2
  })
}

test "two labels in Latin-1 aren't taken for one" with scenarios {
  with_tool(() => {
    labels: List<u8> = [0xe4, ' ', 0xf6]
    scenarios.write_file("latin", concat(["grid 1x2 digits 4\ncages\n", labels]))
    expect run_command("latin --seed 1 --no-answers")
      == refusal(2, "line 3: this has a character that wasn't saved as UTF-8")
  })
}

const one_sum = "grid 1x2 digits 3\nsum ? r1c1 r1c2"

test "a search that fails after one that succeeded names its puzzle" with scenarios {
  with_tool(() => {
    expect run_command("small --seed 2 --guesses 6 -g expert") == refusal(
      1,
      "the grid can be filled, but no. 1 ran out of guesses. --guesses searches longer",
    )
    message = "found no medium puzzle for no. 2. --attempts tries more grids"
    expect_stop(one_sum, "--seed 5 --attempts 1 -g medium", 3, 1, message)
  })
}

test "a run doubts just what its first searches didn't find" with scenarios {
  with_tool(() => {
    command = "- -g medium --seed {each(1..=8)} --guesses {each(1, 6, 1000)}"
    design = each(small, one_sum)
    first = run_command("{command} --attempts 1", input: design).stderr
    more_grids = run_command("{command} --attempts 4 -n 4", input: design).stderr
    more_puzzles = run_command("{command} --attempts 1 -n 4", input: design).stderr
    expect more_grids.contains("no way to fill") == first.contains("no way to fill")
    expect more_puzzles.contains(" may ") == (first != "")
  })
}

test "a step says which of two boxes with the same corner it means" with scenarios {
  with_tool(() => {
    design = "grid 6x6 digits 6\nrows\ncolumns\nboxes 2x3\nboxes 3x2"
    page = run_command("- --seed 1", input: design).stdout
    expect page.contains("Just one cell of the box from r1c1 to r2c3 is empty, so r2c3 is 4.")
    expect page.contains("Just one cell of the box from r1c1 to r3c2 is empty, so r3c2 is 1.")
  })
}

const sum_and_cage = "grid 4x4 digits 4\nrows\ncolumns\nsum ? r1c1 r1c2 r2c2\ncage ? r3c3 r3c4 r4c4"

test "a sum whose digits may repeat isn't drawn as a cage, and its page says so" with scenarios {
  with_tool(() => {
    html = run_command("- --seed 5 --html", input: sum_and_cage).stdout
    (puzzle, some(answer)) = html.cut_text("Answer to") else panic("the page has an answer")
    expect puzzle.count("stroke-dasharray") == 1 and answer.count("stroke-dasharray") == 1
    expect puzzle.count("may repeat") == 1 and answer.count("may repeat") == 0
    expect run_command("- --seed 5 --no-answers", input: sum_and_cage).stdout.lines() == [
      "Puzzle, no. 1 (seed 5)",
      "Grade: hard. Hardest deduction: arrangements. 2 clues.",
      "",
      "     1   2   3   4",
      "   +---------------+",
      " 1 | .   .   .   . |",
      "   |               |",
      " 2 | .   .   .   . |",
      "   |               |",
      " 3 | .   .   .   . |",
      "   |               |",
      " 4 | 1   .   .   4 |",
      "   +---------------+",
      "",
      "Fill each cell with a digit from 1 to 4.",
      "No digit repeats in a row.",
      "No digit repeats in a column.",
      "r1c1 + r1c2 + r2c2 = 10.",
      "r3c3 + r3c4 + r4c4 = 9, with no repeats.",
      "A name such as r2c5 means row 2, column 5.",
      "",
    ]
  })
}

// Each puzzle of a run with --no-answers, as its rows and then its totals, such as "1. .. =4".
fn puzzles_in(pages: Str) -> List<Text> {
  var puzzles = List<Text>()
  for line in pages.lines() {
    if line.contains(", no. ") {
      expect line.contains(", no. {puzzles.size + 1} (seed ")
      puzzles.push("")
    } else if line.cut('|') is (label, some(row)) and not label.is_blank() {
      puzzles[puzzles.size - 1].add(" " + row.replace(" ", "").replace("|", ""))
    } else if line.cut_text(" = ") is (_, some(total)) {
      puzzles[puzzles.size - 1].add(" =" + total.trim_suffix("."))
    }
  }

  puzzles.map(puzzle => copy puzzle.trim())
}

// Expects a run to print just what the smaller count does, and then to stop with the message.
fn expect_stop(design: Str, options: Str, count: Int, printed_count: Int, message: Str) {
  for look in ["", " --html", " --no-answers"] {
    smaller = run_command("- {options} -n {printed_count}{look}", input: design)
    expect smaller.exit_code == 0
    expect run_command("- {options} -n {count}{look}", input: design)
      == CommandResult { ..refusal(1, message), stdout: smaller.stdout }
  }
}

fn puzzles_of(design: Str, options: Str) -> List<Text> {
  puzzles_in(run_command("- {options} --no-answers", input: design).stdout)
}

test "the puzzles before one that can't be set are printed" with scenarios {
  with_tool(() => {
    (design, options) = (plain.classic, "--grade expert --seed 1 --attempts 5")
    expect puzzles_of(design, "{options} -n 100") == [
      "....8.... .1....43. ..925.... 4........ ...32.7.. 972.45... 13....8.4 .......97 ..7.....5",
      ".8..6.... ..4....3. ......9.. .9..4..6. 7.6..95.. .....61.8 .....87.. ...21..4. 5...3.8.9",
    ]

    message = "found no expert puzzle for no. 3. --attempts tries more grids"
    expect_stop(design, options, 3, 2, message)
  })
}

const max_count = 8

// With such small grids and limits, many runs stop short, and for each of the reasons.
fn random_run(seed: u32) -> (Text, Request) {
  var rng = random.stream(seed, each(0..5))
  design = plain.random_design_text(edit rng, rng.between(2, 4))
  grade: Grade? = if rng.chance(0.7) { rng.choice(Grade.all[..3]) } else { none }
  max_guesses = rng.choice([4, 6, 1000]) else 0
  (design, Request { seed, grade, max_attempts: rng.between(1, 4), max_guesses })
}

fn options_for(request: Request) -> Text {
  grade = if request.grade is some(wanted) { " -g {wanted.name}" } else { "" }
  "--seed {request.seed} --attempts {request.max_attempts} --guesses {request.max_guesses}{grade}"
}

test "one more puzzle adds a page, or else only a message" (seed: u32, is_html: Bool)
    with scenarios {
  (design, request) = random_run(seed)
  options = options_for(request) + if is_html { " --html" } else { "" }
  with_tool(() => {
    var before = CommandResult { exit_code: 0 }
    for count in 1..=max_count {
      result = run_command("- {options} -n {count}", input: design)
      if before.exit_code != 0 {
        expect result == before
      } else if result.exit_code == 0 {
        added = result.stdout.strip_prefix(before.stdout) else panic("an earlier page changed")
        expect added.count("Grade: ") == 1 and added.contains(", no. {count} (seed ")
      } else {
        expect result.exit_code == 1 and result.stdout == before.stdout
        expect count == 1 or result.stderr.contains(" no. {count}")
      }

      before = result
    }
  })
}

fn no_new_puzzle(number: Int) -> Text {
  "found no new puzzle for no. {number}. --attempts tries more grids"
}

test "300 puzzles of a 4x4 all differ, though the seed's 81st comes again as its 270th"
    with scenarios {
  with_tool(() => {
    puzzles = puzzles_of(small, "--seed 1 -n 300")
    expect puzzles.size == 300 and Set.of(puzzles).size == 300
  })
}

test "a turned or relabeled puzzle is new, and a run stops when it finds only repeats"
    with scenarios {
  with_tool(() => {
    square = "grid 2x2 digits 2\nrows\ncolumns"
    expect puzzles_of(square, "--seed 1 -n 8")
      == [".. .1", ".1 ..", ".2 ..", ".. 1.", "2. ..", "1. ..", ".. 2.", ".. .2"]
    expect_stop(square, "--seed 1", 9, 8, no_new_puzzle(9))
    expect_stop(square, "--seed 1 --attempts 2", 8, 4, no_new_puzzle(5))
    expect_stop("grid 1x2 digits 2\nrise r1c1 r1c2", "--seed 1", 3, 1, no_new_puzzle(2))
  })
}

test "the same clues with another total are a new puzzle" with scenarios {
  with_tool(() => {
    expect puzzles_of(one_sum, "--seed 1 -n 10")
      == [".3 =4", "3. =5", "2. =3", "1. =4", ".. =6", ".. =2", ".2 =3", ".2 =4", "1. =3", "3. =4"]
  })
}

// A model of what a run prints and why it stops. Each puzzle is set by itself.
fn modeled_run(design: Design, request: Request, count: Int) -> (Text, Text?) {
  var pages = "", printed = List<Puzzle>(), source = 0, left_out = 0
  while printed.size < count {
    number = printed.size + 1
    if left_out == request.max_attempts { return (pages, no_new_puzzle(number)) }
    source += 1
    puzzle = setter.set(design, request, source) catch failure {
      return (pages, messages.describe_setback(book.Setback { number, failure }, design, request))
    }

    if printed.any(
      other => other.clues == puzzle.clues and other.design.sums == puzzle.design.sums
    ) {
      left_out += 1
    } else {
      left_out = 0
      pages.add(plain_page.page(puzzle, "Puzzle, no. {number} (seed {request.seed})", true))
      printed.push(puzzle)
    }
  }

  (pages, none)
}

test "a run prints the seed's puzzles in order, less the repeats" (seed: u32) with scenarios {
  (design, request) = random_run(seed)
  count = each(3, 30)
  (stdout, message) = modeled_run(design_file.parse(design), request, count)
  ending = if message is some(reason) { refusal(1, reason) } else { CommandResult { exit_code: 0 } }
  with_tool(() => {
    expect run_command("- {options_for(request)} -n {count}", input: design)
      == CommandResult { ..ending, stdout }
  })
}

test "a count is met, with or without a symmetry" with scenarios {
  with_tool(() => {
    design = plain.classic + each("", "\nsymmetry half-turn", "\nsymmetry quarter-turn")
    count = each(33, 36, 80)
    puzzles = puzzles_of(design, "--seed 1 -n 3 -g easy --clues {count}")
    expect puzzles.map(puzzle => 81 - puzzle.count(".")) == [count, count, count]
  })
}

test "a count that's malformed, backward or out of reach is a mistake" with scenarios {
  with_tool(() => {
    for count in ["", "x", "-3", "+3", "3-", "3-4-5", "3.5", "3..5", "99999999999999999999"] {
      result = run_command("small --clues={count}")
      expect result.exit_code == 2 and result.stderr.contains("--clues must be a number such as 36")
    }

    backward = run_command("small --clues 8-6")
    expect backward.exit_code == 2 and backward.stderr.contains("--clues: the range is backward")
    reason = "given the design and that a puzzle needs an empty cell. The nearest count is"
    expect run_command("small --clues 16")
      == refusal(2, "no choice of cells meets --clues 16, {reason} 15")
    expect run_command("- --clues 30-31 --seed 1", input: plain.classic + "\nsymmetry quarter-turn")
      == refusal(2, "no choice of cells meets --clues 30-31, {reason} 29 or 32")
  })
}

test "when attempts run out, the message says that clues were asked for" with scenarios {
  with_tool(() => {
    doubt = "with the clues asked for, and this design may have none. --attempts tries more grids"
    expect run_command("small --clues 1") == refusal(1, "found no puzzle {doubt}")
    expect run_command("- -g expert --attempts 2", input: small + "symmetry mirror")
      == refusal(1, "found no expert puzzle {doubt}")
    message = "found no puzzle for no. 3 with the clues asked for. --attempts tries more grids"
    expect_stop(small, "--seed 6 --clues 4 --attempts 1", 3, 2, message)
  })
}

test "a puzzle has the drawn clues and their partners" with scenarios {
  with_tool(() => {
    half = small + "symmetry half-turn\nclues\n* * ? 4\n* 3 * *\n* . * *\n* 1 * 2"
    expect puzzles_of(half, "--clues 6-8 --seed 1") == ["1.34 .3.. ..1. 31.2"]
    quarter = small + "symmetry quarter-turn\nclues\n* 2 * *\n* . * 1\n4 * * *\n* * 4 *"
    expect puzzles_of(quarter, "--clues 12 --seed 1") == ["1234 3..1 4..2 2143"]
    expect run_command(
      "-",
      input: small + "symmetry mirror\nclues\n* * * *\n? * * .\n* * * *\n* * * *",
    ) == refusal(2, "line 11: r2c1 is drawn as a clue, but its partner r2c4 is drawn empty")
  })
}

test "a drawing that can't be met ends the run" with scenarios {
  with_tool(() => {
    rest = "\n. . . .\n. . . .\n. . . ."
    expect run_command("-", input: small + "clues\n1 * * 1{rest}")
      == refusal(1, "no way of filling the grid keeps all of the rules")
    expect run_command("-", input: small + "clues\n1 ? * *{rest}").stderr
      .contains("found no puzzle with the clues asked for")
    expect run_command("- --clues {each(1, 5)}", input: small + "clues\n1 ? * *{rest}").exit_code
      == 2
  })
}

test "a choice that leaves everything to the setter changes nothing" with scenarios {
  with_tool(() => {
    design = small + "clues\n" + "* * * *\n".repeat(4)
    expect run_command("- --seed 3 -n 20 --clues 0-99", input: design)
      == run_command("small --seed 3 -n 20")
  })
}

// Adds a drawing, from a mark for each cell and a space between rows.
fn with_clues(design: Str, rows: Str) -> Text {
  lines = rows.words().map(row => row.char_list().map(mark => "{mark}").join(" "))
  "{design}\nclues\n{lines.join("\n")}\n"
}

const medium =
  "1.9...78. .6.8..... .7......5 .4....... ...2.4.9. .9.1...73 .5..3..29 ..4...... ..7..9..8"

const famous =
  "8........ ..36..... .7..9.2.. .5...7... ....457.. ...1...3. ..1....68 ..85...1. .9....4.."

fn check_classic(rows: Str, options: Str) -> CommandResult {
  run_command("- {options}", input: with_clues(plain.classic, rows))
}

test "my own puzzle gets its page, which takes no guesses" with scenarios {
  with_tool(() => {
    design = with_clues(plain.sample("ladders.txt"), "4..... ...... ...... ...4.. ...... ......")
    page = run_command("- --seed 1 --guesses 1", input: design).stdout
    expect page.starts_with(
      "Ladders, no. 1 (seed 1)\nGrade: hard. Hardest deduction: hidden pair. 2 clues."
    )
    expect page.ends_with("\n61. Last cell. Just one cell of row 6 is empty, so r6c4 is 5.\n\n")
    expect_stop(design, "--seed 1 --clues 2 -g hard", 3, 1, no_new_puzzle(2))
  })
}

test "drawing a puzzle that was set gives the same page" with scenarios {
  with_tool(() => {
    options = "--seed 1 -g {each(Grade.all).name}"
    rows = puzzles_of(plain.classic, options)[0]
    look = each("", " --html")
    expect check_classic(rows, "{options} --guesses 1{look}")
      == run_command("- {options}{look}", input: plain.classic)
  })
}

test "I'm told what's wrong with my own puzzle" with scenarios {
  with_tool(() => {
    expect check_classic(medium, "-g hard") == refusal(1, "this puzzle is medium, not hard")
    expect check_classic(medium, "-g easy") == refusal(1, "this puzzle is medium, not easy")
    expect check_classic(medium.replace("1.9", "..9"), "-g hard")
      == refusal(1, "this puzzle has more than one solution: r2c1 can be 1 or 5")
    expect check_classic(medium.replace("1.9", each("1.1", "139")), "")
      == refusal(1, "no way of filling the grid keeps all of the rules")
    expect check_classic(famous, "")
      == refusal(1, "this puzzle has one solution, but needs a guess")
    expect check_classic(famous, "--guesses 2") == refusal(
      1,
      "ran out of guesses before it could tell how many solutions this puzzle has. --guesses searches longer",
    )
    expect check_classic(medium, "--clues 30").exit_code == 2
  })
}

test "a drawing of dots isn't my own puzzle if a total is left to the setter" with scenarios {
  with_tool(() => {
    expect puzzles_of(with_clues(one_sum, ".."), "--seed 1 -n 2").sorted() == [".. =2", ".. =6"]
  })
}

const latin = "grid 4x4 digits 4\nrows\ncolumns\n"
const dashed_key = "The digits inside a dashed outline add up to its small number, with no repeats."
const zigzag_key = "The digits inside a zigzag outline add up to its small number."
const sign_key = "Each sign between two cells points at the smaller digit."

// Expects --short-rules to put one run of lines in place of another on each page, and do no more.
fn expect_shortened(design: Str, options: Str, left_out: Str, added: Str) {
  full = run_command("- {options}", input: design)
  expect full.exit_code == 0 and full.stdout.count(left_out) == full.stdout.count("Grade: ")
  expect run_command("- {options} --short-rules", input: design)
    == CommandResult { ..full, stdout: full.stdout.replace(left_out, added) }
}

test "short rules have a key to the signs in place of the rises, on each page" with scenarios {
  with_tool(() => {
    expect_shortened(
      latin + "rise r1c1-r1c3\nrise r3c2 r2c2\nrise r4c4 r4c3\nrise r3c1 r4c1",
      "--seed 1",
      "r1c1 < r1c2 < r1c3.\nr3c2 < r2c2.\nr4c4 < r4c3.\nr3c1 < r4c1.",
      sign_key,
    )
    expect_shortened(
      latin + "region r1c1 r1c4 r4c1 r4c4\nrise r2c1-r2c3\nsymmetry half-turn",
      "--count 2 --seed 2 --no-answers",
      "r2c1 < r2c2 < r2c3.",
      sign_key,
    )
  })
}

test "text draws no sums, so short rules still state them, after the key" with scenarios {
  with_tool(() => {
    sums = "r1c1 + r1c2 + r2c2 = 9.\nr3c3 + r3c4 + r4c4 = 8, with no repeats."
    design = sum_and_cage + "\nrise r4c1 r4c2"
    expect_shortened(design, "--seed 5", "{sums}\nr4c1 < r4c2.", "{sign_key}\n{sums}")
  })
}

fn items(lines: [Str]) -> Text { lines.map(line => "<li>{line}</li>\n").join("") }

test "in HTML, short rules have one line for all of a killer's cages" with scenarios {
  with_tool(() => {
    cages = [
      "r1c1 + r1c2 + r2c2 = 7, with no repeats.",
      "r1c3 + r1c4 + r2c4 = 6, with no repeats.",
      "r2c1 + r3c1 = 7, with no repeats.",
      "r2c3 + r3c3 = 7, with no repeats.",
      "r3c2 + r4c1 + r4c2 = 6, with no repeats.",
      "r3c4 + r4c3 + r4c4 = 7, with no repeats.",
    ]
    design = latin + "title Little killer\nboxes 2x2\ncages\na a b b\nc a d b\nc e d f\ne e f f"
    expect_shortened(design, "--html --seed 1 --no-answers", items(cages), items([dashed_key]))
  })
}

test "the key has dashes, then zigzags, then signs" with scenarios {
  with_tool(() => {
    expect_shortened(
      sum_and_cage + "\nrise r4c1 r4c2",
      "--html --seed 5 --no-answers",
      items([
        "r1c1 + r1c2 + r2c2 = 9.",
        "r3c3 + r3c4 + r4c4 = 8, with no repeats.",
        "r4c1 &lt; r4c2.",
      ]),
      items([dashed_key, zigzag_key, sign_key]),
    )
  })
}

test "my own puzzle can have short rules" with scenarios {
  with_tool(() => {
    design = with_clues("grid 3x3 digits 3\nrows\ncolumns\nsum 4 r1c1 r1c2 r2c2", "... ... ...")
    left_out = items(["r1c1 + r1c2 + r2c2 = 4."])
    expect_shortened(design, "--html --seed 1", left_out, items([zigzag_key]))
  })
}

// Leaves out the sentences about sums and rises, and the key.
fn without_marks(pages: Str) -> List<Text> {
  pages.lines().filter_map(line => {
    rule = line.trim_prefix("<li>").trim_suffix("</li>")
    is_mark = [dashed_key, zigzag_key, sign_key].has(rule) or rule.starts_with("r")
    if is_mark { none } else { some(copy line) }
  })
}

test "short rules change nothing else about a run" (seed: u32, is_html: Bool) with scenarios {
  (design, request) = random_run(seed)
  command = "- {options_for(request)} -n 3" + if is_html { " --html" } else { "" }
  with_tool(() => {
    full = run_command(command, input: design)
    short = run_command("{command} --short-rules", input: design)
    expect short.exit_code == full.exit_code and short.stderr == full.stderr
    expect without_marks(short.stdout) == without_marks(full.stdout)
  })
}

test "a picture with no marks has no key" with scenarios {
  with_tool(() => {
    command = "small --seed 1 --no-answers{each("", " --html")}"
    expect run_command("{command} --short-rules") == run_command(command)
  })
}

test "the help lists --short-rules" with scenarios {
  with_tool(() => {
    expect run_command("--help").stdout.contains("--short-rules")
  })
}

test "a book's easy killers don't have the totals of its harder ones" with scenarios {
  with_tool(() => {
    [easy, harder] = ["easy", each("medium", "hard")].map(grade => {
      puzzles = puzzles_of(plain.sample("killer.txt"), "--seed 7 -n 10 -g {grade}")
      Set.of(puzzles.map(puzzle => copy puzzle.cut('=').1))
    }) else panic("there are two runs")

    expect easy.size == 10 and harder.size == 10 and easy.intersection(harder).size == 0
  })
}

test "seed 7 gives two known expert puzzles" with scenarios {
  with_tool(() => {
    expect puzzles_of(plain.classic, "--grade expert --count 2 --seed 7") == [
      ".9..3.... ......51. .31.469.. 85....... ........8 ...5....1 7..6.23.. .2......4 ..93...6.",
      ".8.1...5. ....3547. .43.8..2. 2....7.3. ..4...... 91...4... 72.....9. ..9...5.. ......6..",
    ]
  })
}

const given_killer = """
  grid 9x9 digits 9
  rows
  columns
  boxes 3x3
  cage 24 r1c1 r1c2 r1c3 r2c3 r1c4
  cage 14 r1c5 r2c5 r1c6
  cage 20 r1c7 r1c8 r2c8 r3c8
  cage 14 r1c9 r2c9 r3c9 r4c9
  cage 25 r2c1 r3c1 r3c2 r2c2
  cage 21 r2c4 r3c4 r3c5 r3c6 r3c3
  cage 15 r2c6 r2c7
  cage 24 r3c7 r4c7 r4c6 r5c6
  cage 18 r4c1 r5c1 r5c2 r6c2
  cage 26 r4c2 r4c3 r5c3 r4c4 r4c5
  cage 18 r4c8 r5c8 r5c7 r6c7
  cage 11 r5c4 r6c4 r6c3
  cage 33 r5c5 r6c5 r6c6 r7c5 r8c5
  cage 26 r5c9 r6c9 r6c8 r7c9 r8c9
  cage 22 r6c1 r7c1 r8c1 r9c1 r9c2
  cage 21 r7c2 r7c3 r8c2 r8c3
  cage 19 r7c4 r8c4 r9c4
  cage 12 r7c6 r7c7 r7c8 r8c6
  cage 26 r8c7 r9c7 r8c8 r9c8 r9c9
  cage 8 r9c3
  cage 8 r9c5 r9c6
  """

test "with --clues 0, I'm told that my killer has two solutions" with scenarios {
  with_tool(() => {
    result = run_command("- --clues 0 --seed 1", input: given_killer)
    expect result.exit_code == 1 and result.stdout == ""
    expect result.stderr.starts_with("setter: this puzzle has more than one solution: ")
  })
}

const medium_killer = """
  grid 4x4 digits 4
  rows
  columns
  boxes 2x2
  cage 3 r1c1 r1c2
  cage 9 r1c3 r1c4 r2c4
  cage 5 r2c1 r3c1
  cage 8 r2c2 r2c3 r3c3
  cage 4 r3c2 r4c2
  cage 4 r4c1
  cage 7 r3c4 r4c3 r4c4
  """

test "with --clues 0, my killer is graded, and is one page" with scenarios {
  with_tool(() => {
    expect run_command("- --clues 0 --grade hard --seed 1", input: medium_killer)
      == refusal(1, "this puzzle is medium, not hard")
    expect_stop(medium_killer, "--clues 0 --grade medium --seed 1", 2, 1, no_new_puzzle(2))
    page = run_command("- --clues 0 --grade medium --seed 1", input: medium_killer).stdout
    expect page.starts_with(
      "Puzzle, no. 1 (seed 1)\nGrade: medium. Hardest deduction: range of a sum. 0 clues."
    )
    expect page.ends_with("\n18. Last cell. Just one cell of row 4 is empty, so r4c3 is 2.\n\n")
  })
}

test "with --clues 0, my killer is checked even if its drawing has a *" with scenarios {
  cages = """
    cage 3 r1c1 r1c2
    cage 8 r1c3 r1c4 r2c4
    cage 7 r2c1 r3c1
    cage 7 r2c2 r2c3 r3c3
    cage 4 r3c2 r4c2
    cage 2 r4c1
    cage 9 r3c4 r4c3 r4c4
    """
  with_tool(() => {
    design = with_clues(small + cages, "*... .... ..*. ....")
    result = run_command("- --clues 0-0 --seed 1", input: design)
    expect result.exit_code == 1 and result.stdout == ""
    expect result.stderr.starts_with("setter: this puzzle has more than one solution: ")
  })
}

// Puts the totals of one of the design's puzzles in place of each ?, if it has a puzzle.
fn fill_in_question_marks(design: Str, seed: Int) -> Text {
  drawn = design_file.parse(design) catch _ { panic("a random design can be read") }
  puzzle = setter.set(drawn, Request { seed }, 1) catch _ { return design }
  var text = ""
  for at, piece in design.split('?').list() {
    if at > 0 {
      text.add_int(puzzle.design.sums[drawn.sums.size + at - 1].total)
    }

    text.add(piece)
  }

  text
}

// Draws each cell as one of the marks.
fn with_random_marks(edit rng: Rng, design: Str, marks: [Str]) -> Text {
  Design { rows, columns, .. } = design_file.parse(design)
  var lines = List<Text>()
  for _ in 0..rows {
    lines.push(List.filled_by(columns, _ => marks[rng.below(marks.size)]).join(""))
  }

  with_clues(design, lines.join(" "))
}

test "asking for no clues is the same as drawing only dots" (seed: u32, is_html: Bool)
    with scenarios {
  var (design, request) = random_run(seed)
  var rng = random.new(seed)
  if rng.chance(0.8) { design = fill_in_question_marks(design, seed) }
  if rng.chance(0.3) { design.add("\nsymmetry mirror") }
  dotted = with_random_marks(edit rng, design, ["."])
  if rng.chance(0.5) { design = with_random_marks(edit rng, design, [".", "*"]) }
  command = "- {options_for(request)} -n {rng.between(1, 2)}" + if is_html { " --html" } else { "" }
  with_tool(() => {
    expect run_command("{command} --clues {each("0", "0-0")}", input: design)
      == run_command(command, input: dotted)
  })
}

test "a drawn clue is still a mistake with --clues 0, and a wider range is left to the setter"
    with scenarios {
  with_tool(() => {
    design = with_clues(medium_killer, "{each("1", "?")}{each("...", "***")} .... .... ....")
    expect run_command("- --clues 0", input: design).exit_code == 2
    expect run_command("- --clues 0-1 --attempts 2", input: small + "symmetry mirror").stderr
      .contains("found no puzzle with the clues asked for")
  })
}
