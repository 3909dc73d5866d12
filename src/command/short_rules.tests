// What --short-rules changes on a page, and that it changes nothing else.
import server/scenarios { CommandResult, run_command }
import /src/main { options_for, random_run, small, sum_and_cage, with_clues, with_tool }

const latin = "grid 4x4 digits 4\nrows\ncolumns\n"
const dashed_key = "The digits inside a dashed outline add up to its small number, with no repeats."
const zigzag_key = "The digits inside a zigzag outline add up to its small number."
const sign_key = "Each sign between two cells points at the smaller digit."

// Expects --short-rules to put one run of lines in place of another on each page, and do no more.
fn expect_shortened(design: Str, options: Str, left_out: Str, added: Str) {
  full = run_command("- {options}", input: design)
  expect full.exit_code == 0 and full.stdout.count(left_out) == full.stdout.count("Grade: ")
  expect run_command("- {options} --short-rules", input: design)
    == CommandResult { ..full, stdout: full.stdout.replace(left_out, added) }
}

fn items(lines: [Str]) -> Text { lines.map(line => "<li>{line}</li>\n").join("") }

test "short rules have a key to the signs in place of the rises, on each page" with scenarios {
  with_tool(() => {
    expect_shortened(
      latin + "rise r1c1-r1c3\nrise r3c2 r2c2\nrise r4c4 r4c3\nrise r3c1 r4c1",
      "--seed 1",
      "r1c1 < r1c2 < r1c3.\nr3c2 < r2c2.\nr4c4 < r4c3.\nr3c1 < r4c1.",
      sign_key,
    )
    expect_shortened(
      latin + "region r1c1 r1c4 r4c1 r4c4\nrise r2c1-r2c3\nsymmetry half-turn",
      "--count 2 --seed 2 --no-answers",
      "r2c1 < r2c2 < r2c3.",
      sign_key,
    )
  })
}

test "text draws no sums, so short rules still state them, after the key" with scenarios {
  with_tool(() => {
    sums = "r1c1 + r1c2 + r2c2 = 9.\nr3c3 + r3c4 + r4c4 = 8, with no repeats."
    design = sum_and_cage + "\nrise r4c1 r4c2"
    expect_shortened(design, "--seed 5", "{sums}\nr4c1 < r4c2.", "{sign_key}\n{sums}")
  })
}

test "in HTML, short rules have one line for all of a killer's cages" with scenarios {
  with_tool(() => {
    cages = [
      "r1c1 + r1c2 + r2c2 = 7, with no repeats.",
      "r1c3 + r1c4 + r2c4 = 6, with no repeats.",
      "r2c1 + r3c1 = 7, with no repeats.",
      "r2c3 + r3c3 = 7, with no repeats.",
      "r3c2 + r4c1 + r4c2 = 6, with no repeats.",
      "r3c4 + r4c3 + r4c4 = 7, with no repeats.",
    ]
    design = latin + "title Little killer\nboxes 2x2\ncages\na a b b\nc a d b\nc e d f\ne e f f"
    expect_shortened(design, "--html --seed 1 --no-answers", items(cages), items([dashed_key]))
  })
}

test "the key has dashes, then zigzags, then signs" with scenarios {
  with_tool(() => {
    expect_shortened(
      sum_and_cage + "\nrise r4c1 r4c2",
      "--html --seed 5 --no-answers",
      items([
        "r1c1 + r1c2 + r2c2 = 9.",
        "r3c3 + r3c4 + r4c4 = 8, with no repeats.",
        "r4c1 &lt; r4c2.",
      ]),
      items([dashed_key, zigzag_key, sign_key]),
    )
  })
}

test "my own puzzle can have short rules" with scenarios {
  with_tool(() => {
    design = with_clues("grid 3x3 digits 3\nrows\ncolumns\nsum 4 r1c1 r1c2 r2c2", "... ... ...")
    left_out = items(["r1c1 + r1c2 + r2c2 = 4."])
    expect_shortened(design, "--html --seed 1", left_out, items([zigzag_key]))
  })
}

test "a picture with no marks has no key" with scenarios {
  with_tool(() => {
    command = "small --seed 1 --no-answers{each("", " --html")}"
    expect run_command("{command} --short-rules") == run_command(command)
  })
}

// Leaves out the sentences about sums and rises, and the key.
fn without_marks(pages: Str) -> List<Text> {
  pages.lines().filter_map(line => {
    rule = line.trim_prefix("<li>").trim_suffix("</li>")
    is_mark = [dashed_key, zigzag_key, sign_key].has(rule) or rule.starts_with("r")
    if is_mark { none } else { some(copy line) }
  })
}

test "short rules change nothing else about a run" (seed: u32, is_html: Bool) with scenarios {
  (design, request) = random_run(seed)
  command = "- {options_for(request)} -n 3" + if is_html { " --html" } else { "" }
  with_tool(() => {
    full = run_command(command, input: design)
    short = run_command("{command} --short-rules", input: design)
    expect short.exit_code == full.exit_code and short.stderr == full.stderr
    expect without_marks(short.stdout) == without_marks(full.stdout)
  })
}

test "the help lists --short-rules" with scenarios {
  with_tool(() => {
    expect run_command("--help").stdout.contains("--short-rules")
  })
}
