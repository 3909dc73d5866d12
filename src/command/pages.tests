// What a page has, as text and as HTML.
import server/scenarios { run_command }
import /src/main { small, sum_and_cage, with_tool }

test "a page has the puzzle, its grade, its rules, its answer and its steps" with scenarios {
  with_tool(() => {
    result = run_command("- --seed 1", input: "grid 1x2 digits 2\ntitle Tiny\nrows")
    expect result.exit_code == 0 and result.stderr == ""
    expect result.stdout.lines() == [
      "Tiny, no. 1 (seed 1)",
      "Grade: easy. Hardest deduction: last cell. 1 clue.",
      "",
      "     1   2",
      "   +-------+",
      " 1 | .   2 |",
      "   +-------+",
      "",
      "Fill each cell with a digit from 1 to 2.",
      "No digit repeats in a row.",
      "A name such as r2c5 means row 2, column 5.",
      "",
      "Answer",
      "",
      "     1   2",
      "   +-------+",
      " 1 | 1   2 |",
      "   +-------+",
      "",
      "Pencil in each digit that a cell's regions allow. Whenever you place a digit, rub it out of the cells that share a region with it.",
      "1. Last cell. Just one cell of row 1 is empty, so r1c1 is 1.",
      "",
    ]
  })
}

test "the web page says what the text says, with its title escaped" with scenarios {
  with_tool(() => {
    design = small + "title <b>\nrise r1c1 r1c2\ncage ? r4c1-r4c2"
    html = run_command("- --seed 2 -n 2 --html", input: design).stdout
    expect html.starts_with("<!doctype html>")
      and html.count("<svg") == 4
      and not html.contains("<b>")
    for line in run_command("- --seed 2 -n 2", input: design).stdout.lines() {
      if line.ends_with(".") {
        sentence = line.trim_chars(ascii_set("0123456789. "))
        expect html.replace("&lt;", "<").replace("&#39;", "'").contains(sentence)
      }
    }

    expect run_command("small --html --no-answers").stdout.count("<svg") == 1
  })
}

test "a step says which of two boxes with the same corner it means" with scenarios {
  with_tool(() => {
    design = "grid 6x6 digits 6\nrows\ncolumns\nboxes 2x3\nboxes 3x2"
    page = run_command("- --seed 1", input: design).stdout
    expect page.contains("Just one cell of the box from r1c1 to r2c3 is empty, so r2c3 is 4.")
    expect page.contains("Just one cell of the box from r1c1 to r3c2 is empty, so r3c2 is 1.")
  })
}

test "a sum whose digits may repeat isn't drawn as a cage, and its page says so" with scenarios {
  with_tool(() => {
    html = run_command("- --seed 5 --html", input: sum_and_cage).stdout
    (puzzle, some(answer)) = html.cut_text("Answer to") else panic("the page has an answer")
    expect puzzle.count("stroke-dasharray") == 1 and answer.count("stroke-dasharray") == 1
    expect puzzle.count("may repeat") == 1 and answer.count("may repeat") == 0
    expect run_command("- --seed 5 --no-answers", input: sum_and_cage).stdout.lines() == [
      "Puzzle, no. 1 (seed 5)",
      "Grade: hard. Hardest deduction: arrangements. 2 clues.",
      "",
      "     1   2   3   4",
      "   +---------------+",
      " 1 | .   .   .   . |",
      "   |               |",
      " 2 | .   .   .   . |",
      "   |               |",
      " 3 | .   .   .   . |",
      "   |               |",
      " 4 | 1   .   .   4 |",
      "   +---------------+",
      "",
      "Fill each cell with a digit from 1 to 4.",
      "No digit repeats in a row.",
      "No digit repeats in a column.",
      "r1c1 + r1c2 + r2c2 = 10.",
      "r3c3 + r3c4 + r4c4 = 9, with no repeats.",
      "A name such as r2c5 means row 2, column 5.",
      "",
    ]
  })
}
