// Runs whose output is compared, byte for byte, with a file in expected/.
import server/scenarios { CommandResult, run_command }
import /src/main { with_tool }
import /src/plain

const expected = embed "expected/"

fn expect_output(design: Str, options: Str, name: Str) {
  (_, pages) = expected.first_where(((file, _)) => file == name) else panic("there's no such file")
  with_tool(() => {
    expect run_command("- {options}", input: design)
      == CommandResult { exit_code: 0, stdout: pages.utf8_lossy() }
  })
}

test "a page has the walls and the rules of two shapes of box" with scenarios {
  design = "grid 6x6 digits 6\nrows\ncolumns\nboxes 2x3\nboxes 3x2\nsymmetry mirror"
  expect_output(design, "--grade easy --seed 7", "two_box_shapes.txt")
}

test "each jigsaw's page draws and lists its regions" with scenarios {
  options = "--grade medium --count 2 --seed 7 --no-answers"
  expect_output(plain.sample("jigsaw.txt"), options, "medium_jigsaws.txt")
}

test "a killer with no clues has an empty grid, and a sentence for each cage" with scenarios {
  options = "--grade hard --clues 0 --seed 7 --no-answers"
  expect_output(plain.sample("killer.txt"), options, "killer_without_clues.txt")
}

test "an expert puzzle with rises and sums is explained to the end" with scenarios {
  expect_output(plain.sample("ladders.txt"), "--grade expert --seed 2", "expert_ladders.txt")
}

const short_html = "--html --short-rules --seed 1 --no-answers"

test "a web page stripes a cell of three regions, and states a sum in pieces" with scenarios {
  design = "grid 5x5 digits 5\nrows\ncolumns\ndiagonals\nregion r2c3 r3c3 r3c4\nsum ? r1c2 r4c1"
  expect_output(design, short_html, "crossing_tints.html")
}

test "a web page shows a total of 100 whole, with a sign beside it" with scenarios {
  design = "grid 3x5 digits 16\ncage 100 r2c2-r3c5\nrise r2c2 r1c2"
  expect_output(design, short_html, "sign_beside_total.html")
}
