import random
import ./design_file
import ./plain
import ./plain_page
import ./request { Request }
import ./setter

test "a grid shows its walls, its clues and which way each rise goes" {
  design = design_file.parse("""
    grid 2x3 digits 12
    regions
      a a b
      a b b
    rise r1c1 r1c2 r2c2 r2c1
    rise r2c1 r1c1
    """)
  words = Wording.new(design)
  sheet = Sheet.new(design, words)
  var grid = copy sheet.empty_grid
  sheet.write_in(edit grid, 0, 12)
  sheet.write_in(edit grid, 5, 3)
  expect grid.as_str().lines() == [
    "     1   2   3",
    "   +-------+---+",
    " 1 |12 < . | . |",
    "   | v +-^-+   |",
    " 2 | . > .   3 |",
    "   +---+-------+",
  ]
}

fn compare(design: Design, request: Request) {
  puzzle = setter.set(design, request, 1) catch _ { return }
  for is_short in [false, true] {
    words = Wording.new(design, is_short)
    for with_answer in [false, true] {
      var out = ""
      Sheet.new(design, words).add_page(edit out, puzzle, "Heading", with_answer)
      expect out == plain_page.page(puzzle, "Heading", with_answer, is_short)
    }
  }
}

test "a page is what the plain version writes, on random designs" (seed: u32) {
  var rng = random.new(seed)
  compare(plain.random_design(edit rng, 6), Request { seed, max_attempts: 2, max_guesses: 300 })
}

test "a page is what the plain version writes, on the samples" {
  (_, text) = plain.samples[each(0..plain.samples.size)]
  compare(design_file.parse(text.utf8_lossy()), Request { seed: each(1..=3) })
}

test "cells that are in no region aren't walled in like one" {
  design = design_file.parse("grid 1x6 digits 2\nregions\na a b b . .")
  expect draw_grid(design).utf8_lossy().lines()[2] == " 1 | .   . | .   .   .   . |"
}
