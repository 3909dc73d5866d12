import ./deductions/model
import ./design_file
import ./step { Technique }
import ./plain

test "every puzzle has exactly one solution, by the plain solver" (seed: u32, ceiling: Grade?) {
  var rng = random.new(seed)
  for number in 0..3 {
    design = plain.random_design(edit rng, 4)
    success = set(design, Request { seed, grade: ceiling, max_attempts: 3 }, number) catch failure {
      // A random design may contradict itself, or have no puzzle of that grade.
      is_impossible = plain.solutions(design, List.filled(design.cell_count(), none), 1).is_empty()
      expect failure == if is_impossible { :no_solution } else { :out_of_attempts }
      continue
    }

    puzzle = success.puzzle
    expect plain.solutions(puzzle.design, puzzle.clues, 2) == [copy puzzle.solution]
    expect puzzle.design.regions == design.regions and puzzle.design.rises == design.rises
    expect puzzle.design.sums[..design.sums.size] == design.sums
    expect puzzle.design.sums[design.sums.size..].map(sum => copy sum.cells) == design.open_sums
  }
}

test "no step of an explanation is harder than it had to be, by the model" (seed: u32) {
  design = design_file.parse(
    "grid 5x5 digits 5\nrows\ncolumns\ncage ? r1c1-r1c3\nsum ? r4c4-r5c5\nrise r2c2-r4c2"
  )
  puzzle = set(design, Request { seed }, 1).puzzle
  geometry = Geometry.new(puzzle.design)
  var board = Board.new(puzzle.design, geometry, puzzle.clues)
  for step in puzzle.steps {
    expect Technique.all.first_where(each => not model.conclusions(each, board).is_empty())
      == step.technique
    board.apply(step.deduction.change)
  }

  expect board.placed == puzzle.solution.map(digit => some(digit))
}

test "no clue is left that the puzzle could do without" {
  design = design_file.parse(plain.classic)
  puzzle = set(design, Request { seed: 7 }, 1).puzzle
  expect puzzle.clue_count() < 30
  for cell, clue in puzzle.clues {
    if clue is none { continue }
    var fewer = copy puzzle.clues
    fewer[cell] = none
    expect Puzzle.explain(design, fewer, puzzle.solution) is none
  }
}

test "a puzzle depends on its seed and its number" {
  design = design_file.parse("grid 6x6 digits 6\nrows\ncolumns\nboxes 2x3")
  clues = set(design, Request { seed: 1 }, 1).puzzle.clues
  expect set(design, Request { seed: 1 }, 1).puzzle.clues == clues
  expect set(design, Request { seed: 1 }, 2).puzzle.clues != clues
  expect set(design, Request { seed: 2 }, 1).puzzle.clues != clues
}

test "it says why there's no puzzle" {
  circle = design_file.parse("grid 2x2 digits 9\nrise r1c1 r1c2 r2c2 r2c1\nrise r2c1 r1c1")
  expect set(circle, Request { seed: 1 }, 1) fails :no_solution
  expect set(
    design_file.parse(plain.classic),
    Request { seed: 1, max_guesses: 3 },
    1,
  ) fails :out_of_guesses
  expect set(design_file.parse("grid 2x2 digits 2"), Request { seed: 1 }, 1) fails :out_of_attempts
}
