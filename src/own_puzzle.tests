import random { Rng }
import ./design_file
import ./geometry { Geometry }
import ./plain
import ./plain_solver { PlainSolver }

fn check_clues(design: Design, clues: Clues, wanted: Grade?, max_guesses: Size) -> Puzzle {
  geometry = Geometry.new(design)
  check(design, Rules.new(design, geometry), clues, wanted, max_guesses)
}

// Takes some digits of a filled grid, and now and then changes one. Some cell is empty.
fn random_puzzle(edit rng: Rng, drawn: Design, clue_chance: F64) -> (Design, Clues) {
  var solver = PlainSolver.new(drawn, Geometry.new(drawn), random.new(rng.next()))
  filled: List<Digit> = if solver.fill(300) == :solved {
    solver.solution()
  } else {
    List.filled_by(drawn.cell_count(), _ => rng.between(1, drawn.top_digit))
  }

  var clues: Clues = filled.map(digit => if rng.chance(clue_chance) { some(digit) } else { none })
  if rng.chance(0.4) {
    clues[rng.below(clues.size)] = rng.between(1, drawn.top_digit)
  }

  clues[rng.below(clues.size)] = none
  (drawn.with_totals(filled), clues)
}

test "all that's said of an own puzzle is true, by the plain solver" (seed: u32, wanted: Grade?) {
  var rng = random.new(seed)
  for _ in 0..10 {
    drawn = plain.random_design(edit rng, 4)
    (design, clues) = random_puzzle(edit rng, drawn, 0.2 + 0.6 * rng.float())
    max_guesses = rng.choice([1, 1_000_000]) else 0
    solutions = plain.solutions(design, clues, 2)
    explained = if solutions is [only] {
      Puzzle.explain(design, Geometry.new(design), clues, only)
    } else {
      none
    }

    grade = explained?.grade()
    puzzle = check_clues(design, clues, wanted, max_guesses) catch flaw {
      expect match flaw {
        :no_solution => solutions.is_empty()
        :two_solutions(cell, low, high) => clues[cell] is none
          and low < high
          and [low, high].all(digit => has_solution_with(design, clues, cell, digit))
        :needs_guess => solutions.size == 1 and grade is none
        :wrong_grade(found, asked) => found == grade and asked == wanted and found != asked
        :out_of_guesses => max_guesses == 1 and grade is none
      }

      continue
    }

    expect puzzle.clues == clues and puzzle.steps == explained?.steps
    expect wanted is none or wanted == grade
  }
}

fn has_solution_with(design: Design, clues: Clues, cell: Cell, digit: Digit) -> Bool {
  var with_digit = copy clues
  with_digit[cell] = digit
  not plain.solutions(design, with_digit, 1).is_empty()
}

// These are too large for the plain solver, but reach the hard deductions on boards with no
// solution.
test "an own puzzle has as many solutions as the fast solver's plain version counts" (seed: u32) {
  var rng = random.new(seed)
  drawn = if rng.chance(0.5) {
    plain.random_cages(edit rng)
  } else {
    design_file.parse(plain.classic)
  }

  (design, clues) = random_puzzle(edit rng, drawn, 0.45 * rng.float())
  count = solution_count(design, clues) else return
  _ = check_clues(design, clues, none, 1_000_000) catch flaw {
    expect match flaw {
      :no_solution => count == 0
      :needs_guess => count == 1
      :two_solutions(_, _, _) => count == 2
      :wrong_grade(_, _) | :out_of_guesses => false
    }

    return
  }

  expect count == 1
}

// Counts up to two, or returns none if that's slow.
fn solution_count(design: Design, clues: Clues) -> Int? {
  var solver = PlainSolver.new(design, Geometry.new(design), random.new(1))
  empty = clues.find(none) else panic("some cell is empty")

  // Any solution lacks one of these two digits there.
  var outcome = solver.solve_without(clues, empty, 1, 1000)
  if outcome == :impossible { outcome = solver.solve_without(clues, empty, 2, 1000) }
  if outcome != :solved {
    return if outcome == :impossible { 0 } else { none }
  }

  first = solver.solution()
  for cell, digit in first {
    if clues[cell] is not none { continue }
    match solver.solve_without(clues, cell, digit, 1000) {
      :solved => return 2
      :gave_up => return none
      :impossible => {}
    }
  }

  1
}

test "a sum that no digit can finish has no solution" {
  design = design_file.parse("grid 1x3 digits 16\nsum {each(3, 17, 48)} r1c1-r1c3")
  expect check_clues(design, [8, 9, none], none, 1) fails :no_solution
}
