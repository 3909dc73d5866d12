import ./design_file
import ./plain

fn solver_for(design: Design, seed: Int = 1) -> Solver {
  Solver.new(design, Geometry.new(design), random.new(seed))
}

test "it finds what the plain solver finds" (seed: u32) {
  var rng = random.new(seed)
  for _ in 0..10 {
    design = plain.random_design(edit rng, 3)
    var solver = solver_for(design, seed)
    has_solution = not plain.solutions(design, List.filled(design.cell_count(), none), 1).is_empty()
    expect solver.fill(1_000_000) == if has_solution { :solved } else { :impossible }
    if has_solution {
      expect design.is_solved_by(solver.solution())
      compare_trials(design.with_totals(solver.solution()), solver.solution(), edit rng)
    }
  }
}

test "it finds what the plain solver finds, on larger grids" (seed: u32) {
  var rng = random.new(seed)
  design = plain.random_design(edit rng, 5)
  var solver = solver_for(design, seed)
  if solver.fill(1000) == :solved {
    expect design.is_solved_by(solver.solution())
    compare_trials(design.with_totals(solver.solution()), solver.solution(), edit rng)
  }
}

// Asks of each cell whether it could hold another digit. Now and then a clue is wrong.
fn compare_trials(design: Design, filled: [Digit], edit rng: Rng) {
  var solver = solver_for(design)
  var clues: Clues = filled.map(digit => if rng.chance(0.5) { some(digit) } else { none })
  if rng.chance(0.1) { clues[0] = rng.between(1, design.top_digit) }
  every_solution = plain.solutions(design, clues, Int.max_value())
  for cell, digit in filled {
    others = every_solution.filter(solution => solution[cell] != digit)
    outcome = solver.solve_without(clues, cell, digit, 1_000_000)
    expect outcome == if others.is_empty() { :impossible } else { :solved }
    if outcome == :solved { expect others.has(solver.solution()) }
  }
}

test "it settles a famously hard puzzle, unless it runs out of guesses" {
  clues = plain.clues_of(
    "8..........36......7..9.2...5...7.......457.....1...3...1....68..85...1..9....4.."
  )
  var solver = solver_for(design_file.parse(plain.classic))
  expect solver.solve_without(clues, 1, 1, 2) == :gave_up
  expect solver.solve_without(clues, 1, 1, 10_000) == :impossible
  expect solver.solve_without(clues, 1, 2, 10_000) == :solved
  expect solver.solution()[..9] == [8, 1, 2, 7, 5, 3, 6, 4, 9]
}

test "each fill is a new one" {
  var solver = solver_for(design_file.parse(plain.classic))
  expect solver.fill(10_000) == :solved
  first = solver.solution()
  expect solver.fill(10_000) == :solved and solver.solution() != first
  expect solver.fill(3) == :gave_up
}

test "a fill that starts again stops at its limit, and doesn't call the design impossible" {
  // Two rows always total 90, but the solver could only learn that by trying them all.
  var solver = solver_for(design_file.parse(plain.classic + "\nsum 89 r1c1-r2c9"))
  expect solver.fill(1000) == :gave_up
}
