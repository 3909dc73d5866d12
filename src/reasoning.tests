import random { Rng }
import ./deductions/model
import ./deductions/plain_finder
import ./design { Clues, Design }
import ./design_file
import ./digits { Digit, has }
import ./geometry { Geometry }
import ./plain
import ./request { Request }
import ./setter
import ./plain_solver { PlainSolver }

// Works through a puzzle, which may have many solutions, and tries every technique at every step.
// Each has to apply just when the model says so, and has to leave all of the solutions possible.
// Returns the techniques that applied.
fn audit(design: Design, clues: Clues, solutions: [List<Digit>]) -> Set<Technique> {
  geometry = Geometry.new(design)
  var board = Board.new(design, geometry, clues), applied = Set<Technique>()
  loop {
    var easiest: Technique? = none
    for technique in Technique.all {
      allowed = model.conclusions(technique, board)
      found = find(technique, board)
      expect (technique, found is none) == (technique, allowed.is_empty())
      expect found == plain_finder.find(technique, board)
      deduction = found else continue
      applied.add(technique)
      if easiest is none { easiest = technique }
      match deduction.change {
        :place(cell, digit) => {
          expect allowed.has((cell, digit))
          expect solutions.all(solution => solution[cell] == digit)
        }
        :remove(removals) => {
          expect not removals.is_empty() and removals.all(removal => removal.digits != 0)
          for removal in removals {
            expect digits.list(removal.digits).all(digit => allowed.has((removal.cell, digit)))
            expect solutions.all(solution => not has(removal.digits, solution[removal.cell]))
          }
        }
      }
    }

    next = next_step(board, :expert)
    expect next?.technique == easiest
    step = next else return applied
    board.apply(step.deduction.change)
  }
}

fn audit_random_design(edit rng: Rng) {
  open_design = plain.random_design(edit rng, 5)
  var solver = PlainSolver.new(open_design, Geometry.new(open_design), rng)
  if solver.fill(1000) != :solved { return }
  filled = solver.solution()
  design = open_design.with_totals(filled)
  clues: Clues = filled.map(digit => if rng.chance(0.35) { some(digit) } else { none })
  _ = audit(design, clues, plain.solutions(design, clues, 20) + [filled])
}

test "the deductions agree with the model, and keep every solution" (seed: u32) {
  var rng = random.new(seed)
  for _ in 0..3 { audit_random_design(edit rng) }
}

test "every technique is put to work on real puzzles" {
  design = design_file.parse(plain.sample("ladders.txt"))
  var applied = Set<Technique>()
  for number in 1..=3 {
    puzzle = setter.set(design, Request { seed: 1, grade: :expert }, number)
    applied.add_all(audit(puzzle.design, puzzle.clues, [copy puzzle.solution]))
  }

  expect Technique.all.filter(technique => not applied.has(technique)) == []
}

test "each deduction is the one that the plain finder gives, all through the samples" {
  (name, text) = plain.samples[each(0..plain.samples.size)]
  design =
    design_file.parse(if name == "classic.txt" { plain.crowded() } else { text.utf8_lossy() })
  puzzle = setter.set(design, Request { seed: 1 }, 1)
  geometry = Geometry.new(design)
  var board = Board.new(puzzle.design, geometry, puzzle.clues)
  for step in puzzle.steps {
    for technique in Technique.all {
      expect find(technique, board) == plain_finder.find(technique, board)
    }

    board.apply(step.deduction.change)
  }
}

test "singles finish an easy puzzle, and are stuck on an empty grid" {
  design = design_file.parse(plain.classic)
  geometry = Geometry.new(design)
  clues = plain.clues_of(
    "53..7....6..195....98....6.8...6...34..8.3..17...2...6.6....28....419..5....8..79"
  )
  expect solve(Board.new(design, geometry, clues), :easy)?.size == 51
  expect solve(Board.new(design, geometry, List.filled(81, none)), :expert) is none
}
