// A finished puzzle. Only this type is ever printed, and it can't be made without being checked.
import ./board { Board }
import ./deductions/sound { start_allows_solutions }
import ./design { Clues, Design, solves, solves_clues }
import ./digits { Digit, has }
import ./geometry { Geometry }
import ./reasoning { Work }
import ./step { Change, Grade, Step, Technique }

pub type Puzzle {
  pub readonly design: Design,
  pub readonly clues: Clues,
  pub readonly solution: List<Digit>,
  pub readonly steps: List<Step>,
  pub readonly hardest: Technique,
}
  // The answer keeps every rule, and agrees with every clue.
  claim @design.open_sums.is_empty() and solves(@design, @solution)
  claim @clues.size == @solution.size
  claim every cell, clue in @clues { clue is none or clue == @solution[cell] }

  // There's no other solution.
  claim every filled: List<Digit> {
    if solves_clues(@design, @clues, filled) { filled == @solution }
  }

  // The explanation reaches every empty cell, and no step goes against the answer.
  claim every cell, clue in @clues {
    clue is not none or any step in @steps { fills(step, cell) }
  }
  claim every step in @steps { keeps(step.deduction.change, @solution) }

  // Starting from the clues, each step is the easiest on the board that the earlier ones leave.
  claim any work: Work {
    work.takes(@steps) and work.boards[0].starts_from(@design, @clues)
  }

  claim any step in @steps { step.technique == @hardest }
  claim every step in @steps { Int(step.technique) <= Int(@hardest) }

// Two puzzles of one design are the same if they have the same clues and the same totals.
pub spec fn are_same(a: Puzzle, b: Puzzle) -> Bool {
  a.clues == b.clues and a.design.sums == b.design.sums
}

spec fn fills(step: Step, cell: Int) -> Bool {
  step.deduction.change is :place(at, _) and at == cell
}

spec fn keeps(change: Change, solution: [Digit]) -> Bool {
  match change {
    :place(cell, digit) => cell < solution.size and solution[cell] == digit
    :remove(removals) => every removal in removals {
      removal.cell < solution.size and not has(removal.digits, solution[removal.cell])
    }
  }
}

// Works out the explanation from the clues alone. Returns none if the deductions can't finish the
// puzzle, or if there's nothing to solve.
pub fn Puzzle.explain(
  take design: Design,
  geometry: Geometry,
  take clues: Clues,
  take solution: List<Digit>,
) -> Puzzle? {
  proved require geometry.describes(design)
  claim if result is some(puzzle) {
    puzzle.clues == old clues and puzzle.solution == old solution
  }

  if not design.open_sums.is_empty() or not design.is_solved_by(solution) {
    panic("the answer breaks a rule")
  }

  if not agrees(clues, solution) { panic("a clue isn't in the answer") }

  start = Board.new(design, geometry, clues)
  proof start_allows_solutions(start, design, clues)
  steps = try reasoning.solve(start, :expert)
  if not steps.all(step => is_correct(step.deduction.change, solution)) { panic("a step is wrong") }
  if not reaches_every_cell(steps, clues) { panic("the explanation skips a cell") }

  // Any solution bears out every step, and the steps place the answer's digit in each empty cell.
  prove every filled: List<Digit> {
    if solves_clues(design, clues, filled) {
      every step in steps { reasoning.is_borne_out(step, filled) }
    }
  }

  prove every cell, clue in clues {
    clue is not none or any step in steps { fills(step, cell) }
  }

  prove every step in steps { keeps(step.deduction.change, solution) }
  prove every filled: List<Digit> {
    if solves_clues(design, clues, filled) {
      every cell in 0..clues.size { filled[cell] == solution[cell] }
    }
  }

  hardest = (try steps.max_by(step => Int(step.technique))).technique
  Puzzle { design, clues, solution, steps, hardest }
}

pub fn Puzzle.grade(self) -> Grade {
  // Some step needs this grade, and no step needs a higher one.
  claim any step in @steps { step.technique.grade == result }
  claim every step in @steps { Int(step.technique.grade) <= Int(result) }

  @hardest.grade
}

pub fn Puzzle.clue_count(self) -> Size { @clues.count(clue => clue is not none) }

pub fn agrees(clues: Clues, solution: [Digit]) -> Bool {
  claim if result {
    clues.size == solution.size
      and every cell, clue in clues { clue is none or clue == solution[cell] }
  }

  clues.size == solution.size
    and every cell, clue in clues { clue is none or clue == solution[cell] }
}

fn is_correct(change: Change, solution: [Digit]) -> Bool {
  claim result == keeps(change, solution)

  match change {
    :place(cell, digit) => solution[cell] == digit
    :remove(removals) => removals.all(removal => not has(removal.digits, solution[removal.cell]))
  }
}

fn reaches_every_cell(steps: [Step], clues: Clues) -> Bool {
  every cell, clue in clues {
    clue is not none or steps.any(step => step.deduction.change is :place(at, _) and at == cell)
  }
}
