import ./board { Board }
import ./deductions/model
import ./design { Design }
import ./design_file
import ./digits { Digit }
import ./geometry { Geometry }
import ./pattern { ClueCount }
import ./plain
import ./plain_setter
import ./puzzle { Puzzle }
import ./request { Request }
import ./step { Grade, Technique }

// Sets one of the seed's puzzles, for any test that needs a real one.
pub fn set(design: Design, request: Request, number: Int) -> Puzzle {
  workshop = Workshop.new(design, Geometry.new(design), request)
  match confirm(workshop, draft_together(workshop, number, 1)[0]) {
    :found(draft, _) => workshop.finish(draft)
    :failed(failure) => fail failure
  }
}

// Gives one worker all of the puzzles, and goes on past those that fail.
fn draft_together(workshop: Workshop, first: Int, count: Int) -> List<Result> {
  var worker = Worker.new(workshop), results = List<Result>()
  var numbers = List.filled_by(count, at => first + at).reversed()
  loop {
    if worker.has_room() {
      if numbers.pop() is some(number) { worker.add_job(number) } else { worker.leave_judging() }
    }

    if worker.is_idle() { return results }
    if worker.advance() is some(result) { results.push(result) }
  }
}

test "every puzzle has exactly one solution, by the plain solver" (seed: u32, ceiling: Grade?) {
  var rng = random.new(seed)
  for number in 0..3 {
    design = plain.random_design(edit rng, 4)
    puzzle = set(design, Request { seed, grade: ceiling, max_attempts: 3 }, number) catch failure {
      // A random design may contradict itself, or have no puzzle of that grade.
      is_impossible = plain.solutions(design, List.filled(design.cell_count(), none), 1).is_empty()
      expect failure == if is_impossible { :no_solution } else { :out_of_attempts }
      continue
    }

    expect plain.solutions(puzzle.design, puzzle.clues, 2) == [copy puzzle.solution]
    expect puzzle.design.regions == design.regions and puzzle.design.rises == design.rises
    expect puzzle.design.sums[..design.sums.size] == design.sums
    expect puzzle.design.sums[design.sums.size..].map(sum => copy sum.cells) == design.open_sums
  }
}

test "no step of an explanation is harder than it had to be, by the model" (seed: u32) {
  design = design_file.parse(
    "grid 5x5 digits 5\nrows\ncolumns\ncage ? r1c1-r1c3\nsum ? r4c4-r5c5\nrise r2c2-r4c2"
  )
  puzzle = set(design, Request { seed }, 1)
  geometry = Geometry.new(puzzle.design)
  var board = Board.new(puzzle.design, geometry, puzzle.clues)
  for step in puzzle.steps {
    expect Technique.all.first_where(each => not model.conclusions(each, board).is_empty())
      == step.technique
    board.apply(step.deduction.change)
  }

  expect board.placed == puzzle.solution.map(digit => some(digit))
}

test "no clue is left that the puzzle could do without" {
  design = design_file.parse(plain.classic)
  puzzle = set(design, Request { seed: 7 }, 1)
  expect puzzle.clue_count() < 30
  for cell, clue in puzzle.clues {
    if clue is none { continue }
    var fewer = copy puzzle.clues
    fewer[cell] = none
    expect Puzzle.explain(design, Geometry.new(design), fewer, puzzle.solution) is none
  }
}

test "a puzzle depends on its seed and its number" {
  design = design_file.parse("grid 6x6 digits 6\nrows\ncolumns\nboxes 2x3")
  clues = set(design, Request { seed: 1 }, 1).clues
  expect set(design, Request { seed: 1 }, 1).clues == clues
  expect set(design, Request { seed: 1 }, 2).clues != clues
  expect set(design, Request { seed: 2 }, 1).clues != clues
}

// A 9x9 has far too many answers for two to match by chance.
test "no two seeds, grades or numbers share an answer" {
  seed = each(0, 2, 4, 6, 999_999_999, 1 << 32, 1 << 62, Int.max_value() - 1)
  design = design_file.parse(plain.classic)
  var answers = Set<List<Digit>>()
  for grade in Grade.all {
    for near in 0..2 {
      for number in 1..=2 {
        expect answers.put(set(design, Request { seed: seed + near, grade }, number).solution)
      }
    }
  }
}

test "the setter says why there's no puzzle" {
  circle = design_file.parse("grid 2x2 digits 9\nrise r1c1 r1c2 r2c2 r2c1\nrise r2c1 r1c1")
  expect set(circle, Request { seed: 1 }, 1) fails :no_solution
  expect set(
    design_file.parse(plain.classic),
    Request { seed: 1, max_guesses: 3 },
    1,
  ) fails :out_of_guesses(0)
  expect set(design_file.parse("grid 2x2 digits 2"), Request { seed: 1 }, 1) fails :out_of_attempts
}

// Drafts the puzzles together, and compares each with what the plain setter makes of it alone.
fn compare(design: Design, request: Request, count: Int) {
  workshop = Workshop.new(design, Geometry.new(design), request)
  results = draft_together(workshop, 1, count)
  expect results.map(each => each.number).sorted() == List.filled_by(count, at => at + 1)
  for result in results {
    expected = plain_setter.set(design, request, result.number) catch failure {
      expect confirm(workshop, result) == :failed(failure)
      continue
    }

    :found(draft, trial_count) =
      confirm(workshop, result) else panic("the plain setter found a puzzle")
    puzzle = workshop.finish(draft)
    expect puzzle.solution == expected.puzzle.solution and puzzle.clues == expected.puzzle.clues
    expect trial_count == expected.trial_count
  }
}

// With so few guesses, the fast solver often gives up on a trial or a fill.
fn random_case(seed: u32, grade: Grade?) -> (Design, Request) {
  var rng = random.new(seed)
  design = if rng.chance(0.5) {
    plain.random_design(edit rng, 6)
  } else {
    plain.random_cages(edit rng)
  }

  request = Request {
    seed,
    grade,
    max_attempts: rng.between(1, 8),
    max_guesses: rng.choice([30, 300]) else 0,
    trial_guesses: rng.choice([0, 1, 3, 100]) else 0,
  }

  (design, request)
}

test "the setter sets the plain setter's puzzles, or fails as that does" (
  seed: u32,
  grade: Grade?,
) {
  (design, request) = random_case(seed, grade)
  compare(design, request, 3)
}

test "the setter matches the plain one when the editor chooses the clues" (
  seed: u32,
  grade: Grade?,
) {
  var (design, request) = random_case(seed, grade)
  var rng = random.stream(seed, 1)
  design.symmetry = plain.random_symmetry(edit rng, design)
  design.drawing = plain.random_drawing(edit rng, design)
  request.clue_count = plain.random_count(edit rng, design)
  if request.clue_count is some(count) {
    can_meet = plain_setter.can_meet(design, count)
    expect pattern.possible_counts(design).any(each => count.has(each)) == can_meet
    if not can_meet { return }  // The command refuses such a count.
  }

  compare(design, request, 3)
}

test "the setter matches the plain one where giving up on a trial can decide if a count is met" {
  symmetry = each("", "\nsymmetry mirror")
  design = design_file.parse(
    "grid 5x5 digits 5\nrows\ncolumns\ncage ? r1c1-r1c3\nsum ? r4c4-r5c5{symmetry}"
  )
  clue_count = ClueCount.read(each("0-4", "5"))
  grade: Grade? = each(none, :hard)
  compare(design, Request { seed: 1, grade, clue_count, max_attempts: 12, trial_guesses: 0 }, 20)
}

test "the setter matches the plain one on the samples, at each grade" {
  (name, text) = plain.samples[each(0..plain.samples.size)]
  request = Request { seed: 3, grade: each(Grade.all), max_attempts: 2, trial_guesses: 20 }
  compare(design_file.parse(text.utf8_lossy()), request, if name == "giant.txt" { 1 } else { 3 })
}

test "the setter matches the plain one with more puzzles than lanes, and many attempts at each" {
  design = design_file.parse("grid 5x5 digits 5\nrows\ncolumns\ncage ? r1c1-r1c3\nsum ? r4c4-r5c5")
  compare(design, Request { seed: 1, grade: :expert, max_attempts: 12, trial_guesses: 2 }, 40)
}

// Few of these puzzles need a hard deduction, so many trials are in doubt after the last kept clue.
// The count is reached early, and some cells have to be empty.
test "the setter matches the plain one where giving up on a trial can decide the grade" {
  design = design_file.parse("""
    grid 6x6 digits 6
    rows
    columns
    cages
      a a b b c c
      d d d e e c
      f f g g h h
      i f j j j h
      i k k l m m
      i n n l l m
    clues
      . * * * * *
      * * . * * *
      * * * * . *
      * . * * * *
      * * * . * *
      * * * * * .
    """)
  clue_count = ClueCount.read(each("1-2", "3", "5"))
  request = Request {
    seed: 1,
    grade: each(Grade.hard, :expert),
    clue_count,
    max_attempts: 10,
    trial_guesses: each(0, 2),
  }

  compare(design, request, 15)
}

// It's rare that giving up on one clue lets a spared one go and so raises the grade.
test "the setter matches the plain one where a spared clue decides the grade" {
  set_time_limit(120s)
  design = design_file.parse("""
    grid 6x6 digits 6
    rows
    columns
    cage ? r1c1-r1c3
    cage ? r2c1-r3c1
    cage ? r4c4-r4c6
    cage ? r5c1-r5c3
    cage ? r6c4-r6c6
    cage ? r2c4-r2c5
    cage ? r3c2-r3c4
    """)
  clue_count = ClueCount.read(each("7", "9"))
  compare(
    design,
    Request { seed: 1, grade: :hard, clue_count, max_attempts: 25, trial_guesses: 0 },
    200,
  )
}
