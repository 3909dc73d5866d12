// Decides which clues an attempt ends with, and whether that's a puzzle of the kind that's wanted.
//
// A forecast assumes that the fast solver never runs out of guesses. How many it needs depends on
// all of its earlier trials, so they're run in order here, up to the last one whose outcome
// matters.
import random
import ./attempt { Attempt, Forecast, Verdict, before_last_kept }
import ./board { Board }
import ./design { Cell, Clues, Design }
import ./digits { DigitSet, at_most, lowest, only }
import ./history { History }
import ./pattern { Pattern }
import ./reasoning
import ./solver { Outcome, Solver }
import ./solver_rules { Rules }
import ./step { Grade }

pub type Judge {
  design: read Design,
  rules: read Rules,
  pattern: read Pattern,
  wanted: Grade?,
  trial_guesses: Size,
}
  claim @rules.geometry.describes(@design)

pub fn Judge.new(
  design: Design,
  rules: Rules,
  pattern: Pattern,
  wanted: Grade?,
  trial_guesses: Size,
) -> Judge {
  proved require rules.geometry.describes(design)

  Judge { design, rules, pattern, wanted, trial_guesses }
}

// The clues partway through an attempt, as the fast solver takes them.
type Replay {
  answer: List<DigitSet>,
  all_digits: DigitSet,
  given: List<DigitSet>,
  history: History,
}

fn Judge.replay(self, attempt: Attempt) -> Replay {
  answer = attempt.solution.map(digit => only(digit))
  var replay = Replay {
    answer,
    all_digits: at_most(@design.top_digit),
    given: answer,
    history: History.new(attempt.solution.size, random.new(attempt.seed)),
  }

  replay.set_clues(@pattern.blanks, false)
  replay
}

inline fn Replay.set_clues(edit self, cells: [Cell], are_clues: Bool) {
  for cell in cells {
    @given[cell] = if are_clues { @answer[cell] } else { @all_digits }
  }
}

// Removes the clues in turn. The puzzle had one solution with each, so any second one has to differ
// in its cell, and the search looks only for that.
fn Replay.try_without(edit self, edit solver: Solver, cells: [Cell], max_guesses: Size) -> Outcome {
  for cell in cells {
    @given[cell] = @all_digits
    outcome = solver.solve_without(edit @history, @given, cell, lowest(@answer[cell]), max_guesses)
    if outcome != :impossible { return outcome }
  }

  :impossible
}

// Returns the clues, unless the attempt is of no use.
pub fn Judge.clues(self, edit solver: Solver, attempt: Attempt, forecast: Forecast) -> Clues? {
  verdicts = forecast.verdicts
  is_wanted = @wants(forecast.grade, forecast.clue_count)
  critical = if is_wanted { verdicts[..] } else { before_last_kept(verdicts) }
  if critical.has(:deduced) {
    solver.set_totals(@design.totals_in(attempt.solution))
    last = @last_guessing(edit solver, attempt, critical) else -1
    var replay = @replay(attempt)
    for trial, cell in attempt.order[..last + 1] {
      (verdict, partners) = (verdicts[trial], @pattern.partners[cell][..])
      if verdict is not :obvious | :spared {
        outcome = replay.try_without(edit solver, partners, @trial_guesses)
        if verdict != :kept and outcome != :impossible {
          replay.set_clues(partners, true)
          clues = @clues_after(attempt, verdicts[..trial])
          return @one_by_one(edit solver, edit replay, attempt, clues, trial + 1)
        }
      }

      replay.set_clues(partners, verdict.stays())
    }
  }

  if is_wanted { @clues_after(attempt, verdicts) } else { none }
}

pub fn Judge.clues_without_forecast(self, edit solver: Solver, attempt: Attempt) -> Clues? {
  clues = @clues_after(attempt, [])
  if not @pattern.blanks.is_empty() {
    design = @design.with_totals(attempt.solution)
    _ = try reasoning.solve(Board.new(design, @rules.geometry, clues), @wanted else :expert)
  }

  solver.set_totals(@design.totals_in(attempt.solution))
  var replay = @replay(attempt)
  @one_by_one(edit solver, edit replay, attempt, clues, 0)
}

pub fn Judge.wants(self, grade: Grade?, clue_count: Size) -> Bool {
  grade is not none and (@wanted is none or @wanted == grade) and @pattern.count.has(clue_count)
}

fn Judge.clues_after(self, attempt: Attempt, verdicts: [Verdict]) -> Clues {
  var clues: Clues = attempt.solution.map(digit => some(digit))
  for cell in @pattern.blanks { clues[cell] = none }
  for trial, verdict in verdicts {
    if verdict.stays() { continue }
    for cell in @pattern.partners[attempt.order[trial]] { clues[cell] = none }
  }

  clues
}

// Returns the last of these trials that removes its clue and needs a guess. Whether a trial needs
// one doesn't depend on the earlier trials.
fn Judge.last_guessing(self, edit solver: Solver, attempt: Attempt, verdicts: [Verdict]) -> Size? {
  var replay = @replay(attempt)
  for trial, verdict in verdicts {
    replay.set_clues(@pattern.partners[attempt.order[trial]], verdict.stays())
  }

  for trial, verdict in reverse verdicts {
    partners = @pattern.partners[attempt.order[trial]]
    replay.set_clues(partners, true)
    if verdict != :deduced { continue }
    if replay.try_without(edit solver, partners, 0) != :impossible { return trial }
    replay.set_clues(partners, true)
  }

  none
}

// Runs the trials from `first` on, each with both solvers.
fn Judge.one_by_one(
  self,
  edit solver: Solver,
  edit replay: Replay,
  attempt: Attempt,
  take clues: Clues,
  first: Size,
) -> Clues? {
  solution = attempt.solution
  design = @design.with_totals(solution)
  ceiling = @wanted else :expert
  var clue_count = clues.count(clue => clue is not none)
  for cell in attempt.order[first..] {
    partners = @pattern.partners[cell]
    if not @pattern.has_room(clue_count, partners) { continue }
    for each in partners { clues[each] = none }
    is_unique = replay.try_without(edit solver, partners, @trial_guesses) == :impossible
    if not is_unique
        or reasoning.solve(Board.new(design, @rules.geometry, clues), ceiling) is none {
      for each in partners { clues[each] = solution[each] }
      replay.set_clues(partners, true)
    } else {
      clue_count -= partners.size
    }
  }

  steps = try reasoning.solve(Board.new(design, @rules.geometry, clues), :expert)
  grade = steps.max_by(step => Int(step.technique))?.technique.grade
  if @wants(grade, clue_count) { clues } else { none }
}
