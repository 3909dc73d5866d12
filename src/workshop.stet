// What all of a request's puzzles share, and the checks that turn a draft into a puzzle to print.
import ./design { Clues, Design, settles }
import ./digits { DigitSet }
import ./draft { Draft, is_draft_of }
import ./geometry { Geometry }
import ./judge { Judge }
import ./own_puzzle
import ./pattern { Pattern, is_as_asked }
import ./puzzle { Puzzle }
import ./request { Request }
import ./solver { given_masks }
import ./solver_rules { Rules }
import ./sweep_plan { Plan }
import ./trials { Trials }

pub type Workshop {
  pub readonly design: read Design,
  pub readonly request: Request,
  pub readonly rules: Rules,
  plan: Plan,
  pub readonly pattern: Pattern,
  pub readonly drawn_digits: List<DigitSet>,
}
  claim @rules.geometry.describes(@design) and @plan.geometry.describes(@design)

// The design has to be able to meet the request's count of clues.
pub fn Workshop.new(design: Design, geometry: Geometry, request: Request) -> Workshop {
  proved require geometry.describes(design)
  claim identical(result.design, design) and result.request == request

  Workshop {
    design,
    request,
    rules: Rules.new(design, geometry),
    plan: Plan.new(design, geometry),
    pattern: Pattern.new(design, request.clue_count) else panic("the count was checked"),
    drawn_digits: given_masks(design.drawn_digits(), design.top_digit),
  }
}

pub fn Workshop.new_judge(self) -> Judge {
  Judge.new(@design, @rules, @pattern, @request.grade, @request.trial_guesses)
}

// Returns none if the trials can't be run side by side for this design and grade.
pub fn Workshop.new_trials(self) -> Trials? {
  if not trials.can_forecast(@design, @request.grade else :expert) { return none }
  Trials.new(@design, @rules, @plan, @pattern, @request.grade)
}

pub fn Workshop.check_own(self, clues: Clues) -> Puzzle {
  own_puzzle.check(@design, @rules, clues, @request.grade, @request.max_guesses)
}

pub fn Workshop.finish(self, draft: Draft) -> Puzzle {
  claim settles(result.design, @design)
  claim is_draft_of(draft, result)
  claim is_as_asked(@design, @request.clue_count, result.clues)
  claim if @request.grade is some(wanted) { result.grade() == wanted }

  (clues, solution) = (draft.clues(), draft.solution())
  design = @design.with_totals(solution)
  puzzle = Puzzle.explain(design, @rules.geometry, clues, solution)
    else panic("the deductions can't finish a puzzle")

  if @request.grade is some(wanted) and puzzle.grade() != wanted { panic("the grade is wrong") }
  if not is_as_asked(@design, @request.clue_count, puzzle.clues) {
    panic("the clues aren't those asked for")
  }

  puzzle
}
