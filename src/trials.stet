// Runs the trials of up to 32 attempts side by side, one in each lane.
//
// The deductions could finish the puzzle before each trial. So they still can if they find the
// digits that were just removed, and then those are all that the cells can hold. A board goes on
// to a harder stage only when the easier ones are stuck, which also gives the puzzle's grade.
import random
import cpu/simd512
import ./attempt { Attempt, Forecast, Verdict, before_last_kept }
import ./board { Board }
import ./design { Cell, Design, settles }
import ./geometry { totals_keep_geometry }
import ./history { History }
import ./pattern { Pattern }
import ./reasoning
import ./solver { Solver }
import ./solver_rules { Rules }
import ./step { Grade, Technique }
import ./swaps { Grid }
import ./sweep_plan { Plan }
import ./sweeps { Boards }
import ./vector { Lane, LaneSet, for_each_lane }

// A sweep costs the same however many boards are waiting for it, so a costly one has a low urgency,
// and waits for more. The stages that work on one board at a time have nothing to wait for.
table Stage          | grade: Grade | urgency: Int | is_in_solver: Bool {
  singles            | :easy        | 10           | true
  ranges             | :medium      | 9            | true
  pairs              | :medium      | 6            | false
  other_combinations | :medium      | 1000         | false
  arrangements       | :hard        | 6            | false
  triples            | :hard        | 5            | false
  other_arrangements | :hard        | 1000         | false
  chains             | :expert      | 1000         | false
}

// A two-link chain removes whatever an X-wing does.
const chain_techniques = [Technique.y_wing, :two_link_chain]

// A search of up to this many guesses is quicker than looking for chains, or than sweeping this few
// boards for triples.
const short_search = 16
const few_boards = 2

data Level {
  stage: Stage,
  waiting: LaneSet = 0,  // These boards are stuck at all of the easier stages.
  reached: LaneSet = 0,  // These have been so in the trial that they're on.
}

// An attempt that's too easy or has too many clues could still be wanted if the fast solver gave up
// on a trial, since later clues might then go in place of that one. Running the solver to find out
// is slow. So if there are few such trials, each way that they could go is forecast instead, up to
// this many.
const max_doubts = 2
const max_branches = 8

data Run {
  attempt: Attempt,
  verdicts: List<Verdict>,
  clue_count: Size,         // before the trial that it's on
  hardest: Stage? = none,   // of the stages that a removed clue has needed
  design: Design? = none,   // with its totals, once a stage has needed them
  first: Forecast? = none,  // once it has gone on to other branches
  branch_count: Size = 0,
  is_opening: Bool = false,  // It has yet to pass the trial of the cells that have to be empty.
}

pub type Trials {
  design: read Design,
  plan: read Plan,
  pattern: read Pattern,
  wanted: Grade?,
  solver: Solver,
  history: History,  // It affects only how soon a second solution is found.
  boards: Boards,
  levels: List<Level>,
  runs: List<Run>,
  grids: List<Grid>,
  emptied: [u16; vector.width] = [0; vector.width],  // an undecided cell of each board's trial
  unset: LaneSet = 0,                                // These have yet to be reset to their clues.
  finished: LaneSet = 0,
  searched: LaneSet = 0,     // in the trial that they're on
  beyond_easy: LaneSet = 0,  // These have a grade that the range of a sum can't raise.
}
  claim @plan.geometry.describes(@design)
  claim every run in @runs {
    if run.design is some(settled) { settles(settled, @design) }
  }

// The sweep for region totals takes away all of the sums inside a region, so none may overlap.
pub fn can_forecast(design: Design, ceiling: Grade) -> Bool {
  cells = design.sum_cells().flatten()
  Int(ceiling) < Int(Grade.hard) or Set.of(cells).size == cells.size
}

pub fn Trials.new(
  design: Design,
  rules: Rules,
  plan: Plan,
  pattern: Pattern,
  wanted: Grade?,
) -> Trials {
  proved require plan.geometry.describes(design)

  ceiling = wanted else :expert
  stages = Stage.all.filter(stage => Int(stage.grade) <= Int(ceiling) and has_work(stage, plan))
  Trials {
    design,
    plan,
    pattern,
    wanted,
    solver: Solver.new(rules),
    history: History.new(plan.cell_count, random.new(0)),
    boards: Boards.new(plan),
    levels: stages.map(stage => Level { stage }),
    runs: [],
    grids: [],
  }
}

fn has_work(stage: Stage, plan: Plan) -> Bool {
  match stage {
    :singles | :pairs | :triples | :chains => true
    :ranges | :arrangements => not plan.sums.is_empty()
    :other_combinations | :other_arrangements => plan.sums.any(sum => sum.can_repeat)
  }
}

// The lane has to be free, and those before it must have been used.
pub fn Trials.start(edit self, lane: Lane, take attempt: Attempt) {
  if lane == @grids.size { @grids.push(Grid.new(@plan)) }
  @grids[lane].load(attempt.solution)
  @boards.load(lane, attempt.solution)
  var verdicts = List<Verdict>()
  verdicts.reserve(attempt.order.size)
  run = Run { attempt, verdicts, clue_count: @pattern.opening_count() }
  if lane == @runs.size { @runs.push(run) } else { @runs[lane] = run }
  @beyond_easy &= ~bit(lane)
  if @pattern.blanks.is_empty() { @next_trial(lane) } else { @open(lane) }
}

// The cells that have to be empty get one trial before the others. It has no verdict, since the
// attempt is of no use if it fails.
fn Trials.open(edit self, lane: Lane) {
  for cell in @pattern.blanks {
    _ = @grids[lane].remove_clue(cell)
    @boards.set_clue(lane, cell, false)
  }

  @runs[lane].is_opening = true
  @emptied[lane] = u16(@pattern.blanks[0])
  @unset |= bit(lane)
  @levels[0].waiting |= bit(lane)
}

// Frees a lane whose attempt is no longer wanted.
pub fn Trials.cancel(edit self, lane: Lane) {
  @leave_levels(bit(lane))
  @finished &= ~bit(lane)
}

// Works until an attempt is done, and frees its lane. Some lane has to be in use. The forecast is
// none if the attempt is of no use whatever the fast solver does.
pub fn Trials.finish_one(edit self) -> (Lane, Attempt, Forecast?) {
  loop {
    while @finished == 0 {
      if @unset != 0 { @boards.reset(replace(edit @unset, 0)) }
      @work_on(@most_urgent())
    }

    lane = @finished.trailing_zeros()
    @finished &= @finished - 1
    edit run = @runs[lane]
    if run.is_opening { return (lane, run.take_attempt(), none) }
    is_too_easy = @wanted is not none and @wanted != run.hardest?.grade
    is_missed = is_too_easy or run.clue_count > @pattern.count.most
    if is_missed and last_doubt(run.verdicts) is none { return (lane, run.take_attempt(), none) }

    if run.first is none {
      run.first = Forecast {
        verdicts: run.verdicts,
        grade: run.hardest?.grade,
        clue_count: run.clue_count,
      }
    }

    if is_missed and run.may_branch() {
      @branch(lane)
    } else {
      return (lane, run.take_attempt(), run.first.take())
    }
  }
}

fn Run.take_attempt(edit self) -> Attempt {
  replace(edit @attempt, Attempt { solution: [], order: [], seed: 0 })
}

fn Run.may_branch(self) -> Bool {
  @branch_count < max_branches
    and before_last_kept(@verdicts).count(each => each == :deduced) <= max_doubts
}

fn last_doubt(verdicts: [Verdict]) -> Size? { before_last_kept(verdicts).find_last(:deduced) }

// Goes back to the last doubtful trial, and carries on as if the fast solver had given up there.
fn Trials.branch(edit self, lane: Lane) {
  edit run = @runs[lane]
  trial = last_doubt(run.verdicts) else panic("there's a doubt to go back to")
  for at in trial..run.verdicts.size {
    if run.verdicts[at].stays() { continue }
    partners = @pattern.partners[run.attempt.order[at]]
    restore_clues(edit @grids[lane], edit @boards, lane, partners)
    run.clue_count += partners.size
  }

  run.verdicts.truncate(trial)
  run.verdicts.push(:kept)
  run.branch_count += 1
  @next_trial(lane)
}

inline fn restore_clues(edit grid: Grid, edit boards: Boards, lane: Lane, cells: [Cell]) {
  for cell in cells {
    grid.restore_clue(cell)
    boards.set_clue(lane, cell, true)
  }
}

inline fn bit(lane: Lane) -> LaneSet { u32(1) << lane }

fn Trials.most_urgent(self) -> Size {
  var best = 0, most = 0
  for at, level in @levels {
    urgency = level.waiting.count_ones() * level.stage.urgency
    if urgency > most { (best, most) = (at, urgency) }
  }

  if most == 0 { panic("no lane is in use") }
  best
}

fn Trials.work_on(edit self, at: Size) {
  Level { stage, waiting, reached } = @levels[at]
  if stage == :chains or (stage == :triples and waiting.count_ones() <= few_boards) {
    if @end_those_with_second_solutions(waiting) { return }
  }

  // A sweep is free for other boards, if it can't affect their grade or their verdict.
  changed = match stage {
    :singles => waiting & (@boards.sweep_singles() | @sweep_remainders())
    :ranges => @boards.sweep_ranges(reached | (@levels[0].waiting & @beyond_easy))
    :pairs => @boards.sweep_pairs(reached)
    :arrangements => @boards.sweep_arrangements(reached)
    :triples => @boards.sweep_triples(reached)
    :other_combinations => @deduce_on_each(waiting, [:sum_combinations])
    :other_arrangements => @deduce_on_each(waiting, [:sum_arrangements])
    :chains => @deduce_on_each(waiting, chain_techniques)
  }

  var found: LaneSet = 0
  if stage == :singles {
    for_each_lane(waiting, lane => {
      found |= u32(@boards.is_decided(lane, @emptied[lane])) << lane
    })

    if @design.symmetry is not none or not @pattern.blanks.is_empty() {
      found &= ~@move_to_undecided(found)
    }
  }

  stuck = waiting & ~changed & ~found
  for edit level in @levels { level.waiting &= ~(changed | stuck) }
  @levels[0].waiting |= changed
  for_each_lane(found, lane => @end_trial(lane, true))
  if at + 1 < @levels.size {
    @levels[at + 1].waiting |= stuck
    @levels[at + 1].reached |= stuck
  } else {
    for_each_lane(stuck, lane => @end_trial(lane, false))
  }
}

// Returns the boards whose trial has another cell that's still undecided, and watches that one.
fn Trials.move_to_undecided(edit self, lanes: LaneSet) -> LaneSet {
  var moved: LaneSet = 0
  for_each_lane(lanes, lane => {
    cells = if @runs[lane].is_opening {
      @pattern.blanks[..]
    } else {
      @pattern.partners[@emptied[lane]][..]
    }

    if cells.first_where(cell => not @boards.is_decided(lane, cell)) is some(cell) {
      @emptied[lane] = u16(cell)
      moved |= bit(lane)
    }
  })

  moved
}

fn Trials.sweep_remainders(edit self) -> LaneSet {
  if @plan.sums.is_empty() and @plan.rises.is_empty() { 0 } else { @boards.sweep_remainders() }
}

// Most boards that get this far have a second solution, and then no deduction can help. Returns
// whether it ended any trial.
fn Trials.end_those_with_second_solutions(edit self, lanes: LaneSet) -> Bool {
  var has_ended = false
  for_each_lane(lanes & ~@searched, lane => {
    (solution, cell) = (@runs[lane].attempt.solution[..], @emptied[lane])
    @solver.set_totals(@design.totals_in(solution))
    given = @boards.as_clues(lane)
    outcome = @solver.solve_without(edit @history, given, cell, solution[cell], short_search)
    @searched |= bit(lane)
    if outcome == :solved {
      @end_trial(lane, false)
      has_ended = true
    }
  })

  has_ended
}

// Uses the second solver's own code, for the deductions that have no sweep.
fn Trials.deduce_on_each(edit self, lanes: LaneSet, techniques: [Technique]) -> LaneSet {
  var changed: LaneSet = 0
  for_each_lane(lanes, lane => {
    edit run = @runs[lane]
    if run.design is none and @plan.sums.any(sum => sum.can_repeat) {
      run.design = @design.with_totals(run.attempt.solution)
    }

    masks = @boards.masks(lane)
    board = if run.design is some(settled) {
      proof totals_keep_geometry(@plan.geometry, @design, settled)
      Board.of_masks(settled, @plan.geometry, masks)
    } else {
      Board.of_masks(@design, @plan.geometry, masks)
    }

    for technique in techniques {
      if reasoning.find(technique, board)?.change is some(:remove(removals)) {
        for removal in removals { @boards.remove(lane, removal.cell, removal.digits) }
        changed |= bit(lane)
      }
    }
  })

  changed
}

fn Trials.leave_levels(edit self, lanes: LaneSet) {
  @searched &= ~lanes
  for edit level in @levels {
    level.waiting &= ~lanes
    level.reached &= ~lanes
  }
}

fn Trials.end_trial(edit self, lane: Lane, is_found: Bool) {
  edit run = @runs[lane]
  partners = @pattern.partners[@emptied[lane]]
  if is_found {
    var stage = Stage.singles
    for level in @levels {
      stage = if level.reached & bit(lane) != 0 { level.stage } else { stage }
    }

    if Int(stage) >= Int(run.hardest else :singles) { run.hardest = stage }
    @beyond_easy |= u32(stage != :singles) << lane
    if not replace(edit run.is_opening, false) {
      run.verdicts.push(if stage.is_in_solver { :forced } else { :deduced })
      run.clue_count -= partners.size
    }
  } else if not run.is_opening {
    run.verdicts.push(:kept)
    restore_clues(edit @grids[lane], edit @boards, lane, partners)
  }

  @leave_levels(bit(lane))
  if @runs[lane].is_opening { @finished |= bit(lane) } else { @next_trial(lane) }
}

// Goes on to the next trial that needs the sweeps. A design with no symmetry gets a copy of the
// code that has no loops over partners.
simd fn Trials.next_trial(edit self, lane: Lane) {
  simd512.enable()
  if @design.symmetry is none { @advance(lane, false) } else { @advance(lane, true) }
}

inline fn Trials.advance(edit self, lane: Lane, is_symmetric: Bool) {
  edit run = @runs[lane]
  edit grid = @grids[lane]
  for cell in run.attempt.order[run.verdicts.size..] {
    alone = [cell]
    partners = if is_symmetric { @pattern.partners[cell][..] } else { alone[..] }
    if not @pattern.has_room(run.clue_count, partners) {
      run.verdicts.push(:spared)
      continue
    }

    match grid.remove_clues(partners) {
      :one_digit => {
        for each in partners { @boards.set_clue(lane, each, false) }
        run.verdicts.push(:obvious)
        run.clue_count -= partners.size
        run.hardest = run.hardest else :singles
      }
      :second_solution => {
        for each in partners { grid.restore_clue(each) }
        run.verdicts.push(:kept)
      }
      :unknown => {
        for each in partners { @boards.set_clue(lane, each, false) }
        @emptied[lane] = u16(cell)
        @unset |= bit(lane)
        @levels[0].waiting |= bit(lane)
        return
      }
    }
  }

  @finished |= bit(lane)
}
