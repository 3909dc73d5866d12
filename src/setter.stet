// Sets puzzles: fills a grid, removes its clues one by one, and tries again if the grade is wrong.
//
// The lanes of `Trials` are kept busy with attempts at several puzzles, and with a puzzle's later
// attempts before it's known that they're needed. A puzzle still comes from its first attempt that
// succeeds, so it depends only on the request and its number.
import random { Rng }
import ./attempt { Attempt, Forecast }
import ./design { Clues }
import ./draft { Draft }
import ./history { History }
import ./judge { Judge }
import ./solver { Solver }
import ./trials { Trials }
import ./vector { Lane, LaneSet }
import ./workshop { Workshop }

pub type Failure = no_solution | out_of_guesses(filled_count: Size) | out_of_attempts

pub type Ending = found(Draft, trial_count: Size) | failed(Failure)

// A likely lead has a forecast of the kind that's wanted, which has yet to be judged.
type Lead = sure(Ending) | likely(Box<Unjudged>)

data Unjudged { index: Size, attempt: Attempt, forecast: Forecast }

pub type Result { pub readonly number: Int, lead: Lead }

// Whether it has its ending already, so that `confirm` takes no time.
pub fn Result.is_sure(self) -> Bool { @lead is :sure(_) }

pub fn Result.is_failure(self) -> Bool { @lead is :sure(:failed(_)) }

// Returns the result's ending, and does any judging that its worker left.
pub fn confirm(workshop: Workshop, take result: Result) -> Ending {
  match take result.lead {
    :sure(ending) => ending
    :likely(unjudged) => {
      var solver = Solver.new(workshop.rules)
      judge = workshop.new_judge()
      if judge.clues(edit solver, unjudged.attempt, unjudged.forecast) is some(clues) {
        return found(workshop, unjudged.index, unjudged.attempt, clues)
      }

      // The fast solver gave up on a trial, and that spoiled the attempt.
      draft_alone(workshop, result.number)
    }
  }
}

// Works on just this puzzle, and judges each attempt as it goes.
pub fn draft_alone(workshop: Workshop, number: Int) -> Ending {
  var worker = Worker.new(workshop)
  worker.add_job(number)
  loop {
    if worker.advance() is some(result) { return confirm(workshop, result) }
  }
}

fn found(workshop: Workshop, index: Size, attempt: Attempt, clues: Clues) -> Ending {
  :found(Draft.new(clues, attempt.solution), (index + 1) * workshop.pattern.trial_count())
}

// A puzzle that's being set.
data Job {
  number: Int,
  rng: Rng,
  history: History,  // of its fills
  started: Size = 0,
  lanes: LaneSet = 0,

  // How it ends, unless one of the attempts that are still in its lanes succeeds.
  lead: Lead? = none,
}

// Sets puzzles on one core. Its caller adds a job whenever it has room, and calls `advance` until
// it's idle.
pub type Worker {
  workshop: read Workshop,
  judge: Judge,
  solver: Solver,
  trials: Trials?,
  jobs: List<Job> = [],  // in the order of their numbers
  busy: LaneSet = 0,
  attempt_in: [Size; vector.width] = [0; vector.width],
  rejected_count: Size = 0,
  found_count: Size = 0,
  leaves_judging: Bool = false,
}

pub fn Worker.new(workshop: Workshop) -> Worker {
  Worker {
    workshop,
    judge: workshop.new_judge(),
    solver: Solver.new(workshop.rules),
    trials: workshop.new_trials(),
  }
}

pub fn Worker.job_count(self) -> Size { @jobs.size }

pub fn Worker.is_idle(self) -> Bool { @jobs.is_empty() }

// Whether it has a free lane that none of its jobs can use.
pub fn Worker.has_room(self) -> Bool { @has_free_lane() and @neediest_job() is none }

pub fn Worker.add_job(edit self, number: Int) {
  var rng = @workshop.request.stream(number)
  history = History.new(@workshop.design.cell_count(), random.new(rng.next()))
  @jobs.insert(@jobs.partition_point(job => job.number < number), Job { number, rng, history })
}

// Drops the jobs whose numbers aren't below `end`.
pub fn Worker.give_up_from(edit self, end: Int) {
  while @jobs.last() is some(job) and job.number >= end {
    at = @jobs.size - 1
    vector.for_each_lane(@jobs[at].lanes, lane => @cancel(at, lane))
    _ = @jobs.pop()
  }
}

// Judging a forecast can take far longer than making it. From now on, the worker leaves that to
// `confirm`, so that the cores can share the work on their last few puzzles.
pub fn Worker.leave_judging(edit self) { @leaves_judging = true }

// Starts an attempt if it can, and otherwise finishes one. Returns the job's result if that was its
// last. The worker mustn't be idle.
pub fn Worker.advance(edit self) -> Result? {
  if @has_free_lane() and @neediest_job() is some(at) {
    @start_attempt(at)
    return @retire_if_done(at)
  }

  at = @finish_attempt()
  @retire_if_done(at)
}

fn Worker.has_free_lane(self) -> Bool { @busy != u32.max_value() }

// An attempt that starts early is wasted if an earlier one succeeds. So a job gets more lanes only
// as far as success has been rare. The earliest job goes first, since if it fails, the work on the
// later ones is wasted.
fn Worker.neediest_job(self) -> Size? {
  most_lanes = 1 + @rejected_count / (4 * (@found_count + 1))
  @jobs.find_where(job => job.lead is none and job.lanes.count_ones() < most_lanes)
}

fn Worker.start_attempt(edit self, at: Size) {
  index = @jobs[at].started
  attempt = @fill(at) catch failure {
    @end_job(at, index, :sure(:failed(failure)))
    return
  }

  if edit @trials is some(trials) {
    lane = (~@busy).trailing_zeros()
    @busy |= u32(1) << lane
    @jobs[at].lanes |= u32(1) << lane
    @attempt_in[lane] = index
    trials.start(lane, attempt)
  } else {
    @conclude(at, index, attempt, @judge.clues_without_forecast(edit @solver, attempt))
  }
}

fn Worker.fill(edit self, at: Size) -> Attempt {
  edit job = @jobs[at]
  if job.started == @workshop.request.max_attempts { fail Failure.out_of_attempts }
  job.started += 1
  @solver.set_totals(@workshop.design.totals())
  solution = match @solver.fill(
    edit job.history,
    @workshop.drawn_digits,
    @workshop.request.max_guesses,
  ) {
    :solved => @solver.solution()
    :impossible => fail Failure.no_solution
    :gave_up => fail Failure.out_of_guesses(job.started - 1)
  }

  var order = copy @workshop.pattern.free
  job.rng.shuffle(edit order)
  Attempt { solution, order, seed: job.rng.next() }
}

// Returns the position of the job whose attempt it was.
fn Worker.finish_attempt(edit self) -> Size {
  edit trials = @trials else panic("only a job that has a lane is left waiting")
  (lane, attempt, forecast) = trials.finish_one()
  at = @jobs.find_where(job => (job.lanes >> lane) & 1 == 1) else panic("a lane has a job")
  @free(at, lane)
  index = @attempt_in[lane]
  match take forecast {
    none => @conclude(at, index, attempt, none)
    some(made)
        if @leaves_judging
          and @judge.wants(made.grade, made.clue_count)
          and made.verdicts.has(:deduced) => {
      @found_count += 1
      @end_job(at, index, :likely(Box.of(Unjudged { index, attempt, forecast: made })))
    }
    some(made) => @conclude(at, index, attempt, @judge.clues(edit @solver, attempt, made))
  }

  at
}

fn Worker.free(edit self, at: Size, lane: Lane) {
  @busy &= ~(u32(1) << lane)
  @jobs[at].lanes &= ~(u32(1) << lane)
}

fn Worker.cancel(edit self, at: Size, lane: Lane) {
  edit trials = @trials else panic("only trials have lanes")
  trials.cancel(lane)
  @free(at, lane)
}

fn Worker.conclude(edit self, at: Size, index: Size, attempt: Attempt, clues: Clues?) {
  if clues is some(kept) {
    @found_count += 1
    @end_job(at, index, :sure(found(@workshop, index, attempt, kept)))
  } else {
    @rejected_count += 1
  }
}

// This ending stands unless an earlier attempt has one, so the later attempts are dropped.
fn Worker.end_job(edit self, at: Size, index: Size, take lead: Lead) {
  @jobs[at].lead = lead
  vector.for_each_lane(@jobs[at].lanes, lane => {
    if @attempt_in[lane] > index { @cancel(at, lane) }
  })
}

fn Worker.retire_if_done(edit self, at: Size) -> Result? {
  if @jobs[at].lanes != 0 { return none }
  lead = try @jobs[at].lead.take()
  Result { number: @jobs.remove(at).number, lead }
}
