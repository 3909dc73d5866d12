// Sets puzzles: fills a grid, removes its clues one by one, and tries again if the grade is wrong.
//
// The lanes of `Trials` are kept busy with attempts at several puzzles, and with a puzzle's later
// attempts before it's known that they're needed. A puzzle still comes from its first attempt that
// succeeds, so it depends only on the request and its number.
import random { Rng }
import ./attempt { Attempt, Forecast }
import ./design { Clues }
import ./draft { Draft }
import ./history { History }
import ./judge { Judge }
import ./solver { Solver }
import ./trials { Trials }
import ./vector { Lane, LaneSet }
import ./workshop { Workshop }

pub type Failure =
  | no_solution
  | out_of_guesses(filled_count: Size)
  | out_of_attempts
  | only_repeats  // A book has left out too many puzzles in a row.

pub type Ending = found(Draft, trial_count: Size) | failed(Failure)

// Judging a forecast can take far longer than making it. So with its last few puzzles, a core
// leaves that to `confirm`, and the cores can share the work.
type Lead = sure(Ending) | likely(Box<Unjudged>)

data Unjudged { index: Size, attempt: Attempt, forecast: Forecast }

pub type Result { pub readonly number: Int, lead: Lead }

// A puzzle that's being set.
data Job {
  number: Int,
  rng: Rng,
  history: History,  // of its fills
  started: Size = 0,
  lanes: LaneSet = 0,

  // How it ends, unless one of the attempts that are still in its lanes succeeds.
  lead: Lead? = none,
}

type Worker {
  workshop: read Workshop,
  judge: Judge,
  solver: Solver,
  trials: Trials?,
  jobs: List<Job> = [],  // in the order of their numbers
  results: List<Result> = [],
  busy: LaneSet = 0,
  attempt_in: [Size; vector.width] = [0; vector.width],
  rejected_count: Size = 0,
  found_count: Size = 0,
  failed: Int? = none,  // the number of a puzzle whose failure has yet to be reported
  is_finishing: Bool = false,
}

// Drafts the puzzles whose numbers `next` gives, and returns them in any order. It tells `next` how
// many it has under way, and ends at a none while it has none under way. Between attempts it tells
// `end` of any puzzle that has failed, and gives up those that aren't below the number returned.
pub fn draft_all(workshop: Workshop, next: fn(Size) -> Int?, end: fn(Int?) -> Int) -> List<Result> {
  work(workshop, true, next, end)
}

pub fn Result.is_sure(self) -> Bool { @lead is :sure(_) }

pub fn confirm(workshop: Workshop, take result: Result) -> Ending {
  match take result.lead {
    :sure(ending) => ending
    :likely(unjudged) => {
      var solver = Solver.new(workshop.rules)
      if workshop.new_judge().clues(edit solver, unjudged.attempt, unjudged.forecast)
          is some(clues) {
        return found(workshop, unjudged.index, unjudged.attempt, clues)
      }

      // The fast solver gave up on a trial, and that spoiled the attempt.
      confirm(workshop, work_on_one(workshop, false, result.number))
    }
  }
}

fn found(workshop: Workshop, index: Size, attempt: Attempt, clues: Clues) -> Ending {
  :found(Draft.new(clues, attempt.solution), (index + 1) * workshop.pattern.trial_count())
}

fn work_on_one(workshop: Workshop, may_leave_judging: Bool, number: Int) -> Result {
  var next: Int? = number
  work(workshop, may_leave_judging, _ => next.take(), _ => number + 1)[0]
}

fn work(
  workshop: Workshop,
  may_leave_judging: Bool,
  next: fn(Size) -> Int?,
  end: fn(Int?) -> Int,
) -> List<Result> {
  var worker = Worker {
    workshop,
    judge: workshop.new_judge(),
    solver: Solver.new(workshop.rules),
    trials: workshop.new_trials(),
  }

  var may_ask = true
  loop {
    while worker.busy != u32.max_value() {
      if worker.neediest_job() is some(at) {
        worker.start_attempt(at)
        worker.give_up_from(end(worker.failed.take()))
      } else if (may_ask or worker.jobs.is_empty()) and next(worker.jobs.size) is some(number) {
        worker.add_job(number)
      } else {
        may_ask = false
        worker.is_finishing = may_leave_judging
        break
      }
    }

    if worker.jobs.is_empty() { return take worker.results }
    job_count = worker.jobs.size
    worker.finish_attempt()
    worker.give_up_from(end(worker.failed.take()))
    may_ask |= worker.jobs.size < job_count
  }
}

fn Worker.add_job(edit self, number: Int) {
  var rng = @workshop.request.stream(number)
  history = History.new(@workshop.design.cell_count(), random.new(rng.next()))
  @jobs.insert(@jobs.partition_point(job => job.number < number), Job { number, rng, history })
}

// An attempt that starts early is wasted if an earlier one succeeds. So a job gets more lanes only
// as far as success has been rare. The earliest job goes first, since if it fails, the work on the
// later ones is wasted.
fn Worker.neediest_job(self) -> Size? {
  most_lanes = 1 + @rejected_count / (4 * (@found_count + 1))
  @jobs.find_where(job => job.lead is none and job.lanes.count_ones() < most_lanes)
}

fn Worker.give_up_from(edit self, end: Int) {
  while @jobs.last() is some(job) and job.number >= end {
    at = @jobs.size - 1
    vector.for_each_lane(@jobs[at].lanes, lane => @cancel(at, lane))
    _ = @jobs.pop()
  }
}

fn Worker.start_attempt(edit self, at: Size) {
  index = @jobs[at].started
  attempt = @fill(at) catch failure {
    @end_job(at, index, :sure(:failed(failure)))
    return
  }

  if edit @trials is some(trials) {
    lane = (~@busy).trailing_zeros()
    @busy |= u32(1) << lane
    @jobs[at].lanes |= u32(1) << lane
    @attempt_in[lane] = index
    trials.start(lane, attempt)
  } else {
    @conclude(at, index, attempt, @judge.clues_without_forecast(edit @solver, attempt))
  }
}

fn Worker.fill(edit self, at: Size) -> Attempt {
  edit job = @jobs[at]
  if job.started == @workshop.request.max_attempts { fail Failure.out_of_attempts }
  job.started += 1
  @solver.set_totals(@workshop.design.totals())
  solution = match @solver.fill(
    edit job.history,
    @workshop.drawn_digits,
    @workshop.request.max_guesses,
  ) {
    :solved => @solver.solution()
    :impossible => fail Failure.no_solution
    :gave_up => fail Failure.out_of_guesses(job.started - 1)
  }

  var order = copy @workshop.pattern.free
  job.rng.shuffle(edit order)
  Attempt { solution, order, seed: job.rng.next() }
}

fn Worker.finish_attempt(edit self) {
  edit trials = @trials else panic("only a job that has a lane is left waiting")
  (lane, attempt, forecast) = trials.finish_one()
  at = @jobs.find_where(job => (job.lanes >> lane) & 1 == 1) else panic("a lane has a job")
  @free(at, lane)
  index = @attempt_in[lane]
  match take forecast {
    none => @conclude(at, index, attempt, none)
    some(made)
        if @is_finishing
          and @judge.wants(made.grade, made.clue_count)
          and made.verdicts.has(:deduced) => {
      @found_count += 1
      @end_job(at, index, :likely(Box.of(Unjudged { index, attempt, forecast: made })))
    }
    some(made) => @conclude(at, index, attempt, @judge.clues(edit @solver, attempt, made))
  }
}

fn Worker.free(edit self, at: Size, lane: Lane) {
  @busy &= ~(u32(1) << lane)
  @jobs[at].lanes &= ~(u32(1) << lane)
}

fn Worker.cancel(edit self, at: Size, lane: Lane) {
  edit trials = @trials else panic("only trials have lanes")
  trials.cancel(lane)
  @free(at, lane)
}

fn Worker.conclude(edit self, at: Size, index: Size, attempt: Attempt, clues: Clues?) {
  if clues is some(kept) {
    @found_count += 1
    @end_job(at, index, :sure(found(@workshop, index, attempt, kept)))
  } else {
    @rejected_count += 1
    @retire_if_done(at)
  }
}

// This ending stands unless an earlier attempt has one, so the later attempts are dropped.
fn Worker.end_job(edit self, at: Size, index: Size, take lead: Lead) {
  @jobs[at].lead = lead
  vector.for_each_lane(@jobs[at].lanes, lane => {
    if @attempt_in[lane] > index { @cancel(at, lane) }
  })

  @retire_if_done(at)
}

fn Worker.retire_if_done(edit self, at: Size) {
  if @jobs[at].lanes != 0 { return }
  lead = @jobs[at].lead.take() else return
  number = @jobs.remove(at).number
  if lead is :sure(:failed(_)) { @failed = number }
  @results.push(Result { number, lead })
}
