// Drafts many puzzles on all cores.
import cores
import ./pace
import ./setter { Ending, Result, Worker }
import ./workshop { Workshop }

// Hands out the puzzles' numbers. They're dealt into a pile for each core, so that the earliest
// don't all wait for the one that happens to start first. `piles` has the top number of each.
type Queue { piles: List<Int>, end_number: Int, most_held: Size }

locked port Numbers = Queue { hand_out, stop_after, end }

// A core that's idle, or has used up its own pile, gets the earliest that's left.
fn Queue.hand_out(edit self, core: Size, held_count: Size) -> Int? {
  earliest = try @piles.find_min_by(next => next)
  pile = if held_count > 0 and @piles[core] < @end_number { core } else { earliest }
  number = @piles[pile]
  if number >= @end_number or held_count >= @most_held { return none }
  @piles[pile] += @piles.size
  number
}

// After a failure, the later puzzles aren't wanted.
fn Queue.stop_after(edit self, failed: Int) { @end_number = min(@end_number, failed + 1) }

// Returns the first number that isn't wanted. It changes nothing, but the lock that a method takes
// to edit is quicker here than the one that it takes to read.
fn Queue.end(edit self) -> Int { @end_number }

// Returns the endings of `count` puzzles from `first` on, or as far as the first that fails.
pub fn draft(workshop: Workshop, first: Int, count: Size, max_cores: Int) -> List<Ending> {
  core_count = min(max_cores, count)
  most_held = pace.most_held(count, core_count)
  piles = List.filled_by(core_count, core => first + core)
  with Numbers = Queue { piles, end_number: first + count, most_held } {
    shares = cores.map(List.filled_by(core_count, core => core), core => work(workshop, core))
    confirm_all(workshop, shares, first, count)
  }
}

// Keeps one core busy until the queue has nothing left for it. The results are in any order.
fn work(workshop: Workshop, core: Size) -> List<Result> {
  var worker = Worker.new(workshop), results = List<Result>()
  loop {
    if worker.has_room() {
      if Numbers.hand_out(core, worker.job_count()) is some(number) {
        worker.add_job(number)
      } else {
        worker.leave_judging()
      }
    }

    if worker.is_idle() { return results }
    if worker.advance() is some(result) {
      if result.is_failure() { Numbers.stop_after(result.number) }
      results.push(result)
    }

    worker.give_up_from(Numbers.end())
  }
}

// Puts the endings in order. The cores share any judging that's left, earliest puzzle first.
fn confirm_all(
  workshop: Workshop,
  take shares: List<List<Result>>,
  first: Int,
  count: Size,
) -> List<Ending> {
  var endings: List<Ending?> = List.filled(count, none), unsure = List<Result>()
  for results in take shares {
    for result in take results {
      at = result.number - first
      if result.is_sure() {
        endings[at] = setter.confirm(workshop, result)
      } else {
        unsure.push(result)
      }
    }
  }

  unsure.sort_by(result => result.number)
  for at, ending in cores.map(unsure, result => confirm_if_wanted(workshop, result)) {
    endings[unsure[at].number - first] = ending
  }

  List.filled_by(Numbers.end() - first, at => {
    endings[at].take() else panic("only the puzzles after a failure are dropped")
  })
}

fn confirm_if_wanted(workshop: Workshop, result: Result) -> Ending? {
  if result.number >= Numbers.end() { return none }
  ending = setter.confirm(workshop, result)
  if ending is :failed(_) { Numbers.stop_after(result.number) }
  ending
}
