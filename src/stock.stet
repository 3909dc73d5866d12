// Drafts many puzzles on all cores.
import cores
import ./setter { Ending, Result }
import ./workshop { Workshop }

// Hands out the puzzles' numbers. They're dealt into a pile for each core, so that the earliest
// don't all wait for the one that happens to start first. `piles` has the top number of each.
type Queue { piles: List<Int>, end: Int, most_held: Size }

locked port Numbers = Queue { hand_out, end_after }

// A core that's idle, or has used up its own pile, gets the earliest that's left.
fn Queue.hand_out(edit self, core: Size, held_count: Size) -> Int? {
  earliest = try @piles.find_min_by(next => next)
  pile = if held_count > 0 and @piles[core] < @end { core } else { earliest }
  number = @piles[pile]
  if number >= @end or held_count >= @most_held { return none }
  @piles[pile] += @piles.size
  number
}

// After a failure, the later puzzles aren't wanted. Returns the first number that isn't.
fn Queue.end_after(edit self, failed: Int?) -> Int {
  if failed is some(number) { @end = min(@end, number + 1) }
  @end
}

// Returns the endings of `count` puzzles from `first` on, or as far as the first that fails.
pub fn draft(workshop: Workshop, first: Int, count: Size, max_cores: Int) -> List<Ending> {
  // A few puzzles are held back, for the cores that get through theirs first.
  core_count = min(max_cores, count)
  share = count.ceil_div(core_count)
  most_held = max(share - 6, share.ceil_div(2))
  piles = List.filled_by(core_count, core => first + core)
  with Numbers = Queue { piles, end: first + count, most_held } {
    shares = cores.map(List.filled_by(core_count, core => core), core => {
      setter.draft_all(
        workshop,
        held_count => Numbers.hand_out(core, held_count),
        failed => Numbers.end_after(failed),
      )
    })

    // Each of these is replaced, or else cut off.
    var endings: List<Ending> = List.filled(count, :failed(:no_solution))
    var unsure = List<Result>()
    for results in take shares {
      for result in take results {
        at = result.number - first
        if result.is_sure() {
          endings[at] = setter.confirm(workshop, result)
        } else {
          unsure.push(result)
        }
      }
    }

    unsure.sort_by(result => result.number)
    for at, confirmed in cores.map(unsure, result => confirm_if_wanted(workshop, result)) {
      if confirmed is some(ending) { endings[unsure[at].number - first] = ending }
    }

    endings.truncate(Numbers.end_after(none) - first)
    endings
  }
}

fn confirm_if_wanted(workshop: Workshop, result: Result) -> Ending? {
  if result.number >= Numbers.end_after(none) { return none }
  ending = setter.confirm(workshop, result)
  if ending is :failed(_) { _ = Numbers.end_after(result.number) }
  ending
}
