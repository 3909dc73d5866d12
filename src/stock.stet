// Drafts many puzzles on all cores.
import cores
import ./setter { Ending, Result, Workshop }

// Hands out the puzzles' numbers to the cores, in order.
type Queue { next: Int, end: Int, most_held: Size }

locked port Numbers = Queue { hand_out }

// After a failure, the later puzzles aren't wanted.
fn Queue.hand_out(edit self, held_count: Size, has_failed: Bool) -> Int? {
  if has_failed { @end = @next }
  if @next == @end or held_count >= @most_held { return none }
  @next += 1
  @next - 1
}

// Returns the endings of `count` puzzles from `first` on. It may stop short after one that failed.
pub fn draft(workshop: Workshop, first: Int, count: Size, max_cores: Int) -> List<Ending> {
  // A few puzzles are held back, for the cores that get through theirs first.
  core_count = min(max_cores, count)
  share = count.ceil_div(core_count)
  most_held = max(share - 6, share.ceil_div(2))
  shares = with Numbers = Queue { next: first, end: first + count, most_held } {
    cores.map(List.filled(core_count, 0), _ => {
      workshop.draft((held_count, has_failed) => Numbers.hand_out(held_count, has_failed))
    })
  }

  // Each of these is replaced.
  var endings: List<Ending> = List.filled(shares.sum(each => each.size), :failed(:no_solution))
  var unsure = List<Result>()
  for results in take shares {
    for result in take results {
      at = result.number - first
      if result.is_sure() { endings[at] = workshop.confirm(result) } else { unsure.push(result) }
    }
  }

  for at, ending in cores.map(unsure, result => workshop.confirm(result)) {
    endings[unsure[at].number - first] = ending
  }

  endings
}
