// Drafts many puzzles on all cores.
import cores
import ./setter { Ending, Workshop }

// Hands out the puzzles' numbers to the cores, in order.
type Queue { next: Int, end: Int, core_count: Int }

locked port Numbers = Queue { hand_out }

// Toward the end, a core that has its share of what's left gets no more, so that all end together.
// After a failure, the later puzzles aren't wanted.
fn Queue.hand_out(edit self, held_count: Size, has_failed: Bool) -> Int? {
  if has_failed { @end = @next }
  if @next == @end or held_count * @core_count > @end - @next { return none }
  @next += 1
  @next - 1
}

// Returns the endings of `count` puzzles from `first` on. It may stop short after one that failed.
pub fn draft(workshop: Workshop, first: Int, count: Size) -> List<Ending> {
  core_count = min(cores.count(), count)
  with Numbers = Queue { next: first, end: first + count, core_count } {
    shares = cores.map(List.filled(core_count, 0), _ => {
      workshop.draft((held_count, has_failed) => Numbers.hand_out(held_count, has_failed))
    })

    var endings: List<Ending> = List.filled(shares.sum(share => share.size), :failed(:no_solution))
    for share in take shares {
      for result in take share { endings[result.number - first] = take result.ending }
    }

    endings
  }
}
