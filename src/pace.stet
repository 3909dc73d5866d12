// How much of a run's work is done at a time. None of this affects what's printed.
//
// A run drafts a batch of puzzles on all cores, prints their pages, and goes on to the next batch.
// The cores have to wait for each other at the end of each, so a large batch is faster. But its
// drafts take memory, and those after the point where the run stops are wasted.
import ./book { Book }

// A full batch has as many puzzles as fit in this many cells, rounded down to a whole number of
// units. It has at least one unit, and at most `max_batch_size` puzzles.
const batch_cells = 180_000
const batch_unit = 256
const max_batch_size = 2048

// Of each core's share of a batch, this many puzzles wait in the queue at first, so that a core
// that gets through its own early has some to take over. Each that waits may leave one of the
// core's 32 lanes idle, so it's only a few. The exact number is a matter of tuning.
const held_back = 6

// A core writes enough pages at a time to have this many cells, so that small ones are worth its
// while.
const written_cells = 150

// How many of the seed's puzzles to draft next.
pub fn batch_size(book: Book, cell_count: Size, core_count: Size) -> Size {
  // The longer that repeats go on, the more of them this allows for, so that the cores stay busy
  // when only a page or two are missing.
  wanted = book.missing_count() + book.left_out

  // The run may stop at any puzzle, so a batch shouldn't cost much more than the pages so far, or
  // than the grids that the run has to try before it gives up. But each core can have one.
  affordable = max(max(book.max_left_out - book.left_out, 2 * book.page_count()), core_count)

  min(min(wanted, affordable), full_batch(cell_count))
}

fn full_batch(cell_count: Size) -> Size {
  fitting = batch_cells / cell_count
  (fitting - fitting % batch_unit).clamp(batch_unit, max_batch_size)
}

// How many of a batch of `count` a core may work on at once. It's at least half of its share.
pub fn most_held(count: Size, core_count: Size) -> Size {
  share = count.ceil_div(core_count)
  max(share - held_back, share.ceil_div(2))
}

pub fn pages_per_write(cell_count: Size) -> Size { written_cells.ceil_div(cell_count) }
