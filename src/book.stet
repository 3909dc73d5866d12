// Chooses a run's pages: the seed's puzzles in order, less each that's the same as an earlier one.
import ./draft { Draft, same_puzzle_same_draft }
import ./puzzle { are_same }
import ./setter { Ending, Failure }
import ./workshop { Workshop }

pub type Count = Int where 1 <= it <= 1_000_000_000

// Why a run stops short, and the number that its next page would have had.
pub data Setback { number: Int, cause: Cause }

// The setter couldn't set a puzzle, or too many in a row have been left out.
pub type Cause = failed(Failure) | only_repeats

pub type Book {
  count: Count,                        // of the pages that were asked for
  pub readonly max_left_out: Count,    // in a row
  pub readonly left_out: Size = 0,     // since the last page
  drafts: Set<Draft> = Set(),          // one for each page, in order
  pub readonly next_source: Int = 1,   // the number, among the seed's puzzles, of the next to add
  pub readonly trial_count: Size = 0,  // including those of the puzzles that were left out
}

pub fn Book.new(count: Count, max_left_out: Count) -> Book { Book { count, max_left_out } }

pub fn Book.page_count(self) -> Size { @drafts.size }

pub fn Book.missing_count(self) -> Size { @count - @drafts.size }

pub fn Book.is_full(self) -> Bool { @drafts.size >= @count }

// Pages are numbered from 1.
pub fn Book.draft(self, number: Int) -> read Draft { @drafts.key_at(number - 1) }

// Takes the endings of the seed's puzzles from `next_source` on, until it's full or has to stop.
pub fn Book.extend(edit self, take endings: List<Ending>) -> Setback? {
  // The earlier pages stay as they are.
  claim @drafts.size >= old @drafts.size
  claim every at in 0..(old @drafts.size) { @drafts.key_at(at) == (old @drafts).key_at(at) }
  claim if result is some(setback) { setback.number == @page_count() + 1 }

  for ending in take endings {
    if @is_full() { break }
    number = @drafts.size + 1
    match take ending {
      :failed(failure) => return Setback { number, cause: :failed(failure) }
      :found(draft, trial_count) => {
        @next_source += 1
        @trial_count += trial_count
        @left_out = if @drafts.put(draft) { 0 } else { @left_out + 1 }
        if @left_out == @max_left_out { return Setback { number, cause: :only_repeats } }
      }
    }
  }

  none
}

pub proof fn no_two_pages_are_the_same(workshop: Workshop, book: Book, earlier: Int, later: Int) {
  require 1 <= earlier < later <= book.page_count()

  claim if workshop.finish(book.draft(earlier)) returns first
      and workshop.finish(book.draft(later)) returns second {
    not are_same(first, second)
  }

  spec a = book.draft(earlier)
  spec b = book.draft(later)
  prove a != b
  if workshop.finish(a) returns first
      and workshop.finish(b) returns second
      and are_same(first, second) {
    same_puzzle_same_draft(workshop.design, a, first, b, second)
  }
}
