// One try at a puzzle: a filled grid, and what becomes of each clue in its turn. A trial is of a
// clue together with its partners.
import ./design { Cell }
import ./digits { Digit }
import ./step { Grade }

pub data Attempt {
  solution: List<Digit>,
  order: List<Cell>,  // in which the clues are tried, with one cell for each set of partners
  seed: u64,          // for the fast solver's guesses in the trials
}

pub type Verdict =
  | kept     // The deductions can't do without the clue.
  | spared   // The puzzle would go below the count, so the clue stays with no search.
  | obvious  // The other clues in the cell's regions have every other digit.
  | forced   // The fast solver's own narrowing finds the digit again, so it needs no guess.
  | deduced  // It takes deductions that the fast solver lacks.

pub inline fn Verdict.stays(self) -> Bool { self is :kept | :spared }

// The verdict of each trial, if the fast solver never runs out of guesses. The grade is that of the
// clues that are left, or none if they're all left.
pub data Forecast { verdicts: List<Verdict>, grade: Grade?, clue_count: Size }

// After the last clue that's kept, running out of guesses could only add clues. That wouldn't help
// a puzzle that's too easy or has too many already, so for such a puzzle only these trials matter.
pub fn before_last_kept(verdicts: [Verdict]) -> [Verdict] {
  verdicts[..verdicts.find_last_where(verdict => verdict.stays()) else 0]
}
