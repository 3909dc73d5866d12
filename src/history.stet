// What steers the fast solver's guesses. It carries over from each search to the next.
import random { Rng }
import ./design { Cell }
import ./digits { DigitSet }
import ./vector

// Each count of digits divides this, so a cell's conflicts for each of its digits is a whole number
// of these parts. The table has the parts for each count from 1, which is never chosen.
const parts = 720_720
const parts_for_count: [Share; 16] = shares()

// Up to this many conflicts, a score fits in 32 bits.
const max_light = Int(u32.max_value()) / (parts / 2)

// Lane k has bits 0 to k.
const up_to = vector.of(k => digits.at_most(k + 1))

type Light = u32 where it <= max_light
type Share = u32 where it <= parts / 2

fn shares() -> [Share; 16] {
  var all: [Share; 16] = [0; 16]
  for count in 2..=16 { all[count - 1] = u32(parts / count) }
  all
}

pub type History {
  rng: Rng,

  // How often each cell has been in a rule that broke. Guessing there first finds dead ends sooner.
  conflicts: List<Int>,

  // The same, for as long as none is above `max_light`. Zeros fill the last vector.
  light_conflicts: List<Light>,
  is_light: Bool = true,
}

pub fn History.new(cell_count: Size, take rng: Rng) -> History {
  History {
    rng,
    conflicts: List.filled(cell_count, 1),
    light_conflicts: List.filled_by(cell_count.round_up(16), cell => u32(cell < cell_count)),
  }
}

// Notes a broken rule, and returns false.
pub inline fn History.blame(edit self, cells: [Cell]) -> Bool {
  for cell in cells {
    count = @conflicts[cell] + 1
    @conflicts[cell] = count
    if count <= max_light { @light_conflicts[cell] = u32(count) } else { @is_light = false }
  }

  false
}

// Returns one of the digits, at random.
pub inline fn History.pick(edit self, choices: DigitSet) -> DigitSet {
  index = u16(@rng.below(choices.count_ones()))
  u16(1) << vector.lanes_where(k => u16((choices & up_to[k]).count_ones()) > index).trailing_zeros()
}

// Returns the first undecided cell that has the fewest digits for its number of conflicts. The
// masks have to fill whole vectors. An empty one wraps round the table, but has no conflicts.
pub inline fn History.best_cell(self, masks: [DigitSet]) -> Cell? {
  if not @is_light { return @best_heavy_cell(masks) }
  var best = [u32(0); 16], best_at = [u32(0); 16]
  for first in 0..@light_conflicts.size by 16 {
    (chunk, conflicts) = (masks[first..first + 16], @light_conflicts[first..first + 16])
    at = u32(first)
    for k in 0..16 {
      score = conflicts[k] * parts_for_count[(u32(chunk[k]).count_ones() - 1) & 15]
      best_at[k] = if score > best[k] { at } else { best_at[k] }
      best[k] = max(best[k], score)
    }
  }

  var top: u32 = 0, cell = u32.max_value()
  for k in 0..16 { top = max(top, best[k]) }
  for k in 0..16 {
    cell = min(cell, if best[k] == top { best_at[k] | u32(k) } else { u32.max_value() })
  }

  if top == 0 { none } else { Int(cell) }
}

fn History.best_heavy_cell(self, masks: [DigitSet]) -> Cell? {
  var best: Cell? = none, best_count = 1, best_conflicts = 0
  for cell, conflicts in @conflicts {
    count = masks[cell].count_ones()
    if count > 1 and count * best_conflicts < best_count * conflicts {
      (best, best_count, best_conflicts) = (cell, count, conflicts)
    }
  }

  best
}
