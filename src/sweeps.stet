// Thirty-two boards of one design, with one in each lane, and the deductions applied to them all.
//
// A sweep makes every use of its deductions that it finds, and keeps no record. Repeating the
// sweeps until nothing changes leaves the marks that the named deductions would get stuck on,
// because a deduction that applies now is never lost by making another first.
// The exception is a region total, where sums overlap.
//
// Each board's answer is known, so a cell's mask is held in two parts. That only makes the tests
// cheaper. A digit has one place in a full region just when it's a wrong mark nowhere in it.
part sum_sweeps

import cpu/simd512
import ./design { Cell }
import ./digits { Digit, DigitSet, high_gap, low_gap, max_digit, only }
import ./sweep_plan { Divided, Huddle, Plan }
import ./vector { Lane, LaneSet, Vector, union, without }

// The cell is decided when it has no wrong marks.
data Marks { right: Vector, wrong: Vector }

pub type Boards {
  plan: read Plan,
  cells: List<Marks>,
  opening: List<Vector>,  // Each cell's wrong marks before any deduction, so none for a clue.
  before: List<Vector>,   // Its wrong marks before the sweep that's under way.

  // For each sum, the sets of digits that make its total. A lane with fewer has empty ones.
  combinations: List<List<Vector>>,
}

pub fn Boards.new(plan: Plan) -> Boards {
  blank = List.filled(plan.cell_count, vector.all(0))
  Boards {
    plan,
    cells: List.filled(plan.cell_count, Marks { right: vector.all(0), wrong: vector.all(0) }),
    opening: blank,
    before: blank,
    combinations: List.filled(plan.sums.size, List<Vector>()),
  }
}

// Starts a board with a clue in every cell.
pub fn Boards.load(edit self, lane: Lane, solution: [Digit]) {
  for cell, digit in solution {
    @cells[cell].right[lane] = only(digit)
    @cells[cell].wrong[lane] = 0
    @opening[cell][lane] = 0
  }

  for at, sum in @plan.sums {
    if sum.can_repeat { continue }
    sets = @plan.geometry.combinations(sum.cells.size, sum.cells.sum(cell => Int(solution[cell])))
    edit all = @combinations[at]
    all.grow_to(sets.size, vector.all(0))
    for i, edit each in all {
      each[lane] = if i < sets.size { sets[i] } else { 0 }
    }
  }
}

// This shows once the board has been reset.
pub inline fn Boards.set_clue(edit self, lane: Lane, cell: Cell, is_clue: Bool) {
  @opening[cell][lane] = if is_clue { 0 } else { @plan.all_digits & ~@cells[cell].right[lane] }
}

// Takes these boards back to their clues.
pub simd fn Boards.reset(edit self, lanes: LaneSet) {
  simd512.enable()
  chosen = vector.spread(lanes)
  for cell, opening in @opening {
    wrong = @cells[cell].wrong
    @cells[cell].wrong = vector.of(k => if chosen[k] != 0 { opening[k] } else { wrong[k] })
  }
}

pub inline fn Boards.is_decided(self, lane: Lane, cell: Cell) -> Bool {
  @cells[cell].wrong[lane] == 0
}

pub fn Boards.masks(self, lane: Lane) -> List<DigitSet> {
  @cells.map(marks => marks.right[lane] | marks.wrong[lane])
}

// Returns the digit of each decided cell, and all digits for the others.
pub fn Boards.as_clues(self, lane: Lane) -> List<DigitSet> {
  @cells.map(marks => marks.right[lane] | (@plan.all_digits & (0 -% u16(marks.wrong[lane] != 0))))
}

pub fn Boards.remove(edit self, lane: Lane, cell: Cell, digits: DigitSet) {
  @cells[cell].wrong[lane] &= ~digits
}

inline fn Boards.mask(self, cell: Int) -> Vector { union(@cells[cell].right, @cells[cell].wrong) }

inline fn Boards.rub_out(edit self, cell: Int, digits: Vector) {
  @cells[cell].wrong = without(@cells[cell].wrong, digits)
}

// Each sweep returns the boards that it changed.

// Last cells, hidden singles and naked singles, on every board.
pub simd fn Boards.sweep_singles(edit self) -> LaneSet {
  simd512.enable()
  var changes = vector.all(0)
  all_digits = @plan.all_digits
  for region in @plan.full_regions {
    (doubted, placed) = @survey(region)
    changes = vector.of(k => changes[k] | (doubted[k] ^ placed[k] ^ all_digits))
    for cell in region {
      Marks { right, wrong } = @cells[cell]
      @cells[cell].wrong =
        vector.of(k => if right[k] & doubted[k] != 0 { wrong[k] & ~placed[k] } else { 0 })
    }
  }

  for region in @plan.other_regions {
    (doubted, placed) = @survey(region)
    changes = vector.of(k => changes[k] | (doubted[k] & placed[k]))
    for cell in region { @rub_out(cell, placed) }
  }

  vector.lanes_where(k => changes[k] != 0)
}

// Returns the digits that are wrong marks somewhere in the region, and those of its decided cells.
inline fn Boards.survey(self, region: [u16]) -> (Vector, Vector) {
  var doubted = vector.all(0), placed = vector.all(0)
  for cell in region {
    Marks { right, wrong } = @cells[cell]
    doubted = union(doubted, wrong)
    placed = vector.of(k => placed[k] | (if wrong[k] == 0 { right[k] } else { 0 }))
  }

  (doubted, placed)
}

// Runs a sweep, and undoes it on all but these boards.
inline fn Boards.only_on(edit self, lanes: LaneSet, sweep: fn(edit Boards)) -> LaneSet {
  for cell, edit before in @before { before = @cells[cell].wrong }
  sweep(edit self)

  chosen = vector.spread(lanes)
  var changes = vector.all(0)
  for cell, before in @before {
    after = @cells[cell].wrong
    changes = vector.of(k => changes[k] | (before[k] ^ after[k]))
    @cells[cell].wrong = vector.of(k => if chosen[k] != 0 { after[k] } else { before[k] })
  }

  lanes & vector.lanes_where(k => changes[k] != 0)
}

// Locked digits and naked pairs.
pub simd fn Boards.sweep_pairs(edit self, lanes: LaneSet) -> LaneSet {
  simd512.enable()
  @only_on(lanes, (edit boards) => {
    boards.lock_digits()
    boards.use_up_pairs()
    boards.use_up_huddles(boards.plan.pairs, 2)
  })
}

inline fn Boards.lock_digits(edit self) {
  for lock in @plan.locks {
    var elsewhere = vector.all(0)
    for cell in lock.outside { elsewhere = union(elsewhere, @mask(cell)) }
    locked = vector.of(k => ~elsewhere[k])
    for cell in lock.witnesses { @rub_out(cell, locked) }
  }
}

// A pair's digits leave the rest of its region. For other cells that see both, they're then locked.
inline fn Boards.use_up_pairs(edit self) {
  var pairs = [vector.all(0); max_digit]
  for region in @plan.full_regions {
    var used_up = vector.all(0)
    for at, cell in region {
      mask = @mask(cell)
      pair = vector.of(k => if mask[k].count_ones() == 2 { mask[k] } else { 0 })
      for earlier in pairs[..at] {
        used_up = vector.of(k => used_up[k] | (if pair[k] == earlier[k] { pair[k] } else { 0 }))
      }

      pairs[at] = pair
    }

    for cell in region {
      Marks { right, wrong } = @cells[cell]
      @cells[cell].wrong =
        vector.of(k => if right[k] & used_up[k] == 0 { wrong[k] & ~used_up[k] } else { wrong[k] })
    }
  }
}

inline fn Boards.use_up_huddles(edit self, huddles: [Huddle], size: u16) {
  for huddle in huddles {
    var held = vector.all(0)
    for cell in huddle.cells { held = union(held, @mask(cell)) }
    used_up = vector.of(k => if u16(held[k].count_ones()) == size { held[k] } else { 0 })
    if vector.lanes_where(k => used_up[k] != 0) == 0 { continue }
    for cell in huddle.witnesses { @rub_out(cell, used_up) }
  }
}

// Hidden pairs, and naked and hidden triples.
pub simd fn Boards.sweep_triples(edit self, lanes: LaneSet) -> LaneSet {
  simd512.enable()
  @only_on(lanes, (edit boards) => {
    var reach = [vector.all(0); max_digit]
    for region in boards.plan.full_regions {
      boards.confine_sets(region, edit reach[..region.size])
    }

    boards.use_up_huddles(boards.plan.triples, 3)
  })
}

// Say that a cell reaches each digit in its mask, and all that the cell which really holds that
// digit reaches. What it reaches is then the smallest naked set that it's in, and the cells that
// reach a digit are the digit's smallest hidden set. So no sets have to be tried one by one.
inline fn Boards.confine_sets(edit self, region: [u16], edit reach: [Vector]) {
  for at, cell in region { reach[at] = @mask(cell) }
  for at, cell in region {
    (digit, onward) = (@cells[cell].right, reach[at])
    for edit reached in reach {
      reached =
        vector.of(k => reached[k] | (if reached[k] & digit[k] != 0 { onward[k] } else { 0 }))
    }
  }

  var naked = vector.all(0), once = vector.all(0), twice = vector.all(0)
  var thrice = vector.all(0), often = vector.all(0)
  for reached in reach {
    naked =
      vector.of(k => naked[k] | (if u16(reached[k].count_ones()) <= 3 { reached[k] } else { 0 }))
    often = vector.of(k => often[k] | (thrice[k] & reached[k]))
    thrice = vector.of(k => thrice[k] | (twice[k] & reached[k]))
    twice = vector.of(k => twice[k] | (once[k] & reached[k]))
    once = union(once, reached)
  }

  for cell in region {
    Marks { right, wrong } = @cells[cell]
    rest = vector.of(k => if right[k] & naked[k] == 0 { wrong[k] & ~naked[k] } else { wrong[k] })
    @cells[cell].wrong =
      vector.of(k => if right[k] & often[k] == 0 { rest[k] & ~often[k] } else { rest[k] })
  }
}
