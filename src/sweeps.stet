// Thirty-two boards of one design, with one in each lane, and the deductions applied to them all.
//
// A sweep makes every use of its deductions that it finds, and keeps no record. Repeating the
// sweeps until nothing changes leaves the marks that the named deductions would get stuck on,
// because a deduction that applies now is never lost by making another first.
// The exception is a region total where sums overlap, which the sweeps can't be used for.
//
// Each board's answer is known, so a cell's mask is held in two parts. That only makes the tests
// cheaper. A digit has one place in a full region just when it's a wrong mark nowhere in it.
part sum_sweeps

import cpu/simd512
import ./design { Cell }
import ./digits { Digit, DigitSet, has_several, high_gap, low_gap, max_digit, only }
import ./sweep_plan { Divided, Huddles, Plan }
import ./vector { Lane, LaneSet, Vector, union, without }

// The cell is decided when it has no wrong marks.
data Marks { right: Vector, wrong: Vector }

pub type Boards {
  plan: read Plan,
  cells: List<Marks>,
  opening: List<Vector>,  // Each cell's wrong marks before any deduction, so none for a clue.
  before: List<Vector>,   // Its wrong marks before the sweep that's under way.

  // For every four positions of a region, the digits in each choice among them.
  unions: List<[Vector; 16]>,

  // For each sum, the sets of digits that make its total. A lane with fewer has empty ones.
  combinations: List<List<Vector>>,
}

pub fn Boards.new(plan: Plan) -> Boards {
  blank = List.filled(plan.cell_count, vector.all(0))
  Boards {
    plan,
    cells: List.filled(plan.cell_count, Marks { right: vector.all(0), wrong: vector.all(0) }),
    opening: blank,
    before: blank,
    unions: List.filled(4, [vector.all(0); 16]),
    combinations: List.filled(plan.sums.size, List<Vector>()),
  }
}

// Starts a board with a clue in every cell.
pub fn Boards.load(edit self, lane: Lane, solution: [Digit]) {
  for cell, digit in solution {
    @cells[cell].right[lane] = only(digit)
    @cells[cell].wrong[lane] = 0
    @opening[cell][lane] = 0
  }

  for at, sum in @plan.sums {
    if sum.can_repeat { continue }
    sets = @plan.geometry.combinations(sum.cells.size, sum.cells.sum(cell => Int(solution[cell])))
    edit all = @combinations[at]
    all.grow_to(sets.size, vector.all(0))
    for i, edit each in all {
      each[lane] = if i < sets.size { sets[i] } else { 0 }
    }
  }
}

// This shows once the board has been reset.
pub inline fn Boards.set_clue(edit self, lane: Lane, cell: Cell, is_clue: Bool) {
  @opening[cell][lane] = if is_clue { 0 } else { @plan.all_digits & ~@cells[cell].right[lane] }
}

// Takes these boards back to their clues.
pub simd fn Boards.reset(edit self, lanes: LaneSet) {
  simd512.enable()
  chosen = vector.spread(lanes)
  for cell, opening in @opening {
    wrong = @cells[cell].wrong
    @cells[cell].wrong = vector.of(k => if chosen[k] != 0 { opening[k] } else { wrong[k] })
  }
}

pub inline fn Boards.is_decided(self, lane: Lane, cell: Cell) -> Bool {
  @cells[cell].wrong[lane] == 0
}

pub fn Boards.masks(self, lane: Lane) -> List<DigitSet> {
  @cells.map(marks => marks.right[lane] | marks.wrong[lane])
}

// Returns the digit of each decided cell, and all digits for the others.
pub fn Boards.as_clues(self, lane: Lane) -> List<DigitSet> {
  @cells.map(marks => marks.right[lane] | (@plan.all_digits & (0 -% u16(marks.wrong[lane] != 0))))
}

pub fn Boards.remove(edit self, lane: Lane, cell: Cell, digits: DigitSet) {
  @cells[cell].wrong[lane] &= ~digits
}

inline fn Boards.mask(self, cell: Int) -> Vector { union(@cells[cell].right, @cells[cell].wrong) }

inline fn Boards.rub_out(edit self, cell: Int, digits: Vector) {
  @cells[cell].wrong = without(@cells[cell].wrong, digits)
}

// A full region's marks, by their positions in it.
data Group { right: [Vector; max_digit], wrong: [Vector; max_digit] }

inline fn Group.mask(self, at: Int) -> Vector { union(@right[at], @wrong[at]) }

// Lets `narrow` change each full region's wrong marks, and passes it the region's size.
inline fn Boards.for_each_group(edit self, narrow: fn(edit Group, Digit)) {
  by_size(@plan.top_digit, size => @for_each_group_of(size, narrow))
}

// The usual sizes each get a copy of the code, whose loops are unrolled and work in registers.
inline fn by_size(size: Digit, work: fn(Digit)) {
  match size {
    6 => work(6)
    7 => work(7)
    9 => work(9)
    16 => work(16)
    else => work(size)
  }
}

inline fn Boards.for_each_group_of(edit self, size: Digit, narrow: fn(edit Group, Digit)) {
  var group = Group { right: [vector.all(0); max_digit], wrong: [vector.all(0); max_digit] }
  edit cells = @cells[..]
  for region in @plan.full_regions {
    for at in 0..size {
      group.right[at] = cells[region[at]].right
      group.wrong[at] = cells[region[at]].wrong
    }

    narrow(edit group, size)
    for at in 0..size { cells[region[at]].wrong = group.wrong[at] }
  }
}

// Each sweep returns the boards that it changed.

// Last cells, hidden singles and naked singles, on every board.
pub simd fn Boards.sweep_singles(edit self) -> LaneSet {
  simd512.enable()
  var changes = vector.all(0)
  all_digits = vector.all(@plan.all_digits)
  @for_each_group((edit group, size) => {
    var doubted = vector.all(0), placed = vector.all(0)
    for at in 0..size {
      doubted = union(doubted, group.wrong[at])
      placed = union(placed, if_decided(group.right[at], group.wrong[at]))
    }

    changes = vector.of(k => changes[k] | (doubted[k] ^ placed[k] ^ all_digits[k]))
    for at in 0..size {
      (right, wrong) = (group.right[at], group.wrong[at])
      group.wrong[at] =
        vector.of(k => if right[k] & doubted[k] != 0 { wrong[k] & ~placed[k] } else { 0 })
    }
  })

  for region in @plan.other_regions {
    var placed = vector.all(0)
    for cell in region {
      placed = union(placed, if_decided(@cells[cell].right, @cells[cell].wrong))
    }

    for cell in region {
      changes = union(changes, vector.common(@cells[cell].wrong, placed))
      @rub_out(cell, placed)
    }
  }

  vector.lanes_where(k => changes[k] != 0)
}

inline fn if_decided(right: Vector, wrong: Vector) -> Vector {
  vector.choose(wrong, vector.all(0), right)
}

// Runs a sweep, and undoes it on all but these boards.
inline fn Boards.only_on(edit self, lanes: LaneSet, sweep: fn(edit Boards)) -> LaneSet {
  for cell, edit before in @before { before = @cells[cell].wrong }
  sweep(edit self)

  chosen = vector.spread(lanes)
  var changes = vector.all(0)
  for cell, before in @before {
    after = @cells[cell].wrong
    changes = vector.of(k => changes[k] | (before[k] ^ after[k]))
    @cells[cell].wrong = vector.of(k => if chosen[k] != 0 { after[k] } else { before[k] })
  }

  lanes & vector.lanes_where(k => changes[k] != 0)
}

// Locked digits and naked pairs.
pub simd fn Boards.sweep_pairs(edit self, lanes: LaneSet) -> LaneSet {
  simd512.enable()
  @only_on(lanes, (edit boards) => {
    by_size(boards.plan.top_digit, size => boards.lock_digits(size))
    boards.for_each_group((edit group, size) => use_up_pairs(edit group, size))
    boards.use_up_huddles(boards.plan.pairs, 2, lanes)
  })
}

inline fn Boards.lock_digits(edit self, size: Digit) {
  edit unions = @unions[..4]
  edit cells = @cells[..]
  for number, locks in @plan.locks {
    region = @plan.full_regions[number]
    for at in 0..size {
      marks = cells[region[at]]
      mask = union(marks.right, marks.wrong)
      edit table = unions[at / 4]
      match at % 4 {
        0 => table[1] = mask
        1 => for choice in 0..2 { table[2 + choice] = union(table[choice], mask) }
        2 => for choice in 0..4 { table[4 + choice] = union(table[choice], mask) }
        else => for choice in 0..8 { table[8 + choice] = union(table[choice], mask) }
      }
    }

    for lock in locks {
      [a, b, c, d] = lock.outside
      elsewhere = union(union(unions[0][a], unions[1][b]), union(unions[2][c], unions[3][d]))
      for cell in lock.witnesses {
        cells[cell].wrong = vector.common(cells[cell].wrong, elsewhere)
      }
    }
  }
}

// A pair's digits leave the rest of its region. For other cells that see both, they're then locked.
inline fn use_up_pairs(edit group: Group, size: Digit) {
  var pairs = [vector.all(0); max_digit], used_up = vector.all(0)
  for at in 0..size {
    mask = group.mask(at)
    pair = vector.of(k => if u16(mask[k].count_ones()) == 2 { mask[k] } else { 0 })
    var difference = vector.all(u16.max_value())
    for earlier in 0..at {
      other = pairs[earlier]
      difference = vector.of(k => min(difference[k], pair[k] ^ other[k]))
    }

    used_up = union(used_up, vector.choose(difference, vector.all(0), pair))
    pairs[at] = pair
  }

  for at in 0..size { group.keep_apart(at, used_up) }
}

// Rubs these digits out of the cell, unless one of them is its own.
inline fn Group.keep_apart(edit self, at: Int, digits: Vector) {
  (right, wrong) = (@right[at], @wrong[at])
  @wrong[at] =
    vector.of(k => if right[k] & digits[k] == 0 { wrong[k] & ~digits[k] } else { wrong[k] })
}

inline fn Boards.use_up_huddles(edit self, regions: [Huddles], size: u16, lanes: LaneSet) {
  for huddles in regions {
    // Only a cell that has from two to `size` marks on one of the boards can take part.
    var able: u16 = 0
    for at, cell in huddles.region {
      mask = @mask(cell)
      small = vector.lanes_where(k => has_several(mask[k]) & (u16(mask[k].count_ones()) <= size))
      able |= u16(small & lanes != 0) << at
    }

    if able.count_ones() < size { continue }
    for huddle in huddles.all {
      if huddle.positions & ~able != 0 { continue }
      var held = vector.all(0)
      vector.for_each_lane(huddle.positions, at => {
        held = union(held, @mask(huddles.region[at]))
      })

      used_up = vector.of(k => if u16(held[k].count_ones()) == size { held[k] } else { 0 })
      if vector.lanes_where(k => used_up[k] != 0) == 0 { continue }
      for cell in huddle.witnesses { @rub_out(cell, used_up) }
    }
  }
}

// Hidden pairs, and naked and hidden triples.
pub simd fn Boards.sweep_triples(edit self, lanes: LaneSet) -> LaneSet {
  simd512.enable()
  @only_on(lanes, (edit boards) => {
    boards.for_each_group((edit group, size) => confine_sets(edit group, size))
    boards.use_up_huddles(boards.plan.triples, 3, lanes)
  })
}

// Say that a cell reaches each digit in its mask, and all that the cell which really holds that
// digit reaches. What it reaches is then the smallest naked set that it's in, and the cells that
// reach a digit are the digit's smallest hidden set. So no sets have to be tried one by one.
inline fn confine_sets(edit group: Group, size: Digit) {
  var reach = [vector.all(0); max_digit]
  for at in 0..size { reach[at] = group.mask(at) }
  for via in 0..size {
    (digit, onward) = (group.right[via], reach[via])
    for at in 0..size {
      reached = reach[at]
      reach[at] =
        vector.of(k => reached[k] | (if reached[k] & digit[k] != 0 { onward[k] } else { 0 }))
    }
  }

  var naked = vector.all(0), once = vector.all(0), twice = vector.all(0)
  var thrice = vector.all(0), often = vector.all(0)
  for at in 0..size {
    reached = reach[at]
    naked =
      vector.of(k => naked[k] | (if u16(reached[k].count_ones()) <= 3 { reached[k] } else { 0 }))
    often = vector.of(k => often[k] | (thrice[k] & reached[k]))
    thrice = vector.of(k => thrice[k] | (twice[k] & reached[k]))
    twice = vector.of(k => twice[k] | (once[k] & reached[k]))
    once = union(once, reached)
  }

  for at in 0..size {
    group.keep_apart(at, naked)
    group.keep_apart(at, often)
  }
}
