// A plain version of the fast solver. It defines the order of the work, and so which grid a
// seed gives and how many guesses a trial takes.
import random { Rng }
import ./design { Cell, Clues, Design, Rise }
import ./digits { Digit, DigitSet, at_most, between, has_several, highest, lowest, only }
import ./geometry { Geometry }
import ./plain
import ./solver { Outcome }

// `combinations` is none if a digit may repeat in the sum.
data SumRule { cells: List<Cell>, total: Int, combinations: List<DigitSet>? }

// The design's rules, laid out for the inner loops.
data Rules {
  all_digits: DigitSet,
  drawn_digits: Clues,
  peers: List<List<Cell>>,
  regions: List<List<Cell>>,
  full_regions: List<List<Cell>>,
  sums: List<SumRule>,
  rises: List<Rise>,
}

// The part of the search that narrowing works on.
data State {
  masks: List<DigitSet>,
  pending: List<Cell>,  // These have just come down to one digit, which their peers still have.
  has_changed: Bool = false,

  // How often each cell has been in a rule that broke. Guessing there first finds dead ends sooner.
  conflicts: List<Int>,

  // For each sum, the last masks of its cells that it couldn't narrow. What a sum does depends on
  // nothing else, so these stay true when a guess is undone.
  quiet_masks: List<List<DigitSet>>,
}

// One solver serves many searches, which reuse its memory.
pub type PlainSolver {
  rules: Rules,
  state: State,
  saved: List<DigitSet> = [],  // The masks from before each guess that's still open.
  guesses_left: Int = 0,
  rng: Rng,
}

pub fn PlainSolver.new(design: Design, geometry: Geometry, take rng: Rng) -> PlainSolver {
  all_digits = at_most(design.top_digit)
  sums = design.sums.map(sum => SumRule {
    cells: sum.cells,
    total: sum.total,
    combinations: if geometry.all_see_each_other(sum.cells) {
      plain.combinations(all_digits, sum.cells.size, sum.total)
    } else {
      none
    },
  })

  rules = Rules {
    all_digits,
    drawn_digits: design.drawn_digits(),
    peers: geometry.peers,
    regions: design.regions.map(region => copy region.cells),
    full_regions: geometry.full_regions.map(at => copy design.regions[at].cells),
    sums,
    rises: design.rises,
  }

  state = State {
    masks: List.filled(design.cell_count(), all_digits),
    pending: [],
    conflicts: List.filled(design.cell_count(), 1),
    quiet_masks: design.sums.map(sum => List.filled(sum.cells.size, u16(0))),
  }

  PlainSolver { rules, state, rng }
}

// Looks for a random way to fill the rest of the grid. A search that starts badly can take very
// long to recover, so this starts again with more patience each time.
pub fn PlainSolver.fill(edit self, max_guesses: Size) -> Outcome {
  var left = max_guesses, patience = 2 * @state.masks.size
  loop {
    @state.masks.fill(@rules.all_digits)
    for cell, clue in @rules.drawn_digits {
      if clue is some(digit) { @state.masks[cell] = only(digit) }
    }

    outcome = @search(min(patience, left))
    if outcome != :gave_up or left <= patience { return outcome }
    left -= patience
    patience += patience / 4 + 1
  }
}

// Looks for a solution that agrees with the clues, and that doesn't have this digit in this cell.
pub fn PlainSolver.solve_without(
  edit self,
  clues: Clues,
  cell: Cell,
  digit: Digit,
  max_guesses: Size,
) -> Outcome {
  for at, clue in clues {
    @state.masks[at] = if clue is some(given) { only(given) } else { @rules.all_digits }
  }

  @state.masks[cell] &= ~only(digit)
  @search(max_guesses)
}

// Returns the grid that was found, after an outcome of `:solved`.
pub fn PlainSolver.solution(self) -> List<Digit> { @state.masks.map(mask => lowest(mask)) }

fn PlainSolver.search(edit self, max_guesses: Size) -> Outcome {
  @guesses_left = max_guesses
  @saved.clear()
  @state.pending.clear()
  if @state.spread_clues(@rules) { @guess() } else { :impossible }
}

// Tries a digit in one cell. If that leads nowhere, the digit is ruled out, and it chooses again.
fn PlainSolver.guess(edit self) -> Outcome {
  while @state.settle(@rules) {
    cell = @state.best_cell() else return :solved
    if @guesses_left == 0 { return :gave_up }
    @guesses_left -= 1

    var choices = @state.masks[cell]
    for _ in 0..@rng.below(choices.count_ones()) { choices &= choices - 1 }
    choice = only(lowest(choices))

    mark = @saved.size
    @saved.extend(@state.masks)
    _ = @state.narrow(cell, choice)
    outcome = @guess()
    if outcome != :impossible { return outcome }

    @state.masks.copy_from(@saved[mark..])
    @saved.truncate(mark)
    @state.pending.clear()
    _ = @state.narrow(cell, ~choice)
  }

  :impossible
}

// Returns the undecided cell that has the fewest digits for its number of conflicts.
fn State.best_cell(self) -> Cell? {
  var best: Cell? = none, best_count = 1, best_conflicts = 0
  for cell, mask in @masks {
    if has_several(mask) and mask.count_ones() * best_conflicts < best_count * @conflicts[cell] {
      (best, best_count, best_conflicts) = (cell, mask.count_ones(), @conflicts[cell])
    }
  }

  best
}

// Each method below returns false if it finds that there's no solution.

inline fn State.narrow(edit self, cell: Cell, allowed: DigitSet) -> Bool {
  before = @masks[cell]
  after = before & allowed
  if after == before { return true }
  @masks[cell] = after
  @has_changed = true
  if not has_several(after) { @pending.push(cell) }
  after != 0
}

fn State.blame(edit self, cells: [Cell]) -> Bool {
  for cell in cells { @conflicts[cell] += 1 }
  false
}

// A search starts with many clues, so it's quicker to go by regions than by each clue's peers.
fn State.spread_clues(edit self, rules: Rules) -> Bool {
  if @masks.has(0) { return false }
  for cells in rules.regions {
    var used: DigitSet = 0, repeated: DigitSet = 0
    for cell in cells {
      single = if has_several(@masks[cell]) { 0 } else { @masks[cell] }
      repeated |= used & single
      used |= single
    }

    if repeated != 0 { return false }
    for cell in cells {
      if has_several(@masks[cell]) and not @narrow(cell, ~used) { return false }
    }
  }

  true
}

// Applies the rules, cheapest first, until none of them narrows a mask.
fn State.settle(edit self, rules: Rules) -> Bool {
  loop {
    while @pending.pop() is some(cell) {
      others = ~@masks[cell]
      for peer in rules.peers[cell] {
        if not @narrow(peer, others) { return @blame([cell, peer]) }
      }
    }

    @has_changed = false
    for cells in rules.full_regions {
      if not @place_lone_digits(cells, rules.all_digits) { return @blame(cells) }
    }

    if @has_changed { continue }
    for rise in rules.rises {
      if not @narrow_rise(rise) { return @blame([rise.low, rise.high]) }
    }

    for at, sum in rules.sums {
      if not @revisit_sum(at, sum) { return @blame(sum.cells) }
    }

    if not @has_changed { return true }
  }
}

// In a region that holds every digit, a digit that has only one place goes there.
inline fn State.place_lone_digits(edit self, cells: [Cell], all_digits: DigitSet) -> Bool {
  var once: DigitSet = 0, twice: DigitSet = 0, decided: DigitSet = 0
  for cell in cells {
    mask = @masks[cell]
    twice |= once & mask
    once |= mask
    decided |= if has_several(mask) { 0 } else { mask }
  }

  if once != all_digits { return false }
  lone = once & ~twice & ~decided
  if lone == 0 { return true }
  for cell in cells {
    own = @masks[cell] & lone
    if own != 0 and (has_several(own) or not @narrow(cell, own)) { return false }
  }

  true
}

fn State.narrow_rise(edit self, rise: Rise) -> Bool {
  @narrow(rise.low, at_most(highest(@masks[rise.high]) - 1))
    and @narrow(rise.high, ~at_most(lowest(@masks[rise.low])))
}

// Most guesses touch few of the sums, so the others are skipped.
fn State.revisit_sum(edit self, at: Size, sum: SumRule) -> Bool {
  var difference: DigitSet = 0
  for i, cell in sum.cells { difference |= @masks[cell] ^ @quiet_masks[at][i] }
  if difference == 0 { return true }

  had_changed = replace(edit @has_changed, false)
  if not @narrow_sum(sum) { return false }
  if not @has_changed {
    for i, cell in sum.cells { @quiet_masks[at][i] = @masks[cell] }
  }

  @has_changed |= had_changed
  true
}

fn State.narrow_sum(edit self, sum: SumRule) -> Bool {
  var least = 0, most = 0, decided: DigitSet = 0
  for cell in sum.cells {
    mask = @masks[cell]
    least += lowest(mask)
    most += highest(mask)
    decided |= if has_several(mask) { 0 } else { mask }
  }

  if least == most { return least == sum.total }
  usable = if sum.combinations is some(sets) {
    @usable_digits(sum.cells, sets, decided)
  } else {
    0xffff
  }

  for cell in sum.cells {
    mask = @masks[cell]
    reach = between(sum.total - most + highest(mask), sum.total - least + lowest(mask))
    if not @narrow(cell, usable & reach) { return false }
  }

  true
}

// Returns the digits of the combinations that the cells could still hold.
fn State.usable_digits(
  self,
  cells: [Cell],
  combinations: [DigitSet],
  decided: DigitSet,
) -> DigitSet {
  var usable: DigitSet = 0, present: DigitSet = 0
  for cell in cells { present |= @masks[cell] }
  for set in combinations {
    if (decided & ~set) | (set & ~present) == 0 and cells.all(cell => @masks[cell] & set != 0) {
      usable |= set
    }
  }

  usable
}
