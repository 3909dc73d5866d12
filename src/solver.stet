// The fast solver. It narrows each cell's mask until nothing changes, and then guesses.
//
// The order of its work matters. The first rule to break steers the later guesses, and those decide
// which grid a seed gives. So it does just what plain_solver.tests does, less the steps that would
// change nothing.
import random { Rng }
import cpu/simd512
import ./design { Cell, Rise }
import ./digits { Digit, DigitSet, at_most, between, has_several, highest, lowest, only }
import ./history { History }
import ./solver_rules { Rules, Sight, SumRule }
import ./vector { Vector, width }

pub type Outcome = solved | impossible | gave_up

data Guess { cell: Cell, choice: DigitSet }

// One solver serves many searches, which reuse its memory.
pub type Solver {
  rules: read Rules,
  totals: List<Int> = [],

  // Each cell's possible digits, with decided cells added to fill the last vector.
  masks: List<DigitSet>,

  // The same facts the other way around: for each digit, its positions in each region.
  places: List<Vector>,

  // For each region, the digits that have come down to one place or none since it was looked at.
  scarce: List<Vector>,

  // For each region, the digits of its clues.
  used: List<Vector>,

  // The cells that have just come down to one digit, which their peers still have.
  pending: List<u16>,
  pending_count: Size = 0,

  // The batches of rises and sums that have a cell which changed since they were looked at.
  stale_batches: u64 = 0,
  live_batches: u64 = 0,  // These have a rule that isn't ignored.

  // The guesses that are still open, and the masks and places from before each.
  guesses: List<Guess> = [],
  saved_masks: List<DigitSet> = [],
  saved_places: List<Vector> = [],
}

pub fn Solver.new(rules: Rules) -> Solver {
  Solver {
    rules,
    masks: List.filled(rules.cells.size.round_up(width), 1),
    places: List.filled(rules.top_digit * rules.geometry.blocks, vector.all(0)),
    scarce: List.filled(rules.geometry.blocks, vector.all(0)),
    used: List.filled(rules.geometry.blocks, vector.all(0)),
    pending: List.filled(rules.cells.size + 2, 0),
  }
}

// Call this before searching. The sums after these are ignored.
pub fn Solver.set_totals(edit self, totals: [Int]) {
  @totals.clear()
  @totals.extend(totals)
  count = (@rules.rises.size + totals.size).ceil_div(@rules.batch_size)
  @live_batches = if count == 0 { 0 } else { u64.max_value() >> (64 - count) }
}

// Looks for a random way to fill the empty grid. A search that starts badly can take very long to
// recover, so this starts again with more patience each time.
pub fn Solver.fill(edit self, edit history: History, max_guesses: Size) -> Outcome {
  cell_count = @rules.cells.size
  var left = max_guesses, patience = 2 * cell_count
  loop {
    @masks[..cell_count].fill(at_most(@rules.top_digit))
    outcome = @search(edit history, min(patience, left))
    if outcome != :gave_up or left <= patience { return outcome }
    left -= patience
    patience += patience / 4 + 1
  }
}

// Looks for a solution that doesn't have this digit in this cell. Each given mask is one digit
// for a clue, and otherwise all of them.
pub fn Solver.solve_without(
  edit self,
  edit history: History,
  given: [DigitSet],
  cell: Cell,
  digit: Digit,
  max_guesses: Size,
) -> Outcome {
  @masks[..given.size].copy_from(given)
  @masks[cell] &= ~only(digit)
  if @masks[cell] == 0 { :impossible } else { @search(edit history, max_guesses) }
}

// Returns the grid that was found, after an outcome of `:solved`.
pub fn Solver.solution(self) -> List<Digit> {
  @masks[..@rules.cells.size].map(mask => lowest(mask))
}

// Most designs have few regions, and get a copy of the code whose loops over them are unrolled.
simd fn Solver.search(edit self, edit history: History, max_guesses: Size) -> Outcome {
  simd512.enable()
  match @rules.geometry.blocks {
    1 => @search_in(1, edit history, max_guesses)
    2 => @search_in(2, edit history, max_guesses)
    else => @search_in(@rules.geometry.blocks, edit history, max_guesses)
  }
}

// Tries a digit in one cell. If that leads nowhere, the digit is ruled out, and it chooses again.
inline fn Solver.search_in(
  edit self,
  blocks: Size,
  edit history: History,
  max_guesses: Size,
) -> Outcome {
  if not @start(blocks) { return :impossible }
  var guesses_left = max_guesses
  loop {
    var next = Guess { cell: 0, choice: 0 }
    if @settle(blocks, edit history) {
      cell = history.best_cell(@masks) else return :solved
      if guesses_left == 0 { return :gave_up }
      guesses_left -= 1
      next = Guess { cell, choice: history.pick(@masks[cell]) }
      @guesses.push(next)
      @saved_masks.extend(@masks)
      @saved_places.extend(@places)
    } else {
      failed = @guesses.pop() else return :impossible
      @restore(blocks)
      next = Guess { cell: failed.cell, choice: ~failed.choice }
    }

    _ = @narrow(blocks, next.cell, next.choice)
  }
}

inline fn Solver.restore(edit self, blocks: Size) {
  depth = @guesses.size
  @masks.copy_from(@saved_masks[depth * @masks.size..])
  @places.copy_from(@saved_places[depth * @places.size..])
  @saved_masks.truncate(depth * @masks.size)
  @saved_places.truncate(depth * @places.size)
  for block in 0..blocks { @scarce[block] = vector.all(0) }
  @pending_count = 0
  @stale_batches = 0
}

// Each method below returns false if it finds that there's no solution.

// Works out the places from the masks, and rules each clue's digit out of its peers.
inline fn Solver.start(edit self, blocks: Size) -> Bool {
  @guesses.clear()
  @saved_masks.clear()
  @saved_places.clear()
  @pending_count = 0
  @stale_batches = u64.max_value()
  for block in 0..blocks {
    if not @find_places(blocks, block) { return false }
  }

  @spread_clues()
}

inline fn Solver.find_places(edit self, blocks: Size, block: Size) -> Bool {
  geometry = @rules.geometry
  all_digits = at_most(@rules.top_digit)
  for bit in 0..@rules.top_digit {
    @places[bit * blocks + block] = geometry.every_position[block]
  }

  var filled = vector.all(0), used = vector.all(0), repeated = vector.all(0)
  for first in 0..@rules.cells.size by width {
    chunk = @masks[first..first + width]
    var narrowed = vector.lanes_where(k => chunk[k] != all_digits or all_digits == 1)
    while narrowed != 0 {
      cell = first + narrowed.trailing_zeros()
      narrowed &= narrowed - 1
      if cell >= @rules.cells.size { break }
      mask = @masks[cell]
      own = geometry.own_positions[cell * blocks + block]
      if has_several(mask) {
        edit places = @places[(all_digits & ~mask).trailing_zeros() * blocks + block]
        places = vector.without(places, own)
        continue
      }

      edit places = @places[mask.trailing_zeros() * blocks + block]
      places = vector.without(places, geometry.peer_positions[cell * blocks + block])
      filled = vector.union(filled, own)
      digit = vector.of(k => if own[k] != 0 { mask } else { 0 })
      repeated = vector.of(k => repeated[k] | (used[k] & digit[k]))
      used = vector.union(used, digit)
    }
  }

  var scarce = vector.all(0)
  for bit in 0..@rules.top_digit {
    places = vector.without(@places[bit * blocks + block], filled)
    @places[bit * blocks + block] = places
    digit = u16(1) << bit
    scarce = vector.of(k => if has_several(places[k]) { scarce[k] } else { scarce[k] | digit })
  }

  @scarce[block] = vector.without(scarce, used)
  @used[block] = used
  vector.lanes_where(k => repeated[k] != 0) == 0
}

// A search starts with many clues, so it's quicker to go by regions than by each clue's peers. A
// cell that this decides counts as a clue in the later regions. The places don't show that until
// it has been settled.
inline fn Solver.spread_clues(edit self) -> Bool {
  for region, cells in @rules.region_cells {
    used = @used[region / width][region % width]
    if used == 0 { continue }
    for cell in cells[..@rules.regions[region].cells.size] {
      before = @masks[cell]
      unwanted = used & (0 -% u16(has_several(before)))
      after = before & ~unwanted
      @masks[cell] = after
      if (after != before) & (not has_several(after)) {
        if not @decide_while_spreading(region, cell) { return false }
      }
    }
  }

  true
}

inline fn Solver.decide_while_spreading(edit self, region: Size, cell: Cell) -> Bool {
  digit = @masks[cell]
  @pending[@pending_count] = u16(cell)
  @pending_count += 1
  for later in @rules.cells[cell].regions {
    edit used = @used[later / width][later % width]
    if (later > region) & (used & digit != 0) { return false }
    used |= digit
  }

  digit != 0
}

inline fn Solver.narrow(edit self, blocks: Size, cell: Cell, allowed: DigitSet) -> Bool {
  var removed = @masks[cell] & ~allowed
  if removed == 0 { return true }
  after = @masks[cell] & allowed
  @masks[cell] = after
  @stale_batches |= @rules.cells[cell].batches
  @pending[@pending_count] = u16(cell)
  @pending_count += Int(not has_several(after))
  while removed != 0 {
    bit = removed.trailing_zeros()
    digit = removed & (0 -% removed)
    removed &= removed - 1
    for block in 0..blocks {
      own = @rules.geometry.own_positions[cell * blocks + block]
      places = vector.without(@places[bit * blocks + block], own)
      @places[bit * blocks + block] = places
      scarce = @scarce[block]
      @scarce[block] = vector.of(k => {
        if (own[k] != 0) & (not has_several(places[k])) { scarce[k] | digit } else { scarce[k] }
      })
    }
  }

  after != 0
}

// Applies the rules, cheapest first, until none of them narrows a mask.
inline fn Solver.settle(edit self, blocks: Size, edit history: History) -> Bool {
  loop {
    while @pending_count > 0 {
      @pending_count -= 1
      if not @clear_peers(blocks, @pending[@pending_count], edit history) { return false }
    }

    if not @place_lone_digits(blocks, edit history) { return false }
    if @pending_count > 0 { continue }
    if @stale_batches & @live_batches == 0 { return true }
    if not @narrow_batches(blocks, edit history) { return false }
  }
}

// Rules a decided cell's digit out of its peers.
inline fn Solver.clear_peers(edit self, blocks: Size, cell: Cell, edit history: History) -> Bool {
  digit = @masks[cell]
  first = digit.trailing_zeros() * blocks
  about = @rules.cells[cell]
  if not @clear_sight(first, cell, digit, about.sight, edit history) { return false }
  for sight in about.more_sights {
    if not @clear_sight(first, cell, digit, sight, edit history) { return false }
  }

  for block in 0..blocks {
    own = @rules.geometry.own_positions[cell * blocks + block]
    before = @places[first + block]
    after = vector.without(before, @rules.geometry.peer_positions[cell * blocks + block])
    @places[first + block] = after
    was = @scarce[block]
    now = vector.of(k => {
      if (after[k] != before[k]) & (not has_several(after[k])) { was[k] | digit } else { was[k] }
    })

    @scarce[block] = vector.of(k => if own[k] != 0 { now[k] & ~digit } else { now[k] })
  }

  true
}

inline fn Solver.clear_sight(
  edit self,
  first: Size,
  cell: Cell,
  digit: DigitSet,
  sight: Sight,
  edit history: History,
) -> Bool {
  [a, b, c, d] = sight.regions
  var holders = sight.peers
    & (@places_in(first, a)
      | (@places_in(first, b) << 16)
      | (@places_in(first, c) << 32)
      | (@places_in(first, d) << 48))

  while holders != 0 {
    at = holders.trailing_zeros()
    holders &= holders - 1
    peer = @rules.region_cells[sight.regions[at / 16]][at % 16]
    before = @masks[peer]
    if before == digit { return history.blame([cell, Int(peer)]) }
    after = before & ~digit
    @masks[peer] = after
    @stale_batches |= @rules.cells[peer].batches
    @pending[@pending_count] = peer
    @pending_count += Int((after != before) & (not has_several(after)))
  }

  true
}

inline fn Solver.places_in(self, first: Size, region: u32) -> u64 {
  @places[first + region / width][region % width]
}

// In a region that holds every digit, a digit that has only one place goes there.
inline fn Solver.place_lone_digits(edit self, blocks: Size, edit history: History) -> Bool {
  for block in 0..blocks {
    var later = @rules.geometry.full_lanes[block]
    loop {
      scarce = @scarce[block]
      due = later & vector.lanes_where(k => scarce[k] != 0)
      if due == 0 { break }
      lane = due.trailing_zeros()
      later &= ~(due ^ (due - 1))
      if not @place_in_region(blocks, block, lane) {
        return history.blame(@rules.regions[block * width + lane].cells)
      }
    }
  }

  true
}

inline fn Solver.place_in_region(edit self, blocks: Size, block: Size, lane: vector.Lane) -> Bool {
  lone = @scarce[block][lane]
  var positions: u16 = 0, rest = lone
  while rest != 0 {
    place = @places[rest.trailing_zeros() * blocks + block][lane]
    if place == 0 or positions & place != 0 { return false }
    positions |= place
    rest &= rest - 1
  }

  while positions != 0 {
    cell = @rules.region_cells[block * width + lane][positions.trailing_zeros()]
    positions &= positions - 1
    digit = @masks[cell] & lone
    _ = @narrow(blocks, cell, digit)
    for each in 0..blocks {
      own = @rules.geometry.own_positions[cell * blocks + each]
      scarce = @scarce[each]
      @scarce[each] = vector.of(k => if own[k] != 0 { scarce[k] & ~digit } else { scarce[k] })
    }
  }

  true
}

// Goes once through the rises and then the sums, skipping those that can't have more to give.
inline fn Solver.narrow_batches(edit self, blocks: Size, edit history: History) -> Bool {
  rise_count = @rules.rises.size
  var later = @live_batches
  while @stale_batches & later != 0 {
    due = @stale_batches & later
    later &= ~(due ^ (due - 1))
    @stale_batches &= ~(due & (0 -% due))
    first = due.trailing_zeros() * @rules.batch_size
    for at in first..min(first + @rules.batch_size, rise_count + @totals.size) {
      if at < rise_count {
        rise = @rules.rises[at]
        if not @narrow_rise(blocks, rise) { return history.blame([rise.low, rise.high]) }
      } else {
        sum = @rules.sums[at - rise_count]
        if not @narrow_sum(blocks, sum, @totals[at - rise_count]) {
          return history.blame(sum.cells)
        }
      }
    }
  }

  true
}

inline fn Solver.narrow_rise(edit self, blocks: Size, rise: Rise) -> Bool {
  @narrow(blocks, rise.low, at_most(highest(@masks[rise.high]) - 1))
    and @narrow(blocks, rise.high, ~at_most(lowest(@masks[rise.low])))
}

inline fn Solver.narrow_sum(edit self, blocks: Size, sum: SumRule, total: Int) -> Bool {
  var least = 0, most = 0, decided: DigitSet = 0, present: DigitSet = 0
  for cell in sum.cells {
    mask = @masks[cell]
    least += lowest(mask)
    most += highest(mask)
    decided |= mask & (u16(has_several(mask)) -% 1)
    present |= mask
  }

  if least == most { return least == total }
  usable = if sum.can_repeat { 0xffff } else { @usable_digits(sum.cells, total, decided, present) }
  for cell in sum.cells {
    mask = @masks[cell]
    reach = between(total - most + highest(mask), total - least + lowest(mask))
    if not @narrow(blocks, cell, usable & reach) { return false }
  }

  true
}

// Returns the digits of the combinations that the cells could still hold.
inline fn Solver.usable_digits(
  self,
  cells: [Cell],
  total: Int,
  decided: DigitSet,
  present: DigitSet,
) -> DigitSet {
  // More cells than there are digits can all see each other, through different regions.
  if cells.size > @rules.top_digit { return 0 }
  var usable: DigitSet = 0
  for sets in @rules.combinations[cells.size][total] {
    var fitting = vector.of(k => {
      if (decided & ~sets[k]) | (sets[k] & ~present) == 0 { sets[k] } else { 0 }
    })

    for cell in cells {
      mask = @masks[cell]
      fitting = vector.of(k => if fitting[k] & mask != 0 { fitting[k] } else { 0 })
    }

    for k in 0..width { usable |= fitting[k] }
  }

  usable
}
