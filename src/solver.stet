// The fast solver. It narrows each cell's mask until nothing changes, and then guesses.
//
// The order of its work matters. The first rule to break steers the later guesses, and those decide
// which grid a seed gives. So it does just what plain_solver.tests does, less the steps that would
// change nothing.
part solver_start, solver_sums

import cpu/simd512
import ./design { Cell, Clues, Rise }
import ./digits { Digit, DigitSet, at_most, has_several, high_gap, highest, low_gap, lowest, only }
import ./geometry { SmallCell, max_cells }
import ./history { History }
import ./layout { Spot }
import ./solver_rules { RegionWave, Rules, SumWave, max_wave_regions }
import ./vector { Lane, LaneSet, Vector, load, store, union, width, without }

pub type Outcome = solved | impossible | gave_up

// A search seldom undoes more guesses than this in a row.
const ring_size = 16

data Guess { cell: Cell, choice: DigitSet }

// One solver serves many searches, which reuse its memory.
pub type Solver {
  rules: read Rules,
  top_digit: Digit,
  padded_count: Size,  // The cells, and enough empty masks to fill the last vector.

  // Each cell's possible digits.
  masks: [DigitSet; max_cells] = [0; max_cells],

  // The same facts the other way around: for each digit, its positions in each full region.
  places: List<u16>,

  // For each full region, the digits that have come down to one place or none since it was looked
  // at.
  scarce: List<Vector>,

  // The cells that have just come down to one digit, which their peers still have.
  pending: [SmallCell; max_cells + 1] = [0; max_cells + 1],
  pending_count: Size = 0,

  // The guesses that are still open, and the masks from before each. The places take more room, so
  // they're kept in a ring, which has them for the guesses from `ring_start` on.
  guesses: List<Guess> = [],
  saved_masks: List<DigitSet> = [],
  saved_places: List<u16> = [],
  ring_start: Size = 0,

  clues: ClueFacts,
  sums: List<Sums>,
  live_wave_count: Size = 0,
}

pub fn Solver.new(rules: Rules) -> Solver {
  Solver {
    rules,
    top_digit: rules.top_digit,
    padded_count: rules.cell_count.round_up(width),
    places: List.filled(rules.top_digit * rules.layout.blocks * width, 0),
    scarce: List.filled(rules.layout.blocks, vector.all(0)),
    clues: ClueFacts.new(rules),
    sums: rules.sum_waves.map(wave => Sums.new(wave)),
  }
}

// Returns one digit for each clue, and all of them for each other cell.
pub fn given_masks(clues: Clues, top_digit: Digit) -> List<DigitSet> {
  clues.map(clue => if clue is some(digit) { only(digit) } else { at_most(top_digit) })
}

// Looks for a random way to fill the rest of the grid. A search that starts badly can take very
// long to recover, so this starts again with more patience each time.
pub fn Solver.fill(
  edit self,
  edit history: History,
  given: [DigitSet],
  max_guesses: Size,
) -> Outcome {
  var left = max_guesses, patience = 2 * @rules.cell_count
  loop {
    @masks[..@rules.cell_count].copy_from(given)
    outcome = @search(edit history, none, min(patience, left))
    if outcome != :gave_up or left <= patience { return outcome }
    left -= patience
    patience += patience / 4 + 1
  }
}

// Looks for a solution that doesn't have this digit in this cell. Each given mask is one digit
// for a clue, and otherwise all of them.
pub fn Solver.solve_without(
  edit self,
  edit history: History,
  given: [DigitSet],
  cell: Cell,
  digit: Digit,
  max_guesses: Size,
) -> Outcome {
  @masks[..@rules.cell_count].copy_from(given)
  @masks[cell] &= ~only(digit)
  if @masks[cell] == 0 { :impossible } else { @search(edit history, (cell, digit), max_guesses) }
}

// Carries on the last search, after an outcome of `:solved`, to look for a different solution.
pub simd fn Solver.find_another(edit self, edit history: History, max_guesses: Size) -> Outcome {
  simd512.enable()
  @explore(@undo_guess() else return :impossible, edit history, max_guesses)
}

// Returns the grid that was found, after an outcome of `:solved`.
pub fn Solver.solution(self) -> List<Digit> {
  @masks[..@rules.cell_count].map(mask => lowest(mask))
}

// Most designs have few regions, and get a copy of the code whose loops over them are unrolled.
inline fn by_blocks(rules: Rules, work: fn(Size) -> Bool) -> Bool {
  match rules.layout.blocks {
    1 => work(1)
    2 => work(2)
    else => work(rules.layout.blocks)
  }
}

simd fn Solver.search(
  edit self,
  edit history: History,
  barred: (Cell, Digit)?,
  max_guesses: Size,
) -> Outcome {
  simd512.enable()
  if not @start(barred) { return :impossible }
  @guesses.clear()
  @ring_start = 0
  @explore(Guess { cell: 0, choice: u16.max_value() }, edit history, max_guesses)
}

// Tries a digit in one cell. If that leads nowhere, the digit is ruled out, and it chooses again.
inline fn Solver.explore(
  edit self,
  first: Guess,
  edit history: History,
  max_guesses: Size,
) -> Outcome {
  var guesses_left = max_guesses, next = first
  loop {
    if @settle(next, edit history) {
      cell = history.best_cell(@masks) else return :solved
      if guesses_left == 0 { return :gave_up }
      guesses_left -= 1
      next = Guess { cell, choice: history.pick(@masks[cell]) }
      @save()
      @guesses.push(next)
    } else {
      next = @undo_guess() else return :impossible
    }
  }
}

// Goes back to before the last open guess, and returns its opposite.
inline fn Solver.undo_guess(edit self) -> Guess? {
  failed = try @guesses.pop()
  @restore()
  Guess { cell: failed.cell, choice: ~failed.choice }
}

inline fn Solver.save(edit self) {
  depth = @guesses.size
  slot = depth % ring_size
  @ring_start = max(@ring_start, depth + 1 - ring_size)
  if @saved_masks.size <= depth * @padded_count { @saved_masks.grow_by(@padded_count, 0) }
  if @saved_places.size <= slot * @places.size { @saved_places.grow_by(@places.size, 0) }
  vector.copy_all(@masks[..@padded_count], edit @saved_masks.chunk(depth, @padded_count))
  vector.copy_all(@places, edit @saved_places.chunk(slot, @places.size))
}

inline fn Solver.restore(edit self) {
  depth = @guesses.size
  vector.copy_all(@saved_masks.chunk(depth, @padded_count), edit @masks[..@padded_count])
  if depth >= @ring_start {
    vector.copy_all(@saved_places.chunk(depth % ring_size, @places.size), edit @places)
  } else {
    @ring_start = depth
    @places_from_masks()
  }

  for edit scarce in @scarce { scarce = vector.all(0) }
  @pending_count = 0
}

fn Solver.places_from_masks(edit self) {
  @places.fill(0)
  lane_count = @rules.layout.blocks * width
  for region, cells in @rules.full_regions {
    for position, cell in cells[..@top_digit] {
      digits.for_each(@masks[cell], digit => {
        @places[(digit - 1) * lane_count + region] |= u16(1) << position
      })
    }
  }
}

// Each method below returns false if it finds that there's no solution.

// Makes the guess, and applies the rules, cheapest first, until none of them narrows a mask.
simd fn Solver.settle(edit self, guess: Guess, edit history: History) -> Bool {
  simd512.enable()
  by_blocks(@rules, blocks => {
    @narrow(blocks, guess.cell, guess.choice)
    loop {
      if not @clear_pending(blocks, edit history) { return false }
      if not @place_lone_digits(blocks, edit history) { return false }
      if @pending_count > 0 { continue }
      if @rules.rises.is_empty() and @live_wave_count == 0 { return true }
      if not (@narrow_rises_and_sums(edit history) else return false) { return true }
    }
  })
}

// The cell has to keep some digit.
inline fn Solver.narrow(edit self, blocks: Size, cell: Cell, allowed: DigitSet) {
  var removed = @masks[cell] & ~allowed
  if removed == 0 { return }
  after = @masks[cell] & allowed
  @masks[cell] = after
  @pending[@pending_count] = u16(cell)
  @pending_count += Int(not has_several(after))

  spots = @rules.layout.spots.chunk(cell, blocks)
  edit all_scarce = @scarce[..blocks]
  while removed != 0 {
    edit row = @places.chunk(removed.trailing_zeros(), blocks * width)
    digit = removed & (0 -% removed)
    removed &= removed - 1
    for block in 0..blocks {
      (own, scarce) = (spots[block].own, all_scarce[block])
      places = without(load(row, block * width), own)
      store(edit row, block * width, places)
      all_scarce[block] = vector.of(k => {
        if (own[k] != 0) & (not has_several(places[k])) { scarce[k] | digit } else { scarce[k] }
      })
    }
  }
}

// Rules each decided cell's digit out of its peers.
inline fn Solver.clear_pending(edit self, blocks: Size, edit history: History) -> Bool {
  (sights, all_spots) = (@rules.sights[..], @rules.layout.spots[..])
  edit all_places = @places[..]
  edit all_scarce = @scarce[..blocks]
  var count = @pending_count
  while count > 0 {
    count -= 1
    cell = @pending[count]
    digit = @masks[cell]
    edit row = all_places.chunk(digit.trailing_zeros(), blocks * width)
    var at: Int = cell
    loop {
      sight = sights[at]
      var holders = sight.others | (sight.in_full & four_lanes(row, sight.lanes))
      while holders != 0 {
        peer = sight.peers[holders.trailing_zeros()]
        holders &= holders - 1
        before = @masks[peer]
        if before == digit { return history.blame([Int(cell), Int(peer)]) }
        @masks[peer] = before & ~digit
        @pending[count] = peer
        count += Int((before ^ digit).count_ones() == 1)
      }

      at = sight.next
      if at == 0 { break }
    }

    spots = all_spots.chunk(cell, blocks)
    for block in 0..blocks {
      (own, was) = (spots[block].own, all_scarce[block])
      before = load(row, block * width)
      after = without(before, spots[block].peers)
      store(edit row, block * width, after)
      now = vector.of(k => {
        if (after[k] != before[k]) & (not has_several(after[k])) { was[k] | digit } else { was[k] }
      })

      all_scarce[block] = vector.of(k => if own[k] != 0 { now[k] & ~digit } else { now[k] })
    }
  }

  @pending_count = 0
  true
}

inline fn four_lanes(row: [u16], lanes: [u32; 4]) -> u64 {
  (u64(row[lanes[0]]) | (u64(row[lanes[1]]) << 16))
    | ((u64(row[lanes[2]]) << 32) | (u64(row[lanes[3]]) << 48))
}

// In a region that holds every digit, a digit that has only one place goes there.
inline fn Solver.place_lone_digits(edit self, blocks: Size, edit history: History) -> Bool {
  for block in 0..blocks {
    var later = u32.max_value()
    loop {
      scarce = @scarce[block]
      due = later & vector.lanes_where(k => scarce[k] != 0)
      if due == 0 { break }
      lane = due.trailing_zeros()
      later &= ~(due ^ (due - 1))
      if not @place_in_region(blocks, block, lane) {
        for cell in @rules.full_regions[block * width + lane][..@top_digit] {
          _ = history.blame([Int(cell)])
        }

        return false
      }
    }
  }

  true
}

inline fn Solver.place_in_region(edit self, blocks: Size, block: Size, lane: Lane) -> Bool {
  region = block * width + lane
  lone = @scarce[block][lane]
  var positions: u16 = 0, rest = lone
  while rest != 0 {
    place = @places[rest.trailing_zeros() * blocks * width + region]
    if (place == 0) | (positions & place != 0) { return false }
    positions |= place
    rest &= rest - 1
  }

  while positions != 0 {
    cell = @rules.full_regions[region][positions.trailing_zeros()]
    positions &= positions - 1
    digit = @masks[cell] & lone
    spots = @rules.layout.spots.chunk(cell, blocks)
    for each in 0..blocks {
      (own, scarce) = (spots[each].own, @scarce[each])
      @scarce[each] = vector.of(k => if own[k] != 0 { scarce[k] & ~digit } else { scarce[k] })
    }

    @narrow(blocks, cell, digit)
  }

  true
}
