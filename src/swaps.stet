// A quick way to find a second solution: swap two digits in some cells that have no clue.
import ./design { Cell }
import ./digits { Digit, DigitSet, lowest, max_digit, only }
import ./sweep_plan { Plan }

const nowhere = u16.max_value()

// A filled grid, some of whose cells have clues.
pub type Grid {
  plan: read Plan,
  solution: List<u8>,
  is_clue: List<Bool>,
  clue_digits: List<DigitSet>,      // for each region
  holders: List<[u16; max_digit]>,  // for each region, the cell that has each digit

  // The cells of the swap that's being tried. They have `stamp` in `stamps`.
  swapped: List<u16>,
  stamps: List<Int>,
  stamp: Int = 0,
}

pub fn Grid.new(plan: Plan) -> Grid {
  Grid {
    plan,
    solution: List.filled(plan.cell_count, 0),
    is_clue: List.filled(plan.cell_count, true),
    clue_digits: List.filled(plan.regions.size, 0),
    holders: List.filled(plan.regions.size, [nowhere; max_digit]),
    swapped: [],
    stamps: List.filled(plan.cell_count, 0),
  }
}

// Starts again, with a clue in every cell.
pub fn Grid.load(edit self, solution: [Digit]) {
  for cell, digit in solution { @solution[cell] = u8(digit) }
  @is_clue.fill(true)
  for at, region in @plan.regions {
    edit holders = @holders[at]
    holders = [nowhere; max_digit]
    var held: DigitSet = 0
    for cell in region {
      holders[solution[cell] - 1] = u16(cell)
      held |= only(solution[cell])
    }

    @clue_digits[at] = held
  }
}

// Returns the other digits that the remaining clues allow in the cell.
pub inline fn Grid.remove_clue(edit self, cell: Cell) -> DigitSet {
  @is_clue[cell] = false
  digit = only(@solution[cell])
  var seen = digit
  for region in @plan.geometry.regions_of[cell] {
    seen |= @clue_digits[region]
    @clue_digits[region] &= ~digit
  }

  @plan.all_digits & ~seen
}

pub inline fn Grid.restore_clue(edit self, cell: Cell) {
  @is_clue[cell] = true
  for region in @plan.geometry.regions_of[cell] { @clue_digits[region] |= only(@solution[cell]) }
}

// Returns true only if some solution has one of these other digits in the empty cell.
pub fn Grid.can_swap_any(edit self, cell: Cell, others: DigitSet) -> Bool {
  var rest = others
  while rest != 0 {
    if @can_swap(cell, lowest(rest)) { return true }
    rest &= rest - 1
  }

  false
}

// Each cell that changes makes the cells that have its new digit in its regions change too. This
// gives up at a clue, and at a cell of a rise or a sum.
inline fn Grid.can_swap(edit self, start: Cell, other: Digit) -> Bool {
  both = Int(@solution[start]) + other
  @stamp += 1
  @stamps[start] = @stamp
  @swapped.clear()
  @swapped.push(u16(start))
  var done = 0
  while done < @swapped.size {
    cell = @swapped[done]
    done += 1
    if @plan.is_in_rise_or_sum[cell] { return false }
    new_digit = both - @solution[cell]
    for region in @plan.geometry.regions_of[cell] {
      holder = @holders[region][new_digit - 1]
      if holder == nowhere or @stamps[holder] == @stamp { continue }
      if @is_clue[holder] { return false }
      @stamps[holder] = @stamp
      @swapped.push(holder)
    }
  }

  true
}
