// Two quick ways to settle a trial: the other clues leave the cell one digit, or two digits can be
// swapped to give a second solution. They hold sets of regions in one word, so a design that has
// more regions than that goes without them.
import masks
import ./design { Cell }
import ./digits { Digit, DigitSet, max_digit }
import ./sweep_plan { Plan, RegionSet }

pub type Finding = one_digit | second_solution | unknown

// A filled grid, some of whose cells have clues.
pub type Grid {
  plan: read Plan,
  bits: List<u8>,  // each cell's digit, less 1

  // For each digit, the regions that have it as a clue, and those that have it in a rise or a sum.
  clued: [RegionSet; max_digit] = [0; max_digit],
  pinned: [RegionSet; max_digit] = [0; max_digit],

  // For each region, the cell that has each digit. If none has, it's the one after the last.
  holders: List<[u16; max_digit]>,
}

pub fn Grid.new(plan: Plan) -> Grid {
  Grid {
    plan,
    bits: List.filled(plan.cell_count, 0),
    holders: List.filled(plan.word_regions.size, [0; max_digit]),
  }
}

// Starts again, with a clue in every cell.
pub fn Grid.load(edit self, solution: [Digit]) {
  @clued.fill(0)
  @pinned.fill(0)
  for cell, digit in solution {
    regions = @plan.region_sets[cell]
    @bits[cell] = u8(digit - 1)
    @clued[digit - 1] |= regions
    if @plan.is_in_rise_or_sum[cell] { @pinned[digit - 1] |= regions }
  }

  for at, region in @plan.word_regions {
    edit holders = @holders[at]
    holders = [u16(solution.size); max_digit]
    for cell in region { holders[solution[cell] - 1] = cell }
  }
}

// Removes them in turn. After a second solution, the later ones may still be there.
pub inline fn Grid.remove_clues(edit self, cells: [Cell]) -> Finding {
  var finding = Finding.one_digit
  for cell in cells {
    match @remove_clue(cell) {
      :one_digit => {}
      :second_solution => return :second_solution
      :unknown => finding = :unknown
    }
  }

  finding
}

pub inline fn Grid.remove_clue(edit self, cell: Cell) -> Finding {
  (bit, regions) = (@bits[cell], @plan.region_sets[cell])
  if regions == 0 { return :unknown }
  unseen = masks.bitmask_x16(k => @clued[k] & regions == 0)
  @clued[bit] &= ~regions

  var others: DigitSet = unseen & @plan.all_digits
  if others == 0 { return :one_digit }
  if @plan.is_in_rise_or_sum[cell] { return :unknown }
  while others != 0 {
    if @can_swap(regions, bit, others.trailing_zeros()) { return :second_solution }
    others &= others - 1
  }

  :unknown
}

pub inline fn Grid.restore_clue(edit self, cell: Cell) {
  @clued[@bits[cell]] |= @plan.region_sets[cell]
}

// If the two digits swap in a region, they swap in the other regions of the cells that hold them.
inline fn Grid.can_swap(self, start: RegionSet, a: Int, b: Int) -> Bool {
  fixed = @clued[a] | @clued[b] | @pinned[a] | @pinned[b]
  var swapped = start, done: RegionSet = 0
  while (swapped != done) & (swapped & fixed == 0) {
    due = swapped & ~done
    holders = @holders[due.trailing_zeros()]
    done |= due & (0 -% due)
    swapped |= @plan.region_sets[holders[a]] | @plan.region_sets[holders[b]]
  }

  swapped & fixed == 0
}
