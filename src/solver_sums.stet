// The fast solver's narrowing by rises and sums.
part of solver

// The working space for a wave of sums, with a lane for each.
data Sums {
  above_ones: Vector,       // how far each total is above a 1 in every cell
  sets: List<Vector> = [],  // The sets of different digits that make it. Spare ones are empty.
  before: List<DigitSet>,   // The masks, with a vector for each position. Spare ones are empty.
  after: List<Vector>,
}

fn Sums.new(wave: SumWave) -> Sums {
  Sums {
    above_ones: vector.all(0),
    before: List.filled(wave.size * width, 0),
    after: List.filled(wave.size, vector.all(0)),
  }
}

// Call this before searching, with the totals of the fixed sums or of all the sums. Those that get
// no total are ignored.
pub fn Solver.set_totals(edit self, totals: [Int]) {
  @live_wave_count = @rules.sum_waves.count(wave => wave.sums.first < totals.size)
  for at, wave in @rules.sum_waves[..@live_wave_count] {
    edit sums = @sums[at]
    sums.sets.clear()
    for lane, total in totals[wave.sums.first..wave.sums.end] {
      size = @rules.sums[wave.sums.first + lane].size
      sums.above_ones[lane] = u16(total - size)
      if wave.can_repeat[lane] != 0 { continue }
      sets = @rules.geometry.combinations(size, total)
      if sums.sets.size < sets.size { sums.sets.grow_to(sets.size, vector.all(0)) }
      for i, set in sets { sums.sets[i][lane] = set }
    }
  }
}

// Goes once through the rises and then the sums. Returns whether a mask changed, or none if there's
// no solution.
simd fn Solver.narrow_rises_and_sums(edit self, edit history: History) -> Bool? {
  simd512.enable()
  var has_changed = false
  is_possible = by_blocks(@rules, blocks => {
    for rise in @rules.rises {
      (low, high) = (@masks[rise.low], @masks[rise.high])
      new_low = low & at_most(highest(high) - 1)
      new_high = high & ~(low ^ (low - 1))
      if (new_low == low) & (new_high == high) { continue }
      if new_low == 0 { return history.blame([rise.low, rise.high]) }
      @narrow(blocks, rise.low, new_low)
      @narrow(blocks, rise.high, new_high)
      has_changed = true
    }

    for at, wave in @rules.sum_waves[..@live_wave_count] {
      (broken, changed) = @sums[at].weigh(wave, @masks)
      if broken != 0 {
        return history.blame(@rules.sums[wave.sums.first + broken.trailing_zeros()])
      }

      has_changed |= changed != 0
      vector.for_each_lane(changed, lane => {
        for position, cell in @rules.sums[wave.sums.first + lane] {
          @narrow(blocks, cell, @sums[at].after[position][lane])
        }
      })
    }

    true
  })

  if is_possible { has_changed } else { none }
}

// Works out the masks that each sum leaves. Returns the sums that can't be made, and those that
// narrow a mask.
inline fn Sums.weigh(edit self, wave: SumWave, masks: [DigitSet; max_cells]) -> (LaneSet, LaneSet) {
  for (cell, slot) in wave.sources { @before[slot] = masks[cell] }

  // A spare position's mask is empty, and adds nothing to either bound.
  var least = vector.all(0), most = vector.all(0), present = vector.all(0)
  for position, edit filled in @after {
    mask = load(@before, position * width)
    least = vector.of(k => least[k] + low_gap(mask[k]) % 16)
    most = vector.of(k => most[k] + u16(15).saturating_sub(high_gap(mask[k])))
    present = union(present, mask)
    filled = vector.choose(mask, mask, vector.all(u16.max_value()))
  }

  var usable =
    vector.of(k => if least[k] == most[k] { u16.max_value() } else { wave.can_repeat[k] })
  for sets in @sets {
    usable = union(usable, vector.fitting_sets(sets, present, @after))
  }

  total = @above_ones
  room_up = vector.of(k => total[k].saturating_sub(least[k]))
  room_down = vector.of(k => most[k].saturating_sub(total[k]))
  var broken = vector.lanes_where(k => (total[k] < least[k]) | (total[k] > most[k]))
  var changes = vector.all(0)
  for position, edit after in @after {
    mask = load(@before, position * width)
    kept = vector.of(k => usable[k] & digits.within_room(mask[k], room_up[k], room_down[k]))
    after = kept
    broken |= vector.lanes_where(k => (kept[k] == 0) & (mask[k] != 0))
    changes = vector.of(k => changes[k] | (kept[k] ^ mask[k]))
  }

  (broken, vector.lanes_where(k => changes[k] != 0))
}
