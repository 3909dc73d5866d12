// The sweeps for rises and sums. A sum's total is what its cells' right digits add up to.
part of sweeps

// Rises, and the rest of a sum, on every board.
pub simd fn Boards.sweep_remainders(edit self) -> LaneSet {
  simd512.enable()
  var changes = vector.all(0)
  for rise in @plan.rises {
    high = @mask(rise.high)
    too_high = vector.of(k => ~(u16.max_value() >> 1 >> Int(high_gap(high[k]) & 15)))
    changes = union(changes, vector.common(@cells[rise.low].wrong, too_high))
    @rub_out(rise.low, too_high)

    low = @mask(rise.low)
    too_low = vector.of(k => low[k] ^ (low[k] -% 1))
    changes = union(changes, vector.common(@cells[rise.high].wrong, too_low))
    @rub_out(rise.high, too_low)
  }

  for sum in @plan.sums {
    var open_count = vector.all(0)
    for cell in sum.cells {
      wrong = @cells[cell].wrong
      open_count = vector.of(k => open_count[k] + min(wrong[k], 1))
    }

    last = vector.of(k => if open_count[k] == 1 { u16.max_value() } else { 0 })
    changes = union(changes, last)
    for cell in sum.cells { @rub_out(cell, last) }
  }

  vector.lanes_where(k => changes[k] != 0)
}

// The ranges of sums, and the combinations of those in which no digit can repeat.
pub simd fn Boards.sweep_ranges(edit self, lanes: LaneSet) -> LaneSet {
  simd512.enable()
  @only_on(lanes, (edit boards) => {
    var held = [vector.all(0); max_digit]
    for at, sum in boards.plan.sums {
      if not sum.can_repeat {
        boards.keep_combinations(at, sum.cells, edit held[..sum.cells.size])
      }

      boards.keep_in_range(sum.cells)
    }
  })
}

inline fn Boards.keep_combinations(edit self, sum: Size, cells: [u16], edit held: [Vector]) {
  var present = vector.all(0), usable = vector.all(0)
  for at, cell in cells {
    held[at] = @mask(cell)
    present = union(present, held[at])
  }

  for sets in @combinations[sum] {
    usable = union(usable, vector.fitting_sets(sets, present, held))
  }

  for cell in cells {
    @cells[cell].wrong = vector.common(@cells[cell].wrong, usable)
  }
}

// A cell can be only as far above its lowest digit as the total is above the sum of the lowest
// digits, and likewise below its highest.
inline fn Boards.keep_in_range(edit self, cells: [u16]) {
  var room_up = vector.all(0), room_down = vector.all(0)
  for cell in cells {
    (mask, right) = (@mask(cell), @cells[cell].right)
    room_up = vector.of(k => room_up[k] + (low_gap(right[k]) - low_gap(mask[k])))
    room_down = vector.of(k => room_down[k] + (high_gap(right[k]) - high_gap(mask[k])))
  }

  for cell in cells {
    (mask, wrong) = (@mask(cell), @cells[cell].wrong)
    @cells[cell].wrong =
      vector.of(k => wrong[k] & digits.within_room(mask[k], room_up[k], room_down[k]))
  }
}

// Region totals, and the arrangements of the sums in which no digit can repeat.
pub simd fn Boards.sweep_arrangements(edit self, lanes: LaneSet) -> LaneSet {
  simd512.enable()
  @only_on(lanes, (edit boards) => {
    var open = [vector.all(0); max_digit]
    for sum in boards.plan.sums {
      if sum.can_repeat { continue }
      for at, cell in sum.cells { open[at] = boards.cells[cell].wrong }
      boards.arrange(sum.cells, open, lanes)
    }

    for region in boards.plan.divided_regions {
      boards.find_leftover(region, edit open)
      boards.arrange(region.cells, open, lanes)
    }
  })
}

// Leaves `open` other than 0 for each undecided cell that isn't in a sum whose rest is in the
// region.
inline fn Boards.find_leftover(self, region: Divided, edit open: [Vector]) {
  for at, cell in region.cells { open[at] = @cells[cell].wrong }
  for part in region.parts {
    var beyond = vector.all(0), positions = part.positions
    for cell in part.beyond { beyond = union(beyond, @cells[cell].wrong) }
    while positions != 0 {
      edit wrong = open[positions.trailing_zeros()]
      wrong = vector.of(k => if beyond[k] == 0 { 0 } else { wrong[k] })
      positions &= positions - 1
    }
  }
}

// Where up to three of these cells are open, keeps the marks that are in some way of making their
// total. The cells all see each other.
inline fn Boards.arrange(edit self, cells: [u16], open: [Vector], lanes: LaneSet) {
  // Each open cell's mask goes in `a`, and pushes the earlier ones along.
  var a = vector.all(0), b = vector.all(0), c = vector.all(0)
  var count = vector.all(0), total = vector.all(0)
  for at, cell in cells {
    (is_open, mask, right) = (open[at], @mask(cell), @cells[cell].right)
    c = vector.choose(is_open, b, c)
    b = vector.choose(is_open, a, b)
    a = vector.choose(is_open, mask, a)
    count = vector.of(k => count[k] + min(is_open[k], 1))
    total = vector.of(k => total[k] + (if is_open[k] != 0 { low_gap(right[k]) + 1 } else { 0 }))
  }

  if lanes & vector.lanes_where(k => (count[k] >= 1) & (count[k] <= 3)) == 0 { return }
  var (keep_a, keep_b) = partners(a, b, total)
  keep_a = vector.of(k => {
    alone = u16(1) <<% Int((total[k] -% 1) & 15)
    if count[k] == 1 { alone } else if count[k] == 2 { keep_a[k] } else { 0 }
  })

  keep_b = vector.of(k => if count[k] == 2 { keep_b[k] } else { 0 })
  var keep_c = vector.all(0)
  chosen = vector.spread(lanes)
  third = vector.of(k => if count[k] == 3 { c[k] & chosen[k] } else { 0 })
  var choices = vector.combined(third)
  while choices != 0 {
    digit = choices & (0 -% choices)
    value = low_gap(choices) + 1
    choices &= choices - 1
    (fit_a, fit_b) = partners(
      vector.of(k => if third[k] & digit != 0 { a[k] & ~digit } else { 0 }),
      vector.of(k => b[k] & ~digit),
      vector.of(k => total[k].saturating_sub(value)),
    )

    keep_a = union(keep_a, fit_a)
    keep_b = union(keep_b, fit_b)
    keep_c = vector.of(k => if fit_a[k] != 0 { keep_c[k] | digit } else { keep_c[k] })
  }

  for at, cell in reverse cells {
    is_counted = open[at]
    @rub_out(cell, vector.of(k => if (is_counted[k] != 0) & (count[k] <= 3) {
      ~keep_a[k]
    } else {
      0
    }))

    keep_a = vector.choose(is_counted, keep_b, keep_a)
    keep_b = vector.choose(is_counted, keep_c, keep_b)
  }
}

// Returns the digits of each mask that make the total with a different digit of the other.
// Reversing a mask turns each digit d into 17 - d, and a shift then turns that into the total less
// d.
// A shift wraps only for a total that no two digits make, and that lane's result is dropped.
inline fn partners(a: Vector, b: Vector, total: Vector) -> (Vector, Vector) {
  up = vector.of(k => total[k].saturating_sub(17) & 15)
  down = vector.of(k => u16(17).saturating_sub(total[k]) & 15)
  fit = vector.of(k => {
    half = (~total[k] & 1) <<% Int(((total[k] >> 1) -% 1) & 15)
    wanted = (b[k].reverse_bits() >> Int(down[k] & 15)) <<% Int(up[k] & 15)
    if (total[k] >= 2) & (total[k] <= 32) { a[k] & wanted & ~half } else { 0 }
  })

  (fit, vector.of(k => (fit[k].reverse_bits() >> Int(down[k] & 15)) <<% Int(up[k] & 15)))
}
