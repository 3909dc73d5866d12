// The sets of different digits, by their size and then by their total.
import ./design { Design }
import ./digits {
  Digit, DigitSet, adding_a_digit, at_most, digit_total, has, only, past_last_digit,
}

pub type Combinations = List<List<List<DigitSet>>>

pub spec fn is_listed(all: Combinations, size: Int, total: Int, set: DigitSet) -> Bool {
  0 <= size < all.size and 0 <= total < all[size].size and all[size][total].has(set)
}

pub spec fn is_combination(set: DigitSet, size: Int, total: Int, top: Digit) -> Bool {
  set.count_ones() == size and digit_total(set) == total and set.bit_width() <= top
}

pub spec fn lists_combinations(all: Combinations, top: Digit) -> Bool {
  every size in 0..all.size {
    every total: Int {
      every set: DigitSet {
        is_listed(all, size, total, set) == is_combination(set, size, total, top)
      }
    }
  }
}

pub fn all_combinations(design: Design) -> Combinations {
  claim lists_combinations(result, design.top_digit)
  claim every sum in design.sums { min(sum.cells.size, design.top_digit) < result.size }
  claim every cells in design.open_sums { min(cells.size, design.top_digit) < result.size }

  top = design.top_digit
  largest = design.sum_cells().map(cells => cells.size).max() else 0
  var all: Combinations =
    List.filled_by(min(largest, top) + 1, size => List.filled(size * top + 1, List<DigitSet>()))
  add_combinations(edit all, 0, 0, top)
  prove every set: DigitSet { grows_from(set, 0, past_last_digit) }
  all
}

// Adds the set, and each that's made from it by adding higher digits.
fn add_combinations(edit all: Combinations, set: DigitSet, total: Size, top: Digit) {
  proved require total == digit_total(set), set.bit_width() <= top
  claim adds(all, old all, set, past_last_digit, top)

  all[set.count_ones()][total].push(set)
  prove every other: DigitSet {
    if other.count_ones() <= set.count_ones() {
      grows_from(other, set, past_last_digit) == (other == set)
    }
  } by {
    growth_ends(other, set, past_last_digit)
  }

  if set.count_ones() + 1 == all.size { return }
  prove every other: DigitSet {
    if other.bit_width() <= top {
      grows_from(other, set, past_last_digit) == grows_from(other, set, top + 1)
    }
  }

  for digit in set.bit_width() + 1..top + 1 {
    invariant adds(all, old all, set, digit, top)

    proof adding_a_digit(set, digit)
    prove not has(set, digit) and (set | only(digit)).bit_width() == digit by bits
    prove every other: DigitSet {
      grows_from(other, set, digit + 1)
        == (grows_from(other, set, digit) or grows_from(other, set | only(digit), past_last_digit))
    } by {
      growth_goes_on(other, set, digit)
    }

    add_combinations(edit all, set | only(digit), total + digit, top)
  }
}

// The table has gained just the sets that grow from the start.
spec fn adds(
  all: Combinations,
  before: Combinations,
  start: DigitSet,
  limit: Int,
  top: Digit,
) -> Bool {
  all.size == before.size and every size in 0..all.size {
    every total: Int {
      every set: DigitSet {
        is_new = grows_from(set, start, limit) and is_combination(set, size, total, top)
        is_listed(all, size, total, set) == (is_listed(before, size, total, set) or is_new)
      }
    }
  }
}

// The set is the start, or the start and higher digits of which the first is below the limit.
spec fn grows_from(set: DigitSet, start: DigitSet, limit: Int) -> Bool {
  opaque
  set & at_most(start.bit_width()) == start
    and (set == start or (set & ~start).trailing_zeros() + 1 < limit)
}

proof fn growth_begins(set: DigitSet, start: DigitSet) {
  about grows_from(set, start, start.bit_width() + 1)
  claim grows_from(set, start, start.bit_width() + 1) == (set == start)
}

proof fn growth_goes_on(set: DigitSet, start: DigitSet, digit: Digit) {
  require start.bit_width() < digit
  claim grows_from(set, start, digit + 1)
    == (grows_from(set, start, digit) or grows_from(set, start | only(digit), past_last_digit))
}

proof fn growth_ends(set: DigitSet, start: DigitSet, limit: Int) {
  claim if set.bit_width() < limit {
    grows_from(set, start, limit) == grows_from(set, start, past_last_digit)
  }

  claim if set.count_ones() <= start.count_ones() {
    grows_from(set, start, past_last_digit) == (set == start)
  }

  claim grows_from(set, 0, past_last_digit)
}
