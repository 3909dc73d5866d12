// A set of digits in one small bitmask. Digit d is bit d - 1.
part digit_lemmas

pub const max_digit = 16
pub const past_last_digit = max_digit + 1

pub type Digit = Int where 1 <= it <= max_digit
pub type DigitSet = u16

pub inline fn has(set: DigitSet, digit: Digit) -> Bool {
  claim result == is_set(set, digit - 1)

  (set >> (digit - 1)) & 1 == 1
}

// The same for a mask of positions, which count from 0.
pub spec fn is_set(mask: u16, at: Int) -> Bool {
  opaque
  0 <= at < 16 and (mask >> at) & 1 == 1
}

pub inline fn only(digit: Digit) -> DigitSet {
  claim every other in 1..=max_digit { has(result, other) == (other == digit) } by bits
  claim every at: Int { is_set(result, at) == (at == digit - 1) }

  u16(1) << (digit - 1)
}

// The digits from 1 to the limit, which may lie outside the range of digits.
pub inline fn at_most(limit: Int) -> DigitSet {
  claim every digit in 1..=max_digit { has(result, digit) == (digit <= limit) } by bits
  claim every at in 0..16 { is_set(result, at) == (at < limit) }

  u16((u32(1) << limit.clamp(0, max_digit)) - 1)
}

pub inline fn between(low: Int, high: Int) -> DigitSet {
  claim every digit in 1..=max_digit { has(result, digit) == (low <= digit <= high) }
  claim every at in 0..16 { is_set(result, at) == (low <= at + 1 <= high) }

  at_most(high) & ~at_most(low - 1)
}

pub inline fn has_several(set: DigitSet) -> Bool {
  claim result == (set.count_ones() > 1) by bits

  set & (set -% 1) != 0
}

pub inline fn lowest(set: DigitSet) -> Digit {
  require set != 0
  claim has(set, result) and set & at_most(result - 1) == 0 by bits
  claim is_set(set, result - 1) and every at in 0..result - 1 { not is_set(set, at) }

  set.trailing_zeros() + 1
}

pub inline fn highest(set: DigitSet) -> Digit {
  require set != 0
  claim has(set, result) and set & ~at_most(result) == 0 by bits
  claim is_set(set, result - 1) and every at in result..16 { not is_set(set, at) }

  set.bit_width()
}

pub inline fn without_lowest(set: u16) -> u16 {
  require set != 0
  claim every at in 0..16 {
    is_set(result, at) == (is_set(set, at) and at != set.trailing_zeros())
  }

  set & (set - 1)
}

// How far a set's lowest digit is above 1, and its highest below 16. Both are 16 for an empty set.
pub inline fn low_gap(set: DigitSet) -> u16 { u16(set.trailing_zeros()) }

pub inline fn high_gap(set: DigitSet) -> u16 { low_gap(set.reverse_bits()) }

// Keeps the digits that are at most `up` above the set's lowest, and at most `down` below its
// highest.
pub inline fn within_room(set: DigitSet, up: u16, down: u16) -> DigitSet {
  too_high = u16(0xfffe) <<% Int(min(low_gap(set).saturating_add(up), 15))
  too_low = u16(0x7fff) >> Int(min(high_gap(set).saturating_add(down), 15))
  set & ~(too_high | too_low)
}

pub inline fn for_each(set: DigitSet, handle: fn(Digit)) {
  var rest = set
  while rest != 0 {
    handle(lowest(rest))
    rest &= rest - 1
  }
}

// Returns the items whose positions have their bit set.
pub fn pick<T: Copy + Equal>(items: [T], positions: u16) -> List<T> {
  claim every item in result {
    any at in 0..items.size { is_set(positions, at) and items[at] == item }
  }

  claim every at, item in items {
    if is_set(positions, at) { result.has(item) }
  }

  var picked = List<T>()
  for at, item in items {
    if has(positions, at + 1) { picked.push(item) }
  }

  picked
}

pub spec fn digit_total(set: DigitSet) -> Int {
  opaque

  claim if set == 0 { result == 0 }

  range_list(0, max_digit).sum(at => if is_set(set, at) { at + 1 } else { 0 })
}
