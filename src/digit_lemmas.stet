// What the proofs need to know about a mask's bits.
part of digits

pub proof fn bit_of_union(a: u16, b: u16, at: Int) {
  about is_set(a | b, at)
  claim is_set(a | b, at) == (is_set(a, at) or is_set(b, at))
}

pub proof fn bit_of_common(a: u16, b: u16, at: Int) {
  about is_set(a & b, at)
  claim is_set(a & b, at) == (is_set(a, at) and is_set(b, at))
}

pub proof fn bit_of_opposite(a: u16, at: Int) {
  about is_set(~a, at)
  claim is_set(~a, at) == (0 <= at < 16 and not is_set(a, at))
}

pub proof fn bit_is_in_range(mask: u16, at: Int) {
  about is_set(mask, at)
  claim if is_set(mask, at) { mask != 0 and 0 <= at < 16 }
}

pub proof fn bit_of_one(place: Int, at: Int) {
  require 0 <= place < 16

  about is_set(u16(1) << place, at)
  claim is_set(u16(1) << place, at) == (at == place)
}

pub proof fn is_within(part: u16, whole: u16) {
  claim (part & ~whole == 0) == every at in 0..16 {
    if is_set(part, at) { is_set(whole, at) }
  } by bits
}

pub proof fn lowest_bit(mask: u16) {
  claim mask == 0 or is_set(mask, mask.trailing_zeros())
  claim every at in 0..mask.trailing_zeros() { not is_set(mask, at) }
}

pub proof fn adding_a_digit(set: DigitSet, digit: Digit) {
  claim if not has(set, digit) { (set | only(digit)).count_ones() == set.count_ones() + 1 } by bits
  claim if not has(set, digit) { digit_total(set | only(digit)) == digit_total(set) + digit }

  sum_differs_at(
    range_list(0, max_digit),
    digit - 1,
    at => if is_set(set, at) { at + 1 } else { 0 },
    at => if is_set(set | only(digit), at) { at + 1 } else { 0 },
  )
}

pub proof fn total_of_all(set: DigitSet, top: Digit) {
  require set.count_ones() == top, set.bit_width() <= top
  claim digit_total(set) == top * (top + 1) / 2

  prove set == at_most(top) by bits
}

pub proof fn two_bits(mask: u16) {
  require mask.count_ones() == 2
  claim mask.trailing_zeros() < mask.bit_width() - 1 by bits
  claim every at in 0..16 {
    is_set(mask, at) == (at == mask.trailing_zeros() or at == mask.bit_width() - 1)
  } by bits
}
