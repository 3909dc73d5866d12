import ./plain { combinations }

// Returns the set's digits in rising order. Other modules' tests use this too.
pub fn list(set: DigitSet) -> List<Digit> {
  var members = List<Digit>()
  for_each(set, digit => members.push(digit))
  members
}

expect list(between(3, 5)) == [3, 4, 5]
expect list(between(-4, 1)) == [1] and list(between(16, 99)) == [16] and between(5, 4) == 0
expect combinations(at_most(9), 3, 8).map(set => list(set)) == [[1, 2, 5], [1, 3, 4]]
expect combinations(at_most(16), 16, 136) == [0xffff]

test "a list has each of the set's digits, in order" (set: DigitSet) {
  var expected = List<Digit>()
  for digit in 1..=16 {
    if has(set, digit) { expected.push(digit) }
  }

  expect list(set) == expected
}

type SmallCount = Int where 0 <= it <= 5
type SmallTotal = Int where -1 <= it <= 30

test "the combinations are just the subsets that add up" (
  pool: u8,
  count: SmallCount,
  total: SmallTotal,
) {
  expected = List
    .filled_by(256, bits => u16(bits))
    .filter(set => set & ~u16(pool) == 0 and list(set).size == count and list(set).sum() == total)
  expect combinations(pool, count, total).sorted() == expected
}

test "a set keeps the digits within its room" (set: DigitSet, up: u8, down: u8) {
  (above, below) = (u16(up % 20), u16(down % 20))
  expected = list(set).filter(digit => highest(set) - below <= digit <= lowest(set) + above)
  expect list(within_room(set, above, below)) == expected
}
