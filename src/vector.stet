// Thirty-two masks side by side, which a processor can work on all at once.
import masks { Lane32 }
import ./digits { is_set }

pub const width = 32

pub type Lane = Lane32
pub type Vector = [u16; width]

// A bit for each lane.
pub type LaneSet = u32

pub inline fn all(value: u16) -> Vector { [value; width] }

pub inline fn of(value_in: fn(Lane) -> u16) -> Vector {
  var values = all(0)
  for k in 0..width { values[k] = value_in(k) }
  values
}

pub inline fn lanes_where(holds: fn(Lane) -> Bool) -> LaneSet { masks.bitmask_x32(holds) }

pub spec fn has_lane(lanes: LaneSet, lane: Int) -> Bool {
  opaque

  claim if result { lanes != 0 }

  has_bit32(lanes, lane)
}

pub inline fn lanes_among(lanes: LaneSet, holds: fn(Lane) -> Bool) -> LaneSet {
  claim every k in 0..width { has_lane(result, k) == (has_lane(lanes, k) and holds(k)) }

  found = lanes_where(holds)
  lanes & found
}

pub inline fn first_lane(lanes: LaneSet) -> Lane {
  require lanes != 0
  claim has_lane(lanes, result) and every k in 0..32 {
    if k < result { not has_lane(lanes, k) }
  } by bits

  lanes.trailing_zeros()
}

pub inline fn without_first_lane(lanes: LaneSet) -> LaneSet {
  require lanes != 0
  claim every k in 0..32 {
    has_lane(result, k) == (has_lane(lanes, k) and k != first_lane(lanes))
  } by bits

  lanes & (lanes - 1)
}

pub inline fn for_each_lane(lanes: LaneSet, handle: fn(Lane)) {
  var rest = lanes
  while rest != 0 {
    handle(rest.trailing_zeros())
    rest &= rest - 1
  }
}

pub inline fn union(a: Vector, b: Vector) -> Vector {
  claim every k in 0..width { result[k] == a[k] | b[k] }

  of(k => a[k] | b[k])
}

pub inline fn without(a: Vector, b: Vector) -> Vector {
  claim every k in 0..width { result[k] == a[k] & ~b[k] }

  of(k => a[k] & ~b[k])
}

pub inline fn common(a: Vector, b: Vector) -> Vector {
  claim every k in 0..width { result[k] == a[k] & b[k] }

  of(k => a[k] & b[k])
}

pub inline fn choose(test: Vector, if_any: Vector, if_zero: Vector) -> Vector {
  of(k => if test[k] != 0 { if_any[k] } else { if_zero[k] })
}

// Returns all ones in these lanes, and 0 in the others.
pub inline fn spread(lanes: LaneSet) -> Vector {
  (low, high) = (u16.wrap(lanes), u16(lanes >> 16))
  of(k => if (low & low_bits[k]) | (high & high_bits[k]) != 0 { u16.max_value() } else { 0 })
}

const low_bits = of(k => u16.wrap(1 << k))
const high_bits = of(k => u16((1 << k) >> 16))

pub inline fn combined(values: Vector) -> u16 {
  claim every k in 0..width {
    every at in 0..16 {
      if is_set(values[k], at) { is_set(result, at) }
    }
  }

  var bits: u16 = 0
  for k in 0..width { bits |= values[k] }

  bits
}

pub inline fn load(items: [u16], first: Size) -> Vector {
  part = items[first..first + width]
  of(k => part[k])
}

pub inline fn store(edit items: [u16], first: Size, values: Vector) {
  edit part = items[first..first + width]
  for k in 0..width { part[k] = values[k] }
}

// The lists have to be a whole number of vectors.
pub inline fn copy_all(from: [u16], edit to: [u16]) {
  require from.size == to.size

  for first in 0..from.size - (width - 1) by width { store(edit to, first, load(from, first)) }
}

// Keeps each set that has only digits that are present, and that has a digit of every mask.
pub inline fn fitting_sets(sets: Vector, present: Vector, masks: [Vector]) -> Vector {
  var fitting = of(k => if sets[k] & ~present[k] == 0 { sets[k] } else { 0 })
  for mask in masks {
    fitting = of(k => if fitting[k] & mask[k] != 0 { fitting[k] } else { 0 })
  }

  fitting
}
