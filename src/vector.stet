// Thirty-two masks side by side, which a processor can work on all at once.
import masks { Lane32 }

pub const width = 32

pub type Lane = Lane32
pub type Vector = [u16; width]

// A bit for each lane.
pub type LaneSet = u32

pub inline fn all(value: u16) -> Vector { [value; width] }

pub inline fn of(value_in: fn(Lane) -> u16) -> Vector {
  var values = all(0)
  for k in 0..width { values[k] = value_in(k) }
  values
}

pub inline fn lanes_where(holds: fn(Lane) -> Bool) -> LaneSet { masks.bitmask_x32(holds) }

pub inline fn union(a: Vector, b: Vector) -> Vector { of(k => a[k] | b[k]) }

pub inline fn without(a: Vector, b: Vector) -> Vector { of(k => a[k] & ~b[k]) }
