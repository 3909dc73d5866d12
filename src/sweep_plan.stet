// What the sweeps look at in a design, worked out once.
import ./design { Cell, Design, Rise }
import ./digits { Digit, DigitSet, at_most, max_digit }
import ./geometry { Geometry, SmallCell, packed }

pub type Cells = List<u16>
pub type RegionSet = u64

// A full region, cut in two. If a digit has no place `outside`, the witnesses can't hold it, since
// they see all of the other part. Each number in `outside` has the bits of four positions.
pub data Lock { outside: [Nibble; 4], witnesses: Cells }

pub type Nibble = u8 where it < 16

// Two or three cells that share a region, but no full one, and the cells that see them all.
pub data Huddle { positions: u16, witnesses: Cells }

pub data Huddles { region: Cells, all: List<Huddle> }

pub data SumPlan { cells: Cells, can_repeat: Bool }

// The part of a sum that's in a full region, as a bit for each position, and the sum's other cells.
pub data Part { positions: u16, beyond: Cells }

pub data Divided { cells: Cells, parts: List<Part> }

pub data Plan {
  geometry: read Geometry,
  cell_count: Size,
  top_digit: Digit,
  all_digits: DigitSet,
  full_regions: List<[SmallCell; max_digit]>,
  other_regions: List<Cells>,  // Those that lie within a full one are left out.
  locks: List<List<Lock>>,     // for each full region
  pairs: List<Huddles>,
  triples: List<Huddles>,
  rises: List<Rise>,
  sums: List<SumPlan>,
  divided_regions: List<Divided>,
  is_in_rise_or_sum: List<Bool>,

  // The full regions and then the others, or none of them if they don't fit in a `RegionSet`.
  word_regions: List<Cells>,
  region_sets: List<RegionSet>,  // of each cell, and then an empty one
}

pub fn Plan.new(design: Design, geometry: Geometry) -> Plan {
  claim identical(result.geometry, geometry)

  full = geometry.full_regions.map(at => copy design.regions[at].cells)
  others = design.regions.filter_map(region => if geometry.share_full_region(region.cells) {
    none
  } else {
    some(region.cells)
  })

  sums = design.sum_cells()
  var is_in_rise_or_sum = List.filled(design.cell_count(), false)
  for cell in sums.flatten() { is_in_rise_or_sum[cell] = true }
  for rise in design.rises {
    (is_in_rise_or_sum[rise.low], is_in_rise_or_sum[rise.high]) = (true, true)
  }

  word_regions: List<List<Cell>> = if full.size + others.size <= 64 { full + others } else { [] }
  var region_sets = List.filled(design.cell_count() + 1, u64(0))
  for at, cells in word_regions {
    for cell in cells { region_sets[cell] |= u64(1) << at }
  }

  Plan {
    geometry,
    cell_count: design.cell_count(),
    top_digit: design.top_digit,
    all_digits: at_most(design.top_digit),
    word_regions: word_regions.map(cells => compact(cells)),
    region_sets,
    is_in_rise_or_sum,
    full_regions: full.map(cells => packed(cells)),
    other_regions: others.map(cells => compact(cells)),
    locks: full.map(cells => locks(geometry, cells)),
    pairs: others.map(cells => huddles(geometry, cells, 2)),
    triples: others.map(cells => huddles(geometry, cells, 3)),
    rises: design.rises,
    sums: sums.map(cells => SumPlan {
      cells: compact(cells),
      can_repeat: not geometry.all_see_each_other(cells),
    }),
    divided_regions: full.filter_map(cells => divide(cells, sums)),
  }
}

fn compact(cells: [Cell]) -> Cells { cells.map(cell => u16(cell)) }

// A cell that sees just one of the region is left out, as a hidden single covers it.
fn locks(geometry: Geometry, region: [Cell]) -> List<Lock> {
  var seen = List.filled(geometry.peers.size, u16(0)), witnesses = Map<u16, Cells>()
  for position, cell in region {
    for peer in geometry.peers[cell] { seen[peer] |= u16(1) << position }
  }

  for cell in region { seen[cell] = 0 }
  for cell, positions in seen {
    if digits.has_several(positions) { witnesses.get_or_insert(positions, []).push(u16(cell)) }
  }

  witnesses.map((positions, cells) => {
    var outside: [Nibble; 4] = [0; 4]
    for at, edit nibble in outside {
      nibble = u8(((at_most(region.size) & ~positions) >> (4 * at)) % 16)
    }

    Lock { outside, witnesses: cells }
  })
}

fn huddles(geometry: Geometry, region: [Cell], size: Int) -> Huddles {
  var found = List<Huddle>()
  for positions in 0..1 << region.size {
    if positions.count_ones() != size { continue }
    cells = digits.pick(region, u16(positions))
    if geometry.share_full_region(cells) { continue }
    witnesses =
      geometry.peers[cells[0]].filter(peer => cells[1..].all(cell => geometry.sees(cell, peer)))
    if not witnesses.is_empty() {
      found.push(Huddle { positions: u16(positions), witnesses: compact(witnesses) })
    }
  }

  Huddles { region: compact(region), all: found }
}

fn divide(region: [Cell], sums: [List<Cell>]) -> Divided? {
  var parts = List<Part>()
  for sum in sums {
    var positions: u16 = 0
    for position, cell in region { positions |= u16(sum.has(cell)) << position }
    if positions != 0 {
      parts.push(Part { positions, beyond: compact(sum.filter(cell => not region.has(cell))) })
    }
  }

  if parts.is_empty() { none } else { Divided { cells: compact(region), parts } }
}
