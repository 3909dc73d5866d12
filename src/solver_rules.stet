// A design's rules, laid out for the fast solver's inner loops. They leave out the sums' totals,
// so that one layout serves all of a design's puzzles.
import ./design { Cell, Design, Rise }
import ./digits { Digit, max_digit }
import ./geometry { Geometry, SmallCell, max_cells, packed }
import ./layout { Layout }
import ./vector { Vector, width }

// A cell's peers in up to four of its regions, in the design's order, with 16 bits for each region.
// A peer has a bit only in the first region that it's in. `lanes` has the lanes of the full
// regions, and `in_full` has their peers' bits. The other regions have no lanes, and their bits are
// `others`.
pub data Sight {
  lanes: [u32; 4] = [0; 4],
  in_full: u64 = 0,
  others: u64 = 0,
  next: u32 = 0,  // the position of the cell's next sight, if that isn't 0
  peers: [SmallCell; 64] = [0; 64],
}

// Regions or sums that follow on from each other and share no cell, so they can be done at once.
pub data Wave { first: Size, end: Size }

pub const max_wave_regions = 16

// Each cell's slot is the position of its region in the wave, or `max_wave_regions` if it has none.
// Its rank orders the cells by region, and then by position.
pub data RegionWave { regions: Wave, slots: List<Vector>, ranks: List<u8> }

// Each sum has a lane, in a vector for each position. `sources` says where each cell's mask goes.
pub data SumWave { sums: Wave, size: Size, can_repeat: Vector, sources: List<(SmallCell, u16)> }

pub data Rules {
  geometry: read Geometry,
  cell_count: Size,
  top_digit: Digit,
  full_regions: List<[SmallCell; max_digit]>,
  layout: Layout,       // of the full regions
  sights: List<Sight>,  // Each cell's first is at the cell's own position.
  region_waves: List<RegionWave>,
  rises: List<Rise>,
  sums: List<List<Cell>>,  // The open ones come last, and start a new wave.
  sum_waves: List<SumWave>,
}

pub fn Rules.new(design: Design, geometry: Geometry) -> Rules {
  claim identical(result.geometry, geometry)

  cell_count = design.cell_count()
  regions = design.regions.map(region => copy region.cells)
  full_regions = geometry.full_regions.map(at => copy regions[at])
  sums = design.sum_cells()
  Rules {
    geometry,
    cell_count,
    top_digit: design.top_digit,
    full_regions: full_regions.map(cells => packed(cells)),
    layout: Layout.new(full_regions, geometry.peers),
    sights: sights(design, geometry),
    region_waves: waves(regions, max_wave_regions, 0)
      .map(wave => region_wave(wave, regions, cell_count)),
    rises: design.rises,
    sums,
    sum_waves: waves(sums, width, design.sums.size).map(wave => sum_wave(wave, sums, geometry)),
  }
}

fn sights(design: Design, geometry: Geometry) -> List<Sight> {
  var all = List.filled(design.cell_count(), Sight {})
  var listed_for = List.filled(design.cell_count(), -1)
  for cell, regions in geometry.regions_of {
    var at = cell, slot = 0
    listed_for[cell] = cell
    for region in regions {
      cells = design.regions[region].cells
      var fresh: u64 = 0
      for position, peer in cells {
        if replace(edit listed_for[peer], cell) != cell { fresh |= u64(1) << position }
      }

      if fresh == 0 { continue }
      if slot == 4 {
        all[at].next = u32(all.size)
        (at, slot) = (all.size, 0)
        all.push(Sight {})
      }

      edit sight = all[at]
      sight.peers[16 * slot..16 * slot + 16].copy_from(packed(cells))
      if cells.size == design.top_digit {
        sight.lanes[slot] = u32(geometry.full_regions.partition_point(each => each < region))
        sight.in_full |= fresh << (16 * slot)
      } else {
        sight.others |= fresh << (16 * slot)
      }

      slot += 1
    }
  }

  all
}

// A wave has at most `most` groups, and one starts at `divide`.
fn waves(groups: [List<Cell>], most: Size, divide: Size) -> List<Wave> {
  var all = List<Wave>(), taken_by = [0; max_cells], first = 0
  for at, cells in groups {
    if at == 0
        or at == divide
        or at - first == most
        or cells.any(cell => taken_by[cell] == all.size) {
      first = at
      all.push(Wave { first, end: first })
    }

    all[all.size - 1].end = at + 1
    for cell in cells { taken_by[cell] = all.size }
  }

  all
}

fn region_wave(wave: Wave, regions: [List<Cell>], cell_count: Size) -> RegionWave {
  var slots = List.filled(cell_count.ceil_div(width), vector.all(max_wave_regions))
  var ranks = List.filled(cell_count, u8(0))
  for slot, cells in regions[wave.first..wave.end] {
    for position, cell in cells {
      slots[cell / width][cell % width] = u16(slot)
      ranks[cell] = u8(slot * max_digit + position)
    }
  }

  RegionWave { regions: wave, slots, ranks }
}

fn sum_wave(wave: Wave, sums: [List<Cell>], geometry: Geometry) -> SumWave {
  var found = SumWave { sums: wave, size: 0, can_repeat: vector.all(0), sources: [] }
  for lane, cells in sums[wave.first..wave.end] {
    found.size = max(found.size, cells.size)
    found.can_repeat[lane] = if geometry.all_see_each_other(cells) { 0 } else { u16.max_value() }
    for position, cell in cells {
      found.sources.push((u16(cell), u16(position * width + lane)))
    }
  }

  found
}
