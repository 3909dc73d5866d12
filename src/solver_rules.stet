// A design's rules, laid out for the fast solver's inner loops. They leave out the sums' totals,
// so that one layout serves all of a design's puzzles.
import ./design { Cell, Design, Region, Rise }
import ./digits { Digit, DigitSet, max_digit }
import ./geometry { Geometry }
import ./vector { Vector, width }

// Up to four of a cell's regions, in the design's order. `peers` has 16 bits for each, with the
// positions of the peers that no earlier region has.
pub data Sight { regions: [u32; 4], peers: u64 }

pub data SumRule { cells: List<Cell>, can_repeat: Bool }

pub data CellRules {
  sight: Sight,
  more_sights: List<Sight>,
  regions: List<Size>,

  // The batches of rises and sums that the cell is in.
  batches: u64,
}

pub data Rules {
  geometry: read Geometry,
  top_digit: Digit,
  cells: List<CellRules>,
  regions: [Region],
  region_cells: List<[u16; max_digit]>,
  rises: List<Rise>,
  sums: List<SumRule>,  // The open ones come last.

  // The rises and then the sums are cut into at most 64 batches of this size.
  batch_size: Size,

  // The sets of different digits, by their size and then by their total. Spare lanes are empty.
  combinations: List<List<List<Vector>>>,
}

pub fn Rules.new(design: Design, geometry: Geometry) -> Rules {
  sums = design.sum_cells().map(cells => {
    SumRule { cells, can_repeat: not geometry.all_see_each_other(cells) }
  })

  batch_size = max((design.rises.size + sums.size).ceil_div(64), 1)
  var cells = cell_rules(design)

  rule_cells = design.rises.map(rise => [rise.low, rise.high].list()) + design.sum_cells()
  for at, members in rule_cells {
    for cell in members { cells[cell].batches |= u64(1) << (at / batch_size) }
  }

  largest = sums.filter(sum => not sum.can_repeat).map(sum => sum.cells.size).max() else 0
  combinations = List.filled_by(min(largest, design.top_digit) + 1, size => {
    List.filled_by(
      size * design.top_digit + 1,
      total => in_vectors(geometry.combinations(size, total)),
    )
  })

  Rules {
    geometry,
    top_digit: design.top_digit,
    cells,
    region_cells: design.regions.map(region => packed(region.cells)),
    regions: design.regions,
    rises: design.rises,
    sums,
    batch_size,
    combinations,
  }
}

// A cell's sights list its peers once each, in the geometry's order.
fn cell_rules(design: Design) -> List<CellRules> {
  var regions_of = List.filled(design.cell_count(), List<Size>())
  for at, region in design.regions {
    for cell in region.cells { regions_of[cell].push(at) }
  }

  blank = Sight { regions: [0; 4], peers: 0 }
  var listed_for = List.filled(design.cell_count(), -1), all = List<CellRules>()
  for cell, regions in regions_of {
    var found: List<Sight> = [blank], count = 0
    listed_for[cell] = cell
    for region in regions {
      var fresh: u64 = 0
      for position, peer in design.regions[region].cells {
        if replace(edit listed_for[peer], cell) != cell { fresh |= u64(1) << position }
      }

      if fresh == 0 { continue }
      if count == 4 * found.size { found.push(blank) }
      found[count / 4].regions[count % 4] = u32(region)
      found[count / 4].peers |= fresh << (16 * (count % 4))
      count += 1
    }

    all.push(CellRules { sight: found[0], more_sights: copy found[1..], regions, batches: 0 })
  }

  all
}

fn packed(cells: [Cell]) -> [u16; max_digit] {
  var all = [u16(0); max_digit]
  for at, cell in cells { all[at] = u16(cell) }
  all
}

fn in_vectors(sets: [DigitSet]) -> List<Vector> {
  sets.chunks(width).map(chunk => vector.of(k => if k < chunk.size { chunk[k] } else { 0 }))
}
