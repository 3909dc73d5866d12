// What the solvers look up about a design, worked out once.
import ./design { Cell, Design, max_side }
import ./digits { Digit, DigitSet, max_digit, only }
import ./layout { Layout }
import ./vector { LaneSet, width }

pub const max_cells = max_side * max_side

pub type SmallCell = u16 where it < max_cells

// Returns a region's cells in an array.
pub fn packed(cells: [Cell]) -> [SmallCell; max_digit] {
  var all: [SmallCell; max_digit] = [0; max_digit]
  for at, cell in cells { all[at] = u16(cell) }
  all
}

pub type Geometry {
  // A cell's peers are the other cells that share a region with it.
  pub readonly peers: List<List<Cell>>,
  peer_bits: List<u64>,
  word_count: Size,  // of `peer_bits`, for each cell

  // The positions of the regions that have as many cells as there are digits, and so hold them all.
  pub readonly full_regions: List<Size>,

  pub readonly regions_of: List<List<Size>>,  // for each cell
  pub readonly layout: Layout,                // of all the regions
  pub readonly full_lanes: List<LaneSet>,     // for each of its blocks
  sets: Combinations,
}

pub fn Geometry.new(design: Design) -> Geometry {
  cell_count = design.cell_count()
  word_count = cell_count.ceil_div(64)
  var peers = List.filled(cell_count, List<Cell>())
  var peer_bits = List.filled(cell_count * word_count, u64(0))
  var regions_of = List.filled(cell_count, List<Size>()), full_regions = List<Size>()
  for at, region in design.regions {
    if region.cells.size == design.top_digit { full_regions.push(at) }
    for cell in region.cells {
      regions_of[cell].push(at)
      for other in region.cells {
        edit word = peer_bits[cell * word_count + other / 64]
        if other == cell or (word >> (other % 64)) & 1 == 1 { continue }
        word |= u64(1) << (other % 64)
        peers[cell].push(other)
      }
    }
  }

  layout = Layout.new(design.regions.map(region => copy region.cells), peers)
  var full_lanes = List.filled(layout.blocks, u32(0))
  for at in full_regions { full_lanes[at / width] |= u32(1) << (at % width) }
  sets = all_combinations(design)
  Geometry { peers, peer_bits, word_count, full_regions, regions_of, layout, full_lanes, sets }
}

// The sets of different digits, by their size and then by their total.
type Combinations = List<List<List<DigitSet>>>

fn all_combinations(design: Design) -> Combinations {
  top = design.top_digit
  largest = design.sum_cells().map(cells => cells.size).max() else 0
  var all: Combinations =
    List.filled_by(min(largest, top) + 1, size => List.filled(size * top + 1, List<DigitSet>()))
  add_combinations(edit all, 0, 0, top)
  all
}

// Adds the set, and each that's made from it by adding higher digits.
fn add_combinations(edit all: Combinations, set: DigitSet, total: Size, top: Digit) {
  all[set.count_ones()][total].push(set)
  if set.count_ones() + 1 == all.size { return }
  for digit in set.bit_width() + 1..=top {
    add_combinations(edit all, set | only(digit), total + digit, top)
  }
}

// Returns the sets of `size` different digits that make the total. Some sum has to have that many
// cells or more.
pub inline fn Geometry.combinations(self, size: Size, total: Int) -> [DigitSet] {
  if size < @sets.size and 0 <= total < @sets[size].size { @sets[size][total] } else { [] }
}

// Two cells that see each other can't hold the same digit. No cell sees itself.
pub inline fn Geometry.sees(self, a: Cell, b: Cell) -> Bool {
  (@peer_bits[a * @word_count + b / 64] >> (b % 64)) & 1 == 1
}

pub fn Geometry.all_see_each_other(self, cells: [Cell]) -> Bool {
  cells.all(a => cells.all(b => a == b or @sees(a, b)))
}

pub fn Geometry.share_full_region(self, cells: [Cell]) -> Bool {
  for block, full in @full_lanes {
    var shared = full
    for cell in cells {
      own = @layout.own(cell, block)
      shared &= vector.lanes_where(k => own[k] != 0)
    }

    if shared != 0 { return true }
  }

  false
}
