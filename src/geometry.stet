// What the solvers look up about a design, worked out once.
import ./combinations { Combinations, all_combinations, lists_combinations }
import ./design { Cell, Design, Region, cells_of, max_side, see_each_other, settles, well_formed }
import ./digits { DigitSet, max_digit }
import ./layout { Layout }
import ./vector { LaneSet, has_lane, width }

pub const max_cells = max_side * max_side

pub type SmallCell = u16 where it < max_cells

// Returns a region's cells in an array.
pub fn packed(cells: [Cell]) -> [SmallCell; max_digit] {
  var all: [SmallCell; max_digit] = [0; max_digit]
  for at, cell in cells { all[at] = u16(cell) }
  all
}

pub type Geometry {
  // A cell's peers are the other cells that share a region with it.
  pub readonly peers: List<List<Cell>>,
  peer_bits: List<u64>,
  word_count: Size,  // of `peer_bits`, for each cell

  // The positions of the regions that have as many cells as there are digits, and so hold them all.
  pub readonly full_regions: List<Size>,

  pub readonly regions_of: List<List<Size>>,  // for each cell
  pub readonly layout: Layout,                // of all the regions
  pub readonly full_lanes: List<LaneSet>,     // for each of its blocks
  sets: Combinations,
}

// The tables that the deductions read are right for this design.
pub spec fn Geometry.describes(self, design: Design) -> Bool {
  well_formed(design)
    and @peers.size == design.rows * design.columns
    and lists_peers(@peers, design.regions)
    and bits_agree(@peer_bits, @word_count, @peers)
    and (every region: Size { @full_regions.has(region) == design.is_full(region) })
    and @full_lanes.size == @layout.blocks
    and lanes_agree(@full_lanes, @full_regions)
    and @layout.describes(cells_of(design.regions), @peers)
    and lists_combinations(@sets, design.top_digit)
    and (every sum in design.sums { min(sum.cells.size, design.top_digit) < @sets.size })
    and (every cells in design.open_sums { min(cells.size, design.top_digit) < @sets.size })
}

spec fn lists_peers(peers: [List<Cell>], regions: [Region]) -> Bool {
  every a in 0..peers.size {
    every b: Cell { peers[a].has(b) == see_each_other(regions, a, b) }
  }
}

spec fn bits_agree(bits: [u64], word_count: Int, peers: [List<Cell>]) -> Bool {
  bits.size == peers.size * word_count
    and peers.size <= min(64 * word_count, max_cells)
    and every a in 0..peers.size {
      every b in 0..peers.size {
        has_bit(bits[a * word_count + b / 64], b % 64) == peers[a].has(b)
      }
    }
}

spec fn lanes_agree(lanes: [LaneSet], regions: [Size]) -> Bool {
  every block in 0..lanes.size {
    every lane in 0..width {
      has_lane(lanes[block], lane) == regions.any(at => at == block * width + lane)
    }
  }
}

pub fn Geometry.new(design: Design) -> Geometry {
  require design.is_well_formed()
  claim result.describes(design)

  cell_count = design.cell_count()
  word_count = cell_count.ceil_div(64)
  var peers = List.filled(cell_count, List<Cell>())
  var peer_bits = List.filled(cell_count * word_count, u64(0))
  var regions_of = List.filled(cell_count, List<Size>()), full_regions = List<Size>()
  for at, region in design.regions {
    invariant lists_peers(peers, design.regions[..at])

    if region.cells.size == design.top_digit { full_regions.push(at) }
    for cell in region.cells { regions_of[cell].push(at) }
    add_peers(edit peers, edit peer_bits, word_count, region.cells)
  }

  layout = Layout.new(design.regions.map(region => copy region.cells), peers)
  full_lanes = lanes_of(full_regions, layout.blocks)
  sets = all_combinations(design)
  Geometry { peers, peer_bits, word_count, full_regions, regions_of, layout, full_lanes, sets }
}

// Makes each two of these cells peers.
fn add_peers(edit peers: [List<Cell>], edit bits: [u64], word_count: Size, cells: [Cell]) {
  proved require bits_agree(bits, word_count, peers)
  claim bits_agree(bits, word_count, peers)
  claim every a in 0..peers.size {
    every b: Cell {
      peers[a].has(b) == ((old peers)[a].has(b) or (a != b and cells.has(a) and cells.has(b)))
    }
  }

  for i, cell in cells {
    invariant every a in 0..peers.size {
      every b: Cell {
        peers[a].has(b)
          == ((old peers)[a].has(b) or (a != b and cells[..i].has(a) and cells.has(b)))
      }
    }

    spec before = peers
    for j, other in cells {
      invariant every a in 0..peers.size {
        every b: Cell {
          peers[a].has(b) == (before[a].has(b) or (a != b and a == cell and cells[..j].has(b)))
        }
      }

      if other != cell { add_peer(edit peers, edit bits, word_count, cell, other) }
    }
  }
}

inline fn add_peer(
  edit peers: [List<Cell>],
  edit bits: [u64],
  word_count: Size,
  cell: Cell,
  other: Cell,
) {
  require cell < peers.size, other < peers.size
  proved require bits_agree(bits, word_count, peers)
  claim bits_agree(bits, word_count, peers)
  claim every a in 0..peers.size {
    every b: Cell {
      peers[a].has(b) == ((old peers)[a].has(b) or (a == cell and b == other))
    }
  }

  edit word = bits[cell * word_count + other / 64]
  if (word >> (other % 64)) & 1 == 1 { return }
  word |= u64(1) << (other % 64)
  peers[cell].push(other)
}

fn lanes_of(regions: [Size], blocks: Size) -> List<LaneSet> {
  claim result.size == blocks and lanes_agree(result, regions)

  var lanes = List.filled(blocks, u32(0))
  for done, at in regions {
    invariant lanes_agree(lanes, regions[..done])

    lanes[at / width] |= u32(1) << (at % width)
  }

  lanes
}

// A design's puzzles all share its geometry.
pub proof fn totals_keep_geometry(geometry: Geometry, drawn: Design, design: Design) {
  require geometry.describes(drawn), settles(design, drawn)
  claim geometry.describes(design)
}

// Returns the sets of `size` different digits that make the total. Some sum has to have that many
// cells or more.
pub inline fn Geometry.combinations(self, size: Size, total: Int) -> [DigitSet] {
  if size < @sets.size and 0 <= total < @sets[size].size { @sets[size][total] } else { [] }
}

// Two cells that see each other can't hold the same digit. No cell sees itself.
pub inline fn Geometry.sees(self, a: Cell, b: Cell) -> Bool {
  (@peer_bits[a * @word_count + b / 64] >> (b % 64)) & 1 == 1
}

pub fn Geometry.all_see_each_other(self, cells: [Cell]) -> Bool {
  cells.all(a => cells.all(b => a == b or @sees(a, b)))
}

pub fn Geometry.share_full_region(self, cells: [Cell]) -> Bool {
  for block, full in @full_lanes {
    var shared = full
    for cell in cells {
      own = @layout.own(cell, block)
      shared &= vector.lanes_where(k => own[k] != 0)
    }

    if shared != 0 { return true }
  }

  false
}
