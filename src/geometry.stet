// What the solvers look up about a design, worked out once.
import ./design { Cell, Design }
import ./digits { DigitSet, at_most }
import ./vector { Vector, width }

pub type Geometry {
  // A cell's peers are the other cells that share a region with it.
  pub readonly peers: List<List<Cell>>,
  peer_bits: List<u64>,
  word_count: Size,  // of `peer_bits`, for each cell

  // The positions of the regions that have as many cells as there are digits, and so hold them all.
  pub readonly full_regions: List<Size>,

  // The vectors below have a lane for each region, which holds a bit for each position in the
  // region's list of cells. It takes this many vectors to cover the regions.
  pub readonly blocks: Size,
  pub readonly every_position: List<Vector>,
  pub readonly own_positions: List<Vector>,   // for each cell in turn, where it is
  pub readonly peer_positions: List<Vector>,  // and where its peers are
  pub readonly full_lanes: List<vector.LaneSet>,

  sets: List<List<List<DigitSet>>>,  // by their size, and then by their total
}

pub fn Geometry.new(design: Design) -> Geometry {
  cell_count = design.cell_count()
  word_count = cell_count.ceil_div(64)
  blocks = max(design.regions.size.ceil_div(width), 1)
  var geometry = Geometry {
    peers: List.filled(cell_count, List<Cell>()),
    peer_bits: List.filled(cell_count * word_count, 0),
    word_count,
    full_regions: [],
    blocks,
    every_position: List.filled(blocks, vector.all(0)),
    own_positions: List.filled(cell_count * blocks, vector.all(0)),
    peer_positions: List.filled(cell_count * blocks, vector.all(0)),
    full_lanes: List.filled(blocks, 0),
    sets: all_combinations(design),
  }

  for at, region in design.regions { geometry.add_region(at, region.cells, design.top_digit) }
  for cell in 0..cell_count { geometry.find_peer_positions(cell) }
  geometry
}

fn all_combinations(design: Design) -> List<List<List<DigitSet>>> {
  top = design.top_digit
  largest = design.sum_cells().map(cells => cells.size).max() else 0
  List.filled_by(min(largest, top) + 1, size => {
    List.filled_by(size * top + 1, total => digits.combinations(at_most(top), size, total))
  })
}

fn Geometry.add_region(edit self, at: Size, cells: [Cell], top_digit: Int) {
  (block, lane) = (at / width, at % width)
  if cells.size == top_digit {
    @full_regions.push(at)
    @full_lanes[block] |= u32(1) << lane
  }

  for position, cell in cells {
    @every_position[block][lane] |= u16(1) << position
    @own_positions[cell * @blocks + block][lane] = u16(1) << position
    for other in cells {
      if other == cell or @sees(cell, other) { continue }
      @peer_bits[cell * @word_count + other / 64] |= u64(1) << (other % 64)
      @peers[cell].push(other)
    }
  }
}

simd fn Geometry.find_peer_positions(edit self, cell: Cell) {
  for block in 0..@blocks {
    var seen = vector.all(0)
    for peer in @peers[cell] {
      seen = vector.union(seen, @own_positions[peer * @blocks + block])
    }

    @peer_positions[cell * @blocks + block] = seen
  }
}

pub inline fn Geometry.peers_in(self, cell: Cell, block: Size) -> Vector {
  @peer_positions[cell * @blocks + block]
}

// Returns the sets of `size` different digits that make the total. Some sum has to have that many
// cells or more.
pub inline fn Geometry.combinations(self, size: Size, total: Int) -> [DigitSet] {
  if size < @sets.size and 0 <= total < @sets[size].size { @sets[size][total] } else { [] }
}

// Two cells that see each other can't hold the same digit. No cell sees itself.
pub inline fn Geometry.sees(self, a: Cell, b: Cell) -> Bool {
  (@peer_bits[a * @word_count + b / 64] >> (b % 64)) & 1 == 1
}

pub fn Geometry.all_see_each_other(self, cells: [Cell]) -> Bool {
  cells.all(a => cells.all(b => a == b or @sees(a, b)))
}

pub fn Geometry.share_full_region(self, cells: [Cell]) -> Bool {
  for block, full in @full_lanes {
    var shared = full
    for cell in cells {
      own = @own_positions[cell * @blocks + block]
      shared &= vector.lanes_where(k => own[k] != 0)
    }

    if shared != 0 { return true }
  }

  false
}
