// Some regions, laid out with a lane for each. A lane holds a bit for each position in its region's
// list of cells.
import ./design { Cell }
import ./vector { Vector, width }

// Where a cell is in each region, and where its peers are.
pub data Spot { own: Vector, peers: Vector }

pub type Layout {
  pub readonly blocks: Size,  // It takes this many vectors to cover the regions.
  pub readonly every_position: List<Vector>,
  pub readonly spots: List<Spot>,  // for each cell, and within that for each block
}

pub simd fn Layout.new(regions: [List<Cell>], peers: [List<Cell>]) -> Layout {
  blocks = max(regions.size.ceil_div(width), 1)
  var every_position = List.filled(blocks, vector.all(0))
  var spots = List.filled(peers.size * blocks, Spot { own: vector.all(0), peers: vector.all(0) })
  for at, cells in regions {
    for position, cell in cells {
      every_position[at / width][at % width] |= u16(1) << position
      spots[cell * blocks + at / width].own[at % width] = u16(1) << position
    }
  }

  for cell, others in peers {
    for block in 0..blocks {
      var seen = vector.all(0)
      for peer in others { seen = vector.union(seen, spots[peer * blocks + block].own) }
      spots[cell * blocks + block].peers = seen
    }
  }

  Layout { blocks, every_position, spots }
}

pub inline fn Layout.own(self, cell: Cell, block: Size) -> Vector {
  @spots[cell * @blocks + block].own
}

pub inline fn Layout.peers(self, cell: Cell, block: Size) -> Vector {
  @spots[cell * @blocks + block].peers
}
