// Some regions, laid out with a lane for each. A lane holds a bit for each position in its region's
// list of cells.
import ./design { Cell }
import ./digits { is_set }
import ./vector { Vector, width }

// Where a cell is in each region, and where its peers are.
pub data Spot { own: Vector, peers: Vector }

pub type Layout {
  pub readonly blocks: Size,  // It takes this many vectors to cover the regions.
  pub readonly every_position: List<Vector>,
  pub readonly spots: List<Spot>,  // for each cell, and within that for each block
}

// The cell at this position of this region, or -1 if there's none.
pub spec fn cell_at(regions: [List<Cell>], region: Int, position: Int) -> Int {
  if 0 <= region < regions.size and 0 <= position < regions[region].size {
    regions[region][position]
  } else {
    -1
  }
}

// In each of a block's regions, the vector has just the positions of the cells that pass the test.
pub inline spec fn shows(
  found: Vector,
  regions: [List<Cell>],
  block: Int,
  passes: fn(Int) -> Bool,
) -> Bool {
  every lane in 0..width {
    every position in 0..16 {
      cell = cell_at(regions, block * width + lane, position)
      is_set(found[lane], position) == (cell >= 0 and passes(cell))
    }
  }
}

// The same, of the positions that come before this one of this region.
inline spec fn shows_before(
  found: Vector,
  regions: [List<Cell>],
  block: Int,
  end: (Int, Int),
  passes: fn(Int) -> Bool,
) -> Bool {
  every lane in 0..width {
    every position in 0..16 {
      region = block * width + lane
      cell = cell_at(regions, region, position)
      is_done = region < end.0 or (region == end.0 and position < end.1)
      is_set(found[lane], position) == (is_done and cell >= 0 and passes(cell))
    }
  }
}

pub spec fn Layout.describes(self, regions: [List<Cell>], peers: [List<Cell>]) -> Bool {
  regions.size <= @blocks * width
    and @every_position.size == @blocks
    and @spots.size == peers.size * @blocks
    and (every block in 0..@blocks { shows(@every_position[block], regions, block, _ => true) })
    and every cell in 0..peers.size {
      every block in 0..@blocks {
        spot = @spots[cell * @blocks + block]
        shows(spot.own, regions, block, other => other == cell)
          and shows(spot.peers, regions, block, other => peers[cell].has(other))
      }
    }
}

pub simd fn Layout.new(regions: [List<Cell>], peers: [List<Cell>]) -> Layout {
  claim result.describes(regions, peers)

  blocks = max(regions.size.ceil_div(width), 1)
  var every_position = List.filled(blocks, vector.all(0))
  var spots = List.filled(peers.size * blocks, Spot { own: vector.all(0), peers: vector.all(0) })
  for at, cells in regions {
    invariant every block in 0..blocks {
      shows_before(every_position[block], regions, block, (at, 0), _ => true)
    }

    invariant every own in 0..peers.size {
      every block in 0..blocks {
        shows_before(spots[own * blocks + block].own, regions, block, (at, 0), c => c == own)
      }
    }

    for position, cell in cells {
      invariant every block in 0..blocks {
        shows_before(every_position[block], regions, block, (at, position), _ => true)
      }

      invariant every own in 0..peers.size {
        every block in 0..blocks {
          shows_before(
            spots[own * blocks + block].own,
            regions,
            block,
            (at, position),
            c => c == own,
          )
        }
      }

      every_position[at / width][at % width] |= u16(1) << position
      spots[cell * blocks + at / width].own[at % width] |= u16(1) << position
    }
  }

  for cell, others in peers {
    invariant every own in 0..peers.size {
      every b in 0..blocks {
        shows(spots[own * blocks + b].own, regions, b, c => c == own)
      }
    }

    invariant every own in 0..cell {
      every b in 0..blocks {
        shows(spots[own * blocks + b].peers, regions, b, c => peers[own].has(c))
      }
    }

    for block in 0..blocks {
      invariant every own in 0..peers.size {
        every b in 0..blocks {
          shows(spots[own * blocks + b].own, regions, b, c => c == own)
        }
      }

      invariant every own in 0..cell {
        every b in 0..blocks {
          shows(spots[own * blocks + b].peers, regions, b, c => peers[own].has(c))
        }
      }

      var seen = vector.all(0)
      for done, peer in others {
        invariant shows(seen, regions, block, c => others[..done].has(c))

        seen = vector.union(seen, spots[peer * blocks + block].own)
        prove shows(spots[peer * blocks + block].own, regions, block, c => c == peer)
      }

      spots[cell * blocks + block].peers = seen
    }
  }

  Layout { blocks, every_position, spots }
}

pub inline fn Layout.own(self, cell: Cell, block: Size) -> Vector {
  @spots[cell * @blocks + block].own
}

pub inline fn Layout.peers(self, cell: Cell, block: Size) -> Vector {
  @spots[cell * @blocks + block].peers
}
