// What both solvers look up about a design's regions, worked out once.
import ./design { Cell, Design }

pub type Geometry {
  cell_count: Size,

  // A cell's peers are the other cells that share a region with it.
  pub readonly peers: List<List<Cell>>,
  is_peer: List<Bool>,

  // The positions of the regions that have as many cells as there are digits, and so hold them all.
  pub readonly full_regions: List<Size>,
}

pub fn Geometry.new(design: Design) -> Geometry {
  cell_count = design.cell_count()
  var peers = List.filled(cell_count, List<Cell>())
  var is_peer = List.filled(cell_count * cell_count, false), full_regions = List<Size>()
  for at, region in design.regions {
    if region.cells.size == design.top_digit { full_regions.push(at) }
    for cell in region.cells {
      for other in region.cells {
        if other == cell or is_peer[cell * cell_count + other] { continue }
        is_peer[cell * cell_count + other] = true
        peers[cell].push(other)
      }
    }
  }

  Geometry { cell_count, peers, is_peer, full_regions }
}

// Two cells that see each other can't hold the same digit. No cell sees itself.
pub inline fn Geometry.sees(self, a: Cell, b: Cell) -> Bool { @is_peer[a * @cell_count + b] }

pub fn Geometry.all_see_each_other(self, cells: [Cell]) -> Bool {
  cells.all(a => cells.all(b => a == b or @sees(a, b)))
}
