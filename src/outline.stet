// Decides which lines a page draws around groups of cells: the walls, and the outlines of sums.
import ./design { Cell, Design, Region, Rise, Sum }

// One side of a cell. It starts at the top left corner of this row and column, which count from 0,
// and runs across or down.
pub data Edge { row: Size, column: Size, is_across: Bool }

// A line around a sum's cells, with its total.
pub data SumOutline {
  sum: Sum,
  is_dashed: Bool,             // Otherwise it's a zigzag.
  total_cell: Cell,            // The total is written in its top left corner.
  crowding_signs: List<Rise>,  // In their usual place, these would hide part of the total.
}

// An outline would mislead if its sum were in pieces or crossed another. Those are only listed.
pub fn sum_outlines(design: Design) -> List<SumOutline> {
  var taken = Set<Cell>(), outlines = List<SumOutline>()
  for sum in design.sums {
    if pieces(design, sum.cells).size == 1 and not sum.cells.any(cell => taken.has(cell)) {
      taken.extend(sum.cells)
      outlines.push(SumOutline.new(design, sum))
    }
  }

  outlines
}

// Solvers take a dashed outline to forbid repeats, so only a cage has one.
fn SumOutline.new(design: Design, sum: Sum) -> SumOutline {
  total_cell = sum.cells.min() else panic("a sum has a cell")
  SumOutline {
    sum,
    is_dashed: design.is_cage(sum.cells),
    total_cell,
    crowding_signs: crowding_signs(design, sum.total, total_cell),
  }
}

// A total's third digit reaches the middle of its cell's top side, which is a sign's usual place.
fn crowding_signs(design: Design, total: Int, cell: Cell) -> List<Rise> {
  if total < 100 { return [] }
  above = cell - design.columns
  design.rises.filter(
    rise => min(rise.low, rise.high) == above and max(rise.low, rise.high) == cell
  )
}

// Whether the outline says all that a sum's sentence does. That may be another sum than its own.
pub fn SumOutline.shows(self, sum: Sum, is_cage: Bool) -> Bool {
  @sum.total == sum.total
    and @sum.cells.size == sum.cells.size
    and sum.cells.all(cell => @sum.cells.has(cell))
    and (@is_dashed or not is_cage)
}

// Returns the edge of the grid, and of each region that has walls.
pub fn walls(design: Design) -> List<Edge> {
  var edges = Set.of(around(design, design.cells()))
  for region in walled_regions(design) { edges.extend(around(design, region.cells)) }

  edges.keys()
}

// Boxes and drawn regions have walls. But a gap between them mustn't be walled in so that it looks
// like another region, so the last region beside such a gap goes without.
pub fn walled_regions(design: Design) -> List<Region> {
  var walled = design.regions.filter(region => region.kind is :box | :drawn)
  while not walled.is_empty() and misleading_gap(design, walled) is some(gap) {
    beside = gap.flat_map(cell => neighbors(design, cell))
    last = walled.find_last_where(region => region.cells.any(cell => beside.has(cell)))
      else panic("a gap ends at some region")
    _ = walled.remove(last)
  }

  walled
}

// Returns a gap that's small enough to be a region, but that no region covers.
fn misleading_gap(design: Design, walled: [Region]) -> List<Cell>? {
  var is_covered = List.filled(design.cell_count(), false)
  for region in walled {
    for cell in region.cells { is_covered[cell] = true }
  }

  pieces(design, design.cells().filter(cell => not is_covered[cell])).first_where(gap => {
    1 < gap.size <= design.top_digit
      and not design.regions.any(region => gap.all(cell => region.cells.has(cell)))
  })
}

// Splits the cells into groups that are joined by their sides.
fn pieces(design: Design, cells: [Cell]) -> List<List<Cell>> {
  var left = Set.of(cells), found = List<List<Cell>>()
  for first in cells {
    if not left.swap_remove(first) { continue }
    var piece: List<Cell> = [first], done = 0
    while done < piece.size {
      for cell in neighbors(design, piece[done]) {
        if left.swap_remove(cell) { piece.push(cell) }
      }

      done += 1
    }

    found.push(piece)
  }

  found
}

fn neighbors(design: Design, cell: Cell) -> List<Cell> {
  [-design.columns, -1, 1, design.columns]
    .filter_map(offset => Cell.of(cell + offset))
    .filter(other => other < design.cell_count() and design.are_neighbors(cell, other))
}

// An edge that two of the cells share is inside the group. The outline is the rest.
fn around(design: Design, cells: [Cell]) -> List<Edge> {
  var counts = Map<Edge, Int>()
  for cell in cells {
    (row, column) = (cell / design.columns, cell % design.columns)
    counts.increment(Edge { row, column, is_across: true })
    counts.increment(Edge { row: row + 1, column, is_across: true })
    counts.increment(Edge { row, column, is_across: false })
    counts.increment(Edge { row, column: column + 1, is_across: false })
  }

  counts.filter_map((edge, count) => if count == 1 { some(edge) } else { none })
}
