// The lines that a page draws around groups of cells.
import ./design { Cell, Design }

// One side of a cell. It starts at the top left corner of this row and column, which count from 0,
// and runs across or down.
pub data Edge { row: Size, column: Size, is_across: Bool }

// Returns the edge of the grid, and of each box and drawn region.
pub fn walls(design: Design) -> List<Edge> {
  var edges = Set.of(around(design, List.filled_by(design.cell_count(), cell => cell)))
  for region in design.regions {
    if region.kind is :box | :drawn { edges.extend(around(design, region.cells)) }
  }

  edges.keys()
}

// An edge that two of the cells share is inside the group. The outline is the rest.
fn around(design: Design, cells: [Cell]) -> List<Edge> {
  var counts = Map<Edge, Int>()
  for cell in cells {
    (row, column) = (cell / design.columns, cell % design.columns)
    counts.increment(Edge { row, column, is_across: true })
    counts.increment(Edge { row: row + 1, column, is_across: true })
    counts.increment(Edge { row, column, is_across: false })
    counts.increment(Edge { row, column: column + 1, is_across: false })
  }

  counts.filter_map((edge, count) => if count == 1 { some(edge) } else { none })
}
