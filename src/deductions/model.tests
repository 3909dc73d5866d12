// Each technique in the words of its definition, on plain lists. It calls none of the solvers'
// code.
import /src/board { Board }
import /src/design { Cell }
import /src/digits { Digit }
import /src/step { Technique }

// A digit that a technique places in a cell, or else one that it removes from there.
type Conclusion = (Cell, Digit)

// Returns all that one use of the technique could conclude.
pub fn conclusions(technique: Technique, board: Board) -> List<Conclusion> {
  match technique {
    :last_cell => last_cells(board)
    :hidden_single => hidden_singles(board)
    :naked_single =>
      marked(board, all_cells(board)).filter(((cell, _)) => marks(board, cell).size == 1)
  }
}

fn all_cells(board: Board) -> List<Cell> { List.filled_by(board.placed.size, cell => cell) }

fn all_digits(board: Board) -> List<Digit> { List.filled_by(board.design.top_digit, i => i + 1) }

fn marks(board: Board, cell: Cell) -> List<Digit> {
  all_digits(board).filter(digit => (board.marks[cell] >> (digit - 1)) % 2 == 1)
}

fn marked(board: Board, cells: [Cell]) -> List<Conclusion> {
  var found = List<Conclusion>()
  for cell in cells {
    for digit in marks(board, cell) { found.push((cell, digit)) }
  }

  found
}

fn open(board: Board, cells: [Cell]) -> List<Cell> {
  cells.filter(cell => board.placed[cell] is none)
}

fn places(board: Board, cells: [Cell], digit: Digit) -> List<Cell> {
  cells.filter(cell => marks(board, cell).has(digit))
}

fn full_regions(board: Board) -> List<List<Cell>> {
  board.design.regions
    .map(region => copy region.cells)
    .filter(cells => cells.size == board.design.top_digit)
}

fn last_cells(board: Board) -> List<Conclusion> {
  full_regions(board)
    .filter(cells => open(board, cells).size == 1)
    .flat_map(cells => marked(board, cells))
}

fn hidden_singles(board: Board) -> List<Conclusion> {
  full_regions(board).flat_map(cells => {
    marked(board, cells).filter(((_, digit)) => places(board, cells, digit).size == 1)
  })
}
