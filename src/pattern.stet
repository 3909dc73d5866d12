// Which cells of a puzzle may have clues, as the editor has asked.
import ./design { Cell, Clues, Design }

// What the setter is left to decide.
pub type Pattern {
  pub readonly partners: List<List<Cell>>,  // for each cell, and including it
  pub readonly free: List<Cell>,            // the first of each set of partners that gets a trial
}

pub fn Pattern.new(design: Design) -> Pattern {
  partners = List.filled_by(design.cell_count(), cell => design.partners(cell))
  free: List<Cell> = design.cells().filter(cell => partners[cell][0] == cell)
  Pattern { partners, free }
}

// The check that each printed puzzle has to pass. It shares no code with the setter.
pub fn is_as_asked(design: Design, clues: Clues) -> Bool {
  symmetry = design.symmetry else return true
  (rows, columns) = (design.rows, design.columns)
  every row in 0..rows {
    every column in 0..columns {
      (to_row, to_column) = match symmetry {
        :half_turn => (rows - 1 - row, columns - 1 - column)
        :quarter_turn => (column, rows - 1 - row)
        :mirror => (row, columns - 1 - column)
      }

      (clues[row * columns + column] is none) == (clues[to_row * columns + to_column] is none)
    }
  }
}
