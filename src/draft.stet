// A puzzle that has yet to be explained and checked.
import ./design { Clues, Design, settles, solves_clues }
import ./digits { Digit }
import ./puzzle { Puzzle, are_same }

// Many are held at once, so each cell is one byte: its digit, with `clue_flag` added if it's a
// clue.
pub type Draft { cells: List<DraftCell> }

type DraftCell = u8 where it < 2 * clue_flag

const clue_flag = 32

pub fn Draft.new(clues: Clues, solution: [Digit]) -> Draft {
  cells: List<DraftCell> = List.filled_by(clues.size, cell => {
    u8(solution[cell] + clue_flag * Int(clues[cell] is not none))
  })

  Draft { cells }
}

pub fn Draft.solution(self) -> List<Digit> { @cells.map(cell => cell % clue_flag) }

pub fn Draft.clues(self) -> Clues { @cells.map(cell => Digit.of(Int(cell) - clue_flag)) }

pub spec fn is_draft_of(draft: Draft, puzzle: Puzzle) -> Bool {
  draft.cells.size == puzzle.solution.size and every cell in 0..draft.cells.size {
    draft.cells[cell]
      == puzzle.solution[cell] + if puzzle.clues[cell] is none { 0 } else { clue_flag }
  }
}

// A draft holds the answer in place of the totals. But a puzzle has only one answer, so repeats can
// be found by comparing drafts.
pub proof fn same_puzzle_same_draft(
  drawn: Design,
  a: Draft,
  first: Puzzle,
  b: Draft,
  second: Puzzle,
) {
  require settles(first.design, drawn), is_draft_of(a, first)
  require settles(second.design, drawn), is_draft_of(b, second)
  require are_same(first, second)

  claim a == b

  // The second's answer solves the first.
  prove solves_clues(first.design, first.clues, second.solution)

  // The first has no other answer.
  prove first.solution == second.solution
}
