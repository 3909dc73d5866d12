// What the command says when it stops short.
import ./book { Setback }
import ./design { Design }
import ./own_puzzle { Flaw }
import ./request { Request }
import ./setter { Failure }

const no_way = "no way of filling the grid keeps all of the rules"

pub fn describe_flaw(flaw: Flaw, design: Design) -> Text {
  match flaw {
    :no_solution => no_way
    :two_solutions(cell, low, high) =>
      "this puzzle has more than one solution: {design.cell_name(cell)} can be {low} or {high}"
    :needs_guess => "this puzzle has one solution, but needs a guess"
    :wrong_grade(found, wanted) => "this puzzle is {found.name}, not {wanted.name}"
    :out_of_guesses => "ran out of guesses before it could tell how many solutions this puzzle has. --guesses searches longer"
  }
}

pub fn describe_setback(setback: Setback, design: Design, request: Request) -> Text {
  Setback { number, cause } = setback
  match cause {
    :only_repeats => "found no new puzzle for no. {number}. --attempts tries more grids"
    :failed(failure) => describe_failure(failure, number, design, request)
  }
}

pub fn describe_failure(failure: Failure, number: Int, design: Design, request: Request) -> Text {
  match failure {
    :no_solution => no_way
    :out_of_guesses(0) if number == 1 =>
      "found no way to fill the grid, and there may be none. --guesses searches longer"
    :out_of_guesses(_) =>
      "the grid can be filled, but no. {number} ran out of guesses. --guesses searches longer"
    :out_of_attempts => {
      is_chosen =
        design.symmetry is not none or design.drawing is not none or request.clue_count is not none
      clues = if is_chosen { " with the clues asked for" } else { "" }
      kind = if request.grade is some(wanted) {
        "{wanted.name} puzzle"
      } else if is_chosen {
        "puzzle"
      } else {
        "puzzle with a cell to solve"
      }

      if number == 1 {
        "found no {kind}{clues}, and this design may have none. --attempts tries more grids"
      } else {
        "found no {kind} for no. {number}{clues}. --attempts tries more grids"
      }
    }
  }
}
