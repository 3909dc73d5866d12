// Each technique in the words of its definition, on plain lists. It calls none of the solvers'
// code.
import /src/board { Board }
import /src/design { Cell, Rise, Sum }
import /src/digits { Digit }
import /src/step { Technique }

// A digit that a technique places in a cell, or else one that it removes from there.
type Conclusion = (Cell, Digit)

// Returns all that one use of the technique could conclude.
pub fn conclusions(technique: Technique, board: Board) -> List<Conclusion> {
  match technique {
    :last_cell => last_cells(board)
    :hidden_single => hidden_singles(board)
    :naked_single =>
      marked(board, all_cells(board)).filter(((cell, _)) => marks(board, cell).size == 1)
    :sum_remainder => board.design.sums.flat_map(sum => remainders(board, sum))
    :rise => board.design.rises.flat_map(rise => unable_to_rise(board, rise))
    :sum_range => board.design.sums.flat_map(sum => out_of_range(board, sum))
    :sum_combinations => board.design.sums.flat_map(sum => in_no_combination(board, sum))
    :sum_arrangements => board.design.sums.flat_map(sum => {
      in_no_arrangement(board, open(board, sum.cells), still_needed(board, sum))
    })
    :region_total => full_regions(board).flat_map(cells => left_over(board, cells))
    :locked_digit => full_regions(board).flat_map(cells => locked_out(board, cells))
    :naked_pair => board.design.regions.flat_map(region => used_up(board, region.cells, 2))
    :naked_triple => board.design.regions.flat_map(region => used_up(board, region.cells, 3))
    :hidden_pair => full_regions(board).flat_map(cells => crowded_out(board, cells, 2))
    :hidden_triple => full_regions(board).flat_map(cells => crowded_out(board, cells, 3))
    :x_wing => all_digits(board).flat_map(digit => {
      chains(board, digit)
        .filter(ends => sees(board, ends[0], ends[3]))
        .flat_map(
          ends => seeing_all(board, [ends[0], ends[3]], digit)
            + seeing_all(board, ends[1..3], digit)
        )
    })
    :y_wing => all_cells(board).flat_map(pivot => winged(board, pivot))
    :two_link_chain => all_digits(board).flat_map(digit => {
      chains(board, digit).flat_map(ends => seeing_all(board, [ends[0], ends[3]], digit))
    })
  }
}

fn all_cells(board: Board) -> List<Cell> { List.filled_by(board.placed.size, cell => cell) }

fn all_digits(board: Board) -> List<Digit> { List.filled_by(board.design.top_digit, i => i + 1) }

fn marks(board: Board, cell: Cell) -> List<Digit> {
  all_digits(board).filter(digit => (board.marks[cell] >> (digit - 1)) % 2 == 1)
}

fn marked(board: Board, cells: [Cell]) -> List<Conclusion> {
  var found = List<Conclusion>()
  for cell in cells {
    for digit in marks(board, cell) { found.push((cell, digit)) }
  }

  found
}

fn open(board: Board, cells: [Cell]) -> List<Cell> {
  cells.filter(cell => board.placed[cell] is none)
}

fn places(board: Board, cells: [Cell], digit: Digit) -> List<Cell> {
  cells.filter(cell => marks(board, cell).has(digit))
}

fn full_regions(board: Board) -> List<List<Cell>> {
  board.design.regions
    .map(region => copy region.cells)
    .filter(cells => cells.size == board.design.top_digit)
}

fn last_cells(board: Board) -> List<Conclusion> {
  full_regions(board)
    .filter(cells => open(board, cells).size == 1)
    .flat_map(cells => marked(board, cells))
}

fn hidden_singles(board: Board) -> List<Conclusion> {
  full_regions(board).flat_map(cells => {
    marked(board, cells).filter(((_, digit)) => places(board, cells, digit).size == 1)
  })
}

fn options(board: Board, cell: Cell) -> List<Digit> {
  if board.placed[cell] is some(digit) { [digit] } else { marks(board, cell) }
}

fn sees(board: Board, a: Cell, b: Cell) -> Bool {
  a != b and board.design.regions.any(region => region.cells.has(a) and region.cells.has(b))
}

fn subsets<T: Copy>(items: [T], size: Int) -> List<List<T>> {
  if size == 0 { return [[]] }
  if items.size < size { return [] }
  subsets(items[1..], size - 1).map(rest => items[..1] + rest) + subsets(items[1..], size)
}

fn still_needed(board: Board, sum: Sum) -> Int {
  sum.total - sum.cells.sum(cell => board.placed[cell] else 0)
}

fn remainders(board: Board, sum: Sum) -> List<Conclusion> {
  [cell] = open(board, sum.cells) else return []
  [(cell, still_needed(board, sum))]
}

fn unable_to_rise(board: Board, rise: Rise) -> List<Conclusion> {
  marked(board, [rise.low]).filter(((_, low)) => options(board, rise.high).all(high => high <= low))
    + marked(board, [rise.high])
      .filter(((_, high)) => options(board, rise.low).all(low => high <= low))
}

fn out_of_range(board: Board, sum: Sum) -> List<Conclusion> {
  marked(board, sum.cells).filter(((cell, digit)) => {
    others = sum.cells.filter(other => other != cell).map(other => options(board, other))
    digit + others.sum(each => each[0]) > sum.total
      or digit + others.sum(each => each[each.size - 1]) < sum.total
  })
}

fn in_no_combination(board: Board, sum: Sum) -> List<Conclusion> {
  cells = open(board, sum.cells)
  if subsets(cells, 2).any(pair => not sees(board, pair[0], pair[1])) { return [] }
  sets = subsets(all_digits(board), cells.size).filter(set => {
    set.sum() == still_needed(board, sum)
      and set.all(digit => not places(board, cells, digit).is_empty())
      and cells.all(cell => marks(board, cell).any(digit => set.has(digit)))
  })

  marked(board, cells).filter(((_, digit)) => not sets.any(set => set.has(digit)))
}

fn in_no_arrangement(board: Board, cells: [Cell], total: Int) -> List<Conclusion> {
  if cells.size > 3 { return [] }
  var ways: List<List<Conclusion>> = [[]]
  for cell in cells {
    ways = ways.flat_map(way => marked(board, [cell]).map(next => way + [next]))
  }

  ways.retain(way => {
    way.sum(((_, digit)) => digit) == total
      and subsets(way, 2).all(two => two[0].1 != two[1].1 or not sees(board, two[0].0, two[1].0))
  })

  marked(board, cells).filter(mark => not ways.any(way => way.has(mark)))
}

// Any of the sums inside the region can be taken away, if no two of them share an empty cell.
fn left_over(board: Board, region: [Cell]) -> List<Conclusion> {
  inside = board.design.sums.filter(sum => {
    not open(board, sum.cells).is_empty() and open(board, sum.cells).all(cell => region.has(cell))
  })

  List.filled_by(inside.size, at => subsets(inside, at + 1)).flatten().flat_map(chosen => {
    covered = chosen.flat_map(sum => open(board, sum.cells))
    if Set.of(covered).size < covered.size { return [] }
    total = missing_digits(board, region).sum() - chosen.sum(sum => still_needed(board, sum))
    in_no_arrangement(board, open(board, region).filter(cell => not covered.has(cell)), total)
  })
}

// The digit, in each cell that sees all of these.
fn seeing_all(board: Board, cells: [Cell], digit: Digit) -> List<Conclusion> {
  places(board, all_cells(board), digit)
    .filter(other => cells.all(cell => sees(board, cell, other)))
    .map(other => (other, digit))
}

fn missing_digits(board: Board, region: [Cell]) -> List<Digit> {
  all_digits(board).filter(digit => region.all(cell => board.placed[cell] != digit))
}

fn locked_out(board: Board, region: [Cell]) -> List<Conclusion> {
  missing_digits(board, region)
    .flat_map(digit => seeing_all(board, places(board, region, digit), digit))
}

fn used_up(board: Board, region: [Cell], size: Int) -> List<Conclusion> {
  subsets(open(board, region), size).flat_map(cells => {
    held = Set.of(cells.flat_map(cell => marks(board, cell))).keys()
    if held.size == size { held.flat_map(digit => seeing_all(board, cells, digit)) } else { [] }
  })
}

fn crowded_out(board: Board, region: [Cell], size: Int) -> List<Conclusion> {
  subsets(missing_digits(board, region), size).flat_map(chosen => {
    cells = Set.of(chosen.flat_map(digit => places(board, region, digit))).keys()
    if cells.size == size {
      marked(board, cells).filter(((_, digit)) => not chosen.has(digit))
    } else {
      []
    }
  })
}

// Four different cells: the digit's only places in one region, and then in another, where the
// middle two see each other.
fn chains(board: Board, digit: Digit) -> List<List<Cell>> {
  pairs =
    full_regions(board).map(cells => places(board, cells, digit)).filter(cells => cells.size == 2)
  links = pairs + pairs.map(pair => pair.reversed())
  links
    .flat_map(first => links.map(second => first + second))
    .filter(ends => Set.of(ends).size == 4 and sees(board, ends[1], ends[2]))
}

fn winged(board: Board, pivot: Cell) -> List<Conclusion> {
  [x, y] = marks(board, pivot) else return []
  seen = all_cells(board).filter(cell => sees(board, pivot, cell))
  all_digits(board).filter(z => z != x and z != y).flat_map(z => {
    firsts = seen.filter(cell => marks(board, cell) == [x, z].sorted())
    seconds = seen.filter(cell => marks(board, cell) == [y, z].sorted())
    firsts.flat_map(first => seconds.flat_map(second => seeing_all(board, [first, second], z)))
  })
}
