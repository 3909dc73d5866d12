import random { Rng }
import ./board { Board }
import ./design { Clues, Design }
import ./design_file
import ./geometry { Geometry }
import ./plain
import ./plain_solver { PlainSolver }
import ./reasoning
import ./step { Grade }

const every_third: LaneSet = 0x4924_9249

fn Boards.sweep_up_to(edit self, ceiling: Grade, lanes: LaneSet) -> Bool {
  var changed = @sweep_singles() | @sweep_remainders()
  if Int(ceiling) >= Int(Grade.medium) { changed |= @sweep_ranges(lanes) | @sweep_pairs(lanes) }
  if ceiling == :hard {
    changed |= @sweep_triples(lanes) | @sweep_arrangements(lanes)
  }

  changed & every_third != 0
}

fn stuck_masks(design: Design, geometry: Geometry, clues: Clues, ceiling: Grade) -> List<DigitSet> {
  var board = Board.new(design, geometry, clues)
  while reasoning.next_step(board, ceiling) is some(step) { board.apply(step.deduction.change) }
  List.filled_by(clues.size, cell => board.possible(cell))
}

// Every third lane has a board. The last of them is left out of all but the easy sweeps.
fn compare(design: Design, clue_chance: F64, edit rng: Rng) {
  geometry = Geometry.new(design)
  plan = Plan.new(design, geometry)
  var solver = PlainSolver.new(design, geometry, rng), boards = Boards.new(plan)
  var puzzles = List<(Design, Clues)>()
  for lane in 0..vector.width by 3 {
    if solver.fill(1000) != :solved { return }
    filled = solver.solution()
    clues: Clues = filled.map(digit => if rng.chance(clue_chance) { some(digit) } else { none })
    boards.load(lane, filled)
    for cell, clue in clues { boards.set_clue(lane, cell, clue is not none) }
    puzzles.push((design.with_totals(filled), clues))
  }

  boards.reset(every_third)
  for ceiling in [Grade.easy, :medium, :hard] {
    for _ in 0..1000 {
      if not boards.sweep_up_to(ceiling, every_third & 0xfff_ffff) { break }
    }

    for at, (settled, clues) in puzzles {
      allowed = if at == 10 { Grade.easy } else { ceiling }
      expect boards.masks(3 * at) == stuck_masks(settled, geometry, clues, allowed)
    }
  }
}

test "sweeps stop at the marks that the named deductions stop at, on the samples" {
  var rng = random.new(1)
  for (name, text) in plain.samples {
    compare(
      design_file.parse(text.utf8_lossy()),
      if name == "giant.txt" { 0.45 } else { 0.2 },
      edit rng,
    )
  }
}

// The sweeps leave some deductions about other sums to their caller.
test "sweeps stop at the marks that the named deductions stop at, on random cages" (seed: u32) {
  var rng = random.new(seed)
  compare(plain.random_cages(edit rng), 0.4 * rng.float(), edit rng)
}
