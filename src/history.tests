test "the best cell has the fewest digits for its conflicts, however many there are" (seed: u32) {
  var rng = random.new(seed), history = History.new(20, random.new(1))
  for most in [1, 5, max_light + 1] {
    for cell in rng.sample(List.filled_by(20, at => at), 2) {
      for _ in 0..most { _ = history.blame([cell]) }
    }

    var masks = List.filled(32, u16(1))
    expect history.best_cell(masks) is none
    for edit mask in masks[..20] { mask = u16(rng.between(1, (2 << rng.below(16)) - 1)) }
    open = List.filled_by(20, at => at).filter(cell => masks[cell].count_ones() > 1)
    expect history.best_cell(masks)
      == open.min_by(cell => F64(masks[cell].count_ones()) / F64(history.conflicts[cell]))
  }
}
