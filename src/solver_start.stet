// The start of a search, which rules each clue's digit out of its peers.
part of solver

// What the last search's clues imply. The next search mostly has the same ones, so only the digits
// whose clues have changed are worked out again.
type ClueFacts {
  masks: List<DigitSet>,   // 0 for a cell with no clue
  repeated: DigitSet = 0,  // These are clues twice in some region.

  // For each digit and block of full regions, where its clues are, and where their peers are.
  spots: List<Spot>,

  // The digits of each region's clues, with room to read a whole wave from the last.
  in_regions: List<DigitSet>,
  used: List<DigitSet>,  // the same, plus the digits that the start of this search has decided
}

fn ClueFacts.new(rules: Rules) -> ClueFacts {
  in_regions = List.filled((rules.geometry.layout.blocks + 1) * width, u16(0))
  ClueFacts {
    masks: List.filled(rules.cell_count.round_up(width), 0),
    spots: List.filled(rules.top_digit * rules.layout.blocks, Spot {
      own: vector.all(0),
      peers: vector.all(0),
    }),
    in_regions,
    used: in_regions,
  }
}

inline fn ClueFacts.update(edit self, rules: Rules, masks: [DigitSet]) {
  var changes = vector.all(0)
  for first in 0..@masks.size by width {
    (before, mask) = (load(@masks, first), load(masks, first))
    after = vector.of(k => if has_several(mask[k]) { 0 } else { mask[k] })
    changes = vector.of(k => changes[k] | (before[k] ^ after[k]))
    store(edit @masks, first, after)
  }

  digits.for_each(vector.combined(changes), digit => @find_digit(rules, digit))
}

inline fn ClueFacts.find_digit(edit self, rules: Rules, digit: Digit) {
  bit = only(digit)
  edit spots = @spots.chunk(digit - 1, rules.layout.blocks)
  for edit spot in spots { spot = Spot { own: vector.all(0), peers: vector.all(0) } }
  for edit held in @in_regions { held &= ~bit }
  var repeats: LaneSet = 0
  for first in 0..@masks.size by width {
    chunk = load(@masks, first)
    vector.for_each_lane(vector.lanes_where(k => chunk[k] == bit), lane => {
      for block, edit spot in spots {
        spot.own = union(spot.own, rules.layout.own(first + lane, block))
        spot.peers = union(spot.peers, rules.layout.peers(first + lane, block))
      }

      repeats |= add_to_regions(rules, edit @in_regions, first + lane, bit, 0)
    })
  }

  @repeated = (@repeated & ~bit) | (if repeats == 0 { 0 } else { bit })
}

// Notes the digit in each of the cell's regions. Returns other than 0 if one of them from `first`
// on had it already.
inline fn add_to_regions(
  rules: Rules,
  edit used: [DigitSet],
  cell: Cell,
  digit: DigitSet,
  first: Size,
) -> LaneSet {
  var repeats: u64 = 0
  for block in first / width..rules.geometry.layout.blocks {
    (own, before) = (rules.geometry.layout.own(cell, block), load(used, block * width))
    added = vector.of(k => if own[k] != 0 { digit } else { 0 })
    store(edit used, block * width, union(before, added))
    repeats |= vector.lanes_where(k => before[k] & added[k] != 0) >> max(first - block * width, 0)
  }

  u32(repeats)
}

// Returns false if there's no solution. Each mask is one digit or all of them, but for the barred
// one.
simd fn Solver.start(edit self, barred: (Cell, Digit)?) -> Bool {
  simd512.enable()
  hint.no_inline()
  @pending_count = 0
  @clues.update(@rules, @masks)
  if @clues.repeated != 0 { return false }

  vector.copy_all(@clues.in_regions, edit @clues.used)
  for wave in @rules.region_waves {
    if not @spread_clues(wave) { return false }
  }

  for block in 0..@rules.layout.blocks { @find_places(block, barred) }
  true
}

// A cell that this decides counts as a clue in the later regions.
inline fn Solver.spread_clues(edit self, wave: RegionWave) -> Bool {
  var used = [u16(0); max_wave_regions]
  used.copy_from(@clues.used[wave.regions.first..wave.regions.first + max_wave_regions])
  first_new = @pending_count
  for chunk, slots in wave.slots {
    before = load(@masks, chunk * width)
    unwanted = vector.of(k => used[slots[k] % max_wave_regions])
    after = vector.of(k => {
      if (slots[k] < max_wave_regions) & has_several(before[k]) {
        before[k] & ~unwanted[k]
      } else {
        before[k]
      }
    })

    store(edit @masks, chunk * width, after)
    decided = vector.lanes_where(k => (after[k] != before[k]) & (not has_several(after[k])))
    vector.for_each_lane(
      decided,
      lane => @insert_pending(wave.ranks, first_new, chunk * width + lane),
    )
  }

  for cell in @pending[first_new..@pending_count] {
    digit = @masks[cell]
    if digit == 0 or add_to_regions(@rules, edit @clues.used, cell, digit, wave.regions.end) != 0 {
      return false
    }
  }

  true
}

inline fn Solver.insert_pending(edit self, ranks: [u8], first: Size, cell: Cell) {
  var at = @pending_count
  while at > first and ranks[@pending[at - 1]] > ranks[cell] {
    @pending[at] = @pending[at - 1]
    at -= 1
  }

  @pending[at] = u16(cell)
  @pending_count += 1
}

// The places follow from the clues alone. They catch up with the masks as the pending cells are
// cleared from their peers.
inline fn Solver.find_places(edit self, block: Size, barred: (Cell, Digit)?) {
  layout = @rules.layout
  var open = layout.every_position[block], scarce = vector.all(0)
  for bit in 0..@top_digit {
    open = without(open, @clues.spots[bit * layout.blocks + block].own)
  }

  for bit in 0..@top_digit {
    Spot { own, peers } = @clues.spots[bit * layout.blocks + block]
    var places = without(open, peers)
    if barred is some((cell, digit)) and digit == bit + 1 {
      places = without(places, layout.own(cell, block))
    }

    store(edit @places, (bit * layout.blocks + block) * width, places)
    mask = u16(1) << bit
    scarce = vector.of(k => if (places[k] & (places[k] -% 1)) | own[k] == 0 {
      scarce[k] | mask
    } else {
      scarce[k]
    })
  }

  @scarce[block] = vector.choose(layout.every_position[block], scarce, vector.all(0))
}
