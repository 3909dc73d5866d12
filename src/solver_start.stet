// The start of a search, which rules each clue's digit out of its peers.
part of solver

// What the last search's clues imply. The next search mostly has the same ones, so only the digits
// whose clues have changed are worked out again.
type ClueFacts {
  masks: List<DigitSet>,   // 0 for a cell with no clue
  repeated: DigitSet = 0,  // These are clues twice in some region.

  // For each digit and block of full regions, where its clues are, and where their peers are.
  spots: List<Spot>,

  // The digits of each region's clues, with room to read a whole wave from the last.
  in_regions: List<DigitSet>,
  used: List<DigitSet>,  // the same, plus the digits that the start of this search has decided
}

fn ClueFacts.new(rules: Rules) -> ClueFacts {
  in_regions = List.filled((rules.geometry.layout.blocks + 1) * width, u16(0))
  ClueFacts {
    masks: List.filled(rules.cell_count.round_up(width), 0),
    spots: List.filled(rules.top_digit * rules.layout.blocks, Spot {
      own: vector.all(0),
      peers: vector.all(0),
    }),
    in_regions,
    used: in_regions,
  }
}

inline fn ClueFacts.update(edit self, blocks: Blocks, rules: Rules, masks: [DigitSet]) {
  var changes = vector.all(0)
  for first in 0..@masks.size by width {
    (before, mask) = (load(@masks, first), load(masks, first))
    after = vector.of(k => if has_several(mask[k]) { 0 } else { mask[k] })
    changes = vector.of(k => changes[k] | (before[k] ^ after[k]))
    store(edit @masks, first, after)
  }

  digits.for_each(vector.combined(changes), digit => @find_digit(blocks, rules, digit))
}

inline fn ClueFacts.find_digit(edit self, blocks: Blocks, rules: Rules, digit: Digit) {
  bit = only(digit)
  edit spots = @spots.chunk(digit - 1, blocks.full)
  for block in 0..blocks.full {
    spots[block] = Spot { own: vector.all(0), peers: vector.all(0) }
  }

  for block in 0..blocks.all {
    store(
      edit @in_regions,
      block * width,
      without(load(@in_regions, block * width), vector.all(bit)),
    )
  }

  var repeats: LaneSet = 0
  for first in 0..@masks.size by width {
    chunk = load(@masks, first)
    vector.for_each_lane(vector.lanes_where(k => chunk[k] == bit), lane => {
      added = rules.layout.spots.chunk(first + lane, blocks.full)
      for block in 0..blocks.full {
        spots[block].own = union(spots[block].own, added[block].own)
        spots[block].peers = union(spots[block].peers, added[block].peers)
      }

      repeats |= add_to_regions(blocks, rules, edit @in_regions, first + lane, bit, 0)
    })
  }

  @repeated = (@repeated & ~bit) | (if repeats == 0 { 0 } else { bit })
}

// Notes the digit in each of the cell's regions. Returns other than 0 if one of them from `first`
// on had it already.
inline fn add_to_regions(
  blocks: Blocks,
  rules: Rules,
  edit used: [DigitSet],
  cell: Cell,
  digit: DigitSet,
  first: Size,
) -> LaneSet {
  var repeats: u64 = 0
  spots = rules.geometry.layout.spots.chunk(cell, blocks.all)
  for block in 0..blocks.all {
    (own, before) = (spots[block].own, load(used, block * width))
    added = vector.of(k => if own[k] != 0 { digit } else { 0 })
    store(edit used, block * width, union(before, added))
    earlier_count = (first - block * width).clamp(0, width)
    repeats |= u64(vector.lanes_where(k => before[k] & added[k] != 0)) >> earlier_count
  }

  u32(repeats)
}

// Returns false if there's no solution. Each mask is one digit or all of them, but for the barred
// one.
simd fn Solver.start(edit self, barred: (Cell, Digit)?) -> Bool {
  simd512.enable()
  match (@rules.layout.blocks, @rules.geometry.layout.blocks) {
    (1, 1) => @start_in(Blocks { full: 1, all: 1 }, barred)
    (1, 2) => @start_in(Blocks { full: 1, all: 2 }, barred)
    (2, 2) => @start_in(Blocks { full: 2, all: 2 }, barred)
    (full, all) => @start_in(Blocks { full, all }, barred)
  }
}

// How many vectors cover the full regions, and all the regions. As in `by_blocks`, the usual
// numbers get their own copies of the code.
data Blocks { full: Size, all: Size }

inline fn Solver.start_in(edit self, blocks: Blocks, barred: (Cell, Digit)?) -> Bool {
  @pending_count = 0
  @clues.update(blocks, @rules, @masks)
  if @clues.repeated != 0 { return false }

  vector.copy_all(@clues.in_regions[..blocks.all * width], edit @clues.used[..blocks.all * width])
  for wave in @rules.region_waves {
    if not @spread_clues(blocks, wave) { return false }
  }

  for block in 0..blocks.full { @find_places(blocks, block, barred) }
  true
}

// A cell that this decides counts as a clue in the later regions.
inline fn Solver.spread_clues(edit self, blocks: Blocks, wave: RegionWave) -> Bool {
  var used = [u16(0); max_wave_regions]
  used.copy_from(@clues.used[wave.regions.first..wave.regions.first + max_wave_regions])
  first_new = @pending_count
  for chunk, slots in wave.slots {
    before = load(@masks, chunk * width)
    unwanted = vector.of(k => used[slots[k] % max_wave_regions])
    after = vector.of(k => {
      if (slots[k] < max_wave_regions) & has_several(before[k]) {
        before[k] & ~unwanted[k]
      } else {
        before[k]
      }
    })

    store(edit @masks, chunk * width, after)
    decided = vector.lanes_where(k => (after[k] != before[k]) & (not has_several(after[k])))
    vector.for_each_lane(
      decided,
      lane => @insert_pending(wave.ranks, first_new, chunk * width + lane),
    )
  }

  for cell in @pending[first_new..@pending_count] {
    digit = @masks[cell]
    if digit == 0
        or add_to_regions(blocks, @rules, edit @clues.used, cell, digit, wave.regions.end) != 0 {
      return false
    }
  }

  true
}

inline fn Solver.insert_pending(edit self, ranks: [u8], first: Size, cell: Cell) {
  var at = @pending_count
  while at > first and ranks[@pending[at - 1]] > ranks[cell] {
    @pending[at] = @pending[at - 1]
    at -= 1
  }

  @pending[at] = u16(cell)
  @pending_count += 1
}

// The places follow from the clues alone. They catch up with the masks as the pending cells are
// cleared from their peers.
inline fn Solver.find_places(edit self, blocks: Blocks, block: Size, barred: (Cell, Digit)?) {
  layout = @rules.layout
  var open = layout.every_position[block], scarce = vector.all(0)
  for bit in 0..@top_digit {
    open = without(open, @clues.spots[bit * blocks.full + block].own)
  }

  for bit in 0..@top_digit {
    Spot { own, peers } = @clues.spots[bit * blocks.full + block]
    var places = without(open, peers)
    if barred is some((cell, digit)) and digit == bit + 1 {
      places = without(places, layout.own(cell, block))
    }

    store(edit @places, (bit * blocks.full + block) * width, places)
    mask = u16(1) << bit
    scarce = vector.of(k => if (places[k] & (places[k] -% 1)) | own[k] == 0 {
      scarce[k] | mask
    } else {
      scarce[k]
    })
  }

  @scarce[block] = vector.choose(layout.every_position[block], scarce, vector.all(0))
}
