// A puzzle's rules, grade and steps, in plain words. Every kind of page uses these.
import ./design { Cell, Design, Region, Sum }
import ./digits { Digit, DigitSet }
import ./outline { SumOutline }
import ./puzzle { Puzzle }
import ./step { Change, Link, Reason, Step }

pub const notation = "A name such as r2c5 means row 2, column 5."

pub const pencil_marks = "Pencil in each digit that a cell's regions allow. Whenever you place a digit, rub it out of the cells that share a region with it."

const dashed_key = "The digits inside a dashed outline add up to its small number, with no repeats."
const zigzag_key = "The digits inside a zigzag outline add up to its small number."
const sign_key = "Each sign between two cells points at the smaller digit."

const may_repeat_note =
  "A digit may repeat inside a zigzag outline, unless another rule forbids that."

// The words that all of a design's puzzles share. A drawing can't show every design clearly, so the
// sentences state all of the rules, each on a line of its own. Short rules have a key to the
// picture in place of the sentences that only repeat it.
pub type Wording {
  is_short: Bool,
  regions: [Region],
  cell_names: List<Text>,
  region_rules: Text,
  sum_rules: List<SumRule>,
  rise_rules: Text,
}

// The text on each side of the total.
data SumRule { before: Text, after: Text, is_cage: Bool }

pub fn Wording.new(design: Design, is_short: Bool = false) -> Wording {
  var lines: List<Text> = ["Fill each cell with a digit from 1 to {design.top_digit}."]
  for region in design.regions {
    if region_rule(design, region) is some(line) { lines.push_unique(line) }
  }

  Wording {
    is_short,
    regions: design.regions,
    cell_names: List.filled_by(design.cell_count(), cell => design.cell_name(cell)),
    region_rules: lines.join("\n") + "\n",
    sum_rules: design.sum_cells().map(cells => sum_rule(design, cells)),
    rise_rules: rise_rules(design).map(line => line + "\n").join(""),
  }
}

pub fn summary(puzzle: Puzzle) -> Text {
  clues = puzzle.clue_count().with_noun("clue", "clues")
  "Grade: {puzzle.grade().name}. Hardest deduction: {puzzle.hardest.title.lower_ascii()}. {clues}."
}

// `outlines` are those in the page's own picture.
pub fn Wording.add_rules(self, edit out: Text, sums: [Sum], outlines: [SumOutline]) {
  out.add(@region_rules)
  if @is_short { @add_key(edit out, outlines) }
  for at, rule in @sum_rules {
    if @is_short and outlines.any(each => each.shows(sums[at], rule.is_cage)) { continue }
    out.add("{rule.before}{sums[at].total}{rule.after}")
  }

  if not @is_short { out.add(@rise_rules) }
  if has_zigzag(outlines) { out.add("{may_repeat_note}\n") }
}

fn Wording.add_key(self, edit out: Text, outlines: [SumOutline]) {
  if outlines.any(each => each.is_dashed) { out.add("{dashed_key}\n") }
  if has_zigzag(outlines) { out.add("{zigzag_key}\n") }

  // Text and HTML both have a sign for every rise.
  if not @rise_rules.is_empty() { out.add("{sign_key}\n") }
}

fn has_zigzag(outlines: [SumOutline]) -> Bool { outlines.any(each => not each.is_dashed) }

pub fn Wording.rules(self, sums: [Sum], outlines: [SumOutline]) -> Text {
  var out = ""
  @add_rules(edit out, sums, outlines)
  out
}

fn sum_rule(design: Design, cells: [Cell]) -> SumRule {
  is_cage = design.is_cage(cells)
  SumRule {
    before: "{cell_names(design, cells).join(" + ")} = ",
    after: if is_cage { ", with no repeats.\n" } else { ".\n" },
    is_cage,
  }
}

fn region_rule(design: Design, region: Region) -> Text? {
  match region.kind {
    :row => "No digit repeats in a row."
    :column => "No digit repeats in a column."
    :diagonal => "No digit repeats on either long diagonal."
    :box => {
      width = region.cells.count(cell => cell / design.columns == region.cells[0] / design.columns)
      "No digit repeats in a box, which is {region.cells.size / width} high and {width} wide."
    }
    :drawn | :listed =>
      "No digit repeats in {region.name}: {cell_names(design, region.cells).join(" ")}."
    :cage => none  // It's stated with its sum.
  }
}

// Rises that follow on from each other are written as one chain.
fn rise_rules(design: Design) -> List<Text> {
  var chains = List<List<Cell>>()
  for at, rise in design.rises {
    if at == 0 or design.rises[at - 1].high != rise.low { chains.push([rise.low]) }
    chains[chains.size - 1].push(rise.high)
  }

  chains.map(chain => "{cell_names(design, chain).join(" < ")}.")
}

fn cell_names(design: Design, cells: [Cell]) -> List<Text> {
  cells.map(cell => design.cell_name(cell))
}

pub fn Wording.step(self, step: Step) -> Text {
  var out = ""
  @add_step(edit out, step)
  out
}

pub fn Wording.add_step(self, edit out: Text, step: Step) {
  out.add("{step.technique.title}. ")
  @add_reason(edit out, step.deduction.reason)
  out.add(", so ")
  @add_change(edit out, step.deduction.change)
  out.push('.')
}

inline fn Wording.name(self, cell: Cell) -> Str { @cell_names[cell] }

inline fn Wording.region_name(self, region: Size) -> Str { @regions[region].name }

fn Wording.add_reason(self, edit out: Text, reason: Reason) {
  match reason {
    :last_cell(region) => out.add("Just one cell of {@region_name(region)} is empty")
    :only_place(region, digit) =>
      out.add("There's just one place for {digit} in {@region_name(region)}")
    :only_digit(cell) => out.add("Every other digit is ruled out of {@name(cell)}")
    :remainder(sum, rest) => {
      @add_equation(edit out, sum)
      out.add(", with {sum.total - rest.total} filled in")
    }
    :below(rise, most) =>
      out.add("{@name(rise.low)} is below {@name(rise.high)}, which is at most {most}")
    :above(rise, least) =>
      out.add("{@name(rise.high)} is above {@name(rise.low)}, which is at least {least}")
    :range(sum, cell, least, most) => {
      @add_equation(edit out, sum)
      out.add(", and without {@name(cell)} that comes to between {least} and {most}")
    }
    :combinations(sum, rest, sets) => {
      @add_narrowed_equation(edit out, sum, rest)
      out.add(", which can only be made of ")
      for at, set in sets {
        add_separator(edit out, at, sets.size, "or")
        digits.for_each(set, digit => out.add("{digit}+"))
        _ = out.pop()
      }
    }
    :arrangements(sum, rest) => {
      @add_narrowed_equation(edit out, sum, rest)
      out.add(", and some marks are in no way of making that")
    }
    :leftover(region, open_total, parts, rest) => {
      out.add("The empty cells of {@region_name(region)} total {open_total}, and taking away ")
      for at, part in parts {
        add_separator(edit out, at, parts.size, "and")
        @add_equation(edit out, part)
      }

      out.add(" leaves ")
      @add_equation(edit out, rest)
    }
    :locked(region, digit, places) => {
      out.add("The {digit} of {@region_name(region)} has to be in ")
      @add_cells(edit out, places, "or")
    }
    :naked_set(region, cells, set) => {
      out.add("In {@region_name(region)}, ")
      @add_cells(edit out, cells, "and")
      out.add(" use up ")
      add_digits(edit out, set, "and")
    }
    :hidden_set(region, cells, set) => {
      out.add("In {@region_name(region)}, ")
      add_digits(edit out, set, "and")
      out.add(" fit only in ")
      @add_cells(edit out, cells, "and")
    }
    :x_wing(digit, first, second) => {
      out.add("The {@link(digit, first)}, and the {@link(digit, second)}.")
      out.add(" That puts it in {@name(first.from)} and {@name(second.from)},")
      out.add(" or in {@name(first.to)} and {@name(second.to)}")
    }
    :y_wing(pivot, pivot_marks, first, second, digit) => {
      out.add("{@name(pivot)} is ")
      add_digits(edit out, pivot_marks, "or")
      out.add(", and either way that leaves only {digit} in {@name(first)} or {@name(second)}")
    }
    :chain(digit, first, second) => {
      out.add("The {@link(digit, first)}, and the {@link(digit, second)}.")
      out.add(" It can't be in both {@name(first.to)} and {@name(second.from)},")
      out.add(" which puts it in {@name(first.from)} or {@name(second.to)}")
    }
  }
}

fn Wording.link(self, digit: Digit, link: Link) -> Text {
  "{digit} of {@region_name(link.region)} is in {@name(link.from)} or {@name(link.to)}"
}

fn Wording.add_change(self, edit out: Text, change: Change) {
  match change {
    :place(cell, digit) => out.add("{@name(cell)} is {digit}")
    :remove(removals) => for at, removal in removals {
      if at > 0 { out.add("; ") }
      out.add("{@name(removal.cell)} isn't ")
      add_digits(edit out, removal.digits, "or")
    }
  }
}

fn Wording.add_equation(self, edit out: Text, sum: Sum) {
  for at, cell in sum.cells {
    if at > 0 { out.add(" + ") }
    out.add(@name(cell))
  }

  out.add(" = {sum.total}")
}

fn Wording.add_narrowed_equation(self, edit out: Text, sum: Sum, rest: Sum) {
  @add_equation(edit out, sum)
  if rest == sum { return }
  out.add(" leaves ")
  @add_equation(edit out, rest)
}

fn Wording.add_cells(self, edit out: Text, cells: [Cell], conjunction: Str) {
  for at, cell in cells {
    add_separator(edit out, at, cells.size, conjunction)
    out.add(@name(cell))
  }
}

inline fn add_digits(edit out: Text, set: DigitSet, conjunction: Str) {
  var at = 0
  digits.for_each(set, digit => {
    add_separator(edit out, at, set.count_ones(), conjunction)
    out.add_int(digit)
    at += 1
  })
}

// Adds what goes before an item of a list such as "a, b and c".
inline fn add_separator(edit out: Text, at: Int, count: Int, conjunction: Str) {
  if at == 0 { return }
  if at < count - 1 { out.add(", ") } else { out.add(" {conjunction} ") }
}
