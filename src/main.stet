// setter DESIGN [OPTIONS]
//
// Reads the command line and the design, sets the puzzles on all cores, and prints them in order.
import cli
import cores
import io
import system
import ./book { Book, Count, Setback }
import ./design { Clues, Design, settles }
import ./design_file
import ./draft { Draft }
import ./geometry { Geometry }
import ./html_page
import ./messages
import ./own_puzzle
import ./pace
import ./pattern { ClueCount }
import ./printer { Look, print_pages }
import ./puzzle { Puzzle }
import ./request { Request }
import ./step { Grade }
import ./stock
import ./text_page { Sheet }
import ./wording { Wording }
import ./workshop { Workshop }

type Seed = Int where it >= 0

type ForwardCount = ClueCount where it.least <= it.most, "the range is backward"

// Sets number puzzles that have one solution and need no guessing.
data Options {
  design: cli.FileOrDash,
  count: Count = 1,            // how many puzzles to set
  grade: Grade?,               // set only puzzles of this grade
  clues: ForwardCount?,        // how many clues a puzzle has, such as 36 or 28-32
  seed: Seed?,                 // the same seed gives the same puzzles
  no_answers: Bool,            // leave out the answers and explanations
  short_rules: Bool,           // give a key to the picture, in place of the rules that it shows
  html: Bool,                  // write a web page to print, in place of text
  attempts: Count = 1000,      // how many grids to try for each puzzle
  guesses: Count = 1_000_000,  // how long to search for a way to fill each grid
  stats: Bool,                 // report the speed on standard error
}

Options is cli.Cli {
  design as "DESIGN", count as "-n --count", grade as "-g --grade", clues as "--clues N"
}

// Each puzzle that goes on a page has just the rules that were read from the editor's file, and
// the clues that were asked for there and on the command line.
claim before html_page.page(_, puzzle, _, _) {
  any design_file.parse(_) returned drawn {
    any cli.read<Options>(_, _, _, _, _) returned options { is_wanted(puzzle, drawn, options) }
  }
}

claim before Sheet.add_page(_, _, puzzle, _, _) {
  any design_file.parse(_) returned drawn {
    any cli.read<Options>(_, _, _, _, _) returned options { is_wanted(puzzle, drawn, options) }
  }
}

spec fn is_wanted(puzzle: Puzzle, drawn: Design, options: Options) -> Bool {
  settles(puzzle.design, drawn) and pattern.is_as_asked(drawn, options.clues, puzzle.clues)
}

data Unmeetable { message: Text }
data Shortfall { message: Text }

fn read_text(file: cli.FileOrDash) -> Text {
  io.reader_or_stdin(file.path()).read_all().utf8_lossy()
}

fn check_count(design: Design, wanted: ClueCount) {
  possible = pattern.possible_counts(design)
  if possible.any(count => wanted.has(count)) { return }
  below = possible.filter(count => count < wanted.least).last_items(1).map(count => "{count}")
  above = possible.filter(count => count > wanted.most).first_items(1).map(count => "{count}")
  fail Unmeetable {
    message: "no choice of cells meets --clues {wanted}, given the design and that a puzzle needs an empty cell. The nearest count is {(below + above).join(" or ")}",
  }
}

fn request_for(options: Options) -> Request {
  Request {
    seed: options.seed else Random.below(1_000_000_000),
    grade: options.grade,
    clue_count: options.clues,
    max_attempts: options.attempts,
    max_guesses: options.guesses,
  }
}

// Sets and prints a batch at a time, until the book is full or the run has to stop.
fn print_new_puzzles(workshop: Workshop, look: Look, edit book: Book) -> Setback? {
  while not book.is_full() {
    first_page = book.page_count() + 1
    count = pace.batch_size(book, workshop.design.cell_count(), cores.count())
    setback = book.extend(stock.draft(workshop, book.next_source, count, cores.count()))
    print_pages(workshop, look, book, first_page)
    if setback is not none { return setback }
  }

  none
}

// The editor's own puzzle is the only one that its design has, so a second would be a repeat.
fn print_own_puzzle(workshop: Workshop, look: Look, edit book: Book, clues: Clues) -> Setback? {
  puzzle = workshop.check_own(clues) catch flaw {
    fail Shortfall { message: messages.describe_flaw(flaw, workshop.design) }
  }

  _ = book.extend([:found(Draft.new(clues, puzzle.solution), 0)])
  print_pages(workshop, look, book, 1)
  if book.is_full() { none } else { Setback { number: 2, cause: :only_repeats } }
}

fn print_stats(book: Book, elapsed: Duration) {
  puzzles = book.page_count().with_noun("puzzle", "puzzles")
  io.print_error("{puzzles}, {book.trial_count.with_commas()} trial solves, {elapsed.ms()} ms")
}

fn run(options: Options) {
  design = design_file.parse(read_text(options.design))
  if options.clues is some(wanted) { check_count(design, wanted) }
  request = request_for(options)
  words = Wording.new(design, is_short: options.short_rules)
  sheet = Sheet.new(design, words)
  look = Look { is_html: options.html, with_answer: not options.no_answers, words, sheet }

  start = Clock.monotonic()
  workshop = Workshop.new(design, Geometry.new(design), request)
  var book = Book.new(options.count, options.attempts)
  stop = match own_puzzle.clues_in(design, options.clues) {
    some(clues) => print_own_puzzle(workshop, look, edit book, clues)
    none => print_new_puzzles(workshop, look, edit book)
  }

  if stop is some(setback) {
    fail Shortfall { message: messages.describe_setback(setback, design, request) }
  }

  if options.stats { print_stats(book, Clock.monotonic() - start) }
}

fn report(exit_code: u8, message: Str) -> u8 {
  io.report(exit_code, "setter: {system.unquoted_line(message)}")
}

fn main() -> u8 {
  options = cli.read<Options>("setter") catch e { return cli.report(e) }
  run(options) catch e {
    return match e {
      Shortfall { message } => report(1, message)
      Unmeetable { message } => report(2, message)
      design_file.Mistake(mistake) => report(2, "line {mistake.line_number}: {mistake.message}")
      io.Error { reason: :closed, .. } => 141  // as for any program whose reader has gone
      io.Error(error) => report(2, "{error}")
    }
  }

  0
}
