// setter DESIGN [OPTIONS]
//
// Reads the command line and the design, sets the puzzles on all cores, and prints them in order.
import cli
import cores
import io
import system
import ./book { Book, Count }
import ./design { Clues, Design, settles }
import ./design_file
import ./draft { Draft }
import ./geometry { Geometry }
import ./html_page
import ./messages
import ./own_puzzle
import ./pace
import ./pattern { ClueCount }
import ./puzzle { Puzzle }
import ./request { Request }
import ./setter { Ending }
import ./step { Grade }
import ./stock
import ./text_page { Sheet }
import ./wording { Wording }
import ./workshop { Workshop }

// Texts of one size can reuse each other's memory.
const usual_text_size = 32_000

type Seed = Int where it >= 0

type ForwardCount = ClueCount where it.least <= it.most, "the range is backward"

// Sets number puzzles that have one solution and need no guessing.
data Options {
  design: cli.FileOrDash,
  count: Count = 1,            // how many puzzles to set
  grade: Grade?,               // set only puzzles of this grade
  clues: ForwardCount?,        // how many clues a puzzle has, such as 36 or 28-32
  seed: Seed?,                 // the same seed gives the same puzzles
  no_answers: Bool,            // leave out the answers and explanations
  short_rules: Bool,           // give a key to the picture, in place of the rules that it shows
  html: Bool,                  // write a web page to print, in place of text
  attempts: Count = 1000,      // how many grids to try for each puzzle
  guesses: Count = 1_000_000,  // how long to search for a way to fill each grid
  stats: Bool,                 // report the speed on standard error
}

Options is cli.Cli {
  design as "DESIGN", count as "-n --count", grade as "-g --grade", clues as "--clues N"
}

// Each puzzle that goes on a page has just the rules that were read from the editor's file, and
// the clues that were asked for there and on the command line.
claim before html_page.page(_, puzzle, _, _) {
  any design_file.parse(_) returned drawn {
    any cli.read<Options>(_, _, _, _, _) returned options { is_wanted(puzzle, drawn, options) }
  }
}

claim before Sheet.add_page(_, _, puzzle, _, _) {
  any design_file.parse(_) returned drawn {
    any cli.read<Options>(_, _, _, _, _) returned options { is_wanted(puzzle, drawn, options) }
  }
}

spec fn is_wanted(puzzle: Puzzle, drawn: Design, options: Options) -> Bool {
  settles(puzzle.design, drawn) and pattern.is_as_asked(drawn, options.clues, puzzle.clues)
}

data Look { is_html: Bool, with_answer: Bool, words: read Wording, sheet: read Sheet }

fn add_page(edit out: Text, workshop: Workshop, look: Look, number: Int, draft: Draft) {
  puzzle = workshop.finish(draft)
  heading = "{workshop.design.title}, no. {number} (seed {workshop.request.seed})"
  if look.is_html {
    if number == 1 { out.add(html_page.opening(workshop.design.title)) }
    out.add(html_page.page(look.words, puzzle, heading, look.with_answer))
  } else {
    look.sheet.add_page(edit out, puzzle, heading, look.with_answer)
  }
}

// Prints the book's pages from number `first` on.
fn print_pages(workshop: Workshop, look: Look, book: Book, first: Int) {
  end = book.page_count() + 1
  per_write = pace.pages_per_write(workshop.design.cell_count())
  starts = List.filled_by((end - first).ceil_div(per_write), at => first + at * per_write)
  _ = cores.fold(
    starts,
    :in_order,
    0,
    start => {
      var out = ""
      out.reserve(usual_text_size)
      for number in start..min(start + per_write, end) {
        add_page(edit out, workshop, look, number, book.draft(number))
      }

      out
    },
    (edit _, take text) => io.write_stdout(text),
  )
}

data Unmeetable { message: Text }
data Shortfall { message: Text }

fn check_count(design: Design, wanted: ClueCount) {
  possible = pattern.possible_counts(design)
  if possible.any(count => wanted.has(count)) { return }
  below = possible.filter(count => count < wanted.least).last_items(1).map(count => "{count}")
  above = possible.filter(count => count > wanted.most).first_items(1).map(count => "{count}")
  fail Unmeetable {
    message: "no choice of cells meets --clues {wanted}, given the design and that a puzzle needs an empty cell. The nearest count is {(below + above).join(" or ")}",
  }
}

// The editor's own puzzle is the only one that its design has.
fn own_ending(workshop: Workshop, clues: Clues, number: Int) -> Ending {
  if number > 1 { return :failed(:only_repeats) }
  puzzle = workshop.check_own(clues) catch flaw {
    fail Shortfall { message: messages.describe_flaw(flaw, workshop.design) }
  }

  :found(Draft.new(clues, puzzle.solution), 0)
}

fn run(options: Options) {
  design = design_file.parse(io.reader_or_stdin(options.design.path()).read_all().utf8_lossy())
  if options.clues is some(wanted) { check_count(design, wanted) }
  request = Request {
    seed: options.seed else Random.below(1_000_000_000),
    grade: options.grade,
    clue_count: options.clues,
    max_attempts: options.attempts,
    max_guesses: options.guesses,
  }

  words = Wording.new(design, is_short: options.short_rules)
  sheet = Sheet.new(design, words)
  look = Look { is_html: options.html, with_answer: not options.no_answers, words, sheet }
  start = Clock.monotonic()
  workshop = Workshop.new(design, Geometry.new(design), request)
  var book = Book.new(options.count, options.attempts)
  own_clues = own_puzzle.clues_in(design, options.clues)
  while not book.is_full() {
    first = book.page_count() + 1
    endings = if own_clues is some(clues) {
      [own_ending(workshop, clues, first)]
    } else {
      count = pace.batch_size(book, design.cell_count(), cores.count())
      stock.draft(workshop, book.next_source, count, cores.count())
    }

    setback = book.extend(endings)
    print_pages(workshop, look, book, first)
    if setback is some(reason) {
      fail Shortfall { message: messages.describe_setback(reason, design, request) }
    }
  }

  if options.stats {
    elapsed = Clock.monotonic() - start
    puzzles = options.count.with_noun("puzzle", "puzzles")
    io.print_error("{puzzles}, {book.trial_count.with_commas()} trial solves, {elapsed.ms()} ms")
  }
}

fn report(exit_code: u8, message: Str) -> u8 {
  io.report(exit_code, "setter: {system.unquoted_line(message)}")
}

fn main() -> u8 {
  options = cli.read<Options>("setter") catch e { return cli.report(e) }
  run(options) catch e {
    return match e {
      Shortfall { message } => report(1, message)
      Unmeetable { message } => report(2, message)
      design_file.Mistake(mistake) => report(2, "line {mistake.line_number}: {mistake.message}")
      io.Error { reason: :closed, .. } => 141  // as for any program whose reader has gone
      io.Error(error) => report(2, "{error}")
    }
  }

  0
}
