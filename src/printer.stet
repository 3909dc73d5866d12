// Finishes a book's puzzles and writes their pages on all cores, and prints them in order.
import cores
import io
import ./book { Book }
import ./draft { Draft }
import ./html_page
import ./pace
import ./text_page { Sheet }
import ./wording { Wording }
import ./workshop { Workshop }

// Texts of one size can reuse each other's memory.
const usual_text_size = 32_000

pub data Look { is_html: Bool, with_answer: Bool, words: read Wording, sheet: read Sheet }

fn add_page(edit out: Text, workshop: Workshop, look: Look, number: Int, draft: Draft) {
  puzzle = workshop.finish(draft)
  heading = "{workshop.design.title}, no. {number} (seed {workshop.request.seed})"
  if look.is_html {
    if number == 1 { out.add(html_page.opening(workshop.design.title)) }
    out.add(html_page.page(look.words, puzzle, heading, look.with_answer))
  } else {
    look.sheet.add_page(edit out, puzzle, heading, look.with_answer)
  }
}

// Prints the book's pages from number `first` on.
pub fn print_pages(workshop: Workshop, look: Look, book: Book, first: Int) {
  end = book.page_count() + 1
  per_write = pace.pages_per_write(workshop.design.cell_count())
  starts = List.filled_by((end - first).ceil_div(per_write), at => first + at * per_write)
  _ = cores.fold(
    starts,
    :in_order,
    0,
    start => {
      var out = ""
      out.reserve(usual_text_size)
      for number in start..min(start + per_write, end) {
        add_page(edit out, workshop, look, number, book.draft(number))
      }

      out
    },
    (edit _, take text) => io.write_stdout(text),
  )
}
