// Puzzles as a web page to print. Each puzzle and each answer starts a new sheet.
import markup
import ./outline { SumOutline }
import ./picture
import ./puzzle { Puzzle }
import ./wording { Wording }

const style: Html = embed "style.html"

// This goes before the first page. HTML needs nothing after the last.
pub fn opening(title: Str) -> Text {
  html: Html =
    "<!doctype html>\n<html lang='en'><meta charset='utf-8'><title>{title}</title>\n{style}"
  html.into_text()
}

pub fn page(words: Wording, puzzle: Puzzle, heading: Str, with_answer: Bool) -> Text {
  outlines = outline.sum_outlines(puzzle.design)
  var text = question(words, puzzle, outlines, heading).into_text() + "\n"
  if with_answer {
    text.add("{answer(words, puzzle, outlines, heading).text()}\n")
  }

  text
}

fn question(words: Wording, puzzle: Puzzle, outlines: [SumOutline], heading: Str) -> Html {
  rules = words.rules(puzzle.design.sums, outlines).lines().map(rule => item(rule))
  """
    <section>
    <h1>{heading}</h1>
    <p>{wording.summary(puzzle)}</p>
    {picture.svg(puzzle.design, outlines, puzzle.clues, none)}
    <ul>{rules}</ul>
    <p>{wording.notation}</p>
    </section>
    """
}

fn answer(words: Wording, puzzle: Puzzle, outlines: [SumOutline], heading: Str) -> Html {
  """
    <section>
    <h1>Answer to {heading}</h1>
    {picture.svg(puzzle.design, outlines, puzzle.clues, puzzle.solution)}
    <p>{wording.pencil_marks}</p>
    <ol>{puzzle.steps.map(step => item(words.step(step)))}</ol>
    </section>
    """
}

fn item(text: Str) -> Html { "<li>{text}</li>\n" }
