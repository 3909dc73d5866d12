"""Runs the built program, and checks what a page says."""
import itertools, os, re, subprocess
from xml.etree import ElementTree
from .picture_checks import check_picture
from .solver import Rules, cells_in
from .svg import Picture
from .text import Page, read_signs, read_text

GRADES = {
    "easy": ["Last cell", "Hidden single", "Naked single", "Rest of a sum", "Rise"],
    "medium": ["Range of a sum", "Combinations", "Locked digit", "Naked pair"],
    "hard": ["Arrangements", "Hidden pair", "Region total", "Naked triple", "Hidden triple"],
    "expert": ["X-wing", "Y-wing", "Two-link chain"],
}
LADDER = sum(GRADES.values(), [])
ZIGZAG_NOTE = "A digit may repeat inside a zigzag outline, unless another rule forbids that."
KEY = {
    "dashed": "The digits inside a dashed outline add up to its small number, with no repeats.",
    "zigzag": "The digits inside a zigzag outline add up to its small number.",
    "sign": "Each sign between two cells points at the smaller digit.",
}


def run(design, *options):
    return subprocess.run([os.environ["PROGRAM"], "-", *options], input=design, capture_output=True, text=True)


def output(design, *options):
    """What a run prints. It has to succeed."""
    result = run(design, *options)
    assert result.returncode == 0, result
    return result.stdout


def checked_page(design, grade, seed, *options):
    """Prints one puzzle in every form, makes all of the checks that suit any page, and returns the page."""
    options = [*options, "--seed", str(seed)] + (["--grade", grade] if grade else [])
    html, text = output(design, *options, "--html"), output(design, *options)
    page = checked_html(html)
    check_puzzle(page)
    assert read_text(text) == page, text
    assert page.summary.startswith(f"Grade: {grade or ''}"), page

    # Leaving out the answers changes nothing else.
    assert sheets(output(design, *options, "--html", "--no-answers")) == sheets(html)[:1]
    assert output(design, *options, "--no-answers") == text.split("Answer\n")[0]

    check_short_html(page, html, output(design, *options, "--html", "--short-rules"))
    check_short_text(page, text, output(design, *options, "--short-rules"))
    return page


def sheets(html):
    return re.findall(r"<section>.*?</section>", html, re.DOTALL)


def checked_html(html):
    """Returns the page, once its two pictures have been checked against its sentences."""
    question, answer = map(ElementTree.fromstring, sheets(html))
    heading, rules = question.findtext("h1"), [item.text for item in question.iter("li")]
    assert answer.findtext("h1") == f"Answer to {heading}"
    puzzle, solved = (Picture(sheet.find("{*}svg")) for sheet in [question, answer])
    if any(style == "zigzag" for _, _, style in puzzle.outlines):
        rules.remove(ZIGZAG_NOTE)
    assert not any("may repeat" in rule for rule in rules), rules
    assert solved.outlines == puzzle.outlines
    check_picture(puzzle, rules)
    check_picture(solved, rules)
    steps = [item.text for item in answer.iter("li")]
    return Page(heading, question.findtext("p"), puzzle.grid, rules, solved.grid, steps)


def check_puzzle(page):
    answer = {cell: int(digit) for cell, digit in page.answer.items()}
    check_answer_is_the_only_solution(page, answer)
    check_steps_reach_the_answer(page, answer)
    check_summary(page)


def check_answer_is_the_only_solution(page, answer):
    rules = Rules(page.rules, list(page.clues))
    assert list(itertools.islice(rules.solutions(rules.options(page.clues)), 2)) == [answer], page


def check_steps_reach_the_answer(page, answer):
    """Each agrees with the answer, and together they fill each empty cell once."""
    filled = []
    for step in page.steps:
        for conclusion in step.rsplit(", so ", 1)[1].split("; "):
            name, verb, rest = conclusion.split(" ", 2)
            [cell] = cells_in(name)
            assert (str(answer[cell]) in re.findall(r"\d+", rest)) == (verb == "is"), step
            if verb == "is":
                filled.append(cell)
    assert sorted(filled) == [cell for cell, clue in page.clues.items() if clue == "."], page


def check_summary(page):
    """It has the hardest deduction that a step names, its grade, and the number of clues."""
    hardest = max((step.split(". ")[0] for step in page.steps), key=LADDER.index)
    [grade] = [grade for grade in GRADES if hardest in GRADES[grade]]
    count = clue_count(page)
    clues = "1 clue" if count == 1 else f"{count:,} clues"
    assert page.summary == f"Grade: {grade}. Hardest deduction: {hardest.lower()}. {clues}.", page


def clue_count(page):
    return sum(clue != "." for clue in page.clues.values())


def check_symmetry(page, symmetry):
    shape = [[page.clues[at] != "." for at in cells] for _, cells in itertools.groupby(page.clues, lambda at: at[0])]
    moved = {
        "half-turn": [row[::-1] for row in shape[::-1]],
        "quarter-turn": [list(column) for column in zip(*shape[::-1])],
        "mirror": [row[::-1] for row in shape],
    }
    assert moved[symmetry] == shape, page


def check_short_rules(page, sentences, outlines, signs):
    """With the picture, they give just the page's rules, and state no sum or rise that it shows."""
    stated = lambda lines: Rules([page.rules[0], *lines], list(page.clues)).all()
    marks = {style for _, _, style in outlines} | ({"sign"} if signs else set())
    key = [line for mark, line in KEY.items() if mark in marks]
    start = [line for line in page.rules if line.startswith(("Fill", "No digit"))] + key
    end = [ZIGZAG_NOTE] if "zigzag" in marks else []
    kept = sentences[len(start) : len(sentences) - len(end)]
    assert sentences == start + kept + end and set(kept) <= set(page.rules), sentences

    cages = {cells for cells, _, style in outlines if style == "dashed"}
    shown = cages, {(cells, total) for cells, total, _ in outlines}, signs
    written = stated(line for line in sentences[1:] if line not in key + end)
    assert tuple(map(set.union, shown, written)) == stated(page.rules[1:]), sentences
    for line in kept:
        assert not all(map(set.issubset, stated([line]), shown)), f"the picture shows {line}"


def check_short_html(page, html, short):
    unlisted = lambda html: re.sub("<ul>.*?</ul>", "", html, flags=re.DOTALL)
    assert unlisted(short) == unlisted(html)
    question = ElementTree.fromstring(sheets(short)[0])
    picture, sentences = Picture(question.find("{*}svg")), [item.text for item in question.iter("li")]
    check_short_rules(page, sentences, picture.outlines, picture.rises)


def check_short_text(page, text, short):
    sentences = read_text(short).rules
    assert short.replace("\n".join(sentences), "\n".join(page.rules)) == text
    check_short_rules(page, sentences, set(), read_signs(short.split("\n\n")[1]))
