#!/usr/bin/env python3
"""Checks the built program's pages as a reader would, knowing only what's printed on them."""
import itertools, os, pathlib, random, re, subprocess
from xml.etree import ElementTree
from pages.picture_checks import TINT_COUNT, check_picture, check_pictures_fit
from pages.solver import Rules, cells_in
from pages.svg import Picture
from pages.text import Page, read_signs, read_text

DESIGNS = pathlib.Path(__file__).parent.parent / "designs"
LARGEST = "grid 32x32 digits 16\nboxes 4x4\nboxes 1x16\nboxes 16x1\n"
GRADES = {
    "easy": ["Last cell", "Hidden single", "Naked single", "Rest of a sum", "Rise"],
    "medium": ["Range of a sum", "Combinations", "Locked digit", "Naked pair"],
    "hard": ["Arrangements", "Hidden pair", "Region total", "Naked triple", "Hidden triple"],
    "expert": ["X-wing", "Y-wing", "Two-link chain"],
}
LADDER = sum(GRADES.values(), [])
ZIGZAG_NOTE = "A digit may repeat inside a zigzag outline, unless another rule forbids that."
KEY = {
    "dashed": "The digits inside a dashed outline add up to its small number, with no repeats.",
    "zigzag": "The digits inside a zigzag outline add up to its small number.",
    "sign": "Each sign between two cells points at the smaller digit.",
}


def sheets(html):
    return re.findall(r"<section>.*?</section>", html, re.DOTALL)


def read_html(html):
    question, answer = map(ElementTree.fromstring, sheets(html))
    heading, rules = question.findtext("h1"), [item.text for item in question.iter("li")]
    assert answer.findtext("h1") == f"Answer to {heading}"
    puzzle, solved = (Picture(sheet.find("{*}svg")) for sheet in [question, answer])
    if any(style == "zigzag" for _, _, style in puzzle.outlines):
        rules.remove(ZIGZAG_NOTE)
    assert not any("may repeat" in rule for rule in rules), rules
    assert solved.outlines == puzzle.outlines
    check_picture(puzzle, rules)
    check_picture(solved, rules)
    steps = [item.text for item in answer.iter("li")]
    return Page(heading, question.findtext("p"), puzzle.grid, rules, solved.grid, steps)


def check_page(page):
    answer = {cell: int(digit) for cell, digit in page.answer.items()}
    rules = Rules(page.rules, list(page.clues))
    any_digit = range(1, rules.top + 1)
    options = {at: frozenset(any_digit if clue == "." else [int(clue)]) for at, clue in page.clues.items()}
    assert list(itertools.islice(rules.solutions(options), 2)) == [answer], page

    filled, used = [], []
    for step in page.steps:
        used.append(step.split(". ")[0])
        for conclusion in step.rsplit(", so ", 1)[1].split("; "):
            name, verb, rest = conclusion.split(" ", 2)
            [cell] = cells_in(name)
            assert (str(answer[cell]) in re.findall(r"\d+", rest)) == (verb == "is"), step
            if verb == "is":
                filled.append(cell)
    assert sorted(filled) == [cell for cell, clue in page.clues.items() if clue == "."], page

    hardest = max(used, key=LADDER.index)
    [grade] = [grade for grade in GRADES if hardest in GRADES[grade]]
    count = len(answer) - len(filled)
    clues = "1 clue" if count == 1 else f"{count:,} clues"
    assert page.summary == f"Grade: {grade}. Hardest deduction: {hardest.lower()}. {clues}.", page


def check_short_rules(page, sentences, outlines, signs):
    """With the picture, they give just the page's rules, and state no sum or rise that it shows."""
    stated = lambda lines: Rules([page.rules[0], *lines], list(page.clues)).all()
    marks = {style for _, _, style in outlines} | ({"sign"} if signs else set())
    key = [line for mark, line in KEY.items() if mark in marks]
    start = [line for line in page.rules if line.startswith(("Fill", "No digit"))] + key
    end = [ZIGZAG_NOTE] if "zigzag" in marks else []
    kept = sentences[len(start) : len(sentences) - len(end)]
    assert sentences == start + kept + end and set(kept) <= set(page.rules), sentences

    cages = {cells for cells, _, style in outlines if style == "dashed"}
    shown = cages, {(cells, total) for cells, total, _ in outlines}, signs
    written = stated(line for line in sentences[1:] if line not in key + end)
    assert tuple(map(set.union, shown, written)) == stated(page.rules[1:]), sentences
    for line in kept:
        assert not all(map(set.issubset, stated([line]), shown)), f"the picture shows {line}"


def check_short_html(page, html, short):
    unlisted = lambda html: re.sub("<ul>.*?</ul>", "", html, flags=re.DOTALL)
    assert unlisted(short) == unlisted(html)
    question = ElementTree.fromstring(sheets(short)[0])
    picture, sentences = Picture(question.find("{*}svg")), [item.text for item in question.iter("li")]
    check_short_rules(page, sentences, picture.outlines, picture.rises)


def check_short_text(page, text, short):
    sentences = read_text(short).rules
    assert short.replace("\n".join(sentences), "\n".join(page.rules)) == text
    check_short_rules(page, sentences, set(), read_signs(short.split("\n\n")[1]))


def run(design, *options):
    command = [os.environ["PROGRAM"], "-", *options]
    return subprocess.run(command, input=design, stdout=subprocess.PIPE, text=True, check=True).stdout


def check(design, grade, seed, *options):
    options = [*options, "--seed", str(seed)] + (["--grade", grade] if grade else [])
    html, text = run(design, *options, "--html"), run(design, *options)
    page = read_html(html)
    check_page(page)
    assert read_text(text) == page, text
    assert page.summary.startswith(f"Grade: {grade or ''}"), page

    # Leaving out the answers changes nothing else.
    assert sheets(run(design, *options, "--html", "--no-answers")) == sheets(html)[:1]
    assert run(design, *options, "--no-answers") == text.split("Answer\n")[0]

    check_short_html(page, html, run(design, *options, "--html", "--short-rules"))
    check_short_text(page, text, run(design, *options, "--short-rules"))
    return page


def check_random_design(seed):
    """Draws rules that some grid keeps, and expects the page to state just those."""
    rng = random.Random(seed)
    rows, columns, top = rng.randint(2, 4), rng.randint(2, 5), rng.choice([5, 6, 12])
    digits = rng.sample(range(1, top + 1), top)
    grid = {(r + 1, c + 1): digits[(r + c) % top] for r in range(rows) for c in range(columns)}
    names = lambda cells: " ".join(f"r{r}c{c}" for r, c in cells)
    lines = [f"grid {rows}x{columns} digits {top}", "title <b>Odd & 'even'", "rows"]
    regions = {frozenset(cell for cell in grid if cell[0] == row + 1) for row in range(rows)}
    sums, rises = [], set()
    for kind in ["sum"] + rng.choices(["region", "sum", "cage", "rise"], k=6):
        r, c = rng.randint(1, rows - 1), rng.randint(1, columns - 1)
        block = [(r, c), (r, c + 1), (r + 1, c), (r + 1, c + 1)]
        cells = rng.sample(rng.choice([block, list(grid)]), rng.randint(1, 4))
        if kind == "rise":
            cells = sorted([block[0], rng.choice(block[1:3])], key=grid.get)
            rises.add(tuple(cells))
        if kind in ["region", "cage"]:
            cells = list({grid[cell]: cell for cell in cells}.values())
            regions.add(frozenset(cells))
        if kind in ["sum", "cage"]:
            sums.append((cells, rng.choice([None, sum(map(grid.get, cells))])))
            kind += f" {sums[-1][1] or '?'}"
        lines.append(f"{kind} {names(cells)}")

    page = check("\n".join(lines), None, seed)
    held = lambda cells: sum(int(page.answer[cell]) for cell in cells)
    sums = {(frozenset(cells), total or held(cells)) for cells, total in sums}
    stated = Rules(page.rules, list(page.clues))
    assert (stated.top, list(page.clues), stated.all()) == (top, list(grid), (regions, sums, rises)), lines


def check_random_drawing(seed):
    """Draws regions that may have gaps between them, and lists up to a dozen more."""
    rng = random.Random(seed)
    rows, columns = rng.randint(2, 4), rng.randint(2, 4)
    cells = list(itertools.product(range(1, rows + 1), range(1, columns + 1)))
    labels = dict(zip(cells, rng.choices(rng.choice(["abc", "a.", "abc..", "abcdef..."]), k=len(cells))))
    drawn = [[cell for cell in cells if labels[cell] == label] for label in set(labels.values()) - {"."}]
    listed = rng.sample(cells, min(len(cells), rng.choice([0, 12])))
    lines = [f"grid {rows}x{columns} digits {max([4, *map(len, drawn)])}", "sum ? r1c1", "regions"]
    lines += [" ".join(labels[cell] for cell in cells if cell[0] == row + 1) for row in range(rows)]
    lines += [f"region r{r}c{c}" for r, c in listed]

    page = check("\n".join(lines), None, seed)
    assert sorted(Rules(page.rules, cells).regions) == sorted(drawn + [[cell] for cell in listed]), lines


def drawing(marks):
    rows = itertools.groupby(sorted(marks), lambda cell: cell[0])
    return "clues\n" + "".join(" ".join(map(marks.get, cells)) + "\n" for _, cells in rows)


def check_symmetry(page, symmetry):
    shape = [[page.clues[at] != "." for at in cells] for _, cells in itertools.groupby(page.clues, lambda at: at[0])]
    moved = {
        "half-turn": [row[::-1] for row in shape[::-1]],
        "quarter-turn": [list(column) for column in zip(*shape[::-1])],
        "mirror": [row[::-1] for row in shape],
    }
    assert moved[symmetry] == shape, page


def check_chosen_clues(name, symmetry, seed):
    """Asks for a puzzle that's partly like one that was set, and then draws the whole of it."""
    rng, design = random.Random(seed), sample(name) + f"symmetry {symmetry}\n"
    first = check(design, None, seed)
    check_symmetry(first, symmetry)

    drawn = lambda clue: clue if clue == "." else rng.choice([clue, "?"])
    marks = {cell: drawn(clue) if rng.random() < 0.1 else "*" for cell, clue in first.clues.items()}
    least = sum(clue != "." for clue in first.clues.values()) + 4
    page = check(design + drawing(marks), None, seed + 1, "--clues", f"{least}-{least + 1}")
    check_symmetry(page, symmetry)
    assert least <= sum(clue != "." for clue in page.clues.values()) <= least + 1, page
    for cell, mark in marks.items():
        assert mark in ["*", page.clues[cell]] or (mark == "?" and page.clues[cell] != "."), page

    if name != "killer":  # Its totals are left to the setter.
        assert check(design + drawing(page.clues), None, seed + 1) == page


def check_own_puzzle(design, seed):
    """Spoils a puzzle by taking a clue away or changing one, and expects to be told the truth."""
    rng = random.Random(seed)
    page = read_text(run(design, "--seed", str(seed)))
    rules = Rules(page.rules, list(page.clues))
    changed = rng.choice([cell for cell, clue in page.clues.items() if clue != "."])
    clues = {**page.clues, changed: rng.choice([".", str(rng.randint(1, rules.top))])}
    options = {at: frozenset(range(1, rules.top + 1) if clue == "." else [int(clue)]) for at, clue in clues.items()}
    count = len(list(itertools.islice(rules.solutions(options), 2)))

    result = subprocess.run([os.environ["PROGRAM"], "-"], input=design + drawing(clues), capture_output=True, text=True)
    if result.returncode == 0:
        check_page(read_text(result.stdout))
        assert read_text(result.stdout).clues == clues
        return
    assert (result.returncode, result.stdout) == (1, ""), result
    assert ["no way of filling", "one solution, but needs a guess", "more than one solution"][count] in result.stderr
    if count == 2:
        [cell], digits = cells_in(result.stderr), re.search(r"can be (\d+) or (\d+)", result.stderr).groups()
        assert digits[0] != digits[1]
        for digit in digits:
            assert next(rules.solutions({**options, cell: options[cell] & {int(digit)}}), None), result


def check_total_among_signs(last, above):
    """A square sum runs from r2c2, which holds a 2 and has a sign on each side."""
    marks = {**dict.fromkeys(itertools.product(range(1, last + 2), repeat=2), "16"), (1, 2): str(above), (2, 2): "."}
    lines = [f"grid {last + 1}x{last + 1} digits 16", f"sum {16 * (last - 1) ** 2 - 14} r2c2-r{last}c{last}"]
    lines += ["rise r1c2 r2c2" if above < 2 else "rise r2c2 r1c2", "rise r2c2 r2c1", "rise r2c2 r2c3", "rise r2c2 r3c2"]
    design = "\n".join([*lines, drawing(marks)])
    html = run(design, "--seed", "1", "--html")
    check_short_html(read_html(html), html, run(design, "--seed", "1", "--html", "--short-rules"))


def sample(name):
    return (DESIGNS / f"{name}.txt").read_text()


for grade, seed in itertools.product(GRADES, range(3)):
    for name in ["classic", "jigsaw", "killer", "ladders", "windows"]:
        check(sample(name), grade, seed)
    check(sample("classic") + "diagonals\n", grade, seed)

for seed in range(100):
    check_random_design(seed)
    check_random_drawing(seed)

for symmetry, seed in itertools.product(["half-turn", "quarter-turn", "mirror"], range(2)):
    for name in ["classic", "jigsaw", "killer", "ladders", "windows"]:
        check_chosen_clues(name, symmetry, seed)

for grade in GRADES:
    check_symmetry(check(sample("symmetric"), grade, 1), "half-turn")

assert set(check(sample("killer"), None, 1, "--clues", "0").clues.values()) == {"."}

# The center is in each number of tinted regions, and then in one that has no tint.
for count in range(TINT_COUNT):
    regions = [f"region r3c3 r{r}c{c}" for r, c in itertools.product([1, 5], range(1, 5))][:count]
    check("\n".join(["grid 5x5 digits 5", "diagonals", *regions]), None, 1)

# A total's third digit reaches the middle of its cell's top side.
for total, other in itertools.product([99, 100], ["r1c2", "r2c1", "r2c3", "r3c2"]):
    check(f"grid 3x5 digits 16\ncage {total} r2c2-r3c5\nrise r2c2 {other}", "easy", 1)

# These totals have from one digit to five.
for last, above in itertools.product([2, 3, 4, 9, 27], [1, 16]):
    check_total_among_signs(last, above)

for name, seed in itertools.product(["classic", "jigsaw", "ladders"], range(30)):
    check_own_puzzle(sample(name), seed)

check_pictures_fit(run("grid 27x9 digits 9\nrows\nboxes 3x3\nboxes 9x1", "--seed", "1", "--html"))
for rows, columns in itertools.product([1, 9, 16, 17, 24, 32], repeat=2):
    check_pictures_fit(run(f"grid {rows}x{columns} digits 1", "--seed", "1", "--html"))

# The solver above is too plain for the harder grades of these.
check(sample("giant"), "easy", 1)
check(LARGEST, "easy", 1)

largest = check(LARGEST + "symmetry quarter-turn\n", "easy", 1, "--clues", "600")
check_symmetry(largest, "quarter-turn")
assert largest.summary.endswith(" 600 clues.")
assert read_text(run(LARGEST + drawing(largest.clues), "--seed", "1")) == largest
