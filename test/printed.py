#!/usr/bin/env python3
"""Checks the built program's pages as a reader would, knowing only what's printed on them."""
import collections, functools, itertools, math, os, pathlib, random, re, subprocess
from xml.etree import ElementTree

DESIGNS = pathlib.Path(__file__).parent.parent / "designs"
LARGEST = "grid 32x32 digits 16\nboxes 4x4\nboxes 1x16\nboxes 16x1\n"
GRADES = {
    "easy": ["Last cell", "Hidden single", "Naked single", "Rest of a sum", "Rise"],
    "medium": ["Range of a sum", "Combinations", "Locked digit", "Naked pair"],
    "hard": ["Arrangements", "Hidden pair", "Region total", "Naked triple", "Hidden triple"],
    "expert": ["X-wing", "Y-wing", "Two-link chain"],
}
LADDER = sum(GRADES.values(), [])
TINT_COUNT = 9
ZIGZAG_NOTE = "A digit may repeat inside a zigzag outline, unless another rule forbids that."
KEY = {
    "dashed": "The digits inside a dashed outline add up to its small number, with no repeats.",
    "zigzag": "The digits inside a zigzag outline add up to its small number.",
    "sign": "Each sign between two cells points at the smaller digit.",
}
PICTURE_ROOM = 210  # mm down a Letter sheet, less its margins and the heading. A4 has more.


def cells_in(text):
    return [(int(row), int(column)) for row, column in re.findall(r"r(\d+)c(\d+)", text)]


def read_grid(drawing):
    rows = drawing.splitlines()[2::2]
    return {
        (row, column): line[at : at + 2].strip()
        for row, line in enumerate(rows, 1)
        for column, at in enumerate(range(4, len(line), 4), 1)
    }


def read_signs(drawing):
    """Each sign in a text grid, as the cell that it points at and the cell behind it."""
    ways = {"<": (0, -2), ">": (0, 2), "^": (-1, 0), "v": (1, 0)}
    cell_at = lambda y, x: (y // 2, (x - 1) // 4)
    return {
        (cell_at(y + dy, x + dx), cell_at(y - dy, x - dx))
        for y, line in enumerate(drawing.splitlines())
        for x, sign in enumerate(line)
        if sign in ways
        for dy, dx in [ways[sign]]
    }


class Rules:
    def __init__(self, sentences, cells):
        first, *lines = sentences
        self.top = int(re.search(r"from 1 to (\d+)", first)[1])
        self.regions, self.sums, self.rises = [], [], []
        for line in lines:
            named = cells_in(line)
            if total := re.search(r"= (\d+)", line):
                self.sums.append((named, int(total[1])))
                if "no repeats" in line:
                    self.regions.append(named)
            elif "<" in line:
                self.rises += zip(named, named[1:])
            elif named:
                self.regions.append(named)
            elif "diagonal" in line:
                side = max(cells)[0]
                self.regions.append([(i, i) for i in range(1, side + 1)])
                self.regions.append([(i, side + 1 - i) for i in range(1, side + 1)])
            else:
                shape = {"row.": (1, 99), "column.": (99, 1)}.get(line.split()[-1])
                high, wide = shape or map(int, re.findall(r"\d+", line))
                tile = lambda cell: ((cell[0] - 1) // high, (cell[1] - 1) // wide)
                for _, group in itertools.groupby(sorted(cells, key=tile), tile):
                    self.regions.append(list(group))

    def all(self):
        sums = {(frozenset(cells), total) for cells, total in self.sums}
        return set(map(frozenset, self.regions)), sums, set(self.rises)

    @functools.cached_property
    def equations(self):
        """The sums, and what they leave of each full region, with whether their digits differ."""
        sums = list(self.sums)
        for region in self.regions:
            left, total = set(region), self.top * (self.top + 1) // 2
            for cells, part in self.sums:
                if left.issuperset(cells):
                    left, total = left.difference(cells), total - part
            if len(region) == self.top and 0 < len(left) < self.top:
                sums.append((sorted(left), total))
        differ = lambda cells: any(set(cells) <= set(region) for region in self.regions)
        return [(cells, total, differ(cells)) for cells, total in sums]

    def narrow(self, options):
        for region in self.regions:
            for cell in region:
                others = [options[other] for other in region if other != cell]
                options[cell] -= {min(other) for other in others if len(other) == 1}
                if len(region) == self.top:
                    options[cell] = options[cell].difference(*others) or options[cell]
        for cells, total, differ in self.equations:
            options.update(zip(cells, usable(tuple(options[cell] for cell in cells), total, differ)))
        for low, high in self.rises:
            options[low] &= set(range(max(options[high], default=0)))
            options[high] -= set(range(min(options[low], default=99) + 1))

    def solutions(self, options):
        before = None
        while options != before:
            before, options = options, dict(options)
            self.narrow(options)
            if not all(options.values()):
                return
        undecided = [cell for cell in options if len(options[cell]) > 1]
        if not undecided:
            yield {cell: min(digits) for cell, digits in options.items()}
            return
        cell = min(undecided, key=lambda cell: len(options[cell]))
        for digit in options[cell]:
            yield from self.solutions({**options, cell: frozenset([digit])})


@functools.lru_cache(100_000)
def usable(options, total, differ):
    """Of each cell's digits, those that are in some way of making the total."""
    first, *others = options
    if not others:
        return [first & {total}]
    found = [frozenset()] * len(options)
    for digit in first & set(range(total)):
        rest = usable(tuple(each - {digit} if differ else each for each in others), total - digit, differ)
        if all(rest):
            found = [old | new for old, new in zip(found, [{digit}, *rest])]
    return found


# The grids have a digit or a dot for each cell.
Page = collections.namedtuple("Page", "heading summary clues rules answer steps")


def read_text(text):
    top, puzzle, rules, _, answer, explanation, _ = text.split("\n\n")
    steps = [step.split(". ", 1) for step in explanation.splitlines()[1:]]
    assert [int(number) for number, _ in steps] == list(range(1, len(steps) + 1))
    steps = [step for _, step in steps]
    return Page(*top.splitlines(), read_grid(puzzle), rules.splitlines()[:-1], read_grid(answer), steps)


class Picture:
    """What an SVG shows. A cell is found by the numbers that are printed beside its row and column."""

    def __init__(self, svg):
        shapes = collections.defaultdict(list)
        for shape in svg:
            shapes[shape.tag.split("}")[1]].append(shape)
        texts = [(int(text.get("x")), int(text.get("y")), text) for text in shapes["text"]]
        [walls] = [strokes(path) for path in shapes["path"] if path.get("stroke-width") == "3"]
        (left, top), _ = min(walls)
        rows = {int(text.text): y - 4 for x, y, text in texts if x < left}
        columns = {int(text.text): x for x, y, text in texts if y < top}
        self.half = columns[1] - left
        self.centers = {(r, c): (x, y) for r, y in rows.items() for c, x in columns.items()}
        _, _, width, height = map(int, svg.get("viewBox").split())
        assert all(0 < x < width and 0 < y < height for wall in walls for x, y in wall)

        self.grid, totals = dict.fromkeys(self.centers, "."), {}
        for x, y, text in texts:
            if x > left and y > top:
                written = self.grid if text.get("font-size") == "24" else totals
                assert written.get(self.cell_at(x, y), ".") == "."
                written[self.cell_at(x, y)] = text.text

        inks = [ink(x, y, text) for x, y, text in texts if x > left and y > top]
        check_nothing_is_hidden(inks, shapes["rect"], shapes["circle"])

        self.walls = {((x0 + x1) // 2, (y0 + y1) // 2) for (x0, y0), (x1, y1) in walls}
        patches, self.outlines, self.rises = [], set(), set()
        for path in shapes["path"]:
            if path.get("fill-opacity"):
                patches += [(path.get("fill"), box) for box in rectangles(path)]
            elif path.get("stroke") == "#333":
                cells = self.inside(strokes(path))
                self.outlines.add((cells, int(totals.pop(min(cells))), line_style(path)))
            elif path.get("stroke-width") == "2":
                (mouth, tip), _ = strokes(path)
                self.rises.add((self.cell_at(*tip), self.cell_at(*mouth)))
        assert not totals
        colors = self.read_tints(patches)
        self.tinted, self.tint_count = set(colors.values()), len(colors)

    def read_tints(self, patches):
        """The cells of each color. A cell's colors share it evenly, and none lies on another."""
        colors, in_cell = collections.defaultdict(frozenset), collections.defaultdict(list)
        for color, (x0, y0, x1, y1) in patches:
            [cell] = {self.cell_at(x0 + 0.5, y0 + 0.5), self.cell_at(x1 - 0.5, y1 - 0.5)}
            colors[color] |= {cell}
            in_cell[cell].append(set(itertools.product(range(x0, x1), range(y0, y1))))
        side = 2 * self.half
        for cell, areas in in_cell.items():
            assert sum(map(len, areas)) == len(set().union(*areas)), f"tints blend in {cell}"
            assert sum(map(len, areas)) == side * side, f"part of {cell} has no tint"
            assert min(map(len, areas)) >= side // len(areas) * side, f"a tint is squeezed in {cell}"
        return colors

    def cell_at(self, x, y):
        [cell] = [c for c, (cx, cy) in self.centers.items() if max(abs(x - cx), abs(y - cy)) < self.half]
        return cell

    def inside(self, outline):
        ends = collections.Counter(end for stroke in outline for end in stroke)
        assert all(count % 2 == 0 for count in ends.values()), "an outline has a gap"
        crossings = lambda x, y: sum(x0 < x and (y0 < y) != (y1 < y) for (x0, y0), (_, y1) in outline)
        return frozenset(cell for cell, center in self.centers.items() if crossings(*center) % 2)

    def edges(self, cells):
        """The middle of each side of a cell that's on the edge of the group."""
        found = set()
        for x, y in map(self.centers.get, cells):
            found ^= {(x - self.half, y), (x + self.half, y), (x, y - self.half), (x, y + self.half)}
        return found

    def rooms(self):
        """The areas that the walls cut the grid into."""
        left = set(self.grid)
        while left:
            room = [left.pop()]
            for cell in room:
                open_sides = self.edges([cell]) - self.walls
                found = {other for other in beside(*cell) & left if self.edges([other]) & open_sides}
                left -= found
                room += found
            yield set(room)

    def check(self, sentences):
        """It draws nothing that the sentences don't say, and all that NOTES.md says it does."""
        stated = lambda lines: Rules([sentences[0], *lines], list(self.grid)).all()
        regions, sums, rises = stated(sentences[1:])
        assert self.rises == rises and self.tinted <= regions
        fitting = {
            (cells, total, "dashed" if "with no repeats" in line else "zigzag")
            for line in sentences[1:]
            for cells, total in stated([line])[1]
        }
        assert self.outlines <= fitting, f"no sentence bears out {self.outlines - fitting}"
        for cells, _ in sums:
            assert not is_one_piece(cells) or any(cells & drawn for drawn, _, _ in self.outlines)
        shown, _, _ = stated(line for line in sentences if re.search("box|region|diagonal", line))
        walled = {region for region in shown if self.edges(region) <= self.walls}
        assert self.tinted <= shown
        assert shown == walled | self.tinted or self.tint_count == TINT_COUNT
        assert self.walls == self.edges(self.grid).union(*map(self.edges, walled))
        top = Rules(sentences[:1], []).top
        for room in self.rooms():
            looks_like_region = 1 < len(room) <= top and len(room) < len(self.grid)
            assert not looks_like_region or any(room <= region for region in regions), room


def ink(x, y, text):
    """The box that a number's digits cover, in as wide a font as DejaVu Sans."""
    size = int(text.get("font-size"))
    width = 0.636 * size * len(text.text)
    left = x - width / 2 if text.get("text-anchor") == "middle" else x
    return left + 0.1 * size, y - 0.73 * size, left + width - 0.1 * size, y


def check_nothing_is_hidden(inks, plates, discs):
    """A total is on a white plate, and a sign on a white disc. Each hides whatever it's drawn over."""
    numbers = lambda shape, *names: tuple(int(shape.get(name)) for name in names)
    discs = {numbers(disc, "cx", "cy", "r") for disc in discs}
    for (x0, y0, x1, y1), (x, y, radius) in itertools.product(inks, discs):
        assert math.hypot(max(x0 - x, 0, x - x1), max(y0 - y, 0, y - y1)) >= radius, f"a sign hides a number at {x, y}"
    for (x0, y0, first), (x1, y1, second) in itertools.combinations(discs, 2):
        assert math.dist((x0, y0), (x1, y1)) >= first + second, f"a sign hides another at {x0, y0}"
    for x, y, width, height in (numbers(plate, "x", "y", "width", "height") for plate in plates):
        [(x0, y0, x1, y1)] = [box for box in inks if x < box[2] and box[0] < x + width and y < box[3] and box[1] < y + height]
        assert x <= x0 and x1 <= x + width and y <= y0 and y1 <= y + height, f"a total leaves its plate at {x, y}"


def strokes(path):
    found = []
    for command, numbers in re.findall(r"([MLhvz])([-\d ]*)", path.get("d")):
        numbers = tuple(map(int, numbers.split()))
        if command == "M":
            start = at = numbers
            continue
        x, y = at
        to = {"L": numbers, "h": (x + sum(numbers), y), "v": (x, y + sum(numbers)), "z": start}[command]
        found.append((at, to))
        at = to
    return found


def rectangles(path):
    """The left, top, right and bottom of each rectangle in a path that has nothing else."""
    sides = strokes(path)
    for at in range(0, len(sides), 4):
        corners = [start for start, _ in sides[at : at + 4]]
        (x0, y0), (x1, y1) = min(corners), max(corners)
        assert corners == [(x0, y0), (x1, y0), (x1, y1), (x0, y1)]
        yield x0, y0, x1, y1


def line_style(path):
    """Tells an outline by its shape, since a printer may have no colors. A wall is thick and straight."""
    assert path.get("stroke-width") is None
    [is_slanted] = {x0 != x1 and y0 != y1 for (x0, y0), (x1, y1) in strokes(path)}
    return {(True, False): "dashed", (False, True): "zigzag"}["stroke-dasharray" in path.attrib, is_slanted]


def beside(r, c):
    return {(r - 1, c), (r + 1, c), (r, c - 1), (r, c + 1)}


def is_one_piece(cells):
    reached = [min(cells)]
    for r, c in reached:
        reached += cells & beside(r, c) - set(reached)
    return len(reached) == len(cells)


def sheets(html):
    return re.findall(r"<section>.*?</section>", html, re.DOTALL)


def check_fit(html):
    """Each picture fits on its sheet, once the style's limits have shrunk it."""
    limit = lambda rule: float(found[1]) if (found := re.search(rule + r": (\d+)mm", html)) else math.inf
    assert re.search("svg {[^}]*max-width: 100%; height: auto", html)
    for size in re.findall(r'<svg [^>]*width="(\d+)" height="(\d+)"', html):
        width, height = (int(pixels) * 25.4 / 96 for pixels in size)
        height *= min(1, limit("body {[^}]*max-width") / width)
        assert min(height, limit("svg {[^}]*max-height")) <= PICTURE_ROOM, f"{height:.0f} mm high"


def read_html(html):
    question, answer = map(ElementTree.fromstring, sheets(html))
    heading, rules = question.findtext("h1"), [item.text for item in question.iter("li")]
    assert answer.findtext("h1") == f"Answer to {heading}"
    puzzle, solved = (Picture(sheet.find("{*}svg")) for sheet in [question, answer])
    if any(style == "zigzag" for _, _, style in puzzle.outlines):
        rules.remove(ZIGZAG_NOTE)
    assert not any("may repeat" in rule for rule in rules), rules
    assert solved.outlines == puzzle.outlines
    puzzle.check(rules)
    solved.check(rules)
    steps = [item.text for item in answer.iter("li")]
    return Page(heading, question.findtext("p"), puzzle.grid, rules, solved.grid, steps)


def check_page(page):
    answer = {cell: int(digit) for cell, digit in page.answer.items()}
    rules = Rules(page.rules, list(page.clues))
    any_digit = range(1, rules.top + 1)
    options = {at: frozenset(any_digit if clue == "." else [int(clue)]) for at, clue in page.clues.items()}
    assert list(itertools.islice(rules.solutions(options), 2)) == [answer], page

    filled, used = [], []
    for step in page.steps:
        used.append(step.split(". ")[0])
        for conclusion in step.rsplit(", so ", 1)[1].split("; "):
            name, verb, rest = conclusion.split(" ", 2)
            [cell] = cells_in(name)
            assert (str(answer[cell]) in re.findall(r"\d+", rest)) == (verb == "is"), step
            if verb == "is":
                filled.append(cell)
    assert sorted(filled) == [cell for cell, clue in page.clues.items() if clue == "."], page

    hardest = max(used, key=LADDER.index)
    [grade] = [grade for grade in GRADES if hardest in GRADES[grade]]
    count = len(answer) - len(filled)
    clues = "1 clue" if count == 1 else f"{count:,} clues"
    assert page.summary == f"Grade: {grade}. Hardest deduction: {hardest.lower()}. {clues}.", page


def check_short_rules(page, sentences, outlines, signs):
    """With the picture, they give just the page's rules, and state no sum or rise that it shows."""
    stated = lambda lines: Rules([page.rules[0], *lines], list(page.clues)).all()
    marks = {style for _, _, style in outlines} | ({"sign"} if signs else set())
    key = [line for mark, line in KEY.items() if mark in marks]
    start = [line for line in page.rules if line.startswith(("Fill", "No digit"))] + key
    end = [ZIGZAG_NOTE] if "zigzag" in marks else []
    kept = sentences[len(start) : len(sentences) - len(end)]
    assert sentences == start + kept + end and set(kept) <= set(page.rules), sentences

    cages = {cells for cells, _, style in outlines if style == "dashed"}
    shown = cages, {(cells, total) for cells, total, _ in outlines}, signs
    written = stated(line for line in sentences[1:] if line not in key + end)
    assert tuple(map(set.union, shown, written)) == stated(page.rules[1:]), sentences
    for line in kept:
        assert not all(map(set.issubset, stated([line]), shown)), f"the picture shows {line}"


def check_short_html(page, html, short):
    unlisted = lambda html: re.sub("<ul>.*?</ul>", "", html, flags=re.DOTALL)
    assert unlisted(short) == unlisted(html)
    question = ElementTree.fromstring(sheets(short)[0])
    picture, sentences = Picture(question.find("{*}svg")), [item.text for item in question.iter("li")]
    check_short_rules(page, sentences, picture.outlines, picture.rises)


def check_short_text(page, text, short):
    sentences = read_text(short).rules
    assert short.replace("\n".join(sentences), "\n".join(page.rules)) == text
    check_short_rules(page, sentences, set(), read_signs(short.split("\n\n")[1]))


def run(design, *options):
    command = [os.environ["PROGRAM"], "-", *options]
    return subprocess.run(command, input=design, stdout=subprocess.PIPE, text=True, check=True).stdout


def check(design, grade, seed, *options):
    options = [*options, "--seed", str(seed)] + (["--grade", grade] if grade else [])
    html, text = run(design, *options, "--html"), run(design, *options)
    page = read_html(html)
    check_page(page)
    assert read_text(text) == page, text
    assert page.summary.startswith(f"Grade: {grade or ''}"), page

    # Leaving out the answers changes nothing else.
    assert sheets(run(design, *options, "--html", "--no-answers")) == sheets(html)[:1]
    assert run(design, *options, "--no-answers") == text.split("Answer\n")[0]

    check_short_html(page, html, run(design, *options, "--html", "--short-rules"))
    check_short_text(page, text, run(design, *options, "--short-rules"))
    return page


def check_random_design(seed):
    """Draws rules that some grid keeps, and expects the page to state just those."""
    rng = random.Random(seed)
    rows, columns, top = rng.randint(2, 4), rng.randint(2, 5), rng.choice([5, 6, 12])
    digits = rng.sample(range(1, top + 1), top)
    grid = {(r + 1, c + 1): digits[(r + c) % top] for r in range(rows) for c in range(columns)}
    names = lambda cells: " ".join(f"r{r}c{c}" for r, c in cells)
    lines = [f"grid {rows}x{columns} digits {top}", "title <b>Odd & 'even'", "rows"]
    regions = {frozenset(cell for cell in grid if cell[0] == row + 1) for row in range(rows)}
    sums, rises = [], set()
    for kind in ["sum"] + rng.choices(["region", "sum", "cage", "rise"], k=6):
        r, c = rng.randint(1, rows - 1), rng.randint(1, columns - 1)
        block = [(r, c), (r, c + 1), (r + 1, c), (r + 1, c + 1)]
        cells = rng.sample(rng.choice([block, list(grid)]), rng.randint(1, 4))
        if kind == "rise":
            cells = sorted([block[0], rng.choice(block[1:3])], key=grid.get)
            rises.add(tuple(cells))
        if kind in ["region", "cage"]:
            cells = list({grid[cell]: cell for cell in cells}.values())
            regions.add(frozenset(cells))
        if kind in ["sum", "cage"]:
            sums.append((cells, rng.choice([None, sum(map(grid.get, cells))])))
            kind += f" {sums[-1][1] or '?'}"
        lines.append(f"{kind} {names(cells)}")

    page = check("\n".join(lines), None, seed)
    held = lambda cells: sum(int(page.answer[cell]) for cell in cells)
    sums = {(frozenset(cells), total or held(cells)) for cells, total in sums}
    stated = Rules(page.rules, list(page.clues))
    assert (stated.top, list(page.clues), stated.all()) == (top, list(grid), (regions, sums, rises)), lines


def check_random_drawing(seed):
    """Draws regions that may have gaps between them, and lists up to a dozen more."""
    rng = random.Random(seed)
    rows, columns = rng.randint(2, 4), rng.randint(2, 4)
    cells = list(itertools.product(range(1, rows + 1), range(1, columns + 1)))
    labels = dict(zip(cells, rng.choices(rng.choice(["abc", "a.", "abc..", "abcdef..."]), k=len(cells))))
    drawn = [[cell for cell in cells if labels[cell] == label] for label in set(labels.values()) - {"."}]
    listed = rng.sample(cells, min(len(cells), rng.choice([0, 12])))
    lines = [f"grid {rows}x{columns} digits {max([4, *map(len, drawn)])}", "sum ? r1c1", "regions"]
    lines += [" ".join(labels[cell] for cell in cells if cell[0] == row + 1) for row in range(rows)]
    lines += [f"region r{r}c{c}" for r, c in listed]

    page = check("\n".join(lines), None, seed)
    assert sorted(Rules(page.rules, cells).regions) == sorted(drawn + [[cell] for cell in listed]), lines


def drawing(marks):
    rows = itertools.groupby(sorted(marks), lambda cell: cell[0])
    return "clues\n" + "".join(" ".join(map(marks.get, cells)) + "\n" for _, cells in rows)


def check_symmetry(page, symmetry):
    shape = [[page.clues[at] != "." for at in cells] for _, cells in itertools.groupby(page.clues, lambda at: at[0])]
    moved = {
        "half-turn": [row[::-1] for row in shape[::-1]],
        "quarter-turn": [list(column) for column in zip(*shape[::-1])],
        "mirror": [row[::-1] for row in shape],
    }
    assert moved[symmetry] == shape, page


def check_chosen_clues(name, symmetry, seed):
    """Asks for a puzzle that's partly like one that was set, and then draws the whole of it."""
    rng, design = random.Random(seed), sample(name) + f"symmetry {symmetry}\n"
    first = check(design, None, seed)
    check_symmetry(first, symmetry)

    drawn = lambda clue: clue if clue == "." else rng.choice([clue, "?"])
    marks = {cell: drawn(clue) if rng.random() < 0.1 else "*" for cell, clue in first.clues.items()}
    least = sum(clue != "." for clue in first.clues.values()) + 4
    page = check(design + drawing(marks), None, seed + 1, "--clues", f"{least}-{least + 1}")
    check_symmetry(page, symmetry)
    assert least <= sum(clue != "." for clue in page.clues.values()) <= least + 1, page
    for cell, mark in marks.items():
        assert mark in ["*", page.clues[cell]] or (mark == "?" and page.clues[cell] != "."), page

    if name != "killer":  # Its totals are left to the setter.
        assert check(design + drawing(page.clues), None, seed + 1) == page


def check_own_puzzle(design, seed):
    """Spoils a puzzle by taking a clue away or changing one, and expects to be told the truth."""
    rng = random.Random(seed)
    page = read_text(run(design, "--seed", str(seed)))
    rules = Rules(page.rules, list(page.clues))
    changed = rng.choice([cell for cell, clue in page.clues.items() if clue != "."])
    clues = {**page.clues, changed: rng.choice([".", str(rng.randint(1, rules.top))])}
    options = {at: frozenset(range(1, rules.top + 1) if clue == "." else [int(clue)]) for at, clue in clues.items()}
    count = len(list(itertools.islice(rules.solutions(options), 2)))

    result = subprocess.run([os.environ["PROGRAM"], "-"], input=design + drawing(clues), capture_output=True, text=True)
    if result.returncode == 0:
        check_page(read_text(result.stdout))
        assert read_text(result.stdout).clues == clues
        return
    assert (result.returncode, result.stdout) == (1, ""), result
    assert ["no way of filling", "one solution, but needs a guess", "more than one solution"][count] in result.stderr
    if count == 2:
        [cell], digits = cells_in(result.stderr), re.search(r"can be (\d+) or (\d+)", result.stderr).groups()
        assert digits[0] != digits[1]
        for digit in digits:
            assert next(rules.solutions({**options, cell: options[cell] & {int(digit)}}), None), result


def check_total_among_signs(last, above):
    """A square sum runs from r2c2, which holds a 2 and has a sign on each side."""
    marks = {**dict.fromkeys(itertools.product(range(1, last + 2), repeat=2), "16"), (1, 2): str(above), (2, 2): "."}
    lines = [f"grid {last + 1}x{last + 1} digits 16", f"sum {16 * (last - 1) ** 2 - 14} r2c2-r{last}c{last}"]
    lines += ["rise r1c2 r2c2" if above < 2 else "rise r2c2 r1c2", "rise r2c2 r2c1", "rise r2c2 r2c3", "rise r2c2 r3c2"]
    design = "\n".join([*lines, drawing(marks)])
    html = run(design, "--seed", "1", "--html")
    check_short_html(read_html(html), html, run(design, "--seed", "1", "--html", "--short-rules"))


def sample(name):
    return (DESIGNS / f"{name}.txt").read_text()


for grade, seed in itertools.product(GRADES, range(3)):
    for name in ["classic", "jigsaw", "killer", "ladders", "windows"]:
        check(sample(name), grade, seed)
    check(sample("classic") + "diagonals\n", grade, seed)

for seed in range(100):
    check_random_design(seed)
    check_random_drawing(seed)

for symmetry, seed in itertools.product(["half-turn", "quarter-turn", "mirror"], range(2)):
    for name in ["classic", "jigsaw", "killer", "ladders", "windows"]:
        check_chosen_clues(name, symmetry, seed)

for grade in GRADES:
    check_symmetry(check(sample("symmetric"), grade, 1), "half-turn")

assert set(check(sample("killer"), None, 1, "--clues", "0").clues.values()) == {"."}

# The center is in each number of tinted regions, and then in one that has no tint.
for count in range(TINT_COUNT):
    regions = [f"region r3c3 r{r}c{c}" for r, c in itertools.product([1, 5], range(1, 5))][:count]
    check("\n".join(["grid 5x5 digits 5", "diagonals", *regions]), None, 1)

# A total's third digit reaches the middle of its cell's top side.
for total, other in itertools.product([99, 100], ["r1c2", "r2c1", "r2c3", "r3c2"]):
    check(f"grid 3x5 digits 16\ncage {total} r2c2-r3c5\nrise r2c2 {other}", "easy", 1)

# These totals have from one digit to five.
for last, above in itertools.product([2, 3, 4, 9, 27], [1, 16]):
    check_total_among_signs(last, above)

for name, seed in itertools.product(["classic", "jigsaw", "ladders"], range(30)):
    check_own_puzzle(sample(name), seed)

check_fit(run("grid 27x9 digits 9\nrows\nboxes 3x3\nboxes 9x1", "--seed", "1", "--html"))
for rows, columns in itertools.product([1, 9, 16, 17, 24, 32], repeat=2):
    check_fit(run(f"grid {rows}x{columns} digits 1", "--seed", "1", "--html"))

# The solver above is too plain for the harder grades of these.
check(sample("giant"), "easy", 1)
check(LARGEST, "easy", 1)

largest = check(LARGEST + "symmetry quarter-turn\n", "easy", 1, "--clues", "600")
check_symmetry(largest, "quarter-turn")
assert largest.summary.endswith(" 600 clues.")
assert read_text(run(LARGEST + drawing(largest.clues), "--seed", "1")) == largest
