#!/usr/bin/env python3
"""Checks the built program's pages as a reader would, knowing only what's printed on them."""
import itertools, os, pathlib, re, subprocess

DESIGNS = pathlib.Path(__file__).parent.parent / "designs"
LARGEST = "grid 32x32 digits 16\nboxes 4x4\nboxes 1x16\nboxes 16x1\n"
GRADES = {
    "easy": ["Last cell", "Hidden single", "Naked single", "Rest of a sum", "Rise"],
    "medium": ["Range of a sum", "Combinations", "Locked digit", "Naked pair"],
    "hard": ["Arrangements", "Hidden pair", "Region total", "Naked triple", "Hidden triple"],
    "expert": ["X-wing", "Y-wing", "Two-link chain"],
}
LADDER = sum(GRADES.values(), [])


def cells_in(text):
    return [(int(row), int(column)) for row, column in re.findall(r"r(\d+)c(\d+)", text)]


def read_grid(drawing):
    rows = drawing.splitlines()[2::2]
    return {
        (row, column): line[at : at + 2].strip()
        for row, line in enumerate(rows, 1)
        for column, at in enumerate(range(4, len(line), 4), 1)
    }


class Rules:
    def __init__(self, text, cells):
        first, *lines, _notation = text.splitlines()
        self.top = int(re.search(r"from 1 to (\d+)", first)[1])
        self.regions, self.sums, self.rises = [], [], []
        for line in lines:
            named = cells_in(line)
            if total := re.search(r"= (\d+)", line):
                self.sums.append((named, int(total[1])))
                if "no repeats" in line:
                    self.regions.append(named)
            elif "<" in line:
                self.rises += zip(named, named[1:])
            elif named:
                self.regions.append(named)
            elif "diagonal" in line:
                side = max(cells)[0]
                self.regions.append([(i, i) for i in range(1, side + 1)])
                self.regions.append([(i, side + 1 - i) for i in range(1, side + 1)])
            else:
                shape = {"row.": (1, 99), "column.": (99, 1)}.get(line.split()[-1])
                high, wide = shape or map(int, re.findall(r"\d+", line))
                tile = lambda cell: ((cell[0] - 1) // high, (cell[1] - 1) // wide)
                for _, group in itertools.groupby(sorted(cells, key=tile), tile):
                    self.regions.append(list(group))

    def narrow(self, options):
        for region in self.regions:
            for cell in region:
                others = [options[other] for other in region if other != cell]
                options[cell] -= {min(other) for other in others if len(other) == 1}
                if len(region) == self.top:
                    options[cell] = options[cell].difference(*others) or options[cell]
        for cells, total in self.sums:
            for cell in cells:
                others = [options[other] or {0} for other in cells if other != cell]
                least, most = sum(map(min, others)), sum(map(max, others))
                options[cell] = {d for d in options[cell] if least <= total - d <= most}
        for low, high in self.rises:
            options[low] = {d for d in options[low] if d < max(options[high], default=0)}
            options[high] = {d for d in options[high] if d > min(options[low], default=99)}

    def solutions(self, options):
        before = None
        while options != before:
            before, options = options, {cell: set(digits) for cell, digits in options.items()}
            self.narrow(options)
            if not all(options.values()):
                return
        undecided = [cell for cell in options if len(options[cell]) > 1]
        if not undecided:
            yield {cell: min(digits) for cell, digits in options.items()}
            return
        cell = min(undecided, key=lambda cell: len(options[cell]))
        for digit in options[cell]:
            yield from self.solutions({**options, cell: {digit}})


def check(design, grade, seed):
    command = [os.environ["PROGRAM"], "-", "--grade", grade, "--seed", str(seed)]
    page = subprocess.run(command, input=design, stdout=subprocess.PIPE, text=True, check=True).stdout
    heading, puzzle, rule_text, _, answer, explanation, _ = page.split("\n\n")
    clues = read_grid(puzzle)
    answer = {cell: int(digit) for cell, digit in read_grid(answer).items()}

    rules = Rules(rule_text, list(clues))
    any_digit = set(range(1, rules.top + 1))
    options = {cell: any_digit if clue == "." else {int(clue)} for cell, clue in clues.items()}
    assert list(itertools.islice(rules.solutions(options), 2)) == [answer], page

    filled, used = [], []
    for step in explanation.splitlines()[1:]:
        used.append(step.split(". ")[1])
        for conclusion in step.rsplit(", so ", 1)[1].split("; "):
            name, verb, rest = conclusion.split(" ", 2)
            [cell] = cells_in(name)
            assert (str(answer[cell]) in re.findall(r"\d+", rest)) == (verb == "is"), step
            if verb == "is":
                filled.append(cell)
    assert sorted(filled) == [cell for cell, clue in clues.items() if clue == "."], page

    hardest = max(used, key=LADDER.index)
    assert hardest in GRADES[grade], page
    assert f"Grade: {grade}. Hardest deduction: {hardest.lower()}." in heading, page


def sample(name):
    return (DESIGNS / f"{name}.txt").read_text()


for grade, seed in itertools.product(GRADES, range(3)):
    for name in ["classic", "jigsaw", "ladders", "windows"]:
        check(sample(name), grade, seed)
    check(sample("classic") + "diagonals\n", grade, seed)

# The solver above is too plain for the harder grades of these.
check(sample("killer"), "medium", 1)
check(sample("giant"), "easy", 1)
check(LARGEST, "easy", 1)
