"""Reads a page's sentences as rules, and solves a puzzle by them. It shares no code with the program."""
import functools, itertools, re


def cells_in(text):
    return [(int(row), int(column)) for row, column in re.findall(r"r(\d+)c(\d+)", text)]


class Rules:
    def __init__(self, sentences, cells):
        first, *lines = sentences
        self.top = int(re.search(r"from 1 to (\d+)", first)[1])
        self.regions, self.sums, self.rises = [], [], []
        for line in lines:
            named = cells_in(line)
            if total := re.search(r"= (\d+)", line):
                self.sums.append((named, int(total[1])))
                if "no repeats" in line:
                    self.regions.append(named)
            elif "<" in line:
                self.rises += zip(named, named[1:])
            elif named:
                self.regions.append(named)
            elif "diagonal" in line:
                side = max(cells)[0]
                self.regions.append([(i, i) for i in range(1, side + 1)])
                self.regions.append([(i, side + 1 - i) for i in range(1, side + 1)])
            else:
                shape = {"row.": (1, 99), "column.": (99, 1)}.get(line.split()[-1])
                high, wide = shape or map(int, re.findall(r"\d+", line))
                tile = lambda cell: ((cell[0] - 1) // high, (cell[1] - 1) // wide)
                for _, group in itertools.groupby(sorted(cells, key=tile), tile):
                    self.regions.append(list(group))

    def all(self):
        sums = {(frozenset(cells), total) for cells, total in self.sums}
        return set(map(frozenset, self.regions)), sums, set(self.rises)

    @functools.cached_property
    def equations(self):
        """The sums, and what they leave of each full region, with whether their digits differ."""
        sums = list(self.sums)
        for region in self.regions:
            left, total = set(region), self.top * (self.top + 1) // 2
            for cells, part in self.sums:
                if left.issuperset(cells):
                    left, total = left.difference(cells), total - part
            if len(region) == self.top and 0 < len(left) < self.top:
                sums.append((sorted(left), total))
        differ = lambda cells: any(set(cells) <= set(region) for region in self.regions)
        return [(cells, total, differ(cells)) for cells, total in sums]

    def options(self, clues):
        """The digits that each cell may start with, given a digit or a dot for each."""
        return {at: frozenset(range(1, self.top + 1) if clue == "." else [int(clue)]) for at, clue in clues.items()}

    def narrow(self, options):
        for region in self.regions:
            for cell in region:
                others = [options[other] for other in region if other != cell]
                options[cell] -= {min(other) for other in others if len(other) == 1}
                if len(region) == self.top:
                    options[cell] = options[cell].difference(*others) or options[cell]
        for cells, total, differ in self.equations:
            options.update(zip(cells, usable(tuple(options[cell] for cell in cells), total, differ)))
        for low, high in self.rises:
            options[low] &= set(range(max(options[high], default=0)))
            options[high] -= set(range(min(options[low], default=99) + 1))

    def solutions(self, options):
        before = None
        while options != before:
            before, options = options, dict(options)
            self.narrow(options)
            if not all(options.values()):
                return
        undecided = [cell for cell in options if len(options[cell]) > 1]
        if not undecided:
            yield {cell: min(digits) for cell, digits in options.items()}
            return
        cell = min(undecided, key=lambda cell: len(options[cell]))
        for digit in options[cell]:
            yield from self.solutions({**options, cell: frozenset([digit])})


@functools.lru_cache(100_000)
def usable(options, total, differ):
    """Of each cell's digits, those that are in some way of making the total."""
    first, *others = options
    if not others:
        return [first & {total}]
    found = [frozenset()] * len(options)
    for digit in first & set(range(total)):
        rest = usable(tuple(each - {digit} if differ else each for each in others), total - digit, differ)
        if all(rest):
            found = [old | new for old, new in zip(found, [{digit}, *rest])]
    return found
