"""The designs that the checks try: samples, random ones and awkward ones."""
import collections, itertools, pathlib, random

DESIGNS = pathlib.Path(__file__).parent.parent.parent / "designs"
LARGEST = "grid 32x32 digits 16\nboxes 4x4\nboxes 1x16\nboxes 16x1\n"

# A design's text, and the rules that it was written from. A sum is its cells and its total, or None for a ?.
Written = collections.namedtuple("Written", "text top cells regions sums rises")


def sample(name):
    return (DESIGNS / f"{name}.txt").read_text()


def drawing(marks):
    """The lines that draw the clues, from a mark for each cell."""
    rows = itertools.groupby(sorted(marks), lambda cell: cell[0])
    return "clues\n" + "".join(" ".join(map(marks.get, cells)) + "\n" for _, cells in rows)


def random_design(seed):
    """Writes rules of every kind that some grid keeps."""
    rng = random.Random(seed)
    rows, columns, top = rng.randint(2, 4), rng.randint(2, 5), rng.choice([5, 6, 12])
    digits = rng.sample(range(1, top + 1), top)
    grid = {(r + 1, c + 1): digits[(r + c) % top] for r in range(rows) for c in range(columns)}
    names = lambda cells: " ".join(f"r{r}c{c}" for r, c in cells)
    lines = [f"grid {rows}x{columns} digits {top}", "title <b>Odd & 'even'", "rows"]
    regions = {frozenset(cell for cell in grid if cell[0] == row + 1) for row in range(rows)}
    sums, rises = [], set()
    for kind in ["sum"] + rng.choices(["region", "sum", "cage", "rise"], k=6):
        r, c = rng.randint(1, rows - 1), rng.randint(1, columns - 1)
        block = [(r, c), (r, c + 1), (r + 1, c), (r + 1, c + 1)]
        cells = rng.sample(rng.choice([block, list(grid)]), rng.randint(1, 4))
        if kind == "rise":
            cells = sorted([block[0], rng.choice(block[1:3])], key=grid.get)
            rises.add(tuple(cells))
        if kind in ["region", "cage"]:
            cells = list({grid[cell]: cell for cell in cells}.values())
            regions.add(frozenset(cells))
        if kind in ["sum", "cage"]:
            sums.append((cells, rng.choice([None, sum(map(grid.get, cells))])))
            kind += f" {sums[-1][1] or '?'}"
        lines.append(f"{kind} {names(cells)}")
    return Written("\n".join(lines), top, list(grid), regions, sums, rises)


def random_regions(seed):
    """Draws regions that may have gaps between them, and lists up to a dozen more. Returns the text and the regions."""
    rng = random.Random(seed)
    rows, columns = rng.randint(2, 4), rng.randint(2, 4)
    cells = list(itertools.product(range(1, rows + 1), range(1, columns + 1)))
    labels = dict(zip(cells, rng.choices(rng.choice(["abc", "a.", "abc..", "abcdef..."]), k=len(cells))))
    drawn = [[cell for cell in cells if labels[cell] == label] for label in set(labels.values()) - {"."}]
    listed = rng.sample(cells, min(len(cells), rng.choice([0, 12])))
    lines = [f"grid {rows}x{columns} digits {max([4, *map(len, drawn)])}", "sum ? r1c1", "regions"]
    lines += [" ".join(labels[cell] for cell in cells if cell[0] == row + 1) for row in range(rows)]
    lines += [f"region r{r}c{c}" for r, c in listed]
    return "\n".join(lines), drawn + [[cell] for cell in listed]


def total_among_signs(last, above):
    """A square sum runs from r2c2, which holds a 2 and has a sign on each side."""
    marks = {**dict.fromkeys(itertools.product(range(1, last + 2), repeat=2), "16"), (1, 2): str(above), (2, 2): "."}
    lines = [f"grid {last + 1}x{last + 1} digits 16", f"sum {16 * (last - 1) ** 2 - 14} r2c2-r{last}c{last}"]
    lines += ["rise r1c2 r2c2" if above < 2 else "rise r2c2 r1c2", "rise r2c2 r2c1", "rise r2c2 r2c3", "rise r2c2 r3c2"]
    return "\n".join([*lines, drawing(marks)])
