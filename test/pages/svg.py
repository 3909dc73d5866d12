"""Reads a grid's picture from its markup."""
import collections, itertools, re


class Picture:
    """What an SVG shows. A cell is found by the numbers that are printed beside its row and column."""

    def __init__(self, svg):
        shapes = collections.defaultdict(list)
        for shape in svg:
            shapes[shape.tag.split("}")[1]].append(shape)
        texts = [(int(text.get("x")), int(text.get("y")), text) for text in shapes["text"]]
        [walls] = [strokes(path) for path in shapes["path"] if path.get("stroke-width") == "3"]
        (left, top), _ = min(walls)
        rows = {int(text.text): y - 4 for x, y, text in texts if x < left}
        columns = {int(text.text): x for x, y, text in texts if y < top}
        self.half = columns[1] - left
        self.centers = {(r, c): (x, y) for r, y in rows.items() for c, x in columns.items()}
        _, _, width, height = map(int, svg.get("viewBox").split())
        assert all(0 < x < width and 0 < y < height for wall in walls for x, y in wall)

        self.grid, totals = dict.fromkeys(self.centers, "."), {}
        for x, y, text in texts:
            if x > left and y > top:
                written = self.grid if text.get("font-size") == "24" else totals
                assert written.get(self.cell_at(x, y), ".") == "."
                written[self.cell_at(x, y)] = text.text

        # A total is on a white plate, and a sign on a white disc.
        self.inks = [ink(x, y, text) for x, y, text in texts if x > left and y > top]
        self.plates = [numbers_of(plate, "x", "y", "width", "height") for plate in shapes["rect"]]
        self.discs = {numbers_of(disc, "cx", "cy", "r") for disc in shapes["circle"]}

        self.walls = {((x0 + x1) // 2, (y0 + y1) // 2) for (x0, y0), (x1, y1) in walls}
        patches, self.outlines, self.rises = [], set(), set()
        for path in shapes["path"]:
            if path.get("fill-opacity"):
                patches += [(path.get("fill"), box) for box in rectangles(path)]
            elif path.get("stroke") == "#333":
                cells = self.inside(strokes(path))
                self.outlines.add((cells, int(totals.pop(min(cells))), line_style(path)))
            elif path.get("stroke-width") == "2":
                (mouth, tip), _ = strokes(path)
                self.rises.add((self.cell_at(*tip), self.cell_at(*mouth)))
        assert not totals
        colors, self.stripes = self.read_tints(patches)
        self.tinted, self.tint_count = set(colors.values()), len(colors)

    def read_tints(self, patches):
        """The cells of each color, and the points that each of a cell's stripes covers."""
        colors, in_cell = collections.defaultdict(frozenset), collections.defaultdict(list)
        for color, (x0, y0, x1, y1) in patches:
            [cell] = {self.cell_at(x0 + 0.5, y0 + 0.5), self.cell_at(x1 - 0.5, y1 - 0.5)}
            colors[color] |= {cell}
            in_cell[cell].append(set(itertools.product(range(x0, x1), range(y0, y1))))
        return colors, in_cell

    def cell_at(self, x, y):
        [cell] = [c for c, (cx, cy) in self.centers.items() if max(abs(x - cx), abs(y - cy)) < self.half]
        return cell

    def inside(self, outline):
        ends = collections.Counter(end for stroke in outline for end in stroke)
        assert all(count % 2 == 0 for count in ends.values()), "an outline has a gap"
        crossings = lambda x, y: sum(x0 < x and (y0 < y) != (y1 < y) for (x0, y0), (_, y1) in outline)
        return frozenset(cell for cell, center in self.centers.items() if crossings(*center) % 2)

    def edges(self, cells):
        """The middle of each side of a cell that's on the edge of the group."""
        found = set()
        for x, y in map(self.centers.get, cells):
            found ^= {(x - self.half, y), (x + self.half, y), (x, y - self.half), (x, y + self.half)}
        return found

    def rooms(self):
        """The areas that the walls cut the grid into."""
        left = set(self.grid)
        while left:
            room = [left.pop()]
            for cell in room:
                open_sides = self.edges([cell]) - self.walls
                found = {other for other in beside(*cell) & left if self.edges([other]) & open_sides}
                left -= found
                room += found
            yield set(room)


def numbers_of(shape, *names):
    return tuple(int(shape.get(name)) for name in names)


def ink(x, y, text):
    """The box that a number's digits cover, in as wide a font as DejaVu Sans."""
    size = int(text.get("font-size"))
    width = 0.636 * size * len(text.text)
    left = x - width / 2 if text.get("text-anchor") == "middle" else x
    return left + 0.1 * size, y - 0.73 * size, left + width - 0.1 * size, y


def strokes(path):
    found = []
    for command, numbers in re.findall(r"([MLhvz])([-\d ]*)", path.get("d")):
        numbers = tuple(map(int, numbers.split()))
        if command == "M":
            start = at = numbers
            continue
        x, y = at
        to = {"L": numbers, "h": (x + sum(numbers), y), "v": (x, y + sum(numbers)), "z": start}[command]
        found.append((at, to))
        at = to
    return found


def rectangles(path):
    """The left, top, right and bottom of each rectangle in a path that has nothing else."""
    sides = strokes(path)
    for at in range(0, len(sides), 4):
        corners = [start for start, _ in sides[at : at + 4]]
        (x0, y0), (x1, y1) = min(corners), max(corners)
        assert corners == [(x0, y0), (x1, y0), (x1, y1), (x0, y1)]
        yield x0, y0, x1, y1


def line_style(path):
    """Tells an outline by its shape, since a printer may have no colors. A wall is thick and straight."""
    assert path.get("stroke-width") is None
    [is_slanted] = {x0 != x1 and y0 != y1 for (x0, y0), (x1, y1) in strokes(path)}
    return {(True, False): "dashed", (False, True): "zigzag"}["stroke-dasharray" in path.attrib, is_slanted]


def beside(r, c):
    return {(r - 1, c), (r + 1, c), (r, c - 1), (r, c + 1)}
