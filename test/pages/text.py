"""Reads a text page."""
import collections

# The grids have a digit or a dot for each cell.
Page = collections.namedtuple("Page", "heading summary clues rules answer steps")


def read_text(text):
    top, puzzle, rules, _, answer, explanation, _ = text.split("\n\n")
    steps = [step.split(". ", 1) for step in explanation.splitlines()[1:]]
    assert [int(number) for number, _ in steps] == list(range(1, len(steps) + 1))
    steps = [step for _, step in steps]
    return Page(*top.splitlines(), read_grid(puzzle), rules.splitlines()[:-1], read_grid(answer), steps)


def read_grid(drawing):
    rows = drawing.splitlines()[2::2]
    return {
        (row, column): line[at : at + 2].strip()
        for row, line in enumerate(rows, 1)
        for column, at in enumerate(range(4, len(line), 4), 1)
    }


def read_signs(drawing):
    """Each sign in a text grid, as the cell that it points at and the cell behind it."""
    ways = {"<": (0, -2), ">": (0, 2), "^": (-1, 0), "v": (1, 0)}
    cell_at = lambda y, x: (y // 2, (x - 1) // 4)
    return {
        (cell_at(y + dy, x + dx), cell_at(y - dy, x - dx))
        for y, line in enumerate(drawing.splitlines())
        for x, sign in enumerate(line)
        if sign in ways
        for dy, dx in [ways[sign]]
    }
