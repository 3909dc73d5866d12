"""Checks that a picture can be read, draws nothing that the sentences don't say, and leaves out nothing
that README.md and NOTES.md promise."""
import itertools, math, re
from .solver import Rules
from .svg import beside

TINT_COUNT = 9
PICTURE_ROOM = 210  # mm down a Letter sheet, less its margins and the heading. A4 has more.


def check_picture(picture, sentences):
    check_nothing_is_hidden(picture)
    check_tints_share_cells_evenly(picture)
    check_signs_are_the_rises(picture, sentences)
    check_outlines_are_sums(picture, sentences)
    check_walls_and_tints_are_regions(picture, sentences)
    check_no_gap_passes_for_a_region(picture, sentences)


def stated(picture, sentences, lines):
    """The regions, sums and rises that some of a page's sentences give."""
    return Rules([sentences[0], *lines], list(picture.grid)).all()


def check_nothing_is_hidden(picture):
    """A sign's disc and a total's plate each hide whatever they're drawn over."""
    for (x0, y0, x1, y1), (x, y, radius) in itertools.product(picture.inks, picture.discs):
        assert math.hypot(max(x0 - x, 0, x - x1), max(y0 - y, 0, y - y1)) >= radius, f"a sign hides a number at {x, y}"
    for (x0, y0, first), (x1, y1, second) in itertools.combinations(picture.discs, 2):
        assert math.dist((x0, y0), (x1, y1)) >= first + second, f"a sign hides another at {x0, y0}"
    for x, y, width, height in picture.plates:
        overlaps = lambda box: x < box[2] and box[0] < x + width and y < box[3] and box[1] < y + height
        [(x0, y0, x1, y1)] = filter(overlaps, picture.inks)
        assert x <= x0 and x1 <= x + width and y <= y0 and y1 <= y + height, f"a total leaves its plate at {x, y}"


def check_tints_share_cells_evenly(picture):
    side = 2 * picture.half
    for cell, areas in picture.stripes.items():
        assert sum(map(len, areas)) == len(set().union(*areas)), f"tints blend in {cell}"
        assert sum(map(len, areas)) == side * side, f"part of {cell} has no tint"
        assert min(map(len, areas)) >= side // len(areas) * side, f"a tint is squeezed in {cell}"


def check_signs_are_the_rises(picture, sentences):
    _, _, rises = stated(picture, sentences, sentences[1:])
    assert picture.rises == rises


def check_outlines_are_sums(picture, sentences):
    """Only a cage's is dashed, and a sum goes without one only if it's in pieces or crosses another."""
    fitting = {
        (cells, total, "dashed" if "with no repeats" in line else "zigzag")
        for line in sentences[1:]
        for cells, total in stated(picture, sentences, [line])[1]
    }
    assert picture.outlines <= fitting, f"no sentence bears out {picture.outlines - fitting}"
    _, sums, _ = stated(picture, sentences, sentences[1:])
    for cells, _ in sums:
        assert not is_one_piece(cells) or any(cells & drawn for drawn, _, _ in picture.outlines)


def is_one_piece(cells):
    reached = [min(cells)]
    for r, c in reached:
        reached += cells & beside(r, c) - set(reached)
    return len(reached) == len(cells)


def check_walls_and_tints_are_regions(picture, sentences):
    """Each box, region and diagonal has one or the other, until the tints run out."""
    regions, _, _ = stated(picture, sentences, sentences[1:])
    shown, _, _ = stated(picture, sentences, (line for line in sentences if re.search("box|region|diagonal", line)))
    walled = {region for region in shown if picture.edges(region) <= picture.walls}
    assert picture.tinted <= regions and picture.tinted <= shown
    assert shown == walled | picture.tinted or picture.tint_count == TINT_COUNT
    assert picture.walls == picture.edges(picture.grid).union(*map(picture.edges, walled))


def check_no_gap_passes_for_a_region(picture, sentences):
    regions, _, _ = stated(picture, sentences, sentences[1:])
    top = Rules(sentences[:1], []).top
    for room in picture.rooms():
        looks_like_region = 1 < len(room) <= top and len(room) < len(picture.grid)
        assert not looks_like_region or any(room <= region for region in regions), room


def check_pictures_fit(html):
    """Each picture fits on its sheet, once the style's limits have shrunk it."""
    limit = lambda rule: float(found[1]) if (found := re.search(rule + r": (\d+)mm", html)) else math.inf
    assert re.search("svg {[^}]*max-width: 100%; height: auto", html)
    for size in re.findall(r'<svg [^>]*width="(\d+)" height="(\d+)"', html):
        width, height = (int(pixels) * 25.4 / 96 for pixels in size)
        height *= min(1, limit("body {[^}]*max-width") / width)
        assert min(height, limit("svg {[^}]*max-height")) <= PICTURE_ROOM, f"{height:.0f} mm high"
