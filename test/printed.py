#!/usr/bin/env python3
"""Checks the built program's pages as a reader would, knowing only what's printed on them.

`checked_page` makes the checks that suit any page, which are in pages/page_checks.py and
pages/picture_checks.py. Each test here chooses some designs, and adds what's special to them.

To run just the tests that have a word in their names: PROGRAM=tmp/main test/printed.py -v -k tint
"""
import itertools, random, re, unittest
from pages.designs import LARGEST, drawing, random_design, random_regions, sample, total_among_signs
from pages.page_checks import (
    GRADES, check_puzzle, check_short_html, check_symmetry, checked_html, checked_page, clue_count, output, run,
)
from pages.picture_checks import TINT_COUNT, check_pictures_fit
from pages.solver import Rules, cells_in
from pages.text import read_text

SAMPLES = ["classic", "jigsaw", "killer", "ladders", "windows"]


def each(**choices):
    """Runs a test with every combination of these arguments, and names any that fails."""

    def decorate(test):
        def run_all(self):
            for values in itertools.product(*choices.values()):
                arguments = dict(zip(choices, values))
                with self.subTest(**arguments):
                    test(self, **arguments)

        return run_all

    return decorate


class Puzzles(unittest.TestCase):
    @each(name=SAMPLES, grade=GRADES, seed=range(3))
    def test_samples_at_each_grade(self, name, grade, seed):
        checked_page(sample(name), grade, seed)

    @each(grade=GRADES, seed=range(3))
    def test_diagonals_at_each_grade(self, grade, seed):
        checked_page(sample("classic") + "diagonals\n", grade, seed)

    def test_grids_of_16_digits(self):
        # The tests' solver is too plain for the harder grades of these.
        checked_page(sample("giant"), "easy", 1)
        checked_page(LARGEST, "easy", 1)

    @each(seed=range(100))
    def test_a_page_states_just_the_rules_that_were_written(self, seed):
        written = random_design(seed)
        page = checked_page(written.text, None, seed)
        held = lambda cells: sum(int(page.answer[cell]) for cell in cells)
        sums = {(frozenset(cells), total or held(cells)) for cells, total in written.sums}
        stated = Rules(page.rules, list(page.clues))
        assert (stated.top, list(page.clues)) == (written.top, written.cells), written.text
        assert stated.all() == (written.regions, sums, written.rises), written.text


class Pictures(unittest.TestCase):
    @each(seed=range(100))
    def test_no_gap_or_tint_passes_for_a_region(self, seed):
        design, regions = random_regions(seed)
        page = checked_page(design, None, seed)
        assert sorted(Rules(page.rules, list(page.clues)).regions) == sorted(regions), design

    @each(count=range(TINT_COUNT))
    def test_a_cell_in_many_tinted_regions(self, count):
        # The center is in each number of tinted regions, and then in one that has no tint.
        regions = [f"region r3c3 r{r}c{c}" for r, c in itertools.product([1, 5], range(1, 5))][:count]
        checked_page("\n".join(["grid 5x5 digits 5", "diagonals", *regions]), None, 1)

    @each(total=[99, 100], other=["r1c2", "r2c1", "r2c3", "r3c2"])
    def test_no_sign_hides_the_third_digit_of_a_total(self, total, other):
        checked_page(f"grid 3x5 digits 16\ncage {total} r2c2-r3c5\nrise r2c2 {other}", "easy", 1)

    @each(last=[2, 3, 4, 9, 27], above=[1, 16])
    def test_no_sign_hides_a_total_of_one_to_five_digits(self, last, above):
        design = total_among_signs(last, above)
        html = output(design, "--seed", "1", "--html")
        check_short_html(checked_html(html), html, output(design, "--seed", "1", "--html", "--short-rules"))

    def test_a_tall_grid_of_boxes_fits_on_a_sheet(self):
        check_pictures_fit(output("grid 27x9 digits 9\nrows\nboxes 3x3\nboxes 9x1", "--seed", "1", "--html"))

    @each(rows=[1, 9, 16, 17, 24, 32], columns=[1, 9, 16, 17, 24, 32])
    def test_a_grid_of_any_proportions_fits_on_a_sheet(self, rows, columns):
        check_pictures_fit(output(f"grid {rows}x{columns} digits 1", "--seed", "1", "--html"))


class ChosenClues(unittest.TestCase):
    @each(name=SAMPLES, symmetry=["half-turn", "quarter-turn", "mirror"], seed=range(2))
    def test_a_symmetry_a_drawing_and_a_count_are_all_met(self, name, symmetry, seed):
        # Asks for a puzzle that's partly like one that was set, and then draws the whole of it.
        rng, design = random.Random(seed), sample(name) + f"symmetry {symmetry}\n"
        first = checked_page(design, None, seed)
        check_symmetry(first, symmetry)

        drawn = lambda clue: clue if clue == "." else rng.choice([clue, "?"])
        marks = {cell: drawn(clue) if rng.random() < 0.1 else "*" for cell, clue in first.clues.items()}
        least = clue_count(first) + 4
        page = checked_page(design + drawing(marks), None, seed + 1, "--clues", f"{least}-{least + 1}")
        check_symmetry(page, symmetry)
        assert least <= clue_count(page) <= least + 1, page
        for cell, mark in marks.items():
            assert mark in ["*", page.clues[cell]] or (mark == "?" and page.clues[cell] != "."), page

        if name != "killer":  # Its totals are left to the setter.
            assert checked_page(design + drawing(page.clues), None, seed + 1) == page

    @each(grade=GRADES)
    def test_the_symmetric_sample_is_symmetric_at_each_grade(self, grade):
        check_symmetry(checked_page(sample("symmetric"), grade, 1), "half-turn")

    def test_a_killer_can_have_no_clues(self):
        assert set(checked_page(sample("killer"), None, 1, "--clues", "0").clues.values()) == {"."}

    def test_the_largest_grid_meets_a_symmetry_and_a_count_and_can_be_drawn(self):
        page = checked_page(LARGEST + "symmetry quarter-turn\n", "easy", 1, "--clues", "600")
        check_symmetry(page, "quarter-turn")
        assert page.summary.endswith(" 600 clues.")
        assert read_text(output(LARGEST + drawing(page.clues), "--seed", "1")) == page


class OwnPuzzles(unittest.TestCase):
    @each(name=["classic", "jigsaw", "ladders"], seed=range(30))
    def test_what_is_said_of_a_spoiled_puzzle_is_true(self, name, seed):
        # Spoils a puzzle by taking a clue away or changing one.
        rng, design = random.Random(seed), sample(name)
        page = read_text(output(design, "--seed", str(seed)))
        rules = Rules(page.rules, list(page.clues))
        changed = rng.choice([cell for cell, clue in page.clues.items() if clue != "."])
        clues = {**page.clues, changed: rng.choice([".", str(rng.randint(1, rules.top))])}
        options = rules.options(clues)
        count = len(list(itertools.islice(rules.solutions(options), 2)))

        result = run(design + drawing(clues))
        if result.returncode == 0:
            check_puzzle(read_text(result.stdout))
            assert read_text(result.stdout).clues == clues
            return
        assert (result.returncode, result.stdout) == (1, ""), result
        assert ["no way of filling", "one solution, but needs a guess", "more than one solution"][count] in result.stderr
        if count == 2:
            [cell], digits = cells_in(result.stderr), re.search(r"can be (\d+) or (\d+)", result.stderr).groups()
            assert digits[0] != digits[1]
            for digit in digits:
                assert next(rules.solutions({**options, cell: options[cell] & {int(digit)}}), None), result


if __name__ == "__main__":
    unittest.main()
