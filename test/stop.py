#!/usr/bin/env python3
"""A run that stops at some puzzle takes about as long as one whose count ends there."""
import os, pathlib, re, subprocess

DESIGNS = pathlib.Path(__file__).parent.parent / "designs"
CLASSIC, KILLER, GIANT = ((DESIGNS / f"{name}.txt").read_text() for name in ["classic", "killer", "giant"])


def run(design, options, count, cores):
    """Returns how it ended, and its processor time, which other work on the machine doesn't add to."""
    command = [os.environ["PROGRAM"], "-", "--no-answers", "-n", str(count), *options.split()]
    before = sum(os.times()[2:4])
    result = subprocess.run(command, input=design, capture_output=True, text=True, env={**os.environ, "STET_CORES": str(cores)})
    return (result.returncode, result.stdout, result.stderr), sum(os.times()[2:4]) - before


def check(design, options, reason):
    """Returns the pages that are printed before the run stops."""
    ending, alone = run(design, options, 1_000_000, 1)
    status, pages, message = ending
    assert status == 1 and reason in message, (options, message)
    exact, needed = run(design, options, pages.count("Grade: ") + 1, 1)
    shared, together = run(design, options, 100_000, 2)
    assert exact == ending == shared, options

    # The second core may be busy with later puzzles until the run stops.
    taken = max(alone, together / 2)
    assert taken <= 3 * needed + 0.1, f"{options} took {taken:.2f} s, and needs {needed:.2f} s"
    return pages


def with_one_puzzle(design):
    """Draws a puzzle's clues. The total that's left to the setter keeps it from being an own puzzle."""
    (_, page, _), _ = run(design, "--seed 1", 1, 1)
    rows = re.findall(r"^ ?\d+ \|(.*)", page, re.MULTILINE)
    return design + "sum ? r1c1\nclues\n" + "\n".join(rows).replace("|", " ")


if __name__ == "__main__":
    one_giant = with_one_puzzle(GIANT)
    for seed in ["--seed 1", "--seed 2", "--seed 3"]:
        check(CLASSIC, f"{seed} --clues 19 --attempts 150", "may have none")
        check(CLASSIC, f"{seed} --clues 22 --attempts 60", "with the clues asked for")
        check(GIANT, f"{seed} --clues 91 --attempts 1", "with the clues asked for")
        check(CLASSIC, f"{seed} --clues 19 --guesses 50", "--guesses searches longer")
        check(one_giant, f"{seed} --attempts 3", "found no new puzzle for no. 2")

        # Where sums overlap, a core makes one attempt at a time.
        check(KILLER + "sum ? r1c1-r3c1\n", f"{seed} -g hard --attempts 1", "found no hard puzzle")
