#!/usr/bin/env python3
"""A run that stops at some puzzle takes about as long as one whose count ends there."""
import os, pathlib, re, subprocess

DESIGNS = pathlib.Path(__file__).parent.parent / "designs"
CLASSIC, KILLER, GIANT = ((DESIGNS / f"{name}.txt").read_text() for name in ["classic", "killer", "giant"])


def run(design, options, count, cores):
    """Returns how it ended, and its processor time, which other work on the machine doesn't add to."""
    command = [os.environ["PROGRAM"], "-", "--no-answers", "-n", str(count), *options.split()]
    before = sum(os.times()[2:4])
    result = subprocess.run(command, input=design, capture_output=True, text=True, env={**os.environ, "STET_CORES": str(cores)})
    return (result.returncode, result.stdout, result.stderr), sum(os.times()[2:4]) - before


def check(design, options, reason):
    for seed in range(1, 4):
        seeded = f"{options} --seed {seed}"
        ending, _ = run(design, seeded, 1_000_000, 1)
        status, pages, message = ending
        assert status == 1 and reason in message, (seeded, message)
        exact, needed = run(design, seeded, pages.count("Grade: ") + 1, 1)
        assert exact == ending, seeded

        # Another core may be busy with later puzzles until the run stops.
        for cores in [1, 2]:
            large, taken = run(design, seeded, 1_000_000, cores)
            assert large == ending, seeded
            assert taken <= cores * (3 * needed + 0.1), f"{seeded} took {taken:.2f} s, and needs {needed:.2f} s"


def with_one_puzzle(design):
    """Draws a puzzle's clues. The total that's left to the setter keeps it from being an own puzzle."""
    (_, page, _), _ = run(design, "--seed 1", 1, 1)
    rows = re.findall(r"^ ?\d+ \|(.*)", page, re.MULTILINE)
    return design + "sum ? r1c1\nclues\n" + "\n".join(rows).replace("|", " ")


check(CLASSIC, "--clues 19 --attempts 300", "may have none")
check(CLASSIC, "--clues 22 --attempts 60", "with the clues asked for")
check(GIANT, "--clues 91 --attempts 1", "with the clues asked for")
check(GIANT, "--clues 80 --guesses 180", "--guesses searches longer")
check(with_one_puzzle(GIANT), "--attempts 3", "found no new puzzle for no. 2")

# Where sums overlap, a core makes one attempt at a time.
check(KILLER + "sum ? r1c1-r3c1\n", "-g hard --attempts 1", "found no hard puzzle")
