#!/usr/bin/env python3
"""The checks of test/stop.py on giants, which are too slow for the gate's build.

Run it as: PROGRAM=tmp/main slow/giant_stops.py
"""
import pathlib, sys, zlib

sys.path.insert(0, str(pathlib.Path(__file__).parent.parent / "test"))
from stop import GIANT, check

assert check(GIANT, "--clues 80 --seed 1", "may have none") == ""
assert check(GIANT, "--clues 80 --seed 1 --attempts 100", "may have none") == ""
page = check(GIANT, "--clues 87 --seed 3 --attempts 100", "no. 2")
assert zlib.crc32(page.encode()) == 3031145854, page

for seed in range(1, 4):
    check(GIANT, f"--clues 80 --seed {seed} --guesses 180", "--guesses searches longer")
