#!/usr/bin/env python3
# Runs the built program, $PROGRAM, on matrices with drawn patterns that refinement can't see into:
# every row and column in one has as many odd LEDs. Each run takes about a second, and a search that
# tried the rows in every order would take hours.
import os
import random
import re
import subprocess

from netlists import DNP, write_netlist

rng = random.Random(1)
ODD = [["green"], ["red", DNP]]


# Short loops, each through two odd LEDs in each of its rows. Up to half of the rows stay plain.
def pattern(size):
    cells, first, end = set(), 0, rng.randint(size // 2, size)
    while end - first >= 2:
        length = rng.randint(2, min(4, end - first))
        cells |= {(first + at, first + (at + step) % length) for at in range(length) for step in (0, 1)}
        first += length
    return cells


# Two odd LEDs trade columns, which joins two loops or splits one.
def switched(cells):
    while True:
        (a, b), (c, d) = rng.sample(sorted(cells), 2)
        if (a, d) not in cells and (c, b) not in cells:
            return cells - {(a, b), (c, d)} | {(a, d), (c, b)}


def write_matrix(path, size, cells, odd):
    def led(row, column):
        value, *details = odd if (row, column) in cells else ["red"]
        return (value, "", [f"ROW{row}", f"COL{column}"], *details)

    parts = [led(row, column) for row in range(size) for column in range(size)]
    parts += [("pad", "", [f"{line}{at}"]) for line in ("ROW", "COL") for at in range(size)]
    write_netlist(path, parts, rng, label=lambda net: net)


def change_count(first, second):
    command = [os.environ["PROGRAM"], first, second]
    run = subprocess.run(command, capture_output=True, text=True, timeout=30)
    assert run.returncode in (0, 1), run.stderr
    counts = re.findall(r"^(?:Substituted|Added|Removed|Moved|Changed) .*\((\d+)\)$", run.stdout, re.M)
    return sum(map(int, counts))


for size in range(12, 22):
    cells, odd = pattern(size), ODD[size % 2]
    write_matrix("old.xml", size, cells, odd)
    write_matrix("same.xml", size, cells, odd)
    write_matrix("new.xml", size, switched(cells), odd)
    assert change_count("old.xml", "same.xml") == 0, size
    assert change_count("old.xml", "new.xml") <= 4, size
