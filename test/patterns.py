#!/usr/bin/env python3
# Runs the built program, $PROGRAM, on matrices with drawn patterns that refinement can't see into:
# every row and column in one has as many odd LEDs. Each run takes about a second, and a search that
# tried the rows in every order would take hours.
import os
import random
import re
import subprocess

rng = random.Random(1)
ODD = ['<value>green</value>', '<value>red</value><property name="dnp"/>']


# Short loops, each through two odd LEDs in each of its rows. Up to half of the rows stay plain.
def pattern(size):
    cells, first, end = set(), 0, rng.randint(size // 2, size)
    while end - first >= 2:
        length = rng.randint(2, min(4, end - first))
        cells |= {(first + at, first + (at + step) % length) for at in range(length) for step in (0, 1)}
        first += length
    return cells


# Two odd LEDs trade columns, which joins two loops or splits one.
def switched(cells):
    while True:
        (a, b), (c, d) = rng.sample(sorted(cells), 2)
        if (a, d) not in cells and (c, b) not in cells:
            return cells - {(a, b), (c, d)} | {(a, d), (c, b)}


def write(path, size, cells, odd):
    parts = [(odd if (row, column) in cells else "<value>red</value>", [f"ROW{row}", f"COL{column}"])
             for row in range(size) for column in range(size)]
    parts += [("<value>pad</value>", [f"{line}{at}"]) for line in ("ROW", "COL") for at in range(size)]
    components, nets = "", {}
    for number, (details, wired) in enumerate(rng.sample(parts, len(parts))):
        components += f'<comp ref="X{number}">{details}</comp>'
        for pin, net in enumerate(wired, 1):
            nets[net] = nets.get(net, "") + f'<node ref="X{number}" pin="{pin}"/>'
    listed = "".join(f'<net name="{name}">{nodes}</net>' for name, nodes in nets.items())
    with open(path, "w") as file:
        file.write(f"<export><components>{components}</components><nets>{listed}</nets></export>")


def change_count(first, second):
    command = [os.environ["PROGRAM"], first, second]
    run = subprocess.run(command, capture_output=True, text=True, timeout=30)
    assert run.returncode in (0, 1), run.stderr
    counts = re.findall(r"^(?:Substituted|Added|Removed|Moved|Changed) .*\((\d+)\)$", run.stdout, re.M)
    return sum(map(int, counts))


for size in range(12, 22):
    cells, odd = pattern(size), ODD[size % 2]
    write("old.xml", size, cells, odd)
    write("same.xml", size, cells, odd)
    write("new.xml", size, switched(cells), odd)
    assert change_count("old.xml", "same.xml") == 0, size
    assert change_count("old.xml", "new.xml") <= 4, size
