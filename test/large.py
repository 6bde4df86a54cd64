#!/usr/bin/env python3
# Runs the built program, $PROGRAM, on a board of 4,000 parts, far more than an appliance has.
import os
import random
import re
import subprocess

from netlists import DNP, write_netlist

rng = random.Random(1)


def board():
    parts = []
    for unit in range(10):
        pins = [f"P{unit}.{pin}" for pin in range(100)]
        parts.append((f"mcu{unit}", "QFP", ["VCC", "GND"] + pins))
        for pin in pins:
            parts.append(("1k", "R_0603", [pin, pin + "b"]))
            parts.append(("npn", "SOT-23", [pin + "b", "GND", pin + "c"]))
            parts.append(("1N4148", "SOD-123", ["VCC", pin + "c"]))
            parts.append(("relay", "G5Q", ["VCC", pin + "c"]))
    return parts


def start_from(original, label=None):
    write_netlist("old.xml", original, rng, label)


def check(revised, exit_code, headings, label=None, options=()):
    write_netlist("new.xml", revised, rng, label)
    command = [os.environ["PROGRAM"], *options, "old.xml", "new.xml"]
    run = subprocess.run(command, capture_output=True, text=True)
    found = [line for line in run.stdout.splitlines()[1:] if line[:1].isalpha()]
    found = [line for line in found if not line.startswith("Renamed parts")]
    assert (run.returncode, found) == (exit_code, headings), (run.returncode, found, run.stderr)


start_from(board())
check(board(), 0, [])

edited = board()
edited[3][2].reverse()
edited[5] = ("2k2", "R_0603", edited[5][2])
edited.append(("10k", "R_0603", ["P9.9b", "GND"]))
check(edited, 1, ["Substituted parts (1)", "Added parts (1)", "Moved pins (2)"])

# A reversal alone sets off the search for one edit that's shorter.
turned = board()
turned[3][2].reverse()
check(turned, 1, ["Moved pins (2)"])

# Every footprint moves to another library, so every part is a substitute.
moved = [(value, "Plant:" + footprint, wired) for value, footprint, wired in board()]
check(moved, 1, ["Substituted parts (4010)"])

# Every value is only retyped, which is no change.
check([(re.sub(r"(\D)", r" \1 ", value.upper()), *rest) for value, *rest in board()], 0, [])

# Every value is replaced, so only the wiring is left to go by.
renamed = [(value + "b", footprint, wired) for value, footprint, wired in board()]
check(renamed, 1, ["Substituted parts (4010)"])

# With labels, two of which trade places, the search that follows them runs too, and loses.
traded = {"P3.1": "P3.2", "P3.2": "P3.1"}
start_from(board(), lambda net: net)
check(
    edited, 1, ["Substituted parts (1)", "Added parts (1)", "Moved pins (2)", "Renamed connections (2)"],
    lambda net: traded.get(net, net))


def drawn(parts, library):
    symbol = lambda value: "R" if value == "1k" else library + value
    return [(*part, f'<libsource part="{symbol(part[0])}"/>') for part in parts]


def pulled_down():
    return board() + [("1k", "R_0603", [f"P{at % 10}.{at // 10}b", "GND"]) for at in range(0, 1000, 7)]


# Every part but the resistors gets another symbol, and two resistors have a pin moved.
start_from(drawn(pulled_down(), "Old"))
rewired = pulled_down()
rewired[-1][2][1] = "P4.4c"
rewired[-2][2][1] = "P7.7c"
check(drawn(rewired, "New"), 1, ["Substituted parts (3010)", "Moved pins (2)"])


def mpn(text):
    return f'<property name="MPN" value="{text}"/>'


# Every part is bought from another maker, and one unit isn't fitted, beside the same few edits.
start_from([(*part, mpn("a")) for part in board()])
bought = [(*part, mpn("b"), DNP if at < 401 else "") for at, part in enumerate(edited)]
check(
    bought, 1,
    ["Substituted parts (1)", "Added parts (1)", "Moved pins (2)", "Changed fitting (401)",
     "Changed fields (4010)"],
    options=["--field", "MPN"])

# Only a field tells these capacitors apart, and one of them gets another text.
bank = [("100n", "C_0603", ["VCC", "GND"], mpn(at)) for at in range(2000)]
start_from(bank)
check(bank, 0, [], options=["--field", "MPN"])
bank[7] = (*bank[7][:3], mpn("other"))
check(bank, 1, ["Changed fields (1)"], options=["--field", "MPN"])

# A value may be of any length.
long = [("1" * 500_000 + "1M" * 250_000, "R_0603", ["A", "B"])]
start_from(long)
check(long, 0, [])

# A plug is reversed, or removed, across a thousand LEDs in series.
string = [("white", "LED", [at, at + 1]) for at in range(1000)]
start_from(string + [("plug", "PH", [0, 1000])])
check(string + [("plug", "PH", [1000, 0])], 1, ["Moved pins (2)"])
check(string, 1, ["Removed parts (1)", "Moved pins (2)"])

# Any row or column of a matrix can trade places with any other, so a search that tried them all
# would never finish.
lamps = [("red", "LED", [f"row{at // 32}", f"column{at % 32}"]) for at in range(32 * 32)]
start_from(lamps)
check(lamps, 0, ["Groups of ambiguous parts (1)"])

check(lamps[1:] + [(*lamps[0], DNP)], 1, ["Changed fitting (1)", "Groups of ambiguous parts (1)"])

lamps[77] = ("green", "LED", lamps[77][2])
lamps[500][2].reverse()
check(lamps, 1, ["Substituted parts (1)", "Moved pins (2)", "Groups of ambiguous parts (1)"])
