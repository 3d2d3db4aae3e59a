#!/usr/bin/env python3
"""Runs the built program, $PROGRAM, on a made-up archive whose true offsets and bed are known.

It has a million samples. For a larger one, pass the number of lines as an argument.
"""
import csv
import itertools
import math
import os
import random
import struct
import subprocess
import sys
import zlib

LINES = int(sys.argv[1]) if len(sys.argv) > 1 else 200
SAMPLES = 5000  # They're 20 m apart, so a line is 100 km long.
OFFSETS = [0, 400, -250, 1200]
NOISE = 20
NO_ECHO = 0xFFFFFF
CUT_OFF = 4  # The last lines cross only each other.


def true_delay(x, y):
    return 20000 + 8000 * math.sin(x / 90000) * math.cos(y / 70000)


def make_line(number, rng, offset):
    """Lines run east and north by turns, in a chain of overlapping square grids of 50."""
    grid, lane = divmod(number, 50)
    corner_x, corner_y = grid % 20 * 800000, grid // 20 * 800000
    if number >= LINES - CUT_OFF:
        corner_x = corner_y = -5000000

    records = []
    for index in range(SAMPLES):
        along = index * 200
        across = 20000 + lane * 19000 + round(3000 * math.sin(index / 90 + number))
        x, y = (along, across) if number % 2 else (across, along)
        x, y = x + corner_x, y + corner_y
        delay = round(true_delay(x, y)) + offset + rng.randint(-NOISE, NOISE)
        if rng.random() < 0.05:
            delay = NO_ECHO
        elif number > 0 and rng.random() < 0.002:
            delay += 3000  # A wrongly picked echo.
        records.append((x % 2**28 | y % 2**28 << 28 | delay << 56).to_bytes(10, "little"))

    body = b"ICR1" + struct.pack("<I", SAMPLES) + b"".join(records)
    return body + struct.pack("<I", zlib.crc32(body))


def rows(name):
    with open(f"reports/{name}", newline="") as file:
        yield from csv.DictReader(file)


rng = random.Random(1)
names = [f"{number}.icr" for number in range(LINES)]
offsets = {name: 0 if name == names[0] else rng.choice(OFFSETS) for name in names}
for number, name in enumerate(names):
    with open(name, "wb") as file:
        file.write(make_line(number, rng, offsets[name]))

program = os.environ["PROGRAM"]
subprocess.run([program, "compare", *names], check=True, stdout=subprocess.DEVNULL)
correct = [program, "correct", "--tolerance", "50", "--reports", "reports"]
correct += [f"--offset={offset}" for offset in OFFSETS]
subprocess.run(correct + ["--trusted", names[0], "--others", *names[1:]], check=True)

cut_off = set(names[-CUT_OFF:])
chosen = {row["file"]: row["offset_ns"] for row in rows("lines.csv")}
assert chosen == {name: "" if name in cut_off else str(offsets[name]) for name in names}
assert any(row["verdict"] == "contradicts" for row in rows("crossings.csv"))

count = 0
for row in rows("thickness.csv"):
    count += 1
    if row["delay_ns"] == "" or row["file"] in cut_off:
        assert row["thickness_m"] == "", row
    else:
        meters = (int(row["delay_ns"]) - offsets[row["file"]]) * 0.1685 / 2
        assert abs(float(row["thickness_m"]) - meters) < 0.00501, row
assert count == LINES * SAMPLES

# A marker goes in each empty cell, and the rest of thickness.csv stays as it was.
os.rename("reports/thickness.csv", "plain.csv")
marking = correct + ["--no-data", "-9999", "--trusted", names[0], "--others", *names[1:]]
printed = subprocess.check_output(marking, text=True)
marked = 0
with open("plain.csv") as plain, open("reports/thickness.csv") as filled:
    for before, after in itertools.zip_longest(plain, filled):
        assert after.split(",") == [cell or "-9999" for cell in before.split(",")], after
        marked += after != before
assert printed.endswith(f"\nno data: {marked} of {count} marked -9999\n"), printed

# The same archive, as one campaign for each instrument. The first line is filed under one too, but
# is trusted. The lines that are cut off get no offset, though their campaigns do.
campaigns = []
for name in names:
    campaigns += ["--campaign", f"radar{offsets[name]}", name]
subprocess.run(correct + ["--min-votes", "2", "--trusted", names[0], *campaigns], check=True)

assert {row["file"]: row["offset_ns"] for row in rows("lines.csv")} == chosen
assert sum(int(row["members"]) for row in rows("campaigns.csv")) == LINES - 1
for row in rows("campaigns.csv"):
    assert row["campaign"] == f"radar{row['offset_ns']}" and row["note"] == "", row
    assert abs(int(row["median_ns"]) - int(row["offset_ns"])) <= NOISE, row
