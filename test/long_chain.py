#!/usr/bin/env python3
"""Times the built program, $PROGRAM, on a traverse that was saved in pieces and then driven back.

Each piece takes a round to settle, and the line back crosses them all. For a larger traverse, pass
the number of pieces and of samples in each as arguments.
"""
import os
import random
import resource
import struct
import subprocess
import sys
import zlib

PIECES, LENGTH = map(int, sys.argv[1:]) if len(sys.argv) > 1 else (2000, 200)
LAST = PIECES * LENGTH
NO_ECHO = 0xFFFFFF


def save(name, numbers, delay_at):
    """The samples are 0.2 m apart, along y = 0."""
    records = [(2 * i | delay_at(i) << 56).to_bytes(10, "little") for i in numbers]
    body = b"ICR1" + struct.pack("<I", len(records)) + b"".join(records)
    with open(name, "wb") as file:
        file.write(body + struct.pack("<I", zlib.crc32(body)))


def correct(arguments):
    """Returns what's printed, and the processor time, which other work hardly changes."""
    command = [os.environ["PROGRAM"], "correct", "--tolerance", "50", "--reports", "reports"]
    command += ["--offset=0", "--offset=400", "--offset=-250", "--trusted", "0.icr", *arguments]
    before = resource.getrusage(resource.RUSAGE_CHILDREN).ru_utime
    printed = subprocess.check_output(command, text=True)
    return printed, resource.getrusage(resource.RUSAGE_CHILDREN).ru_utime - before


for piece in range(PIECES):
    save(f"{piece}.icr", range(LENGTH * piece, LENGTH * (piece + 1) + 1), lambda i: 20000)
pieces = [f"{piece}.icr" for piece in range(1, PIECES)]
counts = f"1 trusted, {PIECES - 1} corrected, 1 unresolved\n"
rng, slow = random.Random(1), []

# Ways to keep the line back waiting through every round, with its note alone and in a campaign.
REASONS = [
    ([], lambda i: 20700, "no_majority", "no_fit"),
    ([], lambda i: 20700 + rng.randint(-200, 200), "no_majority", "no_fit"),
    (["--offset=690", "--offset=710"], lambda i: 20700, "tied", "tied"),
    ([], lambda i: NO_ECHO, "no_chain", "no_chain"),
]

for options, delay_at, alone, as_member in REASONS:
    save("back.icr", range(LAST, -1, -1), delay_at)

    # At a distance of 0, each crossing is a place. With every line trusted, there are no rounds.
    for distance in "--vote-distance=500", "--vote-distance=0":
        _, at_once = correct([distance, *pieces, "back.icr"])
        for heading, note in ([], alone), (["--campaign", "back"], as_member):
            files = ["--others", *pieces, *heading, "back.icr"]
            printed, seconds = correct([distance, *options, *files])
            with open("reports/lines.csv") as report:
                assert printed.startswith(counts) and f",{note}," in report.readlines()[-1], printed

            case = f"{note} with {[distance, *options, *heading]}"
            print(f"{case}: {seconds:.1f} s, or {at_once:.1f} s with no rounds")
            if seconds > 3 * at_once:
                slow.append(case)

assert not slow, slow
