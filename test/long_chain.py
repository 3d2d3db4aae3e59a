#!/usr/bin/env python3
"""Times the built program, $PROGRAM, on a traverse that was saved in pieces and then driven back.

Each piece takes a round to settle, and the line back crosses them all. For a larger traverse, pass
the number of pieces and of samples in each as arguments.
"""
import os
import resource
import struct
import subprocess
import sys
import zlib

PIECES, LENGTH = map(int, sys.argv[1:]) if len(sys.argv) > 1 else (2000, 200)
LAST = PIECES * LENGTH


def save(name, numbers, delay_at):
    """The samples are 0.2 m apart, along y = 0."""
    records = [(2 * i | delay_at(i) << 56).to_bytes(10, "little") for i in numbers]
    body = b"ICR1" + struct.pack("<I", len(records)) + b"".join(records)
    with open(name, "wb") as file:
        file.write(body + struct.pack("<I", zlib.crc32(body)))


def correct(arguments):
    """Returns what's printed, and the processor time, which other work on the machine hardly moves."""
    command = [os.environ["PROGRAM"], "correct", "--tolerance", "50", "--reports", "reports"]
    command += ["--offset=0", "--offset=400", "--offset=-250", "--trusted", "0.icr", *arguments]
    before = resource.getrusage(resource.RUSAGE_CHILDREN).ru_utime
    printed = subprocess.check_output(command, text=True)
    return printed, resource.getrusage(resource.RUSAGE_CHILDREN).ru_utime - before


for piece in range(PIECES):
    save(f"{piece}.icr", range(LENGTH * piece, LENGTH * (piece + 1) + 1), lambda i: 20000)
pieces = [f"{piece}.icr" for piece in range(1, PIECES)]
counts = f"1 trusted, {PIECES - 1} corrected, 1 unresolved\n"

save("back.icr", range(LAST, -1, -1), lambda i: 20700)
_, settled = correct(["--offset=700", "--others", *pieces, "back.icr"])
for heading in [], ["--campaign", "back"]:
    printed, seconds = correct(["--others", *pieces, *heading, "back.icr"])
    assert printed.startswith(counts), printed
    assert seconds < 3 * settled, f"{heading}: {seconds:.1f} s, and {settled:.1f} s with its offset"
