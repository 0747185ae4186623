#!/usr/bin/env python3
"""Runs ten million fixes over 6,000 rows, checks the lengths, and prints the time and the memory.

Run it in an empty folder, where it writes 500 MB of logs, with the built program's path in PROGRAM.
"""
import datetime
import os
import random
import resource
import subprocess
import sys
import time

sys.path.append(os.path.join(os.path.dirname(__file__), "..", "test"))
from ranch_files import write_log, write_rows

BLOCKS, ROWS_IN_BLOCK, LENGTH, SPACING = 30, 200, 400, 6.7
HEADLAND, FIXES_IN_ROW = 8, 556  # There's a fix every second.
START = datetime.datetime(2026, 8, 1)

rng = random.Random(1)


def place(block, across, along):
    return f"{(block * 500 + along) / 110_574.276:.7f},{across / 111_319.491:.7f}"


def drive(step, day, block):
    """Each block has machines of its own, whose fixes jitter and now and then stray."""
    for row in range(ROWS_IN_BLOCK):
        for fix in range(FIXES_IN_ROW):
            travel = (LENGTH + 2 * HEADLAND) * fix / FIXES_IN_ROW - HEADLAND
            along = LENGTH - travel if row % 2 else travel
            error = 40 if rng.random() < 0.002 else 0.5
            seen = place(block, row * SPACING + rng.gauss(0, error), along + rng.gauss(0, error))
            moment = START + datetime.timedelta(days=day, seconds=row * FIXES_IN_ROW + fix)
            yield f"M{block},{step},{moment}Z,{seen},1"


write_rows(
    f"{block}-{row},{place(block, row * SPACING, 0)},{place(block, row * SPACING, LENGTH)}"
    for block in range(BLOCKS)
    for row in range(ROWS_IN_BLOCK)
)
steps = {"shake": 0, "sweep": 8, "pickup": 11}
for step, day in steps.items():
    write_log(f"{step}.csv", (line for block in range(BLOCKS) for line in drive(step, day, block)))

started = time.monotonic()
command = [os.environ["PROGRAM"], "rows.csv", *(f"{step}.csv" for step in steps)]
report = subprocess.run(command, check=True, stdout=subprocess.PIPE, text=True).stdout
seconds = time.monotonic() - started
megabytes = resource.getrusage(resource.RUSAGE_CHILDREN).ru_maxrss / 1024
print(f"{len(steps) * BLOCKS * ROWS_IN_BLOCK * FIXES_IN_ROW:,} fixes: {seconds:.1f} s, {megabytes:.0f} MB")

[totals] = [line for line in report.splitlines() if line.startswith("In all")]
assert totals.startswith(f"In all: {BLOCKS * ROWS_IN_BLOCK * LENGTH} m finished"), totals
