#!/usr/bin/env python3
"""Simulates a whole season with wandering fixes, and checks the built program against the truth.

The block is at an angle and has a slanted headland. The receiver has a slow drift, jitter and
strays. Machines stop now and then, and sometimes leave a hole in a row.
"""
import csv
import datetime
import math
import os
import random
import subprocess

from ranch_files import write_log, write_rows

ROWS = 300
SPACING = 6.7
INTERVAL = 2  # seconds between fixes
DRIFT, DRIFT_SECONDS, JITTER = 1.5, 1800, 1.0  # standard deviations in metres
BEARING = math.radians(25)
LATITUDE, LONGITUDE = 37.0, -120.5
METRES_A_DEGREE = (110_977.6, 89_011.7)  # north and east, at that latitude
START = datetime.datetime(2026, 8, 1, tzinfo=datetime.timezone.utc)

rng = random.Random(1)


def degrees(across, along):
    east = across * math.cos(BEARING) + along * math.sin(BEARING)
    north = along * math.cos(BEARING) - across * math.sin(BEARING)
    return f"{LATITUDE + north / METRES_A_DEGREE[0]:.7f},{LONGITUDE + east / METRES_A_DEGREE[1]:.7f}"


def length(row):
    return 400 - 3 * abs(row % 100 - 50)


class Machine:
    def __init__(self, step, day, speed):
        self.step, self.seconds, self.speed = step, day * 86_400, speed
        self.place, self.drift = (0.0, -6.0), [0.0, 0.0]
        self.lines, self.rows, self.holes, self.stops = [], [], [], []

    def log(self, is_working):
        self.seconds += INTERVAL
        kept = math.exp(-INTERVAL / DRIFT_SECONDS)
        self.drift = [d * kept + rng.gauss(0, DRIFT * math.sqrt(1 - kept**2)) for d in self.drift]
        error = 40 if rng.random() < 0.005 else JITTER
        seen = [p + d + rng.gauss(0, error) for p, d in zip(self.place, self.drift)]
        time = (START + datetime.timedelta(seconds=self.seconds)).isoformat()
        self.lines.append(f"{self.step}-1,{self.step},{time},{degrees(*seen)},{int(is_working)}")

    def drive(self, across, along, is_working):
        x, y = self.place
        steps = math.ceil(math.hypot(across - x, along - y) / (self.speed * INTERVAL))
        for step in range(1, steps + 1):
            self.place = (x + (across - x) * step / steps, y + (along - y) * step / steps)
            self.log(is_working)
            if rng.random() < 0.0003:
                self.stops.append(self.place)
                for _ in range(600 // INTERVAL):
                    self.log(False)

    def harvest(self, rows, holed_rows):
        for count, row in enumerate(rows):
            marks = [-8, 100, 130, length(row) + 8]
            if count % 2:
                marks.reverse()
            self.drive(row * SPACING, marks[0], False)
            for part, mark in enumerate(marks[1:]):
                self.drive(row * SPACING, mark, part != 1 or row not in holed_rows)
            self.rows.append(row)
            if row in holed_rows:
                self.holes.append(row)
        write_log(f"{self.step}.csv", self.lines)
        return self


def table(name):
    command = [os.environ["PROGRAM"], "rows.csv", "shake.csv", "sweep.csv", "pickup.csv"]
    output = subprocess.run(command + ["--show", name, "--csv"], check=True, stdout=subprocess.PIPE, text=True)
    return list(csv.DictReader(output.stdout.splitlines()))


write_rows(f"{row},{degrees(row * SPACING, 0)},{degrees(row * SPACING, length(row))}" for row in range(ROWS))

# The sweeper does each row twice, and the pickup machine does every other row and then comes back.
rows = list(range(ROWS))
machines = [
    Machine("shake", 0, 0.5).harvest(rows, rows[5::30]),
    Machine("sweep", 10, 1.5).harvest(sorted(rows * 2), rows[15::30]),
    Machine("pickup", 14, 1.2).harvest(rows[::2] + rows[::-2], rows[25::30]),
]
print(sum(len(machine.lines) for machine in machines), "fixes")

passes = table("passes")
for machine in machines:
    found = [int(line["row"]) for line in passes if line["step"] == machine.step]
    assert found == machine.rows, f"the {machine.step} passes aren't in the rows that were driven"
by_turn = sum(line["settled_by"] == "turn" for line in passes)
doubtful = sum(line["settled_by"] == "doubtful" for line in passes)
print(len(passes), "passes,", by_turn, "settled by turns,", doubtful, "doubtful")
assert by_turn > len(passes) / 20 and doubtful < len(passes) / 20


def is_at_stop(skip):
    """A stop with the machinery off costs the move on each side, since that may have been off too."""
    start, end = int(skip["from_m"]), int(skip["to_m"])
    return end - start <= 8 and any(
        across == int(skip["row"]) * SPACING and start - 5 <= along <= end + 5
        for machine in machines if machine.step == skip["missed"]
        for across, along in machine.stops
    )


skips = [skip for skip in table("skipped") if not is_at_stop(skip)]
holes = sorted({(row, machine.step) for machine in machines for row in machine.holes})
assert [(int(skip["row"]), skip["missed"]) for skip in skips] == holes, "the skips aren't the holes"
for skip in skips:
    assert abs(int(skip["from_m"]) - 100) <= 8 and abs(int(skip["to_m"]) - 130) <= 8, skip

for row, line in zip(rows, table("rows"), strict=True):
    parts = [int(line[name]) for name in ("finished_m", "partly_m", "untouched_m")]
    assert sum(parts) == int(line["length_m"]) == length(row), line
