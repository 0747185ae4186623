#!/usr/bin/env python3
"""Checks that a rain gauge's log for a whole year takes about as long as one spell does."""
import datetime
import os
import subprocess

from ranch_files import write_log, write_rain, write_rows

ROWS, SPELLS = 300, 30_000
START = datetime.datetime(2026, 8, 1, tzinfo=datetime.timezone.utc)


def time(minutes):
    return (START + datetime.timedelta(minutes=minutes)).isoformat()


def place(row, metres):
    return f"{metres / 110_574.276:.8f},{row * 7 / 111_319.491:.8f}"


def run(rainy_minutes):
    """Returns the seconds of processor time that the report took, and how many stretches were wet."""
    write_rain(f"{time(at)},{time(at + 1)},0.1" for at in rainy_minutes)
    command = [os.environ["PROGRAM"], "rows.csv", "log.csv", "--rain", "rain.csv", "--show", "rain", "--csv"]
    before = os.times().children_user
    output = subprocess.run(command, check=True, stdout=subprocess.PIPE, text=True).stdout
    return os.times().children_user - before, len(output.splitlines()) - 1


# Each row is shaken on the first day, swept on the second and picked up on the third.
write_rows(f"{row},{place(row, 0)},{place(row, 400)}" for row in range(ROWS))
write_log(
    "log.csv",
    (
        f"M,{step},{time(day * 1440 + row * 4 + fix / 10)},{place(row, fix * 20 - 10)},1"
        for day, step in enumerate(["shake", "sweep", "pickup"])
        for row in range(ROWS)
        for fix in range(22)
    ),
)

usual, _ = run([-1])
before, after = range(-SPELLS, 0), range(3 * 1440, 3 * 1440 + SPELLS)
for name, rainy_minutes, expected in [
    ("before the harvest", before, 0),
    ("after it", after, 0),
    ("before, during and after it", [*before, 1440, *after], ROWS),
]:
    seconds, wet = run(rainy_minutes)
    assert wet == expected, f"rain {name}: {wet} stretches were wet"
    assert seconds < 3 * usual + 1, f"rain {name}: {seconds:.1f} s, and {usual:.1f} s with one spell"
