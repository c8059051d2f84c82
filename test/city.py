#!/usr/bin/env python3
"""Runs $PROGRAM on a noisy stack with planted errors, and compares what it finds with the truth.

The arguments are the side of a grid in cells, the number of dates, the share of missing values
and, if there are to be any, the number of year-long grids. With --reference, each grid has an
offset of its own, and is measured from the first 5 rows and columns.
"""
import datetime
import itertools
import os
import random
import statistics
import struct
import subprocess
import sys
import time

has_offsets = "--reference" in sys.argv
if has_offsets:
    sys.argv.remove("--reference")
side, date_count, gap_share = sys.argv[1:4] or (70, 60, 0.02)
side, date_count, gap_share = int(side), int(date_count), float(gap_share)
year_long = int(sys.argv[4]) if sys.argv[4:] else 0
YEAR = 30  # in dates
STEP = 27.733
NOISE = 0.5

random.seed(1)
dates = [datetime.date(2023, 1, 2) + datetime.timedelta(12 * i) for i in range(date_count)]
pairs = [(a, b) for a in range(date_count) for b in range(a + 1, min(a + 4, date_count))]
pairs = sorted(pairs + [(a, a + YEAR) for a in random.sample(range(date_count - YEAR), year_long)])


def height(row, column, date):
    return -date * (1 + 4 * (side - row) / side + column / side)


def relative_height(row, column, date):
    return height(row, column, date) - (height(2, 2, date) if has_offsets else 0)


def run(*arguments):
    start = time.monotonic()
    subprocess.run([os.environ["PROGRAM"], *arguments], check=True, stdout=subprocess.DEVNULL)
    print(f"{arguments[0]} took {time.monotonic() - start:.1f} s")


# One grid in ten has a square patch that's off by whole steps.
planted = {}
with open("city.txt", "w") as text:
    for grid, (a, b) in enumerate(pairs):
        print("grid", dates[a], dates[b], file=text)
        steps = random.choice([-2, -1, 1]) if random.random() < 0.1 else 0
        top, left = random.randrange(side), random.randrange(side)
        offset = random.gauss(0, 20) if has_offsets else 0
        if has_offsets:
            top = max(top, 5)  # The reference is clear of wrong patches.
        for row in range(side):
            words = []
            for column in range(side):
                if random.random() < gap_share:
                    words.append("nan")
                    continue
                change = height(row, column, b) - height(row, column, a) + offset
                if steps and 0 <= row - top < side // 4 and 0 <= column - left < side // 4:
                    change += steps * STEP
                    planted[row, column, grid] = steps
                words.append(f"{change + random.uniform(-NOISE, NOISE):.3f}")
            print(*words, file=text)

run("pack", "city.txt", "city.stack", "--step", str(STEP))
with open("city.stack", "rb") as file:
    measured = file.read()

run("correct", "city.stack", *(["--reference", "0-4,0-4"] if has_offsets else []))
records_start = 48 + 12 + 32 + 8 * len(pairs) if has_offsets else 12
with open("city.stack", "rb") as file:
    assert file.read(len(measured)) == measured, "the measured values changed"
    corrections = list(struct.iter_unpack("<IIIq", file.read()[records_start:-4]))

for row, column, grid, steps in corrections:
    assert planted.get((row, column, grid)) == -steps, f"a false correction at {row, column, grid}"

# The rest lie beside a gap or another error, where the loops don't single them out.
print(f"corrected {len(corrections)} of {len(planted)} wrong values")
assert len(corrections) >= 0.95 * len(planted)

run("history", "city.stack", "--out", "city.csv")
positions = {str(date): i for i, date in enumerate(dates)}
joined = 0
with open("city.csv") as csv:
    next(csv)
    for line in csv:
        row, column, date, since, found, checked = line.strip().split(",")
        if checked != "yes":
            continue
        row, column, date, since = int(row), int(column), positions[date], positions[since]
        expected = relative_height(row, column, date) - relative_height(row, column, since)
        assert abs(float(found) - expected) < STEP / 2, f"a height is off by a step: {line}"
        joined += since == 0

assert joined >= 0.99 * side * side * date_count, f"only {joined} heights reach the first date"

# Each rate is compared with Python's own fit of the heights, and with the truth.
run("history", "city.stack", "--rates", "--out", "rates.csv")
with open("city.csv") as csv, open("rates.csv") as rates:
    next(csv), next(rates)
    cells = itertools.groupby((line.strip().split(",") for line in csv), lambda fields: fields[:2])
    for (cell, lines), line in zip(cells, rates, strict=True):
        lines = [fields for fields in lines if fields[3]]
        fields = line.strip().split(",")
        if not lines:
            assert fields == cell + [""] * 5, f"a rate with no heights: {line}"
            continue
        since = statistics.mode(each[3] for each in lines)
        used = [each for each in lines if each[3] == since]
        checked = "yes" if all(each[5] == "yes" for each in used) else "no"
        found = float(fields.pop(5))
        assert fields == cell + [since, used[-1][2], str(len(used)), checked], line
        years = [12 * positions[each[2]] / 365.25 for each in used]
        fitted = statistics.linear_regression(years, [float(each[4]) for each in used]).slope
        assert abs(found - fitted) < 0.000501, f"a rate isn't the heights' slope: {line}"
        if checked == "yes":
            true_rate = relative_height(*map(int, cell), 1) * 365.25 / 12
            drift = (found - true_rate) * (years[-1] - years[0])
            assert abs(drift) < STEP / 2, f"a rate is off by a step over its dates: {line}"
