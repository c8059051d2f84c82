#!/usr/bin/env python3
"""Runs $PROGRAM on a noisy stack with planted errors, and compares what it finds with the truth."""
import argparse
import itertools
import pathlib
import random
import statistics
import struct
import time

from common import DAYS_APART, day, grid_text, run, run_pairs

REACH = 3  # Each date is joined to this many later ones.
YEAR = 30  # in dates
STEP = 27.733
NOISE = 0.5
AREA_SIDE = 5  # The reference is a square at the top left corner.

# Sizes in bytes, from FORMAT.md.
PREFIX_SIZE = 4 + 8  # a section's name, and the size of its body
CHECKSUM_SIZE = 4
BOUNDS_SIZE = 4 * 8  # an area's first and last rows and columns
OFFSET_SIZE = 8


def read_options():
    parser = argparse.ArgumentParser(description=__doc__)
    parser.add_argument("side", nargs="?", type=int, default=70, help="a grid's side, in cells")
    parser.add_argument("dates", nargs="?", type=int, default=60, help="the number of dates")
    parser.add_argument("gaps", nargs="?", type=float, default=0.02, help="the share that's missing")
    parser.add_argument("years", nargs="?", type=int, default=0, help="how many grids span a year")
    parser.add_argument(
        "--reference",
        action="store_true",
        help="give each grid an offset of its own, and measure it from the top left corner",
    )
    return parser.parse_intermixed_args()


class City:
    """Ground that sinks steadily, and the grids that measure it."""

    def __init__(self, options):
        self.side, self.date_count = options.side, options.dates
        self.gap_share, self.has_offsets = options.gaps, options.reference
        starts = random.sample(range(self.date_count - YEAR), options.years)
        self.pairs = sorted(run_pairs(self.date_count, REACH) + [(a, a + YEAR) for a in starts])
        self.positions = {str(day(date)): date for date in range(self.date_count)}
        self.planted = {}  # the steps that each wrong value is off by, by row, column and grid

    def height(self, row, column, date):
        return -date * (1 + 4 * (self.side - row) / self.side + column / self.side)

    def relative_height(self, row, column, date):
        middle = AREA_SIDE // 2
        reference = self.height(middle, middle, date) if self.has_offsets else 0
        return self.height(row, column, date) - reference

    def measure(self, grid):
        """Returns a grid's TEXT. One in ten has a square patch that's off by whole steps."""
        first, second = self.pairs[grid]
        steps = random.choice([-2, -1, 1]) if random.random() < 0.1 else 0
        top, left = random.randrange(self.side), random.randrange(self.side)
        patch_side = self.side // 4
        offset = random.gauss(0, 20) if self.has_offsets else 0
        if self.has_offsets:
            top = max(top, AREA_SIDE)  # The reference is clear of wrong patches.

        def value_at(row, column):
            if random.random() < self.gap_share:
                return None
            change = self.height(row, column, second) - self.height(row, column, first) + offset
            if steps and 0 <= row - top < patch_side and 0 <= column - left < patch_side:
                change += steps * STEP
                self.planted[row, column, grid] = steps
            return change + random.uniform(-NOISE, NOISE)

        return grid_text(self.pairs[grid], self.side, value_at)


def run_timed(*arguments):
    start = time.monotonic()
    run(*arguments)
    print(f"{arguments[0]} took {time.monotonic() - start:.1f} s")


def csv_rows(path):
    with open(path) as csv:
        next(csv)
        yield from (line.strip().split(",") for line in csv)


def pack(city):
    with open("city.txt", "w") as text:
        text.writelines(city.measure(grid) for grid in range(len(city.pairs)))
    run_timed("pack", "city.txt", "city.stack", "--step", str(STEP))


def records_in(stored, city):
    """The row, column, grid and steps of each correction, given all that follows the tiles."""
    start = PREFIX_SIZE
    if city.has_offsets:
        # AREA comes first. Then RCOR repeats the bounds, and has the offsets before its records.
        area_section = PREFIX_SIZE + BOUNDS_SIZE + CHECKSUM_SIZE
        start = area_section + PREFIX_SIZE + BOUNDS_SIZE + OFFSET_SIZE * len(city.pairs)
    return list(struct.iter_unpack("<IIIq", stored[start:-CHECKSUM_SIZE]))


def check_corrections(city):
    stack = pathlib.Path("city.stack")
    measured = stack.read_bytes()
    area = f"0-{AREA_SIDE - 1},0-{AREA_SIDE - 1}"
    run_timed("correct", "city.stack", *(["--reference", area] if city.has_offsets else []))
    corrected = stack.read_bytes()
    assert corrected.startswith(measured), "the measured values changed"

    corrections = records_in(corrected[len(measured):], city)
    for row, column, grid, steps in corrections:
        place = row, column, grid
        assert city.planted.get(place) == -steps, f"a false correction at {place}"

    # The rest lie beside a gap or another error, where the loops don't single them out.
    print(f"corrected {len(corrections)} of {len(city.planted)} wrong values")
    assert len(corrections) >= 0.95 * len(city.planted)


def check_heights(city):
    run_timed("history", "city.stack", "--out", "city.csv")
    joined = 0
    for fields in csv_rows("city.csv"):
        row, column, date, since, found, checked = fields
        if checked != "yes":
            continue
        cell, date, since = (int(row), int(column)), city.positions[date], city.positions[since]
        expected = city.relative_height(*cell, date) - city.relative_height(*cell, since)
        assert abs(float(found) - expected) < STEP / 2, f"a height is off by a step: {fields}"
        joined += since == 0

    height_count = city.side * city.side * city.date_count
    assert joined >= 0.99 * height_count, f"only {joined} heights reach the first date"


def check_rates(city):
    """Runs after check_heights, whose CSV it reads."""
    run_timed("history", "city.stack", "--rates", "--out", "rates.csv")
    cells = itertools.groupby(csv_rows("city.csv"), lambda fields: fields[:2])
    for (cell, heights), rate in zip(cells, csv_rows("rates.csv"), strict=True):
        check_rate(city, cell, [fields for fields in heights if fields[3]], rate)


def check_rate(city, cell, heights, rate):
    """Compares one cell's rate with Python's own fit of its heights, and with the truth."""
    if not heights:
        assert rate == cell + [""] * 5, f"a rate with no heights: {rate}"
        return

    since = statistics.mode(each[3] for each in heights)
    used = [each for each in heights if each[3] == since]
    checked = "yes" if all(each[5] == "yes" for each in used) else "no"
    assert rate[:5] + rate[6:] == cell + [since, used[-1][2], str(len(used)), checked], rate

    found = float(rate[5])
    years = [DAYS_APART * city.positions[each[2]] / 365.25 for each in used]
    fitted = statistics.linear_regression(years, [float(each[4]) for each in used]).slope
    assert abs(found - fitted) < 0.000501, f"a rate isn't the heights' slope: {rate}"
    if checked == "yes":
        true_rate = city.relative_height(*map(int, cell), 1) * 365.25 / DAYS_APART
        drift = (found - true_rate) * (years[-1] - years[0])
        assert abs(drift) < STEP / 2, f"a rate is off by a step over its dates: {rate}"


def main():
    random.seed(1)
    city = City(read_options())
    pack(city)
    check_corrections(city)
    check_heights(city)
    check_rates(city)


if __name__ == "__main__":
    main()
