#!/usr/bin/env python3
"""Checks that a few gaps don't make $PROGRAM many times slower, where each date has many grids.

It compares processor time with that for the same stack with no gaps, so the machine doesn't matter.
"""
import random
import resource

from common import grid_text, run, run_pairs

SIDE, DATES, REACH = 40, 150, 10
MOST_TIMES_SLOWER = 20


def noisy_grid(pair, gap_share, noise):
    def value_at(_row, _column):
        value = pair[0] - pair[1] + random.gauss(0, noise)
        return None if random.random() < gap_share else value

    return grid_text(pair, SIDE, value_at)


def seconds_for(gap_share, noise):
    random.seed(1)
    text = "".join(noisy_grid(pair, gap_share, noise) for pair in run_pairs(DATES, REACH))
    stack = f"{gap_share}-{noise}.stack"
    run("pack", "-", stack, "--step", "28", text=text)
    start = resource.getrusage(resource.RUSAGE_CHILDREN).ru_utime
    assert " 0 doubtful" in run("correct", stack)
    rates = run("history", stack, "--rates").splitlines()[1:]
    assert len(rates) == SIDE * SIDE
    assert all(abs(float(line.split(",")[5]) + 30.4375) <= 0.001 + 5 * noise for line in rates)
    return resource.getrusage(resource.RUSAGE_CHILDREN).ru_utime - start


for noise in [0, 1]:
    whole, gappy = seconds_for(0, noise), seconds_for(0.02, noise)
    print(f"with {noise} mm of noise: {whole:.1f} s without gaps, and {gappy:.1f} s with 2%")
    assert gappy < MOST_TIMES_SLOWER * whole, f"gaps made it {gappy / whole:.0f} times slower"
