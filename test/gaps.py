#!/usr/bin/env python3
"""Checks that a few gaps don't make $PROGRAM many times slower, where each date has many grids.

It compares processor time with that for the same stack with no gaps, so the machine doesn't matter.
"""
import datetime
import os
import random
import resource
import subprocess

SIDE, DATES, REACH = 40, 150, 10
MOST_TIMES_SLOWER = 20


def day(i):
    return datetime.date(2020, 1, 1) + datetime.timedelta(12 * i)


def run(*arguments, text=None):
    command = [os.environ["PROGRAM"], *arguments]
    return subprocess.run(command, input=text, stdout=subprocess.PIPE, text=True, check=True).stdout


def seconds_for(gap_share, noise):
    random.seed(1)
    lines = []
    for a in range(DATES):
        for b in range(a + 1, min(a + REACH + 1, DATES)):
            lines.append(f"grid {day(a)} {day(b)}")
            for _ in range(SIDE):
                values = (a - b + random.gauss(0, noise) for _ in range(SIDE))
                words = ("nan" if random.random() < gap_share else f"{v:.3f}" for v in values)
                lines.append(" ".join(words))

    stack = f"{gap_share}-{noise}.stack"
    run("pack", "-", stack, "--step", "28", text="\n".join(lines))
    start = resource.getrusage(resource.RUSAGE_CHILDREN).ru_utime
    assert " 0 doubtful" in run("correct", stack)
    rates = run("history", stack, "--rates").splitlines()[1:]
    assert len(rates) == SIDE * SIDE
    assert all(abs(float(line.split(",")[5]) + 30.4375) <= 0.001 + 5 * noise for line in rates)
    return resource.getrusage(resource.RUSAGE_CHILDREN).ru_utime - start


for noise in [0, 1]:
    whole, gappy = seconds_for(0, noise), seconds_for(0.02, noise)
    print(f"with {noise} mm of noise: {whole:.1f} s without gaps, and {gappy:.1f} s with 2%")
    assert gappy < MOST_TIMES_SLOWER * whole, f"gaps made it {gappy / whole:.0f} times slower"
