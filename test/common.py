"""What the Python scripts share: making TEXT, and running $PROGRAM."""
import datetime
import os
import subprocess

DAYS_APART = 12


def day(date):
    """The day of the date with this number."""
    return datetime.date(2020, 1, 1) + datetime.timedelta(DAYS_APART * date)


def run_pairs(date_count, reach):
    """The pairs that join each date to the next `reach`."""
    return [(a, b) for a in range(date_count) for b in range(a + 1, min(a + reach + 1, date_count))]


def grid_text(pair, side, value_at):
    """The TEXT of a square grid. `value_at` is given a row and a column, and gives None for a gap."""
    lines = [f"grid {day(pair[0])} {day(pair[1])}"]
    for row in range(side):
        values = (value_at(row, column) for column in range(side))
        lines.append(" ".join("nan" if value is None else f"{value:.3f}" for value in values))
    return "\n".join(lines) + "\n"


def run(*arguments, text=None):
    """Runs $PROGRAM, which has to succeed, and returns what it printed."""
    command = [os.environ["PROGRAM"], *arguments]
    return subprocess.run(command, input=text, stdout=subprocess.PIPE, text=True, check=True).stdout
