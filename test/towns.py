"""Writes towns for the scripts beside this one, and runs the built program, $PROGRAM, on them."""
import csv
import os
import re
import resource
import subprocess
import time
from collections import namedtuple

COLUMNS = {
    "town": "depot drives_on u_turns shift_seconds days",
    "streets": "id from to one_way seconds",
    "banned_turns": "from_street at onto_street",
    "sides": "street side trash recycling seconds",
    "sites": "id junction accepts_trash accepts_recycling seconds",
    "trucks": "id trash recycling days_off",
}

# Compare runs by the processor's seconds, so that a busy machine matters less. The clock's are how
# long a user would wait.
Run = namedtuple("Run", "output processor_seconds clock_seconds")

Week = namedtuple("Week", "days_over routes trucks splits processor_seconds")


def write_town(**sheets):
    """Writes the folder town, given each file's rows. Shorter rows leave out the last columns."""
    os.makedirs("town", exist_ok=True)
    for name, columns in COLUMNS.items():
        rows = sheets[name]
        header = columns.split()[: len(rows[0]) if rows else None]
        with open(f"town/{name}.csv", "w", newline="") as file:
            csv.writer(file).writerows([header, *rows])


def run(*arguments):
    """Runs the program, which has to succeed, and times it."""
    used, started = resource.getrusage(resource.RUSAGE_CHILDREN).ru_utime, time.monotonic()
    output = subprocess.check_output([os.environ["PROGRAM"], *arguments]).decode()
    used_since = resource.getrusage(resource.RUSAGE_CHILDREN).ru_utime - used
    return Run(output, used_since, time.monotonic() - started)


def grid(width, prefix=""):
    """Returns the rows of streets.csv for a square of two-way streets."""
    ends = [
        (f"{prefix}j{x}_{y}", f"{prefix}j{far[0]}_{far[1]}")
        for x in range(width)
        for y in range(width)
        for far in [(x + 1, y), (x, y + 1)]
        if max(far) < width
    ]
    return [(f"{prefix}s{n}", *pair, "no", 15 + n * 7 % 31) for n, pair in enumerate(ends)]


def plan_week(depot, **sheets):
    """Plans five days of eight hours, given the other files' rows, and reads the summary."""
    write_town(town=[(depot, "right", "dead_ends", 28800, 5)], banned_turns=[], **sheets)
    text, seconds, _ = run("plan", "town")

    count = len(sheets["sides"])
    assert f"Collected: {count:,} of {count:,} sides." in text
    days = {int(day): int(routes) for day, routes in re.findall(r"^Day (\d+): (\d+)", text, re.M)}
    return Week(
        days_over=max(max(days) - 5, 0),
        routes=sum(days.values()),
        trucks=int(re.search(r"^Needed: (\d+)", text, re.M)[1]),
        splits=text.count("Split:"),
        processor_seconds=round(seconds, 2),
    )
