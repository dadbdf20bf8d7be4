"""Writes towns for the scripts beside this one, and plans them with the built program, $PROGRAM."""
import os
import re
import resource
import subprocess
from collections import namedtuple

HEADERS = {
    "town": "depot,drives_on,u_turns,shift_seconds,days",
    "streets": "id,from,to,one_way,seconds",
    "banned_turns": "from_street,at,onto_street",
    "sides": "street,side,trash,recycling,seconds",
    "sites": "id,junction,accepts_trash,accepts_recycling,seconds",
    "trucks": "id,trash,recycling",
}

# The seconds are the processor's, so that a busy machine matters less.
Week = namedtuple("Week", "days_over routes trucks splits seconds")


def grid(width, prefix=""):
    """Returns the rows of streets.csv for a square of two-way streets."""
    ends = [
        (f"{prefix}j{x}_{y}", f"{prefix}j{far[0]}_{far[1]}")
        for x in range(width)
        for y in range(width)
        for far in [(x + 1, y), (x, y + 1)]
        if max(far) < width
    ]
    return [(f"{prefix}s{n}", *pair, "no", 15 + n * 7 % 31) for n, pair in enumerate(ends)]


def plan_week(depot, **sheets):
    """Plans five days of eight hours, given the other files' rows, and reads the summary."""
    sheets |= {"town": [(depot, "right", "dead_ends", 28800, 5)], "banned_turns": []}
    os.makedirs("town", exist_ok=True)
    for name, header in HEADERS.items():
        with open(f"town/{name}.csv", "w") as file:
            file.write("\n".join([header, *(",".join(map(str, row)) for row in sheets[name])]))

    before = resource.getrusage(resource.RUSAGE_CHILDREN).ru_utime
    text = subprocess.check_output([os.environ["PROGRAM"], "plan", "town"], text=True)
    seconds = resource.getrusage(resource.RUSAGE_CHILDREN).ru_utime - before

    count = len(sheets["sides"])
    assert f"Collected: {count:,} of {count:,} sides." in text
    days = {int(day): int(routes) for day, routes in re.findall(r"^Day (\d+): (\d+)", text, re.M)}
    trucks = int(re.search(r"^Needed: (\d+)", text, re.M)[1])
    return Week(max(max(days) - 5, 0), sum(days.values()), trucks, text.count("Split:"), round(seconds, 2))
