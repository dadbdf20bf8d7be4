#!/usr/bin/env python3
"""Checks that the time that the built program, $PROGRAM, takes grows in step with the sites."""
import os
import random
import resource
import subprocess

WIDTH = 20
JUNCTIONS = [(x, y) for x in range(WIDTH) for y in range(WIDTH)]
STREETS = [
    (f"{name}{x}.{y}", f"j{x}.{y}", f"j{far[0]}.{far[1]}")
    for x, y in JUNCTIONS
    for name, far in [("e", (x + 1, y)), ("n", (x, y + 1))]
    if max(far) < WIDTH
]
SIDES = [f"{street},{side},75,25" for street, _, _ in STREETS for side in ["left", "right"]]
TRASH, RECYCLING, BOTH = "yes,no", "no,yes", "yes,yes"


def write(name, *rows):
    with open(f"town/{name}.csv", "w") as file:
        file.write("\n".join(rows))


def seconds_to_plan(far_kind, near_kinds):
    """Returns the processor's time for a town with one site in a corner, and the rest scattered."""
    places = random.Random(1).sample(JUNCTIONS, len(near_kinds))
    near = [f"d{x}.{y},j{x}.{y},{kind}" for (x, y), kind in zip(places, near_kinds)]
    write("sites", "id,junction,accepts_trash,accepts_recycling", f"far,j0.0,{far_kind}", *near)
    before = resource.getrusage(resource.RUSAGE_CHILDREN).ru_utime
    subprocess.run([os.environ["PROGRAM"], "plan", "town"], check=True, stdout=subprocess.DEVNULL)
    return resource.getrusage(resource.RUSAGE_CHILDREN).ru_utime - before


def expect_steady_growth(far_kind, near_kinds):
    few = seconds_to_plan(far_kind, near_kinds * 10)
    many = seconds_to_plan(far_kind, near_kinds * 200)
    print(f"20 times the sites take {many / few:.1f} times as long, {many:.1f} s")
    assert many < 3 * 20 * few  # The 3 is for noise, and for what no longer fits in a cache.


os.makedirs("town", exist_ok=True)
write("town", "depot,drives_on,u_turns", "j9.9,right,dead_ends")
write("streets", "id,from,to,one_way,seconds", *(f"{s},{a},{b},no,30" for s, a, b in STREETS))
write("banned_turns", "from_street,at,onto_street")
write("sides", "street,side,trash,recycling", *SIDES)
write("trucks", "id,trash,recycling", *(f"T{n},8000,4000" for n in range(8)))

expect_steady_growth(TRASH, [RECYCLING, RECYCLING])
expect_steady_growth(RECYCLING, [TRASH, TRASH])
expect_steady_growth(TRASH, [TRASH, RECYCLING])
expect_steady_growth(BOTH, [RECYCLING, RECYCLING])
expect_steady_growth(BOTH, [BOTH, BOTH])
