#!/usr/bin/env python3
"""Checks that the time that the built program, $PROGRAM, takes grows in step with the sites."""
import random

from towns import grid, run, write_town

WIDTH = 20
JUNCTIONS = [f"j{x}_{y}" for x in range(WIDTH) for y in range(WIDTH)]
STREETS = [(street, start, end, "no", 30) for street, start, end, *_ in grid(WIDTH)]
TRASH, RECYCLING, BOTH = ("yes", "no"), ("no", "yes"), ("yes", "yes")


def seconds_to_plan(far_kind, near_kinds):
    """Returns the processor's time for a town with one site in a corner, and the rest scattered."""
    places = random.Random(1).sample(JUNCTIONS, len(near_kinds))
    near = [(f"near {place}", place, *kind) for place, kind in zip(places, near_kinds)]
    write_town(
        town=[("j9_9", "right", "dead_ends")],
        streets=STREETS,
        banned_turns=[],
        sides=[(street, hand, 75, 25) for street, *_ in STREETS for hand in ["left", "right"]],
        sites=[("far", "j0_0", *far_kind), *near],
        trucks=[(f"T{n}", 8000, 4000) for n in range(8)],
    )
    return run("plan", "town").processor_seconds


def expect_steady_growth(far_kind, near_kinds):
    few = seconds_to_plan(far_kind, near_kinds * 10)
    many = seconds_to_plan(far_kind, near_kinds * 200)
    print(f"20 times the sites take {many / few:.1f} times as long, {many:.1f} s")
    assert many < 3 * 20 * few  # The 3 is for noise, and for what no longer fits in a cache.


expect_steady_growth(TRASH, [RECYCLING, RECYCLING])
expect_steady_growth(RECYCLING, [TRASH, TRASH])
expect_steady_growth(TRASH, [TRASH, RECYCLING])
expect_steady_growth(BOTH, [RECYCLING, RECYCLING])
expect_steady_growth(BOTH, [BOTH, BOTH])
