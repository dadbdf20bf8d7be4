#!/usr/bin/env python3
"""Checks that a week of a few sides is planned quickly, however far apart they are."""
from towns import grid, plan_week

EQUAL = [(f"T{n}", 8000, 4000) for n in range(5)]


def plan_round(width, count, trucks):
    streets = grid(width)
    week = plan_week(
        f"j{width // 2}_{width // 2}",
        streets=streets,
        sides=[(f"s{n * 7919 % len(streets)}", "right", 50, 20, 60) for n in range(count)],
        sites=[("dump", "j1_1", "yes", "yes", 0)],
        trucks=trucks,
    )
    print(f"{count} sides on {len(streets)} streets: {week}", flush=True)
    return week


def expect_quick(width, count, trucks, factor, larger_count):
    """Returns a week that took at most `factor` times as long as a larger round for equal trucks."""
    # A shared machine's speed can halve between two runs, so a slow pair is timed again.
    for _ in range(3):
        week = plan_round(width, count, trucks)
        larger = plan_round(width, larger_count, EQUAL)
        if week.processor_seconds <= factor * larger.processor_seconds:
            return week
    raise AssertionError(f"{count} sides are slow to plan")


for count, routes in [(30, 2), (100, 3), (200, 5)]:
    week = expect_quick(160, count, EQUAL, 2, 201)
    assert week.days_over == 0 and week.routes <= routes and week.trucks == 1

# These trucks fill up too soon for any week to meet its target, so every style is tried. That's
# some twenty weeks, which mustn't each pay for searching the map.
AWKWARD = [("Trash", 8000, 40), ("Cans", 100, 4000), ("Small", 100, 40), ("Twin", 100, 40)]
for width, count in [(50, 60), (60, 150), (70, 300)]:
    expect_quick(width, count, AWKWARD, 15, 400)
