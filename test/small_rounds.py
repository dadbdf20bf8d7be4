#!/usr/bin/env python3
"""Checks that a week of a few sides is planned quickly, however far apart they are."""
from towns import grid, plan_week

EQUAL = [(f"T{n}", 8000, 4000) for n in range(5)]


def plan_round(width, count, trucks):
    streets = grid(width)
    week = plan_week(
        f"j{width // 2}_{width // 2}",
        streets=streets,
        sides=[(f"s{n * 7919 % len(streets)}", "right", 50, 20, 60) for n in range(count)],
        sites=[("dump", "j1_1", "yes", "yes", 0)],
        trucks=trucks,
    )
    print(f"{count} sides on {len(streets)} streets: {week}", flush=True)
    return week


larger = plan_round(160, 201, EQUAL)
for count, routes in [(30, 2), (100, 3), (200, 5)]:
    week = plan_round(160, count, EQUAL)
    assert week.seconds <= 2 * larger.seconds
    assert week.days_over == 0 and week.routes <= routes and week.trucks == 1

# These trucks fill up too soon for any week to meet its target, so every style is tried. That's
# some twenty weeks, which mustn't each pay for searching the map.
AWKWARD = [("Trash", 8000, 40), ("Cans", 100, 4000), ("Small", 100, 40), ("Twin", 100, 40)]
for width, count in [(50, 60), (60, 150), (70, 300)]:
    assert plan_round(width, count, AWKWARD).seconds <= 15 * plan_round(width, 400, EQUAL).seconds
