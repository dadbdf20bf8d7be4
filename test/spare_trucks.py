#!/usr/bin/env python3
"""Checks that listing more trucks doesn't raise the number that a week needs."""
import random

from towns import grid, plan_week


def equal_trucks(count):
    return [(f"T{n}", 8000, 4000) for n in range(count)]


def plan_villages(count, width, truck_count):
    """The first village has the depot and the site, and a long road leads to each of the others."""
    local = [street for n in range(count) for street in grid(width, f"v{n}")]
    far = f"j{width - 1}_{width - 1}"
    roads = [(f"r{n}", "v0j0_0", f"v{n}{far}", "no", 1800) for n in range(1, count)]
    week = plan_week(
        "v0j0_0",
        streets=local + roads,
        sides=[(street, hand, 50, 20, 60) for street, *_ in local for hand in ["left", "right"]],
        sites=[("dump", "v0j1_1", "yes", "yes", 600)],
        trucks=equal_trucks(truck_count),
    )
    print(f"{count} villages and {truck_count} trucks: {week}", flush=True)
    return week


for truck_count in [12, 30]:
    week = plan_villages(10, 10, truck_count)
    assert (week.days_over, week.trucks, week.splits) == (0, 4, 0) and week.routes <= 18


def expect_no_spare(seed):
    """If fewer trucks than a long list is said to need do as well, then it was too many."""
    rng = random.Random(seed)
    streets = grid(rng.randint(3, 4))
    sides = [
        (street, hand, rng.randint(0, 3000), 20, rng.randint(0, 12000))
        for street, *_ in streets
        for hand in ["left", "right"]
    ]
    town = {"streets": streets, "sides": sides, "sites": [("dump", "j1_1", "yes", "yes", 600)]}
    plenty = plan_week("j0_0", trucks=equal_trucks(30), **town)
    for count in range(-(-plenty.routes // 5), plenty.trucks):
        fewer = plan_week("j0_0", trucks=equal_trucks(count), **town)
        assert fewer.days_over > 0 or fewer.routes > plenty.routes, (seed, plenty, fewer)


for seed in range(200):
    expect_no_spare(seed)
