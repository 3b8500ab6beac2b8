#!/usr/bin/env python3
"""Plans large banks on plots of mixed sizes, and checks that each takes only seconds.

The smallest plots are taken first, which leaves gaps all over the field. So hundreds of samples only
fit once another is moved, and the one to move may be any of a thousand.

usage: mixed_plots.py [COUNT]
"""
import hashlib
import random
import sys

from large_banks import (
    draw_cages, draw_flowering, draw_lengths, make_plots, make_sample, make_species, make_test,
    timed_plan,
)

COUNT = int(sys.argv[1]) if sys.argv[1:] else 6
SEASONS = 5
MAX_SECONDS = 60  # Each takes under ten, which leaves room for a slow machine.
SAMPLES, PLOTS = 10_000, 5000
LENGTHS = [3, 5, 10]


def all_overdue(species, samples, plots, cages):
    tests = [make_test(each, 80) for each in samples]
    return dict(species=species, samples=samples, tests=tests, plots=plots, cages=cages)


def with_only_rye():
    rye = make_species("Rye", life_cycle="annual")
    samples = [make_sample(n, rye) for n in range(SAMPLES)]
    plots = make_plots([LENGTHS[n * n % 101 % 3] for n in range(PLOTS)])
    return all_overdue([rye], samples, plots, cages=[])


# No two samples need flower on the same days, so one's search for a plot may not do for another.
def with_varied_flowering(rng):
    species = [
        make_species(f"sp{n}", rng.choice(["insects", "wind"]), crosses_with="sp0", life_cycle="annual")
        for n in range(rng.choice([1, 2]))
    ]
    for each in species:
        each["isolation_m"] = rng.choice([2, 5, 7])
    samples = [make_sample(n, rng.choice(species)) for n in range(SAMPLES)]
    spread = rng.choice([0, 30, 120])
    samples = [each | draw_flowering(rng, 40, spread) for each in samples]
    plots = make_plots(draw_lengths(rng, PLOTS, LENGTHS), rng.choice([8, 50, 250]))
    return all_overdue(species, samples, plots, draw_cages(rng, rng.choice([0, 300]), [12, 16, 40]))


plan = timed_plan("rye", with_only_rye(), SEASONS, MAX_SECONDS)

# This is the plan that a search of every plot for every move gives.
assert hashlib.sha256(repr(plan.sections).encode()).hexdigest()[:16] == "029d503372f332d6"

for seed in range(COUNT):
    timed_plan(f"seed {seed}", with_varied_flowering(random.Random(seed)), SEASONS, MAX_SECONDS)
