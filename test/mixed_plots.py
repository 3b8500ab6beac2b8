#!/usr/bin/env python3
"""Plans large banks on plots of mixed sizes, and checks that each takes only seconds.

The smallest plots are taken first, which leaves gaps all over the field. So hundreds of samples only
fit once another is moved, and the one to move may be any of a thousand.

usage: mixed_plots.py [COUNT]
"""
import hashlib
import random
import sys
from datetime import date

import printed_plan

COUNT = int(sys.argv[1]) if sys.argv[1:] else 6
MAX_SECONDS = 60  # Each takes under ten, which leaves room for a slow machine.
NAMES = [f"s{n}" for n in range(10_000)]
TESTS = [dict(sample=name, date=date(2024, 6, 1), tested=100, germinated=80) for name in NAMES]

RYE = dict(
    species="Rye",
    crosses_with="",
    pollinator="wind",
    isolation_m=5,
    flowers_from=80,
    flowers_to=110,
    threshold=85,
    sigma_years=30,
    plants=100,
    survival=80,
    area_m2=10,
    life_cycle="annual",
)


def make_sample(name, species):
    return dict(sample=name, species=species["species"], seeds=5000, reserve=500)


def make_plots(lengths, columns=50):
    return [
        dict(plot=f"p{n}", x_m=5 * (n % columns), y_m=11 * (n // columns), width_m=4, length_m=length)
        for n, length in enumerate(lengths)
    ]


# No two samples need flower on the same days, so one's search for a plot may not do for another.
def draw_bank(rng):
    species = [
        RYE | dict(species=f"sp{n}", pollinator=rng.choice(["insects", "wind"]), crosses_with="sp0")
        for n in range(rng.choice([1, 2]))
    ]
    for each in species:
        each["isolation_m"] = rng.choice([2, 5, 7])
    samples = [make_sample(name, rng.choice(species)) for name in NAMES]
    spread = rng.choice([0, 30, 120])
    for each in samples:
        first = 40 + rng.randint(0, spread)
        each.update(flowers_from=first, flowers_to=first + rng.randint(20, 35))
    plots = make_plots([rng.choice([3, 5, 10]) for _ in range(5000)], rng.choice([8, 50, 250]))
    cages = [dict(cage=f"c{n}", area_m2=rng.choice([12, 16, 40])) for n in range(rng.choice([0, 300]))]
    return dict(species=species, samples=samples, plots=plots, cages=cages)


def timed_plan(name, seasons, **tables):
    print(f"{name}: ", end="", flush=True)
    plan = printed_plan.run(tables | dict(tests=TESTS), date(2027, 3, 15), seasons, MAX_SECONDS)
    print(f"{plan.seconds:.1f} s for {plan.summary}")
    plan.check_lists()
    return plan


rye = timed_plan(
    "rye",
    seasons=5,
    species=[RYE],
    samples=[make_sample(name, RYE) for name in NAMES],
    plots=make_plots([3, 5, 10][n * n % 101 % 3] for n in range(5000)),
    cages=[],
)

# This is the plan that a search of every plot for every move gives.
assert hashlib.sha256(repr(rye.sections).encode()).hexdigest()[:16] == "029d503372f332d6"

for seed in range(COUNT):
    timed_plan(f"seed {seed}", seasons=5, **draw_bank(random.Random(seed)))
