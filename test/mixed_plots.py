#!/usr/bin/env python3
"""Plans large banks on plots of mixed sizes, and checks that each takes only seconds.

The smallest plots are taken first, which leaves gaps all over the field. So hundreds of samples only
fit once another is moved, and the one to move may be any of a thousand.
"""
import hashlib
from datetime import date

import printed_plan

MAX_SECONDS = 60  # Each takes under ten, which leaves room for a slow machine.
NAMES = [f"s{n}" for n in range(10_000)]
TESTS = [dict(sample=name, date=date(2024, 6, 1), tested=100, germinated=80) for name in NAMES]

RYE = dict(
    species="Rye",
    crosses_with="",
    pollinator="wind",
    isolation_m=5,
    flowers_from=80,
    flowers_to=110,
    threshold=85,
    sigma_years=30,
    plants=100,
    survival=80,
    area_m2=10,
    life_cycle="annual",
)


def make_sample(name, species):
    return dict(sample=name, species=species["species"], seeds=5000, reserve=500)


def make_plots(lengths, columns=50):
    return [
        dict(plot=f"p{n}", x_m=5 * (n % columns), y_m=11 * (n // columns), width_m=4, length_m=length)
        for n, length in enumerate(lengths)
    ]


def timed_plan(name, seasons, **tables):
    print(f"{name}: ", end="", flush=True)
    plan = printed_plan.run(tables | dict(tests=TESTS), date(2027, 3, 15), seasons, MAX_SECONDS)
    print(f"{plan.seconds:.1f} s for {plan.summary}")
    plan.check_lists()
    return plan


rye = timed_plan(
    "rye",
    seasons=5,
    species=[RYE],
    samples=[make_sample(name, RYE) for name in NAMES],
    plots=make_plots([3, 5, 10][n * n % 101 % 3] for n in range(5000)),
    cages=[],
)

# This is the plan that a search of every plot for every move gives.
assert hashlib.sha256(repr(rye.sections).encode()).hexdigest()[:16] == "029d503372f332d6"
