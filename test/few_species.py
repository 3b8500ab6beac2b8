#!/usr/bin/env python3
"""Plans large banks whose samples are nearly all rivals, and checks that each takes only seconds."""
import random
from datetime import date

import printed_plan

MAX_SECONDS = 30  # Each takes a few at most, which leaves room for a slow machine.


def make_bank(rng, samples, plots, species, cages, pollinator, isolation_m):
    def make_species(name):
        return dict(
            species=name,
            crosses_with="",
            pollinator=pollinator,
            isolation_m=isolation_m,
            flowers_from=80,
            flowers_to=110,
            threshold=85,
            sigma_years=30,
            plants=100,
            survival=80,
            area_m2=10,
        )

    def make_sample(name):
        first = rng.randint(70, 100)
        row = dict(sample=name, species=rng.choice(kinds), seeds=5000, reserve=500)
        return row | dict(flowers_from=first, flowers_to=first + rng.randint(20, 35))

    def make_test(name):
        return dict(sample=name, date=date(2024, 6, 1), tested=100, germinated=rng.randint(70, 95))

    def make_plot(n):
        return dict(plot=f"p{n}", x_m=n % 50 * 5, y_m=n // 50 * 5, width_m=4, length_m=4)

    kinds = [f"sp{n}" for n in range(species)]
    names = [f"s{n}" for n in range(samples)]
    return dict(
        species=[make_species(name) for name in kinds],
        samples=[make_sample(name) for name in names],
        tests=[make_test(name) for name in names],
        plots=[make_plot(n) for n in range(plots)],
        cages=[dict(cage=f"c{n}", area_m2=16) for n in range(cages)],
    )


BANKS = dict(
    rye=dict(samples=30_000, plots=2000, species=1, cages=0, pollinator="wind", isolation_m=5),
    wheat=dict(samples=30_000, plots=5000, species=3, cages=60, pollinator="insects", isolation_m=0),
)

for name, shape in BANKS.items():
    tables = make_bank(random.Random(1), **shape)
    plan = printed_plan.run(tables, date(2027, 3, 15), 5, MAX_SECONDS)
    print(f"{name}: {plan.seconds:.1f} s for {plan.summary}")
    assert all(plan.seasons), "a season is empty"
    plan.check_lists()
