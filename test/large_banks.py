"""The parts of the large banks that few_species.py and mixed_plots.py plan, and how they're timed.

The banks come from seeded draws, so drawing their parts in another order makes other banks.
"""
from datetime import date

import printed_plan


def make_species(name, pollinator="wind", isolation_m=5, **cells):
    usual = dict(
        crosses_with="",
        flowers_from=80,
        flowers_to=110,
        threshold=85,
        sigma_years=30,
        plants=100,
        survival=80,
        area_m2=10,
    )
    return dict(species=name, pollinator=pollinator, isolation_m=isolation_m) | usual | cells


def make_sample(number, species):
    return dict(sample=f"s{number}", species=species["species"], seeds=5000, reserve=500)


def make_test(sample, germinated):
    return dict(sample=sample["sample"], date=date(2024, 6, 1), tested=100, germinated=germinated)


def make_plots(lengths, columns=50):
    """Returns a plot of each length, 4 m wide, on a grid that leaves 1 m around the longest."""
    row_m = max(lengths) + 1
    return [
        dict(plot=f"p{n}", x_m=n % columns * 5, y_m=n // columns * row_m, width_m=4, length_m=length)
        for n, length in enumerate(lengths)
    ]


def draw_flowering(rng, earliest, spread):
    first = earliest + rng.randint(0, spread)
    return dict(flowers_from=first, flowers_to=first + rng.randint(20, 35))


def draw_lengths(rng, count, lengths):
    return [rng.choice(lengths) for _ in range(count)]


def draw_cages(rng, count, areas):
    return [dict(cage=f"c{n}", area_m2=rng.choice(areas)) for n in range(count)]


def timed_plan(name, tables, seasons, max_seconds):
    print(f"{name}: ", end="", flush=True)
    plan = printed_plan.run(tables, date(2027, 3, 15), seasons, max_seconds)
    print(f"{plan.seconds:.1f} s for {plan.summary}")
    plan.check_lists()
    return plan
