"""A plain model of one sample's future, for the scripts to check the program's plans against.

It shares nothing with the program: due dates are solved for, where the program searches for them.
"""
import copy
import math
from datetime import date
from functools import cache
from statistics import NormalDist

NORMAL = NormalDist()
DAYS_PER_YEAR = 365.25
USUAL_RATE_WEIGHT = 50
BATCH_DAYS = 90
CERTAIN = 10_000 * 100  # A germination is out of 10,000, and survival is out of 100.


@cache
def trend(tests, sigma):
    """Returns the latest test's day and probit, and the probits that are lost in a year."""
    history = []
    while tests:
        day = max(test[0] for test in tests)
        tested = sum(test[1] for test in tests if day - test[0] <= BATCH_DAYS)
        germinated = sum(test[2] for test in tests if day - test[0] <= BATCH_DAYS)
        share = min(max(germinated, 0.5), tested - 0.5) / tested
        history.insert(0, (day, tested, share, germinated))
        tests = [test for test in tests if day - test[0] > BATCH_DAYS]

    # The weighted least-squares slope is worked out from every pair of tests.
    points = []
    for day, tested, share, _ in history[history.index(max(history, key=lambda test: test[2])):]:
        probit = NORMAL.inv_cdf(share)
        weight = tested * NORMAL.pdf(probit) ** 2 / (share * (1 - share))
        points.append((day / DAYS_PER_YEAR, probit, weight))
    total = 2 * sum(weight for _, _, weight in points)
    pairs = [(x - x2, y2 - y, w * w2 / total) for x, y, w in points for x2, y2, w2 in points]
    fall = sum(years * lost * weight for years, lost, weight in pairs) + USUAL_RATE_WEIGHT / sigma
    spread = sum(years * years * weight for years, _, weight in pairs) + USUAL_RATE_WEIGHT

    day, _, share, germinated = history[-1]
    return day, NORMAL.inv_cdf(share) if germinated else -math.inf, max(1 / sigma, fall / spread)


class Sample:
    """A row of samples.csv, with its species' values filled in. Days are dates' ordinals."""

    def __init__(self, row, species, tests, start):
        self.__dict__.update(species | {key: value for key, value in row.items() if value != ""})
        self.relatives = {self.species, *self.crosses_with.split(";")}
        self.is_biennial = species.get("life_cycle") == "biennial"
        self.spare = self.seeds - self.reserve
        self.is_tested = bool(tests)
        if tests:
            results = [(t["date"].toordinal(), t["tested"], t["germinated"]) for t in tests]
            self.tested_on, self.probit, self.loss = trend(tuple(results), self.sigma_years)
            self.due = max(start, self.first_day_due())
            self.urgency = (self.due, self.germination(start), self.sample)

    def germination(self, day):
        probit = self.probit - self.loss * (day - self.tested_on) / DAYS_PER_YEAR
        return math.floor(NORMAL.cdf(probit) * 10_000 + 0.5)

    def plants_from(self, seeds, day):
        return seeds * self.germination(day) * self.survival // CERTAIN

    def due_without(self, seeds):
        smaller = copy.copy(self)
        smaller.spare -= seeds
        return smaller.first_day_due()

    def first_day_due(self):
        if self.spare * self.survival < self.plants * 100 or self.probit == -math.inf:
            return date.min.toordinal()
        for_a_full_stand = -(-self.plants * CERTAIN // (self.spare * self.survival))
        limit = max(self.threshold * 100, for_a_full_stand)
        years = (self.probit - NORMAL.inv_cdf((limit - 0.5) / 10_000)) / self.loss
        return self.tested_on + math.floor(years * DAYS_PER_YEAR) + 1
