// Estimates how a sample's germination falls over time.
//
// This is Ellis and Roberts's model: seeds' lifespans are normally distributed, so germination
// falls in a straight line when it's measured in probits (standard deviations above 50%).
import math { tau }
import time { Date }
import ./sowing { Germination }

// The years in which stored seed loses one probit, such as from 84% to 50%.
pub type Sigma = F64 where 0.1 <= it <= 1000.0

pub data GerminationTest { date: Date, tested: Int, germinated: Int }
  where 0 <= germinated <= tested and tested > 0

// A straight line that starts from a sample's latest test. `yearly_loss` is in probits.
pub type Forecast { tested_on: Date, probit: F64, yearly_loss: F64 }

const days_per_year = 365.25

// A test is often run in batches, of which the first may be this many days before the last.
const batch_days = 90

// How much the species' usual rate counts against a sample's own trend. It's one over the variance
// of that rate among samples, which is taken to differ by about 0.14 probits a year. So two tests a
// few months apart only nudge the estimate, and two that are ten years apart decide it.
const usual_rate_weight = 50.0

// Returns none if the sample has never been tested. The tests can be in any order.
pub fn forecast(tests: [GerminationTest], sigma: Sigma) -> Forecast? {
  claim (result is none) == tests.is_empty()

  history = combined(tests)
  latest = try history.last()

  // A rise is dormancy wearing off, or chance, and would hide the decline that follows it.
  peak = try history.find_max_by(each => each.share())

  Forecast {
    tested_on: latest.date,
    probit: if latest.germinated == 0 { -F64.infinity() } else { to_probit(latest.share()) },
    yearly_loss: max(1.0 / sigma, fitted_loss(history[peak..], 1.0 / sigma)),
  }
}

// Returns the germination that's expected this many days after `start`.
pub fn Forecast.germination(self, start: Date, days: Int) -> Germination {
  years = F64(time.days_between(@tested_on, start) + days) / days_per_year
  share = from_probit(@probit - @yearly_loss * years)
  (share * 10_000.0).round().to_int(0, 10_000) else panic("a share is from 0 to 1")
}

// Returns how many days after `start` germination is first below `limit`, or 0 if it already is.
pub fn Forecast.days_until_below(self, start: Date, limit: Germination) -> Int {
  require limit > 0
  claim result >= 0 and @germination(start, result) < limit
  claim result == 0 or @germination(start, result - 1) >= limit

  var low = 0, high = 1
  while @germination(start, high) >= limit { high *= 2 }
  while low < high {
    invariant 0 <= low <= high and @germination(start, high) < limit

    // So the search ends where the limit is crossed, whatever the floats do in between.
    invariant low == 0 or @germination(start, low - 1) >= limit

    middle = low + (high - low) / 2
    if @germination(start, middle) < limit { high = middle } else { low = middle + 1 }
  }

  low
}

spec fn counts_toward(batch: GerminationTest, date: Date) -> Bool {
  0 <= time.days_between(batch.date, date) <= 90
}

// The test is dated by one of the batches, and has all the seeds from the 90 days up to then.
spec fn adds_up(total: GerminationTest, batches: [GerminationTest]) -> Bool {
  counted = batches.filter(batch => counts_toward(batch, total.date))
  (any batch in batches { batch.date == total.date })
    and total.tested == counted.sum(each => each.tested)
    and total.germinated == counted.sum(each => each.germinated)
}

// Every batch counts toward exactly one test in the history, and the oldest of those comes first.
spec fn is_history_of(history: [GerminationTest], batches: [GerminationTest]) -> Bool {
  (every total in history { adds_up(total, batches) })
    and (every batch in batches {
      any total in history { counts_toward(batch, total.date) }
    })
    and every later in 0..history.size {
      every earlier in 0..later {
        time.days_between(history[earlier].date, history[later].date) > 90
      }
    }
}

// Adds up the tests that are batches of one larger test. They're grouped from the latest back, but
// the oldest comes first in the result.
fn combined(tests: [GerminationTest]) -> List<GerminationTest> {
  claim is_history_of(result, tests)

  by_date = tests.sorted_by(each => each.date)
  var history = List<GerminationTest>(), end = by_date.size
  while end > 0 {
    invariant 0 <= end <= by_date.size
    invariant every total in history { adds_up(total, by_date) }
    invariant every i in end..by_date.size {
      any total in history { counts_toward(by_date[i], total.date) }
    }

    invariant every i in 0..end {
      every total in history { time.days_between(by_date[i].date, total.date) > 90 }
    }

    invariant every earlier in 0..history.size {
      every later in 0..earlier {
        time.days_between(history[earlier].date, history[later].date) > 90
      }
    }

    date = by_date[end - 1].date
    first = by_date[..end].partition_point(each => time.days_between(each.date, date) > batch_days)
    batches = by_date[first..end]

    // The dates are in order, so no batch outside this run counts toward its date.
    prove every i, each in by_date { counts_toward(each, date) == (first <= i < end) }
    prove by_date.filter(batch => counts_toward(batch, date)) == batches by {
      prove by_date == by_date[..first] + batches + by_date[end..]
      prove by_date[..first].filter(batch => counts_toward(batch, date)) == []
      prove batches.filter(batch => counts_toward(batch, date)) == batches
      prove by_date[end..].filter(batch => counts_toward(batch, date)) == []
    }

    history.push(GerminationTest {
      date,
      tested: batches.sum(each => each.tested),
      germinated: batches.sum(each => each.germinated),
    })

    end = first
  }

  prove every total in history { adds_up(total, tests) } by {
    permutation_filter(by_date, tests, batch => counts_toward(batch, total.date))
  }

  history.reversed()
}

// All or none would be an infinite probit, so those results are moved in by half a seed.
fn GerminationTest.share(self) -> F64 {
  min(max(F64(@germinated), 0.5), F64(@tested) - 0.5) / F64(@tested)
}

data Point { year: F64, probit: F64, weight: F64 }

// The weight is one over the probit's variance, so small tests and results near 100% count less.
fn GerminationTest.point(self) -> Point {
  share = @share()
  probit = to_probit(share)
  density_squared = (-probit * probit).exp() / tau
  Point {
    year: F64(@date.day_number()) / days_per_year,
    probit,
    weight: F64(@tested) * density_squared / (share * (1.0 - share)),
  }
}

// Fits a line by weighted least squares, and pulls its slope toward the usual one.
fn fitted_loss(history: [GerminationTest], usual_loss: F64) -> F64 {
  points = history.map(each => each.point())
  mean_year = points.sum(point => point.weight * point.year) / points.sum(point => point.weight)
  spread = points.sum(point => point.weight * (point.year - mean_year).powi(2))
  fall = points.sum(point => point.weight * (mean_year - point.year) * point.probit)
  (fall + usual_rate_weight * usual_loss) / (spread + usual_rate_weight)
}

fn from_probit(probit: F64) -> F64 { (-probit / 2.0.sqrt()).erfc() / 2.0 }

// Inverts `from_probit` by bisection.
fn to_probit(share: F64) -> F64 {
  var low = -8.0, high = 8.0
  for _ in 0..40 {
    middle = (low + high) / 2.0
    if from_probit(middle) < share { low = middle } else { high = middle }
  }

  high
}

// The order of the rows in tests.csv makes no difference to a forecast.
pub proof fn order_is_ignored(a: [GerminationTest], b: [GerminationTest], sigma: Sigma) {
  require is_permutation(a, b)
  claim identical(forecast(a, sigma), forecast(b, sigma))

  prove every total in combined(b) { adds_up(total, a) }

  history_is_unique(combined(a), combined(b), a, 0)
}

// Two histories of the same batches, which agree on their `done` latest tests, agree on the rest.
proof fn history_is_unique(
  a: [GerminationTest],
  b: [GerminationTest],
  batches: [GerminationTest],
  done: Int,
) {
  require is_history_of(a, batches), is_history_of(b, batches)
  require 0 <= done <= min(a.size, b.size), a[a.size - done..] == b[b.size - done..]
  claim a == b
  decreases a.size - done

  if done < a.size { next_is_no_later(a, b, batches, done) }
  if done < b.size {
    next_is_no_later(b, a, batches, done)
    history_is_unique(a, b, batches, done + 1)
  }
}

// The batch that dates the next test in `a` has to count toward some test that's left in `b`.
proof fn next_is_no_later(
  a: [GerminationTest],
  b: [GerminationTest],
  batches: [GerminationTest],
  done: Int,
) {
  require is_history_of(a, batches), is_history_of(b, batches)
  require 0 <= done < a.size, done <= b.size, a[a.size - done..] == b[b.size - done..]
  claim done < b.size and a[a.size - done - 1].date <= b[b.size - done - 1].date

  next = a[a.size - done - 1]
  prove adds_up(next, batches)
  at = b.find_where(total => counts_toward(next, total.date)) else 0
  prove at < b.size and counts_toward(next, b[at].date)
  prove at < b.size - done or b[at] == a[at + a.size - b.size]
  prove at < b.size - done
}
