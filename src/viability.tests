fn new_year(year: Int) -> Date { Date.of(year, 1, 1) else panic("that's a date") }

// Each result is a year, and how many of 100 seeds germinated on its first day.
fn forecast_from(results: [(Int, Int)]) -> Forecast {
  tests = results.map(((year, germinated)) => {
    GerminationTest { date: new_year(year), tested: 100, germinated }
  })

  forecast(tests, 20.0) else panic("there are tests")
}

test "probits match the tables" {
  expect to_probit(0.5).is_near(0.0, 0.00001)
  expect to_probit(0.85).is_near(1.03643, 0.00001)
  expect to_probit(0.025).is_near(-1.95996, 0.00001)
}

test "an untested sample has no forecast" { expect forecast([], 20.0) is none }

test "with one test, a sample ages at its species' rate" {
  aging = forecast_from([(2000, 95)])
  expect aging.germination(new_year(2000), 0) == 9_500
  expect aging.germination(new_year(2020), 0) == 7_405  // 1.645 probits, less one

  // It takes (1.6449 - 1.0362) * 20 years to reach 84.995%, which rounds to below 85%.
  expect aging.days_until_below(new_year(2000), 8_500) == 4_447
  expect aging.days_until_below(new_year(2020), 8_500) == 0
}

test "a sample's own steeper trend is used, but not a gentler one" {
  // The two tests alone fall by 0.112 probits a year.
  expect forecast_from([(2000, 95), (2010, 70)]).yearly_loss.is_near(0.110, 0.001)
  expect forecast_from([(2000, 95), (2010, each(94, 95, 99))]).yearly_loss.is_near(0.05, 0.00001)
}

test "dormancy in an early test doesn't hide a later decline" {
  expect forecast_from([(1990, 40), (2000, 95), (2010, 70)])
    == forecast_from([(2010, 70), (2000, 95)])
}

test "a retest within days isn't taken for a collapse" {
  retest = GerminationTest { date: new_year(2000).with_day(15), tested: 100, germinated: 90 }
  tests = [GerminationTest { date: new_year(2000), tested: 100, germinated: 95 }, retest]
  expect forecast(tests, 20.0) is some(aging) and aging.yearly_loss < 0.06
}

test "a retest that's just too late to be combined isn't taken for a collapse either" {
  retest = GerminationTest { date: shifted(new_year(2000), 91), tested: 100, germinated: 90 }
  tests = [GerminationTest { date: new_year(2000), tested: 100, germinated: 95 }, retest]
  aging = forecast(tests, 20.0) else panic("there are tests")
  expect aging.germination(retest.date, 0) == 9_000

  // The two tests alone fall by 1.46 probits a year.
  expect aging.yearly_loss < 0.08
}

test "replicates are pooled" {
  expect forecast_from([(2000, 96), (2000, 88)]).germination(new_year(2000), 0) == 9_200
}

test "a perfect result still ages, and a sample that didn't germinate is dead" {
  expect forecast_from([(2000, 100)]).germination(new_year(2000), 0) == 9_950
  expect forecast_from([(2000, 90), (2010, 0)]).germination(new_year(2010), 0) == 0
}

type Count = Int where 0 <= it <= 1_000_000
type Limit = Int where 1 <= it <= 10_000

fn tests_from(results: [(Date, Count, Count)]) -> List<GerminationTest> {
  results.map(((date, germinated, failed)) => {
    GerminationTest { date, tested: max(germinated + failed, 1), germinated }
  })
}

test "the forecast never beats the latest test, and is first below the limit on the day it says" (
  results: List<(Date, Count, Count)>,
  sigma: Sigma,
  limit: Limit,
) {
  tests = tests_from(results)
  aging = forecast(tests, sigma) else return
  start = tests.map(each => each.date).max() else panic("there are tests")
  latest = tests.filter(each => time.days_between(each.date, start) <= 90)
  expect (aging.germination(start, 0) - 1) * latest.sum(each => each.tested)
    < 10_000 * latest.sum(each => each.germinated)

  days = aging.days_until_below(start, limit)
  expect aging.germination(start, days) < limit
  expect days == 0 or aging.germination(start, days - 1) >= limit
}

type DaysEarly = Int where 0 <= it <= 90
type Seeds = Int where 1 <= it <= 400

data Batch { tested: Seeds, germinated: Count }

// A test that ended with the batch `last`, and was begun some days after the one before it ended.
data Run { last: Batch, earlier: List<(DaysEarly, Batch)>, days_idle: u8 }

fn Batch.on(self, date: Date) -> GerminationTest {
  GerminationTest { date, tested: @tested, germinated: @germinated % (@tested + 1) }
}

fn shifted(date: Date, days: Int) -> Date { date.plus_days(days) else panic("that's a date") }

test "tests that are run in batches give the same forecast as if each were run at once" (
  runs: List<Run>,
  sigma: Sigma,
) {
  var at_once = List<GerminationTest>(), in_batches = List<GerminationTest>(), date = new_year(2000)
  for run in runs {
    date = shifted(date, 91 + Int(run.days_idle))
    var batches = run.earlier.map(((days, batch)) => batch.on(shifted(date, -days)))
    batches.push(run.last.on(date))
    at_once.push(GerminationTest {
      date,
      tested: batches.sum(each => each.tested),
      germinated: batches.sum(each => each.germinated),
    })

    in_batches.extend(batches)
  }

  expect forecast(each(in_batches, in_batches.reversed()), sigma) == forecast(at_once, sigma)
}

// The proofs about lateness rely on this.
test "the forecast never rises" (
  results: List<(Date, Count, Count)>,
  sigma: Sigma,
  start: Date,
  days: Size,
  more_days: Size,
) {
  aging = forecast(tests_from(results), sigma) else return
  expect aging.germination(start, days + more_days) <= aging.germination(start, days)
}

test "the forecast never rises from one day to the next, over a sample's whole life" {
  tests = [GerminationTest { date: new_year(2000), tested: 1_000_000, germinated: 1_000_000 }]
  aging = forecast(tests, each(0.1, 8.0, 60.0)) else panic("there are tests")
  life = aging.days_until_below(new_year(2000), 1)
  daily = List.filled_by(life + 1, day => aging.germination(new_year(2000), day))
  expect daily[0] == 10_000 and daily.reversed().is_sorted()
}
