// When a sample falls due, how urgent that makes it, and what would be sown in each season.
import ./bank { Sample }
import ./calendar { Calendar }
import ./sowing { Germination, Sowing, is_right_sowing, yields }
import ./viability { Forecast }

// What runs out first: germination, or the spare seed that a full stand takes.
pub type Cause = germination | seed_count

pub data Outlook {
  sample: Sample,
  germination: Germination,  // at the start of the plan
  days_left: Int,  // until the first day on which it needs regrowing, which is 0 if it does now
  cause: Cause,

  // One for each season from the first, for as long as a plant is expected. It's empty for a sample
  // that isn't due, since regrowing it early would only spend its seed.
  sowings: List<Sowing>,
}

// Returns the germination that a sample's tests predict for this many days after the plan's start.
// The claims are stated in terms of this, and take it as given.
pub fn estimate(sample: Sample, calendar: Calendar, days: Int) -> Germination? {
  forecast = try viability.forecast(sample.tests, sample.sigma)
  forecast.germination(calendar.start(), days)
}

// Returns the estimate for the day on which a season is sown.
pub fn estimate_in(sample: Sample, calendar: Calendar, season: Int) -> Germination? {
  estimate(sample, calendar, calendar.days_until(season))
}

// Says whether all of a sample's spare seed is expected to give this many plants.
pub spec fn can_give(sample: Sample, germination: Int, plants: Int) -> Bool {
  yields(sample.stock.seeds - sample.stock.reserve, germination, sample.stand.survival, plants)
}

// The sample is below its threshold, or has too little spare seed for a full stand.
pub spec fn needs_regrowing(sample: Sample, germination: Int) -> Bool {
  germination < sample.threshold * 100 or not can_give(sample, germination, sample.stand.plants)
}

// The sample needs regrowing on its due date, for the reason that's given, and doesn't on the day
// before.
pub spec fn has_right_due_date(outlook: Outlook, calendar: Calendar) -> Bool {
  opaque
  sample = outlook.sample
  outlook.days_left >= 0
    and estimate(sample, calendar, 0) == outlook.germination
    and estimate(sample, calendar, outlook.days_left) is some(when_due)
    and needs_regrowing(sample, when_due)
    and (outlook.cause is :germination) == (when_due < sample.threshold * 100)
    and (outlook.days_left == 0
      or (estimate(sample, calendar, outlook.days_left - 1) is some(day_before)
        and not needs_regrowing(sample, day_before)))
}

// This is only tested, since the estimate is made with floats.
pub spec fn never_rises(sample: Sample, calendar: Calendar) -> Bool {
  every later: Int {
    every earlier in 0..later {
      (estimate(sample, calendar, later) else 0)
        <= (estimate(sample, calendar, earlier) else 10_000)
    }
  }
}

// The due date splits time in two: the sample needs regrowing on every day from it, and none
// before.
pub proof fn needs_regrowing_from_due_date(outlook: Outlook, calendar: Calendar, day: Size) {
  require has_right_due_date(outlook, calendar), never_rises(outlook.sample, calendar)
  claim if estimate(outlook.sample, calendar, day) is some(germination) {
    needs_regrowing(outlook.sample, germination) == (day >= outlook.days_left)
  }
}

// The sample's due date is on or before the day on which this season is sown.
pub spec fn is_due_by(outlook: Outlook, calendar: Calendar, season: Int) -> Bool {
  0 <= season <= calendar.season_count() and outlook.days_left <= calendar.days_until(season)
}

// The spare seed is expected to give a plant in this season, and in each one before it.
pub spec fn lasts_until(sample: Sample, calendar: Calendar, season: Int) -> Bool {
  opaque
  every at in 0..season + 1 {
    estimate_in(sample, calendar, at) is some(germination) and can_give(sample, germination, 1)
  }
}

// The sample can't wait for the season after the plan, and its seed lasts until this one.
pub spec fn wants_a_spot(outlook: Outlook, calendar: Calendar, season: Int) -> Bool {
  opaque
  is_due_by(outlook, calendar, calendar.season_count())
    and lasts_until(outlook.sample, calendar, season)
}

// The seed is counted for the germination that's expected in this very season.
pub spec fn is_right_for(sown: Sowing, sample: Sample, calendar: Calendar, season: Int) -> Bool {
  opaque
  estimate_in(sample, calendar, season) == sown.germination
    and is_right_sowing(sown, sample.stock, sample.stand)
}

pub spec fn has_right_sowings(outlook: Outlook, calendar: Calendar) -> Bool {
  opaque
  outlook.sowings.size <= calendar.season_count()
    and (every season in 0..calendar.season_count() {
      (season < outlook.sowings.size) == wants_a_spot(outlook, calendar, season)
    })
    and every season, sown in outlook.sowings {
      is_right_for(sown, outlook.sample, calendar, season)
    }
}

// Returns none if the sample has never been tested.
pub fn assess(sample: Sample, calendar: Calendar) -> Outlook? {
  claim (result is none) == sample.tests.is_empty()
  claim if result is some(outlook) {
    identical(outlook.sample, sample)
      and has_right_due_date(outlook, calendar)
      and has_right_sowings(outlook, calendar)
  }

  forecast = try viability.forecast(sample.tests, sample.sigma)
  start = calendar.start()
  threshold = sample.threshold * 100
  days_left = match sowing.lowest_germination(sample.stock, sample.stand) {
    some(lowest) => forecast.days_until_below(start, max(threshold, lowest))
    none => 0
  }

  var outlook = Outlook {
    sample,
    germination: forecast.germination(start, 0),
    days_left,
    cause: if forecast.germination(start, days_left) < threshold {
      :germination
    } else {
      :seed_count
    },
    sowings: [],
  }

  if outlook.is_due(calendar) {
    outlook.sowings = possible_sowings(sample, forecast, calendar)
  }

  outlook
}

fn possible_sowings(sample: Sample, forecast: Forecast, calendar: Calendar) -> List<Sowing> {
  proved require viability.forecast(sample.tests, sample.sigma) is some(own)
    and identical(own, forecast)
  claim result.size <= calendar.season_count()
  claim every season, sown in result { is_right_for(sown, sample, calendar, season) }
  claim every season in 0..calendar.season_count() {
    (season < result.size) == lasts_until(sample, calendar, season)
  }

  var sowings = List<Sowing>()
  for season in 0..calendar.season_count() {
    invariant sowings.size == season and lasts_until(sample, calendar, season - 1)
    invariant every at, sown in sowings { is_right_for(sown, sample, calendar, at) }

    germination = forecast.germination(calendar.start(), calendar.days_until(season))
    sowings.push(sowing.sow(sample.stock, sample.stand, germination) else break)
  }

  sowings
}

// Says whether the sample is below its threshold, or has too little spare seed, by the day that
// this season is sown.
pub fn Outlook.is_late_in(self, calendar: Calendar, season: Size) -> Bool {
  @days_left <= calendar.days_until(season)
}

// A sample is due if the first season after the plan would be too late.
pub fn Outlook.is_due(self, calendar: Calendar) -> Bool {
  @is_late_in(calendar, calendar.season_count())
}

// The most urgent sorts first. Names settle ties, so that the order of the input doesn't matter.
pub fn Outlook.urgency(self) -> (Int, Int, Str) { (@days_left, @germination, @sample.name) }
