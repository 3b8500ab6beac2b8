// When a sample falls due, how urgent that makes it, and what would be sown in each season.
import ./bank { Sample }
import ./calendar { Calendar }
import ./sowing { Germination, Sowing, is_right_sowing }
import ./viability { Forecast }

// What runs out first: germination, or the spare seed that a full stand takes.
pub type Cause = germination | seed_count

pub data Outlook {
  sample: Sample,
  germination: Germination,  // at the start of the plan
  days_left: Int,  // until its first day below the threshold, which is 0 if it's there now
  cause: Cause,

  // One for each season from the first, for as long as a plant is expected. It's empty for a sample
  // that isn't due, since regrowing it early would only spend its seed.
  sowings: List<Sowing>,
}

// Returns none if the sample has never been tested.
pub fn assess(sample: Sample, calendar: Calendar) -> Outlook? {
  claim if result is some(outlook) {
    identical(outlook.sample, sample)
      and every sown in outlook.sowings { is_right_sowing(sown, sample.stock, sample.stand) }
  }

  forecast = try viability.forecast(sample.tests, sample.sigma)
  start = calendar.start()
  germination_days = forecast.days_until_below(start, sample.threshold * 100)
  seed_days = match sowing.lowest_germination(sample.stock, sample.stand) {
    some(lowest) => forecast.days_until_below(start, lowest)
    none => 0
  }

  var outlook = Outlook {
    sample,
    germination: forecast.germination(start, 0),
    days_left: min(germination_days, seed_days),
    cause: if seed_days < germination_days { :seed_count } else { :germination },
    sowings: [],
  }

  if outlook.is_due(calendar) {
    outlook.sowings = possible_sowings(sample, forecast, calendar)
  }

  outlook
}

fn possible_sowings(sample: Sample, forecast: Forecast, calendar: Calendar) -> List<Sowing> {
  claim every sown in result { is_right_sowing(sown, sample.stock, sample.stand) }

  var sowings = List<Sowing>()
  for season in 0..calendar.season_count() {
    germination = forecast.germination(calendar.start(), calendar.days_until(season))
    sowings.push(sowing.sow(sample.stock, sample.stand, germination) else break)
  }

  sowings
}

// Says whether the sample is below its threshold by the day that this season is sown.
pub fn Outlook.is_late_in(self, calendar: Calendar, season: Size) -> Bool {
  @days_left <= calendar.days_until(season)
}

// A sample is due if the first season after the plan would be too late.
pub fn Outlook.is_due(self, calendar: Calendar) -> Bool {
  @is_late_in(calendar, calendar.season_count())
}

// The most urgent sorts first. Names settle ties, so that the order of the input doesn't matter.
pub fn Outlook.urgency(self) -> (Int, Int, Str) { (@days_left, @germination, @sample.name) }
