// The seasons that a plan covers. Each lasts a year.
import time { Date, epoch_day }
import ./planting { Day }

// `starts` also holds the start of the first season after the plan.
pub type Calendar { starts: List<Date> } where starts.size >= 2
  // Every season has room for all of its days.
  claim every later in 0..@starts.size {
    every earlier in 0..later {
      epoch_day(@starts[earlier]) + 365 <= epoch_day(@starts[later])
    }
  }

pub type SeasonCount = Int where it >= 1

// Returns none if the seasons would run past the last date, in the year 9999.
pub fn Calendar.of(start: Date, season_count: SeasonCount) -> Calendar? {
  claim (result is none) == (start.year + season_count > 9999)
  claim if result is some(calendar) {
    calendar.season_count() == season_count
      and calendar.start() == start
      and every season, date in calendar.starts { is_anniversary(date, start, season) }
  }

  var starts: List<Date> = [start]
  for years in 1..=season_count {
    invariant starts.size == years
    invariant every season, date in starts { is_anniversary(date, start, season) }

    starts.push(try start.plus_months(12 * years))
  }

  prove every later in 0..starts.size {
    every earlier in 0..later { epoch_day(starts[earlier]) + 365 <= epoch_day(starts[later]) }
  } by {
    anniversaries_are_apart(start, starts[earlier], earlier, starts[later], later)
  }

  Calendar { starts }
}

// February 29 becomes February 28 in a year that lacks it.
spec fn is_anniversary(date: Date, start: Date, years: Int) -> Bool {
  date.year == start.year + years
    and date.month == start.month
    and date.day == min(start.day, time.month_length(date.year, date.month))
}

proof fn anniversaries_are_apart(start: Date, a: Date, a_years: Int, b: Date, b_years: Int) {
  require is_anniversary(a, start, a_years), is_anniversary(b, start, b_years), a_years < b_years
  claim epoch_day(a) + 365 <= epoch_day(b)
}

pub fn Calendar.season_count(self) -> Size { @starts.size - 1 }

pub fn Calendar.start(self) -> Date { @starts[0] }

pub fn Calendar.sowing_date(self, season: Size) -> Date { @starts[season] }

pub fn Calendar.days_until(self, season: Size) -> Int {
  claim result == epoch_day(@sowing_date(season)) - epoch_day(@start()) and result >= 0

  time.days_between(@start(), @starts[season])
}

pub fn Calendar.date_in(self, season: Size, day: Day) -> Date {
  claim epoch_day(result) == epoch_day(@sowing_date(season)) + day - 1

  @starts[season].plus_days(day - 1) else panic("the next season's start is a date")
}

// Isolation is only checked within a season, so it matters that no two seasons share a date. That
// includes the one after the plan.
pub proof fn seasons_never_overlap(calendar: Calendar, earlier: Size, later: Size, day: Day) {
  require earlier < later <= calendar.season_count()
  claim epoch_day(calendar.date_in(earlier, day)) < epoch_day(calendar.sowing_date(later))
}

test "a leap day start keeps every season's days inside it" {
  leap_day = Date.of(2028, 2, 29) else panic("that's a date")
  calendar = Calendar.of(leap_day, 5) else panic("those are dates")
  expect "{calendar.sowing_date(1)} {calendar.sowing_date(4)}" == "2029-02-28 2032-02-29"

  season = each(0..5)
  expect calendar.date_in(season, 365) < calendar.sowing_date(season + 1)
  expect Calendar.of(leap_day, each(7972, Int.max_value())) is none
}
