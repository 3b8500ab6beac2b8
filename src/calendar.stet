// The seasons that a plan covers. Each lasts a year.
import time { Date }
import ./planting { Day }

// `starts` also holds the start of the first season after the plan.
pub type Calendar { starts: List<Date> } where starts.size >= 2

pub type SeasonCount = Int where it >= 1

// Returns none if the seasons would run past the last date, in the year 9999.
pub fn Calendar.of(start: Date, season_count: SeasonCount) -> Calendar? {
  var starts: List<Date> = [start]
  for years in 1..=season_count { starts.push(try start.plus_months(12 * years)) }
  Calendar { starts }
}

pub fn Calendar.season_count(self) -> Size { @starts.size - 1 }

pub fn Calendar.start(self) -> Date { @starts[0] }

pub fn Calendar.sowing_date(self, season: Size) -> Date { @starts[season] }

pub fn Calendar.days_until(self, season: Size) -> Int {
  time.days_between(@start(), @starts[season])
}

pub fn Calendar.date_in(self, season: Size, day: Day) -> Date {
  @starts[season].plus_days(day - 1) else panic("the next season's start is a date")
}

test "a leap day start keeps every season's days inside it" {
  leap_day = Date.of(2028, 2, 29) else panic("that's a date")
  calendar = Calendar.of(leap_day, 5) else panic("those are dates")
  expect "{calendar.sowing_date(1)} {calendar.sowing_date(4)}" == "2029-02-28 2032-02-29"

  season = each(0..5)
  expect calendar.date_in(season, 365) < calendar.sowing_date(season + 1)
  expect Calendar.of(leap_day, each(7972, Int.max_value())) is none
}
