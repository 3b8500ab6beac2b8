// Which of a plan's samples need a fresh germination test, and how many seeds the lab may use.
import time { Date }
import ./bank { Bank, Sample, can_all_flower }
import ./calendar { Calendar }
import ./outlook { assess, estimate_in }
import ./plan { Entry, Plan, make_plan }
import ./sowing { SeedCount, Stock, lowest_germination, sow, yields }

pub type RetestYears = Int where 1 <= it <= 100

// `rank` is the sample's place among the plan's entries.
pub data Retest { rank: Size, last_test: Date, seeds: SeedCount }

const standard_test_seeds = 100

// The next plan goes by the retest, so a few seeds that fail by chance would write off the sample.
const fewest_test_seeds = 50

// The date is before the same day this many years before `start`, where February 29 becomes
// February 28 in a year that lacks it.
spec fn is_too_old(date: Date, start: Date, years: Int) -> Bool {
  if date.year != start.year - years { return date.year < start.year - years }
  if date.month != start.month { return date.month < start.month }
  date.day < min(start.day, time.month_length(date.year, date.month))
}

spec fn needs_a_retest(sample: Sample, start: Date, years: Int) -> Bool {
  sample.tests.size > 0 and every each in sample.tests { is_too_old(each.date, start, years) }
}

// Without this many seeds, the sample still has its reserve and a sowing. That's the plan's own, or
// else a full one at the lower of its threshold and its estimate for the season after the plan. One
// that's too weak to give a plant only keeps its reserve.
spec fn can_spare(entry: Entry, calendar: Calendar, seeds: Int) -> Bool {
  opaque
  sample = entry.outlook.sample
  left = sample.stock.seeds - sample.stock.reserve - seeds
  match entry.fate {
    :sown(booking) => left >= booking.sowing.seeds
    :unsown(:too_weak) => left >= 0
    :unsown(_) | :not_due => estimate_in(sample, calendar, calendar.season_count()) is some(later)
      and yields(
        left,
        min(later, sample.threshold * 100),
        sample.stand.survival,
        sample.stand.plants,
      )
  }
}

// The retest has the date of the sample's latest test. It takes as many seeds as the sample can
// spare, up to 100, or none if that's fewer than 50.
spec fn is_right_retest(retest: Retest, entry: Entry, calendar: Calendar) -> Bool {
  sample = entry.outlook.sample
  (any each in sample.tests { each.date == retest.last_test })
    and (every each in sample.tests { each.date <= retest.last_test })
    and if retest.seeds == 0 {
      not can_spare(entry, calendar, 50)
    } else {
      50 <= retest.seeds <= 100
        and can_spare(entry, calendar, retest.seeds)
        and (retest.seeds == 100 or not can_spare(entry, calendar, retest.seeds + 1))
    }
}

// Returns a retest for each sample whose latest test is more than `years` old, most urgent first.
pub fn retests(plan: Plan, years: RetestYears) -> List<Retest> {
  claim every each in result {
    each.rank < plan.entries.size and is_right_retest(each, plan.entries[each.rank], plan.calendar)
  }

  claim every rank, entry in plan.entries {
    (any each in result { each.rank == rank })
      == needs_a_retest(entry.outlook.sample, plan.calendar.start(), years)
  }

  // They're in the plan's order, and none is listed twice.
  claim every i, each in result {
    every j in 0..i { result[j].rank < each.rank }
  }

  var listed = List<Retest>()

  // No test can be dated before the year 0.
  oldest_allowed = plan.calendar.start().plus_months(-12 * years) else return listed
  for rank, entry in plan.entries {
    invariant every each in listed {
      each.rank < rank and is_right_retest(each, plan.entries[each.rank], plan.calendar)
    }

    invariant every done in 0..rank {
      (any each in listed { each.rank == done })
        == needs_a_retest(plan.entries[done].outlook.sample, plan.calendar.start(), years)
    }

    last_test = entry.outlook.sample.tests.map(each => each.date).max()
      else panic("an untested sample has no entry")
    if last_test < oldest_allowed {
      listed.push(Retest { rank, last_test, seeds: seeds_to_test(entry, plan.calendar) })
    }
  }

  listed
}

fn seeds_to_test(entry: Entry, calendar: Calendar) -> SeedCount {
  left = entry.outlook.sample.stock.spare() - seeds_to_regrow(entry, calendar)
  if left < fewest_test_seeds { 0 } else { min(standard_test_seeds, left) }
}

// Returns how much of a sample's spare seed is kept for sowing, which comes before any retest.
fn seeds_to_regrow(entry: Entry, calendar: Calendar) -> SeedCount {
  claim every seeds in 1..=100 {
    can_spare(entry, calendar, seeds) == (seeds <= entry.outlook.sample.stock.spare() - result)
  }

  if entry.fate is :sown(booking) { return booking.sowing.seeds }
  if entry.fate is :unsown(:too_weak) { return 0 }

  sample = entry.outlook.sample
  later = estimate_in(sample, calendar, calendar.season_count())
    else panic("an untested sample has no entry")
  sow(sample.stock, sample.stand, min(later, sample.threshold * 100))?.seeds
    else sample.stock.spare()
}

// The harm that a retest mustn't do. Once the lab and the field have both sown what they're told
// to, a sample still has its whole reserve, or all the seed that it had if that was less.
pub proof fn reserve_is_never_sown(bank: Bank, calendar: Calendar, years: RetestYears) {
  require can_all_flower(bank.field.plots, bank.field.cages, bank.growing)
  claim if make_plan(bank, calendar) returns plan and retests(plan, years) returns listed {
    every each in listed {
      entry = plan.entries[each.rank]
      stock = entry.outlook.sample.stock
      in_the_field = if entry.fate is :sown(booking) { booking.sowing.seeds } else { 0 }
      stock.seeds - in_the_field - each.seeds >= min(stock.reserve, stock.seeds)
    }
  }
}

// Nor may a retest age a sound sample. Take its seeds off one that isn't due, and the due date is
// just the same.
pub proof fn due_date_stays(plan: Plan, years: RetestYears, retest: Retest) {
  require retests(plan, years).has(retest), plan.entries[retest.rank].fate is :not_due

  spec sample = plan.entries[retest.rank].outlook.sample
  spec stock = Stock { ..sample.stock, seeds: sample.stock.seeds - retest.seeds }
  claim if assess(sample, plan.calendar) returns before
      and assess(Sample { ..sample, stock }, plan.calendar) returns after {
    after?.days_left == before?.days_left
  }

  // With or without those seeds, germination runs out no later than the spare seed does.
  prove retest.seeds == 0
    or (lowest_germination(stock, sample.stand) is some(lowest)
      and lowest <= sample.threshold * 100)
  prove retest.seeds == 0
    or (lowest_germination(sample.stock, sample.stand) is some(lowest)
      and lowest <= sample.threshold * 100)
}

// None of the bank's samples is planned by an old test without the lab being told.
pub proof fn no_old_test_is_missed(bank: Bank, calendar: Calendar, years: RetestYears) {
  require can_all_flower(bank.field.plots, bank.field.cages, bank.growing)
  claim if make_plan(bank, calendar) returns plan and retests(plan, years) returns listed {
    every sample in bank.samples {
      needs_a_retest(sample, calendar.start(), years)
        == any each in listed { identical(plan.entries[each.rank].outlook.sample, sample) }
    }
  }
}
