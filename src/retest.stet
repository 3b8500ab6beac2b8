// Which of a plan's samples need a fresh germination test, and how many seeds the lab may use.
import time { Date }
import ./plan { Entry, Plan }
import ./sowing { SeedCount }

pub type RetestYears = Int where 1 <= it <= 100

// `rank` is the sample's place among the plan's entries.
pub data Retest { rank: Size, last_test: Date, seeds: SeedCount }

const standard_test_seeds = 100

// Returns a retest for each sample whose latest test is more than `years` old, most urgent first.
pub fn retests(plan: Plan, years: RetestYears) -> List<Retest> {
  var listed = List<Retest>()

  // No test can be dated before the year 0.
  oldest_allowed = plan.calendar.start().plus_months(-12 * years) else return listed
  for rank, entry in plan.entries {
    last_test = entry.outlook.sample.tests.map(each => each.date).max()
      else panic("an untested sample has no entry")
    if last_test < oldest_allowed {
      listed.push(Retest { rank, last_test, seeds: seeds_to_test(entry) })
    }
  }

  listed
}

// The plan's sowing comes out of the same spare seed, and a retest mustn't change the plan.
fn seeds_to_test(entry: Entry) -> SeedCount {
  sown = if entry.fate is :sown(booking) { booking.sowing.seeds } else { 0 }
  min(standard_test_seeds, entry.outlook.sample.stock.spare() - sown)
}
