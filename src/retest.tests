import ./bank { Bank, Sample }
import ./calendar { Calendar }
import ./field { Field }
import ./fixtures { onion, plot_at, sample_of }
import ./plan { make_plan }
import ./planting { Crop }
import ./viability { GerminationTest }

fn date_of(text: Str) -> Date { Date.parse(text) else panic("that's a date") }

// Returns a sample of which this many seeds in 100 germinated on each of these dates.
fn tested_on(name: Str, dates: [Str], germinated: Int, spare: SeedCount = 5000) -> Sample {
  Sample {
    ..sample_of(name, germinated, spare),
    sigma: 1000.0,
    tests: dates.map(date => GerminationTest { date: date_of(date), tested: 100, germinated }),
  }
}

// Plans two seasons on one plot, and gives a line for each retest.
fn listed(samples: List<Sample>, start: Str, years: RetestYears) -> List<Text> {
  calendar = Calendar.of(date_of(start), 2) else panic("those are dates")
  plan = make_plan(Bank { samples, field: Field([plot_at(0)], []) }, calendar)
  retests(plan, years).map(each => {
    "{plan.entries[each.rank].outlook.sample.name} {each.last_test} {each.seeds}"
  })
}

fn is_listed(date: Str, start: Str, years: RetestYears) -> Bool {
  not listed([tested_on("a", [date], 99)], start, years).is_empty()
}

test is_listed {
  "2022-03-14", "2027-03-15", 5   => true
  "2022-03-15", "2027-03-15", 5   => false
  "1927-03-14", "2027-03-15", 100 => true
  "1927-03-15", "2027-03-15", 100 => false
  "2027-02-27", "2028-02-29", 1   => true
  "2027-02-28", "2028-02-29", 1   => false
  "2024-02-28", "2028-02-29", 4   => true
  "2024-02-29", "2028-02-29", 4   => false
  "2028-02-29", "2029-03-01", 1   => true
  "2028-02-28", "2029-02-28", 1   => false
  "0000-01-01", "0100-01-02", 100 => true
  "0000-01-01", "0099-12-31", 100 => false
}

test "the latest test counts, wherever it's listed" {
  dates: List<Str> = ["2001-01-01", "2020-01-01", "2019-12-01"]
  sample = tested_on("a", each(copy dates[..], dates.sorted(), dates.sorted().reversed()), 99)
  expect listed([sample], "2027-03-15", 7) == ["a 2020-01-01 100"]
  expect listed([sample], "2027-03-15", 8).is_empty()
}

test "a sample that wouldn't give one plant is retested with its spare seed, up to 100" {
  (spare, seeds) = each((0, 0), (1, 0), (49, 0), (50, 50), (99, 99), (100, 100), (101, 100))
  dead = tested_on("a", ["2020-01-01"], 0, spare)
  expect listed([dead], "2027-03-15", 5) == ["a 2020-01-01 {seeds}"]
}

test "a sample that has fallen below its reserve is listed with no seeds" {
  var sample = tested_on("a", ["2020-01-01"], 99)
  sample.stock.seeds = 300
  expect listed([sample], "2027-03-15", 5) == ["a 2020-01-01 0"]
}

// At just under 50%, a full stand takes 252 seeds in either season, and in the one after them.
test "a retest leaves a sowing, in whichever season or after the plan" {
  (spare, seeds) =
    each((200, 0), (252, 0), (253, 0), (301, 0), (302, 50), (351, 99), (352, 100), (353, 100))
  samples = ["a", "b", "unsown"].map(name => tested_on(name, ["2020-01-01"], 50, spare))
  expect listed(samples, "2027-03-15", 5)
    == ["a 2020-01-01 {seeds}", "b 2020-01-01 {seeds}", "unsown 2020-01-01 {seeds}"]
}

test "a sample that will be dead by the season after the plan keeps all of its seed" {
  dying = Sample {
    ..tested_on("dying", ["2026-03-14"], 99),
    sigma: 0.4,
    crop: Crop { ..onion, area: 1000 },
  }

  expect listed([dying], "2027-03-15", 1) == ["dying 2026-03-14 0"]
}
