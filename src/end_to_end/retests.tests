// The table that --retest-after adds.
import server/scenarios { CommandResult }
import /src/main { regrow }
import /src/test_bank { TestBank, TestSpecies, bean, beds, biennial_onion, onion, sample }

const slow_bean = TestSpecies { ..bean, sigma_years: 40.0 }
const slow_beans = TestBank { species: [slow_bean], seeds: 3000, plots: beds(1) }

// At its threshold, a full sowing takes 79 seeds.
const hardy_beans = TestBank {
  ..slow_beans,
  species: [TestSpecies { ..bean, sigma_years: 25.0, survival: 90 }],
}

test "--retest-after adds a table to the end of the same plan" with scenarios {
  bank = TestBank {
    ..slow_beans,
    samples: [sample("A", 88, "2019-05-10"), sample("B", 86, "2026-11-02")],
    plots: beds(2, every_m: 10),
  }

  plan = """
    2 samples: 0 sown in time, 1 too late, 1 not due, 0 untested

    Season 1, from 2027-03-15
    Sample  Species  Plot  Cage  Germ.  Seeds  Plants  Flowers                   Due      Notes
    A       Bean     P1    -     83.6%     90      60  2027-06-02 to 2027-07-02  already  late

    Reached too late
    Sample  Species  Germ.  Due      Limited by   Outcome
    A       Bean     83.6%  already  germination  sown in season 1

    Not due in these seasons
    Sample  Species  Germ.  Due         Limited by
    B       Bean     85.8%  2028-08-08  germination

    """
  retests = """
    Retest before season 1
    Sample  Species  Last test   Seeds
    A       Bean     2019-05-10    100

    """
  expect regrow(bank, "--seasons 1") == CommandResult { stdout: plan }
  expect regrow(bank, "--seasons 1 --retest-after 5")
    == CommandResult { stdout: "{plan}\n{retests}" }
  expect regrow(bank, "--seasons 1 --retest-after 100")
    == CommandResult { stdout: "{plan}\nRetest before season 1\nNo samples\n" }
}

test "a latest test from exactly that many years ago is recent enough" with scenarios {
  bank = TestBank {
    ..slow_beans,
    samples: [
      sample("A", 97, "2022-03-15"),
      sample("B", 97, "2022-03-14"),
      sample("C"),
      sample("D"),
    ],
    tests: [
      "C,2024-06-01,100,96", "C,2004-06-01,100,98", "D,2015-02-01,100,97", "D,2015-01-05,100,98",
      "D,2001-07-01,100,99",
    ],
  }

  plan = """
    4 samples: 0 sown in time, 0 too late, 4 not due, 0 untested

    Season 1, from 2027-03-15
    No samples

    Reached too late
    No samples

    Not due in these seasons
    Sample  Species  Germ.  Due         Limited by
    D       Bean     94.8%  2049-06-17  germination
    C       Bean     95.3%  2052-12-30  germination
    B       Bean     96.0%  2055-12-26  germination
    A       Bean     96.0%  2055-12-27  germination

    Retest before season 1
    Sample  Species  Last test   Seeds
    D       Bean     2015-02-01    100
    B       Bean     2022-03-14    100

    """
  expect regrow(bank, "--seasons 1 --retest-after 5") == CommandResult { stdout: plan }
}

test "a year before 29 February is the 28th" with scenarios {
  bank = TestBank {
    ..slow_beans,
    samples: [sample("A", 95, "2027-02-28"), sample("B", 95, "2027-02-27")],
  }

  plan = """
    2 samples: 0 sown in time, 0 too late, 2 not due, 0 untested

    Season 1, from 2028-02-29
    No samples

    Reached too late
    No samples

    Not due in these seasons
    Sample  Species  Germ.  Due         Limited by
    B       Bean     94.7%  2051-07-04  germination
    A       Bean     94.7%  2051-07-05  germination

    Retest before season 1
    Sample  Species  Last test   Seeds
    B       Bean     2027-02-27    100

    """
  expect regrow(bank, "--seasons 1 --retest-after 1", start: "2028-02-29")
    == CommandResult { stdout: plan }
}

test "retests are most urgent first, whether they're sown, unsown or not due" with scenarios {
  bank = TestBank {
    ..slow_beans,
    samples: [
      sample("A", 99, "2015-04-01"),
      sample("B", 89, "2016-04-01"),
      sample("C", 85, "2012-04-01"),
      sample("D", 91, "2016-04-01"),
      sample("E", 80, "2020-04-01"),
    ],
  }

  plan = """
    5 samples: 0 sown in time, 4 too late, 1 not due, 0 untested

    Season 1, from 2027-03-15
    Sample  Species  Plot  Cage  Germ.  Seeds  Plants  Flowers                   Due      Notes
    C       Bean     P1    -     74.6%    101      60  2027-06-02 to 2027-07-02  already  late

    Season 2, from 2028-03-15
    Sample  Species  Plot  Cage  Germ.  Seeds  Plants  Flowers                   Due      Notes
    E       Bean     P1    -     73.9%    102      60  2028-06-02 to 2028-07-02  already  late

    Reached too late
    Sample  Species  Germ.  Due         Limited by   Outcome
    C       Bean     74.6%  already     germination  sown in season 1
    E       Bean     74.7%  already     germination  sown in season 2
    B       Bean     82.9%  already     germination  not sown: more urgent samples take the room
    D       Bean     85.7%  2028-06-07  germination  not sown: more urgent samples take the room

    Not due in these seasons
    Sample  Species  Germ.  Due         Limited by
    A       Bean     97.8%  2066-11-08  germination

    Retest before season 1
    Sample  Species  Last test   Seeds
    C       Bean     2012-04-01    100
    B       Bean     2016-04-01    100
    D       Bean     2016-04-01    100
    A       Bean     2015-04-01    100

    """
  expect regrow(bank, "--seasons 2 --retest-after 10") == CommandResult { stdout: plan }
}

test "samples that are growing or untested aren't listed for a retest" with scenarios {
  bank = TestBank {
    ..slow_beans,
    species: [TestSpecies { ..biennial_onion, sigma_years: 20.0 }, slow_bean],
    samples: [
      sample("G", 90, "2018-01-20"),
      sample("N", 92, "2019-01-20"),
      sample("U", species: "Bean"),
    ],
    plots: beds(2, every_m: 10),
    growing: ["G,P1,"],
  }

  plan = """
    3 samples: 0 sown in time, 1 too late, 0 not due, 1 untested, 1 growing

    Season 1, from 2027-03-15
    Sample  Species  Plot  Cage  Germ.  Seeds  Plants  Flowers                   Due      Notes
    N       Onion    P2    -     84.0%    149     100  2028-06-17 to 2028-07-17  already  late, biennial

    Second-year plants in season 1
    Sample  Species  Plot  Cage  Flowers
    G       Onion    P1    -     2027-06-17 to 2027-07-17

    Season 2, from 2028-03-15
    No samples

    Second-year plants in season 2
    Sample  Species  Plot  Cage  Flowers
    N       Onion    P2    -     2028-06-17 to 2028-07-17

    Reached too late
    Sample  Species  Germ.  Due      Limited by   Outcome
    N       Onion    84.0%  already  germination  sown in season 1

    Untested, and so not planned
    Sample  Species
    U       Bean

    Retest before season 1
    Sample  Species  Last test   Seeds
    N       Onion    2019-01-20    100

    """
  expect regrow(bank, "--seasons 2 --retest-after 5") == CommandResult { stdout: plan }
}

test "a retest and the plan's sowing together leave the reserve alone" with scenarios {
  bank = TestBank {
    ..slow_beans,
    samples: [
      sample("A", 88, "2019-05-10", seeds: 650),
      sample("B", 88, "2019-05-10", seeds: 560),
      sample("C", 99, "2019-05-10", seeds: 590),
    ],
    plots: beds(2, every_m: 10),
  }

  printed = regrow(bank, "--seasons 1 --retest-after 5").stdout
  expect printed.contains("A       Bean     P1    -     83.6%     90")
  expect printed.contains("B       Bean     P2    -     83.6%     60")
  retests = """
    Retest before season 1
    Sample  Species  Last test   Seeds
    A       Bean     2019-05-10     60
    B       Bean     2019-05-10      0
    C       Bean     2019-05-10      0

    """
  expect printed.ends_with(retests)
}

test "a retest leaves a full sowing of a sample that isn't due" with scenarios {
  bank = TestBank {
    ..hardy_beans,
    samples: [
      sample("A", 98, "2020-06-01", seeds: 600),
      sample("B", 98, "2020-06-01", seeds: 650),
      sample("C", 98, "2020-06-01", seeds: 678),
      sample("D", 98, "2020-06-01", seeds: 679),
      sample("E", 98, "2020-06-01", seeds: 700, threshold: "50"),
    ],
  }

  plan = """
    5 samples: 0 sown in time, 0 too late, 5 not due, 0 untested

    Season 1, from 2027-03-15
    No samples

    Reached too late
    No samples

    Not due in these seasons
    Sample  Species  Germ.  Due         Limited by
    A       Bean     96.2%  2045-11-09  germination
    B       Bean     96.2%  2045-11-09  germination
    C       Bean     96.2%  2045-11-09  germination
    D       Bean     96.2%  2045-11-09  germination
    E       Bean     96.2%  2071-10-07  germination

    Retest before season 1
    Sample  Species  Last test   Seeds
    A       Bean     2020-06-01      0
    B       Bean     2020-06-01     71
    C       Bean     2020-06-01     99
    D       Bean     2020-06-01    100
    E       Bean     2020-06-01     66

    """
  expect regrow(bank, "--seasons 1 --retest-after 5") == CommandResult { stdout: plan }
}

test "a retest leaves a sowing of a sample that waits, but not of a dead one" with scenarios {
  bank = TestBank {
    ..hardy_beans,
    samples: [
      sample("A", 70, "2020-06-01"),
      sample("B", 80, "2020-06-01", seeds: 680),
      sample("C", 0, "2020-06-01", seeds: 600),
    ],
  }

  plan = """
    3 samples: 0 sown in time, 3 too late, 0 not due, 0 untested

    Season 1, from 2027-03-15
    Sample  Species  Plot  Cage  Germ.  Seeds  Plants  Flowers                   Due      Notes
    A       Bean     P1    -     59.9%    112      60  2027-06-02 to 2027-07-02  already  late

    Reached too late
    Sample  Species  Germ.  Due      Limited by   Outcome
    C       Bean      0.0%  already  germination  not sown: the spare seed wouldn't give one plant
    A       Bean     59.9%  already  germination  sown in season 1
    B       Bean     71.5%  already  germination  not sown: more urgent samples take the room

    Retest before season 1
    Sample  Species  Last test   Seeds
    C       Bean     2020-06-01    100
    A       Bean     2020-06-01    100
    B       Bean     2020-06-01     85

    """
  expect regrow(bank, "--seasons 1 --retest-after 5") == CommandResult { stdout: plan }
}

test "a retest that would get fewer than 50 seeds gets none, and is still listed" with scenarios {
  bank = TestBank {
    ..hardy_beans,
    samples: [
      sample("A", 90, "2020-06-01", seeds: 581),
      sample("B", 90, "2020-06-01", seeds: 629),
      sample("C", 90, "2020-06-01", seeds: 630),
    ],
    plots: beds(3),
  }

  plan = """
    3 samples: 0 sown in time, 3 too late, 0 not due, 0 untested

    Season 1, from 2027-03-15
    Sample  Species  Plot  Cage  Germ.  Seeds  Plants  Flowers                   Due      Notes
    A       Bean     P1    -     84.3%     80      60  2027-06-02 to 2027-07-02  already  late
    B       Bean     P2    -     84.3%     80      60  2027-06-02 to 2027-07-02  already  late
    C       Bean     P3    -     84.3%     80      60  2027-06-02 to 2027-07-02  already  late

    Reached too late
    Sample  Species  Germ.  Due      Limited by   Outcome
    A       Bean     84.3%  already  germination  sown in season 1
    B       Bean     84.3%  already  germination  sown in season 1
    C       Bean     84.3%  already  germination  sown in season 1

    Retest before season 1
    Sample  Species  Last test   Seeds
    A       Bean     2020-06-01      0
    B       Bean     2020-06-01      0
    C       Bean     2020-06-01     50

    """
  expect regrow(bank, "--seasons 1 --retest-after 5") == CommandResult { stdout: plan }
}
