// How a sample's tests and seeds decide its germination and its due date.
import server/scenarios { CommandResult }
import /src/main { regrow }
import /src/test_bank { TestBank, TestSpecies, beds, onion, sample }

// The onions' plots are far enough apart for both to be sown at once.
const slow_onions = TestBank {
  species: [TestSpecies { ..onion, sigma_years: 20.0 }],
  plots: beds(2, every_m: 600),
}

test "a few seeds don't overrule the hundreds that were tested the day before" with scenarios {
  bank = TestBank {
    ..slow_onions,
    samples: [sample("A"), sample("B")],
    tests: [
      "A,2027-01-10,400,120", "A,2027-01-11,10,10", "B,2027-01-10,400,360", "B,2027-01-11,5,0",
    ],
  }

  plan = """
    2 samples: 1 sown in time, 1 too late, 0 not due, 0 untested

    Season 1, from 2027-03-15
    Sample  Species  Plot  Cage  Germ.  Seeds  Plants  Flowers                   Due         Notes
    A       Onion    P1    -     31.4%    399     100  2027-06-17 to 2027-07-17  already     late
    B       Onion    P2    -     88.7%    141     100  2027-06-17 to 2027-07-17  2030-09-20

    Season 2, from 2028-03-15
    No samples

    Season 3, from 2029-03-15
    No samples

    Season 4, from 2030-03-15
    No samples

    Season 5, from 2031-03-15
    No samples

    Reached too late
    Sample  Species  Germ.  Due      Limited by   Outcome
    A       Onion    31.4%  already  germination  sown in season 1

    """
  expect regrow(bank, "--seasons 5") == CommandResult { stdout: plan }
}

test "tests are combined for 90 days back from the latest, and no further" with scenarios {
  bank = TestBank {
    ..slow_onions,
    samples: [sample("C"), sample("D"), sample("E")],
    tests: [
      "C,2026-10-13,100,70", "C,2027-01-11,100,96", "D,2026-10-12,100,70", "D,2027-01-11,100,96",
      "E,2027-01-11,100,96", "E,2026-09-13,100,50", "E,2026-11-12,100,90",
    ],
  }

  plan = """
    3 samples: 0 sown in time, 1 too late, 2 not due, 0 untested

    Season 1, from 2027-03-15
    Sample  Species  Plot  Cage  Germ.  Seeds  Plants  Flowers                   Due      Notes
    C       Onion    P1    -     82.7%    152     100  2027-06-17 to 2027-07-17  already  late

    Reached too late
    Sample  Species  Germ.  Due      Limited by   Outcome
    C       Onion    82.7%  already  germination  sown in season 1

    Not due in these seasons
    Sample  Species  Germ.  Due         Limited by
    E       Onion    92.8%  2035-10-28  germination
    D       Onion    95.9%  2041-04-27  germination

    """
  expect regrow(bank, "--seasons 1") == CommandResult { stdout: plan }
}

test "the best result and the trend go by combined tests" with scenarios {
  bank = TestBank {
    ..slow_onions,
    species: [TestSpecies { ..onion, sigma_years: 60.0 }],
    samples: [sample("F")],
    tests: ["F,2017-01-10,100,99", "F,2017-03-01,100,95", "F,2027-01-11,100,90"],
  }

  plan = """
    1 sample: 0 sown in time, 0 too late, 1 not due, 0 untested

    Season 1, from 2027-03-15
    No samples

    Reached too late
    No samples

    Not due in these seasons
    Sample  Species  Germ.  Due         Limited by
    F       Onion    89.8%  2031-02-28  germination

    """
  expect regrow(bank, "--seasons 1") == CommandResult { stdout: plan }
}

test "the plan says what runs out first, and why a sample isn't sown" with scenarios {
  bank = TestBank {
    species: [
      TestSpecies { name: "Bean", isolation_m: "0", sigma_years: 25.0 },
      TestSpecies { name: "Melon", isolation_m: "100", area_m2: 20.01 },
    ],
    samples: [
      sample("A", 80, seeds: 500),
      sample("B", 70, species: "Melon"),
      sample("C", 97, seeds: 600),
      sample("D", 97, seeds: 635),
      sample("U"),
    ],
  }

  plan = """
    5 samples: 0 sown in time, 3 too late, 1 not due, 1 untested

    Season 1, from 2027-03-15
    Sample  Species  Plot  Cage  Germ.  Seeds  Plants  Flowers                   Due      Notes
    C       Bean     P1    -     96.7%    100      77  2027-06-17 to 2027-07-17  already  late, short of 100 plants

    Reached too late
    Sample  Species  Germ.  Due      Limited by   Outcome
    B       Melon    65.3%  already  germination  not sown: no plot is large enough
    A       Bean     78.8%  already  germination  not sown: no seed above the reserve
    C       Bean     96.7%  already  seed count   sown in season 1

    Not due in these seasons
    Sample  Species  Germ.  Due         Limited by
    D       Bean     96.7%  2037-01-10  seed count

    Untested, and so not planned
    Sample  Species
    U       Bean

    """
  expect regrow(bank, "--seasons 1") == CommandResult { stdout: plan }
}
