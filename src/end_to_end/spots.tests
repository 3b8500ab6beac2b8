// Which plot and cage each sample gets.
import server/scenarios { CommandResult }
import /src/main { regrow }
import /src/test_bank { TestBank, TestSpecies, beds, onion, sample }

test "a sample waits if the only cage fits no plot" with scenarios {
  bank = TestBank { cages: ["Big,500"] }

  plan = """
    2 samples: 1 sown in time, 1 too late, 0 not due, 0 untested

    Season 1, from 2027-03-15
    Sample  Species  Plot  Cage  Germ.  Seeds  Plants  Flowers                   Due         Notes
    A       Onion    P1    -     85.2%    147     100  2027-06-17 to 2027-07-17  2027-04-11

    Season 2, from 2028-03-15
    Sample  Species  Plot  Cage  Germ.  Seeds  Plants  Flowers                   Due         Notes
    B       Onion    P1    -     83.4%    150     100  2028-06-17 to 2028-07-17  2027-09-09  late

    Reached too late
    Sample  Species  Germ.  Due         Limited by   Outcome
    B       Onion    86.3%  2027-09-09  germination  sown in season 2

    """
  expect regrow(bank, "--seasons 2") == CommandResult { stdout: plan }
}

test "a caged sample gets the smallest plot that holds its cage" with scenarios {
  bank = TestBank {
    plots: beds(2) + ["P3,12,0,8,5", "P4,22,0,6,5", "P5,30,0,29.99,1"],
    cages: ["C30,30"],
  }

  plan = """
    2 samples: 2 sown in time, 0 too late, 0 not due, 0 untested

    Season 1, from 2027-03-15
    Sample  Species  Plot  Cage  Germ.  Seeds  Plants  Flowers                   Due         Notes
    A       Onion    P1    -     85.2%    147     100  2027-06-17 to 2027-07-17  2027-04-11
    B       Onion    P4    C30   86.3%    145     100  2027-06-17 to 2027-07-17  2027-09-09

    Reached too late
    No samples

    """
  expect regrow(bank, "--seasons 1") == CommandResult { stdout: plan }
}

test "a less urgent sample doesn't get the only plot that holds a cage" with scenarios {
  large_bean = TestSpecies {
    name: "Bean",
    isolation_m: "0",
    sigma_years: 25.0,
    plants: 60,
    area_m2: 25.0,
  }

  bank = TestBank {
    species: [onion, large_bean],
    samples: [sample("A", 88), sample("B", 89), sample("C", 87, species: "Bean")],
    plots: beds(2) + ["P3,12,0,6,5"],
    cages: ["C30,30"],
  }

  plan = """
    3 samples: 3 sown in time, 0 too late, 0 not due, 0 untested

    Season 1, from 2027-03-15
    Sample  Species  Plot  Cage  Germ.  Seeds  Plants  Flowers                   Due         Notes
    A       Onion    P1    -     85.2%    147     100  2027-06-17 to 2027-07-17  2027-04-11
    B       Onion    P3    C30   86.3%    145     100  2027-06-17 to 2027-07-17  2027-09-09

    Season 2, from 2028-03-15
    Sample  Species  Plot  Cage  Germ.  Seeds  Plants  Flowers                   Due         Notes
    C       Bean     P3    -     85.1%     89      60  2028-06-17 to 2028-07-17  2028-06-02

    Reached too late
    No samples

    """
  expect regrow(bank, "--seasons 2") == CommandResult { stdout: plan }
}
