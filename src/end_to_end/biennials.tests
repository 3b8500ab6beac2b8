// Biennials that the plan sows, and those that growing.csv says are in the ground.
import server/scenarios { CommandResult }
import /src/main { regrow }
import /src/test_bank { TestBank, TestSpecies, bean, beds, biennial_onion, sample }

const squash = TestSpecies { name: "Squash", flowers: "90,120", plants: 25, life_cycle: "annual" }

// These two cross, and flower together for a few days.
const cabbage = TestSpecies {
  name: "Cabbage",
  crosses_with: "Broccoli",
  flowers: "60,90",
  plants: 80,
  life_cycle: "biennial",
}

const broccoli = TestSpecies {
  name: "Broccoli",
  flowers: "85,115",
  plants: 80,
  life_cycle: "annual",
}

test "a biennial keeps its plot until it has flowered" with scenarios {
  bank = TestBank {
    species: [biennial_onion, bean],
    samples: [sample("A", 88), sample("B", 89, species: "Bean")],
    plots: beds(1),
  }

  plan = """
    2 samples: 1 sown in time, 1 too late, 0 not due, 0 untested

    Season 1, from 2027-03-15
    Sample  Species  Plot  Cage  Germ.  Seeds  Plants  Flowers                   Due         Notes
    A       Onion    P1    -     85.2%    147     100  2028-06-17 to 2028-07-17  2027-04-11  biennial

    Season 2, from 2028-03-15
    No samples

    Second-year plants in season 2
    Sample  Species  Plot  Cage  Flowers
    A       Onion    P1    -     2028-06-17 to 2028-07-17

    Season 3, from 2029-03-15
    Sample  Species  Plot  Cage  Germ.  Seeds  Plants  Flowers                   Due         Notes
    B       Bean     P1    -     80.1%     94      60  2029-06-02 to 2029-07-02  2027-09-09  late

    Reached too late
    Sample  Species  Germ.  Due         Limited by   Outcome
    B       Bean     86.3%  2027-09-09  germination  sown in season 3

    """
  expect regrow(bank, "--seasons 3") == CommandResult { stdout: plan }
}

test "biennials that are sown in the last season are kept apart in the one after" with scenarios {
  bank = TestBank {
    species: [biennial_onion, squash],
    samples: [
      sample("B", 80, seeds: 600),
      sample("A", 88),
      sample("C", 89, species: "Squash"),
      sample("D", 90, species: "Squash"),
    ],
    plots: beds(4),
    cages: ["C1,16"],
  }

  plan = """
    4 samples: 3 sown in time, 1 too late, 0 not due, 0 untested

    Season 1, from 2027-03-15
    Sample  Species  Plot  Cage  Germ.  Seeds  Plants  Flowers                   Due         Notes
    B       Onion    P1    -     76.1%    100      60  2028-06-17 to 2028-07-17  already     late, short of 100 plants, biennial
    A       Onion    P2    C1    85.2%    147     100  2028-06-17 to 2028-07-17  2027-04-11  biennial
    C       Squash   P3    -     86.3%     37      25  2027-06-12 to 2027-07-12  2027-09-09
    D       Squash   P4    C1    87.5%     36      25  2027-06-12 to 2027-07-12  2028-02-16

    Second-year plants in season 2
    Sample  Species  Plot  Cage  Flowers
    A       Onion    P2    C1    2028-06-17 to 2028-07-17
    B       Onion    P1    -     2028-06-17 to 2028-07-17

    Reached too late
    Sample  Species  Germ.  Due      Limited by   Outcome
    B       Onion    76.1%  already  germination  sown in season 1

    """
  expect regrow(bank, "--seasons 1") == CommandResult { stdout: plan }
}

test "a biennial waits rather than take a more urgent sample's plot in the next season"
    with scenarios {
  wild_rye = TestSpecies {
    name: "Wild rye",
    pollinator: "wind",
    isolation_m: "300",
    flowers: "70,90",
    life_cycle: "annual",
  }

  // Only the rye fits on P1.
  rye = TestSpecies { ..wild_rye, name: "Rye", crosses_with: "Wild rye", area_m2: 10.0 }
  bank = TestBank {
    species: [rye, wild_rye, biennial_onion, bean],
    samples: [
      sample("A", 88),
      sample("B", 89, species: "Wild rye"),
      sample("C", 90, species: "Onion"),
      sample("D", 91, species: "Bean"),
    ],
    plots: ["P1,0,0,4,3", "P2,6,0,4,5"],
  }

  plan = """
    4 samples: 2 sown in time, 2 too late, 0 not due, 0 untested

    Season 1, from 2027-03-15
    Sample  Species  Plot  Cage  Germ.  Seeds  Plants  Flowers                   Due         Notes
    A       Rye      P1    -     85.2%    147     100  2027-05-23 to 2027-06-12  2027-04-11
    D       Bean     P2    -     88.7%     85      60  2027-06-02 to 2027-07-02  2028-08-07

    Season 2, from 2028-03-15
    Sample  Species   Plot  Cage  Germ.  Seeds  Plants  Flowers                   Due         Notes
    B       Wild rye  P2    -     83.4%    150     100  2028-05-23 to 2028-06-12  2027-09-09  late

    Season 3, from 2029-03-15
    Sample  Species  Plot  Cage  Germ.  Seeds  Plants  Flowers                   Due         Notes
    C       Onion    P2    -     81.6%    154     100  2030-06-17 to 2030-07-17  2028-02-16  late, biennial

    Second-year plants in season 4
    Sample  Species  Plot  Cage  Flowers
    C       Onion    P2    -     2030-06-17 to 2030-07-17

    Reached too late
    Sample  Species   Germ.  Due         Limited by   Outcome
    B       Wild rye  86.3%  2027-09-09  germination  sown in season 2
    C       Onion     87.5%  2028-02-16  germination  sown in season 3

    """
  expect regrow(bank, "--seasons 3") == CommandResult { stdout: plan }
}

test "an annual is kept apart from a biennial only in its second season" with scenarios {
  bank = TestBank {
    species: [cabbage, broccoli],
    samples: [
      sample("A", 88),
      sample("B", 89, species: "Broccoli"),
      sample("C", 90, species: "Broccoli"),
    ],
    plots: beds(3),
    growing: [],
  }

  plan = """
    3 samples: 2 sown in time, 1 too late, 0 not due, 0 untested

    Season 1, from 2027-03-15
    Sample  Species   Plot  Cage  Germ.  Seeds  Plants  Flowers                   Due         Notes
    A       Cabbage   P1    -     85.2%    118      80  2028-05-13 to 2028-06-12  2027-04-11  biennial
    B       Broccoli  P2    -     86.3%    116      80  2027-06-07 to 2027-07-07  2027-09-09

    Season 2, from 2028-03-15
    No samples

    Second-year plants in season 2
    Sample  Species  Plot  Cage  Flowers
    A       Cabbage  P1    -     2028-05-13 to 2028-06-12

    Season 3, from 2029-03-15
    Sample  Species   Plot  Cage  Germ.  Seeds  Plants  Flowers                   Due         Notes
    C       Broccoli  P1    -     81.6%    123      80  2029-06-07 to 2029-07-07  2028-02-16  late

    Reached too late
    Sample  Species   Germ.  Due         Limited by   Outcome
    C       Broccoli  87.5%  2028-02-16  germination  sown in season 3

    """
  expect regrow(bank, "--seasons 3") == CommandResult { stdout: plan }
}

test "samples that are growing keep their plots and cage, and aren't sown or listed"
    with scenarios {
  bank = TestBank {
    species: [biennial_onion, bean, squash],
    samples: [
      sample("G1", 70),
      sample("G2"),
      sample("A", 88),
      sample("B", 89, species: "Squash"),
      sample("C", 90, species: "Squash"),
    ],
    plots: beds(5),
    cages: ["C1,16"],
    growing: ["G2,P1,-", "G1,P2,C1"],
  }

  plan = """
    5 samples: 2 sown in time, 1 too late, 0 not due, 0 untested, 2 growing

    Season 1, from 2027-03-15
    Sample  Species  Plot  Cage  Germ.  Seeds  Plants  Flowers                   Due         Notes
    A       Onion    P3    -     85.2%    147     100  2028-06-17 to 2028-07-17  2027-04-11  biennial
    B       Squash   P4    -     86.3%     37      25  2027-06-12 to 2027-07-12  2027-09-09

    Second-year plants in season 1
    Sample  Species  Plot  Cage  Flowers
    G1      Onion    P2    C1    2027-06-17 to 2027-07-17
    G2      Onion    P1    -     2027-06-17 to 2027-07-17

    Season 2, from 2028-03-15
    Sample  Species  Plot  Cage  Germ.  Seeds  Plants  Flowers                   Due         Notes
    C       Squash   P1    -     84.7%     37      25  2028-06-12 to 2028-07-12  2028-02-16  late

    Second-year plants in season 2
    Sample  Species  Plot  Cage  Flowers
    A       Onion    P3    -     2028-06-17 to 2028-07-17

    Reached too late
    Sample  Species  Germ.  Due         Limited by   Outcome
    C       Squash   87.5%  2028-02-16  germination  sown in season 2

    """
  expect regrow(bank, "--seasons 2") == CommandResult { stdout: plan }
}

test "an urgent annual waits for a sound biennial that's already growing" with scenarios {
  bank = TestBank {
    species: [cabbage, broccoli],
    samples: [sample("G", 98), sample("B", 88, species: "Broccoli")],
    growing: ["G,P2,"],
  }

  plan = """
    2 samples: 0 sown in time, 1 too late, 0 not due, 0 untested, 1 growing

    Season 1, from 2027-03-15
    No samples

    Second-year plants in season 1
    Sample  Species  Plot  Cage  Flowers
    G       Cabbage  P2    -     2027-05-13 to 2027-06-12

    Reached too late
    Sample  Species   Germ.  Due         Limited by   Outcome
    B       Broccoli  85.2%  2027-04-11  germination  not sown: more urgent samples take the room

    """
  expect regrow(bank, "--seasons 1") == CommandResult { stdout: plan }
}

test "two growing samples that would cross are a mistake" with scenarios {
  bank = TestBank {
    species: [biennial_onion],
    samples: [sample("G1", 88), sample("G2", 89)],
    cages: ["C1,16"],
    growing: ["G1,P1,", "G2,P2,"],
  }

  expect regrow(bank, "--seasons 1") == CommandResult {
    exit_code: 1,
    stderr: "regrow: growing.csv, line 3: the sample \"G2\" isn't kept apart from \"G1\"\n",
  }
}
