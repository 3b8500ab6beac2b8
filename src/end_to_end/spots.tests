// Which plot and cage each sample gets.
import server/scenarios { CommandResult }
import /src/main { regrow }
import /src/test_bank { TestBank, TestSpecies, beds, onion, sample }

test "a sample waits if the only cage fits no plot" with scenarios {
  bank = TestBank { cages: ["Big,500"] }

  plan = """
    2 samples: 1 sown in time, 1 too late, 0 not due, 0 untested

    Season 1, from 2027-03-15
    Sample  Species  Plot  Cage  Germ.  Seeds  Plants  Flowers                   Due         Notes
    A       Onion    P1    -     85.2%    147     100  2027-06-17 to 2027-07-17  2027-04-11

    Season 2, from 2028-03-15
    Sample  Species  Plot  Cage  Germ.  Seeds  Plants  Flowers                   Due         Notes
    B       Onion    P1    -     83.4%    150     100  2028-06-17 to 2028-07-17  2027-09-09  late

    Reached too late
    Sample  Species  Germ.  Due         Limited by   Outcome
    B       Onion    86.3%  2027-09-09  germination  sown in season 2

    """
  expect regrow(bank, "--seasons 2") == CommandResult { stdout: plan }
}

test "a caged sample gets the smallest plot that holds its cage" with scenarios {
  bank = TestBank {
    plots: beds(2) + ["P3,12,0,8,5", "P4,22,0,6,5", "P5,30,0,29.99,1"],
    cages: ["C30,30"],
  }

  plan = """
    2 samples: 2 sown in time, 0 too late, 0 not due, 0 untested

    Season 1, from 2027-03-15
    Sample  Species  Plot  Cage  Germ.  Seeds  Plants  Flowers                   Due         Notes
    A       Onion    P1    -     85.2%    147     100  2027-06-17 to 2027-07-17  2027-04-11
    B       Onion    P4    C30   86.3%    145     100  2027-06-17 to 2027-07-17  2027-09-09

    Reached too late
    No samples

    """
  expect regrow(bank, "--seasons 1") == CommandResult { stdout: plan }
}

test "a less urgent sample doesn't get the only plot that holds a cage" with scenarios {
  large_bean = TestSpecies {
    name: "Bean",
    isolation_m: "0",
    sigma_years: 25.0,
    plants: 60,
    area_m2: 25.0,
  }

  bank = TestBank {
    species: [onion, large_bean],
    samples: [sample("A", 88), sample("B", 89), sample("C", 87, species: "Bean")],
    plots: beds(2) + ["P3,12,0,6,5"],
    cages: ["C30,30"],
  }

  plan = """
    3 samples: 3 sown in time, 0 too late, 0 not due, 0 untested

    Season 1, from 2027-03-15
    Sample  Species  Plot  Cage  Germ.  Seeds  Plants  Flowers                   Due         Notes
    A       Onion    P1    -     85.2%    147     100  2027-06-17 to 2027-07-17  2027-04-11
    B       Onion    P3    C30   86.3%    145     100  2027-06-17 to 2027-07-17  2027-09-09

    Season 2, from 2028-03-15
    Sample  Species  Plot  Cage  Germ.  Seeds  Plants  Flowers                   Due         Notes
    C       Bean     P3    -     85.1%     89      60  2028-06-17 to 2028-07-17  2028-06-02

    Reached too late
    No samples

    """
  expect regrow(bank, "--seasons 2") == CommandResult { stdout: plan }
}

// A squash in the middle is too close to either end, but the ends are far enough apart.
const squash = TestSpecies { name: "Squash", isolation_m: "100" }
const three_in_a_row: List<Text> = ["Middle,60,0,4,5", "West,0,0,4,5", "East,120,0,4,5"]

test "a sample is moved over to make room for its rival" with scenarios {
  bank = TestBank { species: [squash], plots: three_in_a_row }

  plan = """
    2 samples: 2 sown in time, 0 too late, 0 not due, 0 untested

    Season 1, from 2027-03-15
    Sample  Species  Plot  Cage  Germ.  Seeds  Plants  Flowers                   Due         Notes
    A       Squash   East  -     85.2%    147     100  2027-06-17 to 2027-07-17  2027-04-11
    B       Squash   West  -     86.3%    145     100  2027-06-17 to 2027-07-17  2027-09-09

    Reached too late
    No samples

    """
  expect regrow(bank, "--seasons 1") == CommandResult { stdout: plan }
}

test "a sample isn't moved over once the season has turned another away" with scenarios {
  bank = TestBank {
    species: [squash, TestSpecies { name: "Gourd", crosses_with: "Squash", isolation_m: "500" }],
    samples: [sample("A", 87), sample("B", 88, species: "Gourd"), sample("C", 89)],
    plots: three_in_a_row,
  }

  plan = """
    3 samples: 0 sown in time, 3 too late, 0 not due, 0 untested

    Season 1, from 2027-03-15
    Sample  Species  Plot    Cage  Germ.  Seeds  Plants  Flowers                   Due      Notes
    A       Squash   Middle  -     84.0%    149     100  2027-06-17 to 2027-07-17  already  late

    Reached too late
    Sample  Species  Germ.  Due         Limited by   Outcome
    A       Squash   84.0%  already     germination  sown in season 1
    B       Gourd    85.2%  2027-04-11  germination  not sown: more urgent samples take the room
    C       Squash   86.3%  2027-09-09  germination  not sown: more urgent samples take the room

    """
  expect regrow(bank, "--seasons 1") == CommandResult { stdout: plan }
}

test "crossing isn't passed along, and a cage doesn't stop the wind" with scenarios {
  weedy = TestSpecies { name: "Weedy rye", pollinator: "wind", isolation_m: "300" }
  bank = TestBank {
    species: [
      TestSpecies { ..weedy, name: "Rye", crosses_with: "Wild rye" },
      TestSpecies { ..weedy, name: "Wild rye", crosses_with: "Weedy rye" },
      weedy,
    ],
    samples: [
      sample("A", 85),
      sample("B", 86, species: "Wild rye"),
      sample("C", 87, species: "Weedy rye"),
      sample("D", 88, flowers: "125,150"),
      sample("E", 89, flowers: "126,150"),
    ],
    plots: beds(5),
    cages: ["C1,16"],
  }

  plan = """
    5 samples: 1 sown in time, 4 too late, 0 not due, 0 untested

    Season 1, from 2027-03-15
    Sample  Species    Plot  Cage  Germ.  Seeds  Plants  Flowers                   Due         Notes
    A       Rye        P1    -     81.7%    153     100  2027-06-17 to 2027-07-17  already     late
    C       Weedy rye  P2    -     84.0%    149     100  2027-06-17 to 2027-07-17  already     late
    E       Rye        P3    -     86.3%    145     100  2027-07-18 to 2027-08-11  2027-09-09

    Reached too late
    Sample  Species    Germ.  Due         Limited by   Outcome
    A       Rye        81.7%  already     germination  sown in season 1
    B       Wild rye   82.9%  already     germination  not sown: more urgent samples take the room
    C       Weedy rye  84.0%  already     germination  sown in season 1
    D       Rye        85.2%  2027-04-11  germination  not sown: more urgent samples take the room

    """
  expect regrow(bank, "--seasons 1") == CommandResult { stdout: plan }
}
