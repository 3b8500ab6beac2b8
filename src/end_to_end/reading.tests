// How the cells and headings of the tables are read.
import server/scenarios { CommandResult }
import /src/main { regrow }
import /src/test_bank {
  File, TestBank, TestSample, TestSpecies, bean, beds, biennial_onion, onion, sample,
}

test "an isolation of 1.500 is a mistake, and isn't read as 1.5 m" with scenarios {
  bank = TestBank { species: [TestSpecies { ..onion, isolation_m: "1.500" }] }
  expect regrow(bank, "--seasons 1") == CommandResult {
    exit_code: 1,
    stderr: "regrow: species.csv, line 2: isolation_m: must be a number with at most 2 decimal places\n",
  }
}

test "an isolation of 1.50 is 1.5 m, and other columns may still have more zeros" with scenarios {
  bank = TestBank {
    species: [TestSpecies { ..onion, isolation_m: "1.50" }],
    plots: ["P1,0,0,4,5", "P2,5.500,0,4,5"],
  }

  plan = """
    2 samples: 2 sown in time, 0 too late, 0 not due, 0 untested

    Season 1, from 2027-03-15
    Sample  Species  Plot  Cage  Germ.  Seeds  Plants  Flowers                   Due         Notes
    A       Onion    P1    -     85.2%    147     100  2027-06-17 to 2027-07-17  2027-04-11
    B       Onion    P2    -     86.3%    145     100  2027-06-17 to 2027-07-17  2027-09-09

    Reached too late
    No samples

    """
  expect regrow(bank, "--seasons 1") == CommandResult { stdout: plan }
}

test "a life cycle that isn't known is a mistake" with scenarios {
  bank = TestBank {
    species: [TestSpecies { ..onion, life_cycle: "perennial" }],
    samples: [sample("A", 88)],
    plots: beds(1),
  }

  expect regrow(bank, "--seasons 1") == CommandResult {
    exit_code: 1,
    stderr: "regrow: species.csv, line 2: life_cycle: must be one of the allowed values (annual, biennial)\n",
  }
}

test "a sample with half a flowering time is a mistake" with scenarios {
  maize = TestSpecies {
    name: "Maize",
    pollinator: "wind",
    isolation_m: "300",
    flowers: "110,130",
    sigma_years: 45.0,
    area_m2: 12.0,
  }

  for (a, b, line) in [("128,", "131,151", 2), ("128,148", ",130", 3)] {
    samples: List<TestSample> = [
      sample("A", 70, "2026-06-01", flowers: a),
      sample("B", 80, "2026-06-01", flowers: b),
    ]
    expect regrow(TestBank { species: [maize], samples, seeds: 3000 }, "--seasons 1")
      == CommandResult {
        exit_code: 1,
        stderr: "regrow: samples.csv, line {line}: give both flowers_from and flowers_to, or neither\n",
      }
  }
}

// An overdue biennial and a bean want the one plot. The last column of tests.csv is to be ignored.
const onion_and_bean = TestBank {
  species: [
    TestSpecies { ..bean, sigma_years: 25.0, survival: 90 },
    TestSpecies { ..biennial_onion, isolation_m: "100", sigma_years: 15.0, area_m2: 12.0 },
  ],
  samples: [sample("A", species: "Onion"), sample("B")],
  seeds: 3000,
  plots: beds(1),
}.with_text(:tests, """
  sample,date,tested,germinated,Germinated %
  A,2026-06-01,100,70,70%
  B,2026-06-01,100,80,80%
  """)

test "a biennial stays one, however its heading was typed or pasted" with scenarios {
  plan = """
    2 samples: 0 sown in time, 2 too late, 0 not due, 0 untested

    Season 1, from 2027-03-15
    Sample  Species  Plot  Cage  Germ.  Seeds  Plants  Flowers                   Due      Notes
    A       Onion    P1    -     68.1%    184     100  2028-06-17 to 2028-07-17  already  late, biennial

    Season 2, from 2028-03-15
    No samples

    Second-year plants in season 2
    Sample  Species  Plot  Cage  Flowers
    A       Onion    P1    -     2028-06-17 to 2028-07-17

    Reached too late
    Sample  Species  Germ.  Due      Limited by   Outcome
    A       Onion    68.1%  already  germination  sown in season 1
    B       Bean     79.1%  already  germination  not sown: more urgent samples take the room

    """
  species = onion_and_bean.text(:species)
  for headings in [
    "sigma_years,plants,survival,area_m2,life_cycle\u{a0}",
    "sigma_years,plants,survival,area_m2,life_cycle\u{200e}",
    "sigma_years,plants,survival,area_m2,lifecycle",
    "sigma-years,plants,survival,area_m2\u{200e},Life cycle",
  ] {
    retyped = species.replace("sigma_years,plants,survival,area_m2,life_cycle", headings)
    expect retyped != species
    expect regrow(onion_and_bean.with_text(:species, retyped), "--seasons 2")
      == CommandResult { stdout: plan }
  }
}

test "two headings that match one column are a mistake" with scenarios {
  [headings, first, second] = onion_and_bean.text(:species).lines() else panic("it has two species")
  species = "{headings},lifecycle\n{first},annual\n{second},annual"
  expect regrow(onion_and_bean.with_text(:species, species), "--seasons 2") == CommandResult {
    exit_code: 1,
    stderr: "regrow: species.csv, line 1: two columns have the same name\n",
  }
}

const wild_rye = TestBank {
  species: [
    TestSpecies { name: "Wild rye", pollinator: "wind", isolation_m: "100", sigma_years: 20.0 },
  ],
  samples: [sample("WR-1", 90)],
  plots: beds(1),
}

test "a spreadsheet's untidy export is planned, with each name as it was first listed"
    with scenarios {
  samples = "\u{feff}sample,notes,species,seeds,reserve,threshold,flowers_from,flowers_to,notes\r\n"
    + ",,,,,,,,\r\n"
    + "WR-1,\"cold room, shelf 2\",WILD\u{a0} RYE\u{200e},2000,500,,,,gift\r\n"
  bank = wild_rye
    .with_text(:samples, samples)
    .with_text(:tests, "{File.tests.headings}\nwr-1,2026-03-01,100,90\n")

  plan = """
    1 sample: 1 sown in time, 0 too late, 0 not due, 0 untested

    Season 1, from 2027-03-15
    Sample  Species   Plot  Cage  Germ.  Seeds  Plants  Flowers                   Due         Notes
    WR-1    Wild rye  P1    -     89.0%    141     100  2027-06-17 to 2027-07-17  2031-01-27

    Season 2, from 2028-03-15
    No samples

    Season 3, from 2029-03-15
    No samples

    Season 4, from 2030-03-15
    No samples

    Season 5, from 2031-03-15
    No samples

    Reached too late
    No samples

    """
  expect regrow(bank, "") == CommandResult { stdout: plan }
}

test "plots may touch but not overlap, and a heading's line break counts as a line" with scenarios {
  plots = """
    plot,"Soil
    type",x_m,y_m,width_m,length_m
    P1,clay,0,0,4,5
    P2,loam,4,0,4,5
    P3,sand,7.99,4.99,4,5

    """
  expect regrow(wild_rye.with_text(:plots, plots), "--seasons 1") == CommandResult {
    exit_code: 1,
    stderr: "regrow: plots.csv, line 5: the plot \"P3\" overlaps \"P2\"\n",
  }
}
