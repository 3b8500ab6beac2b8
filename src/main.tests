// These tests run the real main on a simulated machine.
import server/scenarios { CommandResult, read_file, run_command, write_file }
import ./test_bank { File, TestBank }

const example = embed "../example/"
const example_plan: Str = embed "../test/example.txt"

const two_seasons = "bank --start 2027-03-15 --seasons 2"

// Plans a bank with these options, on a machine of its own.
pub fn regrow(bank: TestBank, options: Str, start: Str = "2027-03-15") -> CommandResult {
  var result = CommandResult {}
  with_bank(bank, () => { result = run_command("bank --start {start} {options}") })
  result
}

// Runs a test's commands with the bank's tables in the folder "bank".
fn with_bank(bank: TestBank, scene: fn()) {
  scenarios.run(main, autostart: false, files: [("bank/notes.txt", "")], () => {
    for file in File.all {
      if bank.has(file) { write_file("bank/{file.name}.csv", bank.text(file)) }
    }

    scene()
  })
}

// Runs a test's commands with a copy of the example in the folder "bank".
fn with_example(scene: fn()) {
  scenarios.run(main, autostart: false, files: [("bank/notes.txt", "")], () => {
    for (name, contents) in example { write_file("bank/{name}", contents) }
    scene()
  })
}

test "the example's plan" with scenarios {
  with_example(() => {
    expect run_command(two_seasons) == CommandResult { stdout: example_plan }
  })
}

test "the order of the rows doesn't change the plan" with scenarios {
  with_example(() => {
    for (name, contents) in example {
      lines = contents.utf8_lossy().lines().map(line => "{line}\n")

      // Of two plots that are the same size, the first listed is preferred.
      if name != "plots.csv" {
        write_file("bank/{name}", lines[0] + lines[1..].reversed().join(""))
      }
    }

    expect run_command(two_seasons) == CommandResult { stdout: example_plan }
  })
}

test "a bank with no samples has an empty plan" with scenarios {
  with_example(() => {
    write_file("bank/samples.csv", "sample,species,seeds,reserve,threshold,flowers_from,flowers_to")
    write_file("bank/tests.csv", "sample,date,tested,germinated")
    expect run_command("bank --start 2027-03-15 --seasons 1").stdout == """
      0 samples: 0 sown in time, 0 too late, 0 not due, 0 untested

      Season 1, from 2027-03-15
      No samples

      Reached too late
      No samples

      """
  })
}

test "a due date beyond the calendar is still listed" with scenarios {
  with_example(() => {
    write_file("bank/tests.csv", "sample,date,tested,germinated\nBN-1,9990-01-01,100,99")
    expect run_command("bank --start 9990-01-01").stdout
      .contains("BN-1    Bean     99.0%  after 9999")
  })
}

test "each kind of mistake has its exit code, and prints no plan" with scenarios {
  with_example(() => {
    expect run_command("bank --start 2026-06-29") == CommandResult {
      exit_code: 1,
      stderr: "regrow: tests.csv, line 9: the test is dated after the plan's start, 2026-06-29\n",
    }

    expect run_command("nowhere --start 2027-03-15") == CommandResult {
      exit_code: 2,
      stderr: "regrow: \"nowhere/species.csv\": no such file or folder\n",
    }

    for arguments in ["bank", "bank --start 2027-03-15 --seasons 0", "bank --start 9998-01-01"] {
      refused = run_command(arguments)
      expect refused.exit_code == 2 and refused.stdout.is_empty()
    }
  })
}

// Replaces the rows of one of the example's tables, and keeps its headings.
fn write_rows(name: Str, rows: [Str]) {
  text = read_file("bank/{name}") else panic("the example has that table")
  write_file("bank/{name}", "{text.lines()[0]}\n{rows.join("\n")}")
}

test "an isolation of 1.500 is a mistake, and isn't read as 1.5 m" with scenarios {
  with_example(() => {
    write_rows("species.csv", ["Onion,,insects,1.500,95,125,85,8,100,80,15"])
    write_rows("samples.csv", ["A,Onion,2000,500,,,", "B,Onion,2000,500,,,"])
    write_rows("tests.csv", ["A,2026-03-01,100,88", "B,2026-03-01,100,89"])
    write_rows("plots.csv", ["P1,0,0,4,5", "P2,6,0,4,5"])
    write_rows("cages.csv", [])
    expect run_command("bank --start 2027-03-15 --seasons 1") == CommandResult {
      exit_code: 1,
      stderr: "regrow: species.csv, line 2: isolation_m: must be a number with at most 2 decimal places\n",
    }
  })
}

test "an isolation of 1.50 is 1.5 m, and other columns may still have more zeros" with scenarios {
  with_example(() => {
    write_rows("species.csv", ["Onion,,insects,1.50,95,125,85,8,100,80,15"])
    write_rows("samples.csv", ["A,Onion,2000,500,,,", "B,Onion,2000,500,,,"])
    write_rows("tests.csv", ["A,2026-03-01,100,88", "B,2026-03-01,100,89"])
    write_rows("plots.csv", ["P1,0,0,4,5", "P2,5.500,0,4,5"])
    write_rows("cages.csv", [])
    plan = """
      2 samples: 2 sown in time, 0 too late, 0 not due, 0 untested

      Season 1, from 2027-03-15
      Sample  Species  Plot  Cage  Germ.  Seeds  Plants  Flowers                   Due         Notes
      A       Onion    P1    -     85.2%    147     100  2027-06-17 to 2027-07-17  2027-04-11
      B       Onion    P2    -     86.3%    145     100  2027-06-17 to 2027-07-17  2027-09-09

      Reached too late
      No samples

      """
    expect run_command("bank --start 2027-03-15 --seasons 1") == CommandResult { stdout: plan }
  })
}

// Replaces the example's species with rows that end in a life cycle.
fn write_species(rows: [Str]) {
  headings = "species,crosses_with,pollinator,isolation_m,flowers_from,flowers_to,threshold,"
    + "sigma_years,plants,survival,area_m2,life_cycle"
  write_file("bank/species.csv", "{headings}\n{rows.join("\n")}")
}

test "a life cycle that isn't known is a mistake" with scenarios {
  with_example(() => {
    write_species(["Onion,,insects,500,95,125,85,8,100,80,15,perennial"])
    write_rows("samples.csv", ["A,Onion,2000,500,,,"])
    write_rows("tests.csv", ["A,2026-03-01,100,88"])
    write_rows("plots.csv", ["P1,0,0,4,5"])
    write_rows("cages.csv", [])
    expect run_command("bank --start 2027-03-15 --seasons 1") == CommandResult {
      exit_code: 1,
      stderr: "regrow: species.csv, line 2: life_cycle: must be one of the allowed values (annual, biennial)\n",
    }
  })
}

test "with a biennial species, the season after the plan has to end by 9999 too" with scenarios {
  with_example(() => {
    write_species(["Onion,,insects,500,1,365,85,8,100,80,15,biennial"])
    write_rows("samples.csv", ["A,Onion,2000,500,,,"])
    write_rows("tests.csv", ["A,9997-12-31,100,80"])
    expect run_command("bank --start 9997-12-31 --seasons 1").stdout
      .contains("9998-12-31 to 9999-12-30")

    too_long = run_command("bank --start 9997-12-31 --seasons 3")
    expect too_long.exit_code == 2 and too_long.stderr.contains("past the year 9999")
    expect run_command("bank --start 9997-12-31 --seasons 2") == too_long

    annual = "Onion,,insects,500,1,365,85,8,100,80,15,annual"
    write_species([annual])
    expect run_command("bank --start 9997-12-31 --seasons 2").exit_code == 0

    write_species([annual, "Unused,,insects,500,1,365,85,8,100,80,15,biennial"])
    expect run_command("bank --start 9997-12-31 --seasons 2") == too_long
  })
}

fn write_growing(rows: [Str]) {
  write_file("bank/growing.csv", "sample,plot,cage\n{rows.join("\n")}")
}

test "a growing.csv that can't be read isn't taken to be absent" with scenarios {
  with_example(() => {
    write_file("bank/growing.csv", [0xff, 0xfe])
    refused = run_command(two_seasons)
    expect refused.exit_code == 2 and refused.stdout.is_empty()
    expect refused.stderr.contains("growing.csv")
  })
}

test "--retest-after adds a table to the end of the same plan" with scenarios {
  with_example(() => {
    write_rows("species.csv", ["Bean,,insects,0,80,110,85,40,60,80,15"])
    write_rows("samples.csv", ["A,Bean,3000,500,,,", "B,Bean,3000,500,,,"])
    write_rows("tests.csv", ["A,2019-05-10,100,88", "B,2026-11-02,100,86"])
    write_rows("plots.csv", ["P1,0,0,4,5", "P2,10,0,4,5"])
    write_rows("cages.csv", [])
    plan = """
      2 samples: 0 sown in time, 1 too late, 1 not due, 0 untested

      Season 1, from 2027-03-15
      Sample  Species  Plot  Cage  Germ.  Seeds  Plants  Flowers                   Due      Notes
      A       Bean     P1    -     83.6%     90      60  2027-06-02 to 2027-07-02  already  late

      Reached too late
      Sample  Species  Germ.  Due      Limited by   Outcome
      A       Bean     83.6%  already  germination  sown in season 1

      Not due in these seasons
      Sample  Species  Germ.  Due         Limited by
      B       Bean     85.8%  2028-08-08  germination

      """
    retests = """
      Retest before season 1
      Sample  Species  Last test   Seeds
      A       Bean     2019-05-10    100

      """
    command = "bank --start 2027-03-15 --seasons 1"
    expect run_command(command) == CommandResult { stdout: plan }
    expect run_command("{command} --retest-after 5")
      == CommandResult { stdout: "{plan}\n{retests}" }
    expect run_command("{command} --retest-after 100")
      == CommandResult { stdout: "{plan}\nRetest before season 1\nNo samples\n" }
  })
}

test "a latest test from exactly that many years ago is recent enough" with scenarios {
  with_example(() => {
    write_rows("species.csv", ["Bean,,insects,0,80,110,85,40,60,80,15"])
    write_rows("samples.csv", [
      "A,Bean,3000,500,,,", "B,Bean,3000,500,,,", "C,Bean,3000,500,,,", "D,Bean,3000,500,,,",
    ])
    write_rows("tests.csv", [
      "A,2022-03-15,100,97", "B,2022-03-14,100,97", "C,2024-06-01,100,96", "C,2004-06-01,100,98",
      "D,2015-02-01,100,97", "D,2015-01-05,100,98", "D,2001-07-01,100,99",
    ])
    write_rows("plots.csv", ["P1,0,0,4,5"])
    write_rows("cages.csv", [])
    plan = """
      4 samples: 0 sown in time, 0 too late, 4 not due, 0 untested

      Season 1, from 2027-03-15
      No samples

      Reached too late
      No samples

      Not due in these seasons
      Sample  Species  Germ.  Due         Limited by
      D       Bean     94.8%  2049-06-17  germination
      C       Bean     95.3%  2052-12-30  germination
      B       Bean     96.0%  2055-12-26  germination
      A       Bean     96.0%  2055-12-27  germination

      Retest before season 1
      Sample  Species  Last test   Seeds
      D       Bean     2015-02-01    100
      B       Bean     2022-03-14    100

      """
    expect run_command("bank --start 2027-03-15 --seasons 1 --retest-after 5")
      == CommandResult { stdout: plan }
  })
}

test "retests are most urgent first, whether they're sown, unsown or not due" with scenarios {
  with_example(() => {
    write_rows("species.csv", ["Bean,,insects,0,80,110,85,40,60,80,15"])
    write_rows("samples.csv", [
      "A,Bean,3000,500,,,", "B,Bean,3000,500,,,", "C,Bean,3000,500,,,", "D,Bean,3000,500,,,",
      "E,Bean,3000,500,,,",
    ])
    write_rows("tests.csv", [
      "A,2015-04-01,100,99", "B,2016-04-01,100,89", "C,2012-04-01,100,85", "D,2016-04-01,100,91",
      "E,2020-04-01,100,80",
    ])
    write_rows("plots.csv", ["P1,0,0,4,5"])
    write_rows("cages.csv", [])
    plan = """
      5 samples: 0 sown in time, 4 too late, 1 not due, 0 untested

      Season 1, from 2027-03-15
      Sample  Species  Plot  Cage  Germ.  Seeds  Plants  Flowers                   Due      Notes
      C       Bean     P1    -     74.6%    101      60  2027-06-02 to 2027-07-02  already  late

      Season 2, from 2028-03-15
      Sample  Species  Plot  Cage  Germ.  Seeds  Plants  Flowers                   Due      Notes
      E       Bean     P1    -     73.9%    102      60  2028-06-02 to 2028-07-02  already  late

      Reached too late
      Sample  Species  Germ.  Due         Limited by   Outcome
      C       Bean     74.6%  already     germination  sown in season 1
      E       Bean     74.7%  already     germination  sown in season 2
      B       Bean     82.9%  already     germination  not sown: more urgent samples take the room
      D       Bean     85.7%  2028-06-07  germination  not sown: more urgent samples take the room

      Not due in these seasons
      Sample  Species  Germ.  Due         Limited by
      A       Bean     97.8%  2066-11-08  germination

      Retest before season 1
      Sample  Species  Last test   Seeds
      C       Bean     2012-04-01    100
      B       Bean     2016-04-01    100
      D       Bean     2016-04-01    100
      A       Bean     2015-04-01    100

      """
    expect run_command("bank --start 2027-03-15 --seasons 2 --retest-after 10")
      == CommandResult { stdout: plan }
  })
}

test "samples that are growing or untested aren't listed for a retest" with scenarios {
  with_example(() => {
    write_species([
      "Onion,,insects,500,95,125,85,20,100,80,15,biennial",
      "Bean,,insects,0,80,110,85,40,60,80,15,",
    ])
    write_rows("samples.csv", ["G,Onion,3000,500,,,", "N,Onion,3000,500,,,", "U,Bean,3000,500,,,"])
    write_rows("tests.csv", ["G,2018-01-20,100,90", "N,2019-01-20,100,92"])
    write_rows("plots.csv", ["P1,0,0,4,5", "P2,10,0,4,5"])
    write_rows("cages.csv", [])
    write_growing(["G,P1,"])
    plan = """
      3 samples: 0 sown in time, 1 too late, 0 not due, 1 untested, 1 growing

      Season 1, from 2027-03-15
      Sample  Species  Plot  Cage  Germ.  Seeds  Plants  Flowers                   Due      Notes
      N       Onion    P2    -     84.0%    149     100  2028-06-17 to 2028-07-17  already  late, biennial

      Second-year plants in season 1
      Sample  Species  Plot  Cage  Flowers
      G       Onion    P1    -     2027-06-17 to 2027-07-17

      Season 2, from 2028-03-15
      No samples

      Second-year plants in season 2
      Sample  Species  Plot  Cage  Flowers
      N       Onion    P2    -     2028-06-17 to 2028-07-17

      Reached too late
      Sample  Species  Germ.  Due      Limited by   Outcome
      N       Onion    84.0%  already  germination  sown in season 1

      Untested, and so not planned
      Sample  Species
      U       Bean

      Retest before season 1
      Sample  Species  Last test   Seeds
      N       Onion    2019-01-20    100

      """
    expect run_command("bank --start 2027-03-15 --seasons 2 --retest-after 5")
      == CommandResult { stdout: plan }
  })
}

test "a year before 29 February is the 28th" with scenarios {
  with_example(() => {
    write_rows("species.csv", ["Bean,,insects,0,80,110,85,40,60,80,15"])
    write_rows("samples.csv", ["A,Bean,3000,500,,,", "B,Bean,3000,500,,,"])
    write_rows("tests.csv", ["A,2027-02-28,100,95", "B,2027-02-27,100,95"])
    write_rows("plots.csv", ["P1,0,0,4,5"])
    write_rows("cages.csv", [])
    plan = """
      2 samples: 0 sown in time, 0 too late, 2 not due, 0 untested

      Season 1, from 2028-02-29
      No samples

      Reached too late
      No samples

      Not due in these seasons
      Sample  Species  Germ.  Due         Limited by
      B       Bean     94.7%  2051-07-04  germination
      A       Bean     94.7%  2051-07-05  germination

      Retest before season 1
      Sample  Species  Last test   Seeds
      B       Bean     2027-02-27    100

      """
    expect run_command("bank --start 2028-02-29 --seasons 1 --retest-after 1")
      == CommandResult { stdout: plan }
  })
}

test "a retest and the plan's sowing together leave the reserve alone" with scenarios {
  with_example(() => {
    write_rows("species.csv", ["Bean,,insects,0,80,110,85,40,60,80,15"])
    write_rows("samples.csv", ["A,Bean,650,500,,,", "B,Bean,560,500,,,", "C,Bean,590,500,,,"])
    write_rows("tests.csv", ["A,2019-05-10,100,88", "B,2019-05-10,100,88", "C,2019-05-10,100,99"])
    write_rows("plots.csv", ["P1,0,0,4,5", "P2,10,0,4,5"])
    write_rows("cages.csv", [])
    printed = run_command("bank --start 2027-03-15 --seasons 1 --retest-after 5").stdout
    expect printed.contains("A       Bean     P1    -     83.6%     90")
    expect printed.contains("B       Bean     P2    -     83.6%     60")
    retests = """
      Retest before season 1
      Sample  Species  Last test   Seeds
      A       Bean     2019-05-10     60
      B       Bean     2019-05-10      0
      C       Bean     2019-05-10      0

      """
    expect printed.ends_with(retests)
  })
}

test "--retest-after only takes a whole number from 1 to 100" with scenarios {
  with_example(() => {
    for years in ["0", "101", "-1", "2.5", "5y", "five", "99999999999999999999", ""] {
      refused = run_command("bank --start 2027-03-15 --seasons 1 --retest-after {years}")
      expect refused.exit_code == 2 and refused.stdout.is_empty()
      expect refused.stderr.contains("retest-after")
    }
  })
}

test "a retest leaves a full sowing of a sample that isn't due" with scenarios {
  with_example(() => {
    write_rows("species.csv", ["Bean,,insects,0,80,110,85,25,60,90,15"])
    write_rows("samples.csv", [
      "A,Bean,600,500,,,", "B,Bean,650,500,,,", "C,Bean,678,500,,,", "D,Bean,679,500,,,",
      "E,Bean,700,500,50,,",
    ])
    write_rows("tests.csv", [
      "A,2020-06-01,100,98", "B,2020-06-01,100,98", "C,2020-06-01,100,98", "D,2020-06-01,100,98",
      "E,2020-06-01,100,98",
    ])
    write_rows("plots.csv", ["P1,0,0,4,5"])
    write_rows("cages.csv", [])
    plan = """
      5 samples: 0 sown in time, 0 too late, 5 not due, 0 untested

      Season 1, from 2027-03-15
      No samples

      Reached too late
      No samples

      Not due in these seasons
      Sample  Species  Germ.  Due         Limited by
      A       Bean     96.2%  2045-11-09  germination
      B       Bean     96.2%  2045-11-09  germination
      C       Bean     96.2%  2045-11-09  germination
      D       Bean     96.2%  2045-11-09  germination
      E       Bean     96.2%  2071-10-07  germination

      Retest before season 1
      Sample  Species  Last test   Seeds
      A       Bean     2020-06-01      0
      B       Bean     2020-06-01     71
      C       Bean     2020-06-01     99
      D       Bean     2020-06-01    100
      E       Bean     2020-06-01     66

      """
    expect run_command("bank --start 2027-03-15 --seasons 1 --retest-after 5")
      == CommandResult { stdout: plan }
  })
}

test "a retest leaves a sowing of a sample that waits, but not of a dead one" with scenarios {
  with_example(() => {
    write_rows("species.csv", ["Bean,,insects,0,80,110,85,25,60,90,15"])
    write_rows("samples.csv", ["A,Bean,3000,500,,,", "B,Bean,680,500,,,", "C,Bean,600,500,,,"])
    write_rows("tests.csv", ["A,2020-06-01,100,70", "B,2020-06-01,100,80", "C,2020-06-01,100,0"])
    write_rows("plots.csv", ["P1,0,0,4,5"])
    write_rows("cages.csv", [])
    plan = """
      3 samples: 0 sown in time, 3 too late, 0 not due, 0 untested

      Season 1, from 2027-03-15
      Sample  Species  Plot  Cage  Germ.  Seeds  Plants  Flowers                   Due      Notes
      A       Bean     P1    -     59.9%    112      60  2027-06-02 to 2027-07-02  already  late

      Reached too late
      Sample  Species  Germ.  Due      Limited by   Outcome
      C       Bean      0.0%  already  germination  not sown: the spare seed wouldn't give one plant
      A       Bean     59.9%  already  germination  sown in season 1
      B       Bean     71.5%  already  germination  not sown: more urgent samples take the room

      Retest before season 1
      Sample  Species  Last test   Seeds
      C       Bean     2020-06-01    100
      A       Bean     2020-06-01    100
      B       Bean     2020-06-01     85

      """
    expect run_command("bank --start 2027-03-15 --seasons 1 --retest-after 5")
      == CommandResult { stdout: plan }
  })
}

test "a retest that would get fewer than 50 seeds gets none, and is still listed" with scenarios {
  with_example(() => {
    write_rows("species.csv", ["Bean,,insects,0,80,110,85,25,60,90,15"])
    write_rows("samples.csv", ["A,Bean,581,500,,,", "B,Bean,629,500,,,", "C,Bean,630,500,,,"])
    write_rows("tests.csv", ["A,2020-06-01,100,90", "B,2020-06-01,100,90", "C,2020-06-01,100,90"])
    write_rows("plots.csv", ["P1,0,0,4,5", "P2,6,0,4,5", "P3,12,0,4,5"])
    write_rows("cages.csv", [])
    plan = """
      3 samples: 0 sown in time, 3 too late, 0 not due, 0 untested

      Season 1, from 2027-03-15
      Sample  Species  Plot  Cage  Germ.  Seeds  Plants  Flowers                   Due      Notes
      A       Bean     P1    -     84.3%     80      60  2027-06-02 to 2027-07-02  already  late
      B       Bean     P2    -     84.3%     80      60  2027-06-02 to 2027-07-02  already  late
      C       Bean     P3    -     84.3%     80      60  2027-06-02 to 2027-07-02  already  late

      Reached too late
      Sample  Species  Germ.  Due      Limited by   Outcome
      A       Bean     84.3%  already  germination  sown in season 1
      B       Bean     84.3%  already  germination  sown in season 1
      C       Bean     84.3%  already  germination  sown in season 1

      Retest before season 1
      Sample  Species  Last test   Seeds
      A       Bean     2020-06-01      0
      B       Bean     2020-06-01      0
      C       Bean     2020-06-01     50

      """
    expect run_command("bank --start 2027-03-15 --seasons 1 --retest-after 5")
      == CommandResult { stdout: plan }
  })
}

test "a sample with half a flowering time is a mistake" with scenarios {
  with_example(() => {
    write_rows("species.csv", ["Maize,,wind,300,110,130,85,45,100,80,12"])
    write_rows("tests.csv", ["A,2026-06-01,100,70", "B,2026-06-01,100,80"])
    write_rows("plots.csv", ["P1,0,0,4,5", "P2,6,0,4,5"])
    write_rows("cages.csv", [])
    for (a, b, line) in [("128,", "131,151", 2), ("128,148", ",130", 3)] {
      write_rows("samples.csv", ["A,Maize,3000,500,,{a}", "B,Maize,3000,500,,{b}"])
      expect run_command("bank --start 2027-03-15 --seasons 1") == CommandResult {
        exit_code: 1,
        stderr: "regrow: samples.csv, line {line}: give both flowers_from and flowers_to, or neither\n",
      }
    }
  })
}

// Writes a bank whose overdue onion is a biennial, under these last headings of species.csv.
fn write_onion_and_bean(headings: Str, bean: Str, onion: Str) {
  write_file(
    "bank/species.csv",
    """
      species,crosses_with,pollinator,isolation_m,flowers_from,flowers_to,threshold,{headings}
      Bean,,insects,0,80,110,85,25,60,90,15,{bean}
      Onion,,insects,100,95,125,85,15,100,80,12,{onion}
      """,
  )
  write_rows("samples.csv", ["A,Onion,3000,500,,,", "B,Bean,3000,500,,,"])
  write_file(
    "bank/tests.csv",
    """
      sample,date,tested,germinated,Germinated %
      A,2026-06-01,100,70,70%
      B,2026-06-01,100,80,80%
      """,
  )
  write_rows("plots.csv", ["P1,0,0,4,5"])
  write_rows("cages.csv", [])
}

test "a biennial stays one, however its heading was typed or pasted" with scenarios {
  with_example(() => {
    plan = """
      2 samples: 0 sown in time, 2 too late, 0 not due, 0 untested

      Season 1, from 2027-03-15
      Sample  Species  Plot  Cage  Germ.  Seeds  Plants  Flowers                   Due      Notes
      A       Onion    P1    -     68.1%    184     100  2028-06-17 to 2028-07-17  already  late, biennial

      Season 2, from 2028-03-15
      No samples

      Second-year plants in season 2
      Sample  Species  Plot  Cage  Flowers
      A       Onion    P1    -     2028-06-17 to 2028-07-17

      Reached too late
      Sample  Species  Germ.  Due      Limited by   Outcome
      A       Onion    68.1%  already  germination  sown in season 1
      B       Bean     79.1%  already  germination  not sown: more urgent samples take the room

      """
    for headings in [
      "sigma_years,plants,survival,area_m2,life_cycle\u{a0}",
      "sigma_years,plants,survival,area_m2,life_cycle\u{200e}",
      "sigma_years,plants,survival,area_m2,lifecycle",
      "sigma-years,plants,survival,area_m2\u{200e},Life cycle",
    ] {
      write_onion_and_bean(headings, bean: "", onion: "biennial")
      expect run_command(two_seasons) == CommandResult { stdout: plan }
    }
  })
}

test "two headings that match one column are a mistake" with scenarios {
  with_example(() => {
    headings = "sigma_years,plants,survival,area_m2,life_cycle,lifecycle"
    write_onion_and_bean(headings, bean: ",annual", onion: "biennial,annual")
    expect run_command(two_seasons) == CommandResult {
      exit_code: 1,
      stderr: "regrow: species.csv, line 1: two columns have the same name\n",
    }
  })
}
