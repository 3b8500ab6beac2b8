// These tests run the real main on a simulated machine.
import server/scenarios { CommandResult, read_file, run_command, write_file }
import ./test_bank { File, TestBank }

const example = embed "../example/"
const example_plan: Str = embed "../test/example.txt"

const two_seasons = "bank --start 2027-03-15 --seasons 2"

// Plans a bank with these options, on a machine of its own.
pub fn regrow(bank: TestBank, options: Str, start: Str = "2027-03-15") -> CommandResult {
  var result = CommandResult {}
  with_bank(bank, () => { result = run_command("bank --start {start} {options}") })
  result
}

// Runs a test's commands with the bank's tables in the folder "bank".
fn with_bank(bank: TestBank, scene: fn()) {
  scenarios.run(main, autostart: false, files: [("bank/notes.txt", "")], () => {
    for file in File.all {
      if bank.has(file) { write_file("bank/{file.name}.csv", bank.text(file)) }
    }

    scene()
  })
}

// Runs a test's commands with a copy of the example in the folder "bank".
fn with_example(scene: fn()) {
  scenarios.run(main, autostart: false, files: [("bank/notes.txt", "")], () => {
    for (name, contents) in example { write_file("bank/{name}", contents) }
    scene()
  })
}

test "the example's plan" with scenarios {
  with_example(() => {
    expect run_command(two_seasons) == CommandResult { stdout: example_plan }
  })
}

test "the order of the rows doesn't change the plan" with scenarios {
  with_example(() => {
    for (name, contents) in example {
      lines = contents.utf8_lossy().lines().map(line => "{line}\n")

      // Of two plots that are the same size, the first listed is preferred.
      if name != "plots.csv" {
        write_file("bank/{name}", lines[0] + lines[1..].reversed().join(""))
      }
    }

    expect run_command(two_seasons) == CommandResult { stdout: example_plan }
  })
}

test "a bank with no samples has an empty plan" with scenarios {
  with_example(() => {
    write_file("bank/samples.csv", "sample,species,seeds,reserve,threshold,flowers_from,flowers_to")
    write_file("bank/tests.csv", "sample,date,tested,germinated")
    expect run_command("bank --start 2027-03-15 --seasons 1").stdout == """
      0 samples: 0 sown in time, 0 too late, 0 not due, 0 untested

      Season 1, from 2027-03-15
      No samples

      Reached too late
      No samples

      """
  })
}

test "a due date beyond the calendar is still listed" with scenarios {
  with_example(() => {
    write_file("bank/tests.csv", "sample,date,tested,germinated\nBN-1,9990-01-01,100,99")
    expect run_command("bank --start 9990-01-01").stdout
      .contains("BN-1    Bean     99.0%  after 9999")
  })
}

test "each kind of mistake has its exit code, and prints no plan" with scenarios {
  with_example(() => {
    expect run_command("bank --start 2026-06-29") == CommandResult {
      exit_code: 1,
      stderr: "regrow: tests.csv, line 9: the test is dated after the plan's start, 2026-06-29\n",
    }

    expect run_command("nowhere --start 2027-03-15") == CommandResult {
      exit_code: 2,
      stderr: "regrow: \"nowhere/species.csv\": no such file or folder\n",
    }

    for arguments in ["bank", "bank --start 2027-03-15 --seasons 0", "bank --start 9998-01-01"] {
      refused = run_command(arguments)
      expect refused.exit_code == 2 and refused.stdout.is_empty()
    }
  })
}

// Replaces the rows of one of the example's tables, and keeps its headings.
fn write_rows(name: Str, rows: [Str]) {
  text = read_file("bank/{name}") else panic("the example has that table")
  write_file("bank/{name}", "{text.lines()[0]}\n{rows.join("\n")}")
}

test "an isolation of 1.500 is a mistake, and isn't read as 1.5 m" with scenarios {
  with_example(() => {
    write_rows("species.csv", ["Onion,,insects,1.500,95,125,85,8,100,80,15"])
    write_rows("samples.csv", ["A,Onion,2000,500,,,", "B,Onion,2000,500,,,"])
    write_rows("tests.csv", ["A,2026-03-01,100,88", "B,2026-03-01,100,89"])
    write_rows("plots.csv", ["P1,0,0,4,5", "P2,6,0,4,5"])
    write_rows("cages.csv", [])
    expect run_command("bank --start 2027-03-15 --seasons 1") == CommandResult {
      exit_code: 1,
      stderr: "regrow: species.csv, line 2: isolation_m: must be a number with at most 2 decimal places\n",
    }
  })
}

test "an isolation of 1.50 is 1.5 m, and other columns may still have more zeros" with scenarios {
  with_example(() => {
    write_rows("species.csv", ["Onion,,insects,1.50,95,125,85,8,100,80,15"])
    write_rows("samples.csv", ["A,Onion,2000,500,,,", "B,Onion,2000,500,,,"])
    write_rows("tests.csv", ["A,2026-03-01,100,88", "B,2026-03-01,100,89"])
    write_rows("plots.csv", ["P1,0,0,4,5", "P2,5.500,0,4,5"])
    write_rows("cages.csv", [])
    plan = """
      2 samples: 2 sown in time, 0 too late, 0 not due, 0 untested

      Season 1, from 2027-03-15
      Sample  Species  Plot  Cage  Germ.  Seeds  Plants  Flowers                   Due         Notes
      A       Onion    P1    -     85.2%    147     100  2027-06-17 to 2027-07-17  2027-04-11
      B       Onion    P2    -     86.3%    145     100  2027-06-17 to 2027-07-17  2027-09-09

      Reached too late
      No samples

      """
    expect run_command("bank --start 2027-03-15 --seasons 1") == CommandResult { stdout: plan }
  })
}

// Replaces the example's species with rows that end in a life cycle.
fn write_species(rows: [Str]) {
  headings = "species,crosses_with,pollinator,isolation_m,flowers_from,flowers_to,threshold,"
    + "sigma_years,plants,survival,area_m2,life_cycle"
  write_file("bank/species.csv", "{headings}\n{rows.join("\n")}")
}

test "a life cycle that isn't known is a mistake" with scenarios {
  with_example(() => {
    write_species(["Onion,,insects,500,95,125,85,8,100,80,15,perennial"])
    write_rows("samples.csv", ["A,Onion,2000,500,,,"])
    write_rows("tests.csv", ["A,2026-03-01,100,88"])
    write_rows("plots.csv", ["P1,0,0,4,5"])
    write_rows("cages.csv", [])
    expect run_command("bank --start 2027-03-15 --seasons 1") == CommandResult {
      exit_code: 1,
      stderr: "regrow: species.csv, line 2: life_cycle: must be one of the allowed values (annual, biennial)\n",
    }
  })
}

test "with a biennial species, the season after the plan has to end by 9999 too" with scenarios {
  with_example(() => {
    write_species(["Onion,,insects,500,1,365,85,8,100,80,15,biennial"])
    write_rows("samples.csv", ["A,Onion,2000,500,,,"])
    write_rows("tests.csv", ["A,9997-12-31,100,80"])
    expect run_command("bank --start 9997-12-31 --seasons 1").stdout
      .contains("9998-12-31 to 9999-12-30")

    too_long = run_command("bank --start 9997-12-31 --seasons 3")
    expect too_long.exit_code == 2 and too_long.stderr.contains("past the year 9999")
    expect run_command("bank --start 9997-12-31 --seasons 2") == too_long

    annual = "Onion,,insects,500,1,365,85,8,100,80,15,annual"
    write_species([annual])
    expect run_command("bank --start 9997-12-31 --seasons 2").exit_code == 0

    write_species([annual, "Unused,,insects,500,1,365,85,8,100,80,15,biennial"])
    expect run_command("bank --start 9997-12-31 --seasons 2") == too_long
  })
}

fn write_growing(rows: [Str]) {
  write_file("bank/growing.csv", "sample,plot,cage\n{rows.join("\n")}")
}

test "a growing.csv that can't be read isn't taken to be absent" with scenarios {
  with_example(() => {
    write_file("bank/growing.csv", [0xff, 0xfe])
    refused = run_command(two_seasons)
    expect refused.exit_code == 2 and refused.stdout.is_empty()
    expect refused.stderr.contains("growing.csv")
  })
}

test "--retest-after only takes a whole number from 1 to 100" with scenarios {
  with_example(() => {
    for years in ["0", "101", "-1", "2.5", "5y", "five", "99999999999999999999", ""] {
      refused = run_command("bank --start 2027-03-15 --seasons 1 --retest-after {years}")
      expect refused.exit_code == 2 and refused.stdout.is_empty()
      expect refused.stderr.contains("retest-after")
    }
  })
}

test "a sample with half a flowering time is a mistake" with scenarios {
  with_example(() => {
    write_rows("species.csv", ["Maize,,wind,300,110,130,85,45,100,80,12"])
    write_rows("tests.csv", ["A,2026-06-01,100,70", "B,2026-06-01,100,80"])
    write_rows("plots.csv", ["P1,0,0,4,5", "P2,6,0,4,5"])
    write_rows("cages.csv", [])
    for (a, b, line) in [("128,", "131,151", 2), ("128,148", ",130", 3)] {
      write_rows("samples.csv", ["A,Maize,3000,500,,{a}", "B,Maize,3000,500,,{b}"])
      expect run_command("bank --start 2027-03-15 --seasons 1") == CommandResult {
        exit_code: 1,
        stderr: "regrow: samples.csv, line {line}: give both flowers_from and flowers_to, or neither\n",
      }
    }
  })
}

// Writes a bank whose overdue onion is a biennial, under these last headings of species.csv.
fn write_onion_and_bean(headings: Str, bean: Str, onion: Str) {
  write_file(
    "bank/species.csv",
    """
      species,crosses_with,pollinator,isolation_m,flowers_from,flowers_to,threshold,{headings}
      Bean,,insects,0,80,110,85,25,60,90,15,{bean}
      Onion,,insects,100,95,125,85,15,100,80,12,{onion}
      """,
  )
  write_rows("samples.csv", ["A,Onion,3000,500,,,", "B,Bean,3000,500,,,"])
  write_file(
    "bank/tests.csv",
    """
      sample,date,tested,germinated,Germinated %
      A,2026-06-01,100,70,70%
      B,2026-06-01,100,80,80%
      """,
  )
  write_rows("plots.csv", ["P1,0,0,4,5"])
  write_rows("cages.csv", [])
}

test "a biennial stays one, however its heading was typed or pasted" with scenarios {
  with_example(() => {
    plan = """
      2 samples: 0 sown in time, 2 too late, 0 not due, 0 untested

      Season 1, from 2027-03-15
      Sample  Species  Plot  Cage  Germ.  Seeds  Plants  Flowers                   Due      Notes
      A       Onion    P1    -     68.1%    184     100  2028-06-17 to 2028-07-17  already  late, biennial

      Season 2, from 2028-03-15
      No samples

      Second-year plants in season 2
      Sample  Species  Plot  Cage  Flowers
      A       Onion    P1    -     2028-06-17 to 2028-07-17

      Reached too late
      Sample  Species  Germ.  Due      Limited by   Outcome
      A       Onion    68.1%  already  germination  sown in season 1
      B       Bean     79.1%  already  germination  not sown: more urgent samples take the room

      """
    for headings in [
      "sigma_years,plants,survival,area_m2,life_cycle\u{a0}",
      "sigma_years,plants,survival,area_m2,life_cycle\u{200e}",
      "sigma_years,plants,survival,area_m2,lifecycle",
      "sigma-years,plants,survival,area_m2\u{200e},Life cycle",
    ] {
      write_onion_and_bean(headings, bean: "", onion: "biennial")
      expect run_command(two_seasons) == CommandResult { stdout: plan }
    }
  })
}

test "two headings that match one column are a mistake" with scenarios {
  with_example(() => {
    headings = "sigma_years,plants,survival,area_m2,life_cycle,lifecycle"
    write_onion_and_bean(headings, bean: ",annual", onion: "biennial,annual")
    expect run_command(two_seasons) == CommandResult {
      exit_code: 1,
      stderr: "regrow: species.csv, line 1: two columns have the same name\n",
    }
  })
}
