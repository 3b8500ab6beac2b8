// These tests run the real main on a simulated machine.
import server/scenarios { CommandResult, read_file, run_command, write_file }
import ./test_bank { File, TestBank }

const example = embed "../example/"
const example_plan: Str = embed "../test/example.txt"

const two_seasons = "bank --start 2027-03-15 --seasons 2"

// Plans a bank with these options, on a machine of its own.
pub fn regrow(bank: TestBank, options: Str, start: Str = "2027-03-15") -> CommandResult {
  var result = CommandResult {}
  with_bank(bank, () => { result = run_command("bank --start {start} {options}") })
  result
}

// Runs a test's commands with the bank's tables in the folder "bank".
fn with_bank(bank: TestBank, scene: fn()) {
  scenarios.run(main, autostart: false, files: [("bank/notes.txt", "")], () => {
    for file in File.all {
      if bank.has(file) { write_file("bank/{file.name}.csv", bank.text(file)) }
    }

    scene()
  })
}

// Runs a test's commands with a copy of the example in the folder "bank".
fn with_example(scene: fn()) {
  scenarios.run(main, autostart: false, files: [("bank/notes.txt", "")], () => {
    for (name, contents) in example { write_file("bank/{name}", contents) }
    scene()
  })
}

test "the example's plan" with scenarios {
  with_example(() => {
    expect run_command(two_seasons) == CommandResult { stdout: example_plan }
  })
}

test "the order of the rows doesn't change the plan" with scenarios {
  with_example(() => {
    for (name, contents) in example {
      lines = contents.utf8_lossy().lines().map(line => "{line}\n")

      // Of two plots that are the same size, the first listed is preferred.
      if name != "plots.csv" {
        write_file("bank/{name}", lines[0] + lines[1..].reversed().join(""))
      }
    }

    expect run_command(two_seasons) == CommandResult { stdout: example_plan }
  })
}

test "a bank with no samples has an empty plan" with scenarios {
  with_example(() => {
    write_file("bank/samples.csv", "sample,species,seeds,reserve,threshold,flowers_from,flowers_to")
    write_file("bank/tests.csv", "sample,date,tested,germinated")
    expect run_command("bank --start 2027-03-15 --seasons 1").stdout == """
      0 samples: 0 sown in time, 0 too late, 0 not due, 0 untested

      Season 1, from 2027-03-15
      No samples

      Reached too late
      No samples

      """
  })
}

test "a due date beyond the calendar is still listed" with scenarios {
  with_example(() => {
    write_file("bank/tests.csv", "sample,date,tested,germinated\nBN-1,9990-01-01,100,99")
    expect run_command("bank --start 9990-01-01").stdout
      .contains("BN-1    Bean     99.0%  after 9999")
  })
}

test "each kind of mistake has its exit code, and prints no plan" with scenarios {
  with_example(() => {
    expect run_command("bank --start 2026-06-29") == CommandResult {
      exit_code: 1,
      stderr: "regrow: tests.csv, line 9: the test is dated after the plan's start, 2026-06-29\n",
    }

    expect run_command("nowhere --start 2027-03-15") == CommandResult {
      exit_code: 2,
      stderr: "regrow: \"nowhere/species.csv\": no such file or folder\n",
    }

    for arguments in ["bank", "bank --start 2027-03-15 --seasons 0", "bank --start 9998-01-01"] {
      refused = run_command(arguments)
      expect refused.exit_code == 2 and refused.stdout.is_empty()
    }
  })
}

// Replaces the rows of one of the example's tables, and keeps its headings.
fn write_rows(name: Str, rows: [Str]) {
  text = read_file("bank/{name}") else panic("the example has that table")
  write_file("bank/{name}", "{text.lines()[0]}\n{rows.join("\n")}")
}

// Replaces the example's species with rows that end in a life cycle.
fn write_species(rows: [Str]) {
  headings = "species,crosses_with,pollinator,isolation_m,flowers_from,flowers_to,threshold,"
    + "sigma_years,plants,survival,area_m2,life_cycle"
  write_file("bank/species.csv", "{headings}\n{rows.join("\n")}")
}

test "with a biennial species, the season after the plan has to end by 9999 too" with scenarios {
  with_example(() => {
    write_species(["Onion,,insects,500,1,365,85,8,100,80,15,biennial"])
    write_rows("samples.csv", ["A,Onion,2000,500,,,"])
    write_rows("tests.csv", ["A,9997-12-31,100,80"])
    expect run_command("bank --start 9997-12-31 --seasons 1").stdout
      .contains("9998-12-31 to 9999-12-30")

    too_long = run_command("bank --start 9997-12-31 --seasons 3")
    expect too_long.exit_code == 2 and too_long.stderr.contains("past the year 9999")
    expect run_command("bank --start 9997-12-31 --seasons 2") == too_long

    annual = "Onion,,insects,500,1,365,85,8,100,80,15,annual"
    write_species([annual])
    expect run_command("bank --start 9997-12-31 --seasons 2").exit_code == 0

    write_species([annual, "Unused,,insects,500,1,365,85,8,100,80,15,biennial"])
    expect run_command("bank --start 9997-12-31 --seasons 2") == too_long
  })
}

test "a growing.csv that can't be read isn't taken to be absent" with scenarios {
  with_example(() => {
    write_file("bank/growing.csv", [0xff, 0xfe])
    refused = run_command(two_seasons)
    expect refused.exit_code == 2 and refused.stdout.is_empty()
    expect refused.stderr.contains("growing.csv")
  })
}

test "--retest-after only takes a whole number from 1 to 100" with scenarios {
  with_example(() => {
    for years in ["0", "101", "-1", "2.5", "5y", "five", "99999999999999999999", ""] {
      refused = run_command("bank --start 2027-03-15 --seasons 1 --retest-after {years}")
      expect refused.exit_code == 2 and refused.stdout.is_empty()
      expect refused.stderr.contains("retest-after")
    }
  })
}
