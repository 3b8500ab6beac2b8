// These tests run the real main on a simulated machine. They cover the example, the options and the
// exit codes, and those in end_to_end/ cover the plan, a subject at a time.
import server/scenarios { CommandResult, run_command, write_file }
import ./test_bank { File, TestBank, TestSpecies, beds, biennial_onion, sample }

// Plans a bank with these options, on a machine of its own.
pub fn regrow(bank: TestBank, options: Str, start: Str = "2027-03-15") -> CommandResult {
  var result = CommandResult {}
  with_bank(bank, () => { result = run_command("bank --start {start} {options}") })
  result
}

// Runs a test's commands with the bank's tables in the folder "bank".
fn with_bank(bank: TestBank, scene: fn()) {
  scenarios.run(main, autostart: false, files: [("bank/notes.txt", "")], () => {
    for file in File.all {
      if bank.has(file) { write_file("bank/{file.name}.csv", bank.text(file)) }
    }

    scene()
  })
}

const example_files = embed "../example/"
const example_plan: Str = embed "../test/example.txt"

fn example() -> TestBank {
  var bank = TestBank {}
  for (name, contents) in example_files {
    file = File.from_name(name.trim_suffix(".csv")) else panic("the example only has tables")
    bank = bank.with_text(file, contents.utf8_lossy())
  }

  bank
}

test "the example's plan" with scenarios {
  expect regrow(example(), "--seasons 2") == CommandResult { stdout: example_plan }
}

test "the order of the rows doesn't change the plan" with scenarios {
  var bank = example()

  // Of two plots that are the same size, the first listed is preferred, so those stay in order.
  for file in [File.species, :samples, :tests, :cages] {
    lines = bank.text(file).lines().map(line => "{line}\n")
    bank = bank.with_text(file, lines[0] + lines[1..].reversed().join(""))
  }

  expect regrow(bank, "--seasons 2") == CommandResult { stdout: example_plan }
}

test "a bank with no samples has an empty plan" with scenarios {
  bank = example().with_text(:samples, File.samples.headings).with_text(:tests, File.tests.headings)
  expect regrow(bank, "--seasons 1").stdout == """
    0 samples: 0 sown in time, 0 too late, 0 not due, 0 untested

    Season 1, from 2027-03-15
    No samples

    Reached too late
    No samples

    """
}

// Mistakes and exit codes

test "each kind of mistake has its exit code, and prints no plan" with scenarios {
  with_bank(example(), () => {
    expect run_command("bank --start 2026-06-29") == CommandResult {
      exit_code: 1,
      stderr: "regrow: tests.csv, line 9: the test is dated after the plan's start, 2026-06-29\n",
    }

    expect run_command("nowhere --start 2027-03-15") == CommandResult {
      exit_code: 2,
      stderr: "regrow: \"nowhere/species.csv\": no such file or folder\n",
    }

    for arguments in ["bank", "bank --start 2027-03-15 --seasons 0", "bank --start 9998-01-01"] {
      refused = run_command(arguments)
      expect refused.exit_code == 2 and refused.stdout.is_empty()
    }
  })
}

test "a growing.csv that can't be read isn't taken to be absent" with scenarios {
  with_bank(example(), () => {
    write_file("bank/growing.csv", [0xff, 0xfe])
    refused = run_command("bank --start 2027-03-15 --seasons 2")
    expect refused.exit_code == 2 and refused.stdout.is_empty()
    expect refused.stderr.contains("growing.csv")
  })
}

test "--retest-after only takes a whole number from 1 to 100" with scenarios {
  for years in ["0", "101", "-1", "2.5", "5y", "five", "99999999999999999999", ""] {
    refused = regrow(example(), "--seasons 1 --retest-after {years}")
    expect refused.exit_code == 2 and refused.stdout.is_empty()
    expect refused.stderr.contains("retest-after")
  }
}

// The year 9999

test "a due date beyond the calendar is still listed" with scenarios {
  bank = example().with_text(:tests, "{File.tests.headings}\nBN-1,9990-01-01,100,99")
  expect regrow(bank, "", start: "9990-01-01").stdout.contains("BN-1    Bean     99.0%  after 9999")
}

test "with a biennial species, the season after the plan has to end by 9999 too" with scenarios {
  start = "9997-12-31"
  biennial = TestSpecies { ..biennial_onion, flowers: "1,365" }
  bank = TestBank { species: [biennial], samples: [sample("A", 80, start)] }
  expect regrow(bank, "--seasons 1", start).stdout.contains("9998-12-31 to 9999-12-30")

  too_long = regrow(bank, "--seasons 3", start)
  expect too_long.exit_code == 2 and too_long.stderr.contains("past the year 9999")
  expect regrow(bank, "--seasons 2", start) == too_long

  annual = TestSpecies { ..biennial, life_cycle: "annual" }
  expect regrow(TestBank { ..bank, species: [annual] }, "--seasons 2", start).exit_code == 0

  unused = TestSpecies { ..biennial, name: "Unused" }
  expect regrow(TestBank { ..bank, species: [annual, unused] }, "--seasons 2", start) == too_long
}

test "a biennial species with no samples still needs the season after the plan" with scenarios {
  bank = TestBank {
    species: [
      TestSpecies { name: "Bean", isolation_m: "0", sigma_years: 25.0 },
      TestSpecies { ..biennial_onion, isolation_m: "100" },
    ],
    samples: [sample("A", 99, "9997-03-01")],
    plots: beds(1),
  }

  plan = """
    1 sample: 0 sown in time, 0 too late, 1 not due, 0 untested

    Season 1, from 9997-03-15
    No samples

    Reached too late
    No samples

    Not due in these seasons
    Sample  Species  Germ.  Due         Limited by
    A       Bean     99.0%  after 9999  germination

    """
  expect regrow(bank, "--seasons 1", start: "9997-03-15") == CommandResult { stdout: plan }
  expect regrow(bank, "--seasons 2", start: "9997-03-15") == CommandResult {
    exit_code: 2,
    stderr: "regrow: the seasons run past the year 9999 (see --help)\n",
  }
}
