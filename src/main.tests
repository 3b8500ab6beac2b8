// These tests run the real main on a simulated machine.
import server/scenarios { CommandResult, run_command, write_file }

const example = embed "../example/"
const example_plan: Str = embed "../test/example.txt"

const two_seasons = "bank --start 2027-03-15 --seasons 2"

// Runs a test's commands with a copy of the example in the folder "bank".
fn with_example(scene: fn()) {
  scenarios.run(main, autostart: false, files: [("bank/notes.txt", "")], () => {
    for (name, contents) in example { write_file("bank/{name}", contents) }
    scene()
  })
}

test "the example's plan" with scenarios {
  with_example(() => {
    expect run_command(two_seasons) == CommandResult { stdout: example_plan }
  })
}

test "the order of the rows doesn't change the plan" with scenarios {
  with_example(() => {
    for (name, contents) in example {
      lines = contents.utf8_lossy().lines().map(line => "{line}\n")

      // Of two plots that are the same size, the first listed is preferred.
      if name != "plots.csv" {
        write_file("bank/{name}", lines[0] + lines[1..].reversed().join(""))
      }
    }

    expect run_command(two_seasons) == CommandResult { stdout: example_plan }
  })
}

test "a bank with no samples has an empty plan" with scenarios {
  with_example(() => {
    write_file("bank/samples.csv", "sample,species,seeds,reserve,threshold,flowers_from,flowers_to")
    write_file("bank/tests.csv", "sample,date,tested,germinated")
    expect run_command("bank --start 2027-03-15 --seasons 1").stdout == """
      0 samples: 0 sown in time, 0 too late, 0 not due, 0 untested

      Season 1, from 2027-03-15
      No samples

      Reached too late
      No samples

      """
  })
}

test "a due date beyond the calendar is still listed" with scenarios {
  with_example(() => {
    write_file("bank/tests.csv", "sample,date,tested,germinated\nBN-1,9990-01-01,100,99")
    expect run_command("bank --start 9990-01-01").stdout
      .contains("BN-1    Bean     99.0%  after 9999")
  })
}

test "each kind of mistake has its exit code, and prints no plan" with scenarios {
  with_example(() => {
    expect run_command("bank --start 2026-06-29") == CommandResult {
      exit_code: 1,
      stderr: "regrow: tests.csv, line 9: the test is dated after the plan's start, 2026-06-29\n",
    }

    expect run_command("nowhere --start 2027-03-15") == CommandResult {
      exit_code: 2,
      stderr: "regrow: \"nowhere/species.csv\": no such file or folder\n",
    }

    for arguments in ["bank", "bank --start 2027-03-15 --seasons 0", "bank --start 9998-01-01"] {
      refused = run_command(arguments)
      expect refused.exit_code == 2 and refused.stdout.is_empty()
    }
  })
}
