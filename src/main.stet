// regrow FOLDER --start DATE [--seasons N] [--retest-after YEARS]
//
// Reads a seed bank's tables from a folder, and prints a plan for regrowing its samples.
import cli
import io
import system
import time { Date }
import ./calendar { Calendar, SeasonCount }
import ./load { Tables }
import ./mistakes { BadInput }
import ./plan
import ./report
import ./retest { RetestYears }
import ./tables { Table }

// Plans which seed samples to regrow in each of the coming seasons.
data Options {
  // holds species.csv, samples.csv, tests.csv, plots.csv, cages.csv and any growing.csv
  folder: cli.File,
  start: Date,                 // the first season's first day, such as 2027-03-15
  seasons: SeasonCount = 5,    // how many yearly seasons to plan
  retest_after: RetestYears?,  // also list the samples whose latest test is older than this
}

Options is cli.Cli {
  folder as "FOLDER",
  start as "--start DATE",
  seasons as "--seasons N",
  retest_after as "--retest-after YEARS"
}

fn read_tables(folder: Path) -> Tables {
  Tables {
    species: read_table(folder, "species.csv"),
    samples: read_table(folder, "samples.csv"),
    tests: read_table(folder, "tests.csv"),
    plots: read_table(folder, "plots.csv"),
    cages: read_table(folder, "cages.csv"),
    growing: read_table_if_there(folder, "growing.csv"),
  }
}

fn read_table(folder: Path, file: Str) -> Table {
  Table { file, text: io.read_text("{folder}/{file}") }
}

// A link to nothing is there, though reading it fails as if it were missing.
fn read_table_if_there(folder: Path, file: Str) -> Table? {
  if io.exists("{folder}/{file}") { read_table(folder, file) } else { none }
}

fn report_too_many_seasons() -> u8 {
  cli.report(cli.invalid("regrow", "the seasons run past the year 9999"))
}

fn main() -> u8 {
  options = cli.read<Options>("regrow") catch e { return cli.report(e) }
  calendar = Calendar.of(options.start, options.seasons) else return report_too_many_seasons()

  bank = load.load(read_tables(options.folder.path()), options.start) catch e {
    return match e {
      BadInput(bad) => io.report(1, "regrow: {system.unquoted_line(bad.describe())}")
      io.Error(reason) => io.report(2, "regrow: {reason}")
    }
  }

  // A biennial that's sown in the last season flowers in the one after.
  if bank.has_biennial_species and Calendar.of(options.start, options.seasons + 1) is none {
    return report_too_many_seasons()
  }

  output = report.as_text(plan.make_plan(bank, calendar), options.retest_after)
  io.with_stdout(add => add(output)) catch e {
    return io.report(3, "regrow: the output is incomplete: {e}")
  }

  0
}
