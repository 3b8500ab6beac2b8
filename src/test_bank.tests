// A bank's tables as a test sets them up. Every cell has a usual value, so that a test only gives
// those that it's about.
import ./bank { Bank }
import ./fixtures { start }
import ./load { Tables }
import ./tables { Table }

pub table File | headings: Str {
  species      | "species,crosses_with,pollinator,isolation_m,flowers_from,flowers_to,threshold,sigma_years,plants,survival,area_m2"
  samples      | "sample,species,seeds,reserve,threshold,flowers_from,flowers_to"
  tests        | "sample,date,tested,germinated"
  plots        | "plot,x_m,y_m,width_m,length_m"
  cages        | "cage,area_m2"
  growing      | "sample,plot,cage"
}

// The usual bank has two onions that soon fall due, and two beds that are 2 m apart.
pub data TestBank {
  species: List<TestSpecies> = [onion],
  samples: List<TestSample> = [sample("A", 88), sample("B", 89)],
  seeds: Int = 2000,       // of each sample that doesn't give its own
  tests: List<Text> = [],  // these follow the results that the samples give
  plots: List<Text> = beds(2),
  cages: List<Text> = [],
  growing: List<Text>? = none,  // with none, there's no such file
  retyped: Map<File, Text> = Map(),
}

pub data TestSpecies {
  name: Text,
  crosses_with: Text = "",
  pollinator: Text = "insects",
  isolation_m: Text = "500",
  flowers: Text = "95,125",
  threshold: Int = 85,
  sigma_years: F64 = 8.0,
  plants: Int = 100,
  survival: Int = 80,
  area_m2: F64 = 15.0,
  life_cycle: Text? = none,  // the table only has this column if some species gives it
}

pub const onion = TestSpecies { name: "Onion" }
pub const biennial_onion = TestSpecies { ..onion, life_cycle: "biennial" }
pub const bean = TestSpecies { name: "Bean", isolation_m: "0", flowers: "80,110", plants: 60 }

pub data TestSample {
  name: Text,
  germinated: Int?,
  tested_on: Text,
  species: Text?,
  seeds: Int?,
  reserve: Int,
  threshold: Text,
  flowers: Text,
}

// Returns a sample of the bank's first species. If `germinated` is given, it has a test in which
// that many seeds in 100 did.
pub fn sample(
  name: Str,
  germinated: Int? = none,
  tested_on: Str = "2026-03-01",
  species: Str? = none,
  seeds: Int? = none,
  reserve: Int = 500,
  threshold: Str = "",
  flowers: Str = ",",
) -> TestSample {
  TestSample { name, germinated, tested_on, species, seeds, reserve, threshold, flowers }
}

// Returns a row of plots of 4 by 5 m, named from P1.
pub fn beds(count: Size, every_m: Int = 6) -> List<Text> {
  List.filled_by(count, n => "P{n + 1},{n * every_m},0,4,5")
}

// Gives a file exactly this text, for a test that's about how it's written.
pub fn TestBank.with_text(self, file: File, text: Str) -> TestBank {
  var changed = self
  changed.retyped[file] = text
  changed
}

// Adds these lines to the end of a file.
pub fn TestBank.with_more(self, file: File, lines: Str) -> TestBank {
  @with_text(file, @text(file) + lines)
}

pub fn TestBank.loaded(self) -> Bank {
  all = Tables {
    species: @as_table(:species),
    samples: @as_table(:samples),
    tests: @as_table(:tests),
    plots: @as_table(:plots),
    cages: @as_table(:cages),
    growing: if @has(:growing) { @as_table(:growing) } else { none },
  }

  load.load(all, start)
}

fn TestBank.as_table(self, file: File) -> Table { Table { file: file.name, text: @text(file) } }

// Returns the mistake that's named when the bank is loaded.
pub fn TestBank.mistake(self) -> Text {
  _ = @loaded() catch e { return e.describe() }
  "no mistake"
}

pub fn TestBank.has(self, file: File) -> Bool {
  file != :growing or @growing is not none or @retyped.has(file)
}

pub fn TestBank.text(self, file: File) -> Text {
  if @retyped.get(file) is some(text) { return text }

  rows = match file {
    :species => return @species_text()
    :samples => @samples.map(each => @sample_row(each))
    :tests => @samples.filter_map(each => each.test_row()) + @tests
    :plots => @plots
    :cages => @cages
    :growing => @growing else []
  }

  csv_text(file.headings, rows)
}

fn TestBank.species_text(self) -> Text {
  if @species.all(each => each.life_cycle is none) {
    return csv_text(File.species.headings, @species.map(each => each.row()))
  }

  rows = @species.map(each => "{each.row()},{each.life_cycle else ""}")
  csv_text("{File.species.headings},life_cycle", rows)
}

fn TestSpecies.row(self) -> Text {
  "{@name},{@crosses_with},{@pollinator},{@isolation_m},{@flowers},{@threshold},{@sigma_years},"
    + "{@plants},{@survival},{@area_m2}"
}

fn TestBank.sample_row(self, each: TestSample) -> Text {
  "{each.name},{each.species else @species[0].name},{each.seeds else @seeds},{each.reserve},"
    + "{each.threshold},{each.flowers}"
}

fn TestSample.test_row(self) -> Text? { "{@name},{@tested_on},100,{try @germinated}" }

fn csv_text(headings: Str, rows: [Text]) -> Text {
  "{headings}\n{rows.map(row => "{row}\n").join("")}"
}
