// What the cells of the five tables mean, and which of them are refused. Names, headings and
// growing.csv have their tests in names.tests, tables.tests and load_growing.tests.
import ./fixtures { start }
import ./mistakes { BadInput }
import ./plan
import ./tables { with_columns }
import ./test_bank { File, TestBank, TestSpecies }

// Its tables have the stray spaces, capitals and blank rows that a spreadsheet leaves.
pub const untidy = TestBank {
  species: [
    TestSpecies {
      name: "Onion",
      crosses_with: " shallot; ",
      isolation_m: "400.5",
      flowers: "60,90",
      sigma_years: 10.0,
      area_m2: 20.0,
    },
    TestSpecies {
      name: "Shallot",
      pollinator: "wind",
      isolation_m: "0",
      flowers: "1,365",
      threshold: 70,
      sigma_years: 2.5,
      plants: 50,
      survival: 100,
      area_m2: 0.5,
    },
  ],
  samples: [],
  tests: ["a2,2027-03-01,50,45"],
  plots: ["north,-5,0,10,2.5"],
  cages: ["C1,20"],
}.with_text(
  :samples,
  "\u{feff}Sample, Species,seeds,reserve,threshold,flowers_from,flowers_to,donor\r\n"
    + "A1,ONION,900,500,,,,Ann\r\n"
    + ",,,,,,,\r\n"
    + "A2,onion,10,500,60,70,95,Bo\r\n",
)

// Samples

test "a sample takes its species' values, unless it has its own" {
  bank = untidy.with_text(:cages, "cage,area_m2").loaded()
  expect bank.samples[0] == Sample {
    name: "A1",
    species: "Onion",
    stock: Stock { seeds: 900, reserve: 500 },
    threshold: 85,
    sigma: 10.0,
    tests: [],
    stand: Stand { plants: 100, survival: 80 },
    crop: Crop { ..fixtures.onion, crosses_with: [1], isolation: 400.5 },
  }

  expect bank.samples[1].threshold == 60
  expect bank.samples[1].crop.flowering == Flowering { first: 70, last: 95 }
  expect bank.samples[1].tests == [GerminationTest { date: start, tested: 50, germinated: 45 }]
  expect bank.field == Field([Plot { name: "north", x: -5, y: 0, width: 10, length: 2.5 }], [])
}

test "a sample flowers on days that one row gave in full, or else it's refused" (
  first: Day?,
  last: Day?,
) {
  blank = each("", " ")
  cells = [first, last].map(day => if day is some(given) { "{given}" } else { blank })
  text = "{untidy.text(:samples)}A3,onion,1,1,,{cells.join(",")},"
  match (first, last) {
    (none, none) => expect untidy.with_text(:samples, text).loaded().samples[2].crop.flowering
      == fixtures.onion.flowering
    (some(from), some(to)) if from <= to => {
      expect untidy.with_text(:samples, text).loaded().samples[2].crop.flowering
        == Flowering { first: from, last: to }
    }
    else => expect untidy.with_text(:samples, text).loaded() fails BadInput {
      place: Place { line: 5, .. },
      ..,
    }
  }
}

// Isolation distances

type Whole = Int where 0 <= it <= 999
type Digit = Int where 0 <= it <= 9
type Digits = List<Digit> where it.size <= 3
type Zeros = Int where 0 <= it <= 4

test "an isolation is read as it's written, unless it has over two digits after its point" (
  whole: Whole?,
  digits: Digits,
  zeros: Zeros,
) {
  fraction = digits.map(digit => "{digit}").join("") + "0".repeat(zeros)
  number = if whole is some(meters) { "{meters}.{fraction}" } else { ".{fraction}" }
  cell = each(number, " {number} ", "\"{number}\"", "+{number}")
  text = with_columns(untidy.text(:species), [:notes], [])
    .replace("isolation_m", " Isolation_M")
    .replace("400.5", cell)

  if fraction.size > 2 or number == "." {
    expect untidy.with_text(:species, text).mistake()
      == "species, line 2: isolation_m: must be a number with at most 2 decimal places"
  } else {
    expect untidy.with_text(:species, text).loaded().samples[0].crop.isolation.units
      == "{whole else 0}{fraction.pad_end(2, '0')}".to_int()
  }
}

test "other columns may have any number of zeros after their point" {
  expect untidy.with_more(:species, "Leek,,wind,1,1,1,1,1.500,1,1,1.50000").mistake()
    == "no mistake"
  expect untidy.with_more(:plots, "south,50.000,50.000,1.500,1.500").mistake() == "no mistake"
  expect untidy.with_more(:cages, "C2,1.50000").mistake() == "no mistake"
}

// Life cycles

// Gives the onion this cell, under this heading, in a last column.
pub fn with_life_cycle(heading: Str, cell: Str) -> TestBank {
  [header, onion, shallot] = untidy.text(:species).lines() else panic("there are two species")
  blanks = ",".repeat(heading.count(","))
  untidy.with_text(:species, "{header},{heading}\n{onion},{cell}\n{shallot},{blanks}\n")
}

test "a species is annual unless its life cycle says biennial" {
  heading = each("life_cycle", " Life_Cycle")
  bank = with_life_cycle(heading, each("biennial", " biennial ")).loaded()
  expect bank.has_biennial_species and bank.samples.all(each => each.crop.life_cycle is :biennial)

  expect with_life_cycle(heading, each("annual", "", " ")).loaded() == untidy.loaded()
}

test "any other life cycle is a mistake, and so is a second column for it" {
  expect with_life_cycle("life_cycle", each("perennial", "Biennial", "-", "1")).mistake()
    == "species, line 2: life_cycle: must be one of the allowed values (annual, biennial)"
  expect with_life_cycle("life_cycle,life_cycle", "annual,biennial").mistake()
    == "species, line 1: two columns have the same name"
}

// Mistakes

test "values that contradict each other are refused" {
  expect untidy.with_more(:samples, "A3,onion,1,1,,91,90,").mistake()
    == "samples, line 5: flowering ends on day 90, before it starts on day 91"
  expect untidy.with_more(:tests, "A1,2020-01-01,0,0").mistake()
    == "tests, line 3: no seeds were tested"
  expect untidy.with_more(:tests, "A1,2020-01-01,5,6").mistake()
    == "tests, line 3: more seeds germinated than were tested"
  expect untidy.with_more(:tests, "A1,2027-03-02,5,5").mistake()
    == "tests, line 3: the test is dated after the plan's start, 2027-03-01"
  expect untidy.with_more(:plots, "south,4,2,5,5").mistake()
    == `plots, line 3: the plot "south" overlaps "north"`
}

test "a missing column or a bad cell is named" {
  expect untidy.with_text(:cages, "cage,size").mistake()
    == "cages, line 1: the column area_m2 is missing"
  expect untidy.with_text(:cages, "").mistake() == "cages, line 1: the column cage is missing"
  expect untidy.with_more(:cages, "C2").mistake()
    == "cages, line 3: a row has a different number of cells than the header"
  expect untidy.with_more(:cages, "C2,0").mistake() == "cages, line 3: area_m2: must be more than 0"
  expect untidy.with_more(:plots, "C2,0.001,0,1,1").mistake()
    == "plots, line 3: x_m: must be a number with at most 2 decimal places"
  expect untidy.with_more(:plots, "C2,0,0,0,1").mistake()
    == "plots, line 3: width_m: must be more than 0 and at most 10000000"
  expect untidy.with_more(:samples, "A3,onion,-1,1,,,,").mistake()
    == "samples, line 5: seeds: must be 0 to 1000000000"
  expect untidy.with_more(:samples, "A3,onion,1,,,,,").mistake()
    == "samples, line 5: reserve: is empty, but must be a whole number"
  expect untidy.with_more(:species, "Leek,,bees,1,1,1,1,1,1,1,1").mistake()
    == "species, line 4: pollinator: must be one of the allowed values (insects, wind)"
  expect untidy.with_more(:species, "Leek,,wind,1,1,1,1,NaN,1,1,1").mistake()
    == "species, line 4: sigma_years: must be 0.1 to 1000.0"
  expect untidy.with_more(:species, "Leek,,wind,1,1,1,1,0,1,1,1").mistake()
    == "species, line 4: sigma_years: must be 0.1 to 1000.0"
  expect untidy.with_more(:tests, "A1,2020-02-30,5,5").mistake()
    == "tests, line 3: date: must be a date, such as 2026-01-02"
}

type RequiredFile = File where it is not :growing

test "damaged input is refused or planned, and never crashes" (
  file: RequiredFile,
  position: u16,
  new_byte: u8?,
) {
  var damaged = copy untidy.text(file).bytes
  at = Int(position) % damaged.size
  if new_byte is some(byte) { damaged[at] = byte } else { damaged.truncate(at) }
  bank = untidy.with_text(file, damaged.utf8_lossy()).loaded() catch _ { return }
  _ = plan.make_plan(bank, fixtures.three_seasons())
}

test "an isolation with too many digits is named before any mistake below it" {
  expect untidy.with_more(:species, "Leek,,wind,1.500,1,1,1,1,1,1,1\nKale,,bees,1,1,1,1,1,1,1,1")
      .mistake()
    == "species, line 4: isolation_m: must be a number with at most 2 decimal places"
}

test "of a species' mistakes, a cell that can't be read is named, then its isolation, then its name" {
  expect untidy.with_more(:species, "Onion,Kale,wind,1.500,2,1,1,1,1,1,0").mistake()
    == "species, line 4: area_m2: must be more than 0"
  expect untidy.with_more(:species, "Onion,Kale,wind,1.500,2,1,1,1,1,1,1").mistake()
    == "species, line 4: isolation_m: must be a number with at most 2 decimal places"
  expect untidy.with_more(:species, "Onion,Kale,wind,1,2,1,1,1,1,1,1").mistake()
    == `species, line 4: the species "Onion" is listed twice`
}

test "every species is listed before any one's relatives, and then its flowering, are checked" {
  leek = "Leek,Kale,wind,1,2,1,1,1,1,1,1\n"
  expect untidy.with_more(:species, leek + "Onion,,wind,1,1,1,1,1,1,1,1").mistake()
    == `species, line 5: the species "Onion" is listed twice`
  expect untidy.with_more(:species, leek).mistake() == `species, line 4: there's no species "Kale"`
  expect untidy.with_more(:species, leek + "Kale,Beet,wind,1,1,1,1,1,1,1,1").mistake()
    == "species, line 4: flowering ends on day 1, before it starts on day 2"
}

test "in the other tables, a row's names are checked before what it says of them" {
  expect untidy.with_more(:samples, "A1,leek,1,1,,5,,").mistake()
    == `samples, line 5: the sample "A1" is listed twice`
  expect untidy.with_more(:samples, "A3,leek,1,1,,5,,").mistake()
    == `samples, line 5: there's no species "leek"`
  expect untidy.with_more(:tests, "A3,2030-01-01,0,1").mistake()
    == `tests, line 3: there's no sample "A3"`
  expect untidy.with_more(:plots, "north,0,0,1,1").mistake()
    == `plots, line 3: the plot "north" is listed twice`
}

test "a mistake in an earlier table is named first" {
  first = each(0..File.all.size)
  var bank = untidy
  for file in File.all[first..] { bank = bank.with_more(file, "too few cells") }
  expect bank.mistake().starts_with("{File.all[first].name}, line ")
}
