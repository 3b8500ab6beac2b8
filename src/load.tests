import unicode
import ./fixtures { start }
import ./plan
import ./tables { BadInput }
import ./test_bank { File, TestBank, TestSpecies, sample }

// Its tables have the stray spaces, capitals and blank rows that a spreadsheet leaves.
pub const untidy = TestBank {
  species: [
    TestSpecies {
      name: "Onion",
      crosses_with: " shallot; ",
      isolation_m: "400.5",
      flowers: "60,90",
      sigma_years: 10.0,
      area_m2: 20.0,
    },
    TestSpecies {
      name: "Shallot",
      pollinator: "wind",
      isolation_m: "0",
      flowers: "1,365",
      threshold: 70,
      sigma_years: 2.5,
      plants: 50,
      survival: 100,
      area_m2: 0.5,
    },
  ],
  samples: [],
  tests: ["a2,2027-03-01,50,45"],
  plots: ["north,-5,0,10,2.5"],
  cages: ["C1,20"],
}.with_text(
  :samples,
  "\u{feff}Sample, Species,seeds,reserve,threshold,flowers_from,flowers_to,donor\r\n"
    + "A1,ONION,900,500,,,,Ann\r\n"
    + ",,,,,,,\r\n"
    + "A2,onion,10,500,60,70,95,Bo\r\n",
)

test "a sample takes its species' values, unless it has its own" {
  bank = untidy.with_text(:cages, "cage,area_m2").loaded()
  expect bank.samples[0] == Sample {
    name: "A1",
    species: "Onion",
    stock: Stock { seeds: 900, reserve: 500 },
    threshold: 85,
    sigma: 10.0,
    tests: [],
    stand: Stand { plants: 100, survival: 80 },
    crop: Crop { ..fixtures.onion, crosses_with: [1], isolation: 400.5 },
  }

  expect bank.samples[1].threshold == 60
  expect bank.samples[1].crop.flowering == Flowering { first: 70, last: 95 }
  expect bank.samples[1].tests == [GerminationTest { date: start, tested: 50, germinated: 45 }]
  expect bank.field == Field([Plot { name: "north", x: -5, y: 0, width: 10, length: 2.5 }], [])
}

test "names have to be known, and to be listed once" {
  expect untidy.with_more(:species, "Leek,Onoin,insects,1,1,1,1,1,1,1,1").mistake()
    == `species, line 4: there's no species "Onoin"`
  expect untidy.with_more(:samples, "A3,leek,1,1,,,,").mistake()
    == `samples, line 5: there's no species "leek"`
  expect untidy.with_more(:samples, "a1,onion,1,1,,,,").mistake()
    == `samples, line 5: the sample "a1" is listed twice`
  expect untidy.with_more(:tests, "A3,2020-01-01,1,1").mistake()
    == `tests, line 3: there's no sample "A3"`
  expect untidy.with_more(:plots, "North,50,50,1,1").mistake()
    == `plots, line 3: the plot "North" is listed twice`
  expect untidy.with_more(:cages, " ,5").mistake() == "cages, line 3: the cage has no name"
}

test "values that contradict each other are refused" {
  expect untidy.with_more(:samples, "A3,onion,1,1,,91,90,").mistake()
    == "samples, line 5: flowering ends on day 90, before it starts on day 91"
  expect untidy.with_more(:tests, "A1,2020-01-01,0,0").mistake()
    == "tests, line 3: no seeds were tested"
  expect untidy.with_more(:tests, "A1,2020-01-01,5,6").mistake()
    == "tests, line 3: more seeds germinated than were tested"
  expect untidy.with_more(:tests, "A1,2027-03-02,5,5").mistake()
    == "tests, line 3: the test is dated after the plan's start, 2027-03-01"
  expect untidy.with_more(:plots, "south,4,2,5,5").mistake()
    == `plots, line 3: the plot "south" overlaps "north"`
}

test "a missing column or a bad cell is named" {
  expect untidy.with_text(:cages, "cage,size").mistake()
    == "cages, line 1: the column area_m2 is missing"
  expect untidy.with_text(:cages, "").mistake() == "cages, line 1: the column cage is missing"
  expect untidy.with_more(:cages, "C2").mistake()
    == "cages, line 3: a row has a different number of cells than the header"
  expect untidy.with_more(:cages, "C2,0").mistake() == "cages, line 3: area_m2: must be more than 0"
  expect untidy.with_more(:plots, "C2,0.001,0,1,1").mistake()
    == "plots, line 3: x_m: must be a number with at most 2 decimal places"
  expect untidy.with_more(:plots, "C2,0,0,0,1").mistake()
    == "plots, line 3: width_m: must be more than 0 and at most 10000000"
  expect untidy.with_more(:samples, "A3,onion,-1,1,,,,").mistake()
    == "samples, line 5: seeds: must be 0 to 1000000000"
  expect untidy.with_more(:samples, "A3,onion,1,,,,,").mistake()
    == "samples, line 5: reserve: is empty, but must be a whole number"
  expect untidy.with_more(:species, "Leek,,bees,1,1,1,1,1,1,1,1").mistake()
    == "species, line 4: pollinator: must be one of the allowed values (insects, wind)"
  expect untidy.with_more(:species, "Leek,,wind,1,1,1,1,NaN,1,1,1").mistake()
    == "species, line 4: sigma_years: must be 0.1 to 1000.0"
  expect untidy.with_more(:species, "Leek,,wind,1,1,1,1,0,1,1,1").mistake()
    == "species, line 4: sigma_years: must be 0.1 to 1000.0"
  expect untidy.with_more(:tests, "A1,2020-02-30,5,5").mistake()
    == "tests, line 3: date: must be a date, such as 2026-01-02"
}

type RequiredFile = File where it is not :growing

test "damaged input is refused or planned, and never crashes" (
  file: RequiredFile,
  position: u16,
  new_byte: u8?,
) {
  var damaged = copy untidy.text(file).bytes
  at = Int(position) % damaged.size
  if new_byte is some(byte) { damaged[at] = byte } else { damaged.truncate(at) }
  bank = untidy.with_text(file, damaged.utf8_lossy()).loaded() catch _ { return }
  _ = plan.make_plan(bank, fixtures.three_seasons())
}

test "a cage can't have the name that the plan prints for no cage" {
  expect untidy.with_more(:cages, each("-,5", " - ,5")).mistake()
    == `cages, line 3: a cage can't be named "-", which means no cage in the plan`
  expect untidy.with_more(:cages, "-1,5").mistake() == "no mistake"
}

test "what can't be seen doesn't make a name another name" {
  expect untidy.with_more(:samples, "A1\u{200e},onion,900,500,,,,").mistake()
    == "samples, line 5: the sample \"A1\u{200e}\" is listed twice"
  expect untidy.with_more(:plots, "north\u{200b},50,50,1,1").mistake()
    == "plots, line 3: the plot \"north\u{200b}\" is listed twice"
  expect untidy.with_more(:cages, each("-\u{a0},5", "\u{200e}-,5")).mistake()
    == `cages, line 3: a cage can't be named "-", which means no cage in the plan`
  expect untidy.with_more(:cages, "\u{200e},5").mistake() == "cages, line 3: the cage has no name"
  expect untidy.with_more(:species, "Leek,Onion;\u{a0},wind,1,1,1,1,1,1,1,1").mistake()
    == "no mistake"
  expect untidy.with_more(:tests, "\u{feff}A1,2020-01-01,5,5").mistake() == "no mistake"
}

// What a name may be made of, once it has been typed or pasted.
table Piece   | text: Str {
  small       | "a"
  capital     | "A"
  dash        | "-"
  space       | " "
  hard_space  | "\u{a0}"
  wide_space  | "\u{3000}"
  empty_space | "\u{200b}"
  joiner      | "\u{200d}"
  direction   | "\u{200e}"
  order_mark  | "\u{feff}"
}

type Typed = List<Piece> where it.size <= 4

fn text_of(name: Typed) -> Text { name.map(piece => piece.text).join("") }

// Returns the words that a reader sees when a table prints this name.
fn as_seen(name: Text) -> Text {
  var seen = ""
  for char in unicode.format_table([[name]], []).chars {
    if unicode.char_width(char) > 0 { seen.push_char(char) }
  }

  unicode.words(seen).join(" ").lower_ascii()
}

fn with_names(file: File, a: Text, b: Text) -> Text {
  rest = match file {
    :species => [",,wind,1,1,1,1,1,1,1,1", ",,wind,1,1,1,1,1,1,1,1"]
    :samples => [",onion,1,1,,,,", ",onion,1,1,,,,"]
    :plots => [",50,50,1,1", ",60,60,1,1"]
    :cages => [",5", ",5"]
    :tests | :growing => panic("its rows have no names of their own")
  }

  "{untidy.text(file)}{a}{rest[0]}\n{b}{rest[1]}\n"
}

test "two names are accepted exactly when a reader of the plan can tell what each one means" (
  first: Typed,
  second: Typed,
) {
  file = each(File.species, File.samples, File.plots, File.cages)
  a = text_of(first)
  b = text_of(second)
  is_clear = as_seen(a) != as_seen(b)
    and [a, b].all(name => as_seen(name) != "" and (file != :cages or as_seen(name) != no_cage))
  expect (untidy.with_text(file, with_names(file, a, b)).mistake() == "no mistake") == is_clear
}

test "columns that aren't needed are ignored, even if they have the same heading" {
  bank =
    untidy.with_text(:cages, "notes,cage,area_m2,{each("notes", "Notes")}\nold,C1,20,torn").loaded()
  expect bank.field.cages == [Cage { name: "C1", area: 20 }]
}

table Heading | text: Str {
  notes       | "notes"
  capital     | "Notes"
  padded      | " notes "
  wrapped     | "\"more\nnotes\""
  empty       | ""
  blank       | " "
}

// Puts columns with these headings on either side of a file's own.
fn with_columns(text: Str, before: [Heading], after: [Heading]) -> Text {
  var widened = ""
  for at, line in text.trim_prefix("\u{feff}").lines() {
    is_blank = line.trim_chars(",").is_empty()
    cell = if is_blank { "" } else { "7" }
    for heading in before { widened.add("{if at == 0 { heading.text } else { cell }},") }
    widened.add(line)
    for heading in after { widened.add(",{if at == 0 { heading.text } else { cell }}") }
    widened.add("\n")
  }

  "\u{feff}{widened}"
}

test "other columns never change the bank" (before: List<Heading>, after: List<Heading>) {
  file = each(File.all.filter(each => untidy.has(each)))
  expect untidy.with_text(file, with_columns(untidy.text(file), before, after)).loaded()
    == untidy.loaded()
}

test "other columns never hide a mistake, or move it from its line" (others: List<Heading>) {
  line = 3 + others.count(heading => heading is :wrapped)
  expect untidy.with_text(:cages, with_columns("cage,area_m2\nC1,5\nC2,0", others, [])).mistake()
    == "cages, line {line}: area_m2: must be more than 0"

  twice = each("area_m2", " Area_M2")
  expect untidy.with_text(:cages, with_columns("cage,area_m2,{twice}\nC1,5,6", others, []))
      .mistake()
    == "cages, line 1: two columns have the same name"
}

test "the first mistake is the one that's named, even below blank lines" {
  expect untidy.with_text(:cages, "\r\n\ncage,area_m2,notes\r\nC1,0,\nC2,5,6\" wide").mistake()
    == "cages, line 4: area_m2: must be more than 0"
}

type Whole = Int where 0 <= it <= 999
type Digit = Int where 0 <= it <= 9
type Digits = List<Digit> where it.size <= 3
type Zeros = Int where 0 <= it <= 4

test "an isolation is read as it's written, unless it has over two digits after its point" (
  whole: Whole?,
  digits: Digits,
  zeros: Zeros,
) {
  fraction = digits.map(digit => "{digit}").join("") + "0".repeat(zeros)
  number = if whole is some(meters) { "{meters}.{fraction}" } else { ".{fraction}" }
  cell = each(number, " {number} ", "\"{number}\"", "+{number}")
  text = with_columns(untidy.text(:species), [:notes], [])
    .replace("isolation_m", " Isolation_M")
    .replace("400.5", cell)

  if fraction.size > 2 or number == "." {
    expect untidy.with_text(:species, text).mistake()
      == "species, line 2: isolation_m: must be a number with at most 2 decimal places"
  } else {
    expect untidy.with_text(:species, text).loaded().samples[0].crop.isolation.units
      == "{whole else 0}{fraction.pad_end(2, '0')}".to_int()
  }
}

test "an isolation with too many digits is named before any mistake below it" {
  expect untidy.with_more(:species, "Leek,,wind,1.500,1,1,1,1,1,1,1\nKale,,bees,1,1,1,1,1,1,1,1")
      .mistake()
    == "species, line 4: isolation_m: must be a number with at most 2 decimal places"
}

test "other columns may have any number of zeros after their point" {
  expect untidy.with_more(:species, "Leek,,wind,1,1,1,1,1.500,1,1,1.50000").mistake()
    == "no mistake"
  expect untidy.with_more(:plots, "south,50.000,50.000,1.500,1.500").mistake() == "no mistake"
  expect untidy.with_more(:cages, "C2,1.50000").mistake() == "no mistake"
}

// Gives the onion this cell, under this heading, in a last column.
pub fn with_life_cycle(heading: Str, cell: Str) -> TestBank {
  [header, onion, shallot] = untidy.text(:species).lines() else panic("there are two species")
  blanks = ",".repeat(heading.count(","))
  untidy.with_text(:species, "{header},{heading}\n{onion},{cell}\n{shallot},{blanks}\n")
}

test "a species is annual unless its life cycle says biennial" {
  heading = each("life_cycle", " Life_Cycle")
  bank = with_life_cycle(heading, each("biennial", " biennial ")).loaded()
  expect bank.has_biennial_species and bank.samples.all(each => each.crop.life_cycle is :biennial)

  expect with_life_cycle(heading, each("annual", "", " ")).loaded() == untidy.loaded()
}

test "any other life cycle is a mistake, and so is a second column for it" {
  expect with_life_cycle("life_cycle", each("perennial", "Biennial", "-", "1")).mistake()
    == "species, line 2: life_cycle: must be one of the allowed values (annual, biennial)"
  expect with_life_cycle("life_cycle,life_cycle", "annual,biennial").mistake()
    == "species, line 1: two columns have the same name"
}

const leek = TestSpecies {
  name: "Leek",
  isolation_m: "100",
  flowers: "60,90",
  sigma_years: 10.0,
  area_m2: 20.0,
  life_cycle: "biennial",
}

// Its leeks and beets need 20 m², and 100 m between them.
pub const leeks_and_beets = TestBank {
  species: [
    leek,
    TestSpecies { ..leek, name: "Beet", pollinator: "wind" },
    TestSpecies { ..leek, name: "Bean", isolation_m: "0", life_cycle: "" },
  ],
  samples: [
    sample("L1", reserve: 0),
    sample("L2", reserve: 0),
    sample("Later", reserve: 0, flowers: "91,99"),
    sample("B1", species: "Beet", reserve: 0),
    sample("B2", species: "Beet", reserve: 0),
    sample("Annual", species: "Bean", reserve: 0),
  ],
  seeds: 9,
  plots: ["P1,0,0,4,5", "Near,103.99,0,4,9", "Far,-104,0,4,5", "Tiny,0,9,1,19.99"],
  cages: ["Large,20.0001", "C1,20", "Small,19.9999"],
}

test "a growing sample gets just its plot and cage, and is no longer one to sow" {
  nothing = each("", "-", " - ", "\u{200e}", "-\u{a0}")
  bank = leeks_and_beets.with_text(
    :growing,
    "Cage,notes,sample,plot\nlarge,,l2,NEAR\n{nothing},,L1,p1\n{nothing},,B1,far",
  ).loaded()
  expect bank.growing.map(each => {
    "{each.sample.name} {each.spot.plot.name} {each.spot.cage?.name else "open"}"
  }) == ["L2 Near Large", "L1 P1 open", "B1 Far open"]

  expect bank.samples.map(each => copy each.name) == ["Later", "B2", "Annual"]
}

test "what's growing has to be known, and to be listed once" {
  expect leeks_and_beets.with_more(:growing, "L3,P1,").mistake()
    == `growing, line 2: there's no sample "L3"`
  expect leeks_and_beets.with_more(:growing, "L1,P2,").mistake()
    == `growing, line 2: there's no plot "P2"`
  expect leeks_and_beets.with_more(:growing, "L1,,").mistake()
    == `growing, line 2: there's no plot ""`
  expect leeks_and_beets.with_more(:growing, "L1,P1,C2").mistake()
    == `growing, line 2: there's no cage "C2"`
  expect leeks_and_beets.with_more(:growing, "L1,P1,\nl1,Far,").mistake()
    == `growing, line 3: the sample "l1" is listed twice`
  expect leeks_and_beets.with_more(:growing, "L1,P1,\nB1,p1,").mistake()
    == `growing, line 3: the plot "p1" is listed twice`
  expect leeks_and_beets.with_more(:growing, "L1,P1,C1\nB1,Far,c1").mistake()
    == `growing, line 3: the cage "c1" is listed twice`
  expect leeks_and_beets.with_text(:growing, "sample,plot\nL1,P1").loaded() fails BadInput {
    message: "the column cage is missing",
    ..,
  }
}

test "what's growing has to be a biennial, on a plot and in a cage that fit" {
  expect leeks_and_beets.with_more(:growing, "Annual,P1,").mistake()
    == `growing, line 2: the sample "Annual" is an annual`
  expect leeks_and_beets.with_more(:growing, "L1,Tiny,").mistake()
    == `growing, line 2: the plot "Tiny" is too small for "L1"`
  expect leeks_and_beets.with_more(:growing, "L1,P1,Small").mistake()
    == `growing, line 2: the cage "Small" is too small for "L1"`
  expect leeks_and_beets.with_more(:growing, "L1,P1,Large").mistake()
    == `growing, line 2: the cage "Large" is too large for the plot "P1"`
  expect leeks_and_beets.with_more(:growing, "L1,P1,C1").mistake() == "no mistake"
}

test "growing samples have to be kept apart, by distance, a cage or their flowering days" {
  expect leeks_and_beets.with_more(:growing, "L1,P1,\nB1,Far,\nL2,Near,\nL3,P9,").mistake()
    == `growing, line 4: the sample "L2" isn't kept apart from "L1"`
  expect leeks_and_beets.with_more(:growing, "B2,P1,C1\nB1,Near,Large").mistake()
    == `growing, line 3: the sample "B1" isn't kept apart from "B2"`

  rows = each("L1,P1,\nL2,Far,", "L1,P1,C1\nL2,Near,", "L1,P1,\nLater,Near,", "B1,P1,C1\nB2,Far,")
  expect leeks_and_beets.with_more(:growing, rows).mistake() == "no mistake"
}

test "a damaged growing.csv is refused or planned, and never crashes" (
  position: u8,
  new_byte: u8?,
) {
  var damaged = copy "sample,plot,cage\nL1,P1,C1\nL2,Near,-\nB1,Far,\n".bytes
  at = Int(position) % damaged.size
  if new_byte is some(byte) { damaged[at] = byte } else { damaged.truncate(at) }
  bank = leeks_and_beets.with_text(:growing, damaged.utf8_lossy()).loaded() catch _ { return }
  _ = plan.make_plan(bank, fixtures.three_seasons())
}

test "a sample flowers on days that one row gave in full, or else it's refused" (
  first: Day?,
  last: Day?,
) {
  blank = each("", " ")
  cells = [first, last].map(day => if day is some(given) { "{given}" } else { blank })
  text = "{untidy.text(:samples)}A3,onion,1,1,,{cells.join(",")},"
  match (first, last) {
    (none, none) => expect untidy.with_text(:samples, text).loaded().samples[2].crop.flowering
      == fixtures.onion.flowering
    (some(from), some(to)) if from <= to => {
      expect untidy.with_text(:samples, text).loaded().samples[2].crop.flowering
        == Flowering { first: from, last: to }
    }
    else => expect untidy.with_text(:samples, text).loaded() fails BadInput {
      place: Place { line: 5, .. },
      ..,
    }
  }
}

// What can be typed or pasted into a heading without changing its column.
const fillers = " \t\n\u{a0}\u{2009}\u{202f}\u{3000}\u{ad}\u{200b}\u{200e}\u{2060}\u{feff}\u{7f}_-"

// Any of these makes it another heading.
const marks = "%.:/*2x\u{301}\u{2010}\u{2013}"

type Slip = capital(u8) | filler(at: u8, which: u8) | no_underscores

fn retyped(column: Str, slips: [Slip]) -> Text {
  var chars = column.char_list()
  for slip in slips {
    match slip {
      :capital(at) => {
        edit char = chars[Int(at) % chars.size]
        char = unicode.upper_char(char)
      }
      :filler(at, which) => {
        chars.insert(
          Int(at) % (chars.size + 1),
          fillers.char_list()[Int(which) % fillers.char_count()],
        )
      }
      :no_underscores => chars.retain(char => char != '_')
    }
  }

  chars.map(char => "{char}").join("")
}

// Each table, in a bank where it has rows and every column, even the one that may be missing.
const headed_tables: List<(TestBank, File)> = [
  (with_life_cycle("life_cycle", "biennial"), File.species),
  (
    untidy.with_text(
      :samples,
      untidy.text(:samples).replace("\u{feff}Sample, Species", "sample,species"),
    ),
    File.samples,
  ),
  (untidy, File.tests),
  (untidy, File.plots),
  (untidy, File.cages),
  (leeks_and_beets.with_more(:growing, "L1,P1,C1"), File.growing),
]

fn quoted_table(headings: [Text], rows: [Text]) -> Text {
  "{headings.map(heading => "\"{heading}\"").join(",")}\n{rows.join("\n")}"
}

test "a heading matches its column however it's typed, unless it has another mark" (
  column: u8,
  slips: List<Slip>,
  mark: u8,
) {
  (base, file) = each(headed_tables)
  text = base.text(file)
  plain = text.lines()[0].split(',').map(heading => "{heading}")
  rows = text.lines()[1..].map(row => "{row}")
  bank = base.with_text(file, quoted_table(plain, rows)).loaded()

  at = Int(column) % plain.size
  var typed = copy plain
  typed[at] = retyped(plain[at], slips)
  expect base.with_text(file, quoted_table(typed, rows)).loaded() == bank

  wider = rows.map(row => "{row},")
  marked = "{typed[at]}{marks.char_list()[Int(mark) % marks.char_count()]}"
  expect base.with_text(file, quoted_table(plain + [marked], wider)).loaded() == bank
  if plain[at] != "donor" {
    expect base.with_text(file, quoted_table(plain + [typed[at]], wider)).loaded() fails BadInput {
      message: "two columns have the same name",
      ..,
    }
  }
}
