// How growing.csv is loaded, and checked against the other tables.
import ./fixtures
import ./mistakes { BadInput }
import ./plan
import ./test_bank { TestBank, TestSpecies, sample }

const leek = TestSpecies {
  name: "Leek",
  isolation_m: "100",
  flowers: "60,90",
  sigma_years: 10.0,
  area_m2: 20.0,
  life_cycle: "biennial",
}

// Its leeks and beets need 20 m², and 100 m between them.
pub const leeks_and_beets = TestBank {
  species: [
    leek,
    TestSpecies { ..leek, name: "Beet", pollinator: "wind" },
    TestSpecies { ..leek, name: "Bean", isolation_m: "0", life_cycle: "" },
  ],
  samples: [
    sample("L1", reserve: 0),
    sample("L2", reserve: 0),
    sample("Later", reserve: 0, flowers: "91,99"),
    sample("B1", species: "Beet", reserve: 0),
    sample("B2", species: "Beet", reserve: 0),
    sample("Annual", species: "Bean", reserve: 0),
  ],
  seeds: 9,
  plots: ["P1,0,0,4,5", "Near,103.99,0,4,9", "Far,-104,0,4,5", "Tiny,0,9,1,19.99"],
  cages: ["Large,20.0001", "C1,20", "Small,19.9999"],
}

test "a growing sample gets just its plot and cage, and is no longer one to sow" {
  nothing = each("", "-", " - ", "\u{200e}", "-\u{a0}")
  bank = leeks_and_beets.with_text(
    :growing,
    "Cage,notes,sample,plot\nlarge,,l2,NEAR\n{nothing},,L1,p1\n{nothing},,B1,far",
  ).loaded()
  expect bank.growing.map(each => {
    "{each.sample.name} {each.spot.plot.name} {each.spot.cage?.name else "open"}"
  }) == ["L2 Near Large", "L1 P1 open", "B1 Far open"]

  expect bank.samples.map(each => copy each.name) == ["Later", "B2", "Annual"]
}

test "what's growing has to be known, and to be listed once" {
  expect leeks_and_beets.with_more(:growing, "L3,P1,").mistake()
    == `growing, line 2: there's no sample "L3"`
  expect leeks_and_beets.with_more(:growing, "L1,P2,").mistake()
    == `growing, line 2: there's no plot "P2"`
  expect leeks_and_beets.with_more(:growing, "L1,,").mistake()
    == `growing, line 2: there's no plot ""`
  expect leeks_and_beets.with_more(:growing, "L1,P1,C2").mistake()
    == `growing, line 2: there's no cage "C2"`
  expect leeks_and_beets.with_more(:growing, "L1,P1,\nl1,Far,").mistake()
    == `growing, line 3: the sample "l1" is listed twice`
  expect leeks_and_beets.with_more(:growing, "L1,P1,\nB1,p1,").mistake()
    == `growing, line 3: the plot "p1" is listed twice`
  expect leeks_and_beets.with_more(:growing, "L1,P1,C1\nB1,Far,c1").mistake()
    == `growing, line 3: the cage "c1" is listed twice`
  expect leeks_and_beets.with_text(:growing, "sample,plot\nL1,P1").loaded() fails BadInput {
    message: "the column cage is missing",
    ..,
  }
}

test "what's growing has to be a biennial, on a plot and in a cage that fit" {
  expect leeks_and_beets.with_more(:growing, "Annual,P1,").mistake()
    == `growing, line 2: the sample "Annual" is an annual`
  expect leeks_and_beets.with_more(:growing, "L1,Tiny,").mistake()
    == `growing, line 2: the plot "Tiny" is too small for "L1"`
  expect leeks_and_beets.with_more(:growing, "L1,P1,Small").mistake()
    == `growing, line 2: the cage "Small" is too small for "L1"`
  expect leeks_and_beets.with_more(:growing, "L1,P1,Large").mistake()
    == `growing, line 2: the cage "Large" is too large for the plot "P1"`
  expect leeks_and_beets.with_more(:growing, "L1,P1,C1").mistake() == "no mistake"
}

test "growing samples have to be kept apart, by distance, a cage or their flowering days" {
  expect leeks_and_beets.with_more(:growing, "L1,P1,\nB1,Far,\nL2,Near,\nL3,P9,").mistake()
    == `growing, line 4: the sample "L2" isn't kept apart from "L1"`
  expect leeks_and_beets.with_more(:growing, "B2,P1,C1\nB1,Near,Large").mistake()
    == `growing, line 3: the sample "B1" isn't kept apart from "B2"`

  rows = each("L1,P1,\nL2,Far,", "L1,P1,C1\nL2,Near,", "L1,P1,\nLater,Near,", "B1,P1,C1\nB2,Far,")
  expect leeks_and_beets.with_more(:growing, rows).mistake() == "no mistake"
}

test "a damaged growing.csv is refused or planned, and never crashes" (
  position: u8,
  new_byte: u8?,
) {
  var damaged = copy "sample,plot,cage\nL1,P1,C1\nL2,Near,-\nB1,Far,\n".bytes
  at = Int(position) % damaged.size
  if new_byte is some(byte) { damaged[at] = byte } else { damaged.truncate(at) }
  bank = leeks_and_beets.with_text(:growing, damaged.utf8_lossy()).loaded() catch _ { return }
  _ = plan.make_plan(bank, fixtures.three_seasons())
}
