// Values that several modules' tests start from.
import time { Date }
import ./bank { Sample }
import ./calendar { Calendar }
import ./field { Area, Cage, Coordinate, Plot, Side }
import ./planting { Crop, Flowering, Planting }
import ./sowing { SeedCount, Stand, Stock }
import ./viability { GerminationTest }

pub const onion = Crop {
  species: 0,
  crosses_with: [],
  pollinator: :insects,
  isolation: 100,
  flowering: Flowering { first: 60, last: 90 },
  area: 20,
  life_cycle: :annual,
}

// It needs no distance, even from another bean.
pub const bean = Crop { ..onion, species: 1, isolation: 0 }

// A biennial that can cross with the onion.
pub const leek = Crop { ..onion, species: 4, crosses_with: [0], life_cycle: :biennial }

// Returns a plot that's 10 m wide, in a row along the x axis.
pub fn plot_at(x: Coordinate, length: Side = 10) -> Plot {
  Plot { name: "x{x.to_int(:down)}", x, y: 0, width: 10, length }
}

pub fn cage_of(area: Area) -> Cage { Cage { name: "cage{area.to_int(:down)}", area } }

// Gives a planting's rank, plot and any cage. A biennial's first year is in brackets.
pub fn describe(each: Planting) -> Text {
  cage = if each.spot.cage is some(used) { "+{used.name}" } else { "" }
  text = "{each.rank}:{each.spot.plot.name}{cage}"
  if each.is_flowering { text } else { "({text})" }
}

pub const start = Date { year: 2027, month: 3, day: 1 }

pub fn three_seasons() -> Calendar { Calendar.of(start, 3) else panic("those are dates") }

// Returns an onion sample of which this many seeds in 100 germinated on the plan's first day.
pub fn sample_of(name: Str, germinated: Int, spare: SeedCount = 5000) -> Sample {
  Sample {
    name,
    species: "onion",
    stock: Stock { seeds: 500 + spare, reserve: 500 },
    threshold: 85,
    sigma: 10.0,
    tests: [GerminationTest { date: start, tested: 100, germinated }],
    stand: Stand { plants: 100, survival: 80 },
    crop: onion,
  }
}
