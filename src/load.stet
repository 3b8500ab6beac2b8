// Turns the curator's tables into a Bank, or fails with the first mistake in them.
import csv { Csv }
import time { Date }
import ./bank { Bank, Growing, Sample, can_all_flower }
import ./field { Area, Cage, Coordinate, Distance, Field, Plot, Side, no_cage }
import ./mistakes { Place }
import ./names { NamedList, Names, name_key }
import ./planting {
  Crop, Day, Flowering, LifeCycle, Pollinator, Spot, can_grow_together, is_large_enough,
}
import ./sowing { Percent, PlantCount, SeedCount, Stand, Stock }
import ./tables { ColumnRules, Table }
import ./viability { GerminationTest, Sigma }

pub data Tables {
  species: Table,
  samples: Table,
  tests: Table,
  plots: Table,
  cages: Table,
  growing: Table? = none,
}

data SpeciesRow is Csv {
  species: Text,
  crosses_with: Text?,
  pollinator: Pollinator,
  isolation_m: Distance,
  flowers_from: Day,
  flowers_to: Day,
  threshold: Percent,
  sigma_years: Sigma,
  plants: PlantCount,
  survival: Percent,
  area_m2: Area,
  life_cycle: LifeCycle?,
}

// A blank threshold takes the species' value, and so does a blank pair of flowering days.
data SampleRow is Csv {
  sample: Text,
  species: Text,
  seeds: SeedCount,
  reserve: SeedCount,
  threshold: Percent?,
  flowers_from: Day?,
  flowers_to: Day?,
}

data TestRow is Csv { sample: Text, date: Date, tested: SeedCount, germinated: SeedCount }

data PlotRow is Csv { plot: Text, x_m: Coordinate, y_m: Coordinate, width_m: Side, length_m: Side }

data CageRow is Csv { cage: Text, area_m2: Area }

data GrowingRow is Csv { sample: Text, plot: Text, cage: Text? }

data Species { row: SpeciesRow, crop: Crop }

pub fn load(tables: Tables, start: Date) -> Bank {
  // Otherwise the same ground could be booked twice, under two names.
  claim if succeeds { are_separate(result.field.plots) }
  claim if succeeds {
    can_all_flower(result.field.plots, result.field.cages, result.growing)
  }

  species = load_species(tables.species)
  var samples = load_samples(tables.samples, species)
  load_tests(tables.tests, edit samples, start)
  plots = load_plots(tables.plots)
  cages = load_cages(tables.cages)
  growing: List<Growing> = if tables.growing is some(source) {
    load_growing(source, samples, plots, cages)
  } else {
    []
  }

  Bank {
    samples: without_growing(samples.into_items(), growing),
    growing,
    field: Field(plots.items, cages.items),
    has_biennial_species: species.items.any(each => each.crop.life_cycle is :biennial),
  }
}

fn without_growing(take samples: List<Sample>, growing: [Growing]) -> List<Sample> {
  if growing.is_empty() { return samples }
  in_the_ground = Set.of(growing.map(each => each.sample.name[..]))
  samples.retain(sample => not in_the_ground.has(sample.name))
  samples
}

fn load_species(source: Table) -> NamedList<Species> {
  var rows = NamedList<(SpeciesRow, Place)>("species")
  source.each_row<SpeciesRow>(
    (row, place) => rows.add(row.species, place, _ => (row, place)),
    ColumnRules { may_lack: ["life_cycle"], at_most_two_places: ["isolation_m"] },
  )

  // A row may cross with a later one, so the crops are only made once every row has been read.
  rows.map(((row, place)) => {
    relatives = (row.crosses_with else "").split(';').filter(name => name_key(name) != "")
    crop = Crop {
      species: rows.number_of(row.species, place),
      crosses_with: relatives.map(name => rows.number_of(name.trim(), place)),
      pollinator: row.pollinator,
      isolation: row.isolation_m,
      flowering: flowering(row.flowers_from, row.flowers_to, place),
      area: row.area_m2,
      life_cycle: row.life_cycle else :annual,
    }

    Species { row, crop }
  })
}

fn flowering(first: Day, last: Day, place: Place) -> Flowering {
  if first > last {
    fail place.mistake("flowering ends on day {last}, before it starts on day {first}")
  }

  Flowering { first, last }
}

fn load_samples(source: Table, species: NamedList<Species>) -> NamedList<Sample> {
  var samples = NamedList<Sample>("sample")
  source.each_row<SampleRow>((row, place) => {
    samples.add(row.sample, place, _ => row.to_sample(species.get(row.species, place), place))
  })

  samples
}

fn SampleRow.to_sample(self, species: Species, place: Place) -> Sample {
  usual = species.row
  own_flowering = match (@flowers_from, @flowers_to) {
    (some(first), some(last)) => flowering(first, last, place)
    (none, none) => species.crop.flowering
    else => fail place.mistake("give both flowers_from and flowers_to, or neither")
  }

  Sample {
    name: @sample,
    species: usual.species,
    stock: Stock { seeds: @seeds, reserve: @reserve },
    threshold: @threshold else usual.threshold,
    sigma: usual.sigma_years,
    tests: [],
    stand: Stand { plants: usual.plants, survival: usual.survival },
    crop: Crop { ..species.crop, flowering: own_flowering },
  }
}

// Gives each sample its tests.
fn load_tests(source: Table, edit samples: NamedList<Sample>, start: Date) {
  source.each_row<TestRow>((row, place) => {
    edit sample = samples.get(row.sample, place)
    sample.tests.push(row.to_test(start, place))
  })
}

fn TestRow.to_test(self, start: Date, place: Place) -> GerminationTest {
  if @tested == 0 { fail place.mistake("no seeds were tested") }
  if @germinated > @tested { fail place.mistake("more seeds germinated than were tested") }
  if @date > start {
    fail place.mistake("the test is dated after the plan's start, {start}")
  }

  GerminationTest { date: @date, tested: @tested, germinated: @germinated }
}

spec fn are_separate(plots: [Plot]) -> Bool {
  every i, plot in plots {
    every j, other in plots { i == j or not plot.overlaps(other) }
  }
}

fn load_plots(source: Table) -> NamedList<Plot> {
  claim if succeeds { are_separate(result.items) }

  var plots = NamedList<Plot>("plot")
  source.each_row<PlotRow>((row, place) => {
    plots.add(row.plot, place, above => row.to_plot(above, place))
  })

  plots
}

fn PlotRow.to_plot(self, above: [Plot], place: Place) -> Plot {
  plot = Plot { name: @plot, x: @x_m, y: @y_m, width: @width_m, length: @length_m }
  if above.first_where(other => other.overlaps(plot)) is some(other) {
    fail place.mistake("the plot \"{plot.name}\" overlaps \"{other.name}\"")
  }

  plot
}

fn load_cages(source: Table) -> NamedList<Cage> {
  var cages = NamedList<Cage>("cage")
  source.each_row<CageRow>((row, place) => cages.add(row.cage, place, _ => row.to_cage(place)))
  cages
}

fn CageRow.to_cage(self, place: Place) -> Cage {
  if name_key(@cage) == no_cage {
    fail place.mistake("a cage can't be named \"{no_cage}\", which means no cage in the plan")
  }

  Cage { name: @cage, area: @area_m2 }
}

fn load_growing(
  source: Table,
  samples: NamedList<Sample>,
  plots: NamedList<Plot>,
  cages: NamedList<Cage>,
) -> List<Growing> {
  claim if succeeds { can_all_flower(plots.items, cages.items, result) }

  var growing = List<Growing>()
  var listed = Names("sample"), plots_in_use = Names("plot"), cages_in_use = Names("cage")
  source.each_row<GrowingRow>((row, place) => {
    sample = samples.get(row.sample, place)
    listed.add(row.sample, place)
    var spot = Spot { plot: plots.get(row.plot, place), cage: none }
    plots_in_use.add(row.plot, place)
    if row.cage is some(name) and not ["", no_cage].has(name_key(name)) {
      spot.cage = cages.get(name, place)
      cages_in_use.add(name, place)
    }

    growing.push(checked_growing(sample, spot, growing, place))
  })

  growing
}

// Fails unless the sample can flower on this spot, along with those on the lines above.
fn checked_growing(sample: Sample, spot: Spot, above: [Growing], place: Place) -> Growing {
  claim if succeeds {
    result.spot == spot
      and is_large_enough(spot.plot, spot.cage, result.sample.crop)
      and every other in above {
        can_grow_together(other.planting(), result.planting())
          and can_grow_together(result.planting(), other.planting())
      }
  }

  name = sample.name
  plot = spot.plot
  if sample.crop.life_cycle is :annual { fail place.mistake("the sample \"{name}\" is an annual") }
  if sample.crop.area > plot.area() {
    fail place.mistake("the plot \"{plot.name}\" is too small for \"{name}\"")
  }

  if spot.cage is some(cage) {
    if sample.crop.area > cage.area {
      fail place.mistake("the cage \"{cage.name}\" is too small for \"{name}\"")
    }

    if not plot.holds(cage) {
      fail place.mistake("the cage \"{cage.name}\" is too large for the plot \"{plot.name}\"")
    }
  }

  growing = Growing { sample, spot }
  planting = growing.planting()
  if above.first_where(other => not can_grow_together(other.planting(), planting)) is some(other) {
    fail place.mistake("the sample \"{name}\" isn't kept apart from \"{other.sample.name}\"")
  }

  growing
}
