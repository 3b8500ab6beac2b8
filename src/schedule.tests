import ./field { Cage, Plot }
import ./fixtures { bean, cage_of, describe, leek, onion, plot_at }
import ./planting { Flowering, LifeCycle, Pollinator }

fn planted(ground: Field, requests: [Request], season_count: Size) -> List<List<Planting>> {
  schedule(ground, [], requests, season_count)[..season_count].map(layout => copy layout.plantings)
}

fn ranks_by_season(plots: [Plot], requests: [Request]) -> Text {
  seasons = planted(Field(plots, []), requests, 3)
  "{seasons.map(plantings => plantings.map(each => each.rank))}"
}

const request = Request { crop: onion, sowable_seasons: 3 }

test "rivals take turns, most urgent first, and each is sown once" {
  plots = [plot_at(0), plot_at(20)]
  expect ranks_by_season(plots, [request, request]) == "[[0], [1], []]"
  expect ranks_by_season(plots, [request, request, request, request]) == "[[0], [1], [2]]"
}

test "a sample whose seed has given out doesn't hold up the next" {
  dying = Request { ..request, sowable_seasons: 1 }
  expect ranks_by_season([plot_at(0)], [request, dying, request]) == "[[0], [2], []]"
}

test "a sample that fits no plot doesn't stop others from moving over" {
  huge = Request { ..request, crop: Crop { ..onion, area: 1000 } }
  plots = [plot_at(60), plot_at(0), plot_at(120)]
  expect ranks_by_season(plots, [request, huge, request]) == "[[0, 2], [], []]"
}

// Plans two seasons, and says what stands in them and in the next.
fn standing(plots: [Plot], cages: [Cage], crops: [Crop]) -> List<Text> {
  ground = Field(plots, cages)
  requests = crops.map(crop => Request { ..request, crop })
  schedule(ground, [], requests, 2).map(layout => layout.plantings.map(describe).join(" "))
}

const parsley = Crop { ..bean, species: 2, life_cycle: :biennial }

test "a biennial holds its plot for two seasons, even past the plan's last" {
  expect standing([plot_at(0)], [], [leek, bean]) == ["(0:x0)", "0:x0", ""]
  expect standing([plot_at(0)], [], [bean, leek]) == ["0:x0", "(1:x0)", "1:x0"]
}

test "a biennial only needs its distance or its cage when it flowers" {
  plots = [plot_at(0), plot_at(20), plot_at(40), plot_at(60)]
  expect standing(plots, [], [leek, onion, onion]) == ["(0:x0) 1:x20", "0:x0", ""]
  expect standing(plots, [cage_of(20)], [leek, leek, onion, onion])
    == ["(0:x0) (1:x20) 2:x40 3:x60+cage20", "0:x0 1:x20+cage20", ""]
}

test "a biennial waits rather than take what a more urgent sample gets in the next season" {
  plots = [plot_at(0), plot_at(20), plot_at(40)]
  expect standing(plots, [], [onion, onion, leek]) == ["0:x0", "1:x0 (2:x20)", "2:x20"]
  expect standing(plots, [], [onion, onion, parsley]) == ["0:x0 (2:x20)", "1:x0 2:x20", ""]
  expect standing(plots, [cage_of(20)], [onion, onion, onion, onion, leek])
    == ["0:x0 1:x20+cage20", "2:x0 3:x20+cage20 (4:x40)", "4:x40"]
}

test "a biennial isn't moved, and nothing is moved for one" {
  // Each time, the last sample would fit if the one on x0 in the second season took the cage.
  plots = [plot_at(0, 2), plot_at(20, 3), plot_at(40, 5)]
  large = Crop { ..onion, area: 50 }
  expect standing(plots, [cage_of(30)], [leek, large, large]) == ["(0:x0) 1:x40", "0:x0", ""]
  expect standing(plots, [cage_of(30)], [onion, onion, onion, Crop { ..leek, area: 50 }])
    == ["0:x0 1:x20+cage30", "2:x0 (3:x40)", "3:x40"]
}

// In the second season, the last onion only fits if the first there moves from x60 to an end.
fn second_season_with(biennial: Crop) -> Text {
  ground = Field([plot_at(60, 2), plot_at(0, 3), plot_at(120, 3), plot_at(70, 9)], [])
  wide_ranging = Crop { ..onion, isolation: 500, area: 90 }
  requests = [
    Request { ..request, crop: wide_ranging },
    request,
    Request { crop: biennial, sowable_seasons: 1 },
    request,
  ]
  schedule(ground, [], requests, 2)[1].plantings.map(describe).join(" ")
}

test "nothing moves in the season that kept a more urgent biennial from flowering" {
  expect second_season_with(leek) == "1:x60"
}

test "a biennial that had no plot to be sown on doesn't stop moves in the next season" {
  expect second_season_with(Crop { ..leek, area: 90 }) == "1:x120 3:x0"
}

// The model below works in whole meters, on small fields where samples often compete.
type Few = Int where 0 <= it <= 3

data Drawn {
  species: Few,
  crosses_with: Few,
  pollinator: Pollinator,
  isolation: Few,
  first_day: Few,
  more_days: Few,
  size: Few,
  sowable_seasons: Few,
}

fn Drawn.request(self) -> Request {
  crop = Crop {
    species: @species,
    crosses_with: [@crosses_with],
    pollinator: @pollinator,
    isolation: field.Meters.units(@isolation * 1500),
    flowering: Flowering { first: 1 + @first_day, last: 1 + @first_day + @more_days },
    area: field.SquareMeters.units((1 + @size) * 100_000),
    life_cycle: :annual,
  }

  Request { crop, sowable_seasons: @sowable_seasons }
}

// Plots are 10 m wide and stand in a row, so the gap between two is a subtraction.
fn model_conflict(a: Planting, b: Planting) -> Bool {
  related = a.crop.species == b.crop.species
    or a.crop.crosses_with[0] == b.crop.species
    or b.crop.crosses_with[0] == a.crop.species
  together = [1, 2, 3, 4, 5, 6, 7].any(day => {
    [a, b].all(each => each.crop.flowering.first <= day <= each.crop.flowering.last)
  })

  near = [a, b].any(each => (a.spot.plot.x - b.spot.plot.x).abs() - 10 < each.crop.isolation)
  caged = [a, b].any(each => each.spot.cage is not none)
    and [a, b].all(each => each.crop.pollinator is :insects)

  a.spot.plot == b.spot.plot
    or (a.spot.cage is not none and a.spot.cage == b.spot.cage)
    or (related and together and near and not caged)
}

// Returns every way to plant a crop that conflicts with none of the others.
fn model_choices(ground: Field, others: [Planting], rank: Int, crop: Crop) -> List<Planting> {
  var cages: List<Cage?> = [none], choices = List<Planting>()
  for cage in ground.cages.filter(cage => cage.area >= crop.area) { cages.push(cage) }
  for plot in ground.plots.filter(plot => plot.length.units * 1000 >= crop.area.units) {
    for cage in cages {
      if cage is some(used) and used.area.units > plot.length.units * 1000 { continue }
      choices.push(Planting { rank, crop, spot: planting.Spot { plot, cage } })
    }
  }

  choices.filter(choice => not others.any(other => model_conflict(choice, other)))
}

fn field_of(plot_sizes: [Few], cage_sizes: [Few]) -> Field {
  plots = List.filled_by(min(plot_sizes.size, 6), i => {
    plot_at(field.Meters.units(i * 2500), field.Meters.units((1 + plot_sizes[i]) * 100))
  })

  cages = List.filled_by(min(cage_sizes.size, 3), i => {
    Cage { name: "cage{i}", area: field.SquareMeters.units((1 + cage_sizes[i]) * 100_000) }
  })

  Field(plots, cages)
}

test "by a plain model, every planting is safe and no sample waits that had a spot" (
  plot_sizes: List<Few>,
  cage_sizes: List<Few>,
  drawn: List<Drawn>,
) {
  ground = field_of(plot_sizes, cage_sizes)
  requests = drawn.map(each => each.request())

  var sown = Set<Int>()
  for at, plantings in planted(ground, requests, 3) {
    for each in plantings {
      others = plantings.filter(other => other.rank != each.rank)
      expect model_choices(ground, others, each.rank, requests[each.rank].crop).has(each)
      expect at < requests[each.rank].sowable_seasons and sown.add(each.rank)
    }

    for rank, left in requests {
      if sown.has(rank) or at >= left.sowable_seasons { continue }
      more_urgent = plantings.filter(other => other.rank < rank)
      expect model_choices(ground, more_urgent, rank, left.crop).is_empty()
    }
  }
}

test "by a plain model, no single move had room for the first sample that's turned away" (
  plot_sizes: List<Few>,
  cage_sizes: List<Few>,
  drawn: List<Drawn>,
) {
  ground = field_of(plot_sizes, cage_sizes)
  crops = drawn.map(each => each.request().crop).filter(crop => ground.has_plot_of(crop.area))
  plantings = planted(ground, crops.map(crop => Request { crop, sowable_seasons: 1 }), 1)[0]

  var rank = 0
  while plantings.get(rank)?.rank == rank { rank += 1 }
  crop = crops.get(rank) else return
  for mover in plantings[..rank] {
    others = plantings[..rank].filter(other => other.rank != mover.rank)
    for added in model_choices(ground, others, rank, crop) {
      expect model_choices(ground, others + [added], mover.rank, mover.crop).is_empty()
    }
  }
}

// The open comes first, then the smallest cage, and then the smallest plot. Names and positions
// rise in the order that `field_of` lists them, so they settle ties.
fn model_preference(choice: Planting) -> (Int, Text, Int, Int) {
  spot = choice.spot
  (spot.cage?.area.units else 0, spot.cage?.name else "", spot.plot.length.units, spot.plot.x.units)
}

test "by a plain model, a planting that's added or moved gets the smallest cage and plot" (
  plot_sizes: List<Few>,
  cage_sizes: List<Few>,
  drawn: List<Drawn>,
) {
  ground = field_of(plot_sizes, cage_sizes)
  requests = drawn.map(each => Request { ..each.request(), sowable_seasons: 1 })

  var before = List<Planting>()
  for count in 1..=requests.size {
    after = planted(ground, requests[..count], 1)[0]
    for placed in after.filter(each => not before.has(each)) {
      others = after.filter(other => other.rank != placed.rank)
      choices = model_choices(ground, others, placed.rank, placed.crop)
      expect choices.min_by(model_preference) == placed
    }

    before = after
  }
}

// The rest of the model adds biennials. A Sown is a planting as it flowers, with its two seasons.
data Sown { first: Int, last: Int, planting: Planting }

fn model_sown(season: Int, planting: Planting) -> Sown {
  last = if planting.crop.life_cycle is :biennial { season + 1 } else { season }
  Sown { first: season, last, planting }
}

fn model_options(ground: Field, others: [Sown], season: Int, rank: Int, crop: Crop) -> List<Sown> {
  model_choices(ground, [], rank, crop).map(choice => model_sown(season, choice)).filter(mine => {
    others.all(other => {
      are_in_the_ground = other.first <= mine.last and mine.first <= other.last
      not (are_in_the_ground and other.planting.spot.plot == mine.planting.spot.plot)
        and not (other.last == mine.last and model_conflict(other.planting, mine.planting))
    })
  })
}

fn mixed_requests(drawn: [(Drawn, LifeCycle)]) -> List<Request> {
  drawn.map(((each, life_cycle)) => {
    Request { ..each.request(), crop: Crop { ..each.request().crop, life_cycle } }
  })
}

// Puts up to three biennials on any safe spots, which needn't be those that a plan would choose.
fn growing_in(ground: Field, drawn: [(Drawn, u8)]) -> List<Planting> {
  var growing = List<Planting>()
  for (each, pick) in drawn.first_items(3) {
    crop = Crop { ..each.request().crop, life_cycle: :biennial }
    choices = model_choices(ground, growing, already_growing, crop)
    if not choices.is_empty() { growing.push(choices[Int(pick) % choices.size]) }
  }

  growing
}

// Plans three seasons, and returns what's sown, most urgent first.
fn all_sown(ground: Field, growing: [Planting], requests: [Request]) -> List<Sown> {
  var sown = List<Sown>()
  for last, layout in schedule(ground, growing, requests, 3) {
    for planting in layout.plantings.filter(each => each.is_flowering) {
      first = if planting.crop.life_cycle is :biennial { last - 1 } else { last }
      sown.push(Sown { first, last, planting })
    }
  }

  sown.sorted_by(each => each.planting.rank)
}

test "by a plain model, annuals and biennials are safe, and each gets its first free season" (
  plot_sizes: List<Few>,
  cage_sizes: List<Few>,
  last_year: List<(Drawn, u8)>,
  drawn: List<(Drawn, LifeCycle)>,
) {
  ground = field_of(plot_sizes, cage_sizes)
  growing = growing_in(ground, last_year)
  requests = mixed_requests(drawn)
  sown = all_sown(ground, growing, requests)
  expect sown.filter(each => each.planting.rank < 0) == growing.map(each => model_sown(-1, each))

  for rank, asked in requests {
    more_urgent = sown.filter(each => each.planting.rank < rank)
    own = sown.filter(each => each.planting.rank == rank)
    expect own.size <= 1

    for season in 0..(own.first()?.first else asked.sowable_seasons) {
      expect model_options(ground, more_urgent, season, rank, asked.crop).is_empty()
    }

    for each in own {
      expect 0 <= each.first < asked.sowable_seasons
      expect model_options(ground, more_urgent, each.first, rank, asked.crop).has(each)
    }
  }
}

test "by a plain model, a biennial gets the smallest cage and plot, and only annuals make room" (
  plot_sizes: List<Few>,
  cage_sizes: List<Few>,
  drawn: List<(Drawn, LifeCycle)>,
) {
  ground = field_of(plot_sizes, cage_sizes)
  requests = mixed_requests(drawn)

  var before = List<Sown>()
  for count in 1..=requests.size {
    after = all_sown(ground, [], requests[..count])
    changed = after.filter(each => not before.has(each))
    expect changed.size <= 1
      or (changed.size == 2 and changed.all(each => each.planting.crop.life_cycle is :annual))

    for placed in changed {
      others = after.filter(other => other != placed)
      options =
        model_options(ground, others, placed.first, placed.planting.rank, placed.planting.crop)
      expect options.min_by(each => model_preference(each.planting)) == placed
    }

    before = after
  }
}
