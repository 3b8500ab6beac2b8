import random
import ./fixtures { bean, cage_of, describe, onion, plot_at }
import ./planting { Flowering }
import ./schedule { Request }

// Fills a season with these crops, most urgent first, and says where each one went.
fn layout(plots: [Plot], cages: [Cage], crops: [Crop]) -> Text {
  ground = Field(plots, cages)
  requests = crops.map(crop => Request { crop, sowable_seasons: 1 })
  schedule.schedule(ground, [], requests, 1)[0].plantings.map(describe).join(" ")
}

test "rivals are kept apart by distance first, and then by cages" {
  plots = [plot_at(0), plot_at(20), plot_at(40), plot_at(200)]
  expect layout(plots, [cage_of(20)], [onion, onion, onion, onion]) == "0:x0 1:x200 2:x20+cage20"
}

test "samples that flower at different times can be neighbors" {
  later = Crop { ..onion, flowering: Flowering { first: 91, last: 120 } }
  expect layout([plot_at(0), plot_at(20)], [], [onion, later]) == "0:x0 1:x20"
}

test "the last plot goes to the most urgent sample that can use it" {
  expect layout([plot_at(0), plot_at(20)], [], [onion, onion, bean, bean]) == "0:x0 2:x20"
}

test "a planting takes the smallest plot and cage that it fits" {
  plots = [plot_at(0, 9), plot_at(20, 1.99), plot_at(40, 2), plot_at(60, 3)]
  cages = [cage_of(90), cage_of(19), cage_of(30)]
  expect layout(plots, cages, [onion, onion]) == "0:x40 1:x60+cage30"
}

test "an empty field grows nothing" { expect layout([], [cage_of(20)], [onion]) == "" }

test "a planting moves over, rather than leave the next plot to a less urgent sample" {
  plots = [plot_at(60), plot_at(0), plot_at(120)]
  expect layout(plots, [], [onion, onion, bean, bean]) == "0:x120 1:x0 2:x60"
}

test "a small planting takes the cage that its rival is too large for" {
  plots = [plot_at(0), plot_at(20)]
  expect layout(plots, [cage_of(20)], [onion, Crop { ..onion, area: 50 }]) == "0:x20+cage20 1:x0"
}

test "nothing moves for a less urgent sample once a more urgent one was turned away" {
  plots = [plot_at(60), plot_at(0), plot_at(120)]
  wide_ranging = Crop { ..bean, species: 2, crosses_with: [0, 1], isolation: 500 }
  expect layout(plots, [], [onion, wide_ranging, onion]) == "0:x60"
}

test "a planting that's moved into a cage gets a plot that holds it" {
  plots = [plot_at(0, 2), plot_at(20, 3), plot_at(40, 5)]
  crops = [onion, Crop { ..onion, area: 50 }]
  expect layout(plots, [cage_of(30)], crops) == "0:x20+cage30 1:x40"
  expect layout(plots, [cage_of(30.0001)], crops) == "0:x0"
}

test "a planting that's moved gets the smaller of two cages, if its new plot only holds that" {
  // The leek needs a cage anywhere, and the wind rules out the plot at 20 m for it.
  leek = Crop { ..onion, species: 2, crosses_with: [0], isolation: 500 }
  wild_leek = Crop { ..onion, species: 3, crosses_with: [2], pollinator: :wind }
  plots = [plot_at(0, 2), plot_at(-350, 2), plot_at(20, 2), plot_at(200, 4)]
  expect layout(plots, [cage_of(40), cage_of(20)], [onion, wild_leek, onion, leek])
    == "0:x0 1:x-350 2:x20+cage20 3:x200+cage40"
}

// Returns every safe way to plant a crop among the others, best first.
fn model_choices(ground: Field, others: [Planting], rank: Int, crop: Crop) -> List<Planting> {
  var cages: List<Cage?> = [none], choices = List<Planting>()
  for cage in ground.cages.filter(cage => crop.area <= cage.area) { cages.push(cage) }
  for cage in cages {
    for plot in ground.plots {
      if crop.area <= plot.area()
          and plot.holds(cage)
          and not others.any(other => is_in_the_way(other, crop, plot, cage)) {
        choices.push(Planting { rank, crop, spot: Spot { plot, cage } })
      }
    }
  }

  choices
}

// Tries every spot, and then every pair of spots with each planting, from the least urgent.
fn model_added(ground: Field, plantings: [Planting], rank: Int, crop: Crop) -> List<Planting>? {
  if model_choices(ground, plantings, rank, crop).first() is some(added) {
    return plantings + [added]
  }

  for at, mover in reverse plantings {
    others = plantings.filter(other => other.rank != mover.rank)
    for added in model_choices(ground, others, rank, crop) {
      moved = model_choices(ground, others + [added], mover.rank, mover.crop).first() else continue
      return plantings[..at] + [moved] + plantings[at + 1..] + [added]
    }
  }

  none
}

fn draw_field(edit rng: random.Rng) -> Field {
  columns = rng.between(4, 30)
  plots = List.filled_by(200, n => Plot {
    name: "p{n}",
    x: field.Meters.units(n % columns * 500),
    y: field.Meters.units(n / columns * 1100),
    width: 4,
    length: field.Meters.units([300, 500, 1000][rng.below(3)]),
  })

  cages = List.filled_by(rng.below(4), n => Cage {
    name: "c{n}",
    area: if rng.chance(0.5) { 12 } else { 20 },
  })

  Field(plots, cages)
}

fn draw_species(edit rng: random.Rng, species: Size) -> Crop {
  Crop {
    ..onion,
    species,
    crosses_with: [0],
    pollinator: if rng.chance(0.5) { :insects } else { :wind },
    isolation: field.Meters.units([200, 500, 700, 1500][rng.below(4)]),
    area: if species > 0 and rng.chance(0.5) { 20 } else { 10 },
  }
}

test "by a plain model, the same planting is moved to the same spot in a large field" {
  set_time_limit(120s)
  var rng = random.new(each(0..24))
  ground = draw_field(edit rng)
  kinds = List.filled_by(rng.between(1, 3), species => draw_species(edit rng, species))
  spread = [1, 20, 60][rng.below(3)]

  var plantings = List<Planting>(), refused = 0
  while refused < 3 {
    first = 1 + rng.below(spread)
    flowering = Flowering { first, last: first + rng.between(10, 20) }
    crop = Crop { ..kinds[rng.below(kinds.size)], flowering }
    rank = plantings.size
    added = with_added(Layout(ground, plantings), 0, Candidate { rank, crop })
    expect added == model_added(ground, plantings, rank, crop)
    if added is some(more) { plantings = more } else { refused += 1 }
  }
}
