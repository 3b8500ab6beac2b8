import ./fixtures { cage_of, onion, plot_at }
import ./planting { Flowering }
import ./schedule { Request }

const bean = Crop { ..onion, species: 1, isolation: 0 }

// Fills a season with these crops, most urgent first, and says where each one went.
fn layout(plots: [Plot], cages: [Cage], crops: [Crop]) -> Text {
  ground = Field(plots, cages)
  requests = crops.map(crop => Request { crop, sowable_seasons: 1 })
  schedule.schedule(ground, [], requests, 1)[0].plantings.map(describe).join(" ")
}

fn describe(each: Planting) -> Text {
  cage = if each.spot.cage is some(used) { "+{used.name}" } else { "" }
  "{each.rank}:{each.spot.plot.name}{cage}"
}

test "rivals are kept apart by distance first, and then by cages" {
  plots = [plot_at(0), plot_at(20), plot_at(40), plot_at(200)]
  expect layout(plots, [cage_of(20)], [onion, onion, onion, onion]) == "0:x0 1:x200 2:x20+cage20"
}

test "samples that flower at different times can be neighbors" {
  later = Crop { ..onion, flowering: Flowering { first: 91, last: 120 } }
  expect layout([plot_at(0), plot_at(20)], [], [onion, later]) == "0:x0 1:x20"
}

test "the last plot goes to the most urgent sample that can use it" {
  expect layout([plot_at(0), plot_at(20)], [], [onion, onion, bean, bean]) == "0:x0 2:x20"
}

test "a planting takes the smallest plot and cage that it fits" {
  plots = [plot_at(0, 9), plot_at(20, 1.99), plot_at(40, 2), plot_at(60, 3)]
  cages = [cage_of(90), cage_of(19), cage_of(30)]
  expect layout(plots, cages, [onion, onion]) == "0:x40 1:x60+cage30"
}

test "an empty field grows nothing" { expect layout([], [cage_of(20)], [onion]) == "" }

test "a planting moves over, rather than leave the next plot to a less urgent sample" {
  plots = [plot_at(60), plot_at(0), plot_at(120)]
  expect layout(plots, [], [onion, onion, bean, bean]) == "0:x120 1:x0 2:x60"
}

test "a small planting takes the cage that its rival is too large for" {
  plots = [plot_at(0), plot_at(20)]
  expect layout(plots, [cage_of(20)], [onion, Crop { ..onion, area: 50 }]) == "0:x20+cage20 1:x0"
}

test "nothing moves for a less urgent sample once a more urgent one was turned away" {
  plots = [plot_at(60), plot_at(0), plot_at(120)]
  wide_ranging = Crop { ..bean, species: 2, crosses_with: [0, 1], isolation: 500 }
  expect layout(plots, [], [onion, wide_ranging, onion]) == "0:x60"
}

test "a planting that's moved into a cage gets a plot that holds it" {
  plots = [plot_at(0, 2), plot_at(20, 3), plot_at(40, 5)]
  crops = [onion, Crop { ..onion, area: 50 }]
  expect layout(plots, [cage_of(30)], crops) == "0:x20+cage30 1:x40"
  expect layout(plots, [cage_of(30.0001)], crops) == "0:x0"
}

test "a planting that's moved gets the smaller of two cages, if its new plot only holds that" {
  // The leek needs a cage anywhere, and the wind rules out the plot at 20 m for it.
  leek = Crop { ..onion, species: 2, crosses_with: [0], isolation: 500 }
  wild_leek = Crop { ..onion, species: 3, crosses_with: [2], pollinator: :wind }
  plots = [plot_at(0, 2), plot_at(-350, 2), plot_at(20, 2), plot_at(200, 4)]
  expect layout(plots, [cage_of(40), cage_of(20)], [onion, wild_leek, onion, leek])
    == "0:x0 1:x-350 2:x20+cage20 3:x200+cage40"
}
