import ./fixtures { cage_of, onion, plot_at }

test "crops are rivals if they share even one day of flowering" {
  expect onion.is_rival(Crop { ..onion, flowering: Flowering { first: 90, last: 120 } })
  expect not onion.is_rival(Crop { ..onion, flowering: Flowering { first: 91, last: 120 } })
}

test "two species cross if either names the other" {
  shallot = Crop { ..onion, species: 1, crosses_with: [0] }
  expect onion.is_rival(shallot) and shallot.is_rival(onion)
  expect not onion.is_rival(Crop { ..onion, species: 2, crosses_with: [1] })
}

test "the longer of two isolation distances applies" {
  rival = Planting { rank: 0, crop: onion, spot: Spot { plot: plot_at(0), cage: none } }
  crop = Crop { ..onion, isolation: 5 }
  expect crop.is_isolated(plot_at(110), false, rival)
  expect not crop.is_isolated(plot_at(109.99), false, rival)
}

test "one cage is enough, unless the wind carries either one's pollen" {
  rival = Planting { rank: 0, crop: onion, spot: Spot { plot: plot_at(0), cage: cage_of(20) } }
  expect onion.is_isolated(plot_at(10), false, rival)

  windblown = Crop { ..onion, pollinator: :wind }
  expect not windblown.is_isolated(plot_at(10), true, rival)
  expect not onion.is_isolated(plot_at(10), true, Planting { ..rival, crop: windblown })
}
