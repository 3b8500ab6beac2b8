const stand = Stand { plants: 100, survival: 80 }

test "poorer germination takes more seed" {
  stock = Stock { seeds: 5000, reserve: 500 }
  expect sow(stock, stand, 10_000)?.seeds == 125
  expect sow(stock, stand, 5_000)?.seeds == 250
  expect sow(stock, stand, 3_300)
    == Sowing { seeds: 379, germination: 3_300, expected_plants: 100, is_short: false }
}

test "a planting is short rather than take one seed of the reserve" {
  expect sow(Stock { seeds: 750, reserve: 500 }, stand, 5_000)?.is_short == false
  expect sow(Stock { seeds: 749, reserve: 500 }, stand, 5_000)
    == Sowing { seeds: 249, germination: 5_000, expected_plants: 99, is_short: true }
}

test "nothing is sown when no plant is expected" {
  expect sow(Stock { seeds: 5000, reserve: 500 }, stand, 0) is none
  expect sow(Stock { seeds: each(0, 499, 500, 501), reserve: 500 }, stand, 10_000) is none
}

test "the less spare seed there is, the better it has to germinate" {
  expect lowest_germination(Stock { seeds: 750, reserve: 500 }, stand) == 5_000
  expect lowest_germination(Stock { seeds: 625, reserve: 500 }, stand) == 10_000
  expect lowest_germination(Stock { seeds: each(0, 500, 624), reserve: 500 }, stand) is none
}
