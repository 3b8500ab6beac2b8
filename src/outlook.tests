import ./fixtures { sample_of, three_seasons }

fn outlook_of(sample: Sample) -> Outlook {
  assess(sample, three_seasons()) else panic("it has a test")
}

test "a sample at its threshold is in time for the first season, and one below it isn't" {
  expect not outlook_of(sample_of("a", 85)).is_late_in(three_seasons(), 0)
  expect outlook_of(sample_of("a", 85)).is_late_in(three_seasons(), 1)
  expect outlook_of(sample_of("a", 84)).is_late_in(three_seasons(), 0)
}

test "a sample is only offered for sowing if it can't wait until after the plan" {
  // These are 0.245 and 0.304 probits above the threshold, and lose 0.1 a year.
  expect outlook_of(sample_of("a", 90)).sowings.map(sown => sown.seeds) == [139, 142, 146]
  expect outlook_of(sample_of("a", 91)).sowings.is_empty()
}

test "a sample falls due early if its spare seed is about to be too little" {
  running_out = outlook_of(sample_of("a", 95, spare: 134))
  expect running_out.cause is :seed_count
  expect running_out.sowings.map(sown => sown.is_short) == [false, false, true]
  expect outlook_of(sample_of("a", 95, spare: 100)).days_left == 0
}

test "germination is named as the cause unless the seed runs out on an earlier day" {
  // 148 spare seeds give a full stand down to 84.46%, and 147 down to 85.04%.
  expect outlook_of(sample_of("a", 90, spare: 148)).cause is :germination
  expect outlook_of(sample_of("a", 90, spare: 147)).cause is :seed_count
  expect outlook_of(sample_of("a", 85, spare: 0)).cause is :seed_count
  expect outlook_of(sample_of("a", 84, spare: 0)).cause is :germination
}

test "sowings stop when no plant is expected" {
  expect outlook_of(sample_of("a", 2, spare: 90)).sowings.size == 2
  expect outlook_of(sample_of("a", 0)).sowings.is_empty()
}

type Germinated = Int where 0 <= it <= 100
type Spare = Int where 0 <= it <= 300

test "a sowing that's in time is above the threshold and never short" (
  germinated: Germinated,
  spare: Spare,
) {
  outlook = outlook_of(sample_of("a", germinated, spare))
  for season, sown in outlook.sowings {
    expect outlook.is_late_in(three_seasons(), season)
      == (sown.is_short or sown.germination < 8_500)
  }
}
