import ./fixtures { leek, onion, plot_at, sample_of, three_seasons }
import ./planting { Spot }
import ./report

// Plans three seasons on one plot, and gives a line for each sample.
fn fates(samples: List<Sample>) -> List<Text> {
  plan = make_plan(Bank { samples, field: Field([plot_at(0)], []) }, three_seasons())
  plan.entries.map(describe) + plan.untested.map(sample => "{sample.name} untested")
}

fn describe(entry: Entry) -> Text {
  fate = match entry.fate {
    :sown(booking) => "season {booking.season}"
    :unsown(obstacle) => "{obstacle.name}"
    :not_due => "not due"
  }

  "{entry.outlook.sample.name} {fate}{if entry.is_late(three_seasons()) { ", late" } else { "" }}"
}

test "samples are sown in the order that they fall due, whatever order they're listed in" {
  samples = [
    sample_of("a", 99),
    sample_of("b", 90),
    sample_of("c", 86),
    sample_of("d", 89),
    sample_of("e", 85),
  ]
  expect fates(each(copy samples[..], samples.reversed()))
    == ["e season 0", "c season 1, late", "d season 2, late", "b no_room, late", "a not due"]
}

test "a fast-aging sample goes before one that germinates less well today" {
  fast = Sample { ..sample_of("fast", 95), sigma: 1.0 }
  expect fates([sample_of("slow", 89), fast]) == ["fast season 0", "slow season 1"]
}

test "of the samples that are already late, the weakest goes first, and then names decide" {
  expect fates([sample_of("b", 70), sample_of("a", 70), sample_of("c", 40)])
    == ["c season 0, late", "a season 1, late", "b season 2, late"]
}

test "a sample that can't be sown says why, and takes nobody's place" {
  expect fates([
    sample_of("dead", 0),
    sample_of("empty", 50, spare: 0),
    Sample { ..sample_of("huge", 60), crop: Crop { ..onion, area: 101 } },
    Sample { ..sample_of("new", 60), tests: [] },
    sample_of("next", 86),
  ])
    == [
      "dead too_weak, late",
      "empty no_spare_seed, late",
      "huge no_plot, late",
      "next season 0",
      "new untested",
    ]
}

test "a sample that has to wait is given more seed" {
  samples = ["a", "b", "c"].map(name => sample_of(name, 90))
  plan = make_plan(Bank { samples, field: Field([plot_at(0)], []) }, three_seasons())
  seeds =
    plan.entries.map(entry => if entry.fate is :sown(booking) { booking.sowing.seeds } else { 0 })
  expect seeds == [139, 142, 146]
}

test "a sample that's already growing goes before the most urgent of the others" {
  growing = Growing {
    sample: Sample { ..sample_of("sound", 99), crop: leek },
    spot: Spot { plot: plot_at(0), cage: none },
  }

  field = Field([plot_at(0), plot_at(20)], [])
  bank = Bank { samples: [sample_of("weak", 40)], growing: [growing], field }
  plan = make_plan(bank, three_seasons())
  expect plan.entries.map(describe) == ["weak season 1, late"]
  expect report.as_text(plan)
    .starts_with("2 samples: 0 sown in time, 1 too late, 0 not due, 0 untested, 1 growing\n")
}
