// What every plan promises the curator, in the terms that make_plan's claims use.
part of plan

// A booking is for its own sample's needs, and sows the right amount of its seed for its season.
spec fn is_well_booked(field: Field, calendar: Calendar, entry: Entry) -> Bool {
  :sown(booking) = entry.fate else return true
  sample = entry.outlook.sample
  booking.season < calendar.season_count()
    and wants_a_spot(entry.outlook, calendar, booking.season)
    and booking.planting.crop == sample.crop
    and booking.planting.is_flowering
    and is_usable(field, booking.planting.spot, sample.crop)
    and is_right_for(booking.sowing, sample, calendar, booking.season)
}

// A sample is only called not due if it can wait for the season after the plan, and the reason
// that's given for leaving any other unsown is true. `waits_fairly` says the rest about room.
spec fn is_true_fate(fate: Fate, outlook: Outlook, field: Field, calendar: Calendar) -> Bool {
  opaque
  sample = outlook.sample
  is_due = is_due_by(outlook, calendar, calendar.season_count())
  match fate {
    :not_due => not is_due
    :sown(_) => is_due
    :unsown(:no_spare_seed) => is_due and sample.stock.seeds <= sample.stock.reserve
    :unsown(:too_weak) => is_due
      and sample.stock.seeds > sample.stock.reserve
      and not can_give(sample, outlook.germination, 1)
    :unsown(:no_plot) => wants_a_spot(outlook, calendar, 0)
      and every plot in field.plots { plot.area() < sample.crop.area }
    :unsown(:no_room) => wants_a_spot(outlook, calendar, 0)
      and any plot in field.plots { plot.area() >= sample.crop.area }
  }
}

// The sample falls due within the plan, and no season that starts before that day sows it.
spec fn misses_its_due_date(entry: Entry, calendar: Calendar) -> Bool {
  is_due_by(entry.outlook, calendar, calendar.season_count())
    and not (entry.fate is :sown(booking)
      and not is_due_by(entry.outlook, calendar, booking.season))
}

// Two samples don't share a plot in any season from sowing to harvest. If they flower in the same
// season, then nor do they share a cage or pollen.
spec fn are_apart(a: Entry, b: Entry) -> Bool {
  :sown(first) = a.fate else return true
  :sown(second) = b.fate else return true
  (first.planting.spot.plot.name != second.planting.spot.plot.name
      or first.flowering_season() < second.season
      or second.flowering_season() < first.season)
    and (first.flowering_season() != second.flowering_season()
      or can_grow_together(first.planting, second.planting))
}

// What's already growing has its plot to itself in the first season, and shares no cage or pollen.
spec fn leaves_alone(entry: Entry, growing: Growing) -> Bool {
  :sown(booking) = entry.fate else return true
  (booking.season != 0 or booking.planting.spot.plot.name != growing.spot.plot.name)
    and (booking.flowering_season() != 0 or can_grow_together(growing.planting(), booking.planting))
}

// A sample that could be sown in this season, and hasn't been by its end, has no spot in it.
spec fn waits_fairly(
  field: Field,
  calendar: Calendar,
  growing: [Growing],
  entries: [Entry],
  rank: Int,
  at: Int,
) -> Bool {
  entry = entries.get(rank) else return false
  crop = entry.outlook.sample.crop
  in_flower = plantings_in(growing, entries, at + crop.life_cycle.seasons_to_flower)
  not wants_a_spot(entry.outlook, calendar, at)
    or (entry.fate is :sown(booking) and booking.season <= at)
    or is_crowded_out(field, plantings_in(growing, entries, at), in_flower, rank, crop)
}

spec fn plantings_in(growing: [Growing], entries: [Entry], at: Int) -> [Planting] {
  sown = entries.filter_map(entry => planting_in(entry, at))
  if at == 0 { growing.map(each => each.planting()) + sown } else { sown }
}

spec fn planting_in(entry: Entry, at: Int) -> Planting? {
  :sown(booking) = entry.fate else return none
  if booking.flowering_season() == at { return booking.planting }
  if booking.season == at { booking.planting.first_year() } else { none }
}

spec fn keeps_the_rules(
  field: Field,
  calendar: Calendar,
  growing: [Growing],
  entries: [Entry],
) -> Bool {
  (every entry in entries { is_well_booked(field, calendar, entry) })
    and (every entry in entries { is_true_fate(entry.fate, entry.outlook, field, calendar) })
    and (every rank, entry in entries {
      if entry.fate is :sown(booking) { booking.planting.rank == rank }
    })
    and (every i, a in entries {
      every j, b in entries { i == j or are_apart(a, b) }
    })
    and (every entry in entries {
      every each in growing { leaves_alone(entry, each) }
    })
    and every at in 0..calendar.season_count() {
      every rank in 0..entries.size { waits_fairly(field, calendar, growing, entries, rank, at) }
    }
}

// The sooner a sample falls due, the more urgent it is. In a backlog they're all due already, and
// then the weakest goes first.
spec fn is_as_urgent(first: Outlook, second: Outlook) -> Bool {
  if first.days_left != second.days_left { return first.days_left < second.days_left }
  if first.germination != second.germination { return first.germination < second.germination }
  first.sample.name <= second.sample.name
}

spec fn are_most_urgent_first(entries: [Entry]) -> Bool {
  every i, entry in entries {
    every j in 0..i { is_as_urgent(entries[j].outlook, entry.outlook) }
  }
}

spec fn has_each_sample_once(plan: Plan, bank: Bank) -> Bool {
  plan.entries.size + plan.untested.size == bank.samples.size and every sample in bank.samples {
    (any entry in plan.entries { identical(entry.outlook.sample, sample) })
      or any each in plan.untested { identical(each, sample) }
  }
}

// The harm that calling a sample late has to warn of. One that isn't called late is still at its
// threshold, with seed for a full stand, when it's sown or else when the next plan starts.
pub proof fn no_loss_goes_unreported(bank: Bank, calendar: Calendar, entry: Entry) {
  require can_all_flower(bank.field.plots, bank.field.cages, bank.growing)
  require make_plan(bank, calendar).entries.any(each => identical(each, entry))
  require never_rises(entry.outlook.sample, calendar)
  claim if entry.fate is :sown(booking) {
    entry.is_late(calendar)
      == (booking.sowing.is_short
        or booking.sowing.germination < entry.outlook.sample.threshold * 100)
  }

  claim if entry.fate is not :sown(_)
      and outlook.estimate_in(entry.outlook.sample, calendar, calendar.season_count())
        is some(germination) {
    entry.is_late(calendar) == outlook.needs_regrowing(entry.outlook.sample, germination)
  }

  prove is_well_booked(bank.field, calendar, entry)
  prove is_true_fate(entry.fate, entry.outlook, bank.field, calendar)
  prove entry.is_late(calendar) == misses_its_due_date(entry, calendar)

  if entry.fate is :sown(booking) {
    sowing.is_short_for_lack_of_seed(
      booking.sowing, entry.outlook.sample.stock, entry.outlook.sample.stand,
    )
  }

  season = if entry.fate is :sown(booking) { booking.season } else { calendar.season_count() }
  outlook.needs_regrowing_from_due_date(entry.outlook, calendar, calendar.days_until(season))
}
