// Puts a bank's samples in order of urgency, schedules them, and says what becomes of each.
import ./bank { Bank, Growing, Sample, can_all_flower }
import ./calendar { Calendar }
import ./draft { are_overwintered }
import ./field { Field }
import ./layout { Layout, is_usable }
import ./outlook {
  Outlook, can_give, is_due_by, never_rises, has_right_due_date, has_right_sowings, is_right_for,
  wants_a_spot,
}
import ./planting { Crop, Planting, can_grow_together }
import ./schedule { Request, flowers_once, is_fair }
import ./season { is_crowded_out, more_plantings_crowd_too }
import ./sowing { Sowing }

// `entries` are most urgent first, so a planting's rank is its sample's place among them.
pub data Plan {
  calendar: Calendar,
  entries: List<Entry>,
  untested: List<Sample>,
  growing: List<Growing>,
}

pub data Entry { outlook: Outlook, fate: Fate }

pub type Fate = sown(Booking) | unsown(Obstacle) | not_due

// `season` is the one that sows it, and `planting` is how it stands when it flowers.
pub data Booking { season: Size, planting: Planting, sowing: Sowing }

pub type Obstacle = no_spare_seed | too_weak | no_plot | no_room

pub fn Booking.flowering_season(self) -> Int {
  claim result == if @planting.crop.life_cycle is :biennial { @season + 1 } else { @season }

  @season + @planting.crop.life_cycle.seasons_to_flower
}

// A booking is for its own sample's needs, and sows the right amount of its seed for its season.
spec fn is_well_booked(field: Field, calendar: Calendar, entry: Entry) -> Bool {
  :sown(booking) = entry.fate else return true
  sample = entry.outlook.sample
  booking.season < calendar.season_count()
    and wants_a_spot(entry.outlook, calendar, booking.season)
    and booking.planting.crop == sample.crop
    and booking.planting.is_flowering
    and is_usable(field, booking.planting.spot, sample.crop)
    and is_right_for(booking.sowing, sample, calendar, booking.season)
}

// A sample is only called not due if it can wait for the season after the plan, and the reason
// that's given for leaving any other unsown is true. `waits_fairly` says the rest about room.
spec fn is_true_fate(fate: Fate, outlook: Outlook, field: Field, calendar: Calendar) -> Bool {
  opaque
  sample = outlook.sample
  is_due = is_due_by(outlook, calendar, calendar.season_count())
  match fate {
    :not_due => not is_due
    :sown(_) => is_due
    :unsown(:no_spare_seed) => is_due and sample.stock.seeds <= sample.stock.reserve
    :unsown(:too_weak) => is_due
      and sample.stock.seeds > sample.stock.reserve
      and not can_give(sample, outlook.germination, 1)
    :unsown(:no_plot) => wants_a_spot(outlook, calendar, 0)
      and every plot in field.plots { plot.area() < sample.crop.area }
    :unsown(:no_room) => wants_a_spot(outlook, calendar, 0)
      and any plot in field.plots { plot.area() >= sample.crop.area }
  }
}

// The sample falls due within the plan, and no season that starts before that day sows it.
spec fn misses_its_due_date(entry: Entry, calendar: Calendar) -> Bool {
  is_due_by(entry.outlook, calendar, calendar.season_count())
    and not (entry.fate is :sown(booking)
      and not is_due_by(entry.outlook, calendar, booking.season))
}

// Two samples don't share a plot in any season from sowing to harvest. If they flower in the same
// season, then nor do they share a cage or pollen.
spec fn are_apart(a: Entry, b: Entry) -> Bool {
  :sown(first) = a.fate else return true
  :sown(second) = b.fate else return true
  (first.planting.spot.plot.name != second.planting.spot.plot.name
      or first.flowering_season() < second.season
      or second.flowering_season() < first.season)
    and (first.flowering_season() != second.flowering_season()
      or can_grow_together(first.planting, second.planting))
}

// What's already growing has its plot to itself in the first season, and shares no cage or pollen.
spec fn leaves_alone(entry: Entry, growing: Growing) -> Bool {
  :sown(booking) = entry.fate else return true
  (booking.season != 0 or booking.planting.spot.plot.name != growing.spot.plot.name)
    and (booking.flowering_season() != 0 or can_grow_together(growing.planting(), booking.planting))
}

// A sample that could be sown in this season, and hasn't been by its end, has no spot in it.
spec fn waits_fairly(
  field: Field,
  calendar: Calendar,
  growing: [Growing],
  entries: [Entry],
  rank: Int,
  at: Int,
) -> Bool {
  entry = entries.get(rank) else return false
  crop = entry.outlook.sample.crop
  in_flower = plantings_in(growing, entries, at + crop.life_cycle.seasons_to_flower)
  not wants_a_spot(entry.outlook, calendar, at)
    or (entry.fate is :sown(booking) and booking.season <= at)
    or is_crowded_out(field, plantings_in(growing, entries, at), in_flower, rank, crop)
}

spec fn plantings_in(growing: [Growing], entries: [Entry], at: Int) -> [Planting] {
  sown = entries.filter_map(entry => planting_in(entry, at))
  if at == 0 { growing.map(each => each.planting()) + sown } else { sown }
}

spec fn planting_in(entry: Entry, at: Int) -> Planting? {
  :sown(booking) = entry.fate else return none
  if booking.flowering_season() == at { return booking.planting }
  if booking.season == at { booking.planting.first_year() } else { none }
}

spec fn keeps_the_rules(
  field: Field,
  calendar: Calendar,
  growing: [Growing],
  entries: [Entry],
) -> Bool {
  (every entry in entries { is_well_booked(field, calendar, entry) })
    and (every entry in entries { is_true_fate(entry.fate, entry.outlook, field, calendar) })
    and (every rank, entry in entries {
      if entry.fate is :sown(booking) { booking.planting.rank == rank }
    })
    and (every i, a in entries {
      every j, b in entries { i == j or are_apart(a, b) }
    })
    and (every entry in entries {
      every each in growing { leaves_alone(entry, each) }
    })
    and every at in 0..calendar.season_count() {
      every rank in 0..entries.size { waits_fairly(field, calendar, growing, entries, rank, at) }
    }
}

// The sooner a sample falls due, the more urgent it is. In a backlog they're all due already, and
// then the weakest goes first.
spec fn is_as_urgent(first: Outlook, second: Outlook) -> Bool {
  if first.days_left != second.days_left { return first.days_left < second.days_left }
  if first.germination != second.germination { return first.germination < second.germination }
  first.sample.name <= second.sample.name
}

pub fn make_plan(bank: Bank, calendar: Calendar) -> Plan {
  proved require can_all_flower(bank.field.plots, bank.field.cages, bank.growing)
  claim keeps_the_rules(bank.field, calendar, bank.growing, result.entries)
  claim result.calendar == calendar and identical(result.growing, bank.growing)
  claim every entry in result.entries { has_right_due_date(entry.outlook, calendar) }
  claim every entry in result.entries {
    entry.is_late(calendar) == misses_its_due_date(entry, calendar)
  }

  claim every sample in result.untested { sample.tests.is_empty() }

  // Each sample is in the plan once.
  claim result.entries.size + result.untested.size == bank.samples.size
  claim every sample in bank.samples {
    (any entry in result.entries { identical(entry.outlook.sample, sample) })
      or any each in result.untested { identical(each, sample) }
  }

  claim every i, entry in result.entries {
    every j in 0..i { is_as_urgent(result.entries[j].outlook, entry.outlook) }
  }

  var outlooks = List<Outlook>(), untested = List<Sample>()
  for at, sample in bank.samples {
    invariant every done in bank.samples[..at] {
      (any each in outlooks { identical(each.sample, done) })
        or any each in untested { identical(each, done) }
    }

    match outlook.assess(sample, calendar) {
      some(assessed) => outlooks.push(assessed)
      none => untested.push(sample)
    }
  }

  outlooks.sort_by(each => each.urgency())
  entries = book(bank.field, bank.growing, outlooks, calendar)
  Plan { calendar, entries, untested, growing: bank.growing }
}

fn book(field: Field, growing: [Growing], outlooks: [Outlook], calendar: Calendar) -> List<Entry> {
  proved require can_all_flower(field.plots, field.cages, growing)
  proved require every each in outlooks {
    has_right_due_date(each, calendar) and has_right_sowings(each, calendar)
  }

  claim result.size == outlooks.size
  claim every rank, entry in result { identical(entry.outlook, outlooks[rank]) }
  claim keeps_the_rules(field, calendar, growing, result)

  requests =
    outlooks.map(each => Request { crop: each.sample.crop, sowable_seasons: each.sowings.size })
  in_the_ground = growing.map(each => each.planting())
  seasons = schedule.schedule(field, in_the_ground, requests, calendar.season_count())
  entries = List.filled_by(outlooks.size, rank => {
    Entry {
      outlook: outlooks[rank],
      fate: fate_of(rank, outlooks[rank], seasons)
        else unbooked_fate(outlooks[rank], field, calendar),
    }
  })

  // The entries say just what the seasons hold, so the seasons' rules are theirs too.
  prove every rank, entry in entries { is_in(seasons, rank, entry) }
  prove every at, layout in seasons {
    every each in layout.plantings {
      not each.is_flowering or is_booked(each, at, growing, entries)
    }
  } by {
    if each.is_flowering and each.rank >= 0 and entries[each.rank].fate is :sown(booking) {
      flowers = booking.flowering_season()
      flowers_once(field, in_the_ground, requests, seasons, each, at, booking.planting, flowers)
    }
  }

  proof first_years_are_booked(seasons, growing, entries)
  prove every i, a in entries {
    every j, b in entries { i == j or are_apart(a, b) }
  } by {
    are_kept_apart(seasons, i, a, j, b)
  }

  prove every rank, entry in entries {
    every each in growing { leaves_alone(entry, each) }
  } by {
    is_left_alone(seasons, rank, entry, each)
  }

  prove every at in 0..calendar.season_count() {
    every rank in 0..entries.size { waits_fairly(field, calendar, growing, entries, rank, at) }
  } by {
    wait_is_fair(field, calendar, growing, entries, requests, seasons, rank, at)
  }

  entries
}

// If the entry is sown, it stands in each of its seasons.
spec fn is_in(seasons: [Layout], rank: Int, entry: Entry) -> Bool {
  :sown(booking) = entry.fate else return true
  planting = booking.planting
  planting.rank == rank
    and planting.is_flowering
    and booking.flowering_season() < seasons.size
    and seasons[booking.flowering_season()].plantings.has(planting)
    and (planting.crop.life_cycle is :annual
      or seasons[booking.season].plantings.has(planting.first_year()))
}

// A planting that stands in this season was already growing, or is an entry's.
spec fn is_booked(planting: Planting, at: Int, growing: [Growing], entries: [Entry]) -> Bool {
  if planting.rank < 0 {
    return at == 0 and growing.map(each => each.planting()).has(planting)
  }

  planting.rank < entries.size and planting_in(entries[planting.rank], at) == planting
}

spec fn are_all_booked(seasons: [Layout], growing: [Growing], entries: [Entry]) -> Bool {
  every at, layout in seasons {
    every each in layout.plantings { is_booked(each, at, growing, entries) }
  }
}

proof fn first_years_are_booked(seasons: [Layout], growing: [Growing], entries: [Entry]) {
  require every at in 0..seasons.size - 1 {
    are_overwintered(seasons[at].plantings, seasons[at + 1].plantings)
  }

  require every at, layout in seasons {
    every each in layout.plantings {
      if each.is_flowering { is_booked(each, at, growing, entries) } else { at < seasons.size - 1 }
    }
  }

  claim are_all_booked(seasons, growing, entries)
}

proof fn wait_is_fair(
  field: Field,
  calendar: Calendar,
  growing: [Growing],
  entries: [Entry],
  requests: [Request],
  seasons: [Layout],
  rank: Size,
  at: Size,
) {
  require rank < entries.size, requests.size == entries.size
  require is_fair(field, requests, seasons, at), are_all_booked(seasons, growing, entries)
  require requests[rank].crop == entries[rank].outlook.sample.crop
  require at < requests[rank].sowable_seasons
    or not wants_a_spot(entries[rank].outlook, calendar, at)
  claim waits_fairly(field, calendar, growing, entries, rank, at)

  crop = requests[rank].crop
  flowers = at + crop.life_cycle.seasons_to_flower
  more_plantings_crowd_too(
    field,
    seasons[at].plantings,
    seasons[flowers].plantings,
    plantings_in(growing, entries, at),
    plantings_in(growing, entries, flowers),
    rank,
    rank,
    crop,
  )
}

proof fn is_left_alone(seasons: [Layout], rank: Size, entry: Entry, growing: Growing) {
  require is_in(seasons, rank, entry)
  require seasons.size > 0 and seasons[0].plantings.has(growing.planting())
  claim leaves_alone(entry, growing)
}

proof fn are_kept_apart(seasons: [Layout], i: Int, a: Entry, j: Int, b: Entry) {
  require is_in(seasons, i, a), is_in(seasons, j, b)
  claim i == j or are_apart(a, b)
}

fn fate_of(rank: Size, waiting: Outlook, seasons: [Layout]) -> Fate? {
  require waiting.sowings.size < seasons.size
  spec delay = waiting.sample.crop.life_cycle.seasons_to_flower
  claim match result {
    some(fate) => fate is :sown(booking)
      and booking.season < waiting.sowings.size
      and booking.planting.rank == rank
      and booking.planting.is_flowering
      and seasons[booking.season + delay].plantings.has(booking.planting)
      and booking.sowing == waiting.sowings[booking.season]
    none => every at in 0..waiting.sowings.size {
      every each in seasons[at + delay].plantings { each.rank != rank or not each.is_flowering }
    }
  }

  for at, sown in waiting.sowings {
    in_flower = seasons[at + waiting.sample.crop.life_cycle.seasons_to_flower].plantings
    planting = in_flower.first_where(each => each.rank == rank and each.is_flowering) else continue
    return :sown(Booking { season: at, planting, sowing: sown })
  }

  none
}

fn unbooked_fate(waiting: Outlook, field: Field, calendar: Calendar) -> Fate {
  proved require has_right_due_date(waiting, calendar) and has_right_sowings(waiting, calendar)
  claim result is not :sown(_) and is_true_fate(result, waiting, field, calendar)

  if not waiting.is_due(calendar) { return :not_due }
  if waiting.sample.stock.spare() == 0 { return :unsown(:no_spare_seed) }
  if waiting.sowings.is_empty() { return :unsown(:too_weak) }
  if not field.has_plot_of(waiting.sample.crop.area) { return :unsown(:no_plot) }
  :unsown(:no_room)
}

// Says whether the sample falls below its threshold, or has too little spare seed, before the plan
// sows it.
pub fn Entry.is_late(self, calendar: Calendar) -> Bool {
  match @fate {
    :sown(booking) => @outlook.is_late_in(calendar, booking.season)
    :unsown(_) => true
    :not_due => false
  }
}

// The harm that calling a sample late has to warn of. One that isn't called late is still at its
// threshold, with seed for a full stand, when it's sown or else when the next plan starts.
pub proof fn no_loss_goes_unreported(bank: Bank, calendar: Calendar, entry: Entry) {
  require can_all_flower(bank.field.plots, bank.field.cages, bank.growing)
  require make_plan(bank, calendar).entries.any(each => identical(each, entry))
  require never_rises(entry.outlook.sample, calendar)
  claim if entry.fate is :sown(booking) {
    entry.is_late(calendar)
      == (booking.sowing.is_short
        or booking.sowing.germination < entry.outlook.sample.threshold * 100)
  }

  claim if entry.fate is not :sown(_)
      and outlook.estimate_in(entry.outlook.sample, calendar, calendar.season_count())
        is some(germination) {
    entry.is_late(calendar) == outlook.needs_regrowing(entry.outlook.sample, germination)
  }

  prove is_well_booked(bank.field, calendar, entry)
  prove is_true_fate(entry.fate, entry.outlook, bank.field, calendar)
  prove entry.is_late(calendar) == misses_its_due_date(entry, calendar)

  if entry.fate is :sown(booking) {
    sowing.is_short_for_lack_of_seed(
      booking.sowing, entry.outlook.sample.stock, entry.outlook.sample.stand,
    )
  }

  season = if entry.fate is :sown(booking) { booking.season } else { calendar.season_count() }
  outlook.needs_regrowing_from_due_date(entry.outlook, calendar, calendar.days_until(season))
}
