// Why a plan keeps its promises: its entries say just what the schedule's seasons hold, so the
// seasons' rules are theirs too.
part of plan

// Each of these samples has been assessed, or set aside as untested.
spec fn are_all_among(samples: [Sample], outlooks: [Outlook], untested: [Sample]) -> Bool {
  every done in samples {
    (any each in outlooks { identical(each.sample, done) })
      or any each in untested { identical(each, done) }
  }
}

// A sample is sown where the seasons have it in flower, and has no booking if they never do.
spec fn agrees_with_seasons(found: Fate?, rank: Int, waiting: Outlook, seasons: [Layout]) -> Bool {
  delay = waiting.sample.crop.life_cycle.seasons_to_flower
  match found {
    some(fate) => fate is :sown(booking)
      and booking.season < waiting.sowings.size
      and booking.planting.rank == rank
      and booking.planting.is_flowering
      and seasons[booking.season + delay].plantings.has(booking.planting)
      and booking.sowing == waiting.sowings[booking.season]
    none => every at in 0..waiting.sowings.size {
      every each in seasons[at + delay].plantings { each.rank != rank or not each.is_flowering }
    }
  }
}

// Entries that were read off a schedule keep the plan's rules.
proof fn entries_keep_the_rules(
  field: Field,
  calendar: Calendar,
  growing: [Growing],
  requests: [Request],
  seasons: [Layout],
  entries: [Entry],
) {
  // The schedule keeps its own promises.
  spec in_the_ground = growing.map(each => each.planting())

  require seasons.size == calendar.season_count() + 1
  require every at in 0..seasons.size { is_allowed(field, in_the_ground, requests, seasons, at) }
  require every each in in_the_ground { seasons[0].plantings.has(each) }
  require every at in 0..calendar.season_count() {
    are_overwintered(seasons[at].plantings, seasons[at + 1].plantings)
  }

  require every at in 0..calendar.season_count() { is_fair(field, requests, seasons, at) }

  // Each entry made its own request, and has the fate that the schedule gave it.
  require requests.size == entries.size
  require every rank, entry in entries {
    has_right_due_date(entry.outlook, calendar)
      and has_right_sowings(entry.outlook, calendar)
      and requests[rank].crop == entry.outlook.sample.crop
      and requests[rank].sowable_seasons == entry.outlook.sowings.size
  }

  require every rank, entry in entries {
    if entry.fate is :sown(_) {
      agrees_with_seasons(entry.fate, rank, entry.outlook, seasons)
    } else {
      agrees_with_seasons(none, rank, entry.outlook, seasons)
        and is_true_fate(entry.fate, entry.outlook, field, calendar)
    }
  }

  claim keeps_the_rules(field, calendar, growing, entries)

  prove every rank, entry in entries { is_in(seasons, rank, entry) }
  prove every at, layout in seasons {
    every each in layout.plantings {
      not each.is_flowering or is_booked(each, at, growing, entries)
    }
  } by {
    if each.is_flowering and each.rank >= 0 and entries[each.rank].fate is :sown(booking) {
      flowers = booking.flowering_season()
      flowers_once(field, in_the_ground, requests, seasons, each, at, booking.planting, flowers)
    }
  }

  first_years_are_booked(seasons, growing, entries)
  prove every i, a in entries {
    every j, b in entries { i == j or are_apart(a, b) }
  } by {
    are_kept_apart(seasons, i, a, j, b)
  }

  prove every rank, entry in entries {
    every each in growing { leaves_alone(entry, each) }
  } by {
    is_left_alone(seasons, rank, entry, each)
  }

  prove every at in 0..calendar.season_count() {
    every rank in 0..entries.size { waits_fairly(field, calendar, growing, entries, rank, at) }
  } by {
    wait_is_fair(field, calendar, growing, entries, requests, seasons, rank, at)
  }
}

// If the entry is sown, it stands in each of its seasons.
spec fn is_in(seasons: [Layout], rank: Int, entry: Entry) -> Bool {
  :sown(booking) = entry.fate else return true
  planting = booking.planting
  planting.rank == rank
    and planting.is_flowering
    and booking.flowering_season() < seasons.size
    and seasons[booking.flowering_season()].plantings.has(planting)
    and (planting.crop.life_cycle is :annual
      or seasons[booking.season].plantings.has(planting.first_year()))
}

// A planting that stands in this season was already growing, or is an entry's.
spec fn is_booked(planting: Planting, at: Int, growing: [Growing], entries: [Entry]) -> Bool {
  if planting.rank < 0 {
    return at == 0 and growing.map(each => each.planting()).has(planting)
  }

  planting.rank < entries.size and planting_in(entries[planting.rank], at) == planting
}

spec fn are_all_booked(seasons: [Layout], growing: [Growing], entries: [Entry]) -> Bool {
  every at, layout in seasons {
    every each in layout.plantings { is_booked(each, at, growing, entries) }
  }
}

proof fn first_years_are_booked(seasons: [Layout], growing: [Growing], entries: [Entry]) {
  require every at in 0..seasons.size - 1 {
    are_overwintered(seasons[at].plantings, seasons[at + 1].plantings)
  }

  require every at, layout in seasons {
    every each in layout.plantings {
      if each.is_flowering { is_booked(each, at, growing, entries) } else { at < seasons.size - 1 }
    }
  }

  claim are_all_booked(seasons, growing, entries)
}

proof fn wait_is_fair(
  field: Field,
  calendar: Calendar,
  growing: [Growing],
  entries: [Entry],
  requests: [Request],
  seasons: [Layout],
  rank: Size,
  at: Size,
) {
  require rank < entries.size, requests.size == entries.size
  require is_fair(field, requests, seasons, at), are_all_booked(seasons, growing, entries)
  require requests[rank].crop == entries[rank].outlook.sample.crop
  require at < requests[rank].sowable_seasons
    or not wants_a_spot(entries[rank].outlook, calendar, at)
  claim waits_fairly(field, calendar, growing, entries, rank, at)

  crop = requests[rank].crop
  flowers = at + crop.life_cycle.seasons_to_flower
  more_plantings_crowd_too(
    field,
    seasons[at].plantings,
    seasons[flowers].plantings,
    plantings_in(growing, entries, at),
    plantings_in(growing, entries, flowers),
    rank,
    rank,
    crop,
  )
}

proof fn is_left_alone(seasons: [Layout], rank: Size, entry: Entry, growing: Growing) {
  require is_in(seasons, rank, entry)
  require seasons.size > 0 and seasons[0].plantings.has(growing.planting())
  claim leaves_alone(entry, growing)
}

proof fn are_kept_apart(seasons: [Layout], i: Int, a: Entry, j: Int, b: Entry) {
  require is_in(seasons, i, a), is_in(seasons, j, b)
  claim i == j or are_apart(a, b)
}
