// Why a plan keeps its promises: its entries say just what the schedule's seasons hold, so the
// seasons' rules are theirs too.
part of plan

// If the entry is sown, it stands in each of its seasons.
spec fn is_in(seasons: [Layout], rank: Int, entry: Entry) -> Bool {
  :sown(booking) = entry.fate else return true
  planting = booking.planting
  planting.rank == rank
    and planting.is_flowering
    and booking.flowering_season() < seasons.size
    and seasons[booking.flowering_season()].plantings.has(planting)
    and (planting.crop.life_cycle is :annual
      or seasons[booking.season].plantings.has(planting.first_year()))
}

// A planting that stands in this season was already growing, or is an entry's.
spec fn is_booked(planting: Planting, at: Int, growing: [Growing], entries: [Entry]) -> Bool {
  if planting.rank < 0 {
    return at == 0 and growing.map(each => each.planting()).has(planting)
  }

  planting.rank < entries.size and planting_in(entries[planting.rank], at) == planting
}

spec fn are_all_booked(seasons: [Layout], growing: [Growing], entries: [Entry]) -> Bool {
  every at, layout in seasons {
    every each in layout.plantings { is_booked(each, at, growing, entries) }
  }
}

proof fn first_years_are_booked(seasons: [Layout], growing: [Growing], entries: [Entry]) {
  require every at in 0..seasons.size - 1 {
    are_overwintered(seasons[at].plantings, seasons[at + 1].plantings)
  }

  require every at, layout in seasons {
    every each in layout.plantings {
      if each.is_flowering { is_booked(each, at, growing, entries) } else { at < seasons.size - 1 }
    }
  }

  claim are_all_booked(seasons, growing, entries)
}

proof fn wait_is_fair(
  field: Field,
  calendar: Calendar,
  growing: [Growing],
  entries: [Entry],
  requests: [Request],
  seasons: [Layout],
  rank: Size,
  at: Size,
) {
  require rank < entries.size, requests.size == entries.size
  require is_fair(field, requests, seasons, at), are_all_booked(seasons, growing, entries)
  require requests[rank].crop == entries[rank].outlook.sample.crop
  require at < requests[rank].sowable_seasons
    or not wants_a_spot(entries[rank].outlook, calendar, at)
  claim waits_fairly(field, calendar, growing, entries, rank, at)

  crop = requests[rank].crop
  flowers = at + crop.life_cycle.seasons_to_flower
  more_plantings_crowd_too(
    field,
    seasons[at].plantings,
    seasons[flowers].plantings,
    plantings_in(growing, entries, at),
    plantings_in(growing, entries, flowers),
    rank,
    rank,
    crop,
  )
}

proof fn is_left_alone(seasons: [Layout], rank: Size, entry: Entry, growing: Growing) {
  require is_in(seasons, rank, entry)
  require seasons.size > 0 and seasons[0].plantings.has(growing.planting())
  claim leaves_alone(entry, growing)
}

proof fn are_kept_apart(seasons: [Layout], i: Int, a: Entry, j: Int, b: Entry) {
  require is_in(seasons, i, a), is_in(seasons, j, b)
  claim i == j or are_apart(a, b)
}
