// Puts a bank's samples in order of urgency, schedules them, and says what becomes of each.
//
// This file has the code that runs. plan_promises.stet defines the terms in its claims, and
// plan_proof.stet shows why they hold.
part plan_promises, plan_proof

import ./bank { Bank, Growing, Sample, can_all_flower }
import ./calendar { Calendar }
import ./draft { are_overwintered }
import ./field { Field }
import ./layout { Layout, is_usable }
import ./outlook {
  Outlook, can_give, is_due_by, never_rises, has_right_due_date, has_right_sowings, is_right_for,
  wants_a_spot,
}
import ./planting { Crop, Planting, can_grow_together }
import ./schedule { Request, flowers_once, is_allowed, is_fair }
import ./season { is_crowded_out, more_plantings_crowd_too }
import ./sowing { Sowing }

// `entries` are most urgent first, so a planting's rank is its sample's place among them.
pub data Plan {
  calendar: Calendar,
  entries: List<Entry>,
  untested: List<Sample>,
  growing: List<Growing>,
}

pub data Entry { outlook: Outlook, fate: Fate }

pub type Fate = sown(Booking) | unsown(Obstacle) | not_due

// `season` is the one that sows it, and `planting` is how it stands when it flowers.
pub data Booking { season: Size, planting: Planting, sowing: Sowing }

pub type Obstacle = no_spare_seed | too_weak | no_plot | no_room

pub fn make_plan(bank: Bank, calendar: Calendar) -> Plan {
  proved require can_all_flower(bank.field.plots, bank.field.cages, bank.growing)
  claim keeps_the_rules(bank.field, calendar, bank.growing, result.entries)
  claim result.calendar == calendar and identical(result.growing, bank.growing)
  claim every entry in result.entries { has_right_due_date(entry.outlook, calendar) }
  claim every entry in result.entries {
    entry.is_late(calendar) == misses_its_due_date(entry, calendar)
  }

  claim every sample in result.untested { sample.tests.is_empty() }
  claim has_each_sample_once(result, bank)
  claim are_most_urgent_first(result.entries)

  var outlooks = List<Outlook>(), untested = List<Sample>()
  for at, sample in bank.samples {
    invariant are_all_among(bank.samples[..at], outlooks, untested)

    match outlook.assess(sample, calendar) {
      some(assessed) => outlooks.push(assessed)
      none => untested.push(sample)
    }
  }

  outlooks.sort_by(each => each.urgency())
  entries = book(bank.field, bank.growing, outlooks, calendar)
  Plan { calendar, entries, untested, growing: bank.growing }
}

// Schedules the samples, which are most urgent first, and gives each its fate.
fn book(field: Field, growing: [Growing], outlooks: [Outlook], calendar: Calendar) -> List<Entry> {
  proved require can_all_flower(field.plots, field.cages, growing)
  proved require every each in outlooks {
    has_right_due_date(each, calendar) and has_right_sowings(each, calendar)
  }

  claim result.size == outlooks.size
  claim every rank, entry in result { identical(entry.outlook, outlooks[rank]) }
  claim keeps_the_rules(field, calendar, growing, result)

  requests =
    outlooks.map(each => Request { crop: each.sample.crop, sowable_seasons: each.sowings.size })
  in_the_ground = growing.map(each => each.planting())
  seasons = schedule.schedule(field, in_the_ground, requests, calendar.season_count())
  entries = List.filled_by(outlooks.size, rank => {
    Entry {
      outlook: outlooks[rank],
      fate: fate_of(rank, outlooks[rank], seasons)
        else unbooked_fate(outlooks[rank], field, calendar),
    }
  })

  proof entries_keep_the_rules(field, calendar, growing, requests, seasons, entries)
  entries
}

// Returns the sample's booking, or none if no season sows it.
fn fate_of(rank: Size, waiting: Outlook, seasons: [Layout]) -> Fate? {
  require waiting.sowings.size < seasons.size
  claim agrees_with_seasons(result, rank, waiting, seasons)

  for at, sown in waiting.sowings {
    in_flower = seasons[at + waiting.sample.crop.life_cycle.seasons_to_flower].plantings
    planting = in_flower.first_where(each => each.rank == rank and each.is_flowering) else continue
    return :sown(Booking { season: at, planting, sowing: sown })
  }

  none
}

fn unbooked_fate(waiting: Outlook, field: Field, calendar: Calendar) -> Fate {
  proved require has_right_due_date(waiting, calendar) and has_right_sowings(waiting, calendar)
  claim result is not :sown(_) and is_true_fate(result, waiting, field, calendar)

  if not waiting.is_due(calendar) { return :not_due }
  if waiting.sample.stock.spare() == 0 { return :unsown(:no_spare_seed) }
  if waiting.sowings.is_empty() { return :unsown(:too_weak) }
  if not field.has_plot_of(waiting.sample.crop.area) { return :unsown(:no_plot) }
  :unsown(:no_room)
}

// Says whether the sample falls below its threshold, or has too little spare seed, before the plan
// sows it.
pub fn Entry.is_late(self, calendar: Calendar) -> Bool {
  match @fate {
    :sown(booking) => @outlook.is_late_in(calendar, booking.season)
    :unsown(_) => true
    :not_due => false
  }
}

pub fn Booking.flowering_season(self) -> Int {
  claim result == if @planting.crop.life_cycle is :biennial { @season + 1 } else { @season }

  @season + @planting.crop.life_cycle.seasons_to_flower
}
