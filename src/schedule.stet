// Spreads samples over the coming seasons, each as early as the more urgent ones allow.
import ./field { Field }
import ./layout { Layout, is_sound }
import ./planting { Crop, Planting, already_growing }
import ./season { Candidate, is_crowded_out }

// A sample that can be sown in any of the first `sowable_seasons`. Its rank is its place in a list.
pub data Request { crop: Crop, sowable_seasons: Size }

pub spec fn is_planted(plantings: [Planting], rank: Int) -> Bool {
  any each in plantings { each.rank == rank }
}

pub spec fn is_planted_before(seasons: [Layout], end: Int, rank: Int) -> Bool {
  any at, layout in seasons { at < end and is_planted(layout.plantings, rank) }
}

// Returns the season that sowed a planting which stands in the season `at`.
pub spec fn season_sown(planting: Planting, at: Int) -> Int {
  if planting.is_flowering { at - planting.crop.life_cycle.seasons_to_flower } else { at }
}

// A season holds only what was already growing, and samples that were sown while they could be and
// hadn't been sown before. Every Layout is sound.
pub spec fn is_allowed(
  field: Field,
  growing: [Planting],
  requests: [Request],
  seasons: [Layout],
  at: Int,
) -> Bool {
  0 <= at < seasons.size
    and seasons[at].field == field
    and (every i, later in seasons[at].plantings {
      every j in 0..i { later.rank < 0 or seasons[at].plantings[j].rank < later.rank }
    })
    and every each in seasons[at].plantings {
      if each.rank < 0 {
        at == 0 and growing.has(each)
      } else {
        each.rank < requests.size
          and each.crop == requests[each.rank].crop
          and 0
            <= season_sown(each, at)
            < min(requests[each.rank].sowable_seasons, seasons.size - 1)
          and not is_planted_before(seasons, season_sown(each, at), each.rank)
      }
    }
}

// The biennials that are sown in one season are just those that flower in the next.
pub spec fn are_overwintered(first: [Planting], second: [Planting]) -> Bool {
  (every each in second {
    each.crop.life_cycle is :annual or not each.is_flowering or first.has(each.first_year())
  })
    and every each in first {
      each.is_flowering or any next in second {
        next.crop.life_cycle is :biennial and next.is_flowering and next.first_year() == each
      }
    }
}

// Any sample that a season leaves waiting has no spot in it, even without the less urgent ones.
pub spec fn is_fair(field: Field, requests: [Request], seasons: [Layout], at: Int) -> Bool {
  0 <= at < seasons.size - 1 and every rank, request in requests {
    at >= request.sowable_seasons
      or is_planted_before(seasons, at + 1, rank)
      or is_crowded_out(
        field,
        seasons[at].plantings,
        seasons[at + request.crop.life_cycle.seasons_to_flower].plantings,
        rank,
        request.crop,
      )
  }
}

// Takes the requests in order of urgency, and returns what stands in each season, and in the one
// after them, where the last biennials flower. Those in `growing` flower in the first.
pub fn schedule(
  field: Field,
  growing: [Planting],
  requests: [Request],
  season_count: Size,
) -> List<Layout> {
  proved require is_sound(field, growing)
  proved require every each in growing { each.rank == already_growing and each.is_flowering }
  claim result.size == season_count + 1
  claim every at in 0..result.size { is_allowed(field, growing, requests, result, at) }
  claim every each in growing { result[0].plantings.has(each) }
  claim every at in 0..season_count {
    are_overwintered(result[at].plantings, result[at + 1].plantings)
  }

  claim every at in 0..season_count { is_fair(field, requests, result, at) }

  var seasons = List.filled_by(season_count + 1, _ => Layout(field, []))
  seasons[0] = Layout(field, growing)

  // Once a season turns a sample away, its more urgent plantings stay where they are. Moving one
  // later could open up the very spot that it lacked, and hand that to a less urgent sample.
  var settled_before = List.filled(seasons.size, 0)

  // A backlog holds the same crop many times over, and what crowded one out crowds out the rest.
  var first_worth_trying = Map<Crop, Size>()
  for rank, request in requests {
    // Turning away a sample that's too large for every plot would needlessly stop others moving.
    if not field.has_plot_of(request.crop.area) { continue }

    candidate = Candidate { rank, crop: request.crop }
    first = first_worth_trying.get(request.crop) else 0
    for at in 0..min(request.sowable_seasons, season_count) {
      if at >= first and not seasons[at].is_full() {
        if sow(field, edit seasons, at, settled_before[at], candidate) { break }
        first_worth_trying[request.crop] = at + 1
      }

      // If a biennial could have been sown on a plot, it's the next season that turned it away.
      settled_before[at] = rank
      if request.crop.life_cycle is :biennial and seasons[at].has_free_plot_of(request.crop.area) {
        settled_before[at + 1] = rank
      }
    }
  }

  seasons
}

// Returns false, and changes nothing, if the candidate can't be sown in this season.
fn sow(
  field: Field,
  edit seasons: List<Layout>,
  at: Size,
  settled_before: Int,
  candidate: Candidate,
) -> Bool {
  from field

  match candidate.crop.life_cycle {
    :annual => {
      plantings = season.with_added(seasons[at], settled_before, candidate) else return false
      seasons[at] = Layout(field, plantings)
    }
    :biennial => {
      spot = season.best_spot(seasons[at], seasons[at + 1], candidate) else return false
      planting = candidate.planted_at(spot)
      seasons[at].add(planting.first_year())
      seasons[at + 1].add(planting)
    }
  }

  true
}
