// Spreads samples over the coming seasons, each as early as the more urgent ones allow.
import ./field { Field }
import ./layout { Layout }
import ./planting { Crop, Planting }
import ./season { Candidate, is_crowded_out }

// A sample that can be sown in any of the first `sowable_seasons`. Its rank is its place in a list.
pub data Request { crop: Crop, sowable_seasons: Size }

pub spec fn is_planted(plantings: [Planting], rank: Int) -> Bool {
  any each in plantings { each.rank == rank }
}

pub spec fn is_planted_before(seasons: [Layout], end: Int, rank: Int) -> Bool {
  any at, layout in seasons { at < end and is_planted(layout.plantings, rank) }
}

// A season holds only samples that can be sown in it and haven't been sown before. Every Layout is
// sound.
pub spec fn is_allowed(field: Field, requests: [Request], seasons: [Layout], at: Int) -> Bool {
  0 <= at < seasons.size
    and seasons[at].field == field
    and (every i in 0..seasons[at].plantings.size {
      every j in 0..i {
        seasons[at].plantings[j].rank < seasons[at].plantings[i].rank
      }
    })
    and every each in seasons[at].plantings {
      each.rank < requests.size
        and each.crop == requests[each.rank].crop
        and at < requests[each.rank].sowable_seasons
        and not is_planted_before(seasons, at, each.rank)
    }
}

// Any sample that a season leaves waiting has no spot in it, even without the less urgent ones.
pub spec fn is_fair(field: Field, requests: [Request], seasons: [Layout], at: Int) -> Bool {
  0 <= at < seasons.size and every rank, request in requests {
    at >= request.sowable_seasons
      or is_planted_before(seasons, at + 1, rank)
      or is_crowded_out(field, seasons[at].plantings, rank, request.crop)
  }
}

// Takes the requests in order of urgency, and returns each season's plantings.
pub fn schedule(field: Field, requests: [Request], season_count: Size) -> List<Layout> {
  claim result.size == season_count
  claim every at in 0..season_count { is_allowed(field, requests, result, at) }
  claim every at in 0..season_count { is_fair(field, requests, result, at) }

  var seasons = List.filled_by(season_count, _ => Layout(field, []))

  // Once a season turns a sample away, its more urgent plantings stay where they are. Moving one
  // later could open up the very spot that it lacked, and hand that to a less urgent sample.
  var settled_before = List.filled(season_count, 0)

  // A backlog holds the same crop many times over, and what crowded one out crowds out the rest.
  var first_worth_trying = Map<Crop, Size>()
  for rank, request in requests {
    // Turning away a sample that's too large for every plot would needlessly stop others moving.
    if not field.has_plot_of(request.crop.area) { continue }

    candidate = Candidate { rank, crop: request.crop }
    first = first_worth_trying.get(request.crop) else 0
    for at in 0..min(request.sowable_seasons, season_count) {
      if at >= first and not seasons[at].is_full() {
        if sow(edit seasons, at, settled_before[at], candidate) { break }
        first_worth_trying[request.crop] = at + 1
      }

      settled_before[at] = rank
    }
  }

  seasons
}

// Returns false, and changes nothing, if the candidate can't be sown in this season.
fn sow(edit seasons: List<Layout>, at: Size, settled_before: Int, candidate: Candidate) -> Bool {
  plantings = season.with_added(seasons[at], settled_before, candidate) else return false
  seasons[at] = Layout(seasons[at].field, plantings)
  true
}
