// Spreads samples over the coming seasons, each as early as the more urgent ones allow.
import ./field { Field }
import ./layout { is_sound }
import ./planting { Crop, Planting }
import ./season { Candidate, is_crowded_out }

// A sample that can be sown in any of the first `sowable_seasons`. Its rank is its place in a list.
pub data Request { crop: Crop, sowable_seasons: Size }

pub spec fn is_planted(plantings: [Planting], rank: Int) -> Bool {
  any each in plantings { each.rank == rank }
}

pub spec fn is_planted_before(seasons: [List<Planting>], end: Int, rank: Int) -> Bool {
  any at, plantings in seasons { at < end and is_planted(plantings, rank) }
}

// A season is sound, and holds only samples that can be sown in it and haven't been sown before.
pub spec fn is_allowed(
  field: Field,
  requests: [Request],
  seasons: [List<Planting>],
  at: Int,
) -> Bool {
  0 <= at < seasons.size
    and is_sound(field, seasons[at])
    and (every i in 0..seasons[at].size {
      every j in 0..i { seasons[at][j].rank < seasons[at][i].rank }
    })
    and every each in seasons[at] {
      each.rank < requests.size
        and each.crop == requests[each.rank].crop
        and at < requests[each.rank].sowable_seasons
        and not is_planted_before(seasons, at, each.rank)
    }
}

// Any sample that a season leaves waiting has no spot in it, even without the less urgent ones.
pub spec fn is_fair(field: Field, requests: [Request], seasons: [List<Planting>], at: Int) -> Bool {
  0 <= at < seasons.size and every rank, request in requests {
    at >= request.sowable_seasons
      or is_planted_before(seasons, at + 1, rank)
      or is_crowded_out(field, seasons[at], rank, request.crop)
  }
}

// Takes the requests in order of urgency, and returns each season's plantings.
pub fn schedule(field: Field, requests: [Request], season_count: Size) -> List<List<Planting>> {
  claim result.size == season_count
  claim every at in 0..season_count { is_allowed(field, requests, result, at) }
  claim every at in 0..season_count { is_fair(field, requests, result, at) }

  var seasons = List<List<Planting>>(), is_sown = List.filled(requests.size, false)
  for at in 0..season_count {
    invariant seasons.size == at and is_sown.size == requests.size
    invariant every rank in 0..requests.size {
      is_sown[rank] == is_planted_before(seasons, at, rank)
    }

    // Adding a season leaves the earlier ones as they were.
    invariant every earlier in 0..at { is_allowed(field, requests, seasons, earlier) }

    // Nor does it make an earlier wait unfair.
    invariant every earlier in 0..at { is_fair(field, requests, seasons, earlier) }

    plantings = season.fill(field, waiting(field, requests, is_sown, at))
    mark_sown(edit is_sown, plantings)
    seasons.push(plantings)
  }

  seasons
}

// Leaves out a sample that's too large for every plot, since turning it away would needlessly stop
// the season's other plantings from moving.
fn waiting(field: Field, requests: [Request], is_sown: [Bool], at: Size) -> List<Candidate> {
  require is_sown.size == requests.size
  claim every i in 0..result.size {
    every j in 0..i { result[j].rank < result[i].rank }
  }

  claim every each in result {
    each.rank < requests.size
      and each.crop == requests[each.rank].crop
      and at < requests[each.rank].sowable_seasons
      and not is_sown[each.rank]
  }

  claim every rank, request in requests {
    is_sown[rank]
      or at >= request.sowable_seasons
      or not field.has_plot_of(request.crop.area)
      or any each in result { each.rank == rank }
  }

  var candidates = List<Candidate>()
  for rank, request in requests {
    if not is_sown[rank] and at < request.sowable_seasons and field.has_plot_of(request.crop.area) {
      candidates.push(Candidate { rank, crop: request.crop })
    }
  }

  candidates
}

fn mark_sown(edit is_sown: List<Bool>, plantings: [Planting]) {
  claim is_sown.size == old is_sown.size
  claim every rank in 0..is_sown.size {
    is_sown[rank] == ((old is_sown)[rank] or is_planted(plantings, rank))
  }

  for each in plantings { is_sown[each.rank] = true }
}
