// Spreads samples over the coming seasons, each as early as the more urgent ones allow.
import ./draft {
  Draft, adds, are_overwintered, is_crowded_out_if_shut_out, is_planted_before, keeps_fixed,
  stays_shut_out,
}
import ./field { Field }
import ./layout { Layout, is_sound }
import ./planting { Crop, Planting, already_growing }
import ./season { Candidate, is_crowded_out }

// A sample that can be sown in any of the first `sowable_seasons`. Its rank is its place in a list.
pub data Request { crop: Crop, sowable_seasons: Size }

// Returns the season that sowed a planting which stands in the season `at`.
pub spec fn season_sown(planting: Planting, at: Int) -> Int {
  if planting.is_flowering { at - planting.crop.life_cycle.seasons_to_flower } else { at }
}

// A season holds only what was already growing, and samples that were sown while they could be and
// hadn't been sown before. Every Layout is sound.
pub spec fn is_allowed(
  field: Field,
  growing: [Planting],
  requests: [Request],
  seasons: [Layout],
  at: Int,
) -> Bool {
  0 <= at < seasons.size
    and seasons[at].field == field
    and (every i, later in seasons[at].plantings {
      every j in 0..i { later.rank < 0 or seasons[at].plantings[j].rank < later.rank }
    })
    and every each in seasons[at].plantings {
      if each.rank < 0 {
        at == 0 and growing.has(each)
      } else {
        each.rank < requests.size
          and each.crop == requests[each.rank].crop
          and 0 <= season_sown(each, at) < seasons.size - 1
          and season_sown(each, at) < requests[each.rank].sowable_seasons
          and not is_planted_before(seasons, season_sown(each, at), each.rank)
      }
    }
}

// Any sample that a season leaves waiting has no spot in it, even without the less urgent ones.
pub spec fn is_fair(field: Field, requests: [Request], seasons: [Layout], at: Int) -> Bool {
  0 <= at < seasons.size - 1 and every rank, request in requests {
    at >= request.sowable_seasons
      or is_planted_before(seasons, at + 1, rank)
      or is_crowded_out(
        field,
        seasons[at].plantings,
        seasons[at + request.crop.life_cycle.seasons_to_flower].plantings,
        rank,
        request.crop,
      )
  }
}

// Takes the requests in order of urgency, and returns what stands in each season, and in the one
// after them, where the last biennials flower. Those in `growing` flower in the first.
pub fn schedule(
  field: Field,
  growing: [Planting],
  requests: [Request],
  season_count: Size,
) -> List<Layout> {
  proved require is_sound(field, growing)
  proved require every each in growing {
    each.rank == already_growing and each.is_flowering and each.crop.life_cycle is :biennial
  }

  claim result.size == season_count + 1
  claim every at in 0..result.size { is_allowed(field, growing, requests, result, at) }
  claim every each in growing { result[0].plantings.has(each) }
  claim every at in 0..season_count {
    are_overwintered(result[at].plantings, result[at + 1].plantings)
  }

  claim every at in 0..season_count { is_fair(field, requests, result, at) }

  var plan = Draft(field, growing, season_count)
  for rank, request in requests {
    // A wait that was fair stays fair, whatever the less urgent samples are given.
    invariant every earlier in 0..rank { is_dealt_with(plan, earlier, requests[earlier]) }

    spec before = plan
    end = min(request.sowable_seasons, season_count)
    plan.place(Candidate { rank, crop: request.crop }, end)
    prove every sown in 0..end {
      if adds(before.seasons, plan.seasons, sown, Candidate { rank, crop: request.crop }) {
        every at in 0..plan.seasons.size { is_allowed(field, growing, requests, plan.seasons, at) }
      }
    } by {
      stays_allowed(growing, requests, before, plan, rank, sown)
    }

    prove every earlier in 0..rank { is_dealt_with(plan, earlier, requests[earlier]) } by {
      stays_dealt_with(before, plan, earlier, requests[earlier])
    }
  }

  proof is_fair_at_last(plan, requests)
  plan.seasons
}

// No sample is sown twice, so it only flowers in one place and season.
pub proof fn flowers_once(
  field: Field,
  growing: [Planting],
  requests: [Request],
  seasons: [Layout],
  a: Planting,
  a_at: Size,
  b: Planting,
  b_at: Size,
) {
  require every at in 0..seasons.size { is_allowed(field, growing, requests, seasons, at) }
  require every at in 0..seasons.size - 1 {
    are_overwintered(seasons[at].plantings, seasons[at + 1].plantings)
  }

  require a_at < seasons.size and seasons[a_at].plantings.has(a) and a.is_flowering
  require b_at < seasons.size and seasons[b_at].plantings.has(b) and b.is_flowering
  require a.rank == b.rank and a.rank >= 0
  claim a == b and a_at == b_at

  prove is_planted_before(seasons, season_sown(a, a_at) + 1, a.rank)
  prove is_planted_before(seasons, season_sown(b, b_at) + 1, b.rank)
}

// Every season that could have sown the request, before any that did, has shut it out for good.
spec fn is_dealt_with(plan: Draft, rank: Int, request: Request) -> Bool {
  every at in 0..min(request.sowable_seasons, plan.seasons.size - 1) {
    is_planted_before(plan.seasons, at + 1, rank) or plan.shuts_out(at, rank, request.crop)
  }
}

proof fn stays_dealt_with(before: Draft, after: Draft, rank: Int, request: Request) {
  require keeps_fixed(before, after), is_dealt_with(before, rank, request)
  claim is_dealt_with(after, rank, request)

  stays_shut_out(before, after, rank, rank)
}

proof fn stays_allowed(
  growing: [Planting],
  requests: [Request],
  before: Draft,
  after: Draft,
  rank: Size,
  sown: Int,
) {
  require rank < requests.size, before.is_ready_for(rank), after.field == before.field
  require every at in 0..before.seasons.size {
    is_allowed(before.field, growing, requests, before.seasons, at)
  }

  require every each in growing { each.crop.life_cycle is :biennial }
  require sown < requests[rank].sowable_seasons
  require adds(before.seasons, after.seasons, sown, Candidate { rank, crop: requests[rank].crop })
  claim every at in 0..after.seasons.size {
    is_allowed(after.field, growing, requests, after.seasons, at)
  } by {
    prove is_allowed(before.field, growing, requests, before.seasons, at)
    prove not is_planted_before(after.seasons, sown, rank)
  }
}

proof fn is_fair_at_last(plan: Draft, requests: [Request]) {
  require every rank, request in requests { is_dealt_with(plan, rank, request) }
  claim every at in 0..plan.seasons.size - 1 {
    is_fair(plan.field, requests, plan.seasons, at)
  } by {
    prove every rank, request in requests {
      if plan.shuts_out(at, rank, request.crop) {
        is_crowded_out(
          plan.field,
          plan.seasons[at].plantings,
          plan.seasons[at + request.crop.life_cycle.seasons_to_flower].plantings,
          rank,
          request.crop,
        )
      }
    } by {
      is_crowded_out_if_shut_out(plan, at, rank, request.crop)
    }
  }
}
