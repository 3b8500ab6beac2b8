// The seasons as they fill up, one sample at a time from the most urgent.
import ./field { Field }
import ./layout { Layout, is_sound }
import ./planting { Crop, Planting }
import ./season { Candidate, can_move, is_crowded_out, more_plantings_crowd_too }

// The last of `seasons` is the one after the plan, in which nothing is sown.
pub type Draft {
  pub readonly field: read Field,
  pub readonly seasons: List<Layout>,

  // Once a season turns a sample away, its more urgent plantings stay where they are. Moving one
  // later could open up the very spot that it lacked, and hand that to a less urgent sample.
  settled_before: List<Size>,

  // A backlog holds the same crop many times over, and what crowded one out crowds out the rest.
  first_worth_trying: Map<Crop, Size>,
}
  claim @settled_before.size == @seasons.size and @seasons.size >= 1
  claim every layout in @seasons { layout.field == @field }
  claim every at in 0..@seasons.size - 1 {
    are_overwintered(@seasons[at].plantings, @seasons[at + 1].plantings)
  }

// The biennials that are sown in one season are just those that flower in the next.
pub spec fn are_overwintered(first: [Planting], second: [Planting]) -> Bool {
  (every each in second {
    each.crop.life_cycle is :annual or not each.is_flowering or first.has(each.first_year())
  })
    and every each in first {
      each.is_flowering or any next in second {
        next.crop.life_cycle is :biennial and next.is_flowering and next.first_year() == each
      }
    }
}

pub spec fn is_planted(plantings: [Planting], rank: Int) -> Bool {
  any each in plantings { each.rank == rank }
}

pub spec fn is_planted_before(seasons: [Layout], end: Int, rank: Int) -> Bool {
  any at, layout in seasons { at < end and is_planted(layout.plantings, rank) }
}

// Returns the plantings in a season that will never be moved.
pub spec fn Draft.fixed(self, at: Int) -> [Planting] {
  if not 0 <= at < @seasons.size { return [] }
  @seasons[at].plantings.filter(each => not can_move(each, @settled_before[at]))
}

// The sample can't be sown in this season, whatever is added or moved later.
pub spec fn Draft.shuts_out(self, at: Int, rank: Int, crop: Crop) -> Bool {
  opaque
  is_crowded_out(@field, @fixed(at), @fixed(at + crop.life_cycle.seasons_to_flower), rank, crop)
}

// It only holds samples that are more urgent than this rank, and only remembers true refusals.
pub spec fn Draft.is_ready_for(self, rank: Int) -> Bool {
  (every layout in @seasons {
    every each in layout.plantings { each.rank < rank }
  })
    and (every settled in @settled_before { settled <= rank })
    and every crop, first in @first_worth_trying {
      every at in 0..first { @shuts_out(at, rank, crop) }
    }
}

// No sample has left a season, and no fixed planting has moved or come loose.
pub spec fn keeps_fixed(before: Draft, after: Draft) -> Bool {
  after.field == before.field
    and after.seasons.size == before.seasons.size
    and every at in 0..before.seasons.size {
      after.settled_before[at] >= before.settled_before[at]
        and every each in before.seasons[at].plantings {
          is_planted(after.seasons[at].plantings, each.rank)
            and (can_move(each, before.settled_before[at]) or after.seasons[at].plantings.has(each))
        }
    }
}

// The candidate comes last in each season from its sowing to its flowering. The other plantings are
// as they were, but for an annual's spot.
pub spec fn adds(before: [Layout], after: [Layout], sown: Int, candidate: Candidate) -> Bool {
  flowers = sown + candidate.crop.life_cycle.seasons_to_flower
  0 <= sown < before.size - 1 and after.size == before.size and every at in 0..before.size {
    was = before[at].plantings
    now = after[at].plantings
    now.size == was.size + (if sown <= at <= flowers { 1 } else { 0 }) and every i, each in now {
      if i < was.size {
        each.rank == was[i].rank
          and each.crop == was[i].crop
          and (each.crop.life_cycle is :annual or each == was[i])
      } else {
        each.rank == candidate.rank
          and each.crop == candidate.crop
          and each.is_flowering == (at == flowers)
      }
    }
  }
}

// Those in `growing` flower in the first season.
pub fn Draft.new(field: Field, growing: [Planting], season_count: Size) -> Draft {
  proved require is_sound(field, growing)
  proved require every each in growing { each.rank < 0 and each.is_flowering }
  claim result.field == field and result.seasons.size == season_count + 1
  claim result.seasons[0].plantings == growing
  claim every at in 1..result.seasons.size { result.seasons[at].plantings.is_empty() }
  claim result.is_ready_for(0)

  var seasons = List.filled_by(season_count + 1, _ => Layout(field, []))
  seasons[0] = Layout(field, growing)
  Draft { field, seasons, settled_before: List.filled(seasons.size, 0), first_worth_trying: Map() }
}

// Sows the candidate in the first season before `end` that has a spot for it, if there is one.
pub fn Draft.place(edit self, candidate: Candidate, end: Size) {
  proved require end < @seasons.size and @is_ready_for(candidate.rank)
  claim keeps_fixed(old self, self) and @is_ready_for(candidate.rank + 1)
  claim identical(@seasons, old @seasons)
    or any at in 0..end { adds(old @seasons, @seasons, at, candidate) }

  claim every at in 0..end {
    is_planted_before(@seasons, at + 1, candidate.rank)
      or @shuts_out(at, candidate.rank, candidate.crop)
  }

  // Turning away a sample that's too large for every plot would needlessly stop others moving.
  if not @field.has_plot_of(candidate.crop.area) { return }

  first = @first_worth_trying.get(candidate.crop) else 0
  for at in 0..end {
    invariant @is_ready_for(candidate.rank)
    invariant every earlier in 0..max(at, first) {
      @shuts_out(earlier, candidate.rank, candidate.crop)
    }

    spec before = self
    is_worth_trying = at >= first and not @seasons[at].is_full()
    proof is_crowded_out_if_shut_out(self, at, candidate.rank, candidate.crop)
    if is_worth_trying and @sow(at, candidate) {
      proof stays_shut_out(before, self, candidate.rank, candidate.rank)
      proof stays_shut_out(before, self, candidate.rank, candidate.rank + 1)
      return
    }

    @turn_away(at, candidate)
    proof stays_shut_out(before, self, candidate.rank, candidate.rank)
    spec settled = self
    if is_worth_trying { @first_worth_trying[candidate.crop] = at + 1 }
    proof stays_shut_out(settled, self, candidate.rank, candidate.rank)
  }

  proof stays_shut_out(self, self, candidate.rank, candidate.rank + 1)
}

// The candidate can't be sown in this season as things stand, though a later move might change
// that.
spec fn Draft.has_no_spot(self, at: Int, candidate: Candidate) -> Bool {
  0 <= at < @seasons.size - 1
    and is_crowded_out(
      @field,
      @seasons[at].plantings,
      @seasons[at + candidate.crop.life_cycle.seasons_to_flower].plantings,
      candidate.rank,
      candidate.crop,
    )
}

// Returns false, and changes nothing, if the candidate can't be sown in this season.
fn Draft.sow(edit self, at: Size, candidate: Candidate) -> Bool {
  proved require at < @seasons.size - 1 and @is_ready_for(candidate.rank)
  claim identical(self, Draft { ..old self, seasons: @seasons })
  claim if result {
    adds(old @seasons, @seasons, at, candidate) and keeps_fixed(old self, self)
  } else {
    identical(self, old self) and @has_no_spot(at, candidate)
  }

  match candidate.crop.life_cycle {
    :annual => {
      plantings = season.with_added(@seasons[at], @settled_before[at], candidate) else return false
      @seasons[at] = Layout(@field, plantings)
    }
    :biennial => {
      spot = season.best_spot(@seasons[at], @seasons[at + 1], candidate) else return false
      planting = candidate.planted_at(spot)
      @seasons[at].add(planting.first_year())
      @seasons[at + 1].add(planting)
    }
  }

  true
}

// Settles the plantings that kept the candidate from being sown in this season.
fn Draft.turn_away(edit self, at: Size, candidate: Candidate) {
  proved require @is_ready_for(candidate.rank) and @has_no_spot(at, candidate)
  claim identical(@seasons, old @seasons) and keeps_fixed(old self, self)
  claim @is_ready_for(candidate.rank) and @shuts_out(at, candidate.rank, candidate.crop)

  @settled_before[at] = candidate.rank

  // If a biennial could have been sown on a plot, then the next season has turned it away too.
  crop = candidate.crop
  if crop.life_cycle is :biennial and @seasons[at].has_free_plot_of(crop.area) {
    @settled_before[at + 1] = candidate.rank
  }

  proof stays_shut_out(old self, self, candidate.rank, candidate.rank)
}

// A season that has shut out a crop goes on doing so, for any sample that's no more urgent.
pub proof fn stays_shut_out(before: Draft, after: Draft, rank: Int, later_rank: Int) {
  require keeps_fixed(before, after), rank <= later_rank
  claim every crop: Crop {
    every at: Int {
      if before.shuts_out(at, rank, crop) { after.shuts_out(at, later_rank, crop) }
    }
  } by {
    flowers = at + crop.life_cycle.seasons_to_flower
    more_plantings_crowd_too(
      before.field,
      before.fixed(at),
      before.fixed(flowers),
      after.fixed(at),
      after.fixed(flowers),
      rank,
      later_rank,
      crop,
    )
  }
}

pub proof fn is_crowded_out_if_shut_out(draft: Draft, at: Int, rank: Int, crop: Crop) {
  require 0 <= at < draft.seasons.size - 1

  spec flowers = at + crop.life_cycle.seasons_to_flower
  spec when_sown = draft.seasons[at].plantings
  spec in_flower = draft.seasons[flowers].plantings
  claim if draft.shuts_out(at, rank, crop) {
    is_crowded_out(draft.field, when_sown, in_flower, rank, crop)
  }

  more_plantings_crowd_too(
    draft.field,
    draft.fixed(at),
    draft.fixed(flowers),
    when_sown,
    in_flower,
    rank,
    rank,
    crop,
  )
}
