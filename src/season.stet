// Fits one more sample into a season, after all the more urgent ones.
import ./field { Cage, Field, Plot }
import ./layout { Layout, can_join, is_sound, is_usable, uses_plot }
import ./openings { Openings }
import ./planting { Crop, Planting, Spot, can_grow_together, is_in_the_way, is_large_enough }

// A sample that's waiting to be sown.
pub data Candidate { rank: Size, crop: Crop }

// Says whether a sample would have nowhere to grow, even if all the less urgent ones were dug up.
// The lists are for the seasons in which it would be sown and would flower, the same for an annual.
pub spec fn is_crowded_out(
  field: Field,
  when_sown: [Planting],
  in_flower: [Planting],
  rank: Int,
  crop: Crop,
) -> Bool {
  every plot in field.plots {
    (any other in when_sown { other.rank < rank and other.spot.plot.name == plot.name })
      or (is_ruled_out(in_flower, rank, crop, plot, none)
        and every cage in field.cages { is_ruled_out(in_flower, rank, crop, plot, cage) })
  }
}

pub spec fn is_ruled_out(
  plantings: [Planting],
  rank: Int,
  crop: Crop,
  plot: Plot,
  cage: Cage?,
) -> Bool {
  not is_large_enough(plot, cage, crop)
    or any other in plantings { other.rank < rank and is_in_the_way(other, crop, plot, cage) }
}

// More plantings leave no more room, and a less urgent sample has no more.
pub proof fn more_plantings_crowd_too(
  field: Field,
  when_sown: [Planting],
  in_flower: [Planting],
  more_when_sown: [Planting],
  more_in_flower: [Planting],
  rank: Int,
  later_rank: Int,
  crop: Crop,
) {
  require every each in when_sown { more_when_sown.has(each) }
  require every each in in_flower { more_in_flower.has(each) }
  require rank <= later_rank
  claim if is_crowded_out(field, when_sown, in_flower, rank, crop) {
    is_crowded_out(field, more_when_sown, more_in_flower, later_rank, crop)
  }
}

pub fn Candidate.planted_at(self, spot: Spot) -> Planting {
  Planting { rank: @rank, crop: @crop, spot }
}

// Fits an annual in, if need be by giving one other annual another plot or cage in the same season.
pub fn with_added(layout: Layout, settled_before: Int, candidate: Candidate) -> List<Planting>? {
  proved require every each in layout.plantings { each.rank < candidate.rank }
  claim match result {
    some(plantings) => is_sound(layout.field, plantings)
      and plantings.size == layout.plantings.size + 1
      and plantings[layout.plantings.size].rank == candidate.rank
      and plantings[layout.plantings.size].crop == candidate.crop
      and plantings[layout.plantings.size].is_flowering
      and every i, each in layout.plantings {
        plantings[i].rank == each.rank
          and plantings[i].crop == each.crop
          and (can_move(each, settled_before) or plantings[i] == each)
      }
    none => is_crowded_out(
      layout.field, layout.plantings, layout.plantings, candidate.rank, candidate.crop,
    )
  }

  if best_spot(layout, layout, candidate) is some(spot) {
    return layout.plantings + [candidate.planted_at(spot)]
  }

  var openings = Openings()
  for at, mover in reverse layout.plantings {
    if mover.rank < settled_before { break }
    if mover.crop.life_cycle is :biennial { continue }

    (moved, added) = find_pair(layout, edit openings, at, candidate) else continue
    var rearranged = copy layout.plantings
    rearranged[at] = moved
    rearranged.push(added)
    return rearranged
  }

  none
}

pub spec fn can_move(planting: Planting, settled_before: Int) -> Bool {
  planting.crop.life_cycle is :annual and planting.rank >= settled_before
}

// Returns the best spot for the candidate to flower in, of those whose plot is free when it's sown.
pub fn best_spot(when_sown: Layout, in_flower: Layout, candidate: Candidate) -> Spot? {
  proved require when_sown.field == in_flower.field
  proved require every each in when_sown.plantings { each.rank < candidate.rank }
  proved require every each in in_flower.plantings { each.rank < candidate.rank }
  claim match result {
    some(spot) => can_join(in_flower, none, candidate.planted_at(spot))
      and not uses_plot(when_sown.plantings, spot.plot)
    none => is_crowded_out(
      in_flower.field, when_sown.plantings, in_flower.plantings, candidate.rank, candidate.crop,
    )
  }

  crop = candidate.crop
  for cage in in_flower.cages_for(crop) {
    plot = in_flower.plot_for(crop, cage, when_sown) else continue
    return Spot { plot, cage }
  }

  none
}

// Finds spots for both the planting at this position and the candidate, among the other plantings.
fn find_pair(
  layout: Layout,
  edit openings: Openings,
  at: Size,
  candidate: Candidate,
) -> (Planting, Planting)? {
  proved require at < layout.plantings.size and layout.plantings[at].is_flowering
  claim if result is some((moved, added)) {
    moved.rank == layout.plantings[at].rank
      and moved.crop == layout.plantings[at].crop
      and added.rank == candidate.rank
      and added.crop == candidate.crop
      and added.is_flowering
      and can_join(layout, at, moved)
      and can_join(layout, at, added)
      and can_grow_together(added, moved)
      and can_grow_together(moved, added)
  }

  // The candidate may have to take the second smallest cage, and leave the smallest for the other.
  for cage in layout.cages_for(candidate.crop, without: at, cage_count: 2) {
    plots = openings.shortlist(layout, candidate.crop, cage, without: at)
    if plots.is_empty() { continue }

    var spots = spots_to_move_to(layout, edit openings, at, taken: cage)
    for plot in plots {
      if spots.is_empty() { break }

      added = candidate.planted_at(Spot { plot, cage })
      moved = move_beside(layout, at, added, edit spots) else continue
      if layout.has_room(at, added) { return (moved, added) }
    }
  }

  none
}

// Moves the planting at this position to the first of these spots that's safe once another is
// added. Those that turn out to have no room anyway are dropped, so that they aren't checked again.
fn move_beside(layout: Layout, at: Size, added: Planting, edit spots: List<Spot>) -> Planting? {
  proved require at < layout.plantings.size
    and layout.plantings[at].is_flowering
    and added.is_flowering
  proved require every spot in spots { is_usable(layout.field, spot, layout.plantings[at].crop) }
  claim every spot in spots { is_usable(layout.field, spot, layout.plantings[at].crop) }
  claim if result is some(moved) {
    moved.rank == layout.plantings[at].rank
      and moved.crop == layout.plantings[at].crop
      and can_join(layout, at, moved)
      and can_grow_together(added, moved)
      and can_grow_together(moved, added)
  }

  mover = layout.plantings[at]
  loop {
    i = try spots.find_where(spot => not is_in_the_way(added, mover.crop, spot.plot, spot.cage))
    moved = Planting { ..mover, spot: spots[i] }
    if layout.has_room(at, moved) { return moved }
    _ = spots.remove(i)
  }
}

// Shortlists the spots where the planting at this position could grow without a cage that's taken.
fn spots_to_move_to(layout: Layout, edit openings: Openings, at: Size, taken: Cage?) -> List<Spot> {
  proved require at < layout.plantings.size
  claim every spot in result { is_usable(layout.field, spot, layout.plantings[at].crop) }

  crop = layout.plantings[at].crop
  var spots = List<Spot>()
  for cage in layout.cages_for(crop, without: at, taken) {
    invariant every spot in spots { is_usable(layout.field, spot, crop) }

    for plot in openings.shortlist(layout, crop, cage, without: at) {
      spots.push(Spot { plot, cage })
    }
  }

  spots
}
