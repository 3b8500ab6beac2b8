// Fits samples into one season, most urgent first.
import ./field { Cage, Field, Plot }
import ./planting { Crop, Planting, Spot, can_grow_together, is_in_the_way, is_large_enough }

// A sample that's waiting to be sown.
pub data Candidate { rank: Size, crop: Crop }

// Every planting is on one of the field's plots, has enough ground, and is in no other's way.
pub spec fn is_sound(field: Field, plantings: [Planting]) -> Bool {
  (every each in plantings { is_usable(field, each.spot, each.crop) }) and every i, a in plantings {
    every j, b in plantings { i == j or can_grow_together(a, b) }
  }
}

pub spec fn is_usable(field: Field, spot: Spot, crop: Crop) -> Bool {
  field.plots.has(spot.plot)
    and (if spot.cage is some(cage) { field.cages.has(cage) } else { true })
    and is_large_enough(spot.plot, spot.cage, crop)
}

// Says whether a sample would have nowhere to grow, even if all the less urgent ones were dug up.
pub spec fn is_crowded_out(field: Field, plantings: [Planting], rank: Int, crop: Crop) -> Bool {
  every plot in field.plots {
    is_ruled_out(plantings, rank, crop, plot, none)
      and every cage in field.cages { is_ruled_out(plantings, rank, crop, plot, cage) }
  }
}

pub spec fn is_ruled_out(
  plantings: [Planting],
  rank: Int,
  crop: Crop,
  plot: Plot,
  cage: Cage?,
) -> Bool {
  not is_large_enough(plot, cage, crop)
    or any other in plantings { other.rank < rank and is_in_the_way(other, crop, plot, cage) }
}

// Returns the season's plantings, most urgent first.
pub fn fill(field: Field, candidates: [Candidate]) -> List<Planting> {
  proved require every i in 0..candidates.size {
    every j in 0..i { candidates[j].rank < candidates[i].rank }
  }

  claim is_sound(field, result)
  claim every i in 0..result.size {
    every j in 0..i { result[j].rank < result[i].rank }
  }

  claim every each in result {
    any candidate in candidates { candidate.rank == each.rank and candidate.crop == each.crop }
  }

  claim every candidate in candidates {
    (any each in result { each.rank == candidate.rank })
      or is_crowded_out(field, result, candidate.rank, candidate.crop)
  }

  var plantings = List<Planting>(), vacant = vacancies(field, [])

  // Once a sample is turned away, the more urgent ones stay where they are. Moving one later could
  // open up the very spot that it lacked, and hand that to a less urgent sample.
  var settled_before = 0
  for at, candidate in candidates {
    invariant is_sound(field, plantings) and is_left_over(vacant, field, plantings)
    invariant every each in plantings {
      every i in at..candidates.size { each.rank < candidates[i].rank }
    }

    invariant every i in 0..at {
      (any each in plantings { each.rank == candidates[i].rank })
        or (candidates[i].rank <= settled_before
          and is_crowded_out(field, plantings, candidates[i].rank, candidates[i].crop))
    }

    if free_spots(vacant, plantings, candidate.crop).first() is some(spot) {
      plantings.push(candidate.planted_at(spot))
    } else if not vacant.plots.is_empty()
        and with_one_moved(field, plantings, settled_before, candidate) is some(rearranged) {
      plantings = rearranged
    } else {
      settled_before = candidate.rank
      continue
    }

    vacant = vacancies(field, plantings)
  }

  plantings
}

fn Candidate.planted_at(self, spot: Spot) -> Planting {
  Planting { rank: @rank, crop: @crop, spot }
}

// Fits a candidate in by giving one planting another plot or cage in the same season.
fn with_one_moved(
  field: Field,
  plantings: [Planting],
  settled_before: Int,
  candidate: Candidate,
) -> List<Planting>? {
  proved require is_sound(field, plantings)
  claim if result is some(rearranged) {
    is_sound(field, rearranged)
      and rearranged.size == plantings.size + 1
      and rearranged[plantings.size].rank == candidate.rank
      and rearranged[plantings.size].crop == candidate.crop
      and every i, each in plantings {
        rearranged[i].rank == each.rank
          and rearranged[i].crop == each.crop
          and (each.rank >= settled_before or rearranged[i] == each)
      }
  }

  for at, mover in reverse plantings {
    if mover.rank < settled_before { break }

    others = plantings[..at] + plantings[at + 1..]
    (moved, added) = find_pair(field, others, mover, candidate) else continue
    var rearranged = copy plantings
    rearranged[at] = moved
    rearranged.push(added)
    return rearranged
  }

  none
}

// Finds spots for both the mover and the candidate, among the other plantings.
fn find_pair(
  field: Field,
  others: [Planting],
  mover: Planting,
  candidate: Candidate,
) -> (Planting, Planting)? {
  claim if result is some((moved, added)) {
    moved.rank == mover.rank
      and moved.crop == mover.crop
      and added.rank == candidate.rank
      and added.crop == candidate.crop
      and can_join(field, others, moved)
      and can_join(field, others, added)
      and can_grow_together(added, moved)
      and can_grow_together(moved, added)
  }

  vacant = vacancies(field, others)
  candidate_spots = free_spots(vacant, others, candidate.crop)
  if candidate_spots.is_empty() { return none }

  mover_spots = free_spots(vacant, others, mover.crop)
  for candidate_spot in candidate_spots {
    added = candidate.planted_at(candidate_spot)
    spot = mover_spots.first_where(
      spot => not is_in_the_way(added, mover.crop, spot.plot, spot.cage)
    ) else continue
    return (Planting { ..mover, spot }, added)
  }

  none
}

spec fn can_join(field: Field, plantings: [Planting], added: Planting) -> Bool {
  is_usable(field, added.spot, added.crop) and every other in plantings {
    can_grow_together(other, added) and can_grow_together(added, other)
  }
}

// `vacant` is the part of the field that the plantings don't use.
spec fn is_left_over(vacant: Field, field: Field, plantings: [Planting]) -> Bool {
  (every plot in vacant.plots { field.plots.has(plot) and not uses_plot(plantings, plot) })
    and (every plot in field.plots { vacant.plots.has(plot) or uses_plot(plantings, plot) })
    and (every cage in vacant.cages { field.cages.has(cage) and not uses_cage(plantings, cage) })
    and (every cage in field.cages { vacant.cages.has(cage) or uses_cage(plantings, cage) })
}

spec fn uses_plot(plantings: [Planting], plot: Plot) -> Bool {
  any each in plantings { each.spot.plot.name == plot.name }
}

spec fn uses_cage(plantings: [Planting], cage: Cage) -> Bool {
  any each in plantings { each.spot.cage is some(used) and used.name == cage.name }
}

spec fn is_safe(plantings: [Planting], crop: Crop, plot: Plot, is_caged: Bool) -> Bool {
  crop.area <= plot.area() and every other in plantings {
    not crop.is_rival(other.crop) or crop.is_isolated(plot, is_caged, other)
  }
}

fn vacancies(field: Field, plantings: [Planting]) -> Field {
  claim is_left_over(result, field, plantings)

  var plots = Set<Text>(), cages = Set<Text>()
  for at, each in plantings {
    invariant every plot in field.plots { plots.has(plot.name) == uses_plot(plantings[..at], plot) }
    invariant every cage in field.cages { cages.has(cage.name) == uses_cage(plantings[..at], cage) }

    plots.add(each.spot.plot.name)
    if each.spot.cage is some(cage) { cages.add(cage.name) }
  }

  Field {
    plots: field.plots.filter(plot => not plots.has(plot.name)),
    cages: field.cages.filter(cage => not cages.has(cage.name)),
  }
}

// Returns the spots where a crop could grow, best first. Cages are scarce, so the open ones lead.
fn free_spots(vacant: Field, plantings: [Planting], crop: Crop) -> List<Spot> {
  claim every spot in result {
    is_usable(vacant, spot, crop) and is_safe(plantings, crop, spot.plot, spot.cage is not none)
  }

  claim if result.is_empty() {
    every plot in vacant.plots {
      not is_safe(plantings, crop, plot, false) and every cage in vacant.cages {
        cage.area < crop.area or not is_safe(plantings, crop, plot, true)
      }
    }
  }

  rivals = plantings.filter(other => crop.is_rival(other.crop))
  var spots = safe_spots(vacant.plots, none, rivals, crop)

  // Two cages are enough to choose from, since at most two crops are placed at once.
  for cage in vacant.cages.filter(cage => crop.area <= cage.area).first_items(2) {
    spots.append(safe_spots(vacant.plots, cage, rivals, crop))
  }

  spots
}

fn safe_spots(plots: [Plot], cage: Cage?, rivals: [Planting], crop: Crop) -> List<Spot> {
  safe = plots.filter(plot => {
    crop.area <= plot.area()
      and rivals.all(rival => crop.is_isolated(plot, cage is not none, rival))
  })

  safe.map(plot => Spot { plot, cage })
}
