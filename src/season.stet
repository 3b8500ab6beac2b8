// Fits samples into one season, most urgent first.
import ./field { Cage, Field, Plot }
import ./planting { Crop, Planting, Spot, can_grow_together, is_in_the_way, is_large_enough }

// A sample that's waiting to be sown.
pub data Candidate { rank: Size, crop: Crop }

// Every planting is on one of the field's plots, has enough ground, and is in no other's way.
pub spec fn is_sound(field: Field, plantings: [Planting]) -> Bool {
  (every each in plantings { is_usable(field, each.spot, each.crop) }) and every i, a in plantings {
    every j, b in plantings { i == j or can_grow_together(a, b) }
  }
}

pub spec fn is_usable(field: Field, spot: Spot, crop: Crop) -> Bool {
  field.plots.has(spot.plot)
    and (if spot.cage is some(cage) { field.cages.has(cage) } else { true })
    and is_large_enough(spot.plot, spot.cage, crop)
}

// Says whether a sample would have nowhere to grow, even if all the less urgent ones were dug up.
pub spec fn is_crowded_out(field: Field, plantings: [Planting], rank: Int, crop: Crop) -> Bool {
  every plot in field.plots {
    is_ruled_out(plantings, rank, crop, plot, none)
      and every cage in field.cages { is_ruled_out(plantings, rank, crop, plot, cage) }
  }
}

pub spec fn is_ruled_out(
  plantings: [Planting],
  rank: Int,
  crop: Crop,
  plot: Plot,
  cage: Cage?,
) -> Bool {
  not is_large_enough(plot, cage, crop)
    or any other in plantings { other.rank < rank and is_in_the_way(other, crop, plot, cage) }
}

// Returns the season's plantings, most urgent first.
pub fn fill(field: Field, candidates: [Candidate]) -> List<Planting> {
  proved require every i in 0..candidates.size {
    every j in 0..i { candidates[j].rank < candidates[i].rank }
  }

  claim is_sound(field, result)
  claim every i in 0..result.size {
    every j in 0..i { result[j].rank < result[i].rank }
  }

  claim every each in result {
    any candidate in candidates { candidate.rank == each.rank and candidate.crop == each.crop }
  }

  claim every candidate in candidates {
    (any each in result { each.rank == candidate.rank })
      or is_crowded_out(field, result, candidate.rank, candidate.crop)
  }

  var plantings = List<Planting>(), vacant = vacancies(field, [])
  for at, candidate in candidates {
    invariant is_sound(field, plantings) and is_left_over(vacant, field, plantings)
    invariant every each in plantings {
      every i in at..candidates.size { each.rank < candidates[i].rank }
    }

    invariant every i in 0..at {
      (any each in plantings { each.rank == candidates[i].rank })
        or is_crowded_out(field, plantings, candidates[i].rank, candidates[i].crop)
    }

    spot = find_spot(vacant, plantings, candidate.crop) else continue
    plantings.push(Planting { rank: candidate.rank, crop: candidate.crop, spot })
    vacant = vacancies(field, plantings)
  }

  plantings
}

// `vacant` is the part of the field that the plantings don't use.
spec fn is_left_over(vacant: Field, field: Field, plantings: [Planting]) -> Bool {
  (every plot in vacant.plots { field.plots.has(plot) and not uses_plot(plantings, plot) })
    and (every plot in field.plots { vacant.plots.has(plot) or uses_plot(plantings, plot) })
    and (every cage in vacant.cages { field.cages.has(cage) and not uses_cage(plantings, cage) })
    and (every cage in field.cages { vacant.cages.has(cage) or uses_cage(plantings, cage) })
}

spec fn uses_plot(plantings: [Planting], plot: Plot) -> Bool {
  any each in plantings { each.spot.plot.name == plot.name }
}

spec fn uses_cage(plantings: [Planting], cage: Cage) -> Bool {
  any each in plantings { each.spot.cage is some(used) and used.name == cage.name }
}

spec fn is_safe(plantings: [Planting], crop: Crop, plot: Plot, is_caged: Bool) -> Bool {
  crop.area <= plot.area() and every other in plantings {
    not crop.is_rival(other.crop) or crop.is_isolated(plot, is_caged, other)
  }
}

fn vacancies(field: Field, plantings: [Planting]) -> Field {
  claim is_left_over(result, field, plantings)

  var plots = Set<Text>(), cages = Set<Text>()
  for at, each in plantings {
    invariant every plot in field.plots { plots.has(plot.name) == uses_plot(plantings[..at], plot) }
    invariant every cage in field.cages { cages.has(cage.name) == uses_cage(plantings[..at], cage) }

    plots.add(each.spot.plot.name)
    if each.spot.cage is some(cage) { cages.add(cage.name) }
  }

  Field {
    plots: field.plots.filter(plot => not plots.has(plot.name)),
    cages: field.cages.filter(cage => not cages.has(cage.name)),
  }
}

// Cages are scarce, so a crop only gets one if it can't be grown in the open.
fn find_spot(vacant: Field, plantings: [Planting], crop: Crop) -> Spot? {
  claim if result is some(spot) {
    is_usable(vacant, spot, crop) and is_safe(plantings, crop, spot.plot, spot.cage is not none)
  }

  claim if result is none {
    every plot in vacant.plots {
      not is_safe(plantings, crop, plot, false) and every cage in vacant.cages {
        cage.area < crop.area or not is_safe(plantings, crop, plot, true)
      }
    }
  }

  rivals = plantings.filter(other => crop.is_rival(other.crop))
  if find_plot(vacant.plots, rivals, crop, false) is some(plot) { return Spot { plot, cage: none } }

  cage = try vacant.cages.first_where(cage => crop.area <= cage.area)
  Spot { plot: try find_plot(vacant.plots, rivals, crop, true), cage }
}

fn find_plot(plots: [Plot], rivals: [Planting], crop: Crop, is_caged: Bool) -> read Plot? {
  plots.first_where(plot => {
    crop.area <= plot.area() and rivals.all(rival => crop.is_isolated(plot, is_caged, rival))
  })
}
