// One season's plantings, indexed so that a free spot is quick to find among thousands of them.
import ./field { Area, Cage, Coordinate, Field, Plot, SquareMeters }
import ./planting { Crop, Planting, Spot, can_grow_together, is_large_enough }

// Every planting is on one of the field's plots, has enough ground, and is in no other's way.
pub spec fn is_sound(field: Field, plantings: [Planting]) -> Bool {
  (every each in plantings { is_usable(field, each.spot, each.crop) }) and every i, a in plantings {
    every j, b in plantings { i == j or can_grow_together(a, b) }
  }
}

pub spec fn is_usable(field: Field, spot: Spot, crop: Crop) -> Bool {
  field.plots.has(spot.plot)
    and (if spot.cage is some(cage) { field.cages.has(cage) } else { true })
    and is_large_enough(spot.plot, spot.cage, crop)
}

pub type Layout {
  pub readonly field: read Field,
  pub readonly plantings: List<Planting>,
  is_plot_taken: List<Bool>,
  is_cage_taken: List<Bool>,
  largest_free_area: SquareMeters?,
  by_place: List<Placed>,  // so that plantings which are close in the field tend to be close here
}
  claim is_sound(@field, @plantings)
  claim @is_plot_taken.size == @field.plots.size
    and every i, plot in @field.plots { @is_plot_taken[i] == uses_plot(@plantings, plot) }
  claim @is_cage_taken.size == @field.cages.size
    and every i, cage in @field.cages { @is_cage_taken[i] == uses_cage(@plantings, cage) }
  claim every plot in @field.plots {
    uses_plot(@plantings, plot) or (@largest_free_area is some(largest) and plot.area() <= largest)
  }

  claim every each in @by_place { each.at < @plantings.size }
  claim every at in 0..@plantings.size {
    any each in @by_place { each.at == at }
  }

// `at` is a position in the list of plantings.
pub data Placed { place: Int, at: Size }

pub spec fn uses_plot(plantings: [Planting], plot: Plot) -> Bool {
  any each in plantings { each.spot.plot.name == plot.name }
}

spec fn uses_cage(plantings: [Planting], cage: Cage) -> Bool {
  any each in plantings { each.spot.cage?.name == cage.name }
}

pub fn Layout.new(field: Field, take plantings: List<Planting>) -> Layout {
  proved require is_sound(field, plantings)
  claim result.field == field and result.plantings == old plantings

  var plots = Set<Str>(), cages = Set<Str>(), by_place = List<Placed>()
  for at, each in plantings {
    invariant every plot in field.plots { plots.has(plot.name) == uses_plot(plantings[..at], plot) }
    invariant every cage in field.cages { cages.has(cage.name) == uses_cage(plantings[..at], cage) }

    plots.add(each.spot.plot.name)
    if each.spot.cage is some(cage) { cages.add(cage.name) }
    by_place.push(Placed { place: place_of(each.spot.plot), at })
  }

  by_place.sort_by_int(each => each.place)
  is_plot_taken = field.plots.map(plot => plots.has(plot.name))
  is_cage_taken = field.cages.map(cage => cages.has(cage.name))
  largest_free_area = largest_free(field.plots, is_plot_taken)
  Layout { field, plantings, is_plot_taken, is_cage_taken, largest_free_area, by_place }
}

fn largest_free(plots: [Plot], is_taken: [Bool]) -> SquareMeters? {
  require is_taken.size == plots.size

  var largest: SquareMeters? = none
  for i, plot in plots {
    if not is_taken[i] { largest = max(largest else 0, plot.area()) }
  }

  largest
}

pub fn Layout.is_full(self) -> Bool {
  claim if result {
    every plot in @field.plots { uses_plot(@plantings, plot) }
  }

  @largest_free_area is none
}

pub fn Layout.has_free_plot_of(self, area: Area) -> Bool {
  claim result or every plot in @field.plots { plot.area() < area or uses_plot(@plantings, plot) }

  @largest_free_area is some(largest) and area <= largest
}

// `i` is a position in the field's list of plots.
pub fn Layout.is_free(self, i: Size) -> Bool {
  require i < @field.plots.size
  claim result == not uses_plot(@plantings, @field.plots[i])

  not @is_plot_taken[i]
}

// The cage covers the crop, and would be free if the planting at `without` were dug up.
pub spec fn can_have_cage(plantings: [Planting], without: Size?, crop: Crop, cage: Cage) -> Bool {
  crop.area <= cage.area
    and every at, other in plantings { at == without or other.spot.cage?.name != cage.name }
}

// The plot is free, has room for the crop and its cage, and is safe from every rival.
pub spec fn can_have_plot(plantings: [Planting], crop: Crop, plot: Plot, cage: Cage?) -> Bool {
  crop.area <= plot.area() and plot.holds(cage) and every other in plantings {
    other.spot.plot.name != plot.name
      and (not crop.is_rival(other.crop) or crop.is_isolated(plot, cage is not none, other))
  }
}

// The layout would still be sound with this planting added, if the one at `without` were dug up.
pub spec fn can_join(layout: Layout, without: Size?, added: Planting) -> Bool {
  is_usable(layout.field, added.spot, added.crop) and every at, other in layout.plantings {
    at == without or (can_grow_together(other, added) and can_grow_together(added, other))
  }
}

pub fn Layout.add(edit self, added: Planting) {
  proved require can_join(self, none, added)
  claim @field == old @field and @plantings == old @plantings + [added]

  self = Layout(@field, @plantings + [added])
}

// Returns the cages that are worth trying, best first. Cages are scarce, so having none leads. Then
// come the `cage_count` smallest that cover the crop and are free, once the planting at `without`
// is dug up and the `taken` cage has gone to another. One is enough for a crop that's placed by
// itself, since any cage keeps out as much pollen, and a plot that holds a larger one holds it too.
pub fn Layout.cages_for(
  self,
  crop: Crop,
  without: Size? = none,
  taken: Cage? = none,
  cage_count: Size = 1,
) -> List<Cage?> {
  require cage_count >= 1
  proved require if without is some(at) { at < @plantings.size }
  claim result.size >= 1 and result[0] is none
  claim every i, choice in result {
    match choice {
      some(cage) => @field.cages.has(cage) and can_have_cage(@plantings, without, crop, cage)
      none => i == 0
    }
  }

  claim if without is none and taken is none and crop.pollinator is :insects {
    every cage in @field.cages {
      not can_have_cage(@plantings, none, crop, cage)
        or (result.size > 1 and result[1] is some(smallest) and smallest.area <= cage.area)
    }
  }

  var cages: List<Cage?> = [none]
  if crop.pollinator is :wind { return cages }

  for i, cage in @field.cages {
    is_freed = without is some(at) and @plantings[at].spot.cage?.name == cage.name
    is_free = is_freed or not @is_cage_taken[i]
    if is_free and crop.area <= cage.area and cage != taken { cages.push(cage) }
    if cages.size > cage_count { break }
  }

  cages
}

// Returns the best plot where a crop could flower, in this cage or in the open, of those that are
// also free in the season that sows it. For an annual, that's this one.
pub fn Layout.plot_for(self, crop: Crop, cage: Cage?, when_sown: Layout) -> read Plot? {
  proved require when_sown.field == @field
  claim match result {
    some(plot) => can_have_plot(@plantings, crop, plot, cage)
      and @field.plots.has(plot)
      and not uses_plot(when_sown.plantings, plot)
    none => every plot in @field.plots {
      uses_plot(when_sown.plantings, plot) or not can_have_plot(@plantings, crop, plot, cage)
    }
  }

  is_caged = cage is not none
  rivals = @rivals_of(crop, is_caged)
  for i, plot in @field.plots {
    if @is_free(i)
        and crop.fits_on(plot, cage)
        and when_sown.is_free(i)
        and @find_too_close(rivals, crop, plot, is_caged) is none {
      return plot
    }
  }

  none
}

// Returns the plantings that a crop has to keep its distance from, in order of place.
pub fn Layout.rivals_of(self, crop: Crop, is_caged: Bool) -> List<Placed> {
  claim every rival in result { rival.at < @plantings.size }

  @by_place.filter(each => {
    other = @plantings[each.at]
    crop.is_rival(other.crop) and crop.needs_distance(is_caged, other)
  })
}

// Returns the position of a rival that's too close to a plot. It works outward from the plot's own
// place, so one is usually found in a few steps.
pub fn Layout.find_too_close(
  self,
  rivals: [Placed],
  crop: Crop,
  plot: Plot,
  is_caged: Bool,
) -> Size? {
  proved require every rival in rivals { rival.at < @plantings.size }
  claim (result is none)
    == every rival in rivals { crop.is_isolated(plot, is_caged, @plantings[rival.at]) }

  middle = position_among(rivals, plot)
  for step in 0..max(middle, rivals.size - middle) {
    for i in [middle - 1 - step, middle + step] {
      rival = rivals.get(i) else continue
      if not crop.is_isolated(plot, is_caged, @plantings[rival.at]) { return rival.at }
    }
  }

  none
}

// Returns where a plot would come among plantings that are in order of place.
pub fn position_among(placed: [Placed], plot: Plot) -> Size {
  place = place_of(plot)
  placed.partition_point(each => each.place < place)
}

// Says whether a planting could be added, if the one at `without` were dug up.
pub fn Layout.has_room(self, without: Size, added: Planting) -> Bool {
  proved require is_usable(@field, added.spot, added.crop) and added.is_flowering
  claim result == can_join(self, without, added)

  for at, other in @plantings {
    if at != without and not can_grow_together(other, added) { return false }
  }

  true
}

// A plot's place on a Z-order curve takes its bits from x and y in turn. It only affects speed.
fn place_of(plot: Plot) -> Int { spread(plot.x) * 2 + spread(plot.y) }

// Puts a zero before each of the 31 bits in a coordinate's distance from the lowest one.
fn spread(coordinate: Coordinate) -> Int {
  var bits = coordinate.units + 1_000_000_000
  bits = (bits | (bits << 16)) & 0x0000_ffff_0000_ffff
  bits = (bits | (bits << 8)) & 0x00ff_00ff_00ff_00ff
  bits = (bits | (bits << 4)) & 0x0f0f_0f0f_0f0f_0f0f
  bits = (bits | (bits << 2)) & 0x3333_3333_3333_3333
  (bits | (bits << 1)) & 0x1555_5555_5555_5555
}
