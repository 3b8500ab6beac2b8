// The rules for what may be grown where, and beside what, in one season.
import ./field { Area, Cage, Distance, Plot }

// A day of the season, whose first is 1. No season is shorter, so seasons never flower together.
pub type Day = Int where 1 <= it <= 365

// Both days are included.
pub data Flowering { first: Day, last: Day } where first <= last

pub type Pollinator = insects | wind

// How many seasons after its sowing a crop flowers, and is harvested.
pub table LifeCycle | seasons_to_flower: Size {
  annual            | 0
  biennial          | 1
}

// All that decides where a sample can grow. `species` and `crosses_with` are species' numbers.
pub data Crop {
  species: Size,
  crosses_with: List<Size>,
  pollinator: Pollinator,
  isolation: Distance,
  flowering: Flowering,
  area: Area,
  life_cycle: LifeCycle,
}

pub data Spot { plot: Plot, cage: Cage? }

// A sample as it stands in one season. `rank` is its place in the order of urgency, where 0 is the
// most urgent of those that are yet to be sown.
pub data Planting { rank: Int, crop: Crop, spot: Spot, is_flowering: Bool = true }
  where is_flowering or (crop.life_cycle is :biennial and spot.cage is none)

// The rank of every biennial that was sown before the plan, which comes before all the others.
pub const already_growing = -1

// Returns a biennial as it stands in the season that sows it, when it only needs its plot.
pub fn Planting.first_year(self) -> Planting {
  require @crop.life_cycle is :biennial

  Planting { ..self, spot: Spot { plot: @spot.plot, cage: none }, is_flowering: false }
}

// Says whether the plot has room for the crop, and for its cage if it has one.
pub fn Crop.fits_on(self, plot: Plot, cage: Cage?) -> Bool {
  @area <= plot.area() and plot.holds(cage)
}

// It's enough for one of two species to name the other.
pub fn Crop.can_cross(self, other: Crop) -> Bool {
  @species == other.species or @crosses_with.has(other.species) or other.crosses_with.has(@species)
}

// Rivals would cross-pollinate unless a distance or a cage kept them apart.
pub fn Crop.is_rival(self, other: Crop) -> Bool {
  @flowering.first <= other.flowering.last
    and other.flowering.first <= @flowering.last
    and @can_cross(other)
}

// Says whether a crop on this plot, with or without a cage, is safe from a rival.
pub fn Crop.is_isolated(self, plot: Plot, is_caged: Bool, rival: Planting) -> Bool {
  not @needs_distance(is_caged, rival)
    or not plot.is_within(max(@isolation, rival.crop.isolation), rival.spot.plot)
}

// Says whether it matters how far a crop is from a rival.
pub fn Crop.needs_distance(self, is_caged: Bool, rival: Planting) -> Bool {
  cages_work = @pollinator is :insects and rival.crop.pollinator is :insects
  if cages_work and (is_caged or rival.spot.cage is not none) { return false }
  rival.is_flowering and max(@isolation, rival.crop.isolation) > 0
}

// The planting fits on its plot, and any cage both covers the planting and fits on the plot.
pub spec fn is_large_enough(plot: Plot, cage: Cage?, crop: Crop) -> Bool {
  crop.area <= plot.area()
    and (if cage is some(used) { crop.area <= used.area <= plot.area() } else { true })
}

// Says whether `other` stops a crop from flowering on this plot, in this cage or in the open.
pub fn is_in_the_way(other: Planting, crop: Crop, plot: Plot, cage: Cage?) -> Bool {
  other.spot.plot.name == plot.name
    or (cage is some(mine) and other.spot.cage is some(theirs) and mine.name == theirs.name)
    or (crop.is_rival(other.crop) and not crop.is_isolated(plot, cage is not none, other))
}

pub fn can_grow_together(a: Planting, b: Planting) -> Bool {
  if not b.is_flowering { return a.spot.plot.name != b.spot.plot.name }
  not is_in_the_way(a, b.crop, b.spot.plot, b.spot.cage)
}

// The rules above rule out the harm, in the curator's terms: on a day when two samples that can
// cross are both in flower, an insect cage is between them, or each is beyond the other's distance.
pub proof fn no_pollen_is_shared(a: Planting, b: Planting, day: Int) {
  require can_grow_together(a, b) or can_grow_together(b, a)
  require a.crop.species == b.crop.species or a.crop.crosses_with.has(b.crop.species)
  require a.is_flowering, b.is_flowering
  require a.crop.flowering.first <= day <= a.crop.flowering.last
  require b.crop.flowering.first <= day <= b.crop.flowering.last
  claim if a.spot.plot.is_within(a.crop.isolation, b.spot.plot)
      or a.spot.plot.is_within(b.crop.isolation, b.spot.plot) {
    (a.spot.cage is not none or b.spot.cage is not none)
      and a.crop.pollinator is not :wind
      and b.crop.pollinator is not :wind
  }
}

// The other side of that rule: a sample is only kept from a spot by one that has its plot or its
// cage, or that really could pollinate it. Otherwise a rule that kept everything apart would be
// safe, and would make every wait look fair.
pub proof fn nothing_else_is_in_the_way(other: Planting, crop: Crop, plot: Plot, cage: Cage?) {
  require is_in_the_way(other, crop, plot, cage), other.spot.plot.name != plot.name
  require cage is none or cage?.name != other.spot.cage?.name
  claim other.is_flowering
  claim crop.species == other.crop.species
    or crop.crosses_with.has(other.crop.species)
    or other.crop.crosses_with.has(crop.species)
  claim any day in crop.flowering.first..=crop.flowering.last {
    other.crop.flowering.first <= day <= other.crop.flowering.last
  }

  claim plot.is_within(crop.isolation, other.spot.plot)
    or plot.is_within(other.crop.isolation, other.spot.plot)
  claim (cage is none and other.spot.cage is none)
    or crop.pollinator is :wind
    or other.crop.pollinator is :wind
}

pub proof fn no_plot_or_cage_is_shared(a: Planting, b: Planting) {
  require can_grow_together(a, b)
  claim a.spot.plot != b.spot.plot
  claim a.spot.cage is none or a.spot.cage != b.spot.cage
}
