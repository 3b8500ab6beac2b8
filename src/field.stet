// The plots and cages that can be used in every season.

// Lengths are exact to the centimeter. Their limit leaves room for map grid coordinates.
pub type Meters = Decimal(2)
pub type Coordinate = Meters where -10_000_000 <= it <= 10_000_000
pub type Distance = Meters where 0 <= it <= 10_000_000
pub type Side = Meters where 0 < it <= 10_000_000
pub type SquareMeters = Decimal(4)
pub type Area = SquareMeters where it > 0

// A rectangle that reaches from (x, y) to (x + width, y + length).
pub data Plot { name: Text, x: Coordinate, y: Coordinate, width: Side, length: Side }

pub data Cage { name: Text, area: Area }

// What the plan prints for a planting that's in the open.
pub const no_cage = "-"

// The planner tries plots and cages in the order of these lists.
pub type Field { pub readonly plots: List<Plot>, pub readonly cages: List<Cage> }
  claim every later in 0..@cages.size {
    every earlier in 0..later { @cages[earlier].area <= @cages[later].area }
  }

// Puts the smallest first, so that a small planting leaves the large plots and cages for others.
pub fn Field.new(plots: [Plot], cages: [Cage]) -> Field {
  claim is_permutation(result.plots, plots) and is_permutation(result.cages, cages)

  Field { plots: plots.sorted_by(plot => plot.area()), cages: cages.sorted_by(cage => cage.area) }
}

pub fn Field.has_plot_of(self, area: Area) -> Bool { @plots.any(plot => area <= plot.area()) }

pub fn Plot.area(self) -> SquareMeters { SquareMeters.units(@width.units * @length.units) }

// Only a cage's area is known, so its shape isn't considered.
pub fn Plot.holds(self, cage: Cage?) -> Bool { cage is not some(used) or used.area <= @area() }

// The plot holds the square centimeter that starts at (x, y).
spec fn has_square(plot: Plot, x: Int, y: Int) -> Bool {
  0 <= x - plot.x.units < plot.width.units and 0 <= y - plot.y.units < plot.length.units
}

// Plots that only share an edge don't overlap.
pub fn Plot.overlaps(self, other: Plot) -> Bool {
  claim result == any x: Int {
    any y: Int { has_square(self, x, y) and has_square(other, x, y) }
  }

  spec first_x = max(@x.units, other.x.units)
  spec first_y = max(@y.units, other.y.units)
  prove if first_x < min((@x + @width).units, (other.x + other.width).units)
      and first_y < min((@y + @length).units, (other.y + other.length).units) {
    has_square(self, first_x, first_y) and has_square(other, first_x, first_y)
  }

  @x < other.x + other.width
    and other.x < @x + @width
    and @y < other.y + other.length
    and other.y < @y + @length
}

// Says whether the plots' nearest edges are less than `distance` apart.
pub fn Plot.is_within(self, distance: Distance, other: Plot) -> Bool {
  across = gap(@x, @width, other.x, other.width)
  along = gap(@y, @length, other.y, other.length)
  across * across + along * along < distance.units * distance.units
}

// Returns the centimeters between two spans on one axis.
fn gap(start: Coordinate, size: Side, other_start: Coordinate, other_size: Side) -> Int {
  max(0, max(other_start - (start + size), start - (other_start + other_size)).units)
}

// A place where a plant could stand, in centimeters.
pub data Point { x: Int, y: Int }

pub spec fn is_on(point: Point, plot: Plot) -> Bool {
  0 <= point.x - plot.x.units <= plot.width.units
    and 0 <= point.y - plot.y.units <= plot.length.units
}

pub spec fn are_closer_than(a: Point, b: Point, centimeters: Int) -> Bool {
  (a.x - b.x) * (a.x - b.x) + (a.y - b.y) * (a.y - b.y) < centimeters * centimeters
}

// If two plots aren't within a distance, then nor are any two plants on them.
pub proof fn plants_are_apart(a: Plot, on_a: Point, b: Plot, on_b: Point, distance: Distance) {
  require is_on(on_a, a), is_on(on_b, b), not a.is_within(distance, b)
  claim not are_closer_than(on_a, on_b, distance.units)

  square_is_larger(gap(a.x, a.width, b.x, b.width), on_a.x - on_b.x)
  square_is_larger(gap(a.y, a.length, b.y, b.length), on_a.y - on_b.y)
}

// If two plots are within a distance, then plants on them really could be.
pub proof fn plants_could_be_close(a: Plot, b: Plot, distance: Distance) {
  require a.is_within(distance, b)
  claim any on_a: Point {
    any on_b: Point {
      is_on(on_a, a) and is_on(on_b, b) and are_closer_than(on_a, on_b, distance.units)
    }
  }

  on_a = nearest_point(a, Point { x: b.x.units, y: b.y.units })
  on_b = nearest_point(b, on_a)

  // On each axis, the points are just the plots' gap apart.
  prove (on_a.x - on_b.x).abs() == gap(a.x, a.width, b.x, b.width)
  prove (on_a.y - on_b.y).abs() == gap(a.y, a.length, b.y, b.length)

  // These two points are the ones that the claim promises.
  prove is_on(on_a, a) and is_on(on_b, b) and are_closer_than(on_a, on_b, distance.units)
}

spec fn nearest_point(plot: Plot, to: Point) -> Point {
  Point {
    x: min(max(to.x, plot.x.units), plot.x.units + plot.width.units),
    y: min(max(to.y, plot.y.units), plot.y.units + plot.length.units),
  }
}

proof fn square_is_larger(small: Int, large: Int) {
  require 0 <= small <= large or 0 <= small <= -large
  claim small * small <= large * large
}
