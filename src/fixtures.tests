// Values that several modules' tests start from.
import ./field { Area, Cage, Coordinate, Plot, Side }
import ./planting { Crop, Flowering }

pub const onion = Crop {
  species: 0,
  crosses_with: [],
  pollinator: :insects,
  isolation: 100,
  flowering: Flowering { first: 60, last: 90 },
  area: 20,
}

// Returns a plot that's 10 m wide, in a row along the x axis.
pub fn plot_at(x: Coordinate, length: Side = 10) -> Plot {
  Plot { name: "x{x.to_int(:down)}", x, y: 0, width: 10, length }
}

pub fn cage_of(area: Area) -> Cage { Cage { name: "cage{area.to_int(:down)}", area } }
