// What the curator supplies.
import ./field { Field }
import ./layout { is_usable }
import ./planting { Crop, Planting, Spot, already_growing, can_grow_together }
import ./sowing { Percent, Stand, Stock }
import ./viability { GerminationTest, Sigma }

// `samples` leaves out those that are growing.
pub data Bank {
  samples: List<Sample>,
  growing: List<Growing> = [],
  field: Field,
  has_biennial_species: Bool = false,
}

// One lot of seed, with its species' values filled in.
pub data Sample {
  name: Text,
  species: Text,
  stock: Stock,
  threshold: Percent,
  sigma: Sigma,
  tests: List<GerminationTest>,
  stand: Stand,
  crop: Crop,
}

// A biennial that was sown in the season before the plan, and flowers in its first.
pub data Growing { sample: Sample, spot: Spot } where sample.crop.life_cycle is :biennial

pub fn Growing.planting(self) -> Planting {
  Planting { rank: already_growing, crop: @sample.crop, spot: @spot }
}

// Each has enough of the field's ground, and is in no other's way.
pub spec fn can_all_flower(field: Field, growing: [Growing]) -> Bool {
  (every each in growing { is_usable(field, each.spot, each.sample.crop) })
    and every i, a in growing {
      every j, b in growing { i == j or can_grow_together(a.planting(), b.planting()) }
    }
}
