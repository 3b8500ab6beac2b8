// What the curator supplies.
import ./field { Cage, Field, Plot }
import ./planting { Crop, Planting, Spot, already_growing, can_grow_together, is_large_enough }
import ./sowing { Percent, Stand, Stock }
import ./viability { GerminationTest, Sigma }

// `samples` leaves out those that are growing.
pub data Bank {
  samples: List<Sample>,
  growing: List<Growing> = [],
  field: Field,
  has_biennial_species: Bool = false,
}

// One lot of seed, with its species' values filled in.
pub data Sample {
  name: Text,
  species: Text,
  stock: Stock,
  threshold: Percent,
  sigma: Sigma,
  tests: List<GerminationTest>,
  stand: Stand,
  crop: Crop,
}

// A biennial that was sown in the season before the plan, and flowers in its first.
pub data Growing { sample: Sample, spot: Spot } where sample.crop.life_cycle is :biennial

pub fn Growing.planting(self) -> Planting {
  Planting { rank: already_growing, crop: @sample.crop, spot: @spot }
}

// Each has enough ground, from among these plots and cages, and is in no other's way.
pub spec fn can_all_flower(plots: [Plot], cages: [Cage], growing: [Growing]) -> Bool {
  (every each in growing {
    plots.has(each.spot.plot)
      and (if each.spot.cage is some(cage) { cages.has(cage) } else { true })
      and is_large_enough(each.spot.plot, each.spot.cage, each.sample.crop)
  })
    and every i, a in growing {
      every j, b in growing { i == j or can_grow_together(a.planting(), b.planting()) }
    }
}
