// What the curator supplies.
import ./field { Field }
import ./planting { Crop }
import ./sowing { Percent, Stand, Stock }
import ./viability { GerminationTest, Sigma }

pub data Bank { samples: List<Sample>, field: Field, has_biennial_species: Bool = false }

// One lot of seed, with its species' values filled in.
pub data Sample {
  name: Text,
  species: Text,
  stock: Stock,
  threshold: Percent,
  sigma: Sigma,
  tests: List<GerminationTest>,
  stand: Stand,
  crop: Crop,
}
