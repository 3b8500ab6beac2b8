// How many seeds to sow from a sample.

// The upper limits here are far above any real bank's, and keep the arithmetic from overflowing.
pub type SeedCount = Int where 0 <= it <= 1_000_000_000
pub type PlantCount = Int where 1 <= it <= 1_000_000
pub type Percent = Int where 1 <= it <= 100

// The share of seeds that germinate, in hundredths of a percent.
pub type Germination = Int where 0 <= it <= 10_000

// A Germination times a Percent is the chance that a seed becomes a plant, out of this.
const certain = 1_000_000

// `seeds` includes the reserve, and may have fallen below it.
pub data Stock { seeds: SeedCount, reserve: SeedCount }

// The plants that a regrowing needs, and the share of seedlings that survive in the field.
pub data Stand { plants: PlantCount, survival: Percent }

pub data Sowing { seeds: SeedCount, germination: Germination, expected_plants: Int, is_short: Bool }

pub fn Stock.spare(self) -> SeedCount { max(@seeds - @reserve, 0) }

// Says whether these seeds are expected to grow into at least this many plants.
pub spec fn yields(seeds: Int, germination: Int, survival: Int, plants: Int) -> Bool {
  seeds * germination * survival >= plants * 10_000 * 100
}

// A sowing leaves the reserve alone, and is either the fewest seeds that give a full stand, or all
// the spare seed and marked as short. It expects at least one plant, and says how many.
pub spec fn is_right_sowing(sown: Sowing, stock: Stock, stand: Stand) -> Bool {
  stock.seeds - sown.seeds >= stock.reserve
    and sown.is_short == not yields(sown.seeds, sown.germination, stand.survival, stand.plants)
    and not yields(sown.seeds - 1, sown.germination, stand.survival, stand.plants)
    and (not sown.is_short or stock.seeds - sown.seeds == stock.reserve)
    and sown.expected_plants >= 1
    and yields(sown.seeds, sown.germination, stand.survival, sown.expected_plants)
    and not yields(sown.seeds, sown.germination, stand.survival, sown.expected_plants + 1)
}

// A planting is only short if all the spare seed couldn't give a full stand.
pub proof fn is_short_for_lack_of_seed(sown: Sowing, stock: Stock, stand: Stand) {
  require is_right_sowing(sown, stock, stand)
  claim sown.is_short
    == not yields(stock.seeds - stock.reserve, sown.germination, stand.survival, stand.plants)
}

// Returns none if all the spare seed isn't expected to give even one plant.
pub fn sow(stock: Stock, stand: Stand, germination: Germination) -> Sowing? {
  claim (result is not none) == yields(stock.seeds - stock.reserve, germination, stand.survival, 1)
  claim if result is some(sown) {
    sown.germination == germination and is_right_sowing(sown, stock, stand)
  }

  chance = germination * stand.survival
  if stock.spare() * chance < certain { return none }

  wanted = (stand.plants * certain).ceil_div(chance)
  seeds = min(wanted, stock.spare())
  Sowing { seeds, germination, expected_plants: seeds * chance / certain, is_short: seeds < wanted }
}

// Returns the lowest germination at which the spare seed gives a full stand, or none if it's too
// little even when every seed germinates.
pub fn lowest_germination(stock: Stock, stand: Stand) -> Germination? {
  claim match result {
    some(lowest) => yields(stock.seeds - stock.reserve, lowest, stand.survival, stand.plants)
      and not yields(stock.seeds - stock.reserve, lowest - 1, stand.survival, stand.plants)
    none => not yields(stock.seeds - stock.reserve, 10_000, stand.survival, stand.plants)
  }

  claim every germination: Germination {
    yields(stock.seeds - stock.reserve, germination, stand.survival, stand.plants)
      == (result is some(lowest) and germination >= lowest)
  }

  if stock.spare() == 0 { return none }
  Germination.of((stand.plants * certain).ceil_div(stock.spare() * stand.survival))
}
