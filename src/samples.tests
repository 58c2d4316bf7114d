// Contracts for the tests of several modules.
import sim
import ./contract { Contract, Contracts, FeeBase, max_contracts, max_years }
import ./grid { GrowthRates, Prices }
import ./growth { max_growth }
import ./money { BasisPoints, max_cents }

// $600,000 and $500 a month, with a departure fee of 6% a year up to 30% of the entry price, half
// of any gain, all of any loss, and $20,000 for refurbishment.
pub fn classic() -> Contract {
  Contract {
    name: "Classic",
    entry_price: 600_000_00,
    monthly_fees: [500_00; max_years],
    departure_base: :entry,
    departure_start: 0,
    departure_yearly: [6_00; max_years],
    departure_cap: 30_00,
    gain_share: 50_00,
    loss_share: 100_00,
    refurbishment: 20_000_00,
  }
}

pub const village_csv: Str = embed "../examples/village.csv"
pub const homes_csv: Str = embed "../examples/homes.csv"
pub const district_csv: Str = embed "../examples/district.csv"

// These rows have just the required columns.
pub const banksia = "Banksia,600000,520,3%,entry,0%,4%,30%,50%,50%,25000"
pub const wattle = "Wattle,600000,520,3%,entry,0%,6%,30%,50%,50%,25000"
pub const acacia = "Acacia,640000,700,3%,entry,1%,2.5%,10%,25%,0%,10000"
pub const jarrah = "Jarrah,500000,600,3%,resale,3%,6%,35%,100%,100%,20000"
pub const small = "Small,450000,520,3%,entry,0%,6%,30%,50%,50%,25000"
pub const large = "Large,800000,520,3%,entry,0%,2%,10%,50%,50%,25000"
pub const discount = "Discount,500000,600,3%,resale,3%,6%,35%,100%,100%,20000"

// A file's text, with the required columns and then the `extra` ones.
pub fn sheet_of(rows: [Text], extra: [Str] = []) -> Text {
  headings = village_csv.lines()[0].split(',').list() + extra
  "{headings.join(",")}\n{rows.map(row => "{row}\n").join("")}"
}

// Up to `most` prices. Small steps make ties, and large ones reach the largest amounts.
pub fn any_prices(most: Size) -> Prices {
  count = 1 + Sim.below(most)
  step = 1 + Sim.below(sim.one_of([1, 10, 10_000, max_cents / count]))
  room = max_cents - count * step + 1
  first = sim.one_of([0, Sim.below(room + 1), room])
  Prices { first, limit: first + (count - 1) * step + Sim.below(step), step }
}

fn any_percent() -> BasisPoints { sim.one_of([0, 1, 25_00, 50_00, 100_00, Sim.below(100_01)]) }

fn change_a_term(edit contract: Contract, prices: Prices) {
  spread = prices.limit - prices.first + 1
  match Sim.below(10) {
    0 => contract.entry_price = prices.first + Sim.below(spread)
    1 => contract.monthly_fees.fill(Sim.below(sim.one_of([3, 1 + spread / 100])))
    2 => contract.departure_base = sim.one_of(FeeBase.all)
    3 => contract.departure_start = any_percent()
    4 => contract.departure_yearly.fill(any_percent())
    5 => contract.departure_cap = any_percent()
    6 => contract.gain_share = any_percent()
    7 => contract.loss_share = any_percent()
    8 => contract.departure_minimum = Sim.below(sim.one_of([4, 1 + contract.entry_price]))
    else => contract.refurbishment = Sim.below(sim.one_of([4, 1 + spread / 10]))
  }
}

// Contracts that differ in a few terms, so that at these prices they often cross, tie, or run so
// close together that rounding decides.
pub fn any_rivals(prices: Prices) -> Contracts {
  middle = (prices.first + prices.limit) / 2
  var common = Contract { ..classic(), entry_price: middle, refurbishment: 0 }
  common.monthly_fees.fill(0)
  for _ in 0..9 { change_a_term(edit common, prices) }

  var rivals = List.filled(sim.one_of([1, 2, 2, 3, 3, 5, 8, max_contracts]), common)
  for edit rival in rivals {
    for _ in 0..Sim.below(5) { change_a_term(edit rival, prices) }
  }

  rivals
}

// Up to `most` rates.
pub fn any_growth_rates(most: Size) -> GrowthRates {
  step = sim.one_of([1, 1 + Sim.below(max_growth)])
  first = sim.one_of([-max_growth, -step, Sim.below(2 * max_growth + 1) - max_growth])
  GrowthRates { first, limit: min(first + Sim.below(most * step), max_growth), step }
}

// Rivals whose homes have one value, or nearly so, or not. At 20% for 60 years, any of them fits.
pub fn any_homes() -> Contracts {
  value = Sim.below(sim.one_of([100, 8000_00]))
  var rivals = any_rivals(Prices { first: 0, limit: 2 * value, step: 1 })
  for edit rival in rivals {
    rival.home_value = value + Sim.below(sim.one_of([1, 3, value + 1]))
  }

  rivals
}
