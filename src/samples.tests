// Contracts for the tests of several modules.
import ./contract { Contract, max_years }

// $600,000 and $500 a month, with a departure fee of 6% a year up to 30% of the entry price, half
// of any gain, all of any loss, and $20,000 for refurbishment.
pub fn classic() -> Contract {
  Contract {
    name: "Classic",
    entry_price: 600_000_00,
    monthly_fees: [500_00; max_years],
    departure_base: :entry,
    departure_start: 0,
    departure_yearly: [6_00; max_years],
    departure_cap: 30_00,
    gain_share: 50_00,
    loss_share: 100_00,
    refurbishment: 20_000_00,
  }
}

pub const village_csv: Str = embed "../examples/village.csv"
