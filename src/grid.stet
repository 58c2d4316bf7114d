// The leaving months, and the resale prices or growth rates, at which contracts are compared.
import ./contract { Contract, Contracts, Month }
import ./growth {
  Growth, GrowthStep, max_growth, more_growth_never_lowers, value_on_leaving, value_peaks_at_an_end,
}
import ./market { Market, resale_in, resales }
import ./money { Cents, max_cents }

pub data Months { first: Month, last: Month } where first <= last

pub fn Months.count(self) -> Int {
  claim result == range_list(@first, @last + 1).size

  @last - @first + 1
}

pub type Step = Int where 1 <= it <= max_cents

// Evenly spaced prices, from `first` to as near `limit` as the steps come without passing it.
pub data Prices { first: Cents, limit: Cents, step: Step } where first <= limit

pub fn Prices.count(self) -> Size {
  // No step that stays within the limit is left off the grid.
  claim every index in 0..max_cents + 2 { (index < result) == (@first + index * @step <= @limit) }

  (@limit - @first) / @step + 1
}

pub fn Prices.at(self, index: Size) -> Cents {
  require index < @count()
  claim @first <= result <= @limit and (result - @first) % @step == 0
  claim (result - @first) / @step == index

  @first + index * @step
}

pub fn Prices.last(self) -> Cents {
  // The count is right: there's no room for another price.
  claim result <= @limit < result + @step

  @at(@count() - 1)
}

// Evenly spaced growth rates, from `first` to as near `limit` as the steps come without passing it.
pub data GrowthRates { first: Growth, limit: Growth, step: GrowthStep } where first <= limit

pub fn GrowthRates.count(self) -> Size {
  // No step that stays within the limit is left off the grid.
  claim every index in 0..2 * max_growth + 2 {
    (index < result) == (@first + index * @step <= @limit)
  }

  (@limit - @first) / @step + 1
}

pub fn GrowthRates.at(self, index: Size) -> Growth {
  require index < @count()
  claim @first <= result <= @limit and (result - @first) % @step == 0
  claim (result - @first) / @step == index

  @first + index * @step
}

pub fn GrowthRates.last(self) -> Growth {
  claim result <= @limit < result + @step

  @at(@count() - 1)
}

// What runs up the side of a map.
pub type Side = prices(Prices) | rates(GrowthRates)

pub fn Side.count(self) -> Size {
  match self {
    :prices(prices) => prices.count()
    :rates(rates) => rates.count()
  }
}

// What a statement would be asked for, at one place on the side.
pub fn Side.at(self, index: Size) -> Market {
  require index < @count()

  match self {
    :prices(prices) => :price(prices.at(index))
    :rates(rates) => :growth(rates.at(index))
  }
}

pub data Grid { months: Months, side: Side }

pub fn Grid.points(self) -> Int { @months.count() * @side.count() }

// Whether a contract's home has a resale price at every grid point.
pub spec fn Grid.can_resell(self, contract: Contract) -> Bool {
  every month in @months.first..@months.last + 1 {
    every index in 0..@side.count() { resale_in(contract, month, @side.at(index)) is not none }
  }
}

proof fn corner_decides(grid: Grid, contract: Contract) {
  claim grid.can_resell(contract)
    == (resale_in(contract, grid.months.last, grid.side.at(grid.side.count() - 1)) is not none)

  if grid.side is :rates(rates) and contract.home_value is some(value) {
    prove every month in grid.months.first..grid.months.last + 1 {
      every index in 0..rates.count() {
        value_on_leaving(value, rates.at(index), month)
          <= max(value, value_on_leaving(value, rates.last(), grid.months.last))
      }
    } by {
      more_growth_never_lowers(value, rates.at(index), rates.last(), month)
      value_peaks_at_an_end(value, rates.last(), month, grid.months.last)
    }
  }
}

// Fails for the first contract that lacks a resale price at some grid point. If one is too large
// anywhere, it's too large in the last month at the highest rate.
pub fn Grid.check_resales(self, contracts: [Contract]) {
  claim succeeds == every contract in contracts { @can_resell(contract) }

  prove every contract in contracts {
    @can_resell(contract)
      == (resale_in(contract, @months.last, @side.at(@side.count() - 1)) is not none)
  } by {
    corner_decides(self, contract)
  }

  _ = resales(contracts, @months.last, @side.at(@side.count() - 1))
}

// Unless the user says otherwise, the grid covers the first 40 years, and prices $100 apart from
// half the lowest entry price or home value to three times the highest, or else rates from -2% to
// 8%.
pub const default_last_month = 480
pub const default_step = 100_00
pub const default_growth_rates = GrowthRates { first: -2_00, limit: 8_00, step: 1 }

pub fn default_first_price(contracts: Contracts, step: Step) -> Cents {
  lowest = contracts.map(contract => min(contract.entry_price, contract.likely_value())).min()
    else panic("there's a contract")
  lowest / 2 / step * step
}

pub fn default_price_limit(contracts: Contracts) -> Cents {
  highest = contracts.map(contract => max(contract.entry_price, contract.likely_value())).max()
    else panic("there's a contract")
  min(3 * highest, max_cents)
}
