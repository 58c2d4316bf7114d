// The leaving months, and the resale prices or growth rates, at which contracts are compared.
import ./contract { Month }
import ./growth { Growth, max_growth }
import ./market { Market }
import ./money { Cents, max_cents }
import ./sheet { Contracts }

pub data Months { first: Month, last: Month } where first <= last

pub fn Months.count(self) -> Int {
  claim result == range_list(@first, @last + 1).size

  @last - @first + 1
}

pub type Step = Int where 1 <= it <= max_cents

// Evenly spaced prices, from `first` to as near `limit` as the steps come without passing it.
pub data Prices { first: Cents, limit: Cents, step: Step } where first <= limit

pub fn Prices.count(self) -> Size {
  // No step that stays within the limit is left off the grid.
  claim every index in 0..max_cents + 2 { (index < result) == (@first + index * @step <= @limit) }

  (@limit - @first) / @step + 1
}

pub fn Prices.at(self, index: Size) -> Cents {
  require index < @count()
  claim @first <= result <= @limit and (result - @first) % @step == 0
  claim (result - @first) / @step == index

  @first + index * @step
}

pub fn Prices.last(self) -> Cents {
  // The count is right: there's no room for another price.
  claim result <= @limit < result + @step

  @at(@count() - 1)
}

pub type GrowthStep = Int where 1 <= it <= max_growth

// Evenly spaced growth rates, from `first` to as near `limit` as the steps come without passing it.
pub data Rates { first: Growth, limit: Growth, step: GrowthStep } where first <= limit

pub fn Rates.count(self) -> Size {
  // No step that stays within the limit is left off the grid.
  claim every index in 0..2 * max_growth + 2 {
    (index < result) == (@first + index * @step <= @limit)
  }

  (@limit - @first) / @step + 1
}

pub fn Rates.at(self, index: Size) -> Growth {
  require index < @count()
  claim @first <= result <= @limit and (result - @first) % @step == 0
  claim (result - @first) / @step == index

  @first + index * @step
}

pub fn Rates.last(self) -> Growth {
  claim result <= @limit < result + @step

  @at(@count() - 1)
}

// What runs up the side of a map.
pub type Side = prices(Prices) | rates(Rates)

pub fn Side.count(self) -> Size {
  match self {
    :prices(prices) => prices.count()
    :rates(rates) => rates.count()
  }
}

// What a statement would be asked for, at one place on the side.
pub fn Side.at(self, index: Size) -> Market {
  require index < @count()

  match self {
    :prices(prices) => :price(prices.at(index))
    :rates(rates) => :growth(rates.at(index))
  }
}

pub data Grid { months: Months, side: Side }

pub fn Grid.points(self) -> Int { @months.count() * @side.count() }

// Unless the user says otherwise, the grid covers the first 40 years, and prices $100 apart from
// half the lowest entry price to three times the highest.
pub const usual_last_month = 480
pub const usual_step = 100_00

pub fn usual_first_price(contracts: Contracts, step: Step) -> Cents {
  lowest = contracts.map(contract => contract.entry_price).min() else panic("there's a contract")
  lowest / 2 / step * step
}

pub fn usual_price_limit(contracts: Contracts) -> Cents {
  highest = contracts.map(contract => contract.entry_price).max() else panic("there's a contract")
  min(3 * highest, max_cents)
}
