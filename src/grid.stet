// The leaving months and resale prices at which contracts are compared.
import ./contract { Month }
import ./money { Cents, max_cents }

pub data Months { first: Month, last: Month } where first <= last

pub fn Months.count(self) -> Int { @last - @first + 1 }

pub type Step = Int where 1 <= it <= max_cents

// Evenly spaced prices, from `first` to as near `limit` as the steps come without passing it.
pub data Prices { first: Cents, limit: Cents, step: Step } where first <= limit

pub fn Prices.count(self) -> Size { (@limit - @first) / @step + 1 }

pub fn Prices.at(self, index: Size) -> Cents {
  require index < @count()

  @first + index * @step
}

pub fn Prices.last(self) -> Cents { @at(@count() - 1) }

pub data Grid { months: Months, prices: Prices }

pub fn Grid.points(self) -> Int { @months.count() * @prices.count() }
