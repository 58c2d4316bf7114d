// Counts the wins in each column of a map, by price or by growth.
part proofs/counter

import ./column { Column }
import ./contest { Contest, wins_in_lanes }
import ./contract { Contract, Month, max_months }
import ./curve { Curve, advance, all_end_before, covers }
import ./grid { Grid, Prices, Side }
import ./homes { Homes }
import ./vector { lanes }
import ./wins { Area, Win, terms_decide_prices, wins_in }

// What's carried from one column to the next.
pub type Counter = by_price(Prices, curves: List<Curve>, Contest) | by_growth(Homes)

pub spec fn Counter.side(self) -> Side {
  match self {
    :by_price(prices, _, _) => :prices(prices)
    :by_growth(homes) => :rates(homes.rates)
  }
}

// Whether a counter is for these contracts, and can count `month` next.
pub spec fn Counter.is_ready(self, contracts: [Contract], month: Month) -> Bool {
  match self {
    :by_price(_, curves, _) => all_end_before(curves, contracts, month)
    :by_growth(homes) => homes.contracts == contracts and homes.years <= month / 12
  }
}

pub fn Counter.new(contracts: [Contract], grid: Grid) -> Counter {
  claim result.side() == grid.side and result.is_ready(contracts, grid.months.first)

  match grid.side {
    :prices(prices) => {
      curves = contracts.map(contract => Curve.before(contract, grid.months.first))
      :by_price(prices, curves, Contest())
    }
    :rates(rates) => :by_growth(Homes(contracts, rates))
  }
}

// Counts the months in `start..end` into an empty column. Columns have to be counted in order.
pub inline fn Counter.count_column(
  edit self,
  contracts: [Contract],
  start: Month,
  end: Int,
  edit column: Column,
) {
  proved require start < end <= max_months + 1 and @is_ready(contracts, start)
  proved require column.contract_count == contracts.size and column.side_count == @side().count()
  proved require column.is_empty()
  claim @side() == (old self).side()
  claim if end <= max_months { @is_ready(contracts, end) }
  claim holds_months(column, contracts, @side(), start, end)

  match edit self {
    :by_price(prices, curves, contest) =>
      count_prices(contracts, prices, start, end, edit curves, edit contest, edit column)
    :by_growth(homes) => count_growth_rates(start, end, edit homes, edit column)
  }
}

// Counts the months in `start..end` into an empty column, and moves the curves on past them.
inline fn count_prices(
  contracts: [Contract],
  prices: Prices,
  start: Month,
  end: Int,
  edit curves: [Curve],
  edit contest: Contest,
  edit column: Column,
) {
  proved require start < end <= max_months + 1 and all_end_before(curves, contracts, start)
  proved require column.contract_count == contracts.size and column.side_count == prices.count()
  proved require column.is_empty()
  claim if end <= max_months { all_end_before(curves, contracts, end) }
  claim holds_months(column, contracts, :prices(prices), start, end)

  var first: Int = start
  while first < end {
    invariant if first <= max_months { all_end_before(curves, contracts, first) }

    // The column has the months before `first`, and no others.
    invariant holds_months(column, contracts, :prices(prices), start, first)

    count = min(end - first, lanes)
    advance(edit curves, contracts, first, count)
    spec before = column
    contest.count_months(curves, count, prices, edit column)
    proof lanes_add_months(before, column, curves, contracts, prices, start, first, count)
    first += count
  }
}

// Counts the months in `start..end` into an empty column, and moves the homes on to the last of
// them.
fn count_growth_rates(start: Month, end: Int, edit homes: Homes, edit column: Column) {
  proved require start < end <= max_months + 1 and homes.years <= start / 12
  proved require column.contract_count == homes.contracts.size
    and column.side_count == homes.rates.count()
  proved require column.is_empty()
  claim homes.years <= end / 12
  claim holds_months(column, homes.contracts, :rates(homes.rates), start, end)

  for month in start..end {
    // The column has the months before this one, and no others.
    invariant holds_months(column, homes.contracts, :rates(homes.rates), start, month)

    homes.count_month(month, edit column)
  }
}
