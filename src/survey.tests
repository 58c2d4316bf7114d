import sim
import ./grid { GrowthRates, Months, Prices }
import ./contract { Contracts, max_months }
import ./market { resales }
import ./plain { plain_wins }
import ./samples { any_growth_rates, any_homes, any_prices, any_rivals, classic, district_csv }
import ./sheet

// Months 1 to 24, and 41 prices from $500,000 to $700,000.
fn small_grid() -> Grid {
  Grid {
    months: Months { first: 1, last: 24 },
    side: :prices(Prices { first: 500_000_00, limit: 700_000_00, step: 5000_00 }),
  }
}

test "a contract that's a cent cheaper everywhere is always cheaper" {
  cheaper = Contract { ..classic(), refurbishment: 19_999_99 }
  survey = Survey([classic(), cheaper], small_grid(), each(1, 7, 41, 100))
  expect survey.always_cheaper() == 1
  expect survey.total == Tally { points: 24 * 41, wins: [0, 24 * 41] }
}

test "twins tie everywhere, and neither is always cheaper" {
  dearer = Contract { ..classic(), refurbishment: 30_000_00 }
  survey = Survey([classic(), dearer, classic()], small_grid(), 7)
  expect survey.always_cheaper() is none
  expect survey.total.tied_points() == 24 * 41
  expect survey.shared_wins() == [24 * 41, 0, 24 * 41]
}

test "a tie or a loss at one corner of the grid is enough to spoil the verdict" {
  // The rival catches up by $1 a month, and by $0.50 for each step toward one end of the prices.
  (is_late, is_high, shortfall) = (each(true, false), each(true, false), each(0, 1))
  var rival = classic()
  rival.monthly_fees.fill(if is_late { 499_00 } else { 501_00 })
  if is_high { rival.gain_share += 1 } else { rival.loss_share -= 1 }
  rival.refurbishment += (if is_late { 24_00 } else { -1_00 }) + 10_00 - shortfall

  survey = Survey([classic(), rival], small_grid(), each(1, 8, 41))
  expect survey.total.wins == [24 * 41 - 1, shortfall]
  expect survey.always_cheaper() is none
}

test "a cell counts only its own months and prices" {
  // The rival wins when the price is above the entry price, and otherwise ties.
  rival = Contract { ..classic(), gain_share: 100_00 }
  grid = Grid { ..small_grid(), months: Months { first: 3, last: 5 } }
  survey = Survey([classic(), rival], grid, 16, 2)
  expect survey.band_count == 3
  expect survey.total == Tally { points: 3 * 41, wins: [0, 3 * (11 + 9)] }
  for column in 0..2 {
    expect survey.mark(column, 0) == :tied
    expect survey.mark(column, 1) == :wins_most(1)
    expect survey.mark(column, 2) == :wins_all(1)
  }
}

// Works out every contract's cost in each month, at the prices or rates whose indexes are in
// `start..end`.
fn costs_in(contracts: Contracts, grid: Grid, start: Size, end: Size) -> List<List<Int>> {
  var costs = List<List<Int>>()
  for month in grid.months.first..=grid.months.last {
    terms = contracts.map(contract => contract.terms(month))
    for index in start..end {
      prices = resales(contracts, month, grid.side.at(index))
      costs.push(List.filled_by(terms.size, contract => terms[contract].cost(prices[contract])))
    }
  }

  costs
}

fn plain_mark(tally: Tally) -> Mark {
  leader = tally.wins.find_max_by(wins => wins) else panic("there's a contract")
  if tally.wins[leader] == tally.points { return :wins_all(u8(leader)) }
  if tally.wins[leader] > tally.tied_points() { :wins_most(u8(leader)) } else { :tied }
}

fn expect_plain_survey(
  contracts: Contracts,
  grid: Grid,
  band_size: BandSize,
  column_months: Month,
) {
  survey = Survey(contracts, grid, band_size, column_months)
  var total = Tally.empty(contracts.size)
  for column in 0..grid.months.count().ceil_div(column_months) {
    first = grid.months.first + column * column_months
    months = Months { first, last: min(first + column_months - 1, grid.months.last) }
    for band in 0..survey.band_count {
      end = min((band + 1) * band_size, grid.side.count())
      costs = costs_in(contracts, Grid { ..grid, months }, band * band_size, end)
      cell = Tally { points: costs.size, wins: plain_wins(contracts.size, costs, :outright) }
      expect survey.mark(column, band) == plain_mark(cell)
      total.points += cell.points
      for index, wins in cell.wins { total.wins[index] += wins }
    }
  }

  expect survey.total == total

  all_costs = costs_in(contracts, grid, 0, grid.side.count())
  expect survey.shared_wins() == plain_wins(contracts.size, all_costs, :shared)
}

test "a district's survey matches working out every point" {
  grid = Grid {
    months: Months { first: 70, last: 110 },
    side: :prices(Prices { first: 300_000_00, limit: 900_000_00, step: 4999_99 }),
  }

  expect_plain_survey(sheet.read(district_csv), grid, 10, 12)
}

test "any survey matches working out every point" (first: Month) {
  prices = any_prices(80)
  months = Months { first, last: min(first + Sim.below(14), max_months) }
  expect_plain_survey(
    any_rivals(prices),
    Grid { months, side: :prices(prices) },
    1 + Sim.below(prices.count()),
    1 + Sim.below(12),
  )
}

test "any survey by growth matches working out every point" (first: Month) {
  rates = any_growth_rates(12)
  months = Months { first, last: min(first + Sim.below(14), max_months) }
  expect_plain_survey(
    any_homes(),
    Grid { months, side: :rates(rates) },
    1 + Sim.below(rates.count()),
    1 + Sim.below(12),
  )
}

test "a tie at one rate is enough to spoil the verdict" {
  // The rival keeps more of a gain, so it wins wherever there's growth.
  home = Contract { ..classic(), home_value: 600_000_00 }
  first = each(0, 1)
  grid = Grid { ..small_grid(), side: :rates(GrowthRates { first, limit: 6_00, step: 1 }) }
  survey = Survey([home, Contract { ..home, gain_share: 100_00 }], grid, 20)
  expect survey.total.wins == [0, 24 * 600]
  expect survey.always_cheaper() == if first == 0 { none } else { 1 }
}
