import sim
import ./contract { max_months }
import ./plain { plain_wins }
import ./samples { any_growth_rates, any_homes, homes_csv }
import ./statement { statements_in }
import ./tally { Tally }
import ./sheet
import ./wins { Mark }

fn counted_wins(edit homes: Homes, month: Month) -> List<Int> {
  var column = Column(homes.contracts.size, homes.rates.count(), 7)
  var marks = List<Mark>(), total = Tally.empty(homes.contracts.size)
  homes.count_month(month, edit column)
  column.finish(1, edit marks, edit total)
  total.wins
}

fn expect_statements_wins(
  edit homes: Homes,
  contracts: [Contract],
  rates: GrowthRates,
  month: Month,
) {
  var costs = List<List<Int>>()
  for growth in rates.first..=rates.limit by rates.step {
    statements = statements_in(contracts, month, :growth(growth))
    costs.push(statements.map(statement => statement.cost.total))
  }

  expect counted_wins(edit homes, month) == plain_wins(contracts.size, costs, :outright)
}

test "rates that take more than one tile are all counted" {
  (contracts, rates) = (sheet.read(homes_csv), GrowthRates { first: -4_00, limit: 2_00, step: 1 })
  var homes = Homes(contracts, rates)
  for month in [55, 300] { expect_statements_wins(edit homes, contracts, rates, month) }
}

test "each month's wins are those of its statements" (first: Month) {
  (contracts, rates) = (any_homes(), any_growth_rates(10))
  var homes = Homes(contracts, rates)
  for month in [first, min(first + 1 + Sim.below(24), max_months)] {
    expect_statements_wins(edit homes, contracts, rates, month)
  }
}
