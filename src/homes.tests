import sim
import ./contract { max_months }
import ./samples { any_homes, any_rates, homes_csv }
import ./statement { statements_in }
import ./tally { Tally }
import ./sheet
import ./wins { Mark }

fn counted_wins(edit homes: Homes, month: Month) -> List<Int> {
  var column = Column(homes.contracts.size, homes.rates.count(), 7)
  var marks = List<Mark>(), total = Tally.empty(homes.contracts.size)
  homes.count_month(month, edit column)
  column.finish(1, edit marks, edit total)
  total.wins
}

fn statements_wins(contracts: [Contract], rates: Rates, month: Month) -> List<Int> {
  var wins = List.filled(contracts.size, 0)
  for growth in rates.first..=rates.limit by rates.step {
    costs = statements_in(contracts, month, :growth(growth)).map(statement => statement.cost.total)
    for index, cost in costs {
      if costs.count(other => other <= cost) == 1 { wins[index] += 1 }
    }
  }

  wins
}

test "rates that take more than one tile are all counted" {
  (contracts, rates) = (sheet.read(homes_csv), Rates { first: -4_00, limit: 2_00, step: 1 })
  var homes = Homes(contracts, rates)
  for month in [55, 300] {
    expect counted_wins(edit homes, month) == statements_wins(contracts, rates, month)
  }
}

test "each month's wins are those of its statements" (first: Month) {
  (contracts, rates) = (any_homes(), any_rates(10))
  var homes = Homes(contracts, rates)
  for month in [first, min(first + 1 + Sim.below(24), max_months)] {
    expect counted_wins(edit homes, month) == statements_wins(contracts, rates, month)
  }
}
