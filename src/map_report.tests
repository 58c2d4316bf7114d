import sim
import ./contract { Contract, Month, max_months }
import ./grid { Months, Prices }
import ./samples { any_growth_rates, any_homes, any_prices, any_rivals, classic }
import ./statement_text

test "a share is only 0% or 100% if it's exactly that" {
  expect [0, 1, 3335, 9999, 10_000].map(part => share_text(part, 10_000))
    == ["0.0%", "<0.1%", "33.4%", ">99.9%", "100.0%"]
}

// At how many grid points the statement calls each contract tied cheapest.
fn statements_shared_wins(contracts: Contracts, grid: Grid) -> List<Int> {
  var shared_wins = List.filled(contracts.size, 0)
  for month in grid.months.first..=grid.months.last {
    for index in 0..grid.side.count() {
      for line in statement_text.report(contracts, month, grid.side.at(index)).lines() {
        if line.ends_with(" tied cheapest") { shared_wins[line[0] - 'A'] += 1 }
      }
    }
  }

  shared_wins
}

// The table's last column, if it's the one for ties.
fn printed_shared_wins(output: Str) -> List<Int>? {
  lines = output.lines()
  top = try lines.find_where(line => line.ends_with("  Share  Tied cheapest at"))
  bottom = try lines.find_where(line => line.starts_with("=  (tied)"))
  lines[top + 1..bottom].filter_map(line => line.words().last()?.to_int())
}

test "a map with a tied cell counts the ties that its statements give" (first: Month) {
  prices = any_prices(4)
  (contracts, side): (Contracts, Side) = if each(true, false) {
    (any_rivals(prices), :prices(prices))
  } else {
    (any_homes(), :rates(any_growth_rates(4)))
  }

  grid = Grid { months: Months { first, last: min(first + Sim.below(2), max_months) }, side }

  // Each cell is one grid point.
  shared_wins = statements_shared_wins(contracts, grid)
  expect printed_shared_wins(report(contracts, grid, false))
    == if shared_wins.sum() > 0 { shared_wins } else { none }
}

test "a tie is counted wherever it is, but only if a cell is tied" {
  // The rival keeps more of a gain, so they tie at the entry price and below it.
  contracts: Contracts = [classic(), Contract { ..classic(), gain_share: 100_00 }]
  for (first, shared_wins) in [(598_000_00, some(201)), (599_800_00, none)] {
    prices = Prices { first, limit: 615_000_00, step: 10_00 }
    output =
      report(contracts, Grid { months: Months { first: 1, last: 1 }, side: :prices(prices) }, false)
    expect output.contains("|=") == (shared_wins is not none)
    expect printed_shared_wins(output) == shared_wins.map(count => List.filled(2, count))
  }
}
