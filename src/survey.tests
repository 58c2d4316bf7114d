import ./grid { Months }
import ./samples { classic }

// Months 1 to 24, and 41 prices from $500,000 to $700,000.
fn small_grid() -> Grid {
  Grid {
    months: Months { first: 1, last: 24 },
    prices: Prices { first: 500_000_00, limit: 700_000_00, step: 5000_00 },
  }
}

test "a contract that's a cent cheaper everywhere is always cheaper" {
  cheaper = Contract { ..classic(), refurbishment: 19_999_99 }
  survey = Survey([classic(), cheaper], small_grid(), each(1, 7, 41, 100))
  expect survey.always_cheaper() == 1
  expect survey.total() == Tally { points: 24 * 41, wins: [0, 24 * 41] }
}

test "twins tie everywhere, and neither is always cheaper" {
  dearer = Contract { ..classic(), refurbishment: 30_000_00 }
  survey = Survey([classic(), dearer, classic()], small_grid(), 7)
  expect survey.always_cheaper() is none
  expect survey.total().ties() == 24 * 41
}

test "a tie or a loss at one corner of the grid is enough to spoil the verdict" {
  // The rival catches up by $1 a month, and by $0.50 for each step toward one end of the prices.
  (is_late, is_high, shortfall) = (each(true, false), each(true, false), each(0, 1))
  var rival = classic()
  rival.monthly_fees.fill(if is_late { 499_00 } else { 501_00 })
  if is_high { rival.gain_share += 1 } else { rival.loss_share -= 1 }
  rival.refurbishment += (if is_late { 24_00 } else { -1_00 }) + 10_00 - shortfall

  survey = Survey([classic(), rival], small_grid(), each(1, 8, 41))
  expect survey.total().wins == [24 * 41 - 1, shortfall]
  expect survey.always_cheaper() is none
}

test "a cell counts only its own months and prices" {
  // The rival wins when the price is above the entry price, and otherwise ties.
  rival = Contract { ..classic(), gain_share: 100_00 }
  survey = Survey([classic(), rival], small_grid(), 16)
  expect survey.band_count() == 3
  expect survey.cell(2, 5, 0) == Tally { points: 3 * 16, wins: [0, 0] }
  expect survey.cell(2, 5, 1) == Tally { points: 3 * 16, wins: [0, 3 * 11] }
  expect survey.cell(2, 5, 2) == Tally { points: 3 * 9, wins: [0, 3 * 9] }
}
