import sim
import ./contract { FeeBase }
import ./plain { costs_between, plain_wins }
import ./samples { classic }

// The amounts are so small that contracts often tie, or differ only by their rounding.
fn close_terms() -> Terms {
  Terms {
    entry_price: Sim.below(1500),
    fees_paid: Sim.below(3),
    departure_base: sim.one_of(FeeBase.all),
    departure_rate: Sim.below(400),
    least_fee: Sim.below(3),
    gain_rate: Sim.below(400),
    loss_rate: Sim.below(400),
    refurbishment: 0,
  }
}

test "SIMD finds the same winners as plain arithmetic" (extra_contracts: u8) {
  terms = List.filled_by(1 + extra_contracts % 5, _ => close_terms())
  prices = Prices { first: 0, limit: 1200, step: 1 }
  start = Sim.below(100)
  end = start + Sim.below(1100)
  costs = costs_between(terms, prices, start, end)
  for kind in Win.all {
    expect count_wins(terms, prices, start, end, kind) == plain_wins(terms.size, costs, kind)
  }
}

test "any of 26 contracts can win, even after dearer ones have tied" {
  winner = each(0, 2, 25)
  var terms = List.filled(max_contracts, classic().terms(12))
  terms[winner].refurbishment -= 1
  wins =
    count_wins(terms, Prices { first: 0, limit: 1_000_000_00, step: 1000_00 }, 0, 515, :outright)
  expect wins[winner] == 515 and wins.sum() == 515
}

test "only the cheapest of 26 contracts tie, even after dearer ones have" {
  var terms = List.filled(max_contracts, classic().terms(12)), wins = List.filled(max_contracts, 0)
  for contract in [each(0, 2, 24), 25] {
    terms[contract].refurbishment -= 1
    wins[contract] = 515
  }

  prices = Prices { first: 0, limit: 1_000_000_00, step: 1000_00 }
  expect count_wins(terms, prices, 0, 515, :shared) == wins
}
