import sim
import ./contract { FeeBase, Month }
import ./money { max_cents }
import ./plain { costs_between, plain_wins }
import ./samples { any_prices, any_rivals, classic }

fn awarded(
  terms: [Terms],
  prices: Prices,
  start: Size,
  end: Size,
  kind: Win = :outright,
) -> List<Int> {
  var totals = List.filled(terms.size, 0)
  award_wins(terms, prices, start, end, kind, edit totals)
  totals
}

fn expect_plain_wins(terms: [Terms], prices: Prices) {
  (start, end) = (Sim.below(prices.count()), prices.count())
  costs = costs_between(terms, prices, start, end)
  for kind in Win.all {
    expect awarded(terms, prices, start, end, kind) == plain_wins(terms.size, costs, kind)
  }
}

test "any contracts get the wins that plain arithmetic gives" (month: Month) {
  prices = any_prices(30)
  expect_plain_wins(any_rivals(prices).map(contract => contract.terms(month)), prices)
}

// These all fall by a quarter of a cent for each cent of the price, but are rounded differently.
fn parallel_terms(entry_price: Cents) -> Terms {
  rate = sim.one_of([0, 0, 10_000, 24_000, 24_000, 30_000, 45_000, 90_000])
  Terms {
    entry_price: entry_price + Sim.below(4),
    fees_paid: 1000 - entry_price * rate / whole_rate,
    departure_base: if rate == 0 { sim.one_of(FeeBase.all) } else { :resale },
    departure_rate: rate,
    least_fee: 0,
    gain_rate: rate + 30_000,
    loss_rate: rate + 30_000,
    refurbishment: Sim.below(2),
  }
}

test "parallel costs get the wins that plain arithmetic gives" (extra_contracts: u8) {
  entry_price = sim.one_of([0, 100, 500])
  terms = List.filled_by(2 + extra_contracts % 2, _ => parallel_terms(entry_price))
  expect_plain_wins(terms, Prices { first: 0, limit: 200, step: 1 + Sim.below(6) })
}

test "a win that only rounding gives is counted at every cent up to a billion dollars" {
  // Half of a gain that's a cent larger is a cent more at every other price.
  lower = Terms { ..classic().terms(12), entry_price: 0, departure_rate: 0 }
  higher = Terms { ..lower, entry_price: 1 }
  prices = Prices { first: 1, limit: max_cents, step: 1 }
  expect awarded([higher, lower], prices, 0, max_cents) == [0, max_cents / 2]
  expect awarded([lower, lower], prices, 0, max_cents) == [0, 0]
  expect awarded([higher, lower], prices, 0, max_cents, :shared) == [max_cents / 2, max_cents / 2]
}
