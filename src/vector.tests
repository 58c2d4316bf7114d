import sim
import ./contract { FeeBase }
import ./money { Rate }
import ./samples { classic }

fn expect_plain_costs(terms: Terms, prices: Prices, start: Size, count: Size) {
  var costs = List.filled(count, 0)
  fill_costs(terms, prices, start, edit costs)
  expect costs == List.filled_by(count, at => terms.cost(prices.at(start + at)))
}

test "the entry price may fall in any lane, on a price or between two" {
  terms = Terms { ..classic().terms(35), departure_base: each(FeeBase.all) }
  first = terms.entry_price - each(0..20) * 77_77 + each(-1, 0, 1)
  prices = Prices { first, limit: max_cents, step: 77_77 }
  expect_plain_costs(terms, prices, 0, each(1, 8, 19))
}

test "rounding stays exact to the end of a tile, at the largest amounts" {
  rate: Rate = each(1, 59_999, 119_999, whole_rate)
  terms = Terms {
    entry_price: each(0, max_cents / 2 + 1, max_cents),
    fees_paid: 720 * max_cents,
    departure_base: :resale,
    departure_rate: rate,
    least_fee: 0,
    gain_rate: rate,
    loss_rate: rate,
    refurbishment: max_cents,
  }

  step = each(1, 119_999, max_cents / 511)
  prices = Prices { first: max_cents - 511 * step, limit: max_cents, step }
  expect_plain_costs(terms, prices, 0, tile_size)
}

test "a minimum is counted in every lane, if it's even a cent above the rounded fee" {
  terms = Terms { ..classic().terms(35), entry_price: 600_000_07 }
  least_fee = each(105_000_00, 105_000_01, 105_000_02, max_cents)
  expect terms.departure_fee(0) == 105_000_01
  prices = Prices { first: 599_999_00, limit: max_cents, step: 11 }
  expect_plain_costs(Terms { ..terms, least_fee }, prices, 0, 19)
}

test "SIMD and plain amounts agree" (terms: Terms) {
  // Prices of every magnitude, on both sides of the entry price.
  step = 1 + Sim.below(sim.one_of([10, 100_000, max_cents / 500]))
  first = max(terms.entry_price - Sim.below(600 * step), 0)
  prices = Prices { first, limit: max_cents, step }
  start = Sim.below(min(prices.count(), 100))
  expect_plain_costs(terms, prices, start, 1 + Sim.below(min(prices.count() - start, tile_size)))
}
