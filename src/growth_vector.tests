import sim
import ./growth { max_growth, resale_price }

test "a lane's portion is exact on each side of a whole cent, at the largest amounts" {
  amount = each(2, whole_rate, max_cents / whole_rate * whole_rate, max_cents - 1) + each(-1, 0, 1)
  rate: Rate = each(0, 1, 59_999, 119_999, whole_rate)
  expect lane_portion(amount, rate) == portion(amount, rate)
}

test "SIMD and plain amounts agree at any rates" (terms: Terms, months: Twelfths) {
  // Values of every magnitude, which have room to rise twice.
  value = Sim.below(sim.one_of([100, 1_000_000_00, max_cents * 2 / 3]))
  growths: List<Growth> =
    List.filled_by(Sim.below(20), _ => Sim.below(2 * max_growth + 1) - max_growth)
  var values: List<Cents> = List.filled(growths.size, value), costs = List.filled(growths.size, 0)
  pass_anniversary(edit values, growths)
  fill_growth_costs(terms, values, growths, months, edit costs)
  for at, growth in growths {
    expect resale_price(value, growth, 12) == values[at]
    expect resale_price(value, growth, 12 + months).map(price => terms.cost(price)) == costs[at]
  }
}
