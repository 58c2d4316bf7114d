import sim
import ./samples { classic }

fn expect_plain_curve(contract: Contract, first: Month, count: Size, resale: Cents) {
  var curves = [Curve.before(contract, first)]
  for start in first..=min(first + 24, max_months - count + 1) by count {
    advance(edit curves, [contract], start, count)
    for lane in 0..lanes {
      terms = contract.terms(start + min(lane, count - 1))
      expect curves[0].terms(lane) == terms

      rounding = terms.cost(resale) * whole_rate - curves[0].level(lane, resale)
      expect -2 * whole_rate < rounding < whole_rate
    }
  }
}

test "a curve follows its contract from month to month" (
  contract: Contract,
  first: Month,
  resale: Cents,
) {
  expect_plain_curve(contract, first, 1 + Sim.below(lanes), resale)
}

test "the largest amounts fit" {
  contract = Contract {
    ..classic(),
    entry_price: each(0, max_cents),
    monthly_fees: [max_cents; max_years],
    departure_base: each(FeeBase.all),
    departure_cap: 100_00,
    departure_minimum: each(0, max_cents),
    refurbishment: max_cents,
  }

  expect_plain_curve(contract, max_months - 15, lanes, each(0, max_cents))
}
