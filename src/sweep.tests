import sim
import ./contract { Contracts, Month, max_months }
import ./curve { advance }
import ./samples { any_prices, any_rivals, district_csv }
import ./sheet

fn stretches(contracts: Contracts, first: Month, count: Size, prices: Prices) -> List<Stretch> {
  var curves = contracts.map(contract => Curve.before(contract, first)), found = List<Stretch>()
  advance(edit curves, contracts, first, count)
  var sweep = Sweep(curves, count, prices)
  while sweep.next() is some(stretch) { found.push(stretch) }
  found
}

test "stretches cover each price once, and leave out no cheapest contract" (first: Month) {
  prices = any_prices(80)
  contracts = any_rivals(prices)
  count = min(1 + Sim.below(lanes), max_months - first + 1)

  var covered = List.filled(count, 0)
  for stretch in stretches(contracts, first, count, prices) {
    expect covered[stretch.lane] == stretch.start < stretch.end
    covered[stretch.lane] = stretch.end

    terms = contracts.map(contract => contract.terms(first + stretch.lane))
    for at in stretch.start..stretch.end {
      costs = terms.map(offer => offer.cost(prices.at(at)))
      least = costs.min()
      for index, cost in costs {
        if cost == least { expect (stretch.contenders >> index) & 1 == 1 }
      }
    }
  }

  expect covered.all(end => end == prices.count())
}

test "a district's month takes only a few stretches, and few of its prices are close" {
  prices = Prices { first: 300_000_00, limit: 2_100_000_00, step: 1_00 }
  found = stretches(sheet.read(district_csv), each(1, 97, 473), lanes, prices)
  close = found.filter(stretch => stretch.contenders.count_ones() > 1)
  expect found.size <= 20 * lanes
  expect close.sum(stretch => stretch.end - stretch.start) <= 50 * lanes
}
