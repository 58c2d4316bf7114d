// Why the columns add up to the whole grid.
part of survey

// Whether each of a column's bands holds just the wins in the months `first_month..end_month`.
spec fn holds_months(
  column: Column,
  contracts: [Contract],
  prices: Prices,
  first_month: Int,
  end_month: Int,
) -> Bool {
  every contract in 0..contracts.size {
    every band in 0..column.slots() {
      (start, end) = (column.start(band), column.start(band + 1))
      column.wins(contract, band)
        == wins_in(contracts, contract, Area { prices, first_month, end_month, start, end })
    }
  }
}

// If the curves hold the months that follow an area, their lanes' wins are those months' wins.
proof fn lanes_are_months(
  curves: [Curve],
  contracts: [Contract],
  count: Int,
  used: Int,
  contract: Int,
  area: Area,
) {
  require 1 <= count <= lanes, 0 <= used <= count, curves.size == contracts.size
  require 1 <= area.first_month <= area.end_month, area.end_month + count - 1 <= max_months
  require every index in 0..curves.size {
    covers(curves[index], contracts[index], area.end_month, count)
  }

  claim wins_in(contracts, contract, Area { ..area, end_month: area.end_month + used })
    == wins_in(contracts, contract, area)
      + wins_in_lanes(curves, used, contract, area.prices, area.start, area.end)

  if used > 0 {
    lanes_are_months(curves, contracts, count, used - 1, contract, area)
    prove lane_terms(curves, used - 1) == terms_in(contracts, area.end_month + used - 1)
  }
}

proof fn bands_add_up(
  column: Column,
  contracts: [Contract],
  prices: Prices,
  first_month: Int,
  end_month: Int,
  contract: Int,
  bands: Int,
) {
  require holds_months(column, contracts, prices, first_month, end_month)
  require 0 <= contract < contracts.size, 0 <= bands <= column.slots()

  spec area = Area { prices, first_month, end_month, start: 0, end: column.start(bands) }
  claim column.wins_below(contract, bands) == wins_in(contracts, contract, area)

  if bands == 0 {
    prices_split(contracts, contract, area, 0)
  } else {
    bands_add_up(column, contracts, prices, first_month, end_month, contract, bands - 1)
    prices_split(contracts, contract, area, column.start(bands - 1))
  }
}

proof fn month_is_its_prices(contracts: [Contract], winner: Int, month: Month, prices: Prices) {
  require 0 <= winner < contracts.size
  claim wins_month(contracts, winner, month, prices) == every index in 0..prices.count() {
    wins_at(terms_in(contracts, month), winner, prices, index)
  }

  prove every index in 0..prices.count() {
    wins_at(terms_in(contracts, month), winner, prices, index) == every other in 0..contracts.size {
      other == winner
        or contracts[winner].terms(month).cost(prices.at(index))
          < contracts[other].terms(month).cost(prices.at(index))
    }
  } by {
    unfold wins_at(terms_in(contracts, month), winner, prices, index)
  }
}
