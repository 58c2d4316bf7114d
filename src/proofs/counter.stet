// Why counting several months at once gives a column just those months' wins.
part of counter

// The grid points in one of a column's bands, in the months `first_month..end_month`.
spec fn band_area(column: Column, band: Int, side: Side, first_month: Int, end_month: Int) -> Area {
  Area { side, first_month, end_month, start: column.start(band), end: column.start(band + 1) }
}

// Whether each of a column's bands holds just the wins in the months `first_month..end_month`.
pub spec fn holds_months(
  column: Column,
  contracts: [Contract],
  side: Side,
  first_month: Int,
  end_month: Int,
) -> Bool {
  every contract in 0..contracts.size {
    every band in 0..column.slots() {
      area = band_area(column, band, side, first_month, end_month)
      column.wins(contract, band) == wins_in(contracts, contract, area, column.kind)
    }
  }
}

// If the curves hold the months that follow an area, their lanes' wins are those months' wins.
proof fn lanes_are_months(
  curves: [Curve],
  contracts: [Contract],
  count: Int,
  used: Int,
  contract: Int,
  prices: Prices,
  area: Area,
  kind: Win,
) {
  require area.side == :prices(prices)
  require 1 <= count <= lanes, 0 <= used <= count, curves.size == contracts.size
  require 1 <= area.first_month <= area.end_month, area.end_month + count - 1 <= max_months
  require every index in 0..curves.size {
    covers(curves[index], contracts[index], area.end_month, count)
  }

  claim wins_in(contracts, contract, Area { ..area, end_month: area.end_month + used }, kind)
    == wins_in(contracts, contract, area, kind)
      + wins_in_lanes(curves, used, contract, prices, area.start, area.end, kind)

  if used > 0 {
    lanes_are_months(curves, contracts, count, used - 1, contract, prices, area, kind)
    terms_decide_prices(
      contracts,
      contract,
      area.end_month + used - 1,
      prices,
      area.start,
      area.end,
      kind,
    )
  }
}

// A column that holds the months before `first`, and then gains the wins in `count` lanes, holds
// that many more months.
proof fn lanes_add_months(
  before: Column,
  after: Column,
  curves: [Curve],
  contracts: [Contract],
  prices: Prices,
  start: Month,
  first: Month,
  count: Int,
) {
  require 1 <= count <= lanes, start <= first, first + count - 1 <= max_months
  require curves.size == contracts.size
  require every index in 0..curves.size { covers(curves[index], contracts[index], first, count) }
  require after.kind == before.kind, after.slots() == before.slots()
  require after.side_count == before.side_count, after.band_size == before.band_size
  require holds_months(before, contracts, :prices(prices), start, first)
  require every contract in 0..contracts.size {
    every band in 0..after.slots() {
      (low, high) = (after.start(band), after.start(band + 1))
      after.wins(contract, band)
        == before.wins(contract, band)
          + wins_in_lanes(curves, count, contract, prices, low, high, after.kind)
    }
  }

  claim holds_months(after, contracts, :prices(prices), start, first + count)

  prove every contract in 0..contracts.size {
    every band in 0..after.slots() {
      area = band_area(after, band, :prices(prices), start, first + count)
      after.wins(contract, band) == wins_in(contracts, contract, area, after.kind)
    }
  } by {
    earlier = band_area(after, band, :prices(prices), start, first)
    lanes_are_months(curves, contracts, count, count, contract, prices, earlier, after.kind)
  }
}
