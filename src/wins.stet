// What the verdict, the map's marks and its counts mean, one grid point at a time and by the plain
// arithmetic. None of these functions runs. They're what the map is proved against, so keep them
// apart from the code that they judge.
part proofs/wins

import ./contract { Contract, Month, Terms, max_months }
import ./grid { Grid, Prices, Side }
import ./market { Market, cost_in }
import ./money { Cents }

// What "always cheaper" means: a contract costs less than each of the others at every grid point.
pub spec fn wins_grid(contracts: [Contract], winner: Int, grid: Grid) -> Bool {
  0 <= winner < contracts.size and every month in grid.months.first..grid.months.last + 1 {
    wins_month(contracts, winner, month, grid.side)
  }
}

// Whether a contract costs less than each of the others in a month, at every price or rate.
pub spec fn wins_month(contracts: [Contract], winner: Int, month: Month, side: Side) -> Bool {
  require 0 <= winner < contracts.size

  every index in 0..side.count() {
    every other in 0..contracts.size {
      other == winner
        or cost_in(contracts[winner], month, side.at(index))
          < cost_in(contracts[other], month, side.at(index))
    }
  }
}

// A contract has an outright win at a point where it alone costs least. Any other point is a tied
// point, where each contract with the lowest cost has a shared win. The map's letters and its
// verdict only go by outright wins.
pub type Win = outright | shared

// Whether a contract costs less than each of the others.
pub spec fn is_cheapest(terms: [Terms], contract: Int, resale: Cents) -> Bool {
  0 <= contract < terms.size and every other in 0..terms.size {
    other == contract or terms[contract].cost(resale) < terms[other].cost(resale)
  }
}

// Whether no contract costs less than this one, and another costs the same.
pub spec fn is_tied_cheapest(terms: [Terms], contract: Int, resale: Cents) -> Bool {
  0 <= contract < terms.size
    and (every other in 0..terms.size { terms[contract].cost(resale) <= terms[other].cost(resale) })
    and any other in 0..terms.size {
      other != contract and terms[contract].cost(resale) == terms[other].cost(resale)
    }
}

pub spec fn has_win(terms: [Terms], contract: Int, resale: Cents, kind: Win) -> Bool {
  match kind {
    :outright => is_cheapest(terms, contract, resale)
    :shared => is_tied_cheapest(terms, contract, resale)
  }
}

pub spec fn wins_at(terms: [Terms], contract: Int, prices: Prices, index: Int, kind: Win) -> Bool {
  opaque

  0 <= index < prices.count() and has_win(terms, contract, prices.at(index), kind)
}

// How many a contract wins of the prices whose indexes are in `start..end`.
pub spec fn wins_between(
  terms: [Terms],
  contract: Int,
  prices: Prices,
  start: Int,
  end: Int,
  kind: Win,
) -> Int {
  decreases end - start
  claim 0 <= result <= max(end - start, 0)

  if end <= start { return 0 }
  wins_between(terms, contract, prices, start, end - 1, kind)
    + Int(wins_at(terms, contract, prices, end - 1, kind))
}

// Each contract's terms in a leaving month.
pub spec fn terms_in(contracts: [Contract], month: Month) -> [Terms] {
  opaque

  claim result.size == contracts.size
  claim every index in 0..contracts.size { result[index] == contracts[index].terms(month) }

  contracts.map(contract => contract.terms(month))
}

// Whether a contract costs less than each of the others, each with its own home's resale price.
pub spec fn is_cheapest_in(
  contracts: [Contract],
  contract: Int,
  month: Month,
  market: Market,
) -> Bool {
  0 <= contract < contracts.size and every other in 0..contracts.size {
    other == contract
      or cost_in(contracts[contract], month, market) < cost_in(contracts[other], month, market)
  }
}

// Whether no contract costs less than this one, and another costs the same.
pub spec fn is_tied_cheapest_in(
  contracts: [Contract],
  contract: Int,
  month: Month,
  market: Market,
) -> Bool {
  if not 0 <= contract < contracts.size { return false }
  cost = cost_in(contracts[contract], month, market)
  (every other in 0..contracts.size { cost <= cost_in(contracts[other], month, market) })
    and any other in 0..contracts.size {
      other != contract and cost == cost_in(contracts[other], month, market)
    }
}

pub spec fn wins_point(
  contracts: [Contract],
  contract: Int,
  month: Month,
  side: Side,
  index: Int,
  kind: Win,
) -> Bool {
  opaque

  0 <= index < side.count() and match kind {
    :outright => is_cheapest_in(contracts, contract, month, side.at(index))
    :shared => is_tied_cheapest_in(contracts, contract, month, side.at(index))
  }
}

// How many a contract wins of a month's points whose indexes are in `start..end`.
pub spec fn month_wins(
  contracts: [Contract],
  contract: Int,
  month: Month,
  side: Side,
  start: Int,
  end: Int,
  kind: Win,
) -> Int {
  decreases end - start
  claim 0 <= result <= max(end - start, 0)

  if end <= start { return 0 }
  month_wins(contracts, contract, month, side, start, end - 1, kind)
    + Int(wins_point(contracts, contract, month, side, end - 1, kind))
}

// A part of a grid: the months in `first_month..end_month`, at the prices or rates whose indexes
// are in `start..end`.
pub spec data Area { side: Side, first_month: Int, end_month: Int, start: Int, end: Int }

pub spec fn whole_area(grid: Grid) -> Area {
  Area {
    side: grid.side,
    first_month: grid.months.first,
    end_month: grid.months.last + 1,
    start: 0,
    end: grid.side.count(),
  }
}

// The grid points in one cell of the map.
pub spec fn cell_area(
  grid: Grid,
  band_size: Int,
  column_months: Int,
  column: Int,
  band: Int,
) -> Area {
  Area {
    side: grid.side,
    first_month: grid.months.first + column * column_months,
    end_month: min(grid.months.first + (column + 1) * column_months, grid.months.last + 1),
    start: band * band_size,
    end: min((band + 1) * band_size, grid.side.count()),
  }
}

// How many of an area's points a contract wins.
pub spec fn wins_in(contracts: [Contract], contract: Int, area: Area, kind: Win) -> Int {
  decreases area.end_month - area.first_month
  claim result >= 0

  month = area.end_month - 1
  if month < area.first_month or not 1 <= month <= max_months { return 0 }
  wins_in(contracts, contract, Area { ..area, end_month: month }, kind)
    + month_wins(contracts, contract, month, area.side, area.start, area.end, kind)
}

pub spec fn Area.points(self) -> Int { (@end_month - @first_month) * (@end - @start) }

pub spec fn Area.is_on_grid(self) -> Bool {
  1 <= @first_month <= @end_month <= max_months + 1 and 0 <= @start <= @end <= @side.count()
}

// Whether a contract wins at each of an area's points.
pub spec fn wins_throughout(contracts: [Contract], contract: Int, area: Area) -> Bool {
  0 <= contract < contracts.size
    and area.is_on_grid()
    and every month in area.first_month..area.end_month {
      every index in area.start..area.end {
        wins_point(contracts, contract, month, area.side, index, :outright)
      }
    }
}

// Whether two contracts share the lowest cost.
pub spec fn is_tied(contracts: [Contract], month: Month, market: Market) -> Bool {
  any one in 0..contracts.size {
    least = cost_in(contracts[one], month, market)
    (every other in 0..contracts.size { least <= cost_in(contracts[other], month, market) })
      and any other in 0..contracts.size {
        other != one and cost_in(contracts[other], month, market) == least
      }
  }
}

pub spec fn month_tied_points(
  contracts: [Contract],
  month: Month,
  side: Side,
  start: Int,
  end: Int,
) -> Int {
  decreases end - start
  claim result >= 0

  if end <= start or not 1 <= end <= side.count() { return 0 }
  month_tied_points(contracts, month, side, start, end - 1)
    + Int(is_tied(contracts, month, side.at(end - 1)))
}

// How many of an area's points are tied.
pub spec fn tied_points_in(contracts: [Contract], area: Area) -> Int {
  decreases area.end_month - area.first_month
  claim result >= 0

  month = area.end_month - 1
  if month < area.first_month or not 1 <= month <= max_months { return 0 }
  tied_points_in(contracts, Area { ..area, end_month: month })
    + month_tied_points(contracts, month, area.side, area.start, area.end)
}

// What's drawn for a cell, which may hold many grid points.
pub type Mark = wins_all(u8) | wins_most(u8) | tied

// Whether a mark is the one that the map's key gives a cell.
pub spec fn is_true_of(mark: Mark, contracts: [Contract], cell: Area) -> Bool {
  opaque

  match mark {
    :wins_all(winner) => wins_throughout(contracts, winner, cell)
    :wins_most(leader) => {
      most = wins_in(contracts, leader, cell, :outright)
      leader < contracts.size
        and tied_points_in(contracts, cell) < most < cell.points()
        and every other in 0..contracts.size {
          if other < leader {
            wins_in(contracts, other, cell, :outright) < most
          } else {
            wins_in(contracts, other, cell, :outright) <= most
          }
        }
    }
    :tied => every contract in 0..contracts.size {
      wins_in(contracts, contract, cell, :outright) <= tied_points_in(contracts, cell)
    }
  }
}

// Whether each contract costs more than one that has a bit in `contenders`, or has a bit itself.
pub spec fn is_shortlist(terms: [Terms], contenders: u64, resale: Cents) -> Bool {
  opaque

  every contract in 0..terms.size {
    has_bit(contenders, contract) or any leader in 0..terms.size {
      has_bit(contenders, leader) and terms[leader].cost(resale) < terms[contract].cost(resale)
    }
  }
}
