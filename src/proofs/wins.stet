// How counts of wins and ties fit together.
part of wins

pub proof fn wins_split(
  terms: [Terms],
  contract: Int,
  prices: Prices,
  start: Int,
  middle: Int,
  end: Int,
  kind: Win,
) {
  require start <= middle <= end
  decreases end - middle
  claim wins_between(terms, contract, prices, start, end, kind)
    == wins_between(terms, contract, prices, start, middle, kind)
      + wins_between(terms, contract, prices, middle, end, kind)

  if middle < end {
    wins_split(terms, contract, prices, start, middle, end - 1, kind)
  }
}

// Where every home has the same price, a month's terms are all that's needed to count its wins.
pub proof fn terms_decide_prices(
  contracts: [Contract],
  contract: Int,
  month: Month,
  prices: Prices,
  start: Int,
  end: Int,
  kind: Win,
) {
  decreases end - start
  claim month_wins(contracts, contract, month, :prices(prices), start, end, kind)
    == wins_between(terms_in(contracts, month), contract, prices, start, end, kind)

  if start < end {
    terms_decide_prices(contracts, contract, month, prices, start, end - 1, kind)
    prove wins_point(contracts, contract, month, :prices(prices), end - 1, kind)
      == wins_at(terms_in(contracts, month), contract, prices, end - 1, kind)
  }
}

pub proof fn full_count_wins_all(contracts: [Contract], contract: Int, area: Area) {
  require 0 <= contract < contracts.size, area.is_on_grid()
  decreases area.end_month - area.first_month
  claim 0 <= wins_in(contracts, contract, area, :outright) <= area.points()
  claim (wins_in(contracts, contract, area, :outright) == area.points())
    == wins_throughout(contracts, contract, area)

  month = area.end_month - 1
  if month >= area.first_month {
    full_count_wins_all(contracts, contract, Area { ..area, end_month: month })
  }
}

pub proof fn full_count_wins_grid(contracts: [Contract], winner: Int, grid: Grid) {
  require 0 <= winner < contracts.size
  claim (wins_in(contracts, winner, whole_area(grid), :outright) == grid.points())
    == wins_grid(contracts, winner, grid)

  full_count_wins_all(contracts, winner, whole_area(grid))
  prove every month in grid.months.first..grid.months.last + 1 {
    wins_month(contracts, winner, month, grid.side) == every index in 0..grid.side.count() {
      wins_point(contracts, winner, month, grid.side, index, :outright)
    }
  }
}

pub proof fn months_split(contracts: [Contract], contract: Int, area: Area, middle: Int) {
  require 1 <= area.first_month <= middle <= area.end_month <= max_months + 1
  decreases area.end_month - middle
  claim wins_in(contracts, contract, area, :outright)
    == wins_in(contracts, contract, Area { ..area, end_month: middle }, :outright)
      + wins_in(contracts, contract, Area { ..area, first_month: middle }, :outright)

  if middle < area.end_month {
    months_split(contracts, contract, Area { ..area, end_month: area.end_month - 1 }, middle)
  }
}

pub proof fn side_splits(contracts: [Contract], contract: Int, area: Area, middle: Int) {
  require area.start <= middle <= area.end
  decreases area.end_month - area.first_month
  claim wins_in(contracts, contract, area, :outright)
    == wins_in(contracts, contract, Area { ..area, end: middle }, :outright)
      + wins_in(contracts, contract, Area { ..area, start: middle }, :outright)

  month = area.end_month - 1
  if month >= area.first_month and 1 <= month <= max_months {
    side_splits(contracts, contract, Area { ..area, end_month: month }, middle)
  }
}

// One more point gives the first `seen` contracts one more win between them, or none.
proof fn one_winner_at_most(
  contracts: [Contract],
  month: Month,
  side: Side,
  start: Int,
  index: Int,
  seen: Int,
) {
  require 0 <= seen <= contracts.size, 0 <= start <= index < side.count()
  claim range_list(0, seen)
      .sum(contract => month_wins(contracts, contract, month, side, start, index + 1, :outright))
    == range_list(0, seen)
        .sum(contract => month_wins(contracts, contract, month, side, start, index, :outright))
      + Int(any contract in 0..seen { is_cheapest_in(contracts, contract, month, side.at(index)) })

  if seen > 0 {
    one_winner_at_most(contracts, month, side, start, index, seen - 1)
    unfold wins_point(contracts, seen - 1, month, side, index, :outright)
  }
}

proof fn won_or_tied(contracts: [Contract], month: Month, market: Market) {
  require contracts.size >= 1
  claim is_tied(contracts, month, market)
    != any contract in 0..contracts.size { is_cheapest_in(contracts, contract, month, market) }

  least = index_of_least(contracts, month, market, contracts.size)
  prove is_tied(contracts, month, market) or is_cheapest_in(contracts, least, month, market)
}

spec fn index_of_least(contracts: [Contract], month: Month, market: Market, seen: Int) -> Int {
  require 1 <= seen <= contracts.size
  claim 0 <= result < seen
  claim every other in 0..seen {
    cost_in(contracts[result], month, market) <= cost_in(contracts[other], month, market)
  }

  if seen == 1 { return 0 }
  least = index_of_least(contracts, month, market, seen - 1)
  is_less = cost_in(contracts[seen - 1], month, market) < cost_in(contracts[least], month, market)
  if is_less { seen - 1 } else { least }
}

proof fn points_are_won_or_tied(
  contracts: [Contract],
  month: Month,
  side: Side,
  start: Int,
  end: Int,
) {
  require contracts.size >= 1, 0 <= start <= end <= side.count()
  decreases end - start
  claim range_list(0, contracts.size)
        .sum(contract => month_wins(contracts, contract, month, side, start, end, :outright))
      + month_tied_points(contracts, month, side, start, end)
    == end - start

  if start < end {
    points_are_won_or_tied(contracts, month, side, start, end - 1)
    one_winner_at_most(contracts, month, side, start, end - 1, contracts.size)
    won_or_tied(contracts, month, side.at(end - 1))
  }
}

proof fn months_are_won_or_tied(contracts: [Contract], area: Area) {
  require contracts.size >= 1, area.is_on_grid()
  decreases area.end_month - area.first_month
  claim range_list(0, contracts.size).sum(contract => wins_in(contracts, contract, area, :outright))
      + tied_points_in(contracts, area)
    == area.points()

  month = area.end_month - 1
  if month >= area.first_month {
    months_are_won_or_tied(contracts, Area { ..area, end_month: month })
    points_are_won_or_tied(contracts, month, area.side, area.start, area.end)
  }
}

// The points that no contract wins are just the tied ones.
pub proof fn ties_are_the_rest(contracts: [Contract], area: Area, wins: [Int]) {
  require contracts.size >= 1, area.is_on_grid(), wins.size == contracts.size
  require every contract in 0..wins.size {
    wins[contract] == wins_in(contracts, contract, area, :outright)
  }

  claim area.points() - wins.sum() == tied_points_in(contracts, area)

  months_are_won_or_tied(contracts, area)
}
