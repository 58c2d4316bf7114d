// How counts of wins and ties fit together.
part of wins

pub proof fn wins_split(
  terms: [Terms],
  contract: Int,
  prices: Prices,
  start: Int,
  middle: Int,
  end: Int,
) {
  require start <= middle <= end
  decreases end - middle
  claim wins_between(terms, contract, prices, start, end)
    == wins_between(terms, contract, prices, start, middle)
      + wins_between(terms, contract, prices, middle, end)

  if middle < end { wins_split(terms, contract, prices, start, middle, end - 1) }
}

pub proof fn full_count_wins_all(contracts: [Contract], contract: Int, area: Area) {
  require 0 <= contract < contracts.size, area.is_on_grid()
  decreases area.end_month - area.first_month
  claim 0 <= wins_in(contracts, contract, area) <= area.points()
  claim (wins_in(contracts, contract, area) == area.points())
    == wins_throughout(contracts, contract, area)

  month = area.end_month - 1
  if month >= area.first_month {
    full_count_wins_all(contracts, contract, Area { ..area, end_month: month })
  }
}

pub proof fn months_split(contracts: [Contract], contract: Int, area: Area, middle: Int) {
  require 1 <= area.first_month <= middle <= area.end_month <= max_months + 1
  decreases area.end_month - middle
  claim wins_in(contracts, contract, area)
    == wins_in(contracts, contract, Area { ..area, end_month: middle })
      + wins_in(contracts, contract, Area { ..area, first_month: middle })

  if middle < area.end_month {
    months_split(contracts, contract, Area { ..area, end_month: area.end_month - 1 }, middle)
  }
}

pub proof fn prices_split(contracts: [Contract], contract: Int, area: Area, middle: Int) {
  require area.start <= middle <= area.end
  decreases area.end_month - area.first_month
  claim wins_in(contracts, contract, area)
    == wins_in(contracts, contract, Area { ..area, end: middle })
      + wins_in(contracts, contract, Area { ..area, start: middle })

  month = area.end_month - 1
  if month >= area.first_month and 1 <= month <= max_months {
    prices_split(contracts, contract, Area { ..area, end_month: month }, middle)
  }
}

// One more price gives the first `seen` contracts one more win between them, or none.
proof fn one_winner_at_most(terms: [Terms], prices: Prices, start: Int, index: Int, seen: Int) {
  require 0 <= seen <= terms.size, 0 <= start <= index < prices.count()
  claim range_list(0, seen).sum(contract => wins_between(terms, contract, prices, start, index + 1))
    == range_list(0, seen).sum(contract => wins_between(terms, contract, prices, start, index))
      + Int(any contract in 0..seen { is_cheapest(terms, contract, prices.at(index)) })

  if seen > 0 {
    one_winner_at_most(terms, prices, start, index, seen - 1)
    unfold wins_at(terms, seen - 1, prices, index)
  }
}

proof fn won_or_tied(terms: [Terms], resale: Cents) {
  require terms.size >= 1
  claim is_tied(terms, resale)
    != any contract in 0..terms.size { is_cheapest(terms, contract, resale) }

  least = index_of_least(terms, resale, terms.size)
  prove is_tied(terms, resale) or is_cheapest(terms, least, resale)
}

spec fn index_of_least(terms: [Terms], resale: Cents, seen: Int) -> Int {
  require 1 <= seen <= terms.size
  claim 0 <= result < seen
  claim every other in 0..seen { terms[result].cost(resale) <= terms[other].cost(resale) }

  if seen == 1 { return 0 }
  least = index_of_least(terms, resale, seen - 1)
  if terms[seen - 1].cost(resale) < terms[least].cost(resale) { seen - 1 } else { least }
}

proof fn prices_are_won_or_tied(terms: [Terms], prices: Prices, start: Int, end: Int) {
  require terms.size >= 1, 0 <= start <= end <= prices.count()
  decreases end - start
  claim range_list(0, terms.size).sum(contract => wins_between(terms, contract, prices, start, end))
      + ties_between(terms, prices, start, end)
    == end - start

  if start < end {
    prices_are_won_or_tied(terms, prices, start, end - 1)
    one_winner_at_most(terms, prices, start, end - 1, terms.size)
    won_or_tied(terms, prices.at(end - 1))
  }
}

proof fn months_are_won_or_tied(contracts: [Contract], area: Area) {
  require contracts.size >= 1, area.is_on_grid()
  decreases area.end_month - area.first_month
  claim range_list(0, contracts.size).sum(contract => wins_in(contracts, contract, area))
      + ties_in(contracts, area)
    == area.points()

  month = area.end_month - 1
  if month >= area.first_month {
    months_are_won_or_tied(contracts, Area { ..area, end_month: month })
    prices_are_won_or_tied(terms_in(contracts, month), area.prices, area.start, area.end)
  }
}

// The points that no contract wins are just the tied ones.
pub proof fn ties_are_the_rest(contracts: [Contract], area: Area, wins: [Int]) {
  require contracts.size >= 1, area.is_on_grid(), wins.size == contracts.size
  require every contract in 0..wins.size { wins[contract] == wins_in(contracts, contract, area) }
  claim area.points() - wins.sum() == ties_in(contracts, area)

  months_are_won_or_tied(contracts, area)
}
