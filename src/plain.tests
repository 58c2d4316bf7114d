// The slow, obvious count of who's cheapest, which several modules are tested against. It shares no
// code with the counts that it checks.
import ./contract { Terms }
import ./grid { Prices }
import ./wins { Win }

// Returns each contract's wins of one kind, given a list of their costs for each point.
pub fn plain_wins(contract_count: Size, costs_by_point: [List<Int>], kind: Win) -> List<Int> {
  var wins = List.filled(contract_count, 0)
  for costs in costs_by_point {
    least = costs.min()
    kind_here: Win = if costs.count(cost => cost == least) == 1 { :outright } else { :shared }
    if kind_here != kind { continue }
    for contract, cost in costs { wins[contract] += Int(cost == least) }
  }

  wins
}

// Returns the costs under one month's terms, at each price whose index is in `start..end`.
pub fn costs_between(terms: [Terms], prices: Prices, start: Size, end: Size) -> List<List<Int>> {
  List.filled_by(end - start, step => terms.map(offer => offer.cost(prices.at(start + step))))
}
