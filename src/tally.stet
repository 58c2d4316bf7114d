// Counts the grid points that each contract wins.
import ./contract { Terms }
import ./grid { Prices }

// A point at which the cheapest contracts tie is won by none of them.
pub data Tally { points: Int, wins: List<Int> }

pub fn Tally.empty(contracts: Size) -> Tally {
  Tally { points: 0, wins: List.filled(contracts, 0) }
}

pub fn Tally.ties(self) -> Int { @points - @wins.sum() }

pub fn Tally.add(edit self, other: Tally) {
  require other.wins.size == @wins.size

  @points += other.points
  for index, wins in other.wins { @wins[index] += wins }
}

// Compares one month's terms at the prices whose indexes are in `start..end`.
pub fn count_wins(terms: [Terms], prices: Prices, start: Size, end: Size) -> Tally {
  require start <= end <= prices.count()

  var tally = Tally { points: end - start, wins: List.filled(terms.size, 0) }
  for index in start..end {
    costs = terms.map(each => each.cost(prices.at(index)))
    for contract, cost in costs {
      if costs.count(other => other <= cost) == 1 { tally.wins[contract] += 1 }
    }
  }

  tally
}
