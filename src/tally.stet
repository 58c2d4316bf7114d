// Counts the grid points that each contract wins, or ties for.
import ./contract { Terms }
import ./grid { Prices }
import ./sheet { max_contracts }
import ./vector { fill_costs, lanes, tile_size }
import ./wins { wins_at, wins_between }

// A point at which the cheapest contracts tie is won by none of them.
pub data Tally { points: Int, wins: List<Int> }

pub fn Tally.empty(contracts: Size) -> Tally {
  Tally { points: 0, wins: List.filled(contracts, 0) }
}

pub fn Tally.ties(self) -> Int { @points - @wins.sum() }

// One contract's costs at neighboring prices or rates.
pub type Tile = [Int; tile_size]

// Stands in place of a winner's index.
pub const tie = 255

// Whether a contract's cost at one place in the tiles is below those of the first `rivals` others.
pub spec fn is_least(tiles: [Tile], at: Int, contract: Int, rivals: Int) -> Bool {
  require 0 <= at < tile_size, 0 <= contract < tiles.size, rivals <= tiles.size

  every other in 0..rivals { other == contract or tiles[contract][at] < tiles[other][at] }
}

// Whether `least` and `winner` are right for the first `seen` contracts.
spec fn is_lead(tiles: [Tile], at: Int, seen: Int, least: Int, winner: Int) -> Bool {
  require 0 <= at < tile_size, seen <= tiles.size

  (winner == tie or 0 <= winner < seen)
    and (every contract in 0..seen { least <= tiles[contract][at] })
    and (any contract in 0..seen { least == tiles[contract][at] })
    and every contract in 0..seen { (winner == contract) == is_least(tiles, at, contract, seen) }
}

// Finds the contract that's cheapest at each of the first `count` prices. It finishes its last
// vector, so what it leaves past `count` means nothing.
pub simd fn find_winners(tiles: [Tile], count: Size, edit winners: [u8; tile_size]) {
  require 1 <= tiles.size <= max_contracts, count <= tile_size
  claim every at in 0..count {
    every contract in 0..tiles.size {
      (winners[at] == contract) == is_least(tiles, at, contract, tiles.size)
    }
  }

  for block in 0..count.ceil_div(lanes) {
    at = block * lanes
    var least = [0; lanes], winner = [0; lanes]
    for lane in 0..lanes { least[lane] = tiles[0][at + lane] }
    for contract in 1..tiles.size {
      invariant every lane in 0..lanes {
        is_lead(tiles, at + lane, contract, least[lane], winner[lane])
      }

      for lane in 0..lanes {
        cost = tiles[contract][at + lane]
        winner[lane] = if cost < least[lane] {
          contract
        } else if cost == least[lane] {
          tie
        } else {
          winner[lane]
        }

        least[lane] = min(least[lane], cost)
      }
    }

    for lane in 0..lanes { winners[at + lane] = u8(winner[lane]) }
  }
}

// Whether no contract costs less than this one at a place in the tiles, and another costs the same.
pub spec fn shares_least(tiles: [Tile], at: Int, contract: Int) -> Bool {
  require 0 <= at < tile_size, 0 <= contract < tiles.size

  (every other in 0..tiles.size { tiles[contract][at] <= tiles[other][at] })
    and any other in 0..tiles.size {
      other != contract and tiles[contract][at] == tiles[other][at]
    }
}

// Whether `least` is the lowest of the first `seen` contracts' costs, and `cheapest` has a bit for
// each one that costs that.
spec fn are_cheapest(tiles: [Tile], at: Int, seen: Int, least: Int, cheapest: u64) -> Bool {
  require 0 <= at < tile_size, seen <= tiles.size

  cheapest != 0
    and (every contract in 0..seen { least <= tiles[contract][at] })
    and every contract in 0..64 {
      has_bit(cheapest, contract) == (contract < seen and tiles[contract][at] == least)
    }
}

proof fn two_bits_make_a_tie(tiles: [Tile], at: Int, least: Int, cheapest: u64) {
  require 0 <= at < tile_size, tiles.size <= max_contracts
  require are_cheapest(tiles, at, tiles.size, least, cheapest)
  claim every contract in 0..tiles.size {
    shares_least(tiles, at, contract)
      == (has_bit(cheapest, contract) and not cheapest.is_power_of_two())
  }
}

// Sets a bit for each contract that ties for cheapest, at each of the first `count` prices. It too
// finishes its last vector.
pub simd fn find_ties(tiles: [Tile], count: Size, edit tied: [u64; tile_size]) {
  require 1 <= tiles.size <= max_contracts, count <= tile_size
  claim every at in 0..count {
    every contract in 0..tiles.size {
      has_bit(tied[at], contract) == shares_least(tiles, at, contract)
    }
  }

  for block in 0..count.ceil_div(lanes) {
    at = block * lanes
    var least = [0; lanes], cheapest = [u64(1); lanes]
    for lane in 0..lanes { least[lane] = tiles[0][at + lane] }
    for contract in 1..tiles.size {
      invariant every lane in 0..lanes {
        are_cheapest(tiles, at + lane, contract, least[lane], cheapest[lane])
      }

      bit = u64(1) << contract
      for lane in 0..lanes {
        cost = tiles[contract][at + lane]
        kept = if cost < least[lane] { 0 } else { cheapest[lane] }
        cheapest[lane] = kept | if cost <= least[lane] { bit } else { 0 }
        least[lane] = min(least[lane], cost)
      }
    }

    for lane in 0..lanes {
      invariant every done in 0..at + lane {
        every contract in 0..tiles.size {
          has_bit(tied[done], contract) == shares_least(tiles, done, contract)
        }
      }

      proof two_bits_make_a_tie(tiles, at + lane, least[lane], cheapest[lane])
      tied[at + lane] = if cheapest[lane].is_power_of_two() { 0 } else { cheapest[lane] }
    }
  }
}

// Fills in each contract's costs at `count` prices, from index `start` on.
fn fill_tiles(terms: [Terms], prices: Prices, start: Size, count: Size, edit tiles: [Tile]) {
  require tiles.size == terms.size, 1 <= count <= tile_size, start + count <= prices.count()
  claim every contract in 0..terms.size {
    every at in 0..count {
      tiles[contract][at] == terms[contract].cost(prices.at(start + at))
    }
  }

  for contract in 0..terms.size {
    fill_costs(terms[contract], prices, start, edit tiles[contract][..count])
  }
}

// Finds the winners at `count` prices, from index `start` on. `tiles` is scratch space.
fn judge_tile(
  terms: [Terms],
  prices: Prices,
  start: Size,
  count: Size,
  edit tiles: [Tile],
  edit winners: [u8; tile_size],
) {
  require 1 <= terms.size <= max_contracts, tiles.size == terms.size
  require 1 <= count <= tile_size, start + count <= prices.count()
  claim every at in 0..count {
    every contract in 0..terms.size {
      (winners[at] == contract) == wins_at(terms, contract, prices, start + at, :outright)
    }
  }

  fill_tiles(terms, prices, start, count, edit tiles)
  find_winners(tiles, count, edit winners)
}

proof fn winners_add_up(
  terms: [Terms],
  contract: u8,
  prices: Prices,
  start: Int,
  at: Int,
  winners: [u8],
) {
  require start <= at
  require every step in 0..winners.size {
    (winners[step] == contract) == wins_at(terms, contract, prices, at + step, :outright)
  }

  decreases winners.size
  claim wins_between(terms, contract, prices, start, at + winners.size, :outright)
    == wins_between(terms, contract, prices, start, at, :outright)
      + winners.count(winner => winner == contract)

  if winners.size > 0 {
    winners_add_up(terms, contract, prices, start, at, winners[..winners.size - 1])
  }
}

// Compares one month's terms at the prices whose indexes are in `start..end`.
pub fn count_wins(terms: [Terms], prices: Prices, start: Size, end: Size) -> Tally {
  require 1 <= terms.size <= max_contracts, start <= end <= prices.count()
  claim result.points == end - start and result.wins.size == terms.size
  claim every contract in 0..terms.size {
    result.wins[contract] == wins_between(terms, contract, prices, start, end, :outright)
  }

  var tiles = List.filled(terms.size, [0; tile_size]), winners = [u8(0); tile_size]
  var wins = List.filled(terms.size, 0), at = start
  while at < end {
    count = min(end - at, tile_size)
    judge_tile(terms, prices, at, count, edit tiles, edit winners)
    for contract in 0..terms.size {
      // The contracts before this one have had the tile counted.
      invariant wins.size == terms.size and every other in 0..terms.size {
        wins[other] == wins_between(
          terms,
          other,
          prices,
          start,
          if other < contract { at + count } else { at },
          :outright,
        )
      }

      proof winners_add_up(terms, u8(contract), prices, start, at, winners[..count])
      wins[contract] += winners[..count].count(winner => winner == u8(contract))
    }

    at += count
  }

  Tally { points: end - start, wins }
}

proof fn ties_add_up(
  terms: [Terms],
  contract: Int,
  prices: Prices,
  start: Int,
  at: Int,
  tied: [u64],
) {
  require start <= at, 0 <= contract < max_contracts
  require every step in 0..tied.size {
    has_bit(tied[step], contract) == wins_at(terms, contract, prices, at + step, :shared)
  }

  decreases tied.size
  claim wins_between(terms, contract, prices, start, at + tied.size, :shared)
    == wins_between(terms, contract, prices, start, at, :shared)
      + tied.count(bits => (bits >> contract) & 1 == 1)

  if tied.size > 0 {
    ties_add_up(terms, contract, prices, start, at, tied[..tied.size - 1])
  }
}

// Returns at how many of the prices whose indexes are in `start..end` each contract ties for
// cheapest.
pub fn count_ties(terms: [Terms], prices: Prices, start: Size, end: Size) -> List<Int> {
  require 1 <= terms.size <= max_contracts, start <= end <= prices.count()
  claim result.size == terms.size
  claim every contract in 0..terms.size {
    result[contract] == wins_between(terms, contract, prices, start, end, :shared)
  }

  var tiles = List.filled(terms.size, [0; tile_size]), tied = [u64(0); tile_size]
  var ties = List.filled(terms.size, 0), at = start
  while at < end {
    count = min(end - at, tile_size)
    fill_tiles(terms, prices, at, count, edit tiles)
    find_ties(tiles, count, edit tied)
    for contract in 0..terms.size {
      // The contracts before this one have had the tile counted.
      invariant ties.size == terms.size and every other in 0..terms.size {
        ties[other] == wins_between(
          terms,
          other,
          prices,
          start,
          if other < contract { at + count } else { at },
          :shared,
        )
      }

      proof ties_add_up(terms, contract, prices, start, at, tied[..count])
      ties[contract] += tied[..count].count(bits => (bits >> contract) & 1 == 1)
    }

    at += count
  }

  ties
}
