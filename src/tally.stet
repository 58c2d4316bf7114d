// Counts the grid points that each contract wins.
import ./contract { Terms }
import ./grid { Prices }
import ./sheet { max_contracts }
import ./vector { fill_costs, lanes, tile_size }

// A point at which the cheapest contracts tie is won by none of them.
pub data Tally { points: Int, wins: List<Int> }

pub fn Tally.empty(contracts: Size) -> Tally {
  Tally { points: 0, wins: List.filled(contracts, 0) }
}

pub fn Tally.ties(self) -> Int { @points - @wins.sum() }

pub fn Tally.add(edit self, other: Tally) {
  require other.wins.size == @wins.size

  @points += other.points
  for index, wins in other.wins { @wins[index] += wins }
}

// One contract's costs at neighboring prices.
type Tile = [Int; tile_size]

// Stands in place of a winner's index.
const tie = 255

// Finds the contract that's cheapest at each of the first `count` prices. It finishes its last
// vector, so what it leaves past `count` means nothing.
simd fn find_winners(tiles: [Tile], count: Size, edit winners: [u8; tile_size]) {
  require 1 <= tiles.size <= max_contracts, count <= tile_size

  for block in 0..count.ceil_div(lanes) {
    at = block * lanes
    var least = [0; lanes], winner = [0; lanes]
    for lane in 0..lanes { least[lane] = tiles[0][at + lane] }
    for contract in 1..tiles.size {
      for lane in 0..lanes {
        cost = tiles[contract][at + lane]
        winner[lane] = if cost < least[lane] {
          contract
        } else if cost == least[lane] {
          tie
        } else {
          winner[lane]
        }

        least[lane] = min(least[lane], cost)
      }
    }

    for lane in 0..lanes { winners[at + lane] = u8(winner[lane]) }
  }
}

// Compares one month's terms at the prices whose indexes are in `start..end`.
pub fn count_wins(terms: [Terms], prices: Prices, start: Size, end: Size) -> Tally {
  require 1 <= terms.size <= max_contracts, start <= end <= prices.count()

  var tiles = List.filled(terms.size, [0; tile_size]), winners = [u8(0); tile_size]
  var wins = List.filled(terms.size, 0), at = start
  while at < end {
    count = min(end - at, tile_size)
    for contract in 0..terms.size {
      fill_costs(terms[contract], prices, at, edit tiles[contract][..count])
    }

    find_winners(tiles, count, edit winners)
    for contract in 0..terms.size {
      wins[contract] += winners[..count].count(winner => winner == u8(contract))
    }

    at += count
  }

  Tally { points: end - start, wins }
}
