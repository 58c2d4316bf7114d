// Finds who wins at each grid point, a tile at a time, and counts the wins.
part proofs/tally

import ./contract { Terms, max_contracts }
import ./grid { Prices }
import ./vector { fill_costs, lanes, tile_size }
import ./wins { Win, wins_at, wins_between }

// A point at which the cheapest contracts tie is won by none of them.
pub data Tally { points: Int, wins: List<Int> }

pub fn Tally.empty(contracts: Size) -> Tally {
  Tally { points: 0, wins: List.filled(contracts, 0) }
}

pub fn Tally.tied_points(self) -> Int { @points - @wins.sum() }

// One contract's costs at neighboring prices or rates.
pub type Tile = [Int; tile_size]

// Stands in place of an outright winner's index, where there's a tie.
pub const no_winner = 255

// Whether a contract's cost at one place in the tiles is below those of the first `rivals` others.
pub spec fn is_least(tiles: [Tile], at: Int, contract: Int, rivals: Int) -> Bool {
  require 0 <= at < tile_size, 0 <= contract < tiles.size, rivals <= tiles.size

  every other in 0..rivals { other == contract or tiles[contract][at] < tiles[other][at] }
}

// Finds the contract that alone is cheapest at each of the tiles' first `count` places. It finishes
// its last vector, so what it leaves past `count` means nothing.
simd fn find_outright_winners(tiles: [Tile], count: Size, edit winners: [u8; tile_size]) {
  require 1 <= tiles.size <= max_contracts, count <= tile_size
  claim every at in 0..count {
    every contract in 0..tiles.size {
      (winners[at] == contract) == is_least(tiles, at, contract, tiles.size)
    }
  }

  for block in 0..count.ceil_div(lanes) {
    at = block * lanes
    var least = [0; lanes], winner = [0; lanes]
    for lane in 0..lanes { least[lane] = tiles[0][at + lane] }
    for contract in 1..tiles.size {
      invariant every lane in 0..lanes {
        is_lead(tiles, at + lane, contract, least[lane], winner[lane])
      }

      for lane in 0..lanes {
        cost = tiles[contract][at + lane]
        winner[lane] = if cost < least[lane] {
          contract
        } else if cost == least[lane] {
          no_winner
        } else {
          winner[lane]
        }

        least[lane] = min(least[lane], cost)
      }
    }

    for lane in 0..lanes { winners[at + lane] = u8(winner[lane]) }
  }
}

// Whether no contract costs less than this one at a place in the tiles, and another costs the same.
pub spec fn shares_least(tiles: [Tile], at: Int, contract: Int) -> Bool {
  require 0 <= at < tile_size, 0 <= contract < tiles.size

  (every other in 0..tiles.size { tiles[contract][at] <= tiles[other][at] })
    and any other in 0..tiles.size {
      other != contract and tiles[contract][at] == tiles[other][at]
    }
}

// Sets a bit for each contract that shares the lowest cost, at each of the tiles' first `count`
// places. It too finishes its last vector.
simd fn find_shared_winners(tiles: [Tile], count: Size, edit winners: [u64; tile_size]) {
  require 1 <= tiles.size <= max_contracts, count <= tile_size
  claim every at in 0..count {
    every contract in 0..tiles.size {
      has_bit(winners[at], contract) == shares_least(tiles, at, contract)
    }
  }

  for block in 0..count.ceil_div(lanes) {
    at = block * lanes
    var least = [0; lanes], cheapest = [u64(1); lanes]
    for lane in 0..lanes { least[lane] = tiles[0][at + lane] }
    for contract in 1..tiles.size {
      invariant every lane in 0..lanes {
        are_cheapest(tiles, at + lane, contract, least[lane], cheapest[lane])
      }

      bit = u64(1) << contract
      for lane in 0..lanes {
        cost = tiles[contract][at + lane]
        kept = if cost < least[lane] { 0 } else { cheapest[lane] }
        cheapest[lane] = kept | if cost <= least[lane] { bit } else { 0 }
        least[lane] = min(least[lane], cost)
      }
    }

    for lane in 0..lanes {
      invariant every done in 0..at + lane {
        every contract in 0..tiles.size {
          has_bit(winners[done], contract) == shares_least(tiles, done, contract)
        }
      }

      proof two_bits_make_a_tie(tiles, at + lane, least[lane], cheapest[lane])
      winners[at + lane] = if cheapest[lane].is_power_of_two() { 0 } else { cheapest[lane] }
    }
  }
}

// Who has one kind of win at each place in some tiles. An outright winner takes only a byte, so
// that its wins, which every map needs, are quick to count.
pub type Winners =
  | outright([u8; tile_size])  // a contract's index, or `no_winner`
  | shared([u64; tile_size])   // a bit for each contract

pub inline fn Winners.new(kind: Win) -> Winners {
  claim result.kind() == kind

  match kind {
    :outright => :outright([no_winner; tile_size])
    :shared => :shared([0; tile_size])
  }
}

pub spec fn Winners.kind(self) -> Win {
  match self {
    :outright(_) => :outright
    :shared(_) => :shared
  }
}

pub spec fn Winners.has(self, at: Int, contract: Int) -> Bool {
  0 <= at < tile_size and match self {
    :outright(indexes) => indexes[at] == contract
    :shared(bits) => has_bit(bits[at], contract)
  }
}

// Finds the winners at the tiles' first `count` places.
pub inline fn Winners.find(edit self, tiles: [Tile], count: Size) {
  require 1 <= tiles.size <= max_contracts, count <= tile_size
  claim @kind() == (old self).kind()
  claim every at in 0..count {
    every contract in 0..tiles.size {
      @has(at, contract) == match @kind() {
        :outright => is_least(tiles, at, contract, tiles.size)
        :shared => shares_least(tiles, at, contract)
      }
    }
  }

  match edit self {
    :outright(indexes) => find_outright_winners(tiles, count, edit indexes)
    :shared(bits) => find_shared_winners(tiles, count, edit bits)
  }
}

// How many of the first `count` places a contract wins.
inline fn Winners.wins_of(self, contract: Size, count: Size) -> Int {
  require contract < max_contracts, count <= tile_size

  match self {
    :outright(indexes) => indexes[..count].count(index => index == u8(contract))
    :shared(bits) => bits[..count].count(word => (word >> contract) & 1 == 1)
  }
}

// Fills in each contract's costs at `count` prices, from index `start` on.
fn fill_tiles(terms: [Terms], prices: Prices, start: Size, count: Size, edit tiles: [Tile]) {
  require tiles.size == terms.size, 1 <= count <= tile_size, start + count <= prices.count()
  claim every contract in 0..terms.size {
    every at in 0..count {
      tiles[contract][at] == terms[contract].cost(prices.at(start + at))
    }
  }

  for contract in 0..terms.size {
    fill_costs(terms[contract], prices, start, edit tiles[contract][..count])
  }
}

// Finds the winners at `count` prices, from index `start` on. `tiles` is scratch space.
fn judge_tile(
  terms: [Terms],
  prices: Prices,
  start: Size,
  count: Size,
  edit tiles: [Tile],
  edit winners: Winners,
) {
  require 1 <= terms.size <= max_contracts, tiles.size == terms.size
  require 1 <= count <= tile_size, start + count <= prices.count()
  claim winners.kind() == (old winners).kind()
  claim every at in 0..count {
    every contract in 0..terms.size {
      winners.has(at, contract) == wins_at(terms, contract, prices, start + at, winners.kind())
    }
  }

  fill_tiles(terms, prices, start, count, edit tiles)
  winners.find(tiles, count)
}

// Compares one month's terms at the prices whose indexes are in `start..end`, and returns how many
// wins of one kind each contract has.
pub fn count_wins(terms: [Terms], prices: Prices, start: Size, end: Size, kind: Win) -> List<Int> {
  require 1 <= terms.size <= max_contracts, start <= end <= prices.count()
  claim result.size == terms.size
  claim every contract in 0..terms.size {
    result[contract] == wins_between(terms, contract, prices, start, end, kind)
  }

  var tiles = List.filled(terms.size, [0; tile_size]), winners = Winners(kind)
  var wins = List.filled(terms.size, 0), at = start
  while at < end {
    invariant winners.kind() == kind

    count = min(end - at, tile_size)
    judge_tile(terms, prices, at, count, edit tiles, edit winners)
    for contract in 0..terms.size {
      // The contracts before this one have had the tile counted.
      invariant wins.size == terms.size and every other in 0..terms.size {
        counted_to = if other < contract { at + count } else { at }
        wins[other] == wins_between(terms, other, prices, start, counted_to, kind)
      }

      proof winners_add_up(terms, contract, prices, start, at, winners, count)
      wins[contract] += winners.wins_of(contract, count)
    }

    at += count
  }

  wins
}
