// Why a tile's winners are the right ones, and add up to each contract's wins.
part of tally

// Whether `least` and `winner` are right for the first `seen` contracts.
spec fn is_lead(tiles: [Tile], at: Int, seen: Int, least: Int, winner: Int) -> Bool {
  require 0 <= at < tile_size, seen <= tiles.size

  (winner == no_winner or 0 <= winner < seen)
    and (every contract in 0..seen { least <= tiles[contract][at] })
    and (any contract in 0..seen { least == tiles[contract][at] })
    and every contract in 0..seen { (winner == contract) == is_least(tiles, at, contract, seen) }
}

// Whether `least` is the lowest of the first `seen` contracts' costs, and `cheapest` has a bit for
// each one that costs that.
spec fn are_cheapest(tiles: [Tile], at: Int, seen: Int, least: Int, cheapest: u64) -> Bool {
  require 0 <= at < tile_size, seen <= tiles.size

  cheapest != 0
    and (every contract in 0..seen { least <= tiles[contract][at] })
    and every contract in 0..64 {
      has_bit(cheapest, contract) == (contract < seen and tiles[contract][at] == least)
    }
}

proof fn two_bits_make_a_tie(tiles: [Tile], at: Int, least: Int, cheapest: u64) {
  require 0 <= at < tile_size, tiles.size <= max_contracts
  require are_cheapest(tiles, at, tiles.size, least, cheapest)
  claim every contract in 0..tiles.size {
    shares_least(tiles, at, contract)
      == (has_bit(cheapest, contract) and not cheapest.is_power_of_two())
  }
}

proof fn winners_add_up(
  terms: [Terms],
  contract: Size,
  prices: Prices,
  start: Int,
  at: Int,
  winners: Winners,
  count: Size,
) {
  spec kind = winners.kind()

  require start <= at, contract < max_contracts, count <= tile_size
  require every step in 0..count {
    winners.has(step, contract) == wins_at(terms, contract, prices, at + step, kind)
  }

  decreases count

  claim wins_between(terms, contract, prices, start, at + count, kind)
    == wins_between(terms, contract, prices, start, at, kind) + winners.wins_of(contract, count)

  if count > 0 {
    winners_add_up(terms, contract, prices, start, at, winners, count - 1)
  }
}
