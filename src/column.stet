// Counts the wins in one column of the map, with a band of prices or rates in each SIMD lane.
part proofs/column

import masks
import ./contract { max_contracts }
import ./tally { Tally, Winners, no_winner }
import ./vector { lanes, tile_size }
import ./wins { Mark, Win }

pub type BandSize = Size where it >= 1

// Whether no contract has more wins than the leader, and no earlier one has as many.
spec fn is_first_with_most(wins: [Int], leader: Int) -> Bool {
  0 <= leader < wins.size and every other in 0..wins.size {
    if other < leader { wins[other] < wins[leader] } else { wins[other] <= wins[leader] }
  }
}

// Whether a mark is right for a cell that has `points` points, given each contract's wins there.
pub spec fn is_mark_for(mark: Mark, wins: [Int], points: Int) -> Bool {
  opaque

  tied_points = points - wins.sum()
  match mark {
    :wins_all(leader) => leader < wins.size and wins[leader] == points
    :wins_most(leader) =>
      is_first_with_most(wins, leader) and tied_points < wins[leader] and wins[leader] != points
    :tied => every count in wins { count <= tied_points }
  }
}

fn mark_of(points: Int, tied_points: Int, leader: Int, leader_wins: Int) -> Mark {
  if leader_wins == points { return :wins_all(u8(leader)) }
  if leader_wins > tied_points { :wins_most(u8(leader)) } else { :tied }
}

// Neighboring bands. Each has the points whose indexes are in `start..end`.
data Block { start: [Size; lanes], end: [Size; lanes], wins: [[Int; lanes]; max_contracts] }

// The index of a band's first point, which is also where the band below it ends.
pub spec fn band_start(side_count: Int, band_size: Int, band: Int) -> Int {
  min(band * band_size, side_count)
}

pub type Column {
  pub readonly kind: Win,  // which wins it counts
  pub readonly contract_count: Size,
  pub readonly side_count: Size,
  pub readonly band_size: BandSize,  // how many points are in each band, but for the last
  pub readonly band_count: Size,
  blocks: List<Block>,
  winners: u64 = 0,  // a bit for each contract whose wins may not all be 0
}
  claim 1 <= @contract_count <= max_contracts
  claim @band_count == @side_count.ceil_div(@band_size)
    and @blocks.size == @band_count.ceil_div(lanes)
  claim every contract in @contract_count..64 { not has_bit(@winners, contract) }
  claim every number, block in @blocks { has_bands(block, number, @side_count, @band_size) }
  claim every block in @blocks { has_wins_of(block, @winners) }

// The column's bands, and after them a few spare ones that have no points.
pub spec fn Column.slots(self) -> Int { @blocks.size * lanes }

pub spec fn Column.start(self, band: Int) -> Int { band_start(@side_count, @band_size, band) }

// A contract's wins so far in a band.
pub spec fn Column.wins(self, contract: Int, band: Int) -> Int {
  opaque

  if 0 <= contract < max_contracts and 0 <= band < @slots() {
    @blocks[band / lanes].wins[contract][band % lanes]
  } else {
    0
  }
}

pub spec fn Column.band_wins(self, band: Int) -> [Int] {
  opaque

  claim result.size == @contract_count
  claim every contract in 0..@contract_count { result[contract] == @wins(contract, band) }

  range_list(0, @contract_count).map(contract => @wins(contract, band))
}

// A contract's wins so far in the first `bands` bands.
pub spec fn Column.wins_below(self, contract: Int, bands: Int) -> Int {
  if bands <= 0 {
    0
  } else {
    @wins_below(contract, bands - 1) + @wins(contract, bands - 1)
  }
}

pub spec fn Column.is_empty(self) -> Bool {
  every contract in 0..@contract_count {
    every band in 0..@slots() { @wins(contract, band) == 0 }
  }
}

pub fn Column.new(
  contract_count: Size,
  side_count: Size,
  band_size: BandSize,
  kind: Win = :outright,
) -> Column {
  require 1 <= contract_count <= max_contracts
  claim result.contract_count == contract_count and result.side_count == side_count
  claim result.band_size == band_size and result.kind == kind and result.is_empty()

  band_count = side_count.ceil_div(band_size)
  empty = Block {
    start: [side_count; lanes],
    end: [side_count; lanes],
    wins: [[0; lanes]; max_contracts],
  }

  var blocks = List.filled(band_count.ceil_div(lanes), empty)
  for band in 0..band_count {
    invariant every number, block in blocks {
      block.wins == empty.wins and every lane in 0..lanes {
        slot = number * lanes + lane
        block.start[lane]
            == (if slot < band { band_start(side_count, band_size, slot) } else { side_count })
          and block.end[lane]
            == if slot < band { band_start(side_count, band_size, slot + 1) } else { side_count }
      }
    }

    blocks[band / lanes].start[band % lanes] = band * band_size
    blocks[band / lanes].end[band % lanes] = min((band + 1) * band_size, side_count)
  }

  Column { kind, contract_count, side_count, band_size, band_count, blocks }
}

// Reads `wins`, which only proofs can call.
pub fn Column.counted(self, contract: Size, band: Size) -> Int {
  require contract < @contract_count, band < @band_count
  claim result == @wins(contract, band)

  @blocks[band / lanes].wins[contract][band % lanes]
}

pub fn Column.add_wins(edit self, contract: Size, band: Size, wins: Size) {
  require contract < @contract_count, band < @band_count
  claim every other in 0..@contract_count {
    every slot in 0..@slots() {
      @wins(other, slot)
        == (old self).wins(other, slot) + if other == contract and slot == band { wins } else { 0 }
    }
  }

  @blocks[band / lanes].wins[contract][band % lanes] += wins
  @winners |= u64(1) << contract
}

// Gives one more win to each contract that has a bit in `contracts`.
fn Column.add_to_each(edit self, contracts: u64, band: Size) {
  require band < @band_count
  claim every contract in 0..@contract_count {
    every slot in 0..@slots() {
      @wins(contract, slot)
        == (old self).wins(contract, slot) + Int(slot == band and has_bit(contracts, contract))
    }
  }

  for contract in 0..@contract_count {
    invariant every other in 0..@contract_count {
      every slot in 0..@slots() {
        @wins(other, slot)
          == (old self).wins(other, slot)
            + Int(slot == band and other < contract and has_bit(contracts, other))
      }
    }

    if (contracts >> contract) & 1 == 1 { @add_wins(contract, band, 1) }
  }
}

// Gives one more win to each contract that wins at one place in the tiles.
pub inline fn Column.add_winners(edit self, winners: Winners, at: Size, band: Size) {
  require at < tile_size, band < @band_count
  claim every contract in 0..@contract_count {
    every slot in 0..@slots() {
      @wins(contract, slot)
        == (old self).wins(contract, slot) + Int(slot == band and winners.has(at, contract))
    }
  }

  match winners {
    :outright(indexes) => if indexes[at] != no_winner { @add_wins(indexes[at], band, 1) }
    :shared(bits) => @add_to_each(bits[at], band)
  }
}

// Gives a contract a win at each of the points whose indexes are in `start..end`.
pub simd fn Column.add_run(edit self, contract: Size, start: Size, end: Size) {
  require contract < @contract_count
  claim every other in 0..@contract_count {
    every band in 0..@slots() {
      shared = max(min(end, @start(band + 1)) - max(start, @start(band)), 0)
      @wins(other, band)
        == (old self).wins(other, band) + if other == contract { shared } else { 0 }
    }
  }

  for number, edit block in @blocks {
    invariant every done in 0..number {
      adds_run((old @blocks)[done], @blocks[done], contract, start, end)
    }

    block.add_run(contract, start, end)
  }

  @winners |= u64(1) << contract
}

inline fn Block.add_run(edit self, contract: Size, start: Size, end: Size) {
  claim adds_run(old self, self, contract, start, end)

  var wins = @wins[contract]
  for lane in 0..lanes {
    wins[lane] += max(min(end, @end[lane]) - max(start, @start[lane]), 0)
  }

  @wins[contract] = wins
}

// How the contracts stand in each of a block's bands.
data Standings {
  leader: [Int; lanes] = [0; lanes],
  leader_wins: [Int; lanes] = [0; lanes],
  all_wins: [Int; lanes] = [0; lanes],
}

// Moves a block's wins to `totals`, and returns how the contracts stood.
inline fn Block.take_wins(edit self, winners: u64, edit totals: [Int]) -> Standings {
  proved require totals.size <= max_contracts and has_wins_of(self, winners)
  proved require every contract in totals.size..64 { not has_bit(winners, contract) }
  claim has_wins_of(self, 0)
  claim every contract in 0..totals.size {
    totals[contract] == (old totals)[contract] + (old @wins)[contract].sum()
  }

  claim every lane in 0..lanes {
    result.ranks(lane, (old self).lane_wins(lane, totals.size), totals.size)
  }

  var standings = Standings {}, left = winners
  spec var seen = 0
  while left != 0 {
    invariant 0 <= seen <= totals.size
    invariant every bit in 0..64 {
      has_bit(left, bit) == (bit >= seen and has_bit(winners, bit))
    }

    invariant every contract in 0..max_contracts {
      every lane in 0..lanes {
        @wins[contract][lane] == if contract < seen { 0 } else { (old @wins)[contract][lane] }
      }
    }

    invariant every contract in 0..totals.size {
      totals[contract]
        == (old totals)[contract]
          + if has_bit(left, contract) { 0 } else { (old @wins)[contract].sum() }
    }

    invariant every lane in 0..lanes {
      standings.ranks(lane, (old self).lane_wins(lane, totals.size), seen)
    }

    contract = masks.first_set_bit(left)
    left = masks.clear_first_set_bit(left)
    prove every lane in 0..lanes {
      standings.ranks(lane, (old self).lane_wins(lane, totals.size), contract)
    } by {
      zeros_change_no_rank(standings, lane, (old self).lane_wins(lane, totals.size), seen, contract)
    }

    wins = replace(edit @wins[contract], [0; lanes])
    spec before = standings
    standings.add(contract, wins)
    prove every lane in 0..lanes {
      standings.ranks(lane, (old self).lane_wins(lane, totals.size), contract + 1)
    } by {
      one_more_rank(before, standings, lane, (old self).lane_wins(lane, totals.size), contract)
    }

    totals[contract] += wins.sum()
    spec seen = contract + 1
  }

  prove every lane in 0..lanes {
    standings.ranks(lane, (old self).lane_wins(lane, totals.size), totals.size)
  } by {
    zeros_change_no_rank(
      standings,
      lane,
      (old self).lane_wins(lane, totals.size),
      seen,
      totals.size,
    )
  }

  standings
}

inline fn Standings.add(edit self, contract: Int, wins: [Int; lanes]) {
  claim every lane in 0..lanes { adds_contract(old self, self, lane, contract, wins[lane]) }

  for lane in 0..lanes {
    @leader[lane] = if wins[lane] > @leader_wins[lane] { contract } else { @leader[lane] }
    @leader_wins[lane] = max(@leader_wins[lane], wins[lane])
    @all_wins[lane] += wins[lane]
  }
}

inline fn Standings.mark(self, lane: Size, points: Int) -> Mark {
  mark_of(points, points - @all_wins[lane], @leader[lane], @leader_wins[lane])
}

// Whether `marks` has the marks of a column's first `bands` bands, after `before`.
pub spec fn Column.adds_marks(
  self,
  months: Int,
  before: [Mark],
  marks: [Mark],
  bands: Int,
) -> Bool {
  marks.size == before.size + bands
    and (every at in 0..before.size { at < marks.size and marks[at] == before[at] })
    and every band in 0..bands {
      is_mark_for(
        marks[before.size + band],
        @band_wins(band),
        months * (@start(band + 1) - @start(band)),
      )
    }
}

// Once `months` months have been counted, appends each band's mark, adds the wins to `total`, and
// leaves the column empty for its next use.
pub simd fn Column.finish(edit self, months: Size, edit marks: List<Mark>, edit total: Tally) {
  require total.wins.size == @contract_count
  claim (old self).adds_marks(months, old marks, marks, @band_count)
  claim total.points == old total.points + months * @side_count
  claim every contract in 0..@contract_count {
    total.wins[contract] == (old total.wins)[contract] + (old self).wins_below(contract, @slots())
  }

  claim @is_empty()

  spec full = self
  for number, edit block in @blocks {
    invariant every done in 0..number { has_wins_of(@blocks[done], 0) }
    invariant total.points == old total.points + months * full.start(number * lanes)

    standings = block.take_wins(@winners, edit total.wins)
    prove every contract in 0..@contract_count {
      total.wins[contract]
        == (old total.wins)[contract] + full.wins_below(contract, (number + 1) * lanes)
    } by {
      block_adds_up(full, contract, number)
    }

    for lane in 0..min(@band_count - number * lanes, lanes) {
      invariant full.adds_marks(months, old marks, marks, number * lanes + lane)
      invariant total.points == old total.points + months * full.start(number * lanes + lane)

      points = months * (block.end[lane] - block.start[lane])
      prove full.band_wins(number * lanes + lane)
        == full.blocks[number].lane_wins(lane, @contract_count)
      marks.push(standings.mark(lane, points))
      total.points += points
    }
  }

  @winners = 0
}
