// Counts the wins in one column of the map, with a band of prices in each SIMD lane.
import ./sheet { max_contracts }
import ./sweep { each_bit }
import ./tally { Tally }
import ./vector { lanes }

pub type BandSize = Size where it >= 1

// What's drawn for a cell, which may hold many grid points.
pub type Mark = wins_all(u8) | wins_most(u8) | tied

fn mark_of(points: Int, ties: Int, leader: Int, leader_wins: Int) -> Mark {
  if leader_wins == points { return :wins_all(u8(leader)) }
  if leader_wins > ties { :wins_most(u8(leader)) } else { :tied }
}

// Neighboring bands. Each has the prices whose indexes are in `start..end`.
data Block { start: [Size; lanes], end: [Size; lanes], wins: [[Int; lanes]; max_contracts] }

pub type Column {
  pub readonly band_size: BandSize,  // how many prices are in each band, but for the last
  pub readonly band_count: Size,
  blocks: List<Block>,
  winners: u64 = 0,  // a bit for each contract whose wins may not all be 0
}

pub fn Column.new(price_count: Size, band_size: BandSize) -> Column {
  band_count = price_count.ceil_div(band_size)
  empty = Block { start: [0; lanes], end: [0; lanes], wins: [[0; lanes]; max_contracts] }
  var blocks = List.filled(band_count.ceil_div(lanes), empty)
  for band in 0..band_count {
    blocks[band / lanes].start[band % lanes] = band * band_size
    blocks[band / lanes].end[band % lanes] = min((band + 1) * band_size, price_count)
  }

  Column { band_size, band_count, blocks }
}

pub fn Column.add_wins(edit self, contract: Int, band: Size, wins: Int) {
  @blocks[band / lanes].wins[contract][band % lanes] += wins
  @winners |= u64(1) << contract
}

// Gives a contract a win at each of the prices whose indexes are in `start..end`.
pub simd fn Column.add_run(edit self, contract: Int, start: Size, end: Size) {
  require 0 <= contract < max_contracts

  for edit block in @blocks {
    var wins = block.wins[contract]
    for lane in 0..lanes {
      wins[lane] += max(min(end, block.end[lane]) - max(start, block.start[lane]), 0)
    }

    block.wins[contract] = wins
  }

  @winners |= u64(1) << contract
}

// Once `months` months have been counted, appends each band's mark, adds the wins to `total`, and
// leaves the column empty for its next use.
pub simd fn Column.finish(edit self, months: Size, edit marks: List<Mark>, edit total: Tally) {
  for number, edit block in @blocks {
    var leader = [0; lanes], leader_wins = [0; lanes], all_wins = [0; lanes]
    each_bit(@winners, contract => {
      wins = replace(edit block.wins[contract], [0; lanes])
      for lane in 0..lanes {
        leader[lane] = if wins[lane] > leader_wins[lane] { contract } else { leader[lane] }
        leader_wins[lane] = max(leader_wins[lane], wins[lane])
        all_wins[lane] += wins[lane]
      }

      total.wins[contract] += wins.sum()
    })

    for lane in 0..min(@band_count - number * lanes, lanes) {
      points = months * (block.end[lane] - block.start[lane])
      marks.push(mark_of(points, points - all_wins[lane], leader[lane], leader_wins[lane]))
      total.points += points
    }
  }

  @winners = 0
}
