// Compares the contracts over a whole grid, and gives the verdict.
import ./column { BandSize, Column, Mark }
import ./contest { Contest }
import ./contract { Contract, Month, max_months }
import ./curve { Curve, advance, all_end_before }
import ./grid { Grid, Prices }
import ./sheet { max_contracts }
import ./tally { Tally }
import ./vector { lanes }

// Only a mark for each cell of the map is kept, so a finer grid takes no more memory.
pub type Survey {
  pub readonly contracts: [Contract],
  pub readonly grid: Grid,
  pub readonly band_size: BandSize,  // how many prices are in each band, but for the last
  pub readonly band_count: Size,
  pub readonly column_months: Month,  // how many months are in each column, but for the last
  pub readonly total: Tally,
  marks: List<Mark>,  // by column, and then by band
}
  claim @total.wins.size == @contracts.size
  tested claim every winner in 0..@contracts.size {
    (@total.wins[winner] == @total.points) == wins_grid(@contracts, winner, @grid)
  }

// Whether a contract costs less than each of the others in a month, at every price.
pub spec fn wins_month(contracts: [Contract], winner: Int, month: Month, prices: Prices) -> Bool {
  require 0 <= winner < contracts.size

  every index in 0..prices.count() {
    every other in 0..contracts.size {
      other == winner
        or contracts[winner].terms(month).cost(prices.at(index))
          < contracts[other].terms(month).cost(prices.at(index))
    }
  }
}

pub spec fn wins_grid(contracts: [Contract], winner: Int, grid: Grid) -> Bool {
  0 <= winner < contracts.size and every month in grid.months.first..grid.months.last + 1 {
    wins_month(contracts, winner, month, grid.prices)
  }
}

// This stays on one core. Threads would take longer to start than most surveys do to finish.
pub fn Survey.new(
  contracts: [Contract],
  grid: Grid,
  band_size: BandSize,
  column_months: Month = 1,
) -> Survey {
  require 1 <= contracts.size <= max_contracts
  claim result.contracts == contracts and result.grid == grid

  (months, prices) = (grid.months, grid.prices)
  var curves = contracts.map(contract => Curve.before(contract, months.first))
  var column = Column(contracts.size, prices.count(), band_size), contest = Contest()
  var marks = List<Mark>(), total = Tally.empty(contracts.size)
  marks.reserve(months.count().ceil_div(column_months) * column.band_count)
  for start in months.first..=months.last by column_months {
    invariant if start <= months.last { all_end_before(curves, contracts, start) }

    end = min(start + column_months, months.last + 1)
    for first in start..end by lanes {
      invariant if min(first, end) <= max_months {
        all_end_before(curves, contracts, min(first, end))
      }

      count = min(end - first, lanes)
      advance(edit curves, contracts, first, count)
      contest.count_months(curves, count, prices, edit column)
    }

    column.finish(end - start, edit marks, edit total)
  }

  Survey { contracts, grid, band_size, band_count: column.band_count, column_months, total, marks }
}

pub fn Survey.mark(self, column: Size, band: Size) -> Mark { @marks[column * @band_count + band] }

// Returns the index of the contract that wins at every grid point, if there is one.
pub fn Survey.always_cheaper(self) -> Int? {
  tested claim if result is some(winner) { wins_grid(@contracts, winner, @grid) }
  tested claim if result is none {
    every index in 0..@contracts.size { not wins_grid(@contracts, index, @grid) }
  }

  for index in 0..@contracts.size {
    if @total.wins[index] == @total.points { return index }
  }

  none
}
