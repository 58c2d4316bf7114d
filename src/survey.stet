// Compares the contracts over a whole grid, and gives the verdict.
import parallel
import ./contract { Contract, Month }
import ./grid { Grid, Prices }
import ./sheet { Contracts }
import ./tally { Tally, count_wins, wins_all }

pub type BandSize = Size where it >= 1

// Only a tally for each month and band of prices is kept, so a finer grid takes no more memory.
pub type Survey {
  pub readonly contracts: Contracts,
  pub readonly grid: Grid,
  pub readonly band_size: BandSize,  // how many prices are in each band, but for the last
  tallies: List<List<Tally>>,        // by month, and then by band
}
  claim @tallies.size == @grid.months.count()
  claim every offset in 0..@tallies.size {
    sums_up(@tallies[offset], @contracts, @grid.months.first + offset, @grid.prices)
  }

// Whether a contract costs less than each of the others in a month, at every price.
pub spec fn wins_month(contracts: [Contract], winner: Int, month: Month, prices: Prices) -> Bool {
  require 0 <= winner < contracts.size

  every index in 0..prices.count() {
    every other in 0..contracts.size {
      other == winner
        or contracts[winner].terms(month).cost(prices.at(index))
          < contracts[other].terms(month).cost(prices.at(index))
    }
  }
}

// Whether a month's tallies say truly which contract, if any, wins all of it.
spec fn sums_up(bands: [Tally], contracts: [Contract], month: Month, prices: Prices) -> Bool {
  (every tally in bands { tally.wins.size == contracts.size })
    and every winner in 0..contracts.size {
      (every tally in bands { tally.wins[winner] == tally.points })
        == wins_month(contracts, winner, month, prices)
    }
}

pub spec fn wins_grid(contracts: [Contract], winner: Int, grid: Grid) -> Bool {
  0 <= winner < contracts.size and every month in grid.months.first..grid.months.last + 1 {
    wins_month(contracts, winner, month, grid.prices)
  }
}

fn survey_month(
  contracts: Contracts,
  month: Month,
  prices: Prices,
  band_size: BandSize,
) -> List<Tally> {
  claim sums_up(result, contracts, month, prices)

  terms = contracts.map(contract => contract.terms(month))
  var bands = List<Tally>(), start: Size = 0
  while start < prices.count() {
    invariant start <= prices.count() and every tally in bands { tally.wins.size == terms.size }
    invariant every winner in 0..terms.size {
      (every tally in bands { tally.wins[winner] == tally.points })
        == wins_all(terms, winner, prices, 0, start)
    }

    end = min(start + band_size, prices.count())
    bands.push(count_wins(terms, prices, start, end))
    start = end
  }

  bands
}

pub fn Survey.new(contracts: Contracts, grid: Grid, band_size: BandSize) -> Survey {
  claim result.contracts == contracts and result.grid == grid

  tallies = parallel.filled_by(
    grid.months.count(),
    offset => survey_month(contracts, grid.months.first + offset, grid.prices, band_size),
  )
  Survey { contracts, grid, band_size, tallies }
}

pub fn Survey.band_count(self) -> Size { @grid.prices.count().ceil_div(@band_size) }

// Adds up one band over the months in `start..end`, which count from the grid's first.
pub fn Survey.cell(self, start: Size, end: Size, band: Size) -> Tally {
  var sum = Tally.empty(@contracts.size)
  for bands in @tallies[start..end] { sum.add(bands[band]) }
  sum
}

pub fn Survey.total(self) -> Tally {
  var sum = Tally.empty(@contracts.size)
  for band in 0..@band_count() { sum.add(@cell(0, @tallies.size, band)) }
  sum
}

// Returns the index of the contract that wins at every grid point, if there is one.
pub fn Survey.always_cheaper(self) -> Int? {
  claim if result is some(winner) { wins_grid(@contracts, winner, @grid) }
  claim if result is none {
    every index in 0..@contracts.size { not wins_grid(@contracts, index, @grid) }
  }

  for index in 0..@contracts.size {
    if @tallies.all(bands => bands.all(tally => tally.wins[index] == tally.points)) { return index }
  }

  none
}
