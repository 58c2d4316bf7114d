// Compares the contracts over a whole grid, and gives the verdict.
import parallel
import ./contract { Contract, Month }
import ./grid { Grid, Prices }
import ./sheet { Contracts }
import ./tally { Tally, count_wins }

pub type BandSize = Size where it >= 1

// Only a tally for each month and band of prices is kept, so a finer grid takes no more memory.
pub type Survey {
  pub readonly contracts: Contracts,
  pub readonly grid: Grid,
  pub readonly band_size: BandSize,  // how many prices are in each band, but for the last
  tallies: List<List<Tally>>,        // by month, and then by band
}

fn band_count(prices: Prices, band_size: BandSize) -> Size { prices.count().ceil_div(band_size) }

fn survey_month(
  contracts: Contracts,
  month: Month,
  prices: Prices,
  band_size: BandSize,
) -> List<Tally> {
  terms = contracts.map(contract => contract.terms(month))
  List.filled_by(band_count(prices, band_size), band => {
    start = band * band_size
    count_wins(terms, prices, start, min(start + band_size, prices.count()))
  })
}

pub fn Survey.new(contracts: Contracts, grid: Grid, band_size: BandSize) -> Survey {
  tallies = parallel.filled_by(
    grid.months.count(),
    offset => survey_month(contracts, grid.months.first + offset, grid.prices, band_size),
  )
  Survey { contracts, grid, band_size, tallies }
}

pub fn Survey.band_count(self) -> Size { band_count(@grid.prices, @band_size) }

// Adds up one band over the months in `start..end`, which count from the grid's first.
pub fn Survey.cell(self, start: Size, end: Size, band: Size) -> Tally {
  var sum = Tally.empty(@contracts.size)
  for bands in @tallies[start..end] { sum.add(bands[band]) }
  sum
}

pub fn Survey.total(self) -> Tally {
  var sum = Tally.empty(@contracts.size)
  for band in 0..@band_count() { sum.add(@cell(0, @tallies.size, band)) }
  sum
}

// Returns the index of the contract that wins at every grid point, if there is one.
pub fn Survey.always_cheaper(self) -> Int? {
  for index in 0..@contracts.size {
    if @tallies.all(bands => bands.all(tally => tally.wins[index] == tally.points)) { return index }
  }

  none
}
