// Compares the contracts over a whole grid, and gives the verdict.
import parallel
import ./close { award_wins }
import ./contract { Contract, Month }
import ./curve { Curve, advance }
import ./grid { Grid, Prices }
import ./sheet { Contracts }
import ./sweep { Stretch, each_bit, each_stretch }
import ./tally { Tally }
import ./vector { lanes }

pub type BandSize = Size where it >= 1

// Only a tally for each month and band of prices is kept, so a finer grid takes no more memory.
pub type Survey {
  pub readonly contracts: Contracts,
  pub readonly grid: Grid,
  pub readonly band_size: BandSize,  // how many prices are in each band, but for the last
  tallies: List<List<Tally>>,        // by month, and then by band
}
  tested claim @tallies.size == @grid.months.count()
  tested claim every offset in 0..@tallies.size {
    sums_up(@tallies[offset], @contracts, @grid.months.first + offset, @grid.prices)
  }

// Whether a contract costs less than each of the others in a month, at every price.
pub spec fn wins_month(contracts: [Contract], winner: Int, month: Month, prices: Prices) -> Bool {
  require 0 <= winner < contracts.size

  every index in 0..prices.count() {
    every other in 0..contracts.size {
      other == winner
        or contracts[winner].terms(month).cost(prices.at(index))
          < contracts[other].terms(month).cost(prices.at(index))
    }
  }
}

// Whether a month's tallies say truly which contract, if any, wins all of it.
spec fn sums_up(bands: [Tally], contracts: [Contract], month: Month, prices: Prices) -> Bool {
  (every tally in bands { tally.wins.size == contracts.size })
    and every winner in 0..contracts.size {
      (every tally in bands { tally.wins[winner] == tally.points })
        == wins_month(contracts, winner, month, prices)
    }
}

pub spec fn wins_grid(contracts: [Contract], winner: Int, grid: Grid) -> Bool {
  0 <= winner < contracts.size and every month in grid.months.first..grid.months.last + 1 {
    wins_month(contracts, winner, month, grid.prices)
  }
}

// Adds a stretch's wins to the bands that it crosses.
fn score(
  stretch: Stretch,
  curves: [Curve],
  prices: Prices,
  band_size: BandSize,
  edit bands: [Tally],
) {
  var indexes = List<Int>()
  each_bit(stretch.contenders, index => indexes.push(index))
  terms = indexes.map(index => curves[index].terms(stretch.lane))
  for band in stretch.start / band_size..stretch.end.ceil_div(band_size) {
    (start, end) = (max(stretch.start, band * band_size), min(stretch.end, (band + 1) * band_size))
    bands[band].points += end - start
    if indexes is [winner] {
      bands[band].wins[winner] += end - start
    } else {
      award_wins(terms, prices, start, end, (at, wins) => { bands[band].wins[indexes[at]] += wins })
    }
  }
}

// Tallies as many months as there are lanes, from `first` on.
fn survey_months(
  contracts: Contracts,
  grid: Grid,
  first: Month,
  band_size: BandSize,
) -> List<List<Tally>> {
  count = min(grid.months.last - first + 1, lanes)
  var curves = contracts.map(contract => Curve.before(contract, first))
  advance(edit curves, contracts, first, count)

  bands = List.filled(grid.prices.count().ceil_div(band_size), Tally.empty(contracts.size))
  var tallies = List.filled(count, bands)
  each_stretch(curves, count, grid.prices, stretch => {
    score(stretch, curves, grid.prices, band_size, edit tallies[stretch.lane])
  })

  tallies
}

pub fn Survey.new(contracts: Contracts, grid: Grid, band_size: BandSize) -> Survey {
  claim result.contracts == contracts and result.grid == grid

  batches = parallel.filled_by(
    grid.months.count().ceil_div(lanes),
    batch => survey_months(contracts, grid, grid.months.first + batch * lanes, band_size),
  )
  var tallies = List<List<Tally>>()
  for batch in take batches { tallies.append(batch) }
  Survey { contracts, grid, band_size, tallies }
}

pub fn Survey.band_count(self) -> Size { @grid.prices.count().ceil_div(@band_size) }

// Adds up one band over the months in `start..end`, which count from the grid's first.
pub fn Survey.cell(self, start: Size, end: Size, band: Size) -> Tally {
  var sum = Tally.empty(@contracts.size)
  for bands in @tallies[start..end] { sum.add(bands[band]) }
  sum
}

pub fn Survey.total(self) -> Tally {
  var sum = Tally.empty(@contracts.size)
  for band in 0..@band_count() { sum.add(@cell(0, @tallies.size, band)) }
  sum
}

// Returns the index of the contract that wins at every grid point, if there is one.
pub fn Survey.always_cheaper(self) -> Int? {
  tested claim if result is some(winner) { wins_grid(@contracts, winner, @grid) }
  tested claim if result is none {
    every index in 0..@contracts.size { not wins_grid(@contracts, index, @grid) }
  }

  for index in 0..@contracts.size {
    if @tallies.all(bands => bands.all(tally => tally.wins[index] == tally.points)) { return index }
  }

  none
}
