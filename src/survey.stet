// Compares the contracts over a whole grid, and gives the verdict.
part proofs/survey

import ./column { BandSize, Column, is_mark_for }
import ./contest { Contest, wins_in_lanes }
import ./contract { Contract, Month, max_contracts, max_months }
import ./curve { Curve, advance, all_end_before, covers }
import ./grid { Grid, Prices, Side }
import ./homes { Homes }
import ./tally { Tally }
import ./vector { lanes }
import ./wins {
  Area, Mark, Win, cell_area, full_count_wins_all, is_true_of, month_is_its_points, months_split,
  side_splits, terms_decide_prices, tied_points_in, ties_are_the_rest, whole_area, wins_grid,
  wins_in, wins_month, wins_point, wins_throughout,
}

// Only a mark for each cell of the map is kept, so a finer grid takes no more memory.
pub type Survey {
  pub readonly contracts: [Contract],
  pub readonly grid: Grid,
  pub readonly band_size: BandSize,  // how many prices or rates are in each band, but for the last
  pub readonly band_count: Size,
  pub readonly column_count: Size,
  pub readonly column_months: Month,  // how many months are in each column, but for the last
  pub readonly total: Tally,
  marks: List<Mark>,  // by column, and then by band
}
  claim @total.wins.size == @contracts.size and 1 <= @contracts.size <= max_contracts
  claim @total.points == @grid.points()
  claim every contract in 0..@contracts.size {
    @total.wins[contract] == wins_in(@contracts, contract, whole_area(@grid), :outright)
  }
  claim every winner in 0..@contracts.size {
    (@total.wins[winner] == @total.points) == wins_grid(@contracts, winner, @grid)
  }

  // The cells fill the grid.
  claim @band_count == @grid.side.count().ceil_div(@band_size)
  claim @column_count == @grid.months.count().ceil_div(@column_months)
  claim has_marks(@marks, @contracts, @grid, @band_size, @column_months, @band_count, @column_count)

pub spec fn Survey.cell(self, column: Int, band: Int) -> Area {
  cell_area(@grid, @band_size, @column_months, column, band)
}

// Counts the months in `start..end` into an empty column, and moves the curves on past them.
inline fn count_prices(
  contracts: [Contract],
  prices: Prices,
  start: Month,
  end: Int,
  edit curves: [Curve],
  edit contest: Contest,
  edit column: Column,
) {
  proved require start < end <= max_months + 1 and all_end_before(curves, contracts, start)
  proved require column.contract_count == contracts.size and column.side_count == prices.count()
  proved require column.is_empty()
  claim if end <= max_months { all_end_before(curves, contracts, end) }
  claim holds_months(column, contracts, :prices(prices), start, end)

  var first: Int = start
  while first < end {
    invariant if first <= max_months { all_end_before(curves, contracts, first) }

    // The column has the months before `first`, and no others.
    invariant holds_months(column, contracts, :prices(prices), start, first)

    count = min(end - first, lanes)
    advance(edit curves, contracts, first, count)
    contest.count_months(curves, count, prices, edit column)
    prove holds_months(column, contracts, :prices(prices), start, first + count) by {
      prove every contract in 0..contracts.size {
        every band in 0..column.slots() {
          column.wins(contract, band) == wins_in(
            contracts,
            contract,
            Area {
              side: :prices(prices),
              first_month: start,
              end_month: first + count,
              start: column.start(band),
              end: column.start(band + 1),
            },
            column.kind,
          )
        }
      } by {
        lanes_are_months(
          curves,
          contracts,
          count,
          count,
          contract,
          prices,
          Area {
            side: :prices(prices),
            first_month: start,
            end_month: first,
            start: column.start(band),
            end: column.start(band + 1),
          },
          column.kind,
        )
      }
    }

    first += count
  }
}

// Counts the months in `start..end` into an empty column, and moves the homes on to the last of
// them.
fn count_rates(start: Month, end: Int, edit homes: Homes, edit column: Column) {
  proved require start < end <= max_months + 1 and homes.years <= start / 12
  proved require column.contract_count == homes.contracts.size
    and column.side_count == homes.rates.count()
  proved require column.is_empty()
  claim homes.years <= end / 12
  claim holds_months(column, homes.contracts, :rates(homes.rates), start, end)

  for month in start..end {
    // The column has the months before this one, and no others.
    invariant holds_months(column, homes.contracts, :rates(homes.rates), start, month)

    homes.count_month(month, edit column)
  }
}

// What's carried from one column to the next.
type Counter = by_price(Prices, curves: List<Curve>, Contest) | by_growth(Homes)

spec fn Counter.side(self) -> Side {
  match self {
    :by_price(prices, _, _) => :prices(prices)
    :by_growth(homes) => :rates(homes.rates)
  }
}

// Whether a counter is for these contracts, and can count `month` next.
spec fn Counter.is_ready(self, contracts: [Contract], month: Month) -> Bool {
  match self {
    :by_price(_, curves, _) => all_end_before(curves, contracts, month)
    :by_growth(homes) => homes.contracts == contracts and homes.years <= month / 12
  }
}

fn Counter.new(contracts: [Contract], grid: Grid) -> Counter {
  claim result.side() == grid.side and result.is_ready(contracts, grid.months.first)

  match grid.side {
    :prices(prices) => {
      curves = contracts.map(contract => Curve.before(contract, grid.months.first))
      :by_price(prices, curves, Contest())
    }
    :rates(rates) => :by_growth(Homes(contracts, rates))
  }
}

inline fn Counter.count_column(
  edit self,
  contracts: [Contract],
  start: Month,
  end: Int,
  edit column: Column,
) {
  proved require start < end <= max_months + 1 and @is_ready(contracts, start)
  proved require column.contract_count == contracts.size and column.side_count == @side().count()
  proved require column.is_empty()
  claim @side() == (old self).side()
  claim if end <= max_months { @is_ready(contracts, end) }
  claim holds_months(column, contracts, @side(), start, end)

  match edit self {
    :by_price(prices, curves, contest) =>
      count_prices(contracts, prices, start, end, edit curves, edit contest, edit column)
    :by_growth(homes) => count_rates(start, end, edit homes, edit column)
  }
}

// This stays on one core. Threads would take longer to start than most surveys do to finish.
pub fn Survey.new(
  contracts: [Contract],
  grid: Grid,
  band_size: BandSize,
  column_months: Month = 1,
) -> Survey {
  require 1 <= contracts.size <= max_contracts
  claim terminates
  claim result.contracts == contracts and result.grid == grid
  claim result.band_size == band_size and result.column_months == column_months

  (months, side) = (grid.months, grid.side)
  var column = Column(contracts.size, side.count(), band_size), counter = Counter(contracts, grid)
  var marks = List<Mark>(), total = Tally.empty(contracts.size)
  column_count = months.count().ceil_div(column_months)
  marks.reserve(column_count * column.band_count)
  for number in 0..column_count {
    spec next = min(months.first + number * column_months, months.last + 1)

    // The columns so far have their marks, and the total has the months before `next`.
    invariant has_marks(marks, contracts, grid, band_size, column_months, column.band_count, number)
    invariant counter.side() == side
    invariant if next <= months.last { counter.is_ready(contracts, next) }
    invariant total.points == (next - months.first) * side.count()
    invariant every contract in 0..contracts.size {
      total.wins[contract]
        == wins_in(contracts, contract, Area { ..whole_area(grid), end_month: next }, :outright)
    }

    start = months.first + number * column_months
    end = min(start + column_months, months.last + 1)
    counter.count_column(contracts, start, end, edit column)
    prove every contract in 0..contracts.size {
      wins_in(contracts, contract, Area { ..whole_area(grid), end_month: end }, :outright)
        == total.wins[contract] + column.wins_below(contract, column.slots())
    } by {
      bands_add_up(column, contracts, side, start, end, contract, column.slots())
      months_split(contracts, contract, Area { ..whole_area(grid), end_month: end }, start)
    }

    spec (full, earlier) = (column, marks)
    column.finish(end - start, edit marks, edit total)
    proof column_is_marked(full, earlier, marks, contracts, grid, column_months, number, start, end)
  }

  prove every winner in 0..contracts.size {
    (total.wins[winner] == total.points) == wins_grid(contracts, winner, grid)
  } by {
    full_count_wins_all(contracts, winner, whole_area(grid))
    prove every month in months.first..months.last + 1 {
      wins_month(contracts, winner, month, side) == every index in 0..side.count() {
        wins_point(contracts, winner, month, side, index, :outright)
      }
    } by {
      month_is_its_points(contracts, winner, month, side)
    }
  }

  Survey {
    contracts,
    grid,
    band_size,
    band_count: column.band_count,
    column_count,
    column_months,
    total,
    marks,
  }
}

pub fn Survey.mark(self, column: Size, band: Size) -> Mark {
  require column < @column_count, band < @band_count
  claim is_true_of(result, @contracts, @cell(column, band))

  // A contract gets its capital if, and only if, it wins at every point of the cell.
  claim every winner in 0..@contracts.size {
    (result == :wins_all(u8(winner))) == wins_throughout(@contracts, winner, @cell(column, band))
  }

  mark = @marks[column * @band_count + band]
  prove every winner in 0..@contracts.size {
    if wins_throughout(@contracts, winner, @cell(column, band)) { mark == :wins_all(u8(winner)) }
  } by {
    winner_gets_capital(mark, @contracts, @cell(column, band), winner)
  }

  mark
}

// Returns how many grid points have two or more contracts that share the lowest cost.
pub fn Survey.tied_points(self) -> Int {
  claim result == tied_points_in(@contracts, whole_area(@grid))

  proof ties_are_the_rest(@contracts, whole_area(@grid), @total.wins)
  @total.tied_points()
}

pub fn Survey.has_tied_cell(self) -> Bool { @marks.has(:tied) }

// Returns at how many grid points each contract shares the lowest cost. Few maps show this, so it
// goes over the grid again, as a single cell, and isn't counted along with the outright wins.
pub fn Survey.shared_wins(self) -> List<Int> {
  claim terminates
  claim result.size == @contracts.size
  claim every contract in 0..@contracts.size {
    result[contract] == wins_in(@contracts, contract, whole_area(@grid), :shared)
  }

  (months, side) = (@grid.months, @grid.side)
  var column = Column(@contracts.size, side.count(), side.count(), :shared)
  var counter = Counter(@contracts, @grid)
  counter.count_column(@contracts, months.first, months.last + 1, edit column)
  List.filled_by(@contracts.size, contract => column.counted(contract, 0))
}

// Returns the index of the contract that wins at every grid point, if there is one.
pub fn Survey.always_cheaper(self) -> Int? {
  claim if result is some(winner) { wins_grid(@contracts, winner, @grid) }
  claim if result is none {
    every index in 0..@contracts.size { not wins_grid(@contracts, index, @grid) }
  }

  for index in 0..@contracts.size {
    if @total.wins[index] == @total.points { return index }
  }

  none
}
