// Compares the contracts over a whole grid, and gives the verdict.
part proofs/survey

import ./column { BandSize, Column, is_mark_for }
import ./contract { Contract, Month, max_contracts }
import ./counter { Counter, holds_months }
import ./grid { Grid, Side }
import ./tally { Tally }
import ./wins {
  Area, Mark, cell_area, full_count_wins_all, full_count_wins_grid, is_true_of, months_split,
  side_splits, tied_points_in, ties_are_the_rest, whole_area, wins_grid, wins_in, wins_point,
  wins_throughout,
}

// Only a mark for each cell of the map is kept, so a finer grid takes no more memory.
pub type Survey {
  pub readonly contracts: [Contract],
  pub readonly grid: Grid,
  pub readonly band_size: BandSize,  // how many prices or rates are in each band, but for the last
  pub readonly band_count: Size,
  pub readonly column_count: Size,
  pub readonly column_months: Month,  // how many months are in each column, but for the last
  pub readonly total: Tally,
  marks: List<Mark>,  // by column, and then by band
}
  claim @total.wins.size == @contracts.size and 1 <= @contracts.size <= max_contracts
  claim @total.points == @grid.points()
  claim every contract in 0..@contracts.size {
    @total.wins[contract] == wins_in(@contracts, contract, whole_area(@grid), :outright)
  }
  claim every winner in 0..@contracts.size {
    (@total.wins[winner] == @total.points) == wins_grid(@contracts, winner, @grid)
  }

  // The cells fill the grid.
  claim @band_count == @grid.side.count().ceil_div(@band_size)
  claim @column_count == @grid.months.count().ceil_div(@column_months)
  claim has_marks(@marks, @contracts, @grid, @band_size, @column_months, @band_count, @column_count)

pub spec fn Survey.cell(self, column: Int, band: Int) -> Area {
  cell_area(@grid, @band_size, @column_months, column, band)
}

// This stays on one core. Threads would take longer to start than most surveys do to finish.
pub fn Survey.new(
  contracts: [Contract],
  grid: Grid,
  band_size: BandSize,
  column_months: Month = 1,
) -> Survey {
  require 1 <= contracts.size <= max_contracts
  claim terminates
  claim result.contracts == contracts and result.grid == grid
  claim result.band_size == band_size and result.column_months == column_months

  (months, side) = (grid.months, grid.side)
  var column = Column(contracts.size, side.count(), band_size), counter = Counter(contracts, grid)
  var marks = List<Mark>(), total = Tally.empty(contracts.size)
  column_count = months.count().ceil_div(column_months)
  marks.reserve(column_count * column.band_count)
  for number in 0..column_count {
    spec next = min(months.first + number * column_months, months.last + 1)

    // The columns so far have their marks, and the total has the months before `next`.
    invariant has_marks(marks, contracts, grid, band_size, column_months, column.band_count, number)
    invariant counter.side() == side
    invariant if next <= months.last { counter.is_ready(contracts, next) }
    invariant total.points == (next - months.first) * side.count()
    invariant every contract in 0..contracts.size {
      total.wins[contract]
        == wins_in(contracts, contract, Area { ..whole_area(grid), end_month: next }, :outright)
    }

    start = months.first + number * column_months
    end = min(start + column_months, months.last + 1)
    counter.count_column(contracts, start, end, edit column)
    prove every contract in 0..contracts.size {
      wins_in(contracts, contract, Area { ..whole_area(grid), end_month: end }, :outright)
        == total.wins[contract] + column.wins_below(contract, column.slots())
    } by {
      bands_add_up(column, contracts, side, start, end, contract, column.slots())
      months_split(contracts, contract, Area { ..whole_area(grid), end_month: end }, start)
    }

    spec (full, earlier) = (column, marks)
    column.finish(end - start, edit marks, edit total)
    proof column_is_marked(full, earlier, marks, contracts, grid, column_months, number, start, end)
  }

  prove every winner in 0..contracts.size {
    (total.wins[winner] == total.points) == wins_grid(contracts, winner, grid)
  } by {
    full_count_wins_grid(contracts, winner, grid)
  }

  Survey {
    contracts,
    grid,
    band_size,
    band_count: column.band_count,
    column_count,
    column_months,
    total,
    marks,
  }
}

pub fn Survey.mark(self, column: Size, band: Size) -> Mark {
  require column < @column_count, band < @band_count
  claim is_true_of(result, @contracts, @cell(column, band))

  // A contract gets its capital if, and only if, it wins at every point of the cell.
  claim every winner in 0..@contracts.size {
    (result == :wins_all(u8(winner))) == wins_throughout(@contracts, winner, @cell(column, band))
  }

  mark = @marks[column * @band_count + band]
  prove every winner in 0..@contracts.size {
    if wins_throughout(@contracts, winner, @cell(column, band)) { mark == :wins_all(u8(winner)) }
  } by {
    winner_gets_capital(mark, @contracts, @cell(column, band), winner)
  }

  mark
}

// Returns how many grid points have two or more contracts that share the lowest cost.
pub fn Survey.tied_points(self) -> Int {
  claim result == tied_points_in(@contracts, whole_area(@grid))

  proof ties_are_the_rest(@contracts, whole_area(@grid), @total.wins)
  @total.tied_points()
}

pub fn Survey.has_tied_cell(self) -> Bool { @marks.has(:tied) }

// Returns at how many grid points each contract shares the lowest cost. Few maps show this, so it
// goes over the grid again, as a single cell, and isn't counted along with the outright wins.
pub fn Survey.shared_wins(self) -> List<Int> {
  claim terminates
  claim result.size == @contracts.size
  claim every contract in 0..@contracts.size {
    result[contract] == wins_in(@contracts, contract, whole_area(@grid), :shared)
  }

  (months, side) = (@grid.months, @grid.side)
  var column = Column(@contracts.size, side.count(), side.count(), :shared)
  var counter = Counter(@contracts, @grid)
  counter.count_column(@contracts, months.first, months.last + 1, edit column)
  List.filled_by(@contracts.size, contract => column.counted(contract, 0))
}

// Returns the index of the contract that wins at every grid point, if there is one.
pub fn Survey.always_cheaper(self) -> Int? {
  claim if result is some(winner) { wins_grid(@contracts, winner, @grid) }
  claim if result is none {
    every index in 0..@contracts.size { not wins_grid(@contracts, index, @grid) }
  }

  for index in 0..@contracts.size {
    if @total.wins[index] == @total.points { return index }
  }

  none
}
