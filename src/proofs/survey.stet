// Why the columns add up to the whole grid.
part of survey

proof fn bands_add_up(
  column: Column,
  contracts: [Contract],
  side: Side,
  first_month: Int,
  end_month: Int,
  contract: Int,
  bands: Int,
) {
  require holds_months(column, contracts, side, first_month, end_month)
  require column.kind is :outright, 0 <= contract < contracts.size, 0 <= bands <= column.slots()

  spec area = Area { side, first_month, end_month, start: 0, end: column.start(bands) }
  claim column.wins_below(contract, bands) == wins_in(contracts, contract, area, :outright)

  if bands == 0 {
    side_splits(contracts, contract, area, 0)
  } else {
    bands_add_up(column, contracts, side, first_month, end_month, contract, bands - 1)
    side_splits(contracts, contract, area, column.start(bands - 1))
  }
}

// Whether `marks` has the marks of the first `columns` columns, and nothing else.
spec fn has_marks(
  marks: [Mark],
  contracts: [Contract],
  grid: Grid,
  band_size: Int,
  column_months: Int,
  bands: Int,
  columns: Int,
) -> Bool {
  marks.size == columns * bands and every column in 0..columns {
    every band in 0..bands {
      marks.get(column * bands + band) is some(mark)
        and is_true_of(mark, contracts, cell_area(grid, band_size, column_months, column, band))
    }
  }
}

proof fn cell_has_points(
  grid: Grid,
  band_size: BandSize,
  column_months: Month,
  column: Int,
  band: Int,
) {
  require 0 <= column < grid.months.count().ceil_div(column_months),
    0 <= band < grid.side.count().ceil_div(band_size)

  spec cell = cell_area(grid, band_size, column_months, column, band)
  claim cell.is_on_grid() and cell.first_month < cell.end_month and cell.start < cell.end
}

proof fn exact_wins_give_true_mark(mark: Mark, wins: [Int], contracts: [Contract], cell: Area) {
  require is_mark_for(mark, wins, cell.points()),
    cell.is_on_grid(),
    wins.size == contracts.size >= 1
  require every contract in 0..wins.size {
    wins[contract] == wins_in(contracts, contract, cell, :outright)
  }

  claim is_true_of(mark, contracts, cell)

  ties_are_the_rest(contracts, cell, wins)
  if mark is :wins_all(leader) | :wins_most(leader) { full_count_wins_all(contracts, leader, cell) }
}

proof fn column_is_marked(
  column: Column,
  earlier: [Mark],
  marks: [Mark],
  contracts: [Contract],
  grid: Grid,
  column_months: Month,
  number: Int,
  start: Int,
  end: Int,
) {
  spec (band_size, bands) = (column.band_size, column.band_count)

  require column.contract_count == contracts.size, column.side_count == grid.side.count()
  require column.kind is :outright
  require 0 <= number < grid.months.count().ceil_div(column_months)
  require start == grid.months.first + number * column_months,
    end == min(start + column_months, grid.months.last + 1)
  require holds_months(column, contracts, grid.side, start, end)
  require has_marks(earlier, contracts, grid, band_size, column_months, bands, number)
  require column.adds_marks(end - start, earlier, marks, bands)

  claim has_marks(marks, contracts, grid, band_size, column_months, bands, number + 1)

  prove every band in 0..bands {
    is_true_of(
      marks[number * bands + band],
      contracts,
      cell_area(grid, band_size, column_months, number, band),
    )
  } by {
    cell = cell_area(grid, band_size, column_months, number, band)
    cell_has_points(grid, band_size, column_months, number, band)

    exact_wins_give_true_mark(marks[number * bands + band], column.band_wins(band), contracts, cell)
  }
}

proof fn winner_gets_capital(mark: Mark, contracts: [Contract], cell: Area, winner: Int) {
  require is_true_of(mark, contracts, cell), wins_throughout(contracts, winner, cell)
  require 0 <= winner < contracts.size <= max_contracts,
    cell.first_month < cell.end_month,
    cell.start < cell.end
  claim mark == :wins_all(u8(winner))

  full_count_wins_all(contracts, winner, cell)
  if mark is :wins_all(leader) {
    // Both win the cell's first point, so they're the same contract.
    prove wins_point(contracts, winner, cell.first_month, cell.side, cell.start, :outright)
      and wins_point(contracts, leader, cell.first_month, cell.side, cell.start, :outright)
  } else {
    wins =
      range_list(0, contracts.size).map(contract => wins_in(contracts, contract, cell, :outright))
    ties_are_the_rest(contracts, cell, wins)
    prove wins.sum() >= wins[winner]
  }
}
