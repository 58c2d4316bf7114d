// Counts the wins at each growth rate, month by month, into a column of the map.
import ./column { Column }
import ./contract { Contract, Month, Terms }
import ./grid { GrowthRates }
import ./growth { Growth, anniversary_value }
import ./growth_vector { fill_growth_costs, pass_anniversary }
import ./market { cost_in }
import ./money { Cents }
import ./tally { Tile, Winners }
import ./vector { tile_size }
import ./wins { month_wins, wins_point }

// Each home's value at each rate, on one anniversary. Every point that's counted has to have a
// resale price.
pub type Homes {
  pub readonly contracts: [Contract],
  pub readonly rates: GrowthRates,
  pub readonly years: Size = 0,
  growths: List<Growth>,
  values: List<List<Cents>>,  // by contract, and then by rate
}
  claim @growths.size == @rates.count() and @values.size == @contracts.size
  claim every index in 0..@growths.size { @growths[index] == @rates.at(index) }
  claim every index in 0..@contracts.size {
    are_values_of(@values[index], @contracts[index], @growths, @years)
  }

spec fn are_values_of(values: [Cents], contract: Contract, growths: [Growth], years: Int) -> Bool {
  contract.home_value is some(value)
    and values.size == growths.size
    and every at in 0..values.size { values[at] == anniversary_value(value, growths[at], years) }
}

pub fn Homes.new(contracts: [Contract], rates: GrowthRates) -> Homes {
  claim result.contracts == contracts and result.rates == rates and result.years == 0

  growths: List<Growth> = List.filled_by(rates.count(), index => rates.at(index))
  var values = List<List<Cents>>()
  for contract in contracts {
    value = contract.home_value else panic("each home has a value")
    values.push(List.filled(growths.size, value))
  }

  Homes { contracts, rates, growths, values }
}

fn Homes.pass_year(edit self) {
  claim @years == old @years + 1

  for index in 0..@values.size { pass_anniversary(edit @values[index], @growths) }
  @years += 1
}

// Fills in each contract's costs at `count` rates, from index `start` on.
fn Homes.fill_tiles(self, month: Month, start: Size, count: Size, edit tiles: [Tile]) {
  require @years == month / 12, tiles.size == @contracts.size
  require count <= tile_size, start + count <= @rates.count()
  claim every contract in 0..@contracts.size {
    every at in 0..count {
      tiles[contract][at] == cost_in(@contracts[contract], month, :growth(@rates.at(start + at)))
    }
  }

  growths = @growths[start..start + count]
  for index, contract in @contracts {
    values = @values[index][start..start + count]
    fill_growth_costs(
      contract.terms(month),
      values,
      growths,
      month % 12,
      edit tiles[index][..count],
    )
  }
}

// Whether a column has gained a month's wins at the rates whose indexes are below `end`.
pub spec fn gains_month(
  before: Column,
  after: Column,
  contracts: [Contract],
  month: Month,
  rates: GrowthRates,
  end: Int,
) -> Bool {
  every contract in 0..contracts.size {
    every band in 0..after.slots() {
      (first, limit) = (after.start(band), min(after.start(band + 1), end))
      after.wins(contract, band)
        == before.wins(contract, band)
          + month_wins(contracts, contract, month, :rates(rates), first, limit, after.kind)
    }
  }
}

// Adds to a column the wins at every rate in a month, which can't be in an earlier year than the
// last one that was counted.
pub fn Homes.count_month(edit self, month: Month, edit column: Column) {
  require @years <= month / 12
  proved require column.contract_count == @contracts.size and column.side_count == @rates.count()
  claim @years == month / 12
  claim gains_month(old column, column, @contracts, month, @rates, @rates.count())

  while @years < month / 12 { @pass_year() }

  var tiles = List.filled(@contracts.size, [0; tile_size])
  var winners = Winners(column.kind)
  var start = 0
  while start < @rates.count() {
    invariant winners.kind() == column.kind

    count = min(@rates.count() - start, tile_size)
    @fill_tiles(month, start, count, edit tiles)
    winners.find(tiles, count)
    prove every at in 0..count {
      every contract in 0..@contracts.size {
        winners.has(at, contract)
          == wins_point(@contracts, contract, month, :rates(@rates), start + at, column.kind)
      }
    }

    // Going a band at a time is quicker than finding the band of each rate.
    var first = start
    while first < start + count {
      invariant gains_month(old column, column, @contracts, month, @rates, first)

      band = first / column.band_size
      end = min((band + 1) * column.band_size, start + count)
      for at in first..end {
        invariant gains_month(old column, column, @contracts, month, @rates, at)

        column.add_winners(winners, at - start, band)
      }

      first = end
    }

    start += count
  }
}
