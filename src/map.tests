import ./contract { Contract, Month }
import ./grid { Grid, GrowthRates, Prices }
import ./money { max_cents }
import ./samples { classic, village_csv }
import ./sheet

test "each kind of mark has its own symbol" {
  expect symbol(:wins_all(1)) == 'B'
  expect symbol(:wins_most(1)) == 'b'
  expect symbol(:wins_most(0)) == 'a'
  expect symbol(:tied) == '='
}

test "a cell is drawn with a capital only if one contract wins all of it" {
  // The rival keeps more of a gain, so it wins above the entry price, and ties at it.
  rival = Contract { ..classic(), gain_share: 100_00 }
  grid = Grid {
    months: Months { first: 1, last: 1 },
    side: :prices(Prices { first: 597_000_00, limit: 605_000_00, step: 1000_00 }),
  }

  expect draw(Survey([classic(), rival], grid, 3)).lines()[1..4]
    == ["   $603,000 |BBBBB", "   $600,000 |bbbbb", "   $597,000 |====="]
}

test "each point of a small grid is drawn in its place" {
  // The rival saves $1,000 a month, and gives up $1,000 for each $2,000 of gain.
  var rival = Contract { ..classic(), gain_share: 0 }
  rival.departure_yearly.fill(4_00)
  grid = Grid {
    months: Months { first: 2, last: 5 },
    side: :prices(Prices { first: 602_000_00, limit: 608_000_00, step: 2000_00 }),
  }

  expect draw(Survey([classic(), rival], grid, 1)) == """
    Resale from
       $608,000 |AAAAAAAAAA=====BBBBB
       $606,000 |AAAAA=====BBBBBBBBBB
       $604,000 |=====BBBBBBBBBBBBBBB
       $602,000 |BBBBBBBBBBBBBBBBBBBB
                +--+----+----+----+--
          Month    2    3    4    5

    """
}

test "color changes none of the map's letters" {
  contracts = sheet.read(village_csv)
  grid = Grid {
    months: Months { first: 1, last: 100 },
    side: :prices(Prices { first: 400_000_00, limit: 900_000_00, step: 50_000_00 }),
  }

  survey = Survey(contracts, grid, 2, 9)
  pieces = draw(survey, in_color: true).split('\u{1b}').list()
  without_codes = pieces[1..].map(piece => Text(piece[piece.find_or_end('m') + 1..])).join("")
  expect "{pieces[0]}{without_codes}" == draw(survey)
}

test "any months fit across the terminal" (one: Month, other: Month) {
  grid = Grid {
    months: Months { first: min(one, other), last: max(one, other) },
    side: :prices(Prices { first: max_cents - 1, limit: max_cents, step: 1 }),
  }

  lines = draw(Survey([classic()], grid, 1, months_per_column(grid.months))).lines()
  expect lines.all(line => line.size <= 80)
  expect lines[4].words().count() >= 2  // At least one month is labeled.
}

test "any prices fit in the rows" (prices: Prices) {
  rows = prices.count().ceil_div(points_per_row(:prices(prices)))
  expect min(prices.count(), max_rows / 2) <= rows <= max_rows
}

test "in color, each contract has its own, and a row ends in the normal one" {
  expect Set.of(backgrounds).size == max_contracts

  rival = Contract { ..classic(), refurbishment: 0 }
  grid = Grid {
    months: Months { first: 1, last: 1 },
    side: :prices(Prices { first: 0, limit: 0, step: 1 }),
  }

  expect draw(Survey([classic(), rival], grid, 1), in_color: true).lines()[1]
    == "         $0 |\u{1b}[38;5;16;48;5;221mBBBBB\u{1b}[0m"
}

test "a row of rates is labeled with its lowest, to two decimals" {
  grid = Grid {
    months: Months { first: 1, last: 1 },
    side: :rates(GrowthRates { first: -55, limit: 1_00, step: 5 }),
  }

  home = Contract { ..classic(), home_value: 600_000_00 }
  expect draw(Survey([home], grid, 11)).lines()[..4]
    == ["Growth from", "      0.55% |AAAAA", "      0.00% |AAAAA", "     -0.55% |AAAAA"]
}
