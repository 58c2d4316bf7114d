// All that the map command prints: the grid, the map, each contract's score and the verdict.
import unicode
import ./contract { Contracts, letter }
import ./grid { Grid, Side }
import ./growth { growth_text }
import ./map
import ./market { same_price_note }
import ./money { dollars_text }
import ./survey { Survey }
import ./wins { wins_grid }

const key = """
  A capital letter wins every grid point in its cell. A small letter leads there
  without winning them all, and = marks a cell where ties lead.
  """

fn side_text(side: Side) -> Text {
  match side {
    :prices(prices) => "Resold at {dollars_text(prices.first)} to {dollars_text(prices.last())}, "
      + "in steps of {dollars_text(prices.step)}"
    :rates(rates) =>
      "Home values changing by {growth_text(rates.first)} to {growth_text(rates.last())} "
        + "a year, in steps of {growth_text(rates.step)}"
  }
}

fn heading(grid: Grid) -> Text {
  """
    Which contract costs least
    Leaving in each month from {grid.months.first} to {grid.months.last}
    {side_text(grid.side)}
    """
}

// Rounding never makes a share look like all of the grid, or none of it.
fn share_text(part: Int, whole: Int) -> Text {
  tenths = part.mul_div(1000, whole, :half_up) else panic("a part is no more than the whole")
  if tenths == 0 and part > 0 { return "<0.1%" }
  if tenths == 1000 and part < whole { return ">99.9%" }
  "{tenths / 10}.{tenths % 10}%"
}

fn scores(survey: Survey) -> Text {
  total = survey.total
  var rows: List<List<Text>> = [["", "Contract", "Cheapest at", "Share"]]
  for index, wins in total.wins {
    name = survey.contracts[index].name
    rows.push([letter(index), name, wins.with_commas(), share_text(wins, total.points)])
  }

  if survey.has_tied_cell() {
    rows[0].push("Tied cheapest at")
    for index, wins in survey.shared_wins() { rows[1 + index].push(wins.with_commas()) }
  }

  tied_points = survey.tied_points()
  rows.push(["=", "(tied)", tied_points.with_commas(), share_text(tied_points, total.points)])
  rows.push(["", "(all grid points)", total.points.with_commas()])
  unicode.format_table(rows, [:left, :left, :right, :right, :right])
}

fn verdict(survey: Survey) -> Text {
  // The sentence names the contract that wins at every grid point, or else says that none does.
  claim every index, contract in survey.contracts {
    if wins_grid(survey.contracts, index, survey.grid) {
      result == "{contract.name} is always cheaper on this grid: it wins at every point."
    }
  }

  claim if every index in 0..survey.contracts.size {
    not wins_grid(survey.contracts, index, survey.grid)
  } {
    result == "No contract is always cheaper on this grid."
  }

  index = survey.always_cheaper() else return "No contract is always cheaper on this grid."
  "{survey.contracts[index].name} is always cheaper on this grid: it wins at every point."
}

pub fn report(contracts: Contracts, grid: Grid, in_color: Bool) -> Text {
  claim succeeds == every contract in contracts { grid.can_resell(contract) }

  grid.check_resales(contracts)
  survey =
    Survey(contracts, grid, map.points_per_row(grid.side), map.months_per_column(grid.months))
  drawing = map.draw(survey, in_color)
  note = if grid.side is :prices(_) { same_price_note(contracts) } else { "" }
  "{heading(grid)}\n\n{drawing}\n{key}\n\n{scores(survey)}\n{verdict(survey)}\n{note}"
}
