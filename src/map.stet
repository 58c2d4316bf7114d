// Draws the map of which contract costs least. Months run across it, and prices or rates run up it.
import ./column { BandSize }
import ./contract { max_contracts }
import ./grid { Months, Side }
import ./money { Cents, column_text, dollars_text }
import ./survey { Survey }
import ./wins { Mark, is_true_of, wins_throughout }

// With its labels, the map fits a terminal that's 80 columns wide.
const max_width = 60
const max_rows = 32

// The room that a label on the month axis needs.
const label_width = 5

// Returns how many prices or rates each row stands for. It's a round number, so that the labels are
// too.
pub fn points_per_row(side: Side) -> BandSize {
  var scale = 1
  loop {
    for size in [scale, 2 * scale, 5 * scale / 2, 4 * scale, 5 * scale] {
      if side.count() <= size * max_rows { return size }
    }

    scale *= 10
  }
}

pub fn months_per_column(months: Months) -> Int { months.count().ceil_div(max_width) }

data Columns {
  count: Size,
  months_each: Int,  // but for the last, which may have fewer
  width: Size,       // in characters
}

fn Columns.new(months: Months, months_each: Int) -> Columns {
  count = months.count().ceil_div(months_each)
  Columns { count, months_each, width: min(max_width / count, label_width) }
}

fn symbol(mark: Mark) -> u8 {
  match mark {
    :wins_all(contract) => 'A' + contract
    :wins_most(contract) => 'a' + contract
    :tied => '='
  }
}

// A pale background for each contract, from a terminal's 256 colors. The first few differ most.
const backgrounds: [Int; max_contracts] = [
  117, 221, 114, 211, 183, 215, 80, 187, 147, 191, 174, 159, 219,
  150, 110, 229, 209, 122, 177, 180, 75, 157, 224, 142, 189, 73,
]

// Returns the escape code for black on the mark's color, which is gray for a tie.
fn color(mark: Mark) -> Text {
  background = match mark {
    :wins_all(contract) | :wins_most(contract) => backgrounds[contract]
    :tied => 250
  }

  "\u{1b}[38;5;16;48;5;{background}m"
}

const normal_color = "\u{1b}[0m"

// Whether a character is a contract's capital just when it wins every grid point in the cell.
spec fn is_honest(character: u8, survey: Survey, column: Int, band: Int) -> Bool {
  opaque

  every contract in 0..max_contracts {
    (character == 'A' + contract)
      == wins_throughout(survey.contracts, contract, survey.cell(column, band))
  }
}

proof fn symbol_is_honest(survey: Survey, column: Size, band: Size) {
  require column < survey.column_count, band < survey.band_count
  claim is_honest(symbol(survey.mark(column, band)), survey, column, band)

  (mark, cell) = (survey.mark(column, band), survey.cell(column, band))

  // The mark is for one of the survey's contracts.
  unfold is_true_of(mark, survey.contracts, cell)

  // So only `wins_all` is drawn as a capital.
  prove every contract in 0..max_contracts {
    (symbol(mark) == 'A' + contract) == (mark == :wins_all(u8(contract)))
  }

  // A letter that has no contract wins nowhere.
  prove every contract in survey.contracts.size..max_contracts {
    not wins_throughout(survey.contracts, contract, cell)
  }
}

fn add_row(edit map: Text, survey: Survey, columns: Columns, band: Size, in_color: Bool) {
  spec start = (old map).size
  claim if not in_color { map.size == start + columns.count * columns.width + 1 }
  claim if not in_color {
    every at in 0..columns.count * columns.width {
      is_honest(map[start + at], survey, at / columns.width, band)
    }
  }

  for column in 0..columns.count {
    mark = survey.mark(column, band)
    if in_color { map.add(color(mark)) }
    proof symbol_is_honest(survey, column, band)
    for done in 0..columns.width {
      invariant if not in_color {
        map.size == start + column * columns.width + done
          and every at in 0..column * columns.width + done {
            is_honest(map[start + at], survey, at / columns.width, band)
          }
      }

      map.push(symbol(mark))
    }
  }

  if in_color { map.add(normal_color) }
  map.push('\n')
}

fn price_labels(lowest: [Cents]) -> List<Text> {
  has_cents = lowest.any(price => price % 100 != 0)
  lowest.map(price => if has_cents { "${column_text(price)}" } else { dollars_text(price) })
}

// Returns the side's heading, and each row's label, which is its lowest price or rate.
fn side_labels(survey: Survey) -> (Text, List<Text>) {
  starts = List.filled_by(survey.band_count, band => band * survey.band_size)
  match survey.grid.side {
    :prices(prices) => ("Resale from", price_labels(starts.map(start => prices.at(start))))
    :rates(rates) => ("Growth from", starts.map(start => "{column_text(rates.at(start))}%"))
  }
}

fn add_centered(edit line: Text, label: Str, at: Int) {
  line = line.pad_end(max(at - label.size / 2, 0)) + label
}

// The line below the map, with a tick under the column of each round month, and their labels.
fn month_axis(months: Months, columns: Columns, margin: Size) -> Text {
  interval = [1, 2, 3, 6, 12, 24, 60].first_where(
    apart => apart * columns.width >= label_width * columns.months_each
  ) else panic("a column holds at most 12 months")

  var ticks = "", month_labels = "", year_labels = ""
  for month in months.first.round_up(interval)..=months.last by interval {
    at = (month - months.first) / columns.months_each * columns.width + columns.width / 2
    ticks = ticks.pad_end(at, '-') + "+"
    add_centered(edit month_labels, "{month}", at)
    add_centered(edit year_labels, "{month / 12}", at)
  }

  var axis = "{" ".repeat(margin)} +{ticks.pad_end(columns.count * columns.width, '-')}\n"
  axis.add("{"Month".pad_start(margin)}  {month_labels}\n")
  if interval >= 12 { axis.add("{"Year".pad_start(margin)}  {year_labels}\n") }
  axis
}

pub fn draw(survey: Survey, in_color: Bool = false) -> Text {
  columns = Columns(survey.grid.months, survey.column_months)
  (heading, labels) = side_labels(survey)
  var margin = heading.size
  for label in labels { margin = max(margin, label.size) }

  var map = "{heading.pad_start(margin)}\n"
  for band in reverse 0..labels.size {
    map.add("{labels[band].pad_start(margin)} |")
    add_row(edit map, survey, columns, band, in_color)
  }

  map + month_axis(survey.grid.months, columns, margin)
}
