// Reads the association's spreadsheet: a CSV file with a row for each contract.
import csv
import unicode
import ./contract { Contract, Contracts, FeeBase, max_contracts, max_years, risen_fee, rising_fees }
import ./money { BasisPoints, Dollars, Percent }

// What the departure fee adds in each year, as in "12% 8% 5%". The last one goes on until the cap.
data YearlyRates { rates: List<BasisPoints> } where 1 <= rates.size <= max_years

YearlyRates is Shown {
  fn text(self) -> Text { @rates.map(points => "{Percent { points }}").join(" ") }
}

YearlyRates is FromText {
  misfit = "must be a percentage for each of up to 60 years, such as 6% or 12% 8% 5%"

  fn read(text: Str) -> YearlyRates? {
    var rates = List<BasisPoints>()
    for word in unicode.words(text) { rates.push((try Percent.read(word)).points) }
    if 1 <= rates.size <= max_years { YearlyRates { rates } } else { none }
  }
}

fn YearlyRates.by_year(self) -> [BasisPoints; max_years] {
  var by_year: [BasisPoints; max_years] = [0; max_years]
  for year in 0..max_years { by_year[year] = @rates[min(year, @rates.size - 1)] }
  by_year
}

// No column has a default, since a guessed term could change which contract wins.
data Row {
  name: Text,
  entry_price: Dollars,
  monthly_fee: Dollars,
  monthly_fee_rise: Percent,
  departure_base: FeeBase,
  departure_start: Percent,
  departure_yearly: YearlyRates,
  departure_cap: Percent,
  departure_minimum: Dollars?,  // without the column, no contract has one
  gain_share: Percent,
  loss_share: Percent,
  refurbishment: Dollars,
  home_value: Dollars?,  // only needed to compare by growth
}

Row is csv.Csv

const optional_columns: [Str] = ["departure_minimum", "home_value"]

pub type Problem =
  | unknown_column(Text)
  | no_contracts
  | too_many_contracts
  | bad_name(line: Int)
  | repeated_name(line: Int)
  | runaway_fee(line: Int)
  | blank_cell(line: Int, column: Text)
  | minimum_on_resale(line: Int)
  | zero_cap(line: Int)
  | zero_home_value(line: Int)

pub Problem is Shown {
  fn text(self) -> Text {
    match self {
      :unknown_column(name) =>
        "the column \"{name}\" isn't one of: {csv.column_names<Row>().join(", ")}"
      :no_contracts => "there are no contracts"
      :too_many_contracts => "there are more than {max_contracts} contracts"
      :bad_name(line) => "line {line}: the name must be one line of text, and not blank"
      :repeated_name(line) => "line {line}: an earlier contract has the same name"
      :runaway_fee(line) =>
        "line {line}: the monthly fee would pass $1,000,000,000 within {max_years} years"
      :blank_cell(line, column) =>
        "line {line}: {column} is blank, but every row must fill it if the column is there"
      :minimum_on_resale(line) =>
        "line {line}: departure_minimum must be 0 if departure_base is resale"
      :zero_cap(line) => "line {line}: departure_cap is 0%, but the contract has a departure fee "
        + "(write 100% for no cap)"
      :zero_home_value(line) =>
        "line {line}: home_value is 0, but must be what the home would resell for on moving in"
    }
  }
}

// Whether each of a contract's terms is the one in its own column of the row.
spec fn follows_row(contract: Contract, row: Row) -> Bool {
  rates = row.departure_yearly.rates
  contract.name == row.name
    and contract.entry_price == row.entry_price.cents
    and contract.departure_base == row.departure_base
    and contract.departure_start == row.departure_start.points
    and contract.departure_cap == row.departure_cap.points
    and contract.departure_minimum == (row.departure_minimum?.cents else 0)
    and contract.gain_share == row.gain_share.points
    and contract.loss_share == row.loss_share.points
    and contract.refurbishment == row.refurbishment.cents
    and contract.home_value == row.home_value?.cents
    and every year in 0..max_years {
      contract.monthly_fees[year]
          == risen_fee(row.monthly_fee.cents, row.monthly_fee_rise.points, year)
        and contract.departure_yearly[year]
          == rates[if year < rates.size { year } else { rates.size - 1 }]
    }
}

// A name as it's read on the screen, where any gap is like another and some characters don't show.
// Names are told apart by this, so that a verdict can only mean one contract.
fn visible_name(name: Str) -> Text {
  var shown = ""
  for c in name.chars {
    if not unicode.is_default_ignorable(c) { shown.push_char(c) }
  }

  unicode.words(shown).join(" ")
}

fn Row.contract(self, line: Int) -> Contract {
  claim if succeeds { follows_row(result, self) }
  claim if succeeds { not has_lost_fee(result) and result.home_value != 0 }

  // A minimum isn't counted on the resale price, so it mustn't be accepted there.
  claim if succeeds {
    result.departure_base is :entry or result.departure_minimum == 0
  }

  if visible_name(@name).is_empty() or @name.char_list().any(c => c.is_unsafe_to_print()) {
    fail Problem.bad_name(line)
  }

  departure_minimum = @departure_minimum?.cents else 0
  if departure_minimum > 0 and @departure_base is :resale { fail Problem.minimum_on_resale(line) }

  monthly_fees =
    rising_fees(@monthly_fee.cents, @monthly_fee_rise.points) else fail Problem.runaway_fee(line)

  has_fee = @departure_start.points > 0
    or @departure_yearly.rates.any(points => points > 0)
    or departure_minimum > 0
  if has_fee and @departure_cap.points == 0 { fail Problem.zero_cap(line) }
  if @home_value?.cents == 0 { fail Problem.zero_home_value(line) }

  Contract {
    name: @name,
    entry_price: @entry_price.cents,
    monthly_fees,
    departure_base: @departure_base,
    departure_start: @departure_start.points,
    departure_yearly: @departure_yearly.by_year(),
    departure_cap: @departure_cap.points,
    departure_minimum,
    gain_share: @gain_share.points,
    loss_share: @loss_share.points,
    refurbishment: @refurbishment.cents,
    home_value: @home_value?.cents,
  }
}

// A tab, or any of Unicode's spaces. A line end inside a quoted cell isn't one.
fn is_padding(c: Char) -> Bool { c.is_space() and c is not '\n'..='\r' }

// Returns the same rows on the same lines, without the spaces around each cell. The reader's own
// trimming only knows ASCII.
//
// A spreadsheet saves an empty row as a line of commas, which a reader with column names would take
// for the headings or a contract. This leaves blank lines instead, which it skips but still counts.
fn tidy(text: Str) -> Text {
  // The reader skips one byte-order mark, but a file that was saved twice may have two.
  var reader = csv.reader(text.trim_prefix("\u{feff}"), ','), tidied = "", next_line = 1
  while reader.next() {
    if reader.row.all(cell => cell.is_blank()) { continue }

    tidied.add("\n".repeat(reader.line - next_line))
    cells = reader.row.map(cell => Text(unicode.trim_where(cell, is_padding)))
    csv.add_exact_row(edit tidied, cells, ',')
    next_line = reader.line + 1 + cells.sum(cell => cell.count("\n"))
  }

  tidied
}

// Whether a contract's terms give a departure fee that its cap leaves no room for.
spec fn has_lost_fee(contract: Contract) -> Bool {
  contract.departure_cap == 0
    and (contract.departure_start > 0
      or contract.departure_minimum > 0
      or any year in 0..max_years { contract.departure_yearly[year] > 0 })
}

pub fn read(text: Str) -> Contracts {
  claim if succeeds {
    every contract in result { not has_lost_fee(contract) }
  }

  // No home is taken to be worthless.
  claim if succeeds {
    every contract in result { contract.home_value != 0 }
  }

  tidied = tidy(text)
  if tidied.is_empty() { fail Problem.no_contracts }
  var reader = csv.named_reader(tidied, ',')
  reader.rename_columns(name => unicode.trim(name).lower_ascii())

  // A column that was skipped could be a charge that the association expects to be counted.
  known = csv.column_names<Row>()
  for name in reader.names {
    if not known.has(name) { fail Problem.unknown_column(name) }
  }

  var contracts = List<Contract>(), names = Set<Text>()
  while reader.next() {
    // Each row was checked as it became a contract.
    invariant every contract in contracts {
      not has_lost_fee(contract) and contract.home_value != 0
    }

    if contracts.size == max_contracts { fail Problem.too_many_contracts }

    row = reader.decode<Row>(csv.RecordOptions { allow_missing: optional_columns })
    if row.home_value is none and reader.names.has("home_value") {
      fail Problem.blank_cell(reader.line, "home_value")
    }

    if row.departure_minimum is none and reader.names.has("departure_minimum") {
      fail Problem.blank_cell(reader.line, "departure_minimum")
    }

    contracts.push(row.contract(reader.line))
    if not names.add(unicode.name_key(visible_name(row.name))) {
      fail Problem.repeated_name(reader.line)
    }
  }

  if contracts.is_empty() { fail Problem.no_contracts }
  contracts
}
