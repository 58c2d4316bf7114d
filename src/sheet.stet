// Reads the association's spreadsheet: a CSV file with a row for each contract.
import csv
import unicode
import ./cells { column_name, trim_cells_and_empty_rows }
import ./contract { Contract, Contracts, FeeBase, max_contracts, max_years, risen_fee, rising_fees }
import ./money { BasisPoints, Cents, Dollars, Percent }

// What the departure fee adds in each year, as in "12% 8% 5%". The last one goes on until the cap.
data YearlyPercents { basis_points: List<BasisPoints> } where 1 <= basis_points.size <= max_years

YearlyPercents is Shown {
  fn text(self) -> Text {
    @basis_points.map(basis_points => "{Percent { basis_points }}").join(" ")
  }
}

YearlyPercents is FromText {
  misfit = "must be a percentage for each of up to 60 years, such as 6% or 12% 8% 5%"

  fn read(text: Str) -> YearlyPercents? {
    var basis_points = List<BasisPoints>()
    for word in unicode.words(text) { basis_points.push((try Percent.read(word)).basis_points) }
    if 1 <= basis_points.size <= max_years { YearlyPercents { basis_points } } else { none }
  }
}

fn YearlyPercents.by_year(self) -> [BasisPoints; max_years] {
  var by_year: [BasisPoints; max_years] = [0; max_years]
  for year in 0..max_years {
    by_year[year] = @basis_points[min(year, @basis_points.size - 1)]
  }

  by_year
}

// No column has a default, since a guessed term could change which contract wins.
data Row {
  name: Text,
  entry_price: Dollars,
  monthly_fee: Dollars,
  monthly_fee_rise: Percent,
  departure_base: FeeBase,
  departure_start: Percent,
  departure_yearly: YearlyPercents,
  departure_cap: Percent,
  departure_minimum: Dollars?,  // without the column, no contract has one
  gain_share: Percent,
  loss_share: Percent,
  refurbishment: Dollars,
  home_value: Dollars?,  // only needed to compare by growth
}

Row is csv.Csv

const optional_columns: [Str] = ["home_value", "departure_minimum"]

fn Row.minimum(self) -> Cents { @departure_minimum?.cents else 0 }

// Returns none if a fee would be too large to be an amount.
fn Row.monthly_fees(self) -> [Cents; max_years]? {
  rising_fees(@monthly_fee.cents, @monthly_fee_rise.basis_points)
}

// Whether each of a contract's terms is the one in its own column of the row.
spec fn follows_row(contract: Contract, row: Row) -> Bool {
  yearly = row.departure_yearly.basis_points
  contract.name == row.name
    and contract.entry_price == row.entry_price.cents
    and contract.departure_base == row.departure_base
    and contract.departure_start == row.departure_start.basis_points
    and contract.departure_cap == row.departure_cap.basis_points
    and contract.departure_minimum == (row.departure_minimum?.cents else 0)
    and contract.gain_share == row.gain_share.basis_points
    and contract.loss_share == row.loss_share.basis_points
    and contract.refurbishment == row.refurbishment.cents
    and contract.home_value == row.home_value?.cents
    and every year in 0..max_years {
      contract.monthly_fees[year]
          == risen_fee(row.monthly_fee.cents, row.monthly_fee_rise.basis_points, year)
        and contract.departure_yearly[year]
          == yearly[if year < yearly.size { year } else { yearly.size - 1 }]
    }
}

fn Row.contract(self) -> Contract {
  proved require @monthly_fees() is not none
  claim follows_row(result, self)

  Contract {
    name: @name,
    entry_price: @entry_price.cents,
    monthly_fees: @monthly_fees() else panic("the row was checked"),
    departure_base: @departure_base,
    departure_start: @departure_start.basis_points,
    departure_yearly: @departure_yearly.by_year(),
    departure_cap: @departure_cap.basis_points,
    departure_minimum: @minimum(),
    gain_share: @gain_share.basis_points,
    loss_share: @loss_share.basis_points,
    refurbishment: @refurbishment.cents,
    home_value: @home_value?.cents,
  }
}

pub type Problem =
  | unknown_column(Text)
  | no_contracts
  | too_many_contracts
  | bad_name(line: Int)
  | repeated_name(line: Int)
  | runaway_fee(line: Int)
  | blank_cell(line: Int, column: Text)
  | minimum_on_resale(line: Int)
  | zero_cap(line: Int)
  | zero_home_value(line: Int)

pub Problem is Shown {
  fn text(self) -> Text {
    match self {
      :unknown_column(name) =>
        "the column \"{name}\" isn't one of: {csv.column_names<Row>().join(", ")}"
      :no_contracts => "there are no contracts"
      :too_many_contracts => "there are more than {max_contracts} contracts"
      :bad_name(line) => "line {line}: the name must be one line of text, and not blank"
      :repeated_name(line) => "line {line}: an earlier contract has the same name"
      :runaway_fee(line) =>
        "line {line}: the monthly fee would pass $1,000,000,000 within {max_years} years"
      :blank_cell(line, column) =>
        "line {line}: {column} is blank, but every row must fill it if the column is there"
      :minimum_on_resale(line) =>
        "line {line}: departure_minimum must be 0 if departure_base is resale"
      :zero_cap(line) => "line {line}: departure_cap is 0%, but the contract has a departure fee "
        + "(write 100% for no cap)"
      :zero_home_value(line) =>
        "line {line}: home_value is 0, but must be what the home would resell for on moving in"
    }
  }
}

// A column that was skipped could be a charge that the association expects to be counted.
fn check_headings(headings: [Text]) {
  known = csv.column_names<Row>()
  for heading in headings {
    if not known.has(heading) { fail Problem.unknown_column(heading) }
  }
}

// A `Row` can't tell a blank cell from a column that's left out, so this looks at the cells.
fn check_optional_cells(reader: csv.Reader) {
  for column in optional_columns {
    if reader.get(column) == "" { fail Problem.blank_cell(reader.line, column) }
  }
}

// A name as it's read on the screen, where any gap is like another and some characters don't show.
// Names are told apart by this, so that a verdict can only mean one contract.
fn visible_name(name: Str) -> Text {
  var shown = ""
  for c in name.chars {
    if not unicode.is_default_ignorable(c) { shown.push_char(c) }
  }

  unicode.words(shown).join(" ")
}

fn check_name(name: Str, line: Int) {
  if visible_name(name).is_empty() or name.char_list().any(c => c.is_unsafe_to_print()) {
    fail Problem.bad_name(line)
  }
}

fn check_name_is_new(name: Str, line: Int, edit seen: Set<Text>) {
  if not seen.add(unicode.name_key(visible_name(name))) { fail Problem.repeated_name(line) }
}

fn check_terms(row: Row, line: Int) {
  has_fee = row.departure_start.basis_points > 0
    or row.departure_yearly.basis_points.any(added => added > 0)
    or row.minimum() > 0

  if row.minimum() > 0 and row.departure_base is :resale { fail Problem.minimum_on_resale(line) }
  if row.monthly_fees() is none { fail Problem.runaway_fee(line) }
  if has_fee and row.departure_cap.basis_points == 0 { fail Problem.zero_cap(line) }
  if row.home_value?.cents == 0 { fail Problem.zero_home_value(line) }
}

// Whether a contract's terms give a departure fee that its cap leaves no room for.
spec fn has_lost_fee(contract: Contract) -> Bool {
  contract.departure_cap == 0
    and (contract.departure_start > 0
      or contract.departure_minimum > 0
      or any year in 0..max_years { contract.departure_yearly[year] > 0 })
}

// Whether a contract has a minimum for a fee on the resale price, where it wouldn't be counted.
spec fn has_lost_minimum(contract: Contract) -> Bool {
  contract.departure_base is :resale and contract.departure_minimum != 0
}

pub fn read(text: Str) -> Contracts {
  claim if succeeds {
    every contract in result { not has_lost_fee(contract) }
  }

  claim if succeeds {
    every contract in result { not has_lost_minimum(contract) }
  }

  // No home is taken to be worthless.
  claim if succeeds {
    every contract in result { contract.home_value != 0 }
  }

  trimmed = trim_cells_and_empty_rows(text)
  if trimmed.is_empty() { fail Problem.no_contracts }
  var reader = csv.named_reader(trimmed, ',')
  reader.rename_columns(column_name)
  check_headings(reader.names)

  var contracts = List<Contract>(), names = Set<Text>()
  while reader.next() {
    // Each row was checked before it became a contract.
    invariant every contract in contracts {
      not has_lost_fee(contract) and not has_lost_minimum(contract) and contract.home_value != 0
    }

    if contracts.size == max_contracts { fail Problem.too_many_contracts }

    row = reader.decode<Row>(csv.RecordOptions { allow_missing: optional_columns })
    check_optional_cells(reader)
    check_name(row.name, reader.line)
    check_terms(row, reader.line)
    check_name_is_new(row.name, reader.line, edit names)
    contracts.push(row.contract())
  }

  if contracts.is_empty() { fail Problem.no_contracts }
  contracts
}
