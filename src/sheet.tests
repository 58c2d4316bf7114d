import sim
import ./samples { classic, sheet_of, village_csv }

const classic_row = "Classic,600000,500,0%,entry,0%,6%,30%,50%,100%,20000"

// A sheet with a classic contract for each of an optional column's cells. Its last line has no end.
fn with_column(column: Str, cells: [Str]) -> Text {
  rows = List.filled_by(cells.size, index => "{index} {classic_row},{cells[index]}")
  sheet_of(rows, [column]).trim_suffix("\n")
}

fn refusal(text: Str) -> Text {
  _ = read(text) catch e { return "{e}" }
  "accepted"
}

test "each column goes to its own term" {
  contract = read(sheet_of(["Oak,1,2,10%,resale,3%,12% 8% 5%,4%,6%,7%,9"]))[0]
  expect (contract.name, contract.entry_price, contract.refurbishment) == ("Oak", 1_00, 9_00)
  expect contract.monthly_fees[..3] == [2_00, 2_20, 2_42]
  expect contract.departure_base is :resale
  expect (contract.departure_start, contract.departure_cap) == (3_00, 4_00)
  expect contract.departure_yearly[..4] == [12_00, 8_00, 5_00, 5_00]
  expect contract.departure_yearly[59] == 5_00
  expect (contract.gain_share, contract.loss_share) == (6_00, 7_00)
}

test "a file is read as a spreadsheet saves it" {
  row = `Classic ,"$600,000.00",$500, 0.00%,entry,0%,6%,30%,50%,100%,"20,000"`
  text = "\u{feff}" + sheet_of([row, ",,,,,,,,,,"]).replace("name,", "Name, ").replace("\n", "\r\n")
  expect read(text) == [classic()]
  expect read("\u{feff}{text}") == [classic()]
}

test "an empty row is skipped above the headings, or if it's only a space" {
  text = sheet_of([classic_row])
  expect read(each(",,,,,,,,,,\n{text}", "{text} \n", "{text},,,\n")) == [classic()]
}

// Up to two rows, each of any number of cells that have nothing to see in them.
fn any_empty_rows(line_end: Str) -> Text {
  blanks: List<Text> = ["", "", " ", "\t", "\u{a0}", "\"\"", "\" {line_end}\""]
  var rows = ""
  for _ in 0..Sim.below(3) {
    cells = List.filled_by(sim.one_of([1, 11, 1 + Sim.below(14)]), _ => sim.one_of(blanks))
    rows.add(cells.join(",") + line_end)
  }

  rows
}

test "empty rows change nothing but the line numbers" (is_from_windows: Bool) {
  (start, line_end) = if is_from_windows { ("\u{feff}", "\r\n") } else { ("", "\n") }
  var text = start + any_empty_rows(line_end)
  expect read(text) fails Problem.no_contracts

  for row in village_csv.lines() { text.add(row + line_end + any_empty_rows(line_end)) }
  expect read(text) == read(village_csv)
  expect refusal(text + village_csv.lines()[1])
    == "line {text.count("\n") + 1}: an earlier contract has the same name"
}

test "a row isn't empty if any of its cells has something in it" {
  var cells = List.filled(each(1, 11, 12), "")
  cells[each(0..cells.size)] = each("0", "\"\n,\n\"")
  row = cells.join(",")
  expect refusal(each("{row}\n{village_csv}", "{village_csv}{row}\n")) != "accepted"
}

test "a blank or unreadable term is refused" {
  var cells = classic_row.split(',').map(cell => Text(cell))
  cells[each(1..11)] = each("", "n/a", "-1")
  expect read(sheet_of([cells.join(",")])) fails csv.RecordError { line: 2, .. }
}

test "a missing column is refused" {
  column = each(0..11)
  lines = sheet_of([classic_row]).lines().map(line => {
    var cells = line.split(',').list()
    _ = cells.remove(column)
    cells.join(",")
  })

  expect read(lines.join("\n")) fails csv.RecordError { .. }
}

test "a home's value is read if its column is there" {
  expect read(sheet_of([classic_row]))[0].home_value is none
  expect read(" Home_Value," + sheet_of(["\"$612,345.67\",{classic_row}"]))
    == [Contract { ..classic(), home_value: 612_345_67 }]
}

test "if there's a column of home values, every row must fill it" {
  blank = each("", " ", "\"\"")
  expect read(with_column("home_value", [blank])) fails Problem.blank_cell(2, "home_value")
  expect read(with_column("home_value", ["1", blank])) fails Problem.blank_cell(3, "home_value")

  unreadable = with_column("home_value", [each("n/a", "-1", "1000000000.01")])
  expect read(unreadable) fails csv.RecordError { line: 2, .. }
}

test "a home is worth at least a cent, however its value is written" {
  zero = each("0", "$0", "0.00", " 000 ")
  expect read(with_column("home_value", ["1", zero])) fails Problem.zero_home_value(3)
  expect read(with_column("home_value", ["1", "0.01"]))[1].home_value == 1
}

test "a minimum is read if its column is there, with or without home values" {
  expect read(sheet_of([classic_row]))[0].departure_minimum == 0
  expect read(" Departure_Minimum," + sheet_of(["\"$30,000.01\",{classic_row}"]))
    == [Contract { ..classic(), departure_minimum: 30_000_01 }]
  expect read(sheet_of(["{classic_row},1,2"], ["home_value", "departure_minimum"]))
    == [Contract { ..classic(), home_value: 1_00, departure_minimum: 2_00 }]
}

test "if there's a column of minimums, every row must fill it" {
  blank = with_column("departure_minimum", ["0", each("", " ", "\"\"")])
  expect read(blank) fails Problem.blank_cell(3, "departure_minimum")

  unreadable = each("n/a", "-1", "5%", "0.001", "1000000000.01")
  expect refusal(with_column("departure_minimum", ["0", unreadable]))
    == "departure_minimum: must be an amount from 0 to 1,000,000,000, such as 650000 or $1,250.50, on line 3"
}

test "a fee on the resale price can't have a minimum" {
  row = classic_row.replace("entry", "resale").replace("6%,30%", each("6%,30%", "0%,0%"))
  expect read(sheet_of(["{row},$0.00"], ["departure_minimum"])) == read(sheet_of([row]))
  expect read(sheet_of(["{row},0.01"], ["departure_minimum"])) fails Problem.minimum_on_resale(2)
}

test "a fee that a row gives is charged in the end, or the row is refused for its cap" {
  (start, minimum) = (each("0%", "0.01%"), each("0", "0.01"))
  yearly = each("0%", "0% 0.00%", "0.01% 0%", "0% 0.01% 0%", "{"0% ".repeat(59)}0.01%")
  cap = each("0%", "0.00%", "0.01%", "100%")
  row = "Oak,600000,500,0%,entry,{start},{yearly},{cap},0%,0%,0,{minimum}"
  gives_fee = "{start}{yearly}{minimum}".contains("1")
  contracts = read(sheet_of([row], ["departure_minimum"])) catch e {
    expect gives_fee and not cap.contains("1")
    expect "{e}".starts_with("line 2: departure_cap ")
    return
  }

  expect (contracts[0].terms(720).departure_fee(0) > 0) == gives_fee
}

test "an unknown column is refused" {
  expect read(with_column("legal_fee", ["900"])) fails Problem.unknown_column("legal_fee")
}

test "a column that's given twice is refused, since one of its terms would be ignored" {
  name = each("refurbishment", " Refurbishment")
  expect refusal(with_column(name, ["900"])) == "two columns have the same name, on line 1"
}

test "a row with a cell too few or too many is refused" {
  row = each(classic_row.trim_suffix(",20000"), "{classic_row},900")
  expect read(sheet_of([row])) fails csv.ParseError { .. }
}

test "an amount with a comma but no quotes is refused" {
  expect read(sheet_of([classic_row.replace("20000", "20,000")])) fails csv.ParseError { .. }
}

test "each contract needs a name of its own" {
  bad_name = each("", "\u{a0}", "\"two\nlines\"", "\u{1b}[2J")
  expect read(sheet_of([classic_row.replace("Classic", bad_name)])) fails Problem.bad_name(2)
  expect read(sheet_of([classic_row, classic_row.lower_ascii()])) fails Problem.repeated_name(3)
}

test "a name can't differ from another, or from none, just by what can't be seen" {
  first = classic_row.replace("Classic", "Oak Court")
  twin = classic_row.replace("Classic", each("Oak\u{a0}Court", "Oak Court\u{200b}"))
  expect read(sheet_of([first, twin])) fails Problem.repeated_name(3)
  expect read(sheet_of([classic_row.replace("Classic", "\u{200b}")])) fails Problem.bad_name(2)
}

test "a name can't hold a tab or a direction mark, but a blank Braille pattern counts as seen" {
  marked = classic_row.replace("Classic", each("Oak\tCourt", "Oak\u{200e}Court", "Oak\u{200e}"))
  expect read(sheet_of([marked])) fails Problem.bad_name(2)

  rows = ["Oak", "Oak\u{2800}", "\u{2800}"].map(name => classic_row.replace("Classic", name))
  expect read(sheet_of(rows)).size == 3
}

// Any character that has a Unicode property, but for those that a name may never hold.
fn any_char(property: Str) -> Char {
  ranges = unicode.property_ranges(property) else panic("it's one of Unicode's")
  loop {
    at = 2 * Sim.below(ranges.size / 2)
    c = Char(u32(ranges[at] + Sim.below(ranges[at + 1] - ranges[at] + 1)))
    if not c.is_unsafe_to_print() { return c }
  }
}

// Some way to write a name that a reader would take for the same one.
fn any_spelling(name: Str) -> Text {
  var spelling = ""
  for c in " {sim.one_of([unicode.nfd(name), unicode.upper(name), Text(name)])} ".chars {
    if Sim.below(4) == 0 { spelling.push_char(any_char("Default_Ignorable_Code_Point")) }
    if c == ' ' {
      for _ in 0..=Sim.below(2) { spelling.push_char(any_char("Space_Separator")) }
    } else {
      spelling.push_char(c)
    }
  }

  spelling
}

type Name = Int where 0 <= it < 6

test "names are the same just when they read the same" (one: Name, other: Name) {
  names = ["Oak Court", "Oak Court 2", "Oakcourt", "Rosé Hill", "Rose Hill", "さくら 苑"]
  row = classic_row.replace("Classic", any_spelling(names[one]))
  text = sheet_of([row, classic_row.replace("Classic", any_spelling(names[other]))])
  expect refusal(text)
    == if one == other { "line 3: an earlier contract has the same name" } else { "accepted" }
  expect read(sheet_of([classic_row.replace("Classic", any_spelling(""))])) fails Problem.bad_name(
    2
  )
}

// From one to three spaces, of any of Unicode's kinds.
fn any_gap() -> Text {
  List.filled_by(1 + Sim.below(3), _ => "{any_char("Space_Separator")}").join("")
}

test "any space is read as a plain one is, around a cell and between figures" (is_quoted: Bool) {
  row = "Oak,1,2,3%,entry,4%,5% 6% 7%,8%,9%,10%,11,12,13"
  text = sheet_of([row], ["departure_minimum", "home_value"])
  quote = if is_quoted { "\"" } else { "" }
  var spaced = ""
  for line in text.lines() {
    cells = line.split(',')
      .map(cell => "{quote}{any_gap()}{cell.replace(" ", any_gap())}{any_gap()}{quote}")
    spaced.add(cells.join(",") + "\n")
  }

  expect read(spaced) == read(text)
  expect read(spaced.replace("13", "")) fails Problem.blank_cell(2, "home_value")
}

test "a cell may have a tab beside it, but not a line end" {
  expect read(sheet_of([classic_row.replace("600000", "\t600000\u{a0}\t")])) == [classic()]
  expect read(sheet_of([classic_row.replace("Classic", "\"Classic\n\"")])) fails Problem.bad_name(2)
}

test "a heading may have a line end beside it, which counts toward a refusal's line" {
  line_end = each("\n", "\r\n")
  heading = "\"{line_end}Entry_Price {line_end}\""
  expect read(sheet_of([classic_row]).replace("entry_price", heading)) == [classic()]

  twins = sheet_of([classic_row, classic_row]).replace("entry_price", heading)
  expect read(twins) fails Problem.repeated_name(5)
}

test "a refusal's line counts the line ends inside earlier cells" {
  row = classic_row.replace("6%", "\"\u{a0}6%{each("\n", "\r\n")}6%\"")
  expect read(sheet_of([row, "", classic_row])) fails Problem.repeated_name(5)
}

test "no space is forgiven inside an amount or a percentage" (is_amount: Bool) {
  (whole, split) = if is_amount { ("600000", "600{any_gap()}000") } else { ("6%", "6{any_gap()}%") }
  expect read(sheet_of([classic_row.replace(whole, split)])) fails csv.RecordError { line: 2, .. }
}

test "a file holds from 1 to 26 contracts" {
  rows = List.filled_by(27, number => "{number}{classic_row}")
  expect read(sheet_of(rows[..26])).size == 26
  expect read(sheet_of(rows)) fails Problem.too_many_contracts
  expect read(each("", sheet_of([]))) fails Problem.no_contracts
}

test "a refusal says where the mistake is" {
  expect refusal(sheet_of([classic_row.replace("30%", "0.3")]))
    == "departure_cap: must be a percentage from 0% to 100% with its sign, such as 30% or 2.75%, on line 2"
  expect refusal(sheet_of([classic_row.replace("500,0%", "500,90%")]))
    == "line 2: the monthly fee would pass $1,000,000,000 within 60 years"
}

test "a row that has several mistakes is refused for one at a time, in a set order" {
  // Each step mends the mistake that was just refused.
  var row = "\u{200e}Classic,1,500,90%,resale,0%,6%,0.00%,0%,0%,0,\"\", "
  for (problem, wrong, right) in [
    (Problem.blank_cell(3, "home_value"), " ", "$0"),
    (Problem.blank_cell(3, "departure_minimum"), "\"\"", "1"),
    (Problem.bad_name(3), "\u{200e}", ""),
    (Problem.minimum_on_resale(3), "resale", "entry"),
    (Problem.runaway_fee(3), "90%", "3%"),
    (Problem.zero_cap(3), "0.00%", "30%"),
    (Problem.zero_home_value(3), "$0", "1"),
    (Problem.repeated_name(3), "Classic", "Oak"),
  ] {
    text = sheet_of(["{classic_row},0,1", row], ["departure_minimum", "home_value"])
    expect refusal(text) == "{problem}"
    row = row.replace(wrong, right)
  }
}

test "a damaged file is read or refused, without a panic" (position: u16, byte: u8?) {
  var bytes = copy village_csv.bytes
  at = Int(position) % bytes.size
  if byte is some(changed) { bytes[at] = changed } else { bytes.truncate(at) }
  expect not refusal(bytes.utf8_lossy()).is_empty()
}
