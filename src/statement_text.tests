import ./contract { Contract }
import ./growth { Growth, resale_price }
import ./money { Dollars, Percent, max_cents }
import ./samples { classic }

// Reads the amount at the end of a printed line.
fn printed_cents(line: Str) -> Int {
  digits = line.words().last() else panic("the line isn't blank")
  digits.replace(",", "").replace(".", "").to_int() else panic("it ends with an amount")
}

test "the printed lines add up to the printed totals" (
  terms: Contract,
  month: Month,
  resale: Cents,
) {
  contract = Contract { ..terms, name: "Any" }
  text = report([contract], month, :price(resale))
  var sum = 0, totals = List<Int>()
  for line in text.lines() {
    if line.starts_with("    ") { sum += printed_cents(line) }
    if line.starts_with("  = ") {
      expect printed_cents(line) == sum
      totals.push(replace(edit sum, 0))
    }
  }

  expect totals.size == 2
  expect totals[1] == contract.terms(month).cost(resale)
}

test "a negative total is explained" {
  loss = report([classic()], 61, :price(100_000_00))
  expect loss.contains("Share of loss: 100% of $500,000")
  expect loss.contains("Departure fee: 30% of the entry price (the cap)")
  expect loss.contains("(negative: the resident owes it)") and loss.contains("Owed on leaving")
  expect report([classic()], 1, :price(900_000_00))
    .contains("(negative: the resident comes out ahead)")
}

test "a minimum's line gives the percentage that it replaced" {
  expect report([Contract { ..classic(), departure_minimum: 30_000_00 }], 4, :price(600_000_00))
    .contains("    Departure fee: the minimum (more than 2% of the entry price)   -30,000.00\n")
}

test "a minimum is mentioned in every month that it's above the cap or the percentage" (
  terms: Contract,
  month: Month,
) {
  cap = terms.entry_price * terms.departure_cap / 100_00
  by_rate = terms.entry_price * terms.departure_rate(month) / (12 * 100_00)
  departure_minimum = (each(by_rate, cap) + each(-1, 0, 1)).clamp(0, max_cents)
  contract = Contract { ..terms, name: "Any", departure_base: :entry, departure_minimum }
  text = report([contract], month, :price(0))
  capped = "{Percent { basis_points: terms.departure_cap }} of the entry price"
  expect text.contains("fee: {capped} (the cap, which is below the minimum) ")
    == (departure_minimum > cap)
  expect text.contains("minimum") == (departure_minimum > by_rate)
}

test "contracts that cost the same are tied, and one cent breaks the tie" {
  twin = Contract { ..classic(), name: "Twin" }
  dearer = Contract { ..classic(), name: "Dearer", refurbishment: 20_000_01 }
  expect report([dearer, classic(), twin], 12, :price(600_000_00)).ends_with("""
       Contract   Paid back  Total cost  Costs more by
    B  Classic   544,000.00   62,000.00  tied cheapest
    C  Twin      544,000.00   62,000.00  tied cheapest
    A  Dearer    543,999.99   62,000.01           0.01

    """)
}

test "a statement by growth is the statement at the price that it shows" (
  terms: Contract,
  value: Cents,
  growth: Growth,
  month: Month,
) {
  contract = Contract { ..terms, name: "Any", home_value: value }
  text = report([contract], month, :growth(growth)) catch :too_large(_) {
    expect resale_price(value, growth, month) is none
    return
  }

  lines = text.lines()
  shown = Dollars.read(lines[3].words().last() else "") else panic("the line ends with a price")
  expect lines[4..] == report([contract], month, :price(shown.cents)).lines()[3..]
}
