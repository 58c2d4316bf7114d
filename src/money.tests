test "amounts are read as people write them" {
  expect Dollars.read("650000")?.cents == 65_000_000
  expect Dollars.read("$1,250.5")?.cents == 125_050
  expect Dollars.read("0.07")?.cents == 7
  expect Dollars.read("1,000,000,000.00")?.cents == max_cents
}

test "an amount that's doubtful or out of range is refused" {
  text = each("", "$", "-5", "+5", "1e3", "12,50", "1,2500", ",125", "650.000", "1.", ".5", "1.-5")
  expect Dollars.read(text) is none
  expect Dollars.read(each("1000000000.01", "99999999999999999999", "5%", "1 000", "$$5")) is none
}

test "a comma after a leading zero is a decimal comma, and is refused" {
  expect Dollars.read(each("0,500", "$0,010", "00,500")) is none
}

// The cents that a text of digits, commas and points stands for, if it can only mean one thing.
fn plain_cents(text: Str) -> Int? {
  (whole, after_point) = text.cut('.')
  fraction = after_point else "0"
  groups = whole.split(',').list()
  is_in_thousands = 1 <= groups[0].size <= 3
    and not whole.starts_with("0")
    and groups[1..].all(group => group.size == 3)
  if not (groups.size == 1 or is_in_thousands) or not 1 <= fraction.size <= 2 { return none }
  100 * (try groups.join("").to_int()) + try fraction.pad_end(2, '0').to_int()
}

test "every short mix of digits, commas and points is read only as what it has to mean" {
  size = each(1..=8)
  for number in 0..4.pow(size) {
    text = number.to_radix(4, size).replace("2", ",").replace("3", ".")
    expect (text, Dollars.read(text)?.cents) == (text, plain_cents(text))
  }
}

test "a percentage needs its sign" {
  expect Percent.read("2.75%")?.basis_points == 275
  expect Percent.read("100%")?.basis_points == 10_000
  expect Percent.read(each("30", "0.3", "%", "100.01%", "-1%", "3.333%", "3,5%")) is none
}

test "what's printed reads back" (cents: Cents, basis_points: BasisPoints) {
  expect Dollars.read(dollars_text(cents)) == Dollars { cents }
  expect Dollars.read(column_text(cents)) == Dollars { cents }
  expect Percent.read(rate_text(rate_of(basis_points))) == Percent { basis_points }
}

test "amounts are printed with commas" {
  expect column_text(-125_000) == "-1,250.00"
  expect column_text(-5) == "-0.05"
  expect dollars_text(125_000) == "$1,250"
  expect dollars_text(125_050) == "$1,250.50"
}

test "a rate is printed exactly" {
  expect rate_text(0) == "0%"
  expect rate_text(450 * 5) == "1.875%"     // 5 months at 4.5% a year
  expect rate_text(500 * 35) == "14 7/12%"  // 35 months at 5% a year
  expect rate_text(400) == "1/3%"
  expect rate_text(3) == "0.0025%"
}

test "a portion is rounded down" {
  expect portion(199, rate_of(5000)) == 99
  expect portion(max_cents, whole_rate) == max_cents
}
