// Amounts and percentages: their ranges, and how people write them.

// A billion dollars. Up to here, an amount times a rate is exact in 64 bits.
pub const max_cents = 100_000_000_000

// An amount that someone entered, or a part of one. A total or a deduction is a plain Int of cents.
pub type Cents = Int where 0 <= it <= max_cents

// Hundredths of a percent.
pub type BasisPoints = Int where 0 <= it <= 10_000

// A rate counts twelfths of a basis point, so that a month's part of a yearly percentage is exact.
pub const whole_rate = 120_000
pub type Rate = Int where 0 <= it <= whole_rate

pub fn rate_of(basis_points: BasisPoints) -> Rate { basis_points * 12 }

// Returns `rate` of `amount`, rounded down to a whole cent.
pub fn portion(amount: Cents, rate: Rate) -> Cents {
  claim result * whole_rate <= amount * rate < (result + 1) * whole_rate

  amount * rate / whole_rate
}

type Hundredths = Decimal(2)

// Reads digits, with at most two more after a point. A third is refused even if it's 0, since
// 650.000 may mean 650,000.
fn read_hundredths(text: Str) -> Int? {
  (whole, fraction) = text.cut('.')
  _ = try whole.parse_digits(10)
  if fraction is some(digits) and (digits.size > 2 or digits.parse_digits(10) is none) {
    return none
  }

  (try Hundredths.read(text)).units
}

// An amount as it's written in a file or on the command line.
pub data Dollars { cents: Cents }

pub Dollars is Shown {
  fn text(self) -> Text { dollars_text(@cents) }
}

pub Dollars is FromText {
  misfit = "must be an amount from 0 to 1,000,000,000, such as 650000 or $1,250.50"

  fn read(text: Str) -> Dollars? {
    written = text.trim_prefix("$")
    digits = written.replace(",", "")

    // A comma anywhere but between thousands may be a decimal comma, as in 12,50 or 0,500.
    is_in_thousands = written == digits.with_commas() and not written.starts_with("0")
    if written != digits and not is_in_thousands { return none }
    Dollars { cents: try Cents.of(try read_hundredths(digits)) }
  }
}

// A percentage as it's written in a file. It needs its sign, or 0.3 could mean 30% or 0.3%.
pub data Percent { basis_points: BasisPoints }

pub Percent is Shown {
  fn text(self) -> Text { rate_text(rate_of(@basis_points)) }
}

pub Percent is FromText {
  misfit = "must be a percentage from 0% to 100% with its sign, such as 30% or 2.75%"

  fn read(text: Str) -> Percent? {
    Percent { basis_points: try BasisPoints.of(try read_hundredths(try text.strip_suffix("%"))) }
  }
}

// Always shows the cents, as in -1,250.00, for a column of amounts.
pub fn column_text(cents: Int) -> Text { Hundredths.units(cents).text().with_commas() }

// Leaves out the cents if there are none, as in $1,250, for a sentence.
pub fn dollars_text(cents: Size) -> Text { "${column_text(cents).trim_suffix(".00")}" }

// Shows a rate exactly, so that a resident can check the sum: 1.875%, or 14 7/12% if no decimal is
// exact.
pub fn rate_text(rate: Rate) -> Text {
  one_percent = whole_rate / 100
  (whole, rest) = (rate / one_percent, rate % one_percent)
  if rest == 0 { return "{whole}%" }
  if rest % 3 == 0 {
    return "{whole}.{(rest * 10_000 / one_percent).zero_pad(4)}".without_trailing_zeros() + "%"
  }

  common = rest.gcd(one_percent)
  fraction = "{rest / common}/{one_percent / common}%"
  if whole == 0 { fraction } else { "{whole} {fraction}" }
}
