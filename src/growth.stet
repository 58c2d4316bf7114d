// Growth rates, and the plain arithmetic of how a home's value changes at one. This is the
// definition that statements and the SIMD code are checked against.
import ./contract { Month }
import ./money { Cents, Percent, max_cents, portion }

// A yearly change in value, in hundredths of a percent.
pub const max_growth = 20_00
pub type Growth = Int where -max_growth <= it <= max_growth

pub fn growth_text(growth: Growth) -> Text {
  "{if growth < 0 { "-" } else { "" }}{Percent { basis_points: growth.abs() }}"
}

// A growth rate as it's written on the command line.
pub data GrowthPercent { basis_points: Growth }

pub GrowthPercent is Shown {
  fn text(self) -> Text { growth_text(@basis_points) }
}

pub GrowthPercent is FromText {
  misfit = "must be a percentage from -20% to 20% with at most two decimals, such as 4% or -1.75%"

  fn read(text: Str) -> GrowthPercent? {
    size = (try Percent.read(text.trim_prefix("-"))).basis_points
    GrowthPercent { basis_points: try Growth.of(if text.starts_with("-") { -size } else { size }) }
  }
}

// The gap between the rates on a grid.
pub type GrowthStep = Int where 1 <= it <= max_growth
pub data StepPercent { basis_points: GrowthStep }

pub StepPercent is Shown {
  fn text(self) -> Text { growth_text(@basis_points) }
}

pub StepPercent is FromText {
  misfit = "must be a percentage from 0.01% to 20% with at most two decimals, such as 0.25%"

  fn read(text: Str) -> StepPercent? {
    StepPercent { basis_points: try GrowthStep.of((try Percent.read(text)).basis_points) }
  }
}

pub type Twelfths = Int where 0 <= it <= 12

// A value after one change, of some twelfths of the yearly rate. The change's size is rounded down
// to a cent, whether it's a rise or a fall.
pub spec fn changed(value: Int, growth: Growth, twelfths: Twelfths) -> Int {
  size = value * (growth.abs() * twelfths) / (12 * 10_000)
  if growth < 0 { value - size } else { value + size }
}

pub spec fn anniversary_value(value: Cents, growth: Growth, years: Int) -> Int {
  claim result >= 0

  if years <= 0 {
    value
  } else {
    changed(anniversary_value(value, growth, years - 1), growth, 12)
  }
}

// A home's value on leaving, however large.
pub spec fn value_on_leaving(value: Cents, growth: Growth, month: Month) -> Int {
  changed(anniversary_value(value, growth, month / 12), growth, month % 12)
}

// A home that's rising is never worth less than it was, and one that's falling is never worth more.
proof fn years_keep_direction(value: Cents, growth: Growth, earlier: Int, later: Int) {
  require 0 <= earlier <= later
  decreases later
  claim if growth >= 0 {
    anniversary_value(value, growth, earlier) <= anniversary_value(value, growth, later)
  } else {
    anniversary_value(value, growth, earlier) >= anniversary_value(value, growth, later)
  }

  if earlier < later { years_keep_direction(value, growth, earlier, later - 1) }
}

proof fn change_keeps_order(low: Int, high: Int, slow: Growth, fast: Growth, twelfths: Twelfths) {
  require 0 <= low <= high, slow <= fast
  claim changed(low, slow, twelfths) <= changed(high, fast, twelfths)
}

proof fn years_keep_order(value: Cents, slow: Growth, fast: Growth, years: Int) {
  require slow <= fast
  claim anniversary_value(value, slow, years) <= anniversary_value(value, fast, years)

  if years > 0 { years_keep_order(value, slow, fast, years - 1) }
}

// In any month, a higher growth rate never gives a home a lower value.
pub proof fn more_growth_never_lowers(value: Cents, slow: Growth, fast: Growth, month: Month) {
  require slow <= fast
  claim value_on_leaving(value, slow, month) <= value_on_leaving(value, fast, month)

  years_keep_order(value, slow, fast, month / 12)
  (low, high) =
    (anniversary_value(value, slow, month / 12), anniversary_value(value, fast, month / 12))
  change_keeps_order(low, high, slow, fast, month % 12)
}

// A home that doesn't fall is worth most at the end of a stay, and one that does, at its start.
pub proof fn value_peaks_at_an_end(value: Cents, growth: Growth, month: Month, last: Month) {
  require month <= last
  claim value_on_leaving(value, growth, month) <= max(value, value_on_leaving(value, growth, last))

  years_keep_direction(value, growth, 0, month / 12)
  if month / 12 < last / 12 {
    years_keep_direction(value, growth, month / 12 + 1, last / 12)
  }
}

// At 0%, a home resells for exactly its value.
pub proof fn no_growth_keeps_value(value: Cents, month: Month) {
  claim resale_price(value, 0, month) == value

  prove anniversary_value(value, 0, month / 12) == value
}

fn after_change(value: Cents, growth: Growth, twelfths: Twelfths) -> Cents? {
  claim if result is some(after) { after == changed(value, growth, twelfths) }
  claim (result is none) == (changed(value, growth, twelfths) > max_cents)

  Cents.of(value + growth.sign() * portion(value, growth.abs() * twelfths))
}

// Returns what a home resells for, or none if that's too large to be an amount.
pub fn resale_price(value: Cents, growth: Growth, month: Month) -> Cents? {
  claim if result is some(price) { price == value_on_leaving(value, growth, month) }
  claim (result is none) == (value_on_leaving(value, growth, month) > max_cents)

  var worth: Cents = value
  for year in 0..month / 12 {
    invariant worth == anniversary_value(value, growth, year)

    // Only a rising value can become too large, and then it stays so.
    proof years_keep_direction(value, growth, year + 1, month / 12)
    worth = try after_change(worth, growth, 12)
  }

  after_change(worth, growth, month % 12)
}
