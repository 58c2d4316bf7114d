// A contract's terms, and the plain arithmetic of what leaving costs under them. This is the
// definition that statements and the SIMD code are checked against.
import ./money { BasisPoints, Cents, Rate, max_cents, portion, rate_of }

pub const max_years = 60
pub const max_months = max_years * 12

// Leaving in month n means leaving at its end, after paying n monthly fees.
pub type Month = Int where 1 <= it <= max_months

// The price that a departure fee and its cap are percentages of.
pub type FeeBase = entry | resale

pub data Contract {
  name: Text,
  entry_price: Cents,
  monthly_fees: [Cents; max_years],  // by year of the stay
  departure_base: FeeBase,
  departure_start: BasisPoints,                // owed from the first day
  departure_yearly: [BasisPoints; max_years],  // added during each year, a twelfth each month
  departure_cap: BasisPoints,
  departure_minimum: Cents = 0,  // only for a fee on the entry price
  gain_share: BasisPoints,       // the resident's
  loss_share: BasisPoints,       // the resident's
  refurbishment: Cents,
  home_value: Cents? = none,  // what the home would resell for on moving in
}

// The map has a letter for each contract.
pub const max_contracts = 26
pub type Contracts = List<Contract> where 1 <= it.size <= max_contracts

// The letter that stands for a contract on the map and in statements, by its place in the file.
pub fn letter(index: Int) -> Text {
  require 0 <= index < max_contracts

  "{Char(u8('A' + index))}"
}

// What the home is worth on moving in, as far as the file says.
pub fn Contract.likely_value(self) -> Cents { @home_value else @entry_price }

// The monthly fee after some anniversaries. Each adds the rise, rounded down to a cent.
pub spec fn risen_fee(first: Cents, yearly_rise: BasisPoints, years: Int) -> Int {
  claim result >= first

  if years <= 0 { return first }
  before = risen_fee(first, yearly_rise, years - 1)
  before + before * yearly_rise / 10_000
}

// Returns each year's monthly fee, or none if one would be too large to be an amount.
pub fn rising_fees(first: Cents, yearly_rise: BasisPoints) -> [Cents; max_years]? {
  claim if result is some(fees) {
    every year in 0..max_years { fees[year] == risen_fee(first, yearly_rise, year) }
  }

  claim (result is none)
    == any year in 0..max_years { risen_fee(first, yearly_rise, year) > max_cents }

  // The fee never falls, and never rises by more than the contract says.
  claim if result is some(fees) {
    every year in 1..max_years {
      0 <= (fees[year] - fees[year - 1]) * 10_000 <= fees[year - 1] * yearly_rise
    }
  }

  var fees: [Cents; max_years] = [first; max_years]
  for year in 1..max_years {
    prove fees[year - 1] + portion(fees[year - 1], rate_of(yearly_rise))
      == risen_fee(first, yearly_rise, year)
    fees[year] = try Cents.of(fees[year - 1] + portion(fees[year - 1], rate_of(yearly_rise)))
  }

  fees
}

// How many months of a year, counted from 0, someone has stayed when they leave.
pub fn months_stayed(year: Size, leaving: Month) -> Int { (leaving - 12 * year).clamp(0, 12) }

pub type FeesPaid = Int where 0 <= it <= max_months * max_cents

// The monthly fees for the part of a stay that falls in its first `years` years.
pub spec fn fees_in_years(contract: Contract, month: Month, years: Int) -> Int {
  require 0 <= years <= max_years

  if years == 0 { return 0 }
  last = years - 1
  fees_in_years(contract, month, last) + months_stayed(last, month) * contract.monthly_fees[last]
}

pub fn Contract.fees_paid(self, month: Month) -> FeesPaid {
  claim result == fees_in_years(self, month, max_years)

  var total = 0
  for year in 0..max_years { total += months_stayed(year, month) * @monthly_fees[year] }
  total
}

// What the departure fee's rate gains in a stay's first `years` years, before the cap.
pub spec fn rate_in_years(contract: Contract, month: Month, years: Int) -> Int {
  require 0 <= years <= max_years

  if years == 0 { return 0 }
  last = years - 1
  rate_in_years(contract, month, last)
    + months_stayed(last, month) * contract.departure_yearly[last]
}

pub fn Contract.departure_rate(self, month: Month) -> Rate {
  claim result
    == min(12 * @departure_start + rate_in_years(self, month, max_years), 12 * @departure_cap)

  var accrued: Int = rate_of(@departure_start)
  for year in 0..max_years {
    accrued += months_stayed(year, month) * @departure_yearly[year]
  }

  min(accrued, rate_of(@departure_cap))
}

// The least that the departure fee can be. A fee never passes its cap, even to reach its minimum.
pub fn Contract.least_fee(self) -> Cents {
  min(@departure_minimum, portion(@entry_price, rate_of(@departure_cap)))
}

// A contract as it stands in one leaving month, when only the resale price is still unknown.
pub data Terms {
  entry_price: Cents,
  fees_paid: FeesPaid,
  departure_base: FeeBase,
  departure_rate: Rate,
  least_fee: Cents,  // only for a fee on the entry price
  gain_rate: Rate,
  loss_rate: Rate,
  refurbishment: Cents,
}

pub fn Contract.terms(self, month: Month) -> Terms {
  Terms {
    entry_price: @entry_price,
    fees_paid: @fees_paid(month),
    departure_base: @departure_base,
    departure_rate: @departure_rate(month),
    least_fee: @least_fee(),
    gain_rate: rate_of(@gain_share),
    loss_rate: rate_of(@loss_share),
    refurbishment: @refurbishment,
  }
}

pub fn Terms.departure_fee(self, resale: Cents) -> Cents {
  match @departure_base {
    :entry => max(portion(@entry_price, @departure_rate), @least_fee)
    :resale => portion(resale, @departure_rate)
  }
}

// The resident's share of the gain, or of the loss, which is negative.
pub fn Terms.resale_share(self, resale: Cents) -> Int {
  if resale >= @entry_price {
    portion(resale - @entry_price, @gain_rate)
  } else {
    -portion(@entry_price - resale, @loss_rate)
  }
}

// All that the resident pays, less all that they get back, in cents. The entry price is paid and
// then returned, so it cancels out. A large enough gain makes the cost negative.
pub fn Terms.cost(self, resale: Cents) -> Int {
  @fees_paid + @departure_fee(resale) + @refurbishment - @resale_share(resale)
}

// The departure fee as the README gives it, in the contract's own figures.
pub spec fn fee_due(contract: Contract, month: Month, resale: Cents) -> Int {
  base = if contract.departure_base is :entry { contract.entry_price } else { resale }
  by_rate = base * contract.departure_rate(month) / (12 * 10_000)
  if contract.departure_base is :resale or by_rate >= contract.departure_minimum { return by_rate }
  min(contract.departure_minimum, base * contract.departure_cap / 10_000)
}

// The cost is the README's sum, in the contract's own percentages, each rounded down to a cent.
pub proof fn cost_follows_contract(contract: Contract, month: Month, resale: Cents) {
  spec entry = contract.entry_price
  spec paid_back = entry
    + max(resale - entry, 0) * contract.gain_share / 10_000
    - max(entry - resale, 0) * contract.loss_share / 10_000
    - fee_due(contract, month, resale)
    - contract.refurbishment
  claim contract.terms(month).cost(resale) == entry + contract.fees_paid(month) - paid_back
}

// Whether a fee is no more than the cap's percentage of the price that it's charged on.
pub spec fn is_within_cap(contract: Contract, resale: Cents, fee: Int) -> Bool {
  base = if contract.departure_base is :entry { contract.entry_price } else { resale }
  0 <= fee and fee * 10_000 <= base * contract.departure_cap
}

pub proof fn fee_never_passes_cap(contract: Contract, month: Month, resale: Cents) {
  claim is_within_cap(contract, resale, contract.terms(month).departure_fee(resale))
}

// No stay is short enough to escape a minimum that the cap allows.
pub proof fn fee_reaches_minimum(contract: Contract, month: Month, resale: Cents) {
  require contract.departure_base is :entry
  require is_within_cap(contract, resale, contract.departure_minimum)
  claim contract.terms(month).departure_fee(resale) >= contract.departure_minimum
}

// A minimum is never charged on top of the percentage, and a minimum of 0 changes nothing.
pub proof fn minimum_only_tops_up(contract: Contract, month: Month, resale: Cents) {
  spec fee = contract.terms(month).departure_fee(resale)
  spec without = Terms { ..contract.terms(month), least_fee: 0 }.departure_fee(resale)
  claim without <= fee <= max(without, contract.departure_minimum)
}

// At one resale price, staying longer never lowers the departure fee, or the total cost.
pub proof fn fee_never_falls(contract: Contract, earlier: Month, later: Month, resale: Cents) {
  require earlier <= later
  claim contract.terms(earlier).departure_fee(resale) <= contract.terms(later).departure_fee(resale)
  claim contract.terms(earlier).cost(resale) <= contract.terms(later).cost(resale)
}

proof fn years_gain_a_month(contract: Contract, month: Month, years: Int) {
  require 0 <= years <= max_years

  spec year = (month - 1) / 12
  claim fees_in_years(contract, month, years)
    == (if month == 1 { 0 } else { fees_in_years(contract, month - 1, years) })
      + if year < years { contract.monthly_fees[year] } else { 0 }
  claim rate_in_years(contract, month, years)
    == (if month == 1 { 0 } else { rate_in_years(contract, month - 1, years) })
      + if year < years { contract.departure_yearly[year] } else { 0 }

  if years > 0 { years_gain_a_month(contract, month, years - 1) }
}

// Each month adds one monthly fee, and a twelfth of its year's departure percentage until the cap.
pub proof fn each_month_adds_its_share(contract: Contract, month: Month) {
  spec year = (month - 1) / 12
  spec paid = if month == 1 { 0 } else { contract.terms(month - 1).fees_paid }
  spec rate = if month == 1 {
    12 * contract.departure_start
  } else {
    contract.terms(month - 1).departure_rate
  }

  claim contract.terms(month).fees_paid == paid + contract.monthly_fees[year]
  claim contract.terms(month).departure_rate
    == min(rate + contract.departure_yearly[year], 12 * contract.departure_cap)

  years_gain_a_month(contract, month, max_years)
}

// A resident is never charged for a gain, and never bears more than the whole of a loss.
pub proof fn resale_share_is_fair(terms: Terms, resale: Cents) {
  claim terms.resale_share(resale) <= max(resale - terms.entry_price, 0)
  claim terms.resale_share(resale) >= min(resale - terms.entry_price, 0)
}
