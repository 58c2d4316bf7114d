// Works out homes' values and costs with SIMD, with a growth rate in each lane. The amounts are
// exactly those of `changed` and `Terms.cost`.
//
// Resale prices aren't evenly spaced from one rate to the next, so a lane can't follow a line as it
// does in vector.stet. It has to multiply and divide, and vector units only do that well in 32
// bits.
import cpu/simd512
import ./contract { Terms }
import ./growth { Growth, Twelfths, changed }
import ./money { Cents, Rate, max_cents, portion, whole_rate }

// Multiplies in one instruction, where two Ints would take several.
inline fn short_product(one: Size, other: Size) -> Int { Int(u64(u32(one)) * u64(u32(other))) }

// Divides by `whole_rate`, which is 64 x 1,875. The first factor is shifted out, so that what's
// left fits in 32 bits, and can be multiplied by the reciprocal of the second.
inline fn over_whole_rate(number: Cents) -> Size {
  claim result == number / whole_rate

  short_product(number >> 6, (1 << 42).ceil_div(whole_rate >> 6)) >> 42
}

// Splits the amount at a multiple of `whole_rate`, whose portion needs no rounding.
inline fn lane_portion(amount: Cents, rate: Rate) -> Int {
  claim result == portion(amount, rate)

  wholes = over_whole_rate(amount)
  rest = amount - short_product(wholes, whole_rate)
  short_product(wholes, rate) + over_whole_rate(short_product(rest, rate))
}

// The value mustn't become too large to be an amount.
inline fn lane_changed(value: Cents, growth: Growth, twelfths: Twelfths) -> Cents {
  claim result == changed(value, growth, twelfths)

  size = lane_portion(value, growth.abs() * twelfths)
  if growth < 0 { value - size } else { value + size }
}

// A month's terms as plain numbers. The loop isn't vectorized if it reads a `Terms` itself.
data LaneTerms {
  fixed: Size,  // all that doesn't depend on the resale price
  entry_price: Cents,
  fee_rate: Rate,  // 0 if the departure fee is on the entry price
  gain_rate: Rate,
  loss_rate: Rate,
}

inline fn LaneTerms.new(terms: Terms) -> LaneTerms {
  // At a resale price of 0, a fee on the entry price is what it always is, and a fee on the resale
  // price is 0. `fee_rate` counts that one instead.
  fixed_fee = terms.departure_fee(0)
  LaneTerms {
    fixed: terms.fees_paid + terms.refurbishment + fixed_fee,
    entry_price: terms.entry_price,
    fee_rate: if terms.departure_base is :resale { terms.departure_rate } else { 0 },
    gain_rate: terms.gain_rate,
    loss_rate: terms.loss_rate,
  }
}

inline fn LaneTerms.cost(self, resale: Cents) -> Int {
  is_gain = resale >= @entry_price
  share = lane_portion((resale - @entry_price).abs(), if is_gain { @gain_rate } else { @loss_rate })
  @fixed + lane_portion(resale, @fee_rate) + if is_gain { -share } else { share }
}

// Moves a home's value at each rate on by a year.
pub simd fn pass_anniversary(edit values: [Cents], growths: [Growth]) {
  require growths.size == values.size
  claim every at in 0..values.size { values[at] == changed((old values)[at], growths[at], 12) }

  simd512.enable()
  for at in 0..values.size { values[at] = lane_changed(values[at], growths[at], 12) }
}

// Whether `cost` is that of leaving under these terms, with the home resold for `resale`.
pub spec fn is_cost_at(cost: Int, terms: Terms, resale: Int) -> Bool {
  0 <= resale <= max_cents and cost == terms.cost(resale)
}

// Fills in the cost at each rate, some months after the anniversary that `values` are for.
pub simd fn fill_growth_costs(
  terms: Terms,
  values: [Cents],
  growths: [Growth],
  months: Twelfths,
  edit costs: [Int],
) {
  require values.size == costs.size, growths.size == costs.size
  claim every at in 0..costs.size {
    is_cost_at(costs[at], terms, changed(values[at], growths[at], months))
  }

  simd512.enable()
  lane_terms = LaneTerms(terms)
  for at in 0..costs.size {
    costs[at] = lane_terms.cost(lane_changed(values[at], growths[at], months))
  }
}
