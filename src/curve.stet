// A contract's cost before it's rounded, as the resale price changes, with a leaving month in each
// SIMD lane. It's a straight line with one bend, at the entry price.
import ./contract {
  Contract, FeeBase, FeesPaid, Month, Terms, fees_in_years, max_months, max_years, rate_in_years,
}
import ./money { Cents, Rate, max_cents, rate_of, whole_rate }
import ./vector { lanes }

pub type Lane = Int where 0 <= it < lanes

// A cost before it's rounded, in units of one cent / whole_rate.
pub type Level = Int where -max_cents * whole_rate <= it <= above_any_level
pub type EntryLevel = Int where 0 <= it <= (max_months + 2) * max_cents * whole_rate
pub const above_any_level = (max_months + 4) * max_cents * whole_rate

// What a level gains for each cent of the resale price.
pub type Slope = Int where -whole_rate <= it <= whole_rate

// Rounding takes less than two cents off a cost, and adds less than one. So a contract whose level
// is this far below another's is sure to cost less.
pub const safe_lead = 3 * whole_rate

pub data Curve {
  fees_paid: [FeesPaid; lanes],
  departure_rate: [Rate; lanes],
  entry_level: [EntryLevel; lanes],  // when the home is resold at the entry price
  fee_slope: [Rate; lanes],          // 0 if the departure fee is on the entry price
  entry_price: Cents,
  departure_base: FeeBase,
  least_fee: Cents,
  gain_rate: Rate,
  loss_rate: Rate,
  refurbishment: Cents,
}

// Whether a curve is the contract's, and its last lane holds what has built up before `month`.
spec fn ends_before(curve: Curve, contract: Contract, month: Month) -> Bool {
  if curve.departure_base is :entry and curve.fee_slope != [0; lanes] { return false }
  if month > 1 { return curve.terms(lanes - 1) == contract.terms(month - 1) }
  curve.terms(lanes - 1) == Terms {
    ..contract.terms(1),
    fees_paid: 0,
    departure_rate: rate_of(contract.departure_start),
  }
}

// Returns a curve whose first `advance` starts at `month`.
pub fn Curve.before(contract: Contract, month: Month) -> Curve {
  claim ends_before(result, contract, month)

  (fees_paid, departure_rate): (FeesPaid, Rate) = if month == 1 {
    (0, rate_of(contract.departure_start))
  } else {
    (contract.fees_paid(month - 1), contract.departure_rate(month - 1))
  }

  Curve {
    fees_paid: [fees_paid; lanes],
    departure_rate: [departure_rate; lanes],
    entry_level: [0; lanes],
    fee_slope: [0; lanes],
    entry_price: contract.entry_price,
    departure_base: contract.departure_base,
    least_fee: contract.least_fee(),
    gain_rate: rate_of(contract.gain_share),
    loss_rate: rate_of(contract.loss_share),
    refurbishment: contract.refurbishment,
  }
}

// What the months from `first` to `last` add up to, given a monthly amount for each of their two
// years. Only those in the stay's first `years` years count.
spec fn span_total(first: Month, last: Month, this_year: Int, next_year: Int, years: Int) -> Int {
  (year, count) = ((first - 1) / 12, last - first + 1)
  early = min(count, 12 - (first - 1) % 12)
  (if year < years { early * this_year } else { 0 })
    + if year + 1 < years { (count - early) * next_year } else { 0 }
}

proof fn years_build_up(contract: Contract, first: Month, last: Month, years: Int) {
  require first <= last < first + 12, 0 <= years <= max_years
  claim fees_in_years(contract, last, years)
    == (if first == 1 { 0 } else { fees_in_years(contract, first - 1, years) }) + span_total(
      first,
      last,
      contract.monthly_fees[(first - 1) / 12],
      contract.monthly_fees[(last - 1) / 12],
      years,
    )
  claim rate_in_years(contract, last, years)
    == (if first == 1 { 0 } else { rate_in_years(contract, first - 1, years) }) + span_total(
      first,
      last,
      contract.departure_yearly[(first - 1) / 12],
      contract.departure_yearly[(last - 1) / 12],
      years,
    )

  if years > 0 { years_build_up(contract, first, last, years - 1) }
}

// Whether a curve is the contract's in `count` months from `first` on. Any spare lanes repeat the
// last of those.
pub spec fn covers(curve: Curve, contract: Contract, first: Month, count: Int) -> Bool {
  require 1 <= count, first + count - 1 <= max_months

  every lane in 0..lanes {
    curve.terms(lane) == contract.terms(first + min(lane, count - 1)) and follows_terms(curve, lane)
  }
}

inline fn Curve.advance(edit self, contract: Contract, first: Month, count: Size) {
  require 1 <= count <= lanes, first + count - 1 <= max_months
  claim if ends_before(old self, contract, first) { covers(self, contract, first, count) }

  // There are fewer lanes than months in a year, so they reach into two years at most.
  year = (first - 1) / 12
  next_year = (first + count - 2) / 12
  var early = [u8(0); lanes], late = [u8(0); lanes]
  for lane in 0..lanes {
    added = min(lane + 1, count)
    early[lane] = u8(min(added, 12 - (first - 1) % 12))
    late[lane] = u8(added - early[lane])
  }

  (paid, rate) = (@fees_paid[lanes - 1], @departure_rate[lanes - 1])
  (early_fee, late_fee) = (contract.monthly_fees[year], contract.monthly_fees[next_year])
  (early_rate, late_rate) = (contract.departure_yearly[year], contract.departure_yearly[next_year])
  cap = rate_of(contract.departure_cap)
  prove every lane in 0..lanes {
    if ends_before(self, contract, first) {
      month = first + min(lane, count - 1)
      contract.fees_paid(month) == paid + early[lane] * early_fee + late[lane] * late_fee
        and contract.departure_rate(month)
          == min(rate + early[lane] * early_rate + late[lane] * late_rate, cap)
    }
  } by {
    years_build_up(contract, first, first + min(lane, count - 1), max_years)
  }

  for lane in 0..lanes {
    @fees_paid[lane] = paid + early[lane] * early_fee + late[lane] * late_fee
  }

  for lane in 0..lanes {
    @departure_rate[lane] = min(rate + early[lane] * early_rate + late[lane] * late_rate, cap)
  }

  // A minimum doesn't depend on the resale price, so it lifts a curve without bending it.
  least = if @departure_base is :entry { @least_fee * whole_rate } else { 0 }
  for lane in 0..lanes {
    @entry_level[lane] = (@fees_paid[lane] + @refurbishment) * whole_rate
      + max(@entry_price * @departure_rate[lane], least)
  }

  if @departure_base is :resale { @fee_slope = @departure_rate }
}

// Whether each curve is its contract's, and is ready to move on to `month`.
pub spec fn all_end_before(curves: [Curve], contracts: [Contract], month: Month) -> Bool {
  curves.size == contracts.size
    and every index in 0..curves.size { ends_before(curves[index], contracts[index], month) }
}

// Moves curves that end just before `first` on to the next `count` months.
pub simd fn advance(edit curves: [Curve], contracts: [Contract], first: Month, count: Size) {
  require curves.size == contracts.size, 1 <= count <= lanes, first + count - 1 <= max_months
  proved require all_end_before(curves, contracts, first)
  claim every index in 0..curves.size { covers(curves[index], contracts[index], first, count) }
  claim if first + count <= max_months { all_end_before(curves, contracts, first + count) }

  for index, edit curve in curves { curve.advance(contracts[index], first, count) }
}

// The slope from `price` on, as far as the next bend.
pub inline fn Curve.slope(self, lane: Lane, price: Cents) -> Slope {
  @fee_slope[lane] - if price < @entry_price { @loss_rate } else { @gain_rate }
}

pub inline fn Curve.level(self, lane: Lane, price: Cents) -> Level {
  @entry_level[lane] + (price - @entry_price) * @slope(lane, price)
}

pub fn Curve.terms(self, lane: Lane) -> Terms {
  Terms {
    entry_price: @entry_price,
    fees_paid: @fees_paid[lane],
    departure_base: @departure_base,
    departure_rate: @departure_rate[lane],
    least_fee: @least_fee,
    gain_rate: @gain_rate,
    loss_rate: @loss_rate,
    refurbishment: @refurbishment,
  }
}

// Each curve's terms in one lane.
pub spec fn lane_terms(curves: [Curve], lane: Lane) -> [Terms] {
  opaque

  claim result.size == curves.size
  claim every index in 0..curves.size { result[index] == curves[index].terms(lane) }

  curves.map(curve => curve.terms(lane))
}

// Whether a lane's level and slope are those of its terms.
pub spec fn follows_terms(curve: Curve, lane: Lane) -> Bool {
  terms = curve.terms(lane)
  fixed = (terms.fees_paid + terms.refurbishment) * whole_rate
  least = if terms.departure_base is :entry { terms.least_fee * whole_rate } else { 0 }
  curve.entry_level[lane] == fixed + max(terms.entry_price * terms.departure_rate, least)
    and curve.fee_slope[lane]
      == if terms.departure_base is :resale { terms.departure_rate } else { 0 }
}

pub proof fn safe_lead_is_safe(leader: Curve, rival: Curve, lane: Lane, price: Cents) {
  require follows_terms(leader, lane), follows_terms(rival, lane)
  require leader.level(lane, price) + safe_lead <= rival.level(lane, price)
  claim leader.terms(lane).cost(price) < rival.terms(lane).cost(price)
}
