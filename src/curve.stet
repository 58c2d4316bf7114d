// A contract's cost before it's rounded, as the resale price changes, with a leaving month in each
// SIMD lane. It's a straight line with one bend, at the entry price.
import ./contract { Contract, FeeBase, FeesPaid, Month, Terms, max_months, max_years }
import ./money { Cents, Rate, max_cents, rate_of, whole_rate }
import ./vector { lanes }

pub type Lane = Int where 0 <= it < lanes

// A cost before it's rounded, in units of one cent / whole_rate.
pub type Level = Int where -max_cents * whole_rate <= it <= above_any_level
pub type EntryLevel = Int where 0 <= it <= (max_months + 2) * max_cents * whole_rate
pub const above_any_level = (max_months + 4) * max_cents * whole_rate

// What a level gains for each cent of the resale price.
pub type Slope = Int where -whole_rate <= it <= whole_rate

// Rounding takes less than two cents off a cost, and adds less than one. So a contract whose level
// is this far below another's is sure to cost less.
pub const safe_lead = 3 * whole_rate

pub data Curve {
  fees_paid: [FeesPaid; lanes],
  departure_rate: [Rate; lanes],
  entry_level: [EntryLevel; lanes],  // when the home is resold at the entry price
  fee_slope: [Rate; lanes],          // 0 if the departure fee is on the entry price
  entry_price: Cents,
  departure_base: FeeBase,
  gain_rate: Rate,
  loss_rate: Rate,
  refurbishment: Cents,
}

// Returns a curve whose first `advance` starts at `month`.
pub fn Curve.before(contract: Contract, month: Month) -> Curve {
  (fees_paid, departure_rate): (FeesPaid, Rate) = if month == 1 {
    (0, rate_of(contract.departure_start))
  } else {
    (contract.fees_paid(month - 1), contract.departure_rate(month - 1))
  }

  Curve {
    fees_paid: [fees_paid; lanes],
    departure_rate: [departure_rate; lanes],
    entry_level: [0; lanes],
    fee_slope: [0; lanes],
    entry_price: contract.entry_price,
    departure_base: contract.departure_base,
    gain_rate: rate_of(contract.gain_share),
    loss_rate: rate_of(contract.loss_share),
    refurbishment: contract.refurbishment,
  }
}

// Moves curves that end just before `first` on to the next `count` months. Any spare lanes repeat
// the last of those.
pub simd fn advance(edit curves: [Curve], contracts: [Contract], first: Month, count: Size) {
  require curves.size == contracts.size, 1 <= count <= lanes, first + count - 1 <= max_months

  // There are fewer lanes than months in a year, so they reach into two years at most.
  year = (first - 1) / 12
  next_year = (first + count - 2) / 12
  var early = [u8(0); lanes], late = [u8(0); lanes]
  for lane in 0..lanes {
    added = min(lane + 1, count)
    early[lane] = u8(min(added, 12 - (first - 1) % 12))
    late[lane] = u8(added - early[lane])
  }

  for index, edit curve in curves {
    contract = contracts[index]
    (paid, rate) = (curve.fees_paid[lanes - 1], curve.departure_rate[lanes - 1])
    (early_fee, late_fee) = (contract.monthly_fees[year], contract.monthly_fees[next_year])
    (early_rate, late_rate) =
      (contract.departure_yearly[year], contract.departure_yearly[next_year])
    cap = rate_of(contract.departure_cap)
    for lane in 0..lanes {
      curve.fees_paid[lane] = paid + early[lane] * early_fee + late[lane] * late_fee
    }

    for lane in 0..lanes {
      curve.departure_rate[lane] =
        min(rate + early[lane] * early_rate + late[lane] * late_rate, cap)
    }

    for lane in 0..lanes {
      curve.entry_level[lane] = (curve.fees_paid[lane] + curve.refurbishment) * whole_rate
        + curve.entry_price * curve.departure_rate[lane]
    }

    if curve.departure_base is :resale { curve.fee_slope = curve.departure_rate }
  }
}

// The slope from `price` on, as far as the next bend.
pub inline fn Curve.slope(self, lane: Lane, price: Cents) -> Slope {
  @fee_slope[lane] - if price < @entry_price { @loss_rate } else { @gain_rate }
}

pub inline fn Curve.level(self, lane: Lane, price: Cents) -> Level {
  @entry_level[lane] + (price - @entry_price) * @slope(lane, price)
}

pub fn Curve.terms(self, lane: Lane) -> Terms {
  Terms {
    entry_price: @entry_price,
    fees_paid: @fees_paid[lane],
    departure_base: @departure_base,
    departure_rate: @departure_rate[lane],
    gain_rate: @gain_rate,
    loss_rate: @loss_rate,
    refurbishment: @refurbishment,
  }
}
