// Works out costs with SIMD, with a resale price in each lane. The amounts are exactly those of
// `Terms.cost`.
//
// A cost has two parts that depend on the price: the departure fee, and the share of the gain or
// loss. Each takes a 64-bit multiplication and division, which vector units are slow at or lack.
// But the prices are evenly spaced, so each part is a straight line that's rounded down, and a lane
// can follow that line with an addition and a shift.
import ./contract { Terms }
import ./grid { Prices }
import ./money { Cents, max_cents, whole_rate }

pub const lanes = 8

// How many prices are worked on at a time. Several contracts' costs then fit in the L1 cache.
pub const tile_size = 512

// An amount times a rate, in units of one cent / whole_rate.
type Product = Int where -max_cents * whole_rate <= it <= max_cents * whole_rate + whole_rate

// An amount that changes evenly from one price to the next, before it's rounded down to a cent.
data Ramp { start: Product, rise: Product }

fn Ramp.at(self, step: Size) -> Int {
  require step < tile_size

  (@start + step * @rise).floor_div(whole_rate)
}

const fraction_bits = 32

// The part of a product that's less than a cent, as a binary fraction. It's rounded up, so a sum of
// these is never too small. Over a whole tile, the errors add up to far less than 1 / whole_rate,
// which is the nearest that the true sum can be below a whole cent. So no cent is ever wrong.
fn fraction(product: Product) -> Int {
  (product.floor_mod(whole_rate) << fraction_bits).ceil_div(whole_rate)
}

// What a lane holds for a ramp, after some steps.
spec fn lane_value(ramp: Ramp, step: Int) -> Int {
  cents = ramp.start.floor_div(whole_rate) + step * ramp.rise.floor_div(whole_rate)
  cents + ((fraction(ramp.start) + step * fraction(ramp.rise)) >> fraction_bits)
}

proof fn no_cent_is_wrong(ramp: Ramp, step: Size) {
  require step < tile_size
  claim lane_value(ramp, step) == ramp.at(step)
}

type Fixed = Int where 0 <= it <= 1000 * max_cents

// Sets each cost to `fixed` plus the two ramps.
simd fn fill_ramps(fixed: Fixed, fee: Ramp, share: Ramp, edit costs: [Int]) {
  require costs.size <= tile_size
  claim every step in 0..costs.size { costs[step] == fixed + fee.at(step) + share.at(step) }

  start = fixed + fee.start.floor_div(whole_rate) + share.start.floor_div(whole_rate)
  rise = fee.rise.floor_div(whole_rate) + share.rise.floor_div(whole_rate)
  (fee_start, fee_rise) = (fraction(fee.start), fraction(fee.rise))
  (share_start, share_rise) = (fraction(share.start), fraction(share.rise))

  var cents = [0; lanes], fee_parts = [0; lanes], share_parts = [0; lanes]
  for lane in 0..lanes {
    cents[lane] = start + lane * rise
    fee_parts[lane] = fee_start + lane * fee_rise
    share_parts[lane] = share_start + lane * share_rise
  }

  // Overflow checks would make this loop several times slower, so it uses `+%`. The invariants show
  // that nothing wraps.
  var at: Size = 0
  while at + lanes <= costs.size {
    invariant every lane in 0..lanes {
      cents[lane] == start + (at + lane) * rise
        and fee_parts[lane] == fee_start + (at + lane) * fee_rise
        and share_parts[lane] == share_start + (at + lane) * share_rise
    }

    for lane in 0..lanes {
      invariant every step in 0..at + lane { costs[step] == fixed + fee.at(step) + share.at(step) }

      carried = (fee_parts[lane] >> fraction_bits) + (share_parts[lane] >> fraction_bits)
      prove cents[lane] + carried == fixed + fee.at(at + lane) + share.at(at + lane) by {
        no_cent_is_wrong(fee, at + lane)
        no_cent_is_wrong(share, at + lane)
      }

      costs[at + lane] = cents[lane] +% carried
    }

    for lane in 0..lanes {
      cents[lane] = cents[lane] +% lanes * rise
      fee_parts[lane] = fee_parts[lane] +% lanes * fee_rise
      share_parts[lane] = share_parts[lane] +% lanes * share_rise
    }

    at += lanes
  }

  for step in at..costs.size { costs[step] = fixed + fee.at(step) + share.at(step) }
}

fn fee_ramp(terms: Terms, first: Cents, step: Cents) -> Ramp {
  match terms.departure_base {
    :entry => Ramp {
      start: max(terms.entry_price * terms.departure_rate, terms.least_fee * whole_rate),
      rise: 0,
    }
    :resale => Ramp { start: first * terms.departure_rate, rise: step * terms.departure_rate }
  }
}

// Fills in the costs at prices that are all below the entry price, or else all at or above it.
fn fill_side(terms: Terms, first: Cents, step: Cents, edit costs: [Int]) {
  require 1 <= costs.size <= tile_size
  proved require first + (costs.size - 1) * step <= max_cents
  proved require first >= terms.entry_price or first + (costs.size - 1) * step < terms.entry_price
  claim every at in 0..costs.size { costs[at] == terms.cost(first + at * step) }

  change = terms.entry_price - first
  share = if change > 0 {
    Ramp { start: change * terms.loss_rate, rise: -step * terms.loss_rate }
  } else {
    // A gain is rounded down and then subtracted, which is the same as rounding its negative up.
    Ramp { start: change * terms.gain_rate + whole_rate - 1, rise: -step * terms.gain_rate }
  }

  fill_ramps(terms.fees_paid + terms.refurbishment, fee_ramp(terms, first, step), share, edit costs)
}

// Fills in the costs at the prices from index `start` on.
pub fn fill_costs(terms: Terms, prices: Prices, start: Size, edit costs: [Int]) {
  require 1 <= costs.size <= tile_size, start + costs.size <= prices.count()
  claim every at in 0..costs.size { costs[at] == terms.cost(prices.at(start + at)) }

  first = prices.at(start)
  losses = min(max(terms.entry_price - first, 0).ceil_div(prices.step), costs.size)
  if losses > 0 { fill_side(terms, first, prices.step, edit costs[..losses]) }
  if losses < costs.size {
    fill_side(terms, prices.at(start + losses), prices.step, edit costs[losses..])
  }
}
