// Cuts each month's prices into stretches, and finds the contracts that could win in each. Several
// months are swept at once, one in each SIMD lane.
//
// Costs are straight lines but for a bend and their rounding. So a contract that leads safely at
// both ends of a stretch, and at each bend inside it, wins at every price between them.
import masks
import ./curve { Curve, Lane, Level, Slope, above_any_level, safe_lead }
import ./grid { Prices }
import ./money { Cents, whole_rate }
import ./sheet { max_contracts }
import ./vector { lanes }

// One lane's prices whose indexes are in `start..end`. `contenders` has a bit for each contract
// that may be cheapest, or tie for that, at one of them.
pub data Stretch { lane: Lane, start: Size, end: Size, contenders: u64 }

// In each lane, the straight part of the curve that's lowest at the price `from`.
data Lead {
  from: [Cents; lanes],
  until: [Cents; lanes],
  level: [Level; lanes],
  slope: [Slope; lanes],
}

// A rival is safely behind if its level is at least this.
inline fn Lead.bar(self, lane: Lane, price: Cents) -> Int {
  @level[lane] + safe_lead + (price - @from[lane]) * @slope[lane]
}

inline fn find_lead(curves: [Curve], from: [Cents; lanes], limit: Cents) -> Lead {
  var level: [Level; lanes] = [above_any_level; lanes], slope: [Slope; lanes] = [0; lanes]
  var bend: [Cents; lanes] = [0; lanes]
  for rival in curves {
    for lane in 0..lanes {
      rival_level = rival.level(lane, from[lane])
      is_lower = rival_level < level[lane]
      slope[lane] = if is_lower { rival.slope(lane, from[lane]) } else { slope[lane] }
      bend[lane] = if is_lower { rival.entry_price } else { bend[lane] }
      level[lane] = min(level[lane], rival_level)
    }
  }

  var until: [Cents; lanes] = [0; lanes]
  for lane in 0..lanes {
    until[lane] = if from[lane] < bend[lane] { min(bend[lane], limit) } else { limit }
  }

  Lead { from, until, level, slope }
}

// Returns each lane's contenders at the price `from`, and the last price up to which all the other
// contracts stay safely behind.
simd fn find_contenders(
  curves: [Curve],
  from: [Cents; lanes],
  limit: Cents,
) -> ([u64; lanes], [Cents; lanes]) {
  require curves.size <= max_contracts

  lead = find_lead(curves, from, limit)
  var contenders = [u64(0); lanes], until = lead.until
  for index, rival in curves {
    // A gap is how far the rival is above the bar.
    var first_gap = [0; lanes], bend_gap = [0; lanes], caught_up: u8 = 0
    for lane in 0..lanes {
      first_gap[lane] = rival.level(lane, from[lane]) - lead.bar(lane, from[lane])
      contenders[lane] |= if first_gap[lane] < 0 { u64(1) << index } else { 0 }
    }

    for lane in 0..lanes {
      has_bend = (from[lane] < rival.entry_price) & (rival.entry_price < until[lane])
      gap = rival.entry_level[lane] - lead.bar(lane, rival.entry_price)
      bend_gap[lane] = if has_bend { gap } else { first_gap[lane] }
    }

    for lane in 0..lanes {
      last_gap = rival.level(lane, until[lane]) - lead.bar(lane, until[lane])
      catches_up = (first_gap[lane] >= 0) & (min(bend_gap[lane], last_gap) < 0)
      caught_up |= if catches_up { u8(1) << lane } else { 0 }
    }

    each_bit(caught_up, lane => {
      is_past_bend = rival.entry_price < until[lane] and bend_gap[lane] >= 0
      price = if is_past_bend { max(from[lane], rival.entry_price) } else { from[lane] }
      gap = if is_past_bend { bend_gap[lane] } else { first_gap[lane] }
      until[lane] = price + gap / (lead.slope[lane] - rival.slope(lane, price))
    })
  }

  (contenders, until)
}

pub inline fn each_bit(mask: u64, visit: fn(Int)) {
  var left = mask
  while left != 0 {
    visit(masks.first_set_bit(left))
    left = masks.clear_first_set_bit(left)
  }
}

// Returns the last price, up to `until`, before a contender bends or two of them draw well apart.
// Stopping there keeps short the stretches whose every price has to be worked out.
fn close_until(curves: [Curve], lane: Lane, contenders: u64, from: Cents, until: Cents) -> Cents {
  var last = until, least_slope = whole_rate, most_slope = -whole_rate
  each_bit(contenders, index => {
    contender = curves[index]
    if from < contender.entry_price { last = min(last, contender.entry_price - 1) }
    least_slope = min(least_slope, contender.slope(lane, from))
    most_slope = max(most_slope, contender.slope(lane, from))
  })

  if least_slope == most_slope { return last }
  min(last, from + 2 * safe_lead / (most_slope - least_slope))
}

// Visits stretches that cover each price once, in each of the first `count` lanes.
pub fn each_stretch(curves: [Curve], count: Size, prices: Prices, visit: fn(Stretch)) {
  require 1 <= curves.size <= max_contracts, count <= lanes

  // A lane that's idle waits at the limit, where it has no rivals to look for.
  var from: [Cents; lanes] = [prices.limit; lanes], starts: [Size; lanes] = [0; lanes]
  from[..count].fill(prices.first)
  price_count = prices.count()
  var busy = (u64(1) << count) - 1
  while busy != 0 {
    (contenders, safe_until) = find_contenders(curves, from, prices.limit)
    each_bit(busy, lane => {
      until = if contenders[lane].is_power_of_two() {
        safe_until[lane]
      } else {
        close_until(curves, lane, contenders[lane], from[lane], safe_until[lane])
      }

      end = (until - prices.first) / prices.step + 1
      visit(Stretch { lane, start: starts[lane], end, contenders: contenders[lane] })
      starts[lane] = end
      from[lane] = min(prices.first + end * prices.step, prices.limit)
      busy ^= u64(Int(end == price_count)) << lane
    })
  }
}
