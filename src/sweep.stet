// Cuts each month's prices into stretches, and finds the contracts that could win in each. Several
// months are swept at once, one in each SIMD lane.
//
// Costs are straight lines but for a bend and their rounding. So a contract that leads safely at
// both ends of a stretch, and at each bend inside it, wins at every price between them.
import masks
import ./curve { Curve, Lane, Level, Slope, above_any_level, safe_lead }
import ./grid { Prices }
import ./money { Cents, whole_rate }
import ./sheet { max_contracts }
import ./vector { lanes }

// One lane's prices whose indexes are in `start..end`. `contenders` has a bit for each contract
// that may be cheapest, or tie for that, at one of them.
pub data Stretch { lane: Lane, start: Size, end: Size, contenders: u64 }

// In each lane, the straight part of the curve that's lowest at the price `from`.
data Lead {
  from: [Cents; lanes],
  until: [Cents; lanes],
  level: [Level; lanes],
  slope: [Slope; lanes],
}

// A rival is safely behind if its level is at least this.
inline fn Lead.bar(self, lane: Lane, price: Cents) -> Int {
  @level[lane] + safe_lead + (price - @from[lane]) * @slope[lane]
}

// Whether a curve runs a safe lead below the bar, from the lead's start to its end.
spec fn is_leader(leader: Curve, lead: Lead, lane: Lane) -> Bool {
  every price in lead.from[lane]..lead.until[lane] + 1 {
    leader.level(lane, price) + safe_lead == lead.bar(lane, price)
  }
}

inline fn find_lead(curves: [Curve], from: [Cents; lanes], limit: Cents) -> Lead {
  require curves.size >= 1
  claim result.from == from
  claim every lane in 0..lanes { result.until[lane] >= min(from[lane], limit) }
  claim every lane in 0..lanes {
    any index in 0..curves.size { is_leader(curves[index], result, lane) }
  }

  var level: [Level; lanes] = [above_any_level; lanes], slope: [Slope; lanes] = [0; lanes]
  var bend: [Cents; lanes] = [0; lanes]
  for seen, rival in curves {
    invariant every lane in 0..lanes {
      if seen == 0 {
        level[lane] == above_any_level
      } else {
        any index in 0..seen {
          level[lane] == curves[index].level(lane, from[lane])
            and slope[lane] == curves[index].slope(lane, from[lane])
            and bend[lane] == curves[index].entry_price
        }
      }
    }

    for lane in 0..lanes {
      rival_level = rival.level(lane, from[lane])
      is_lower = rival_level < level[lane]
      slope[lane] = if is_lower { rival.slope(lane, from[lane]) } else { slope[lane] }
      bend[lane] = if is_lower { rival.entry_price } else { bend[lane] }
      level[lane] = min(level[lane], rival_level)
    }
  }

  var until: [Cents; lanes] = [0; lanes]
  for lane in 0..lanes {
    until[lane] = if from[lane] < bend[lane] { min(bend[lane], limit) } else { limit }
  }

  Lead { from, until, level, slope }
}

// How far a rival is above the bar.
inline fn Lead.gap(self, rival: Curve, lane: Lane, price: Cents) -> Int {
  rival.level(lane, price) - @bar(lane, price)
}

spec fn stays_behind(rival: Curve, lead: Lead, lane: Lane, until: Cents) -> Bool {
  every price in lead.from[lane]..until + 1 { rival.level(lane, price) >= lead.bar(lane, price) }
}

proof fn line_stays_up(start: Int, slope: Int, at: Int, end: Int) {
  claim if 0 <= at <= end and start >= 0 and start + end * slope >= 0 { start + at * slope >= 0 }
}

// Whether a rival is safely behind at both ends of a stretch, and at its bend if that's inside.
spec fn is_behind_at_corners(rival: Curve, lead: Lead, lane: Lane, until: Cents) -> Bool {
  (from, bend) = (lead.from[lane], rival.entry_price)
  lead.gap(rival, lane, from) >= 0
    and lead.gap(rival, lane, until) >= 0
    and (not from < bend < until or lead.gap(rival, lane, bend) >= 0)
}

proof fn corners_are_enough(rival: Curve, lead: Lead, lane: Lane, until: Cents) {
  claim if is_behind_at_corners(rival, lead, lane, until) { stays_behind(rival, lead, lane, until) }

  if not is_behind_at_corners(rival, lead, lane, until) or until < lead.from[lane] { return }
  from = lead.from[lane]
  bend = rival.entry_price.clamp(from, until)
  (before, after) =
    (rival.slope(lane, from) - lead.slope[lane], rival.slope(lane, bend) - lead.slope[lane])
  prove every price in from..until + 1 { lead.gap(rival, lane, price) >= 0 } by {
    line_stays_up(lead.gap(rival, lane, from), before, price - from, bend - from)
    line_stays_up(lead.gap(rival, lane, bend), after, price - bend, until - bend)
  }
}

// Returns a bit for each lane in which a rival starts safely behind, but doesn't stay there.
inline fn catching_up(rival: Curve, lead: Lead, until: [Cents; lanes]) -> u8 {
  claim every lane in 0..lanes {
    has_bit(result, lane)
      == (lead.gap(rival, lane, lead.from[lane]) >= 0
        and not is_behind_at_corners(rival, lead, lane, until[lane]))
  }

  var found: u8 = 0
  for lane in 0..lanes {
    (from, bend) = (lead.from[lane], rival.entry_price)
    is_close_at_bend = (from < bend) & (bend < until[lane]) & (lead.gap(rival, lane, bend) < 0)
    is_close_at_end = lead.gap(rival, lane, until[lane]) < 0
    catches_up = (lead.gap(rival, lane, from) >= 0) & (is_close_at_bend | is_close_at_end)
    found |= if catches_up { u8(1) << lane } else { 0 }
  }

  found
}

// Returns the last price at which a rival that catches up by `until` is still safely behind.
inline fn last_safe_price(rival: Curve, lead: Lead, lane: Lane, until: Cents) -> Cents {
  proved require lead.from[lane] <= until and lead.gap(rival, lane, lead.from[lane]) >= 0
  proved require not is_behind_at_corners(rival, lead, lane, until)
  claim lead.from[lane] <= result <= until and is_behind_at_corners(rival, lead, lane, result)

  (from, bend) = (lead.from[lane], rival.entry_price)
  is_past_bend = (from < bend) & (bend < until) & (lead.gap(rival, lane, bend) >= 0)
  start = if is_past_bend { bend } else { from }
  (gap, closing) = (lead.gap(rival, lane, start), lead.slope[lane] - rival.slope(lane, start))
  prove closing > 0
  distance = gap / closing
  start + distance
}

// In each lane where a rival starts safely behind, brings `until` back to where it still is.
inline fn stop_before(rival: Curve, lead: Lead, edit until: [Cents; lanes]) {
  proved require every lane in 0..lanes { lead.from[lane] <= until[lane] }
  claim every lane in 0..lanes { lead.from[lane] <= until[lane] <= (old until)[lane] }
  claim every lane in 0..lanes {
    if lead.gap(rival, lane, lead.from[lane]) >= 0 { stays_behind(rival, lead, lane, until[lane]) }
  }

  var left = u64(catching_up(rival, lead, until))
  while left != 0 {
    invariant every lane in 0..lanes { lead.from[lane] <= until[lane] <= (old until)[lane] }
    invariant every lane in 0..lanes {
      has_bit(left, lane)
        == (lead.gap(rival, lane, lead.from[lane]) >= 0
          and not is_behind_at_corners(rival, lead, lane, until[lane]))
    }

    lane = masks.first_set_bit(left)
    left = masks.clear_first_set_bit(left)
    until[lane] = last_safe_price(rival, lead, lane, until[lane])
  }

  prove every lane in 0..lanes {
    lead.gap(rival, lane, lead.from[lane]) < 0 or stays_behind(rival, lead, lane, until[lane])
  } by {
    corners_are_enough(rival, lead, lane, until[lane])
  }
}

// Returns each lane's contenders at the price `from`, and the last price up to which all the other
// contracts stay safely behind.
simd fn find_contenders(
  curves: [Curve],
  from: [Cents; lanes],
  limit: Cents,
) -> ([u64; lanes], [Cents; lanes]) {
  require 1 <= curves.size <= max_contracts, every lane in 0..lanes { from[lane] <= limit }
  claim every lane in 0..lanes {
    any leader in 0..curves.size {
      every index in 0..curves.size {
        has_bit(result.0[lane], index) or every price in from[lane]..result.1[lane] + 1 {
          curves[leader].level(lane, price) + safe_lead <= curves[index].level(lane, price)
        }
      }
    }
  }

  lead = find_lead(curves, from, limit)
  var contenders = [u64(0); lanes], until = lead.until
  for index, rival in curves {
    invariant every lane in 0..lanes {
      from[lane] <= until[lane] <= lead.until[lane] and every done in 0..index {
        has_bit(contenders[lane], done) or stays_behind(curves[done], lead, lane, until[lane])
      }
    }

    for lane in 0..lanes {
      contenders[lane] |= if lead.gap(rival, lane, from[lane]) < 0 { u64(1) << index } else { 0 }
    }

    stop_before(rival, lead, edit until)
  }

  (contenders, until)
}

pub inline fn each_bit(mask: u64, visit: fn(Int)) {
  var left = mask
  while left != 0 {
    visit(masks.first_set_bit(left))
    left = masks.clear_first_set_bit(left)
  }
}

// Returns the last price, up to `until`, before a contender bends or two of them draw well apart.
// Stopping there keeps short the stretches whose every price has to be worked out.
fn close_until(curves: [Curve], lane: Lane, contenders: u64, from: Cents, until: Cents) -> Cents {
  var last = until, least_slope = whole_rate, most_slope = -whole_rate
  each_bit(contenders, index => {
    contender = curves[index]
    if from < contender.entry_price { last = min(last, contender.entry_price - 1) }
    least_slope = min(least_slope, contender.slope(lane, from))
    most_slope = max(most_slope, contender.slope(lane, from))
  })

  if least_slope == most_slope { return last }
  min(last, from + 2 * safe_lead / (most_slope - least_slope))
}

// Visits stretches that cover each price once, in each of the first `count` lanes.
pub fn each_stretch(curves: [Curve], count: Size, prices: Prices, visit: fn(Stretch)) {
  require 1 <= curves.size <= max_contracts, count <= lanes

  // A lane that's idle waits at the limit, where it has no rivals to look for.
  var from: [Cents; lanes] = [prices.limit; lanes], starts: [Size; lanes] = [0; lanes]
  from[..count].fill(prices.first)
  price_count = prices.count()
  var busy = (u64(1) << count) - 1
  while busy != 0 {
    (contenders, safe_until) = find_contenders(curves, from, prices.limit)
    each_bit(busy, lane => {
      until = if contenders[lane].is_power_of_two() {
        safe_until[lane]
      } else {
        close_until(curves, lane, contenders[lane], from[lane], safe_until[lane])
      }

      end = (until - prices.first) / prices.step + 1
      visit(Stretch { lane, start: starts[lane], end, contenders: contenders[lane] })
      starts[lane] = end
      from[lane] = min(prices.first + end * prices.step, prices.limit)
      busy ^= u64(Int(end == price_count)) << lane
    })
  }
}
