// Cuts each month's prices into stretches, and finds the contracts that could win in each. Several
// months are swept at once, one in each SIMD lane.
//
// Costs are straight lines but for a bend and their rounding. So a contract that leads safely at
// both ends of a stretch, and at each bend inside it, wins at every price between them.
part proofs/sweep

import masks
import ./contract { Terms, max_contracts }
import ./curve {
  Curve, Lane, Level, Slope, above_any_level, follows_terms, lane_terms, safe_lead,
  safe_lead_is_safe,
}
import ./grid { Prices }
import ./money { Cents, whole_rate }
import ./vector { lanes }
import ./wins { is_shortlist }

// One lane's prices whose indexes are in `start..end`. `contenders` has a bit for each contract
// that may be cheapest, or tie for that, at one of them.
pub data Stretch { lane: Lane, start: Size, end: Size, contenders: u64 }

// In each lane, the straight part of the curve that's lowest at the price `from`.
data Lead {
  from: [Cents; lanes],
  until: [Cents; lanes],
  level: [Level; lanes],
  slope: [Slope; lanes],
}

// A rival is safely behind if its level is at least this.
inline fn Lead.bar(self, lane: Lane, price: Cents) -> Int {
  @level[lane] + safe_lead + (price - @from[lane]) * @slope[lane]
}

inline fn find_lead(curves: [Curve], from: [Cents; lanes], limit: Cents) -> Lead {
  require curves.size >= 1
  claim result.from == from
  claim every lane in 0..lanes { min(from[lane], limit) <= result.until[lane] <= limit }
  claim every lane in 0..lanes {
    any index in 0..curves.size { is_leader(curves[index], result, lane) }
  }

  var level: [Level; lanes] = [above_any_level; lanes], slope: [Slope; lanes] = [0; lanes]
  var bend: [Cents; lanes] = [0; lanes]
  for seen, rival in curves {
    invariant every lane in 0..lanes {
      if seen == 0 {
        level[lane] == above_any_level
      } else {
        any index in 0..seen {
          level[lane] == curves[index].level(lane, from[lane])
            and slope[lane] == curves[index].slope(lane, from[lane])
            and bend[lane] == curves[index].entry_price
        }
      }
    }

    for lane in 0..lanes {
      rival_level = rival.level(lane, from[lane])
      is_lower = rival_level < level[lane]
      slope[lane] = if is_lower { rival.slope(lane, from[lane]) } else { slope[lane] }
      bend[lane] = if is_lower { rival.entry_price } else { bend[lane] }
      level[lane] = min(level[lane], rival_level)
    }
  }

  var until: [Cents; lanes] = [0; lanes]
  for lane in 0..lanes {
    until[lane] = if from[lane] < bend[lane] { min(bend[lane], limit) } else { limit }
  }

  Lead { from, until, level, slope }
}

// How far a rival is above the bar.
inline fn Lead.gap(self, rival: Curve, lane: Lane, price: Cents) -> Int {
  rival.level(lane, price) - @bar(lane, price)
}

// Returns a bit for each lane in which a rival starts safely behind, but doesn't stay there.
inline fn catching_up(rival: Curve, lead: Lead, until: [Cents; lanes]) -> u8 {
  claim every lane in 0..lanes {
    has_bit(result, lane)
      == (lead.gap(rival, lane, lead.from[lane]) >= 0
        and not is_behind_at_corners(rival, lead, lane, until[lane]))
  }

  var found: u8 = 0
  for lane in 0..lanes {
    (from, bend) = (lead.from[lane], rival.entry_price)
    is_close_at_bend = (from < bend) & (bend < until[lane]) & (lead.gap(rival, lane, bend) < 0)
    is_close_at_end = lead.gap(rival, lane, until[lane]) < 0
    catches_up = (lead.gap(rival, lane, from) >= 0) & (is_close_at_bend | is_close_at_end)
    found |= if catches_up { u8(1) << lane } else { 0 }
  }

  found
}

// Returns the last price at which a rival that catches up by `until` is still safely behind.
inline fn last_safe_price(rival: Curve, lead: Lead, lane: Lane, until: Cents) -> Cents {
  proved require lead.from[lane] <= until and lead.gap(rival, lane, lead.from[lane]) >= 0
  proved require not is_behind_at_corners(rival, lead, lane, until)
  claim lead.from[lane] <= result <= until and is_behind_at_corners(rival, lead, lane, result)

  (from, bend) = (lead.from[lane], rival.entry_price)
  is_past_bend = (from < bend) & (bend < until) & (lead.gap(rival, lane, bend) >= 0)
  start = if is_past_bend { bend } else { from }
  (gap, closing) = (lead.gap(rival, lane, start), lead.slope[lane] - rival.slope(lane, start))
  prove closing > 0
  distance = gap / closing
  start + distance
}

// In each lane where a rival starts safely behind, brings `until` back to where it still is.
inline fn stop_before(rival: Curve, lead: Lead, edit until: [Cents; lanes]) {
  proved require every lane in 0..lanes { lead.from[lane] <= until[lane] }
  claim every lane in 0..lanes { lead.from[lane] <= until[lane] <= (old until)[lane] }
  claim every lane in 0..lanes {
    if lead.gap(rival, lane, lead.from[lane]) >= 0 { stays_behind(rival, lead, lane, until[lane]) }
  }

  var left = u64(catching_up(rival, lead, until))
  while left != 0 {
    invariant every lane in 0..lanes { lead.from[lane] <= until[lane] <= (old until)[lane] }
    invariant every lane in 0..lanes {
      has_bit(left, lane)
        == (lead.gap(rival, lane, lead.from[lane]) >= 0
          and not is_behind_at_corners(rival, lead, lane, until[lane]))
    }

    lane = masks.first_set_bit(left)
    left = masks.clear_first_set_bit(left)
    until[lane] = last_safe_price(rival, lead, lane, until[lane])
  }

  prove every lane in 0..lanes {
    lead.gap(rival, lane, lead.from[lane]) < 0 or stays_behind(rival, lead, lane, until[lane])
  } by {
    corners_are_enough(rival, lead, lane, until[lane])
  }
}

// Returns each lane's contenders at the price `from`, and the last price up to which all the other
// contracts stay safely behind.
simd fn find_contenders(
  curves: [Curve],
  from: [Cents; lanes],
  limit: Cents,
) -> ([u64; lanes], [Cents; lanes]) {
  require 1 <= curves.size <= max_contracts, every lane in 0..lanes { from[lane] <= limit }
  claim every lane in 0..lanes { from[lane] <= result.1[lane] <= limit }
  claim every lane in 0..lanes {
    are_others_behind(curves, lane, result.0[lane], from[lane], result.1[lane])
  }

  lead = find_lead(curves, from, limit)
  var contenders = [u64(0); lanes], until = lead.until
  for index, rival in curves {
    invariant every lane in 0..lanes {
      from[lane] <= until[lane] <= lead.until[lane] and every done in 0..index {
        has_bit(contenders[lane], done) or stays_behind(curves[done], lead, lane, until[lane])
      }
    }

    for lane in 0..lanes {
      contenders[lane] |= if lead.gap(rival, lane, from[lane]) < 0 { u64(1) << index } else { 0 }
    }

    stop_before(rival, lead, edit until)
  }

  (contenders, until)
}

inline fn each_bit(mask: u64, visit: fn(Int)) {
  var left = mask
  while left != 0 {
    visit(masks.first_set_bit(left))
    left = masks.clear_first_set_bit(left)
  }
}

// Returns the last price, up to `until`, before a contender bends or two of them draw well apart.
// Stopping there keeps short the stretches whose every price has to be worked out.
fn close_until(curves: [Curve], lane: Lane, contenders: u64, from: Cents, until: Cents) -> Cents {
  proved require contenders != 0 and from <= until
  claim from <= result <= until

  var last = until, least_slope = whole_rate, most_slope = -whole_rate
  each_bit(contenders, index => {
    contender = curves[index]
    if from < contender.entry_price { last = min(last, contender.entry_price - 1) }
    least_slope = min(least_slope, contender.slope(lane, from))
    most_slope = max(most_slope, contender.slope(lane, from))
  })

  if least_slope == most_slope { return last }
  min(last, from + 2 * safe_lead / (most_slope - least_slope))
}

pub spec fn all_follow_terms(curves: [Curve]) -> Bool {
  every curve in curves {
    every lane in 0..lanes { follows_terms(curve, lane) }
  }
}

// Whether a stretch leaves out only contracts that cost more than a contender, at each of its
// prices.
pub spec fn keeps_cheapest(stretch: Stretch, terms: [Terms], prices: Prices) -> Bool {
  stretch.start < stretch.end <= prices.count() and every index in stretch.start..stretch.end {
    is_shortlist(terms, stretch.contenders, prices.at(index))
  }
}

// Hands out stretches that cover each price once, in each of its lanes. They're found in rounds,
// with one for each lane that has prices left.
pub type Sweep {
  pub readonly curves: [Curve],
  pub readonly prices: Prices,
  // the index of each lane's first price that isn't covered yet
  pub readonly starts: [Size; lanes],
  price_count: Size,
  // A lane that's idle waits at the limit, where it has no rivals to look for.
  from: [Cents; lanes],
  busy: u64,         // a bit for each lane that has prices left
  waiting: u64 = 0,  // a bit for each lane whose stretch in this round is still to come
  contenders: [u64; lanes] = [0; lanes],
  safe_until: [Cents; lanes] = [0; lanes],
}
  claim 1 <= @curves.size <= max_contracts and all_follow_terms(@curves)
  claim @price_count == @prices.count()
  claim every lane in 0..lanes {
    @starts[lane] <= @price_count and @from[lane] <= @prices.limit
  }
  claim every lane in 0..64 {
    has_bit(@busy, lane) == (lane < lanes and @starts[lane] < @price_count)
  }
  claim every lane in 0..lanes {
    if @starts[lane] < @price_count { @from[lane] == @prices.at(@starts[lane]) }
  }
  claim every lane in 0..64 {
    if has_bit(@waiting, lane) { has_bit(@busy, lane) }
  }
  claim every lane in 0..lanes {
    if has_bit(@waiting, lane) {
      @from[lane] <= @safe_until[lane] <= @prices.limit
        and are_others_behind(@curves, lane, @contenders[lane], @from[lane], @safe_until[lane])
    }
  }

// Starts at the first price in each of the first `count` lanes. The others have no prices to cover.
pub fn Sweep.new(curves: [Curve], count: Size, prices: Prices) -> Sweep {
  require 1 <= curves.size <= max_contracts, count <= lanes
  proved require all_follow_terms(curves)
  claim result.curves == curves and result.prices == prices
  claim every lane in 0..lanes {
    result.starts[lane] == if lane < count { 0 } else { prices.count() }
  }

  price_count = prices.count()
  var from: [Cents; lanes] = [prices.limit; lanes], starts: [Size; lanes] = [price_count; lanes]
  from[..count].fill(prices.first)
  starts[..count].fill(0)
  Sweep { curves, prices, starts, price_count, from, busy: (u64(1) << count) - 1 }
}

pub inline fn Sweep.next(edit self) -> Stretch? {
  claim @curves == old @curves and @prices == old @prices

  // A stretch starts where its lane's last one ended, so no price is missed or covered twice.
  claim if result is some(stretch) {
    stretch.start == (old @starts)[stretch.lane] and every lane in 0..lanes {
      @starts[lane] == if lane == stretch.lane { stretch.end } else { (old @starts)[lane] }
    }
  }

  claim (result is none) == every lane in 0..lanes { (old @starts)[lane] == @prices.count() }
  claim if result is none { @starts == old @starts }
  claim if result is some(stretch) {
    keeps_cheapest(stretch, lane_terms(@curves, stretch.lane), @prices)
  }

  if @waiting == 0 {
    if @busy == 0 { return none }
    (@contenders, @safe_until) = find_contenders(@curves, @from, @prices.limit)
    @waiting = @busy
  }

  lane = masks.first_set_bit(@waiting)
  (start, contenders) = (@starts[lane], @contenders[lane])
  proof leader_contends(@curves, lane, contenders, @from[lane], @safe_until[lane])
  until = if contenders.is_power_of_two() {
    @safe_until[lane]
  } else {
    close_until(@curves, lane, contenders, @from[lane], @safe_until[lane])
  }

  end = (until - @prices.first) / @prices.step + 1
  prove start < end <= @price_count
  prove every index in start..end {
    is_shortlist(lane_terms(@curves, lane), contenders, @prices.at(index))
  } by {
    behind_costs_more(@curves, lane, contenders, @from[lane], @safe_until[lane], @prices.at(index))
  }

  @starts[lane] = end
  @from[lane] = min(@prices.first + end * @prices.step, @prices.limit)
  @waiting = masks.clear_first_set_bit(@waiting)
  @busy ^= u64(Int(end == @price_count)) << lane
  Stretch { lane, start, end, contenders }
}
