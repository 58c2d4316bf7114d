// Why a contract that's behind at a stretch's corners can't win anywhere in it.
part of sweep

// Whether a curve runs a safe lead below the bar, from the lead's start to its end.
spec fn is_leader(leader: Curve, lead: Lead, lane: Lane) -> Bool {
  every price in lead.from[lane]..lead.until[lane] + 1 {
    leader.level(lane, price) + safe_lead == lead.bar(lane, price)
  }
}

spec fn stays_behind(rival: Curve, lead: Lead, lane: Lane, until: Cents) -> Bool {
  every price in lead.from[lane]..until + 1 { rival.level(lane, price) >= lead.bar(lane, price) }
}

proof fn line_stays_up(start: Int, slope: Int, at: Int, end: Int) {
  claim if 0 <= at <= end and start >= 0 and start + end * slope >= 0 { start + at * slope >= 0 }
}

// Whether a rival is safely behind at both ends of a stretch, and at its bend if that's inside.
spec fn is_behind_at_corners(rival: Curve, lead: Lead, lane: Lane, until: Cents) -> Bool {
  (from, bend) = (lead.from[lane], rival.entry_price)
  lead.gap(rival, lane, from) >= 0
    and lead.gap(rival, lane, until) >= 0
    and (not from < bend < until or lead.gap(rival, lane, bend) >= 0)
}

proof fn corners_are_enough(rival: Curve, lead: Lead, lane: Lane, until: Cents) {
  claim if is_behind_at_corners(rival, lead, lane, until) { stays_behind(rival, lead, lane, until) }

  if not is_behind_at_corners(rival, lead, lane, until) or until < lead.from[lane] { return }
  from = lead.from[lane]
  bend = rival.entry_price.clamp(from, until)
  (before, after) =
    (rival.slope(lane, from) - lead.slope[lane], rival.slope(lane, bend) - lead.slope[lane])
  prove every price in from..until + 1 { lead.gap(rival, lane, price) >= 0 } by {
    line_stays_up(lead.gap(rival, lane, from), before, price - from, bend - from)
    line_stays_up(lead.gap(rival, lane, bend), after, price - bend, until - bend)
  }
}

// Whether each curve that isn't a contender is safely behind the leader, from `from` to `until`.
spec fn is_ahead_of_others(
  curves: [Curve],
  leader: Int,
  lane: Lane,
  contenders: u64,
  from: Cents,
  until: Cents,
) -> Bool {
  0 <= leader < curves.size and every index in 0..curves.size {
    has_bit(contenders, index) or every price in from..until + 1 {
      curves[leader].level(lane, price) + safe_lead <= curves[index].level(lane, price)
    }
  }
}

spec fn are_others_behind(
  curves: [Curve],
  lane: Lane,
  contenders: u64,
  from: Cents,
  until: Cents,
) -> Bool {
  any leader in 0..curves.size {
    is_ahead_of_others(curves, leader, lane, contenders, from, until)
  }
}

proof fn leader_contends(curves: [Curve], lane: Lane, contenders: u64, from: Cents, until: Cents) {
  require are_others_behind(curves, lane, contenders, from, until), from <= until
  claim contenders != 0
}

proof fn behind_costs_more(
  curves: [Curve],
  lane: Lane,
  contenders: u64,
  from: Cents,
  until: Cents,
  price: Cents,
) {
  require all_follow_terms(curves), are_others_behind(curves, lane, contenders, from, until)
  require from <= price <= until
  claim is_shortlist(lane_terms(curves, lane), contenders, price)

  terms = lane_terms(curves, lane)
  prove every leader in 0..curves.size {
    if is_ahead_of_others(curves, leader, lane, contenders, from, until) {
      is_shortlist(terms, contenders, price)
    }
  } by {
    prove has_bit(contenders, leader)
    prove every index in 0..curves.size {
      has_bit(contenders, index) or terms[leader].cost(price) < terms[index].cost(price)
    } by {
      safe_lead_is_safe(curves[leader], curves[index], lane, price)
    }
  }
}
