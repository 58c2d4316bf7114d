// Counts wins where contracts are so close that rounding decides, from their exact amounts.
part proofs/close

import ./contract { Terms }
import ./grid { Prices, Step }
import ./money { Cents, Rate, whole_rate }
import ./tally { count_wins }
import ./vector { lanes }
import ./wins { Win, has_win, is_cheapest, wins_at, wins_between, wins_split }

// Returns the index of the contract that costs least, or none for a tie.
fn winner_at(terms: [Terms], resale: Cents) -> Int? {
  claim if result is some(winner) { 0 <= winner < terms.size }
  claim every contract in 0..terms.size {
    (result == contract) == is_cheapest(terms, contract, resale)
  }

  var least = Int.max_value(), winner: Int? = none
  for index, offer in terms {
    invariant if winner is some(found) { 0 <= found < index }
    invariant every seen in 0..index { least <= terms[seen].cost(resale) }
    invariant if index == 0 {
      least == Int.max_value()
    } else {
      any seen in 0..index { least == terms[seen].cost(resale) }
    }

    invariant every seen in 0..index {
      (winner == seen) == every other in 0..index {
        other == seen or terms[seen].cost(resale) < terms[other].cost(resale)
      }
    }

    cost = offer.cost(resale)
    if cost <= least {
      winner = if cost < least { index } else { none }
    }

    least = min(least, cost)
  }

  winner
}

// Adds to `wins` each contract's wins at the prices whose indexes are in `start..end`, `times`
// over. Most calls have only a few prices, so this and `award_wins` are inlined.
inline fn compare_each_price(
  terms: [Terms],
  prices: Prices,
  start: Size,
  end: Size,
  times: Size,
  kind: Win,
  edit wins: [Int],
) {
  require wins.size == terms.size, start <= end <= prices.count()
  claim every contract in 0..terms.size {
    wins[contract]
      == (old wins)[contract] + times * wins_between(terms, contract, prices, start, end, kind)
  }

  // Shared wins are seldom counted, so they have no shortcut for a few prices.
  if kind is :shared or end - start >= lanes {
    counted = count_wins(terms, prices, start, end, kind)
    for contract in 0..terms.size { wins[contract] += times * counted[contract] }
    return
  }

  // These wouldn't fill one vector.
  for at in start..end {
    invariant every contract in 0..terms.size {
      wins[contract]
        == (old wins)[contract] + times * wins_between(terms, contract, prices, start, at, kind)
    }

    if winner_at(terms, prices.at(at)) is some(winner) { wins[winner] += times }
  }
}

fn fee_rate(terms: Terms) -> Rate {
  if terms.departure_base is :resale { terms.departure_rate } else { 0 }
}

fn share_rate(terms: Terms, resale: Cents) -> Rate {
  if resale < terms.entry_price { terms.loss_rate } else { terms.gain_rate }
}

inline fn common_factor(factor: Int, rate: Rate) -> Int {
  require factor >= 1
  claim result >= 1 and divides(result, factor) and divides(result, rate)

  factor.gcd(rate)
}

// If the costs run parallel from `first` to `last`, only their rounding tells them apart. Returns
// after how many steps that repeats, or none if they don't.
fn period(terms: [Terms], first: Cents, last: Cents, step: Step) -> Size? {
  require terms.size >= 1
  claim if result is some(size) {
    size >= 1 and every offer in terms { keeps_pace(offer, terms[0], first, last, size * step) }
  }

  model = terms[0]
  var common: Int = whole_rate
  for seen, offer in terms {
    invariant common >= 1 and divides(common, whole_rate)

    // `common` only shrinks to one of its own factors, so it still suits the earlier offers.
    invariant every done in 0..seen { is_parallel(terms[done], model, first, last, common) }

    if first < offer.entry_price <= last { return none }
    (fee, share) = (fee_rate(offer), share_rate(offer, first))
    if fee - share != fee_rate(model) - share_rate(model, first) { return none }

    // A part that two contracts work out alike is rounded alike, and so cancels.
    if fee != fee_rate(model) {
      common = common_factor(common_factor(common_factor(common, fee), fee_rate(model)), share)
    } else if offer.entry_price != model.entry_price {
      common = common_factor(common, share)
    }
  }

  cents = whole_rate / common
  size = cents / cents.gcd(step)

  // Over a period, a rate that `common` divides adds a whole number of cents.
  prove divides(whole_rate, size * step * common)
  prove every offer in terms { keeps_pace(offer, model, first, last, size * step) } by {
    parallel_keeps_pace(offer, model, first, last, common, size * step)
  }

  size
}

// Compares one month's terms at the prices whose indexes are in `start..end`, and adds each
// contract's wins to `wins`.
pub inline fn award_wins(
  terms: [Terms],
  prices: Prices,
  start: Size,
  end: Size,
  kind: Win,
  edit wins: [Int],
) {
  require terms.size >= 1, wins.size == terms.size, start < end <= prices.count()
  claim every contract in 0..terms.size {
    wins[contract] == (old wins)[contract] + wins_between(terms, contract, prices, start, end, kind)
  }

  count = end - start
  if count < lanes {
    return compare_each_price(terms, prices, start, end, 1, kind, edit wins)
  }

  size = min(period(terms, prices.at(start), prices.at(end - 1), prices.step) else count, count)
  (repeats, cut) = (count / size, start + count % size)
  prove wins_repeat(terms, prices, start, end, size, kind) by {
    if size < count { pace_repeats_wins(terms, prices, start, end, size, kind) }
  }

  prove every contract in 0..terms.size {
    wins_between(terms, contract, prices, start, end, kind)
      == (repeats + 1) * wins_between(terms, contract, prices, start, cut, kind)
        + repeats * wins_between(terms, contract, prices, cut, start + size, kind)
  } by {
    periods_add_up(terms, contract, prices, start, end, size, repeats, cut, kind)
  }

  compare_each_price(terms, prices, start, cut, repeats + 1, kind, edit wins)
  compare_each_price(terms, prices, cut, start + size, repeats, kind, edit wins)
}
