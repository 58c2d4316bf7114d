// Counts wins where contracts are so close that rounding decides, from their exact amounts.
import ./contract { Terms }
import ./grid { Prices }
import ./money { Cents, Rate, whole_rate }
import ./tally { count_wins }
import ./vector { lanes }

// Returns the index of the contract that costs least, or none for a tie.
fn winner_at(terms: [Terms], resale: Cents) -> Int? {
  var least = Int.max_value(), winner: Int? = none
  for index, offer in terms {
    cost = offer.cost(resale)
    if cost <= least {
      winner = if cost < least { index } else { none }
    }

    least = min(least, cost)
  }

  winner
}

// Gives `award` each contract's wins at the prices whose indexes are in `start..end`.
fn compare_each_price(terms: [Terms], prices: Prices, start: Size, end: Size, award: fn(Int, Int)) {
  if end - start >= lanes {
    for index, wins in count_wins(terms, prices, start, end).wins { award(index, wins) }
    return
  }

  // These wouldn't fill one vector.
  for at in start..end {
    if winner_at(terms, prices.at(at)) is some(winner) { award(winner, 1) }
  }
}

fn fee_rate(terms: Terms) -> Rate {
  if terms.departure_base is :resale { terms.departure_rate } else { 0 }
}

fn share_rate(terms: Terms, resale: Cents) -> Rate {
  if resale < terms.entry_price { terms.loss_rate } else { terms.gain_rate }
}

// If the costs run parallel from `first` to `last`, only their rounding tells them apart. Returns
// after how many steps that repeats, or none if they don't.
fn period(terms: [Terms], first: Cents, last: Cents, step: Cents) -> Size? {
  model = terms[0]
  var common: Int = whole_rate
  for offer in terms {
    if first < offer.entry_price <= last { return none }
    (fee, share) = (fee_rate(offer), share_rate(offer, first))
    if fee - share != fee_rate(model) - share_rate(model, first) { return none }

    // A part that two contracts work out alike is rounded alike, and so cancels.
    if fee != fee_rate(model) {
      common = common.gcd(fee).gcd(fee_rate(model)).gcd(share)
    } else if offer.entry_price != model.entry_price {
      common = common.gcd(share)
    }
  }

  cents = whole_rate / common
  cents / cents.gcd(step)
}

// Compares one month's terms at the prices whose indexes are in `start..end`. It calls `award` with
// an index into `terms` and a number of wins, perhaps several times for one contract.
pub fn award_wins(terms: [Terms], prices: Prices, start: Size, end: Size, award: fn(Int, Int)) {
  require terms.size >= 1, start < end <= prices.count()

  count = end - start
  if count < lanes { return compare_each_price(terms, prices, start, end, award) }

  size = min(period(terms, prices.at(start), prices.at(end - 1), prices.step) else count, count)
  (repeats, cut) = (count / size, start + count % size)
  compare_each_price(terms, prices, start, cut, (index, wins) => award(index, wins * (repeats + 1)))
  compare_each_price(
    terms,
    prices,
    cut,
    start + size,
    (index, wins) => award(index, wins * repeats),
  )
}
