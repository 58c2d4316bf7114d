// Why it's enough to count one period, where costs run parallel.
part of close

spec fn divides(factor: Int, number: Int) -> Bool {
  opaque

  factor >= 1 and number % factor == 0
}

proof fn factor_of_factor(small: Int, large: Int, number: Int) {
  about divides(small, large), divides(large, number)
  claim if divides(small, large) and divides(large, number) { divides(small, number) }
}

// Whether an offer's cost has the model's slope from `first` to `last`, and `common` divides each
// rate whose rounding doesn't cancel between the two.
spec fn is_parallel(offer: Terms, model: Terms, first: Cents, last: Cents, common: Int) -> Bool {
  (fee, share) = (fee_rate(offer), share_rate(offer, first))
  not first < offer.entry_price <= last
    and fee - share == fee_rate(model) - share_rate(model, first)
    and if fee != fee_rate(model) {
      divides(common, fee) and divides(common, fee_rate(model)) and divides(common, share)
    } else {
      offer.entry_price == model.entry_price or divides(common, share)
    }
}

// Whether an offer costs the same amount more than the model at any two prices that are `distance`
// apart, from `first` to `last`.
spec fn keeps_pace(offer: Terms, model: Terms, first: Cents, last: Cents, distance: Int) -> Bool {
  opaque

  distance >= 0 and every price in first..last - distance + 1 {
    offer.cost(price + distance) - model.cost(price + distance)
      == offer.cost(price) - model.cost(price)
  }
}

// Over such a distance, an amount at this rate changes by a whole number of cents.
proof fn change_is_whole(rate: Int, common: Int, distance: Int) {
  require divides(common, rate), divides(whole_rate, distance * common)
  claim (distance * rate) % whole_rate == 0
}

proof fn parallel_at_price(
  offer: Terms,
  model: Terms,
  first: Cents,
  last: Cents,
  common: Int,
  low: Cents,
  high: Cents,
) {
  require is_parallel(offer, model, first, last, common), not first < model.entry_price <= last
  require first <= low <= high <= last, divides(whole_rate, (high - low) * common)
  claim offer.cost(high) - model.cost(high) == offer.cost(low) - model.cost(low)

  (fee, share) = (fee_rate(offer), share_rate(offer, first))
  if fee != fee_rate(model) {
    change_is_whole(fee, common, high - low)
    change_is_whole(fee_rate(model), common, high - low)
    change_is_whole(share, common, high - low)
    prove ((high - low) * share_rate(model, first)) % whole_rate == 0
  } else {
    if offer.entry_price != model.entry_price { change_is_whole(share, common, high - low) }
  }
}

proof fn parallel_keeps_pace(
  offer: Terms,
  model: Terms,
  first: Cents,
  last: Cents,
  common: Int,
  distance: Int,
) {
  require is_parallel(offer, model, first, last, common), not first < model.entry_price <= last
  require distance >= 0, divides(whole_rate, distance * common)
  claim keeps_pace(offer, model, first, last, distance)

  prove every price in first..last - distance + 1 {
    offer.cost(price + distance) - model.cost(price + distance)
      == offer.cost(price) - model.cost(price)
  } by {
    parallel_at_price(offer, model, first, last, common, price, price + distance)
  }
}

// Whether each price in `start..end` has the same winner as the one that's `size` steps before it.
spec fn wins_repeat(
  terms: [Terms],
  prices: Prices,
  start: Int,
  end: Int,
  size: Int,
  kind: Win,
) -> Bool {
  every contract in 0..terms.size {
    every index in start + size..end {
      wins_at(terms, contract, prices, index, kind)
        == wins_at(terms, contract, prices, index - size, kind)
    }
  }
}

proof fn same_gaps_same_winner(terms: [Terms], contract: Int, low: Cents, high: Cents, kind: Win) {
  require terms.size >= 1
  require every offer in terms {
    offer.cost(high) - terms[0].cost(high) == offer.cost(low) - terms[0].cost(low)
  }

  claim has_win(terms, contract, high, kind) == has_win(terms, contract, low, kind)
}

proof fn pace_repeats_wins(
  terms: [Terms],
  prices: Prices,
  start: Size,
  end: Size,
  size: Size,
  kind: Win,
) {
  require terms.size >= 1, start < end <= prices.count()
  require every offer in terms {
    keeps_pace(offer, terms[0], prices.at(start), prices.at(end - 1), size * prices.step)
  }

  claim wins_repeat(terms, prices, start, end, size, kind)

  prove every contract in 0..terms.size {
    every index in start + size..end {
      wins_at(terms, contract, prices, index, kind)
        == wins_at(terms, contract, prices, index - size, kind)
    }
  } by {
    same_gaps_same_winner(terms, contract, prices.at(index - size), prices.at(index), kind)
  }
}

// Any `size` prices in a row hold the same number of a contract's wins.
proof fn periods_are_alike(
  terms: [Terms],
  contract: Int,
  prices: Prices,
  start: Int,
  end: Int,
  size: Int,
  from: Int,
  kind: Win,
) {
  require wins_repeat(terms, prices, start, end, size, kind), 0 <= contract < terms.size
  require size >= 1, start <= from <= end - size
  decreases from - start
  claim wins_between(terms, contract, prices, from, from + size, kind)
    == wins_between(terms, contract, prices, start, start + size, kind)

  if from > start {
    periods_are_alike(terms, contract, prices, start, end, size, from - 1, kind)
  }
}

proof fn periods_add_up(
  terms: [Terms],
  contract: Int,
  prices: Prices,
  start: Int,
  end: Int,
  size: Int,
  repeats: Int,
  cut: Int,
  kind: Win,
) {
  require wins_repeat(terms, prices, start, end, size, kind), 0 <= contract < terms.size
  require size >= 1, repeats >= 0, start <= cut <= start + size, cut + repeats * size <= end
  decreases repeats
  claim wins_between(terms, contract, prices, start, cut + repeats * size, kind)
    == (repeats + 1) * wins_between(terms, contract, prices, start, cut, kind)
      + repeats * wins_between(terms, contract, prices, cut, start + size, kind)

  if repeats > 0 {
    from = cut + (repeats - 1) * size
    periods_add_up(terms, contract, prices, start, end, size, repeats - 1, cut, kind)
    periods_are_alike(terms, contract, prices, start, end, size, from, kind)
    wins_split(terms, contract, prices, start, from, from + size, kind)
    wins_split(terms, contract, prices, start, cut, start + size, kind)
  }
}
