// Why the stretches' wins add up to those of working out every price.
part of contest

spec fn are_rising(indexes: [Size]) -> Bool {
  every later in 0..indexes.size {
    every earlier in 0..later { indexes[earlier] < indexes[later] }
  }
}

// Whether `indexes` has each of the contenders below `seen` once, and `listed` has their terms.
spec fn lists_contenders(
  indexes: [Size],
  listed: [Terms],
  terms: [Terms],
  contenders: u64,
  seen: Int,
) -> Bool {
  indexes.size == listed.size
    and are_rising(indexes)
    and (every at, index in indexes {
      index < min(seen, terms.size) and has_bit(contenders, index) and listed[at] == terms[index]
    })
    and every contract in 0..min(seen, 64) {
      not has_bit(contenders, contract) or indexes.has(contract)
    }
}

spec fn is_shortlist_between(
  terms: [Terms],
  contenders: u64,
  prices: Prices,
  start: Int,
  end: Int,
) -> Bool {
  0 <= start
    and end <= prices.count()
    and every index in start..end { is_shortlist(terms, contenders, prices.at(index)) }
}

proof fn contender_wins_at(
  indexes: [Size],
  listed: [Terms],
  terms: [Terms],
  contenders: u64,
  resale: Cents,
  at: Int,
  kind: Win,
) {
  require lists_contenders(indexes, listed, terms, contenders, 64), 0 <= at < indexes.size
  require is_shortlist(terms, contenders, resale)
  claim has_win(listed, at, resale, kind) == has_win(terms, indexes[at], resale, kind)

  if is_cheapest(listed, at, resale) {
    prove every other in 0..terms.size {
      if has_bit(contenders, other) and other != indexes[at] {
        listed[at].cost(resale) < terms[other].cost(resale)
      }
    }
  }
}

// To beat the other contenders is to beat every other contract.
proof fn contender_wins_alike(
  indexes: [Size],
  listed: [Terms],
  terms: [Terms],
  contenders: u64,
  prices: Prices,
  start: Int,
  end: Int,
  at: Int,
  kind: Win,
) {
  require lists_contenders(indexes, listed, terms, contenders, 64), 0 <= at < indexes.size
  require is_shortlist_between(terms, contenders, prices, start, end)
  decreases end - start
  claim wins_between(listed, at, prices, start, end, kind)
    == wins_between(terms, indexes[at], prices, start, end, kind)

  if start < end {
    contender_wins_alike(indexes, listed, terms, contenders, prices, start, end - 1, at, kind)
    contender_wins_at(indexes, listed, terms, contenders, prices.at(end - 1), at, kind)
  }
}

proof fn outsider_wins_none(
  terms: [Terms],
  contenders: u64,
  prices: Prices,
  start: Int,
  end: Int,
  contract: Int,
  kind: Win,
) {
  require is_shortlist_between(terms, contenders, prices, start, end),
    not has_bit(contenders, contract)
  decreases end - start
  claim wins_between(terms, contract, prices, start, end, kind) == 0

  if start < end {
    outsider_wins_none(terms, contenders, prices, start, end - 1, contract, kind)
  }
}

proof fn lone_contender_wins_all(
  terms: [Terms],
  contenders: u64,
  winner: Int,
  prices: Prices,
  start: Int,
  end: Int,
  contract: Int,
  kind: Win,
) {
  require start >= end or is_shortlist_between(terms, contenders, prices, start, end)
  require 0 <= winner < terms.size,
    every bit in 0..64 { has_bit(contenders, bit) == (bit == winner) }
  decreases end - start
  claim wins_between(terms, contract, prices, start, end, kind)
    == if contract == winner and kind is :outright { max(end - start, 0) } else { 0 }

  if start < end {
    lone_contender_wins_all(terms, contenders, winner, prices, start, end - 1, contract, kind)
    unfold is_shortlist(terms, contenders, prices.at(end - 1))
  }
}

spec fn has_same_bands(before: Column, after: Column) -> Bool {
  after.contract_count == before.contract_count
    and after.side_count == before.side_count
    and after.band_size == before.band_size
    and after.kind == before.kind
    and after.slots() == before.slots()
}

// Whether a column has gained just the wins at the prices whose indexes are in `start..end`, each
// in its own band.
spec fn adds_wins(
  before: Column,
  after: Column,
  terms: [Terms],
  prices: Prices,
  start: Int,
  end: Int,
) -> Bool {
  has_same_bands(before, after) and every contract in 0..before.contract_count {
    every band in 0..before.slots() {
      after.wins(contract, band)
        == before.wins(contract, band) + wins_between(
          terms,
          contract,
          prices,
          max(start, before.start(band)),
          min(end, before.start(band + 1)),
          before.kind,
        )
    }
  }
}

// Wins in a band's part of `start..end` can be split at any index.
proof fn band_wins_split(
  terms: [Terms],
  contract: Int,
  prices: Prices,
  low: Int,
  high: Int,
  start: Int,
  middle: Int,
  end: Int,
  kind: Win,
) {
  require start <= middle <= end
  claim wins_between(terms, contract, prices, max(start, low), min(end, high), kind)
    == wins_between(terms, contract, prices, max(start, low), min(middle, high), kind)
      + wins_between(terms, contract, prices, max(middle, low), min(end, high), kind)
}

proof fn added_wins_join(
  before: Column,
  between: Column,
  after: Column,
  terms: [Terms],
  prices: Prices,
  start: Int,
  middle: Int,
  end: Int,
) {
  require adds_wins(before, between, terms, prices, start, middle),
    adds_wins(between, after, terms, prices, middle, end)
  require start <= middle <= end
  claim adds_wins(before, after, terms, prices, start, end)
}

// A contract's wins in `low..high` in the first `count` lanes, as far as each has been swept.
spec fn swept_wins(
  curves: [Curve],
  count: Int,
  starts: [Size; lanes],
  contract: Int,
  prices: Prices,
  low: Int,
  high: Int,
  kind: Win,
) -> Int {
  if not 1 <= count <= lanes { return 0 }
  swept_wins(curves, count - 1, starts, contract, prices, low, high, kind) + wins_between(
    lane_terms(curves, count - 1),
    contract,
    prices,
    low,
    min(starts[count - 1], high),
    kind,
  )
}

spec fn has_swept(
  before: Column,
  after: Column,
  curves: [Curve],
  count: Int,
  prices: Prices,
  starts: [Size; lanes],
) -> Bool {
  has_same_bands(before, after) and every contract in 0..before.contract_count {
    every band in 0..before.slots() {
      after.wins(contract, band)
        == before.wins(contract, band) + swept_wins(
          curves,
          count,
          starts,
          contract,
          prices,
          before.start(band),
          before.start(band + 1),
          before.kind,
        )
    }
  }
}

proof fn all_is_swept(
  before: Column,
  after: Column,
  curves: [Curve],
  count: Int,
  prices: Prices,
  starts: [Size; lanes],
) {
  require 0 <= count <= lanes, every lane in 0..count { starts[lane] == before.side_count }
  require has_swept(before, after, curves, count, prices, starts)
  claim every contract in 0..before.contract_count {
    every band in 0..before.slots() {
      after.wins(contract, band)
        == before.wins(contract, band) + wins_in_lanes(
          curves,
          count,
          contract,
          prices,
          before.start(band),
          before.start(band + 1),
          before.kind,
        )
    }
  }
}

spec fn moves_one_lane(earlier: [Size; lanes], later: [Size; lanes], stretch: Stretch) -> Bool {
  earlier[stretch.lane] == stretch.start <= stretch.end and every lane in 0..lanes {
    later[lane] == if lane == stretch.lane { stretch.end } else { earlier[lane] }
  }
}

proof fn one_lane_moves(
  curves: [Curve],
  count: Int,
  earlier: [Size; lanes],
  later: [Size; lanes],
  stretch: Stretch,
  contract: Int,
  prices: Prices,
  low: Int,
  high: Int,
  kind: Win,
) {
  require 0 <= count <= lanes, low >= 0, moves_one_lane(earlier, later, stretch)

  spec terms = lane_terms(curves, stretch.lane)
  claim swept_wins(curves, count, later, contract, prices, low, high, kind)
    == swept_wins(curves, count, earlier, contract, prices, low, high, kind)
      + if stretch.lane < count {
        wins_between(terms, contract, prices, max(stretch.start, low), min(stretch.end, high), kind)
      } else {
        0
      }

  if count > 0 {
    one_lane_moves(curves, count - 1, earlier, later, stretch, contract, prices, low, high, kind)
  }

  band_wins_split(terms, contract, prices, low, high, 0, stretch.start, stretch.end, kind)
}

proof fn stretch_is_swept(
  before: Column,
  between: Column,
  after: Column,
  curves: [Curve],
  count: Int,
  prices: Prices,
  earlier: [Size; lanes],
  later: [Size; lanes],
  stretch: Stretch,
) {
  require stretch.lane < count <= lanes, moves_one_lane(earlier, later, stretch)
  require has_swept(before, between, curves, count, prices, earlier)
  require adds_wins(
    between,
    after,
    lane_terms(curves, stretch.lane),
    prices,
    stretch.start,
    stretch.end,
  )
  claim has_swept(before, after, curves, count, prices, later)

  prove every contract in 0..before.contract_count {
    every band in 0..before.slots() {
      after.wins(contract, band)
        == before.wins(contract, band) + swept_wins(
          curves,
          count,
          later,
          contract,
          prices,
          before.start(band),
          before.start(band + 1),
          before.kind,
        )
    }
  } by {
    one_lane_moves(
      curves,
      count,
      earlier,
      later,
      stretch,
      contract,
      prices,
      before.start(band),
      before.start(band + 1),
      before.kind,
    )
  }
}
