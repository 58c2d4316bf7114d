// Counts the wins in a few months, stretch by stretch, into a column of the map.
part proofs/contest

import masks
import ./close { award_wins }
import ./column { Column }
import ./contract { Terms }
import ./curve { Curve, Lane, lane_terms }
import ./grid { Prices }
import ./money { Cents }
import ./sweep { Stretch, Sweep, all_follow_terms, keeps_cheapest }
import ./vector { lanes }
import ./wins { Win, has_win, is_cheapest, is_shortlist, wins_between }

// Scratch space for the contenders in a stretch.
pub type Contest { indexes: List<Size> = [], terms: List<Terms> = [], wins: List<Int> = [] }

pub fn Contest.new() -> Contest { Contest {} }

inline fn Contest.gather(edit self, curves: [Curve], lane: Lane, contenders: u64) {
  claim lists_contenders(@indexes, @terms, lane_terms(curves, lane), contenders, 64)

  @indexes.clear()
  @terms.clear()
  var left = contenders
  spec var seen = 0
  while left != 0 {
    invariant every bit in 0..64 {
      has_bit(left, bit) == (bit >= seen and has_bit(contenders, bit))
    }

    invariant lists_contenders(@indexes, @terms, lane_terms(curves, lane), contenders, seen)

    index = masks.first_set_bit(left)
    left = masks.clear_first_set_bit(left)
    @indexes.push(index)
    @terms.push(curves[index].terms(lane))
    spec seen = index + 1
  }
}

// Counts the contenders' wins at some prices that are all in one band.
inline fn Contest.settle_band(
  edit self,
  prices: Prices,
  band: Size,
  start: Size,
  end: Size,
  edit column: Column,
) {
  proved require @indexes.size == @terms.size and are_rising(@indexes)
  claim @indexes == old @indexes and @terms == old @terms
  claim every slot in 0..column.slots() {
    every at in 0..@indexes.size {
      column.wins(@indexes[at], slot)
        == (old column).wins(@indexes[at], slot)
          + if slot == band { wins_between(@terms, at, prices, start, end, column.kind) } else { 0 }
    }
  }

  claim every slot in 0..column.slots() {
    every contract in 0..column.contract_count {
      @indexes.has(contract) or column.wins(contract, slot) == (old column).wins(contract, slot)
    }
  }

  @wins.clear()
  @wins.grow_to(@terms.size, 0)
  award_wins(@terms, prices, start, end, column.kind, edit @wins)
  for done, wins in @wins {
    invariant every slot in 0..column.slots() {
      every at in 0..@indexes.size {
        @indexes[at] >= column.contract_count
          or column.wins(@indexes[at], slot)
            == (old column).wins(@indexes[at], slot)
              + if slot == band and at < done { @wins[at] } else { 0 }
      }
    }

    column.add_wins(@indexes[done], band, wins)
  }
}

// Counts the wins in a stretch that has several contenders, one band at a time.
fn Contest.settle(
  edit self,
  stretch: Stretch,
  curves: [Curve],
  prices: Prices,
  edit column: Column,
) {
  spec terms = lane_terms(curves, stretch.lane)
  proved require column.contract_count == curves.size and column.side_count == prices.count()
  proved require keeps_cheapest(stretch, terms, prices)
  claim adds_wins(old column, column, terms, prices, stretch.start, stretch.end)

  @gather(curves, stretch.lane, stretch.contenders)
  var band = stretch.start / column.band_size, start = stretch.start
  while start < stretch.end {
    invariant start == stretch.end
      or band * column.band_size <= start < (band + 1) * column.band_size

    // The prices before `start` have been counted, each in its own band.
    invariant adds_wins(old column, column, terms, prices, stretch.start, start)

    end = min(stretch.end, (band + 1) * column.band_size)
    spec before = column
    @settle_band(prices, band, start, end, edit column)
    prove every contract in 0..curves.size {
      every slot in 0..column.slots() {
        column.wins(contract, slot)
          == before.wins(contract, slot)
            + if slot == band {
              wins_between(terms, contract, prices, start, end, column.kind)
            } else {
              0
            }
      }
    } by {
      if @indexes.find(contract) is some(at) {
        contender_wins_alike(
          @indexes, @terms, terms, stretch.contenders, prices, start, end, at, column.kind,
        )
      } else {
        outsider_wins_none(terms, stretch.contenders, prices, start, end, contract, column.kind)
      }
    }

    proof added_wins_join(old column, before, column, terms, prices, stretch.start, start, end)
    (band, start) = (band + 1, end)
  }
}

inline fn Contest.count_stretch(
  edit self,
  stretch: Stretch,
  curves: [Curve],
  prices: Prices,
  edit column: Column,
) {
  spec terms = lane_terms(curves, stretch.lane)
  proved require column.contract_count == curves.size and column.side_count == prices.count()
  proved require keeps_cheapest(stretch, terms, prices)
  claim adds_wins(old column, column, terms, prices, stretch.start, stretch.end)

  if not stretch.contenders.is_power_of_two() {
    return @settle(stretch, curves, prices, edit column)
  }

  // A lone contender has nobody to tie with.
  winner = masks.first_set_bit(stretch.contenders)
  prove every bit in 0..64 { has_bit(stretch.contenders, bit) == (bit == winner) }
  prove winner < curves.size
  if column.kind is :outright { column.add_run(winner, stretch.start, stretch.end) }

  prove every contract in 0..curves.size {
    every band in 0..column.slots() {
      (start, end) =
        (max(stretch.start, column.start(band)), min(stretch.end, column.start(band + 1)))
      wins_between(terms, contract, prices, start, end, column.kind)
        == if contract == winner and column.kind is :outright { max(end - start, 0) } else { 0 }
    }
  } by {
    lone_contender_wins_all(
      terms,
      stretch.contenders,
      winner,
      prices,
      max(stretch.start, column.start(band)),
      min(stretch.end, column.start(band + 1)),
      contract,
      column.kind,
    )
  }
}

// A contract's wins in the first `count` lanes, at the prices whose indexes are in `start..end`.
pub spec fn wins_in_lanes(
  curves: [Curve],
  count: Int,
  contract: Int,
  prices: Prices,
  start: Int,
  end: Int,
  kind: Win,
) -> Int {
  if not 1 <= count <= lanes { return 0 }
  wins_in_lanes(curves, count - 1, contract, prices, start, end, kind)
    + wins_between(lane_terms(curves, count - 1), contract, prices, start, end, kind)
}

// Adds to a column the wins at every price, in the months of the curves' first `count` lanes.
pub inline fn Contest.count_months(
  edit self,
  curves: [Curve],
  count: Size,
  prices: Prices,
  edit column: Column,
) {
  proved require column.contract_count == curves.size and column.side_count == prices.count()
  proved require all_follow_terms(curves)
  claim every contract in 0..curves.size {
    every band in 0..column.slots() {
      column.wins(contract, band)
        == (old column).wins(contract, band) + wins_in_lanes(
          curves,
          count,
          contract,
          prices,
          column.start(band),
          column.start(band + 1),
          column.kind,
        )
    }
  }

  var sweep = Sweep(curves, count, prices)
  loop {
    decreases lanes * prices.count() - sweep.starts.sum()
    invariant every lane in count..lanes { sweep.starts[lane] == prices.count() }

    // The column has gained each lane's wins as far as that lane has been swept.
    invariant has_swept(old column, column, curves, count, prices, sweep.starts)

    spec (starts, before) = (sweep.starts, column)
    stretch = sweep.next() else break
    @count_stretch(stretch, curves, prices, edit column)
    proof stretch_is_swept(
      old column,
      before,
      column,
      curves,
      count,
      prices,
      starts,
      sweep.starts,
      stretch,
    )
  }

  proof all_is_swept(old column, column, curves, count, prices, sweep.starts)
}
