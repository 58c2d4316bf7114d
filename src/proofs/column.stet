// How a column's blocks and standings hold its wins.
part of column

// Whether a block's lanes have their bands' points. A spare lane has none.
spec fn has_bands(block: Block, number: Int, side_count: Int, band_size: Int) -> Bool {
  every lane in 0..lanes {
    block.start[lane] == band_start(side_count, band_size, number * lanes + lane)
      and block.end[lane] == band_start(side_count, band_size, number * lanes + lane + 1)
  }
}

// Whether only `winners` have wins in a block.
spec fn has_wins_of(block: Block, winners: u64) -> Bool {
  every contract in 0..max_contracts {
    every lane in 0..lanes {
      block.wins[contract][lane] >= 0
        and (has_bit(winners, contract) or block.wins[contract][lane] == 0)
    }
  }
}

spec fn adds_run(before: Block, after: Block, contract: Int, start: Int, end: Int) -> Bool {
  after.start == before.start and after.end == before.end and every other in 0..max_contracts {
    every lane in 0..lanes {
      shared = max(min(end, before.end[lane]) - max(start, before.start[lane]), 0)
      after.wins[other][lane]
        == before.wins[other][lane] + if other == contract { shared } else { 0 }
    }
  }
}

spec fn Block.lane_wins(self, lane: Int, contract_count: Int) -> [Int] {
  opaque

  require 0 <= lane < lanes, 0 <= contract_count <= max_contracts
  claim result.size == contract_count
  claim every contract in 0..contract_count { result[contract] == @wins[contract][lane] }

  range_list(0, contract_count).map(contract => @wins[contract][lane])
}

// Whether a lane's standings are right for the first `seen` contracts.
spec fn Standings.ranks(self, lane: Int, wins: [Int], seen: Int) -> Bool {
  require 0 <= lane < lanes, 0 <= seen <= wins.size

  (leader, most) = (@leader[lane], @leader_wins[lane])
  @all_wins[lane] == wins[..seen].sum()
    and (if most == 0 {
      leader == 0
    } else {
      most > 0 and 0 <= leader < seen and wins[leader] == most
    })
    and every other in 0..seen {
      0 <= wins[other] <= most and (other >= leader or wins[other] < most)
    }
}

spec fn adds_contract(
  before: Standings,
  after: Standings,
  lane: Int,
  contract: Int,
  wins: Int,
) -> Bool {
  require 0 <= lane < lanes

  after.leader[lane]
      == (if wins > before.leader_wins[lane] { contract } else { before.leader[lane] })
    and after.leader_wins[lane] == max(before.leader_wins[lane], wins)
    and after.all_wins[lane] == before.all_wins[lane] + wins
}

proof fn zeros_change_no_rank(standings: Standings, lane: Int, wins: [Int], seen: Int, next: Int) {
  require 0 <= lane < lanes, 0 <= seen <= next <= wins.size, standings.ranks(lane, wins, seen)
  require every contract in seen..next { wins[contract] == 0 }
  decreases next - seen
  claim standings.ranks(lane, wins, next)

  if seen < next { zeros_change_no_rank(standings, lane, wins, seen, next - 1) }
}

proof fn one_more_rank(before: Standings, after: Standings, lane: Int, wins: [Int], contract: Int) {
  require 0 <= lane < lanes, 0 <= contract < wins.size, wins[contract] >= 0
  require before.ranks(lane, wins, contract),
    adds_contract(before, after, lane, contract, wins[contract])
  claim after.ranks(lane, wins, contract + 1)
}

proof fn block_adds_up(column: Column, contract: Int, number: Int) {
  require 0 <= contract < max_contracts, 0 <= number < column.blocks.size
  claim column.wins_below(contract, (number + 1) * lanes)
    == column.wins_below(contract, number * lanes) + column.blocks[number].wins[contract].sum()

  unfold column.wins_below(contract, (number + 1) * lanes) 8
}
