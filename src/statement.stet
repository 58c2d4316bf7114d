// The worked statement for one contract, leaving month and resale price.
import ./contract {
  Contract, FeeBase, Month, Terms, fee_due, fees_in_years, is_within_cap, max_years, months_stayed,
}
import ./market { Market, cost_in, resale_in, resales }
import ./money { Cents, Rate, portion, rate_of, whole_rate }

// What a line is for, with the figures that a resident needs to check it.
pub type Item =
  | entry_price
  | gain_share(rate: Rate, gain: Cents)
  | loss_share(rate: Rate, loss: Cents)
  | departure_fee(rate: Rate, base: FeeBase, is_capped: Bool)
  | minimum_fee(replaced: Rate)  // in place of a departure fee at this rate of the entry price
  | capped_minimum(cap: Rate)    // the cap, in place of a minimum that's above it
  | refurbishment
  | monthly_fees(first_month: Int, months: Int, fee: Cents)
  | paid_back(cents: Int)

// A deduction has negative cents.
pub data Line { item: Item, cents: Int }

// Lines, and the total that's printed below them.
pub type Account { pub readonly lines: List<Line> = [], pub readonly total: Int = 0 }
  claim @total == @lines.sum(line => line.cents)

fn Account.add(edit self, item: Item, cents: Int) {
  @lines.push(Line { item, cents })
  @total += cents
}

pub data Statement {
  resale: Cents,
  paid_back: Account,  // negative if the resident owes money on leaving
  cost: Account,
}

// Whether the figures on a line are the contract's own, and work out to the line's amount.
spec fn is_worked(line: Line, contract: Contract, month: Month, resale: Cents) -> Bool {
  entry = contract.entry_price
  match line.item {
    :entry_price => line.cents == entry
    :gain_share(rate, gain) => rate == 12 * contract.gain_share
      and gain == resale - entry
      and line.cents == gain * rate / whole_rate
    :loss_share(rate, loss) => rate == 12 * contract.loss_share
      and loss == entry - resale
      and -line.cents == loss * rate / whole_rate
    :departure_fee(rate, base, is_capped) => -line.cents == fee_due(contract, month, resale)
      and rate == contract.departure_rate(month)
      and (base is :resale or -line.cents >= contract.departure_minimum)
      and base == contract.departure_base
      and is_capped == (rate == 12 * contract.departure_cap)
      and -line.cents == (if base is :entry { entry } else { resale }) * rate / whole_rate
    :minimum_fee(replaced) => replaced == contract.departure_rate(month)
      and contract.departure_base is :entry
      and -line.cents == contract.departure_minimum
      and -line.cents > entry * replaced / whole_rate
    :capped_minimum(cap) => cap == 12 * contract.departure_cap
      and contract.departure_base is :entry
      and -line.cents == entry * cap / whole_rate
      and -line.cents < contract.departure_minimum
    :refurbishment => -line.cents == contract.refurbishment
    :monthly_fees(first, months, fee) => 1 <= first < first + months <= month + 1
      and (every paid in first..first + months { fee == contract.monthly_fees[(paid - 1) / 12] })
      and line.cents == months * fee
    :paid_back(cents) => -line.cents == cents
  }
}

fn fee_item(contract: Contract, terms: Terms) -> Item {
  (rate, cap) = (terms.departure_rate, rate_of(contract.departure_cap))
  minimum = contract.departure_minimum
  if terms.departure_base is :resale or portion(terms.entry_price, rate) >= minimum {
    return :departure_fee(rate, terms.departure_base, rate == cap)
  }

  if terms.least_fee < minimum { :capped_minimum(cap) } else { :minimum_fee(rate) }
}

fn paid_back_account(contract: Contract, terms: Terms, resale: Cents) -> Account {
  entry = contract.entry_price
  share: Item = if resale >= entry {
    :gain_share(terms.gain_rate, resale - entry)
  } else {
    :loss_share(terms.loss_rate, entry - resale)
  }

  var account = Account {}
  account.add(:entry_price, entry)
  account.add(share, terms.resale_share(resale))
  account.add(fee_item(contract, terms), -terms.departure_fee(resale))
  account.add(:refurbishment, -terms.refurbishment)
  account
}

fn cost_account(contract: Contract, month: Month, paid_back: Int) -> Account {
  claim result.total == contract.entry_price + contract.fees_paid(month) - paid_back
  claim every resale: Cents {
    every line in result.lines { is_worked(line, contract, month, resale) }
  }

  var account = Account {}
  account.add(:entry_price, contract.entry_price)
  for year in 0..max_years {
    invariant account.total == contract.entry_price + fees_in_years(contract, month, year)

    (months, fee) = (months_stayed(year, month), contract.monthly_fees[year])
    if months > 0 {
      account.add(:monthly_fees(12 * year + 1, months, fee), months * fee)
    }
  }

  account.add(:paid_back(paid_back), -paid_back)
  account
}

pub fn Statement.new(contract: Contract, month: Month, resale: Cents) -> Statement {
  claim result.resale == resale

  // The statement comes to the cost that the map compares.
  claim result.cost.total == contract.terms(month).cost(resale)
  claim result.cost.total
    == contract.entry_price + contract.fees_paid(month) - result.paid_back.total
  claim every line in result.paid_back.lines {
    if line.item is :departure_fee(_, _, _) | :minimum_fee(_) | :capped_minimum(_) {
      is_within_cap(contract, resale, -line.cents)
    }
  }

  // No charge is shown on another's line.
  claim every line in result.paid_back.lines { is_worked(line, contract, month, resale) }
  claim every line in result.cost.lines { is_worked(line, contract, month, resale) }

  paid_back = paid_back_account(contract, contract.terms(month), resale)
  Statement { resale, cost: cost_account(contract, month, paid_back.total), paid_back }
}

// Returns each contract's statement, or fails for the first that has no resale price.
pub fn statements_in(contracts: [Contract], month: Month, market: Market) -> List<Statement> {
  claim succeeds == every contract in contracts { resale_in(contract, month, market) is not none }
  claim if succeeds { result.size == contracts.size }

  // Each is the statement at the price that it shows, and comes to the cost that a map compares.
  claim if succeeds {
    every index, contract in contracts {
      resale_in(contract, month, market) == result[index].resale
        and result[index] == Statement(contract, month, result[index].resale)
        and result[index].cost.total == cost_in(contract, month, market)
    }
  }

  prices = resales(contracts, month, market)
  var statements = List<Statement>()
  for index, contract in contracts { statements.push(Statement(contract, month, prices[index])) }
  statements
}
