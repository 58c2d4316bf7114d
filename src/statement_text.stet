// Prints every contract's statement at one point, and then how they compare.
import unicode
import ./contract { Contracts, Month, letter }
import ./growth { growth_text }
import ./market { Market, same_price_note }
import ./money { Cents, column_text, dollars_text, rate_text }
import ./statement { Account, Item, Statement, statements_in }

fn stay_text(month: Month) -> Text {
  years = (month / 12).with_noun("year", "years")
  months = (month % 12).with_noun("month", "months")
  if month < 12 { months } else if month % 12 == 0 { years } else { "{years} {months}" }
}

fn label(item: Item) -> Text {
  match item {
    :entry_price => "Entry price"
    :gain_share(rate, gain) => "Share of gain: {rate_text(rate)} of {dollars_text(gain)}"
    :loss_share(rate, loss) => "Share of loss: {rate_text(rate)} of {dollars_text(loss)}"
    :departure_fee(rate, base, is_capped) => {
      note = if is_capped { " (the cap)" } else { "" }
      "Departure fee: {rate_text(rate)} of the {base} price{note}"
    }
    :minimum_fee(replaced) =>
      "Departure fee: the minimum (more than {rate_text(replaced)} of the entry price)"
    :capped_minimum(cap) =>
      "Departure fee: {rate_text(cap)} of the entry price (the cap, which is below the minimum)"
    :refurbishment => "Refurbishment"
    :monthly_fees(first, 1, _) => "Fee for month {first}"
    :monthly_fees(first, months, fee) =>
      "Fees for months {first} to {first + months - 1}: {months} x {dollars_text(fee)}"
    :paid_back(cents) => if cents < 0 { "Owed on leaving" } else { "Less what's paid back" }
  }
}

fn account_rows(account: Account, total_label: Str) -> List<List<Text>> {
  var rows = List<List<Text>>()
  for line in account.lines {
    rows.push(["    {label(line.item)}", column_text(line.cents)])
  }

  rows.push(["  = {total_label}", column_text(account.total)])
  rows
}

fn statement_rows(statement: Statement) -> List<List<Text>> {
  owed = if statement.paid_back.total < 0 { " (negative: the resident owes it)" } else { "" }
  profit = if statement.cost.total < 0 { " (negative: the resident comes out ahead)" } else { "" }
  var rows = account_rows(statement.paid_back, "Paid back on leaving{owed}")
  rows.push([])
  rows + account_rows(statement.cost, "Total cost{profit}")
}

fn comparison(contracts: Contracts, statements: [Statement]) -> Text {
  costs = statements.map(statement => statement.cost.total)
  least = costs.min() else panic("there's a statement for each contract")
  best = if costs.count(cost => cost == least) == 1 { "cheapest" } else { "tied cheapest" }

  var rows: List<List<Text>> = [["", "Contract", "Paid back", "Total cost", "Costs more by"]]
  for index in List.filled_by(costs.size, index => index).sorted_by(index => costs[index]) {
    rows.push([
      letter(index),
      contracts[index].name,
      column_text(statements[index].paid_back.total),
      column_text(costs[index]),
      if costs[index] == least { best } else { column_text(costs[index] - least) },
    ])
  }

  unicode.format_table(rows, [:left, :left, :right, :right, :right])
}

fn market_text(market: Market) -> Text {
  match market {
    :price(price) => "the home resold for {dollars_text(price)}"
    :growth(growth) => "home values changing by {growth_text(growth)} a year"
  }
}

fn value_line(value: Cents, resale: Cents) -> Text {
  "   Valued at {dollars_text(value)} on moving in, and resold for {dollars_text(resale)}\n"
}

pub fn report(contracts: Contracts, month: Month, market: Market) -> Text {
  statements = statements_in(contracts, month, market)
  var text = "Leaving after {stay_text(month)} (month {month}), with {market_text(market)}\n\n"
  for index, statement in statements {
    text.add("{letter(index)}  {contracts[index].name}\n")
    if market is :growth(_) and contracts[index].home_value is some(value) {
      text.add(value_line(value, statement.resale))
    }

    text.add("{unicode.format_table(statement_rows(statement), [:left, :right])}\n")
  }

  if contracts.size > 1 { text.add(comparison(contracts, statements)) }
  if market is :price(_) { text.add(same_price_note(contracts)) }
  text
}
