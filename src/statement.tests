import ./samples { classic }

test "a statement shows each step" {
  statement = Statement(classic(), 14, 700_000_00)
  expect statement.paid_back.lines == [
    Line { item: :entry_price, cents: 600_000_00 },
    Line { item: :gain_share(rate_of(50_00), 100_000_00), cents: 50_000_00 },
    Line { item: :departure_fee(rate_of(7_00), :entry, false), cents: -42_000_00 },
    Line { item: :refurbishment, cents: -20_000_00 },
  ]
  expect statement.cost.lines == [
    Line { item: :entry_price, cents: 600_000_00 },
    Line { item: :monthly_fees(1, 12, 500_00), cents: 6000_00 },
    Line { item: :monthly_fees(13, 2, 500_00), cents: 1000_00 },
    Line { item: :paid_back(588_000_00), cents: -588_000_00 },
  ]
  expect statement.cost.total == 19_000_00
}

test "a resident can be left owing money" {
  expect Statement(classic(), 60, 100_000_00).paid_back.total == -100_000_00
}

test "a statement comes to the contract's cost" (contract: Contract, month: Month, resale: Cents) {
  expect Statement(contract, month, resale).cost.total == contract.terms(month).cost(resale)
}
