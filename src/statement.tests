import ./samples { classic }

test "a statement shows each step" {
  statement = Statement(classic(), 14, 700_000_00)
  expect statement.paid_back.lines == [
    Line { item: :entry_price, cents: 600_000_00 },
    Line { item: :gain_share(rate_of(50_00), 100_000_00), cents: 50_000_00 },
    Line { item: :departure_fee(rate_of(7_00), :entry, false), cents: -42_000_00 },
    Line { item: :refurbishment, cents: -20_000_00 },
  ]
  expect statement.cost.lines == [
    Line { item: :entry_price, cents: 600_000_00 },
    Line { item: :monthly_fees(1, 12, 500_00), cents: 6000_00 },
    Line { item: :monthly_fees(13, 2, 500_00), cents: 1000_00 },
    Line { item: :paid_back(588_000_00), cents: -588_000_00 },
  ]
  expect statement.cost.total == 19_000_00
}

fn fee_line(departure_minimum: Cents, month: Month) -> Line {
  Statement(Contract { ..classic(), departure_minimum }, month, 0).paid_back.lines[2]
}

test "the fee's line is the minimum's only if that's more than the percentage" {
  expect fee_line(each(0, 29_999_99, 30_000_00), 10)
    == Line { item: :departure_fee(rate_of(5_00), :entry, false), cents: -30_000_00 }
  expect fee_line(30_000_01, 10) == Line { item: :minimum_fee(rate_of(5_00)), cents: -30_000_01 }
}

test "a minimum may equal the cap, but one that's above it is shown as the cap" {
  capped = Line { item: :departure_fee(rate_of(30_00), :entry, true), cents: -180_000_00 }
  expect fee_line(180_000_00, 10) == Line { item: :minimum_fee(rate_of(5_00)), cents: -180_000_00 }
  expect fee_line(180_000_00, 60) == capped
  expect fee_line(180_000_01, each(10, 60))
    == Line { item: :capped_minimum(rate_of(30_00)), cents: -180_000_00 }
}

test "a resident can be left owing money" {
  expect Statement(classic(), 60, 100_000_00).paid_back.total == -100_000_00
}

test "a statement comes to the contract's cost" (contract: Contract, month: Month, resale: Cents) {
  expect Statement(contract, month, resale).cost.total == contract.terms(month).cost(resale)
}
