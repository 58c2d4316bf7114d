import ./samples { classic }

test "the departure fee grows each month until it reaches the cap" {
  fee_in = [1, 18, 59, 60, 61, 720].map(month => classic().terms(month).departure_fee(0))
  expect fee_in == [3000_00, 54_000_00, 177_000_00, 180_000_00, 180_000_00, 180_000_00]
}

test "a departure fee may start above zero, change its pace and follow the resale price" {
  var contract = Contract { ..classic(), departure_base: :resale, departure_start: 2_00 }
  contract.departure_yearly[0] = 12_00
  expect contract.terms(1).departure_fee(800_000_00) == 24_000_00
  expect contract.terms(14).departure_fee(800_000_00) == 120_000_00
}

test "the cap holds even if the fee starts above it" {
  contract = Contract { ..classic(), departure_start: 40_00 }
  expect contract.terms(1).departure_fee(0) == 180_000_00
}

test "the minimum is charged until the percentage reaches it" {
  contract = Contract { ..classic(), departure_minimum: 30_000_01 }
  fee_in = [1, 10, 11, 60, 720].map(month => contract.terms(month).departure_fee(0))
  expect fee_in == [30_000_01, 30_000_01, 33_000_00, 180_000_00, 180_000_00]
}

test "the cap holds even if the minimum is above it" {
  // The cap is $180,000.009.
  departure_minimum = each(180_000_00, 180_000_01, 1_000_000_000_00)
  contract = Contract { ..classic(), entry_price: 600_000_03, departure_minimum }
  expect contract.terms(each(1, 60, 720)).departure_fee(0) == 180_000_00
  expect Contract { ..contract, departure_cap: 0 }.terms(1).departure_fee(0) == 0
}

test "a gain lowers the cost, and a loss raises it" {
  terms = classic().terms(24)
  expect terms.cost(600_000_00) == 12_000_00 + 72_000_00 + 20_000_00
  expect terms.cost(700_000_01) == 104_000_00 - 50_000_00
  expect terms.cost(599_000_00) == 104_000_00 + 1000_00
  expect terms.cost(900_000_00) == -46_000_00
}

test "monthly fees rise on each anniversary" {
  monthly_fees = rising_fees(555_55, 3_00) else panic("these fees stay small")
  expect monthly_fees[..3] == [555_55, 572_21, 589_37]
  expect Contract { ..classic(), monthly_fees }.fees_paid(14) == 12 * 555_55 + 2 * 572_21
  expect rising_fees(500_00, 100_00) is none
}

// This follows the money a month at a time, and shares no arithmetic with the code.
fn modeled_cost(contract: Contract, month: Month, resale: Cents) -> Int {
  var paid: Int = contract.entry_price, twelfths = 12 * contract.departure_start
  for passed in 0..month {
    paid += contract.monthly_fees[passed / 12]
    twelfths += contract.departure_yearly[passed / 12]
  }

  base = if contract.departure_base is :entry { contract.entry_price } else { resale }
  minimum = if contract.departure_base is :entry { contract.departure_minimum } else { 0 }
  fee = min(max(base * twelfths / 12 / 10_000, minimum), base * contract.departure_cap / 10_000)
  gain = max(resale - contract.entry_price, 0) * contract.gain_share / 10_000
  loss = max(contract.entry_price - resale, 0) * contract.loss_share / 10_000
  paid - (contract.entry_price + gain - loss - fee - contract.refurbishment)
}

test "the cost matches a model" (contract: Contract, month: Month, resale: Cents) {
  expect contract.terms(month).cost(resale) == modeled_cost(contract, month, resale)
}
