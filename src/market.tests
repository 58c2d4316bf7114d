import ./samples { classic }

test "the note goes by home values, and by entry prices only if there are none" {
  var contracts = List.filled(3, classic())
  odd = each(0..3)
  expect same_price_note(contracts).is_empty()

  contracts[odd].entry_price += 1
  expect same_price_note(contracts).starts_with("Note: ")
  expect same_price_note([contracts[odd]]).is_empty()

  for edit contract in contracts { contract.home_value = 500_000_00 }
  expect same_price_note(contracts).is_empty()

  contracts[odd].entry_price -= 1
  contracts[odd].home_value = 499_999_99
  expect same_price_note(contracts).starts_with("Note: ")
}
