test "the highest rate is the last step that doesn't pass the limit" {
  side: Side = :rates(GrowthRates { first: -3_00, limit: each(3_00, 4_49), step: 1_50 })
  expect List.filled_by(side.count(), index => side.at(index))
    == [:growth(-3_00), :growth(-1_50), :growth(0), :growth(1_50), :growth(3_00)]
}
