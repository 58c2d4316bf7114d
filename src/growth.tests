test "a rate is read with its percent sign, and may be negative" {
  expect ["4%", "-1.75%", "-0.5%", "-0%", "20%", "-20.00%"].map(
    text => GrowthPercent.read(text)?.basis_points
  ) == [4_00, -1_75, -50, 0, 20_00, -20_00]
}

test "a rate that's doubtful or out of range is refused" {
  text = each("", "4", "%", "-%", "--4%", "+4%", "- 4%", "4.001%", "4,5%", "20.01%", "-20.01%")
  expect GrowthPercent.read(text) is none
}

test "a printed rate reads back" (growth: Growth) {
  expect GrowthPercent.read(growth_text(growth)) == GrowthPercent { basis_points: growth }
}

test "a value compounds on anniversaries, and the months left over make one change" {
  expect resale_price(450_000_00, 4_00, 11) == 466_500_00
  expect resale_price(450_000_00, 4_00, 24) == 486_720_00
  expect resale_price(450_000_00, 4_00, 30) == 496_454_40
  expect resale_price(612_345_67, -1_75, 19) == 595_488_00
}

test "the size of a change is rounded down, whether it's a rise or a fall" {
  expect resale_price(199, 1_00, 12) == 200
  expect resale_price(199, -1_00, 12) == 198
  expect resale_price(4, each(-20_00, 20_00), 720) == 4
}

test "a price may reach $1,000,000,000, but not pass it" {
  expect resale_price(833_333_333_34, 20_00, 12) == max_cents
  expect resale_price(833_333_333_35, 20_00, 12) is none
  expect resale_price(max_cents, each(1, 20_00), each(1, 12, 720)) is none
}

test "more growth never lowers a price, and none leaves it alone" (
  value: Cents,
  one: Growth,
  other: Growth,
  month: Month,
) {
  expect resale_price(value, 0, month) == value
  if resale_price(value, max(one, other), month) is some(higher) {
    expect resale_price(value, min(one, other), month) is some(lower) and lower <= higher
  }
}
