test "a share is only 0% or 100% if it's exactly that" {
  expect [0, 1, 3335, 9999, 10_000].map(part => share_text(part, 10_000))
    == ["0.0%", "<0.1%", "33.4%", ">99.9%", "100.0%"]
}
