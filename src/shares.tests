fn percents(shares: Shares) -> Text { "{shares.current_percent()} {shares.alternative_percent()}" }

test "the alternatives divide their traffic, and the current page has the rest" {
  expect percents(Shares.new(2, 50)) == "50.00 25.00"
  expect percents(Shares.new(2, none)) == "33.33 33.33"
  expect percents(Shares.new(3, 20)) == "80.00 6.67"
  expect percents(Shares.new(8, 1)) == "99.00 0.13"
  expect percents(Shares.new(99, 1)) == "99.00 0.01"
}

test "only a number that gives exactly equal shares is the same as blank" {
  expect Shares.new(1, 50) == Shares.new(1, none)
  expect Shares.new(15, 93.75) == Shares.new(15, none)
  expect Shares.new(99, 99) == Shares.new(99, none)
  expect Shares.new(2, 66.67) != Shares.new(2, none) and not Shares.new(2, 66.67).is_equal()
  expect Shares.new(1, none) != Shares.new(2, none)
}
