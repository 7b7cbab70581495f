import ./samples { counts_through, day }

fn split(visitors: [Int]) -> Counts { counts_through(7, visitors.map(count => (count, 0))) }

test "the split check passes chance variation, and fails just past its threshold" {
  expect split([5000, 5000]).has_even_split()
  expect split([5100, 4900]).split_p_value().is_near(0.0455003, 1e-6)  // two standard errors
  expect split([5164, 4836]).has_even_split()
  expect not split([5165, 4835]).has_even_split()
}

test "one starved page fails the split, wherever it is" {
  var visitors = [5000; 4]
  visitors[each(0..4)] = each(0, 4500)
  expect not split(visitors).has_even_split()
}

test "the split check takes no traffic, and the most" {
  expect split([0, 0]).has_even_split()
  expect split([max_visitors; 100]).has_even_split()
  expect not split([max_visitors, 0]).has_even_split()
}

test "a day counts only once it's over" {
  week = split([1, 1])
  expect week.full_days(day(1)) == 7
  expect Counts { ..week, entered: day(7) }.full_days(day(1)) == 6
  expect Counts { ..week, entered: day(90) }.full_days(day(1)) == 7
  expect week.full_days(day(30)) == 0
}
