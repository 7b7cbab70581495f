import ./samples { counts_through, day }

fn split(visitors: [Int]) -> Counts { counts_through(7, visitors.map(count => (count, 0))) }

test "the split check passes chance variation, and fails just past its threshold" {
  expect split([5000, 5000]).passes_split()
  expect split([5100, 4900]).split_p_value().is_near(0.0455003, 1e-6)  // two standard errors
  expect split([5164, 4836]).passes_split()
  expect not split([5165, 4835]).passes_split()
}

test "one starved page fails the split, wherever it is" {
  var visitors = [5000; 4]
  visitors[each(0..4)] = each(0, 4500)
  expect not split(visitors).passes_split()
}

test "the split check takes no traffic, and the most" {
  expect split([0, 0]).passes_split()
  expect split([max_visitors; 100]).passes_split()
  expect not split([max_visitors, 0]).passes_split()
}

test "a day counts only once it's over" {
  week = split([1, 1])
  expect week.full_days(day(1)) == 7
  expect Counts { ..week, entered: day(7) }.full_days(day(1)) == 6
  expect Counts { ..week, entered: day(90) }.full_days(day(1)) == 7
  expect week.full_days(day(30)) == 0
}

test "an unequal split is tested against its own shares" {
  expect Counts { ..split([50_000, 25_000, 25_000]), traffic: 50 }.passes_split()
  expect Counts { ..split([34_000, 33_000, 33_000]), traffic: 66 }.passes_split()
  expect not split([34_000, 33_000, 33_000]).passes_split()

  // The standard error is √(10,000 × 0.9 × 0.1) = 30, and this is two of them.
  expect Counts { ..split([9060, 940]), traffic: 10 }.split_p_value().is_near(0.0455003, 1e-6)
}

test "equal shares have the p-value that earlier versions gave, to the last bit" (
  middle: Count,
  offsets: [i8; 4],
) {
  visitors = offsets.map(offset => (middle + middle.isqrt() * offset / 50).clamp(0, max_visitors))
  counts = Counts { ..split(visitors), traffic: each(none, Traffic.of(75)) }
  expected = F64(visitors.sum()) / 4.0
  squares = visitors.sum(count => (F64(count) - expected).powi(2))
  expect counts.split_p_value()
    == if expected == 0.0 { 1.0 } else { stats.chi_square_tail(squares / expected, 3) }
}
