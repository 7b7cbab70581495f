test "scores match the published tables" {
  expect critical_z(1).is_near(1.959963984540, 1e-11)
  expect critical_z(2).is_near(2.241402727605, 1e-11)
  expect critical_z(5).is_near(2.575829303549, 1e-11)
  expect critical_z(50).is_near(3.290526731492, 1e-11)
  expect power_z().is_near(0.841621233573, 1e-11)
}

test "each extra comparison raises the bar" {
  for comparisons in 1..max_alternatives {
    expect critical_z(comparisons) < critical_z(comparisons + 1)
  }
}

test "chi-square tails match the published tables" {
  for (degrees, statistic) in [(1, 10.828), (2, 13.816), (3, 16.266), (10, 29.588), (99, 148.23)] {
    expect chi_square_tail(statistic, degrees).is_near(0.001, 1e-6)
  }

  expect chi_square_tail(9.488, 4).is_near(0.05, 1e-5)
  expect chi_square_tail(0.0, 3) == 1.0 and chi_square_tail(1e17, 99) == 0.0
}
