import ./companies { market_of }

test "the one night shift earns more of the discount than either of two day shifts" {
  // Each costs $10 alone, the two day shifts $20, day and night $12, and all three $22. So a day
  // shift adds (10 + 10 + 10 + 2 + 10 + 10) / 6, and the night shift (10 + 10 + 4 * 2) / 6.
  shifts = market_of([[10, 0], [10, 0], [0, 10]])
  expect value(shifts, each(0, 1)) == 5200 * parts_per_cent / 6
  expect value(shifts, 2) == 2800 * parts_per_cent / 6
}

test "the values add up to the cost of everyone together, for any number of divisions" {
  count: DivisionCount = each(1..9)
  rows: List<List<Int>> = List.filled_by(count, n => [n * 7 % 5, n * n % 11, 9 - n])
  company = market_of(rows)
  values = List.filled_by(count, division => value(company, division))
  expect values.sum() == company.deals[groups.everyone(count)].cost * parts_per_cent
}
