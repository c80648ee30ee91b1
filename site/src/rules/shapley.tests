import ./market { Usage }
import ./tariff { Tariff }

const dollar = Tariff { on_demand: 1.00, committed: 0.60, repeats: 1 }

test "the one night shift earns more of the discount than either of two day shifts" {
  // Each costs $10 alone, the two day shifts $20, day and night $12, and all three $22. So a day
  // shift adds (10 + 10 + 10 + 2 + 10 + 10) / 6, and the night shift (10 + 10 + 4 * 2) / 6.
  shifts = Market(Usage { hours: 2, rows: [[10, 0], [10, 0], [0, 10]] }, dollar)
  expect value(shifts, each(0, 1)) == 5200 * parts_per_cent / 6
  expect value(shifts, 2) == 2800 * parts_per_cent / 6
}

test "the values add up to the cost of everyone together, for any number of divisions" {
  count: DivisionCount = each(1..9)
  rows: List<List<Int>> = List.filled_by(count, n => [n * 7 % 5, n * n % 11, 9 - n])
  company = Market(Usage { hours: 3, rows }, dollar)
  values = List.filled_by(count, division => value(company, division))
  expect values.sum() == company.deals[groups.everyone(count)].cost * parts_per_cent
}
