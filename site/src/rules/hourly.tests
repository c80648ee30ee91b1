import ./companies { dollar_ten_times }

test "the hours at the commitment share what remains, with the odd cents to the earliest" {
  expect prices(dollar_ten_times, [30, 11, 45, 30, 30]) == [67, 0, 100, 67, 66]
  expect prices(dollar_ten_times, [7]) == [60]
}

test "of two commitments that tie, the smaller sets the prices" {
  // Committing to 8 costs the same as to none, and would make the last two hours free.
  expect prices(dollar_ten_times, [8, 8, 8, 0, 0]) == [100, 100, 100, 100, 100]
}

test "if nothing is worth committing to, even an idle hour costs the on-demand price" {
  expect prices(dollar_ten_times, [0, 0, 8]) == [100, 100, 100]
  expect prices(dollar_ten_times, [0, 0]) == [100, 100]
  expect prices(Tariff { ..dollar_ten_times, committed: each(1.00, 1.20) }, [40, 30]) == [100, 100]
}
