import ./companies { dollar, dollar_ten_times }

test "an invoice has the used and unused commitment, and the rest on demand" {
  // Five servers cover 2 + 5 + 5 + 0 hours, idle for 3 + 5, and leave 4 over.
  expect dollar_ten_times.invoice([2, 5, 9, 0], 5)
    == Invoice { used: 7200, unused: 4800, on_demand: 4000, total: 16000 }
}

expect dollar.list_price([2, 5, 9, 0]) == 1600

test "a server is worth committing to if it's busy for more than 60% of the hours" {
  expect dollar.best_commitment([9, 1, 7, 3, 5]) == 3
  expect dollar.best_commitment([4, 4, 4]) == 4
  expect dollar.best_commitment([0, 0, 8]) == 0
  expect dollar.best_commitment([]) == 0
}

test "with no discount, nothing is worth committing to" {
  expect Tariff { ..dollar, committed: each(1.00, 1.50) }.best_commitment([4, 4, 4]) == 0
}
