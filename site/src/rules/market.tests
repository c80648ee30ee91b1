import ./companies { market_of }

test "a day shift and a night shift only earn a discount together" {
  market = market_of([[10, 0], [0, 10]])
  expect market.deals == [
    Deal { commitment: 0, cost: 0 },
    Deal { commitment: 0, cost: 1000 },
    Deal { commitment: 0, cost: 1000 },
    Deal { commitment: 10, cost: 1200 },
  ]
}

test "a group's load leaves out the other divisions" {
  usage = Usage { hours: 2, rows: [[1, 2], [10, 20], [100, 200]] }
  expect usage.load(0b101) == [101, 202]
  expect usage.load(0) == [0, 0]
}
