import ./companies { market_of }

test "each method shares in its own way, and a blend is their weighted mean" {
  // The first costs $12 alone, the second $30, and both $42, so neither helps the other.
  pair = stakes(market_of([[10, 10], [30, 0]]))
  expect share(4200, pair, Blend.only(:total_use)) == [1680, 2520]
  expect share(4200, pair, Blend.only(:peak_use)) == [1050, 3150]
  expect share(4200, pair, Blend.only(:shapley)) == [1200, 3000]
  expect share(4200, pair, Blend { total_use: 50, peak_use: 30, shapley: 20 }) == [1395, 2805]
}

test "if nobody uses anything, the commitment is shared evenly" {
  idle = stakes(market_of([[0], [0], [0]]))
  expect share(100, idle, Blend.only(each(:total_use, :peak_use, :shapley))) == [34, 33, 33]
}

expect split(100, [1, 0, 2]) == [33, 0, 67]
expect split(0, [0, 0]) == [0, 0]

test "a division that runs nothing pays nothing" {
  pair = stakes(market_of([[0, 0], [3, 1]]))
  expect share(999, pair, Blend { total_use: 50, peak_use: 30, shapley: 20 }) == [0, 999]
}
