import ./companies { largest_company, market_for, market_of }
import ./market { Usage }
import ./tariff { Tariff }

// One division is steady and costs $12 alone. The other has a spike, and costs $30.
fn steady_and_spiky() -> Market { market_of([[10, 10], [30, 0]]) }

test "by total use, a steady division pays for another's spike, and is reported" {
  settled = settle(steady_and_spiky(), 10, Blend.only(:total_use))
  expect settled.bills == [1680, 2520]
  expect settled.breakaways
    == [Breakaway { group: 0b01, billed: 1680, alone: Deal { commitment: 10, cost: 1200 } }]
}

test "a group that would pay exactly the same isn't reported" {
  settled = settle(steady_and_spiky(), 10, Blend.only(:shapley))
  expect settled.bills == [1200, 3000] and settled.breakaways.is_empty()
}

test "too large a commitment is shared out, and the whole company could do better" {
  // 35 servers cost $42, of which $15 is unused, and 5 more are bought on demand.
  settled = settle(steady_and_spiky(), 35, Blend.only(:shapley))
  expect settled.bills == [1343, 3357] and settled.unused == [429, 1071]
  expect settled.breakaways.map(found => (Int(found.group), found.saving()))
    == [(0b11, 500), (0b10, 357), (0b01, 143)]
}

test "the eighth division is in its groups, and no division is in another's" {
  // The one steady division pays for the others' spikes, wherever it stands.
  steady: groups.Position = each(0..8)
  rows: List<List<Int>> = List.filled_by(8, at => if at == steady { [10, 10] } else { [30, 0] })
  settled = settle(market_of(rows), 10, Blend.only(:total_use))
  expect groups.members(settled.breakaways[0].group) == [steady]

  // Any group with it would leave, short of the whole company.
  expect settled.breakaways.size == 127
  expect settled.breakaways.all(found => groups.members(found.group).has(steady))
}

test "the largest bill doesn't overflow" {
  set_time_limit(120s)
  largest = market_for(largest_company())
  settled = settle(largest, 800_000, Blend { total_use: 33, peak_use: 33, shapley: 34 })
  expect settled.bills == List.filled(8, 50_000 * 100_000 * 744 * 366)
}

// The rest is a slow, plain model. It tries every commitment, and every order of joining.

fn plain_cost(prices: Tariff, rows: [List<Int>], members: [Int], commitment: Int) -> Int {
  var cost = 0
  for hour in 0..rows[0].size {
    servers = members.sum(member => rows[member][hour])
    cost += prices.committed.units * commitment
    if servers > commitment { cost += prices.on_demand.units * (servers - commitment) }
  }

  cost * prices.repeats
}

fn plain_alone(prices: Tariff, rows: [List<Int>], members: [Int]) -> Int {
  costs = List.filled_by(
    6 * members.size + 1,
    commitment => plain_cost(prices, rows, members, commitment),
  )
  costs.min() else panic("there's always a commitment to try")
}

fn orders(count: Int) -> List<List<Int>> {
  if count == 0 { return [[]] }
  orders(count - 1)
    .flat_map(order => List.filled_by(count, at => order[..at] + [count - 1] + order[at..]))
}

fn plain_shapley(prices: Tariff, rows: [List<Int>], division: Int) -> Int {
  orders(rows.size).sum(order => {
    at = order.find(division) else panic("everyone joins")
    plain_alone(prices, rows, order[..at + 1]) - plain_alone(prices, rows, order[..at])
  })
}

fn plain_fraction(amounts: [Int], at: Int) -> F64 {
  if amounts.sum() == 0 { 1.0 / F64(amounts.size) } else { F64(amounts[at]) / F64(amounts.sum()) }
}

type Few = Int where 0 <= it <= 6
type Shifts = List<(Few, Few, Few)> where 1 <= it.size <= 4

test "matches a plain model" (
  shifts: Shifts,
  prices: Tariff,
  commitment: Few,
  first: blend.Percent,
  second: blend.Percent,
) {
  rows: List<List<Int>> = shifts.map(((a, b, c)) => List<Int>() + [Int(a), Int(b), Int(c)])
  mix = Blend.only(:total_use).adjusted(:peak_use, first).adjusted(:shapley, second)
  settled = settle(Market(Usage { hours: 3, rows }, prices), commitment, mix)

  everyone = List.filled_by(rows.size, at => Int(at))
  total = plain_cost(prices, rows, everyone, commitment)
  values = everyone.map(at => plain_shapley(prices, rows, at))
  expect settled.bills.sum() == total
  for at, bill in settled.bills {
    percent = F64(mix.total_use) * plain_fraction(rows.map(row => row.sum()), at)
      + F64(mix.peak_use) * plain_fraction(rows.map(row => row.sorted()[2]), at)
      + F64(mix.shapley) * plain_fraction(values, at)
    expect (F64(bill) - F64(total) * percent / 100.0).abs() < 1.0
  }

  for group in 1..(1 << rows.size) {
    members = everyone.filter(at => (group >> at) % 2 == 1)
    saving = members.sum(at => settled.bills[at]) - plain_alone(prices, rows, members)
    reported = settled.breakaways.filter(found => found.group == group).map(found => found.saving())
    expect reported.sum() == max(saving, 0) and reported.size == Int(saving > 0)
  }
}
