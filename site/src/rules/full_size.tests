// Compares every figure with a slow, exact model, for companies of any size that the page accepts.
// The model knows a group as a list of its members, and calls none of the code that it checks.
import big { Integer }
import random
import ./blend { Blend }
import ./contribution
import ./examples { Example }
import ./groups
import ./market { Market }
import ./scenario { Division, Scenario }
import ./settlement
import ./statement
import ./tariff { Invoice, Tariff, Usd }

type Members = List<Int>

fn all_groups(count: Int) -> List<Members> {
  if count == 0 { return [[]] }
  all_groups(count - 1).flat_map(group => [group, group + [count - 1]])
}

fn all_orders(count: Int) -> List<Members> {
  if count == 0 { return [[]] }
  all_orders(count - 1)
    .flat_map(order => List.filled_by(count, at => order[..at] + [count - 1] + order[at..]))
}

fn plain_load(company: Scenario, group: Members) -> List<Int> {
  hours = company.divisions[0].usage.size
  List.filled_by(hours, hour => group.sum(member => company.divisions[member].usage[hour]))
}

fn plain_invoice(prices: Tariff, load: [Int], commitment: Int) -> Invoice {
  var used = 0, idle = 0, extra = 0
  for servers in load {
    if servers > commitment {
      used += commitment
      extra += servers - commitment
    } else {
      used += servers
      idle += commitment - servers
    }
  }

  (committed, on_demand) = (prices.committed.units, prices.on_demand.units)
  Invoice {
    used: used * committed * prices.repeats,
    unused: idle * committed * prices.repeats,
    on_demand: extra * on_demand * prices.repeats,
    total: ((used + idle) * committed + extra * on_demand) * prices.repeats,
  }
}

// The cost only bends where the commitment meets some hour's load, so those are enough to try.
fn plain_alone(prices: Tariff, load: [Int]) -> Int {
  var least = plain_invoice(prices, load, 0).total
  for commitment in Set.of(load) {
    least = min(least, plain_invoice(prices, load, commitment).total)
  }

  least
}

// `added` has what each division adds at each turn, summed over all the orders of joining.
type Model { alone: Map<Members, Int>, orders: Int, added: List<List<i128>> }

fn model_of(company: Scenario) -> Model {
  count = company.divisions.size
  alone = Map.of(
    all_groups(count),
    group => (group, plain_alone(company.tariff, plain_load(company, group))),
  )
  orders = all_orders(count)
  var added = List.filled(count, List.filled(count, i128(0)))
  for order in orders {
    var before = 0
    for turn, newcomer in order {
      after = alone.get(order[..turn + 1].sorted()) else panic("every group is priced")
      added[newcomer][turn] += after - before
      before = after
    }
  }

  Model { alone, orders: orders.size, added }
}

// How many cents each bill is above its exact share of the total.
fn errors(company: Scenario, model: Model, mix: Blend, bills: [Int], total: Int) -> List<F64> {
  methods = [
    (mix.total_use, company.divisions.map(it => i128(it.usage.sum()))),
    (mix.peak_use, company.divisions.map(it => i128(it.usage.sorted()[it.usage.size - 1]))),
    (mix.shapley, model.added.map(turns => turns.sum())),
  ]
  List.filled_by(bills.size, at => {
    var over = Integer.from_int(bills[at]), under = Integer.from_int(1)
    for (percent, figures) in methods {
      (part, all) = if figures.sum() == 0 {
        (i128(1), i128(bills.size))
      } else {
        (figures[at], figures.sum())
      }

      owed = Integer.from_i128(part).mul_int(total).mul_int(percent)
      per = Integer.from_i128(all).mul_int(100)
      over = over.mul(per).sub(owed.mul(under))
      under = under.mul(per)
    }

    over.divide_to_float(under) else panic("no method divides by zero")
  })
}

fn expect_blend(company: Scenario, model: Model, mix: Blend, bills: [Int], total: Int) {
  // The page's fractions have 16 digits, and the floats here have about as many.
  allowance = F64(total + 1) / 1e15
  found = errors(company, model, mix, bills, total)
  expect bills.sum() == total
  expect found.all(error => error.abs() < 1.0 + allowance)

  // Two would be over a cent apart if an odd cent had passed over a larger remainder.
  expect found.all(one => found.all(other => one - other <= 1.0 + 2.0 * allowance))
}

fn nearest_cent(sum: i128, count: Int) -> Int { Int((2 * sum + count) / (2 * count)) }

fn expect_matches_model(company: Scenario) {
  model = model_of(company)
  everyone = List.filled_by(company.divisions.size, at => Int(at))
  priced = Market(company.usage(), company.tariff)
  commitment = company.commitment else priced.deals[priced.usage.everyone()].commitment
  settled = settlement.settle(priced, commitment, company.blend)
  invoice = plain_invoice(company.tariff, plain_load(company, everyone), commitment)
  expect settled.invoice == invoice
  expect company.commitment is not none or model.alone.get(everyone) == invoice.total
  expect_blend(company, model, company.blend, settled.bills, invoice.total)

  savings = model.alone.map((group, cost) => (group, group.sum(at => settled.bills[at]) - cost))
  reported = settled.breakaways.map(
    found => (groups.members(found.group).map(at => Int(at)), found.saving())
  )
  expect reported.sorted() == savings.filter(((_, saving)) => saving > 0).sorted()

  lines = statement.lines(company.divisions, priced, settled)
  for (mix, bills) in [
    (Blend { total_use: 100, peak_use: 0, shapley: 0 }, lines.map(line => line.by_total_use)),
    (Blend { total_use: 0, peak_use: 100, shapley: 0 }, lines.map(line => line.by_peak_use)),
    (Blend { total_use: 0, peak_use: 0, shapley: 100 }, lines.map(line => line.by_shapley)),
  ] {
    expect_blend(company, model, mix, bills, invoice.total)
  }

  for at, brought in contribution.contributions(priced) {
    (line, turns) = (lines[at], model.added[at])
    full_price = plain_invoice(company.tariff, company.divisions[at].usage, 0).total
    expect line.full_price == full_price and brought.full_price == full_price
    expect model.alone.get([Int(at)]) == line.alone
    expect (i128(line.unused) * invoice.total - i128(invoice.unused) * line.bill).abs()
      < max(invoice.total, 1)
    expect brought.earned == full_price - nearest_cent(turns.sum(), model.orders)
    expect brought.by_turn
      == turns.map(sum => full_price - nearest_cent(sum, model.orders / turns.size))
  }
}

// Its divisions differ widely in size, and some are idle, steady, spiky or another's twin.
fn any_company(seed: u32, count: Int, hours: Int) -> Scenario {
  var rng = random.new(seed), divisions = List<Division>()
  for id in 0..count {
    most = [1, 9, 300, 100_000][rng.below(4)]
    usage = match rng.below(8) {
      0 => List.filled(hours, 0)
      1 => List.filled(hours, most)
      2 if id > 0 => divisions[rng.below(id)].usage
      3 | 4 => List.filled_by(hours, _ => if rng.below(3) == 0 { most } else { 0 })
      else => List.filled_by(hours, _ => rng.below(most + 1))
    }

    divisions.push(Division { id, name: "Division {id}", usage })
  }

  // The committed price is usually the lower, but needn't be.
  on_demand = 1 + rng.below([9, 50_000][rng.below(2)])
  committed = 1 + rng.below(min(on_demand * 5 / 4, 50_000))
  peak_use = rng.below(101)
  shapley = rng.below(101 - peak_use)
  Scenario {
    divisions,
    tariff: Tariff {
      on_demand: Usd.units(on_demand),
      committed: Usd.units(committed),
      repeats: 1 + rng.below(366),
    },
    commitment: if rng.below(2) == 0 {
      none
    } else {
      some(rng.below([9, 900, 800_001][rng.below(3)]))
    },
    blend: Blend { total_use: 100 - peak_use - shapley, peak_use, shapley },
  }
}

type Hours = Int where 1 <= it <= 48

test "any company matches the model" (seed: u32, count: groups.DivisionCount, hours: Hours) {
  set_time_limit(120s)
  expect_matches_model(any_company(seed, count, hours))
}

test "eight divisions over 31 days match the model" {
  set_time_limit(120s)
  expect_matches_model(any_company(each(1, 2), 8, 744))
}

test "the examples match the model" {
  set_time_limit(120s)
  expect_matches_model(each(Example.all).scenario())
}

test "uneven divisions match the model, at nearly the largest bill" {
  set_time_limit(120s)
  divisions = List.filled_by(8, id => Division {
    id,
    name: "Division {id}",
    usage: List.filled_by(744, hour => 100_000 - id * (hour % (id + 2)) * 37),
  })

  expect_matches_model(Scenario {
    divisions,
    tariff: Tariff { on_demand: 500, committed: 499.99, repeats: 366 },
    commitment: each(none, some(0), some(800_000)),
    blend: Blend { total_use: 17, peak_use: 31, shapley: 52 },
  })
}
