// Compares every figure with a slow, exact model, for companies of any size that the page accepts.
// The model knows a group as a list of its members, and calls none of the code that it checks.
import big { Integer }
import random
import ./adjustment { Adjustment }
import ./blend { Blend }
import ./contribution
import ./examples { Example }
import ./groups
import ./hourly
import ./market { Market }
import ./sales_tax { TaxRate, Thousandths }
import ./scenario { Division, Scenario }
import ./settlement { Settlement }
import ./statement
import ./tariff { Invoice, Tariff, Usd }

type Members = List<Int>

fn all_groups(count: Int) -> List<Members> {
  if count == 0 { return [[]] }
  all_groups(count - 1).flat_map(group => [group, group + [count - 1]])
}

fn all_orders(count: Int) -> List<Members> {
  if count == 0 { return [[]] }
  all_orders(count - 1)
    .flat_map(order => List.filled_by(count, at => order[..at] + [count - 1] + order[at..]))
}

fn plain_load(company: Scenario, group: Members) -> List<Int> {
  hours = company.divisions[0].usage.size
  List.filled_by(hours, hour => group.sum(member => company.divisions[member].usage[hour]))
}

fn plain_invoice(prices: Tariff, load: [Int], commitment: Int) -> Invoice {
  var used = 0, idle = 0, extra = 0
  for servers in load {
    if servers > commitment {
      used += commitment
      extra += servers - commitment
    } else {
      used += servers
      idle += commitment - servers
    }
  }

  (committed, on_demand) = (prices.committed.units, prices.on_demand.units)
  Invoice {
    used: used * committed * prices.repeats,
    unused: idle * committed * prices.repeats,
    on_demand: extra * on_demand * prices.repeats,
    total: ((used + idle) * committed + extra * on_demand) * prices.repeats,
  }
}

// The cost only bends where the commitment meets some hour's load, so those are enough to try.
fn plain_alone(prices: Tariff, load: [Int]) -> Int {
  var least = plain_invoice(prices, load, 0).total
  for commitment in Set.of(load) {
    least = min(least, plain_invoice(prices, load, commitment).total)
  }

  least
}

// `added` has what each division adds at each turn, summed over all the orders of joining.
type Model { alone: Map<Members, Int>, orders: Int, added: List<List<i128>> }

fn model_of(company: Scenario) -> Model {
  count = company.divisions.size
  alone = Map.of(
    all_groups(count),
    group => (group, plain_alone(company.tariff, plain_load(company, group))),
  )
  orders = all_orders(count)
  var added = List.filled(count, List.filled(count, i128(0)))
  for order in orders {
    var before = 0
    for turn, newcomer in order {
      after = alone.get(order[..turn + 1].sorted()) else panic("every group is priced")
      added[newcomer][turn] += after - before
      before = after
    }
  }

  Model { alone, orders: orders.size, added }
}

type Exact { over: Integer, under: Integer }

// A number of ten-thousandths of the total, which is shared in proportion to the figures.
type Portion = (Int, List<i128>)

fn portions(company: Scenario, model: Model, mix: Blend, percent: Int) -> List<Portion> {
  [
    (percent * mix.total_use, company.divisions.map(it => i128(it.usage.sum()))),
    (
      percent * mix.peak_use,
      company.divisions.map(it => i128(it.usage.sorted()[it.usage.size - 1])),
    ),
    (percent * mix.shapley, model.added.map(turns => turns.sum())),
  ]
}

// What each division owes, in cents. All have the same denominator.
fn exact_bills(shared: [Portion], total: Int) -> List<Exact> {
  count = shared[0].1.size
  List.filled_by(count, at => {
    var over = Integer.from_int(0), under = Integer.from_int(1)
    for (size, figures) in shared {
      (part, all) = if figures.sum() == 0 {
        (i128(1), i128(count))
      } else {
        (figures[at], figures.sum())
      }

      owed = Integer.from_i128(part).mul_int(total).mul_int(size)
      per = Integer.from_i128(all).mul_int(10_000)
      over = over.mul(per).add(owed.mul(under))
      under = under.mul(per)
    }

    Exact { over, under }
  })
}

// How many cents each bill is above its exact share of the total.
fn errors(company: Scenario, model: Model, mix: Blend, bills: [Int], total: Int) -> List<F64> {
  exact = exact_bills(portions(company, model, mix, 100), total)
  List.filled_by(bills.size, at => {
    above = exact[at].under.mul_int(bills[at]).sub(exact[at].over)
    above.divide_to_float(exact[at].under) else panic("no method divides by zero")
  })
}

fn expect_blend(company: Scenario, model: Model, mix: Blend, bills: [Int], total: Int) {
  // The page's fractions have 16 digits, and the floats here have about as many.
  allowance = F64(total + 1) / 1e15
  found = errors(company, model, mix, bills, total)
  expect bills.sum() == total
  expect found.all(error => error.abs() < 1.0 + allowance)

  // Two would be over a cent apart if an odd cent had passed over a larger remainder.
  expect found.all(one => found.all(other => one - other <= 1.0 + 2.0 * allowance))
}

fn plain_prices(terms: Tariff, load: [Int]) -> List<Int> {
  least = plain_alone(terms, load)
  cheapest = ([0] + load).sorted().first_where(it => plain_invoice(terms, load, it).total == least)
    else panic("some commitment costs the least")
  var prices =
    load.map(it => if cheapest == 0 or it > cheapest { terms.on_demand.units } else { 0 })
  if cheapest == 0 { return prices }

  // What remains is dealt out like cards, a round at a time while there's enough for one.
  sharers = List.filled_by(load.size, hour => Int(hour)).filter(hour => load[hour] == cheapest)
  rounds = (terms.committed.units * load.size - prices.sum()) / sharers.size
  for hour in sharers { prices[hour] = rounds }
  for hour in sharers {
    if prices.sum() < terms.committed.units * load.size { prices[hour] += 1 }
  }

  prices
}

fn plain_rounding(shared: [Portion], total: Int) -> List<Int> {
  divided = exact_bills(shared, total)
    .map(it => it.over.div_rem_floor(it.under) else panic("no method divides by zero"))
  floors = divided.map(it => it.quotient.to_int() else panic("a bill fits in an Int"))
  List.filled_by(floors.size, at => {
    ahead = List.filled_by(floors.size, other => Int(other)).count(other => {
      order = divided[other].remainder.compare(divided[at].remainder)
      order > 0 or (order == 0 and other < at)
    })

    floors[at] + Int(ahead < total - floors.sum())
  })
}

fn savings_by(model: Model, bills: [Int]) -> List<(Members, Int)> {
  model.alone.map((group, cost) => (group, group.sum(at => bills[at]) - cost))
}

fn expect_groups(model: Model, settled: Settlement) {
  reported = settled.breakaways.map(
    found => (groups.members(found.group).map(at => Int(at)), found.saving())
  )
  expect reported.sorted()
    == savings_by(model, settled.bills).filter(((_, saving)) => saving > 0).sorted()
}

// `by_blend` has the bills with the adjustment off, which stand for 0%.
fn expect_adjusted(company: Scenario, model: Model, by_blend: [Int], settled: Settlement) {
  everyone = List.filled_by(company.divisions.size, at => Int(at))
  load = plain_load(company, everyone)
  prices = plain_prices(company.tariff, load)
  expect hourly.prices(company.tariff, load) == prices

  hourly_bills = company.divisions.map(it => {
    List
      .filled_by(load.size, hour => i128(it.usage[hour]) * prices[hour] * company.tariff.repeats)
      .sum()
  })

  (total, cheapest) = (by_blend.sum(), plain_alone(company.tariff, load))
  expect hourly_bills.sum() == cheapest

  var percent = 0, bills: List<Int> = by_blend
  while savings_by(model, bills).any(((_, saving)) => saving > total - cheapest) {
    percent += 1
    expect percent <= 100
    staying = portions(company, model, company.blend, 100 - percent)
    bills = plain_rounding(staying + [(100 * percent, hourly_bills)], total)
  }

  by_hourly_prices = plain_rounding([(10_000, hourly_bills)], total)
  expect settled.adjustment == Adjustment { percent, bills, by_blend, by_hourly_prices }
  expect settled.bills == bills
  expect_groups(model, settled)
}

// Whether no division would pay over a cent more than one that always runs as much.
fn keeps_order(ordered: [(Int, Int)], bills: [Int], taxes: [Int]) -> Bool {
  ordered.all(((small, large)) => bills[small] + taxes[small] <= bills[large] + taxes[large] + 1)
}

// Tries every way of rounding the divisions' taxes up or down.
fn expect_taxed(company: Scenario, untaxed: Settlement, taxed: Settlement) {
  expect taxed.invoice == untaxed.invoice and taxed.bills == untaxed.bills
  expect taxed.unused == untaxed.unused and taxed.breakaways == untaxed.breakaways
  expect taxed.adjustment == untaxed.adjustment
  expect (taxed.tax is none) == (company.tax_rate == 0)
  tax = taxed.tax else return

  (bills, rows) = (untaxed.bills, company.divisions.map(it => it.usage))
  everyone = List.filled_by(bills.size, at => Int(at))
  ordered = everyone
    .flat_map(small => everyone.map(large => (small, large)))
    .filter(((small, large)) => {
      List.filled_by(rows[0].size, hour => rows[small][hour] <= rows[large][hour]).all(it => it)
    })

  exact = bills.map(bill => i128(bill) * company.tax_rate.units)
  expect tax.total == nearest_cent(exact.sum(), 100_000) and tax.parts.sum() == tax.total
  expect keeps_order(ordered, bills, tax.parts)
  expect everyone.all(at => (i128(tax.parts[at]) * 100_000 - exact[at]).abs() < 150_000)

  ways = all_groups(bills.size)
    .filter(raised => raised.all(at => exact[at] % 100_000 > 0))
    .map(raised => everyone.map(at => Int(exact[at] / 100_000) + Int(raised.has(at))))
    .filter(taxes => keeps_order(ordered, bills, taxes))
  if not ways.any(taxes => taxes.sum() == tax.total) { return }

  // From the least of those, each odd cent goes to the largest remainder that can take it.
  var dealt = ways.min_by(taxes => taxes.sum()) else panic("there's a way")
  while dealt.sum() < tax.total {
    dealt = everyone
        .sorted_by(at => -(exact[at] % 100_000))
        .map(taker => everyone.map(at => dealt[at] + Int(at == taker)))
        .first_where(taxes => ways.has(taxes))
      else panic("some division can take a cent")
  }

  expect tax.parts == dealt
}

fn nearest_cent(sum: i128, count: Int) -> Int { Int((2 * sum + count) / (2 * count)) }

fn expect_matches_model(company: Scenario) {
  model = model_of(company)
  everyone = List.filled_by(company.divisions.size, at => Int(at))
  priced = Market(company.usage(), company.tariff)
  commitment = company.commitment else priced.deals[priced.usage.everyone()].commitment
  settled = settlement.settle(priced, commitment, company.blend)
  invoice = plain_invoice(company.tariff, plain_load(company, everyone), commitment)
  expect settled.invoice == invoice
  expect company.commitment is not none or model.alone.get(everyone) == invoice.total
  expect_blend(company, model, company.blend, settled.bills, invoice.total)
  expect_groups(model, settled)

  adjusted = settlement.settle(priced, commitment, company.blend, is_adjusted: true)
  expect adjusted.invoice == invoice and settled.adjustment is none
  expect_adjusted(company, model, settled.bills, adjusted)

  for untaxed in [settled, adjusted] {
    taxed = settlement.settle(
      priced,
      commitment,
      company.blend,
      is_adjusted: untaxed.adjustment is not none,
      tax_rate: company.tax_rate,
    )
    expect_taxed(company, untaxed, taxed)
  }

  lines = statement.lines(company.divisions, priced, settled)
  for (mix, bills) in [
    (Blend { total_use: 100, peak_use: 0, shapley: 0 }, lines.map(line => line.by_total_use)),
    (Blend { total_use: 0, peak_use: 100, shapley: 0 }, lines.map(line => line.by_peak_use)),
    (Blend { total_use: 0, peak_use: 0, shapley: 100 }, lines.map(line => line.by_shapley)),
  ] {
    expect_blend(company, model, mix, bills, invoice.total)
  }

  for at, brought in contribution.contributions(priced) {
    (line, turns) = (lines[at], model.added[at])
    full_price = plain_invoice(company.tariff, company.divisions[at].usage, 0).total
    expect line.full_price == full_price and brought.full_price == full_price
    expect model.alone.get([Int(at)]) == line.alone
    expect (i128(line.unused) * invoice.total - i128(invoice.unused) * line.bill).abs()
      < max(invoice.total, 1)
    expect brought.earned == full_price - nearest_cent(turns.sum(), model.orders)
    expect brought.by_turn
      == turns.map(sum => full_price - nearest_cent(sum, model.orders / turns.size))
  }
}

// Its divisions differ widely in size, and some are idle, steady, spiky or another's twin.
fn any_company(seed: u32, count: Int, hours: Int) -> Scenario {
  var rng = random.new(seed), divisions = List<Division>()
  for id in 0..count {
    most = [1, 9, 300, 100_000][rng.below(4)]
    usage = match rng.below(8) {
      0 => List.filled(hours, 0)
      1 => List.filled(hours, most)
      2 if id > 0 => divisions[rng.below(id)].usage
      3 | 4 => List.filled_by(hours, _ => if rng.below(3) == 0 { most } else { 0 })
      else => List.filled_by(hours, _ => rng.below(most + 1))
    }

    divisions.push(Division { id, name: "Division {id}", usage })
  }

  // The committed price is usually the lower, but needn't be.
  on_demand = 1 + rng.below([9, 50_000][rng.below(2)])
  committed = 1 + rng.below(min(on_demand * 5 / 4, 50_000))
  peak_use = rng.below(101)
  shapley = rng.below(101 - peak_use)
  Scenario {
    divisions,
    tariff: Tariff {
      on_demand: Usd.units(on_demand),
      committed: Usd.units(committed),
      repeats: 1 + rng.below(366),
    },
    commitment: if rng.below(2) == 0 {
      none
    } else {
      some(rng.below([9, 900, 800_001][rng.below(3)]))
    },
    blend: Blend { total_use: 100 - peak_use - shapley, peak_use, shapley },
    tax_rate: Thousandths.units(rng.below(50_001)),
  }
}

type Hours = Int where 1 <= it <= 48

test "any company matches the model" (seed: u32, count: groups.DivisionCount, hours: Hours) {
  set_time_limit(120s)
  expect_matches_model(any_company(seed, count, hours))
}

type Few = Int where 0 <= it <= 3
type Shifts = List<(Few, Few, Few, Few)> where 1 <= it.size <= 5
type Pennies = Int where 1 <= it <= 6

// With a few servers at a few cents, loads, commitments and remainders often tie.
test "tiny companies match the model" (
  shifts: Shifts,
  on_demand: Pennies,
  committed: Pennies,
  commitment: Few?,
  method: blend.Method,
  tax_rate: TaxRate,
) {
  set_time_limit(120s)
  expect_matches_model(Scenario {
    divisions: List.filled_by(shifts.size, id => {
      (a, b, c, d) = shifts[id]
      Division { id, name: "Division {id}", usage: [a, b, c, d] }
    }),
    tariff: Tariff { on_demand: Usd.units(on_demand), committed: Usd.units(committed), repeats: 1 },
    commitment: commitment.map(servers => 3 * servers),
    blend: Blend.only(method),
    tax_rate,
  })
}

// With few kinds of division and a bill of cents, twins' taxes often can't go by their remainders.
test "the taxes of twins match the model" (seed: u32, count: groups.DivisionCount) {
  set_time_limit(120s)
  var rng = random.new(seed)
  kinds = List.filled_by(1 + rng.below(4), _ => List.filled_by(2, _ => rng.below(6)))
  company = Scenario {
    divisions: List.filled_by(count, id => Division {
      id,
      name: "Division {id}",
      usage: kinds[rng.below(kinds.size)],
    }),
    tariff: Tariff { on_demand: 0.03, committed: 0.01, repeats: 1 },
    commitment: none,
    blend: Blend.only(:total_use),
    tax_rate: Thousandths.units(2500 * (1 + rng.below(20))),
  }

  priced = Market(company.usage(), company.tariff)
  commitment = rng.below(30)
  untaxed = settlement.settle(priced, commitment, company.blend)
  taxed = settlement.settle(priced, commitment, company.blend, tax_rate: company.tax_rate)
  expect_taxed(company, untaxed, taxed)
}

test "eight divisions over 31 days match the model" {
  set_time_limit(120s)
  expect_matches_model(any_company(each(1, 2), 8, 744))
}

test "the examples match the model" {
  set_time_limit(120s)
  expect_matches_model(each(Example.all).scenario())
}

test "uneven divisions match the model, at nearly the largest bill" {
  set_time_limit(120s)
  divisions = List.filled_by(8, id => Division {
    id,
    name: "Division {id}",
    usage: List.filled_by(744, hour => 100_000 - id * (hour % (id + 2)) * 37),
  })

  expect_matches_model(Scenario {
    divisions,
    tariff: Tariff { on_demand: 500, committed: 499.99, repeats: 366 },
    commitment: each(none, some(0), some(800_000)),
    blend: Blend { total_use: 17, peak_use: 31, shapley: 52 },
    tax_rate: 49.999,
  })
}
