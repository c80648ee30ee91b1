// A price for a server in each hour, and the bills that those prices give. No group's hourly bills
// come to more than it would pay on its own.
import ./market { Market }
import ./tariff { Cents, Tariff }

// The prices go by the load's cheapest commitment, whichever one the company has made.
pub fn prices(terms: Tariff, load: [Int]) -> List<Cents> {
  cheapest = terms.best_commitment(load)
  on_demand = terms.on_demand.units
  if cheapest == 0 { return List.filled(load.size, on_demand) }

  // The hours that are exactly at the commitment share what those above it leave unpaid.
  remains = terms.committed.units * load.size - on_demand * load.count(it => it > cheapest)
  sharers = load.count(it => it == cheapest)
  var found = List<Cents>(), odd_cents = remains % sharers
  for servers in load {
    if servers == cheapest {
      found.push(remains / sharers + Int(odd_cents > 0))
      odd_cents -= 1
    } else {
      found.push(if servers > cheapest { on_demand } else { 0 })
    }
  }

  found
}

pub fn bills(market: Market) -> List<Cents> {
  hourly = prices(market.tariff, market.usage.load(market.usage.everyone()))
  market.usage.rows.map(row => cost_at(hourly, row) * market.tariff.repeats)
}

fn cost_at(hourly: [Cents], load: [Int]) -> Cents {
  var cost = 0
  for hour, servers in load { cost += servers * hourly[hour] }
  cost
}
