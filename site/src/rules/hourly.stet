// A price for a server in each hour, and the bills that those prices give. No group's hourly bills
// come to more than it would pay on its own.
import ./groups
import ./market { Market, Usage }
import ./tariff { Cents, Tariff, overflow }

part proofs/hourly

// Whether these are the prices that go by that commitment.
pub spec fn are_prices_by(commitment: Int, hourly: [Cents], terms: Tariff, load: [Int]) -> Bool {
  if hourly.size != load.size { return false }
  if commitment == 0 {
    return every price in hourly { price == terms.on_demand.units }
  }

  hourly.sum() == terms.committed.units * load.size
    and (every hour in 0..load.size {
      (if load[hour] > commitment { hourly[hour] == terms.on_demand.units })
        and (if load[hour] < commitment { hourly[hour] == 0 })
    })
    and every later in 0..load.size {
      every earlier in 0..later {
        if load[earlier] == commitment and load[later] == commitment {
          0 <= hourly[earlier] - hourly[later] <= 1
        }
      }
    }
}

// The servers times the price, summed over the hours.
pub spec fn cost_of(load: [Int], hourly: [Cents]) -> Cents {
  range_list(0, load.size).sum(hour => load[hour] * (hourly.get(hour) else 0))
}

// The prices go by the load's cheapest commitment, whichever one the company has made.
pub fn prices(terms: Tariff, load: [Int]) -> List<Cents> {
  claim any cheapest: Size {
    terms.is_cheapest(load, cheapest) and are_prices_by(cheapest, result, terms, load)
  }

  // No hour pays a division to run, or costs more than buying on demand.
  claim every price in result { 0 <= price <= terms.on_demand.units }

  // Nor could anyone gain by committing to a server, in place of paying these prices for it.
  claim result.size == load.size and busy_total(load, result) <= terms.committed.units * load.size

  cheapest = terms.best_commitment(load)
  on_demand = terms.on_demand.units
  if cheapest == 0 {
    all = List.filled(load.size, on_demand)
    proof busy_total_is_bounded(load, all, on_demand)
    return all
  }

  // The hours that are exactly at the commitment share what those above it leave unpaid.
  remains = terms.committed.units * load.size - on_demand * load.count(it => it > cheapest)
  sharers = load.count(it => it == cheapest)
  proof counts_add_up(load, cheapest)
  prove 0 <= remains < on_demand * sharers
  (share, odd_cents) = (remains / sharers, remains % sharers)
  prove 0 <= share < on_demand and 0 <= odd_cents < sharers
  var found = List<Cents>(), seen = 0
  for hour, servers in load {
    invariant found.size == hour and seen == load[..hour].count(it => it == cheapest)
    invariant found.sum()
      == on_demand * load[..hour].count(it => it > cheapest) + share * seen + min(seen, odd_cents)
    invariant every at in 0..hour {
      if load[at] == cheapest {
        share + Int(seen <= odd_cents) <= found[at] <= share + 1
      } else {
        found[at] == if load[at] > cheapest { on_demand } else { 0 }
      }
    }

    invariant every later in 0..hour {
      every earlier in 0..later {
        if load[earlier] == cheapest and load[later] == cheapest { found[earlier] >= found[later] }
      }
    }

    if servers == cheapest {
      found.push(share + Int(seen < odd_cents))
      seen += 1
    } else {
      found.push(if servers > cheapest { on_demand } else { 0 })
    }
  }

  prove are_prices_by(cheapest, found, terms, load)
  proof busy_total_is_bounded(load, found, on_demand)
  found
}

// What one server costs, if it runs in every hour that has any load.
pub spec fn busy_total(load: [Int], hourly: [Cents]) -> Cents {
  range_list(0, load.size).sum(hour => if load[hour] > 0 { hourly.get(hour) else 0 } else { 0 })
}

pub fn bills(market: Market) -> List<Cents> {
  spec usage = market.usage
  spec count = usage.rows.size
  claim result.size == count
  claim if usage.load(usage.everyone()) returns load {
    if prices(market.tariff, load) returns hourly {
      every at in 0..count {
        result[at] == cost_of(usage.rows[at], hourly) * market.tariff.repeats
      }
    }
  }

  // They add up to the cheapest cost, and no group could do better alone.
  claim result.sum() == market.deals[usage.everyone()].cost
  claim every group in 0..market.deals.size {
    groups.sum_over(group, result) <= market.deals[group].cost
  }

  claim every at in 0..count {
    result[at] >= 0 and if usage.rows[at].all(servers => servers == 0) { result[at] == 0 }
  }

  claim every a in 0..count {
    every b in 0..count {
      if usage.runs_no_more(a, b) { result[a] <= result[b] }
    }
  }

  hourly = prices(market.tariff, market.usage.load(market.usage.everyone()))
  found = market.usage.rows.map(row => cost_at(hourly, row) * market.tariff.repeats)
  prove every group in 0..market.deals.size {
    groups.sum_over(group, found) <= market.deals[group].cost
  } by {
    group_pays_for_its_load(usage, group, hourly, market.tariff.repeats, found)
    group_runs_no_more_than_company(usage, group)
    no_commitment_is_cheaper(
      market.tariff,
      usage.company_load(),
      hourly,
      usage.load_of(group),
      market.deals[group].commitment,
    )
  }

  proof group_pays_for_its_load(usage, usage.everyone(), hourly, market.tariff.repeats, found)
  prove every cheapest: Size {
    if are_prices_by(cheapest, hourly, market.tariff, usage.company_load()) {
      cost_of(usage.company_load(), hourly) * market.tariff.repeats
        == market.tariff.charge(usage.company_load(), cheapest)
    }
  } by {
    group_runs_no_more_than_company(usage, 0)
    prices_cover_the_charge(market.tariff, usage.company_load(), hourly, cheapest)
  }

  prove every a in 0..count {
    every b in 0..count {
      if usage.runs_no_more(a, b) { found[a] <= found[b] }
    }
  } by {
    less_load_costs_less(usage.rows[a], usage.rows[b], hourly)
  }

  found
}

fn cost_at(hourly: [Cents], load: [Int]) -> Cents {
  claim result == cost_of(load, hourly)

  var cost = 0
  for hour, servers in load { cost += servers * hourly[hour] }
  cost
}
