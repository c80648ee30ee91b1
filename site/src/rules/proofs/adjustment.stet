part of adjustment

// The company's cost is what its Shapley values add up to, and only an idle division's is zero.
proof fn cost_is_zero_just_if_idle(market: Market) {
  spec cheapest = market.deals[market.usage.everyone()].cost
  claim cheapest >= 0 and (market.usage.is_idle() or cheapest > 0)
  claim if market.usage.is_idle() { cheapest == 0 }

  usage = market.usage
  if usage.is_idle() {
    prove every hour in 0..usage.hours { usage.company_load()[hour] == 0 }
    prove market.tariff.charge(usage.company_load(), 0) == 0
  } else {
    prove every row in usage.rows {
      every hour in 0..usage.hours { row[hour] <= usage.company_load()[hour] }
    }

    prove usage.company_load().any(servers => servers > 0)
    shapley.use_is_never_free(
      market.tariff,
      usage.company_load(),
      market.deals[usage.everyone()].commitment,
    )
  }
}

// Scaling up rounds no bill below its hourly bill, so no group gets more than the whole excess.
proof fn scaling_up_limits_savings(
  market: Market,
  hourly_bills: [Cents],
  total: Cents,
  bills: [Cents],
) {
  spec cheapest = hourly_bills.sum()

  require savings_are_at_most(0, market, hourly_bills) and every bill in hourly_bills { bill >= 0 }
  require total >= cheapest and bills.size == hourly_bills.size and bills.sum() == total
  require every at in 0..bills.size {
    bills[at] >= 0 and sharing.is_in_proportion(bills[at], total, hourly_bills[at], cheapest)
  }

  claim savings_are_at_most(total - cheapest, market, bills)

  prove every at in 0..bills.size { bills[at] >= hourly_bills[at] } by {
    mul_monotonic(cheapest, total, hourly_bills[at])
  }
}

// If nobody runs anything, the whole bill is excess.
proof fn idling_limits_savings(market: Market, hourly_bills: [Cents], bills: [Cents]) {
  require savings_are_at_most(0, market, hourly_bills) and every bill in hourly_bills { bill >= 0 }
  require every bill in bills { bill >= 0 }
  claim savings_are_at_most(bills.sum(), market, bills)
}

// Whether there's no weight on an idle division, and no more on one that never runs more.
spec fn are_weights_for(usage: Usage, weights: [i128]) -> Bool {
  weights.size == usage.rows.size
    and (every at in 0..weights.size {
      weights[at] >= 0 and if usage.is_bystander(at) { weights[at] == 0 }
    })
    and every a in 0..weights.size {
      every b in 0..weights.size {
        if usage.runs_no_more(a, b) { weights[a] <= weights[b] }
      }
    }
}

spec fn are_figures_for(usage: Usage, figures: [Int]) -> Bool {
  figures.size == usage.rows.size
    and (every at in 0..figures.size {
      figures[at] >= 0 and if usage.is_bystander(at) { figures[at] == 0 }
    })
    and every a in 0..figures.size {
      every b in 0..figures.size {
        if usage.runs_no_more(a, b) { figures[a] <= figures[b] }
      }
    }
}

proof fn mix_is_weights(
  usage: Usage,
  mix: [i128],
  x: Int,
  xs: [Int],
  y: Int,
  ys: [Int],
  z: Int,
  zs: [Int],
) {
  require are_figures_for(usage, xs) and are_figures_for(usage, ys) and are_figures_for(usage, zs)
  require x >= 0 and y >= 0 and z >= 0 and mix.size == usage.rows.size
  require every at in 0..mix.size { mix[at] == x * xs[at] + y * ys[at] + z * zs[at] }
  claim are_weights_for(usage, mix)
  claim mix.sum() == x * xs.sum() + y * ys.sum() + z * zs.sum()
}

// Whether `weight / all` is just that share.
spec fn is_share(weight: Int, all: Int, share: Ratio) -> Bool {
  all > 0 and share.under > 0 and weight * share.under == share.over * all
}

spec fn Way.runs_between(self, market: Market, blend: Blend, hourly_bills: [Cents]) -> Bool {
  hourly_bills.size == @from.size and every at in 0..@from.size {
    is_share(@from[at], @from.sum(), exact_share(market, blend, at))
      and is_share(@to[at], @from.sum(), Ratio {
        over: hourly_bills[at],
        under: hourly_bills.sum(),
      })
  }
}

proof fn blend_has_weights(
  market: Market,
  blend: Blend,
  uses: [Int],
  peaks: [Int],
  values: [Int],
  weights: [i128],
) {
  spec usage = market.usage
  spec per_use = peaks.sum() * values.sum() * blend.total_use
  spec per_peak = uses.sum() * values.sum() * blend.peak_use
  spec per_value = uses.sum() * peaks.sum() * blend.shapley

  require sharing.are_figures(uses, market, :total_use) and are_figures_for(usage, uses)
  require sharing.are_figures(peaks, market, :peak_use) and are_figures_for(usage, peaks)
  require sharing.are_figures(values, market, :shapley) and are_figures_for(usage, values)
  require weights.size == uses.size
  require every at in 0..weights.size {
    weights[at] == per_use * uses[at] + per_peak * peaks[at] + per_value * values[at]
  }

  claim are_weights_for(usage, weights)
  claim weights.sum() == 100 * uses.sum() * peaks.sum() * values.sum()
  claim usage.is_idle() or every at in 0..weights.size {
    is_share(weights[at], weights.sum(), exact_share(market, blend, at))
  }

  mix_is_weights(usage, weights, per_use, uses, per_peak, peaks, per_value, values)
}

proof fn hourly_bills_have_weights(usage: Usage, bills: [Cents], per_cent: Int, weights: [i128]) {
  require are_figures_for(usage, bills) and per_cent >= 0 and weights.size == bills.size
  require every at in 0..weights.size { weights[at] == per_cent * bills[at] }
  claim are_weights_for(usage, weights) and weights.sum() == per_cent * bills.sum()
  claim weights.sum() <= 0 or every at in 0..weights.size {
    is_share(weights[at], weights.sum(), Ratio { over: bills[at], under: bills.sum() })
  }
}

spec fn Way.weight(self, at: Int, percent: Int) -> Int {
  (@from.get(at) else 0) * (100 - percent) + (@to.get(at) else 0) * percent
}

spec fn Way.is_rounded_at(self, percent: Percent, total: Cents, bills: [Cents]) -> Bool {
  all = 100 * @from.sum()
  total >= 0
    and all > 0
    and bills.size == @from.size
    and bills.sum() == total
    and every at in 0..bills.size { -all < bills[at] * all - total * @weight(at, percent) < all }
}

proof fn rounding_is_fair(way: Way, usage: Usage, percent: Percent, total: Cents, bills: [Cents]) {
  require are_weights_for(usage, way.from) and are_weights_for(usage, way.to)
  require way.is_rounded_at(percent, total, bills)
  claim are_fair(bills, total, usage)

  prove every at in 0..bills.size {
    bills[at] >= 0 and if usage.is_bystander(at) { bills[at] == 0 }
  }

  prove every a in 0..bills.size {
    every b in 0..bills.size {
      if usage.runs_no_more(a, b) { bills[a] - bills[b] <= 1 }
    }
  } by {
    // Its weight is no greater at either end, and so at no point between them.
    mul_monotonic(way.from[a], way.from[b], 100 - percent)
    mul_monotonic(way.to[a], way.to[b], percent)
  }
}

proof fn rounding_is_moved(
  way: Way,
  market: Market,
  blend: Blend,
  hourly_bills: [Cents],
  percent: Percent,
  total: Cents,
  bills: [Cents],
) {
  require way.runs_between(market, blend, hourly_bills) and way.is_rounded_at(percent, total, bills)
  claim are_moved(bills, total, market, blend, hourly_bills, percent)

  prove every at in 0..bills.size {
    is_within_a_cent(
      bills[at],
      total,
      moved(
        exact_share(market, blend, at),
        Ratio { over: hourly_bills[at], under: hourly_bills.sum() },
        percent,
      ),
    )
  } by {
    bill_is_moved(
      bills[at],
      total,
      way.from[at],
      way.to[at],
      way.from.sum(),
      percent,
      exact_share(market, blend, at),
      Ratio { over: hourly_bills[at], under: hourly_bills.sum() },
    )
  }
}

proof fn bill_is_moved(
  bill: Cents,
  total: Cents,
  from: Int,
  to: Int,
  all: Int,
  percent: Int,
  start: Ratio,
  end: Ratio,
) {
  spec weight = from * (100 - percent) + to * percent

  require is_share(from, all, start) and is_share(to, all, end)
  require -100 * all < bill * 100 * all - total * weight < 100 * all

  claim is_within_a_cent(bill, total, moved(start, end, percent))

  prove is_share(weight, 100 * all, moved(start, end, percent))
}
