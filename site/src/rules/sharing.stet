// Shares an amount among the divisions by a blend of the three methods.
//
// The methods are blended as fine fractions, and only the result is rounded to cents. Blending
// three rounded bills would round twice, and could leave identical divisions two cents apart.
import ./blend { Blend, Method }
import ./exact_shares {
  Ratio, exact_share, follows_blend, is_near_exact_share, measure, measure_of_all,
}
import ./market { Market }
import ./shapley
import ./tariff { Cents, Usd }

part proofs/sharing

// A fraction of 1 is this many parts. A hundred times as many still fit in an Int.
const parts_in_one = 10_000_000_000_000_000

type Fraction = Int where it >= 0

// The fraction of the bill that each method gives to one division.
pub type Stake { total_use: Fraction, peak_use: Fraction, shapley: Fraction }

// Whether every method gives nothing to this division, and something to another.
pub spec fn owes_nothing(stakes: [Stake], at: Int) -> Bool {
  stakes.get(at) == Stake { total_use: 0, peak_use: 0, shapley: 0 }
    and stakes.any(stake => stake.total_use > 0 and stake.peak_use > 0 and stake.shapley > 0)
}

// Whether no method gives this division more than the other.
pub spec fn Stake.is_at_most(self, other: Stake) -> Bool {
  @total_use <= other.total_use and @peak_use <= other.peak_use and @shapley <= other.shapley
}

// Whether `fraction` is `part / all`, rounded up.
spec fn is_fraction(fraction: Int, part: Int, all: Int) -> Bool {
  if all == 0 {
    fraction == 0
  } else {
    part * parts_in_one <= fraction * all < part * parts_in_one + all
  }
}

spec fn are_fractions(parts: [Int], market: Market, method: Method) -> Bool {
  (measure_of_all(market, method) > 0) == not market.usage.is_idle()
    and measure_of_all(market, method) >= 0
    and every at in 0..parts.size {
      is_fraction(parts[at], measure(market, method, at), measure_of_all(market, method))
    }
}

pub spec fn are_stakes_in(stakes: [Stake], market: Market) -> Bool {
  stakes.size == market.usage.rows.size
    and are_fractions(stakes.map(stake => Int(stake.total_use)), market, :total_use)
    and are_fractions(stakes.map(stake => Int(stake.peak_use)), market, :peak_use)
    and are_fractions(stakes.map(stake => Int(stake.shapley)), market, :shapley)
}

pub fn stakes(market: Market) -> List<Stake> {
  spec rows = market.usage.rows
  claim result.size == rows.size and are_stakes_in(result, market)
  claim every a in 0..rows.size {
    every b in 0..rows.size {
      if market.usage.runs_no_more(a, b) { result[a].is_at_most(result[b]) }
    }
  }

  claim every at in 0..rows.size {
    if market.usage.is_bystander(at) { owes_nothing(result, at) }
  }

  totals = fractions_by(market, :total_use)
  peaks = fractions_by(market, :peak_use)
  values = fractions_by(market, :shapley)
  List.filled_by(market.division_count(), at => Stake {
    total_use: totals[at],
    peak_use: peaks[at],
    shapley: values[at],
  })
}

fn fractions_by(market: Market, method: Method) -> List<Int> {
  spec rows = market.usage.rows
  claim result.size == rows.size and are_fractions(result, market, method)
  claim every a in 0..rows.size {
    every b in 0..rows.size {
      if market.usage.runs_no_more(a, b) { result[a] <= result[b] }
    }
  }

  claim every at in 0..rows.size {
    result[at] >= 0 and (result[at] > 0) == rows[at].any(servers => servers > 0)
  }

  figures = figures_for(market, method)
  parts = fractions(figures)
  proof are_fractions_of(market, method, figures, parts)
  parts
}

// Whether these are the figures that the method goes by, in any unit.
pub spec fn are_figures(figures: [Int], market: Market, method: Method) -> Bool {
  figures.size == market.usage.rows.size
    and (figures.sum() > 0) == not market.usage.is_idle()
    and (measure_of_all(market, method) > 0) == not market.usage.is_idle()
    and figures.sum() >= 0
    and measure_of_all(market, method) >= 0
    and every at in 0..figures.size {
      figures[at] * measure_of_all(market, method) == measure(market, method, at) * figures.sum()
    }
}

pub fn figures_for(market: Market, method: Method) -> List<Int> {
  spec rows = market.usage.rows
  claim are_figures(result, market, method)
  claim every at in 0..rows.size {
    result[at] >= 0 and (result[at] > 0) == rows[at].any(servers => servers > 0)
  }

  claim every a in 0..rows.size {
    every b in 0..rows.size {
      if market.usage.runs_no_more(a, b) { result[a] <= result[b] }
    }
  }

  figures = match method {
    :total_use => market.usage.rows.map(row => row.sum())
    :peak_use => market.usage.rows.map(row => row.max() else 0)
    :shapley => shapley.values(market)
  }

  prove every a in 0..rows.size {
    every b in 0..rows.size {
      if market.usage.runs_no_more(a, b) { figures[a] <= figures[b] }
    }
  } by {
    less_in_every_hour(rows[a], rows[b])
  }

  spec times = if method == :shapley { shapley.factorial(rows.size) } else { 1 }
  spec per = if method == :shapley { shapley.parts_per_cent } else { 1 }
  proof units_cancel(market, method, figures, times, per)
  figures
}

// These are rounded up, so that only an amount of zero has a fraction of zero.
fn fractions(amounts: [Int]) -> List<Int> {
  require every amount in amounts { amount >= 0 }
  claim result.size == amounts.size
  claim every a in 0..amounts.size {
    every b in 0..amounts.size {
      if amounts[a] <= amounts[b] { result[a] <= result[b] }
    }
  }

  claim every at in 0..amounts.size { result[at] >= 0 and (result[at] == 0) == (amounts[at] == 0) }
  claim every at in 0..amounts.size { is_fraction(result[at], amounts[at], amounts.sum()) }

  sum = amounts.sum()
  amounts.map(amount => if sum == 0 {
    0
  } else {
    Int((i128(amount) * parts_in_one + sum - 1) / sum)
  })
}

pub fn share(amount: Cents, stakes: [Stake], blend: Blend) -> List<Cents> {
  require amount >= 0 and stakes.size > 0
  claim result.size == stakes.size and result.sum() == amount
  claim every part in result { part >= 0 }
  claim every a in 0..stakes.size {
    every b in 0..stakes.size {
      if stakes[a].is_at_most(stakes[b]) { result[a] - result[b] <= 1 }
    }
  }

  claim every at in 0..stakes.size {
    if owes_nothing(stakes, at) { result[at] == 0 }
  }

  // Each part is the right blend of the three methods.
  claim every market: Market {
    if are_stakes_in(stakes, market) { follows_blend(result, amount, market, blend) }
  }

  weights = stakes.map(stake => stake.weight(blend))
  parts = split(amount, weights)

  // Without these two steps, the proof is slow to find.
  prove every at in 0..stakes.size {
    weights[at] == weight_of(stakes[at], blend) and parts[at] <= amount
  }

  prove every market: Market {
    if are_stakes_in(stakes, market) { follows_blend(parts, amount, market, blend) }
  } by {
    split_follows_blend(market, stakes, blend, weights, amount, parts)
  }

  parts
}

fn Stake.weight(self, blend: Blend) -> Int {
  @total_use * blend.total_use + @peak_use * blend.peak_use + @shapley * blend.shapley
}

// Whether `part` is less than a cent from `amount * weight / all`.
pub spec fn is_in_proportion(part: Cents, amount: Cents, weight: Int, all: Int) -> Bool {
  all == 0 or -all < part * all - amount * weight < all
}

// Splits an amount in proportion to the weights, or evenly if they're all zero. The odd cents go to
// those who lost most by rounding down.
pub fn split(amount: Cents, weights: [Int]) -> List<Cents> {
  require amount >= 0 and weights.size > 0 and every weight in weights { weight >= 0 }
  claim result.size == weights.size and result.sum() == amount
  claim every part in result { part >= 0 }
  claim every a in 0..weights.size {
    every b in 0..weights.size {
      if weights[a] <= weights[b] { result[a] - result[b] <= 1 }
    }
  }

  claim every at in 0..weights.size {
    is_in_proportion(result[at], amount, weights[at], weights.sum())
  }

  claim if weights.sum() == 0 {
    every part in result { is_in_proportion(part, amount, 1, weights.size) }
  }

  claim if amount <= weights.sum() {
    every at in 0..weights.size { result[at] <= weights[at] }
  }

  claim every at in 0..weights.size {
    if weights[at] == 0 and weights.sum() > 0 { result[at] == 0 }
  }

  is_even = weights.sum() == 0
  parts = Usd.units(amount)
      .split_by_weights(weights.map(weight => if is_even { 1 } else { weight }))
    else panic("some weight is positive")
  parts.map(part => part.units)
}
