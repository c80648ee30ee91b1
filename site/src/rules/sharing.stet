// Shares an amount among the divisions by a blend of the three methods.
//
// The methods are blended as fine fractions, and only the result is rounded to cents. Blending
// three rounded bills would round twice, and could leave identical divisions two cents apart.
import ./blend { Blend }
import ./market { Market }
import ./shapley
import ./tariff { Cents, Usd }

// A fraction of 1 is this many parts. A hundred times as many still fit in an Int.
const whole = 10_000_000_000_000_000

type Fraction = Int where it >= 0

// The fraction of the bill that each method gives to one division.
pub type Stake { total_use: Fraction, peak_use: Fraction, shapley: Fraction }

pub fn stakes(market: Market) -> List<Stake> {
  spec rows = market.usage.rows
  claim result.size == rows.size
  claim every a in 0..rows.size {
    every b in 0..rows.size {
      if rows[a] == rows[b] { result[a] == result[b] }
    }
  }

  count = market.division_count()
  totals = fractions(market.usage.rows.map(row => row.sum()))
  peaks = fractions(market.usage.rows.map(row => row.max() else 0))
  values = fractions(List.filled_by(count, division => shapley.value(market, division)))
  prove every a in 0..count {
    every b in 0..count {
      if rows[a] == rows[b] { shapley.value_of(market, a) == shapley.value_of(market, b) }
    }
  } by {
    shapley.twins_are_equal(market, a, b)
  }

  List.filled_by(count, at => Stake {
    total_use: totals[at],
    peak_use: peaks[at],
    shapley: values[at],
  })
}

fn fractions(amounts: [Int]) -> List<Int> {
  claim result.size == amounts.size
  claim every a in 0..amounts.size {
    every b in 0..amounts.size {
      if amounts[a] == amounts[b] { result[a] == result[b] }
    }
  }

  sum = amounts.sum()
  amounts.map(amount => if sum == 0 { 0 } else { Int(i128(amount) * whole / sum) })
}

pub fn share(amount: Cents, stakes: [Stake], blend: Blend) -> List<Cents> {
  require amount >= 0 and stakes.size > 0
  claim result.size == stakes.size and result.sum() == amount
  claim every part in result { part >= 0 }
  claim every a in 0..stakes.size {
    every b in 0..stakes.size {
      if stakes[a] == stakes[b] { result[a] - result[b] <= 1 }
    }
  }

  split(amount, stakes.map(stake => stake.weight(blend)))
}

fn Stake.weight(self, blend: Blend) -> Int {
  @total_use * blend.total_use + @peak_use * blend.peak_use + @shapley * blend.shapley
}

// Splits an amount in proportion to the weights, or evenly if they're all zero. The odd cents go to
// those who lost most by rounding down.
pub fn split(amount: Cents, weights: [Int]) -> List<Cents> {
  require amount >= 0 and weights.size > 0 and every weight in weights { weight >= 0 }
  claim result.size == weights.size and result.sum() == amount
  claim every part in result { part >= 0 }
  claim every a in 0..weights.size {
    every b in 0..weights.size {
      if weights[a] == weights[b] { result[a] - result[b] <= 1 }
    }
  }

  is_even = weights.sum() == 0
  parts = Usd.units(amount)
      .split_by_weights(weights.map(weight => if is_even { 1 } else { weight }))
    else panic("some weight is positive")
  parts.map(part => part.units)
}
