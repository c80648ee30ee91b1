// Splits an amount by weights that are too fine for an Int, with nothing rounded on the way.
import big { Integer }
import ./tariff { Cents }

// The odd cents go to the largest remainders, and to the earlier of two that tie.
pub fn split(amount: Cents, weights: [i128]) -> List<Cents> {
  require amount >= 0 and weights.sum() > 0 and every weight in weights { weight >= 0 }

  all = weights.sum()
  var parts = List<Cents>(), remainders = List<i128>()
  for weight in weights {
    (part, remainder) = divide(amount, weight, all)
    parts.push(part)
    remainders.push(remainder)
  }

  for _ in 0..amount - parts.sum() {
    at = first_largest(remainders)
    parts[at] += 1
    remainders[at] -= all
  }

  parts
}

// The quotient and the remainder of `amount * weight / all`, whose product outgrows even an i128.
fn divide(amount: Cents, weight: i128, all: i128) -> (Cents, i128) {
  found = Integer.from_i128(weight).mul_int(amount).div_rem_floor(Integer.from_i128(all))
    else panic("some weight is positive")
  part = found.quotient.to_int() else panic("a part is at most the amount")
  remainder = found.remainder.to_i128() else panic("a remainder is less than the divisor")
  (part, remainder)
}

fn first_largest(remainders: [i128]) -> Size {
  var best: Size = 0
  for at, remainder in remainders {
    if remainder > remainders[best] { best = at }
  }

  best
}
