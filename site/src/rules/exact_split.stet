// Splits an amount by weights that are too fine for an Int, with nothing rounded on the way.
import big { Integer }
import ./tariff { Cents }

// The odd cents go to the largest remainders, and to the earlier of two that tie.
pub fn split(amount: Cents, weights: [i128]) -> List<Cents> {
  require amount >= 0 and weights.sum() > 0 and every weight in weights { weight >= 0 }
  claim result.size == weights.size and result.sum() == amount

  // Each part is its exact share, rounded down or up.
  claim every at in 0..weights.size {
    -weights.sum() < result[at] * weights.sum() - amount * weights[at] < weights.sum()
  }

  all = weights.sum()
  var parts = List<Cents>(), remainders = List<i128>()
  for done, weight in weights {
    invariant parts.size == done and remainders.size == done
    invariant every at in 0..done {
      parts[at] * all + remainders[at] == amount * weights[at] and 0 <= remainders[at] < all
    }

    invariant parts.sum() * all + remainders.sum() == amount * weights[..done].sum()

    (part, remainder) = divide(amount, weight, all)
    parts.push(part)
    remainders.push(remainder)
  }

  while parts.sum() < amount {
    invariant parts.size == weights.size and remainders.size == weights.size
    invariant every at in 0..weights.size {
      parts[at] * all + remainders[at] == amount * weights[at] and -all < remainders[at] < all
    }

    invariant parts.sum() <= amount and remainders.sum() == (amount - parts.sum()) * all

    largest = first_largest(remainders)
    prove remainders.sum() > 0
    prove remainders[largest] > 0
    parts[largest] += 1
    remainders[largest] -= all
  }

  parts
}

// The quotient and the remainder of `amount * weight / all`, whose product outgrows even an i128.
fn divide(amount: Cents, weight: i128, all: i128) -> (Cents, i128) {
  require all > 0
  claim result.0 * all + result.1 == amount * weight and 0 <= result.1 < all

  found = Integer.from_i128(weight).mul_int(amount).div_rem_floor(Integer.from_i128(all))
    else panic("some weight is positive")
  part = found.quotient.to_int() else panic("a part is at most the amount")
  remainder = found.remainder.to_i128() else panic("a remainder is less than the divisor")
  (part, remainder)
}

fn first_largest(remainders: [i128]) -> Size {
  require remainders.size > 0
  claim result < remainders.size and every other in remainders { other <= remainders[result] }

  var best: Size = 0
  for at, remainder in remainders {
    if remainder > remainders[best] { best = at }
  }

  best
}
