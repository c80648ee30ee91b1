part of tax_split

// Whether no division pays over a cent more than one that runs no less.
spec fn Payers.is_level(self, taxes: [Cents]) -> Bool {
  taxes.size == @bills.size and every a in 0..@bills.size {
    every b in 0..@bills.size {
      if @no_more[a][b] { @bills[a] + taxes[a] <= @bills[b] + taxes[b] + 1 }
    }
  }
}

// Whether each tax is less than a cent and a half short, and at most the exact tax, rounded up, of
// some division that runs no more.
spec fn Payers.is_near_exact_taxes(self, taxes: [Cents]) -> Bool {
  taxes.size == @bills.size and every at in 0..@bills.size {
    taxes[at] >= 0
      and @exact[at] - taxes[at] * tax_parts_per_cent < 3 * tax_parts_per_cent / 2
      and any small in 0..@bills.size {
        @no_more[small][at] and (taxes[at] - 1) * tax_parts_per_cent < @exact[small]
      }
  }
}

// Whether the taxes are level, and each is the exact one rounded up or down.
spec fn Payers.is_rounding(self, taxes: [Cents]) -> Bool {
  @is_level(taxes) and every at in 0..@bills.size {
    -tax_parts_per_cent < taxes[at] * tax_parts_per_cent - @exact[at] < tax_parts_per_cent
  }
}

spec fn Payers.owes_more(self, at: Int, taxes: [Cents]) -> Bool {
  0 <= at < taxes.size and taxes.size == @bills.size and any small in 0..@bills.size {
    @no_more[small][at] and taxes[at] * tax_parts_per_cent < @exact[small]
  }
}

// Whether this division could pay a cent more, and the taxes stay level.
spec fn Payers.is_free(self, at: Int, taxes: [Cents]) -> Bool {
  0 <= at < taxes.size and taxes.size == @bills.size and every large in 0..@bills.size {
    if @no_more[at][large] { @bills[at] + taxes[at] <= @bills[large] + taxes[large] }
  }
}

// Of the divisions that run no less than this one, whichever pays least is free.
proof fn least_payer_is_free(payers: Payers, taxes: [Cents], at: Int) {
  require 0 <= at < taxes.size and payers.is_near_exact_taxes(taxes)
  claim any free in 0..taxes.size {
    payers.no_more[at][free]
      and payers.is_free(free, taxes)
      and (free == at or payers.bills[free] + taxes[free] < payers.bills[at] + taxes[at])
  }

  decreases payers.bills[at] + taxes[at]

  prove every large in 0..taxes.size {
    if payers.no_more[at][large]
        and payers.bills[large] + taxes[large] < payers.bills[at] + taxes[at] {
      any free in 0..taxes.size {
        payers.no_more[large][free]
          and payers.is_free(free, taxes)
          and payers.bills[free] + taxes[free] <= payers.bills[large] + taxes[large]
      }
    }
  } by {
    least_payer_is_free(payers, taxes, large)
  }
}

proof fn someone_may_take_a_cent(payers: Payers, taxes: [Cents]) {
  require payers.is_near_exact_taxes(taxes)
    and taxes.sum() * tax_parts_per_cent < payers.exact.sum()
  claim any at in 0..taxes.size { payers.owes_more(at, taxes) and payers.is_free(at, taxes) }

  scaled_sum_is_at_least(taxes, payers.exact)
  prove every at in 0..taxes.size {
    if taxes[at] * tax_parts_per_cent < payers.exact[at] {
      any free in 0..taxes.size {
        payers.owes_more(free, taxes) and payers.is_free(free, taxes)
      }
    }
  } by {
    least_payer_is_free(payers, taxes, at)
  }
}

// If some rounding has more cents, a division can take one without going past its exact tax rounded
// up.
proof fn someone_below_is_free(payers: Payers, taxes: [Cents], other: [Cents]) {
  require payers.is_near_exact_taxes(taxes)
  claim if payers.is_rounding(other) and taxes.sum() < other.sum() {
    any at in 0..taxes.size {
      taxes[at] * tax_parts_per_cent < payers.exact[at]
        and payers.owes_more(at, taxes)
        and payers.is_free(at, taxes)
    }
  }

  if payers.is_rounding(other) and taxes.sum() < other.sum() {
    prove every at in 0..taxes.size {
      if taxes[at] < other[at] {
        any free in 0..taxes.size { taxes[free] < other[free] and payers.is_free(free, taxes) }
      }
    } by {
      least_payer_is_free(payers, taxes, at)
    }
  }
}

proof fn scaled_sum(bills: [Cents], exact: [i128], units: Int) {
  require bills.size == exact.size and every at, bill in bills { exact[at] == bill * units }
  claim exact.sum() == bills.sum() * units

  if bills.size > 0 {
    scaled_sum(bills[..bills.size - 1], exact[..bills.size - 1], units)
  }
}

proof fn scaled_sum_is_at_most(taxes: [Cents], exact: [i128]) {
  require taxes.size == exact.size
    and every at, tax in taxes { tax * tax_parts_per_cent <= exact[at] }
  claim taxes.sum() * tax_parts_per_cent <= exact.sum()

  if taxes.size > 0 {
    scaled_sum_is_at_most(taxes[..taxes.size - 1], exact[..taxes.size - 1])
  }
}

proof fn scaled_sum_is_at_least(taxes: [Cents], exact: [i128]) {
  require taxes.size == exact.size
  claim if every at, tax in taxes { tax * tax_parts_per_cent >= exact[at] } {
    taxes.sum() * tax_parts_per_cent >= exact.sum()
  }

  if taxes.size > 0 {
    scaled_sum_is_at_least(taxes[..taxes.size - 1], exact[..taxes.size - 1])
  }
}
