// The rules that any bills have to keep, however they were arrived at.
import ./market { Usage }
import ./tariff { Cents }

// Whether the bills add up to the total, none is negative, a division that runs nothing while
// others do pays nothing, and none pays over a cent more than one that runs no less.
pub spec fn are_fair(bills: [Cents], total: Cents, usage: Usage) -> Bool {
  bills.size == usage.rows.size
    and bills.sum() == total
    and (every at in 0..bills.size {
      bills[at] >= 0 and if usage.is_bystander(at) { bills[at] == 0 }
    })
    and every a in 0..bills.size {
      every b in 0..bills.size {
        if usage.runs_no_more(a, b) { bills[a] - bills[b] <= 1 }
      }
    }
}
