// What the provider charges, and the commitment that makes it charge least. A load is the number of
// servers that run in each hour.
import json { Json }

part proofs/tariff

// These limits keep the largest bill well inside an Int.
pub const max_servers = 100_000
pub const max_commitment = 800_000
pub const max_hours = 744
pub const max_repeats = 366

pub type Cents = Int
pub type Usd = Decimal(2)
pub type Price = Usd where 0.01 <= it <= 500, "A price is from $0.01 to $500."
pub type Repeats = Int where 1 <= it <= max_repeats, "The usage repeats from 1 to 366 times."

// The servers that are paid for in every hour. The most is enough for eight full divisions.
pub type Commitment = Int
  where 0 <= it <= max_commitment, "A commitment is from 0 to 800,000 servers."

// The prices are for one server for one hour. One bill covers `repeats` runs of the load, as when a
// typical day stands for a month.
pub data Tariff { on_demand: Price, committed: Price, repeats: Repeats }
pub Tariff is Json

// The provider's bill. `used` and `unused` are the two parts of the commitment.
pub data Invoice { used: Cents, unused: Cents, on_demand: Cents, total: Cents }

pub spec fn overflow(load: [Int], commitment: Int) -> Int {
  load.sum(servers => max(servers - commitment, 0))
}

// The whole commitment is paid for in every hour, and whatever runs above it is bought on demand.
pub spec fn Tariff.charge(self, load: [Int], commitment: Int) -> Cents {
  promised = @committed.units * commitment * load.size
  (promised + @on_demand.units * overflow(load, commitment)) * @repeats
}

// The server-hours that run within the commitment.
pub spec fn covered(load: [Int], commitment: Int) -> Int {
  load.sum(servers => min(servers, commitment))
}

// What's unused was promised and didn't run, and what's on demand ran and wasn't promised.
pub spec fn Tariff.is_itemized(self, invoice: Invoice, load: [Int], commitment: Int) -> Bool {
  within = covered(load, commitment)
  invoice.used == @committed.units * within * @repeats
    and invoice.unused == @committed.units * (commitment * load.size - within) * @repeats
    and invoice.on_demand == @on_demand.units * (load.sum() - within) * @repeats
}

pub fn Tariff.invoice(self, load: [Int], commitment: Size) -> Invoice {
  require every servers in load { servers >= 0 }
  claim result.total == @charge(load, commitment)
  claim result.total == result.used + result.unused + result.on_demand
  claim 0 <= result.unused <= result.total
  claim @is_itemized(result, load, commitment)

  // Waste is never hidden, and never made up.
  claim (result.unused > 0) == load.any(servers => servers < commitment)

  proof idle_and_overflow_are_the_rest(load, commitment)
  promised = @committed.units * commitment * load.size * @repeats
  unused = @committed.units * load.sum(servers => max(commitment - servers, 0)) * @repeats
  on_demand = @on_demand.units * load.sum(servers => max(servers - commitment, 0)) * @repeats
  Invoice { used: promised - unused, unused, on_demand, total: promised + on_demand }
}

// What the load would cost with no commitment at all.
pub fn Tariff.list_price(self, load: [Int]) -> Cents {
  claim result == @on_demand.units * load.sum() * @repeats and result == @charge(load, 0)

  @invoice(load, 0).total
}

// One more committed server is paid for in every hour, and saves only in those that would use it.
fn Tariff.is_worth_raising(self, load: [Int], commitment: Int) -> Bool {
  busy_hours = load.count(servers => servers > commitment)
  i128(@on_demand.units) * busy_hours > i128(@committed.units) * load.size
}

// Whether no commitment has a lower bill, and every smaller one has a higher.
pub spec fn Tariff.is_cheapest(self, load: [Int], commitment: Size) -> Bool {
  (every other: Size { @charge(load, commitment) <= @charge(load, other) })
    and every smaller in 0..commitment { @charge(load, commitment) < @charge(load, smaller) }
}

pub fn Tariff.best_commitment(self, load: [Int]) -> Size {
  claim @is_cheapest(load, result)

  // One more server wouldn't pay for itself, and the last one did.
  spec promised = @committed.units * load.size
  claim @on_demand.units * load.count(servers => servers > result) <= promised
  claim result == 0 or @on_demand.units * load.count(servers => servers > result - 1) > promised

  var low = 0, high = max(load.max() else 0, 0)
  while low < high {
    // Going above `high` saves nothing.
    invariant 0 <= low <= high and not @is_worth_raising(load, high)

    // Going below `low` costs more.
    invariant low == 0 or @is_worth_raising(load, low - 1)

    middle = low + (high - low) / 2
    if @is_worth_raising(load, middle) { low = middle + 1 } else { high = middle }
  }

  prove every other: Size {
    @charge(load, low) + Int(other < low) <= @charge(load, other)
  } by {
    turning_point_is_cheapest(self, load, low, other)
  }

  low
}
