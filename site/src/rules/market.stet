// What every group of divisions would pay on its own: at the same prices, and with whichever
// commitment suits that group best.
import ./groups { Group, max_divisions }
import ./tariff { Cents, Tariff }

// Each row has the servers that one division runs in each hour.
pub data Usage { hours: Size, rows: List<List<Int>> }
  where 1 <= rows.size <= max_divisions,
    every row in rows {
      row.size == hours and every servers in row { servers >= 0 }
    }

pub fn Usage.everyone(self) -> Group {
  claim @load_of(result) == @company_load()

  groups.everyone(@rows.size)
}

pub spec fn Usage.is_idle(self) -> Bool { @rows.all(row => row.all(servers => servers == 0)) }

// Whether one division runs no more than the other, in every hour.
pub spec fn Usage.runs_no_more(self, small: Int, large: Int) -> Bool {
  0 <= small < @rows.size
    and 0 <= large < @rows.size
    and every hour in 0..@hours { @rows[small][hour] <= @rows[large][hour] }
}

// Whether a division runs nothing, while some other division does.
pub spec fn Usage.is_bystander(self, division: Int) -> Bool {
  row = @rows.get(division) else return false
  row.all(servers => servers == 0) and @rows.any(other => other.any(servers => servers > 0))
}

// What all the divisions run in each hour, which is what the provider bills.
pub spec fn Usage.company_load(self) -> [Int] {
  range_list(0, @hours).map(hour => @rows.sum(row => row[hour]))
}

pub spec fn Usage.load_of_chosen(self, chosen: [Bool]) -> [Int] {
  range_list(0, @hours).map(hour => groups.sum_of_chosen(chosen, @rows.map(row => row[hour])))
}

pub spec fn Usage.load_of(self, group: Group) -> [Int] {
  range_list(0, @hours).map(hour => groups.sum_over(group, @rows.map(row => row[hour])))
}

// The servers that a group runs in each hour.
pub fn Usage.load(self, group: Group) -> List<Int> {
  claim result == @load_of(group)

  List.filled_by(@hours, hour => groups.total(group, @rows.map(row => row[hour])))
}

pub proof fn load_of_one(usage: Usage, division: groups.Position) {
  require division < usage.rows.size
  claim usage.load_of(groups.only(division)) == usage.rows[division]

  prove every hour in 0..usage.hours {
    groups.sum_over(groups.only(division), usage.rows.map(row => row[hour]))
      == usage.rows[division][hour]
  } by {
    sum_differs_at(
      range_list(0, usage.rows.size),
      division,
      at => groups.amount_if_member(groups.only(division), usage.rows.map(row => row[hour]), at),
      _ => 0,
    )
  }
}

// The best contract that a group could sign for itself.
pub data Deal { commitment: Size, cost: Cents }

pub spec fn is_best_deal(deal: Deal, tariff: Tariff, load: [Int]) -> Bool {
  deal.cost == tariff.charge(load, deal.commitment)
    and every other: Size { deal.cost <= tariff.charge(load, other) }
}

fn best_deal(tariff: Tariff, load: [Int]) -> Deal {
  claim is_best_deal(result, tariff, load)

  commitment = tariff.best_commitment(load)
  Deal { commitment, cost: tariff.invoice(load, commitment).total }
}

// `deals` has an item for each group, including the empty one.
pub type Market {
  pub readonly usage: Usage,
  pub readonly tariff: Tariff,
  pub readonly deals: List<Deal>,
}
  claim @deals.size == @usage.everyone() + 1
  claim every group in 0..@deals.size {
    is_best_deal(@deals[group], @tariff, @usage.load_of(group))
  }

pub fn Market.new(usage: Usage, tariff: Tariff) -> Market {
  claim result.usage == usage and result.tariff == tariff

  deals = List.filled_by(usage.everyone() + 1, group => best_deal(tariff, usage.load(group)))
  Market { usage, tariff, deals }
}

pub fn Market.division_count(self) -> groups.DivisionCount { @usage.rows.size }
