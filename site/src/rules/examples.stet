// Made-up companies to start from.
import ./blend { Blend }
import ./scenario { Division, Scenario }
import ./tariff { Tariff }

pub table Example | title: Str {
  follow_the_sun  | "Follow the sun"
  day_and_night   | "Two day shifts and a night shift"
  overcommitted   | "Someone promised too much"
  full_week       | "Eight divisions for a whole week"
}

const monthly = Tariff { on_demand: 0.50, committed: 0.30, repeats: 30 }
const compromise = Blend { total_use: 50, peak_use: 30, shapley: 20 }

pub fn Example.scenario(self) -> Scenario {
  match self {
    :follow_the_sun => company(offices())
    :day_and_night => Scenario { ..company(shifts()), blend: Blend.only(:total_use) }
    :overcommitted => Scenario { ..company(offices()), commitment: 490 }
    :full_week => Scenario { ..company(week()), tariff: Tariff { ..monthly, repeats: 4 } }
  }
}

const scenarios: List<Scenario> = Example.all.map(example => renumbered(example.scenario()))

// Any other scenario is someone's own work.
pub fn is_example(candidate: Scenario) -> Bool { scenarios.has(renumbered(candidate)) }

// The ids only pick the colors, so they're put in order before two scenarios are compared.
fn renumbered(original: Scenario) -> Scenario {
  divisions =
    List.filled_by(original.divisions.size, id => Division { ..original.divisions[id], id })
  Scenario { ..original, divisions }
}

type Named = (Text, List<Int>)

fn company(named: [Named]) -> Scenario {
  divisions =
    List.filled_by(named.size, id => Division { id, name: named[id].0, usage: named[id].1 })
  Scenario { divisions, tariff: monthly, commitment: none, blend: compromise }
}

fn offices() -> List<Named> {
  [
    ("Tokyo Retail", day(40, 180, busiest_hour: 3, busy_hours: 9)),
    ("Mumbai Support", day(30, 150, busiest_hour: 8, busy_hours: 8)),
    ("London Trading", day(20, 270, busiest_hour: 12, busy_hours: 9)),
    ("New York Media", day(40, 180, busiest_hour: 18, busy_hours: 10)),
    ("Nightly Batch", day(10, 100, busiest_hour: 0, busy_hours: 6)),
  ]
}

fn shifts() -> List<Named> {
  by_day = List.filled_by(24, hour => if 6 <= hour < 18 { 100 } else { 0 })
  [("Sales", by_day), ("Support", by_day), ("Backups", by_day.map(servers => 100 - servers))]
}

fn week() -> List<Named> {
  others: List<Named> = [
    ("Seoul Games", weekly(day(20, 90, busiest_hour: 13, busy_hours: 10), weekend_percent: 260)),
    ("Rio Streaming", weekly(day(15, 110, busiest_hour: 23, busy_hours: 7), weekend_percent: 190)),
    ("Model Training", weekly(day(25, 45, busiest_hour: 5, busy_hours: 12), weekend_percent: 300)),
  ]
  offices().map(((name, usage)) => (name, weekly(usage, weekend_percent: 30))) + others
}

// A day that rises smoothly from its quiet level to a plateau around the busiest hour.
fn day(quiet: Int, busy: Int, busiest_hour: Int, busy_hours: Int) -> List<Int> {
  List.filled_by(24, hour => {
    hours_away = min((hour - busiest_hour).floor_mod(24), (busiest_hour - hour).floor_mod(24))
    falloff = busy_hours.pow(4) + (2 * hours_away).pow(4)
    quiet + ((busy - quiet) * busy_hours.pow(4) + falloff / 2) / falloff
  })
}

fn weekly(weekday: [Int], weekend_percent: Int) -> List<Int> {
  List.filled_by(7 * 24, hour => {
    percent = if hour < 5 * 24 { 100 } else { weekend_percent }
    weekday[hour % 24] * percent / 100
  })
}
