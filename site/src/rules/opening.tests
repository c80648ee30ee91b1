import sim
import ./companies { small_company }
import ./usage_file { read_usage }

test "a new number of hours is repeated to fit 30 days, from 1 to 366 times" {
  (hours, repeats) = each((1, 366), (2, 10), (7, 102), (744, 1))
  opened = open(read_usage("A" + "\n1".repeat(hours)), small_company(), :work)
  expect opened.scenario.tariff.repeats == repeats
}

test "a file changes only the usage, the repeats and an example's commitment" {
  before = Scenario { ..small_company(), commitment: 35, is_adjusted: true, tax_rate: 20 }
  file = read_usage("A,B\n3,0\n0,2")
  summary = "Opened 2 divisions and 2 hours. Repeats per bill is 10."
  expect open(file, before, :work) == Opened {
    scenario: Scenario { ..before, divisions: file.divisions },
    message: "{summary} The commitment is still 35 servers.",
    has_caution: true,
  }

  expect open(file, before, :example) == Opened {
    scenario: Scenario { ..before, divisions: file.divisions, commitment: none },
    message: summary,
    has_caution: false,
  }
}

type RowKind = hour | total | blank

test "every row is billed as an hour, or counted in the message" (more: List<RowKind>) {
  (header, hour, total, blank) = sim.one_of([
    ("Hour,A,B", "0,1,2", "Total,1,2", ",,"),
    ("A;B;Time", "1;2;", ";;Total", ""),
    ("A\tB", "1\t2", "", " \t"),
    ("A", "1", "", ""),
  ])
  kinds = more.filter(kind => kind != :total or total != "") + [RowKind.hour]
  var rows = kinds.map(kind => match kind {
    :hour => "{hour}"
    :total => "{total}"
    :blank => "{blank}"
  })

  rows.swap(Sim.below(rows.size), rows.size - 1)
  ending = sim.one_of(["\n", "\r\n"])
  file = read_usage("{header}{ending}{rows.join(ending)}{ending}")
  opened = open(file, small_company(), :work)
  expect opened.scenario.hours() == kinds.count(kind => kind == :hour)
  for kind in [RowKind.total, RowKind.blank] {
    count = kinds.count(other => other == kind)
    expect opened.message.contains("Left out {count} {kind.name} row") == (count > 0)
  }
}
