import ./blend { Method }

test "an example is one whatever its colors" (example: Example) {
  var recolored = example.scenario()
  expect is_example(recolored)
  recolored.divisions = recolored.divisions.map(it => Division { ..it, id: 7 - it.id })
  expect is_example(recolored)
}

type Difference =
  | name
  | usage
  | added
  | removed
  | order
  | on_demand
  | committed
  | repeats
  | commitment
  | blend(Method)
  | adjustment
  | tax_rate

test "the least difference makes an example someone's own work" (
  example: Example,
  difference: Difference,
  division: u8,
  hour: u8,
) {
  var work = example.scenario()
  at = Int(division) % work.divisions.size
  match difference {
    :name => work.divisions[at].name = work.divisions[at].name.lower_ascii()
    :usage => work.divisions[at].usage[Int(hour) % work.hours()] += 1
    :added => if work.is_full() { return } else { work.add_division() }
    :removed => work.remove(at)
    :order => work.divisions.swap(at, (at + 1) % work.divisions.size)
    :on_demand => work.tariff.on_demand += 0.01
    :committed => work.tariff.committed -= 0.01
    :repeats => work.tariff.repeats += 1
    :commitment => work.commitment = (work.commitment else 0) + 1
    :blend(method) =>
      work.blend = work.blend.adjusted(method, (work.blend.percent(method) - 1).abs())
    :adjustment => work.is_adjusted = true
    :tax_rate => work.tax_rate = 0.001
  }

  expect not is_example(work)
}
