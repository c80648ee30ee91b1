import ./examples { Example }

fn names(company: Scenario) -> List<Text> { company.divisions.map(division => division.name) }

test "divisions get names and ids of their own, and there are at most eight" {
  var company = Example.day_and_night.scenario()
  company.remove(1)
  company.duplicate(0)
  expect names(company) == ["Sales", "Sales 2", "Backups"]
  expect company.divisions[1] == Division { ..company.divisions[0], id: 1, name: "Sales 2" }
  for _ in 0..9 { company.add_division() }
  company.duplicate(0)
  expect company.is_full() and names(company).last() == "New division 5"
}

test "a duplicate's number goes first if it would be ignored at the end of a heading" {
  var company = Example.day_and_night.scenario()
  (saved, twin) = each(("Total", "Total 2"), ("Hour (UTC)", "Copy 2 of Hour (UTC)"))
  company.divisions[0].name = saved
  company.duplicate(0)
  expect names(company)[1] == twin
}

test "the last division can't be removed" {
  var company = Example.day_and_night.scenario()
  for id in 0..3 { company.remove(id) }
  expect names(company) == ["Backups"]
}

test "a change to a division that has gone does nothing" {
  var company = Example.day_and_night.scenario()
  company.remove(1)
  before = copy company
  company.duplicate(1)
  company.rename(1, "Labs")
  company.draw(1, Reading { hour: 0, servers: 7 }, Reading { hour: 3, servers: 7 })
  company.remove(1)
  expect company == before and company.group_of([1, 2]) == 0b10
}

test "a name can't be blank, or another division's" {
  var company = Example.day_and_night.scenario()
  expect company.rename(0, " ") fails NameProblem.blank
  expect company.rename(0, " SUPPORT") fails NameProblem.taken
  company.rename(0, " SALES ")
  expect names(company) == ["SALES", "Support", "Backups"]
}

test "a stroke fills in the hours that it skips, in either direction" {
  var company = Example.day_and_night.scenario()
  (early, late) = (Reading { hour: 1, servers: 10 }, Reading { hour: 4, servers: 40 })
  if each(true, false) { company.draw(0, early, late) } else { company.draw(0, late, early) }
  expect company.divisions[0].usage[..6] == [0, 10, 20, 30, 40, 0]
}

test "each example reads back from JSON" (example: Example) {
  expect json.decode<Scenario>(json.encode(example.scenario())) == example.scenario()
}
