import test_tabs { css }
import ../helpers { enter, open_small }

with test_tabs

test "the table has each division's figures, with its share of the waste" {
  tab = open_small()
  enter(tab, "Commitment", "35")

  // By total use, the $470 and the $30 that's wasted are shared 3 : 2 : 2.
  expect tab.texts(css("#bills td")) == [
    "Day", "$300.00", "$300.00", "$201.43", "$12.86", "$98.57",
    "Night", "$200.00", "$200.00", "$134.29", "$8.57", "$65.71",
    "Core", "$200.00", "$120.00", "$134.28", "$8.57", "$65.72",
  ]
  expect tab.texts(css("#bills .bill.loss")) == ["$134.28"]
  expect tab.is_visible("A bill in red is more than that division would pay on its own.")
  expect tab.texts(css(".sum"))
    == ["These bills add up to $470.00, including $30.00 of unused commitment."]
}

test "two long names that differ only at the end can be told apart" {
  tab = open_small()
  enter(tab, "Name of Day", "Customer Operations, Europe North")
  enter(tab, "Name of Night", "Customer Operations, Europe South")
  expect not tab.overflows_horizontally(css("#bills .name"))
}
