import test_tabs { css }
import ../helpers { enter, open_small }

with test_tabs

test "the findings name all who tie for the deepest discount, and follow the blend" {
  tab = open_small()
  expect tab.texts(css(".findings b")) == ["40.0% · Night + Core", "$22.86", "1 of 7 groups"]
  tab.click("Keep everyone")
  expect tab.texts(css(".findings b")) == ["40.0% · Night + Core", "$0.00", "Nobody"]
}

test "nobody has earned a discount if there isn't one" {
  tab = open_small()
  enter(tab, "Committed price", "1")
  expect tab.texts(css(".findings b")) == ["Nobody", "$0.00", "Nobody"]
}
