import test_tabs { css }
import ../helpers { open_small }

with test_tabs

test "any group can be tried on its own" {
  tab = open_small()
  expect tab.texts(css("#trial p")) == [
    "Alone, it would commit to 10 servers and pay $120.00. It's billed $131.43, so leaving would save $11.43.",
  ]
  tab.click("Include Night")
  expect tab.texts(css("#trial p")) == [
    "Alone, it would commit to 10 servers and pay $320.00. It's billed $262.86, so staying saves $57.14.",
  ]
  expect tab.count(css("#trial polygon")) == 2
  expect tab.attribute(css("#trial polygon.ink-1"), "points") == "0,0 0,-10 1,-10 1,-30 2,-30 2,0"
  expect tab.texts(css("#trial .gridline")).last() == "32"
  expect tab.attribute(css("#trial .level"), "style") == "bottom: 31.25%;"
  tab.click("Include Night")
  tab.click("Include Core")
  expect tab.is_visible("Pick at least one division.")
  tab.click("Look at Core")
  expect tab.texts(css("#trial [aria-pressed=true]")) == ["Core"]
}
