import test_tabs { css }
import ../helpers { bills, duplicate_division, enter, open_small, remove_division }

with test_tabs

test "each card has its division's peak and bill" {
  tab = open_small()
  expect tab.texts(css(".division p > span"))
    == ["Peak 30", "Pays $197.14", "Peak 20", "Pays $131.43", "Peak 10", "Pays $131.43"]
}

test "a duplicate pays what its twin does" {
  tab = open_small()
  duplicate_division(tab, "Night")

  // The usage is now 40 and 50, which costs $580, and is shared 3 : 2 : 2 : 2.
  expect bills(tab) == ["$193.33", "$128.89", "$128.89", "$128.89"]
}

test "new divisions pay nothing, and stop at eight" {
  tab = open_small()
  for _ in 0..5 { tab.click("Add a division") }
  expect bills(tab)[2..] == ["$131.43", "$0.00", "$0.00", "$0.00", "$0.00", "$0.00"]
  expect tab.is_disabled("8 divisions is the most")
}

test "removing divisions leaves the group on trial with its other members" {
  tab = open_small()
  tab.click("Include Day")
  remove_division(tab, "Day")
  expect tab.texts(css("#trial [aria-pressed=true]")) == ["Core"]
  remove_division(tab, "Core")
  expect bills(tab) == ["$200.00"]
  tab.click("More for Night")
  expect tab.is_disabled("Remove")
}

test "a name that's taken is turned down, with the reason" {
  tab = open_small()
  enter(tab, "Name of Core", "day")
  expect tab.is_visible("Another division has that name.") and tab.value("Name of Core") == "Core"
  enter(tab, "Name of Core", "Platform")
  expect tab.is_visible("Platform would save $11.43.")
}
