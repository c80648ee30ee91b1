import test_tabs { css }
import ../helpers { open_small, open_with, point_within, readout }
import ../rules/companies { company_of }

with test_tabs

test "dragging the line changes the commitment, and pointing only describes an hour" {
  tab = open_small()
  point_within(tab, "#commitment .plot", 0.25, 0.9)
  expect tab.is_visible("00:00 UTC: 40 servers running, 10 of them on demand.")

  point_within(tab, "#commitment .plot", 0.25, 0.5)
  tab.pointer_down()
  point_within(tab, "#commitment .plot", 0.75, 0.25)
  expect tab.is_visible("01:00 UTC: 30 servers running, 15 paid for and unused.")
  tab.pointer_up()
  point_within(tab, "#commitment .plot", 0.75, 0.9)
  expect tab.value("Commitment") == "45"
  tab.reload()
  expect tab.value("Commitment") == "45"
}

test "the arrow keys describe an hour, as pointing does" {
  tab = open_small()
  tab.press_in(css("#commitment .plot"), "right")
  expect tab.is_visible("00:00 UTC: 40 servers running, 10 of them on demand.")
  tab.press("right")
  expect tab.is_visible("01:00 UTC: 30 servers running, 0 paid for and unused.")
  tab.press("tab")
  expect readout(tab).starts_with("Servers in each hour") and tab.is_disabled("Undo")
}

test "the keys reach every hour that the pointer does, and stop at the ends" {
  set_time_limit(120s)
  hours = 26
  usage = List.filled_by(hours, hour => Int(hour))
  tab = open_with(company_of([("A", usage)]))
  var pointed = List<Text>()
  for hour in 0..hours {
    point_within(tab, "#commitment .plot", (F64(hour) + 0.5) / F64(hours), 0.95)
    pointed.push(readout(tab))
  }

  expect Set.of(pointed).size == hours
  tab.press_in(css("#commitment .plot"), "home")
  for hour in 0..hours {
    expect readout(tab) == pointed[hour]
    tab.press("right")
  }

  for (key, hour) in [("left", 24), ("pageup", 0), ("left", 0), ("pagedown", 24), ("end", 25)] {
    tab.press(key)
    expect readout(tab) == pointed[hour]
  }
}
