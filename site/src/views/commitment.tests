import test_tabs { css }
import ../helpers {
  cheapest_switch, enter, open_small, open_with, point_within, provider_bill, readout, receipt,
}
import ../rules/companies { company_of }

with test_tabs

test "the receipt follows the commitment and the prices" {
  tab = open_small()
  expect tab.value("Commitment") == "30"
  expect receipt(tab).amounts == ["$360.00", "$0.00", "$100.00", "$460.00", "$700.00", "$240.00"]
  expect tab.is_visible("Discount, 34.3%")

  enter(tab, "Commitment", "35")
  expect receipt(tab).amounts == ["$390.00", "$30.00", "$50.00", "$470.00", "$700.00", "$230.00"]
  expect tab.is_visible("Committing to 30 servers would cost $10.00 less.")

  enter(tab, "On-demand price", "2")
  enter(tab, "Committed price", "0.5")
  enter(tab, "Repeats per bill", "1")
  tab.reload()
  expect receipt(tab).amounts == ["$32.50", "$2.50", "$10.00", "$45.00", "$140.00", "$95.00"]

  tab.click(cheapest_switch)
  expect tab.value("Commitment") == "40" and tab.count(css(".receipt p")) == 0
}

test "a commitment stays put once it has stopped following the cheapest" {
  tab = open_small()
  tab.click(cheapest_switch)
  enter(tab, "Committed price", "1.50")
  expect tab.value("Commitment") == "30" and tab.is_visible("Discount, −42.9%")
  expect tab.has_text(css("#commitment .alert"), "there's no discount to earn")
}

test "an entry that isn't a price leaves the bill alone" {
  tab = open_small()
  for mistake in ["", "0", "-1", "cheap", "0.001", "501"] {
    enter(tab, "On-demand price", mistake)
    expect provider_bill(tab) == "$460.00"
  }
}

test "the chart stacks each division on those before it, in its own color" {
  tab = open_small()
  expect tab.attribute(css("#commitment polygon.ink-5"), "points") == "0,0 0,-30 1,-30 1,0 2,0 2,0"
  expect tab.attribute(css("#commitment polygon.ink-0"), "points")
    == "0,0 0,-30 1,-30 1,-20 2,-20 2,0"
  expect tab.attribute(css("#commitment polygon.ink-1:first-child"), "points")
    == "0,0 0,-40 1,-40 1,-30 2,-30 2,0"
  expect tab.texts(css("#commitment .gridline")) == ["0", "15", "30", "45", "60"]
  expect tab.attribute(css("#commitment .level"), "style") == "bottom: 50%;"

  enter(tab, "Commitment", "45")
  expect tab.attribute(css("#commitment .level"), "style") == "bottom: 75%;"
  expect tab.attribute(css("#commitment .promised"), "style") == "height: 75%;"
  expect tab.attribute(css("#commitment .above"), "style") == "bottom: 75%;"
}

test "dragging the line changes the commitment, and pointing only describes an hour" {
  tab = open_small()
  point_within(tab, "#commitment .plot", 0.25, 0.9)
  expect tab.is_visible("00:00 UTC: 40 servers running, 10 of them on demand.")

  point_within(tab, "#commitment .plot", 0.25, 0.5)
  tab.pointer_down()
  point_within(tab, "#commitment .plot", 0.75, 0.25)
  expect tab.is_visible("01:00 UTC: 30 servers running, 15 paid for and unused.")
  tab.pointer_up()
  point_within(tab, "#commitment .plot", 0.75, 0.9)
  expect tab.value("Commitment") == "45"
  tab.reload()
  expect tab.value("Commitment") == "45"
}

test "the arrow keys describe an hour, as pointing does" {
  tab = open_small()
  tab.press_in(css("#commitment .plot"), "right")
  expect tab.is_visible("00:00 UTC: 40 servers running, 10 of them on demand.")
  tab.press("right")
  expect tab.is_visible("01:00 UTC: 30 servers running, 0 paid for and unused.")
  tab.press("tab")
  expect readout(tab).starts_with("Servers in each hour") and tab.is_disabled("Undo")
}

test "the keys reach every hour that the pointer does, and stop at the ends" {
  set_time_limit(120s)
  hours = 26
  usage = List.filled_by(hours, hour => Int(hour))
  tab = open_with(company_of([("A", usage)]))
  var pointed = List<Text>()
  for hour in 0..hours {
    point_within(tab, "#commitment .plot", (F64(hour) + 0.5) / F64(hours), 0.95)
    pointed.push(readout(tab))
  }

  expect Set.of(pointed).size == hours
  tab.press_in(css("#commitment .plot"), "home")
  for hour in 0..hours {
    expect readout(tab) == pointed[hour]
    tab.press("right")
  }

  for (key, hour) in [("left", 24), ("pageup", 0), ("left", 0), ("pagedown", 24), ("end", 25)] {
    tab.press(key)
    expect readout(tab) == pointed[hour]
  }
}
