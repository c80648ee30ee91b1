import test_tabs { BrowserTab, css }
import ../helpers {
  bills, cheapest_switch, downloaded, enter, open_small, open_with, point_within, readout,
}
import ../rules/companies { company_of, three_offices }
import ../rules/scenario { Scenario }
import ./plot { outline }

with test_tabs

const order_switch = "Busiest first"

fn drawn(tab: BrowserTab, chart: Str, id: Int) -> Text? {
  tab.attribute(css("#{chart} polygon.ink-{id}"), "points")
}

test "the chart stacks each division on those before it, in its own color" {
  tab = open_small()
  expect tab.attribute(css("#commitment polygon.ink-5"), "points") == "0,0 0,-30 1,-30 1,0 2,0 2,0"
  expect tab.attribute(css("#commitment polygon.ink-0"), "points")
    == "0,0 0,-30 1,-30 1,-20 2,-20 2,0"
  expect tab.attribute(css("#commitment polygon.ink-1:first-child"), "points")
    == "0,0 0,-40 1,-40 1,-30 2,-30 2,0"
  expect tab.texts(css("#commitment .gridline")) == ["0", "15", "30", "45", "60"]
  expect tab.attribute(css("#commitment .level"), "style") == "bottom: 50%;"

  enter(tab, "Commitment", "45")
  expect tab.attribute(css("#commitment .level"), "style") == "bottom: 75%;"
  expect tab.attribute(css("#commitment .promised"), "style") == "height: 75%;"
  expect tab.attribute(css("#commitment .above"), "style") == "bottom: 75%;"
}

test "every band of the company's chart goes by the company's load" {
  tab = open_with(three_offices())
  expect drawn(tab, "commitment", 2) == outline([30, 11, 45, 30, 30])
  tab.click(order_switch)
  expect drawn(tab, "commitment", 2) == outline([45, 30, 30, 30, 11])
  expect drawn(tab, "commitment", 1) == outline([40, 25, 15, 25, 6])
  expect drawn(tab, "commitment", 0) == outline([30, 20, 5, 0, 1])
}

test "the group being tried goes by its own load" {
  tab = open_with(three_offices())
  tab.click(order_switch)
  tab.click("Include West")
  expect drawn(tab, "trial", 2) == outline([30, 25, 15, 10, 10])
  tab.click("Include Lab")
  expect drawn(tab, "trial", 1) == outline([25, 10, 10, 5, 5])
}

test "both axes count hours" {
  tab = open_with(three_offices())
  tab.click(order_switch)
  for chart in ["commitment", "trial"] {
    expect tab.texts(css("#{chart} .tick")) == ["0 h", "1 h", "2 h", "3 h", "4 h"]
  }

  tab.click(order_switch)
  expect tab.texts(css("#trial .tick")) == ["00:00", "01:00", "02:00", "03:00", "04:00"]
}

test "the keys follow the order, and the readout has the real hour and its price" {
  tab = open_with(Scenario { ..three_offices(), is_adjusted: true })
  tab.click(order_switch)
  tab.press_in(css("#commitment .plot"), "home")
  for expected in [
    "02:00 UTC: 45 servers running, 15 of them on demand. This hour's price is $1.00.",
    "00:00 UTC: 30 servers running, 0 paid for and unused. This hour's price is $0.67.",
    "03:00 UTC: 30 servers running, 0 paid for and unused. This hour's price is $0.67.",
    "04:00 UTC: 30 servers running, 0 paid for and unused. This hour's price is $0.66.",
    "01:00 UTC: 11 servers running, 19 paid for and unused. This hour's price is $0.00.",
  ] {
    expect readout(tab) == expected
    tab.press("right")
  }
}

test "on a month, Page Down skips 24 places, and the readout names the real day" {
  tab = open_with(company_of([("Rising", List.filled_by(744, hour => Int(hour)))]))
  tab.click(order_switch)
  expect tab.texts(css("#commitment .tick")) == ["0 h", "150 h", "300 h", "450 h", "600 h"]
  for (key, start) in [
    ("home", "Day 31 23:00 UTC: 743 servers"),
    ("pagedown", "Day 30 23:00 UTC: 719 servers"),
    ("end", "Day 1 00:00 UTC: 0 servers"),
  ] {
    tab.press_in(css("#commitment .plot"), key)
    expect readout(tab).starts_with(start)
  }
}

test "the pointer follows the order, and can still drag the commitment" {
  tab = open_with(three_offices())
  tab.click(order_switch)
  point_within(tab, "#commitment .plot", 0.1, 0.5)
  expect readout(tab) == "02:00 UTC: 45 servers running, 15 of them on demand."
  tab.pointer_down()
  point_within(tab, "#commitment .plot", 0.9, 0.25)
  tab.pointer_up()
  expect tab.value("Commitment") == "45"
  expect readout(tab) == "01:00 UTC: 11 servers running, 34 paid for and unused."
}

test "Busiest first changes no figure, and isn't saved or undone" {
  tab = open_with(three_offices())
  before = (bills(tab), downloaded(tab, "The hourly prices"), tab.stored(:local, "scenario"))
  expect not tab.is_checked(order_switch)
  tab.click(order_switch)
  expect (bills(tab), downloaded(tab, "The hourly prices"), tab.stored(:local, "scenario"))
    == before
  expect tab.is_disabled("Undo")
  tab.click(cheapest_switch)
  tab.click("Undo")
  expect tab.is_checked(order_switch)
  tab.reload()
  expect not tab.is_checked(order_switch)
}
