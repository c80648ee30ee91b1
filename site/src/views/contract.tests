import test_tabs { css }
import ../helpers { cheapest_switch, enter, open_small, provider_bill, receipt }

with test_tabs

test "the receipt follows the commitment and the prices" {
  tab = open_small()
  expect tab.value("Commitment") == "30"
  expect receipt(tab).amounts == ["$360.00", "$0.00", "$100.00", "$460.00", "$700.00", "$240.00"]
  expect tab.is_visible("Discount, 34.3%")

  enter(tab, "Commitment", "35")
  expect receipt(tab).amounts == ["$390.00", "$30.00", "$50.00", "$470.00", "$700.00", "$230.00"]
  expect tab.is_visible("Committing to 30 servers would cost $10.00 less.")

  enter(tab, "On-demand price", "2")
  enter(tab, "Committed price", "0.5")
  enter(tab, "Repeats per bill", "1")
  tab.reload()
  expect receipt(tab).amounts == ["$32.50", "$2.50", "$10.00", "$45.00", "$140.00", "$95.00"]

  tab.click(cheapest_switch)
  expect tab.value("Commitment") == "40" and tab.count(css(".receipt p")) == 0
}

test "an entry that isn't a price leaves the bill alone" {
  tab = open_small()
  for mistake in ["", "0", "-1", "cheap", "0.001", "501"] {
    enter(tab, "On-demand price", mistake)
    expect provider_bill(tab) == "$460.00"
  }
}

test "each field is under its label, and leaves it room" {
  tab = open_small()
  labels = tab.bounding_boxes(css(".term label"))
  for at, field in tab.bounding_boxes(css(".term input")) {
    expect field.x == labels[at].x and field.y > labels[at].y + 10.0
  }
}
