import test_tabs { css }
import ../helpers { bills, enter, open_small, open_with }
import ../rules/examples { Example }

with test_tabs

test "the map marks the blends that keep everyone" {
  tab = open_small()

  // Core only stays if it pays $120 at most, and the other two if it pays that at least.
  expect tab.count(css(".blend-map circle.stable")) == 1
  expect tab.attribute(css(".blend-map circle.stable"), "cy") == "36"

  // Peak use tempts the most.
  expect tab.attribute(css(`.blend-map circle[cx="310"]`), "r") == "5"
}

test "dragging on the map sets the blend, and stops at its edge" {
  tab = open_small()
  tab.point_at(css(".blend-map svg"), 170.0, 278.0)
  tab.pointer_down()
  expect tab.texts(css(".method b")) == ["50%", "50%", "0%"]
  tab.point_at(css(".blend-map svg"), 400.0, 300.0)
  tab.pointer_up()
  tab.point_at(css(".blend-map svg"), 170.0, 150.0)
  expect tab.texts(css(".method b")) == ["0%", "100%", "0%"]
  expect tab.attribute(css(".marker"), "cx") == "310"
}

test "the page offers to mend the commitment first, and then the blend" {
  tab = open_small()
  enter(tab, "Commitment", "35")
  tab.click("Resize the commitment")
  tab.click("Keep everyone")
  expect bills(tab) == ["$220.00", "$120.00", "$120.00"]
  expect tab.is_visible("No group would pay less alone") and not tab.is_visible("Keep everyone")
}

test "even the Shapley value can't always keep everyone" {
  tab = open_with(Example.day_and_night.scenario())
  tab.type("Weight of Shapley value", "100")
  expect tab.is_visible("2 groups would pay less alone")
  expect tab.is_visible("No blend on the map keeps everyone.")
}
