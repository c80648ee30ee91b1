import test_tabs { css }
import ../helpers { bills, enter, open_small, open_with, percents }
import ../rules/blend { Blend }
import ../rules/companies { small_company }
import ../rules/examples { Example }
import ../rules/scenario { Division, Scenario }

with test_tabs

test "the map marks the blends that keep everyone" {
  tab = open_small()

  // Core only stays if it pays $120 at most, and the other two if it pays that at least.
  expect tab.count(css(".blend-map circle.stable")) == 1
  expect tab.attribute(css(".blend-map circle.stable"), "cy") == "36"

  // Peak use tempts the most.
  expect tab.attribute(css(`.blend-map circle[cx="310"]`), "r") == "5"
}

test "dragging on the map sets the blend, and stops at its edge" {
  tab = open_small()
  tab.point_at(css(".blend-map svg"), 170.0, 278.0)
  tab.pointer_down()
  expect percents(tab) == ["50%", "50%", "0%"]
  tab.point_at(css(".blend-map svg"), 400.0, 300.0)
  tab.pointer_up()
  tab.point_at(css(".blend-map svg"), 170.0, 150.0)
  expect percents(tab) == ["0%", "100%", "0%"]
  expect tab.attribute(css(".marker"), "cx") == "310"
}

test "the page offers to mend the commitment first, and then the blend" {
  tab = open_small()
  enter(tab, "Commitment", "35")
  tab.click("Resize the commitment")
  tab.click("Keep everyone")
  expect bills(tab) == ["$220.00", "$120.00", "$120.00"]
  expect tab.is_visible("No group would pay less alone") and not tab.is_visible("Keep everyone")
}

// Together they pay $640. Steady would pay $220 alone, and is billed $240 by total use, $182.86 by
// peak use and $180 by Shapley value. So it stays if total use has 65% at most, and Spiky always
// does.
fn steady_and_spiky(blend: Blend) -> Scenario {
  divisions = [
    Division { id: 0, name: "Steady", usage: [10, 20] },
    Division { id: 1, name: "Spiky", usage: [50, 0] },
  ]
  Scenario { ..small_company(), divisions, blend }
}

test "the green dots follow the commitment and the prices" {
  tab = open_with(steady_and_spiky(Blend.only(:total_use)))

  // There are 21 dots with no total use, 20 with 5%, and so on down to 8 with 65%.
  expect tab.count(css(".blend-map circle.stable")) == 203
  expect tab.name_of(css(".blend-map svg")) == "A map of the blends. 203 of 231 keep every group."
  enter(tab, "Commitment", "21")
  expect tab.count(css(".blend-map circle.stable")) == 0
  tab.click("Resize the commitment")
  expect tab.count(css(".blend-map circle.stable")) == 203

  // With no discount, each has to pay for just what it uses.
  enter(tab, "Committed price", "1")
  expect tab.attribute(css(`.blend-map circle.stable[cx="30"]`), "cy") == "278"
  expect tab.count(css(`.blend-map circle.stable[cx="310"]`)) == 0
}

test "Keep everyone goes to the green dot that's nearest the current blend" {
  (blend, nearest) = each(
    (Blend { total_use: 72, peak_use: 28, shapley: 0 }, "65% 30% 5%"),
    (Blend { total_use: 72, peak_use: 0, shapley: 28 }, "65% 5% 30%"),
  )
  tab = open_with(steady_and_spiky(blend))
  expect tab.is_visible("1 group would pay less alone")
  tab.click("Keep everyone")
  expect percents(tab).join(" ") == nearest
  expect tab.is_visible("No group would pay less alone")
}

test "even the Shapley value can't always keep everyone" {
  tab = open_with(Example.day_and_night.scenario())
  tab.type("Weight of Shapley value", "100")
  expect tab.is_visible("2 groups would pay less alone")
  expect tab.is_visible("No blend on the map keeps everyone.")
}
